// The doubtful fixes, with the worst first.
import ../formats
import ../rules/survey { Ranked }
import ../session
import ../spotlight
import ../undo
import ../wording { doubt_detail, doubt_name, left_detail }
import ./verdict { ReasonField, VerdictButtons }

const batch_size = 10

fn exclude_open_doubts() {
  lines = session.proposal.taken.map(marked => marked.fix.line)
  before = copy session.decided
  session.decide(lines, :exclude)
  undo.offer("Excluded {lines.size.with_noun("fix", "fixes")}.", lines, before)
}

pub view Ranking() {
  var shown = batch_size

  <section class="ranking">
    <header>
      <h2>"Doubtful fixes"</h2>
      if not session.proposal.taken.is_empty() {
        <button class="small" on.click={exclude_open_doubts()}>
          "Exclude {session.proposal.taken.size} undecided"
        </button>
      }
    </header>
    if session.ranking.first() is some(worst) {
      <p class="hint">
        "Ranked by the area that each one, by itself, adds to the outline of the sound fixes."
      </p>
      <ol class="entries">
        for i, entry in session.ranking[..min(@shown, session.ranking.size)] {
          <Entry entry={entry} place={i + 1} most_added={worst.added}/>
        }
      </ol>
    } else {
      <p class="hint">
        "None. No time is repeated, and no fix leaps off the track at this top speed."
      </p>
    }
    if session.ranking.size > @shown {
      <button class="link" on.click={@shown *= 2}>
        "Show more of the {session.ranking.size} doubtful fixes"
      </button>
    }
  </section>
}

view Entry(entry: Ranked, place: Int, most_added: F64) {
  verdict = session.decided.verdict(entry.line)
  percent = if most_added > 0.0 { 100.0 * entry.added / most_added } else { 0.0 }

  <li
    class.chosen={spotlight.line == entry.line}
    class.decided={verdict is not none}
    class.excluded={verdict == :exclude}
  >
    <span class="place">{place}</span>
    <button class="plain subject" on.click={spotlight.show(entry.line)}>
      <span><strong>{doubt_name(entry.doubt)}</strong>" on line {entry.line}"</span>
      <small>{doubt_detail(entry.doubt)}</small>
    </button>
    <div class="added">
      if entry.added > 0.0 { "+{formats.area(entry.added)}" } else { "adds nothing" }
      <div class="bar" style.width="{percent}%"></div>
    </div>
    <VerdictButtons line={entry.line}/>
    <ReasonField line={entry.line}/>
    if session.proposal.left.get(entry.line) is some(why) {
      <p class="hint left">"Left for you to decide: {left_detail(why)}"</p>
    }
  </li>
}
