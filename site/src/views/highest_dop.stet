// The control for the highest DOP that she trusts.
import unicode
import ../reading/dop { dop_column, read_dop }
import ../rules/marks { Dop, Limits, excess_dop }
import ../session
import ./refusal { Refusal }

pub view HighestDop() {
  <section class="dop">
    <header><h2>"Precision of the fixes"</h2></header>
    if dop_column(session.sheet.heading) is some(column) {
      <LimitField column={unicode.trim(session.sheet.heading[column])}/>
    } else {
      <p class="hint">"There’s no DOP column, since no heading ends in “dop”."</p>
    }
  </section>
}

view LimitField(column: Str) {
  var refusal: Text? = none

  task forget {
    restart on session.limits.highest_dop

    @refusal = none
  }

  fn enter(text: Str) {
    highest_dop = read_limit(text)
    if highest_dop is none and not text.is_blank() {
      @refusal = "“{text.trim()}” isn’t a number above 0. For no limit, leave the field empty."
      return
    }

    @refusal = none
    session.set_limits(Limits { ..session.limits, highest_dop })
  }

  <div class="limit">
    <label class="limit">
      "Highest DOP"
      <input
        inputmode="decimal"
        placeholder="none"
        autocomplete="off"
        value={session.limits.highest_dop.map(limit => "{limit}") else ""}
        on.change={enter(value)}
      />
    </label>
    <span class="column">"in the column “{column}”"</span>
  </div>
  <Refusal sentence={@refusal}/>
  <p class="hint">
    "A high dilution of precision means a poor position, so a fix over your limit is doubtful."
  </p>
  <Spared/>
}

// Without this, she would take it that excluding the doubtful fixes leaves none over her limit.
view Spared() {
  live lines = session.track
    .filter(it => it.doubt is none and excess_dop(it.fix, session.limits.highest_dop) is not none)
    .map(it => "{it.fix.line}")

  if not @lines.is_empty() {
    <details class="spared">
      <summary>
        "{@lines.size.with_noun("fix is", "fixes are")} over the limit, but not doubted"
      </summary>
      <p class="hint">
        "A DOP isn’t held against a still fix, which could be a den or a death, or one close to a "
        "lone leap, which takes the blame by itself. You can still exclude any fix in the table."
      </p>
      <p class="hint lines">
        "{if @lines.size == 1 { "Line" } else { "Lines" }} {@lines.join(", ")}"
      </p>
    </details>
  }
}

fn read_limit(text: Str) -> Dop? { Dop.of(try read_dop(text)) }
