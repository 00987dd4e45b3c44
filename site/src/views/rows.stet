// Her rows, as she pasted them, with their marks and what has become of each.
import extra/data_table
import ../ledger { Entry }
import ../rules/decisions { Verdict }
import ../session
import ../spotlight
import ../undo
import ../wording { lasting_finding }
import ./spelled { SpelledRow }
import ./verdict { VerdictButtons }

pub view Rows() {
  live columns = [
    data_table.column("line", "Line", cell_class: "card-top"),
    data_table.column("text", "As pasted", sortable: false, cell_class: "wrap", also_shows: [
      "finding", "reason",
    ]),
    data_table.column("marks", "Mark", filter: true, hidden: true),
    data_table.column("fate", "Status", filter: true, cell_class: "card-top"),
  ]
  live table =
    data_table.table(session.entries, entry => "{entry.line}", @columns, selectable: true)

  <section class="rows">
    <header>
      <h2>"Your {session.entries.size.with_noun("row", "rows")}"</h2>
      <span class="tally">
        "{session.tally.kept.with_commas()} kept, {session.tally.excluded.with_commas()} excluded, "
        "{session.tally.unreadable.with_commas()} unreadable"
      </span>
    </header>
    <p class="hint">
      "Every readable row "
      if session.deployment.is_set() { "inside the deployment " }
      "is kept until you exclude it."
    </p>
    <div class="stack">
      <div class="row">
        <data_table.Search table={@table}/>
        <data_table.Filter table={@table} field="marks"/>
        <data_table.Filter table={@table} field="fate"/>
      </div>
      if not @table.selected.is_empty() {
        <Together
          lines={
            @table.selected_rows()
              .filter(it => it.fate != :unreadable and not it.is_outside)
              .map(it => it.line)
          }
          on.done={@table.clear_selection()}
        />
      }
      <data_table.Table table={@table} label="Rows">
        view cell(entry, field) { <Cell entry={entry} field={field}/> }
      </data_table.Table>
      <data_table.Footer table={@table}/>
    </div>
  </section>
}

view Cell(entry: Entry, field: Str) {
  match field {
    "line" => "{entry.line}"
    "text" if entry.fate == :unreadable => <div class="subject"><Pasted entry={entry}/></div>
    "text" => <button
      class="plain subject"
      class.chosen={spotlight.line == entry.line}
      on.click={spotlight.show(entry.line)}
    >
      <Pasted entry={entry}/>
    </button>
    _ if entry.fate == :unreadable => <strong>"Unreadable"</strong>
    _ if entry.is_outside => <div>
      <strong>"Excluded"</strong><div class="outside">"Outside the deployment"</div>
    </div>
    else => <VerdictButtons line={entry.line}/>
  }
}

view Pasted(entry: Entry) {
  <samp class.struck={entry.fate == :excluded}><SpelledRow text={entry.text}/></samp>
  if not entry.finding.is_empty() {
    <small class="finding" class.doubtful={entry.is_doubtful}>{entry.finding}</small>
  }
  if not entry.reason.is_empty() and not reason_repeats_marks(entry) {
    <small>{entry.reason}</small>
  }
}

fn reason_repeats_marks(entry: Entry) -> Bool {
  not entry.finding.is_empty()
    and session.positions.get(entry.line) is some(position)
    and entry.reason == lasting_finding(session.track[position])
}

// Decides about the rows that she has ticked.
view Together(lines: List<Int>, on.done) {
  var reason = ""

  fn decide(verdict: Verdict) {
    before = copy session.decided
    session.decide(lines, verdict)
    if not @reason.is_blank() { session.explain(lines, @reason) }
    verb = if verdict == :keep { "Kept" } else { "Excluded" }
    undo.offer("{verb} {lines.size.with_noun("fix", "fixes")}.", lines, before)
    on.done()
  }

  <div class="row together">
    <input
      aria-label="Reason for the ticked rows"
      placeholder="Your reason (optional)"
      value={edit @reason}
    />
    <button disabled={lines.is_empty()} on.click={decide(:keep)}>"Keep {lines.size} ticked"</button>
    <button disabled={lines.is_empty()} on.click={decide(:exclude)}>
      "Exclude {lines.size} ticked"
    </button>
  </div>
}
