import widgets/dialog
import widgets/toasts
import ./session
import ./undo
import ./views/attention { Attention }
import ./views/copy_out { CopyDialog }
import ./views/deployment { BoundButtons, DeploymentFields }
import ./views/headline { Headline }
import ./views/highest_dop { HighestDop }
import ./views/inspector { Inspector }
import ./views/map { TrackMap }
import ./views/paste { PasteDialog }
import ./views/ranking { Ranking }
import ./views/rows { Rows }
import ./views/top_speed { TopSpeed }
import ./views/verdict

// Only the paste box replaces her text.
claim never uses session.load except [PasteDialog]

// A verdict is given only by a fix's own buttons, those for ticked rows, or "Exclude undecided".
claim never uses session.decide except [
  verdict.VerdictButtons,
  rows.Together,
  ranking.exclude_open_doubts,
]

// Otherwise only Undo gives a verdict, by bringing an earlier one back.
claim never uses session.undo except [undo.offer]

// Only she sets the deployment.
claim never uses session.set_deployment except [DeploymentFields, BoundButtons]

view Page() {
  <div class="page">
    <Masthead/>
    <main key={session.source_id}>
      <Headline/>
      <div class="graphic"><TrackMap/><Inspector/></div>
      <div class="findings">
        <DeploymentFields/>
        <TopSpeed/>
        <HighestDop/>
        <Ranking/>
        <Attention/>
        <Rows/>
      </div>
    </main>
    <dialog.ConfirmDialog/>
    <toasts.ToastList/>
  </div>
}

view Masthead() {
  var is_pasting = false
  var is_copying = false

  <header class="masthead">
    <span class="name">"Collar Track Checker"</span>
    <button class.primary={session.is_sample} on.click={@is_pasting = true}>
      if session.is_sample { "Paste your data" } else { "Change data" }
    </button>
    <button class.primary={not session.is_sample} on.click={@is_copying = true}>"Copy out"</button>
  </header>
  if @is_copying { <CopyDialog on.close={@is_copying = false}/> }
  if @is_pasting { <PasteDialog on.close={@is_pasting = false}/> }
}
