// Hands back the cleaned data, with her reasons.
import browser
import widgets/dialog
import widgets/tabs
import widgets/toasts
import ../report { Part, report }
import ../session

table description(part: Part) -> Str {
  :everything => "Each row is labeled kept, excluded or unreadable, with its marks and your reason."
  :kept       => "This is the cleaned track, ready for analysis."
  :left_out   => "These are the excluded and unreadable rows, each with its reason."
}

pub view CopyDialog(on.close) {
  var part = Part.everything
  live text = report(session.entries, @part, session.sheet.heading, session.source.layout)

  action copy_text() {
    skip if running

    if await Clipboard.write(@text) {
      toasts.show("Copied {count_of(@part).with_noun("row", "rows")}.")
    } else {
      toasts.show("This browser wouldn’t copy it. Select the text, or download it.", kind: :error)
    }
  }

  fn download() {
    ending = if session.source.layout.separator == :tab { "tsv" } else { "csv" }
    Files.download(File([@text], "{@part.file_name}.{ending}"))
  }

  <dialog.Dialog class="roomy" aria-label="Cleaned data" on.close={on.close()}>
    <div class="stack">
      <h2>"Copy out your data"</h2>
      <tabs.Tabs
        id="parts"
        aria-label="Which rows"
        items={Part.all}
        selected={@part}
        on.select={@part = value}
      >
        view label(choice) { "{choice.label} ({count_of(choice).with_commas()})" }
      </tabs.Tabs>
      <tabs.Panel id="parts">
        <p class="hint">{description(@part)}</p>
        <textarea class="data" aria-label="Text to copy" readonly value={@text}></textarea>
      </tabs.Panel>
      if session.deployment.is_set() {
        <p class="outside">
          "{session.outside_count.with_noun("fix is", "fixes are")} excluded for being outside the deployment."
        </p>
      }
      if not session.open.is_empty() {
        <p class="alert">
          "The kept rows include {session.open.size.with_noun("doubtful fix", "doubtful fixes")} that you haven’t decided about."
        </p>
      }
      <div class="row">
        <button class="ghost" on.click={on.close()}>"Close"</button>
        <button class="end" on.click={download()}>"Download"</button>
        <button class="primary" autofocus on.click={copy_text()}>"Copy"</button>
      </div>
    </div>
  </dialog.Dialog>
}

fn count_of(part: Part) -> Int { session.entries.count(entry => part.includes(entry)) }
