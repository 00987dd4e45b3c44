// Takes pasted text or a file, and shows how it will be read before anything is replaced.
import uploads
import widgets/dialog
import ../formats
import ../reading/animals { has_several_animals }
import ../reading/guess { guess_as_corrected }
import ../reading/joins { clash_in }
import ../reading/sheet { Layout, Sheet, read_sheet }
import ../rules/carrying { carried_decisions }
import ../session { Source }
import ./columns { ColumnChoices }

const example =
  "timestamp,latitude,longitude\n2026-05-04 00:00,61.4213,11.0562\n2026-05-04 02:00,61.4250,11.0498"

// What Windows-1252 has from 0x80 to 0x9f. The rest of it is Latin-1.
const windows_extras = "€\u{81}‚ƒ„…†‡ˆ‰Š‹Œ\u{8d}Ž\u{8f}\u{90}‘’“”•–—˜™š›œ\u{9d}žŸ"

pub view PasteDialog(on.close) {
  var draft = if session.is_sample {
    Source { text: "", layout: Layout {} }
  } else {
    session.source
  }

  var has_bad_file = false
  live guess = guess_as_corrected(@draft.text, session.source.text, session.source.layout)
  live sheet = read_sheet(@draft.text, @draft.layout)
  live clash = clash_in(@draft.text, @draft.layout, @sheet)

  // Her corrections to the layout last until the text is laid out differently.
  fn set_text(text: Str) {
    earlier = copy @guess
    @draft.text = text
    if @guess != earlier or text.is_blank() { @draft.layout = @guess }
    @has_bad_file = false
  }

  action open(files: List<File>) {
    restart if running

    file = files.first() else return
    if await Files.read_bytes(file) is some(bytes) and not bytes.has(0) {
      set_text(decoded(bytes))
    } else {
      @has_bad_file = true
    }
  }

  action check() {
    skip if running

    // Another tab may decide more while she's being asked, so this looks again after each answer.
    var agreed_loss = 0, has_agreed_to_clear = false
    loop {
      // A file that was slow to open may have replaced the text while she was being asked.
      if @clash is not none { return }

      carried = carried_decisions(session.decided, session.sheet.rows, @sheet.rows)
      lost = session.decided.by_line.size - carried.by_line.size
      bounds = session.deployment.carried(session.sheet.rows, @sheet.rows)
      is_cleared = bounds != session.deployment
      if (lost <= agreed_loss and (has_agreed_to_clear or not is_cleared)) or session.is_sample {
        session.load(@draft, carried, bounds)
        break
      }

      if not await may_lose(lost, is_cleared) { return }
      (agreed_loss, has_agreed_to_clear) = (lost, is_cleared)
    }

    on.close()
  }

  <dialog.AlertDialog class="roomy" aria-label="Collar data" on.close={on.close()}>
    <div class="stack">
      <h2>"Paste one collar’s fixes"</h2>
      <p class="hint">
        "Each row needs a date and time, a latitude and a longitude in decimal degrees. Other "
        "columns are carried along. Nothing leaves this browser."
      </p>
      <uploads.DropZone on.files={open(value)}>
        <textarea
          class="data"
          aria-label="Pasted text"
          placeholder={example}
          spellcheck="false"
          autofocus
          value={@draft.text}
          on.input={set_text(value)}
        ></textarea>
      </uploads.DropZone>
      if @has_bad_file {
        <p role="alert">"That file isn’t plain text. Save it as CSV, or paste its cells."</p>
      }
      if not @draft.text.is_blank() {
        <ColumnChoices text={@draft.text} sheet={@sheet} layout={edit @draft.layout}/>
        if @clash is some(clash) {
          <p class="alert clash" role="alert">
            "Lines {clash.first} and {clash.second} are different headings, so these downloads "
            "can’t be checked as one. Check each by itself, or give them the same columns under "
            "one heading. If either line is only a note, delete it."
          </p>
        } else {
          <Preview sheet={@sheet} layout={@draft.layout}/>
        }
      }
      <div class="row">
        <uploads.FileButton multiple={false} on.files={open(value)}>
          "Open a file"
        </uploads.FileButton>
        <button class="ghost" on.click={@draft = session.sample_source}>"Use the sample"</button>
        <button class="ghost" on.click={set_text("")}>"Clear"</button>
        <button class="end" on.click={on.close()}>"Cancel"</button>
        <button
          class="primary"
          disabled={@clash is not none or @sheet.rows.all(row => row.fix() is none)}
          on.click={check()}
        >
          "Check this track"
        </button>
      </div>
    </div>
  </dialog.AlertDialog>
}

// Older software writes in Windows-1252, or ends its lines in CR. A browser makes those LF in a
// paste too.
fn decoded(bytes: [u8]) -> Text {
  text: Text = if bytes.utf8() is some(modern) { modern } else { from_windows_1252(bytes) }
  if text.has('\n') { text } else { text.replace("\r", "\n") }
}

fn from_windows_1252(bytes: [u8]) -> Text {
  extras = windows_extras.chars.list()
  var text = ""
  for byte in bytes { text.push_char(extras.get(Int(byte) - 0x80) else Char(byte)) }
  text
}

fn may_lose(count: Int, is_cleared: Bool) -> Bool {
  var losses = List<Text>(), why = ""
  if count > 0 {
    losses.push(count.with_noun("decision", "decisions"))
    why.add("You decided about rows that aren’t in the new text. ")
  }

  if is_cleared {
    losses.push("the deployment")
    why.add("The new text shares no fix with the old, so it may be another animal’s. ")
  }

  await dialog.confirm(
    "Drop {losses.join(" and ")}?",
    detail: "{why}To save that work, go back and copy it out first.",
    accept: "Drop and continue",
    decline: "Go back",
  )
}

view Preview(sheet: Sheet, layout: Layout) {
  live fixes = sheet.track()

  <p class="preview" role="status">
    if @fixes.first() is some(first) {
      <strong>
        "{@fixes.size.with_commas()} of {sheet.rows.size.with_noun("row", "rows")} can be read. "
      </strong>
      "The earliest is {formats.instant(first.time)} UTC, at {formats.place(first.place)}."
    } else {
      <strong>"No row can be read yet. "</strong>
      if sheet.rows.first() is some(row) and row.reading is :unreadable(problem) {
        "Line {row.line}: {problem.label}."
      }
    }
  </p>
  if has_several_animals(sheet, layout) {
    <p class="alert" role="alert">
      "These rows name more than one animal or collar, but will be read as a single track."
    </p>
  }
}
