table Scrap | text: Str {
  quote     | "\""
  space     | " "
  word      | "snø"
}

type Cell = bare(List<Scrap>) | quoted(List<Scrap>)

fn text_of(scraps: [Scrap]) -> Text { scraps.map(scrap => scrap.text).join("") }

// How a cell is written, and what it holds.
fn spelled(cell: Cell, gap: Str) -> (Text, Text) {
  match cell {
    :bare(scraps) => {
      inches = if text_of(scraps).trim().starts_with("\"") { "5" } else { "" }
      ("{inches}{text_of(scraps)}", "{inches}{text_of(scraps)}")
    }
    :quoted(scraps) => {
      text = "{text_of(scraps)}{gap}"
      ("\"{text.replace("\"", "\"\"")}\"", text)
    }
  }
}

test "a quotation mark is ordinary in any cell that doesn't begin with one" (cells: List<Cell>) {
  for separator in Separator.all {
    gap = "{Char(separator.mark() else continue)}"
    spellings = cells.map(cell => spelled(cell, gap))
    line = (spellings.map(it => it.0) + ["end"]).join(gap)
    expect split_cells(line, Layout { separator }) == some(spellings.map(it => it.1) + ["end"])

    // Nor does such a mark let a broken cell through.
    for broken in [`"big rock`, ` "big"`, `"big" rock`, "big\rrock"] {
      expect split_cells("{line}{gap}{broken}", Layout { separator }) is none
    }
  }
}

fn cut_for_wrapping(line: Str, separator: Separator) -> List<Text> {
  spelled_cells(line, Layout { separator })
}

test cut_for_wrapping {
  `2026-05-02 16:00,"61,5",,10`, :comma       => ["2026-05-02 16:00,", `"61,5",`, ",", "10"]
  `5" of snow;61,5;Åsa;`, :semicolon          => [`5" of snow;`, "61,5;", "Åsa;"]
  `"open,10,11`, :comma                       => [`"open,`, "10,", "11"]
  "  2026-05-02  16:00 61.5 N   10 ", :spaces => ["  2026-05-02  16:00 ", "61.5 N   ", "10 "]
  "a b\t\t10", :spaces                        => ["a b\t", "\t", "10"]
}

test "however a line is cut for wrapping, it's spelled as it was" (
  line: Text,
  separator: Separator,
) {
  expect cut_for_wrapping(line, separator).join("") == line
}
