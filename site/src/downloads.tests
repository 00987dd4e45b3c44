// Draws collar downloads with empty cells, and follows each from the pasted text to its copy.
// What's right comes from the cells that were drawn, and never from another reading of the text.
import csv
import ./ledger { ledger_of }
import ./reading/guess { guess_layout }
import ./reading/sheet { Reading, read_sheet }
import ./report { report }
import ./rules/decisions { Decisions }
import ./rules/deployment { unbounded }
import ./rules/fixes { Fix, Place }

table Column | heading: Str {
  animal     | "Animal ID"
  stamp      | "GMT Time"
  date       | "UTC_Date"
  clock      | "UTC_Time"
  latitude   | "lat"
  longitude  | "lon"
  satellites | "sats"
  warmth     | "temp"
  dilution   | "DOP"
  volts      | "Main V"
  note       | "note"
  sent       | "Sent"
}

const shapes: List<List<Column>> = [
  [:stamp, :latitude, :longitude, :satellites, :warmth],
  [:date, :clock, :latitude, :longitude, :dilution, :volts, :warmth, :sent],
  [:animal, :stamp, :satellites, :latitude, :longitude, :note, :dilution, :volts],
  [:animal, :latitude, :longitude, :satellites, :warmth, :stamp],
]

// Which of a row's cells have values.
type Filling = all_but(List<Column>) | only(List<Column>)
type Fillings = List<Filling> where 1 <= it.size <= 8

table is_gap(filling: Filling, column: Column) -> Bool {
  :all_but(columns) | _ => columns.has(column)
  :only(columns)    | _ => not columns.has(column)
}

// Every reading could pass for a coordinate, and no two rows have the same position.
fn value_of(column: Column, row: Int) -> Text {
  match column {
    :animal => "F1"
    :stamp => "2026-05-04 0{row}:00"
    :date => "2026-05-04"
    :clock => "0{row}:00:00"
    :latitude => "61.42{row}"
    :longitude => "-11.05{row}"
    :satellites => "7"
    :warmth => "3"
    :dilution => "1.2"
    :volts => "3.6"
    :sent => "2026-05-09 12:00"
    :note => "weak; 2 D, at the \"old\" den"
  }
}

fn right_reading(
  columns: [Column],
  gaps: [Column],
  row: Int,
  line: Int,
  has_heading: Bool,
) -> Reading {
  if columns.any(column => column is :stamp | :date | :clock and gaps.has(column)) {
    return :unreadable(:bad_time)
  }

  if gaps.has(:latitude) and gaps.has(:longitude) { return :unreadable(:no_position) }
  if gaps.has(:latitude) { return :unreadable(:bad_latitude) }
  if gaps.has(:longitude) { return :unreadable(:bad_longitude) }
  time = Moment.checked_from_ms(1_777_852_800_000 + row * 3_600_000) else panic("it's 4 May 2026")
  latitude = value_of(:latitude, row).to_float() else panic("it's a number")
  longitude = value_of(:longitude, row).to_float() else panic("it's a number")
  has_dop = has_heading and columns.has(:dilution) and not gaps.has(:dilution)
  dop = if has_dop { some(1.2) } else { none }
  :fix(Fix { line, time, place: Place { latitude, longitude }, dop })
}

fn expect_own_columns(columns: [Column], rows: [List<Column>], has_heading: Bool, padding: Str) {
  heading = columns.map(column => "{padding}{column.heading}{padding}")
  cells = List.filled_by(rows.size, row => columns.map(column => {
    if rows[row].has(column) { "{padding}" } else { "{padding}{value_of(column, row)}{padding}" }
  }))

  marks: List<csv.Separator> = [',', '\t', ';', '|']
  for mark in marks {
    var text = ""
    if has_heading { csv.add_exact_row(edit text, heading, mark) }
    for line in cells { csv.add_exact_row(edit text, line, mark) }

    layout = guess_layout(text)
    sheet = read_sheet(text, layout)
    entries = ledger_of(sheet.rows, [], Decisions {}, unbounded)
    expect sheet.rows.map(row => row.reading) == List.filled_by(rows.size, row => {
      right_reading(
        columns,
        rows[row],
        row,
        if has_heading { row + 2 } else { row + 1 },
        has_heading,
      )
    })

    copied = csv.rows(report(entries, :everything, sheet.heading, layout), mark)
    expect copied.all(line => line.size == columns.size + 4)
    if has_heading { expect copied[0][..columns.size] == heading }
    for row, line in cells { expect copied[row + 1][..columns.size] == line }
  }
}

test "whatever separates the cells, each is read and copied as its own column's" (
  fillings: Fillings,
  sound_at: u8,
  has_heading: Bool,
  is_padded: Bool,
) {
  for columns in shapes {
    var rows = fillings.map(filling => columns.filter(column => is_gap(filling, column)))

    // It takes a sound fix to show which column is which, but it can be anywhere.
    rows.insert(Int(sound_at) % (rows.size + 1), [])
    expect_own_columns(columns, rows, has_heading, if is_padded { " " } else { "" })
  }
}

fn spaced_line(columns: [Column], gaps: [Column], row: Int) -> Text {
  cells = columns.map(column => match column {
    _ if gaps.has(column) => ""
    :note => "weak"
    else => value_of(column, row)
  })

  "{cells.join(" ")}\n"
}

test "between spaces, a gap may make a row unreadable, but never gives it another column's value" (
  filling: Filling,
  has_heading: Bool,
) {
  for columns in shapes {
    heading = columns.map(column => column.heading.replace(" ", "_")).join(" ")
    sound = (if has_heading { "{heading}\n" } else { "" }) + spaced_line(columns, [], 0)
    gaps = columns.filter(column => is_gap(filling, column))
    sheet = read_sheet(sound + spaced_line(columns, gaps, 1), guess_layout(sound))
    expect sheet.rows[0].reading == right_reading(columns, [], 0, sheet.rows[0].line, has_heading)
    if gaps == columns { continue }

    row = sheet.rows[1]
    first_gap = columns.find_where(column => gaps.has(column)) else columns.size
    has_moved = columns[first_gap..].any(it => it is :stamp | :latitude | :longitude)

    // Any gap hides which cell is the DOP.
    unread = if gaps.is_empty() { gaps } else { gaps + [Column.dilution] }
    expect row.reading == right_reading(columns, unread, 1, row.line, has_heading)
      or (has_moved and row.reading is :unreadable(_))
  }
}

// Readings that look like part of a coordinate or of a time, and two that don't.
table Lookalike | text: Str {
  alive         | "N"
  summer        | "s"
  estimated     | "E"
  wet           | "W"
  duration      | "0:45"
  long_duration | "12:05:30"
  count         | "7"
  sent          | "09-May-2026 12:00"
}

type Lookalikes = List<Lookalike> where it.size <= 2

// What comes before the time and after each of the four cells that matter.
data Spaced {
  between: [Lookalikes; 5],
  has_letters: (Bool, Bool),
  is_longitude_first: Bool,
  is_time_last: Bool,
}

// Gives each column's name and its cell.
fn spaced_columns(drawn: Spaced) -> List<(Text, Text)> {
  north: Text = if drawn.has_letters.0 { "61.480 S" } else { "-61.480" }
  east: Text = if drawn.has_letters.1 { "111.020 W" } else { "-111.020" }
  var main: List<(Text, Text)> = [("lat", north), ("lon", east), ("HDOP", "9.5")]
  if drawn.is_longitude_first { main.swap(0, 1) }
  main.insert(if drawn.is_time_last { 3 } else { 0 }, ("time", "2026-05-04 00:00"))

  var columns = List<(Text, Text)>()
  for at, others in drawn.between {
    for other in others { columns.push((other.name, other.text)) }
    if main.get(at) is some(column) { columns.push(column) }
  }

  columns
}

test "between spaces, each cell is read and copied as its own column's, whatever it looks like" (
  drawn: Spaced,
  has_heading: Bool,
) {
  columns = spaced_columns(drawn)
  (names, cells) = (columns.map(it => it.0), columns.map(it => it.1))
  text = "{if has_heading { names.join(" ") } else { "" }}\n{cells.join(" ")}"
  layout = guess_layout(text)
  sheet = read_sheet(text, layout)
  expect sheet.track().map(fix => ("{fix.time}", fix.place, fix.dop)) == [
    (
      "2026-05-04T00:00:00.000Z",
      Place { latitude: -61.48, longitude: -111.02 },
      if has_heading { some(9.5) } else { none },
    ),
  ]

  entries = ledger_of(sheet.rows, [], Decisions {}, unbounded)
  copied = csv.rows(report(entries, :everything, sheet.heading, layout), ',')
  expect copied[1] == cells + ["2", "kept", "", ""]
  if has_heading { expect copied[0][..names.size] == names }
}
