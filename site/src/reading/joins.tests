import unicode
import ./sheet { read_sheet }

fn clash_lines(text: Str) -> (Int, Int)? {
  layout = guess_layout(text)
  clash_in(text, layout, read_sheet(text, layout)).map(clash => (clash.first, clash.second))
}

// Each / ends a line, and each @ is a fix's time.
fn clash_among(lines: Str) -> (Int, Int)? {
  clash_lines(lines.replace("/", "\n").replace("@", "2026-05-02 20:00"))
}

test clash_among {
  "time,lat,lon/@,61,10/time,lon,lat/@,10,61"                                   => (1, 3)
  "time,lat,lon/@,61.5,10.5/time,lon,lat"                                       => (1, 3)
  "Zeit,Breite (WGS84),Länge (WGS84)/@,61.5,10.5/Zeit,Länge,Breite/@,10.5,61.5" => (1, 3)
  "Zeit,Breite,Länge/@,61.5,10.5/Zeit,lon,Breite [°]/@,10.5,61.5"               => (1, 3)
  "@,61.5,10.5/time,lat,lon/@,61.5,10.5/time,lon,lat/@,10.5,61.5"               => (2, 4)
  "time,lat,lon/time,lon,lat/@,61.5,10.5/time,lat,lon/@,61.5,10.5"              => (2, 4)
  "time,lat,lon/@,61.5,10.5/\u{feff}\"time\",\"lat\",\"lon\"/@,61.5,10.5"       => none
  "time lat lon/@ 61.5 10.5/time\tlat\tlon/@\t61.5\t10.5"                       => none
  "# lat, long in WGS84/time,lat,lon/@,61.5,10.5/time,lat,lon/@,61.5,10.5"      => none
  "time,lat,lon,DOP,V/@,,,25.0,3.6/time,lat,lon,V,DOP/@,61.5,10.5,3.6,1.2"      => none
  "time,lat,lon/@,61.5,10.5/lost lat and lon/@,no lat,no lon/@,61.5,10.5"       => none
  "@,61.5,10.5/time,lon,lat/@,10.5,61.5"                                        => none
}

table Wording | time: Str | north: Str       | east: Str {
  short       | "time"    | "lat"            | "lon"
  full        | "stamp"   | "GPS_Latitude"   | "GPS_Longitude"
  german      | "Zeit"    | "Breite_(WGS84)" | "Länge_(WGS84)"
  russian     | "Время"   | "Широта"         | "Долгота"
}

table Shape | columns: Str {
  plain     | "@,^,>,HDOP"
  with_temp | "@,^,>,temp,HDOP"
  temp_last | "@,^,>,HDOP,temp"
  swapped   | "@,>,^,HDOP"
  with_id   | "id,@,^,>,HDOP"
  dop_first | "@,HDOP,^,>"
}

table Gap   | text: Str {
  comma     | ","
  semicolon | ";"
  bar       | "|"
  space     | " "
}

// A later download is in the first one's words, or else in words that the page knows.
data Download {
  shape: Shape,
  gap: Gap,
  is_in_known_words: Bool,
  is_in_capitals: Bool,
  has_title: Bool,
  has_failed_first: Bool,
  is_long: Bool,
}

type Downloads = List<Download> where 2 <= it.size <= 3

fn heading_text(download: Download, first_wording: Wording) -> Text {
  wording = if download.is_in_known_words { Wording.short } else { first_wording }
  named = download.shape.columns.replace("@", wording.time).replace("^", wording.north)
  named.replace(">", wording.east).replace(",", download.gap.text)
}

fn rows_of(download: Download) -> List<Text> {
  timed = download.shape.columns.replace("@", "2026-05-02 20:00").replace("id", "7")
  row = timed.replace("temp", "12.5").replace("HDOP", "1.1")
  var rows = List.filled(
    if download.is_long { 60 } else { 1 },
    row.replace("^", "61.410").replace(">", "11.030"),
  )
  if download.has_failed_first { rows.insert(0, row.replace("^", "NA").replace(">", "NA")) }
  rows.map(it => it.replace(",", download.gap.text))
}

// Gives the text, and the lines of the first heading and of the first that differs from it.
fn joined(wording: Wording, downloads: [Download]) -> (Text, (Int, Int)?) {
  var lines = List<Text>(), headings = List<(Int, Text)>()
  for at, drawn in downloads {
    download = Download { ..drawn, is_in_known_words: at > 0 and drawn.is_in_known_words }
    if download.has_title { lines.push("Luchs Nora") }
    heading = heading_text(download, wording)
    lines.push(if download.is_in_capitals { unicode.upper(heading) } else { heading })
    headings.push((lines.size, heading))
    lines.append(rows_of(download))
  }

  other = headings.first_where(it => it.1 != headings[0].1)
  (lines.join("\n"), other.map(it => (headings[0].0, it.0)))
}

test "joined downloads are refused just if their headings differ" (
  wording: Wording,
  downloads: Downloads,
) {
  (text, clash) = joined(wording, downloads)
  expect clash_lines(text) == clash
}

test "any text can be searched for headings" (text: Text) {
  expect clash_lines(text) is none or text.lines().size >= 3
}
