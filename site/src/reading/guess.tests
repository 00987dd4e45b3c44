fn fixes_in(text: Str) -> List<Text> {
  read_sheet(text, guess_layout(text))
    .track()
    .map(fix => "{fix.time} {fix.place.latitude} {fix.place.longitude}")
}

test "the same fix is found in many layouts" {
  text = each(
    "time,lat,lon\n2026-03-24 08:00,61.5,10.25",
    "event-id,visible,timestamp,location-long,location-lat\n7,true,2026-03-24 08:00:00.000,10.25,61.5",
    "No;UTC_Date;UTC_Time;ECEF_X [m];ECEF_Y [m];Latitude [°];Longitude [°]\n1;24.03.2026;08:00:00;3;4;61,5;10,25",
    "Collar 7, fetched by hand\n\nGMT Time\tDOP\tLatitude\tLongitude\n3/24/2026 8:00 AM\t1.2\t61.5\t10.25",
    "\"\",\"x\",\"y\",\"t\"\n\"1\",10.25,61.5,\"2026-03-24T08:00:00Z\"",
    "date time lat lon\n2026-03-24 08:00 61.5 10.25",
    "2026-03-24 08:00 61.5 10.25",
    "\t2026-03-24 08:00 61.5 10.25\t\t",
    "2026-03-24 08:00 61.5 10.25 weak, wet; cold|dark",
    "17|2026-03-24|08:00|61.5|10.25",
    "\u{feff}2026-03-24T08:00:00Z, 10.25E, 61.5N",
  )
  expect fixes_in(text) == ["2026-03-24T08:00:00.000Z 61.5 10.25"]
}

test "a column or a line that only mentions a coordinate isn't taken for the position's" {
  text = each(
    "time,latitude,longitude,lat_error,lon_error\n2026-03-24 08:00,61.5,10.25,12.5,8.1",
    "# lat, long in WGS84\ntime,lat,lon\n2026-03-24 08:00,61.5,10.25",
  )
  expect fixes_in(text) == ["2026-03-24T08:00:00.000Z 61.5 10.25"]
}

test "with no heading, a number over 90 has to be the longitude" {
  expect fixes_in("2026-03-24 08:00,-120.5,48.5") == ["2026-03-24T08:00:00.000Z 48.5 -120.5"]
}

test "dates that fit either order are read as consecutive days" {
  expect guess_layout("3/4/2026 8:00,1.5,2.5\n3/5/2026 8:00,1.5,2.5").date_order == :month_first
  expect guess_layout("4/3/2026 8:00,1.5,2.5\n5/3/2026 8:00,1.5,2.5").date_order == :day_first
}

test "a last row can show the order of day and month" {
  text = "5/5/2026 8:00,1.5,2.5\n".repeat(284) + "5/6/2026 0:00,1.5,2.5"
  expect fixes_in(text).last() == "2026-05-06T00:00:00.000Z 1.5 2.5"
}

test "a row of data is never taken for the heading" {
  expect guess_layout("2026-03-24 08:00,61.5,10.25,Y,long walk").heading_line is none
}

test "a first row with no time or position isn't the heading" {
  expect guess_layout(",,,{each("", "no fix")}\n2026-03-24 08:00,61.5,10.25,").heading_line is none
}

test "a heading in another language is still a heading" {
  expect guess_layout("Zeit;Breite;Länge\n24.03.2026 08:00;61,5;10,25").heading_line == 1
}

test "the guess sees past a long run of failed fixes" {
  text =
    "time,lat,lon\n" + "3/1/2026 8:00,,\n".repeat(200) + "3/24/2026 8:00,61.5,10.25\n".repeat(20)
  expect fixes_in(text).size == 20
}

test "with no heading, a failed first fix doesn't make its readings everyone's position" {
  failed = "2026-03-24 07:00,{each(",", "61.5,", ",10.25", "0,0", "NA,NA")},25.0,3.6\n"
  text = failed.repeat(each(1, 201)) + "2026-03-24 08:00,61.512,10.257,1.2,3.6"
  expect fixes_in(text) == ["2026-03-24T08:00:00.000Z 61.512 10.257"]
}

test "with no heading, a reading that the first fix lacks doesn't become its latitude" {
  text = "2026-03-24 08:00,,61.512,10.257\n2026-03-24 08:00,1.2,61.512,10.257"
  expect fixes_in(text) == List.filled(2, "2026-03-24T08:00:00.000Z 61.512 10.257")
}

test "a first row with no time doesn't make another column everyone's time" {
  text = """
    time,lat,lon,sent
    ,61.5,10.25,2026-03-30 12:00
    2026-03-24 08:00,61.5,10.25,2026-03-30 12:00
    """
  expect fixes_in(text) == ["2026-03-24T08:00:00.000Z 61.5 10.25"]
}

test "decimal commas between spaces aren't separators, though -11 could be the time's offset" {
  expect fixes_in("2026-03-24 08:00 -11,5 -51,25") == ["2026-03-24T08:00:00.000Z -11.5 -51.25"]
}

test "a failed fix with tabs gets no position among rows with spaces" {
  text = "2026-03-24 08:00 61.5 10.25 7 4\n".repeat(2) + "2026-03-24 09:00\t\t\t0\t3"
  expect fixes_in(text) == List.filled(2, "2026-03-24T08:00:00.000Z 61.5 10.25")
}

test "a row with spaces is unreadable among rows with tabs" {
  text = "2026-03-24 08:00\t61.5\t10.25\n".repeat(2) + "2026-03-24 09:00 61.5 10.25"
  expect guess_layout(text).separator == :tab and fixes_in(text).size == 2
}

test "the separator is found even if every fix failed" {
  (separator, mark) = each(
    (Separator.comma, ", "),
    (Separator.tab, "\t"),
    (Separator.semicolon, ";"),
    (Separator.bar, " | "),
  )
  text = "{each("", "time,lat,lon,sats,temp\n")}2026-03-24 08:00,,,0,3".replace(",", mark)
  expect guess_layout(text).separator == separator and fixes_in(text).is_empty()
}

test "any text gets a guess" (text: Text) {
  expect read_sheet(text, guess_layout(text)).rows.size <= text.lines().size
}

table Naming  | north: Str       | east: Str {
  short       | "lat"            | "lon"
  full        | "Latitude"       | "Longitude"
  with_unit   | "Latitude [deg]" | "Longitude [deg]"
  with_datum  | "LAT_WGS84"      | "LONG_WGS84"
  with_source | "GPS Latitude"   | "GPS Longitude"
  movebank    | "location-lat"   | "location-long"
}

table Mention  | text: Str {
  north_error  | "lat_error"
  east_error   | "Lon Error"
  north_spread | "Latitude SD"
  argos_north  | "argos:lat1"
  argos_east   | "argos:lon1"
  duration     | "how long"
  surge        | "X"
  sway         | "Y"
}

type Mentions = List<Mention> where it.size <= 5

test "a position that's plainly named is found, whatever else mentions a coordinate" (
  naming: Naming,
  above: Mentions,
  before: Mentions,
  after: Mentions,
) {
  heading =
    before.map(it => it.text) + ["time", naming.north, naming.east] + after.map(it => it.text)
  row = "{"1.125,".repeat(before.size)}2026-03-24 08:00,61.5,10.25{",1.125".repeat(after.size)}"
  text = "{above.map(it => it.text).join(",")}\n{heading.join(",")}\n{row}"
  expect guess_layout(text).heading_line == 2
  expect fixes_in(text) == ["2026-03-24T08:00:00.000Z 61.5 10.25"]
}

test "the order of dates is offered just when it would change some row, wherever that is" (
  above: u8,
  below: u8,
  is_telling: Bool,
) {
  usual = "{each("5/5/2026", "2026-05-05")} 08:00,1.5,2.5\n"
  date = if is_telling { "5/6/2026" } else { "5/5/2026" }
  text = "{usual.repeat(above)}{date} 8:00,1.5,2.5\n{usual.repeat(below)}"
  expect date_order_matters(text, Layout {}) == is_telling
}

table Wording | names: List<Text> {
  german      | ["Zeit", "Breite", "Länge"]
  with_digits | ["Zeit", "Breite_(WGS84)", "Länge_(WGS84)"]
  run_on      | ["time", "GPSLat", "GPSLon"]
  russian     | ["Время", "Широта", "Долгота"]
  known       | ["time", "lat", "lon"]
}

// Lines that name no columns. Each has commas for its gaps.
table Filler | text: Str {
  blank      | ""
  title      | "Luchs Nora"
  serial     | "Collar,7,of,12"
  absent     | "NA,NA,NA,NA,NA"
  failed     | "2026-03-24 07:00,,,25"
}

type Fillers = List<Filler> where it.size <= 3

table Padding | text: Str {
  bare        | ""
  space       | " "
  no_break    | "\u{a0}"
  narrow      | "\u{202f}"
}

// Many lines put the heading, or the first fix, below those that the guess looks at closely.
fn filler_lines(fillers: Fillers, is_long: Bool) -> List<Text> {
  (fillers + List.filled(if is_long { 60 } else { 0 }, Filler.failed)).map(it => "{it.text}")
}

test "a heading is found with its DOPs, whatever its words and whatever is around it" (
  wording: Wording,
  above: Fillers,
  below: Fillers,
  is_long: (Bool, Bool),
  padding: Padding,
  has_last_gap: Bool,
) {
  top = filler_lines(above, is_long.0)
  heading = (wording.names + ["HDOP{padding.text}", "Act1"]).join(",")
  row = "2026-03-24 08:00,61.512,10.257,9.5{padding.text},3{if has_last_gap { "," } else { "" }}"
  lines = top + [heading] + filler_lines(below, is_long.1) + [row, row]
  for gap in [",", ";", "\t", "|", " "] {
    text = lines.join("\n").replace(",", gap)
    layout = guess_layout(text)
    expect layout.heading_line == top.size + 1
    expect read_sheet(text, layout).track().map(fix => (fix.place.latitude, fix.dop))
      == List.filled(2, (61.512, some(9.5)))
  }
}

test "a heading far down that names the coordinates says which is which" {
  text = "{"no signal\n".repeat(60)}time,lon,lat\n2026-03-24 08:00,10.25,61.5"
  expect fixes_in(text) == ["2026-03-24T08:00:00.000Z 61.5 10.25"]
}

test "between spaces, a title isn't the heading if that would make the first fix unreadable" {
  text = "The lynx Nora from Hedmark\n2026-03-24 08:00 61.5 10.25"
  expect guess_layout(text).heading_line is none and fixes_in(text).size == 1
}

test "a line below the first fix isn't a heading for the names that it has" {
  row = "2026-03-24 08:00,61.5,10.25"
  expect guess_layout("{row}\nbattery,is,low\n{row}").heading_line is none
}

test "between spaces, compass letters show which coordinate is which, even in the heading" {
  text = each(
    "2026-03-24 08:00 10.25 E 61.5 N",
    "time lat N lon E HDOP\n2026-03-24 08:00 61.5 N 10.25 E 1.2",
    "time lat lon N\n2026-03-24 08:00 61.5 10.25 7",
  )
  expect fixes_in(text) == ["2026-03-24T08:00:00.000Z 61.5 10.25"]
}

test "a heading that only her corrections bring out is followed when its line moves" {
  text = "Zeit,Kurs1,Kurs2,Breite,Länge\n2026-05-02 00:00,120.5,95.5,61.4,11.0"
  hers = with_heading(text, Layout { latitude: 3, longitude: 4 })
  expect hers.heading_line == 1
  expect guess_as_corrected("Nora\n{text}", text, hers) == Layout { ..hers, heading_line: 2 }
}
