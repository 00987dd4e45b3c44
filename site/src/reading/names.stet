// Tells columns by the words of their names.
import unicode
import ./degrees { Axis }

const latitude_names: List<Text> = ["lat", "latitude", "y"]
const longitude_names: List<Text> = ["lon", "long", "lng", "longitude", "x"]

table known_names(axis: Axis) -> List<Text> {
  :latitude  => latitude_names
  :longitude => longitude_names
}

// These say only where a coordinate is from or how it's written, unlike "error" in "lat_error".
const plain_words: List<Text> = ["gps", "location", "decimal", "deg", "degrees", "dd", "wgs"]

// The columns of the latitude and the longitude, if each is named in words that the page knows.
pub fn named_position(cells: [Text]) -> (Size, Size)? {
  latitude = try named_column(cells, :latitude)
  longitude = try named_column(cells, :longitude)
  if latitude == longitude { none } else { (latitude, longitude) }
}

// Failing a plain name, any heading with the name as a word will do. A single letter has to be the
// whole heading, since "ECEF_X" isn't a longitude.
pub fn named_column(cells: [Text], axis: Axis) -> Size? {
  if cells.find_where(cell => is_plain_name(cell, axis)) is some(column) { return column }
  for name in known_names(axis) {
    found = cells.find_where(cell => if name.size == 1 {
      words_of(cell) == [name]
    } else {
      words_of(cell).has(name)
    })

    if found is not none { return found }
  }

  none
}

// The heading can mean nothing but this coordinate. "X" might be an axis of movement.
pub fn is_plain_name(heading: Str, axis: Axis) -> Bool {
  telling_words(heading) is [name] and name.size > 1 and known_names(axis).has(name)
}

fn telling_words(heading: Str) -> List<Text> {
  words_of(heading).filter(word => not plain_words.has(word))
}

pub fn words_of(heading: Str) -> List<Text> {
  var spaced = ""
  for char in heading.lower_ascii().chars {
    spaced.push_char(if char is 'a'..='z' { char } else { ' ' })
  }

  var words = List<Text>()
  for word in spaced.words() { words.push(word) }
  words
}

// "Breite" and "Breite (WGS84)" are each named as the other is.
pub fn is_named_as(name: Str, own: Str) -> Bool {
  if spelling(own).is_empty() { return false }
  words = telling_words(own)
  spelling(name) == spelling(own)
    or (words.any(word => word.size > 1) and words.all(word => telling_words(name).has(word)))
}

// The name with case and spaces aside.
pub fn spelling(name: Str) -> Text {
  var letters = ""
  for char in unicode.lower(unicode.trim(name)).chars {
    if not char.is_space() { letters.push_char(char) }
  }

  letters
}

// Each byte of a letter such as "ä" is above those of ASCII, so this passes the letters of any
// alphabet without decoding them. It passes some signs too, such as "_", but never a digit or what
// stands inside a number, a date or a time, such as "-", ".", "/" and ":".
pub fn may_be_letter(byte: u8) -> Bool { byte >= 'A' }
