// Notices a download that mixes several animals, whose fixes would look like one frantic track.
import ./cells { Separator, split_cells }
import ./guess { words_of }
import ./sheet { Sheet }

const id_headings: List<Text> = [
  "individuallocalidentifier", "taglocalidentifier", "individual", "animal", "animalid", "collar",
  "collarid", "tagid", "deviceid",
]

pub fn has_several_animals(sheet: Sheet, separator: Separator) -> Bool {
  column =
    sheet.heading.find_where(name => id_headings.has(words_of(name).join(""))) else return false
  var ids = Set<Text>()
  for row in sheet.rows {
    if row.fix() is none { continue }
    cells = split_cells(row.text, separator) else continue
    if cells.get(column) is some(id) { ids.add(id.trim()) }
  }

  ids.size > 1
}
