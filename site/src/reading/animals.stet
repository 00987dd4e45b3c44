// Notices a download that mixes several animals, whose fixes would look like one frantic track.
import ./cells { split_cells }
import ./names { words_of }
import ./sheet { Layout, Sheet, is_missing }

const id_headings: List<Text> = [
  "individuallocalidentifier", "taglocalidentifier", "individual", "animal", "animalid", "collar",
  "collarid", "tagid", "deviceid",
]

pub fn has_several_animals(sheet: Sheet, layout: Layout) -> Bool {
  for column, name in sheet.heading {
    is_id = id_headings.has(words_of(name).join(""))
    if is_id and has_several_ids(sheet, layout, column) { return true }
  }

  false
}

fn has_several_ids(sheet: Sheet, layout: Layout, column: Int) -> Bool {
  var ids = Set<Text>()
  for row in sheet.rows {
    if row.fix() is none { continue }
    cells = split_cells(row.text, layout) else continue
    if cells.get(column) is some(id) and not is_missing(id) { ids.add(id.trim()) }
  }

  ids.size > 1
}
