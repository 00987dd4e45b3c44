import ./sheet { read_sheet }

fn is_mixed(rows: Str) -> Bool {
  text = "time,lat,lon,tag-local-identifier,individual-local-identifier\n{rows}"
  layout = Layout { heading_line: 1 }
  has_several_animals(read_sheet(text, layout), layout)
}

test "two animals that wore one collar are noticed" {
  expect is_mixed("2026-03-04 01:00,1,2,7,F1\n2026-03-04 02:00,1,2,7,M2")
}

type Id = first | second

test "a download is mixed just if it names two collars or two animals" (ids: List<(Id?, Id?)>) {
  rows = ids.map(it => "2026-03-04 01:00,1,2,{it.0?.name else ""},{it.1?.name else "NA"}\n")
  (collars, animals) = (Set.of(ids.filter_map(it => it.0)), Set.of(ids.filter_map(it => it.1)))
  expect is_mixed(rows.join("")) == (collars.size > 1 or animals.size > 1)
}
