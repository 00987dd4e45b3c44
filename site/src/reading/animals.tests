import ./sheet { Layout, read_sheet }

fn is_mixed(rows: Str) -> Bool {
  text = "time,lat,lon,tag-local-identifier,individual-local-identifier\n{rows}"
  has_several_animals(read_sheet(text, Layout { heading_line: 1 }), :comma)
}

test "two animals that wore one collar are noticed" {
  expect is_mixed("2026-03-04 01:00,1,2,7,F1\n2026-03-04 02:00,1,2,7,M2")
}
