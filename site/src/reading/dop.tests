test dop_column {
  ["time", "lat", "lon", "HDOP"]   => 3
  ["gps:hdop", "PDOP"]             => 0
  ["DOP class", " Dop ", "VDOP"]   => 1
  ["doppler", "Field op", "fixes"] => none
  []                               => none
}

test "a DOP can have spaces around it, and a decimal comma" {
  expect read_dop(each("9.5", " 9,5 ", "09.50")) == 9.5
}

test "what isn't plainly one number is no DOP" {
  expect read_dop(each("", " ", "n/a", "NaN", "inf", "1e999", "9.5 m", "1,234.5", "9 5")) is none
}
