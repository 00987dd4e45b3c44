test "south can be written in several ways" {
  text = each("-33.25", " -33,25 ", "−33.25", "33.25 S", "s33.25", "33.25°S")
  expect read_degrees(text, :latitude) == -33.25
}

test "each axis has its own limit and letters" {
  expect read_degrees("120.5E", :longitude) == 120.5
  expect read_degrees("180 W", :longitude) == -180.0
  expect read_degrees(each("120.5", "12 E"), :latitude) is none
}

test "what isn't plainly one number is refused" {
  expect read_degrees(
    each("", "NaN", "N/A", "inf", "-33 S", "61.2.3", "61°12'30", "6°1"),
    :latitude,
  ) is none
}
