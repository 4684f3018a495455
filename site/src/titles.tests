test "a title has up to twenty code points, however many bytes they take" {
  character = each("W", "ä", "蟹", "🦀", "\u{10ffff}")
  expect is_title(character) and is_title(character.repeat(20))
  expect not is_title(character.repeat(21))
}

test "an accent of its own counts, and so does each half of a flag" {
  pair = each("a\u{308}", "🇳🇴")
  expect is_title(pair.repeat(10)) and not is_title(pair.repeat(10) + "a")
}

test "a title is one line, with no space at its ends" {
  expect is_title("Low  Tide")
  expect not is_title(each("", " ", " Low", "Low\u{3000}", "\u{a0}Low", "Low\nTide", "Low\rTide"))
}
