test "a title has up to twenty code points, however many bytes they take" {
  character = each("W", "ä", "蟹", "🦀", "\u{10ffff}")
  expect is_title(character) and is_title(character.repeat(20))
  expect not is_title(character.repeat(21))
}

test "an accent of its own counts, and so does each half of a flag" {
  pair = each("a\u{308}", "🇳🇴")
  expect is_title(pair.repeat(10)) and not is_title(pair.repeat(10) + "a")
}

test "a title is one line, with no space at its ends" {
  expect is_title("Low  Tide")
  expect not is_title(each("", " ", " Low", "Low\u{3000}", "\u{a0}Low", "Low\nTide", "Low\rTide"))
}

test "a title that has been shared still reads the same" {
  expect spell("Kä 蟹🦀") == "AABLAADkAAAgAIf5AfmA" and read("AABLAADkAAAgAIf5AfmA") == "Kä 蟹🦀"
}

test "any title reads back from its spelling, which an address can hold as it is" (text: Text) {
  title = Title.of(text) else return
  expect read(spell(title)) == title and spell(title).percent_encode() == spell(title)
}

test "a spelling that the workshop couldn't have given is no title" {
  expect read("AABX".repeat(20)) == "W".repeat(20)
  too_long = "AABX".repeat(21)
  (surrogate, past_unicode, space, line_break) = ("ANgA", "EQAA", "AAAg", "AAAK")
  for spelling in ["", "AAB", "AABXAA", "AABX=", too_long, surrogate, past_unicode] {
    expect read(spelling) is none
  }

  expect read("AABX{space}") is none and read("AABX{line_break}AABX") is none
}
