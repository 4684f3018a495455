// What a maker may call a seabed, and how a link spells that.
import codec
import unicode

// These are code points. What looks like one character can have any number of them, and a link
// hasn't room for that.
pub const max_characters = 20

pub type Title = Text where is_title(it)

pub fn is_title(text: Str) -> Bool {
  1 <= text.char_count() <= max_characters
    and unicode.trim(text) == text
    and not text.has('\n')
    and not text.has('\r')
}

// Three bytes for each code point, in base64 for URLs. In UTF-8, twenty emoji wouldn't fit in a
// link. Links are shared, so a spelling has to go on meaning what it does.
pub fn spell(title: Title) -> Text {
  claim result.size <= 80 and not result.has('.')

  points = title.chars.list().map(it => u32(it))
  codec.base64_url(List.filled_by(3 * points.size, i => byte_of(points[i / 3], i % 3)))
}

fn byte_of(point: u32, place: Int) -> u8 {
  u8.wrap(if place == 0 { point >> 16 } else if place == 1 { point >> 8 } else { point })
}

// Returns none unless this is just how some title is spelled.
pub fn read(spelling: Str) -> Title? {
  claim if result is some(title) { spell(title) == spelling }

  bytes = try codec.from_base64_exact(spelling, codec.base64_url_safe)
  var characters = List<Char>()
  for i in 0..bytes.size / 3 { characters.push(try Char.of(point_at(bytes, i))) }
  title = try Title.of(Text.from_chars(characters))
  if spell(title) == spelling { title } else { none }
}

fn point_at(bytes: [u8], i: Int) -> u32 {
  (u32(bytes[3 * i]) << 16) | (u32(bytes[3 * i + 1]) << 8) | bytes[3 * i + 2]
}

pub proof fn spelling_reads_back(title: Title) { claim read(spell(title)) == title }
