// What a maker may call a seabed, and how a link spells that.
import codec
import unicode

// These are code points. What looks like one character can have any number of them, and a link
// hasn't room for that.
pub const max_characters = 20

pub type Title = Text where is_title(it)

pub fn is_title(text: Str) -> Bool {
  1 <= text.char_count() <= max_characters
    and unicode.trim(text) == text
    and not text.has('\n')
    and not text.has('\r')
}

// Three bytes for each code point, in base64 for URLs. In UTF-8, twenty emoji wouldn't fit in a
// link. Links are shared, so a spelling has to go on meaning what it does.
pub fn spell(title: Title) -> Text {
  claim result.size <= 80 and not result.has('.')

  codec.base64_url(pack(title.chars.list()))
}

// Returns none unless this is just how some title is spelled.
pub fn read(spelling: Str) -> Title? {
  claim if result is some(title) { spell(title) == spelling }
  claim every title: Title {
    if spell(title) returns spelled { spelled != spelling or result == title }
  }

  bytes = try codec.from_base64_exact(spelling, codec.base64_url_safe)
  text = Text.from_chars(unpack(bytes))
  prove every title: Title {
    if spell(title) returns spelled { spelled != spelling or text == title }
  } by {
    if spell(title) == spelling { unpacks(title, bytes, text) }
  }

  title = try Title.of(text)
  if spell(title) == spelling { title } else { none }
}

fn pack(characters: [Char]) -> List<u8> {
  List.filled_by(3 * characters.size, i => byte_of(characters[i / 3], i % 3))
}

fn byte_of(character: Char, place: Int) -> u8 {
  point = u32(character)
  u8.wrap(if place == 0 { point >> 16 } else if place == 1 { point >> 8 } else { point })
}

// This passes over what it doesn't know, which `read` then finds by spelling the title out again.
fn unpack(bytes: [u8]) -> List<Char> {
  List.filled_by(bytes.size / 3, i => join(bytes[3 * i], bytes[3 * i + 1], bytes[3 * i + 2]))
}

fn join(high: u8, middle: u8, low: u8) -> Char {
  Char.of((u32(high) << 16) | (u32(middle) << 8) | low) else '?'
}

// Three bytes hold any code point, and only one text has those code points.
proof fn unpacks(title: Title, bytes: [u8], text: Str) {
  spec characters = title.chars.list()

  require bytes == pack(characters)
  require utf8_chars(text) == unpack(bytes).map(it => Int(u32(it)))

  claim text == title

  prove every it: Char { join(byte_of(it, 0), byte_of(it, 1), byte_of(it, 2)) == it }
  utf8_back(text, title)
}
