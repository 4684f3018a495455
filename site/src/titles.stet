// What a maker may call a seabed.
import unicode

// These are code points. What looks like one character can have any number of them, and a link
// hasn't room for that.
pub const max_characters = 20

pub type Title = Text where is_title(it)

pub fn is_title(text: Str) -> Bool {
  1 <= text.char_count() <= max_characters
    and unicode.trim(text) == text
    and not text.has('\n')
    and not text.has('\r')
}
