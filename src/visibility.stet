// Which characters can be seen. A new skill and a revision's reason each need one that can.
import unicode

// U+2800 is the blank in Braille.
pub fn is_blank(c: Char) -> Bool { c.is_space() or c == '\u{2800}' }

pub fn is_visible(c: Char) -> Bool {
  not is_blank(c) and unicode.category(c) != :control and not unicode.is_default_ignorable(c)
}
