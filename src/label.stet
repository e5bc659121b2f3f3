import unicode

// One line of text that a person typed, such as a name or a title.
pub type Label = Text where is_label(it), "must be one line of 1 to 200 characters"

fn is_label(text: Str) -> Bool {
  text.char_count() <= 200
    and not unicode.trim(text).is_empty()
    and not text.chars.any(c => Int(c) < 0x20)
}

// U+2800 is the blank in Braille.
pub fn is_blank(c: Char) -> Bool { c.is_space() or c == '\u{2800}' }

pub fn is_visible(c: Char) -> Bool {
  not is_blank(c) and unicode.category(c) != :control and not unicode.is_default_ignorable(c)
}

expect is_label("Zoë O'Neil") and is_label("é".repeat(200))
expect not is_label(each("", "  ", "two\nlines", "x".repeat(201)))
