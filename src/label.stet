import unicode

// One line of text that a person typed, such as a name or a title. It may be invisible.
pub type Label = Text where is_label(it), "must be one line of 1 to 200 characters"

fn is_label(text: Str) -> Bool {
  text.char_count() <= 200
    and not unicode.trim(text).is_empty()
    and not text.chars.any(c => Int(c) < 0x20)
}

expect is_label("Zoë O'Neil") and is_label("é".repeat(200))
expect not is_label(each("", "  ", "two\nlines", "x".repeat(201)))
