import unicode
import ./label { Label }

// A skill's name, in lower case and with no space around it, so that " SQL" and "sql" are one
// skill.
pub type Skill { key: Text }

pub Skill is Shown, FromText {
  misfit = "must be one line of 1 to 60 characters"

  fn text(self) -> Text { @key }

  fn read(text: Str) -> Skill? {
    key = try Label.of(unicode.name_key(text))
    if key.char_count() <= 60 { Skill { key } } else { none }
  }
}

expect Skill.read(each("PostgreSQL", " postgresql\u{a0}")) == Skill { key: "postgresql" }
expect Skill.read("C") != Skill.read("C++")
expect Skill.read(each("", " ", "a\tb", "x".repeat(61))) is none

test "a skill reads back from what's saved" (typed: Text) {
  if Skill.read(typed) is some(skill) { expect Skill.read(skill.text()) == skill }
}

// A name is read again each time that it's loaded, so one that changed then would stop matching. A
// random text seldom has the few letters whose case or accents are odd.
test "a skill reads back whatever its letter, alone or with an accent" {
  for code in 0x20..0x2_0000 {
    letter = Char.of(u32(code)) else continue
    for accent in ["", "\u{301}", "\u{307}", "\u{30c}", "\u{345}"] {
      if Skill.read("{letter}{accent}") is some(skill) { expect Skill.read(skill.text()) == skill }
    }
  }
}
