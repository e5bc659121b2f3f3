// Which names are one skill. The proofs take that as given, so it's tested here, with a section for
// each rule.
import ./samples { skill_named }

// ## Kinds of characters
// These lists are the tests' own. They mustn't come from the program's, or one slip would change
// both.

// The characters that Unicode lists under a property's name.
fn chars_with(property: Str) -> List<Char> {
  bounds = unicode.property_ranges(property) else panic("that's a property")
  var chars = List<Char>()
  for range in bounds.chunks(2) {
    for code in range[0]..=range[1] { chars.push(Char.of(u32(code)) else continue) }
  }

  chars
}

// What stands for a space. Those below U+0020 are left out, since no name has one inside it.
fn blanks() -> List<Char> {
  chars_with("White_Space").filter(c => c >= ' ') + ['\u{2800}']
}

// What can't be seen, and takes no room. One of the control characters is a blank instead.
fn hidden() -> List<Char> {
  controls = chars_with("Control").filter(c => c >= ' ' and c != '\u{85}')
  chars_with("Default_Ignorable_Code_Point") + controls
}

fn unseen() -> Set<Char> { Set.of(blanks() + hidden()) }

// Each character that stands for a plain one. The full-width forms are in the order of ASCII.
fn plain_forms() -> Map<Char, Char> {
  var forms = Map<Char, Char>()
  for hyphen in "\u{2010}\u{2011}\u{2013}".chars { forms[hyphen] = '-' }
  for apostrophe in "\u{2018}\u{2019}".chars { forms[apostrophe] = '\'' }
  for at in 0..94 {
    forms[Char.of(u32(0xff01 + at)) else panic("that's a character")] = Char(u8(0x21 + at))
  }

  forms
}

// ## A name is read back as it was saved

expect Skill.read(each("PostgreSQL", " postgresql\u{a0}"))
  == Skill { name: "postgresql", key: "postgresql" }

expect Skill.read(each("", " ", "a\tb", "x".repeat(61))) is none

test "a skill reads back from what's saved" (typed: Text) {
  if Skill.read(typed) is some(skill) { expect Skill.read(skill.text()) == skill }
}

// A name is read again each time that it's loaded, so one that changed then would stop matching. A
// random text seldom has the few letters whose case or accents are odd.
test "a skill reads back whatever its letter, alone or with an accent" {
  for code in 0x20..0x2_0000 {
    letter = Char.of(u32(code)) else continue
    for accent in ["", "\u{301}", "\u{307}", "\u{30c}", "\u{345}"] {
      if Skill.read("{letter}{accent}") is some(skill) { expect Skill.read(skill.text()) == skill }
    }
  }
}

// ## What can't be seen never makes another skill

test "a hidden character is ignored, wherever it stands" {
  for c in hidden() {
    for name in [
      "{c}Café 2{c}",
      "{c}Café 2",
      "Ca{c}fé 2",
      "Cafe{c}\u{301} 2",
      "Café {c} 2",
      "Café {c}{c} 2",
      "Café 2 {c}",
    ] {
      expect skill_named(name).key == "café 2"
    }
  }
}

test "blanks of any kind and number are one space between words, and nothing at an end" {
  for blank in blanks() {
    for name in ["a{blank}b", "a {blank}{blank} b", "{blank}A b{blank}"] {
      expect skill_named(name).key == "a b"
    }

    for other in blanks() {
      expect skill_named("{other}a{blank}{other}b{blank}").key == "a b"
    }
  }
}

// ## A name needs something visible

test "a name is refused exactly if it has nothing but hidden characters and blanks" {
  refused = unseen()
  for code in 0x20..0xf_0000 {
    c = Char.of(u32(code)) else continue
    expect (Skill.read("{c}") is some(alone) and alone.is_visible()) == not refused.has(c)

    skill = skill_named("\u{200b} {c}\u{200b}")
    if refused.has(c) {
      expect skill.check_visible("skill") fails _
    } else {
      expect skill.check_visible("skill") succeeds
    }
  }
}

// ## Some characters stand for a plain one

expect skill_named(each("Objective-C", "Objective\u{2010}C", "Objective\u{2011}C")).key
  == "objective-c"

// An accent joins a plain letter and not a full-width one, and a sigma's case depends on what's
// next.
test "a curly apostrophe, an en dash or a full-width form is its plain one, wherever it stands" {
  for form, plain in plain_forms() {
    for name in ["#", "a#b", "## #", "#\u{301}", "#\u{200b}\u{338}", "ΑΣ#Α", "Α#Σ"] {
      expect skill_named(name.replace("#", "{form}")).key
        == skill_named(name.replace("#", "{plain}")).key
    }
  }
}

// ## Case never makes another skill

// A name in upper and in lower case, by Unicode's usual rules and by Turkish ones. A Greek iota
// below a letter becomes a capital after it, so Unicode has the accents put in order first.
fn cases_of(name: Str) -> List<Text> {
  [
    unicode.upper(unicode.nfd(name)),
    unicode.lower(name),
    unicode.upper(unicode.nfd(name).replace("i", "İ")),
    unicode.lower(name.replace("İ", "i").replace("I", "ı")),
  ]
}

// The accents go above, below and through a letter, and the last two are a dot that's typed apart.
test "case never makes another skill, whatever the letter, its accent or the language" {
  for letter in chars_with("Cased") {
    for accent in ["", "\u{301}", "\u{323}", "\u{328}", "\u{338}", "\u{307}", "\u{200b}\u{307}"] {
      for name in ["{letter}{accent}", "a{letter}{accent}b"] {
        for other in cases_of(name) { expect skill_named(other).key == skill_named(name).key }
      }
    }
  }
}

expect skill_named(each("i", "I", "İ", "ı", "i\u{307}", "ı\u{307}", "İ\u{307}", "Ｉ\u{307}")).key
  == "i"

// ## Everything else tells skills apart

expect Skill.read("C") != Skill.read("C++")
expect skill_named("a b") != skill_named(each("ab", "a-b"))

test "whatever else can be seen still tells two skills apart" {
  (ignored, forms) = (unseen(), plain_forms())
  for code in 0x21..0x2_0000 {
    c = Char.of(u32(code)) else continue
    if ignored.has(c) or forms.has(c) or c is 'İ' | 'ı' { continue }
    expect skill_named("c{c}").key == SkillKey(unicode.name_key("c{c}"))
  }
}

// No other accent is dropped, and nor is a dot that's on an accent or on another letter.
test "only the dot on an i itself is ignored" {
  for mark in chars_with("Mark") {
    if mark == '\u{307}' or unicode.is_default_ignorable(mark) { continue }
    expect skill_named("i{mark}").key == SkillKey(unicode.name_key("i{mark}"))
  }

  for name in ["í\u{307}", "iż", "ȧi", "j\u{307}", "i \u{307}"] {
    expect skill_named(name).key == SkillKey(name)
  }
}
