// Which names are one skill. The proofs take that as given, so it's tested here.
import ./samples { skill_named }

// The characters that Unicode lists under a property's name.
fn chars_with(property: Str) -> List<Char> {
  bounds = unicode.property_ranges(property) else panic("that's a property")
  var chars = List<Char>()
  for range in bounds.chunks(2) {
    for code in range[0]..=range[1] { chars.push(Char.of(u32(code)) else continue) }
  }

  chars
}

test "a character that can't be seen never makes another skill" {
  for hidden in chars_with("Default_Ignorable_Code_Point") {
    for name in ["{hidden}Café 2", "Cafe{hidden}\u{301} 2", "Café {hidden} 2", "Café 2 {hidden}"] {
      expect skill_named(name).key == "café 2"
    }
  }
}

test "nor does the kind or the number of the spaces between words" {
  spaces = chars_with("Space_Separator")
  for space in spaces {
    expect skill_named("a{space}b").key == "a b"
    for other in spaces {
      expect skill_named("{other}a{space}{other}b{space}").key == "a b"
    }
  }
}

// This asks the program what it can't see, so refusing names and matching them can't disagree.
test "whatever is too invisible to be a name is ignored in one, or is a space" {
  for code in 0x20..0xf_0000 {
    c = Char.of(u32(code)) else continue
    if Skill.read("{c}") is some(alone) and alone.is_visible() { continue }
    expect skill_named("{c}Go{c}").key == "go"
    expect skill_named("a {c}{c} b").key == "a b"

    is_space = c.is_space() or c == '\u{2800}'
    expect skill_named("a{c}b").key == if is_space { "a b" } else { "ab" }
  }
}

// Each character that stands for a plain one. The full-width forms are in the order of ASCII.
fn plain_forms() -> Map<Char, Char> {
  var forms = Map<Char, Char>()
  for hyphen in "\u{2010}\u{2011}\u{2013}".chars { forms[hyphen] = '-' }
  for apostrophe in "\u{2018}\u{2019}".chars { forms[apostrophe] = '\'' }
  for at in 0..94 {
    forms[Char.of(u32(0xff01 + at)) else panic("that's a character")] = Char(u8(0x21 + at))
  }

  forms
}

expect skill_named(each("Objective-C", "Objective\u{2010}C", "Objective\u{2011}C")).key
  == "objective-c"

// An accent joins a plain letter and not a full-width one, and a sigma's case depends on what's
// next.
test "a curly apostrophe, an en dash or a full-width form is its plain one, wherever it stands" {
  for form, plain in plain_forms() {
    for name in ["#", "a#b", "## #", "#\u{301}", "#\u{200b}\u{338}", "ΑΣ#Α", "Α#Σ"] {
      expect skill_named(name.replace("#", "{form}")).key
        == skill_named(name.replace("#", "{plain}")).key
    }
  }
}

// A name in upper and in lower case, by Unicode's usual rules and by Turkish ones. A Greek iota
// below a letter becomes a capital after it, so Unicode has the accents put in order first.
fn cases_of(name: Str) -> List<Text> {
  [
    unicode.upper(unicode.nfd(name)),
    unicode.lower(name),
    unicode.upper(unicode.nfd(name).replace("i", "İ")),
    unicode.lower(name.replace("İ", "i").replace("I", "ı")),
  ]
}

// The accents go above, below and through a letter, and the last two are a dot that's typed apart.
test "case never makes another skill, whatever the letter, its accent or the language" {
  for letter in chars_with("Cased") {
    for accent in ["", "\u{301}", "\u{323}", "\u{328}", "\u{338}", "\u{307}", "\u{200b}\u{307}"] {
      for name in ["{letter}{accent}", "a{letter}{accent}b"] {
        for other in cases_of(name) { expect skill_named(other).key == skill_named(name).key }
      }
    }
  }
}

test "whatever else can be seen still tells two skills apart" {
  hidden = Set.of(chars_with("Default_Ignorable_Code_Point") + chars_with("White_Space"))
  forms = plain_forms()
  for code in 0x21..0x2_0000 {
    seen = Char.of(u32(code)) else continue
    if hidden.has(seen) or forms.has(seen) or code is 0x7f..=0x9f | 0x2800 { continue }
    if seen is 'İ' | 'ı' { continue }
    expect skill_named("c{seen}").key == SkillKey(unicode.name_key("c{seen}"))
  }
}

expect skill_named(each("i", "I", "İ", "ı", "i\u{307}", "ı\u{307}", "İ\u{307}", "Ｉ\u{307}")).key
  == "i"

// No other accent is dropped, and nor is a dot that's on an accent or on another letter.
test "only the dot on an i itself is ignored" {
  for mark in chars_with("Mark") {
    if mark == '\u{307}' or unicode.is_default_ignorable(mark) { continue }
    expect skill_named("i{mark}").key == SkillKey(unicode.name_key("i{mark}"))
  }

  for name in ["í\u{307}", "iż", "ȧi", "j\u{307}", "i \u{307}"] {
    expect skill_named(name).key == SkillKey(name)
  }
}

expect skill_named("a b") != skill_named(each("ab", "a-b"))

test "a name is refused exactly if it has nothing but invisible characters and blanks" {
  unseen = Set.of(chars_with("Default_Ignorable_Code_Point") + chars_with("White_Space"))
  for code in 0x20..0xf_0000 {
    c = Char.of(u32(code)) else continue
    skill = skill_named("\u{200b} {c}\u{200b}")
    if unseen.has(c) or code is 0x7f..=0x9f | 0x2800 {
      expect skill.check_visible("skill") fails _
    } else {
      expect skill.check_visible("skill") succeeds
    }
  }
}
