import error
import unicode
import ./label { Label }
import ./visibility

// The name is what's shown and saved, in lower case and with no space around it. Two skills are the
// same if their keys are, so a name that's pasted from a document matches one that's typed.
pub type Skill { name: Text, pub readonly key: SkillKey }

// What a skill is matched by. It's worked out from the name at each reading, and is never saved.
pub type SkillKey = distinct Text

const name_rule: Literal = "must be one line of 1 to 60 characters"

pub Skill is Shown, FromText {
  misfit = name_rule

  fn text(self) -> Text { @name }

  fn read(text: Str) -> Skill? {
    name = try Label.of(unicode.name_key(text))
    if name.char_count() <= 60 { Skill { key: SkillKey(key_of(name)), name } } else { none }
  }
}

// The same skill, under the one name that all of its spellings share.
pub fn Skill.plain(self) -> Skill { Skill { name: Text(@key), key: @key } }

pub fn Skill.is_visible(self) -> Bool { @key != "" }

// Refuses a newly sent skill that has nothing visible in it, in the same words as an empty one.
// `read` can't, since an earlier build saved such skills, and they still have to load.
pub fn Skill.check_visible(self, field: Str) {
  if not @is_visible() {
    fail error.with_field(error.bad_request("{name_rule}"), field)
  }
}

// Drops what can't be seen, and has one plain space between words, plain hyphens and apostrophes,
// no full-width forms of ASCII, and one kind of i.
fn key_of(name: Str) -> Text {
  var typed = ""
  for c in name.chars {
    if visibility.is_blank(c) {
      if not typed.ends_with(" ") { typed.push(' ') }
    } else if c is '\u{2010}' | '\u{2011}' | '\u{2013}' {
      typed.push('-')
    } else if c is '\u{2018}' | '\u{2019}' {
      typed.push('\'')
    } else if c is '\u{ff01}'..='\u{ff5e}' {
      typed.push(u8(Int(c) - 0xff01 + '!'))
    } else if c == 'ı' {
      typed.push('i')
    } else if visibility.is_visible(c) {
      typed.push_char(c)
    }
  }

  if typed.contains(dot_above) { typed = without_dots_on_i(typed) }

  // A letter may now be able to join its accent, and a space may now be at an end.
  if typed == name { typed } else { unicode.name_key(typed) }
}

const dot_above: Str = "\u{307}"

// In lower case, İ is an i and this dot. An accent below the letter comes between the two.
fn without_dots_on_i(name: Str) -> Text {
  var kept = "", is_on_i = false
  for c in unicode.nfd(name).chars {
    if is_on_i and "{c}" == dot_above { continue }
    is_on_i = c == 'i' or (is_on_i and is_sorted_before_dot(c))
    kept.push_char(c)
  }

  kept
}

fn is_sorted_before_dot(c: Char) -> Bool { unicode.nfd("{dot_above}{c}") == "{c}{dot_above}" }
