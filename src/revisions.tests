import ./skill { Skill }

// No skill may have a character below U+0020 in it, and nor is any of those visible.
test "a reason needs something visible, just as a skill does, and is kept as it's sent" {
  for code in 0..0xf_0000 {
    c = Char.of(u32(code)) else continue
    text = "\u{200b} {c}{c} "
    if Skill.read(text) is some(skill) and skill.is_visible() {
      expect Reason.of(text) == text
    } else {
      expect Reason.of(text) is none
    }
  }
}
