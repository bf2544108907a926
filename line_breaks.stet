// What counts as a line break. Editors and terminals may start a new line at any of these.

pub spec fn is_one_line(text: [u8]) -> Bool {
  every at in 0..text.size { not breaks_at(text, at) }
}

spec fn breaks_at(text: [u8], at: Int) -> Bool {
  (text.get(at) is some(byte) and 0x0a <= byte <= 0x0d)
    or appears_at(text, "\u{85}", at)
    or appears_at(text, "\u{2028}", at)
    or appears_at(text, "\u{2029}", at)
}
