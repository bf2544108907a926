// What counts as a line break. Editors and terminals may start a new line at any of these.

pub fn has_line_break(text: Str) -> Bool {
  claim result == not is_one_line(text)

  text.bytes.any(byte => byte is '\n'..='\r')
    or text.contains("\u{85}")
    or text.contains("\u{2028}")
    or text.contains("\u{2029}")
}

pub spec fn is_one_line(text: [u8]) -> Bool {
  every at in 0..text.size { not breaks_at(text, at) }
}

spec fn breaks_at(text: [u8], at: Int) -> Bool {
  (text.get(at) is some(byte) and 0x0a <= byte <= 0x0d)
    or appears_at(text, "\u{85}", at)
    or appears_at(text, "\u{2028}", at)
    or appears_at(text, "\u{2029}", at)
}

pub spec fn is_printable_ascii(text: [u8]) -> Bool {
  every byte in text { ' ' <= byte <= '~' }
}

// Splitting joined lines gives the same lines again.
pub proof fn lines_read_back(lines: [[u8]]) {
  require lines.size > 0, every line in lines { is_one_line(line) }
  claim lines.join("\n").parts('\n') == lines

  if lines.size > 1 { lines_read_back(lines[..lines.size - 1]) }
}
