// Control characters, which no street or route may have unless they're white space.
import ./blank { chars_are_code_points }

pub spec fn is_control(char: Char) -> Bool {
  (Int(char) <= 0x1f or 0x7f <= Int(char) <= 0x9f) and not char.is_space()
}

pub spec fn is_control_free(text: Str) -> Bool {
  every char in text.chars { not is_control(char) }
}

pub fn has_control(text: Str) -> Bool {
  claim result == not is_control_free(text)

  text.chars.any(char => char is '\u{0}'..='\u{1f}' | '\u{7f}'..='\u{9f}' and not char.is_space())
}

pub proof fn a_part_is_control_free(text: Str, part: Str) {
  require is_control_free(text), text.contains(part)

  claim is_control_free(part)

  if part.size > 0 and text.find_bytes(part) is some(start) {
    utf8_chars_cut(text, start)
    utf8_chars_join(part, text.bytes[start + part.size..])
    chars_are_code_points(text)
    chars_are_code_points(part)
  }
}
