// Characters that nobody can see, and the one meaning of blank, for a route, a row of a file and a
// line of standard input.
import unicode

// Whether a text has nothing but spaces and invisible characters. `Str.is_blank` knows only a few
// of the invisible ones.
pub fn looks_blank(text: Str) -> Bool {
  claim result == every char in text.chars { char.is_space() or unicode.is_default_ignorable(char) }
  claim result == not is_filled(text) by { chars_are_code_points(text) }

  text.chars.all(shows_nothing)
}

// The opposite, for claims about a CSV text, whose cells are given as bytes.
pub spec fn is_filled(cell: [u8]) -> Bool {
  any code in utf8_chars(cell) {
    not is_blank_char(code) and not unicode.is_default_ignorable_spec(code)
  }
}

pub proof fn chars_are_code_points(text: Str) {
  decreases text.size

  claim utf8_chars(text) == text.chars.remaining().map(char => Int(char))

  if text.size > 0 { chars_are_code_points(text[utf8_width(text[0])..]) }
}

pub fn shows_nothing(char: Char) -> Bool { char.is_space() or unicode.is_default_ignorable(char) }

pub fn without_invisibles(text: Str) -> Text {
  if text.bytes.is_ascii() { return text }

  var visible = ""
  for char in text.chars {
    if not unicode.is_default_ignorable(char) { visible.push_char(char) }
  }

  visible
}
