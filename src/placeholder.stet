// What people and spreadsheets leave in a cell in place of a street or a route.
import unicode

pub table Placeholder | message: Str {
  bare_mark           | "has no letter or digit"
}

// Returns none if the text can be a name.
pub fn Placeholder.of(text: Str) -> Placeholder? {
  if not text.chars.any(is_letter_or_digit) { return :bare_mark }
  none
}

// Unicode's letters include a few that are invisible, and a few that look like ' or a ditto mark.
fn is_letter_or_digit(char: Char) -> Bool {
  if char is '\u{2b9}'..='\u{2bd}' | '\u{2ee}' { return false }
  (unicode.is_letter(char) or unicode.is_digit(char)) and not unicode.is_default_ignorable(char)
}
