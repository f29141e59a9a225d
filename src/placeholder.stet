// What people and spreadsheets leave in a cell in place of a street or a route.
import unicode
import ./blank { shows_nothing, without_invisibles }

pub table Placeholder | message: Str {
  bare_mark           | "has no letter or digit"
  spreadsheet_error   | "looks like a spreadsheet error"
}

// Returns none if the text can be a name.
pub fn Placeholder.of(text: Str) -> Placeholder? {
  if not text.chars.any(is_letter_or_digit) { return :bare_mark }
  if is_spreadsheet_error(text) { return :spreadsheet_error }
  none
}

// Errors such as #N/A and #REF! vary by program and by language, so they aren't listed.
fn is_spreadsheet_error(text: Str) -> Bool {
  (_, shown) = unicode.split_prefix_where(text, shows_nothing)
  rest = shown.strip_prefix("#") else return false
  without_invisibles(rest).get(0) is some('A'..='Z' | 'a'..='z')
}

// Unicode's letters include a few that are invisible, and a few that look like ' or a ditto mark.
fn is_letter_or_digit(char: Char) -> Bool {
  if char is '\u{2b9}'..='\u{2bd}' | '\u{2ee}' { return false }
  (unicode.is_letter(char) or unicode.is_digit(char)) and not unicode.is_default_ignorable(char)
}
