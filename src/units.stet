// Units, such as "Apt 3" and "#3B", which may end an address and never a street. They're read from
// a spelling: words in lower case, with initials joined and one space between each two.

// Returns what comes before all of a spelling's units.
pub fn without_units(spelling: Str) -> Str {
  var street = spelling
  while before_unit(street) is some(rest) { street = rest }
  street
}

// Returns what comes before the unit that a spelling ends in, or none if it doesn't end in one. The
// first word is never part of a unit.
pub fn before_unit(spelling: Str) -> Str? {
  gap = try spelling.bytes.find_last_where(byte => byte is ' ' | '#')
  if not is_label(spelling[gap + 1..]) { return none }

  marked = spelling[..gap + 1].trim_suffix(" ")
  before_hash = marked.strip_suffix("#") else return before_marker_word(marked)
  street = before_hash.trim_suffix(" ")
  if street.is_empty() { none } else { before_marker_word(street) else street }
}

fn is_label(word: Str) -> Bool {
  word.bytes.any(byte => byte.is_digit()) or (word.size == 1 and word[0].is_letter())
}

fn before_marker_word(spelling: Str) -> Str? {
  (before, word) = spelling.cut_last(' ')
  if is_marker_word(try word) { before } else { none }
}

table is_marker_word(word: Str) -> Bool {
  "apt" or "apartment" => true
  "bldg" or "building" => true
  "fl" or "floor"      => true
  "rm" or "room"       => true
  "ste" or "suite"     => true
  "lot" or "unit"      => true
  else                 => false
}
