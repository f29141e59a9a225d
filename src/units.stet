// Units, such as "Apt 3" and "#3B", which may end an address and never a street. They're read from
// a normal form: words in lower case, with initials joined and one space between each two.
import unicode
import ./normal_form { is_word_break, normal_form_of }

// Cuts a text, as it was written, after the last word of its street. So "K St N.W., Apt 3" is cut
// into "K St N.W" and "., Apt 3".
pub fn split_units(written: Str) -> (Str, Str) {
  // A # has to end the word before it, or the W of "N.W.#3" wouldn't be an initial.
  normal = normal_form_of(written.replace("#", " #"))
  street = without_units(normal)

  // A word may be longer or shorter as it's written, so the street's end is found by measuring each
  // word's normal form. These words end where those of `normal` do: at a word break, or before a #.
  // Spaces aren't counted, since joined initials have lost theirs.
  street_size = street.size - street.count(" ")
  var measured = 0, start = 0
  for (end, char) in unicode.char_indices(written) {
    if is_word_break(char) or char == '#' {
      measured += normal_form_of(written[start..end]).size
      if measured == street_size { return (written[..end], written[end..]) }
      start = end
    }
  }

  // The street's last word runs to the end of the text, so there's no unit. `Address.parse` never
  // gets here, since it only cuts a text that ends in one.
  (written, "")
}

// Returns what comes before all of a normal form's units.
fn without_units(normal: Str) -> Str {
  claim result == street_of(normal)

  var street = normal
  while before_unit(street) is some(rest) { street = rest }
  street
}

// Returns what comes before the unit that a normal form ends in, or none if it doesn't end in one.
// The first word is never part of a unit.
pub fn before_unit(normal: Str) -> Str? {
  claim if result is some(rest) { rest.size < normal.size }

  gap = try normal.bytes.find_last_where(byte => byte is ' ' | '#')
  if not is_label(normal[gap + 1..]) { return none }

  marked = normal[..gap + 1].trim_suffix(" ")
  before_hash = marked.strip_suffix("#") else return before_marker_word(marked)
  street = before_hash.trim_suffix(" ")
  if street.is_empty() { none } else { before_marker_word(street) else street }
}

fn is_label(word: Str) -> Bool {
  word.bytes.any(byte => byte.is_digit()) or (word.size == 1 and word[0].is_letter())
}

fn before_marker_word(normal: Str) -> Str? {
  (before, word) = normal.cut_last(' ')
  if is_marker_word(try word) { before } else { none }
}

table is_marker_word(word: Str) -> Bool {
  "apt" or "apartment" => true
  "bldg" or "building" => true
  "fl" or "floor"      => true
  "rm" or "room"       => true
  "ste" or "suite"     => true
  "lot" or "unit"      => true
  else                 => false
}

spec fn street_of(normal: Str) -> Str {
  decreases normal.size

  if before_unit(normal) is some(rest) { street_of(rest) } else { normal }
}

// One more unit changes nothing, whatever comes before it and however its marker is written. The
// exception is a lone # after a marker word, since the two make one marker.
pub proof fn a_unit_leaves_the_same_street(bare: Str, word: Str, label: Str, full: Str) {
  require not bare.is_empty(), not bare.ends_with(" ")
  require is_marker_word(word), is_label(label), not label.has(' '), not label.has('#')

  spec has_word = full == "{bare} {word} {label}"
    or full == "{bare} {word} #{label}"
    or full == "{bare} {word} # {label}"
  spec has_lone_hash =
    (full == "{bare} #{label}" or full == "{bare} # {label}") and before_marker_word(bare) is none

  require has_word or has_lone_hash

  claim before_unit(full) == bare
  claim without_units(full) == without_units(bare)
}
