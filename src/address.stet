// Streets and addresses, and the one rule for when two street names mean the same street.
part street_rule

import unicode
import ./blank { shows_nothing, without_invisibles }
import ./control { a_part_is_control_free, has_control, is_control, is_control_free }
import ./house_number { HouseNumber }
import ./short_forms { common_forms, counted_as, direction_of, group_of, shorten, shortened }
import ./units { before_unit, without_units }

pub type Street {
  pub readonly name: Text,  // The name as it was written, for messages.
  pub readonly key: Text,   // Two names are the same street if their keys are equal.
}
  claim is_control_free(@name)

// What a name turns out to be. One with several faults gets the first of them.
pub type NameReading =
  | street(Street)
  | has_control  // It has a control character that isn't white space.
  | blank        // Nothing is left of it once spaces and punctuation are set aside.
  | ends_in_unit

// Returns none if the name has a control character that isn't white space, if nothing is left of it
// once spaces and punctuation are set aside, or if it ends in a unit.
pub fn Street.parse(name: Str) -> Street? {
  spec is_street =
    is_control_free(name) and not normal_form_of(name).is_empty() and not ends_in_unit(name)

  claim result?.key == if is_street { some(key_of(normal_form_of(name))) } else { none }

  match take read_name(name) {
    :street(street) => street
    :has_control | :blank | :ends_in_unit => none
  }
}

// Reads a name as `Street.parse` does, and says why if it's no street.
pub fn read_name(name: Str) -> NameReading {
  if has_control(name) { return :has_control }

  proof a_part_is_control_free(name, unicode.trim(name))
  normal = normal_form_of(name)
  if normal.is_empty() { return :blank }
  if before_unit(normal) is not none { return :ends_in_unit }

  :street(Street { name: unicode.trim(name), key: key_of(normal) })
}

// Returns the keys that this street's name has with each common word added at its end.
pub fn longer_keys(street: Street) -> List<Text> {
  spec words = joined_words(normal_form_of(street.name))

  claim result.size == common_forms.size
  claim every i, word in common_forms { result[i].bytes == key_with(words, word.bytes) }

  // The street's own key is no use here, since one more word changes which directions are
  // shortened: "North Court" is "north ct", but "North Court St" is "n ct st". Any common word does
  // the same.
  key = key_of("{normal_form_of(street.name)} st")
  stem = key[..key.size - "st".size]
  prove every word in common_forms { stem.bytes + word.bytes == key_with(words, word.bytes) } by {
    only_the_last_word_differs(words, word.bytes)
    only_the_last_word_differs(words, "st")
  }

  common_forms.map(word => "{stem}{word}")
}

pub fn ends_in_unit(name: Str) -> Bool { before_unit(normal_form_of(name)) is not none }

// Words are joined again, since a shortened direction may be an initial: "north e st" is "ne st".
fn key_of(normal: Str) -> Text {
  claim result.bytes == spaced(shortened(normal.bytes.parts(' ')))

  join_words(shorten(normal.split(' ').list()))
}

// A name's words in lower case, with initials joined, and one space between each two. The rules for
// whole words only see this, so they can't part two names that have the same normal form.
fn normal_form_of(name: Str) -> Text {
  claim if is_plain(name) { result.bytes == spaced(unjoined_words(name)) }

  // Case is folded first, so that whatever matches a letter, as the Kelvin sign does K, joins too.
  join_words(fold_case(clean(name)).words().list())
}

fn clean(name: Str) -> Text {
  claim result.bytes == cleaned_form(name)

  var cleaned = ""
  for char in name.chars {
    invariant cleaned.bytes + cleaned_form(_rest) == cleaned_form(name)

    match char {
      // These become spaces, since dropping them would turn "10.5 Mile Rd" into "105 Mile Rd".
      '.' | ',' => cleaned.push(' ')
      '‘' | '’' | '‛' | '′' | '＇' | 'ʼ' | 'ʻ' | '`' | '´' => cleaned.push('\'')
      // Unicode takes these for other ways to write ` and ´, and the last for ʼ and then n.
      '\u{1fef}' | '\u{1ffd}' => cleaned.push('\'')
      'ŉ' => cleaned.add("'n")
      // These are the other hyphens, the dashes and the minus sign.
      '\u{2010}'..='\u{2015}' | '\u{2212}' | '\u{ff0d}' => cleaned.push('-')
      'ı' => cleaned.push('i')  // Both are I in capitals.
      _ if char.is_space() => cleaned.push(' ')
      else => if not unicode.is_default_ignorable(char) { cleaned.push_char(char) }
    }
  }

  cleaned
}

// Turkish pairs İ with i, but Unicode folds it to an i with a second dot, so that dot is dropped.
fn fold_case(text: Str) -> Text {
  // Nearly every name takes this path, which the proofs can follow without Unicode's tables.
  if text.bytes.is_ascii() { return text.lower_ascii() }

  folded = unicode.name_key(text)
  if not folded.contains("\u{307}") { return folded }

  // Other accents may come between the i and its dot.
  var undotted = "", is_on_i = false
  for char in unicode.nfd(folded).chars {
    if not is_accent(char) { is_on_i = char == 'i' }
    if not (is_on_i and char == '\u{307}') { undotted.push_char(char) }
  }

  unicode.nfc(undotted)
}

fn is_accent(char: Char) -> Bool {
  unicode.category(char) is :nonspacing_mark | :spacing_mark | :enclosing_mark
}

// Puts a space between words, except that single letters in a row make one word: "n w" is "nw".
fn join_words(words: [Str]) -> Text {
  claim result.bytes == spaced(words)

  var joined = ""
  for i, word in words {
    if i > 0 and not (is_initial(words[i - 1]) and is_initial(word)) { joined.push(' ') }
    joined.add(word)
  }

  joined
}

fn is_initial(word: Str) -> Bool { word.size == 1 and word[0].is_letter() }

pub data Address {
  number: HouseNumber,
  street: Street,
  // All that was written after the street's name, such as ", Apt 3", for messages.
  units: Text = "",
}

Address is Shown {
  fn text(self) -> Text { "{@number} {@street.name}{@units}" }
}

// Reads a house number, a street and any units, as in "12A Main St Apt 3". The number ends at the
// first space, so "12 A St" is number 12 on A St. Invisible characters are ignored, but stay in the
// street's name.
pub fn Address.parse(text: Str) -> Address? {
  (_, rest) = unicode.split_prefix_where(text, shows_nothing)
  (first_word, others) = unicode.split_prefix_where(rest, char => not char.is_space())
  number = try HouseNumber.parse(without_invisibles(first_word))
  if Street.parse(others) is some(street) { return Address { number, street } }
  if has_control(others) { return none }

  (name, units) = split_units(unicode.trim(others))
  Address { number, street: try Street.parse(name), units }
}

// Cuts a text after the last word of its street.
fn split_units(written: Str) -> (Str, Str) {
  // A # has to end the word before it, or the W of "N.W.#3" wouldn't be an initial.
  normal = normal_form_of(written.replace("#", " #"))
  street = without_units(normal)

  // A word may be longer or shorter as it's written, so the street is measured off word by word.
  var left = street.size - street.count(" "), start = 0
  for (end, char) in unicode.char_indices(written) {
    if char is '#' | '.' | ',' or char.is_space() {
      left -= normal_form_of(written[start..end]).size
      if left == 0 { return (written[..end], written[end..]) }
      start = end
    }
  }

  (written, "")
}
