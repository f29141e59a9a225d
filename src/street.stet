// Streets, and the one rule for when two names mean the same street.
part street_rule

import unicode
import ./control { a_part_is_control_free, has_control, is_control, is_control_free }
import ./normal_form {
  cleaned_form, counts_as, is_apostrophe, is_hyphen, is_plain, is_single_letter, join_words,
  joined_words, normal_form_of, spaced, unjoined_words,
}
import ./short_forms { common_forms, counted_as, direction_of, group_of, shorten, shortened }
import ./units { before_unit }

pub type Street {
  pub readonly name: Text,  // The name as it was written, for messages.
  pub readonly key: Text,   // Two names are the same street if their keys are equal.
}
  claim is_control_free(@name)

// What a name turns out to be. One with several faults gets the first of them.
pub type NameReading =
  | street(Street)
  | has_control  // It has a control character that isn't white space.
  | blank        // Nothing is left of it once spaces and punctuation are set aside.
  | ends_in_unit

// Returns none if the name has a control character that isn't white space, if nothing is left of it
// once spaces and punctuation are set aside, or if it ends in a unit.
pub fn Street.parse(name: Str) -> Street? {
  spec is_street =
    is_control_free(name) and not normal_form_of(name).is_empty() and not ends_in_unit(name)

  claim result?.key == if is_street { some(key_of(normal_form_of(name))) } else { none }

  match take read_name(name) {
    :street(street) => street
    :has_control | :blank | :ends_in_unit => none
  }
}

// Reads a name as `Street.parse` does, and says why if it's no street.
pub fn read_name(name: Str) -> NameReading {
  if has_control(name) { return :has_control }

  proof a_part_is_control_free(name, unicode.trim(name))
  normal = normal_form_of(name)
  if normal.is_empty() { return :blank }
  if before_unit(normal) is not none { return :ends_in_unit }

  :street(Street { name: unicode.trim(name), key: key_of(normal) })
}

// Returns the keys that this street's name has with each common word added at its end.
pub fn longer_keys(street: Street) -> List<Text> {
  spec words = joined_words(normal_form_of(street.name))

  claim result.size == common_forms.size
  claim every i, word in common_forms { result[i].bytes == key_with(words, word.bytes) }

  // The street's own key is no use here, since one more word changes which directions are
  // shortened: "North Court" is "north ct", but "North Court St" is "n ct st". Any common word does
  // the same.
  key = key_of("{normal_form_of(street.name)} st")
  stem = key[..key.size - "st".size]
  prove every word in common_forms { stem.bytes + word.bytes == key_with(words, word.bytes) } by {
    only_the_last_word_differs(words, word.bytes)
    only_the_last_word_differs(words, "st")
  }

  common_forms.map(word => "{stem}{word}")
}

// This is for claims and tests. Code asks `read_name`, which makes the normal form only once.
pub fn ends_in_unit(name: Str) -> Bool { before_unit(normal_form_of(name)) is not none }

// Words are joined again, since a shortened direction may be an initial: "north e st" is "ne st".
fn key_of(normal: Str) -> Text {
  claim result.bytes == spaced(shortened(normal.bytes.parts(' ')))

  join_words(shorten(normal.split(' ').list()))
}
