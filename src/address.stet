// Addresses as they're written on mail: a house number, a street and any units.
import unicode
import ./blank { shows_nothing, without_invisibles }
import ./control { has_control }
import ./house_number { HouseNumber }
import ./normal_form { normal_form_of }
import ./street { Street }
import ./units { without_units }

pub data Address {
  number: HouseNumber,
  street: Street,
  // All that was written after the street's name, such as ", Apt 3", for messages.
  units: Text = "",
}

Address is Shown {
  fn text(self) -> Text { "{@number} {@street.name}{@units}" }
}

// Reads a house number, a street and any units, as in "12A Main St Apt 3". The number ends at the
// first space, so "12 A St" is number 12 on A St. Invisible characters are ignored, but stay in the
// street's name.
pub fn Address.parse(text: Str) -> Address? {
  (_, rest) = unicode.split_prefix_where(text, shows_nothing)
  (first_word, others) = unicode.split_prefix_where(rest, char => not char.is_space())
  number = try HouseNumber.parse(without_invisibles(first_word))
  if Street.parse(others) is some(street) { return Address { number, street } }
  if has_control(others) { return none }

  (name, units) = split_units(unicode.trim(others))
  Address { number, street: try Street.parse(name), units }
}

// Cuts a text after the last word of its street.
fn split_units(written: Str) -> (Str, Str) {
  // A # has to end the word before it, or the W of "N.W.#3" wouldn't be an initial.
  normal = normal_form_of(written.replace("#", " #"))
  street = without_units(normal)

  // A word may be longer or shorter as it's written, so the street is measured off word by word.
  var left = street.size - street.count(" "), start = 0
  for (end, char) in unicode.char_indices(written) {
    if char is '#' | '.' | ',' or char.is_space() {
      left -= normal_form_of(written[start..end]).size
      if left == 0 { return (written[..end], written[end..]) }
      start = end
    }
  }

  (written, "")
}
