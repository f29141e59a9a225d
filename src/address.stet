// Addresses as they're written on mail: a house number, a street and any units.
import unicode
import ./blank { shows_nothing, without_invisibles }
import ./house_number { HouseNumber }
import ./street { Street, read_name }
import ./units { split_units }

pub data Address {
  number: HouseNumber,
  street: Street,
  // All that was written after the street's name, such as ", Apt 3", for messages.
  units: Text = "",
}

Address is Shown {
  fn text(self) -> Text { "{@number} {@street.name}{@units}" }
}

// Reads a house number, a street and any units, as in "12A Main St Apt 3". The number ends at the
// first space, so "12 A St" is number 12 on A St. Invisible characters are ignored, but stay in the
// street's name.
pub fn Address.parse(text: Str) -> Address? {
  (_, rest) = unicode.split_prefix_where(text, shows_nothing)
  (first_word, others) = unicode.split_prefix_where(rest, char => not char.is_space())
  number = try HouseNumber.parse(without_invisibles(first_word))

  // Most addresses have no unit, so all the rest is read as a street first, and only cut if it has
  // to be. That reading also finds a control character in a unit, which the cut would hide.
  match take read_name(others) {
    :street(street) => Address { number, street }
    :has_control | :blank => none
    :ends_in_unit => {
      (name, units) = split_units(unicode.trim(others))
      Address { number, street: try Street.parse(name), units }
    }
  }
}
