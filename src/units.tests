import ./address { Address }
import ./samples { at }
import ./street { Street, ends_in_unit }

test "an address's units are set aside, and a street can't end in one" {
  word = each(
    "Apt",
    "Apartment",
    "Bldg",
    "Building",
    "Fl",
    "Floor",
    "Lot",
    "Rm",
    "Room",
    "Ste",
    "Suite",
    "Unit",
  )
  for marker in ["{word} ", "{word}. ", "{word} #", "{word}#", "{word} # ", "{word}# ", "#", "# "] {
    for label in ["3", "b", "3B", "B-2", "1/2", "PH1", "é1", "\u{212a}"] {
      name = "Main St {marker}{label}"
      expect at("7 {name}").street == at("7 Main St").street
      expect at("7 {name} {marker}{label}").street == at("7 Main St").street
      expect Street.parse(name) is none and ends_in_unit(name)
    }
  }
}

test "a name that only looks as if it ends in a unit is a street" {
  name = each(
    "Main St Apt",
    "Main St #",
    "Main St Apt #",
    "Main St Apt Rear",
    "Main St #AB",
    "Main St Apt A B",
    "Main St Apt É",
    "Main St Apt ３",
    "Main St Apt 3#",
    "Main St Apt 3 N",
    "Main St Apt-3",
    "Main St Apts 3",
    "Main St #Apt 3",
    "Main St ＃3",
    "Wood Lot North",
    "Apt 3",
    "F.L. 50",
    "#3",
    "# 3",
  )
  expect Street.parse(name) == at("7 {name}").street
  expect at("7 {name}").street.name == name and not ends_in_unit(name)
}

test "an address keeps its units as they were written, apart from its street" {
  (street, units) = each(
    ("Main St", ", Bldg. 2, Apt #3B"),
    ("K St N.W", ".#3"),
    ("K St N W", "#3"),
    ("Park Ave S", " #A"),
    ("Broadway", "#3#4"),
    ("Apt", " #3"),
    ("#3", " #4"),
    ("Route#9 Spur", " F.L.#2"),
    ("Route#9 N F.L", ".#2"),  // These initials are NFL, which is no marker.
    ("Wood", " Lot #3"),
    ("Straße İ\u{200b}", "\u{a0}\u{200b} Su\u{ad}ite ß1."),
  )
  address = at(" 7 {street}{units} ")
  expect Street.parse(street) == address.street
  expect address.units == units
  expect "{address}" == "7 {street}{units}"
}

test "a text that has no unit is all street" {
  written = each("Main St", "K St N.W", "Route #9 N")
  expect split_units(written) == (written, "")
}

test "a # that's in no unit keeps its spaces" {
  expect at("7 Route #9 N Apt 3").street.key != at("7 Route # 9 N Apt 3").street.key
  expect at("7 Route #9 N Apt 3").street.key != at("7 Route#9 N Apt 3").street.key
}

test "a control character in a unit isn't set aside with it" {
  expect Address.parse(each("7 Main St Apt 3\u{0}", "7 Main St #\u{1b}3 Fl 2")) is none
}
