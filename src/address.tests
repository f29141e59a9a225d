test "an address is a number and then a street" {
  address = Address.parse(" 12a\tMain St. ") else panic("not an address")
  expect address.number == HouseNumber { whole: 12, suffix: 'A' }
  expect address.street.key == "main st"
  expect "{address}" == "12A Main St."
}

test "a street's name may begin with a letter or a number of its own" {
  expect Address.parse("12 A St")?.number == HouseNumber { whole: 12 }
  expect Address.parse("12 5th Ave")?.street.name == "5th Ave"
}

test "an address needs both a number and a street" {
  expect Address.parse(each("", "12", "12 .", "Main St", "Main St 12", "12AB Main St")) is none
}
