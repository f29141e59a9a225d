import ./samples { number }

test "12A is even, and sorts after 12 and before 12B" {
  expect number("12A").side() == :even
  expect number("13A").side() == :odd
  expect ["0", "9", "9Z", "12", "12A", "12B", "12Z", "13", "100"]
    .map(text => number(text))
    .is_sorted()
  expect number("12") < number("12A") < number("12B")
}

test "a suffix's case and leading zeros don't count" {
  expect number("012a") == HouseNumber { whole: 12, suffix: 'A' }
  expect "{number("012a")}" == "12A"
}

test "a house number with anything but digits and one letter is refused" {
  text = each("", "A", "A12", "12AB", "12-A", "12 A", "12½", "12é", "-2", "+2", "1.5", " 2")
  expect HouseNumber.parse(text) is none
}

test "a number that's too large for an Int is refused" {
  expect number("9223372036854775807Z").whole == Int.max_value()
  expect HouseNumber.parse("9223372036854775808") is none
}

test "a printed number reads back the same" (house: HouseNumber) {
  expect HouseNumber.parse("{house}") == house
}

test "lowest_on finds the first number on a side, or none if the side has none" {
  expect lowest_on(:even, number("12A"), number("20")) == number("12A")
  expect lowest_on(:odd, number("12A"), number("20")) == number("13")
  expect lowest_on(:odd, number("12"), number("12Z")) is none
  expect lowest_on(:even, number("12B"), number("12A")) is none

  highest = HouseNumber { whole: Int.max_value() }
  expect lowest_on(:even, highest, highest) is none
}
