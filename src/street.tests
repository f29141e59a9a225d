import ./samples { key }

test "case, spacing, punctuation and invisible characters don't make another street" {
  name = each("MAIN ST", "  main\tst ", "Main St.", "Main, St", "Main\u{a0}St", "Ma\u{200b}in St")
  expect key(name) == key("Main St")
}

test "the way that an accent or an apostrophe was typed doesn't make another street" {
  expect key("CAN\u{303}ADA RD") == key("Cañada Rd")
  expect key("O’Farrell St") == key("O'Farrell St")
}

test "a character that matches a letter from A to Z can be an initial" {
  expect key("\u{212a}.\u{17f}. Ave") == key("KS Ave")  // The Kelvin sign and the long s.
}

test "a Turkish name is the same street in capitals" {
  expect key("IŞIK SOKAĞI") == key("Işık Sokağı")
  expect key(each("İPEK SK", "I\u{307}PEK SK", "IPEK SK", "i\u{307}\u{307}pek sk"))
    == key("ipek Sk")
  expect key("Żytnia") != key("Zytnia")  // On any other letter, the dot is an accent.
}

test "İ counts as I, even with an accent under it" {
  expect key("İ\u{323} St") == key("Ị St")
  expect key("į\u{307}\u{303} g.") == key("Į\u{303} G.")  // Lithuanian keeps the dot in lower case.
}

test "names that differ in a word, an accent or a break between words are different streets" {
  expect key("Main St") != key("Main Ave")
  expect key("Main St") != key("N Main St")
  expect key("Cañada Rd") != key("Canada Rd")
  expect key("10.5 Mile Rd") != key("105 Mile Rd")
  expect key("J.FK Blvd") != key("JFK Blvd")
  expect key("N E\u{301} St") != key("NÉ St")
}

test "a street needs a name" {
  expect Street.parse(each("", " ", ". ,", "\u{200b}")) is none
}

// The key of "Wood Lot North" is "wood lot n", which would be refused as a name.
test "a street's key names the same street, unless it ends in a unit" (name: Text) {
  if Street.parse(name) is some(street) and not ends_in_unit(street.key) {
    expect key(street.key) == street.key
  }
}

test "a street keeps its name as it was written" {
  name = each("Can\u{303}ada Rd", "Cañada Rd", "O’FARRELL  St.", "Ma\u{ad}in St")
  expect Street.parse(name)?.name == name
}
