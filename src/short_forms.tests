import ./samples { at, common_words, key }
import ./street { longer_keys }

test "two common words are one exactly when they're in the same group, wherever they stand" {
  pattern = each("_", "_ Paul", "Main _", "Old _ 12", "_ Oak _")
  for a in common_words() {
    for b in common_words() {
      is_same = key(pattern.replace("_", a.spelling)) == key(pattern.replace("_", b.spelling))
      expect (a.spelling, b.spelling, is_same) == (a.spelling, b.spelling, a.group == b.group)
    }
  }
}

test "a name's longer keys are those that it has with each common word, and no others" {
  name = each("Main", "East", "E", "North Court", "Park Ave South", "North E", "M.L.", "Wood Lot")
  expected = Set.of(common_words().map(word => key("{name} {word.spelling}")))
  expect longer_keys(at("1 {name}").street).sorted() == expected.keys().sorted()
}

test "only a whole word has a short form, and only a listed one" {
  (name, other) = each(
    ("Broadway", "Broad Way"),
    ("Streeter Rd", "Ster Rd"),
    ("Saint-Paul Ave", "St-Paul Ave"),
    ("Main Str", "Main St"),
    ("Main Wy", "Main Way"),
    ("Main St", "Main"),
  )
  expect key(name) != key(other)
}

test "initials are joined before a common word is looked for" {
  expect key("Main S.T.") == key("Main Street")
  expect key("R O A D 5") == key("Rd 5")
}

const directions: List<(Text, Text)> = [
  ("North", "N"),
  ("South", "S"),
  ("East", "E"),
  ("West", "W"),
  ("Northeast", "NE"),
  ("Northwest", "NW"),
  ("Southeast", "SE"),
  ("Southwest", "SW"),
]

test "a direction at either end of a name is its short form, and no other direction" {
  pattern = each("_ Main St", "Main St _", "_ Broadway", "Broadway _", "East St _", "_ Ct St NW")
  for (long, short) in directions {
    for (_, other) in directions {
      is_same = key(pattern.replace("_", long)) == key(pattern.replace("_", other))
      expect (long, other, is_same) == (long, other, other == short)
    }
  }
}

test "a direction stays long inside a name, and where it may be the street's own" {
  pattern = each("Old _ Rd", "_", "_ *", "* _", "_ * NW", "_ * S.E.", "_ * West", "_ * E")
  for common in common_words() {
    name = pattern.replace("*", common.spelling)
    for (long, short) in directions {
      expect key(name.replace("_", long)) != key(name.replace("_", short))
    }
  }
}

test "a direction of one letter joins a single letter beside it, and nothing longer" {
  (name, same) = each(
    ("North E St", "N E St"),
    ("Avenue B South", "Ave B.S."),
    ("North East", "N.E."),
    ("North A South", "N A S"),
    ("Northeast A St", "NE A St"),
    ("North J.F.K. Blvd", "N JFK Blvd"),
    ("South T Ave", "Saint Ave"),
    ("South Q Rd", "Square Rd"),
    ("Oak L North", "Oak Lane"),
  )
  expect key(name) == key(same)
  expect key("North A South") != key("N A South")
}
