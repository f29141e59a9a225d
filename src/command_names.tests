// Which ways of writing a street and a number the command takes for the same house.
import server/scenarios
import ./command { expect_answers, expect_answers_from, not_an_address, unknown }

// House numbers

test "a house number is digits that fit in 64 bits, and at most one letter" with scenarios {
  expect_answers(
    ["Main St,0,9223372036854775807Z,mixed,C1", "Elm St,1,9223372036854775808,odd,C2"],
    [
      ("0 Main St", "route C1"),
      ("9223372036854775807z Main St", "route C1"),
      ("9223372036854775808 Main St", not_an_address),
      ("12AB Main St", not_an_address),
      ("12-A Main St", not_an_address),
      ("1 Elm St", unknown),
    ],
    ["line 3 is refused: \"9223372036854775808\" isn't a house number such as 12 or 12A"],
  )
}

// Initials

test "a house has one route, however its street's initials are written" with scenarios {
  expect_answers(
    ["NW 5th Ave,1,99,odd,C1", "N.W. 5th Ave,51,149,odd,C2"],
    [
      ("51 NW 5th Ave", "route C1"),
      ("51 N.W. 5th Ave", "route C1"),
      ("7 N.W. 5th Ave", "route C1"),
      ("101 N.W. 5th Ave", "no route"),
    ],
    [
      "line 3 is refused: 51 N.W. 5th Ave is already in 1-99 odd on NW 5th Ave (route C1), from line 2",
    ],
  )
}

test "initials match with periods, spaces or neither, but only in order" with scenarios {
  expect_answers(
    ["M.L. King Dr,1,99,odd,C1", "ML King Dr,2,98,even,C2"],
    [
      ("3 ML King Dr", "route C1"),
      ("3 m l king dr", "route C1"),
      ("4 M. L. King Dr.", "route C2"),
      ("4A M.L King Dr", "route C2"),
      ("4 L.M. King Dr", unknown),
    ],
  )
}

test "initials may end a name, and be more than two" with scenarios {
  expect_answers(
    ["K St NE,100,198,even,C1", "K St N.W.,100,198,even,C2", "JFK Blvd,1,9,mixed,C3"],
    [
      ("100 K St., N.E.", "route C1"),
      ("100 K St NW", "route C2"),
      ("100 K St N", unknown),
      ("5 J.F.K. Blvd", "route C3"),
    ],
  )
}

test "digits and longer words aren't joined" with scenarios {
  expect_answers(
    [
      "N Ash St,1,9,odd,C1",
      "Nash St,1,9,odd,C2",
      "10.5 Mile Rd,1,9,odd,C3",
      "105 Mile Rd,1,9,odd,C4",
      "St Paul St,1,9,odd,C5",
    ],
    [
      ("1 N. Ash St", "route C1"),
      ("1 Nash St", "route C2"),
      ("1 10.5 Mile Rd", "route C3"),
      ("1 105 Mile Rd", "route C4"),
      ("1 1.0.5 Mile Rd", unknown),
      ("1 St.Paul St", "route C5"),
    ],
  )
}

test "a house number's suffix isn't one of the street's initials" with scenarios {
  expect_answers(
    ["B St,2,20,even,C1", "AB St,2,20,even,C2"],
    [("12A B St", "route C1"), ("12 A B St", "route C2"), ("12 B St", "route C1")],
  )
}

test "initials take in a letter beside them, and are shown as written" with scenarios {
  expect_answers(
    ["NW A St,1,9,odd,C1", "U.S. Hwy 1 S.E.,2,12A,even,C2", "US Hwy 1 SE,12,20,mixed,C3"],
    [
      ("1 NW A St", "route C1"),
      ("1 N.W. A St", unknown),
      ("12A US Hwy 1 SE", "route C2"),
      ("13 US Hwy 1 SE", "no route"),
    ],
    [
      "line 4 is refused: 12 US Hwy 1 SE is already in 2-12A even on U.S. Hwy 1 S.E. (route C2), from line 3",
    ],
  )
}

// Apostrophes, accents, hyphens and invisible characters

test "a house has one route, whichever apostrophe its street has" with scenarios {
  expect_answers(
    ["Ka'ahumanu Ave,1,9,odd,C1", "Kaʻahumanu Ave,9,19,odd,C2"],
    [
      ("9 Kaʻahumanu Ave", "route C1"),
      ("9 Ka`ahumanu Ave", "route C1"),
      ("9 Kaahumanu Ave", unknown),
    ],
    [
      "line 3 is refused: 9 Kaʻahumanu Ave is already in 1-9 odd on Ka'ahumanu Ave (route C1), from line 2",
    ],
  )
}

test "an apostrophe and an accent count, however they're typed and in any case" with scenarios {
  expect_answers(
    [
      "O'Farrell St,1,9,odd,C1",
      "Cañada Rd,1,9,odd,C2",
      "Işık Sk,1,9,odd,C3",
      "O’FARRELL STREET,9,19,odd,C4",
    ],
    [
      ("1 O’Farrell Street", "route C1"),
      ("1 OFarrell St", unknown),
      ("11 O`Farrell St", "no route"),
      ("1 CAN\u{303}ADA RD", "route C2"),
      ("1 Canada Rd", unknown),
      ("1 IŞIK SK", "route C3"),
    ],
    [
      "line 5 is refused: 9 O’FARRELL STREET is already in 1-9 odd on O'Farrell St (route C1), from line 2",
    ],
  )
}

test "a house has one route, whichever hyphen its street has" with scenarios {
  expect_answers(
    [
      "Wilkes-Barre St,1,99,odd,C1",
      "Wilkes\u{2013}Barre St,51,149,odd,C2",
      "Wilkes\u{2011}Barre St,2,98,even,C3",
    ],
    [
      ("51 Wilkes\u{2013}Barre St", "route C1"),
      ("3 WILKES\u{2014}BARRE ST", "route C1"),
      ("4 Wilkes-Barre St", "route C3"),
      ("6 Wilkes\u{2212}Barre St", "route C3"),
      ("101 Wilkes\u{2013}Barre St", "no route"),
      ("3 Wilkes Barre St", unknown),
      ("3 WilkesBarre St", unknown),
    ],
    [
      "line 3 is refused: 51 Wilkes\u{2013}Barre St is already in 1-99 odd on Wilkes-Barre St (route C1), from line 2",
    ],
  )
}

test "invisible characters get no column, number, parity or address refused" with scenarios {
  lines = [
    "street,\u{200b}first,last,par\u{ad}ity,route",
    "Main St,\u{200e}1,9\u{2060}9,odd,C1",
    "Main St,2,12\u{200b}A \u{200b},even\u{200b},C2",
  ]

  expect_answers_from("{lines.join("\n")}\n", [
    ("7\u{200b} Main St", "route C1"),
    ("\u{200b} 99 Main St", "route C1"),
    ("1\u{2060}2a Main St", "route C2"),
    ("12B Main St", "no route"),
  ])
}

test "an invisible character hides no conflict, and parts no number from its street"
    with scenarios {
  expect_answers(
    ["Main St,1,99,odd,C1", "Main St,\u{200b}51,149,\u{200b}odd,C2"],
    [("7\u{200b}Main St", not_an_address), ("101 Main St", "no route")],
    ["line 3 is refused: 51 Main St is already in 1-99 odd on Main St (route C1), from line 2"],
  )
}

// Common words and directions

test "a common word matches in any of its spellings, and no other word does" with scenarios {
  expect_answers(
    [
      "St Paul Ave,1,9,mixed,C1",
      "Mount Vernon Boulevard,1,9,mixed,C2",
      "Ct St,1,9,mixed,C3",
      "US Highway 1,1,9,mixed,C4",
      "5th Ave,1,9,mixed,C5",
      "Broad St,1,9,mixed,C6",
    ],
    [
      ("1 Saint Paul Avenue", "route C1"),
      ("2 St. Paul Av.", "route C1"),
      ("3 Mt. Vernon Blvd", "route C2"),
      ("4 Court Street", "route C3"),
      ("5 U.S. Hwy 1", "route C4"),
      ("6 5th Avenue", "route C5"),
      ("6 Fifth Ave", unknown),
      ("7 Broad Street", "route C6"),
      ("7 Brd St", unknown),
    ],
  )
}

test "a house has one route, whether its street is written out or shortened" with scenarios {
  expect_answers(
    ["N Main St,1,99,odd,C1", "North Main Street,51,149,odd,C2", "NORTH MAIN STREET,2,98,even,C3"],
    [
      ("7 North Main Street", "route C1"),
      ("51 N. Main St.", "route C1"),
      ("8 N Main St", "route C3"),
      ("101 North Main Street", "no route"),
      ("7 Main St", unknown),
      ("7 N Main Ave", unknown),
      ("7 N Mian St", unknown),
    ],
    [
      "line 3 is refused: 51 North Main Street is already in 1-99 odd on N Main St (route C1), from line 2",
    ],
  )
}

test "a direction that may be a street's own name isn't shortened" with scenarios {
  expect_answers(
    [
      "East St,1,9,odd,C1",
      "E St,1,9,odd,C2",
      "South St NW,1,9,odd,C3",
      "S St NW,1,9,odd,C4",
      "Avenue N,1,9,odd,C5",
      "W Avenue N,1,9,odd,C6",
      "N Way,1,9,odd,C7",
    ],
    [
      ("1 East Street", "route C1"),
      ("1 E Street", "route C2"),
      ("1 South Street, N.W.", "route C3"),
      ("1 South St Northwest", "route C3"),
      ("1 S Street Northwest", "route C4"),
      ("1 Ave N", "route C5"),
      ("1 Avenue North", unknown),
      ("1 W Ave North", "route C6"),
      ("1 West Avenue N", unknown),
      ("1 North Way", unknown),
    ],
  )
}

test "a first or last direction is shortened, if it can't be the street's own name" with scenarios {
  expect_answers(
    [
      "N Broadway,1,9,odd,C1",
      "W North Ave,1,9,odd,C2",
      "N Court St,1,9,odd,C3",
      "N E St,1,9,odd,C4",
      "N East St,1,9,odd,C5",
      "Park Ave S,1,9,odd,C6",
      "N JFK Blvd,1,9,odd,C7",
      "E 500 S,1,9,odd,C8",
    ],
    [
      ("1 North Broadway", "route C1"),
      ("1 West North Avenue", "route C2"),
      ("1 W N Ave", unknown),
      ("1 North Court Street", "route C3"),
      ("1 North E Street", "route C4"),
      ("1 North East Street", "route C5"),
      ("1 Northeast St", unknown),
      ("1 Park Avenue South", "route C6"),
      ("1 North J.F.K. Boulevard", "route C7"),
      ("1 East 500 South", "route C8"),
    ],
  )
}

test "a direction that's typed against a number is a suffix, and no name is guessed at"
    with scenarios {
  expect_answers(
    [
      "Main St,1,99,mixed,C1",
      "N Main St,1,99,mixed,C2",
      "NW 5th Ave,1,9,odd,C3",
      "Peña Blvd,1,9,odd,C4",
    ],
    [("12N Main St", "route C1"), ("1 North West 5th Ave", unknown), ("1 Pena Blvd", unknown)],
  )
}
