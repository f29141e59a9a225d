// What the command does with units, such as "Apt 3", in an address and in a row.
import server/scenarios
import ./command { expect_answers, unknown }

test "an address's units are set aside, and still shown" with scenarios {
  expect_answers(
    [
      "Main St,2,12,even,C1",
      "Main St,12A,98,even,C2",
      "Park Ave S,1,9,odd,C3",
      "East St,1,9,odd,C4",
      "E St,1,9,odd,C5",
    ],
    [
      ("12 Main St Apt A", "route C1"),
      ("12A Main Street, Suite B-2", "route C2"),
      ("12 Main St #3", "route C1"),
      ("12 Main St# 3", "route C1"),
      ("12 main st apt#3", "route C1"),
      ("14 Main St, Bldg. 2, Apt #3B", "route C2"),
      ("100 Main St Unit 4", "no route"),
      ("1 Park Avenue South, Fl 2", "route C3"),
      ("1 East St Apt 3", "route C4"),
      ("12 Main St Apt", unknown),
      ("12 Main St Unit Rear", unknown),
    ],
  )
}

test "a marker inside a name, or as its first word, begins no unit" with scenarios {
  expect_answers(
    [
      "Sault Ste Marie Ave,1,9,odd,C1",
      "Wood Lot Rd,1,9,odd,C2",
      "FL 50,1,9,odd,C3",
      "County Rd 12,1,9,odd,C4",
      "Wood St,1,9,odd,C5",
    ],
    [
      ("1 Sault Ste. Marie Avenue Ste 200", "route C1"),
      ("1 Wood Lot Road", "route C2"),
      ("1 Wood Lot Rd Lot 7", "route C2"),
      ("1 FL 50", "route C3"),
      ("1 FL 50 #2", "route C3"),
      ("1 County Road 12", "route C4"),
      ("1 County Rd #12", unknown),
      ("1 Apt 3", unknown),
    ],
  )
}

test "a row is refused if its street ends in a unit" with scenarios {
  expect_answers(
    ["Main St Apt 3,x,9,odd,C1", "Main St,1,9,odd,C2", "County Rd #12,1,9,odd,C3"],
    [("1 Main St Apt 3", "route C2"), ("1 County Rd #12", unknown), ("1 County Rd", unknown)],
    [
      "line 2 is refused: the street ends in a unit",
      "line 4 is refused: the street ends in a unit",
    ],
  )
}

test "a marker word before a # is the unit's, so the word is added before it" with scenarios {
  expect_answers(
    ["Wood Lot,1,9,odd,C1", "Wood St,1,9,odd,C2"],
    [("1 Wood Lot #3", "route C2 (taken as Wood St)"), ("1 Wood Lot Unit 3", "route C1")],
  )
}
