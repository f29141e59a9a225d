// What the command answers when an address's street isn't known as it's written, as in "50 Lake".
import server/scenarios
import ./command { expect_answers, not_an_address, several, unknown }

// Finding the street

test "a street is found without its common word" with scenarios {
  expect_answers(
    ["Main St,101,199,odd,C1", "Main Street,100,112,even,C2", "Main St,112A,198,even,C3"],
    [
      ("101 Main", "route C1 (taken as Main St)"),
      ("112 MAIN.", "route C2 (taken as Main Street)"),
      ("112a main", "route C3 (taken as Main St)"),
      ("200 Main", "no route"),
      ("102 Mian", unknown),
      ("102 Main St", "route C2"),
    ],
  )
}

test "a route that's found by adding a word names its street, as its row has it" with scenarios {
  expect_answers(
    [
      "Oak Loop,1,9,odd,C1",
      "Oak St,1,9,odd,C2",
      "OAK STREET,2,8,even,C3",
      "Broadway,1,999,both,C4",
      "Broadway Ave,1,999,mixed,C5",
      "W St,1,9,odd,C6",
      "Elm St Ct,1,9,odd,C7",
    ],
    [
      ("5 Oak", "route C2 (taken as Oak St)"),
      ("4 oak, Apt 3", "route C3 (taken as OAK STREET)"),
      ("11 Oak", "no route"),
      ("5 Oak Street", "route C2"),
      ("5 Oak Loop", "route C1"),
      ("600 Broadway", "route C5 (taken as Broadway Ave)"),
      ("5 W FL 50", "route C6 (taken as W St)"),
      ("5 Elm St", "route C7 (taken as Elm St Ct)"),
    ],
    ["line 5 is refused: \"both\" isn't odd, even or mixed"],
  )
}

test "a common word is added before any units, and the longer name is matched as any other"
    with scenarios {
  expect_answers(
    [
      "N Elm Ave,1,99,mixed,C1",
      "Saint Charles Avenue,1,99,mixed,C2",
      "M.L. King Dr,1,99,mixed,C3",
      "Court St,1,9,mixed,C4",
    ],
    [
      ("7 North Elm, Apt 3", "route C1 (taken as N Elm Ave)"),
      ("7 N. Elm#3", "route C1 (taken as N Elm Ave)"),
      ("100 N Elm Apt 3", "no route"),
      ("5 St Charles Bldg 2, Ste 200", "route C2 (taken as Saint Charles Avenue)"),
      ("8 ML King", "route C3 (taken as M.L. King Dr)"),
      ("2 Court", "route C4 (taken as Court St)"),
    ],
  )
}

test "a direction that's left alone finds the street that it names" with scenarios {
  expect_answers(
    [
      "East St,1,99,mixed,C1",
      "E St,1,99,mixed,C2",
      "West Ave,1,99,mixed,C3",
      "North Park Rd,1,99,mixed,C4",
    ],
    [
      ("3 East", "route C1 (taken as East St)"),
      ("3 E", "route C2 (taken as E St)"),
      ("3 West", "route C3 (taken as West Ave)"),
      ("3 W", unknown),
      ("3 N Park", "route C4 (taken as North Park Rd)"),
    ],
  )
}

test "only one word is added, at the end, and none is dropped or swapped" with scenarios {
  expect_answers(
    [
      "K St NW,1,99,mixed,C1",
      "N Main St,1,99,mixed,C2",
      "Elm St,1,99,mixed,C3",
      "Oak Street Rd,1,99,mixed,C4",
      "Cedar Loop,1,99,mixed,C5",
      "Ash,1,99,mixed,C6",
    ],
    [
      ("9 K NW", unknown),
      ("9 K St", unknown),
      ("5 Main", unknown),
      ("5 Elm Ave", unknown),
      ("5 Oak", unknown),
      ("5 Oak St", "route C4 (taken as Oak Street Rd)"),
      ("5 Cedar", unknown),
      ("5 Ash St", unknown),
    ],
  )
}

// Gaps and unknown streets

test "a street with no accepted range is unknown, and a gap on another isn't" with scenarios {
  expect_answers(
    ["Elm St,2,12,even,C1", "Oak St,9,1,odd,C2", "Pine St,1,9,odd,C3"],
    [
      ("3 Elm Street", "no route"),
      ("12A Elm St", "no route"),
      ("0 Elm St", "no route"),
      ("3 Oak St", unknown),
      ("11 Pine St", "no route"),
      ("2 Pine St", "no route"),
      ("3 Pine", "route C3 (taken as Pine St)"),
      ("3 Zinc St", unknown),
    ],
    ["line 3 is refused: the first number is after the last"],
  )
}

test "a street that's known as it's written is taken as written, even in a gap" with scenarios {
  expect_answers(
    ["Broadway,1,499,mixed,C1", "Broadway Ave,500,699,mixed,C2"],
    [
      ("60 Broadway", "route C1"),
      ("600 Broadway", "no route"),
      ("600 Broadway Ave", "route C2"),
      ("60 Broadway Ave", "no route"),
    ],
  )
}

test "a refused row isn't found by adding a word" with scenarios {
  expect_answers(
    [
      "Oak St,1,99,mixed,C1",
      "Pine Ave,1,99,both,C2",
      "Elm Rd,1,99,odd,C3",
      "Elm Road,51,151,odd,C4",
    ],
    [
      ("5 Oak", "route C1 (taken as Oak St)"),
      ("5 Pine", unknown),
      ("51 Elm", "route C3 (taken as Elm Rd)"),
      ("101 Elm", "no route"),
      ("Oak", not_an_address),
    ],
    [
      "line 3 is refused: \"both\" isn't odd, even or mixed",
      "line 5 is refused: 51 Elm Road is already in 1-99 odd on Elm Rd (route C3), from line 4",
    ],
  )
}

// Several streets that fit

test "of two streets that a word could make, the one that holds the number is found"
    with scenarios {
  expect_answers(
    ["Lake St,1,99,mixed,C1", "Lake Ave,200,299,mixed,C2"],
    [
      ("50 Lake", "route C1 (taken as Lake St)"),
      ("250 Lake", "route C2 (taken as Lake Ave)"),
      ("150 Lake", "no route"),
    ],
  )
}

test "no route is guessed when two added words give different ones" with scenarios {
  expect_answers(
    ["Lake St,1,99,mixed,C1", "Lake Ave,50,149,even,C2", "Lake Rd,1,9,mixed,C1"],
    [
      ("50 Lake", several),
      ("50 Lake, Apt 3", several),
      ("50 Lake Ave", "route C2"),
      ("51 Lake", "route C1 (taken as Lake St)"),
      ("5 Lake", "route C1 (taken as Lake Rd)"),
    ],
  )
}

test "a house that two streets hold on different routes isn't called unknown" with scenarios {
  expect_answers(
    [
      "Lake St,1,99,mixed,C1",
      "Lake Ave,40,59,mixed,C2",
      "Lake Dr,60,69,mixed,C1",
      "Lake Way,60,79,mixed,C1",
    ],
    [
      ("50 Lake", several),
      ("50 Lake, Apt 2", several),
      ("50 Lake Ave", "route C2"),
      ("10 Lake", "route C1 (taken as Lake St)"),
      ("65 Lake", "route C1 (taken as Lake Dr)"),
      ("75 Lake", "route C1 (taken as Lake St)"),
      ("100 Lake", "no route"),
      ("50 Lkae", unknown),
    ],
  )
}
