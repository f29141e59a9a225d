// Which rows and files the command refuses, what it says of them, and what it still answers.
import server/scenarios
import ./command { expect_answers, expect_answers_from, expect_unusable, town, unknown }
import ./samples { header }

// Conflicts

test "a conflict is named, and the earlier range keeps its addresses" with scenarios {
  expect_answers_from(
    town + "Main St,98,120,mixed,C4\n",
    [("98 Main St", "route C3"), ("110 Main St", "no route")],
    ["line 5 is refused: 98 Main St is already in 12A-98 even on Main St (route C3), from line 4"],
  )
}

test "a conflict names the lowest shared house, even on one route, and its row is left out whole"
    with scenarios {
  expect_answers(
    [
      "Main St,11,19,odd,C1",
      "Main St,6,8,even,C2",
      "Main St,1,99,mixed,C1",
      "Main St,19,21,odd,C1",
      "Main St,9,10Z,mixed,C3",
    ],
    [
      ("1 Main St", "no route"),
      ("6 Main St", "route C2"),
      ("21 Main St", "no route"),
      ("10Z Main St", "route C3"),
      ("11 Main St", "route C1"),
    ],
    [
      "line 4 is refused: 6 Main St is already in 6-8 even on Main St (route C2), from line 3",
      "line 5 is refused: 19 Main St is already in 11-19 odd on Main St (route C1), from line 2",
    ],
  )
}

// Columns, and the limits of a file

test "a spreadsheet's export loads, with its padding, its quotes and its columns in any order"
    with scenarios {
  lines = [
    "\u{feff}Route,Note,PARITY, Last ,First,Street",
    ",,,,,",
    " C1 ,\"dog, at gate\",ODD,199,100,\"King, Jr Way\"",
    "C2,,Even,0199,0100,King Jr Way",
  ]

  expect_answers_from("{lines.join("\r\n")}\r\n", [
    ("101 King Jr Way", "route C1"),
    ("0100 King, Jr. Way", "route C2"),
    ("199 King Jr", "route C1 (taken as King, Jr Way)"),
    ("199A King Jr Way", "no route"),
    ("198Z King Jr Way", "route C2"),
  ])
}

test "a repeated column gets the file refused" with scenarios {
  expect_unusable(
    ["{header},Route", "Main St,1,9,odd,C1,C2"],
    "the first row has more than one column named route",
  )
}

test "a file holds one town, whatever its other columns say" with scenarios {
  expect_answers_from(
    "zip,{header}\n1,Elm St,1,9,odd,C1\n2,Elm St,1,9,odd,C2\n",
    [("1 Elm St", "route C1")],
    ["line 3 is refused: 1 Elm St is already in 1-9 odd on Elm St (route C1), from line 2"],
  )
}

test "a file that's cut short in its last route still loads" with scenarios {
  expect_answers_from("{header}\nElm St,1,9,odd,C00", [("7 Elm St", "route C00")])
}

// Quotes that run on

test "ditto marks get their rows refused, and the other rows load" with scenarios {
  expect_answers(
    ["Main St,2,98,even,\"", "Elm St,1,9,odd,C4", "Elm St,2,8,even,\"", "Oak St,1,9,odd,C5"],
    [("2 Main St", unknown), ("1 Elm St", unknown), ("1 Oak St", "route C5")],
    ["line 2 is refused: a quoted cell runs on to line 4"],
  )
}

test "ditto marks in a column of notes get their rows refused" with scenarios {
  lines = [
    "{header},\"carrier notes\"",
    "Main St,1,99,odd,C1,\"dog, at gate\"",
    "Elm St,1,9,odd,C2,\"",
    "Oak St,1,9,odd,C3,",
    "Ash St,1,9,odd,C4,\"",
    "Elm St,1,9,odd,C5,",
  ]

  expect_answers_from(
    "{lines.join("\r\n")}\r\n",
    [("1 Main St", "route C1"), ("1 Elm St", "route C5"), ("1 Oak St", unknown)],
    ["line 3 is refused: a quoted cell runs on to line 5"],
  )
}

test "a row that runs on is refused for that first, unless it's blank" with scenarios {
  expect_answers(
    [
      "Main St,1,99,odd,C1",
      "\"",
      "\",,,,",
      "\",2,98,even,C2",
      "Elm St,1,9,odd,\"",
      "Oak St,1,9,odd,C3",
    ],
    [("1 Main St", "route C1"), ("2 Main St", "no route"), ("1 Oak St", "route C3")],
    ["line 5 is refused: a quoted cell runs on to line 6"],
  )
}

test "a header that a spreadsheet has wrapped gets the file refused" with scenarios {
  expect_unusable(
    [
      "{header},\"carrier",
      "notes\"",
      "Main St,1,99,odd,C1,\"dog, at gate\"",
      "Elm St,1,9,odd,C2,\"",
      "Oak St,1,9,odd,C3,",
      "Ash St,1,9,odd,C4,\"",
      "Elm St,1,9,odd,C5,",
    ],
    "line 1: a quoted cell in the first row runs on to line 2",
  )
}

test "a stray quote in the header gets the file refused" with scenarios {
  expect_unusable(
    ["{header},\"note", "Main St,1,9,odd,C1,", "Main St,2,8,even,C2,\"", "Elm St,1,9,odd,C3,"],
    "line 1: a quoted cell in the first row runs on to line 3",
  )
}

test "a header that runs on below blank rows is reported before the columns that it hides"
    with scenarios {
  expect_unusable(
    [
      "", "\"", "\",,", "street,first,last,\"parity,route", "Main St,1,9,odd,\"",
      "Elm St,1,9,odd,C3",
    ],
    "line 4: a quoted cell in the first row runs on to line 5",
  )
}

// Cells that name no street or route

test "a control character gets a street refused, unless it's a space" with scenarios {
  expect_answers(
    ["Main\u{0} St,1,9,odd,C1", "Main\tSt,1,9,odd,C2"],
    [("1 Main St", "route C2")],
    ["line 2 is refused: the street has a control character"],
  )
}

test "a control character gets a route refused" with scenarios {
  expect_answers(
    ["Elm St,1,9,odd,\u{0}", "Elm St,1,9,odd,C1\u{7f}", "Elm St,1,9,odd,C2"],
    [("1 Elm St", "route C2")],
    [
      "line 2 is refused: the route has a control character",
      "line 3 is refused: the route has a control character",
    ],
  )
}

test "a ditto mark that a spreadsheet has quoted is no street" with scenarios {
  expect_answers(
    [
      "Main St,1,9,odd,C1",
      "\"\"\"\",5,19,odd,C2",
      "\u{3003},21,29,odd,C2",
      "大通,1,9,odd,甲",
      "101,1,9,odd,7",
    ],
    [
      ("5 Main St", "route C1"),
      ("11 Main St", "no route"),
      ("11 \"", unknown),
      ("21 \u{3003}", unknown),
      ("1 大通", "route 甲"),
      ("1 101", "route 7"),
    ],
    [
      "line 3 is refused: the street has no letter or digit",
      "line 4 is refused: the street has no letter or digit",
    ],
  )
}

test "a ditto mark is no route, though it may be a note" with scenarios {
  lines = [
    "\"",
    "\",,",
    "{header},note",
    "Elm St,1,9,odd,\"\"\"\",",
    "Elm St,1,9,odd,”,",
    "Elm St,1,9,odd,C-2,\"\"\"\"",
    "Oak St,1,9,odd,--,",
  ]

  expect_answers_from(
    "{lines.join("\r\n")}\r\n",
    [("1 Elm St", "route C-2"), ("1 Oak St", unknown)],
    [
      "line 4 is refused: the route has no letter or digit",
      "line 5 is refused: the route has no letter or digit",
      "line 7 is refused: the route has no letter or digit",
    ],
  )
}

test "a spreadsheet's error is no route, and doesn't keep out the real one" with scenarios {
  expect_answers(
    [
      "Main St,1,9,odd,#N/A",
      "Main St,1,9,odd,C1",
      "Main St,2,8,even,#12",
      "Elm St,1,9,odd, \u{200b}#ref!",
      "Oak St,1,9,odd,C#A",
    ],
    [
      ("1 Main St", "route C1"),
      ("2 Main St", "route #12"),
      ("1 Elm St", unknown),
      ("1 Oak St", "route C#A"),
    ],
    [
      "line 2 is refused: the route looks like a spreadsheet error",
      "line 5 is refused: the route looks like a spreadsheet error",
    ],
  )
}

test "a spreadsheet's error is no street" with scenarios {
  expect_answers(
    ["#REF!,x,9,odd,C1", "#N/A,1,9,odd,C2", "#9 Mine Rd,1,9,odd,C3"],
    [("1 #N/A", unknown), ("1 #9 Mine Rd", "route C3")],
    [
      "line 2 is refused: the street looks like a spreadsheet error",
      "line 3 is refused: the street looks like a spreadsheet error",
    ],
  )
}

test "a placeholder for a route is reported before a range that holds no address" with scenarios {
  expect_answers(
    ["Main St,2,2,odd,--", "Main St,1,9,odd,C1"],
    [("1 Main St", "route C1")],
    ["line 2 is refused: the route has no letter or digit"],
  )
}

test "a placeholder for a route is reported after a range that's backward" with scenarios {
  expect_answers(
    ["Main St,9,1,odd,#N/A", "Main St,1,9,odd,C1"],
    [("1 Main St", "route C1")],
    ["line 2 is refused: the first number is after the last"],
  )
}
