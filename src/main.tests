// These tests run the real main on a simulated machine.
import unicode
import server/scenarios { CommandResult, run_command, start_command, write_file }
import ./command {
  expect_answers, expect_answers_from, expect_unusable, not_an_address, several, town, unknown,
  with_tool,
}

test "each address on the command line gets its route, or none" with scenarios {
  with_tool(() => {
    expect run_command("town.csv '12 Main St' '12a main st' '100 Main St'") == CommandResult {
      stdout: "12 Main St: route C2\n12a main st: route C3\n100 Main St: no route\n",
    }
  })
}

test "with no address on the command line, addresses are read from standard input" with scenarios {
  with_tool(() => {
    expect run_command("town.csv", input: "7\tMain St\r\n\n  7 Elm St")
      == CommandResult { stdout: "7 Main St: route C1\n7 Elm St: no route (unknown street)\n" }
    expect run_command("town.csv", input: "") == CommandResult {}
  })
}

test "a bad address gets its own line, and the rest are still answered" with scenarios {
  with_tool(() => {
    expected = CommandResult {
      exit_code: 1,
      stdout: "Main St: not an address such as 12A Main St\n7 Main St: route C1\n",
    }

    expect run_command("town.csv", input: "Main St\n7 Main St\n") == expected
    expect run_command("town.csv 'Main St' '7 Main St'") == expected
  })
}

test "a conflict is named, and the earlier range keeps its addresses" with scenarios {
  expect_answers_from(
    town + "Main St,98,120,mixed,C4\n",
    [("98 Main St", "route C3"), ("110 Main St", "no route")],
    ["line 5 is refused: 98 Main St is already in 12A-98 even on Main St (route C3), from line 4"],
  )
}

test "a line break in a route can't forge an answer" with scenarios {
  expect_answers_from(town + "Elm St,1,9,odd,\"C4\r3 Elm St: no route\"\n", [
    ("1 Elm St", "route C4\u{fffd}3 Elm St: no route"),
  ])
}

test "a line feed in a route gets its row refused, so it can't forge an answer" with scenarios {
  expect_answers_from(
    town + "Elm St,1,9,odd,\"C4\n3 Elm St: no route\"\n",
    [("1 Elm St", unknown)],
    ["line 5 is refused: a quoted cell runs on to line 6"],
  )
}

test "nothing is looked up if the file can't be used" with scenarios {
  with_tool(() => {
    expect run_command("missing.csv '7 Main St'")
      == CommandResult { exit_code: 2, stderr: "routes: missing.csv: no such file or folder\n" }

    write_file("bare.csv", "Main St,1,99,odd,C1\n")
    expect run_command("bare.csv '7 Main St'") == CommandResult {
      exit_code: 2,
      stderr: "routes: bare.csv: the first row has no column named street\n",
    }

    write_file("latin1.csv", concat([town, "Ca", [0xf1], "ada Rd,1,9,odd,C4\n"]))
    expect run_command("latin1.csv '7 Main St'")
      == CommandResult { exit_code: 2, stderr: "routes: latin1.csv: it isn't UTF-8 text\n" }

    expect run_command("").exit_code == 2
    expect run_command("--help").stdout.contains("usage")
  })
}

test "a reader that goes away ends the tool with 141" with scenarios {
  with_tool(() => {
    process = start_command("town.csv '7 Main St'")
    process.close_output()
    expect process.wait_for_exit(1m) == 141
  })
}

test "a house has one route, however its street's initials are written" with scenarios {
  expect_answers(
    ["NW 5th Ave,1,99,odd,C1", "N.W. 5th Ave,51,149,odd,C2"],
    [
      ("51 NW 5th Ave", "route C1"),
      ("51 N.W. 5th Ave", "route C1"),
      ("7 N.W. 5th Ave", "route C1"),
      ("101 N.W. 5th Ave", "no route"),
    ],
    [
      "line 3 is refused: 51 N.W. 5th Ave is already in 1-99 odd on NW 5th Ave (route C1), from line 2",
    ],
  )
}

test "initials match with periods, spaces or neither, but only in order" with scenarios {
  expect_answers(
    ["M.L. King Dr,1,99,odd,C1", "ML King Dr,2,98,even,C2"],
    [
      ("3 ML King Dr", "route C1"),
      ("3 m l king dr", "route C1"),
      ("4 M. L. King Dr.", "route C2"),
      ("4A M.L King Dr", "route C2"),
      ("4 L.M. King Dr", unknown),
    ],
  )
}

test "initials may end a name, and be more than two" with scenarios {
  expect_answers(
    ["K St NE,100,198,even,C1", "K St N.W.,100,198,even,C2", "JFK Blvd,1,9,mixed,C3"],
    [
      ("100 K St., N.E.", "route C1"),
      ("100 K St NW", "route C2"),
      ("100 K St N", unknown),
      ("5 J.F.K. Blvd", "route C3"),
    ],
  )
}

test "digits and longer words aren't joined" with scenarios {
  expect_answers(
    [
      "N Ash St,1,9,odd,C1",
      "Nash St,1,9,odd,C2",
      "10.5 Mile Rd,1,9,odd,C3",
      "105 Mile Rd,1,9,odd,C4",
      "St Paul St,1,9,odd,C5",
    ],
    [
      ("1 N. Ash St", "route C1"),
      ("1 Nash St", "route C2"),
      ("1 10.5 Mile Rd", "route C3"),
      ("1 105 Mile Rd", "route C4"),
      ("1 1.0.5 Mile Rd", unknown),
      ("1 St.Paul St", "route C5"),
    ],
  )
}

test "a house number's suffix isn't one of the street's initials" with scenarios {
  expect_answers(
    ["B St,2,20,even,C1", "AB St,2,20,even,C2"],
    [("12A B St", "route C1"), ("12 A B St", "route C2"), ("12 B St", "route C1")],
  )
}

test "initials take in a letter beside them, and are shown as written" with scenarios {
  expect_answers(
    ["NW A St,1,9,odd,C1", "U.S. Hwy 1 S.E.,2,12A,even,C2", "US Hwy 1 SE,12,20,mixed,C3"],
    [
      ("1 NW A St", "route C1"),
      ("1 N.W. A St", unknown),
      ("12A US Hwy 1 SE", "route C2"),
      ("13 US Hwy 1 SE", "no route"),
    ],
    [
      "line 4 is refused: 12 US Hwy 1 SE is already in 2-12A even on U.S. Hwy 1 S.E. (route C2), from line 3",
    ],
  )
}

test "a house has one route, whichever apostrophe its street has" with scenarios {
  expect_answers(
    ["Ka'ahumanu Ave,1,9,odd,C1", "Kaʻahumanu Ave,9,19,odd,C2"],
    [
      ("9 Kaʻahumanu Ave", "route C1"),
      ("9 Ka`ahumanu Ave", "route C1"),
      ("9 Kaahumanu Ave", unknown),
    ],
    [
      "line 3 is refused: 9 Kaʻahumanu Ave is already in 1-9 odd on Ka'ahumanu Ave (route C1), from line 2",
    ],
  )
}

test "a line that looks empty is skipped" with scenarios {
  with_tool(() => {
    expect run_command("town.csv", input: "\u{a0}\n7 Main St\n")
      == CommandResult { stdout: "7 Main St: route C1\n" }
  })
}

test "a row that looks empty is skipped" with scenarios {
  expect_answers(["\u{200e},,,,", "Main St,1,9,odd,C1"], [("7 Main St", "route C1")])
}

// Tries every space and invisible character, and the first scripts and punctuation for contrast.
test "a row or a line is skipped exactly when it's only spaces and invisible characters"
    with scenarios {
  var blank = List<Text>(), visible = List<Text>()
  for code in 0..0x11_0000 {
    char = Char.of(u32(code)) else continue
    if char.is_space() or unicode.is_default_ignorable(char) {
      blank.push(" {char}")
    } else if code < 0x2100 {
      visible.push(" {char}")
    }
  }

  with_tool(() => {
    expect count_replies(blank) == (0, 0)
    expect count_replies(visible) == (visible.size, visible.size)
  })
}

// Gives each text to the command as a row and as a line, and counts its refusals and its answers.
fn count_replies(texts: [Text]) -> (Int, Int) {
  rows = texts.map(text => "\"{text.replace("\"", "\"\"")}\"").join("\n")
  write_file("r.csv", "street,first,last,parity,route\n{rows}\n")
  replies = run_command("r.csv", input: texts.join("\n"))
  (replies.stderr.lines().size, replies.stdout.lines().size)
}

test "a list of addresses isn't taken for one that has no route" with scenarios {
  with_tool(() => {
    expected = CommandResult {
      exit_code: 1,
      stdout: "7 Main St\u{fffd}8 Main St: not an address such as 12A Main St\n",
    }

    expect run_command("town.csv", input: "7 Main St\r8 Main St\r") == expected
    expect run_command("town.csv '7 Main St\n8 Main St'") == expected
  })
}

// What's typed, and the line that answers it in the town above.
table Query    | typed: Str          | reply: Str                                       | is_address: Bool {
  past_the_end | "99Z Main St"       | "99Z Main St: no route"                          | true
  served       | " 12a\tMAIN ST. "   | "12a MAIN ST.: route C3"                         | true
  lowest       | "01 Main St"        | "01 Main St: route C1"                           | true
  elsewhere    | "1 Elm St"          | "1 Elm St: no route (unknown street)"            | true
  escape       | "1 Main\u{1b}St"    | "1 Main\u{fffd}St: not an address such as 12A Main St" | false
  reversed     | "1 Main\u{202e} St" | "1 Main\u{fffd} St: route C1"                    | true
  no_number    | "Main St"           | "Main St: not an address such as 12A Main St"    | false
  no_street    | "12"                | "12: not an address such as 12A Main St"         | false
  negative     | "-1 Main St"        | "-1 Main St: not an address such as 12A Main St" | false
}

type Queries = List<(Query, Bool)> where 1 <= it.size <= 8
type FewRows = Int where 0 <= it <= 3

test "every address is answered in its turn, every refusal is reported, and the exit code says so" (
  queries: Queries,
  bad_rows: FewRows,
) with scenarios {
  var file: Text = town, arguments = "", input = "", stdout = "", stderr = ""
  for row in 0..bad_rows {
    file.add("Elm St,9,1,odd,C4\n")
    stderr.add("routes: r.csv: line {row + 5} is refused: the first number is after the last\n")
  }

  for (query, has_blank_line) in queries {
    arguments.add(" '{query.typed}'")
    input.add("{query.typed}{if has_blank_line { "\r\n \t\n" } else { "\n" }}")
    stdout.add("{query.reply}\n")
  }

  is_clean = bad_rows == 0 and queries.all(((query, _)) => query.is_address)
  expected = CommandResult { exit_code: if is_clean { 0 } else { 1 }, stdout, stderr }
  with_tool(() => {
    write_file("r.csv", file)
    expect run_command("r.csv{arguments}", input: "3 Main St\n") == expected
    expect run_command("r.csv", input: input) == expected
  })
}

table LineBreak | written: Str {
  lf            | "\n"
  cr            | "\r"
  vertical_tab  | "\u{b}"
  form_feed     | "\u{c}"
  next_line     | "\u{85}"
  line          | "\u{2028}"
  paragraph     | "\u{2029}"
}

type Breaks = List<LineBreak> where 1 <= it.size <= 3
type BrokenList = List<(Query, Breaks)> where 1 <= it.size <= 4

test "an address is answered if it stands alone, and refused if it's run together with others" (
  leading: LineBreak?,
  list: BrokenList,
) with scenarios {
  var text: Text = leading?.written else ""
  var lines: List<List<Query>> = [[]]  // On standard input, a line ends at an LF.
  for (query, breaks) in list {
    text.add(query.typed)
    for line_break in breaks { text.add(line_break.written) }
    lines[lines.size - 1].push(query)
    if breaks.has(:lf) { lines.push([]) }
  }

  with_tool(() => {
    expect_verdicts(run_command("town.csv", input: text), lines.filter(line => not line.is_empty()))
    expect_verdicts(run_command("town.csv -- '{text}'"), [list.map(((query, _)) => query)])
  })
}

// Each group is what was run together in one line or argument.
fn expect_verdicts(replies: CommandResult, groups: [List<Query>]) {
  expected = groups.map(group => if group.size == 1 { group[0] } else { Query.no_number })
  expect replies.stdout.lines().map(verdict_of) == expected.map(query => verdict_of(query.reply))
  expect replies.exit_code == if expected.all(query => query.is_address) { 0 } else { 1 }
}

fn verdict_of(reply: Str) -> Text { reply.cut_last(':').1 else panic("not an answer") }

test "ditto marks get their rows refused, and the other rows load" with scenarios {
  expect_answers(
    ["Main St,2,98,even,\"", "Elm St,1,9,odd,C4", "Elm St,2,8,even,\"", "Oak St,1,9,odd,C5"],
    [("2 Main St", unknown), ("1 Elm St", unknown), ("1 Oak St", "route C5")],
    ["line 2 is refused: a quoted cell runs on to line 4"],
  )
}

test "ditto marks in a column of notes get their rows refused" with scenarios {
  lines = [
    "street,first,last,parity,route,\"carrier notes\"",
    "Main St,1,99,odd,C1,\"dog, at gate\"",
    "Elm St,1,9,odd,C2,\"",
    "Oak St,1,9,odd,C3,",
    "Ash St,1,9,odd,C4,\"",
    "Elm St,1,9,odd,C5,",
  ]

  expect_answers_from(
    "{lines.join("\r\n")}\r\n",
    [("1 Main St", "route C1"), ("1 Elm St", "route C5"), ("1 Oak St", unknown)],
    ["line 3 is refused: a quoted cell runs on to line 5"],
  )
}

test "a header that a spreadsheet has wrapped gets the file refused" with scenarios {
  expect_unusable(
    [
      "street,first,last,parity,route,\"carrier",
      "notes\"",
      "Main St,1,99,odd,C1,\"dog, at gate\"",
      "Elm St,1,9,odd,C2,\"",
      "Oak St,1,9,odd,C3,",
      "Ash St,1,9,odd,C4,\"",
      "Elm St,1,9,odd,C5,",
    ],
    "line 1: a quoted cell in the first row runs on to line 2",
  )
}

test "a row that runs on is refused for that first, unless it's blank" with scenarios {
  expect_answers(
    [
      "Main St,1,99,odd,C1",
      "\"",
      "\",,,,",
      "\",2,98,even,C2",
      "Elm St,1,9,odd,\"",
      "Oak St,1,9,odd,C3",
    ],
    [("1 Main St", "route C1"), ("2 Main St", "no route"), ("1 Oak St", "route C3")],
    ["line 5 is refused: a quoted cell runs on to line 6"],
  )
}

test "a house has one route, whichever hyphen its street has" with scenarios {
  expect_answers(
    [
      "Wilkes-Barre St,1,99,odd,C1",
      "Wilkes\u{2013}Barre St,51,149,odd,C2",
      "Wilkes\u{2011}Barre St,2,98,even,C3",
    ],
    [
      ("51 Wilkes\u{2013}Barre St", "route C1"),
      ("3 WILKES\u{2014}BARRE ST", "route C1"),
      ("4 Wilkes-Barre St", "route C3"),
      ("6 Wilkes\u{2212}Barre St", "route C3"),
      ("101 Wilkes\u{2013}Barre St", "no route"),
      ("3 Wilkes Barre St", unknown),
      ("3 WilkesBarre St", unknown),
    ],
    [
      "line 3 is refused: 51 Wilkes\u{2013}Barre St is already in 1-99 odd on Wilkes-Barre St (route C1), from line 2",
    ],
  )
}

test "invisible characters get no column, number, parity or address refused" with scenarios {
  lines = [
    "street,\u{200b}first,last,par\u{ad}ity,route",
    "Main St,\u{200e}1,9\u{2060}9,odd,C1",
    "Main St,2,12\u{200b}A \u{200b},even\u{200b},C2",
  ]

  expect_answers_from("{lines.join("\n")}\n", [
    ("7\u{200b} Main St", "route C1"),
    ("\u{200b} 99 Main St", "route C1"),
    ("1\u{2060}2a Main St", "route C2"),
    ("12B Main St", "no route"),
  ])
}

test "an invisible character hides no conflict, and parts no number from its street"
    with scenarios {
  expect_answers(
    ["Main St,1,99,odd,C1", "Main St,\u{200b}51,149,\u{200b}odd,C2"],
    [("7\u{200b}Main St", not_an_address), ("101 Main St", "no route")],
    ["line 3 is refused: 51 Main St is already in 1-99 odd on Main St (route C1), from line 2"],
  )
}

test "a control character gets a street refused, unless it's a space" with scenarios {
  expect_answers(
    ["Main\u{0} St,1,9,odd,C1", "Main\tSt,1,9,odd,C2"],
    [("1 Main St", "route C2")],
    ["line 2 is refused: the street has a control character"],
  )
}

test "a control character gets an address refused, and isn't printed" with scenarios {
  with_tool(() => {
    expect run_command("town.csv", input: "1 Main St\n1 Main\u{0} St\n") == CommandResult {
      exit_code: 1,
      stdout: "1 Main St: route C1\n1 Main\u{fffd} St: {not_an_address}\n",
    }
  })
}

test "a control character gets a route refused" with scenarios {
  expect_answers(
    ["Elm St,1,9,odd,\u{0}", "Elm St,1,9,odd,C1\u{7f}", "Elm St,1,9,odd,C2"],
    [("1 Elm St", "route C2")],
    [
      "line 2 is refused: the route has a control character",
      "line 3 is refused: the route has a control character",
    ],
  )
}

test "a street with no accepted range is unknown, and a gap on another isn't" with scenarios {
  expect_answers(
    ["Elm St,2,12,even,C1", "Oak St,9,1,odd,C2", "Pine St,1,9,odd,C3"],
    [
      ("3 Elm Street", "no route"),
      ("12A Elm St", "no route"),
      ("0 Elm St", "no route"),
      ("3 Oak St", unknown),
      ("11 Pine St", "no route"),
      ("2 Pine St", "no route"),
      ("3 Pine", "route C3 (taken as Pine St)"),
      ("3 Zinc St", unknown),
    ],
    ["line 3 is refused: the first number is after the last"],
  )
}

test "a common word matches in any of its spellings, and no other word does" with scenarios {
  expect_answers(
    [
      "St Paul Ave,1,9,mixed,C1",
      "Mount Vernon Boulevard,1,9,mixed,C2",
      "Ct St,1,9,mixed,C3",
      "US Highway 1,1,9,mixed,C4",
      "5th Ave,1,9,mixed,C5",
      "Broad St,1,9,mixed,C6",
    ],
    [
      ("1 Saint Paul Avenue", "route C1"),
      ("2 St. Paul Av.", "route C1"),
      ("3 Mt. Vernon Blvd", "route C2"),
      ("4 Court Street", "route C3"),
      ("5 U.S. Hwy 1", "route C4"),
      ("6 5th Avenue", "route C5"),
      ("6 Fifth Ave", unknown),
      ("7 Broad Street", "route C6"),
      ("7 Brd St", unknown),
    ],
  )
}

test "a house has one route, whether its street is written out or shortened" with scenarios {
  expect_answers(
    ["N Main St,1,99,odd,C1", "North Main Street,51,149,odd,C2", "NORTH MAIN STREET,2,98,even,C3"],
    [
      ("7 North Main Street", "route C1"),
      ("51 N. Main St.", "route C1"),
      ("8 N Main St", "route C3"),
      ("101 North Main Street", "no route"),
      ("7 Main St", unknown),
      ("7 N Main Ave", unknown),
      ("7 N Mian St", unknown),
    ],
    [
      "line 3 is refused: 51 North Main Street is already in 1-99 odd on N Main St (route C1), from line 2",
    ],
  )
}

test "a direction that may be a street's own name isn't shortened" with scenarios {
  expect_answers(
    [
      "East St,1,9,odd,C1",
      "E St,1,9,odd,C2",
      "South St NW,1,9,odd,C3",
      "S St NW,1,9,odd,C4",
      "Avenue N,1,9,odd,C5",
      "W Avenue N,1,9,odd,C6",
      "N Way,1,9,odd,C7",
    ],
    [
      ("1 East Street", "route C1"),
      ("1 E Street", "route C2"),
      ("1 South Street, N.W.", "route C3"),
      ("1 South St Northwest", "route C3"),
      ("1 S Street Northwest", "route C4"),
      ("1 Ave N", "route C5"),
      ("1 Avenue North", unknown),
      ("1 W Ave North", "route C6"),
      ("1 West Avenue N", unknown),
      ("1 North Way", unknown),
    ],
  )
}

test "a first or last direction is shortened, if it can't be the street's own name" with scenarios {
  expect_answers(
    [
      "N Broadway,1,9,odd,C1",
      "W North Ave,1,9,odd,C2",
      "N Court St,1,9,odd,C3",
      "N E St,1,9,odd,C4",
      "N East St,1,9,odd,C5",
      "Park Ave S,1,9,odd,C6",
      "N JFK Blvd,1,9,odd,C7",
      "E 500 S,1,9,odd,C8",
    ],
    [
      ("1 North Broadway", "route C1"),
      ("1 West North Avenue", "route C2"),
      ("1 W N Ave", unknown),
      ("1 North Court Street", "route C3"),
      ("1 North E Street", "route C4"),
      ("1 North East Street", "route C5"),
      ("1 Northeast St", unknown),
      ("1 Park Avenue South", "route C6"),
      ("1 North J.F.K. Boulevard", "route C7"),
      ("1 East 500 South", "route C8"),
    ],
  )
}

test "an address's units are set aside, and still shown" with scenarios {
  expect_answers(
    [
      "Main St,2,12,even,C1",
      "Main St,12A,98,even,C2",
      "Park Ave S,1,9,odd,C3",
      "East St,1,9,odd,C4",
      "E St,1,9,odd,C5",
    ],
    [
      ("12 Main St Apt A", "route C1"),
      ("12A Main Street, Suite B-2", "route C2"),
      ("12 Main St #3", "route C1"),
      ("12 Main St# 3", "route C1"),
      ("12 main st apt#3", "route C1"),
      ("14 Main St, Bldg. 2, Apt #3B", "route C2"),
      ("100 Main St Unit 4", "no route"),
      ("1 Park Avenue South, Fl 2", "route C3"),
      ("1 East St Apt 3", "route C4"),
      ("12 Main St Apt", unknown),
      ("12 Main St Unit Rear", unknown),
    ],
  )
}

test "a marker inside a name, or as its first word, begins no unit" with scenarios {
  expect_answers(
    [
      "Sault Ste Marie Ave,1,9,odd,C1",
      "Wood Lot Rd,1,9,odd,C2",
      "FL 50,1,9,odd,C3",
      "County Rd 12,1,9,odd,C4",
      "Wood St,1,9,odd,C5",
    ],
    [
      ("1 Sault Ste. Marie Avenue Ste 200", "route C1"),
      ("1 Wood Lot Road", "route C2"),
      ("1 Wood Lot Rd Lot 7", "route C2"),
      ("1 FL 50", "route C3"),
      ("1 FL 50 #2", "route C3"),
      ("1 County Road 12", "route C4"),
      ("1 County Rd #12", unknown),
      ("1 Apt 3", unknown),
    ],
  )
}

test "a row is refused if its street ends in a unit" with scenarios {
  expect_answers(
    ["Main St Apt 3,x,9,odd,C1", "Main St,1,9,odd,C2", "County Rd #12,1,9,odd,C3"],
    [("1 Main St Apt 3", "route C2"), ("1 County Rd #12", unknown), ("1 County Rd", unknown)],
    [
      "line 2 is refused: the street ends in a unit",
      "line 4 is refused: the street ends in a unit",
    ],
  )
}

test "a street is found without its common word" with scenarios {
  expect_answers(
    ["Main St,101,199,odd,C1", "Main Street,100,112,even,C2", "Main St,112A,198,even,C3"],
    [
      ("101 Main", "route C1 (taken as Main St)"),
      ("112 MAIN.", "route C2 (taken as Main Street)"),
      ("112a main", "route C3 (taken as Main St)"),
      ("200 Main", "no route"),
      ("102 Mian", unknown),
      ("102 Main St", "route C2"),
    ],
  )
}

test "a common word is added before any units, and the longer name is matched as any other"
    with scenarios {
  expect_answers(
    [
      "N Elm Ave,1,99,mixed,C1",
      "Saint Charles Avenue,1,99,mixed,C2",
      "M.L. King Dr,1,99,mixed,C3",
      "Court St,1,9,mixed,C4",
    ],
    [
      ("7 North Elm, Apt 3", "route C1 (taken as N Elm Ave)"),
      ("7 N. Elm#3", "route C1 (taken as N Elm Ave)"),
      ("100 N Elm Apt 3", "no route"),
      ("5 St Charles Bldg 2, Ste 200", "route C2 (taken as Saint Charles Avenue)"),
      ("8 ML King", "route C3 (taken as M.L. King Dr)"),
      ("2 Court", "route C4 (taken as Court St)"),
    ],
  )
}

test "a direction that's left alone finds the street that it names" with scenarios {
  expect_answers(
    [
      "East St,1,99,mixed,C1",
      "E St,1,99,mixed,C2",
      "West Ave,1,99,mixed,C3",
      "North Park Rd,1,99,mixed,C4",
    ],
    [
      ("3 East", "route C1 (taken as East St)"),
      ("3 E", "route C2 (taken as E St)"),
      ("3 West", "route C3 (taken as West Ave)"),
      ("3 W", unknown),
      ("3 N Park", "route C4 (taken as North Park Rd)"),
    ],
  )
}

test "only one word is added, at the end, and none is dropped or swapped" with scenarios {
  expect_answers(
    [
      "K St NW,1,99,mixed,C1",
      "N Main St,1,99,mixed,C2",
      "Elm St,1,99,mixed,C3",
      "Oak Street Rd,1,99,mixed,C4",
      "Cedar Loop,1,99,mixed,C5",
      "Ash,1,99,mixed,C6",
    ],
    [
      ("9 K NW", unknown),
      ("9 K St", unknown),
      ("5 Main", unknown),
      ("5 Elm Ave", unknown),
      ("5 Oak", unknown),
      ("5 Oak St", "route C4 (taken as Oak Street Rd)"),
      ("5 Cedar", unknown),
      ("5 Ash St", unknown),
    ],
  )
}

test "a street that's known as it's written is taken as written, even in a gap" with scenarios {
  expect_answers(
    ["Broadway,1,499,mixed,C1", "Broadway Ave,500,699,mixed,C2"],
    [
      ("60 Broadway", "route C1"),
      ("600 Broadway", "no route"),
      ("600 Broadway Ave", "route C2"),
      ("60 Broadway Ave", "no route"),
    ],
  )
}

test "a refused row isn't found by adding a word" with scenarios {
  expect_answers(
    [
      "Oak St,1,99,mixed,C1",
      "Pine Ave,1,99,both,C2",
      "Elm Rd,1,99,odd,C3",
      "Elm Road,51,151,odd,C4",
    ],
    [
      ("5 Oak", "route C1 (taken as Oak St)"),
      ("5 Pine", unknown),
      ("51 Elm", "route C3 (taken as Elm Rd)"),
      ("101 Elm", "no route"),
      ("Oak", not_an_address),
    ],
    [
      "line 3 is refused: \"both\" isn't odd, even or mixed",
      "line 5 is refused: 51 Elm Road is already in 1-99 odd on Elm Rd (route C3), from line 4",
    ],
  )
}

test "of two streets that a word could make, the one that holds the number is found"
    with scenarios {
  expect_answers(
    ["Lake St,1,99,mixed,C1", "Lake Ave,200,299,mixed,C2"],
    [
      ("50 Lake", "route C1 (taken as Lake St)"),
      ("250 Lake", "route C2 (taken as Lake Ave)"),
      ("150 Lake", "no route"),
    ],
  )
}

test "no route is guessed when two added words give different ones" with scenarios {
  expect_answers(
    ["Lake St,1,99,mixed,C1", "Lake Ave,50,149,even,C2", "Lake Rd,1,9,mixed,C1"],
    [
      ("50 Lake", several),
      ("50 Lake, Apt 3", several),
      ("50 Lake Ave", "route C2"),
      ("51 Lake", "route C1 (taken as Lake St)"),
      ("5 Lake", "route C1 (taken as Lake Rd)"),
    ],
  )
}

test "a marker word before a # is the unit's, so the word is added before it" with scenarios {
  expect_answers(
    ["Wood Lot,1,9,odd,C1", "Wood St,1,9,odd,C2"],
    [("1 Wood Lot #3", "route C2 (taken as Wood St)"), ("1 Wood Lot Unit 3", "route C1")],
  )
}

test "a stray quote in the header gets the file refused" with scenarios {
  expect_unusable(
    [
      "street,first,last,parity,route,\"note",
      "Main St,1,9,odd,C1,",
      "Main St,2,8,even,C2,\"",
      "Elm St,1,9,odd,C3,",
    ],
    "line 1: a quoted cell in the first row runs on to line 3",
  )
}

test "a header that runs on below blank rows is reported before the columns that it hides"
    with scenarios {
  expect_unusable(
    [
      "", "\"", "\",,", "street,first,last,\"parity,route", "Main St,1,9,odd,\"",
      "Elm St,1,9,odd,C3",
    ],
    "line 4: a quoted cell in the first row runs on to line 5",
  )
}

test "a ditto mark that a spreadsheet has quoted is no street" with scenarios {
  expect_answers(
    [
      "Main St,1,9,odd,C1",
      "\"\"\"\",5,19,odd,C2",
      "\u{3003},21,29,odd,C2",
      "大通,1,9,odd,甲",
      "101,1,9,odd,7",
    ],
    [
      ("5 Main St", "route C1"),
      ("11 Main St", "no route"),
      ("11 \"", unknown),
      ("21 \u{3003}", unknown),
      ("1 大通", "route 甲"),
      ("1 101", "route 7"),
    ],
    [
      "line 3 is refused: the street has no letter or digit",
      "line 4 is refused: the street has no letter or digit",
    ],
  )
}

test "a ditto mark is no route, though it may be a note" with scenarios {
  lines = [
    "\"",
    "\",,",
    "street,first,last,parity,route,note",
    "Elm St,1,9,odd,\"\"\"\",",
    "Elm St,1,9,odd,”,",
    "Elm St,1,9,odd,C-2,\"\"\"\"",
    "Oak St,1,9,odd,--,",
  ]

  expect_answers_from(
    "{lines.join("\r\n")}\r\n",
    [("1 Elm St", "route C-2"), ("1 Oak St", unknown)],
    [
      "line 4 is refused: the route has no letter or digit",
      "line 5 is refused: the route has no letter or digit",
      "line 7 is refused: the route has no letter or digit",
    ],
  )
}

test "a route that's found by adding a word names its street, as its row has it" with scenarios {
  expect_answers(
    [
      "Oak Loop,1,9,odd,C1",
      "Oak St,1,9,odd,C2",
      "OAK STREET,2,8,even,C3",
      "Broadway,1,999,both,C4",
      "Broadway Ave,1,999,mixed,C5",
      "W St,1,9,odd,C6",
      "Elm St Ct,1,9,odd,C7",
    ],
    [
      ("5 Oak", "route C2 (taken as Oak St)"),
      ("4 oak, Apt 3", "route C3 (taken as OAK STREET)"),
      ("11 Oak", "no route"),
      ("5 Oak Street", "route C2"),
      ("5 Oak Loop", "route C1"),
      ("600 Broadway", "route C5 (taken as Broadway Ave)"),
      ("5 W FL 50", "route C6 (taken as W St)"),
      ("5 Elm St", "route C7 (taken as Elm St Ct)"),
    ],
    ["line 5 is refused: \"both\" isn't odd, even or mixed"],
  )
}

test "a line break or a tab in a street's name can't forge an answer" with scenarios {
  expect_answers(
    ["\" Elm\rSt \",1,9,odd,C1", "Oak\tSt,1,9,odd,C2"],
    [
      ("1 Elm", "route C1 (taken as Elm\u{fffd}St)"),
      ("1 Oak", "route C2 (taken as Oak\u{fffd}St)"),
    ],
  )
}

test "a spreadsheet's error is no route, and doesn't keep out the real one" with scenarios {
  expect_answers(
    [
      "Main St,1,9,odd,#N/A",
      "Main St,1,9,odd,C1",
      "Main St,2,8,even,#12",
      "Elm St,1,9,odd, \u{200b}#ref!",
      "Oak St,1,9,odd,C#A",
    ],
    [
      ("1 Main St", "route C1"),
      ("2 Main St", "route #12"),
      ("1 Elm St", unknown),
      ("1 Oak St", "route C#A"),
    ],
    [
      "line 2 is refused: the route looks like a spreadsheet error",
      "line 5 is refused: the route looks like a spreadsheet error",
    ],
  )
}

test "a spreadsheet's error is no street" with scenarios {
  expect_answers(
    ["#REF!,x,9,odd,C1", "#N/A,1,9,odd,C2", "#9 Mine Rd,1,9,odd,C3"],
    [("1 #N/A", unknown), ("1 #9 Mine Rd", "route C3")],
    [
      "line 2 is refused: the street looks like a spreadsheet error",
      "line 3 is refused: the street looks like a spreadsheet error",
    ],
  )
}

test "a house that two streets hold on different routes isn't called unknown" with scenarios {
  expect_answers(
    [
      "Lake St,1,99,mixed,C1",
      "Lake Ave,40,59,mixed,C2",
      "Lake Dr,60,69,mixed,C1",
      "Lake Way,60,79,mixed,C1",
    ],
    [
      ("50 Lake", several),
      ("50 Lake, Apt 2", several),
      ("50 Lake Ave", "route C2"),
      ("10 Lake", "route C1 (taken as Lake St)"),
      ("65 Lake", "route C1 (taken as Lake Dr)"),
      ("75 Lake", "route C1 (taken as Lake St)"),
      ("100 Lake", "no route"),
      ("50 Lkae", unknown),
    ],
  )
}

test "a direction that's typed against a number is a suffix, and no name is guessed at"
    with scenarios {
  expect_answers(
    [
      "Main St,1,99,mixed,C1",
      "N Main St,1,99,mixed,C2",
      "NW 5th Ave,1,9,odd,C3",
      "Peña Blvd,1,9,odd,C4",
    ],
    [("12N Main St", "route C1"), ("1 North West 5th Ave", unknown), ("1 Pena Blvd", unknown)],
  )
}

test "a file that's cut short in its last route still loads" with scenarios {
  expect_answers_from("street,first,last,parity,route\nElm St,1,9,odd,C00", [
    ("7 Elm St", "route C00"),
  ])
}

test "a file holds one town, whatever its other columns say" with scenarios {
  expect_answers_from(
    "zip,street,first,last,parity,route\n1,Elm St,1,9,odd,C1\n2,Elm St,1,9,odd,C2\n",
    [("1 Elm St", "route C1")],
    ["line 3 is refused: 1 Elm St is already in 1-9 odd on Elm St (route C1), from line 2"],
  )
}
