// How the command takes addresses, prints answers and exits. The files command_*.tests try it on
// each of the other subjects.
import unicode
import server/scenarios { CommandResult, run_command, start_command, write_file }
import ./command { expect_answers, expect_answers_from, not_an_address, town, unknown, with_tool }
import ./samples { characters_where, file_of, header, quoted }

// Answers and exit codes

test "each address on the command line gets its route, or none" with scenarios {
  with_tool(() => {
    expect run_command("town.csv '12 Main St' '12a main st' '100 Main St'") == CommandResult {
      stdout: "12 Main St: route C2\n12a main st: route C3\n100 Main St: no route\n",
    }
  })
}

test "with no address on the command line, addresses are read from standard input" with scenarios {
  with_tool(() => {
    expect run_command("town.csv", input: "7\tMain St\r\n\n  7 Elm St")
      == CommandResult { stdout: "7 Main St: route C1\n7 Elm St: no route (unknown street)\n" }
    expect run_command("town.csv", input: "") == CommandResult {}
  })
}

test "a bad address gets its own line, and the rest are still answered" with scenarios {
  with_tool(() => {
    expected = CommandResult {
      exit_code: 1,
      stdout: "Main St: not an address such as 12A Main St\n7 Main St: route C1\n",
    }

    expect run_command("town.csv", input: "Main St\n7 Main St\n") == expected
    expect run_command("town.csv 'Main St' '7 Main St'") == expected
  })
}

test "nothing is looked up if the file can't be used" with scenarios {
  with_tool(() => {
    expect run_command("missing.csv '7 Main St'")
      == CommandResult { exit_code: 2, stderr: "routes: missing.csv: no such file or folder\n" }

    write_file("bare.csv", "Main St,1,99,odd,C1\n")
    expect run_command("bare.csv '7 Main St'") == CommandResult {
      exit_code: 2,
      stderr: "routes: bare.csv: the first row has no column named street\n",
    }

    write_file("latin1.csv", concat([town, "Ca", [0xf1], "ada Rd,1,9,odd,C4\n"]))
    expect run_command("latin1.csv '7 Main St'")
      == CommandResult { exit_code: 2, stderr: "routes: latin1.csv: it isn't UTF-8 text\n" }

    expect run_command("").exit_code == 2
    expect run_command("--help").stdout.contains("usage")
  })
}

test "a reader that goes away ends the tool with 141" with scenarios {
  with_tool(() => {
    process = start_command("town.csv '7 Main St'")
    process.close_output()
    expect process.wait_for_exit(1m) == 141
  })
}

// What's typed, and the line that answers it in town.csv.
table Query    | typed: Str          | reply: Str                                       | is_address: Bool {
  past_the_end | "99Z Main St"       | "99Z Main St: no route"                          | true
  served       | " 12a\tMAIN ST. "   | "12a MAIN ST.: route C3"                         | true
  lowest       | "01 Main St"        | "01 Main St: route C1"                           | true
  elsewhere    | "1 Elm St"          | "1 Elm St: no route (unknown street)"            | true
  escape       | "1 Main\u{1b}St"    | "1 Main\u{fffd}St: not an address such as 12A Main St" | false
  reversed     | "1 Main\u{202e} St" | "1 Main\u{fffd} St: route C1"                    | true
  no_number    | "Main St"           | "Main St: not an address such as 12A Main St"    | false
  no_street    | "12"                | "12: not an address such as 12A Main St"         | false
  negative     | "-1 Main St"        | "-1 Main St: not an address such as 12A Main St" | false
}

type Queries = List<(Query, Bool)> where 1 <= it.size <= 8
type FewRows = Int where 0 <= it <= 3

test "every address is answered in its turn, every refusal is reported, and the exit code says so" (
  queries: Queries,
  bad_rows: FewRows,
) with scenarios {
  var file: Text = town, arguments = "", input = "", stdout = "", stderr = ""
  for row in 0..bad_rows {
    file.add("Elm St,9,1,odd,C4\n")
    stderr.add("routes: r.csv: line {row + 5} is refused: the first number is after the last\n")
  }

  for (query, has_blank_line) in queries {
    arguments.add(" '{query.typed}'")
    input.add("{query.typed}{if has_blank_line { "\r\n \t\n" } else { "\n" }}")
    stdout.add("{query.reply}\n")
  }

  is_clean = bad_rows == 0 and queries.all(((query, _)) => query.is_address)
  expected = CommandResult { exit_code: if is_clean { 0 } else { 1 }, stdout, stderr }
  with_tool(() => {
    write_file("r.csv", file)
    expect run_command("r.csv{arguments}", input: "3 Main St\n") == expected
    expect run_command("r.csv", input: input) == expected
  })
}

// Blank lines and rows

test "a line that looks empty is skipped" with scenarios {
  with_tool(() => {
    expect run_command("town.csv", input: "\u{a0}\n7 Main St\n")
      == CommandResult { stdout: "7 Main St: route C1\n" }
  })
}

test "a row that looks empty is skipped" with scenarios {
  expect_answers(["\u{200e},,,,", "Main St,1,9,odd,C1"], [("7 Main St", "route C1")])
}

// Tries every space and invisible character, and the first scripts and punctuation for contrast.
test "a row or a line is skipped exactly when it's only spaces and invisible characters"
    with scenarios {
  blank = characters_where(cannot_be_seen)
  visible = characters_where(char => Int(char) < 0x2100 and not cannot_be_seen(char))

  with_tool(() => {
    expect count_replies(blank) == (0, 0)
    expect count_replies(visible) == (visible.size, visible.size)
  })
}

fn cannot_be_seen(char: Char) -> Bool { char.is_space() or unicode.is_default_ignorable(char) }

// Gives each character to the command as a row and as a line, and counts its refusals and answers.
fn count_replies(chars: [Char]) -> (Int, Int) {
  texts = chars.map(char => " {char}")
  rows = texts.map(text => quoted(text)).join("\n")
  write_file("r.csv", file_of([rows]))
  replies = run_command("r.csv", input: texts.join("\n"))
  (replies.stderr.lines().size, replies.stdout.lines().size)
}

// Line breaks and control characters

test "a list of addresses isn't taken for one that has no route" with scenarios {
  with_tool(() => {
    expected = CommandResult {
      exit_code: 1,
      stdout: "7 Main St\u{fffd}8 Main St: not an address such as 12A Main St\n",
    }

    expect run_command("town.csv", input: "7 Main St\r8 Main St\r") == expected
    expect run_command("town.csv '7 Main St\n8 Main St'") == expected
  })
}

test "a line ends at LF or CR LF, in a file and on standard input, and never at a lone CR"
    with scenarios {
  lines = [
    "{header},note",
    "Main St,1,9,odd,C1,",
    "Elm St,1,9,odd,C2,\"see",
    "above\"",
    "Oak St,1,9,odd,C3,",
  ]

  input = "  7\tMain St \r\n\r\n \t\n1 Elm St\r\n1 Main St\r3 Main St\n1 Oak St"
  answers = """
    7 Main St: route C1
    1 Elm St: {unknown}
    1 Main St\u{fffd}3 Main St: {not_an_address}
    1 Oak St: route C3

    """

  with_tool(() => {
    write_file("r.csv", "{lines.join("\r\n")}\r\n")
    expect run_command("r.csv", input: input) == CommandResult {
      exit_code: 1,
      stdout: answers,
      stderr: "routes: r.csv: line 3 is refused: a quoted cell runs on to line 4\n",
    }
  })
}

table LineBreak | written: Str {
  lf            | "\n"
  cr            | "\r"
  vertical_tab  | "\u{b}"
  form_feed     | "\u{c}"
  next_line     | "\u{85}"
  line          | "\u{2028}"
  paragraph     | "\u{2029}"
}

type Breaks = List<LineBreak> where 1 <= it.size <= 3
type BrokenList = List<(Query, Breaks)> where 1 <= it.size <= 4

test "an address is answered if it stands alone, and refused if it's run together with others" (
  leading: LineBreak?,
  list: BrokenList,
) with scenarios {
  var text: Text = leading?.written else ""
  var lines: List<List<Query>> = [[]]  // On standard input, a line ends at an LF.
  for (query, breaks) in list {
    text.add(query.typed)
    for line_break in breaks { text.add(line_break.written) }
    lines[lines.size - 1].push(query)
    if breaks.has(:lf) { lines.push([]) }
  }

  with_tool(() => {
    expect_verdicts(run_command("town.csv", input: text), lines.filter(line => not line.is_empty()))
    expect_verdicts(run_command("town.csv -- '{text}'"), [list.map(((query, _)) => query)])
  })
}

// Each group is what was run together in one line or argument.
fn expect_verdicts(replies: CommandResult, groups: [List<Query>]) {
  expected = groups.map(group => if group.size == 1 { group[0] } else { Query.no_number })
  expect replies.stdout.lines().map(verdict_of) == expected.map(query => verdict_of(query.reply))
  expect replies.exit_code == if expected.all(query => query.is_address) { 0 } else { 1 }
}

fn verdict_of(reply: Str) -> Text { reply.cut_last(':').1 else panic("not an answer") }

test "a control character gets an address refused, and isn't printed" with scenarios {
  with_tool(() => {
    expect run_command("town.csv", input: "1 Main St\n1 Main\u{0} St\n") == CommandResult {
      exit_code: 1,
      stdout: "1 Main St: route C1\n1 Main\u{fffd} St: {not_an_address}\n",
    }
  })
}

test "a line break in a route can't forge an answer" with scenarios {
  expect_answers_from(town + "Elm St,1,9,odd,\"C4\r3 Elm St: no route\"\n", [
    ("1 Elm St", "route C4\u{fffd}3 Elm St: no route"),
  ])
}

test "a line feed in a route gets its row refused, so it can't forge an answer" with scenarios {
  expect_answers_from(
    town + "Elm St,1,9,odd,\"C4\n3 Elm St: no route\"\n",
    [("1 Elm St", unknown)],
    ["line 5 is refused: a quoted cell runs on to line 6"],
  )
}

test "a line break or a tab in a street's name can't forge an answer" with scenarios {
  expect_answers(
    ["\" Elm\rSt \",1,9,odd,C1", "Oak\tSt,1,9,odd,C2"],
    [
      ("1 Elm", "route C1 (taken as Elm\u{fffd}St)"),
      ("1 Oak", "route C2 (taken as Oak\u{fffd}St)"),
    ],
  )
}
