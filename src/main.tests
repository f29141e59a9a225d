// These tests run the real main on a simulated machine.
import server/scenarios { CommandResult, run_command, start_command, write_file }

const town = """
  street,first,last,parity,route
  Main St,1,99,odd,C1
  Main St,2,12,even,C2
  Main St,12A,98,even,C3

  """

fn with_tool(scene: fn()) {
  scenarios.run(main, autostart: false, files: [("town.csv", town)], scene)
}

test "each address on the command line gets its route, or none" with scenarios {
  with_tool(() => {
    expect run_command("town.csv '12 Main St' '12a main st' '100 Main St'") == CommandResult {
      stdout: "12 Main St: route C2\n12a main st: route C3\n100 Main St: no route\n",
    }
  })
}

test "with no addresses, they're read from standard input" with scenarios {
  with_tool(() => {
    expect run_command("town.csv", input: "7\tMain St\r\n\n  7 Elm St")
      == CommandResult { stdout: "7 Main St: route C1\n7 Elm St: no route\n" }
    expect run_command("town.csv", input: "") == CommandResult {}
  })
}

test "a bad address gets its own line, and the rest are still answered" with scenarios {
  with_tool(() => {
    expected = CommandResult {
      exit_code: 1,
      stdout: "Main St: not an address such as 12A Main St\n7 Main St: route C1\n",
    }

    expect run_command("town.csv", input: "Main St\n7 Main St\n") == expected
    expect run_command("town.csv 'Main St' '7 Main St'") == expected
  })
}

test "a conflict is named, and the earlier range keeps its addresses" with scenarios {
  with_tool(() => {
    write_file("clash.csv", town + "Main St,98,120,mixed,C4\n")
    expect run_command("clash.csv '98 Main St' '110 Main St'") == CommandResult {
      exit_code: 1,
      stdout: "98 Main St: route C3\n110 Main St: no route\n",
      stderr: "routes: clash.csv: line 5 is refused: 98 Main St is already in 12A-98 even on Main St (route C3), from line 4\n",
    }
  })
}

test "a line break in a route can't forge an answer" with scenarios {
  with_tool(() => {
    write_file("odd.csv", town + "Elm St,1,9,odd,\"C4\n3 Elm St: no route\"\n")
    expect run_command("odd.csv '1 Elm St'").stdout
      == "1 Elm St: route C4\u{fffd}3 Elm St: no route\n"
  })
}

test "nothing is looked up if the file can't be used" with scenarios {
  with_tool(() => {
    expect run_command("missing.csv '7 Main St'")
      == CommandResult { exit_code: 2, stderr: "routes: missing.csv: no such file or folder\n" }

    write_file("bare.csv", "Main St,1,99,odd,C1\n")
    expect run_command("bare.csv '7 Main St'") == CommandResult {
      exit_code: 2,
      stderr: "routes: bare.csv: the first row has no column named street\n",
    }

    expect run_command("").exit_code == 2
    expect run_command("--help").stdout.contains("usage")
  })
}

test "a reader that goes away ends the tool with 141" with scenarios {
  with_tool(() => {
    process = start_command("town.csv '7 Main St'")
    process.close_output()
    expect process.wait_for_exit(1m) == 141
  })
}
