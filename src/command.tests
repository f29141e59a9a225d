// Helpers for the tests that run the real main on a simulated machine.
import shlex
import server/scenarios { CommandResult, run_command, write_file }
import ./main
import ./samples { file_of }

pub const town = file_of(["Main St,1,99,odd,C1", "Main St,2,12,even,C2", "Main St,12A,98,even,C3"])

pub const unknown = "no route (unknown street)"
pub const several = "no route (more than one street fits)"
pub const not_an_address = "not an address such as 12A Main St"

// Runs a scene on a machine that has the command, and the town above in town.csv.
pub fn with_tool(scene: fn()) {
  scenarios.run(main.main, autostart: false, files: [("town.csv", town)], scene)
}

// Loads these rows under the usual header, and expects each address to get its verdict. The command
// has to report these refusals, and no others.
pub fn expect_answers(rows: [Str], queries: [(Str, Str)], refusals: [Str] = []) {
  expect_answers_from(file_of(rows), queries, refusals)
}

// Does as `expect_answers` does, given the whole text of a file.
pub fn expect_answers_from(file: Str, queries: [(Str, Str)], refusals: [Str] = []) {
  is_clean = refusals.is_empty() and queries.all(((_, verdict)) => verdict != not_an_address)
  expected = CommandResult {
    exit_code: if is_clean { 0 } else { 1 },
    stdout: queries.map(((typed, verdict)) => "{typed}: {verdict}\n").join(""),
    stderr: refusals.map(refusal => "routes: r.csv: {refusal}\n").join(""),
  }

  with_tool(() => expect_result(file, queries.map(((typed, _)) => typed), expected))
}

// Expects a file to be refused whole, with no answer for a street that's in it, whichever way its
// lines end.
pub fn expect_unusable(lines: [Str], why: Str) {
  expected = CommandResult { exit_code: 2, stderr: "routes: r.csv: {why}\n" }
  with_tool(() => {
    for line_end in ["\n", "\r\n"] {
      file = lines.join(line_end) + line_end
      expect_result(file, ["1 Main St", "1 Elm St", "1 Oak St"], expected)
    }
  })
}

// The result has to be the same whether the addresses are arguments or lines of standard input.
fn expect_result(file: Str, addresses: [Str], expected: CommandResult) {
  write_file("r.csv", file)
  expect run_command("r.csv {shlex.join(addresses)}") == expected
  expect run_command("r.csv", input: "{addresses.join("\n")}\n") == expected
}
