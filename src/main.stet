// routes FILE [ADDRESS...]
//
// Loads a file of ranges, and prints each address's route. Only this module uses ports.
import cli
import io
import printf
import system
import unicode
import ./address { Address }
import ./blank { looks_blank }
import ./index { Index }
import ./range_file
import ./street { longer_keys }

const something_was_refused: u8 = 1
const unusable_input: u8 = 2
const answers_were_lost: u8 = 101  // The runtime has the same code for lost output.

data LostOutput { reason: system.FsError }

// Prints the carrier route for each address, such as "12A Main St". With no ADDRESS, it reads one
// from each line of standard input. FILE is CSV, with the columns street, first, last, parity (odd,
// even or mixed) and route.
data Options { file: cli.File, addresses: List<Text> }

Options is cli.Cli { file as "FILE", addresses as "ADDRESS" }

// Several lines may be several addresses, and all but the first number would pass for a street.
fn read_address(written: [u8]) -> Address? {
  text = try written.utf8()
  if unicode.split_where(text, is_line_break).count(line => not looks_blank(line)) > 1 {
    return none
  }

  Address.parse(text)
}

fn is_line_break(char: Char) -> Bool { char is '\n'..='\r' | '\u{85}' | '\u{2028}' | '\u{2029}' }

fn verdict_on(index: Index, address: Address) -> Text {
  // A route comes from a range that holds the house, and never hides that it's on another street.
  claim result.starts_with("no route") or any range in index.ranges {
    if range.street.key == address.street.key {
      range.holds(address.street.key, address.number) and result == "route {range.route}"
    } else {
      range.holds(range.street.key, address.number)
        and not index.has_street(address.street)
        and result == "route {range.route} (taken as {range.street.name})"
    }
  }

  // A street is unknown exactly when no range is on it, as written or with a common word added.
  spec street_keys = longer_keys(address.street)
  claim (result == "no route (unknown street)") == not any range in index.ranges {
    range.street.key == address.street.key or street_keys.has(range.street.key)
  }

  match index.look_up(address) {
    :route(route, none) => "route {route}"
    :route(route, some(street)) => "route {route} (taken as {street})"
    :gap => "no route"
    :unknown_street => "no route (unknown street)"
    :ambiguous => "no route (more than one street fits)"
  }
}

// Prints one line about an address, and returns false if it isn't one.
fn answer(index: Index, written: [u8]) -> Bool {
  // Whatever was written, it gets exactly one line.
  claim Console.print.calls.size == 1
  claim before Console.print(line) { not line.bytes.has('\n') and not line.bytes.has('\r') }

  address = read_address(written)
  verdict: Text = match address {
    some(valid) => verdict_on(index, valid)
    none => "not an address such as 12A Main St"
  }

  // A line break in an address or a route could otherwise pass for another answer.
  Console.print(
    printf.replace_control_chars("{written.trim().utf8_lossy().replace("\t", " ")}: {verdict}")
  )
  address is not none
}

fn complain(message: Str) { Log.line("routes: {system.unquoted_line(message)}") }

fn load_and_report(file: cli.File) -> range_file.Loaded {
  // No refusal goes unreported.
  claim if succeeds { Log.line.calls.size == result.refused.size }

  loaded = range_file.load(io.read_text(file.path()))
  for refusal in loaded.refused { complain("{file.text()}: {refusal}") }
  loaded
}

// Returns true if every row and every address was accepted.
fn run(options: Options) -> Bool {
  // No address on the command line goes unanswered.
  claim if succeeds and not options.addresses.is_empty() {
    Console.print.calls.size == options.addresses.size
  }

  // The ranges come from the function that reports refusals.
  claim if succeeds { load_and_report returned _ }

  // A run only succeeds once every answer has been written out.
  claim if succeeds { Stdout.flush returned :done }
  claim before Console.print(_) { Stdout.flush never called }

  loaded = load_and_report(options.file)
  var is_clean = loaded.refused.is_empty()
  for address in options.addresses {
    // An argument's invalid bytes arrive as escapes, which would pass for part of a street's name.
    if not answer(loaded.index, system.raw_name_bytes(address)) { is_clean = false }
  }

  if options.addresses.is_empty() {
    io.stdin().each_line(line => {
      if line.utf8() is some(text) and looks_blank(text) { return }
      if not answer(loaded.index, line) { is_clean = false }
    })
  }

  // The runtime only reports lost output if the exit code would be 0.
  if Stdout.flush() is :failed(reason) { fail LostOutput { reason } }
  is_clean
}

fn main() -> u8 {
  options = cli.read<Options>("routes") catch e { return cli.report(e) }
  is_clean = run(options) catch e {
    match e {
      range_file.BadFile(problem) => complain("{options.file.text()}: {problem}")
      io.Error(error) => complain("{error.unquoted()}")
      LostOutput(lost) => {
        complain("{io.Error { path: "standard output", reason: lost.reason }.unquoted()}")
        return answers_were_lost
      }
    }

    return unusable_input
  }

  if is_clean { 0 } else { something_was_refused }
}
