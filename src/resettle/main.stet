// The `resettle` command. It reads a history as JSON, settles it, and prints the result.
// It imports the library by name, so it can use only what any other caller can.
import cli
import format { Flat }
import io
import json { Json }
import resettle {
  Assumptions, Decisions, Estimate, History, Money, Outlook, Percent, Price, Settlement, estimate,
  render, render_outlook, settle,
}
import system

// Recalculates a shared car's premiums when fault for an accident changes, and says what each
// neighbor pays or gets back.
data Options {
  history: cli.File?,    // the policy, members, accidents and payments, as JSON
  cleared: List<Text>,   // the insurer now clears the driver of this accident
  at_fault: List<Text>,  // the insurer now finds the driver of this accident at fault
  minimum: Price?,       // leave smaller sums for next time
  outlook: Bool,         // also estimate the rises still to come
  growth: Percent?,      // the estimate raises the base premium by this much each year
  next_base: Price?,     // the estimate starts from this base premium
  as_json: Bool,         // print every detail, as JSON
}
  where not cleared.any(id => at_fault.has(id)),
    "an accident can't be both --cleared and --at-fault",
    outlook or growth is none, "--growth needs --outlook",
    outlook or next_base is none, "--next-base needs --outlook"

Options is cli.Cli {
  history as "HISTORY"
  cleared as "--cleared ID"
  at_fault as "--at-fault ID"
  minimum as "--minimum AMOUNT"
  growth as "--growth PERCENT"
  next_base as "--next-base AMOUNT"
  as_json as "--json"
}

const largest_amount = Money.units(Int.max_value())

// std/cli blames the decimal places for any number that it can't read, even one that's too large.
fn with_true_reason(take error: cli.Error) -> cli.Error {
  position = error.position else return error
  (argument, joined_value) = "{Env.args()[position]}".cut('=')
  if error.reason is not :invalid or not is_too_large(joined_value else argument) { return error }

  if error.name.unquoted() == "--growth" {
    return cli.invalid("resettle", "--growth has to be from 0 to 100")
  }

  cli.invalid("resettle", "{error.name} has to be from 0 to {largest_amount}, in whole cents")
}

// It's a number that doesn't fit in 64 bits of cents, either way. A float also takes in a few just
// under the limit, but only if they have a fraction of a cent, which the message names too.
fn is_too_large(written: Str) -> Bool {
  if Money.read(written) is not none { return false }
  number = written.parse_float() catch e { return e is :too_large }
  number.abs() * 100.0 >= F64(largest_amount.units)
}

fn Options.decisions(self) -> Decisions {
  var decisions = Decisions()
  for id in @cleared { decisions[id] = :cleared }
  for id in @at_fault { decisions[id] = :at_fault }
  decisions
}

// In JSON, this is the settlement's own fields and one more.
data WithOutlook is Json { settlement: Flat<Settlement>, outlook: Outlook }

fn settlement_output(history: History, options: Options) -> Text {
  settled = settle(history, options.decisions(), options.minimum)
  if options.as_json { json.pretty(json.encode(settled)) + "\n" } else { render(settled) }
}

fn estimate_output(history: History, options: Options) -> Text {
  assumptions = Assumptions { growth: options.growth else 0, next_base: options.next_base }
  Estimate { settlement, outlook } =
    estimate(history, options.decisions(), assumptions, options.minimum)
  if not options.as_json { return render(settlement) + "\n" + render_outlook(outlook) }
  json.pretty(json.encode(WithOutlook { settlement: Flat(settlement), outlook })) + "\n"
}

fn read_input(file: cli.File?) -> List<u8> {
  reader = io.reader_or_stdin(file?.path())
  reader.read_all()
}

// Prints the message on standard error, with any control characters escaped, and returns the code.
fn report_error(exit_code: u8, message: Str) -> u8 {
  io.report(exit_code, "resettle: {system.unquoted_line(message)}")
}

// Prints to standard output, and returns the exit code.
fn print_output(output: Str) -> u8 {
  io.with_stdout(add => add(output)) catch e {
    return report_error(3, "the output is incomplete: {e}")
  }

  0
}

fn main() -> u8 {
  // If cli.read printed the help itself, losing it would end the program with 101.
  options = cli.read<Options>("resettle", prints_help: false) catch e {
    if e.reason is not :help { return cli.report(with_true_reason(e)) }
    return print_output(e.help.map(line => "{line}\n").join(""))
  }

  input = read_input(options.history) catch e { return report_error(2, "{e}") }

  // A misspelled field, such as "protecton", would otherwise be skipped and change who pays.
  history = json.decode_strict<History>(input) catch e { return report_error(1, "{e}") }
  output = {
    if options.outlook {
      estimate_output(history, options)
    } else {
      settlement_output(history, options)
    }
  } catch e {
    return report_error(1, "{e}")
  }

  print_output(output)
}
