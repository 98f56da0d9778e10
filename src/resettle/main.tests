// Runs the real main on a simulated machine. This file has the helpers that do so, and the tests of
// a plain report. The .tests files beside it have one subject each.
import server/scenarios { CommandResult, run_command, start_command }
import ./demo { HistoryFile, street, street_cleared, street_json }

with scenarios

pub fn with_tool(scene: fn()) {
  scenarios.run(main, autostart: false, files: [("street.json", street_json)], scene)
}

// Gives the command a history on its standard input.
pub fn run(history: HistoryFile, options: Str = "") -> CommandResult {
  run_command(options, input: history.json)
}

// The last column of the report's table of members.
pub fn to_settle(history: HistoryFile, options: Str = "") -> List<Text> {
  outcome = run(history, options)
  expect outcome.exit_code == 0
  last_column(outcome.stdout, "To settle")
}

// The same for the estimate's.
pub fn to_close(history: HistoryFile, options: Str = "") -> List<Text> {
  outcome = run(history, "--outlook {options}")
  expect outcome.exit_code == 0
  last_column(outcome.stdout, "To close")
}

fn last_column(report: Str, heading: Str) -> List<Text> {
  members = report.split_text("\n\n").first_where(paragraph => paragraph.contains(heading))
  rows = (members else panic("no table has that heading")).lines()
  starts_at = rows[0].size - heading.size
  rows[1..].map(row => "{row[starts_at..]}")
}

pub fn compact_json(history: HistoryFile, options: Str) -> Text {
  run(history, "--json {options}").stdout.words().list().join("")
}

pub fn outlook_of(history: HistoryFile, options: Str = "") -> Outlook {
  json.decode<WithOutlook>(run(history, "--outlook --json {options}").stdout).outlook
}

pub fn refused_with(message: Str) -> CommandResult {
  CommandResult { exit_code: 1, stderr: "resettle: {message}\n" }
}

test "the demo prints its report, from a file or from standard input" {
  with_tool(() => {
    expected = CommandResult { stdout: street_cleared }
    expect run_command("street.json --cleared roundabout") == expected
    expect run(street(), "--cleared roundabout") == expected
  })
}

test "with no surcharge to explain, the accidents are followed by the members" {
  decisions = each("", "--cleared car-park", "--cleared car-park --cleared roundabout")
  with_tool(() => {
    report = run_command("street.json {decisions}").stdout
    expect report.split_text("\n\n").map(paragraph => paragraph.cut(' ').0)
      == ["Renewal", "Accident", "Member", "The"]
  })
}

test "several decisions can change at once" {
  history = street()
    .replacing(`"Bo", "fault": "at_fault"`, `"Bo", "fault": "cleared"`)
    .replacing(`"amount": 500`, `"amount": 0`)
  with_tool(() => {
    blamed = run(history, "--at-fault car-park").stdout
    expect blamed.contains("now at fault") and blamed.contains("pays 500.00")
    expect blamed.ends_with("The insurer charges 500.00 more.\n")

    both = run(history, "--at-fault car-park --cleared roundabout").stdout
    expect both.ends_with("The insurer refunds 610.00.\n")
    expect run(history).stdout.ends_with("The insurer's total doesn't change.\n")
  })
}

test "a member who comes back under another name shares only the days since then" {
  cy = `{ "name": "Cy", "joined": "2024-07-02" }`
  history = street().replacing(cy, cy + `, { "name": "Ann again", "joined": "2026-07-02" }`)
  with_tool(() => {
    expect to_settle(history) == ["nothing", "gets 41.77", "gets 41.79", "pays 83.56"]
  })
}

test "--json prints the whole settlement" {
  with_tool(() => {
    printed = run_command("street.json --cleared roundabout --json").stdout
    settled = json.decode<resettle.Settlement>(printed)
    expect settled.before.surcharges[0].rises == [0, 0, 360, 250]
    expect settled.years[1].shares == [229.17, 229.17, 91.66]
    expect settled.accounts.map(account => account.adjustment) == [-610, -500, 0]
    expect settled.insurer_adjustment == -1110
  })
}

test "a reader that goes away ends the tool with 141" {
  with_tool(() => {
    process = start_command("street.json")
    process.close_output()
    expect process.wait_for_exit(1m) == 141
  })
}

test "a damaged history is refused, or else still balances" (position: u16, new_byte: u8) {
  var input = copy street_json.bytes
  input[Int(position) % input.size] = new_byte
  history = json.decode_strict<History>(input) catch _ { return }
  settled = settle(history, Map()) catch _ { return }
  expect settled.accounts.sum(account => account.adjustment) == 0
  expect render(settled).ends_with("The insurer's total doesn't change.\n")
}
