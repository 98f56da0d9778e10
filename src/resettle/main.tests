// These tests run the real main on a simulated machine.
import server/scenarios { CommandResult, run_command, start_command }
import ./demo { HistoryFile, discounted_in_2027, given_up, round_payments, street, street_json }

const street_cleared: Str = embed "../../demo/street-cleared.txt"

with scenarios

fn with_tool(scene: fn()) {
  scenarios.run(main, autostart: false, files: [("street.json", street_json)], scene)
}

// Gives the command a history on its standard input.
fn run(history: HistoryFile, options: Str = "") -> CommandResult {
  run_command(options, input: history.json)
}

test "the demo prints its report, from a file or from standard input" {
  with_tool(() => {
    expected = CommandResult { stdout: street_cleared }
    expect run_command("street.json --cleared roundabout") == expected
    expect run(street(), "--cleared roundabout") == expected
  })
}

test "with no surcharge to explain, the accidents are followed by the members" {
  decisions = each("", "--cleared car-park", "--cleared car-park --cleared roundabout")
  with_tool(() => {
    report = run_command("street.json {decisions}").stdout
    expect report.split_text("\n\n").map(paragraph => paragraph.cut(' ').0)
      == ["Renewal", "Accident", "Member", "The"]
  })
}

test "several decisions can change at once" {
  history = street()
    .replacing(`"Bo", "fault": "at_fault"`, `"Bo", "fault": "cleared"`)
    .replacing(`"amount": 500`, `"amount": 0`)
  with_tool(() => {
    blamed = run(history, "--at-fault car-park").stdout
    expect blamed.contains("now at fault") and blamed.contains("pays 500.00")
    expect blamed.ends_with("The insurer charges 500.00 more.\n")

    both = run(history, "--at-fault car-park --cleared roundabout").stdout
    expect both.ends_with("The insurer refunds 610.00.\n")
    expect run(history).stdout.ends_with("The insurer's total doesn't change.\n")
  })
}

test "--json prints the whole settlement" {
  with_tool(() => {
    printed = run_command("street.json --cleared roundabout --json").stdout
    settled = json.decode<resettle.Settlement>(printed)
    expect settled.before.surcharges[0].rises == [0, 0, 360, 250]
    expect settled.years[1].shares == [229.17, 229.17, 91.66]
    expect settled.accounts.map(account => account.adjustment) == [-610, -500, 0]
    expect settled.insurer_adjustment == -1110
  })
}

// Replaces a part of the demo, and expects the command to refuse it and print no report.
fn refusal(part: Str, replacement: Str, times: Int = 1) -> Text {
  outcome = run(street().replacing(part, replacement, times))
  expect outcome.exit_code == 1 and outcome.stdout == ""
  outcome.stderr
}

test "a mistake in the history is named" {
  with_tool(() => {
    expect refusal(`"protection"`, `"protecton"`).contains("protecton")
    expect refusal("601.66", "601.665").contains("payments[4].amount")
    expect refusal("2024-10-14", "2024-02-30").contains("accidents[0].date")
    expect refusal(`"discount": 60`, `"discount": 101`).contains("policy.ladder[5].discount")
    expect refusal(`"left": "2025`, `"left": "2023`).contains("left must be after joined")
    expect refusal(`"driver": "Bo"`, `"driver": "Di"`) == "resettle: no member is named \"Di\"\n"
    expect refusal("601.66", "600")
      == "resettle: the payments come to 3278.34, but the premiums so far come to 3280.00"
        + " (600.00 + 550.00 + 880.00 + 1250.00)\n"
  })
}

test "each reason for not settling is put in words" {
  with_tool(() => {
    expect refusal(`"name": "Cy"`, `"name": "Bo"`) == "resettle: two members are named \"Bo\"\n"
    expect refusal("car-park", "roundabout")
      == "resettle: two accidents have the id \"roundabout\"\n"
    expect refusal("2025-03-08", "2027-01-01")
      == "resettle: accident \"car-park\" isn't in any of the policy's years\n"
    expect refusal("601.66", "-92233720368547758.07")
      == "resettle: the premiums, fees, payments and deposits are too large to add up\n"
    expect refusal(`"joined": "2023-01-01"`, `"joined": "2023-02-01"`, times: 2)
      == "resettle: the car was insured on 2023-01-01, but had no members\n"
  })
}

fn refused_with(message: Str) -> CommandResult {
  CommandResult { exit_code: 1, stderr: "resettle: {message}\n" }
}

test "a driver who had left is refused, whatever the options" {
  history = street().replacing(`"driver": "Bo"`, `"driver": "Ann"`)
  options = each("", "--cleared car-park", "--json")
  with_tool(() => {
    expect run(history, options)
      == refused_with(`"Ann" wasn't a member on 2025-03-08, the day of accident "car-park"`)
  })
}

// The report's last column, for each member.
fn to_settle(history: HistoryFile) -> List<Text> {
  outcome = run(history)
  expect outcome.exit_code == 0
  rows = outcome.stdout.lines().last_items(5).first_items(3)
  rows.map(row => row.words().list()[4..].join(" "))
}

test "a driver is a member on the day of joining, and not before" {
  by_cy = street().replacing(`"driver": "Ann"`, `"driver": "Cy"`)
  with_tool(() => {
    expect run(by_cy.replacing("2024-10-14", "2024-07-01"))
      == refused_with(`"Cy" wasn't a member on 2024-07-01, the day of accident "roundabout"`)
    expect to_settle(by_cy.replacing("2024-10-14", "2024-07-02"))
      == ["gets 610.00", "nothing", "pays 610.00"]
  })
}

fn renewing_on(date: Str) -> HistoryFile {
  street().with_next_renewal(date).with_leaver("Cy", "2027-01-01")
}

test "a policy year can last 550 days, and no longer" {
  date = each("2027-07-06", "2028-01-01", "9999-12-31")
  options = each("", "--json", "--outlook")
  with_tool(() => {
    expect to_settle(renewing_on("2027-07-05")) == ["nothing", "pays 84.10", "gets 84.10"]
    expect run(renewing_on(date), options)
      == refused_with("the policy year from 2026-01-01 to {date} is longer than 550 days")
  })
}

// The payments no longer add up either, but that isn't the mistake to mend.
test "of several renewals that were forgotten, the first is named" {
  history =
    renewing_on("2028-01-01").replacing(`{ "starts": "2024-01-01", "base_premium": 1100 },`, "")
  with_tool(() => {
    expect run(history)
      == refused_with("the policy year from 2023-01-01 to 2025-01-01 is longer than 550 days")
  })
}

fn with_scrape(date: Str) -> HistoryFile {
  scrape = `{ "id": "scrape", "date": "` + date + `", "driver": "Ann", "fault": "cleared" }`
  street().adding("accidents", scrape)
}

test "a driver is no member on the day of leaving, even for a cleared accident" {
  with_tool(() => {
    expect run(with_scrape("2025-01-01"))
      == refused_with(`"Ann" wasn't a member on 2025-01-01, the day of accident "scrape"`)
    expect to_settle(with_scrape("2024-12-31")) == ["nothing", "nothing", "nothing"]
  })
}

test "a deposit changes neither the report nor the JSON" {
  history = street().with_deposits([("Ann", `125, "note": "until 2027"`)])
  options = each("--cleared roundabout", "--cleared roundabout --json")
  with_tool(() => {
    expect run(history, options) == CommandResult { stdout: run(street(), options).stdout }
  })
}

test "deposits below zero, or for a stranger, are refused" {
  overdrawn = street().with_deposits([("Ann", "125"), ("Ann", "-150"), ("Bo", "500")])
  options = each("", "--json", "--outlook")
  with_tool(() => {
    expect run(street().with_deposits([("Ann", "-25"), ("Ann", "125")]), options).exit_code == 0
    expect run(overdrawn, options) == refused_with(`the deposits of "Ann" come to -25.00`)
    expect run(street().with_deposits([("Di", "125")]), options)
      == refused_with(`no member is named "Di"`)
  })
}

test "deposits that are too large to add up are named" {
  history = street().with_deposits([("Ann", "90000000000000000"), ("Ann", "-90000000000000000")])
  with_tool(() => {
    expect run(history)
      == refused_with("the premiums, fees, payments and deposits are too large to add up")
  })
}

test "--outlook prints the report, a blank line and the estimate" {
  estimated = """
    An estimate of what's still to come, with no more claims:

    Year   Rung was  Rung now  Ordinary  Premium was  Premium now
    2027          1         5    500.00      1000.00       500.00
    2028          2         5    500.00       875.00       500.00
    2029          3         5    500.00       750.00       500.00
    2030          4         5    500.00       625.00       500.00
    Total                       2000.00      3250.00      2000.00

    Accident    Driver  To come was  To come now
    roundabout  Ann          125.00         0.00
    car-park    Bo          1125.00         0.00

    car-park will cost Bo 1125.00 less, since the decision on an earlier accident changed.

    Member  To come  Deposit  To close
    Ann        0.00   125.00  gets 735.00
    Bo         0.00     0.00  gets 500.00
    Cy         0.00     0.00  nothing

    """
  with_tool(() => {
    expect run(street().with_deposits([("Ann", "125")]), "--cleared roundabout --outlook")
      == CommandResult { stdout: street_cleared + "\n" + estimated }
  })
}

fn estimate_for(history: HistoryFile, options: Str = "") -> WithOutlook {
  json.decode<WithOutlook>(run(history, "--outlook --json {options}").stdout)
}

test "a deposit that covers what's to come leaves nothing to close" {
  history = street().with_deposits([("Ann", "125")])
  with_tool(() => {
    report = run(history, "--outlook").stdout
    expect not report.contains("will cost")
    expect report.lines().last_items(3) == [
      "Ann      125.00   125.00  nothing",
      "Bo      1125.00     0.00  pays 1125.00",
      "Cy         0.00     0.00  nothing",
    ]

    outlook = estimate_for(history).outlook
    expect outlook.years.map(year => year.year) == [2027, 2028, 2029, 2030]
    expect outlook.after.surcharges.map(surcharge => surcharge.rises)
      == [[125, 0, 0, 0], [375, 375, 250, 125]]
  })
}

fn compact_json(history: HistoryFile, options: Str) -> Text {
  run(history, "--json {options}").stdout.words().list().join("")
}

test "--outlook adds one field to the JSON" {
  history = street().with_deposits([("Ann", "-25"), ("Ann", "125")])
  with_tool(() => {
    (settled, added) = compact_json(history, "--outlook").cut_text(`,"outlook":`)
    expect settled + "}" == compact_json(history, "")

    outlook = added else panic("there's no outlook")
    expect outlook.starts_with(`{"before":{"quotes":[{"rung":1,"premium":1000.00},`)
    expect outlook.contains(`"total":3250.00},"after":{"quotes":`)
    expect outlook.contains(
      `"years":[{"year":2027,"base_premium":1250.00,"ordinary_premium":500.00},`
    )
    expect outlook.contains(
      `"accounts":[{"member":"Ann","to_come":125.00,"deposit":100.00,"to_close":25.00},`
    )
    expect outlook.ends_with(`{"member":"Cy","to_come":0.00,"deposit":0.00,"to_close":0.00}]}}`)
  })
}

test "a year later, the deposit has paid the leaver's last rise" {
  payments = [("Ann", "125"), ("Bo", "625"), ("Cy", "250")]
  history =
    street().with_2027().with_deposits([("Ann", "125"), ("Ann", "-125")]).with_payments(payments)
  with_tool(() => {
    expect to_settle(history) == ["nothing", "nothing", "nothing"]
    expect estimate_for(history).outlook.years.map(year => year.year) == [2028, 2029, 2030]
    expect run(history, "--outlook").stdout.lines().last_items(3) == [
      "Ann        0.00     0.00  nothing",
      "Bo       750.00     0.00  pays 750.00",
      "Cy         0.00     0.00  nothing",
    ]
  })
}

const lower_top = "[0, 20, 30, 40, 45, 50]"

test "new discounts price their own renewal, and no earlier one" {
  history = discounted_in_2027(lower_top)
  with_tool(() => {
    expect to_settle(history) == ["pays 62.50", "gets 375.00", "pays 312.50"]

    rows = run(history).stdout.lines()
    expect rows[..5] == run_command("street.json").stdout.lines()[..5]
    expect rows[5] == "2027-01-01         1         1    625.00      1000.00      1000.00"

    expect run(history, "--cleared roundabout").stdout.ends_with("""
      Ann       529.17       0.00  1139.17  gets 610.00
      Bo       1351.67       0.00  2539.17  gets 1187.50
      Cy        914.16       0.00   601.66  pays 312.50

      The insurer refunds 1485.00.

      """)
  })
}

test "new discounts hold on into the estimate, and add no field to the JSON" {
  history = discounted_in_2027(lower_top)
  with_tool(() => {
    outlook = estimate_for(history).outlook
    expect outlook.years.map(year => year.year) == [2028, 2029, 2030]
    expect outlook.after.quotes.map(quote => quote.premium) == [875, 750, 687.50]
    expect outlook.years.map(year => year.ordinary_premium) == [625, 625, 625]
    expect outlook.accounts.map(account => account.to_come) == [0, 437.50, 0]
    expect not compact_json(history, "--outlook").contains("discount")
  })
}

test "discounts that don't fit the ladder, or could reward an accident, are refused" {
  (discounts, reason) = each(
    ("[0, 20, 30, 40, 45]", "one for each rung"),
    ("[0, 20, 30, 40, 45, 50, 50]", "one for each rung"),
    ("[]", "one for each rung"),
    ("[0, 20, 30, 40, 50, 45]", "a higher rung can't have a lower discount"),
    ("[0, 20, 30, 40, 45, 101]", "must be from 0 to 100"),
    ("[-1, 20, 30, 40, 45, 50]", "must be from 0 to 100"),
  )
  options = each("", "--outlook")
  with_tool(() => {
    outcome = run(discounted_in_2027(discounts), options)
    expect outcome.exit_code == 1 and outcome.stdout == "" and outcome.stderr.contains(reason)
  })
}

test "--growth and --next-base set the coming base premiums" {
  with_tool(() => {
    grown = estimate_for(street(), "--growth 2.5").outlook
    expect grown.years.map(year => year.base_premium) == [1281.25, 1313.28, 1346.11, 1379.76]
    expect grown.accounts.map(account => account.to_come) == [128.13, 1185.57, 0]

    quoted = estimate_for(street(), "--next-base 1300.10 --growth 5").outlook
    expect quoted.years.map(year => year.base_premium) == [1300.10, 1365.11, 1433.37, 1505.04]
    expect quoted.accounts.map(account => account.to_come) == [130.01, 1236.74, 0]

    expect estimate_for(street(), "--growth 100").outlook.years[3].base_premium == 20_000
    expect estimate_for(street(), "--growth 0 --next-base 0").outlook.after.total == 0
  })
}

test "a car that nobody has is settled, but its coming renewals aren't estimated" {
  history = each(given_up(), given_up().with_di_joining("2027-01-02"))

  // The car is still behind under the earlier decisions, so its renewals would be included.
  options = each("", "--json", "--minimum 1", "--cleared roundabout --cleared car-park")
  with_tool(() => {
    expect run(given_up(), options) == CommandResult { stdout: run(street(), options).stdout }
    expect run(history, "--outlook {options}")
      == refused_with("nobody is a member on 2027-01-01, so there's nothing to estimate")
  })
}

test "a newcomer on the day of the next renewal is enough for an estimate" {
  with_tool(() => {
    outlook = estimate_for(given_up().with_di_joining("2027-01-01")).outlook
    expect outlook.accounts.map(account => "{account.member} {account.to_close}")
      == ["Di 0.00", "Ann 125.00", "Bo 1125.00", "Cy 0.00"]
  })
}

test "with no renewal to include, a car that nobody has can still be closed" {
  history = given_up()
    .with_deposits([("Ann", "125")])
    .replacing(`"at_fault"`, `"cleared"`, times: 2)
    .replacing(`"amount": 610`, `"amount": 0`)
    .replacing(`"amount": 500`, `"amount": 0`)
  with_tool(() => {
    report = run(history, "--outlook").stdout
    expect report.contains("No rise is still to come.") and report.contains("gets 125.00")
  })
}

test "coming renewals that are too large to add up are refused" {
  with_tool(() => {
    expect run_command("street.json --outlook --next-base 30000000000000000")
      == refused_with("the premiums, fees, payments and deposits are too large to add up")
  })
}

test "a bad assumption, or one without --outlook, exits with 2" {
  (options, named) = each(
    ("--growth 5", "--growth"),
    ("--growth 0", "--growth"),
    ("--next-base 1300", "--next-base"),
    ("--outlook --growth -1", "--growth"),
    ("--outlook --growth 100.01", "--growth"),
    ("--outlook --growth 2.555", "--growth"),
    ("--outlook --next-base -1", "--next-base"),
    ("--outlook --next-base 1300.005", "--next-base"),
  )
  with_tool(() => {
    outcome = run_command("street.json {options}")
    expect outcome.exit_code == 2 and outcome.stdout == ""
    expect outcome.stderr.lines()[0].contains(named)
  })
}

test "--minimum leaves smaller sums for next time" {
  ending = """
    Member  Ordinary  Surcharge     Paid  To settle
    Ann       529.17     610.00  1139.00  nothing
    Bo       1039.17     500.00  1539.00  nothing
    Cy        601.66       0.00   602.00  nothing

    Ann still owes 0.17, which is left for next time.
    Bo still owes 0.17, which is left for next time.
    Cy is still owed 0.34, which is left for next time.

    The insurer's total doesn't change.

    """
  option = each("--minimum 1", "--minimum 0.35", "--minimum 0.350")
  with_tool(() => {
    (beginning, _) = run(round_payments()).stdout.cut_text("Member")
    expect run(round_payments(), option) == CommandResult { stdout: beginning + ending }

    (settled, carried) = compact_json(round_payments(), option).cut_text(`,"carried":`)
    expect settled + "}"
      == compact_json(round_payments(), "")
        .replace(`"adjustment":0.17`, `"adjustment":0.00`)
        .replace(`"adjustment":-0.34`, `"adjustment":0.00`)
    expect (carried else "")
      == `[{"member":"Ann","amount":0.17},{"member":"Bo","amount":0.17},`
        + `{"member":"Cy","amount":-0.34}]}`
  })
}

fn expect_nothing_left(history: HistoryFile, option: Str) {
  expect run(history, option) == CommandResult { stdout: run(history).stdout }
  expect compact_json(history, option)
    == compact_json(history, "").trim_suffix("}") + `,"carried":[]}`
}

test "with no sum below the minimum, nothing is left" {
  option = each("--minimum 0.17", "--minimum 0")
  with_tool(() => {
    expect to_settle(round_payments()) == ["pays 0.17", "pays 0.17", "gets 0.34"]
    expect_nothing_left(round_payments(), option)
  })
}

// Cy would have to carry 0.34, which isn't smaller than the minimum.
test "if the small sums come to the minimum or more, nothing is left" {
  option = each("--minimum 0.18", "--minimum 0.20", "--minimum 0.34")
  with_tool(() => expect_nothing_left(round_payments(), option))
}

test "a refund is paid out while small sums are left" {
  history = street().replacing("529.17", "529").replacing("601.66", "601.83")
  with_tool(() => {
    expect run(history, "--cleared car-park --minimum 1").stdout.ends_with("""
      Ann       529.17     610.00  1139.00  nothing
      Bo       1039.17       0.00  1539.17  gets 500.00
      Cy        601.66       0.00   601.83  nothing

      Ann still owes 0.17, which is left for next time.
      Cy is still owed 0.17, which is left for next time.

      The insurer refunds 500.00.

      """)
  })
}

test "the member with the largest adjustment carries the difference" {
  with_tool(() => {
    report = run(round_payments(), "--cleared car-park --minimum 1").stdout
    expect report.ends_with("""
      Member  Ordinary  Surcharge     Paid  To settle
      Ann       529.17     610.00  1139.00  nothing
      Bo       1039.17       0.00  1539.00  gets 500.00
      Cy        601.66       0.00   602.00  nothing

      Ann still owes 0.17, which is left for next time.
      Bo still owes 0.17, which is left for next time.
      Cy is still owed 0.34, which is left for next time.

      The insurer refunds 500.00.

      """)
  })
}

test "a former member can carry the difference, and the other large sums stay as they were" {
  options = "--cleared roundabout --minimum 1"
  with_tool(() => {
    printed = compact_json(round_payments(), options)
    expect json.decode<Settlement>(printed).accounts.map(account => account.adjustment)
      == [-610.17, -499.83, 0]
    expect printed.ends_with(
      `"carried":[{"member":"Ann","amount":0.34},{"member":"Cy","amount":-0.34}]}`
    )
  })
}

test "if even the largest adjustment is below the minimum, nothing is left" {
  with_tool(() => {
    printed = compact_json(round_payments(), "--cleared roundabout --minimum 1000")
    expect json.decode<Settlement>(printed).accounts.map(account => account.adjustment)
      == [-609.83, -499.83, -0.34]
    expect printed.ends_with(`"carried":[]}`)
  })
}

test "--minimum changes nothing in the estimate" {
  history = round_payments()
  with_tool(() => {
    report = run(history, "--minimum 1").stdout
    estimated = run(history, "--outlook").stdout.trim_prefix(run(history).stdout + "\n")
    expect run(history, "--minimum 1 --outlook")
      == CommandResult { stdout: report + "\n" + estimated }
    expect estimated.lines().last_items(3) == [
      "Ann      125.00     0.00  pays 125.17",
      "Bo      1125.00     0.00  pays 1125.17",
      "Cy         0.00     0.00  gets 0.34",
    ]

    (settled, _) = compact_json(history, "--minimum 1 --outlook").cut_text(`,"outlook":`)
    expect settled + "}" == compact_json(history, "--minimum 1")
    expect estimate_for(history, "--minimum 1").outlook == estimate_for(history).outlook
  })
}

test "a year later, what was left turns up again" {
  payments = [("Ann", "120"), ("Bo", "620"), ("Cy", "260")]
  history = round_payments().with_2027().with_payments(payments)
  with_tool(() => {
    expect to_settle(history) == ["pays 5.17", "pays 5.17", "gets 10.34"]
    expect_nothing_left(history, "--minimum 1")
  })
}

test "a bad minimum exits with 2" {
  value = each("-1", "0.005", "abc", "92233720368547758.08")
  with_tool(() => {
    outcome = run_command("street.json --minimum {value}")
    expect outcome.exit_code == 2 and outcome.stdout == ""
    expect outcome.stderr.lines()[0].contains("--minimum")
  })
}

fn usage_error(message: Str) -> CommandResult {
  CommandResult { exit_code: 2, stderr: "resettle: {message} (see --help)\n" }
}

const amounts = "from 0 to 92233720368547758.07, in whole cents"

test "an amount that's too large is told the largest that's allowed" {
  option = each("--minimum", "--next-base")
  with_tool(() => {
    expect run_command("street.json --minimum 92233720368547758.07").exit_code == 0
    expect run_command("street.json --outlook {option} 92233720368547758.08")
      == usage_error("{option} has to be {amounts}")
  })
}

test "a number that's refused is given the true reason, for every option that takes one" {
  (option, range) =
    each(("--minimum", amounts), ("--next-base", amounts), ("--growth", "from 0 to 100"))
  given = "street.json --outlook {option}" + each(" ", "=")
  with_tool(() => {
    for value in [
      "92233720368547759",
      "-92233720368547758.09",
      "1e17",
      "1.234e999",
      "9".repeat(400),
    ] {
      expect run_command("{given}{value} --json") == usage_error("{option} has to be {range}")
    }

    for value in ["0.005", "1e-3", "90000000000000000.001", "abc"] {
      expect run_command("{given}{value} --json")
        == usage_error("{option} has to be a number with at most 2 decimal places")
    }
  })
}

test "whatever kind of money is too large to add up, the refusal names that kind" {
  huge = "92233720368547758.07"
  (history, kind) = each<(HistoryFile, Text)>(
    (street().replacing(`"base_premium": 1000`, `"base_premium": ` + huge), "premiums"),
    (street().replacing(`"fees": 40`, `"fees": ` + huge), "fees"),
    (street().replacing("601.66", huge), "payments"),
    (street().with_deposits([("Ann", huge)]), "deposits"),
  )
  with_tool(() => {
    message = run(history).stderr
    expect message.contains(kind) and message.ends_with("are too large to add up\n")
  })
}

test "a mistake on the command line is named" {
  with_tool(() => {
    expect run_command("street.json --cleared dent")
      == CommandResult { exit_code: 1, stderr: "resettle: no accident has the id \"dent\"\n" }
    expect run_command("x")
      == CommandResult { exit_code: 2, stderr: "resettle: \"x\": no such file or folder\n" }
    expect run_command("street.json --cleared car-park --at-fault car-park").exit_code == 2
  })
}

test "--help prints the usage" {
  usage = """
    usage: resettle [options] [HISTORY]
    Recalculates a shared car's premiums when fault for an accident changes, and says what each
    neighbor pays or gets back.
      HISTORY             the policy, members, accidents and payments, as JSON
      --cleared ID        the insurer now clears the driver of this accident (can be repeated)
      --at-fault ID       the insurer now finds the driver of this accident at fault (can be repeated)
      --minimum AMOUNT    leave smaller sums for next time
      --outlook           also estimate the rises still to come
      --growth PERCENT    the estimate raises the base premium by this much each year
      --next-base AMOUNT  the estimate starts from this base premium
      --json              print every detail, as JSON
      -h, --help

    """
  option = each("--help", "-h")
  with_tool(() => {
    expect run_command(option) == CommandResult { stdout: usage }
  })
}

test "a reader that goes away ends the tool with 141" {
  with_tool(() => {
    process = start_command("street.json")
    process.close_output()
    expect process.wait_for_exit(1m) == 141
  })
}

test "a damaged history is refused, or else still balances" (position: u16, new_byte: u8) {
  var input = copy street_json.bytes
  input[Int(position) % input.size] = new_byte
  history = json.decode_strict<History>(input) catch _ { return }
  settled = settle(history, Map()) catch _ { return }
  expect settled.accounts.sum(account => account.adjustment) == 0
  expect render(settled).ends_with("The insurer's total doesn't change.\n")
}
