// The estimate that `--outlook` adds: how it's printed, what it assumes, and when it's refused.
import server/scenarios { CommandResult, run_command }
import ./demo { given_up, street, street_cleared }
import ./main { compact_json, outlook_of, refused_with, run, to_settle, with_tool }

with scenarios

test "--outlook prints the report, a blank line and the estimate" {
  estimated = """
    An estimate of what's still to come, with no more claims:

    Year   Rung was  Rung now  Ordinary  Premium was  Premium now
    2027          1         5    500.00      1000.00       500.00
    2028          2         5    500.00       875.00       500.00
    2029          3         5    500.00       750.00       500.00
    2030          4         5    500.00       625.00       500.00
    Total                       2000.00      3250.00      2000.00

    Accident    Driver  To come was  To come now
    roundabout  Ann          125.00         0.00
    car-park    Bo          1125.00         0.00

    car-park will cost Bo 1125.00 less, since the decision on an earlier accident changed.

    Member  To come  Deposit  To close
    Ann        0.00   125.00  gets 735.00
    Bo         0.00     0.00  gets 500.00
    Cy         0.00     0.00  nothing

    """
  with_tool(() => {
    expect run(street().with_deposits([("Ann", "125")]), "--cleared roundabout --outlook")
      == CommandResult { stdout: street_cleared + "\n" + estimated }
  })
}

test "--outlook adds one field to the JSON" {
  history = street().with_deposits([("Ann", "-25"), ("Ann", "125")])
  with_tool(() => {
    (settled, added) = compact_json(history, "--outlook").cut_text(`,"outlook":`)
    expect settled + "}" == compact_json(history, "")

    outlook = added else panic("there's no outlook")
    expect outlook.starts_with(`{"before":{"quotes":[{"rung":1,"premium":1000.00},`)
    expect outlook.contains(`"total":3250.00},"after":{"quotes":`)
    expect outlook.contains(
      `"years":[{"year":2027,"base_premium":1250.00,"ordinary_premium":500.00},`
    )
    expect outlook.contains(
      `"accounts":[{"member":"Ann","to_come":125.00,"deposit":100.00,"to_close":25.00},`
    )
    expect outlook.ends_with(`{"member":"Cy","to_come":0.00,"deposit":0.00,"to_close":0.00}]}}`)
  })
}

test "--growth and --next-base set the coming base premiums" {
  with_tool(() => {
    grown = outlook_of(street(), "--growth 2.5")
    expect grown.years.map(year => year.base_premium) == [1281.25, 1313.28, 1346.11, 1379.76]
    expect grown.accounts.map(account => account.to_come) == [128.13, 1185.57, 0]

    quoted = outlook_of(street(), "--next-base 1300.10 --growth 5")
    expect quoted.years.map(year => year.base_premium) == [1300.10, 1365.11, 1433.37, 1505.04]
    expect quoted.accounts.map(account => account.to_come) == [130.01, 1236.74, 0]

    expect outlook_of(street(), "--growth 100").years[3].base_premium == 20_000
    expect outlook_of(street(), "--growth 0 --next-base 0").after.total == 0
  })
}

test "a deposit changes neither the report nor the JSON" {
  history = street().with_deposits([("Ann", `125, "note": "until 2027"`)])
  options = each("--cleared roundabout", "--cleared roundabout --json")
  with_tool(() => {
    expect run(history, options) == CommandResult { stdout: run(street(), options).stdout }
  })
}

test "a deposit that covers what's to come leaves nothing to close" {
  history = street().with_deposits([("Ann", "125")])
  with_tool(() => {
    report = run(history, "--outlook").stdout
    expect not report.contains("will cost")
    expect report.lines().last_items(3) == [
      "Ann      125.00   125.00  nothing",
      "Bo      1125.00     0.00  pays 1125.00",
      "Cy         0.00     0.00  nothing",
    ]

    outlook = outlook_of(history)
    expect outlook.years.map(year => year.year) == [2027, 2028, 2029, 2030]
    expect outlook.after.surcharges.map(surcharge => surcharge.rises)
      == [[125, 0, 0, 0], [375, 375, 250, 125]]
  })
}

test "a year later, the deposit has paid the leaver's last rise" {
  payments = [("Ann", "125"), ("Bo", "625"), ("Cy", "250")]
  history =
    street().with_2027().with_deposits([("Ann", "125"), ("Ann", "-125")]).with_payments(payments)
  with_tool(() => {
    expect to_settle(history) == ["nothing", "nothing", "nothing"]
    expect outlook_of(history).years.map(year => year.year) == [2028, 2029, 2030]
    expect run(history, "--outlook").stdout.lines().last_items(3) == [
      "Ann        0.00     0.00  nothing",
      "Bo       750.00     0.00  pays 750.00",
      "Cy         0.00     0.00  nothing",
    ]
  })
}

test "a car that nobody has is settled, but its coming renewals aren't estimated" {
  history = each(given_up(), given_up().with_di_joining("2027-01-02"))

  // The car is still behind under the earlier decisions, so its renewals would be included.
  options = each("", "--json", "--minimum 1", "--cleared roundabout --cleared car-park")
  with_tool(() => {
    expect run(given_up(), options) == CommandResult { stdout: run(street(), options).stdout }
    expect run(history, "--outlook {options}")
      == refused_with("nobody is a member on 2027-01-01, so there's nothing to estimate")
  })
}

test "a newcomer on the day of the next renewal is enough for an estimate" {
  with_tool(() => {
    outlook = outlook_of(given_up().with_di_joining("2027-01-01"))
    expect outlook.accounts.map(account => "{account.member} {account.to_close}")
      == ["Di 0.00", "Ann 125.00", "Bo 1125.00", "Cy 0.00"]
  })
}

test "with no renewal to include, a car that nobody has can still be closed" {
  history = given_up()
    .with_deposits([("Ann", "125")])
    .replacing(`"at_fault"`, `"cleared"`, times: 2)
    .replacing(`"amount": 610`, `"amount": 0`)
    .replacing(`"amount": 500`, `"amount": 0`)
  with_tool(() => {
    report = run(history, "--outlook").stdout
    expect report.contains("No rise is still to come.") and report.contains("gets 125.00")
  })
}

test "coming renewals that are too large to add up are refused" {
  with_tool(() => {
    expect run_command("street.json --outlook --next-base 30000000000000000")
      == refused_with("the premiums, fees, payments and deposits are too large to add up")
  })
}
