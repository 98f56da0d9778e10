// A renewal that brings new discounts.
import server/scenarios { run_command }
import ./demo { discounted_in_2027, street }
import ./main { compact_json, outlook_of, run, to_close, to_settle, with_tool }

with scenarios

const lower_top = "[0, 20, 30, 40, 45, 50]"

test "new discounts price their own renewal, and no earlier one" {
  history = discounted_in_2027(lower_top)
  with_tool(() => {
    expect to_settle(history) == ["pays 62.50", "gets 375.00", "pays 312.50"]

    rows = run(history).stdout.lines()
    expect rows[..5] == run_command("street.json").stdout.lines()[..5]
    expect rows[5] == "2027-01-01         1         1    625.00      1000.00      1000.00"

    expect run(history, "--cleared roundabout").stdout.ends_with("""
      Ann       529.17       0.00  1139.17  gets 610.00
      Bo       1351.67       0.00  2539.17  gets 1187.50
      Cy        914.16       0.00   601.66  pays 312.50

      The insurer refunds 1485.00.

      """)
  })
}

test "new discounts hold on into the estimate, and add no field to the JSON" {
  history = discounted_in_2027(lower_top)
  with_tool(() => {
    outlook = outlook_of(history)
    expect outlook.years.map(year => year.year) == [2028, 2029, 2030]
    expect outlook.after.quotes.map(quote => quote.premium) == [875, 750, 687.50]
    expect outlook.years.map(year => year.ordinary_premium) == [625, 625, 625]
    expect outlook.accounts.map(account => account.to_come) == [0, 437.50, 0]
    expect not compact_json(history, "--outlook").contains("discount")
  })
}

test "the first renewal's discounts price every year of a reversal" {
  history = street().with_discounts(2023, "[0, 20, 30, 40, 50, 50]")
  with_tool(() => {
    report = run(history, "--cleared roundabout").stdout
    expect report.lines()[3..5] == [
      "2025-01-01         2         5    640.00       880.00       640.00",
      "2026-01-01         0         5    625.00      1250.00       625.00",
    ]

    expect report.ends_with("The insurer refunds 865.00.\n")
    expect to_settle(history, "--cleared roundabout")
      == ["gets 610.00", "gets 377.50", "pays 122.50"]
  })
}

test "with no discount on any rung, the coming renewals are listed but nothing is to come" {
  history = street().with_discounts(2026, "[0, 0, 0, 0, 0, 0]")
  with_tool(() => {
    outlook = outlook_of(history)
    expect outlook.years.map(year => year.year) == [2027, 2028, 2029, 2030]
    expect outlook.after.quotes.map(quote => quote.premium) == [1250, 1250, 1250, 1250]
    expect outlook.accounts.map(account => account.to_come) == [0, 0, 0]
    expect to_close(history) == ["gets 250.00", "gets 125.00", "pays 375.00"]
  })
}

test "new discounts apply to the assumed base premiums" {
  history = discounted_in_2027(lower_top)
  options = "--next-base 1300 --growth 5"
  with_tool(() => {
    outlook = outlook_of(history, options)
    expect outlook.years.map(year => year.year) == [2028, 2029, 2030]
    expect outlook.after.quotes.map(quote => quote.premium) == [910, 819, 788.29]
    expect outlook.years.map(year => year.ordinary_premium) == [650, 682.50, 716.63]
    expect outlook.accounts[1].to_come == 468.16 and to_close(history, options)[1] == "pays 93.16"
  })
}
