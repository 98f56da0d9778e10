// The histories that the command refuses, what it says of each, and the nearest that it accepts.
import server/scenarios
import ./demo { HistoryFile, discounted_in_2027, street }
import ./main { refused_with, run, to_settle, with_tool }

with scenarios

// Replaces a part of the demo, and expects the command to refuse it and print no report.
fn refusal(part: Str, replacement: Str, times: Int = 1) -> Text {
  outcome = run(street().replacing(part, replacement, times))
  expect outcome.exit_code == 1 and outcome.stdout == ""
  outcome.stderr
}

test "a mistake in the history is named" {
  with_tool(() => {
    expect refusal(`"protection"`, `"protecton"`).contains("protecton")
    expect refusal("601.66", "601.665").contains("payments[4].amount")
    expect refusal("2024-10-14", "2024-02-30").contains("accidents[0].date")
    expect refusal(`"discount": 60`, `"discount": 101`).contains("policy.ladder[5].discount")
    expect refusal(`"left": "2025`, `"left": "2023`).contains("left must be after joined")
    expect refusal(`"driver": "Bo"`, `"driver": "Di"`) == "resettle: no member is named \"Di\"\n"
    expect refusal("601.66", "600")
      == "resettle: the payments come to 3278.34, but the premiums so far come to 3280.00"
        + " (600.00 + 550.00 + 880.00 + 1250.00)\n"
  })
}

test "each reason for not settling is put in words" {
  with_tool(() => {
    expect refusal(`"name": "Cy"`, `"name": "Bo"`) == "resettle: two members are named \"Bo\"\n"
    expect refusal("car-park", "roundabout")
      == "resettle: two accidents have the id \"roundabout\"\n"
    expect refusal("2025-03-08", "2027-01-01")
      == "resettle: accident \"car-park\" isn't in any of the policy's years\n"
    expect refusal("601.66", "-92233720368547758.07")
      == "resettle: the premiums, fees, payments and deposits are too large to add up\n"
    expect refusal(`"joined": "2023-01-01"`, `"joined": "2023-02-01"`, times: 2)
      == "resettle: the car was insured on 2023-01-01, but had no members\n"
  })
}

test "of several mistakes, one is named" {
  unpaid = street().replacing(",\n    " + `{ "member": "Cy", "amount": 601.66 }`, "")
  with_tool(() => {
    expect run(unpaid, "--cleared dent") == refused_with(`no accident has the id "dent"`)
    expect run(unpaid.with_payments([("Di", "0")]), "--cleared dent")
      == refused_with(`no member is named "Di"`)
  })
}

test "discounts that don't fit the ladder, or could reward an accident, are refused" {
  (discounts, reason) = each(
    ("[0, 20, 30, 40, 45]", "one for each rung"),
    ("[0, 20, 30, 40, 45, 50, 50]", "one for each rung"),
    ("[]", "one for each rung"),
    ("[0, 20, 30, 40, 50, 45]", "a higher rung can't have a lower discount"),
    ("[0, 20, 30, 40, 45, 101]", "must be from 0 to 100"),
    ("[-1, 20, 30, 40, 45, 50]", "must be from 0 to 100"),
  )
  options = each("", "--outlook")
  with_tool(() => {
    outcome = run(discounted_in_2027(discounts), options)
    expect outcome.exit_code == 1 and outcome.stdout == "" and outcome.stderr.contains(reason)
  })
}

fn renewing_on(date: Str) -> HistoryFile {
  street().with_next_renewal(date).with_leaver("Cy", "2027-01-01")
}

test "a policy year can last 550 days, and no longer" {
  date = each("2027-07-06", "2028-01-01", "9999-12-31")
  options = each("", "--json", "--outlook")
  with_tool(() => {
    expect to_settle(renewing_on("2027-07-05")) == ["nothing", "pays 84.10", "gets 84.10"]
    expect run(renewing_on(date), options)
      == refused_with("the policy year from 2026-01-01 to {date} is longer than 550 days")
  })
}

// The payments no longer add up either, but that isn't the mistake to mend.
test "of several renewals that were forgotten, the first is named" {
  history =
    renewing_on("2028-01-01").replacing(`{ "starts": "2024-01-01", "base_premium": 1100 },`, "")
  with_tool(() => {
    expect run(history)
      == refused_with("the policy year from 2023-01-01 to 2025-01-01 is longer than 550 days")
  })
}

test "a driver who had left is refused, whatever the options" {
  history = street().replacing(`"driver": "Bo"`, `"driver": "Ann"`)
  options = each("", "--cleared car-park", "--json")
  with_tool(() => {
    expect run(history, options)
      == refused_with(`"Ann" wasn't a member on 2025-03-08, the day of accident "car-park"`)
  })
}

test "a driver is a member on the day of joining, and not before" {
  by_cy = street().replacing(`"driver": "Ann"`, `"driver": "Cy"`)
  with_tool(() => {
    expect run(by_cy.replacing("2024-10-14", "2024-07-01"))
      == refused_with(`"Cy" wasn't a member on 2024-07-01, the day of accident "roundabout"`)
    expect to_settle(by_cy.replacing("2024-10-14", "2024-07-02"))
      == ["gets 610.00", "nothing", "pays 610.00"]
  })
}

fn with_scrape(date: Str) -> HistoryFile {
  scrape = `{ "id": "scrape", "date": "` + date + `", "driver": "Ann", "fault": "cleared" }`
  street().adding("accidents", scrape)
}

test "a driver is no member on the day of leaving, even for a cleared accident" {
  with_tool(() => {
    expect run(with_scrape("2025-01-01"))
      == refused_with(`"Ann" wasn't a member on 2025-01-01, the day of accident "scrape"`)
    expect to_settle(with_scrape("2024-12-31")) == ["nothing", "nothing", "nothing"]
  })
}

test "deposits below zero, or for a stranger, are refused" {
  overdrawn = street().with_deposits([("Ann", "125"), ("Ann", "-150"), ("Bo", "500")])
  options = each("", "--json", "--outlook")
  with_tool(() => {
    expect run(street().with_deposits([("Ann", "-25"), ("Ann", "125")]), options).exit_code == 0
    expect run(overdrawn, options) == refused_with(`the deposits of "Ann" come to -25.00`)
    expect run(street().with_deposits([("Di", "125")]), options)
      == refused_with(`no member is named "Di"`)
  })
}

test "deposits that are too large to add up are named" {
  history = street().with_deposits([("Ann", "90000000000000000"), ("Ann", "-90000000000000000")])
  with_tool(() => {
    expect run(history)
      == refused_with("the premiums, fees, payments and deposits are too large to add up")
  })
}

test "whatever kind of money is too large to add up, the refusal names that kind" {
  huge = "92233720368547758.07"
  (history, kind) = each<(HistoryFile, Text)>(
    (street().replacing(`"base_premium": 1000`, `"base_premium": ` + huge), "premiums"),
    (street().replacing(`"fees": 40`, `"fees": ` + huge), "fees"),
    (street().replacing("601.66", huge), "payments"),
    (street().with_deposits([("Ann", huge)]), "deposits"),
  )
  with_tool(() => {
    message = run(history).stderr
    expect message.contains(kind) and message.ends_with("are too large to add up\n")
  })
}
