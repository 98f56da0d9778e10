import ./ladder { Rung }
import ./policy { Renewal }
import ./samples {
  crash, day, decide, five_years, held, listed_quotes, one_in_three, one_year, paid, street,
}

test "an accident in the last listed year has all its rises still to come" {
  estimated = estimate_in_full(one_year(3, 640), decide(at_fault: "gate"), Assumptions {})
  expect estimated.settlement.accounts[0].adjustment == 0

  outlook = estimated.outlook
  expect outlook.years.map(year => year.year) == [2025, 2026, 2027, 2028]
  expect outlook.before.quotes.map(quote => quote.rung) == [4, 5, 5, 5]
  expect outlook.after.quotes.map(quote => quote.rung) == [1, 2, 3, 4]
  expect outlook.before.quotes.map(quote => quote.premium) == [540, 440, 440, 440]
  expect outlook.after.quotes.map(quote => quote.premium) == [840, 740, 640, 540]
  expect outlook.accounts
    == [ClosingAccount { member: "Ann", to_come: 900, deposit: 0, to_close: 900 }]
}

test "a forgiven accident has only its lost climb to come" {
  estimated =
    estimate_in_full(one_year(3, 640, one_in_three), decide(at_fault: "gate"), Assumptions {})
  expect estimated.settlement.accounts[0].adjustment == 0
  expect estimated.outlook.years.map(year => year.year) == [2025, 2026]
  expect estimated.outlook.after.quotes.map(quote => quote.rung) == [3, 4]
  expect estimated.outlook.accounts[0].to_close == 200
}

test "to close is the adjustment and what's to come, less the member's own deposits" {
  history = History {
    ..street(),
    accidents: street().accidents + [crash("2024-06-01", "Bo")],
    payments: [paid("Ann", 650), paid("Bo", 1050), paid("Cy", 600)],
    deposits: [held("Bo", -25), held("Cy", 10), held("Bo", 125)],
  }

  estimated = estimate_in_full(history, Map(), Assumptions {})
  expect estimated.settlement == settle_in_full(History { ..history, deposits: [] }, Map())
  expect estimated.outlook.accounts == [
    ClosingAccount { member: "Ann", to_come: 0, deposit: 0, to_close: 50 },
    ClosingAccount { member: "Bo", to_come: 300, deposit: 100, to_close: 150 },
    ClosingAccount { member: "Cy", to_come: 0, deposit: 10, to_close: -10 },
  ]
}

test "a lower rung is included even if it costs no more" {
  var history = one_year(5, 440)
  history.policy.ladder = [0, 0, 0, 1, 2, 3].map(after_claim => Rung { discount: 60, after_claim })
  outlook = estimate_in_full(history, decide(at_fault: "gate"), Assumptions {}).outlook
  expect outlook.years.size == 2 and outlook.accounts[0].to_come == 0
}

test "the years count on from the next renewal's, whatever its day" {
  (starts, next) =
    each(("2024-01-01", "2024-06-02"), ("2027-03-01", "2028-02-29"), ("9999-01-01", "9999-12-31"))

  var history = one_year(5, 440)
  history.policy.next_renewal = day(next)
  history.policy.renewals[0].starts = day(starts)
  history.accidents[0].date = day(starts)
  first = Int(history.policy.next_renewal.year)
  expect estimate_in_full(history, decide(at_fault: "gate"), Assumptions {}).outlook.years
      .map(year => year.year)
    == [first, first + 1]
}

test "an estimate is refused for whatever a settlement is" {
  expect estimate_in_full(
    street(),
    decide(at_fault: "dent"),
    Assumptions {},
  ) fails :unknown_accident("dent")
}

test "the largest estimate that's accepted doesn't overflow" {
  room = Money.units(Int.max_value()) - 1040 - 540 - 40
  var history = one_year(0, 540)
  history.policy.ladder = [
    Rung { discount: 50, after_claim: 0 },
    Rung { discount: 100, after_claim: 0 },
  ]
  outlook =
    estimate_in_full(history, decide(at_fault: "gate"), Assumptions { next_base: room }).outlook
  expect outlook.accounts[0].to_close == room.div(2, :half_up)
  expect estimate_in_full(history, decide(at_fault: "gate"), Assumptions {
    next_base: room + 0.01,
  }) fails :too_much_money
}

// Lists one more renewal, on a January 1, and has Bo pay for it.
fn renew(edit history: History, base_premium: Price) {
  starts = history.policy.next_renewal
  history.policy.next_renewal = day("{starts.year + 1}-01-01")
  renewal = Renewal { ..history.policy.last_renewal(), starts, base_premium }
  history.policy.renewals.push(renewal)
  quotes = listed_quotes(history.policy, history.accidents)
  history.payments.push(paid("Bo", quotes[quotes.size - 1].premium))
}

fn surcharges_now(history: History, decisions: Decisions) -> List<Money> {
  settle_in_full(history, decisions).after.surcharges.map(surcharge => surcharge.total)
}

test "the estimate comes true, and later renewals add nothing" {
  dates = [each("2021-06-01", "2023-12-31", "2024-01-01"), each("2023-06-01", "2024-12-31")]
  var history = History {
    ..street(),
    policy: five_years(each(0, 5), if each(true, false) { one_in_three } else { none }),
    accidents: [crash(dates[0], "Bo", :cleared), crash(dates[1], "Cy")],
  }

  history.payments = [
    paid("Bo", listed_quotes(history.policy, history.accidents).sum(quote => quote.premium)),
  ]
  decisions = decide(at_fault: dates[0])

  Estimate { settlement, outlook } =
    estimate_in_full(history, decisions, Assumptions { growth: 3.33 })
  expected =
    [0, 1].map(at => settlement.after.surcharges[at].total + outlook.after.surcharges[at].total)
  for year in outlook.years { renew(edit history, year.base_premium) }
  expect surcharges_now(history, decisions) == expected

  for _ in 0..3 { renew(edit history, 7777) }
  expect surcharges_now(history, decisions) == expected
  expect estimate_in_full(history, decisions, Assumptions {}).outlook.years.is_empty()
}
