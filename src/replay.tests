import ./samples { crash, five_years, listed_quotes }

test "each renewal is priced at its rung" {
  quotes = listed_quotes(five_years(2), [])
  expect quotes.map(quote => quote.rung) == [2, 3, 4, 5, 5]
  expect quotes.map(quote => quote.premium) == [700, 600, 500, 400, 400]
}

test "a year with only a cleared accident is claim-free" {
  expect listed_quotes(five_years(2), [crash("2020-06-01", fault: :cleared)])
    == listed_quotes(five_years(2), [])
}

test "fees aren't discounted" {
  var policy = five_years(4)
  policy.renewals[0].fees = 25.50
  expect listed_quotes(policy, [])[0] == Quote { rung: 4, premium: 525.50 }
}

test "a coming renewal climbs a rung, and has the last listed fees" {
  var policy = five_years(5)
  policy.renewals[3].fees = 99
  policy.renewals[4].fees = 25.50
  expect Replay(policy, :coming([1000, 1000.01, 2000, 0])).quotes([crash("2024-06-01")]) == [
    Quote { rung: 3, premium: 625.50 },
    Quote { rung: 4, premium: 525.51 },
    Quote { rung: 5, premium: 825.50 },
    Quote { rung: 5, premium: 25.50 },
  ]
}
