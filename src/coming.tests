import ./money { Money }
import ./samples { crash, five_years, held, one_in_three, street }

fn behind(policy: Policy, dates: [Str]) -> Size {
  years_behind(policy, dates.map(date => crash(date)))
}

test "the car is behind until it reaches the top" {
  expect behind(five_years(5), []) == 0
  expect behind(five_years(5), ["2022-06-01"]) == 0
  expect behind(five_years(5), ["2023-06-01"]) == 1
  expect behind(five_years(5), ["2024-12-31"]) == 2
  expect behind(five_years(0), ["2024-01-01", "2024-01-01"]) == 5
}

test "a car that's low on the ladder through no accident isn't behind" {
  var policy = five_years(0)
  policy.renewals.truncate(1)
  expect behind(policy, []) == 0
}

test "protection covers a claim in the last listed year" {
  expect behind(five_years(5, one_in_three), ["2024-06-01"]) == 0
  expect behind(five_years(0, one_in_three), ["2024-06-01"]) == 1
  expect behind(five_years(5, one_in_three), ["2022-06-01", "2024-06-01"]) == 2
}

test "a coming renewal climbs a rung, and has the last listed fees" {
  var policy = five_years(5)
  policy.renewals[3].fees = 99
  policy.renewals[4].fees = 25.50
  expect replay_coming(policy, [1000, 1000.01, 2000, 0], [crash("2024-06-01")]) == [
    Quote { rung: 3, premium: 625.50 },
    Quote { rung: 4, premium: 525.51 },
    Quote { rung: 5, premium: 825.50 },
    Quote { rung: 5, premium: 25.50 },
  ]
}

test "each base premium grows from the rounded one before it" {
  expect base_premiums(street(), Assumptions {}, 2) == [1000, 1000]
  expect base_premiums(street(), Assumptions { growth: 10 }, 2) == [1100, 1210]
  expect base_premiums(street(), Assumptions { growth: 50, next_base: 0.01 }, 4)
    == [0.01, 0.02, 0.03, 0.05]
}

test "the included renewals, with their fees, count toward the limit" {
  var history = History { ..street(), deposits: [held("Ann", 7)] }
  history.policy.renewals[4].fees = 40
  room = Money.units(Int.max_value()) - 5040 - 2300 - 7 - 40
  expect base_premiums(history, Assumptions { growth: 100, next_base: room }, 1) == [room]

  too_much = Assumptions { next_base: room + 0.01 }
  expect base_premiums(history, too_much, 0).is_empty()
  expect base_premiums(history, too_much, 1) fails :too_much_money
  expect base_premiums(
    history,
    Assumptions { growth: each(0, 100), next_base: room },
    2,
  ) fails :too_much_money
}

test "the coming rises go to each accident on top of those before it" {
  accidents = [crash("2023-06-01"), crash("2024-02-01", fault: :cleared), crash("2024-06-01")]
  charged = coming_bill(five_years(5), [1000, 1000, 1000, 2000], accidents)
  expect charged.quotes.map(quote => quote.rung) == [1, 2, 3, 4] and charged.total == 3100
  expect charged.surcharges.map(surcharge => surcharge.rises)
    == [[100, 0, 0, 0], [0, 0, 0, 0], [300, 300, 200, 200]]
  expect charged.surcharges.map(surcharge => surcharge.total) == [100, 0, 1000]
}
