import ./money { Money }
import ./samples { crash, five_years, held, one_in_three, street }

fn behind(policy: Policy, dates: [Str]) -> Size {
  years_behind(policy, dates.map(date => crash(date)))
}

test "the car is behind until it reaches the top" {
  expect behind(five_years(5), []) == 0
  expect behind(five_years(5), ["2022-06-01"]) == 0
  expect behind(five_years(5), ["2023-06-01"]) == 1
  expect behind(five_years(5), ["2024-12-31"]) == 2
  expect behind(five_years(0), ["2024-01-01", "2024-01-01"]) == 5
}

test "a car that's low on the ladder through no accident isn't behind" {
  var policy = five_years(0)
  policy.renewals.truncate(1)
  expect behind(policy, []) == 0
}

test "protection covers a claim in the last listed year" {
  expect behind(five_years(5, one_in_three), ["2024-06-01"]) == 0
  expect behind(five_years(0, one_in_three), ["2024-06-01"]) == 1
  expect behind(five_years(5, one_in_three), ["2022-06-01", "2024-06-01"]) == 2
}

test "each base premium grows from the rounded one before it" {
  expect base_premiums(street(), Assumptions {}, 2) == [1000, 1000]
  expect base_premiums(street(), Assumptions { growth: 10 }, 2) == [1100, 1210]
  expect base_premiums(street(), Assumptions { growth: 50, next_base: 0.01 }, 4)
    == [0.01, 0.02, 0.03, 0.05]
}

test "the included renewals, with their fees, count toward the limit" {
  var history = History { ..street(), deposits: [held("Ann", 7)] }
  history.policy.renewals[4].fees = 40
  room = Money.units(Int.max_value()) - 5040 - 2300 - 7 - 40
  expect base_premiums(history, Assumptions { growth: 100, next_base: room }, 1) == [room]

  too_much = Assumptions { next_base: room + 0.01 }
  expect base_premiums(history, too_much, 0).is_empty()
  expect base_premiums(history, too_much, 1) fails :too_much_money
  expect base_premiums(
    history,
    Assumptions { growth: each(0, 100), next_base: room },
    2,
  ) fails :too_much_money
}
