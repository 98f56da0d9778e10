import ./accidents { Fault }
import ./samples { crash, day, held, member, paid, street }

fn with_accident(take accident: Accident) -> History {
  var history = street()
  history.accidents.push(accident)
  history
}

test "names and ids can't be repeated" {
  twins = History { ..street(), members: street().members + [member("Bo", "2023-01-01")] }
  expect twins.check() fails :repeated_member("Bo")
  expect with_accident(crash("2020-06-01", "Bo")).check() fails :repeated_accident("2020-06-01")
}

test "every driver and payer is a member, present or former" {
  with_accident(crash("2021-06-01", "Ann")).check()
  expect with_accident(crash("2023-06-01", "Di")).check() fails :unknown_member("Di")
  expect History { ..street(), payments: [paid("ann", 1)] }.check() fails :unknown_member("ann")
}

test "a driver was a member on the day, whatever the fault" {
  fault = each(Fault.all)
  with_accident(crash("2021-12-31", "Ann", fault)).check()
  with_accident(crash("2022-01-01", "Cy", fault)).check()

  (date, driver) = each(("2022-01-01", "Ann"), ("2023-06-01", "Ann"), ("2021-12-31", "Cy"))
  expect with_accident(crash(date, driver, fault)).check() fails :driver_not_member(name, on, id)
    and name == driver
    and on == day(date)
    and id == date
}

test "an accident is in one of the policy's years" {
  with_accident(crash(each("2020-01-01", "2024-12-31"), "Bo")).check()
  outside = each("2019-12-31", "2025-01-01")
  expect with_accident(crash(outside)).check() fails :not_covered(id) and id == outside
}

test "money that could overflow a sum is refused" {
  room = Money.units(Int.max_value()) - 5000
  History { ..street(), payments: [paid("Ann", room)] }.check()
  amount = each(room + 0.01, -room - 0.01, Money.units(Int.min_value()))
  expect History { ..street(), payments: [paid("Ann", amount)] }.check() fails :too_much_money
}

fn with_deposits(take deposits: List<Deposit>) -> History { History { ..street(), deposits } }

test "a deposit is for a member, present or former" {
  with_deposits([held("Ann", 1), held("Cy", 1)]).check()
  expect with_deposits([held("Di", each(1, 0, -1))]).check() fails :unknown_member("Di")
}

test "only the total of each member's deposits has to be zero or more" {
  with_deposits([held("Ann", -25), held("Ann", 25)]).check()
  overdrawn = with_deposits([held("Cy", -7), held("Bo", 25), held("Ann", 500), held("Bo", -25.01)])
  expect overdrawn.check() fails :negative_deposits("Bo", -0.01)
}

test "deposits count toward the limit, whichever way they went" {
  room = Money.units(Int.max_value()) - 5000 - 2300
  with_deposits([held("Ann", room)]).check()
  with_deposits([held("Ann", room - 1), held("Ann", -1)]).check()
  expect with_deposits([held("Ann", room + 0.01)]).check() fails :too_much_money
  expect with_deposits([held("Ann", room), held("Ann", -0.01)]).check() fails :too_much_money

  least = held("Ann", Money.units(Int.min_value()))
  expect with_deposits([least, least]).check() fails :too_much_money
}
