import ./accidents { Fault }
import ./policy { Protection }
import ./samples { crash, day, five_years, member, paid, street }

fn decide(id: Str, fault: Fault) -> Decisions { Map<Text, Fault>.of_pairs([(id, fault)]) }

fn adjustments(settlement: Settlement) -> List<Money> {
  settlement.accounts.map(account => account.adjustment)
}

test "a cleared driver gets the whole refund, even after leaving" {
  settlement = settle(street(), decide("2020-06-01", :cleared))
  expect settlement.insurer_adjustment == -300 and adjustments(settlement) == [-300, 0, 0]
  expect settlement.accounts[0] == Account {
    member: "Ann",
    ordinary: 400,
    surcharge_before: 300,
    surcharge_after: 0,
    paid: 700,
    adjustment: -300,
  }
}

test "a driver who is now blamed pays the whole surcharge" {
  history = History {
    ..street(),
    accidents: [crash("2020-06-01", "Ann", :cleared)],
    payments: [paid("Ann", 400), paid("Bo", 1000), paid("Cy", 600)],
  }

  settlement = settle(history, decide("2020-06-01", :at_fault))
  expect settlement.insurer_adjustment == 300 and adjustments(settlement) == [300, 0, 0]
}

test "the refund goes to those who really paid the rise" {
  history = History { ..street(), payments: [paid("Ann", 500), paid("Bo", 1150), paid("Cy", 650)] }
  expect adjustments(settle(history, decide("2020-06-01", :cleared))) == [-100, -150, -50]
}

test "with nothing new from the insurer, the neighbors only square up with each other" {
  history = History { ..street(), payments: [paid("Bo", 2300)] }
  settlement = settle(history, each(Map<Text, Fault>(), decide("2020-06-01", :at_fault)))
  expect settlement.insurer_adjustment == 0 and adjustments(settlement) == [700, -1300, 600]
}

test "clearing one driver can free the protection for another" {
  history = History {
    ..street(),
    policy: five_years(5, Protection { claims_forgiven: 1, within_years: 3 }),
    accidents: [crash("2021-06-01", "Bo"), crash("2020-06-01", "Ann")],
    payments: [paid("Ann", 400), paid("Bo", 1300), paid("Cy", 600)],
  }

  expect adjustments(settle(history, decide("2020-06-01", :cleared))) == [0, -300, 0]
}

test "clearing one driver can pass the fall to another" {
  history = History {
    policy: five_years(1),
    members: [member("Ann", "2020-01-01"), member("Bo", "2020-01-01")],
    accidents: [crash("2020-02-01", "Ann"), crash("2020-03-01", "Bo")],
    payments: [paid("Ann", 2400), paid("Bo", 1500)],
  }

  settlement = settle(history, decide("2020-02-01", :cleared))
  expect settlement.insurer_adjustment == 0 and adjustments(settlement) == [-900, 900]
}

// This and the next follow from adding accidents in date order.
test "blaming one driver can use up the protection, so that only another pays" {
  history = History {
    policy: five_years(5, Protection { claims_forgiven: 1, within_years: 3 }),
    members: [member("Ann", "2020-01-01"), member("Bo", "2020-01-01")],
    accidents: [crash("2020-06-01", "Ann", :cleared), crash("2021-06-01", "Bo")],
    payments: [paid("Ann", 1000), paid("Bo", 1000)],
  }

  settlement = settle(history, decide("2020-06-01", :at_fault))
  expect settlement.insurer_adjustment == 300 and adjustments(settlement) == [0, 300]
}

test "a driver who is cleared of one accident can pay more for another" {
  history = History {
    policy: five_years(2, Protection { claims_forgiven: 1, within_years: 3 }),
    members: [member("Ann", "2020-01-01"), member("Bo", "2020-01-01")],
    accidents: [crash("2020-02-01", "Ann"), crash("2020-06-01", "Bo"), crash("2020-10-01", "Ann")],
    payments: [paid("Ann", 1600), paid("Bo", 2200)],
  }

  settlement = settle(history, decide("2020-02-01", :cleared))
  expect settlement.before.surcharges.map(surcharge => surcharge.total) == [300, 900, 0]
  expect settlement.after.surcharges.map(surcharge => surcharge.total) == [0, 300, 900]
  expect settlement.insurer_adjustment == 0 and adjustments(settlement) == [600, -600]
}

test "a settlement that has been paid can be reversed again" {
  history = History {
    ..street(),
    accidents: [crash("2020-06-01", "Ann", :cleared)],
    payments: street().payments + [paid("Ann", -300)],
  }

  expect adjustments(settle(history, Map())) == [0, 0, 0]
  expect adjustments(settle(history, decide("2020-06-01", :at_fault))) == [300, 0, 0]
}

test "a settlement is refused if it would have to guess" {
  expect settle(street(), decide("dent", :cleared)) fails :unknown_accident("dent")

  short = History { ..street(), payments: [paid("Bo", 2299.99)] }
  expect settle(short, Map()) fails :payments_differ(2299.99, [400, 600, 500, 400, 400])

  var late = street()
  for edit neighbor in late.members { neighbor = member(neighbor.name, "2020-01-02") }
  expect settle(late, Map()) fails :nobody_to_pay(first) and first == day("2020-01-01")
}

test "the largest amounts that are accepted don't overflow" {
  var history = History { ..street(), policy: five_years(0), accidents: [crash("2020-06-01")] }
  for edit renewal in history.policy.renewals { renewal.base_premium = 10_000_000_000_000_000 }
  history.payments = [paid("Cy", 41_000_000_000_000_000)]
  expect settle(history, decide("2020-06-01", :cleared)).insurer_adjustment
    == -5_000_000_000_000_000
}
