import ./samples { adjustments, crash, day, decide, five_years, member, one_in_three, paid, street }

test "a cleared driver gets the whole refund, even after leaving" {
  settlement = settle_in_full(street(), decide(cleared: "2020-06-01"))
  expect settlement.insurer_adjustment == -300 and adjustments(settlement) == [-300, 0, 0]
  expect settlement.accounts[0] == Account {
    member: "Ann",
    ordinary: 400,
    surcharge_before: 300,
    surcharge_after: 0,
    paid: 700,
    adjustment: -300,
  }
}

test "a driver who is now blamed pays the whole surcharge" {
  history = History {
    ..street(),
    accidents: [crash("2020-06-01", "Ann", :cleared)],
    payments: [paid("Ann", 400), paid("Bo", 1000), paid("Cy", 600)],
  }

  settlement = settle_in_full(history, decide(at_fault: "2020-06-01"))
  expect settlement.insurer_adjustment == 300 and adjustments(settlement) == [300, 0, 0]
}

test "the refund goes to those who really paid the rise" {
  history = History { ..street(), payments: [paid("Ann", 500), paid("Bo", 1150), paid("Cy", 650)] }
  expect adjustments(settle_in_full(history, decide(cleared: "2020-06-01"))) == [-100, -150, -50]
}

test "with nothing new from the insurer, the neighbors only square up with each other" {
  history = History { ..street(), payments: [paid("Bo", 2300)] }
  settlement = settle_in_full(history, each(Decisions(), decide(at_fault: "2020-06-01")))
  expect settlement.insurer_adjustment == 0 and adjustments(settlement) == [700, -1300, 600]
}

test "clearing one driver can free the protection for another" {
  history = History {
    ..street(),
    policy: five_years(5, one_in_three),
    accidents: [crash("2021-06-01", "Bo"), crash("2020-06-01", "Ann")],
    payments: [paid("Ann", 400), paid("Bo", 1300), paid("Cy", 600)],
  }

  expect adjustments(settle_in_full(history, decide(cleared: "2020-06-01"))) == [0, -300, 0]
}

test "clearing one driver can pass the fall to another" {
  history = History {
    policy: five_years(1),
    members: [member("Ann", "2020-01-01"), member("Bo", "2020-01-01")],
    accidents: [crash("2020-02-01", "Ann"), crash("2020-03-01", "Bo")],
    payments: [paid("Ann", 2400), paid("Bo", 1500)],
  }

  settlement = settle_in_full(history, decide(cleared: "2020-02-01"))
  expect settlement.insurer_adjustment == 0 and adjustments(settlement) == [-900, 900]
}

// This and the next follow from adding accidents in date order.
test "blaming one driver can use up the protection, so that only another pays" {
  history = History {
    policy: five_years(5, one_in_three),
    members: [member("Ann", "2020-01-01"), member("Bo", "2020-01-01")],
    accidents: [crash("2020-06-01", "Ann", :cleared), crash("2021-06-01", "Bo")],
    payments: [paid("Ann", 1000), paid("Bo", 1000)],
  }

  settlement = settle_in_full(history, decide(at_fault: "2020-06-01"))
  expect settlement.insurer_adjustment == 300 and adjustments(settlement) == [0, 300]
}

test "a driver who is cleared of one accident can pay more for another" {
  history = History {
    policy: five_years(2, one_in_three),
    members: [member("Ann", "2020-01-01"), member("Bo", "2020-01-01")],
    accidents: [crash("2020-02-01", "Ann"), crash("2020-06-01", "Bo"), crash("2020-10-01", "Ann")],
    payments: [paid("Ann", 1600), paid("Bo", 2200)],
  }

  settlement = settle_in_full(history, decide(cleared: "2020-02-01"))
  expect settlement.before.surcharges.map(surcharge => surcharge.total) == [300, 900, 0]
  expect settlement.after.surcharges.map(surcharge => surcharge.total) == [0, 300, 900]
  expect settlement.insurer_adjustment == 0 and adjustments(settlement) == [600, -600]
}

test "a settlement that has been paid can be reversed again" {
  history = History {
    ..street(),
    accidents: [crash("2020-06-01", "Ann", :cleared)],
    payments: street().payments + [paid("Ann", -300)],
  }

  expect adjustments(settle_in_full(history, Map())) == [0, 0, 0]
  expect adjustments(settle_in_full(history, decide(at_fault: "2020-06-01"))) == [300, 0, 0]
}

test "a settlement is refused if it would have to guess" {
  expect settle_in_full(street(), decide(cleared: "dent")) fails :unknown_accident("dent")

  short = History { ..street(), payments: [paid("Bo", 2299.99)] }
  expect settle_in_full(short, Map()) fails :payments_differ(2299.99, [400, 600, 500, 400, 400])

  var late = street()
  for edit neighbor in late.members { neighbor = member(neighbor.name, "2020-01-02") }
  expect settle_in_full(late, Map()) fails :nobody_to_pay(first) and first == day("2020-01-01")
}

test "the largest amounts that are accepted don't overflow" {
  var history = History { ..street(), policy: five_years(0), accidents: [crash("2020-06-01")] }
  for edit renewal in history.policy.renewals { renewal.base_premium = 10_000_000_000_000_000 }
  history.payments = [paid("Cy", 41_000_000_000_000_000)]
  expect settle_in_full(history, decide(cleared: "2020-06-01")).insurer_adjustment
    == -5_000_000_000_000_000
}
