import ../resettle { Account, Decisions, History, estimate, settle }
import ./samples { adjustments, crash, decide, held, paid, street }

// Ann and Bo have paid this much too little, and Cy has made up the difference.
fn short_by(ann: Money, bo: Money) -> History {
  History {
    ..street(),
    payments: [paid("Ann", 700 - ann), paid("Bo", 1000 - bo), paid("Cy", 600 + ann + bo)],
  }
}

fn left(settled: Settlement) -> List<Text> {
  carried = settled.carried else panic("a minimum was given")
  carried.map(sum => "{sum.member} {sum.amount}")
}

test "small sums are left, for a former member too, and nothing else changes" {
  in_full = settle(short_by(0.17, 0.17), Map())
  settled = settle(short_by(0.17, 0.17), Map(), each(0.35, 1))
  expect left(settled) == ["Ann 0.17", "Bo 0.17", "Cy -0.34"]
  expect settled == Settlement {
    ..in_full,
    accounts: in_full.accounts.map(account => Account { ..account, adjustment: 0 }),
    carried: settled.carried,
  }
}

test "with no minimum, there's no list of what's left" {
  expect settle(short_by(0.17, 0.17), Map()).carried is none
}

test "a sum of exactly the minimum is settled, to pay or to get" {
  expect adjustments(settle(short_by(0.17, 0), Map(), 0.17)) == [0.17, 0, -0.17]
  expect left(settle(short_by(0.17, 0), Map(), 0.17)).is_empty()
  expect left(settle(short_by(0.17, 0), Map(), 0.18)) == ["Ann 0.17", "Cy -0.17"]
}

test "a large sum is settled while small ones are left" {
  settled = settle(short_by(0, -0.17), decide(cleared: "2020-06-01"), 1)
  expect adjustments(settled) == [-300, 0, 0] and left(settled) == ["Bo -0.17", "Cy 0.17"]
}

test "the largest adjustment carries the difference, whichever way either of them goes" {
  settled = settle(short_by(0.17, 0), decide(cleared: "2020-06-01"), 1)
  expect adjustments(settled) == [-300, 0, 0] and left(settled) == ["Ann 0.17", "Cy -0.17"]

  last = settle(short_by(299.95, 0.17), decide(cleared: "2020-06-01"), 1)
  expect adjustments(last) == [0, 0, -300] and left(last) == ["Ann -0.05", "Bo 0.17", "Cy -0.12"]

  paying = settle(short_by(-5, 5.17), Map(), 1)
  expect adjustments(paying) == [-5, 5, 0] and left(paying) == ["Bo 0.17", "Cy -0.17"]
}

test "in a tie, the first listed carries it" {
  both_get = settle(short_by(150.10, -149.90), decide(cleared: "2020-06-01"), 1)
  expect adjustments(both_get) == [-150.10, -149.90, 0]
    and left(both_get) == ["Ann 0.20", "Cy -0.20"]
}

test "an adjustment of exactly the minimum can carry it, and is settled even if it's then smaller" {
  settled = settle(short_by(-100, -250), decide(cleared: "2020-06-01"), 400)
  expect adjustments(settled) == [-300, 0, 0]
  expect left(settled) == ["Ann -100.00", "Bo -250.00", "Cy 350.00"]
}

test "small sums that nobody can carry are settled, so that the adjustments still add up" {
  (history, decisions, minimum) = each<(History, Decisions, Price)>(
    (short_by(0.17, 0.17), Map(), 0.18),  // The difference isn't small.
    (short_by(0.17, 0.17), Map(), 0.34),
    (short_by(0, 0), decide(cleared: "2020-06-01"), 300.01),  // Every adjustment is.
    (short_by(0.17, -0.17), decide(cleared: "2020-06-01"), 1000),
  )
  settled = settle(history, decisions, minimum)
  expect settled.accounts == settle(history, decisions).accounts and left(settled).is_empty()
  expect adjustments(settled).sum() == settled.insurer_adjustment
}

test "once a settlement is paid, the next one has just what was left" {
  var history = short_by(each(0, 0.17, -0.34, 5), each(0, 0.17, -0.17))
  is_cleared = each(true, false)
  decisions = if is_cleared { decide(cleared: "2020-06-01") } else { Decisions() }
  settled = settle(history, decisions, each(0, 0.20, 1, 1000))

  for account in settled.accounts {
    history.payments.push(paid(account.member, account.adjustment))
  }

  if is_cleared { history.accidents[0].fault = :cleared }
  owing = settle(history, Map()).accounts.filter(account => account.adjustment != 0)
  expect owing.map(account => "{account.member} {account.adjustment}") == left(settled)
}

test "a minimum changes an estimate's settlement, and not its outlook" {
  history = History {
    ..short_by(0.17, 0.17),
    accidents: street().accidents + [crash("2024-06-01", "Bo")],
    deposits: [held("Bo", 100)],
  }

  estimated = estimate(history, Map(), minimum: 1)
  expect estimated.settlement == settle(history, Map(), 1)
  expect adjustments(estimated.settlement) == [0, 0, 0]
  expect estimated.outlook == estimate(history, Map()).outlook
  expect estimated.outlook.accounts.map(account => account.to_close) == [0.17, 200.17, -0.34]
}

test "the largest minimum doesn't overflow" {
  history = short_by(20_000_000_000_000_000, 20_000_000_000_000_000)
  expect adjustments(settle(history, Map(), Price.units(Int.max_value()))) == [0, 0, 0]
}
