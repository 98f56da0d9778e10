// Uses the library as a caller does who keeps one history, and edits it in place.
import json
import time { Date }

const street_json: Str = embed "demo/street.json"

fn new_year(year: Int) -> Date { Date.of(year, 1, 1) else panic("that's a date") }

// In the other order, the policy would break its type's rule and panic.
test "a renewal is listed by moving next_renewal on, and then adding it" {
  var history = json.decode_strict<History>(street_json)
  history.policy.next_renewal = new_year(2028)
  expect estimate(history, Decisions()) fails :year_too_long(from, until)
    and from == new_year(2026)
    and until == new_year(2028)

  discounts: Discounts = [0, 20, 30, 40, 45, 50]
  history.policy.renewals.push(Renewal { starts: new_year(2027), base_premium: 1250, discounts })
  history.payments.push(Payment { member: "Bo", amount: 1000 })
  expect estimate(history, Decisions()).outlook.accounts.map(account => account.to_close)
    == [62.50, 62.50, 312.50]
}
