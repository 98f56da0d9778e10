// Says how many coming renewals an estimate includes, and what their base premiums are.
import ./accidents { Accident }
import ./history { History, Problem, fits_in_64_bits, turnover_cents }
import ./money { Percent, Price, raised }
import ./policy { Policy, rung_at }
import ./replay { coming_fees, gross_cents }

// Each coming base premium is the one before it, raised by `growth`. `next_base` gives the first
// one outright, as from the insurer's quote.
pub data Assumptions { growth: Percent = 0, next_base: Price? = none }

// The rung of a coming renewal. `ahead` is 0 for the first.
pub spec fn coming_rung(policy: Policy, accidents: [Accident], ahead: Int) -> Int {
  require 0 <= ahead

  rung_at(policy, accidents, policy.renewals.size + ahead)
}

// The car is on a lower rung than it would be with no accidents.
pub spec fn is_behind(policy: Policy, accidents: [Accident], ahead: Int) -> Bool {
  require 0 <= ahead

  coming_rung(policy, accidents, ahead) < coming_rung(policy, [], ahead)
}

proof fn climbs_each_year(policy: Policy, accidents: [Accident], ahead: Int) {
  require 0 <= ahead
  claim coming_rung(policy, accidents, ahead)
    == min(coming_rung(policy, accidents, 0) + ahead, policy.ladder.size - 1)
  decreases ahead

  if ahead > 0 { climbs_each_year(policy, accidents, ahead - 1) }
}

// Returns how many coming renewals are on a lower rung than they would be with no accidents. Both
// replays climb a rung a year, so one that starts lower catches up only at the top.
pub fn years_behind(policy: Policy, accidents: [Accident]) -> Size {
  claim never panics
  claim every ahead: Int {
    if ahead >= 0 { (ahead < result) == is_behind(policy, accidents, ahead) }
  } by {
    // Both replays climb in step.
    if ahead >= 0 {
      climbs_each_year(policy, accidents, ahead)
      climbs_each_year(policy, [], ahead)
    }
  }

  next = policy.renewals.size
  rung = policy.rungs(accidents, next + 1)[next]
  if rung < policy.rungs([], next + 1)[next] { policy.ladder.size - 1 - rung } else { 0 }
}

// The base premium of a coming renewal, in cents.
pub spec fn base_cents(policy: Policy, assumptions: Assumptions, ahead: Int) -> Int {
  claim result >= 0
  decreases ahead

  if ahead < 0 {
    return policy.renewals[policy.renewals.size - 1].base_premium.units
  }

  if ahead == 0 and assumptions.next_base is some(quoted) { return quoted.units }
  previous = base_cents(policy, assumptions, ahead - 1)
  (previous * (10_000 + assumptions.growth.units) + 5_000) / 10_000
}

// The history's money and the first `count` coming renewals fit in 64 bits of cents.
pub spec fn has_room_for(history: History, assumptions: Assumptions, count: Int) -> Bool {
  turnover_cents(history) + assumed_cents(history.policy, assumptions, count) < 1 << 63
}

spec fn assumed_cents(policy: Policy, assumptions: Assumptions, count: Int) -> Int {
  range_list(0, count)
    .sum(ahead => base_cents(policy, assumptions, ahead) + coming_fees(policy).units)
}

// Returns the base premiums of the first `count` coming renewals, if those renewals and the
// history's own money can be added up.
pub fn base_premiums(history: History, assumptions: Assumptions, count: Size) -> List<Price>
    fails Problem {
  proved require fits_in_64_bits(history)
  claim never panics
  claim succeeds == has_room_for(history, assumptions, count)
  claim if fails problem { problem is :too_much_money }
  claim if succeeds { result.size == count }
  claim if succeeds {
    every ahead, base in result { base.units == base_cents(history.policy, assumptions, ahead) }
  }

  claim if succeeds {
    turnover_cents(history) + gross_cents(history.policy, :coming(result)) < 1 << 63
  }

  last = history.policy.last_renewal()
  var bases = List<Price>(), base = last.base_premium, cents = history.turnover()
  for ahead in 0..count {
    invariant bases.size == ahead
      and base.units == base_cents(history.policy, assumptions, ahead - 1)
    invariant every done, earlier in bases {
      earlier.units == base_cents(history.policy, assumptions, done)
    }

    invariant cents == turnover_cents(history) + assumed_cents(history.policy, assumptions, ahead)
    invariant 0 <= cents < 1 << 63

    prove assumed_cents(history.policy, assumptions, ahead + 1)
      <= assumed_cents(history.policy, assumptions, count)
    if ahead == 0 and assumptions.next_base is some(quoted) {
      base = quoted
    } else {
      base = raised(base, assumptions.growth) else fail :too_much_money
    }

    cents += i128(base.units) + last.fees.units
    if cents > Int.max_value() { fail :too_much_money }
    bases.push(base)
  }

  bases
}
