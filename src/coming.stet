// Carries the replay on past the last listed renewal, with no more claims. Coming renewals have no
// dates, since no accident can fall in them, and a long ladder could outlast the calendar.
import ./accidents { Accident }
import ./fairness { fewer_faults_land_no_lower, higher_rung_costs_no_more, is_no_worse }
import ./history { History, Problem, fits_in_64_bits, turnover_cents }
import ./money { Percent, Price, raised }
import ./policy { Policy, Quote, cents_quoted, discount_at, hold_at, rung_at }
import ./surcharges { Bill, Surcharge, surcharge_between }

// Each coming base premium is the one before it, raised by `growth`. `next_base` gives the first
// one outright, as from the insurer's quote.
pub data Assumptions { growth: Percent = 0, next_base: Price? = none }

// The rung of a coming renewal. `ahead` is 0 for the first.
pub spec fn coming_rung(policy: Policy, accidents: [Accident], ahead: Int) -> Int {
  require 0 <= ahead

  rung_at(policy, accidents, policy.renewals.size + ahead)
}

// The car is on a lower rung than it would be with no accidents.
pub spec fn is_behind(policy: Policy, accidents: [Accident], ahead: Int) -> Bool {
  require 0 <= ahead

  coming_rung(policy, accidents, ahead) < coming_rung(policy, [], ahead)
}

proof fn climbs_each_year(policy: Policy, accidents: [Accident], ahead: Int) {
  require 0 <= ahead
  claim coming_rung(policy, accidents, ahead)
    == min(coming_rung(policy, accidents, 0) + ahead, policy.ladder.size - 1)
  decreases ahead

  if ahead > 0 { climbs_each_year(policy, accidents, ahead - 1) }
}

// Returns how many coming renewals are on a lower rung than they would be with no accidents. Both
// replays climb a rung a year, so one that starts lower catches up only at the top.
pub fn years_behind(policy: Policy, accidents: [Accident]) -> Size {
  claim never panics
  claim every ahead: Int {
    if ahead >= 0 { (ahead < result) == is_behind(policy, accidents, ahead) }
  } by {
    // Both replays climb in step.
    if ahead >= 0 {
      climbs_each_year(policy, accidents, ahead)
      climbs_each_year(policy, [], ahead)
    }
  }

  next = policy.renewals.size
  rung = policy.rungs(accidents, next + 1)[next]
  if rung < policy.rungs([], next + 1)[next] { policy.ladder.size - 1 - rung } else { 0 }
}

// The base premium of a coming renewal, in cents.
pub spec fn base_cents(policy: Policy, assumptions: Assumptions, ahead: Int) -> Int {
  claim result >= 0
  decreases ahead

  if ahead < 0 {
    return policy.renewals[policy.renewals.size - 1].base_premium.units
  }

  if ahead == 0 and assumptions.next_base is some(quoted) { return quoted.units }
  previous = base_cents(policy, assumptions, ahead - 1)
  (previous * (10_000 + assumptions.growth.units) + 5_000) / 10_000
}

pub spec fn coming_fees(policy: Policy) -> Price { policy.renewals[policy.renewals.size - 1].fees }

// These coming premiums before any discount, with their fees.
pub spec fn coming_gross_cents(policy: Policy, bases: [Price]) -> Int {
  bases.sum(base => base.units + coming_fees(policy).units)
}

// The history's money and the first `count` coming renewals fit in 64 bits of cents.
pub spec fn has_room_for(history: History, assumptions: Assumptions, count: Int) -> Bool {
  turnover_cents(history) + assumed_cents(history.policy, assumptions, count) < 1 << 63
}

spec fn assumed_cents(policy: Policy, assumptions: Assumptions, count: Int) -> Int {
  range_list(0, count)
    .sum(ahead => base_cents(policy, assumptions, ahead) + coming_fees(policy).units)
}

// Returns the base premiums of the first `count` coming renewals, if those renewals and the
// history's own money can be added up.
pub fn base_premiums(history: History, assumptions: Assumptions, count: Size) -> List<Price>
    fails Problem {
  proved require fits_in_64_bits(history)
  claim never panics
  claim succeeds == has_room_for(history, assumptions, count)
  claim if fails problem { problem is :too_much_money }
  claim if succeeds { result.size == count }
  claim if succeeds {
    every ahead, base in result { base.units == base_cents(history.policy, assumptions, ahead) }
  }

  claim if succeeds {
    turnover_cents(history) + coming_gross_cents(history.policy, result) < 1 << 63
  }

  last = history.policy.last_renewal()
  var bases = List<Price>(), base = last.base_premium, cents = history.turnover()
  for ahead in 0..count {
    invariant bases.size == ahead
      and base.units == base_cents(history.policy, assumptions, ahead - 1)
    invariant every done, earlier in bases {
      earlier.units == base_cents(history.policy, assumptions, done)
    }

    invariant cents == turnover_cents(history) + assumed_cents(history.policy, assumptions, ahead)
    invariant 0 <= cents < 1 << 63

    prove assumed_cents(history.policy, assumptions, ahead + 1)
      <= assumed_cents(history.policy, assumptions, count)
    if ahead == 0 and assumptions.next_base is some(quoted) {
      base = quoted
    } else {
      base = raised(base, assumptions.growth) else fail :too_much_money
    }

    cents += i128(base.units) + last.fees.units
    if cents > Int.max_value() { fail :too_much_money }
    bases.push(base)
  }

  bases
}

// A coming renewal's premium after these accidents, in cents.
pub spec fn coming_cents(policy: Policy, bases: [Price], accidents: [Accident], ahead: Int) -> Int {
  require 0 <= ahead < bases.size
  claim 0 <= result <= bases[ahead].units + coming_fees(policy).units

  discount =
    discount_at(policy, policy.renewals.size + ahead, coming_rung(policy, accidents, ahead))
  cents_quoted(discount, bases[ahead], coming_fees(policy))
}

pub spec fn coming_total_cents(policy: Policy, bases: [Price], accidents: [Accident]) -> Int {
  claim 0 <= result <= coming_gross_cents(policy, bases)

  range_list(0, bases.size).sum(ahead => coming_cents(policy, bases, accidents, ahead))
}

// Each coming renewal is on its one rung, and is priced at that rung.
pub spec fn are_coming_quotes(
  quotes: [Quote],
  policy: Policy,
  bases: [Price],
  accidents: [Accident],
) -> Bool {
  quotes.size == bases.size
    and every ahead, quote in quotes {
      quote.rung < policy.ladder.size
        and quote.rung == coming_rung(policy, accidents, ahead)
        and quote.premium.units == coming_cents(policy, bases, accidents, ahead)
    }
    and quotes.sum(quote => quote.premium.units) == coming_total_cents(policy, bases, accidents)
}

// Returns a quote for each coming base premium, as if these were the only accidents.
pub fn replay_coming(policy: Policy, bases: [Price], accidents: [Accident]) -> List<Quote> {
  proved require coming_gross_cents(policy, bases) < 1 << 63
  claim never panics
  claim are_coming_quotes(result, policy, bases, accidents)

  fees = policy.last_renewal().fees
  discounts = policy.coming_discounts()
  rungs = policy.rungs(accidents, policy.renewals.size + bases.size)
  var quotes = List<Quote>()
  for ahead, base in bases {
    invariant quotes.size == ahead
    invariant hold_at(discounts, policy, policy.renewals.size + ahead - 1)

    quotes.push(policy.quote(rungs[policy.renewals.size + ahead], discounts, base, fees))
  }

  quotes
}

// The surcharge is the coming rise that the accident at `at` causes. It's never a gain, and it's
// nothing if the driver was cleared.
pub spec fn is_coming_surcharge(
  surcharge: Surcharge,
  policy: Policy,
  bases: [Price],
  accidents: [Accident],
  at: Int,
) -> Bool {
  0 <= at < accidents.size
    and surcharge.accident == accidents[at]
    and surcharge.total >= 0
    and (surcharge.accident.fault is :at_fault or surcharge.total == 0)
    and surcharge.rises.size == bases.size
    and surcharge.rises.sum(rise => rise.units) == surcharge.total.units
    and every ahead, rise in surcharge.rises {
      rise >= 0
        and rise.units
          == coming_cents(policy, bases, accidents[..at + 1], ahead)
            - coming_cents(policy, bases, accidents[..at], ahead)
    }
}

// The surcharges account for all that the accidents add to the coming premiums.
pub spec fn is_coming_bill(
  bill: Bill,
  policy: Policy,
  bases: [Price],
  accidents: [Accident],
) -> Bool {
  are_coming_quotes(bill.quotes, policy, bases, accidents)
    and bill.total.units == coming_total_cents(policy, bases, accidents)
    and bill.surcharges.size == accidents.size
    and every at, surcharge in bill.surcharges {
      is_coming_surcharge(surcharge, policy, bases, accidents, at)
    }
    and bill.surcharges.sum(surcharge => surcharge.total.units)
      == bill.total.units - coming_total_cents(policy, bases, [])
}

// Returns the bill for the coming renewals alone. As in `bill`, each accident is replayed on top of
// those listed before it.
pub fn coming_bill(policy: Policy, bases: [Price], accidents: [Accident]) -> Bill {
  proved require coming_gross_cents(policy, bases) < 1 << 63
  claim never panics
  claim is_coming_bill(result, policy, bases, accidents)

  var quotes = replay_coming(policy, bases, []), surcharges = List<Surcharge>()
  for at, accident in accidents {
    invariant are_coming_quotes(quotes, policy, bases, accidents[..at]) and surcharges.size == at
    invariant every done, surcharge in surcharges {
      is_coming_surcharge(surcharge, policy, bases, accidents, done)
    }

    invariant surcharges.sum(surcharge => surcharge.total.units)
      == coming_total_cents(policy, bases, accidents[..at]) - coming_total_cents(policy, bases, [])

    proof only_a_fault_adds(policy, bases, accidents, at)
    with_it = replay_coming(policy, bases, accidents[..at + 1])
    surcharges.push(surcharge_between(accident, quotes, with_it))
    quotes = with_it
  }

  total = quotes.sum(quote => quote.premium)
  Bill { quotes, surcharges, total }
}

proof fn only_a_fault_adds(policy: Policy, bases: [Price], accidents: [Accident], at: Int) {
  require 0 <= at < accidents.size

  spec without_it = accidents[..at]
  spec with_it = accidents[..at + 1]

  claim every ahead in 0..bases.size {
    coming_cents(policy, bases, without_it, ahead) <= coming_cents(policy, bases, with_it, ahead)
  }

  claim if accidents[at].fault is :cleared {
    coming_total_cents(policy, bases, with_it) <= coming_total_cents(policy, bases, without_it)
  }

  fewer_faults_bring_no_more(policy, bases, without_it, with_it)
  if accidents[at].fault is :cleared {
    fewer_faults_bring_no_more(policy, bases, with_it, without_it)
  }
}

proof fn fewer_faults_bring_no_more(
  policy: Policy,
  bases: [Price],
  better: [Accident],
  worse: [Accident],
) {
  require is_no_worse(better, worse)
  claim every ahead in 0..bases.size {
    coming_cents(policy, bases, better, ahead) <= coming_cents(policy, bases, worse, ahead)
  } by {
    fewer_faults_land_no_lower(policy, better, worse, policy.renewals.size + ahead)

    // The discounts rise with the rungs.
    higher_rung_costs_no_more(
      policy,
      policy.renewals.size + ahead,
      bases[ahead],
      coming_fees(policy),
      coming_rung(policy, better, ahead),
      coming_rung(policy, worse, ahead),
    )
  }
}
