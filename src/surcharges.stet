// Works out what each accident added to the premiums, by replaying without it and with it.
import json { Json }
import ./accidents { Accident }
import ./fairness { fewer_faults_cost_no_more, later_accident_changes_nothing }
import ./money { Money }
import ./policy { Policy }
import ./replay {
  Quote, Replay, Span, are_quotes_for, cents_at, gross_cents, renewals_in, total_cents,
}

// What one accident costs its driver. `rises` has an amount for each renewal.
pub data Surcharge is Json { accident: Accident, rises: List<Money>, total: Money }

// What the insurer charges under one set of decisions. `total` is the sum of the quotes.
pub data Bill is Json { quotes: List<Quote>, surcharges: List<Surcharge>, total: Money }

// Each renewal is on its one rung, and the surcharges account for all that the accidents added.
pub spec fn is_bill_for(bill: Bill, policy: Policy, span: Span, accidents: [Accident]) -> Bool {
  are_quotes_for(bill.quotes, policy, span, accidents)
    and bill.total.units == total_cents(policy, span, accidents)
    and bill.surcharges.size == accidents.size
    and every at, surcharge in bill.surcharges {
      is_surcharge_for(surcharge, policy, span, accidents, at)
    }
    and bill.surcharges.sum(surcharge => surcharge.total.units)
      == bill.total.units - total_cents(policy, span, [])
    and every year, quote in bill.quotes {
      quote.premium.units == cents_at(policy, span, [], year) + cents_risen(bill.surcharges, year)
    }
}

// What all of these surcharges add to one renewal.
pub spec fn cents_risen(surcharges: [Surcharge], year: Int) -> Int {
  surcharges.sum(surcharge => surcharge.rises.get(year)?.units else 0)
}

// The surcharge is the rise that the accident at `at` caused. It's never a gain, and it's nothing
// if the driver was cleared.
pub spec fn is_surcharge_for(
  surcharge: Surcharge,
  policy: Policy,
  span: Span,
  accidents: [Accident],
  at: Int,
) -> Bool {
  0 <= at < accidents.size
    and surcharge.accident == accidents[at]
    and surcharge.total.units
      == total_cents(policy, span, accidents[..at + 1]) - total_cents(policy, span, accidents[..at])
    and surcharge.total >= 0
    and (surcharge.accident.fault is :at_fault or surcharge.total == 0)
    and surcharge.rises.size == renewals_in(policy, span)
    and surcharge.rises.sum(rise => rise.units) == surcharge.total.units
    and every year, rise in surcharge.rises { is_rise_for(rise, policy, span, accidents, at, year) }
}

// The same goes for the rise at each renewal, and an accident adds nothing to one that came first.
// `year` counts from the span's first renewal.
pub spec fn is_rise_for(
  rise: Money,
  policy: Policy,
  span: Span,
  accidents: [Accident],
  at: Int,
  year: Int,
) -> Bool {
  require 0 <= at < accidents.size, 0 <= year < renewals_in(policy, span)

  rise.units
      == cents_at(policy, span, accidents[..at + 1], year)
        - cents_at(policy, span, accidents[..at], year)
    and rise >= 0
    and (accidents[at].fault is :at_fault or rise == 0)
    and (span is :coming(_) or accidents[at].date < policy.renewals[year].starts or rise == 0)
}

// Returns the bill for a span's renewals. Each accident is replayed on top of those listed before
// it. Leaving out one accident at a time from the whole list wouldn't do: where two overlap, as at
// the bottom of the ladder or under protection, those rises don't add up to what the insurer
// charged.
pub fn bill(policy: Policy, span: Span, accidents: [Accident]) -> Bill {
  proved require gross_cents(policy, span) < 1 << 63
  claim never panics
  claim is_bill_for(result, policy, span, accidents)

  replay = Replay(policy, span)
  var quotes = replay.quotes([]), surcharges = List<Surcharge>()
  for at, accident in accidents {
    invariant are_quotes_for(quotes, policy, span, accidents[..at]) and surcharges.size == at
    invariant every done, surcharge in surcharges {
      is_surcharge_for(surcharge, policy, span, accidents, done)
    }

    // Each rise starts where the one before it ended, so together they make up the whole rise.
    invariant surcharges.sum(surcharge => surcharge.total.units)
      == total_cents(policy, span, accidents[..at]) - total_cents(policy, span, [])

    with_it = replay.quotes(accidents[..at + 1])
    proof differences_are_rises(policy, span, accidents, at, quotes, with_it)
    surcharges.push(surcharge_between(accident, quotes, with_it))
    quotes = with_it
  }

  total = quotes.sum(quote => quote.premium)
  Bill { quotes, surcharges, total }
}

proof fn differences_are_rises(
  policy: Policy,
  span: Span,
  accidents: [Accident],
  at: Int,
  without_it: [Quote],
  with_it: [Quote],
) {
  require 0 <= at < accidents.size, are_quotes_for(without_it, policy, span, accidents[..at])
  require are_quotes_for(with_it, policy, span, accidents[..at + 1])
  claim every year, quote in with_it {
    is_rise_for(quote.premium - without_it[year].premium, policy, span, accidents, at, year)
  } by {
    fewer_faults_cost_no_more(policy, span, accidents[..at], accidents[..at + 1], year)
    if accidents[at].fault is :cleared {
      fewer_faults_cost_no_more(policy, span, accidents[..at + 1], accidents[..at], year)
    }

    if span is :listed { later_accident_changes_nothing(policy, accidents, at, year) }
  }
}

// Returns the rises from the quotes without an accident to those with it.
fn surcharge_between(accident: Accident, without_it: [Quote], with_it: [Quote]) -> Surcharge {
  require without_it.size == with_it.size
  proved require every year, quote in with_it { 0 <= without_it[year].premium <= quote.premium }
  proved require with_it.sum(quote => quote.premium.units) < 1 << 63
  claim never panics
  claim result.accident == accident and result.rises.size == with_it.size
  claim every year, rise in result.rises {
    rise == with_it[year].premium - without_it[year].premium
  }

  claim result.total >= 0 and result.total.units == result.rises.sum(rise => rise.units)
  claim result.total.units
    == with_it.sum(quote => quote.premium.units) - without_it.sum(quote => quote.premium.units)

  var rises = List<Money>(), total: Money = 0
  rises.reserve(with_it.size)
  for year, quote in with_it {
    invariant total.units
      == with_it[..year].sum(done => done.premium.units)
        - without_it[..year].sum(done => done.premium.units)

    rise = quote.premium - without_it[year].premium
    rises.push(rise)
    total += rise
  }

  Surcharge { accident, rises, total }
}

// What one driver's accidents cost.
pub spec fn cents_surcharged(surcharges: [Surcharge], name: Str) -> Int {
  surcharges.sum(surcharge => if surcharge.accident.driver == name {
    surcharge.total.units
  } else {
    0
  })
}

pub fn surcharge_on(charged: Bill, name: Str) -> Money {
  proved require every surcharge in charged.surcharges { surcharge.total >= 0 }
  proved require charged.surcharges.sum(surcharge => surcharge.total.units) < 1 << 63
  claim never panics
  claim result.units == cents_surcharged(charged.surcharges, name)
  claim 0 <= result.units <= charged.surcharges.sum(surcharge => surcharge.total.units)

  charged.surcharges.sum(surcharge => if surcharge.accident.driver == name {
    surcharge.total
  } else {
    0
  })
}

// A surcharge depends only on its own accident and those before it.
pub proof fn same_start_same_surcharge(
  policy: Policy,
  one: Bill,
  ones: [Accident],
  other: Bill,
  others: [Accident],
  at: Int,
) {
  require is_bill_for(one, policy, :listed, ones), is_bill_for(other, policy, :listed, others)
  require 0 <= at < min(ones.size, others.size)
  claim if every done in 0..=at { ones[done] == others[done] } {
    one.surcharges[at] == other.surcharges[at]
  }
}
