// Works out what each accident added to the premiums, by replaying without it and with it.
import json { Json }
import ./accidents { Accident }
import ./fairness { fewer_faults_cost_no_more, is_no_worse, later_accident_changes_nothing }
import ./money { Money }
import ./policy { Policy, Quote, cents_at, gross_cents, rung_at }

// What one accident costs its driver. `rises` has an amount for each renewal.
pub data Surcharge is Json { accident: Accident, rises: List<Money>, total: Money }

// What the insurer charges under one set of decisions. `total` is the sum of the quotes.
pub data Bill is Json { quotes: List<Quote>, surcharges: List<Surcharge>, total: Money }

// All the premiums after these accidents, in cents.
pub spec fn total_cents(policy: Policy, accidents: [Accident]) -> Int {
  claim 0 <= result <= gross_cents(policy)

  range_list(0, policy.renewals.size).sum(year => cents_at(policy, accidents, year))
}

pub fn bill(policy: Policy, accidents: [Accident]) -> Bill {
  proved require gross_cents(policy) < 1 << 63
  claim never panics
  claim is_bill_for(result, policy, accidents)

  quotes = policy.replay(accidents)
  prove quotes.sum(quote => quote.premium.units) == total_cents(policy, accidents)

  Bill {
    quotes,
    surcharges: attribute(policy, accidents),
    total: quotes.sum(quote => quote.premium),
  }
}

// Each renewal is on its one rung, and the surcharges account for all that the accidents added.
pub spec fn is_bill_for(bill: Bill, policy: Policy, accidents: [Accident]) -> Bool {
  bill.quotes.size == policy.renewals.size
    and every year, quote in bill.quotes {
      quote.rung < policy.ladder.size
        and quote.rung == rung_at(policy, accidents, year)
        and quote.premium.units == cents_at(policy, accidents, year)
    }
    and bill.total.units == total_cents(policy, accidents)
    and bill.surcharges.size == accidents.size
    and every at, surcharge in bill.surcharges {
      is_surcharge_for(surcharge, policy, accidents, at)
    }
    and bill.surcharges.sum(surcharge => surcharge.total.units)
      == bill.total.units - total_cents(policy, [])
    and every year, quote in bill.quotes {
      quote.premium.units == cents_at(policy, [], year) + cents_risen(bill.surcharges, year)
    }
}

// What all of these surcharges add to one renewal.
pub spec fn cents_risen(surcharges: [Surcharge], year: Int) -> Int {
  surcharges.sum(surcharge => surcharge.rises.get(year)?.units else 0)
}

// Returns a surcharge for each accident. Each is replayed on top of those listed before it.
// Leaving out one accident at a time from the whole list wouldn't do: where two overlap, as at the
// bottom of the ladder or under protection, those rises don't add up to what the insurer charged.
fn attribute(policy: Policy, accidents: [Accident]) -> List<Surcharge> {
  proved require gross_cents(policy) < 1 << 63
  claim never panics
  claim result.size == accidents.size
  claim every at, surcharge in result { is_surcharge_for(surcharge, policy, accidents, at) }
  claim result.sum(surcharge => surcharge.total.units)
    == total_cents(policy, accidents) - total_cents(policy, [])
  claim every year in 0..policy.renewals.size {
    cents_risen(result, year) == cents_at(policy, accidents, year) - cents_at(policy, [], year)
  }

  var surcharges = List<Surcharge>()
  for at in 0..accidents.size {
    // Each rise starts where the one before it ended, so together they make up the whole rise.
    invariant surcharges.sum(surcharge => surcharge.total.units)
      == total_cents(policy, accidents[..at]) - total_cents(policy, [])
    invariant every year in 0..policy.renewals.size {
      cents_risen(surcharges, year)
        == cents_at(policy, accidents[..at], year) - cents_at(policy, [], year)
    }

    surcharges.push(surcharge_for(policy, accidents, at))
  }

  surcharges
}

// The surcharge is the rise that the accident at `at` caused. It's never a gain, and it's nothing
// if the driver was cleared.
pub spec fn is_surcharge_for(
  surcharge: Surcharge,
  policy: Policy,
  accidents: [Accident],
  at: Int,
) -> Bool {
  0 <= at < accidents.size
    and surcharge.accident == accidents[at]
    and surcharge.total.units
      == total_cents(policy, accidents[..at + 1]) - total_cents(policy, accidents[..at])
    and surcharge.total >= 0
    and (surcharge.accident.fault is :at_fault or surcharge.total == 0)
    and surcharge.rises.size == policy.renewals.size
    and surcharge.rises.sum(rise => rise.units) == surcharge.total.units
    and every year, rise in surcharge.rises { is_rise_for(rise, policy, accidents, at, year) }
}

// The same goes for the rise at each renewal, and an accident adds nothing to one that came first.
pub spec fn is_rise_for(
  rise: Money,
  policy: Policy,
  accidents: [Accident],
  at: Int,
  year: Int,
) -> Bool {
  require 0 <= at < accidents.size, 0 <= year < policy.renewals.size

  rise.units
      == cents_at(policy, accidents[..at + 1], year) - cents_at(policy, accidents[..at], year)
    and rise >= 0
    and (accidents[at].fault is :at_fault or rise == 0)
    and (accidents[at].date < policy.renewals[year].starts or rise == 0)
}

fn surcharge_for(policy: Policy, accidents: [Accident], at: Size) -> Surcharge {
  require at < accidents.size
  proved require gross_cents(policy) < 1 << 63
  claim never panics
  claim is_surcharge_for(result, policy, accidents, at)

  without_it = policy.replay(accidents[..at])
  with_it = policy.replay(accidents[..at + 1])
  prove if accidents[at].fault is :cleared { is_no_worse(accidents[..at + 1], accidents[..at]) }

  prove every year in 0..policy.renewals.size {
    is_rise_for(with_it[year].premium - without_it[year].premium, policy, accidents, at, year)
  } by {
    fewer_faults_cost_no_more(policy, accidents[..at], accidents[..at + 1], year)
    later_accident_changes_nothing(policy, accidents, at, year)
  }

  prove without_it.sum(quote => quote.premium.units) == total_cents(policy, accidents[..at])
  prove with_it.sum(quote => quote.premium.units) == total_cents(policy, accidents[..at + 1])
  surcharge_between(accidents[at], without_it, with_it)
}

// Returns the rises from the quotes without an accident to those with it.
pub fn surcharge_between(accident: Accident, without_it: [Quote], with_it: [Quote]) -> Surcharge {
  require without_it.size == with_it.size
  proved require every year, quote in with_it { 0 <= without_it[year].premium <= quote.premium }
  proved require with_it.sum(quote => quote.premium.units) < 1 << 63
  claim never panics
  claim result.accident == accident and result.rises.size == with_it.size
  claim every year, rise in result.rises {
    rise == with_it[year].premium - without_it[year].premium
  }

  claim result.total >= 0 and result.total.units == result.rises.sum(rise => rise.units)
  claim result.total.units
    == with_it.sum(quote => quote.premium.units) - without_it.sum(quote => quote.premium.units)

  var rises = List<Money>(), total: Money = 0
  for year, quote in with_it {
    invariant total.units
      == with_it[..year].sum(done => done.premium.units)
        - without_it[..year].sum(done => done.premium.units)

    rise = quote.premium - without_it[year].premium
    rises.push(rise)
    total += rise
  }

  Surcharge { accident, rises, total }
}

// What one driver's accidents cost.
pub spec fn cents_surcharged(surcharges: [Surcharge], name: Str) -> Int {
  surcharges.sum(surcharge => if surcharge.accident.driver == name {
    surcharge.total.units
  } else {
    0
  })
}

pub fn surcharge_on(charged: Bill, name: Str) -> Money {
  proved require every surcharge in charged.surcharges { surcharge.total >= 0 }
  proved require charged.surcharges.sum(surcharge => surcharge.total.units) < 1 << 63
  claim never panics
  claim result.units == cents_surcharged(charged.surcharges, name)
  claim 0 <= result.units <= charged.surcharges.sum(surcharge => surcharge.total.units)

  charged.surcharges.sum(surcharge => if surcharge.accident.driver == name {
    surcharge.total
  } else {
    0
  })
}

// A surcharge depends only on its own accident and those before it.
pub proof fn same_start_same_surcharge(
  policy: Policy,
  one: Bill,
  ones: [Accident],
  other: Bill,
  others: [Accident],
  at: Int,
) {
  require is_bill_for(one, policy, ones), is_bill_for(other, policy, others)
  require 0 <= at < min(ones.size, others.size)
  claim if every done in 0..=at { ones[done] == others[done] } {
    one.surcharges[at] == other.surcharges[at]
  }
}
