// Proves that coming renewals, once they're listed, land on the rungs and bring the rises that were
// estimated.
import ./accidents { Accident }
import ./coming { coming_rung, is_behind }
import ./fairness { fewer_faults_land_no_lower }
import ./money { Price }
import ./policy { Policy, discount_at, faults_in, rung_at }
import ./replay { coming_fees }
import ./surcharges { Surcharge, is_rise_for, is_surcharge_for }

// The later policy lists more renewals, from the day of this one's next renewal. As far as `bases`
// goes, they have those base premiums, the last listed fees and no new discounts. After that, they
// can have any.
pub spec fn has_arrived(later: Policy, policy: Policy, bases: [Price]) -> Bool {
  listed = policy.renewals.size
  later.ladder == policy.ladder
    and later.first_rung == policy.first_rung
    and later.renewals.size > listed
    and every year, renewal in policy.renewals { later.renewals[year] == renewal }
    and later.renewals[listed].starts == policy.next_renewal
    and every ahead in 0..min(bases.size, later.renewals.size - listed) {
      later.renewals[listed + ahead].base_premium == bases[ahead]
        and later.renewals[listed + ahead].fees == coming_fees(policy)
        and later.renewals[listed + ahead].discounts is none
    }
}

pub spec fn are_all_listed(accidents: [Accident], policy: Policy) -> Bool {
  every accident in accidents { accident.date < policy.next_renewal }
}

// The actual surcharge has the rises that were settled, then those that were to come, and no more.
pub spec fn has_come_true(actual: Surcharge, settled: Surcharge, coming: Surcharge) -> Bool {
  expected = settled.rises + coming.rises
  every year, rise in actual.rises { rise == (expected.get(year) else 0) }
    and (actual.rises.size < expected.size
      or actual.total.units == settled.total.units + coming.total.units)
}

pub proof fn surcharge_comes_true(
  later: Policy,
  policy: Policy,
  bases: [Price],
  accidents: [Accident],
  at: Int,
  actual: Surcharge,
  settled: Surcharge,
  coming: Surcharge,
) {
  require has_arrived(later, policy, bases), are_all_listed(accidents, policy)
  require every ahead: Int {
    if ahead >= bases.size { not is_behind(policy, accidents, ahead) }
  }

  require is_surcharge_for(actual, later, :listed, accidents, at),
    is_surcharge_for(settled, policy, :listed, accidents, at)
  require coming.rises.size == bases.size,
    is_surcharge_for(coming, policy, :coming(bases), accidents, at)
  claim has_come_true(actual, settled, coming)

  expected = settled.rises + coming.rises
  prove every year, rise in actual.rises { rise == (expected.get(year) else 0) } by {
    ahead = year - policy.renewals.size
    prove is_rise_for(rise, later, :listed, accidents, at, year)
    lands_as_estimated(later, policy, bases, accidents[..at], year)
    lands_as_estimated(later, policy, bases, accidents[..at + 1], year)
    if ahead < bases.size {
      discounted_as_estimated(later, policy, bases, year, rung_at(policy, accidents[..at], year))
      discounted_as_estimated(
        later,
        policy,
        bases,
        year,
        rung_at(policy, accidents[..at + 1], year),
      )
    }

    if ahead >= bases.size {
      stays_caught_up(policy, accidents, at, ahead)
      stays_caught_up(policy, accidents, at + 1, ahead)
    }
  }

  if actual.rises.size >= expected.size {
    prove actual.rises[..expected.size] == expected
    prove actual.rises[expected.size..].sum(rise => rise.units) == 0
  }
}

// Once the car has caught up after all the accidents, it has after the first few of them too.
proof fn stays_caught_up(policy: Policy, accidents: [Accident], count: Int, ahead: Int) {
  require 0 <= count <= accidents.size, 0 <= ahead, not is_behind(policy, accidents, ahead)
  claim coming_rung(policy, accidents[..count], ahead) == coming_rung(policy, [], ahead)

  fewer_faults_land_no_lower(policy, [], accidents[..count], policy.renewals.size + ahead)
  fewer_faults_land_no_lower(policy, accidents[..count], accidents, policy.renewals.size + ahead)
}

proof fn lands_as_estimated(
  later: Policy,
  policy: Policy,
  bases: [Price],
  accidents: [Accident],
  year: Int,
) {
  require has_arrived(later, policy, bases), are_all_listed(accidents, policy)
  require 0 <= year < later.renewals.size
  claim rung_at(later, accidents, year) == rung_at(policy, accidents, year)
  decreases year

  if year > 0 {
    lands_as_estimated(later, policy, bases, accidents, year - 1)
    if year > policy.renewals.size { renewals_ascend(later, policy.renewals.size, year - 1) }
    prove faults_in(later, accidents, year - 1) == faults_in(policy, accidents, year - 1)
  }
}

proof fn discounted_as_estimated(
  later: Policy,
  policy: Policy,
  bases: [Price],
  year: Int,
  rung: Int,
) {
  require has_arrived(later, policy, bases), 0 <= rung < policy.ladder.size
  require year < min(later.renewals.size, policy.renewals.size + bases.size)
  claim discount_at(later, year, rung) == discount_at(policy, year, rung)
  decreases year + 1

  if year >= 0 {
    discounted_as_estimated(later, policy, bases, year - 1, rung)
  }
}

proof fn renewals_ascend(policy: Policy, from: Int, to: Int) {
  require 0 <= from <= to < policy.renewals.size
  claim policy.renewals[from].starts <= policy.renewals[to].starts
  decreases to - from

  if from < to { renewals_ascend(policy, from, to - 1) }
}
