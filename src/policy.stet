// The insurer's side: its policy, and the rules that give each renewal's rung and discounts.
import json { Json }
import time { Date }
import ./accidents { Accident, count_faults, faults_between }
import ./ladder { Discounts, Ladder, climb, fall, rung_after_claims }
import ./money { Percent, Price }

pub type Years = Size where it >= 1, "must be at least 1"

// Forgives the first `claims_forgiven` at-fault claims in any `within_years` policy years in a row,
// if the year began on `from_rung` or higher.
pub data Protection is Json { claims_forgiven: Size, within_years: Years, from_rung: Size = 0 }

// One policy year, which lasts until the next one starts. The discount applies to `base_premium`
// and not to `fees`, such as the price of protection. `discounts` hold from this renewal until
// another brings new ones.
pub data Renewal is Json {
  starts: Date,
  base_premium: Price,
  fees: Price = 0,
  protection: Protection? = none,
  discounts: Discounts? = none,
}

// `first_rung` is the rung of the first renewal. `next_renewal` is the day after the last one's
// cover ends.
pub data Policy is Json {
  ladder: Ladder,
  first_rung: Size,
  renewals: List<Renewal>,
  next_renewal: Date,
}
  where first_rung < ladder.size, "first_rung isn't on the ladder",
    renewals.size > 0, "needs at least one renewal",
    every year in 1..renewals.size { is_earlier(renewals[year - 1].starts, renewals[year].starts) },
    "each renewal must start after the one before it",
    is_earlier(renewals[renewals.size - 1].starts, next_renewal),
    "next_renewal must be after the last renewal starts",
    every renewal in renewals { (renewal.protection?.from_rung else 0) < ladder.size },
    "a protection's from_rung isn't on the ladder",
    every renewal in renewals { (renewal.discounts?.size else ladder.size) == ladder.size },
    "a renewal's discounts must have one for each rung"

fn is_earlier(first: Date, second: Date) -> Bool { first.day_number() < second.day_number() }

// The day after a policy year's last.
pub spec fn year_end(policy: Policy, year: Int) -> Date {
  policy.renewals.get(year + 1)?.starts else policy.next_renewal
}

// Returns the day after a policy year's cover ends.
internal fn Policy.end_of(self, year: Size) -> Date {
  if year + 1 < @renewals.size { @renewals[year + 1].starts } else { @next_renewal }
}

internal fn Policy.covers(self, day: Date) -> Bool { @renewals[0].starts <= day < @next_renewal }

// How many of a year's at-fault claims its protection would forgive.
pub spec fn allowance(policy: Policy, accidents: [Accident], year: Int, rung: Int) -> Int {
  require 0 <= year < policy.renewals.size

  protection = policy.renewals[year].protection else return 0
  if rung < protection.from_rung { return 0 }
  window_start = policy.renewals[max(0, year - protection.within_years + 1)].starts
  used = faults_between(accidents, window_start, policy.renewals[year].starts)
  max(0, protection.claims_forgiven - used)
}

// The at-fault claims of one policy year. The years that aren't listed yet have none.
pub spec fn faults_in(policy: Policy, accidents: [Accident], year: Int) -> Int {
  require 0 <= year

  if year >= policy.renewals.size { return 0 }
  faults_between(accidents, policy.renewals[year].starts, year_end(policy, year))
}

// The one rung that a renewal lands on by the insurer's rules, whether it's listed or still to
// come.
pub spec fn rung_at(policy: Policy, accidents: [Accident], year: Int) -> Int {
  require 0 <= year
  claim 0 <= result < policy.ladder.size
  decreases year

  if year == 0 { return policy.first_rung }
  last = rung_at(policy, accidents, year - 1)
  faults = faults_in(policy, accidents, year - 1)
  if faults == 0 { return min(last + 1, policy.ladder.size - 1) }
  rung_after_claims(policy.ladder, last, faults - allowance(policy, accidents, year - 1, last))
}

// A rung's discount at a renewal, whether it's listed or still to come. It's from the last renewal
// by then that brought new discounts, or from the ladder if none has.
pub spec fn discount_at(policy: Policy, year: Int, rung: Int) -> Percent {
  require 0 <= rung < policy.ladder.size
  decreases year + 1

  if year < 0 { return policy.ladder[rung].discount }
  if year < policy.renewals.size and policy.renewals[year].discounts is some(discounts) {
    return discounts[rung]
  }

  discount_at(policy, year - 1, rung)
}

// Returns the rungs of the first `count` renewals, listed or still to come, as if these were the
// only accidents.
internal fn Policy.rungs(self, accidents: [Accident], count: Size) -> List<Size> {
  claim never panics
  claim result.size == count
  claim every year, rung in result {
    rung < @ladder.size and rung == rung_at(self, accidents, year)
  }

  var rungs = List<Size>(), rung = @first_rung
  rungs.reserve(count)
  for year in 0..count {
    invariant rung == rung_at(self, accidents, year)

    rungs.push(rung)
    rung = if year < @renewals.size {
      @next_rung(accidents, year, rung)
    } else {
      climb(@ladder, rung)
    }
  }

  rungs
}

internal fn Policy.last_renewal(self) -> Renewal { @renewals[@renewals.size - 1] }

// A year whose claims are all forgiven keeps its rung, but doesn't climb.
fn Policy.next_rung(self, accidents: [Accident], year: Size, rung: Size) -> Size {
  require year < @renewals.size, rung < @ladder.size

  faults = count_faults(accidents, @renewals[year].starts, @end_of(year))
  if faults == 0 { return climb(@ladder, rung) }
  forgiven = min(faults, @forgivable(accidents, year, rung))
  fall(@ladder, rung, faults - forgiven)
}

fn Policy.forgivable(self, accidents: [Accident], year: Size, rung: Size) -> Size {
  require year < @renewals.size
  claim result == allowance(self, accidents, year, rung)

  renewal = @renewals[year]
  protection = renewal.protection else return 0
  if rung < protection.from_rung { return 0 }

  years_back = min(year, protection.within_years - 1)
  used = count_faults(accidents, @renewals[year - years_back].starts, renewal.starts)
  protection.claims_forgiven - min(used, protection.claims_forgiven)
}
