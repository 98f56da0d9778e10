// The insurer's side: replays the discount through every renewal, and prices each one.
import json { Json }
import time { Date }
import ./accidents { Accident, count_faults, faults_between }
import ./ladder { Discounts, Ladder, climb, fall, rung_after_claims }
import ./money { Money, Percent, Price, discounted }

pub type Years = Size where it >= 1, "must be at least 1"

// Forgives the first `claims_forgiven` at-fault claims in any `within_years` policy years in a row,
// if the year began on `from_rung` or higher.
pub data Protection is Json { claims_forgiven: Size, within_years: Years, from_rung: Size = 0 }

// One policy year, which lasts until the next one starts. The discount applies to `base_premium`
// and not to `fees`, such as the price of protection. `discounts` hold from this renewal until
// another brings new ones.
pub data Renewal is Json {
  starts: Date,
  base_premium: Price,
  fees: Price = 0,
  protection: Protection? = none,
  discounts: Discounts? = none,
}

// `first_rung` is the rung of the first renewal. `next_renewal` is the day after the last one's
// cover ends.
pub data Policy is Json {
  ladder: Ladder,
  first_rung: Size,
  renewals: List<Renewal>,
  next_renewal: Date,
}
  where first_rung < ladder.size, "first_rung isn't on the ladder",
    renewals.size > 0, "needs at least one renewal",
    every year in 1..renewals.size { is_earlier(renewals[year - 1].starts, renewals[year].starts) },
    "each renewal must start after the one before it",
    is_earlier(renewals[renewals.size - 1].starts, next_renewal),
    "next_renewal must be after the last renewal starts",
    every renewal in renewals { (renewal.protection?.from_rung else 0) < ladder.size },
    "a protection's from_rung isn't on the ladder",
    every renewal in renewals { (renewal.discounts?.size else ladder.size) == ladder.size },
    "a renewal's discounts must have one for each rung"

fn is_earlier(first: Date, second: Date) -> Bool { first.day_number() < second.day_number() }

// What the insurer charges at one renewal.
pub data Quote is Json { rung: Size, premium: Money }

// The day after a policy year's last.
pub spec fn year_end(policy: Policy, year: Int) -> Date {
  policy.renewals.get(year + 1)?.starts else policy.next_renewal
}

// Returns the day after a policy year's cover ends.
internal fn Policy.end_of(self, year: Size) -> Date {
  if year + 1 < @renewals.size { @renewals[year + 1].starts } else { @next_renewal }
}

internal fn Policy.covers(self, day: Date) -> Bool { @renewals[0].starts <= day < @next_renewal }

// How many of a year's at-fault claims its protection would forgive.
pub spec fn allowance(policy: Policy, accidents: [Accident], year: Int, rung: Int) -> Int {
  require 0 <= year < policy.renewals.size

  protection = policy.renewals[year].protection else return 0
  if rung < protection.from_rung { return 0 }
  window_start = policy.renewals[max(0, year - protection.within_years + 1)].starts
  used = faults_between(accidents, window_start, policy.renewals[year].starts)
  max(0, protection.claims_forgiven - used)
}

// The at-fault claims of one policy year. The years that aren't listed yet have none.
pub spec fn faults_in(policy: Policy, accidents: [Accident], year: Int) -> Int {
  require 0 <= year

  if year >= policy.renewals.size { return 0 }
  faults_between(accidents, policy.renewals[year].starts, year_end(policy, year))
}

// The one rung that a renewal lands on by the insurer's rules, whether it's listed or still to
// come.
pub spec fn rung_at(policy: Policy, accidents: [Accident], year: Int) -> Int {
  require 0 <= year
  claim 0 <= result < policy.ladder.size
  decreases year

  if year == 0 { return policy.first_rung }
  last = rung_at(policy, accidents, year - 1)
  faults = faults_in(policy, accidents, year - 1)
  if faults == 0 { return min(last + 1, policy.ladder.size - 1) }
  rung_after_claims(policy.ladder, last, faults - allowance(policy, accidents, year - 1, last))
}

// A rung's discount at a renewal, whether it's listed or still to come. It's from the last renewal
// by then that brought new discounts, or from the ladder if none has.
pub spec fn discount_at(policy: Policy, year: Int, rung: Int) -> Percent {
  require 0 <= rung < policy.ladder.size
  decreases year + 1

  if year < 0 { return policy.ladder[rung].discount }
  if year < policy.renewals.size and policy.renewals[year].discounts is some(discounts) {
    return discounts[rung]
  }

  discount_at(policy, year - 1, rung)
}

// These are a renewal's discounts, where none stands for the ladder's own.
pub spec fn hold_at(discounts: [Percent]?, policy: Policy, year: Int) -> Bool {
  (discounts?.size else policy.ladder.size) == policy.ladder.size
    and every rung in 0..policy.ladder.size {
      discount_at(policy, year, rung)
        == if discounts is some(brought) { brought[rung] } else { policy.ladder[rung].discount }
    }
}

// What a renewal with these terms costs, in cents.
pub spec fn cents_quoted(discount: Percent, base_premium: Price, fees: Price) -> Int {
  (base_premium.units * (10_000 - discount.units) + 5_000) / 10_000 + fees.units
}

// A listed renewal's premium on a rung, in cents.
pub spec fn cents_on_rung(policy: Policy, year: Int, rung: Int) -> Int {
  require 0 <= year < policy.renewals.size, 0 <= rung < policy.ladder.size

  renewal = policy.renewals[year]
  cents_quoted(discount_at(policy, year, rung), renewal.base_premium, renewal.fees)
}

// A renewal's premium after these accidents, in cents.
pub spec fn cents_at(policy: Policy, accidents: [Accident], year: Int) -> Int {
  require 0 <= year < policy.renewals.size
  claim 0 <= result <= policy.renewals[year].base_premium.units + policy.renewals[year].fees.units

  cents_on_rung(policy, year, rung_at(policy, accidents, year))
}

// All the premiums before any discount, with their fees.
pub spec fn gross_cents(policy: Policy) -> Int {
  policy.renewals.sum(renewal => renewal.base_premium.units + renewal.fees.units)
}

// Returns a quote for each renewal, as if these were the only accidents.
internal fn Policy.replay(self, accidents: [Accident]) -> List<Quote> {
  proved require gross_cents(self) < 1 << 63
  claim never panics
  claim result.size == @renewals.size
  claim every year, quote in result {
    quote.rung < @ladder.size and quote.rung == rung_at(self, accidents, year)
  }

  claim every year, quote in result {
    quote.premium >= 0 and quote.premium.units == cents_at(self, accidents, year)
  }

  rungs = @rungs(accidents, @renewals.size)
  var quotes = List<Quote>(), discounts: [Percent]? = none
  for year, renewal in @renewals {
    invariant hold_at(discounts, self, year - 1)

    if renewal.discounts is some(brought) { discounts = brought[..] }
    quotes.push(@quote(rungs[year], discounts, renewal.base_premium, renewal.fees))
  }

  quotes
}

// Returns the rungs of the first `count` renewals, listed or still to come, as if these were the
// only accidents.
internal fn Policy.rungs(self, accidents: [Accident], count: Size) -> List<Size> {
  claim never panics
  claim result.size == count
  claim every year, rung in result {
    rung < @ladder.size and rung == rung_at(self, accidents, year)
  }

  var rungs = List<Size>(), rung = @first_rung
  rungs.reserve(count)
  for year in 0..count {
    invariant rung == rung_at(self, accidents, year)

    rungs.push(rung)
    rung = @next_rung(accidents, year, rung)
  }

  rungs
}

// Returns the last discounts that a renewal brought, which hold for those that aren't listed yet.
internal fn Policy.coming_discounts(self) -> [Percent]? {
  claim never panics
  claim hold_at(result, self, @renewals.size - 1)

  var discounts: [Percent]? = none
  for renewal in @renewals {
    if renewal.discounts is some(brought) { discounts = brought[..] }
  }

  discounts
}

// With no `discounts`, the ladder's own apply.
internal fn Policy.quote(
  self,
  rung: Size,
  discounts: [Percent]?,
  base_premium: Price,
  fees: Price,
) -> Quote {
  require rung < @ladder.size, (discounts?.size else @ladder.size) == @ladder.size

  discount = if discounts is some(brought) { brought[rung] } else { @ladder[rung].discount }
  Quote { rung, premium: discounted(base_premium, discount) + fees }
}

internal fn Policy.last_renewal(self) -> Renewal { @renewals[@renewals.size - 1] }

// A year whose claims are all forgiven keeps its rung, but doesn't climb.
fn Policy.next_rung(self, accidents: [Accident], year: Size, rung: Size) -> Size {
  require rung < @ladder.size

  is_listed = year < @renewals.size
  faults = if is_listed {
    count_faults(accidents, @renewals[year].starts, @end_of(year))
  } else {
    0
  }

  if faults == 0 { return climb(@ladder, rung) }
  forgiven = min(faults, @forgivable(accidents, year, rung))
  fall(@ladder, rung, faults - forgiven)
}

fn Policy.forgivable(self, accidents: [Accident], year: Size, rung: Size) -> Size {
  require year < @renewals.size
  claim result == allowance(self, accidents, year, rung)

  renewal = @renewals[year]
  protection = renewal.protection else return 0
  if rung < protection.from_rung { return 0 }

  years_back = min(year, protection.within_years - 1)
  used = count_faults(accidents, @renewals[year - years_back].starts, renewal.starts)
  protection.claims_forgiven - min(used, protection.claims_forgiven)
}
