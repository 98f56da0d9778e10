// Proves that fewer at-fault accidents never make a renewal dearer, whatever the protection, and
// that no accident changes a renewal that came before it.
import time { Date }
import ./accidents { Accident, faults_between }
import ./ladder { Ladder, rung_after_claims }
import ./money { Price }
import ./policy { Policy, allowance, discount_at, faults_in, rung_at }
import ./replay { Span, base_premium_at, cents_at, cents_quoted, fees_at, renewals_in, year_of }

// No stretch of time has more at-fault accidents in `better` than in `worse`.
pub spec fn is_no_worse(better: [Accident], worse: [Accident]) -> Bool {
  every from: Date {
    every until: Date {
      faults_between(better, from, until) <= faults_between(worse, from, until)
    }
  }
}

pub proof fn fewer_faults_cost_no_more(
  policy: Policy,
  span: Span,
  better: [Accident],
  worse: [Accident],
  at: Int,
) {
  require 0 <= at < renewals_in(policy, span), is_no_worse(better, worse)
  claim cents_at(policy, span, better, at) <= cents_at(policy, span, worse, at)

  year = year_of(policy, span, at)
  fewer_faults_land_no_lower(policy, better, worse, year)
  higher_rung_costs_no_more(
    policy,
    year,
    base_premium_at(policy, span, at),
    fees_at(policy, span, at),
    rung_at(policy, better, year),
    rung_at(policy, worse, year),
  )
}

proof fn higher_rung_costs_no_more(
  policy: Policy,
  year: Int,
  base: Price,
  fees: Price,
  high: Int,
  low: Int,
) {
  require 0 <= low <= high < policy.ladder.size
  claim cents_quoted(discount_at(policy, year, high), base, fees)
    <= cents_quoted(discount_at(policy, year, low), base, fees)

  discounts_rise(policy, year, high, low)
}

proof fn discounts_rise(policy: Policy, year: Int, high: Int, low: Int) {
  require 0 <= low <= high < policy.ladder.size
  claim discount_at(policy, year, low) <= discount_at(policy, year, high)
  decreases year + 1

  if year >= 0 { discounts_rise(policy, year - 1, high, low) }
}

pub proof fn fewer_faults_land_no_lower(
  policy: Policy,
  better: [Accident],
  worse: [Accident],
  year: Int,
) {
  require 0 <= year, is_no_worse(better, worse)
  claim rung_at(policy, better, year) >= rung_at(policy, worse, year)
  decreases year

  if year > 0 { fewer_faults_land_no_lower(policy, better, worse, year - 1) }
  if 0 < year <= policy.renewals.size {
    high = rung_at(policy, better, year - 1)
    low = rung_at(policy, worse, year - 1)
    fewer = faults_in(policy, better, year - 1) - allowance(policy, better, year - 1, high)
    more = faults_in(policy, worse, year - 1) - allowance(policy, worse, year - 1, low)
    fewer_claims_fall_no_lower(policy.ladder, high, low, fewer, more)
  }
}

proof fn fewer_claims_fall_no_lower(ladder: Ladder, high: Int, low: Int, fewer: Int, more: Int) {
  require 0 <= low <= high < ladder.size, fewer <= more
  claim rung_after_claims(ladder, high, fewer) >= rung_after_claims(ladder, low, more)
  decreases more

  if fewer > 0 {
    fewer_claims_fall_no_lower(ladder, high, low, fewer - 1, more - 1)
  }
}

pub proof fn later_accident_changes_nothing(
  policy: Policy,
  accidents: [Accident],
  at: Int,
  year: Int,
) {
  require 0 <= at < accidents.size, 0 <= year < policy.renewals.size
  claim if policy.renewals[year].starts <= accidents[at].date {
    rung_at(policy, accidents[..at + 1], year) == rung_at(policy, accidents[..at], year)
  }

  decreases year

  if year > 0 {
    later_accident_changes_nothing(policy, accidents, at, year - 1)
  }
}
