// Shares each year's ordinary premium among the members. No accident or decision has any bearing
// here.
import json { Json }
import time { Date }
import ./history { Problem }
import ./members {
  Member, Period, are_equal_shares, has_members_throughout, is_gap, most_due, share, treats_alike,
}
import ./money { Money }
import ./policy { Policy, year_end }
import ./replay { Replay, cents_at, gross_cents }

// The premium that a renewal would have had with no at-fault accidents. `shares` has an amount for
// each member.
pub data Year is Json { starts: Date, ordinary_premium: Money, shares: List<Money> }

// The days that a renewal covers.
pub spec fn period_of(policy: Policy, year: Int) -> Period {
  require 0 <= year < policy.renewals.size

  Period {
    from: policy.renewals[year].starts.day_number(),
    until: year_end(policy, year).day_number(),
  }
}

// Each ordinary premium is shared out in full, and each member pays an equal share of the days on
// which they belonged, give or take an odd cent for each stretch.
pub spec fn are_shared_fairly(years: [Year], policy: Policy, members: [Member]) -> Bool {
  years.size == policy.renewals.size
    and every at, year in years { is_shared_fairly(year, policy, at, members) }
}

pub spec fn is_shared_fairly(year: Year, policy: Policy, at: Int, members: [Member]) -> Bool {
  require 0 <= at < policy.renewals.size

  premium = cents_at(policy, :listed, [], at)
  period = period_of(policy, at)
  year.starts == policy.renewals[at].starts
    and year.ordinary_premium.units == premium
    and year.shares.size == members.size
    and year.shares.sum(part => part.units) == premium
    and every index, part in year.shares {
      0 <= part.units <= most_due(premium, period, members, members[index], period.until)
    }
    and are_equal_shares(year.shares, premium, period, members)
    and treats_alike(year.shares, period, members)
}

// Down to the odd cents, the shares depend only on the year's own premium, days and members.
pub spec fn is_shared_alone(year: Year, policy: Policy, at: Int, members: [Member]) -> Bool {
  require 0 <= at < policy.renewals.size

  if year.ordinary_premium < 0 { return false }
  shares = share(year.ordinary_premium, period_of(policy, at), members) catch _ { return false }
  year.shares == shares
}

pub spec fn is_never_without_members(policy: Policy, members: [Member]) -> Bool {
  every year in 0..policy.renewals.size { has_members_throughout(period_of(policy, year), members) }
}

pub spec fn has_nobody_on(policy: Policy, members: [Member], day: Date) -> Bool {
  any year in 0..policy.renewals.size { is_gap(period_of(policy, year), members, day.day_number()) }
}

pub fn share_ordinary_premiums(policy: Policy, members: [Member]) -> List<Year> fails Problem {
  proved require gross_cents(policy, :listed) < 1 << 63
  claim never panics
  claim if succeeds { are_shared_fairly(result, policy, members) }
  claim if succeeds {
    every at, year in result { is_shared_alone(year, policy, at, members) }
  }

  claim succeeds == is_never_without_members(policy, members)
  claim if fails problem {
    problem is :nobody_to_pay(day) and has_nobody_on(policy, members, day)
  }

  var years = List<Year>()
  for at, quote in Replay(policy, :listed).quotes([]) {
    invariant years.size == at

    // Each year so far has been shared fairly.
    invariant every done, year in years { is_shared_fairly(year, policy, done, members) }

    starts = policy.renewals[at].starts
    period = Period { from: starts.day_number(), until: policy.end_of(at).day_number() }
    shares = share(quote.premium, period, members) catch gap { fail :nobody_to_pay(gap.day) }
    years.push(Year { starts, ordinary_premium: quote.premium, shares })
  }

  years
}
