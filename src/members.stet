// The neighbors, and how they share an ordinary premium: each day's cost goes equally to those who
// were members on that day.
part stretches

import json { Json }
import time { Date, DayNumber }
import ./money { Money, Price }

// `joined` is the first day as a member, and `left` is the first day after that as a former one.
pub data Member is Json { name: Text, joined: Date, left: Date? = none }
  where left is not some(day) or joined.day_number() < day.day_number(), "left must be after joined"

// The days from `from` up to, but not including, `until`.
pub data Period { from: DayNumber, until: DayNumber } where from < until

pub data NobodyToPay { day: Date }

pub spec fn is_member_on(member: Member, day: Int) -> Bool {
  member.joined.day_number() <= day and (member.left is not some(left) or day < left.day_number())
}

// What the cover before `day` costs, if the premium is spread evenly over its period.
pub spec fn cents_before(premium: Int, period: Period, day: Int) -> Int {
  premium * (min(max(day, period.from), period.until) - period.from) / (period.until - period.from)
}

pub spec fn headcount(members: [Member], day: Int) -> Int {
  members.count(member => is_member_on(member, day))
}

pub spec fn has_members_throughout(period: Period, members: [Member]) -> Bool {
  every day in period.from..period.until { headcount(members, day) > 0 }
}

// They joined after the period was over, or had left before it began.
pub spec fn misses(member: Member, period: Period) -> Bool {
  period.until <= member.joined.day_number()
    or (member.left is some(left) and left.day_number() <= period.from)
}

// It's a day of cover on which nobody was a member.
pub spec fn is_gap(period: Period, members: [Member], day: Int) -> Bool {
  period.from <= day < period.until and headcount(members, day) == 0
}

// The most that a member may be asked to pay for the cover before `until`: an equal share of each
// day on which they belonged, rounded up to a cent, and nothing for any other day.
pub spec fn most_due(
  premium: Int,
  period: Period,
  members: [Member],
  member: Member,
  until: Int,
) -> Int {
  decreases until - period.from

  if until <= period.from { return 0 }
  day = until - 1
  earlier = most_due(premium, period, members, member, day)
  sharers = headcount(members, day)
  if not is_member_on(member, day) or sharers == 0 { return earlier }
  cost = cents_before(premium, period, until) - cents_before(premium, period, day)
  earlier + cost.ceil_div(sharers)
}

pub spec fn changes_on(members: [Member], day: Int) -> Bool {
  any member in members {
    member.joined.day_number() == day or (member.left is some(left) and left.day_number() == day)
  }
}

// A stretch is a run of days with the same members. This is the day after the one that `day` is in.
pub spec fn stretch_end(period: Period, members: [Member], day: Int) -> Int {
  require day < period.until
  claim day < result <= period.until
  decreases period.until - day

  next = day + 1
  if next == period.until or changes_on(members, next) { return next }
  stretch_end(period, members, next)
}

pub spec fn stretch_count(period: Period, members: [Member], from: Int) -> Int {
  require from < period.until

  1 + range_list(from + 1, period.until).count(day => changes_on(members, day))
}

pub spec type Rounding = down | up

// A member's part of a cost that one day's members share equally, rounded to a cent.
spec fn equal_part(
  cost: Int,
  members: [Member],
  member: Member,
  day: Int,
  rounding: Rounding,
) -> Int {
  opaque

  sharers = headcount(members, day)
  if not is_member_on(member, day) or sharers == 0 { return 0 }
  if rounding is :up { cost.ceil_div(sharers) } else { cost.floor_div(sharers) }
}

// A member's parts of all the stretches from `from` on.
pub spec fn equal_share(
  premium: Int,
  period: Period,
  members: [Member],
  member: Member,
  from: Int,
  rounding: Rounding,
) -> Int {
  decreases period.until - from

  if from >= period.until { return 0 }
  until = stretch_end(period, members, from)
  cost = cents_before(premium, period, until) - cents_before(premium, period, from)
  equal_part(cost, members, member, from, rounding)
    + equal_share(premium, period, members, member, until, rounding)
}

// Each member pays their equal share, and the only freedom is who gets a stretch's odd cents.
pub spec fn are_equal_shares(
  shares: [Money],
  premium: Int,
  period: Period,
  members: [Member],
) -> Bool {
  opaque

  shares.size == members.size and every at, part in shares {
    equal_share(premium, period, members, members[at], period.from, :down)
      <= part.units
      <= equal_share(premium, period, members, members[at], period.from, :up)
  }
}

pub spec fn has_same_dates(one: Member, other: Member) -> Bool {
  one.joined == other.joined and one.left == other.left
}

// Two members with the same dates pay at most a cent apart for each stretch.
pub spec fn treats_alike(shares: [Money], period: Period, members: [Member]) -> Bool {
  opaque

  shares.size == members.size and every one in 0..members.size {
    every other in 0..members.size {
      if has_same_dates(members[one], members[other]) {
        shares[one].units - shares[other].units <= stretch_count(period, members, period.from)
      }
    }
  }
}

// Returns each member's share of a premium. Weighting the whole premium by days of membership
// wouldn't do, since a newcomer would then help to pay for the time when there were fewer to share.
pub fn share(premium: Price, period: Period, members: [Member]) -> List<Money> fails NobodyToPay {
  claim never panics
  claim if succeeds {
    result.size == members.size and result.sum(part => part.units) == premium.units
  }

  claim if succeeds {
    every at, part in result {
      0 <= part.units <= most_due(premium.units, period, members, members[at], period.until)
    }
  }

  claim if succeeds { are_equal_shares(result, premium.units, period, members) }
  claim if succeeds { treats_alike(result, period, members) } by {
    equal_shares_treat_alike(result, premium.units, period, members)
  }

  claim succeeds == has_members_throughout(period, members)
  claim if fails NobodyToPay { day: gap } { is_gap(period, members, gap.day_number()) }

  var shares = List<Money>.filled(members.size, 0), day = period.from
  while day < period.until {
    invariant shares.sum(part => part.units) == cents_before(premium.units, period, day)

    // With the sum above, this keeps each share from overflowing.
    invariant every part in shares { part >= 0 }
    invariant every earlier in period.from..day { headcount(members, earlier) > 0 }
    invariant shares.size == members.size and every at, part in shares {
      equal_share(premium.units, period, members, members[at], period.from, :down)
        <= part.units + equal_share(premium.units, period, members, members[at], day, :down)
    }

    invariant every at, part in shares {
      part.units + equal_share(premium.units, period, members, members[at], day, :up)
        <= equal_share(premium.units, period, members, members[at], period.from, :up)
    }

    until = next_change(members, day, period.until)
    proof stretch_ends_at(period, members, day, until)

    cost = cost_before(premium, period, until) - cost_before(premium, period, day)
    parts = split_equally(cost, members, day)
      else fail NobodyToPay { day: Date.from_day_number(day) }
    prove every at, part in parts {
      part.units
        <= most_due(premium.units, period, members, members[at], until)
          - most_due(premium.units, period, members, members[at], day)
    } by {
      due_over_stretch(premium.units, period, members, at, day, until)
    }

    add_each(edit shares, parts)
    day = until
  }

  shares
}

// Returns each member's part of a cost, or none if there's no member on that day.
fn split_equally(cost: Money, members: [Member], day: DayNumber) -> List<Money>? {
  require cost >= 0
  claim (result is none) == (headcount(members, day) == 0)
  claim if result is some(parts) {
    parts.size == members.size and parts.sum(part => part.units) == cost.units
  }

  claim if result is some(parts) {
    every at, part in parts {
      0
        <= equal_part(cost.units, members, members[at], day, :down)
        <= part.units
        <= equal_part(cost.units, members, members[at], day, :up)
    }
  }

  weights = members.map(member => Int(member.is_present(day)))
  prove weights.sum() == headcount(members, day)
  cost.split_by_weights(weights)
}

internal fn Member.is_present(self, day: DayNumber) -> Bool {
  claim result == is_member_on(self, day)

  if @left is some(left) and left.day_number() <= day { return false }
  @joined.day_number() <= day
}

// Returns the first day after `day` on which someone joins or leaves, or `limit` if that's sooner.
fn next_change(members: [Member], day: DayNumber, limit: DayNumber) -> DayNumber {
  require day < limit
  claim day < result <= limit
  claim every member in members { is_unchanged(member, day, result) }
  claim result == limit or changes_on(members, result)

  var soonest = limit
  for member in members {
    if day < member.joined.day_number() < soonest { soonest = member.joined.day_number() }
    if member.left is some(left) and day < left.day_number() < soonest {
      soonest = left.day_number()
    }
  }

  soonest
}

spec fn is_unchanged(member: Member, from: Int, until: Int) -> Bool {
  not (from < member.joined.day_number() < until)
    and not (member.left is some(left) and from < left.day_number() < until)
}

// Rounding this running total, and not each stretch's own cost, means that no cent is lost.
fn cost_before(premium: Price, period: Period, day: DayNumber) -> Money {
  require period.from <= day <= period.until
  claim result.units == cents_before(premium.units, period, day)

  premium.mul_div(day - period.from, period.until - period.from, :floor) else never
}

fn add_each(edit totals: List<Money>, amounts: [Money]) {
  require totals.size == amounts.size
  proved require every at, total in totals { 0 <= total.units + amounts[at].units < 1 << 63 }
  claim never panics
  claim totals.size == amounts.size
  claim every at, total in totals { total == (old totals)[at] + amounts[at] }
  claim totals.sum(total => total.units)
    == (old totals).sum(total => total.units) + amounts.sum(amount => amount.units)

  for at, amount in amounts { totals[at] += amount }
}
