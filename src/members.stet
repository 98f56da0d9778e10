// The neighbors, and how they share an ordinary premium: each day's cost goes equally to those who
// were members on that day.
import json { Json }
import time { Date, DayNumber }
import ./money { Money, Price }

// `joined` is the first day as a member, and `left` is the first day after that as a former one.
pub data Member is Json { name: Text, joined: Date, left: Date? = none }
  where left is not some(day) or joined.day_number() < day.day_number(), "left must be after joined"

// The days from `from` up to, but not including, `until`.
pub data Period { from: DayNumber, until: DayNumber } where from < until

pub data NobodyToPay { day: Date }

pub spec fn is_member_on(member: Member, day: Int) -> Bool {
  member.joined.day_number() <= day and (member.left is not some(left) or day < left.day_number())
}

// What the cover before `day` costs, if the premium is spread evenly over its period.
pub spec fn cents_before(premium: Int, period: Period, day: Int) -> Int {
  premium * (min(max(day, period.from), period.until) - period.from) / (period.until - period.from)
}

pub spec fn headcount(members: [Member], day: Int) -> Int {
  members.count(member => is_member_on(member, day))
}

// The most that a member may be asked to pay for the cover before `until`: an equal share of each
// day on which they belonged, rounded up to a cent, and nothing for any other day.
pub spec fn most_due(
  premium: Int,
  period: Period,
  members: [Member],
  member: Member,
  until: Int,
) -> Int {
  decreases until - period.from

  if until <= period.from { return 0 }
  day = until - 1
  earlier = most_due(premium, period, members, member, day)
  sharers = headcount(members, day)
  if not is_member_on(member, day) or sharers == 0 { return earlier }
  cost = cents_before(premium, period, until) - cents_before(premium, period, day)
  earlier + cost.ceil_div(sharers)
}

// Returns each member's share of a premium. Weighting the whole premium by days of membership
// wouldn't do, since a newcomer would then help to pay for the time when there were fewer to share.
pub fn share(premium: Price, period: Period, members: [Member]) -> List<Money> fails NobodyToPay {
  claim if succeeds {
    result.size == members.size and result.sum(part => part.units) == premium.units
  }

  claim if succeeds {
    every at, part in result {
      0 <= part.units <= most_due(premium.units, period, members, members[at], period.until)
    }
  }

  claim if every day in period.from..period.until {
    any member in members { is_member_on(member, day) }
  } {
    succeeds
  }

  var shares = List<Money>.filled(members.size, 0), day = period.from
  while day < period.until {
    invariant shares.sum(part => part.units) == cents_before(premium.units, period, day)

    until = next_change(members, day, period.until)
    cost = cost_before(premium, period, until) - cost_before(premium, period, day)
    weights = members.map(member => Int(member.is_present(day)))
    parts = cost.split_by_weights(weights) else fail NobodyToPay { day: Date.from_day_number(day) }
    prove weights.sum() == headcount(members, day)
    prove every at, part in parts {
      0
        <= part.units
        <= most_due(premium.units, period, members, members[at], until)
          - most_due(premium.units, period, members, members[at], day)
    } by {
      due_over_stretch(premium.units, period, members, at, day, until)
    }

    add_each(edit shares, parts)
    day = until
  }

  shares
}

fn Member.is_present(self, day: DayNumber) -> Bool {
  claim result == is_member_on(self, day)

  if @left is some(left) and left.day_number() <= day { return false }
  @joined.day_number() <= day
}

// Returns the first day after `day` on which someone joins or leaves, or `limit` if that's sooner.
fn next_change(members: [Member], day: DayNumber, limit: DayNumber) -> DayNumber {
  require day < limit
  claim day < result <= limit
  claim every member in members { is_unchanged(member, day, result) }

  var soonest = limit
  for member in members {
    if day < member.joined.day_number() < soonest { soonest = member.joined.day_number() }
    if member.left is some(left) and day < left.day_number() < soonest {
      soonest = left.day_number()
    }
  }

  soonest
}

spec fn is_unchanged(member: Member, from: Int, until: Int) -> Bool {
  not (from < member.joined.day_number() < until)
    and not (member.left is some(left) and from < left.day_number() < until)
}

// Rounding this running total, and not each stretch's own cost, means that no cent is lost.
fn cost_before(premium: Price, period: Period, day: DayNumber) -> Money {
  require period.from <= day <= period.until
  claim result.units == cents_before(premium.units, period, day)

  premium.mul_div(day - period.from, period.until - period.from, :floor) else never
}

fn add_each(edit totals: List<Money>, amounts: [Money]) {
  require totals.size == amounts.size
  claim totals.size == amounts.size
  claim every at, total in totals { total == (old totals)[at] + amounts[at] }
  claim totals.sum(total => total.units)
    == (old totals).sum(total => total.units) + amounts.sum(amount => amount.units)

  for at, amount in amounts { totals[at] += amount }
}

// While nobody joins or leaves, a member's daily shares cover an equal share of the whole stretch.
proof fn due_over_stretch(
  premium: Int,
  period: Period,
  members: [Member],
  at: Int,
  from: Int,
  until: Int,
) {
  require 0 <= at < members.size, period.from <= from <= until, headcount(members, from) > 0
  require every member in members { is_unchanged(member, from, until) }

  spec due = most_due(premium, period, members, members[at], until)
    - most_due(premium, period, members, members[at], from)
  spec cost = cents_before(premium, period, until) - cents_before(premium, period, from)
  claim if is_member_on(members[at], from) {
    due * headcount(members, from) >= cost
  } else {
    due == 0
  }

  decreases until - from

  if until > from {
    due_over_stretch(premium, period, members, at, from, until - 1)
    count_same(
      members,
      member => is_member_on(member, until - 1),
      member => is_member_on(member, from),
    )
  }
}
