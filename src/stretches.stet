// Proves that sharing a premium a stretch at a time keeps each share within its bounds.
part of members

// While nobody joins or leaves, a member's daily shares cover an equal share of the whole stretch.
proof fn due_over_stretch(
  premium: Int,
  period: Period,
  members: [Member],
  at: Int,
  from: Int,
  until: Int,
) {
  require 0 <= at < members.size, period.from <= from <= until, headcount(members, from) > 0
  require every member in members { is_unchanged(member, from, until) }

  spec due = most_due(premium, period, members, members[at], until)
    - most_due(premium, period, members, members[at], from)
  spec cost = cents_before(premium, period, until) - cents_before(premium, period, from)
  claim if is_member_on(members[at], from) {
    due * headcount(members, from) >= cost
  } else {
    due == 0
  }

  claim equal_part(cost, members, members[at], from, :up) <= due

  decreases until - from

  if until > from {
    due_over_stretch(premium, period, members, at, from, until - 1)
    count_same(
      members,
      member => is_member_on(member, until - 1),
      member => is_member_on(member, from),
    )
  }
}

// `until` is the first change after `from`, or else the end of the period.
proof fn stretch_ends_at(period: Period, members: [Member], from: Int, until: Int) {
  require from < until <= period.until, until == period.until or changes_on(members, until)
  require every member in members { is_unchanged(member, from, until) }
  claim stretch_end(period, members, from) == until
  decreases until - from

  if from + 1 < until { stretch_ends_at(period, members, from + 1, until) }
}

// Rounding up adds at most a cent for each stretch, and only a member's dates affect their share.
proof fn same_dates_owe_alike(
  premium: Int,
  period: Period,
  members: [Member],
  one: Member,
  other: Member,
  from: Int,
) {
  require from < period.until, has_same_dates(one, other)
  claim equal_share(premium, period, members, one, from, :up)
      - equal_share(premium, period, members, other, from, :down)
    <= stretch_count(period, members, from)
  decreases period.until - from

  until = stretch_end(period, members, from)
  cost = cents_before(premium, period, until) - cents_before(premium, period, from)
  one_cent_apart(cost, members, one, other, from)
  one_stretch_fewer(period, members, from)
  if until < period.until {
    same_dates_owe_alike(premium, period, members, one, other, until)
  }
}

proof fn one_cent_apart(cost: Int, members: [Member], one: Member, other: Member, day: Int) {
  require has_same_dates(one, other)
  claim equal_part(cost, members, one, day, :up) - equal_part(cost, members, other, day, :down) <= 1
}

proof fn one_stretch_fewer(period: Period, members: [Member], from: Int) {
  require from < period.until

  spec until = stretch_end(period, members, from)
  claim if until < period.until {
    stretch_count(period, members, from) == stretch_count(period, members, until) + 1
  }

  decreases period.until - from

  if from + 1 < period.until { one_stretch_fewer(period, members, from + 1) }
}

proof fn equal_shares_treat_alike(
  shares: [Money],
  premium: Int,
  period: Period,
  members: [Member],
) {
  require are_equal_shares(shares, premium, period, members)
  claim treats_alike(shares, period, members)

  prove every one in 0..members.size {
    every other in 0..members.size {
      if has_same_dates(members[one], members[other]) {
        shares[one].units - shares[other].units <= stretch_count(period, members, period.from)
      }
    }
  } by {
    same_dates_owe_alike(premium, period, members, members[one], members[other], period.from)
  }
}

pub proof fn nothing_due_if_missed(
  premium: Int,
  period: Period,
  members: [Member],
  member: Member,
  until: Int,
) {
  require until <= period.until
  claim if misses(member, period) { most_due(premium, period, members, member, until) == 0 }
  decreases until - period.from

  if until > period.from {
    nothing_due_if_missed(premium, period, members, member, until - 1)
  }
}
