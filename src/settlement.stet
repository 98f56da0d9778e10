// The heart of the library: `settle_in_full` says who pays or gets what when the insurer changes
// its mind.
part balance, refusals

import json { Json }
import time { Date }
import ./accidents { Accident, Decisions, in_date_order, redecide }
import ./fairness { fewer_faults_cost_no_more, is_no_worse }
import ./history {
  History, Payment, Problem, fits_together, has_absent_driver, is_mistake_in, names_one_member,
  premium_and_payment_cents,
}
import ./members {
  Member, Period, are_equal_shares, has_members_throughout, is_gap, is_member_on, misses, most_due,
  nothing_due_if_missed, share, treats_alike,
}
import ./money { Money, absolute_cents, subtotals_fit }
import ./policy { Policy, cents_at, gross_cents, year_end }
import ./surcharges { Bill, Surcharge, bill, is_bill_for, same_start_same_surcharge, total_cents }

// The premium that a renewal would have had with no at-fault accidents. `shares` has an amount for
// each member.
pub data Year is Json { starts: Date, ordinary_premium: Money, shares: List<Money> }

// One member's totals. A positive adjustment is for them to pay, and a negative one is their
// refund.
pub data Account is Json {
  member: Text,
  ordinary: Money,
  surcharge_before: Money,
  surcharge_after: Money,
  paid: Money,
  adjustment: Money,
}

// A sum that's left for next time. It's positive if the member still owes it, and negative if
// they're still owed it.
pub data Carried is Json { member: Text, amount: Money }

// `before` is the bill under the insurer's earlier decisions, and `after` under its new ones. A
// positive `insurer_adjustment` is owed to the insurer, and a negative one is its refund.
// `carried` is in the members' order, and is none if no minimum was given.
pub data Settlement is Json {
  before: Bill,
  after: Bill,
  years: List<Year>,
  accounts: List<Account>,
  insurer_adjustment: Money,
  carried: List<Carried>? = none,
}

// Settles with no minimum. Years and accounts are in the history's order, and surcharges are in
// date order.
pub fn settle_in_full(history: History, decisions: Decisions) -> Settlement fails Problem {
  spec earlier = in_date_order(history.accidents)
  spec revised = redecide(earlier, decisions)

  // No history makes it overflow, panic in another way, or loop forever.
  claim never panics
  claim terminates

  // A history is settled if and only if it's sound, and a refusal names a problem that it has.
  claim succeeds == is_sound(history, decisions)
  claim if fails problem { is_problem_with(problem, history, decisions) }

  // Each renewal is on exactly one rung, and each accident costs the rise that it caused.
  claim if succeeds { is_bill_for(result.before, history.policy, earlier) }
  claim if succeeds { is_bill_for(result.after, history.policy, revised) }

  // A cleared driver bears no surcharge for that accident.
  claim if succeeds {
    every surcharge in result.after.surcharges {
      if decisions.get(surcharge.accident.id) is some(:cleared) {
        surcharge.total == 0 and every rise in surcharge.rises { rise == 0 }
      }
    }
  }

  // Nobody shares ordinary premiums from before joining, or from after leaving.
  claim if succeeds {
    are_shared_fairly(result.years, history.policy, history.members)
  }

  // No accident or decision has any bearing on those shares.
  claim if succeeds {
    identical(result.years, share_ordinary_premiums(history.policy, history.members))
  }

  // Nor does any other year.
  claim if succeeds {
    every at, year in result.years { is_shared_alone(year, history.policy, at, history.members) }
  }

  // Not even an odd cent falls on someone who was no member at any time in that year.
  claim if succeeds {
    every at, year in result.years {
      every who, member in history.members {
        if misses(member, period_of(history.policy, at)) { year.shares[who] == 0 }
      }
    }
  } by {
    outsiders_pay_nothing(result.years, history.policy, history.members)
  }

  // Someone who is at fault for no accident has no surcharge at all.
  claim if succeeds {
    every account in result.accounts {
      if is_blameless(account.member, revised) { account.surcharge_after == 0 }
    }
  } by {
    blameless_pay_nothing(result.after, history.policy, revised, account.member)
  }

  // Nobody is charged for an accident from before they joined, or after they left.
  claim if succeeds {
    every surcharge in result.before.surcharges + result.after.surcharges {
      every member in history.members {
        if member.name == surcharge.accident.driver {
          is_member_on(member, surcharge.accident.date.day_number())
        }
      }
    }
  } by {
    drivers_were_members(history, earlier, revised, result.before, result.after)
  }

  // A surcharge changes only if the decision changed on its own accident, or on an earlier one.
  claim if succeeds {
    every at, surcharge in result.after.surcharges {
      if every done in 0..=at { revised[done].fault == earlier[done].fault } {
        surcharge == result.before.surcharges[at]
      }
    }
  } by {
    same_start_same_surcharge(history.policy, result.after, revised, result.before, earlier, at)
  }

  // Each member ends up having paid for those shares and their own accidents, and nothing else.
  claim if succeeds {
    result.accounts.size == history.members.size and every at, account in result.accounts {
      is_account_for(account, history, at, result.years, result.before, result.after)
    }
  }

  // This settles in full. A minimum is applied afterward, in src/carrying.stet.
  claim if succeeds { result.carried is none }

  // This leaves room for an estimate to add to an adjustment, and for a minimum to add up several.
  claim if succeeds {
    result.accounts.sum(account => absolute_cents(account.adjustment))
      <= premium_and_payment_cents(history)
  }

  // The neighbors' adjustments add up exactly to the insurer's.
  claim if succeeds {
    result.insurer_adjustment.units
      == total_cents(history.policy, revised) - total_cents(history.policy, earlier)
  }

  claim if succeeds {
    result.accounts.sum(account => account.adjustment.units) == result.insurer_adjustment.units
  }

  // Clearing drivers never makes the insurance dearer.
  claim if succeeds and every _, fault in decisions { fault is :cleared } {
    result.insurer_adjustment <= 0
  } by {
    clearing_costs_no_more(history.policy, earlier, revised)
  }

  history.check()
  for id, _ in decisions {
    if not history.accidents.any(accident => accident.id == id) { fail :unknown_accident(id) }
  }

  years = share_ordinary_premiums(history.policy, history.members)
  accidents = in_date_order(history.accidents)
  proof order_changes_no_premium(history.policy, history.accidents, accidents)

  before = bill(history.policy, accidents)
  after = bill(history.policy, redecide(accidents, decisions))

  prove premium_and_payment_cents(history) < 1 << 63
  proof subtotals_fit(
    history.payments,
    payment => payment.amount.units,
    payment => absolute_cents(payment.amount),
  )

  // Otherwise a missing payment or a mistyped rule would be passed off as the insurer's adjustment.
  paid = history.payments.sum(payment => payment.amount)
  if paid != before.total {
    fail :payments_differ(paid, before.quotes.map(quote => quote.premium))
  }

  var accounts = List<Account>()
  for at in 0..history.members.size {
    invariant accounts.size == at
    invariant every done, account in accounts {
      is_account_for(account, history, done, years, before, after)
    }

    accounts.push(account_for(history, at, years, before, after))
  }

  proof accounts_balance(accounts, history, years, before, after)
  Settlement { before, after, years, accounts, insurer_adjustment: after.total - before.total }
}

// Each ordinary premium is shared out in full, and each member pays an equal share of the days on
// which they belonged, give or take an odd cent for each stretch.
pub spec fn are_shared_fairly(years: [Year], policy: Policy, members: [Member]) -> Bool {
  years.size == policy.renewals.size
    and every at, year in years { is_shared_fairly(year, policy, at, members) }
}

// The days that a renewal covers.
pub spec fn period_of(policy: Policy, year: Int) -> Period {
  require 0 <= year < policy.renewals.size

  Period {
    from: policy.renewals[year].starts.day_number(),
    until: year_end(policy, year).day_number(),
  }
}

pub spec fn is_shared_fairly(year: Year, policy: Policy, at: Int, members: [Member]) -> Bool {
  require 0 <= at < policy.renewals.size

  premium = cents_at(policy, [], at)
  period = period_of(policy, at)
  year.starts == policy.renewals[at].starts
    and year.ordinary_premium.units == premium
    and year.shares.size == members.size
    and year.shares.sum(part => part.units) == premium
    and every index, part in year.shares {
      0 <= part.units <= most_due(premium, period, members, members[index], period.until)
    }
    and are_equal_shares(year.shares, premium, period, members)
    and treats_alike(year.shares, period, members)
}

// Down to the odd cents, the shares depend only on the year's own premium, days and members.
pub spec fn is_shared_alone(year: Year, policy: Policy, at: Int, members: [Member]) -> Bool {
  require 0 <= at < policy.renewals.size

  if year.ordinary_premium < 0 { return false }
  shares = share(year.ordinary_premium, period_of(policy, at), members) catch _ { return false }
  year.shares == shares
}

fn share_ordinary_premiums(policy: Policy, members: [Member]) -> List<Year> fails Problem {
  proved require gross_cents(policy) < 1 << 63
  claim never panics
  claim if succeeds { are_shared_fairly(result, policy, members) }
  claim if succeeds {
    every at, year in result { is_shared_alone(year, policy, at, members) }
  }

  claim succeeds == is_never_without_members(policy, members)
  claim if fails problem {
    problem is :nobody_to_pay(day) and has_nobody_on(policy, members, day)
  }

  var years = List<Year>()
  for at, quote in policy.replay([]) {
    invariant years.size == at

    // Each year so far has been shared fairly.
    invariant every done, year in years { is_shared_fairly(year, policy, done, members) }

    starts = policy.renewals[at].starts
    period = Period { from: starts.day_number(), until: policy.end_of(at).day_number() }
    shares = share(quote.premium, period, members) catch gap { fail :nobody_to_pay(gap.day) }
    years.push(Year { starts, ordinary_premium: quote.premium, shares })
  }

  years
}

pub spec fn cents_shared(years: [Year], member: Int) -> Int {
  years.sum(year => year.shares.get(member)?.units else 0)
}

pub spec fn cents_surcharged(surcharges: [Surcharge], name: Str) -> Int {
  surcharges.sum(surcharge => if surcharge.accident.driver == name {
    surcharge.total.units
  } else {
    0
  })
}

pub spec fn is_blameless(name: Str, accidents: [Accident]) -> Bool {
  every accident in accidents { accident.driver != name or accident.fault is :cleared }
}

pub spec fn cents_paid(payments: [Payment], name: Str) -> Int {
  payments.sum(payment => if payment.member == name { payment.amount.units } else { 0 })
}

pub spec fn is_account_for(
  account: Account,
  history: History,
  at: Int,
  years: [Year],
  before: Bill,
  after: Bill,
) -> Bool {
  0 <= at < history.members.size
    and account.member == history.members[at].name
    and account.ordinary.units == cents_shared(years, at)
    and account.surcharge_before.units == cents_surcharged(before.surcharges, account.member)
    and account.surcharge_after.units == cents_surcharged(after.surcharges, account.member)
    and account.paid.units == cents_paid(history.payments, account.member)
    and account.paid.units + account.adjustment.units
      == account.ordinary.units + account.surcharge_after.units
}

fn account_for(history: History, at: Size, years: [Year], before: Bill, after: Bill) -> Account {
  require at < history.members.size
  proved require premium_and_payment_cents(history) < 1 << 63
  proved require are_shared_fairly(years, history.policy, history.members)
  proved require leaves_room(before, history.policy), leaves_room(after, history.policy)
  claim never panics
  claim is_account_for(result, history, at, years, before, after)

  name = history.members[at].name
  prove every year in years {
    year.shares.size == history.members.size
      and 0 <= year.shares[at].units <= year.ordinary_premium.units
  }

  prove years.sum(year => year.ordinary_premium.units) == total_cents(history.policy, [])
  proof subtotals_fit(
    years,
    year => year.shares.get(at)?.units else 0,
    year => year.ordinary_premium.units,
  )
  proof subtotals_fit(
    history.payments,
    payment => if payment.member == name { payment.amount.units } else { 0 },
    payment => absolute_cents(payment.amount),
  )

  ordinary = years.sum(year => year.shares[at])
  prove 0 <= ordinary.units <= total_cents(history.policy, [])
  surcharge_after = surcharge_on(after, name)
  paid = history.payments.sum(payment => if payment.member == name { payment.amount } else { 0 })
  Account {
    member: name,
    ordinary,
    surcharge_before: surcharge_on(before, name),
    surcharge_after,
    paid,
    adjustment: ordinary + surcharge_after - paid,
  }
}

pub fn surcharge_on(charged: Bill, name: Str) -> Money {
  proved require every surcharge in charged.surcharges { surcharge.total >= 0 }
  proved require charged.surcharges.sum(surcharge => surcharge.total.units) < 1 << 63
  claim never panics
  claim result.units == cents_surcharged(charged.surcharges, name)
  claim 0 <= result.units <= charged.surcharges.sum(surcharge => surcharge.total.units)

  charged.surcharges.sum(surcharge => if surcharge.accident.driver == name {
    surcharge.total
  } else {
    0
  })
}

// The surcharges and the ordinary premiums together are no more than the undiscounted premiums.
spec fn leaves_room(charged: Bill, policy: Policy) -> Bool {
  every surcharge in charged.surcharges { surcharge.total >= 0 }
    and charged.surcharges.sum(surcharge => surcharge.total.units) + total_cents(policy, [])
      <= gross_cents(policy)
}
