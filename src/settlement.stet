// The heart of the library: `settle_in_full` says who pays or gets what when the insurer changes
// its mind.
part refusals

import json { Json }
import ./accidents { Accident, Decisions, in_date_order, is_blameless, redecide }
import ./accounts { Account, accounts_balance, are_accounts_for, draw_up_accounts }
import ./fairness { fewer_faults_cost_no_more }
import ./history {
  History, Problem, fits_together, has_absent_driver, is_mistake_in, premium_and_payment_cents,
}
import ./members { Member, is_member_on, misses, nothing_due_if_missed }
import ./money { Money, absolute_cents, subtotals_fit }
import ./policy { Policy, cents_at }
import ./shares {
  Year, are_shared_fairly, has_nobody_on, is_never_without_members, is_shared_alone, period_of,
  share_ordinary_premiums,
}
import ./surcharges {
  Bill, bill, cents_surcharged, is_bill_for, same_start_same_surcharge, total_cents,
}

// A sum that's left for next time. It's positive if the member still owes it, and negative if
// they're still owed it.
pub data Carried is Json { member: Text, amount: Money }

// `before` is the bill under the insurer's earlier decisions, and `after` under its new ones. A
// positive `insurer_adjustment` is owed to the insurer, and a negative one is its refund.
// `carried` is in the members' order, and is none if no minimum was given.
pub data Settlement is Json {
  before: Bill,
  after: Bill,
  years: List<Year>,
  accounts: List<Account>,
  insurer_adjustment: Money,
  carried: List<Carried>? = none,
}

// Settles with no minimum. Years and accounts are in the history's order, and surcharges are in
// date order.
pub fn settle_in_full(history: History, decisions: Decisions) -> Settlement fails Problem {
  spec earlier = in_date_order(history.accidents)
  spec revised = redecide(earlier, decisions)

  // No history makes it overflow, panic in another way, or loop forever.
  claim never panics
  claim terminates

  // A history is settled if and only if it's sound, and a refusal names a problem that it has.
  claim succeeds == is_sound(history, decisions)
  claim if fails problem { is_problem_with(problem, history, decisions) }

  // Each renewal is on exactly one rung, and each accident costs the rise that it caused.
  claim if succeeds { is_bill_for(result.before, history.policy, earlier) }
  claim if succeeds { is_bill_for(result.after, history.policy, revised) }

  // A cleared driver bears no surcharge for that accident.
  claim if succeeds {
    every surcharge in result.after.surcharges {
      if decisions.get(surcharge.accident.id) is some(:cleared) {
        surcharge.total == 0 and every rise in surcharge.rises { rise == 0 }
      }
    }
  }

  // Nobody shares ordinary premiums from before joining, or from after leaving.
  claim if succeeds {
    are_shared_fairly(result.years, history.policy, history.members)
  }

  // No accident or decision has any bearing on those shares.
  claim if succeeds {
    identical(result.years, share_ordinary_premiums(history.policy, history.members))
  }

  // Nor does any other year.
  claim if succeeds {
    every at, year in result.years { is_shared_alone(year, history.policy, at, history.members) }
  }

  // Not even an odd cent falls on someone who was no member at any time in that year.
  claim if succeeds {
    every at, year in result.years {
      every who, member in history.members {
        if misses(member, period_of(history.policy, at)) { year.shares[who] == 0 }
      }
    }
  } by {
    outsiders_pay_nothing(result.years, history.policy, history.members)
  }

  // Someone who is at fault for no accident has no surcharge at all.
  claim if succeeds {
    every account in result.accounts {
      if is_blameless(account.member, revised) { account.surcharge_after == 0 }
    }
  } by {
    blameless_pay_nothing(result.after, history.policy, revised, account.member)
  }

  // Nobody is charged for an accident from before they joined, or after they left.
  claim if succeeds {
    every surcharge in result.before.surcharges + result.after.surcharges {
      every member in history.members {
        if member.name == surcharge.accident.driver {
          is_member_on(member, surcharge.accident.date.day_number())
        }
      }
    }
  } by {
    drivers_were_members(history, earlier, revised, result.before, result.after)
  }

  // A surcharge changes only if the decision changed on its own accident, or on an earlier one.
  claim if succeeds {
    every at, surcharge in result.after.surcharges {
      if every done in 0..=at { revised[done].fault == earlier[done].fault } {
        surcharge == result.before.surcharges[at]
      }
    }
  } by {
    same_start_same_surcharge(history.policy, result.after, revised, result.before, earlier, at)
  }

  // Each member ends up having paid for those shares and their own accidents, and nothing else.
  claim if succeeds {
    are_accounts_for(result.accounts, history, result.years, result.before, result.after)
  }

  // This settles in full. A minimum is applied afterward, in src/carrying.stet.
  claim if succeeds { result.carried is none }

  // This leaves room for an estimate to add to an adjustment, and for a minimum to add up several.
  claim if succeeds {
    result.accounts.sum(account => absolute_cents(account.adjustment))
      <= premium_and_payment_cents(history)
  }

  // The neighbors' adjustments add up exactly to the insurer's.
  claim if succeeds {
    result.insurer_adjustment.units
      == total_cents(history.policy, revised) - total_cents(history.policy, earlier)
  }

  claim if succeeds {
    result.accounts.sum(account => account.adjustment.units) == result.insurer_adjustment.units
  }

  // Clearing drivers never makes the insurance dearer.
  claim if succeeds and every _, fault in decisions { fault is :cleared } {
    result.insurer_adjustment <= 0
  } by {
    clearing_costs_no_more(history.policy, earlier, revised)
  }

  history.check()
  for id, _ in decisions {
    if not history.accidents.any(accident => accident.id == id) { fail :unknown_accident(id) }
  }

  years = share_ordinary_premiums(history.policy, history.members)
  accidents = in_date_order(history.accidents)
  proof order_changes_no_premium(history.policy, history.accidents, accidents)

  before = bill(history.policy, accidents)
  after = bill(history.policy, redecide(accidents, decisions))

  prove premium_and_payment_cents(history) < 1 << 63
  proof subtotals_fit(
    history.payments,
    payment => payment.amount.units,
    payment => absolute_cents(payment.amount),
  )

  // Otherwise a missing payment or a mistyped rule would be passed off as the insurer's adjustment.
  paid = history.payments.sum(payment => payment.amount)
  if paid != before.total {
    fail :payments_differ(paid, before.quotes.map(quote => quote.premium))
  }

  accounts = draw_up_accounts(history, years, before, after)
  proof accounts_balance(accounts, history, years, before, after)
  Settlement { before, after, years, accounts, insurer_adjustment: after.total - before.total }
}

proof fn clearing_costs_no_more(policy: Policy, earlier: [Accident], revised: [Accident]) {
  require revised.size == earlier.size
  require every at, accident in revised {
    accident.date == earlier[at].date
      and (accident.fault is :cleared or earlier[at].fault is :at_fault)
  }

  claim total_cents(policy, revised) <= total_cents(policy, earlier)

  prove every year in 0..policy.renewals.size {
    cents_at(policy, revised, year) <= cents_at(policy, earlier, year)
  } by {
    fewer_faults_cost_no_more(policy, revised, earlier, year)
  }
}

proof fn outsiders_pay_nothing(years: [Year], policy: Policy, members: [Member]) {
  require are_shared_fairly(years, policy, members)
  claim every at, year in years {
    every who, member in members {
      if misses(member, period_of(policy, at)) { year.shares[who] == 0 }
    }
  } by {
    period = period_of(policy, at)
    nothing_due_if_missed(cents_at(policy, [], at), period, members, member, period.until)
  }
}

proof fn blameless_pay_nothing(charged: Bill, policy: Policy, accidents: [Accident], name: Str) {
  require is_bill_for(charged, policy, accidents)
  claim if is_blameless(name, accidents) { cents_surcharged(charged.surcharges, name) == 0 }
}

// Sorting the accidents and deciding them again changes no driver and no date.
proof fn drivers_were_members(
  history: History,
  earlier: [Accident],
  revised: [Accident],
  before: Bill,
  after: Bill,
) {
  require fits_together(history), is_permutation(earlier, history.accidents)
  require revised.size == earlier.size
  require every at, accident in revised {
    accident.driver == earlier[at].driver and accident.date == earlier[at].date
  }

  require is_bill_for(before, history.policy, earlier), is_bill_for(after, history.policy, revised)
  claim every surcharge in before.surcharges + after.surcharges {
    not has_absent_driver(surcharge.accident, history.members)
  }

  prove every accident in earlier { not has_absent_driver(accident, history.members) }
  prove every accident in revised { not has_absent_driver(accident, history.members) }
}
