// The heart of the library: `settle_in_full` says who pays or gets what when the insurer changes
// its mind. src/promises.stet proves what that guarantees the neighbors.
part promises, refusals

import json { Json }
import ./accidents { Accident, Decisions, in_date_order, is_blameless, redecide }
import ./accounts { Account, accounts_balance, adjustments_fit, are_accounts_for, draw_up_accounts }
import ./fairness { fewer_faults_cost_no_more }
import ./history {
  History, Problem, fits_together, has_absent_driver, is_mistake_in, premium_and_payment_cents,
}
import ./members { is_member_on, misses, nothing_due_if_missed }
import ./money { Money, absolute_cents, subtotals_fit }
import ./policy { Policy }
import ./replay { cents_at, total_cents }
import ./shares {
  Year, are_shared_fairly, has_nobody_on, is_never_without_members, is_shared_alone, period_of,
  share_ordinary_premiums,
}
import ./surcharges { Bill, bill, cents_surcharged, is_bill_for, same_start_same_surcharge }

// A sum that's left for next time. It's positive if the member still owes it, and negative if
// they're still owed it.
pub data Carried is Json { member: Text, amount: Money }

// `before` is the bill under the insurer's earlier decisions, and `after` under its new ones. A
// positive `insurer_adjustment` is owed to the insurer, and a negative one is its refund.
// `carried` is in the members' order, and is none if no minimum was given.
pub data Settlement is Json {
  before: Bill,
  after: Bill,
  years: List<Year>,
  accounts: List<Account>,
  insurer_adjustment: Money,
  carried: List<Carried>? = none,
}

// Settles with no minimum. Years and accounts are in the history's order, and surcharges are in
// date order.
pub fn settle_in_full(history: History, decisions: Decisions) -> Settlement fails Problem {
  spec earlier = in_date_order(history.accidents)
  spec revised = redecide(earlier, decisions)

  // No history makes it overflow, panic in another way, or loop forever.
  claim never panics
  claim terminates

  // A history is settled if and only if it's sound, and a refusal names a problem that it has.
  claim succeeds == is_sound(history, decisions)
  claim if fails problem { is_problem_with(problem, history, decisions) }

  // Each renewal is on exactly one rung, and each accident costs the rise that it caused.
  claim if succeeds { is_bill_for(result.before, history.policy, :listed, earlier) }
  claim if succeeds { is_bill_for(result.after, history.policy, :listed, revised) }

  // Nobody shares ordinary premiums from before joining, or from after leaving. No accident,
  // decision or other year has any bearing on a year's shares.
  claim if succeeds {
    are_shared_fairly(result.years, history.policy, history.members)
  }

  claim if succeeds {
    every at, year in result.years { is_shared_alone(year, history.policy, at, history.members) }
  }

  // Each member ends up having paid for those shares and their own accidents, and nothing else.
  claim if succeeds {
    are_accounts_for(result.accounts, history, result.years, result.before, result.after)
  }

  // The neighbors' adjustments add up exactly to the insurer's.
  claim if succeeds {
    result.insurer_adjustment.units
      == total_cents(history.policy, :listed, revised)
        - total_cents(history.policy, :listed, earlier)
  }

  claim if succeeds {
    result.accounts.sum(account => account.adjustment.units) == result.insurer_adjustment.units
  }

  // Nothing is carried yet, and there's room for a minimum or an estimate to add to the
  // adjustments.
  claim if succeeds {
    result.carried is none and adjustments_fit(result.accounts, history)
  }

  history.check()
  for id, _ in decisions {
    if not history.accidents.any(accident => accident.id == id) { fail :unknown_accident(id) }
  }

  years = share_ordinary_premiums(history.policy, history.members)
  accidents = in_date_order(history.accidents)
  proof order_changes_no_premium(history.policy, history.accidents, accidents)

  before = bill(history.policy, :listed, accidents)
  after = bill(history.policy, :listed, redecide(accidents, decisions))

  prove premium_and_payment_cents(history) < 1 << 63
  proof subtotals_fit(
    history.payments,
    payment => payment.amount.units,
    payment => absolute_cents(payment.amount),
  )

  // Otherwise a missing payment or a mistyped rule would be passed off as the insurer's adjustment.
  paid = history.payments.sum(payment => payment.amount)
  if paid != before.total {
    fail :payments_differ(paid, before.quotes.map(quote => quote.premium))
  }

  accounts = draw_up_accounts(history, years, before, after)
  proof accounts_balance(accounts, history, years, before, after)
  Settlement { before, after, years, accounts, insurer_adjustment: after.total - before.total }
}
