// Recalculates a shared car's premiums when fault for an old accident changes, and says what each
// present or former member pays or gets back. Build or decode a `History`, and call `settle`, or
// `estimate` to see the rises still to come as well.
pub module

import ./src/accidents
import ./src/accounts
import ./src/carrying {
  cents_adjusted, cents_left, is_left_from, leave_small_sums, nothing_is_forgiven,
}
import ./src/coming
import ./src/history
import ./src/ladder
import ./src/members
import ./src/money { absolute_cents }
import ./src/outlook { estimate_in_full }
import ./src/policy
import ./src/replay
import ./src/report
import ./src/settlement { settle_in_full }
import ./src/shares
import ./src/surcharges

// What goes in.
pub type History = history.History
pub type Policy = policy.Policy
pub type Ladder = ladder.Ladder
pub type Rung = ladder.Rung
pub type Discounts = ladder.Discounts
pub type Renewal = policy.Renewal
pub type Protection = policy.Protection
pub type Years = policy.Years
pub type Member = members.Member
pub type Accident = accidents.Accident
pub type Fault = accidents.Fault
pub type Payment = history.Payment
pub type Deposit = history.Deposit
pub type Decisions = accidents.Decisions
pub type Assumptions = coming.Assumptions

// What comes back.
pub type Settlement = settlement.Settlement
pub type Bill = surcharges.Bill
pub type Quote = replay.Quote
pub type Surcharge = surcharges.Surcharge
pub type Year = shares.Year
pub type Account = accounts.Account
pub type Carried = settlement.Carried
pub type Estimate = outlook.Estimate
pub type Outlook = outlook.Outlook
pub type ComingYear = outlook.ComingYear
pub type ClosingAccount = outlook.ClosingAccount
pub type Problem = history.Problem

pub type Money = money.Money
pub type Price = money.Price
pub type Percent = money.Percent

// Says what each member pays or gets back under the insurer's new decisions. Years and accounts are
// in the history's order, and surcharges are in date order. Adjustments that are smaller than
// `minimum` are left for next time, in `carried`. If they don't cancel out, the member with the
// largest adjustment carries the difference, unless that adjustment is smaller than the minimum or
// the difference isn't. Then nothing is left.
pub fn settle(history: History, decisions: Decisions, minimum: Price? = none) -> Settlement
    fails Problem {
  spec in_full = settle_in_full(history, decisions)

  claim never panics
  claim terminates

  // A minimum has no bearing on what's refused, or why.
  claim succeeds == (settle_in_full(history, decisions) succeeds)
  claim if fails problem {
    settle_in_full(history, decisions) fails same and same == problem
  }

  // Without one, all that's proved in src/settlement.stet holds here too.
  claim if succeeds and minimum is none { result == in_full }

  // With one, the small adjustments are left, the largest carries their total, and nothing else
  // changes.
  claim if succeeds { is_left_from(result, in_full, minimum) }

  // Whatever is left, the neighbors' adjustments add up exactly to the insurer's.
  claim if succeeds { cents_adjusted(result) == result.insurer_adjustment.units }

  // No minimum makes someone pay who otherwise wouldn't.
  claim if succeeds {
    every at, account in result.accounts {
      if account.adjustment > 0 { in_full.accounts[at].adjustment > 0 }
    }
  }

  // Every sum that's left for next time is smaller than the minimum.
  claim if succeeds and minimum is some(least) and result.carried is some(carried) {
    every left in carried { 0 < absolute_cents(left.amount) < least.units }
  }

  // Nothing is forgiven.
  claim if succeeds {
    every at, account in result.accounts {
      account.adjustment.units + cents_left(result, account.member)
        == in_full.accounts[at].adjustment.units
    }
  } by {
    prove in_full.accounts.count(other => other.member == account.member)
      == history.members.count(member => member.name == account.member)
    nothing_is_forgiven(result, in_full, minimum, at)
  }

  leave_small_sums(settle_in_full(history, decisions), minimum)
}

// Settles as `settle` does, and then carries the replay on past the last renewal, with no more
// claims, to say what each member has still to come and would pay or get to close.
// Closing has no next time, so `minimum` applies to the settlement alone.
pub fn estimate(
  history: History,
  decisions: Decisions,
  assumptions: Assumptions = Assumptions {},
  minimum: Price? = none,
) -> Estimate fails Problem {
  spec in_full = estimate_in_full(history, decisions, assumptions)

  claim never panics
  claim terminates

  claim succeeds == (estimate_in_full(history, decisions, assumptions) succeeds)
  claim if fails problem {
    estimate_in_full(history, decisions, assumptions) fails same and same == problem
  }

  // No minimum changes what anyone pays or gets to close, or anything else in the outlook.
  claim if succeeds { result.outlook == in_full.outlook }
  claim if succeeds { result.settlement == settle(history, decisions, minimum) }

  estimated = estimate_in_full(history, decisions, assumptions)
  Estimate { ..estimated, settlement: leave_small_sums(estimated.settlement, minimum) }
}

// Writes what `settle` returned for people to read.
pub fn render(settled: Settlement) -> Text { report.render(settled) }

// Does the same for an estimate's outlook.
pub fn render_outlook(coming: Outlook) -> Text { report.render_outlook(coming) }
