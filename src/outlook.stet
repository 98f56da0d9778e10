// Estimates the rises still to come, and says what each member would pay or get to close.
import json { Json }
import ./accidents { Decisions, in_date_order, redecide }
import ./coming { Assumptions, base_premiums, coming_bill, replay_coming, years_behind }
import ./history { History, Problem }
import ./money { Money }
import ./settlement { Account, Settlement, settle, surcharge_on }
import ./surcharges { Bill }

// The ordinary premium of a coming renewal is shared with nobody yet.
pub data ComingYear is Json { year: Int, base_premium: Money, ordinary_premium: Money }

// `to_close` is the member's adjustment, plus what's to come, less their deposits. If it's positive
// it's for them to pay, and if it's negative it's their refund.
pub data ClosingAccount is Json { member: Text, to_come: Money, deposit: Money, to_close: Money }

// `before` and `after` are the bills for the coming renewals alone, under the insurer's earlier and
// new decisions.
pub data Outlook is Json {
  before: Bill,
  after: Bill,
  years: List<ComingYear>,
  accounts: List<ClosingAccount>,
}

pub data Estimate { settlement: Settlement, outlook: Outlook }

// Accounts are in the history's order, and surcharges are in date order.
pub fn estimate(
  history: History,
  decisions: Decisions,
  assumptions: Assumptions = Assumptions {},
) -> Estimate fails Problem {
  settlement = settle(history, decisions)
  policy = history.policy
  earlier = in_date_order(history.accidents)
  revised = redecide(earlier, decisions)
  count = max(years_behind(policy, earlier), years_behind(policy, revised))
  bases = base_premiums(history, assumptions, count)

  var years = List<ComingYear>()
  for ahead, quote in replay_coming(policy, bases, []) {
    years.push(ComingYear {
      year: Int(policy.next_renewal.year) + ahead,
      base_premium: bases[ahead],
      ordinary_premium: quote.premium,
    })
  }

  before = coming_bill(policy, bases, earlier)
  after = coming_bill(policy, bases, revised)
  accounts = settlement.accounts.map(account => closing_account(history, account, after))
  Estimate { settlement, outlook: Outlook { before, after, years, accounts } }
}

fn closing_account(history: History, account: Account, coming: Bill) -> ClosingAccount {
  to_come = surcharge_on(coming, account.member)
  deposit = history.held_for(account.member)
  ClosingAccount {
    member: account.member,
    to_come,
    deposit,
    to_close: account.adjustment + to_come - deposit,
  }
}
