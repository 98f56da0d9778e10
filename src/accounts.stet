// Adds up each member's shares, surcharges and payments, to say what they pay or get.
part balance

import json { Json }
import ./history { History, Payment, names_one_member, premium_and_payment_cents }
import ./members { Member }
import ./money { Money, absolute_cents, subtotals_fit }
import ./policy { Policy }
import ./replay { gross_cents, total_cents }
import ./shares { Year, are_shared_fairly }
import ./surcharges { Bill, Surcharge, cents_surcharged, surcharge_on }

// One member's totals. A positive adjustment is for them to pay, and a negative one is their
// refund.
pub data Account is Json {
  member: Text,
  ordinary: Money,
  surcharge_before: Money,
  surcharge_after: Money,
  paid: Money,
  adjustment: Money,
}

spec fn cents_shared(years: [Year], member: Int) -> Int {
  years.sum(year => year.shares.get(member)?.units else 0)
}

spec fn cents_paid(payments: [Payment], name: Str) -> Int {
  payments.sum(payment => if payment.member == name { payment.amount.units } else { 0 })
}

pub spec fn are_accounts_for(
  accounts: [Account],
  history: History,
  years: [Year],
  before: Bill,
  after: Bill,
) -> Bool {
  accounts.size == history.members.size
    and every at, account in accounts { is_account_for(account, history, at, years, before, after) }
}

spec fn is_account_for(
  account: Account,
  history: History,
  at: Int,
  years: [Year],
  before: Bill,
  after: Bill,
) -> Bool {
  0 <= at < history.members.size
    and account.member == history.members[at].name
    and account.ordinary.units == cents_shared(years, at)
    and account.surcharge_before.units == cents_surcharged(before.surcharges, account.member)
    and account.surcharge_after.units == cents_surcharged(after.surcharges, account.member)
    and account.paid.units == cents_paid(history.payments, account.member)
    and account.paid.units + account.adjustment.units
      == account.ordinary.units + account.surcharge_after.units
}

// Whichever way they go, the adjustments together are no more than the premiums and payments.
pub spec fn adjustments_fit(accounts: [Account], history: History) -> Bool {
  accounts.sum(account => absolute_cents(account.adjustment)) <= premium_and_payment_cents(history)
}

// The surcharges and the ordinary premiums together are no more than the undiscounted premiums.
pub spec fn leaves_room(charged: Bill, policy: Policy) -> Bool {
  every surcharge in charged.surcharges { surcharge.total >= 0 }
    and charged.surcharges.sum(surcharge => surcharge.total.units)
        + total_cents(policy, :listed, [])
      <= gross_cents(policy, :listed)
}

// Returns an account for each member, in the history's order.
pub fn draw_up_accounts(
  history: History,
  years: [Year],
  before: Bill,
  after: Bill,
) -> List<Account> {
  proved require premium_and_payment_cents(history) < 1 << 63
  proved require are_shared_fairly(years, history.policy, history.members)
  proved require leaves_room(before, history.policy), leaves_room(after, history.policy)
  claim never panics
  claim are_accounts_for(result, history, years, before, after)

  List.filled_by(history.members.size, at => account_for(history, at, years, before, after))
}

fn account_for(history: History, at: Size, years: [Year], before: Bill, after: Bill) -> Account {
  require at < history.members.size
  proved require premium_and_payment_cents(history) < 1 << 63
  proved require are_shared_fairly(years, history.policy, history.members)
  proved require leaves_room(before, history.policy), leaves_room(after, history.policy)
  claim never panics
  claim is_account_for(result, history, at, years, before, after)

  name = history.members[at].name
  prove every year in years {
    year.shares.size == history.members.size
      and 0 <= year.shares[at].units <= year.ordinary_premium.units
  }

  prove years.sum(year => year.ordinary_premium.units) == total_cents(history.policy, :listed, [])
  proof subtotals_fit(
    years,
    year => year.shares.get(at)?.units else 0,
    year => year.ordinary_premium.units,
  )
  proof subtotals_fit(
    history.payments,
    payment => if payment.member == name { payment.amount.units } else { 0 },
    payment => absolute_cents(payment.amount),
  )

  ordinary = years.sum(year => year.shares[at])
  prove 0 <= ordinary.units <= total_cents(history.policy, :listed, [])
  surcharge_after = surcharge_on(after, name)
  paid = history.payments.sum(payment => if payment.member == name { payment.amount } else { 0 })
  Account {
    member: name,
    ordinary,
    surcharge_before: surcharge_on(before, name),
    surcharge_after,
    paid,
    adjustment: ordinary + surcharge_after - paid,
  }
}
