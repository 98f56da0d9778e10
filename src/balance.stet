// Proves that the members' accounts add up to the insurer's bill, and bounds their adjustments so
// that no later sum of them can overflow.
part of accounts

// Every share, surcharge and payment is in exactly one account. So the adjustments add up to what's
// unpaid, and their sizes to no more than the premiums and payments.
pub proof fn accounts_balance(
  accounts: [Account],
  history: History,
  years: [Year],
  before: Bill,
  after: Bill,
) {
  require are_accounts_for(accounts, history, years, before, after)
  require are_shared_fairly(years, history.policy, history.members),
    leaves_room(after, history.policy)
  require every surcharge in after.surcharges {
    names_one_member(history.members, surcharge.accident.driver)
  }

  require every payment in history.payments { names_one_member(history.members, payment.member) }
  claim accounts.sum(account => account.adjustment.units)
    == total_cents(history.policy, :listed, [])
      + after.surcharges.sum(surcharge => surcharge.total.units)
      - history.payments.sum(payment => payment.amount.units)
  claim adjustments_fit(accounts, history)

  members = history.members
  payments = history.payments
  shares_add_up(years, history.policy, members)
  prove accounts.sum(account => account.ordinary.units)
    == range_list(0, members.size).sum(at => cents_shared(years, at))

  surcharges_add_up(after.surcharges, members)
  prove accounts.sum(account => account.surcharge_after.units)
    == members.sum(member => cents_surcharged(after.surcharges, member.name))

  adds_up_by_member(
    payments,
    members,
    payment => payment.member,
    payment => payment.amount.units,
    member => cents_paid(payments, member.name),
  )
  prove accounts.sum(account => account.paid.units)
    == members.sum(member => cents_paid(payments, member.name))

  // For the bound, each payment counts by its size.
  adds_up_by_member(
    payments,
    members,
    payment => payment.member,
    payment => absolute_cents(payment.amount),
    member => absolute_cents_paid(payments, member.name),
  )
  prove accounts.sum(account => absolute_cents_paid(payments, account.member))
    == members.sum(member => absolute_cents_paid(payments, member.name))
  prove every at, account in accounts {
    absolute_cents(account.adjustment)
      <= account.ordinary.units
        + account.surcharge_after.units
        + absolute_cents_paid(payments, account.member)
  } by {
    prove every year in years { (year.shares.get(at)?.units else 0) >= 0 }
    prove account.ordinary >= 0 and account.surcharge_after >= 0
    prove account.paid.units <= absolute_cents_paid(payments, account.member)
    prove -account.paid.units <= absolute_cents_paid(payments, account.member)
  }
}

spec fn absolute_cents_paid(payments: [Payment], name: Str) -> Int {
  payments.sum(payment => if payment.member == name { absolute_cents(payment.amount) } else { 0 })
}

proof fn shares_add_up(years: [Year], policy: Policy, members: [Member]) {
  require are_shared_fairly(years, policy, members)
  claim range_list(0, members.size).sum(at => cents_shared(years, at))
    == total_cents(policy, :listed, [])

  sum_by_rows_or_columns(
    range_list(0, members.size),
    years,
    (at, year) => year.shares.get(at)?.units else 0,
    at => cents_shared(years, at),
    year => year.ordinary_premium.units,
  )
}

pub proof fn surcharges_add_up(surcharges: [Surcharge], members: [Member]) {
  require every surcharge in surcharges { names_one_member(members, surcharge.accident.driver) }
  claim members.sum(member => cents_surcharged(surcharges, member.name))
    == surcharges.sum(surcharge => surcharge.total.units)

  adds_up_by_member(
    surcharges,
    members,
    surcharge => surcharge.accident.driver,
    surcharge => surcharge.total.units,
    member => cents_surcharged(surcharges, member.name),
  )
}

// If each item names one member, then the members' own totals add up to that of all the items.
proof fn adds_up_by_member<T: Exact>(
  items: [T],
  members: [Member],
  name_of: fn(T) -> Str,
  cents: fn(T) -> Int,
  own_total: fn(Member) -> Int,
) {
  require every item in items { names_one_member(members, name_of(item)) }
  require every member in members {
    own_total(member)
      == items.sum(item => if name_of(item) == member.name { cents(item) } else { 0 })
  }

  claim members.sum(own_total) == items.sum(cents)

  prove every item in items {
    members.sum(member => if name_of(item) == member.name { cents(item) } else { 0 }) == cents(item)
  }

  sum_by_rows_or_columns(
    members,
    items,
    (member, item) => if name_of(item) == member.name { cents(item) } else { 0 },
    own_total,
    cents,
  )
}
