// Proves that the members' accounts add up to the insurer's bill, that clearing a driver can't
// raise it, and that nobody pays for a year that they missed or an accident they didn't cause.
part of settlement

// Every share, surcharge and payment is in exactly one account.
proof fn accounts_balance(
  accounts: [Account],
  history: History,
  years: [Year],
  before: Bill,
  after: Bill,
) {
  require accounts.size == history.members.size
  require every at, account in accounts {
    is_account_for(account, history, at, years, before, after)
  }

  require are_shared_fairly(years, history.policy, history.members)
  require every surcharge in after.surcharges {
    names_one_member(history.members, surcharge.accident.driver)
  }

  require every payment in history.payments { names_one_member(history.members, payment.member) }
  claim accounts.sum(account => account.adjustment.units)
    == total_cents(history.policy, [])
      + after.surcharges.sum(surcharge => surcharge.total.units)
      - history.payments.sum(payment => payment.amount.units)

  members = history.members
  shares_add_up(years, history.policy, members)
  surcharges_add_up(after.surcharges, members)
  payments_add_up(history.payments, members)
  prove accounts.sum(account => account.ordinary.units)
    == range_list(0, members.size).sum(at => cents_shared(years, at))
  prove accounts.sum(account => account.surcharge_after.units)
    == members.sum(member => cents_surcharged(after.surcharges, member.name))
  prove accounts.sum(account => account.paid.units)
    == members.sum(member => cents_paid(history.payments, member.name))
}

// Whichever way they go, the adjustments together are no more than the premiums and payments.
proof fn adjustments_fit(
  accounts: [Account],
  history: History,
  years: [Year],
  before: Bill,
  after: Bill,
) {
  require accounts.size == history.members.size
  require every at, account in accounts {
    is_account_for(account, history, at, years, before, after)
  }

  require are_shared_fairly(years, history.policy, history.members),
    leaves_room(after, history.policy)
  require every surcharge in after.surcharges {
    names_one_member(history.members, surcharge.accident.driver)
  }

  require every payment in history.payments { names_one_member(history.members, payment.member) }
  claim accounts.sum(account => absolute_cents(account.adjustment))
    <= premium_and_payment_cents(history)

  members = history.members
  shares_add_up(years, history.policy, members)
  surcharges_add_up(after.surcharges, members)
  moves_add_up(history.payments, members)
  prove accounts.sum(account => account.ordinary.units)
    == range_list(0, members.size).sum(at => cents_shared(years, at))
  prove accounts.sum(account => account.surcharge_after.units)
    == members.sum(member => cents_surcharged(after.surcharges, member.name))
  prove accounts.sum(account => cents_moved_by(history.payments, account.member))
    == members.sum(member => cents_moved_by(history.payments, member.name))
  prove every at, account in accounts {
    absolute_cents(account.adjustment)
      <= account.ordinary.units
        + account.surcharge_after.units
        + cents_moved_by(history.payments, account.member)
  } by {
    prove every year in years { (year.shares.get(at)?.units else 0) >= 0 }
    prove account.ordinary >= 0 and account.surcharge_after >= 0
    prove account.paid.units <= cents_moved_by(history.payments, account.member)
    prove -account.paid.units <= cents_moved_by(history.payments, account.member)
  }
}

spec fn cents_moved_by(payments: [Payment], name: Str) -> Int {
  payments.sum(payment => if payment.member == name { absolute_cents(payment.amount) } else { 0 })
}

proof fn moves_add_up(payments: [Payment], members: [Member]) {
  require every payment in payments { names_one_member(members, payment.member) }
  claim members.sum(member => cents_moved_by(payments, member.name))
    == payments.sum(payment => absolute_cents(payment.amount))

  prove every payment in payments {
    cents_assigned(members, payment.member, absolute_cents(payment.amount))
      == absolute_cents(payment.amount)
  }

  sum_by_rows_or_columns(
    members,
    payments,
    (member, payment) => if payment.member == member.name {
      absolute_cents(payment.amount)
    } else {
      0
    },
    member => cents_moved_by(payments, member.name),
    payment => absolute_cents(payment.amount),
  )
}

proof fn shares_add_up(years: [Year], policy: Policy, members: [Member]) {
  require are_shared_fairly(years, policy, members)
  claim range_list(0, members.size).sum(at => cents_shared(years, at)) == total_cents(policy, [])

  sum_by_rows_or_columns(
    range_list(0, members.size),
    years,
    (at, year) => year.shares.get(at)?.units else 0,
    at => cents_shared(years, at),
    year => year.ordinary_premium.units,
  )
}

pub proof fn surcharges_add_up(surcharges: [Surcharge], members: [Member]) {
  require every surcharge in surcharges { names_one_member(members, surcharge.accident.driver) }
  claim members.sum(member => cents_surcharged(surcharges, member.name))
    == surcharges.sum(surcharge => surcharge.total.units)

  prove every surcharge in surcharges {
    cents_assigned(members, surcharge.accident.driver, surcharge.total.units)
      == surcharge.total.units
  }

  sum_by_rows_or_columns(
    members,
    surcharges,
    (member, surcharge) => if surcharge.accident.driver == member.name {
      surcharge.total.units
    } else {
      0
    },
    member => cents_surcharged(surcharges, member.name),
    surcharge => surcharge.total.units,
  )
}

proof fn payments_add_up(payments: [Payment], members: [Member]) {
  require every payment in payments { names_one_member(members, payment.member) }
  claim members.sum(member => cents_paid(payments, member.name))
    == payments.sum(payment => payment.amount.units)

  prove every payment in payments {
    cents_assigned(members, payment.member, payment.amount.units) == payment.amount.units
  }

  sum_by_rows_or_columns(
    members,
    payments,
    (member, payment) => if payment.member == member.name { payment.amount.units } else { 0 },
    member => cents_paid(payments, member.name),
    payment => payment.amount.units,
  )
}

spec fn cents_assigned(members: [Member], name: Str, cents: Int) -> Int {
  members.sum(member => if name == member.name { cents } else { 0 })
}

proof fn clearing_costs_no_more(policy: Policy, earlier: [Accident], revised: [Accident]) {
  require revised.size == earlier.size
  require every at, accident in revised {
    accident.date == earlier[at].date
      and (accident.fault is :cleared or earlier[at].fault is :at_fault)
  }

  claim total_cents(policy, revised) <= total_cents(policy, earlier)

  prove every year in 0..policy.renewals.size {
    cents_at(policy, revised, year) <= cents_at(policy, earlier, year)
  } by {
    fewer_faults_cost_no_more(policy, revised, earlier, year)
  }
}

proof fn outsiders_pay_nothing(years: [Year], policy: Policy, members: [Member]) {
  require are_shared_fairly(years, policy, members)
  claim every at, year in years {
    every who, member in members {
      if misses(member, period_of(policy, at)) { year.shares[who] == 0 }
    }
  } by {
    period = period_of(policy, at)
    nothing_due_if_missed(cents_at(policy, [], at), period, members, member, period.until)
  }
}

proof fn blameless_pay_nothing(charged: Bill, policy: Policy, accidents: [Accident], name: Str) {
  require is_bill_for(charged, policy, accidents)
  claim if is_blameless(name, accidents) { cents_surcharged(charged.surcharges, name) == 0 }
}

// Sorting the accidents and deciding them again changes no driver and no date.
proof fn drivers_were_members(
  history: History,
  earlier: [Accident],
  revised: [Accident],
  before: Bill,
  after: Bill,
) {
  require fits_together(history), is_permutation(earlier, history.accidents)
  require revised.size == earlier.size
  require every at, accident in revised {
    accident.driver == earlier[at].driver and accident.date == earlier[at].date
  }

  require is_bill_for(before, history.policy, earlier), is_bill_for(after, history.policy, revised)
  claim every surcharge in before.surcharges + after.surcharges {
    not has_absent_driver(surcharge.accident, history.members)
  }

  prove every accident in earlier { not has_absent_driver(accident, history.members) }
  prove every accident in revised { not has_absent_driver(accident, history.members) }
}
