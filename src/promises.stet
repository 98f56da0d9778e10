// Proves what every settlement promises the neighbors. Each promise follows from the claims on
// `settle_in_full`, which say what a settlement is. proved.stet has those that compare two.
part of settlement

// A cleared driver bears no surcharge for that accident.
pub proof fn cleared_drivers_bear_nothing(history: History, decisions: Decisions) {
  require settle_in_full(history, decisions) succeeds
  claim every surcharge in settle_in_full(history, decisions).after.surcharges {
    if decisions.get(surcharge.accident.id) is some(:cleared) {
      surcharge.total == 0 and every rise in surcharge.rises { rise == 0 }
    }
  }
}

// Someone who is at fault for no accident has no surcharge at all.
pub proof fn blameless_pay_nothing(history: History, decisions: Decisions) {
  spec revised = redecide(in_date_order(history.accidents), decisions)

  require settle_in_full(history, decisions) succeeds

  spec settled = settle_in_full(history, decisions)
  claim every account in settled.accounts {
    if is_blameless(account.member, revised) { account.surcharge_after == 0 }
  } by {
    bill_spares_the_blameless(settled.after, history.policy, revised, account.member)
  }
}

proof fn bill_spares_the_blameless(
  charged: Bill,
  policy: Policy,
  accidents: [Accident],
  name: Str,
) {
  require is_bill_for(charged, policy, :listed, accidents)
  claim if is_blameless(name, accidents) { cents_surcharged(charged.surcharges, name) == 0 }
}

// Not even an odd cent falls on someone who was no member at any time in that year.
pub proof fn outsiders_pay_nothing(history: History, decisions: Decisions) {
  spec policy = history.policy

  require settle_in_full(history, decisions) succeeds

  claim every at, year in settle_in_full(history, decisions).years {
    every who, member in history.members {
      if misses(member, period_of(policy, at)) { year.shares[who] == 0 }
    }
  } by {
    period = period_of(policy, at)
    nothing_due_if_missed(
      cents_at(policy, :listed, [], at),
      period,
      history.members,
      member,
      period.until,
    )
  }
}

// Nobody is charged for an accident from before they joined, or after they left.
pub proof fn drivers_were_members(history: History, decisions: Decisions) {
  require settle_in_full(history, decisions) succeeds

  spec settled = settle_in_full(history, decisions)
  claim every surcharge in settled.before.surcharges + settled.after.surcharges {
    every member in history.members {
      if member.name == surcharge.accident.driver {
        is_member_on(member, surcharge.accident.date.day_number())
      }
    }
  }

  // Sorting the accidents and deciding them again changes no driver and no date.
  earlier = in_date_order(history.accidents)
  prove every accident in earlier { not has_absent_driver(accident, history.members) }
  prove every accident in redecide(earlier, decisions) {
    not has_absent_driver(accident, history.members)
  }
}

// A surcharge changes only if the decision changed on its own accident, or on an earlier one.
pub proof fn only_decisions_change_surcharges(history: History, decisions: Decisions) {
  spec earlier = in_date_order(history.accidents)
  spec revised = redecide(earlier, decisions)

  require settle_in_full(history, decisions) succeeds

  spec settled = settle_in_full(history, decisions)
  claim every at, surcharge in settled.after.surcharges {
    if every done in 0..=at { revised[done].fault == earlier[done].fault } {
      surcharge == settled.before.surcharges[at]
    }
  } by {
    // Both bills have the same accidents this far.
    same_start_same_surcharge(history.policy, settled.after, revised, settled.before, earlier, at)
  }
}

// Clearing drivers never makes the insurance dearer.
pub proof fn clearing_costs_no_more(history: History, decisions: Decisions) {
  require settle_in_full(history, decisions) succeeds
  require every _, fault in decisions { fault is :cleared }
  claim settle_in_full(history, decisions).insurer_adjustment <= 0

  policy = history.policy
  earlier = in_date_order(history.accidents)
  revised = redecide(earlier, decisions)
  prove every year in 0..policy.renewals.size {
    cents_at(policy, :listed, revised, year) <= cents_at(policy, :listed, earlier, year)
  } by {
    fewer_faults_cost_no_more(policy, :listed, revised, earlier, year)
  }
}
