// Says which histories `settle` has to accept, and what each refusal means.
part of settlement

// The history fits together, each decision is about one of its accidents, each day of cover has a
// member, and the payments add up to the premiums so far.
pub spec fn is_sound(history: History, decisions: Decisions) -> Bool {
  fits_together(history)
    and every id, _ in decisions { has_accident(history, id) }
    and is_never_without_members(history.policy, history.members)
    and history.payments.sum(payment => payment.amount.units)
      == total_cents(history.policy, :listed, history.accidents)
}

// What the problem says is true, down to the name, day or amounts that it gives.
pub spec fn is_problem_with(problem: Problem, history: History, decisions: Decisions) -> Bool {
  policy = history.policy
  match problem {
    :unknown_accident(id) => decisions.has(id) and not has_accident(history, id)
    :nobody_to_pay(day) => has_nobody_on(policy, history.members, day)
    :payments_differ(paid, premiums) => paid.units
        == history.payments.sum(payment => payment.amount.units)
      and paid.units != total_cents(policy, :listed, history.accidents)
      and premiums.size == policy.renewals.size
      and every year, premium in premiums {
        premium.units == cents_at(policy, :listed, history.accidents, year)
      }
    else => is_mistake_in(problem, history)
  }
}

spec fn has_accident(history: History, id: Str) -> Bool {
  any accident in history.accidents { accident.id == id }
}

// The insurer's premiums don't depend on the order in which the accidents are listed.
proof fn order_changes_no_premium(policy: Policy, listed: [Accident], sorted: [Accident]) {
  require is_permutation(sorted, listed)
  claim every year in 0..policy.renewals.size {
    cents_at(policy, :listed, sorted, year) == cents_at(policy, :listed, listed, year)
  }

  claim total_cents(policy, :listed, sorted) == total_cents(policy, :listed, listed)

  // Neither order is dearer than the other, so they cost the same.
  prove every year in 0..policy.renewals.size {
    cents_at(policy, :listed, sorted, year) == cents_at(policy, :listed, listed, year)
  } by {
    fewer_faults_cost_no_more(policy, :listed, sorted, listed, year)

    // Neither costs more than the other.
    fewer_faults_cost_no_more(policy, :listed, listed, sorted, year)
  }
}
