// Proves the rules that compare two settlements. Callers can't import this file.
import ./src/accidents { Decisions, in_date_order, redecide }
import ./src/ordering { comes_before, sorted_lists_start_alike }
import ./src/history { History }
import ./src/settlement { settle }
import ./src/surcharges { same_start_same_surcharge }

// Whatever is decided about later accidents, this one's surcharge is the same at every renewal.
pub proof fn later_decisions_change_no_surcharge(
  history: History,
  one: Decisions,
  other: Decisions,
  at: Int,
) {
  spec ordered = in_date_order(history.accidents)

  require settle(history, one) succeeds, settle(history, other) succeeds
  require 0 <= at < ordered.size
  require every done in 0..=at { one.get(ordered[done].id) == other.get(ordered[done].id) }

  claim settle(history, one).after.surcharges[at] == settle(history, other).after.surcharges[at]

  same_start_same_surcharge(
    history.policy,
    settle(history, one).after,
    redecide(ordered, one),
    settle(history, other).after,
    redecide(ordered, other),
    at,
  )
}

// Adding an accident, anywhere in the list, changes no surcharge of an accident before it. Only the
// policy has to be the same in both histories, since the payments will differ.
pub proof fn later_accident_changes_no_surcharge(
  without_it: History,
  with_it: History,
  added_at: Int,
  one: Decisions,
  other: Decisions,
  at: Int,
) {
  spec listed = with_it.accidents
  spec ordered = in_date_order(without_it.accidents)

  require settle(without_it, one) succeeds, settle(with_it, other) succeeds
  require with_it.policy == without_it.policy, 0 <= added_at < listed.size
  require without_it.accidents == listed[..added_at] + listed[added_at + 1..]
  require every accident in ordered { one.get(accident.id) == other.get(accident.id) }
  require 0 <= at < ordered.size, comes_before(listed, ordered[at], listed[added_at])

  claim settle(with_it, other).after.surcharges[at] == settle(without_it, one).after.surcharges[at]

  sorted_lists_start_alike(
    without_it.accidents,
    listed,
    added_at,
    ordered,
    in_date_order(listed),
    at,
  )
  same_start_same_surcharge(
    with_it.policy,
    settle(with_it, other).after,
    redecide(in_date_order(listed), other),
    settle(without_it, one).after,
    redecide(ordered, one),
    at,
  )
}
