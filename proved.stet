// Proves the rules that compare two settlements. Callers can't import this file.
import ./src/accidents { Accident, Decisions, in_date_order, redecide }
import ./src/history { History }
import ./src/settlement { settle }
import ./src/surcharges { same_start_same_surcharge }

// Whatever is decided about later accidents, this one's surcharge is the same at every renewal.
pub proof fn later_decisions_change_no_surcharge(
  history: History,
  one: Decisions,
  other: Decisions,
  at: Int,
) {
  spec ordered = in_date_order(history.accidents)

  require settle(history, one) succeeds, settle(history, other) succeeds
  require 0 <= at < ordered.size
  require every done in 0..=at { one.get(ordered[done].id) == other.get(ordered[done].id) }

  claim settle(history, one).after.surcharges[at] == settle(history, other).after.surcharges[at]

  same_start_same_surcharge(
    history.policy,
    settle(history, one).after,
    redecide(ordered, one),
    settle(history, other).after,
    redecide(ordered, other),
    at,
  )
}
