// Proves that adding an accident to a list leaves those before it in their places in date order.
import ./accidents { Accident, has_unique_ids }

// It's on an earlier day, or is listed first on the same day.
pub spec fn comes_before(listed: [Accident], one: Accident, other: Accident) -> Bool {
  one.date < other.date or (one.date == other.date and appears_before(listed, one, other))
}

spec fn is_date_order_of(sorted: [Accident], listed: [Accident]) -> Bool {
  is_permutation(sorted, listed)
    and every at in 1..sorted.size { sorted[at - 1].date <= sorted[at].date }
    and keeps_ties(sorted, listed, (one, other) => one.date < other.date)
}

spec fn ascends(sorted: [Accident], listed: [Accident]) -> Bool {
  every later in 0..sorted.size {
    every at in 0..later { comes_before(listed, sorted[at], sorted[later]) }
  }
}

pub proof fn sorted_lists_start_alike(
  fewer: [Accident],
  listed: [Accident],
  added_at: Int,
  fewer_sorted: [Accident],
  sorted: [Accident],
  at: Int,
) {
  require 0 <= added_at < listed.size, fewer == listed[..added_at] + listed[added_at + 1..]
  require has_unique_ids(listed)
  require is_date_order_of(fewer_sorted, fewer), is_date_order_of(sorted, listed)
  require 0 <= at < fewer_sorted.size, comes_before(listed, fewer_sorted[at], listed[added_at])
  claim at < sorted.size and every done in 0..=at { sorted[done] == fewer_sorted[done] }

  // Both lists ascend in the same strict order, and differ only in the added accident.
  sorting_ascends(sorted, listed)
  sorting_ascends(fewer_sorted, fewer)
  ascending_lists_start_alike(listed, listed[added_at], fewer_sorted, sorted, at)
}

proof fn sorting_ascends(sorted: [Accident], listed: [Accident]) {
  require is_date_order_of(sorted, listed)
  claim every later in 0..sorted.size {
    every at in 0..later { comes_before(listed, sorted[at], sorted[later]) }
  } by {
    dates_ascend(sorted, at, later)
    tied_items_kept_order(sorted, listed, at, later, (one, other) => one.date < other.date)
  }
}

proof fn dates_ascend(sorted: [Accident], from: Int, to: Int) {
  require 0 <= from <= to < sorted.size
  require every at in 1..sorted.size { sorted[at - 1].date <= sorted[at].date }
  claim sorted[from].date <= sorted[to].date
  decreases to - from

  if from < to { dates_ascend(sorted, from, to - 1) }
}

proof fn order_is_strict(listed: [Accident], one: Accident, two: Accident, three: Accident) {
  require has_unique_ids(listed)
  claim not (comes_before(listed, one, two) and comes_before(listed, two, one))
  claim if comes_before(listed, one, two) and comes_before(listed, two, three) {
    comes_before(listed, one, three)
  }
}

proof fn ascending_lists_start_alike(
  listed: [Accident],
  added: Accident,
  fewer: [Accident],
  more: [Accident],
  at: Int,
) {
  require has_unique_ids(listed), ascends(fewer, listed), ascends(more, listed)
  require every accident in fewer { more.has(accident) }
  require every accident in more { accident == added or fewer.has(accident) }
  require 0 <= at < fewer.size < more.size, comes_before(listed, fewer[at], added)
  claim every done in 0..=at { more[done] == fewer[done] }
  decreases at

  if at > 0 {
    ascending_lists_start_alike(listed, added, fewer, more, at - 1)
  }

  // If they first differed here, each of these two would have to come before the other.
  order_is_strict(listed, fewer[at], more[at], added)
}
