// Leaves the adjustments that are too small to be worth a transfer for the next settlement.
import ./money { Money, Price }
import ./settlement { Carried, Settlement }

// `in_full` is a settlement with no minimum. The neighbors' adjustments must still add up to the
// insurer's, so the small ones are left only if they cancel out. Otherwise none is.
pub fn leave_small_sums(take in_full: Settlement, minimum: Price?) -> Settlement {
  least = minimum else return in_full
  net = in_full.accounts.sum(account => i128(small_part(account.adjustment, least).units))
  if net != 0 { return Settlement { ..in_full, carried: List<Carried>() } }

  var settled = in_full, carried = List<Carried>()
  for edit account in settled.accounts {
    amount = small_part(account.adjustment, least)
    if amount == 0 { continue }

    carried.push(Carried { member: account.member, amount })
    account.adjustment = 0
  }

  Settlement { ..settled, carried }
}

// All of an adjustment that's smaller than the minimum, to pay or to get, and none of any other.
fn small_part(adjustment: Money, minimum: Price) -> Money {
  if -minimum < adjustment < minimum { adjustment } else { 0 }
}
