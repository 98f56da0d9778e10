// Leaves the adjustments that are too small to be worth a transfer for the next settlement.
import ./money { Money, Price }
import ./settlement { Account, Carried, Settlement, cents_to_move }

spec fn is_small(account: Account, minimum: Price) -> Bool {
  cents_to_move(account) < minimum.units
}

// It's the largest adjustment, to pay or to get, and the first listed in a tie.
spec fn is_first_largest(accounts: [Account], at: Int) -> Bool {
  require 0 <= at < accounts.size

  every other, account in accounts {
    cents_to_move(account) < cents_to_move(accounts[at])
      or (cents_to_move(account) == cents_to_move(accounts[at]) and at <= other)
  }
}

// What's left of one member's adjustment. The small ones are left whole, and the largest carries
// their total. But if that total isn't zero, it has to be small, and the largest mustn't be.
spec fn cents_to_leave(accounts: [Account], minimum: Price, at: Int) -> Int {
  require 0 <= at < accounts.size

  total =
    accounts.sum(account => if is_small(account, minimum) { account.adjustment.units } else { 0 })
  can_be_carried = -minimum.units < total < minimum.units
    and any account in accounts { not is_small(account, minimum) }
  if total != 0 and not can_be_carried { return 0 }
  if is_small(accounts[at], minimum) { return accounts[at].adjustment.units }
  if is_first_largest(accounts, at) { -total } else { 0 }
}

// Those amounts come off the adjustments and are listed in order, and nothing else differs from
// `in_full`.
pub spec fn is_left_from(settled: Settlement, in_full: Settlement, minimum: Price?) -> Bool {
  least = minimum else return settled == in_full
  accounts = in_full.accounts
  leaving = range_list(0, accounts.size).filter(at => cents_to_leave(accounts, least, at) != 0)
  settled == Settlement { ..in_full, accounts: settled.accounts, carried: settled.carried }
    and settled.accounts.size == accounts.size
    and every at, account in settled.accounts {
      account == Account { ..accounts[at], adjustment: account.adjustment }
        and account.adjustment.units
          == accounts[at].adjustment.units - cents_to_leave(accounts, least, at)
    }
    and settled.carried is some(carried)
    and carried.map(left => (left.member, left.amount.units))
      == leaving.map(at => (accounts[at].member, cents_to_leave(accounts, least, at)))
}

pub spec fn cents_adjusted(settled: Settlement) -> Int {
  settled.accounts.sum(account => account.adjustment.units)
}

pub spec fn cents_left(settled: Settlement, name: Str) -> Int {
  carried = settled.carried else return 0
  carried.sum(left => if left.member == name { left.amount.units } else { 0 })
}

// `in_full` is a settlement with no minimum. The neighbors' adjustments must still add up to the
// insurer's, so the small ones are left only if they cancel out. Otherwise none is.
pub fn leave_small_sums(take in_full: Settlement, minimum: Price?) -> Settlement {
  claim never panics
  claim terminates
  claim is_left_from(result, old in_full, minimum)
  claim cents_adjusted(result) == cents_adjusted(old in_full)

  least = minimum else return in_full
  net = in_full.accounts.sum(account => i128(small_part(account.adjustment, least).units))
  if net != 0 { return Settlement { ..in_full, carried: List<Carried>() } }

  var settled = in_full, carried = List<Carried>()
  for edit account in settled.accounts {
    amount = small_part(account.adjustment, least)
    if amount == 0 { continue }

    carried.push(Carried { member: account.member, amount })
    account.adjustment = 0
  }

  // The adjustments have lost just their small parts, which come to zero.
  prove settled.accounts.sum(account => account.adjustment.units) == (old in_full).accounts.sum(
    account => account.adjustment.units - small_part(account.adjustment, least).units
  )
  Settlement { ..settled, carried }
}

// Names are unique, so what's listed under a member's name is just what was taken off their
// account.
pub proof fn nothing_is_forgiven(
  settled: Settlement,
  in_full: Settlement,
  minimum: Price?,
  at: Int,
) {
  require in_full.carried is none, is_left_from(settled, in_full, minimum)
  require 0 <= at < in_full.accounts.size

  spec accounts = in_full.accounts
  spec name = accounts[at].member

  require accounts.count(account => account.member == name) == 1

  claim settled.accounts[at].adjustment.units + cents_left(settled, name)
    == accounts[at].adjustment.units

  if minimum is not none {
    prove every other, account in accounts { other == at or account.member != name }
  }
}

// All of an adjustment that's smaller than the minimum, to pay or to get, and none of any other.
fn small_part(adjustment: Money, minimum: Price) -> Money {
  if -minimum < adjustment < minimum { adjustment } else { 0 }
}
