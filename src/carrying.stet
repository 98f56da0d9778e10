// Leaves the adjustments that are too small to be worth a transfer for the next settlement.
import ./accounts { Account }
import ./money { Money, Price, absolute_cents, subtotals_fit }
import ./settlement { Carried, Settlement }

spec fn is_small(account: Account, minimum: Price) -> Bool {
  absolute_cents(account.adjustment) < minimum.units
}

spec fn small_cents(account: Account, minimum: Price) -> Int {
  if is_small(account, minimum) { account.adjustment.units } else { 0 }
}

// It's the largest adjustment, to pay or to get, and the first listed in a tie.
spec fn is_first_largest(accounts: [Account], at: Int) -> Bool {
  require 0 <= at < accounts.size

  every other, account in accounts {
    absolute_cents(account.adjustment) < absolute_cents(accounts[at].adjustment)
      or (absolute_cents(account.adjustment) == absolute_cents(accounts[at].adjustment)
        and at <= other)
  }
}

// What's left of one member's adjustment. The small ones are left whole, and the largest carries
// their total. But if that total isn't zero, it has to be small, and the largest mustn't be.
spec fn cents_to_leave(accounts: [Account], minimum: Price, at: Int) -> Int {
  require 0 <= at < accounts.size

  total = accounts.sum(account => small_cents(account, minimum))
  can_be_carried = -minimum.units < total < minimum.units
    and any account in accounts { not is_small(account, minimum) }
  if total != 0 and not can_be_carried { return 0 }
  if is_small(accounts[at], minimum) { return accounts[at].adjustment.units }
  if is_first_largest(accounts, at) { -total } else { 0 }
}

// Those amounts come off the adjustments and are listed in order, and nothing else differs from
// `in_full`.
pub spec fn is_left_from(settled: Settlement, in_full: Settlement, minimum: Price?) -> Bool {
  least = minimum else return settled == in_full
  accounts = in_full.accounts
  leaving = range_list(0, accounts.size).filter(at => cents_to_leave(accounts, least, at) != 0)
  settled == Settlement { ..in_full, accounts: settled.accounts, carried: settled.carried }
    and settled.accounts.size == accounts.size
    and every at, account in settled.accounts {
      account == Account { ..accounts[at], adjustment: account.adjustment }
        and account.adjustment.units
          == accounts[at].adjustment.units - cents_to_leave(accounts, least, at)
    }
    and settled.carried is some(carried)
    and carried.map(left => (left.member, left.amount.units))
      == leaving.map(at => (accounts[at].member, cents_to_leave(accounts, least, at)))
}

pub spec fn cents_adjusted(settled: Settlement) -> Int {
  settled.accounts.sum(account => account.adjustment.units)
}

pub spec fn cents_left(settled: Settlement, name: Str) -> Int {
  carried = settled.carried else return 0
  carried.sum(left => if left.member == name { left.amount.units } else { 0 })
}

// `in_full` is a settlement with no minimum.
pub fn leave_small_sums(take in_full: Settlement, minimum: Price?) -> Settlement {
  proved require in_full.accounts.sum(account => absolute_cents(account.adjustment)) < 1 << 63
  claim never panics
  claim terminates
  claim is_left_from(result, old in_full, minimum)
  claim cents_adjusted(result) == cents_adjusted(old in_full)

  least = minimum else return in_full
  amounts = amounts_to_leave(in_full.accounts, least)
  var settled = in_full, carried = List<Carried>()
  for at, amount in amounts {
    if amount == 0 { continue }

    carried.push(Carried { member: settled.accounts[at].member, amount })
    settled.accounts[at].adjustment -= amount
  }

  Settlement { ..settled, carried }
}

// Returns what's left of each member's adjustment. The neighbors' adjustments must still add up to
// the insurer's, so these come to zero: the member with the largest carries any difference.
fn amounts_to_leave(accounts: [Account], minimum: Price) -> List<Money> {
  proved require accounts.sum(account => absolute_cents(account.adjustment)) < 1 << 63
  claim never panics
  claim result.size == accounts.size
  claim every at, amount in result { amount.units == cents_to_leave(accounts, minimum, at) }
  claim result.sum(amount => amount.units) == 0
  claim every at, amount in result {
    -(1 << 63) < accounts[at].adjustment.units - amount.units < 1 << 63
  }

  prove every account in accounts { absolute_cents(account.adjustment) < 1 << 63 }
  proof subtotals_fit(
    accounts,
    account => small_part(account.adjustment, minimum).units,
    account => absolute_cents(account.adjustment),
  )

  var amounts = accounts.map(account => small_part(account.adjustment, minimum))
  difference = accounts.sum(account => small_part(account.adjustment, minimum))
  if difference == 0 { return amounts }

  carrier = accounts.find_max_by(account => account.adjustment.abs()) else never
  if accounts[carrier].adjustment.abs() < minimum or difference.abs() >= minimum {
    return List<Money>.filled(accounts.size, 0)
  }

  proof carrying_fits(accounts, minimum, carrier)
  amounts[carrier] = -difference
  amounts
}

// The carrier's adjustment isn't one of the small ones, so none is counted twice.
proof fn carrying_fits(accounts: [Account], minimum: Price, carrier: Int) {
  require 0 <= carrier < accounts.size, not is_small(accounts[carrier], minimum)

  spec total = accounts.sum(account => small_cents(account, minimum))
  claim absolute_cents(accounts[carrier].adjustment) + max(total, -total)
    <= accounts.sum(account => absolute_cents(account.adjustment))
}

// Names are unique, so what's listed under a member's name is just what was taken off their
// account.
pub proof fn nothing_is_forgiven(
  settled: Settlement,
  in_full: Settlement,
  minimum: Price?,
  at: Int,
) {
  require in_full.carried is none, is_left_from(settled, in_full, minimum)
  require 0 <= at < in_full.accounts.size

  spec accounts = in_full.accounts
  spec name = accounts[at].member

  require accounts.count(account => account.member == name) == 1

  claim settled.accounts[at].adjustment.units + cents_left(settled, name)
    == accounts[at].adjustment.units

  if minimum is some(least) and settled.carried is some(carried) {
    prove every other, account in accounts { other == at or account.member != name }

    leaving = range_list(0, accounts.size).filter(who => cents_to_leave(accounts, least, who) != 0)
    prove carried.size == leaving.size
    prove every index, left in carried {
      left.member == accounts[leaving[index]].member
        and left.amount.units == cents_to_leave(accounts, least, leaving[index])
    }

    prove cents_left(settled, name)
      == leaving.sum(who => if who == at { cents_to_leave(accounts, least, at) } else { 0 })
    prove cents_left(settled, name) == range_list(0, accounts.size)
      .sum(who => if who == at { cents_to_leave(accounts, least, at) } else { 0 })
  }
}

// All of an adjustment that's smaller than the minimum, to pay or to get, and none of any other.
fn small_part(adjustment: Money, minimum: Price) -> Money {
  if -minimum < adjustment < minimum { adjustment } else { 0 }
}
