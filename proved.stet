// Proves the rules that compare two settlements, or an estimate with a settlement.
// Callers can't import this file.
import ./src/accidents { Accident, Decisions, in_date_order, is_blameless, redecide }
import ./src/arrival { are_all_listed, has_arrived, has_come_true, surcharge_comes_true }
import ./src/coming { Assumptions }
import ./src/outlook { bases_of, estimate_in_full }
import ./src/ordering { comes_before, sorted_lists_start_alike }
import ./src/policy { Policy, discount_at, rung_at }
import ./src/replay { cents_at }
import ./src/history { History }
import ./src/settlement { settle_in_full }
import ./src/shares { period_of }
import ./src/surcharges { Bill, cents_surcharged, is_bill_for, same_start_same_surcharge }

// Whatever is decided about later accidents, this one's surcharge is the same at every renewal.
pub proof fn later_decisions_change_no_surcharge(
  history: History,
  one: Decisions,
  other: Decisions,
  at: Int,
) {
  spec ordered = in_date_order(history.accidents)

  require settle_in_full(history, one) succeeds, settle_in_full(history, other) succeeds
  require 0 <= at < ordered.size
  require every done in 0..=at { one.get(ordered[done].id) == other.get(ordered[done].id) }

  claim settle_in_full(history, one).after.surcharges[at]
    == settle_in_full(history, other).after.surcharges[at]

  same_start_same_surcharge(
    history.policy,
    settle_in_full(history, one).after,
    redecide(ordered, one),
    settle_in_full(history, other).after,
    redecide(ordered, other),
    at,
  )
}

// Adding an accident, anywhere in the list, changes no surcharge of an accident before it. Only the
// policy has to be the same in both histories, since the payments will differ.
pub proof fn later_accident_changes_no_surcharge(
  without_it: History,
  with_it: History,
  added_at: Int,
  one: Decisions,
  other: Decisions,
  at: Int,
) {
  spec listed = with_it.accidents
  spec ordered = in_date_order(without_it.accidents)

  require settle_in_full(without_it, one) succeeds, settle_in_full(with_it, other) succeeds
  require with_it.policy == without_it.policy, 0 <= added_at < listed.size
  require without_it.accidents == listed[..added_at] + listed[added_at + 1..]
  require every accident in ordered { one.get(accident.id) == other.get(accident.id) }
  require 0 <= at < ordered.size, comes_before(listed, ordered[at], listed[added_at])

  claim settle_in_full(with_it, other).after.surcharges[at]
    == settle_in_full(without_it, one).after.surcharges[at]

  sorted_lists_start_alike(
    without_it.accidents,
    listed,
    added_at,
    ordered,
    in_date_order(listed),
    at,
  )
  same_start_same_surcharge(
    with_it.policy,
    settle_in_full(with_it, other).after,
    redecide(in_date_order(listed), other),
    settle_in_full(without_it, one).after,
    redecide(ordered, one),
    at,
  )
}

// Nobody gains from their own last accident. If a driver has no later accident at fault, clearing
// them of this one never raises what they owe, and blaming them never lowers it.
pub proof fn last_accident_is_no_gain(history: History, decisions: Decisions, at: Int, who: Int) {
  spec ordered = in_date_order(history.accidents)

  require settle_in_full(history, Decisions()) succeeds, settle_in_full(history, decisions) succeeds
  require 0 <= at < ordered.size, 0 <= who < history.members.size

  spec accident = ordered[at]

  require accident.driver == history.members[who].name
  require is_blameless(accident.driver, ordered[at + 1..])
  require every id, _ in decisions { id == accident.id }

  spec owed_before = settle_in_full(history, Decisions()).accounts[who].adjustment
  spec owed_after = settle_in_full(history, decisions).accounts[who].adjustment
  claim if decisions.get(accident.id) is some(:cleared) { owed_after <= owed_before }
  claim if decisions.get(accident.id) is some(:at_fault) { owed_after >= owed_before }

  spec undecided = settle_in_full(history, Decisions())
  spec decided = settle_in_full(history, decisions)
  spec revised = redecide(ordered, decisions)
  only_own_surcharge_moves(history.policy, undecided.after, ordered, decided.after, revised, at)
  prove owed_after.units - owed_before.units
    == decided.after.surcharges[at].total.units - undecided.after.surcharges[at].total.units

  // A decision that only repeats the old one changes nothing.
  if revised[at] == accident {
    same_start_same_surcharge(history.policy, undecided.after, ordered, decided.after, revised, at)
  }
}

// The driver's total changes by just as much as this one surcharge does.
proof fn only_own_surcharge_moves(
  policy: Policy,
  before: Bill,
  earlier: [Accident],
  after: Bill,
  revised: [Accident],
  at: Int,
) {
  require is_bill_for(before, policy, :listed, earlier),
    is_bill_for(after, policy, :listed, revised)
  require 0 <= at < earlier.size, revised.size == earlier.size

  spec driver = earlier[at].driver

  require revised[at].driver == driver, is_blameless(driver, earlier[at + 1..])
  require every other in 0..earlier.size { other == at or revised[other] == earlier[other] }

  claim cents_surcharged(after.surcharges, driver) - cents_surcharged(before.surcharges, driver)
    == after.surcharges[at].total.units - before.surcharges[at].total.units

  // Earlier surcharges can't change, and the later ones that can aren't this driver's.
  prove every done in 0..at { after.surcharges[done] == before.surcharges[done] } by {
    // Both lists have the same accidents this far.
    same_start_same_surcharge(policy, before, earlier, after, revised, done)
  }

  // So the driver's total for the earlier accidents stays as it was.
  prove cents_surcharged(after.surcharges[..at], driver)
    == cents_surcharged(before.surcharges[..at], driver)

  // And the later ones cost the driver nothing, either now or before.
  prove cents_surcharged(after.surcharges[at + 1..], driver) == 0
    and cents_surcharged(before.surcharges[at + 1..], driver) == 0
}

// The estimate comes true. `later` lists some or all of the coming renewals as they were assumed,
// and maybe claim-free ones after them. It has the same accidents, decided in the same way, whether
// by new decisions or by their listed faults.
pub proof fn estimate_comes_true(
  history: History,
  decisions: Decisions,
  assumptions: Assumptions,
  later: History,
  later_decisions: Decisions,
  at: Int,
) {
  spec decided = redecide(in_date_order(history.accidents), decisions)

  require estimate_in_full(history, decisions, assumptions) succeeds,
    settle_in_full(later, later_decisions) succeeds

  spec estimated = estimate_in_full(history, decisions, assumptions)

  require has_arrived(later.policy, history.policy, bases_of(estimated.outlook.years))
  require redecide(in_date_order(later.accidents), later_decisions) == decided
  require 0 <= at < decided.size

  spec actual = settle_in_full(later, later_decisions).after.surcharges[at]
  spec settled = settle_in_full(history, decisions).after.surcharges[at]
  spec coming = estimated.outlook.after.surcharges[at]
  claim has_come_true(actual, settled, coming)

  prove are_all_listed(in_date_order(history.accidents), history.policy)
  surcharge_comes_true(
    later.policy,
    history.policy,
    bases_of(estimated.outlook.years),
    decided,
    at,
    actual,
    settled,
    coming,
  )
}

// No accident, decision, payment or deposit has any bearing on the ordinary premiums or their
// shares.
pub proof fn accidents_change_no_share(
  one: History,
  other: History,
  decisions: Decisions,
  other_decisions: Decisions,
) {
  require settle_in_full(one, decisions) succeeds, settle_in_full(other, other_decisions) succeeds
  require other.policy == one.policy, other.members == one.members
  claim settle_in_full(one, decisions).years == settle_in_full(other, other_decisions).years
}

// Whatever the deposits are, everyone's adjustment is the same.
pub proof fn deposits_change_no_adjustment(
  one: History,
  other: History,
  decisions: Decisions,
  who: Int,
) {
  require settle_in_full(one, decisions) succeeds, settle_in_full(other, decisions) succeeds
  require other == History { ..one, deposits: other.deposits }, 0 <= who < one.members.size
  claim settle_in_full(one, decisions).accounts[who].adjustment
    == settle_in_full(other, decisions).accounts[who].adjustment

  spec first = settle_in_full(one, decisions)
  spec second = settle_in_full(other, decisions)
  spec decided = redecide(in_date_order(one.accidents), decisions)
  prove every at in 0..decided.size {
    first.after.surcharges[at] == second.after.surcharges[at]
  } by {
    // Both bills are for the same policy and accidents.
    same_start_same_surcharge(one.policy, first.after, decided, second.after, decided, at)
  }

  prove first.after.surcharges == second.after.surcharges
  accidents_change_no_share(one, other, decisions, decisions)
}

// New discounts never change a premium, share or rise at an earlier renewal. The two histories
// agree up to the end of `year`. After that, either can have any renewals, with any discounts.
pub proof fn new_discounts_change_no_earlier_year(
  one: History,
  other: History,
  decisions: Decisions,
  year: Int,
) {
  require settle_in_full(one, decisions) succeeds, settle_in_full(other, decisions) succeeds
  require other.members == one.members, other.accidents == one.accidents
  require agree_through(one.policy, other.policy, year)

  spec first = settle_in_full(one, decisions)
  spec second = settle_in_full(other, decisions)
  claim first.years[year] == second.years[year]
  claim charge_alike(first.before, second.before, year)
  claim charge_alike(first.after, second.after, year)

  spec ordered = in_date_order(one.accidents)
  same_start_same_premium(one.policy, other.policy, [], year)
  same_start_same_charges(one.policy, other.policy, first.before, second.before, ordered, year)
  same_start_same_charges(
    one.policy,
    other.policy,
    first.after,
    second.after,
    redecide(ordered, decisions),
    year,
  )
}

spec fn agree_through(one: Policy, other: Policy, year: Int) -> Bool {
  0 <= year < min(one.renewals.size, other.renewals.size)
    and one.ladder == other.ladder
    and one.first_rung == other.first_rung
    and every done in 0..=year { one.renewals[done] == other.renewals[done] }
    and period_of(one, year) == period_of(other, year)
}

// The renewal has the same rung and premium in both bills, and each accident has the same rise.
spec fn charge_alike(one: Bill, other: Bill, year: Int) -> Bool {
  0 <= year < min(one.quotes.size, other.quotes.size)
    and one.quotes[year] == other.quotes[year]
    and one.surcharges.size == other.surcharges.size
    and every at, surcharge in one.surcharges {
      surcharge.rises.get(year) == other.surcharges[at].rises.get(year)
    }
}

proof fn same_start_same_charges(
  one: Policy,
  other: Policy,
  first: Bill,
  second: Bill,
  accidents: [Accident],
  year: Int,
) {
  require agree_through(one, other, year)
  require is_bill_for(first, one, :listed, accidents),
    is_bill_for(second, other, :listed, accidents)
  claim charge_alike(first, second, year)

  same_start_same_premium(one, other, accidents, year)
  prove every at, surcharge in first.surcharges {
    surcharge.rises[year] == second.surcharges[at].rises[year]
  } by {
    same_start_same_premium(one, other, accidents[..at], year)
    same_start_same_premium(one, other, accidents[..at + 1], year)
  }
}

proof fn same_start_same_premium(one: Policy, other: Policy, accidents: [Accident], year: Int) {
  require agree_through(one, other, year)
  claim rung_at(one, accidents, year) == rung_at(other, accidents, year)
  claim every rung in 0..one.ladder.size {
    discount_at(one, year, rung) == discount_at(other, year, rung)
  }

  claim cents_at(one, :listed, accidents, year) == cents_at(other, :listed, accidents, year)
  decreases year

  if year > 0 { same_start_same_premium(one, other, accidents, year - 1) }
}
