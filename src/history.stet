// All that the neighbors know about their car's insurance, and the checks that it fits together.
import json { Json }
import time { Date }
import ./accidents { Accident, has_unique_ids }
import ./members { Member, is_member_on }
import ./money { Money, absolute_cents, subtotals_fit }
import ./policy { Policy, year_end }
import ./replay { gross_cents }

// Money that a member put toward the insurance. It's negative for money that they got back, from
// the insurer or from a neighbor. `note` is only for people to read.
pub data Payment is Json { member: Text, amount: Money, note: Text = "" }

// Money that the neighbors hold for a present or former member. It's negative for money that was
// given back, or drawn to pay a premium. It's no payment, so what's drawn is listed as one too.
pub data Deposit is Json { member: Text, amount: Money, note: Text = "" }

// Each accident has the fault that the insurer has billed by so far.
pub data History is Json {
  policy: Policy,
  members: List<Member>,
  accidents: List<Accident> = [],
  payments: List<Payment>,
  deposits: List<Deposit> = [],
}

// A longer policy year surely hides a renewal that wasn't listed.
const most_days_in_year = 550

// The reasons why a history can't be settled, or its estimate can't be made.
pub type Problem =
  | repeated_member(name: Text)
  | repeated_accident(id: Text)
  | unknown_member(name: Text)
  | not_covered(id: Text)
  | driver_not_member(name: Text, day: Date, id: Text)
  | too_much_money
  | unknown_accident(id: Text)
  | nobody_to_pay(day: Date)
  | payments_differ(paid: Money, premiums: List<Money>)
  | negative_deposits(name: Text, total: Money)
  | year_too_long(from: Date, until: Date)
  | nobody_to_renew(day: Date)

Problem is Shown {
  fn text(self) -> Text {
    match self {
      :repeated_member(name) => "two members are named \"{name}\""
      :repeated_accident(id) => "two accidents have the id \"{id}\""
      :unknown_member(name) => "no member is named \"{name}\""
      :not_covered(id) => "accident \"{id}\" isn't in any of the policy's years"
      :driver_not_member(name, day, id) => {
        "\"{name}\" wasn't a member on {day}, the day of accident \"{id}\""
      }
      :too_much_money => "the premiums, fees, payments and deposits are too large to add up"
      :unknown_accident(id) => "no accident has the id \"{id}\""
      :nobody_to_pay(day) => "the car was insured on {day}, but had no members"
      :payments_differ(paid, premiums) => {
        terms = premiums.map(premium => "{premium}").join(" + ")
        "the payments come to {paid}, but the premiums so far come to {premiums.sum()} ({terms})"
      }
      :negative_deposits(name, total) => "the deposits of \"{name}\" come to {total}"
      :year_too_long(from, until) => {
        "the policy year from {from} to {until} is longer than {most_days_in_year} days"
      }
      :nobody_to_renew(day) => "nobody is a member on {day}, so there's nothing to estimate"
    }
  }
}

pub spec fn names_one_member(members: [Member], name: Str) -> Bool {
  members.count(member => member.name == name) == 1
}

pub spec fn is_covered(policy: Policy, day: Date) -> Bool {
  policy.renewals[0].starts <= day and day < policy.next_renewal
}

spec fn is_overlong(policy: Policy, year: Int) -> Bool {
  require 0 <= year < policy.renewals.size

  year_end(policy, year).day_number() - policy.renewals[year].starts.day_number() > 550
}

// The accident's driver hadn't yet joined on its day, or had already left.
pub spec fn has_absent_driver(accident: Accident, members: [Member]) -> Bool {
  any member in members {
    member.name == accident.driver and not is_member_on(member, accident.date.day_number())
  }
}

spec fn is_acceptable(accident: Accident, history: History) -> Bool {
  names_one_member(history.members, accident.driver)
    and is_covered(history.policy, accident.date)
    and not has_absent_driver(accident, history.members)
}

// What the neighbors hold for one member.
pub spec fn cents_held(deposits: [Deposit], name: Str) -> Int {
  deposits.sum(deposit => if deposit.member == name { deposit.amount.units } else { 0 })
}

// All the undiscounted premiums, with their fees, and all the payments, whichever way they went.
pub spec fn premium_and_payment_cents(history: History) -> Int {
  gross_cents(history.policy, :listed)
    + history.payments.sum(payment => absolute_cents(payment.amount))
}

// Those and the deposits, which is all of the history's money.
pub spec fn turnover_cents(history: History) -> Int {
  claim 0 <= premium_and_payment_cents(history) <= result

  premium_and_payment_cents(history)
    + history.deposits.sum(deposit => absolute_cents(deposit.amount))
}

pub spec fn fits_in_64_bits(history: History) -> Bool { turnover_cents(history) < 1 << 63 }

// No policy year is too long, names and ids are unique, each driver, payer and depositor is a
// member, each accident is in one of the policy's years and its driver's membership, the money can
// be added up, and nobody's deposits come to less than zero.
pub spec fn fits_together(history: History) -> Bool {
  members = history.members
  accidents = history.accidents
  every year in 0..history.policy.renewals.size { not is_overlong(history.policy, year) }
    and every member in members { names_one_member(members, member.name) }
    and every payment in history.payments { names_one_member(members, payment.member) }
    and every deposit in history.deposits { names_one_member(members, deposit.member) }
    and every accident in accidents { is_acceptable(accident, history) }
    and has_unique_ids(accidents)
    and fits_in_64_bits(history)
    and every member in members { cents_held(history.deposits, member.name) >= 0 }
}

// The history really has this mistake. `settle` and `estimate` find the other kinds of problem.
pub spec fn is_mistake_in(problem: Problem, history: History) -> Bool {
  accidents = history.accidents
  match problem {
    :repeated_member(name) => history.members.count(member => member.name == name) > 1
    :repeated_accident(id) => any later in 0..accidents.size {
      accidents[later].id == id and any at in 0..later { accidents[at].id == id }
    }
    :unknown_member(name) => every member in history.members { member.name != name }
      and (any payment in history.payments { payment.member == name }
        or any deposit in history.deposits { deposit.member == name }
        or any accident in accidents { accident.driver == name })
    :not_covered(id) => any accident in accidents {
      accident.id == id and not is_covered(history.policy, accident.date)
    }
    :driver_not_member(name, day, id) => any accident in accidents {
      accident.id == id
        and accident.date == day
        and accident.driver == name
        and has_absent_driver(accident, history.members)
    }
    :too_much_money => not fits_in_64_bits(history)
    :negative_deposits(name, total) =>
      total < 0 and total.units == cents_held(history.deposits, name)
    :year_too_long(from, until) => any year, renewal in history.policy.renewals {
      renewal.starts == from
        and year_end(history.policy, year) == until
        and is_overlong(history.policy, year)
        and every earlier in 0..year { not is_overlong(history.policy, earlier) }
    }
    :unknown_accident(_) | :nobody_to_pay(_) | :payments_differ(_, _) | :nobody_to_renew(_) => false
  }
}

// Fails with the first mistake that it finds.
internal fn History.check(self) fails Problem {
  claim succeeds == fits_together(self)
  claim if fails problem { is_mistake_in(problem, self) }

  // This comes first, since a renewal that wasn't listed can make the payments look wrong too.
  for year, renewal in @policy.renewals {
    until = @policy.end_of(year)
    if until.day_number() - renewal.starts.day_number() > most_days_in_year {
      fail :year_too_long(renewal.starts, until)
    }
  }

  for member in @members { @check_name(member.name) }
  for payment in @payments { @check_name(payment.member) }
  for deposit in @deposits { @check_name(deposit.member) }

  var ids = Set<Text>()
  for at, accident in @accidents {
    invariant every id: Text {
      ids.has(id) == any done in 0..at { @accidents[done].id == id }
    }

    invariant every later in 0..at {
      every done in 0..later { @accidents[done].id != @accidents[later].id }
    }

    invariant every done in 0..at { is_acceptable(@accidents[done], self) }

    @check_name(accident.driver)
    if not ids.add(accident.id) { fail :repeated_accident(accident.id) }
    if not @policy.covers(accident.date) { fail :not_covered(accident.id) }
    @check_driver(accident)
  }

  if @turnover() > Int.max_value() { fail :too_much_money }

  for member in @members {
    total = @held_for(member.name)
    if total < 0 { fail :negative_deposits(member.name, total) }
  }
}

internal fn History.held_for(self, name: Str) -> Money {
  proved require fits_in_64_bits(self)
  claim never panics
  claim result.units == cents_held(@deposits, name)
  claim absolute_cents(result) <= @deposits.sum(deposit => absolute_cents(deposit.amount))

  proof subtotals_fit(
    @deposits,
    deposit => if deposit.member == name { deposit.amount.units } else { 0 },
    deposit => absolute_cents(deposit.amount),
  )

  @deposits.sum(deposit => if deposit.member == name { deposit.amount } else { 0 })
}

fn History.check_name(self, name: Str) fails Problem {
  claim succeeds == names_one_member(@members, name)

  matches = @members.count(member => member.name == name)
  if matches == 0 { fail :unknown_member(name) }
  if matches > 1 { fail :repeated_member(name) }
}

fn History.check_driver(self, accident: Accident) fails Problem {
  claim fails == has_absent_driver(accident, @members)

  day = accident.date.day_number()
  if @members.any(member => member.name == accident.driver and not member.is_present(day)) {
    fail :driver_not_member(accident.driver, accident.date, accident.id)
  }
}

// All of the history's money in cents, whichever way it went. No sum in a settlement is larger.
internal fn History.turnover(self) -> i128 {
  claim result == turnover_cents(self)

  var cents: i128 = 0
  for renewal in @policy.renewals {
    cents += i128(renewal.base_premium.units) + renewal.fees.units
  }

  for payment in @payments {
    cents += max(i128(payment.amount.units), -i128(payment.amount.units))
  }

  for deposit in @deposits {
    cents += max(i128(deposit.amount.units), -i128(deposit.amount.units))
  }

  cents
}
