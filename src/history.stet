// All that the neighbors know about their car's insurance, and the checks that it fits together.
import json { Json }
import time { Date }
import ./accidents { Accident }
import ./members { Member }
import ./money { Money }
import ./policy { Policy }

// Money that a member put toward the insurance. It's negative for money that they got back, from
// the insurer or from a neighbor. `note` is only for people to read.
pub data Payment is Json { member: Text, amount: Money, note: Text = "" }

// Each accident has the fault that the insurer has billed by so far.
pub data History is Json {
  policy: Policy,
  members: List<Member>,
  accidents: List<Accident> = [],
  payments: List<Payment>,
}

// The reasons why a history can't be settled.
pub type Problem =
  | repeated_member(name: Text)
  | repeated_accident(id: Text)
  | unknown_member(name: Text)
  | not_covered(id: Text)
  | too_much_money
  | unknown_accident(id: Text)
  | nobody_to_pay(day: Date)
  | payments_differ(paid: Money, premiums: List<Money>)

Problem is Shown {
  fn text(self) -> Text {
    match self {
      :repeated_member(name) => "two members are named \"{name}\""
      :repeated_accident(id) => "two accidents have the id \"{id}\""
      :unknown_member(name) => "no member is named \"{name}\""
      :not_covered(id) => "accident \"{id}\" isn't in any of the policy's years"
      :too_much_money => "the premiums, fees and payments are too large to add up"
      :unknown_accident(id) => "no accident has the id \"{id}\""
      :nobody_to_pay(day) => "the car was insured on {day}, but had no members"
      :payments_differ(paid, premiums) => {
        terms = premiums.map(premium => "{premium}").join(" + ")
        "the payments come to {paid}, but the premiums so far come to {premiums.sum()} ({terms})"
      }
    }
  }
}

pub spec fn names_one_member(members: [Member], name: Str) -> Bool {
  members.count(member => member.name == name) == 1
}

// Fails with the first mistake that it finds.
pub fn History.check(self) fails Problem {
  claim if succeeds {
    every accident in @accidents { names_one_member(@members, accident.driver) }
  }

  claim if succeeds {
    every payment in @payments { names_one_member(@members, payment.member) }
  }

  for member in @members { @check_name(member.name) }
  for payment in @payments { @check_name(payment.member) }

  var ids = Set<Text>()
  for accident in @accidents {
    @check_name(accident.driver)
    if not ids.add(accident.id) { fail :repeated_accident(accident.id) }
    if not @policy.covers(accident.date) { fail :not_covered(accident.id) }
  }

  if @turnover() > Int.max_value() { fail :too_much_money }
}

fn History.check_name(self, name: Str) fails Problem {
  claim succeeds == names_one_member(@members, name)

  matches = @members.count(member => member.name == name)
  if matches == 0 { fail :unknown_member(name) }
  if matches > 1 { fail :repeated_member(name) }
}

// All of the history's money in cents, whichever way it went. No sum in a settlement is larger.
fn History.turnover(self) -> i128 {
  var cents: i128 = 0
  for renewal in @policy.renewals {
    cents += i128(renewal.base_premium.units) + renewal.fees.units
  }

  for payment in @payments {
    cents += max(i128(payment.amount.units), -i128(payment.amount.units))
  }

  cents
}
