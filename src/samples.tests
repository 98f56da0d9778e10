// Samples and helpers that the tests of several modules share.
import time { Date }
import ./accidents { Accident, Decisions, Fault }
import ./history { Deposit, History, Payment }
import ./ladder { Ladder, Rung }
import ./members { Member }
import ./money { Money }
import ./policy { Policy, Protection, Renewal }
import ./replay { Quote, Replay }
import ./settlement { Settlement }

pub fn day(written: Str) -> Date { Date.parse(written) else panic("a test's date is valid") }

// A claim drops two rungs.
const six_rungs: Ladder = [
  Rung { discount: 0, after_claim: 0 },
  Rung { discount: 20, after_claim: 0 },
  Rung { discount: 30, after_claim: 0 },
  Rung { discount: 40, after_claim: 1 },
  Rung { discount: 50, after_claim: 2 },
  Rung { discount: 60, after_claim: 3 },
]

pub const one_in_three = Protection { claims_forgiven: 1, within_years: 3 }

// Renews on each January 1 from 2020 to 2024, for 1,000 before the discount.
pub fn five_years(first_rung: Size, protection: Protection? = none) -> Policy {
  renewals = [2020, 2021, 2022, 2023, 2024].map(year => Renewal {
    starts: day("{year}-01-01"),
    base_premium: 1000,
    protection,
  })

  Policy { ladder: six_rungs, first_rung, renewals, next_renewal: day("2025-01-01") }
}

// The accident's id is its date.
pub fn crash(date: Str, driver: Str = "Ann", fault: Fault = :at_fault) -> Accident {
  Accident { id: date, date: day(date), driver, fault }
}

// The insurer's new decisions. Each argument is an accident's id.
pub fn decide(cleared: Str? = none, at_fault: Str? = none) -> Decisions {
  var decisions = Decisions()
  if cleared is some(id) { decisions[id] = :cleared }
  if at_fault is some(id) { decisions[id] = :at_fault }
  decisions
}

pub fn member(name: Str, joined: Str, left: Str? = none) -> Member {
  Member { name, joined: day(joined), left: left.map(written => day(written)) }
}

pub fn paid(name: Str, amount: Money) -> Payment { Payment { member: name, amount } }

pub fn held(name: Str, amount: Money) -> Deposit { Deposit { member: name, amount } }

// Ann crashed in 2020 and left as 2022 began, when Cy joined. The ordinary premium is 400 a year,
// and her accident added 300. Everyone has paid what they owed.
pub fn street() -> History {
  History {
    policy: five_years(5),
    members: [
      member("Ann", "2020-01-01", "2022-01-01"),
      member("Bo", "2020-01-01"),
      member("Cy", "2022-01-01"),
    ],
    accidents: [crash("2020-06-01", "Ann")],
    payments: [paid("Ann", 700), paid("Bo", 1000), paid("Cy", 600)],
  }
}

// Ann is the only member, and has paid for the only renewal. She's been cleared of "gate".
pub fn one_year(first_rung: Size, premium: Money, protection: Protection? = none) -> History {
  renewal = Renewal { starts: day("2024-01-01"), base_premium: 1000, fees: 40, protection }
  History {
    policy: Policy {
      ladder: six_rungs,
      first_rung,
      renewals: [renewal],
      next_renewal: day("2025-01-01"),
    },
    members: [member("Ann", "2024-01-01")],
    accidents: [Accident { ..crash("2024-06-01", "Ann", :cleared), id: "gate" }],
    payments: [paid("Ann", premium)],
  }
}

pub fn listed_quotes(policy: Policy, accidents: [Accident]) -> List<Quote> {
  Replay(policy, :listed).quotes(accidents)
}

pub fn adjustments(settled: Settlement) -> List<Money> {
  settled.accounts.map(account => account.adjustment)
}
