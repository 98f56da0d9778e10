// Estimates the rises still to come, and says what each member would pay or get to close.
import json { Json }
import ./accidents { Decisions, in_date_order, redecide }
import ./accounts { Account, surcharges_add_up }
import ./coming { Assumptions, base_cents, base_premiums, has_room_for, is_behind, years_behind }
import ./history {
  History, Problem, cents_held, fits_in_64_bits, names_one_member, premium_and_payment_cents,
  turnover_cents,
}
import ./members { is_member_on }
import ./money { Money, Price, absolute_cents }
import ./policy { Policy }
import ./replay { Replay, cents_at, gross_cents, total_cents }
import ./settlement { Settlement, is_problem_with, is_sound, settle_in_full }
import ./surcharges { Bill, bill, cents_surcharged, is_bill_for, surcharge_on }

// The ordinary premium of a coming renewal is shared with nobody yet.
pub data ComingYear is Json { year: Int, base_premium: Price, ordinary_premium: Money }

// `to_close` is the member's adjustment, plus what's to come, less their deposits. If it's positive
// it's for them to pay, and if it's negative it's their refund.
pub data ClosingAccount is Json { member: Text, to_come: Money, deposit: Money, to_close: Money }

// `before` and `after` are the bills for the coming renewals alone, under the insurer's earlier and
// new decisions.
pub data Outlook is Json {
  before: Bill,
  after: Bill,
  years: List<ComingYear>,
  accounts: List<ClosingAccount>,
}

pub data Estimate { settlement: Settlement, outlook: Outlook }

// Estimates with no minimum. Accounts are in the history's order, and surcharges are in date order.
pub fn estimate_in_full(
  history: History,
  decisions: Decisions,
  assumptions: Assumptions,
) -> Estimate fails Problem {
  spec ordered = in_date_order(history.accidents)
  spec decided = redecide(ordered, decisions)
  spec included = max(years_behind(history.policy, ordered), years_behind(history.policy, decided))
  spec is_for_nobody = included > 0 and not has_member_to_renew(history)

  claim never panics
  claim terminates

  // A sound history is refused only if there's nobody to take up the included renewals, or if they
  // make it too large to add up.
  claim succeeds
    == (is_sound(history, decisions)
      and not is_for_nobody
      and has_room_for(history, assumptions, included))
  claim if fails problem {
    is_problem_with(problem, history, decisions)
      or (problem is :nobody_to_renew(day) and day == history.policy.next_renewal and is_for_nobody)
      or (problem is :too_much_money and not has_room_for(history, assumptions, included))
  }

  // Nobody has a rise to come on a car that nobody has.
  claim if succeeds and not has_member_to_renew(history) {
    every closing in result.outlook.accounts { closing.to_come == 0 }
  }

  // No estimate changes anyone's adjustment, or anything else in the settlement.
  claim if succeeds { result.settlement == settle_in_full(history, decisions) }

  // A renewal is included if the car is behind then, under either set of decisions.
  claim if succeeds {
    result.outlook.years.size == included and every ahead: Int {
      if ahead >= 0 {
        (ahead < included)
          == (is_behind(history.policy, ordered, ahead)
            or is_behind(history.policy, decided, ahead))
      }
    }
  }

  claim if succeeds {
    are_as_assumed(result.outlook.years, history.policy, assumptions)
  }

  // Its ordinary premium is what it would cost with no accidents.
  claim if succeeds {
    every ahead, year in result.outlook.years {
      year.ordinary_premium.units
        == cents_at(history.policy, :coming(bases_of(result.outlook.years)), [], ahead)
    }
  }

  // Each is on exactly one rung, and each accident has the rises that it causes still to come.
  claim if succeeds {
    is_bill_for(
      result.outlook.before,
      history.policy,
      :coming(bases_of(result.outlook.years)),
      ordered,
    )
  }

  claim if succeeds {
    is_bill_for(
      result.outlook.after,
      history.policy,
      :coming(bases_of(result.outlook.years)),
      decided,
    )
  }

  // A cleared accident has nothing to come.
  claim if succeeds {
    every surcharge in result.outlook.after.surcharges {
      if decisions.get(surcharge.accident.id) is some(:cleared) { surcharge.total == 0 }
    }
  }

  claim if succeeds {
    result.outlook.accounts.size == history.members.size
      and every at, closing in result.outlook.accounts {
        is_closing_for(closing, history, result.settlement.accounts[at], result.outlook.after)
      }
  }

  // The members' amounts to come add up exactly to the coming premiums less their ordinary part.
  claim if succeeds {
    result.outlook.accounts.sum(closing => closing.to_come.units)
      == result.outlook.after.total.units
        - result.outlook.years.sum(year => year.ordinary_premium.units)
  }

  settlement = settle_in_full(history, decisions)
  policy = history.policy
  earlier = in_date_order(history.accidents)
  revised = redecide(earlier, decisions)
  count = max(years_behind(policy, earlier), years_behind(policy, revised))
  next_day = policy.next_renewal.day_number()
  if count > 0 and not history.members.any(member => member.is_present(next_day)) {
    fail :nobody_to_renew(policy.next_renewal)
  }

  bases = base_premiums(history, assumptions, count)

  years = coming_years(policy, bases)
  before = bill(policy, :coming(bases), earlier)
  after = bill(policy, :coming(bases), revised)

  var accounts = List<ClosingAccount>()
  for at, account in settlement.accounts {
    invariant accounts.size == at
    invariant every done, closing in accounts {
      is_closing_for(closing, history, settlement.accounts[done], after)
    }

    accounts.push(closing_account(history, account, after))
  }

  prove every surcharge in after.surcharges {
    names_one_member(history.members, surcharge.accident.driver)
  }

  proof surcharges_add_up(after.surcharges, history.members)
  prove accounts.sum(closing => closing.to_come.units)
    == history.members.sum(member => cents_surcharged(after.surcharges, member.name))
  Estimate { settlement, outlook: Outlook { before, after, years, accounts } }
}

spec fn has_member_to_renew(history: History) -> Bool {
  any member in history.members {
    is_member_on(member, history.policy.next_renewal.day_number())
  }
}

pub spec fn bases_of(years: [ComingYear]) -> [Price] { years.map(year => year.base_premium) }

// Each year has its label, and the assumed base premium.
pub spec fn are_as_assumed(years: [ComingYear], policy: Policy, assumptions: Assumptions) -> Bool {
  every ahead, year in years {
    year.year == policy.next_renewal.year + ahead
      and year.base_premium.units == base_cents(policy, assumptions, ahead)
  }
}

fn coming_years(policy: Policy, bases: [Price]) -> List<ComingYear> {
  proved require gross_cents(policy, :coming(bases)) < 1 << 63
  claim never panics
  claim bases_of(result) == bases
  claim every ahead, year in result {
    year.year == policy.next_renewal.year + ahead
      and year.ordinary_premium.units == cents_at(policy, :coming(bases), [], ahead)
  }

  claim result.sum(year => year.ordinary_premium.units) == total_cents(policy, :coming(bases), [])

  var years = List<ComingYear>()
  for ahead, quote in Replay(policy, :coming(bases)).quotes([]) {
    years.push(ComingYear {
      year: Int(policy.next_renewal.year) + ahead,
      base_premium: bases[ahead],
      ordinary_premium: quote.premium,
    })
  }

  years
}

// The member has the rises of their own accidents to come, which is never a gain.
pub spec fn is_closing_for(
  closing: ClosingAccount,
  history: History,
  account: Account,
  coming: Bill,
) -> Bool {
  closing.member == account.member
    and closing.to_come >= 0
    and closing.to_come.units == cents_surcharged(coming.surcharges, account.member)
    and closing.deposit.units == cents_held(history.deposits, account.member)
    and closing.to_close.units
      == account.adjustment.units + closing.to_come.units - closing.deposit.units
}

fn closing_account(history: History, account: Account, coming: Bill) -> ClosingAccount {
  proved require fits_in_64_bits(history),
    absolute_cents(account.adjustment) <= premium_and_payment_cents(history)
  proved require every surcharge in coming.surcharges { surcharge.total >= 0 }
  proved require turnover_cents(history) + coming.surcharges.sum(surcharge => surcharge.total.units)
    < 1 << 63
  claim never panics
  claim is_closing_for(result, history, account, coming)

  to_come = surcharge_on(coming, account.member)
  deposit = history.held_for(account.member)
  ClosingAccount {
    member: account.member,
    to_come,
    deposit,
    to_close: account.adjustment + to_come - deposit,
  }
}
