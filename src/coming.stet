// Carries the replay on past the last listed renewal, with no more claims. Coming renewals have no
// dates, since no accident can fall in them, and a long ladder could outlast the calendar.
import ./accidents { Accident }
import ./history { History, Problem }
import ./ladder { climb }
import ./money { Percent, Price, raised }
import ./policy { Policy, Quote }
import ./surcharges { Bill, Surcharge, surcharge_between }

// Each coming base premium is the one before it, raised by `growth`. `next_base` gives the first
// one outright, as from the insurer's quote.
pub data Assumptions { growth: Percent = 0, next_base: Price? = none }

// Returns how many coming renewals are on a lower rung than they would be with no accidents. Both
// replays climb a rung a year, so one that starts lower catches up only at the top.
pub fn years_behind(policy: Policy, accidents: [Accident]) -> Size {
  rung = policy.first_coming_rung(accidents)
  if rung < policy.first_coming_rung([]) { policy.ladder.size - 1 - rung } else { 0 }
}

// Returns the base premiums of the first `count` coming renewals, if those renewals and the
// history's own money can be added up.
pub fn base_premiums(history: History, assumptions: Assumptions, count: Size) -> List<Price>
    fails Problem {
  last = history.policy.last_renewal()
  var bases = List<Price>(), base = last.base_premium, cents = history.turnover()
  for ahead in 0..count {
    if ahead == 0 and assumptions.next_base is some(quoted) {
      base = quoted
    } else {
      base = raised(base, assumptions.growth) else fail :too_much_money
    }

    cents += i128(base.units) + last.fees.units
    if cents > Int.max_value() { fail :too_much_money }
    bases.push(base)
  }

  bases
}

// Returns a quote for each coming base premium, as if these were the only accidents.
pub fn replay_coming(policy: Policy, bases: [Price], accidents: [Accident]) -> List<Quote> {
  fees = policy.last_renewal().fees
  var quotes = List<Quote>(), rung = policy.first_coming_rung(accidents)
  for base in bases {
    quotes.push(policy.quote(rung, base, fees))
    rung = climb(policy.ladder, rung)
  }

  quotes
}

// Returns the bill for the coming renewals alone. As in `bill`, each accident is replayed on top of
// those listed before it.
pub fn coming_bill(policy: Policy, bases: [Price], accidents: [Accident]) -> Bill {
  var quotes = replay_coming(policy, bases, []), surcharges = List<Surcharge>()
  for at, accident in accidents {
    with_it = replay_coming(policy, bases, accidents[..at + 1])
    surcharges.push(surcharge_between(accident, quotes, with_it))
    quotes = with_it
  }

  total = quotes.sum(quote => quote.premium)
  Bill { quotes, surcharges, total }
}
