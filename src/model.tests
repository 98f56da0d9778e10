// Compares `settle` with a slow model that goes a day at a time, and calls none of its code.
// A policy year here has ten days, and prices are chosen so that every share is a whole number of
// cents. Rounding has its own tests.
import time { Date }
import ./accidents { Accident, Fault }
import ./history { History, Payment }
import ./ladder { Rung }
import ./members { Member }
import ./money { Money, Percent }
import ./policy { Policy, Protection, Renewal }
import ./settlement { settle }

type Few = Int where 0 <= it <= 3
type Day = Int where 0 <= it < 60

data Stay { joined: Day, days: Day? }
data Terms { price: Few, fees: Few, is_protected: Bool }
data Crash { day: Day, driver: Few, was_at_fault: Bool, is_at_fault: Bool }

// A founder is a member throughout, along with three others.
data World {
  drop: Few,
  first_rung: Few,
  forgiven: Few,
  extra_years: Few,
  protected_from: Few,
  terms: [Terms; 6],
  others: [Stay; 3],
  crashes: List<Crash>,
  others_paid: [i16; 3],
}

const discounts = [0, 20, 30, 30, 60]
const names: List<Text> = ["Founder", "Bo", "Cy", "Di"]

fn World.stays(self) -> List<Stay> { [Stay { joined: 0, days: none }] + copy @others[..] }

fn World.rungs(self, fault_days: [Int]) -> List<Int> {
  var rungs: List<Int> = [@first_rung]
  for year in 0..5 {
    began_on = rungs[year]
    var rung = began_on
    var recent = fault_days.count(day => year - @extra_years <= day / 10 < year)
    this_year = fault_days.filter(day => day / 10 == year)
    for _ in this_year {
      recent += 1
      is_forgiven =
        @terms[year].is_protected and began_on >= @protected_from and recent <= @forgiven
      if not is_forgiven { rung = max(0, rung - @drop) }
    }

    rungs.push(if this_year.is_empty() { min(rung + 1, 4) } else { rung })
  }

  rungs
}

fn World.premiums(self, fault_days: [Int]) -> List<Int> {
  var premiums = List<Int>()
  for year, rung in @rungs(fault_days) {
    premiums.push(@terms[year].price * 120 * (100 - discounts[rung]) + @terms[year].fees * 120)
  }

  premiums
}

// Returns what each member should have paid in all, in cents, if these crashes were at fault.
fn World.dues(self, faults: [Crash]) -> List<Int> {
  var dues = List.filled(4, 0)
  ordinary = @premiums([])
  stays = @stays()
  for day in 0..60 {
    present = [0, 1, 2, 3].filter(who => 0 <= day - stays[who].joined <= (stays[who].days else 60))
    for who in present { dues[who] += ordinary[day / 10] / 10 / present.size }
  }

  var so_far = List<Int>()
  for day in 0..60 {
    for crash in faults.filter(fault => fault.day == day) {
      without = @premiums(so_far).sum()
      so_far.push(day)
      dues[crash.driver] += @premiums(so_far).sum() - without
    }
  }

  dues
}

fn date(day: Int) -> Date { Date.from_day_number(18_280 + day) }

fn fault_if(is_at_fault: Bool) -> Fault {
  if is_at_fault { :at_fault } else { :cleared }
}

fn World.history(self, payments: [Int]) -> History {
  protection = Protection {
    claims_forgiven: @forgiven,
    within_years: @extra_years + 1,
    from_rung: @protected_from,
  }

  policy = Policy {
    ladder: List.filled_by(5, at => Rung {
      discount: Percent(discounts[at]),
      after_claim: max(0, at - @drop),
    }),
    first_rung: @first_rung,
    renewals: List.filled_by(6, year => Renewal {
      starts: date(year * 10),
      base_premium: Money(@terms[year].price * 120),
      fees: Money.units(@terms[year].fees * 120),
      protection: if @terms[year].is_protected { protection } else { none },
    }),
    next_renewal: date(60),
  }

  stays = @stays()
  History {
    policy,
    members: List.filled_by(4, who => Member {
      name: names[who],
      joined: date(stays[who].joined),
      left: stays[who].days.map(days => date(stays[who].joined + days + 1)),
    }),
    accidents: List.filled_by(@crashes.size, at => Accident {
      id: "{at}",
      date: date(@crashes[at].day),
      driver: names[@crashes[at].driver],
      fault: fault_if(@crashes[at].was_at_fault),
    }),
    payments: List.filled_by(4, who => Payment {
      member: names[who],
      amount: Money.units(payments[who]),
    }),
  }
}

fn expect_same_as_model(world: World) {
  earlier = world.crashes.filter(crash => crash.was_at_fault)
  revised = world.crashes.filter(crash => crash.is_at_fault)
  dues_before = world.dues(earlier)
  dues_after = world.dues(revised)
  others_paid = world.others_paid.map(cents => Int(cents))
  payments = [dues_before.sum() - others_paid.sum()] + others_paid

  var decisions = Map<Text, Fault>()
  for at, crash in world.crashes {
    if crash.is_at_fault != crash.was_at_fault { decisions["{at}"] = fault_if(crash.is_at_fault) }
  }

  settlement = settle(world.history(payments), decisions)
  expect settlement.before.quotes.map(quote => Int(quote.rung))
    == world.rungs(earlier.map(crash => Int(crash.day)))
  expect settlement.after.quotes.map(quote => Int(quote.rung))
    == world.rungs(revised.map(crash => Int(crash.day)))
  expect settlement.insurer_adjustment.units == dues_after.sum() - dues_before.sum()
  for who, account in settlement.accounts {
    expect (account.ordinary + account.surcharge_before).units == dues_before[who]
    expect account.adjustment.units == dues_after[who] - payments[who]
  }
}

test "a generated history matches the model" (world: World) { expect_same_as_model(world) }

// Generated histories seldom have two claims at the very edge of the protection.
test "every placing of three crashes under protection matches the model" {
  expect_same_as_model(World {
    drop: 2,
    first_rung: 2,
    forgiven: each(1, 2),
    extra_years: each(0, 1, 2),
    protected_from: each(2, 3),
    terms: [Terms { price: 3, fees: 1, is_protected: true }; 6],
    others: [
      Stay { joined: 0, days: 24 },
      Stay { joined: 15, days: none },
      Stay { joined: 40, days: 9 },
    ],
    crashes: [
      Crash { day: each(0, 19, 20, 39), driver: 1, was_at_fault: true, is_at_fault: false },
      Crash { day: each(0, 19, 20, 39), driver: 2, was_at_fault: true, is_at_fault: true },
      Crash { day: each(9, 10, 29, 30, 49), driver: 0, was_at_fault: false, is_at_fault: true },
    ],
    others_paid: [1000, 0, -1],
  })
}
