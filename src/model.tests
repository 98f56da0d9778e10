// Compares `settle` and `estimate` with a slow model that goes a day at a time, and calls none of
// their code. The model counts days from the first renewal, and money in cents.
import time { Date }
import ../resettle { Carried, Estimate, estimate, settle }
import ./accidents { Accident, Fault }
import ./coming { Assumptions }
import ./history { Deposit, History, Payment }
import ./ladder { Rung }
import ./members { Member }
import ./money { Money, Percent, Price }
import ./outlook { ComingYear }
import ./policy { Policy, Protection, Renewal }
import ./report { render, render_outlook }
import ./surcharges { Bill }

type Few = Int where 0 <= it <= 3
type Who = Int where 0 <= it < 6
type PolicyYear = Int where 0 <= it < 6
type AnyYear = Int where -1 <= it <= 6
type YearLength = Int where 1 <= it <= 600

type Rate = Int where 0 <= it <= 10_000  // In hundredths of a percent.

// A day that's past the end of its year stands for the year's last day, so edges are drawn often.
type DayOfYear = Int where 0 <= it < 600

data When { year: AnyYear, day: DayOfYear }
data Stay { ends: [When; 2], has_left: Bool }
data Cover { forgiven: Few, extra_years: Few, from_rung: Few }

// `new_rates` are the discounts that the renewal brings, in any order.
data Terms {
  days: YearLength,
  price: Few,
  odd_cents: u16,
  fee_cents: u16,
  cover: Cover?,
  new_rates: [Rate; 5]? = none,
}

data Crash { year: PolicyYear, day: DayOfYear, driver: Who, was_at_fault: Bool, is_at_fault: Bool }

// A founder hands the car over to an heir, and the heir to a second one. Three others come and go.
// The second heir may leave as the listed years end.
data World {
  landing_steps: [Few; 4],
  first_rung: Few,
  terms: [Terms; 6],
  handovers: [When; 2],
  has_last_heir_left: Bool,
  others: [Stay; 3],
  is_listed_backward: Bool,
  crashes: List<Crash>,
  others_paid: [i16; 5],
  deposits: [u16; 6],
  growth: Rate,
  next_base_cents: u32?,
}

data Span { first: Int, last: Int? }

const discounts = [0, 2000, 3250, 3250, 6667]  // In hundredths of a percent.

// Six renewals are listed. The model goes on for six more, well past the top of its ladder.
const listed_years: List<Int> = [0, 1, 2, 3, 4, 5]
const coming_years: List<Int> = [6, 7, 8, 9, 10, 11]
const all_years = 12

const names: List<Text> = ["Ann", "Bo", "Cy", "Di", "Ed", "Flo"]
const everyone: List<Int> = [0, 1, 2, 3, 4, 5]  // Each is a position in `names`.

fn World.start_of(self, year: Int) -> Int { @terms[..year].sum(terms => terms.days) }

fn World.day_of(self, when: When) -> Int {
  if when.year < 0 { return -1 - when.day }
  if when.year > 5 { return @start_of(6) + when.day }
  @start_of(when.year) + min(when.day, @terms[when.year].days - 1)
}

fn World.crash_day(self, crash: Crash) -> Int { @day_of(When { year: crash.year, day: crash.day }) }

// Each member's days, in the order that the members are listed.
fn World.spans(self) -> List<Span> {
  handovers = @handovers.map(when => @day_of(when)).sorted()
  last_day = max(handovers[1] + 1, @start_of(6) - 1)
  var spans: List<Span> = [
    Span { first: min(0, handovers[0] - 1), last: handovers[0] - 1 },
    Span { first: handovers[0], last: handovers[1] },
    Span { first: handovers[1] + 1, last: if @has_last_heir_left { last_day } else { none } },
  ]

  for stay in @others {
    ends = stay.ends.map(when => @day_of(when)).sorted()
    spans.push(Span { first: ends[0], last: if stay.has_left { ends[1] } else { none } })
  }

  if @is_listed_backward { spans.reversed() } else { spans }
}

fn World.after_claim(self, rung: Int) -> Int {
  var landing = 0
  for below in 0..rung { landing = min(landing + @landing_steps[below], below + 1) }
  landing
}

fn World.rungs(self, fault_years: [Int]) -> List<Int> {
  var rungs: List<Int> = [@first_rung]
  for year in 0..all_years - 1 {
    began_on = rungs[year]
    var rung = began_on
    this_year = fault_years.count(other => other == year)
    for earlier_this_year in 0..this_year {
      is_forgiven = @terms[year].cover is some(cover)
        and began_on >= cover.from_rung
        and fault_years.count(other => year - cover.extra_years <= other < year) + earlier_this_year
          < cover.forgiven
      if not is_forgiven { rung = @after_claim(rung) }
    }

    rungs.push(if this_year == 0 { min(rung + 1, 4) } else { rung })
  }

  rungs
}

fn Terms.base_cents(self) -> Int { @price * 12_000 + @odd_cents }

fn to_nearest_cent(exact: Int) -> Int { exact / 10_000 + Int(exact % 10_000 >= 5_000) }

fn World.bases(self) -> List<Int> {
  var bases = listed_years.map(year => @terms[year].base_cents())
  if @next_base_cents is some(quoted) { bases.push(quoted) }
  while bases.size < all_years {
    previous = bases[bases.size - 1]
    bases.push(previous + to_nearest_cent(previous * @growth))
  }

  bases
}

fn World.premiums(self, fault_years: [Int]) -> List<Int> {
  bases = @bases()
  var premiums = List<Int>(), rates = discounts.map(rate => rate)
  for year, rung in @rungs(fault_years) {
    if year < 6 and @terms[year].new_rates is some(drawn) {
      rates = drawn.sorted().map(rate => Int(rate))
    }

    fees = @terms[min(year, 5)].fee_cents
    premiums.push(to_nearest_cent(bases[year] * (10_000 - rates[rung])) + fees)
  }

  premiums
}

fn roll_on(spans: [Span], day: Int) -> List<Int> {
  everyone.filter(who => spans[who].first <= day <= (spans[who].last else 9999))
}

// Who is a member on each day of a year.
fn World.rolls(self, year: Int) -> List<List<Int>> {
  spans = @spans()
  start = @start_of(year)
  List.filled_by(@terms[year].days, day => roll_on(spans, start + day))
}

// Each day's cost goes into a pot, which is dealt out whenever the members are about to change.
fn shares_of(premium: Int, rolls: [List<Int>]) -> List<Int> {
  var shares = List.filled(names.size, 0), pot = 0, carry = 0
  for day, present in rolls {
    carry += premium
    pot += carry / rolls.size
    carry %= rolls.size
    if day + 1 < rolls.size and rolls[day + 1] == present { continue }

    for who in present { shares[who] += pot / present.size }
    for who in present[..pot % present.size] { shares[who] += 1 }
    pot = 0
  }

  shares
}

// Each member's share of each listed year's ordinary premium.
fn World.shares(self) -> List<List<Int>> {
  premiums = @premiums([])
  listed_years.map(year => shares_of(premiums[year], @rolls(year)))
}

data Charge { id: Text, driver: Int, rises: List<Int> }
data Outcome { rungs: List<Int>, premiums: List<Int>, charges: List<Charge> }

fn World.outcome(self, is_at_fault: fn(Crash) -> Bool) -> Outcome {
  days = @crashes.map(crash => @crash_day(crash))
  var waiting = List.filled_by(@crashes.size, at => Int(at))
  var fault_years = List<Int>(), charges = List<Charge>()
  while waiting.find_min_by(at => (days[at], at)) is some(next) {
    at = waiting.remove(next)
    without = @premiums(fault_years)
    if is_at_fault(@crashes[at]) { fault_years.push(@crashes[at].year) }
    with_it = @premiums(fault_years)
    rises = List.filled_by(all_years, year => with_it[year] - without[year])
    charges.push(Charge { id: "{at}", driver: @crashes[at].driver, rises })
  }

  Outcome { rungs: @rungs(fault_years), premiums: @premiums(fault_years), charges }
}

fn Outcome.only(self, years: [Int]) -> Outcome {
  Outcome {
    rungs: years.map(year => @rungs[year]),
    premiums: years.map(year => @premiums[year]),
    charges: @charges.map(charge => Charge {
      ..charge,
      rises: years.map(year => charge.rises[year]),
    }),
  }
}

fn Outcome.charged_to(self, who: Int) -> Int {
  @charges.filter(charge => charge.driver == who).sum(charge => charge.rises.sum())
}

fn date(day: Int) -> Date { Date.from_day_number(18_280 + day) }

fn fault_if(is_at_fault: Bool) -> Fault {
  if is_at_fault { :at_fault } else { :cleared }
}

fn World.history(self, payments: [Int]) -> History {
  policy = Policy {
    ladder: List.filled_by(5, at => Rung {
      discount: Percent.units(discounts[at]),
      after_claim: @after_claim(at),
    }),
    first_rung: @first_rung,
    renewals: listed_years.map(year => Renewal {
      starts: date(@start_of(year)),
      base_premium: Money.units(@terms[year].base_cents()),
      fees: Money.units(@terms[year].fee_cents),
      protection: @terms[year].cover.map(cover => Protection {
        claims_forgiven: cover.forgiven,
        within_years: cover.extra_years + 1,
        from_rung: cover.from_rung,
      }),
      discounts: @terms[year].new_rates.map(
        drawn => drawn.sorted().map(rate => Percent.units(rate))
      ),
    }),
    next_renewal: date(@start_of(6)),
  }

  spans = @spans()
  History {
    policy,
    members: everyone.map(who => Member {
      name: names[who],
      joined: date(spans[who].first),
      left: spans[who].last.map(last => date(last + 1)),
    }),
    accidents: List.filled_by(@crashes.size, at => Accident {
      id: "{at}",
      date: date(@crash_day(@crashes[at])),
      driver: names[@crashes[at].driver],
      fault: fault_if(@crashes[at].was_at_fault),
    }),
    payments: everyone.map(who => Payment {
      member: names[who],
      amount: Money.units(payments[who]),
    }),
    deposits: everyone.map(who => Deposit {
      member: names[who],
      amount: Money.units(@deposits[who]),
    }),
  }
}

fn World.decisions(self) -> Map<Text, Fault> {
  var decisions = Map<Text, Fault>()
  for at, crash in @crashes {
    if crash.is_at_fault != crash.was_at_fault { decisions["{at}"] = fault_if(crash.is_at_fault) }
  }

  decisions
}

fn World.assumptions(self) -> Assumptions {
  Assumptions {
    growth: Percent.units(@growth),
    next_base: @next_base_cents.map(quoted => Price.units(quoted)),
  }
}

fn cents(amounts: [Money]) -> List<Int> { amounts.map(amount => amount.units) }

fn expect_same_bill(bill: Bill, outcome: Outcome) {
  expect bill.quotes.map(quote => Int(quote.rung)) == outcome.rungs
  expect bill.quotes.map(quote => quote.premium.units) == outcome.premiums
  expect bill.surcharges.size == outcome.charges.size
  for at, surcharge in bill.surcharges {
    expect surcharge.accident.id == outcome.charges[at].id
    expect cents(surcharge.rises) == outcome.charges[at].rises
  }
}

// This knows nothing of how cents are dealt. A share can miss the exact fraction by under two cents
// for each stretch of the member's own. Every headcount divides 60.
fn expect_near_exact(shares: [Int], premium: Int, rolls: [List<Int>]) {
  stretches = rolls.chunks_by(present => present)
  for who, share in shares {
    exact = rolls.sum(present => if present.has(who) { premium * 60 / present.size } else { 0 })
    slack = 2 * stretches.count(stretch => stretch[0].has(who))
    expect (share * 60 * rolls.size - exact).abs() <= slack * 60 * rolls.size
  }
}

fn World.explanations(self, before: Outcome, after: Outcome, verb: Str) -> List<Text> {
  var lines = List<Text>()
  for at, charge in after.charges {
    crash = @crashes[charge.id.to_int() else panic("an id is its crash's position")]
    change = charge.rises.sum() - before.charges[at].rises.sum()
    if crash.was_at_fault and crash.is_at_fault and change != 0 {
      amount = "{change.abs() / 100}.{(change.abs() % 100).zero_pad(2)}"
      direction = if change < 0 { "less" } else { "more" }
      lines.push("{charge.id} {verb} {names[charge.driver]} {amount} {direction}")
    }
  }

  lines.map(line => "{line}, since the decision on an earlier accident changed.")
}

// Expects each year of more than 550 days to be refused in its turn, and shortens it.
fn with_years_corrected(take world: World) -> World {
  var corrected = world
  for year in listed_years {
    if corrected.terms[year].days <= 550 { continue }

    expect settle(corrected.history([0; 6]), Map()) fails :year_too_long(from, until)
      and from == date(corrected.start_of(year))
      and until == date(corrected.start_of(year + 1))
    corrected.terms[year].days = 550
  }

  corrected
}

// Expects each driver who wasn't a member on the day to be refused, and names one who was instead.
fn with_drivers_corrected(take world: World) -> World {
  var corrected = world
  for at in 0..corrected.crashes.size {
    driver = corrected.crashes[at].driver
    day = corrected.crash_day(corrected.crashes[at])
    present = roll_on(corrected.spans(), day)
    if present.has(driver) { continue }

    expect settle(corrected.history([0; 6]), Map()) fails :driver_not_member(name, when, id)
      and name == names[driver]
      and when == date(day)
      and id == "{at}"
    corrected.crashes[at].driver = present[driver % present.size]
  }

  corrected
}

// A world that can be settled, and what the model makes of its listed years under the earlier and
// the new decisions.
data Modeled { world: World, before: Outcome, after: Outcome, shares: List<List<Int>> }

fn model(drawn: World) -> Modeled {
  world = with_drivers_corrected(with_years_corrected(drawn))
  Modeled {
    world,
    before: world.outcome(crash => crash.was_at_fault).only(listed_years),
    after: world.outcome(crash => crash.is_at_fault).only(listed_years),
    shares: world.shares(),
  }
}

fn Modeled.ordinary(self, who: Int) -> Int { @shares.sum(of_year => of_year[who]) }

// All that a member has to bear under the new decisions.
fn Modeled.cost(self, who: Int) -> Int { @ordinary(who) + @after.charged_to(who) }

fn Modeled.insurer_adjustment(self) -> Int { @after.premiums.sum() - @before.premiums.sum() }

// Ann has paid whatever the other five haven't.
fn Modeled.payments(self, others_paid: [Int]) -> List<Int> {
  [@before.premiums.sum() - others_paid.sum()] + others_paid
}

fn expect_same_as_model(drawn: World) {
  modeled = model(drawn)
  Modeled { world, before, after, shares } = modeled
  payments = modeled.payments(world.others_paid.map(amount => Int(amount)))

  settlement = settle(world.history(payments), world.decisions())
  expect_same_bill(settlement.before, before)
  expect_same_bill(settlement.after, after)
  expect settlement.insurer_adjustment.units == modeled.insurer_adjustment()
  report = render(settlement)
  expect report.lines().filter(line => line.contains("costs")).join("\n")
    == world.explanations(before, after, "costs").join("\n")

  premiums = world.premiums([])
  for year in listed_years {
    expect cents(settlement.years[year].shares) == shares[year]
    expect_near_exact(cents(settlement.years[year].shares), premiums[year], world.rolls(year))
  }

  for who, account in settlement.accounts {
    expect account.ordinary.units == modeled.ordinary(who)
    expect account.surcharge_before.units == before.charged_to(who)
    expect account.adjustment.units == modeled.cost(who) - payments[who]
  }

  expect_same_estimate(world, payments, settlement.accounts.map(account => account.adjustment))
}

// `adjustments` are those with no minimum.
fn expect_same_estimate(
  world: World,
  payments: [Int],
  adjustments: [Money],
  minimum: Price? = none,
) {
  earlier = world.outcome(crash => crash.was_at_fault)
  revised = world.outcome(crash => crash.is_at_fault)
  ordinary = world.outcome(_ => false)
  included = coming_years.filter(year => {
    earlier.rungs[year] < ordinary.rungs[year] or revised.rungs[year] < ordinary.rungs[year]
  })

  history = world.history(payments)
  if not included.is_empty() and roll_on(world.spans(), world.start_of(6)).is_empty() {
    expect estimate(
      history,
      world.decisions(),
      world.assumptions(),
      minimum,
    ) fails :nobody_to_renew(day) and day == date(world.start_of(6))
    return
  }

  Estimate { settlement, outlook } =
    estimate(history, world.decisions(), world.assumptions(), minimum)
  expect settlement == settle(history, world.decisions(), minimum)

  before = earlier.only(included)
  after = revised.only(included)
  expect_same_bill(outlook.before, before)
  expect_same_bill(outlook.after, after)
  expect outlook.years == included.map(year => ComingYear {
    year: date(world.start_of(6)).year + year - 6,
    base_premium: Money.units(world.bases()[year]),
    ordinary_premium: Money.units(ordinary.premiums[year]),
  })

  expect outlook.accounts.size == names.size
  for who, account in outlook.accounts {
    expect account.to_come.units == after.charged_to(who)
    expect account.to_close.units
      == adjustments[who].units + after.charged_to(who) - world.deposits[who]
  }

  report = render_outlook(outlook)
  expect report.lines().filter(line => line.contains("will cost")).join("\n")
    == world.explanations(before, after, "will cost").join("\n")
}

test "a generated history matches the model" (world: World) { expect_same_as_model(world) }

// Everyone but Ann has paid what they now owe, give or take a few cents, and Ann has paid the rest.
// The cents are few so that they often cancel out, and often equal the minimum.
type OddCents = Int where -2 <= it <= 2
type Minimum = Int where 0 <= it <= 4

fn expect_same_sums_left(drawn: World, short_by: [Int], minimum: Int) {
  modeled = model(drawn)
  world = modeled.world
  payments = modeled.payments(everyone[1..].map(who => modeled.cost(who) - short_by[who - 1]))
  owed = everyone.map(who => modeled.cost(who) - payments[who])
  var trimmed = owed.map(amount => if amount.abs() < minimum { 0 } else { amount })
  difference = modeled.insurer_adjustment() - trimmed.sum()
  carrier = everyone.sorted_by(who => (-owed[who].abs(), who))[0]
  trimmed[carrier] += difference
  is_refused = difference != 0 and (owed[carrier].abs() < minimum or difference.abs() >= minimum)
  adjustments = if is_refused { owed } else { trimmed }
  waiting = everyone.filter(who => adjustments[who] != owed[who])

  settlement = settle(world.history(payments), world.decisions(), Price.units(minimum))
  expect settlement.accounts.map(account => account.adjustment.units) == adjustments
  expect settlement.carried == waiting.map(who => Carried {
    member: names[who],
    amount: Money.units(owed[who] - adjustments[who]),
  })

  expect_same_estimate(
    world,
    payments,
    owed.map(amount => Money.units(amount)),
    Price.units(minimum),
  )
}

test "a generated minimum matches the model" (
  world: World,
  short_by: [OddCents; 5],
  minimum: Minimum,
) {
  expect_same_sums_left(world, short_by.map(amount => Int(amount)), minimum)
}

// Generated histories seldom have two claims at the very edge of the protection, so the tests below
// go through those cases. Years have ten days here, and a claim drops two rungs.
fn small_world(covers: [Cover?], take crashes: List<Crash>) -> World {
  var terms = [Terms { days: 10, price: 3, odd_cents: 1, fee_cents: 120, cover: none }; 6]
  for year, cover in covers { terms[year].cover = cover }
  World {
    landing_steps: [0, 0, 1, 1],
    first_rung: 2,
    terms,
    handovers: [on(27), on(44)],
    has_last_heir_left: false,
    others: [
      Stay { ends: [on(0), on(24)], has_left: true },
      Stay { ends: [on(15), on(15)], has_left: false },
      Stay { ends: [on(40), on(49)], has_left: true },
    ],
    is_listed_backward: false,
    crashes,
    others_paid: [1000, 0, -1, 0, 0],
    deposits: [0, 5000, 0, 1, 0, 0],
    growth: 250,
    next_base_cents: none,
  }
}

fn on(day: Int) -> When { When { year: day / 10, day: day % 10 } }

// The first driver is cleared, the second stays at fault, and the third is now blamed.
fn three_crashes(first: Int, second: Int, third: Int) -> List<Crash> {
  [
    Crash { year: first / 10, day: first % 10, driver: 1, was_at_fault: true, is_at_fault: false },
    Crash { year: second / 10, day: second % 10, driver: 2, was_at_fault: true, is_at_fault: true },
    Crash { year: third / 10, day: third % 10, driver: 0, was_at_fault: false, is_at_fault: true },
  ]
}

test "every placing of three crashes under protection matches the model" {
  cover: Cover? = Cover { forgiven: each(1, 2), extra_years: each(0, 1, 2), from_rung: each(2, 3) }
  crashes = three_crashes(each(0, 19, 20, 39), each(0, 19, 20, 39), each(9, 10, 29, 30, 49))
  expect_same_as_model(small_world([cover; 6], crashes))
}

const some_covers: List<Cover?> = [
  none,
  Cover { forgiven: 1, extra_years: 0, from_rung: 0 },
  Cover { forgiven: 1, extra_years: 1, from_rung: 0 },
  Cover { forgiven: 2, extra_years: 2, from_rung: 0 },
  Cover { forgiven: 1, extra_years: 0, from_rung: 3 },
]

test "every change of protection at a renewal matches the model" {
  earlier = some_covers[each(0..5)]
  later = some_covers[each(0..5)]
  crashes = three_crashes(each(9, 19, 20), each(19, 20), each(10, 20, 30))
  expect_same_as_model(small_world([earlier, earlier, later, later, later, later], crashes))
}

test "every placing of three crashes in the last listed years matches the model" {
  cover = some_covers[each(0..5)]
  crashes = three_crashes(each(39, 40, 50), each(49, 50, 59), each(30, 49, 59))
  expect_same_as_model(small_world([cover; 6], crashes))
}

test "every placing of two changes of discounts matches the model" {
  var world = small_world([], three_crashes(9, each(19, 39), 59))
  world.terms[each(0..6)].new_rates = [0, 1000, 1000, 4550, 5000]
  world.terms[each(0..6)].new_rates = [500, 2500, 5000, 7500, 10_000]
  expect_same_as_model(world)
}

test "every stay around the next renewal matches the model, once the last heir has left" {
  var world = small_world([], if each(true, false) { three_crashes(9, 19, 59) } else { [] })
  world.has_last_heir_left = true
  world.others[1] = Stay { ends: [on(each(59, 60, 61)), on(each(59, 60, 61))], has_left: true }
  expect_same_as_model(world)
}

test "small sums match the model, with or without a new decision" {
  crashes = if each(true, false) { three_crashes(9, 19, 30) } else { List<Crash>() }
  short_by = [each(-2, 0, 1), 0, each(-1, 0, 2), 0, each(-1, 1)]
  expect_same_sums_left(small_world([], crashes), short_by, each(1, 2, 3, 1_000_000))
}
