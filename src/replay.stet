// Prices renewals after any list of accidents. The listed renewals and the coming ones are replayed
// in the same way.
import json { Json }
import ./accidents { Accident }
import ./money { Money, Percent, Price, discounted }
import ./policy { Policy, discount_at, rung_at }

// The renewals that are replayed: either the listed ones, or some coming ones with these base
// premiums. Coming renewals have the last listed fees and discounts. They have no dates, since no
// accident can fall in them, and a long ladder could outlast the calendar.
pub type Span = listed | coming([Price])

// What the insurer charges at one renewal.
pub data Quote is Json { rung: Size, premium: Money }

pub spec fn renewals_in(policy: Policy, span: Span) -> Int {
  if span is :coming(bases) { bases.size } else { policy.renewals.size }
}

// The policy year of a span's renewal. The first listed year is 0.
pub spec fn year_of(policy: Policy, span: Span, at: Int) -> Int {
  if span is :coming(_) { policy.renewals.size + at } else { at }
}

pub spec fn base_premium_at(policy: Policy, span: Span, at: Int) -> Price {
  require 0 <= at < renewals_in(policy, span)

  if span is :coming(bases) { bases[at] } else { policy.renewals[at].base_premium }
}

pub spec fn coming_fees(policy: Policy) -> Price { policy.renewals[policy.renewals.size - 1].fees }

pub spec fn fees_at(policy: Policy, span: Span, at: Int) -> Price {
  require 0 <= at < renewals_in(policy, span)

  if span is :coming(_) { coming_fees(policy) } else { policy.renewals[at].fees }
}

// What a renewal with these terms costs, in cents.
pub spec fn cents_quoted(discount: Percent, base_premium: Price, fees: Price) -> Int {
  (base_premium.units * (10_000 - discount.units) + 5_000) / 10_000 + fees.units
}

// A renewal's premium after these accidents, in cents.
pub spec fn cents_at(policy: Policy, span: Span, accidents: [Accident], at: Int) -> Int {
  require 0 <= at < renewals_in(policy, span)
  claim 0 <= result <= base_premium_at(policy, span, at).units + fees_at(policy, span, at).units

  year = year_of(policy, span, at)
  discount = discount_at(policy, year, rung_at(policy, accidents, year))
  cents_quoted(discount, base_premium_at(policy, span, at), fees_at(policy, span, at))
}

// All the premiums before any discount, with their fees.
pub spec fn gross_cents(policy: Policy, span: Span) -> Int {
  claim result >= 0

  range_list(0, renewals_in(policy, span))
    .sum(at => base_premium_at(policy, span, at).units + fees_at(policy, span, at).units)
}

// All the premiums after these accidents, in cents.
pub spec fn total_cents(policy: Policy, span: Span, accidents: [Accident]) -> Int {
  claim 0 <= result <= gross_cents(policy, span)

  range_list(0, renewals_in(policy, span)).sum(at => cents_at(policy, span, accidents, at))
}

// The renewal is on its one rung, and is priced at that rung.
spec fn is_quote_for(
  quote: Quote,
  policy: Policy,
  span: Span,
  accidents: [Accident],
  at: Int,
) -> Bool {
  0 <= at < renewals_in(policy, span)
    and quote.rung < policy.ladder.size
    and quote.rung == rung_at(policy, accidents, year_of(policy, span, at))
    and quote.premium >= 0
    and quote.premium.units == cents_at(policy, span, accidents, at)
}

pub spec fn are_quotes_for(
  quotes: [Quote],
  policy: Policy,
  span: Span,
  accidents: [Accident],
) -> Bool {
  quotes.size == renewals_in(policy, span)
    and every at, quote in quotes { is_quote_for(quote, policy, span, accidents, at) }
    and quotes.sum(quote => quote.premium.units) == total_cents(policy, span, accidents)
}

// Replays one span, as often as a bill needs to. It keeps the ladder's own discounts as a list like
// those that renewals bring, which would be slow to make each time.
pub type Replay {
  pub readonly policy: read Policy,
  pub readonly span: Span,
  first_discounts: List<Percent>,
}
  claim hold_at(@first_discounts, @policy, -1)

pub fn Replay.new(policy: Policy, span: Span) -> Replay {
  claim never panics
  claim result.policy == policy and result.span == span

  Replay { policy, span, first_discounts: policy.ladder.map(rung => rung.discount) }
}

// Returns a quote for each of the span's renewals, as if these were the only accidents.
pub fn Replay.quotes(self, accidents: [Accident]) -> List<Quote> {
  proved require gross_cents(@policy, @span) < 1 << 63
  claim never panics
  claim are_quotes_for(result, @policy, @span, accidents)

  listed = @policy.renewals.size
  (first_year, count) = if @span is :coming(bases) { (listed, bases.size) } else { (0, listed) }
  var quotes = List<Quote>(), discounts = @first_discounts[..]
  quotes.reserve(count)
  for year, rung in @policy.rungs(accidents, first_year + count) {
    invariant hold_at(discounts, @policy, year - 1)
    invariant quotes.size == max(0, year - first_year)
    invariant every at, quote in quotes { is_quote_for(quote, @policy, @span, accidents, at) }

    // Apart from its base premium, a coming renewal repeats the last listed one.
    renewal = @policy.renewals[min(year, listed - 1)]
    if year < listed and renewal.discounts is some(brought) { discounts = brought[..] }
    if year < first_year { continue }

    base = if @span is :coming(bases) { bases[year - listed] } else { renewal.base_premium }
    quotes.push(Quote { rung, premium: discounted(base, discounts[rung]) + renewal.fees })
  }

  quotes
}

// These are the discounts at that renewal. Year -1 is before any, so it has the ladder's own.
spec fn hold_at(discounts: [Percent], policy: Policy, year: Int) -> Bool {
  discounts.size == policy.ladder.size
    and every rung, discount in discounts { discount == discount_at(policy, year, rung) }
}
