// Exact money, in one currency that has two decimal places.

pub type Money = Decimal(2)
pub type Price = Money where it >= 0, "can't be negative"
pub type Percent = Decimal(2) where 0 <= it <= 100, "must be from 0 to 100"

// An amount's size, whichever way it went.
pub spec fn absolute_cents(amount: Money) -> Int { max(amount.units, -amount.units) }

// Takes a percentage off a price, to the nearest cent. Half a cent rounds up.
pub fn discounted(price: Price, discount: Percent) -> Money {
  claim 0 <= result <= price
  claim result.units == (price.units * (10_000 - discount.units) + 5_000) / 10_000

  price.mul_div(10_000 - discount.units, 10_000, :half_up) else never
}

expect discounted(800, 30) == 560
expect discounted(800, 0) == 800 and discounted(800, 100) == 0
expect discounted(999.99, 62.5) == 375.00
expect discounted(0.01, 50) == 0.01

// Adds a percentage to a price, rounded in the same way. It's none if that's too large to hold.
pub fn raised(price: Price, growth: Percent) -> Price? {
  spec cents = (price.units * (10_000 + growth.units) + 5_000) / 10_000

  claim if result is some(grown) { grown.units == cents } else { cents >= 1 << 63 }

  Price.of(try price.mul_div(10_000 + growth.units, 10_000, :half_up))
}

expect raised(1250, 2.5) == 1281.25 and raised(1281.25, 2.5) == 1313.28
expect raised(800, 0) == 800 and raised(800, 100) == 1600
expect raised(1300.10, 5) == 1365.11
expect raised(50_000_000_000_000_000, 100) is none

// If each amount is within its limit, either way, then each running total is within their sum.
pub proof fn subtotals_fit<T: Exact>(items: [T], cents: fn(T) -> Int, limit: fn(T) -> Int) {
  require every item in items { -limit(item) <= cents(item) <= limit(item) }
  claim every done in 0..=items.size {
    -items.sum(limit) <= items[..done].sum(cents) <= items.sum(limit)
  }

  decreases items.size

  if items.size > 0 { subtotals_fit(items[..items.size - 1], cents, limit) }
}
