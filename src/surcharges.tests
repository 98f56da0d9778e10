import ./accidents { in_date_order, redecide }
import ./samples { crash, decide, five_years, one_in_three }

fn totals(policy: Policy, accidents: [Accident]) -> List<Money> {
  bill(policy, :listed, accidents).surcharges.map(surcharge => surcharge.total)
}

test "an accident costs the rise at every renewal until the discount has recovered" {
  surcharge = bill(five_years(5), :listed, [crash("2020-06-01")]).surcharges[0]
  expect surcharge.rises == [0, 200, 100, 0, 0] and surcharge.total == 300
}

test "a cleared accident costs nothing, even between two that were at fault" {
  accidents = [crash("2020-02-01"), crash("2020-03-01", fault: :cleared), crash("2020-04-01")]
  expect totals(five_years(5), accidents) == [300, 0, 700]
}

test "a later accident doesn't change what an earlier one cost" {
  expect totals(five_years(5), [crash("2020-06-01"), crash("2021-06-01")]) == [300, 800]
}

// Leaving out either one alone would change nothing, and nobody would pay the 900.
test "the first of two accidents that each reach the bottom pays for the fall" {
  expect totals(five_years(1), [crash("2020-02-01"), crash("2020-03-01")]) == [900, 0]
}

test "a forgiven accident costs only the year that it didn't climb" {
  expect totals(five_years(5, one_in_three), [crash("2020-06-01")]) == [0]
  expect totals(five_years(4, one_in_three), [crash("2020-06-01")]) == [100]
  expect totals(five_years(5, one_in_three), [crash("2020-06-01"), crash("2021-06-01")]) == [0, 300]
}

test "a bill follows the new decisions, with its accidents in date order" {
  listed = [crash("2021-06-01", "Bo"), crash("2020-06-01", "Ann")]
  decisions = decide(cleared: "2020-06-01")
  revised = bill(five_years(5), :listed, redecide(in_date_order(listed), decisions))
  expect revised.quotes.map(quote => quote.rung) == [5, 5, 3, 4, 5] and revised.total == 2300
  expect revised.surcharges.map(surcharge => surcharge.accident.driver) == ["Ann", "Bo"]
  expect revised.surcharges.map(surcharge => surcharge.total) == [0, 300]
}

test "the coming rises go to each accident on top of those before it" {
  accidents = [crash("2023-06-01"), crash("2024-02-01", fault: :cleared), crash("2024-06-01")]
  charged = bill(five_years(5), :coming([1000, 1000, 1000, 2000]), accidents)
  expect charged.quotes.map(quote => quote.rung) == [1, 2, 3, 4] and charged.total == 3100
  expect charged.surcharges.map(surcharge => surcharge.rises)
    == [[100, 0, 0, 0], [0, 0, 0, 0], [300, 300, 200, 200]]
  expect charged.surcharges.map(surcharge => surcharge.total) == [100, 0, 1000]
}
