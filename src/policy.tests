import json
import ./samples { crash, day, five_years, one_in_three }

fn rungs(policy: Policy, dates: [Str]) -> List<Size> {
  policy.rungs(dates.map(date => crash(date)), policy.renewals.size)
}

test "claim-free years climb to the top, and stay there" {
  expect rungs(five_years(2), []) == [2, 3, 4, 5, 5]
}

test "each at-fault claim drops the next renewal" {
  expect rungs(five_years(5), ["2020-06-01"]) == [5, 3, 4, 5, 5]
  expect rungs(five_years(5), ["2020-06-01", "2020-06-01"]) == [5, 1, 2, 3, 4]
  expect rungs(five_years(5), ["2024-12-31"]) == [5, 5, 5, 5, 5]
}

test "an accident on the day of a renewal belongs to the new year" {
  expect rungs(five_years(5), ["2020-12-31"]) == [5, 3, 4, 5, 5]
  expect rungs(five_years(5), ["2021-01-01"]) == [5, 5, 3, 4, 5]
}

const from_rung_3 = Protection { ..one_in_three, from_rung: 3 }

test "a forgiven claim keeps the rung, but doesn't climb" {
  expect rungs(five_years(3, from_rung_3), ["2020-06-01"]) == [3, 3, 4, 5, 5]
}

test "protection is used up until its years have passed" {
  policy = five_years(5, from_rung_3)
  expect rungs(policy, ["2020-06-01", "2020-07-01"]) == [5, 3, 4, 5, 5]
  expect rungs(policy, ["2020-06-01", "2022-12-31"]) == [5, 5, 5, 3, 4]
  expect rungs(policy, ["2020-06-01", "2023-01-01"]) == [5, 5, 5, 5, 5]
}

test "protection needs its rung, and covers only the years that have it" {
  expect rungs(five_years(2, from_rung_3), ["2020-06-01"]) == [2, 0, 1, 2, 3]

  var policy = five_years(5, from_rung_3)
  policy.renewals[1].protection = none
  expect rungs(policy, ["2021-06-01"]) == [5, 5, 3, 4, 5]
}

// Returns why the sample policy can't be read once a part of its JSON is replaced.
fn refusal(part: Str, replacement: Str) -> Text {
  written = json.encode(five_years(2, from_rung_3))
  expect written.contains(part)
  _ = json.decode<Policy>(written.replace(part, replacement)) catch e { return "{e}" }
  "accepted"
}

test "a policy that contradicts itself is refused" {
  expect refusal(`"first_rung":2`, `"first_rung":5`) == "accepted"
  expect refusal(`"first_rung":2`, `"first_rung":6`).contains("first_rung isn't on the ladder")
  expect refusal(`"from_rung":3`, `"from_rung":6`).contains("from_rung isn't on the ladder")
  expect refusal("2022-01-01", "2021-01-01").contains("must start after the one before it")
  expect refusal("2025-01-01", "2024-01-01").contains("next_renewal must be after")
  expect refusal("1000.00", "-1").contains("can't be negative")
}
