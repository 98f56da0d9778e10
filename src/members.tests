import ./samples { day, member }

// 2020 has 366 days, and July 2 is the first of its second half.
fn share_2020(premium: Price, members: [Member]) -> List<Money> {
  year = Period { from: day("2020-01-01").day_number(), until: day("2021-01-01").day_number() }
  share(premium, year, members)
}

test "members for the whole year share equally, and odd cents go to the first listed" {
  members = ["Ann", "Bo", "Cy"].map(name => member(name, "2019-05-01"))
  expect share_2020(100, members) == [33.34, 33.33, 33.33]
}

test "a newcomer shares only the days since joining" {
  expect share_2020(800, [member("Ann", "2020-01-01"), member("Bo", "2020-07-02")]) == [600, 200]
  expect share_2020(732, [member("Bo", "2020-12-31"), member("Ann", "2020-01-01")]) == [1, 731]
}

test "a former member shares only the days before leaving" {
  members = [member("Ann", "2020-01-01", "2020-07-02"), member("Bo", "2020-01-01")]
  expect share_2020(800, members) == [200, 600]
}

test "not even an odd cent goes to someone from another year" {
  members = [
    member("Gone", "2019-01-01", "2020-01-01"),
    member("Later", "2021-01-01"),
    member("Ann", "2020-01-01"),
    member("Bo", "2020-01-01"),
  ]

  expect share_2020(0.03, members) == [0, 0, 0.02, 0.01]
}

test "one member can hand over to another, but not with a day between" {
  ann = member("Ann", "2020-01-01", "2020-07-02")
  expect share_2020(800, [ann, member("Bo", "2020-07-02")]) == [400, 400]

  gap = day("2020-07-02")
  expect share_2020(800, [ann, member("Bo", "2020-07-03")]) fails NobodyToPay { day: gap }
  expect share_2020(0, []) fails NobodyToPay { .. }
}

// Each day costs 7 cents and has its own visitor, so Ann gets an odd cent in all 366 stretches.
test "members with the same dates drift apart by at most a cent for each stretch" {
  first_day = day("2020-01-01").day_number()
  visitors = List.filled_by(366, at => Member {
    name: "visitor {at}",
    joined: Date.from_day_number(first_day + at),
    left: Date.from_day_number(first_day + at + 1),
  })

  shares = share_2020(25.62, [member("Ann", "2020-01-01"), member("Bo", "2020-01-01")] + visitors)
  expect shares[0] == 10.98 and shares[1] == 7.32
  expect shares[2..].all(part => part == 0.02)
}
