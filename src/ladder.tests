import json

const three_rungs: Ladder = [
  Rung { discount: 0, after_claim: 0 },
  Rung { discount: 30, after_claim: 0 },
  Rung { discount: 50, after_claim: 1 },
]

test "a claim-free year climbs one rung, until the top" {
  expect [0, 1, 2].map(rung => climb(three_rungs, rung)) == [1, 2, 2]
}

test "each claim drops from where the last one landed" {
  expect [0, 1, 2, 3].map(claims => fall(three_rungs, 2, claims)) == [2, 1, 0, 0]
}

fn is_ladder(rungs: [(Percent, Size)]) -> Bool {
  written = json.encode(rungs.map(((discount, after_claim)) => Rung { discount, after_claim }))
  json.try_decode<Ladder>(written) is not none
}

test "a ladder that is empty, or could reward an accident, is refused" {
  expect is_ladder([(0, 0)]) and is_ladder([(10, 0), (10, 1)])
  expect not is_ladder([])
  expect not is_ladder([(0, 1), (30, 1)])
  expect not is_ladder([(30, 0), (20, 0)])
  expect not is_ladder([(0, 0), (30, 1), (50, 0)])
}
