// The insurer's ladder of discounts for claim-free years. Rungs are numbered from 0, at the bottom.
import json { Json }
import ./money { Percent }

// `after_claim` is the rung that one at-fault claim drops to from this one.
pub data Rung is Json { discount: Percent, after_claim: Size }

// A ladder that broke these rules could reward an accident, so it's surely mistyped.
pub type Ladder = List<Rung>
  where it.size > 0, "needs at least one rung",
    every at, rung in it { rung.after_claim <= at }, "a claim can't lead to a higher rung",
    is_rising(it), "a higher rung can't have a lower discount or after_claim"

fn is_rising(rungs: [Rung]) -> Bool {
  every high in 0..rungs.size {
    every low in 0..high {
      rungs[low].discount <= rungs[high].discount
        and rungs[low].after_claim <= rungs[high].after_claim
    }
  }
}

// A percentage for each rung, from rung 0, to use in place of the ladder's own.
pub type Discounts = List<Percent> where it.is_sorted(), "a higher rung can't have a lower discount"

// Returns the rung that follows a claim-free year.
pub fn climb(ladder: Ladder, rung: Size) -> Size {
  require rung < ladder.size
  claim rung <= result < ladder.size

  min(rung + 1, ladder.size - 1)
}

// The rung that some claims in one year lead to: each drops from where the one before it landed.
pub spec fn rung_after_claims(ladder: Ladder, rung: Int, claims: Int) -> Int {
  require 0 <= rung < ladder.size
  claim 0 <= result <= rung
  decreases claims

  if claims <= 0 {
    rung
  } else {
    ladder[rung_after_claims(ladder, rung, claims - 1)].after_claim
  }
}

pub fn fall(ladder: Ladder, rung: Size, claims: Size) -> Size {
  require rung < ladder.size
  claim result == rung_after_claims(ladder, rung, claims)

  var landed = rung
  for done in 0..claims {
    invariant landed == rung_after_claims(ladder, rung, done)

    landed = ladder[landed].after_claim
  }

  landed
}
