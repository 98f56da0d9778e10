#!/bin/sh
# Uses the library as a neighbor's own program would: from another project, after `stet add`.
set -eu

library=$(cd "$(dirname "$0")/.." && pwd)
scratch=$(mktemp -d)
trap 'rm -rf "$scratch"' EXIT
cd "$scratch"

stet new . tool empty > /dev/null
stet add "$library" neighbors/resettle

# Ann's accident added 500 to the second renewal, and she's now cleared.
cat > src/main.stet <<'END'
import time { Date }
import neighbors/resettle { Accident, Decisions, History, Member, Payment, Policy, Renewal, Rung }

fn new_year(year: Int) -> Date { Date.of(year, 1, 1) else panic("that's a date") }

fn main() {
  history = History {
    policy: Policy {
      ladder: [Rung { discount: 0, after_claim: 0 }, Rung { discount: 50, after_claim: 0 }],
      first_rung: 1,
      renewals: [2020, 2021].map(year => Renewal { starts: new_year(year), base_premium: 1000 }),
      next_renewal: new_year(2022),
    },
    members: ["Ann", "Bo"].map(name => Member { name, joined: new_year(2020) }),
    accidents: [Accident { id: "dent", date: new_year(2020), driver: "Ann", fault: :at_fault }],
    payments: [Payment { member: "Ann", amount: 1000 }, Payment { member: "Bo", amount: 500 }],
  }

  for id in ["dent", "scrape"] {
    var decisions = Decisions()
    decisions[id] = :cleared
    settled = resettle.settle(history, decisions) catch problem {
      Console.print("{problem}")
      continue
    }

    for account in settled.accounts { Console.print("{account.member}: {account.adjustment}") }
  }

  // The assumptions can be left out. The car is already back at the top.
  outlook = resettle.estimate(history, Decisions()).outlook
  Console.print(resettle.render_outlook(outlook).lines()[0])

  payments = [Payment { member: "Ann", amount: 999.75 }, Payment { member: "Bo", amount: 500.25 }]
  rounded = resettle.settle(History { ..history, payments }, Decisions(), minimum: 1)
  carried: List<resettle.Carried> = rounded.carried else panic("a minimum was given")
  for left in carried { Console.print("{left.member} leaves {left.amount}") }
}
END

stet run src/main.stet > printed
diff - printed <<'END'
Ann: -500.00
Bo: 0.00
no accident has the id "scrape"
No rise is still to come.
Ann leaves 0.25
Bo leaves -0.25
END

# The README's example works just as it's printed.
sed -n '/^```stet$/,/^```$/{/^```/!p;}' "$library/README.md" > src/example.stet
cp "$library/demo/street.json" src/
cat > src/main.stet <<'END'
import ./example

const street: Str = embed "street.json"

fn main() {
  example.print_adjustments(street)
  example.print_to_close(street)
}
END

stet run src/main.stet > printed
diff - printed <<'END'
Ann: -610.00
Bo: -500.00
Cy: 0.00
Ann: 128.13
Bo: 1185.57
Cy: 0.00
END
