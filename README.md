# resettle

Neighbors share a car, and agree that whoever causes an accident pays the rise in the insurance. Years later, the insurer changes its mind about who was at fault. This library works the premiums out again, and says what each present or former member pays or gets back. It can also estimate the rises that are still to come. A small command drives it.

## Try the demo
[demo/street.json](demo/street.json) is the history of a car that Ann, Bo and Cy have shared. Their insurer gives a discount for years without a claim, by this **ladder**:

| Rung | 0 | 1 | 2 | 3 | 4 | 5 |
|-|-|-|-|-|-|-|
| Discount | 0% | 20% | 30% | 40% | 50% | 60% |
| A claim drops it to rung | 0 | 0 | 0 | 1 | 2 | 3 |

At each renewal the car is on one **rung**. A year with no claim takes it up one, and each claim for which its driver was at fault drops it. For 2025 the neighbors also bought **protection**, which forgives one claim in three years if the car is on rung 4 or higher.

Ann crashed at a roundabout in 2024, and Bo in a car park in 2025. Each has paid the rise that followed, which is called the accident's **surcharge**. Now the insurer clears Ann. To see who gets what, run this in the project's folder:

```sh
stet build src/resettle/main.stet
tmp/resettle demo/street.json --cleared roundabout
```

```text
Renewal     Rung was  Rung now  Ordinary  Premium was  Premium now
2023-01-01         3         3    600.00       600.00       600.00
2024-01-01         4         4    550.00       550.00       550.00
2025-01-01         2         5    520.00       880.00       520.00
2026-01-01         0         5    500.00      1250.00       500.00
Total                            2170.00      3280.00      2170.00

Accident    Date        Driver  Decision     Surcharge was  Surcharge now
roundabout  2024-10-14  Ann     now cleared         610.00           0.00
car-park    2025-03-08  Bo      at fault            500.00           0.00

car-park costs Bo 500.00 less, since the decision on an earlier accident changed.

Member  Ordinary  Surcharge     Paid  To settle
Ann       529.17       0.00  1139.17  gets 610.00
Bo       1039.17       0.00  1539.17  gets 500.00
Cy        601.66       0.00   601.66  nothing

The insurer refunds 1110.00.
```

Ann has left, and still gets back the rise that she paid. So does Bo, since the car would have been high enough on the ladder for protection to forgive the car park.

- The **ordinary premium** is what a renewal would have cost with no at-fault accidents. Each day of it is shared equally by that day's members.
- An accident's surcharge is what it added to the listed premiums, on top of the accidents before it. Its driver pays that. Accidents are taken in date order, and in the listed order within a day. So a new decision can move any later accident's surcharge, up or down.
- A line below the accidents explains each surcharge that changed though its accident was at fault both before and after.
- A member's **adjustment**, under "To settle", is their ordinary shares and surcharges, less what they've already paid.

## Use it for your own car
1. Copy demo/street.json to a file such as car.json, and put in your insurer's ladder, your renewals, members, accidents and payments. The table below explains each field. Give each accident the fault that you've been billed for so far.
2. Run `tmp/resettle car.json`, and compare the rungs and premiums with your insurer's letters. If the payments don't add up to the premiums, the command refuses the history, and lists the premiums that it worked out.
3. Run it again with the insurer's new decisions, as `--cleared ID` or `--at-fault ID`. Both can be repeated. Compare the report's refund or charge with the insurer's before anyone pays.
4. Once everyone has settled, add the adjustments to `payments` and update each `fault`. The history is then ready for the next renewal or reversal.

`--json` prints JSON in place of the report, and adds each member's share and each accident's rise at every renewal. With no file, the command reads standard input. It exits with 1 if the history can't be settled or the estimate is refused, 2 for a wrong option or an unreadable file, and 3 if output was lost.

### The history
The fields that are marked ? are optional.

| Field | Meaning |
|-|-|
| `policy.ladder` | The rungs, from rung 0 at the bottom. Each has a `discount` in percent, and `after_claim`, the rung that one at-fault claim drops to. A claim-free year climbs one rung. |
| `policy.first_rung` | The rung of the first renewal. |
| `policy.renewals` | In order: `starts`, `base_premium` before the discount, `fees`? that aren't discounted, `protection`? and `discounts`? |
| `discounts` | The insurer's new discounts, as in `[0, 20, 30, 40, 45, 50]`. There's a percentage from 0 to 100 for each rung, from rung 0, and a higher rung can't have a lower one. They hold from that renewal until another brings new ones, and the rungs and `after_claim` stay. Don't edit the ladder for this, since that reprices the earlier years. |
| `protection` | Forgives the first `claims_forgiven` claims in any `within_years` policy years, if the year began on `from_rung`? or higher. |
| `policy.next_renewal` | The day after the last renewal's cover ends. |
| `members` | `name`, `joined`, the first day as a member, and `left`?, the first day as a former member. |
| `accidents`? | `id`, `date`, `driver`, and the `fault` that's been billed so far: `at_fault` or `cleared`. The driver must have been a member on that date, whatever the fault. If a guest drove, name the member who lent them the car. |
| `payments` | `member`, `amount` and `note`? Money that a member got back is negative. They must add up to the premiums billed so far. |
| `deposits`? | `member`, `amount` and `note`? Money that the neighbors hold for a present or former member. What's given back or drawn is negative, and what's drawn is listed under `payments` too. No member's total can be below zero. |

### What's refused
Once a history has been read, it's refused for these reasons and no others:
- A policy year is longer than 550 days. It surely hides a renewal that wasn't listed.
- Two members have the same name, or two accidents have the same id.
- A driver, a payer or a depositor isn't in `members`, or a new decision names no accident.
- An accident is outside the policy's years, or its driver wasn't a member on its date.
- The car had no member on some day of its cover.
- The payments don't add up to the premiums so far, or someone's deposits come to less than zero.
- The amounts together don't fit in 64 bits of cents.

### Limits
- The ladder's rules are fixed, so check that your insurer's are the same. They're in this file and in [NOTES.md](NOTES.md). Here, a year whose claims are all forgiven keeps its rung and doesn't climb, so a forgiven accident can still cost its driver something. And every at-fault claim in the protection's years uses it up, even one that wasn't forgiven or that came before it was bought.
- A rise in the base premium is ordinary premium, whatever caused it. So everyone shares it, and clearing a driver doesn't refund it.
- A claim from before the first renewal is refused, so start the history early enough to include it.
- Each listed renewal is one year on the ladder, whatever its length.
- A mid-year charge that's put in a year's amounts reaches all of that year's members. If it shouldn't, keep it out of both the premiums and the payments, and split it by hand.
- Interest on a refund isn't divided.
- A `fault` that wasn't updated isn't always caught. If the reversal left the insurer's total alone, the payments still add up, and the next report undoes the settlement.

## Tiny sums
Nobody makes a transfer for 0.17. With `--minimum AMOUNT`, an adjustment that's smaller than the minimum, to pay or to get, is left for next time. A sum of exactly the minimum is settled. In [demo/round-payments.json](demo/round-payments.json), the same neighbors have paid round figures:

```sh
tmp/resettle demo/round-payments.json --minimum 1
```

The report ends with:

```text
Member  Ordinary  Surcharge     Paid  To settle
Ann       529.17     610.00  1139.00  nothing
Bo       1039.17     500.00  1539.00  nothing
Cy        601.66       0.00   602.00  nothing

Ann still owes 0.17, which is left for next time.
Bo still owes 0.17, which is left for next time.
Cy is still owed 0.34, which is left for next time.

The insurer's total doesn't change.
```

The neighbors' adjustments must add up exactly to the insurer's. So **if the small sums don't cancel out, one member carries the difference.** That's the one with the largest adjustment, to pay or to get, and the first listed in a tie. The small sums' total is added to that adjustment, and its opposite is left for next time. Here Bo gets 500.00 in place of 499.83, and still owes 0.17:

```sh
tmp/resettle demo/round-payments.json --minimum 1 --cleared car-park
```

```text
Member  Ordinary  Surcharge     Paid  To settle
Ann       529.17     610.00  1139.00  nothing
Bo       1039.17       0.00  1539.00  gets 500.00
Cy        601.66       0.00   602.00  nothing

Ann still owes 0.17, which is left for next time.
Bo still owes 0.17, which is left for next time.
Cy is still owed 0.34, which is left for next time.

The insurer refunds 500.00.
```

The difference can't be carried if that adjustment is itself smaller than the minimum, or if the difference, either way, is the minimum or more. Then no sum at all is left, and the report is the one with no minimum. With `--minimum 0.20` in the first example, Cy would have to carry 0.34, so all three settle.

What's left isn't forgiven, and there's nothing to record. It wasn't paid, so it turns up again in the next settlement. With `--json`, `--minimum` adds one field, `carried`. It has a `member` and an `amount` for each member who has a sum left, and the amount is negative for one who is owed.

## The estimate
An accident keeps the premium up for years, but only listed renewals count toward an adjustment. So one in the last listed year has cost nothing yet. `--outlook` carries on past the last renewal with no more claims, and prints an estimate after the report. In [demo/deposit.json](demo/deposit.json), Ann left a deposit of 125 when she went:

```sh
tmp/resettle demo/deposit.json --outlook
```

```text
An estimate of what's still to come, with no more claims:

Year   Rung was  Rung now  Ordinary  Premium was  Premium now
2027          1         1    500.00      1000.00      1000.00
2028          2         2    500.00       875.00       875.00
2029          3         3    500.00       750.00       750.00
2030          4         4    500.00       625.00       625.00
Total                       2000.00      3250.00      3250.00

Accident    Driver  To come was  To come now
roundabout  Ann          125.00       125.00
car-park    Bo          1125.00      1125.00

Member  To come  Deposit  To close
Ann      125.00   125.00  nothing
Bo      1125.00     0.00  pays 1125.00
Cy         0.00     0.00  nothing
```

- A coming renewal is included if, under the earlier or the new decisions, the car is on a lower rung than it would be with no accidents, even if that rung costs no more. Its ordinary premium is shared with nobody yet.
- A member's **to come** is the coming rises of their own accidents, under the new decisions.
- Their **to close** is their adjustment with no minimum, plus what's to come, less their deposits. Closing has no next time, so a minimum changes nothing in the estimate.

Each coming renewal has the last listed fees and discounts, and the previous base premium raised by `--growth PERCENT`. That's from 0 to 100 with two decimals at most, and is 0 if not given. `--next-base AMOUNT` gives the first coming base premium outright, as from the insurer's quote, and growth then starts with the second. Both need `--outlook`. Give `--next-base` after a short year or a change of car, since the estimate would otherwise repeat the last listed price.

If nobody is a member on `next_renewal`, an estimate that would include a coming renewal is refused, even if nothing rises or someone joins later. If others are taking the car over, list the newcomers. If it's given up, settle without `--outlook`, and return the deposits. An estimate is also refused if the amounts no longer fit once its renewals are counted.

With `--json`, the estimate is one more field, `outlook`. It has `before` and `after` for the coming renewals alone, `years` and `accounts`.

### Seeing a leaver out
1. **When they leave,** fill in `left` and run with `--outlook`. Settle the adjustments as usual, under `payments`. What's left to close is then the deposit to ask for. The demo's Ann has nothing to settle and 125.00 to come, so she leaves that behind:

       "deposits": [{ "member": "Ann", "amount": 125, "note": "for the roundabout" }]

2. **At each renewal,** first move `next_renewal` on, and then list the renewal. The deposit is no payment, so the leaver owes the real rise, even on a dearer car. Draw that from the deposit, and list it in both places. For 2027, at a base premium of 1250, Bo pays 625, Cy pays 250, and Ann has:

       "payments": [..., { "member": "Ann", "amount": 125, "note": "from the deposit" }],
       "deposits": [..., { "member": "Ann", "amount": -125, "note": "drawn for 2027" }]

3. **If the prices or a decision change,** run with `--outlook` again. To close says how much more to ask for, or how much to give back. Deposits can't go below zero, so the leaver pays directly for any part of a rise that theirs don't cover.
4. **After their last rise,** they have 0.00 to come. Give back whatever is left, as a negative deposit, and they have nothing to close. For Ann, 2027 was the last. Keep them in `members`, since a new decision can still reach them.

## The library
Add it to your project with `stet add FOLDER neighbors/resettle`. [resettle.stet](resettle.stet) lists all that it offers, and it touches no file, clock or network. Build a `History` or decode one, and call `settle`. It returns a `Settlement` (src/settlement.stet), or fails with a `Problem` (src/history.stet). `render` writes a settlement as the report above.

`estimate` also takes optional `Assumptions`, with `growth` and `next_base`. It returns an `Estimate` (src/outlook.stet), which has the same `settlement` and an `outlook`. `render_outlook` writes that as the estimate above.

Both take an optional minimum, as in `settle(history, decisions, minimum: 1)`. The settlement's `carried` then lists what's left for next time, and is none if no minimum was given.

```stet
import json
import neighbors/resettle { Assumptions, Decisions, History, estimate, settle }

pub fn print_adjustments(history_json: Str) {
  var decisions = Decisions()
  decisions["roundabout"] = :cleared
  settled = settle(json.decode_strict<History>(history_json), decisions)
  for account in settled.accounts { Console.print("{account.member}: {account.adjustment}") }
}

pub fn print_to_close(history_json: Str) {
  history = json.decode_strict<History>(history_json)
  outlook = estimate(history, Decisions(), Assumptions { growth: 2.5 }).outlook
  for account in outlook.accounts { Console.print("{account.member}: {account.to_close}") }
}
```

Some rules belong to the history's types. For example, the ladder has to rise, new discounts have to rise and have one for each rung, the renewals have to be in order and start before `next_renewal`, and a member has to leave after joining. Decoding a history that breaks one fails. But **breaking a type's rule in code panics,** as soon as the value is built or edited. So to list a renewal in place, move `next_renewal` on first, and then push the renewal.

## What's proved
The proofs cover `settle` and `estimate` for every input, from the `History` that they're given to the answer or refusal that comes back. They rely on the types' rules above, which are checked at run time. They also assume that memory doesn't run out, and that Stet's standard library does what it claims.

### What the neighbors rely on
- **The money adds up.** The neighbors' adjustments come to exactly the insurer's, which is the new premiums less the old ones. That holds with or without a minimum.
- **A cleared driver bears no surcharge for that accident,** at any renewal. Someone who is at fault for no accident has no surcharge at all. But a cleared driver's later accidents can become dearer, so their total can go up.
- **Nobody shares ordinary premiums from before they joined or after they left.** Every day of a policy year is priced alike, though, so a change of price in mid-year reaches all of that year's members.
- **Nobody has a surcharge for an accident from before they joined or after they left.** But an accident from before they joined can make their own dearer.
- **Each renewal lands on exactly one rung,** the one that the ladder's rules give. It's priced at that rung by the discounts that hold then.
- **Everyone pays just their own part.** After settling with no minimum, each member has paid their ordinary shares and the rises from their own accidents, and nothing else.

### How the premiums are divided
- Each premium is its ordinary premium plus one rise for each accident, and an accident's rises add up to its surcharge. A rise is what the accident added on top of those before it, in the order described above. None is negative, or falls on a renewal from before the accident.
- Each ordinary premium is shared out in full, and equally. Each run of days in a year with the same members has its cost rounded to a cent, and each of those members pays an equal part of it, rounded down or up. So two members with the same dates pay at most a cent apart for each such run.
- In the JSON, an account's `surcharge_before` is what the member's own accidents cost under the earlier decisions.

### When something changes
All but the first two of these compare settlements that have no minimum.
- If the only new decisions clear drivers, the insurer's total doesn't go up.
- A surcharge changes only if the decision changed on its own accident or on an earlier one. So the reason that the report gives is true.
- Adding an accident, or deciding it differently, never changes the surcharge of an accident before it, at any renewal.
- Nobody gains from their own last accident. If a driver has no later accident at fault, then clearing them of this one, with no other new decision, never raises their adjustment, and blaming them never lowers it.
- Accidents change nobody's ordinary share, and deposits change nobody's adjustment.
- New discounts never change a premium, share or rise at an earlier renewal.

### With a minimum
- Small sums are left, and their difference is carried, just as "Tiny sums" says. `carried` lists them in the members' order, and nothing else in the settlement or the estimate changes.
- Nothing is forgiven. A member's adjustment, plus what's left for next time, is exactly their adjustment with no minimum.
- No minimum makes someone pay who otherwise wouldn't, and every sum that's left is smaller than the minimum.

### In an estimate
- Its settlement is exactly the one that `settle` gives with the same minimum.
- Its renewals, their years and prices, and the amounts to come and to close are just as "The estimate" says. Its rungs and rises follow the same rules as the listed ones.
- No coming rise is negative, and a cleared accident has nothing to come. The members' amounts to come add up exactly to the coming premiums less their ordinary part.
- It comes true, if the coming renewals are listed as assumed, with no new discounts and the same accidents and faults. Each then brings just the rises that were estimated, and the earlier rises don't change. Once all are listed, each surcharge has grown by exactly what was to come. Later claim-free renewals add nothing, whatever their price or discounts.

### Refusals
- `settle` and `estimate` always end, and never overflow or panic.
- `settle` refuses just the histories under "What's refused". `estimate` refuses those, and the two more kinds under "The estimate".
- A refusal names a problem that's really there, with the right name, day or amounts. If it names a year as too long, that's the first such year.

## What's only tested
- Reading the JSON and the options is only tested, and so are the wording of refusals and the exit codes.
- So is printing the report, the estimate and the JSON, including which surcharges they explain.
- So are who gets the odd cents, which problem is named when there are several, and that what's left turns up in the next settlement.

The tests compare the library with a slow model that goes a day at a time. Its generated histories have six listed and six coming years, and six members, with accidents, protection, new discounts, deposits and minimums. The built command is run on histories with 100 renewals, 500 members, 1,000 accidents and 100,000 payments, and up to 100,000 deposits and 999 coming renewals. The examples in this file are run too.

`stet prove` checks the proofs, and `stet test --scripts` runs the tests. [NOTES.md](NOTES.md) has the rules that must always hold and the smaller ones, and [AGENTS.md](AGENTS.md) says where things are in the code.
