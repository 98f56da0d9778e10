# resettle

Neighbors share a car, and agree that whoever causes an accident pays the rise in the insurance. When the insurer later changes its mind about who was at fault, this library replays the no-claims discount and says what each present or former member pays or gets back. It also estimates the rises that are still to come. A small command drives it.

- The **ordinary premium** is what a renewal would have cost with no at-fault accidents. Each day of it is shared equally by that day's members.
- An accident's **surcharge** is the rise from replaying without it to replaying with it, on top of the accidents before it. Its driver pays that. Accidents are taken in date order, and in the listed order within a day. So a new decision can move any later accident's surcharge, up or down.
- A member's **adjustment** is their ordinary shares and surcharges, less what they've already paid.

## The command

    stet build src/resettle/main.stet
    tmp/resettle demo/street.json --cleared roundabout

Ann has left, and gets back the rise that she paid. So does Bo, since the car would have been high enough on the ladder for protection to forgive the car park.

    Renewal     Rung was  Rung now  Ordinary  Premium was  Premium now
    2023-01-01         3         3    600.00       600.00       600.00
    2024-01-01         4         4    550.00       550.00       550.00
    2025-01-01         2         5    520.00       880.00       520.00
    2026-01-01         0         5    500.00      1250.00       500.00
    Total                            2170.00      3280.00      2170.00

    Accident    Date        Driver  Decision     Surcharge was  Surcharge now
    roundabout  2024-10-14  Ann     now cleared         610.00           0.00
    car-park    2025-03-08  Bo      at fault            500.00           0.00

    car-park costs Bo 500.00 less, since the decision on an earlier accident changed.

    Member  Ordinary  Surcharge     Paid  To settle
    Ann       529.17       0.00  1139.17  gets 610.00
    Bo       1039.17       0.00  1539.17  gets 500.00
    Cy        601.66       0.00   601.66  nothing

    The insurer refunds 1110.00.

A line below the accidents explains each surcharge that changed though its accident was at fault both before and after.

`--cleared ID` and `--at-fault ID` give the insurer's new decisions, and can be repeated. `--json` adds each member's share and each accident's rise at every renewal. With no file, it reads standard input. It exits with 1 if the history can't be settled or the estimate is refused, 2 for a wrong option or an unreadable file, and 3 if output was lost.

## Tiny sums
Nobody makes a transfer for 0.17. With `--minimum AMOUNT`, an adjustment that's smaller than the minimum, to pay or to get, is left for next time. A sum of exactly the minimum is settled. If the demo's neighbors had paid round figures, `--minimum 1` would end the report with:

    Member  Ordinary  Surcharge     Paid  To settle
    Ann       529.17     610.00  1139.00  nothing
    Bo       1039.17     500.00  1539.00  nothing
    Cy        601.66       0.00   602.00  nothing

    Ann still owes 0.17, which is left for next time.
    Bo still owes 0.17, which is left for next time.
    Cy is still owed 0.34, which is left for next time.

    The insurer's total doesn't change.

The neighbors' adjustments must add up exactly to the insurer's. So **if the small sums don't cancel out, one member carries the difference.** That's the one with the largest adjustment, to pay or to get, and the first listed in a tie. The small sums' total is added to that adjustment, and its opposite is left for next time. With `--cleared car-park` above, Bo gets 500.00 in place of 499.83, and still owes 0.17.

If that adjustment is itself smaller than the minimum, or the total, either way, is the minimum or more, nothing is left, and the report is the one with no minimum. With `--minimum 0.20` above, Cy would have to carry 0.34, so all three settle.

What's left isn't forgiven, and there's nothing to record. It wasn't paid, so it turns up again in the next settlement. Closing has no next time, so a minimum changes nothing in the estimate.

With `--json`, `--minimum` adds one field, `carried`. It has a `member` and an `amount` for each of those lines, and the amount is negative for one who is owed.

## The estimate
An accident keeps the premium up for years, and only listed renewals count toward an adjustment. `--outlook` carries the replay on with no more claims, and prints an estimate after the report. With a deposit of 125 for Ann, the demo's is:

    An estimate of what's still to come, with no more claims:

    Year   Rung was  Rung now  Ordinary  Premium was  Premium now
    2027          1         1    500.00      1000.00      1000.00
    2028          2         2    500.00       875.00       875.00
    2029          3         3    500.00       750.00       750.00
    2030          4         4    500.00       625.00       625.00
    Total                       2000.00      3250.00      3250.00

    Accident    Driver  To come was  To come now
    roundabout  Ann          125.00       125.00
    car-park    Bo          1125.00      1125.00

    Member  To come  Deposit  To close
    Ann      125.00   125.00  nothing
    Bo      1125.00     0.00  pays 1125.00
    Cy         0.00     0.00  nothing

- A coming renewal is included if, under the earlier or the new decisions, the car is on a lower rung than it would be with no accidents, even if that rung costs no more. Its ordinary premium is shared with nobody yet.
- A member's **to come** is the coming rises of their own accidents, under the new decisions.
- Their **to close** is their adjustment with no minimum, plus what's to come, less their deposits.

Each coming renewal has the last listed fees and discounts, and the previous base premium raised by `--growth PERCENT`. That's from 0 to 100 with two decimals at most, and is 0 if not given. `--next-base AMOUNT` gives the first coming base premium outright, as from the insurer's quote, and growth then starts with the second. Both need `--outlook`.

If nobody is a member on `next_renewal`, an estimate that would include a coming renewal is refused, even if nothing rises or someone joins later. If others are taking the car over, list the newcomers. If it's given up, settle without `--outlook`, and return the deposits.

With `--json`, the estimate is one more field, `outlook`. It has `before` and `after` for the coming renewals alone, `years` and `accounts`.

### Seeing a leaver out
1. **When they leave,** fill in `left` and run with `--outlook`. Settle the adjustments as usual, under `payments`. What's left to close is then the deposit to ask for. The demo's Ann has nothing to settle and 125.00 to come, so she leaves that behind:

       "deposits": [{ "member": "Ann", "amount": 125, "note": "for the roundabout" }]

2. **At each renewal,** list it and move `next_renewal` on. The deposit is no payment, so the leaver owes the real rise. Draw that from the deposit, and list it in both places. For 2027, at a base premium of 1250, Bo pays 625, Cy pays 250, and Ann has:

       "payments": [..., { "member": "Ann", "amount": 125, "note": "from the deposit" }],
       "deposits": [..., { "member": "Ann", "amount": -125, "note": "drawn for 2027" }]

3. **If the prices or a decision change,** run with `--outlook` again. To close says how much more to ask for, or how much to give back. Deposits can't go below zero, so the leaver pays directly for any part of a rise that theirs don't cover.
4. **After their last rise,** they have 0.00 to come. Give back whatever is left, as a negative deposit, and they have nothing to close. For Ann, 2027 was the last. Keep them in `members`, since a new decision can still reach them.

## The history
[demo/street.json](demo/street.json) has every field but `discounts` and `deposits`. Those marked ? are optional.

| Field | Meaning |
|-|-|
| `policy.ladder` | The rungs, from rung 0 at the bottom. Each has a `discount` in percent, and `after_claim`, the rung that one at-fault claim drops to. A claim-free year climbs one rung. |
| `policy.first_rung` | The rung of the first renewal. |
| `policy.renewals` | In order: `starts`, `base_premium` before the discount, `fees`? that aren't discounted, `protection`? and `discounts`? |
| `discounts` | The insurer's new discounts, as in `[0, 20, 30, 40, 45, 50]`. There's a percentage from 0 to 100 for each rung, from rung 0, and a higher rung can't have a lower one. They hold from that renewal until another brings new ones, and the rungs and `after_claim` stay. Don't edit the ladder for this, since that reprices the earlier years. |
| `protection` | Forgives the first `claims_forgiven` claims in any `within_years` policy years, if the year began on `from_rung`? or higher. |
| `policy.next_renewal` | The day after the last renewal's cover ends. |
| `members` | `name`, `joined`, the first day as a member, and `left`?, the first day as a former member. |
| `accidents`? | `id`, `date`, `driver`, and the `fault` that's been billed so far: `at_fault` or `cleared`. The driver must have been a member on that date, whatever the fault. If a guest drove, name the member who lent them the car. |
| `payments` | `member`, `amount` and `note`? Money that a member got back is negative. They must add up to the premiums billed so far. |
| `deposits`? | `member`, `amount` and `note`? Money that the neighbors hold for a present or former member. What's given back or drawn is negative, and what's drawn is listed under `payments` too. No member's total can be below zero. |

Once a settlement has been paid, add its adjustments to `payments` and update each `fault`. The history is then ready for the next renewal or reversal.

## Limits
- A rise in the base premium is ordinary premium, whatever caused it. So everyone shares it, and clearing a driver doesn't refund it.
- A claim from before the first renewal is refused, so start the history early enough to include it.
- Each listed renewal is one year on the ladder, whatever its length. One of more than 550 days is refused, since it surely hides a renewal that wasn't listed.
- A mid-year charge that's put in a year's amounts reaches all of that year's members. If it shouldn't, keep it out of both the premiums and the payments, and split it by hand.
- The rules of protection are fixed, and interest isn't divided. Compare the report's refund or charge with the insurer's before anyone pays.
- The estimate repeats the last listed price, so give `--next-base` after a short year or a change of car. A leaver pays the real rise, even on a dearer car.
- A `fault` that wasn't updated isn't always caught. If the reversal left the insurer's total alone, the payments still add up, and the next report undoes the settlement.

## The library
Add it to your project with `stet add FOLDER neighbors/resettle`. [resettle.stet](resettle.stet) lists all that it offers, and it touches no file, clock or network. Build a `History` or decode one, and call `settle`. It returns a `Settlement` (src/settlement.stet), or fails with a `Problem` (src/history.stet). `render` writes a settlement as the report above.

`estimate` also takes optional `Assumptions`, with `growth` and `next_base`. It returns an `Estimate` (src/outlook.stet), which has the same `settlement` and an `outlook`. `render_outlook` writes that as the estimate above.

Both take an optional minimum, as in `settle(history, decisions, minimum: 1)`. The settlement's `carried` then lists what's left for next time, and is none if no minimum was given.

```stet
import json
import neighbors/resettle { Assumptions, Decisions, History, estimate, settle }

pub fn print_adjustments(history_json: Str) {
  var decisions = Decisions()
  decisions["roundabout"] = :cleared
  settled = settle(json.decode_strict<History>(history_json), decisions)
  for account in settled.accounts { Console.print("{account.member}: {account.adjustment}") }
}

pub fn print_to_close(history_json: Str) {
  history = json.decode_strict<History>(history_json)
  outlook = estimate(history, Decisions(), Assumptions { growth: 2.5 }).outlook
  for account in outlook.accounts { Console.print("{account.member}: {account.to_close}") }
}
```

## What's proved
The proofs are about `settle` and `estimate`, from the `History` that they're given to the `Settlement`, `Estimate` or `Problem` that comes back. They assume that memory doesn't run out, and that Stet's standard library does what it claims.

Below, "the ladder's rules" are those in this file and in [NOTES.md](NOTES.md). Check that your insurer's are the same. Here, for example, a year whose claims are all forgiven keeps its rung and doesn't climb. And every at-fault claim in the protection's window uses it up, even one that wasn't forgiven or that came before it was bought.

For every history, set of decisions and minimum:
- `settle` ends, and never overflows or panics.
- It settles the history if and only if it's sound. That means that no policy year is longer than 550 days, names and ids are unique, each driver, payer and depositor is a member, each accident is in one of the policy's years, its driver was a member on its date, each decision names an accident, each day of cover has a member, the payments add up to the premiums so far, nobody's deposits come to less than zero, and the amounts together fit in 64 bits of cents.
- A refusal names a problem that's really there, with the right name, day or amounts. If it names a year as too long, that's the first such year.

For every settlement:
- Each renewal lands on exactly one rung, the one that the ladder's rules give, and is priced at that rung by the discounts that hold then.
- A driver cleared of fault bears no surcharge for that accident, at any renewal. Someone who is at fault for no accident has no surcharge at all. But a cleared driver's later accidents can become dearer, so their total can go up.
- Nobody has a surcharge for an accident that happened before they joined or after they left. But an accident from before they joined can make their own dearer.
- A surcharge has one rise for each renewal, which is what the accident added to it, and they add up to its total. No rise is negative, or falls on a renewal from before the accident. Each premium is the ordinary premium plus its rises.
- Accidents are added in date order, and those on one day in the order that they're listed.
- With or without a minimum, the neighbors' adjustments add up exactly to the insurer's, which is the new premiums less the old ones.
- Each ordinary premium is shared out in full, and nobody shares the cost of days before they joined or after they left. Every day of a policy year is priced alike, so a change of price in mid-year reaches all of that year's members.
- Members share equally. A *stretch* is a run of days in one policy year with the same members, and its cost is rounded to a cent. A member's share is the sum of an equal part of each of their own stretches, rounded down or up to a cent. So two members with the same dates pay at most a cent apart for each stretch.
- After settling with no minimum, each member has paid their ordinary shares and the rises from their own accidents, and nothing else. An account's `surcharge_before` is what their own accidents cost under the earlier decisions.
- If the only new decisions clear drivers, the insurer's total doesn't go up.
- A surcharge changes only if the decision changed on its own accident or on an earlier one. So the reason that the report gives is true.

For every minimum:
- The adjustments that are smaller than the minimum are left for next time, and their total is added to the largest, or to the first listed in a tie. But if that total isn't zero, and either it isn't smaller than the minimum or the largest adjustment is, no adjustment changes. `carried` lists what came off each adjustment that changed, in the members' order. Nothing else in the settlement changes.
- No minimum makes someone pay who otherwise wouldn't, and every sum that's left is smaller than the minimum.
- Nothing is forgiven. A member's adjustment, plus what's left for next time, is exactly their adjustment with no minimum.
- The outlook, with what each member pays or gets to close, is the same as with no minimum.

For any two settlements with no minimum ([proved.stet](proved.stet)):
- Adding an accident, or deciding it differently, never changes the surcharge of an accident before it, at any renewal.
- Nobody gains from their own last accident. If a driver has no later accident at fault, then clearing them of this one, with no other new decision, never raises their adjustment, and blaming them never lowers it.
- Deposits change nobody's adjustment.
- New discounts never change a premium, share or rise at an earlier renewal.

For every estimate:
- `estimate` ends, and never overflows or panics. It refuses just the histories that `settle` does, those with a coming renewal to include but no member on `next_renewal`, and those whose amounts no longer fit once the included coming renewals are counted. A refusal names a problem that's really there.
- Its settlement is exactly the one that `settle` gives with the same minimum.
- It includes just the coming renewals at which the car is on a lower rung than with no accidents, under either set of decisions. Each has the year, base premium and fees described above, lands on the rung that the ladder's rules give, and is priced at that rung by the last listed discounts.
- A coming rise is what the accident adds on top of those before it. None is negative, and a cleared accident has nothing to come.
- Each member has the coming rises of their own accidents to come. Those amounts add up exactly to the coming premiums less their ordinary part. To close is the adjustment with no minimum, plus what's to come, less the member's own deposits.
- It comes true ([proved.stet](proved.stet)). If the coming renewals are listed as assumed, with no new discounts and the same accidents and faults, each brings just the rises that were estimated, and the earlier rises don't change. Once all are listed, each surcharge has grown by exactly what was to come. Later claim-free renewals add nothing, whatever their price or discounts.

## What's only tested or checked
These are only tested: who gets a stretch's odd cents, which problem is named when there are several, that what's left turns up in the next settlement, the wording of refusals, reading the JSON and the options, printing the report, the estimate and the JSON, which surcharges they explain, and the exit codes.

The tests include a day-by-day model. Its drawn histories have six years of 1 to 600 days, odd cents, protection and discounts that change at renewals, and six members with two full handovers. A drawn year of more than 550 days must be refused, and is then shortened. A drawn driver who wasn't a member must be refused, and is then replaced by one who was. The model goes on for six coming years, with drawn deposits, growth and next base premium, and sometimes with no member left. It also leaves small sums, with a drawn minimum and payments that are a few cents off. There's also a run of the built command with 100 renewals, 500 members, 1,000 accidents and 100,000 payments, and another with 100,000 deposits and 999 coming renewals as well, with and without new discounts at every renewal. A separate project adds the library and runs the example above.

The rules in the history's types are checked at run time, as each value is read or built, and the proofs rely on them. They include that the ladder rises, that new discounts rise and have one for each rung, that the renewals are in order, and that a member leaves after joining.

[NOTES.md](NOTES.md) has the rules that must always hold, and the smaller ones.
