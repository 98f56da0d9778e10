# Notes

## Open questions
None.

## Rules that must always hold
1. Each renewal lands on exactly one rung of the discount ladder.
2. A driver cleared of fault bears no personal surcharge for that accident, and has nothing to come for it.
3. The neighbors' adjustments add up exactly to the insurer's.
4. Nobody shares ordinary premiums from before joining, or from after leaving.
5. Whoever causes an accident pays the resulting rise at every renewal that it made dearer, even after leaving, and nobody else does.
6. No accident has a negative surcharge or amount to come, and clearing a driver never makes the insurance dearer.
7. Nobody is charged for an accident that happened before they joined or after they left.
8. An accident, or a new decision on it, never changes the surcharge of an accident before it.
9. Nobody gains from their own last accident. If a driver has no later accident at fault, then clearing them of this one, with no other new decision, never raises what they owe, and blaming them never lowers it. What they owe includes what's left for next time.
10. The estimate comes true. If the coming renewals arrive as assumed and are listed, each accident's surcharge grows by exactly what was to come, and later claim-free renewals add nothing to it.
11. No estimate or deposit changes anyone's adjustment.
12. The members' amounts to come add up exactly to the coming premiums less their ordinary part.
13. Nothing is forgiven, whoever carries the difference. A member's adjustment, plus what's left for next time, is exactly their adjustment with no minimum.
14. No minimum changes what anyone pays or gets to close.
15. New discounts never change a premium, share or rise at an earlier renewal.
16. No minimum makes someone pay who otherwise wouldn't, and every sum left for next time is smaller than the minimum.

## Other rules
The insurer:
- There are no gaps in cover. An accident on a renewal's date belongs to the new year.
- Fault is all or nothing, and a new decision is backdated in full, with no interest.
- Several claims in one year each drop from where the last one landed.
- Protection starts unused. It covers claims in the last listed year too, and they move the first coming rung as any year's do.
- Fees are ordinary premium. They're owed even if the replay puts the car too low on the ladder for its protection to apply.
- New discounts also price an earlier accident's rises from their renewal on. The first renewal can have them too, and two rungs can have the same discount.

Cents:
- A discounted premium is rounded to the nearest cent, with a half going up. So is each coming base premium, which grows from the rounded one before it.
- A premium is spread evenly over its days, with the running total rounded down to a cent. Between one change of members and the next, odd cents go to those listed first.
- The member who carries the small sums' difference can be a former one. Their adjustment is settled even if the difference takes it below the minimum.
- A member whose adjustment is already zero has nothing left for next time, and gets no line for it.

Refusals:
- A ladder is refused if a claim could lead upward, or if a higher rung has a lower discount or drops to a lower rung.
- An amount with a fraction of a cent is refused.
- Deposits count toward the limit of 64 bits of cents, whichever way they went. A coming renewal counts by its base premium and fees.
- For a year that's paid in installments, those still to come have to be listed under `payments` as well.
- Names and ids have to match exactly. Someone who leaves and comes back is listed again under another name.
- A policy year that's too long is named ahead of any other reason why the history can't be settled.
- The order of a member's deposits doesn't matter. If several members' totals are below zero, the one who's listed first is named.
- `--growth`, `--next-base` and `--minimum` are read by value, as amounts in a history are, so 2.500 counts as 2.5. A next base or a minimum that by itself doesn't fit in 64 bits of cents is a bad value. It exits with 2, and the message gives the range that's allowed, as it does for a growth that large.

The estimate's report:
- A coming renewal's year is only a label, and can be past 9999.
- There's a "will cost" line for each accident that's at fault both before and after, and whose amount to come changed.
