# Notes

## Open questions
None.

## Rules that must always hold
1. Each renewal lands on exactly one rung of the discount ladder.
2. A driver cleared of fault bears no personal surcharge for that accident.
3. The neighbors' adjustments add up exactly to the insurer's.
4. Nobody shares ordinary premiums from before joining, or from after leaving.
5. Whoever causes an accident pays the resulting rise, and nobody else does.
6. No accident has a negative surcharge, and clearing a driver never makes the insurance dearer.
7. Nobody is charged for an accident that happened before they joined or after they left.
8. An accident, or a new decision on it, never changes the surcharge of an accident before it.
9. Nobody gains from their own last accident. If a driver has no later accident at fault, then clearing them of this one, with no other new decision, never raises what they owe, and blaming them never lowers it.
10. The estimate comes true. If the coming renewals arrive as assumed and are listed, each accident's surcharge grows by exactly what was to come, and later claim-free renewals add nothing to it.
11. No estimate or deposit changes anyone's adjustment.
12. The members' amounts to come add up exactly to the coming premiums less their ordinary part. None is negative, and a cleared accident has nothing to come.
13. Nothing is forgiven, whoever carries the difference. A member's adjustment, plus what's left for next time, is exactly their adjustment with no minimum.
14. No minimum changes what anyone pays or gets to close.
15. New discounts never change a premium, share or rise at an earlier renewal.
16. No minimum makes someone pay who otherwise wouldn't, and every sum left for next time is smaller than the minimum.

## Other rules
- A history is refused if an accident's driver wasn't a member on its date, whatever its fault. The day of joining counts, and the day in `left` doesn't.
- Accidents are added in date order, and in the listed order within a day. That's what "before" and "later" mean above. So a new decision can move any later accident's surcharge, up or down, even that of a driver who had not yet joined.
- For each accident that's at fault both before and after, and whose surcharge changed, the report has a line that says by how much and why.
- A driver who has left goes on paying for their accident, at every renewal that it made dearer.
- Payments that don't add up to the premiums are refused. For a year that's paid in installments, list those still to come as well.
- A rise in the base premium is ordinary premium, whatever caused it.
- A claim from before the first renewal is refused, so protection always starts unused.
- A policy year of more than 550 days is refused, and is named ahead of any other reason why the history can't be settled.
- Each listed renewal is one year on the ladder, whatever its length. Whatever is in a year's amounts reaches all of that year's members, even a charge from mid-year.
- A new decision is backdated in full, with no interest. Only the listed renewals count toward an adjustment, so an accident in the last year has cost nothing yet, and shows only in the estimate.
- An accident on a renewal's date belongs to the new year. One outside the policy's years is refused.
- There are no gaps in cover.
- Several claims in one year each drop from where the last one landed.
- A year whose claims are all forgiven keeps its rung and doesn't climb, so a forgiven accident can still cost its driver something.
- Every listed at-fault claim uses up protection while it's in the window, whether or not it was forgiven.
- Fees are ordinary premium. They're owed even if the replay puts the car too low on the ladder for its protection to apply.
- Fault is all or nothing.
- A ladder is refused if a claim could lead upward, or if a higher rung has a lower discount or drops to a lower rung.
- A renewal's `discounts` price that renewal itself, so an earlier accident's rises from then on follow them. The first renewal can have them too, and two rungs can have the same discount.
- A discounted premium is rounded to the nearest cent, with a half going up.
- A premium is spread evenly over its days, with the running total rounded down to a cent. Between one change of members and the next, odd cents go to those listed first.
- A day of cover with no members is refused.
- Names and ids must be unique, and match exactly. Someone who leaves and comes back is listed again under another name.
- An amount with a fraction of a cent is refused, and so is a history whose amounts together don't fit in 64 bits of cents. Deposits count toward that, whichever way they went. In an estimate, so do the base premiums and fees of the included coming renewals, and of no others.
- Only the total of a member's deposits has to be zero or more, so their order doesn't matter. If several members are below zero, the one who's listed first is named.
- A coming renewal is included for its lower rung, even if that rung has the same discount and so nothing rises.
- If nobody is a member on `next_renewal`, an estimate that would include a renewal is refused, even if nothing rises or someone joins later. One that includes none is still given.
- Claims in the last listed year move the first coming rung as any year's do, protection included.
- Each coming base premium grows from the rounded one before it, to the nearest cent, with a half going up.
- `--growth`, `--next-base` and `--minimum` are read by value, as amounts in a history are, so 2.500 counts as 2.5. A next base or a minimum that by itself doesn't fit in 64 bits of cents is a bad value. It exits with 2, and the message gives the range that's allowed, as it does for a growth that large.
- A coming renewal's year is only a label, and can be past 9999.
- The estimate has a "will cost" line for each accident that's at fault both before and after, and whose amount to come changed.
- The member who carries the small sums' difference can be a former one. Their adjustment is settled even if the difference takes it below the minimum.
- If the difference can't be carried, no small sum is left, even if some of them would cancel out.
- A member with nothing to settle has nothing left for next time, and gets no line for it.
- What a member owes, as in rule 9, includes what's left for next time.
