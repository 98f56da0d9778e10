# Notes

## Open questions
SPEC.md leaves these open. Each says what the program does until the owner decides.

1. **Who pays when two accidents interact?** Accidents are added in date order, and each costs the rise from the replay without it to the replay with it. So a later accident never changes what an earlier driver owes. But if protection forgives the first accident and not the second, the second driver pays for the whole fall. And clearing one driver can move a later driver's surcharge, up or down.
2. **What if the payments don't add up to what the insurer charged?** The history is refused, since the adjustments couldn't then both square everyone and match the insurer's. For a year that's paid in installments, list those still to come as well.
3. **Does a driver who has left go on paying for their accident?** Yes, at every renewal that it made dearer. Otherwise the others would.
4. **Should odd cents take turns?** They always go to those listed first. So of two members with the same dates, the first can pay a cent more for each change of members. That's a few cents in a usual year, and 3.66 if the members change every day.

## Rules that must always hold
1. Each renewal lands on exactly one rung of the discount ladder.
2. A driver cleared of fault bears no personal surcharge for that accident.
3. The neighbors' adjustments add up exactly to the insurer's.
4. Nobody shares ordinary premiums from before joining, or from after leaving.
5. Whoever causes an accident pays the resulting rise, and nobody else does.
6. Nobody gains from an accident, and clearing a driver never makes the insurance dearer.

## Other rules
- A new decision is backdated in full, with no interest. Only the listed renewals count, so an accident in the last year has cost nothing yet.
- Accidents on the same day are added in the order that they're listed.
- An accident on a renewal's date belongs to the new year. One outside the policy's years is refused.
- Each renewal counts as one year on the ladder, whatever its length, and there are no gaps in cover.
- Several claims in one year each drop from where the last one landed.
- A year whose claims are all forgiven keeps its rung and doesn't climb, so a forgiven accident can still cost its driver something.
- Every listed at-fault claim uses up protection while it's in the window, whether or not it was forgiven.
- Fees are ordinary premium. They're owed even if the replay puts the car too low on the ladder for its protection to apply.
- An accident moves only the discount, and never the base premium. Fault is all or nothing.
- A ladder is refused if a claim could lead upward, or if a higher rung has a lower discount or drops to a lower rung.
- A discounted premium is rounded to the nearest cent, with a half going up.
- A premium is spread evenly over its days, with the running total rounded down to a cent. Between one change of members and the next, odd cents go to those listed first.
- A day of cover with no members is refused.
- Any listed member may answer for an accident, even on a day when they didn't belong.
- Names and ids must be unique, and match exactly. Someone who leaves and comes back is listed again under another name.
- An amount with a fraction of a cent is refused, and so is a history whose amounts together don't fit in 64 bits of cents.
