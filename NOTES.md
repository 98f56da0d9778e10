# Notes

## Open questions
SPEC.md leaves these open. Each says what the program does until the owner decides.

1. **Who pays when two accidents interact?** Accidents are added in date order, and each costs the rise from the replay without it to the replay with it. So a later accident never changes what an earlier driver owes. But a new decision can move any later accident's surcharge, up or down:
   - **A driver who is cleared can end up paying more.** Ann, Bo and then Ann again crash in one year, and protection forgives one claim. Clearing Ann's first accident passes the forgiveness to Bo and the fall to her second. She pays 600.00 more, and Bo gets it.
   - **A driver who is now blamed can pay nothing, while a neighbor pays it all.** Ann's accident takes the protection that had covered Bo's later one. The insurer charges 300.00, all to Bo.
   - Of two accidents on one day, the one listed first counts as earlier. Near the bottom of the ladder, that alone can decide who pays 900.00 and who pays nothing.

   The alternative is to add each driver's accidents together, and average over every order of the drivers. Being cleared would then never raise a driver's own surcharge, but a later accident could change what an earlier driver owes.
2. **What if the payments don't add up to what the insurer charged?** The history is refused, since the adjustments couldn't then both square everyone and match the insurer's. For a year that's paid in installments, list those still to come as well.
3. **Does a driver who has left go on paying for their accident?** Yes, at every renewal that it made dearer. Otherwise the others would.
4. **Should odd cents take turns?** They always go to those listed first. So of two members with the same dates, the first can pay a cent more for each change of members. That's a few cents in a usual year, and 3.66 if the members change every day.
5. **What if the insurer also raises the base premium after an accident?** That rise counts as ordinary premium, so everyone shares it, and clearing the driver doesn't refund it. The history would need a second base premium, for each renewal without the accident.
6. **Should a claim from before the first renewal count?** It's refused, so protection always starts unused. A history that begins just after a claim can then forgive one that the insurer wouldn't. For now, start the history early enough to include it.
7. **Should an accident be refused if its driver wasn't a member that day?** Any listed member may answer for one. So a wrong name charges someone for an accident from before they joined, with no warning.
8. **Should a short or long renewal count as a year?** Each counts as one year on the ladder. So a change in mid-year that's listed as a renewal earns a rung, even after two weeks.

## Rules that must always hold
1. Each renewal lands on exactly one rung of the discount ladder.
2. A driver cleared of fault bears no personal surcharge for that accident.
3. The neighbors' adjustments add up exactly to the insurer's.
4. Nobody shares ordinary premiums from before joining, or from after leaving.
5. Whoever causes an accident pays the resulting rise, and nobody else does.
6. No accident has a negative surcharge, and clearing a driver never makes the insurance dearer.

## Other rules
- A new decision is backdated in full, with no interest. Only the listed renewals count, so an accident in the last year has cost nothing yet.
- An accident on a renewal's date belongs to the new year. One outside the policy's years is refused.
- There are no gaps in cover.
- Several claims in one year each drop from where the last one landed.
- A year whose claims are all forgiven keeps its rung and doesn't climb, so a forgiven accident can still cost its driver something.
- Every listed at-fault claim uses up protection while it's in the window, whether or not it was forgiven.
- Fees are ordinary premium. They're owed even if the replay puts the car too low on the ladder for its protection to apply.
- Fault is all or nothing.
- A ladder is refused if a claim could lead upward, or if a higher rung has a lower discount or drops to a lower rung.
- A discounted premium is rounded to the nearest cent, with a half going up.
- A premium is spread evenly over its days, with the running total rounded down to a cent. Between one change of members and the next, odd cents go to those listed first.
- A day of cover with no members is refused.
- Names and ids must be unique, and match exactly. Someone who leaves and comes back is listed again under another name.
- An amount with a fraction of a cent is refused, and so is a history whose amounts together don't fit in 64 bits of cents.
