# Notes

## Open questions
SPEC.md leaves these open. Each says what the program does until the owner decides.

1. **Who pays when two accidents interact?** Accidents are added in date order, and each costs the rise from the replay without it to the replay with it. So a later accident never changes what an earlier driver owes. But if protection forgives the first accident and not the second, the second driver pays for the whole fall. And clearing one driver can move a later driver's surcharge, up or down.
2. **What if the payments don't add up to what the insurer charged?** The history is refused, since the adjustments couldn't then both square everyone and match the insurer's. For a year that's paid in installments, list those still to come as well.
3. **Does a driver who has left go on paying for their accident?** Yes, at every renewal that it made dearer. Otherwise the others would.

## Rules that must always hold
1. Each renewal lands on exactly one rung of the discount ladder.
2. A driver cleared of fault bears no personal surcharge for that accident.
3. The neighbors' adjustments add up exactly to the insurer's.
4. Nobody shares ordinary premiums from before joining, or from after leaving.
5. Whoever causes an accident pays the resulting rise, and nobody else does.
6. Nobody gains from an accident, and clearing a driver never makes the insurance dearer.
