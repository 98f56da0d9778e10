# Reviews

## 2027-01-09, after `--minimum` was added
**No bug found.**

### What was tried
- 3,000 drawn histories against a separate model, with new decisions, protection, deposits, an estimate and a minimum. The accounts and renewals agreed, in the report and in the JSON. Each was then paid and settled again, and just the carried sums turned up.
- Odd amounts, dates, names, ids and option values. Misspelled and repeated fields, a file that's cut short or doubled, other encodings, a link, the program's own output as input, and a full disk. Each was read rightly or refused with a reason.
- The README's steps for seeing a leaver out, through the first renewal.
- The library from another project, with and without a minimum, and its values through JSON and back.
- One size at a time: 5,000 members, accidents or rungs, 2,000 renewals, and 1,000,000 payments. The slowest was the accidents, at 5 s.

### For the owner to decide
Each of these follows README.md or NOTES.md, so none counts as a bug, but each could hurt someone. Unless a case starts from the demo, it has the demo's ladder, a first rung of 5, renewals on January 1 of 2023 to 2026 at a base premium of 1000, and Ann and Bo as members from the start. "Protection" forgives one claim within three years.

1. **`--minimum` often leaves nothing after a reversal, and the report doesn't say why.** This is the open question in NOTES.md. With the demo's payments rounded to 529, 1039 and 602, `--cleared car-park --minimum 1` still has Ann pay 0.17 and Cy get 0.34, where the ticket wants both left. A larger minimum can also leave less. With no accidents and five members who paid 319.83, 320.17, 319.50, 310 and 330.50, a minimum of 0.20 leaves the two sums of 0.17, and a minimum of 1 leaves nothing. Should a member with a large adjustment cover the difference? If not, should the report say why nothing was left?
2. **A change of price in mid-year reaches those who weren't members then.** Ann leaves on 2026-07-01, and the insurer charges 200 more for the rest of that year. Put in that year's `fees`, as README.md advises, it's spread over the whole year, and Ann is told to pay 49.59 of it. Is that meant, given that nobody should share premiums from after leaving or before joining?
3. **The rules of protection are fixed, and an insurer's may differ.** The payments check only the total under the earlier decisions, so a difference that shows only under the new ones gives no warning. Do these two match the policy?
   - A claim from before protection was bought uses it up. Only 2025 has protection, Ann's accident on 2023-06-01 is cleared, and Bo's on 2025-06-01 is forgiven. Blaming Ann costs her 300.00, and Bo 300.00 too.
   - A year with a forgiven claim doesn't climb. With a first rung of 3 and protection throughout, blaming Ann for one accident on 2023-06-01 costs her 200.00, though it's forgiven.
4. **After a short last year, the estimate is too low.** If the demo's last renewal is for six months at a base premium of 625, every coming year is priced at 625, and Ann has 62.50 to come where a full year's price gives 125.00. A deposit would fall short unless `--next-base` is given. Should the estimate warn of that?

The owner has already accepted what follows from date order, and it still happens. With protection throughout, a newcomer pays 300.00 more for their own accident when one from before they joined is blamed on Ann, who pays nothing. Swapping two accidents on one day moves 300.00 between their drivers. And with a first rung of 2, if Ann, Bo and Ann crash in 2023, clearing her first accident raises her surcharges by 400.00.

## 2027-01-09, a second review of the same code
**No bug found.** This one looked where the review above didn't.

### What was tried
- 500 drawn cars, each followed through 12 years of accidents, reversals, joiners, leavers, minimums and deposits, and then until no rise was left. Every settlement was paid and fed back in. The cash always matched the premiums, undoing a reversal undid the insurer's adjustment, and every deposit ran out at exactly zero. With prices as assumed and no new decision, no leaver's total moved, whatever happened after they left.
- Every field of the demo, removed or replaced by each of 45 odd values, in about 4,000 runs. None panicked, and each refusal was one line.
- The ticket's six cases. Ids that look like options or lists, repeated and misplaced options, and wide, joined and right-to-left names.
- Closed, slow and non-blocking input and output, and a full standard error. The exit codes were README.md's.
- The library, with one history edited in place through a reversal and a renewal. A caller has to move `next_renewal` on before adding a renewal, or the type's rule panics, as README.md allows.
- All sizes at once: 100 renewals, 500 rungs, 2,000 members, 2,000 accidents that are all reversed, 100,000 payments and 100,000 deposits took 3 s and 111 MB.

### For the owner to decide
None of these breaks a written rule, but each can have someone pay the wrong sum. All but the last start from the demo.

1. **A history has one ladder for all its years, and README.md's limits don't say so.** Suppose that the insurer cuts the top discount from 60 to 50, from 2027 on. Editing the ladder reprices 2025 and 2026 too, and the payments still add up, since the car wasn't on that rung. Ann is told that she gets 245.00, and Bo and Cy that they each pay 122.50, though nothing in those years changed. Editing a rung that the car was on gets the history refused. Should a renewal be able to bring a new ladder?
2. **Nothing compares the computed refund with the insurer's real one.** Leave out 2025's `protection` by mistake, and the report with no decision is unchanged. But `--cleared roundabout` then refunds 860.00, where the insurer sends 1110.00, and Bo is 250.00 short. A real refund with 30.00 of interest can't be divided either, and a history that records it under `payments` is refused. Should the command take the insurer's figure, or README.md say to compare the two before anyone pays?
3. **A `next_renewal` that's too late moves money with no warning,** and the report never shows that date. Cy leaves on 2027-01-01, and `next_renewal` is moved on to 2028-01-01 before the 2027 renewal is listed. The 2026 premium is then spread over two years, and Bo is told to pay Cy 125.00. Even 9999-12-31 is accepted. Should a policy year that's much longer than a year be refused?
4. **The estimate assumes that the same car stays insured.** If Bo and Cy both leave on 2027-01-01, nobody is left, yet to close Ann pays 125.00 and Bo 1125.00. If they stay, and buy a car with a base premium of 5000, Ann's rise for 2027 is 500.00 and not 125.00, though she left two years before. Should a leaver bear that?
5. **A forgotten `fault` isn't always caught.** Usually the payments then don't add up, but they do if the reversal left the insurer's total alone. Take the demo's ladder, a first rung of 2, and renewals on January 1 of 2020 to 2024 at 1000, each forgiving one claim within three years. Ann, Bo and Ann crash in 2020, and Ann has paid 1600 and Bo 2200. Clearing her first accident has her pay him 600.00. If that's recorded and the `fault` isn't updated, the next report has him pay it back.
