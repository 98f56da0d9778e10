# Reviews

## 2027-01-09, after `--minimum` was added
**No bug found.**

### What was tried
- 3,000 drawn histories against a separate model, with new decisions, protection, deposits, an estimate and a minimum. The accounts and renewals agreed, in the report and in the JSON. Each was then paid and settled again, and just the carried sums turned up.
- Odd amounts, dates, names, ids and option values. Misspelled and repeated fields, a file that's cut short or doubled, other encodings, a link, the program's own output as input, and a full disk. Each was read rightly or refused with a reason.
- The README's steps for seeing a leaver out, through the first renewal.
- The library from another project, with and without a minimum, and its values through JSON and back.
- One size at a time: 5,000 members, accidents or rungs, 2,000 renewals, and 1,000,000 payments. The slowest was the accidents, at 5 s.

### For the owner to decide
Each of these follows README.md or NOTES.md, so none counts as a bug, but each could hurt someone. Unless a case starts from the demo, it has the demo's ladder, a first rung of 5, renewals on January 1 of 2023 to 2026 at a base premium of 1000, and Ann and Bo as members from the start. "Protection" forgives one claim within three years.

1. **`--minimum` often leaves nothing after a reversal, and the report doesn't say why.** This is the open question in NOTES.md. With the demo's payments rounded to 529, 1039 and 602, `--cleared car-park --minimum 1` still has Ann pay 0.17 and Cy get 0.34, where the ticket wants both left. A larger minimum can also leave less. With no accidents and five members who paid 319.83, 320.17, 319.50, 310 and 330.50, a minimum of 0.20 leaves the two sums of 0.17, and a minimum of 1 leaves nothing. Should a member with a large adjustment cover the difference? If not, should the report say why nothing was left?
2. **A change of price in mid-year reaches those who weren't members then.** Ann leaves on 2026-07-01, and the insurer charges 200 more for the rest of that year. Put in that year's `fees`, as README.md advises, it's spread over the whole year, and Ann is told to pay 49.59 of it. Is that meant, given that nobody should share premiums from after leaving or before joining?
3. **The rules of protection are fixed, and an insurer's may differ.** The payments check only the total under the earlier decisions, so a difference that shows only under the new ones gives no warning. Do these two match the policy?
   - A claim from before protection was bought uses it up. Only 2025 has protection, Ann's accident on 2023-06-01 is cleared, and Bo's on 2025-06-01 is forgiven. Blaming Ann costs her 300.00, and Bo 300.00 too.
   - A year with a forgiven claim doesn't climb. With a first rung of 3 and protection throughout, blaming Ann for one accident on 2023-06-01 costs her 200.00, though it's forgiven.
4. **After a short last year, the estimate is too low.** If the demo's last renewal is for six months at a base premium of 625, every coming year is priced at 625, and Ann has 62.50 to come where a full year's price gives 125.00. A deposit would fall short unless `--next-base` is given. Should the estimate warn of that?

The owner has already accepted what follows from date order, and it still happens. With protection throughout, a newcomer pays 300.00 more for their own accident when one from before they joined is blamed on Ann, who pays nothing. Swapping two accidents on one day moves 300.00 between their drivers. And with a first rung of 2, if Ann, Bo and Ann crash in 2023, clearing her first accident raises her surcharges by 400.00.
