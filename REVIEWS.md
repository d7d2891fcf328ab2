# Reviews

## 2027-01-07, at 36375a8
**No bug found.** All of this was tried on the built server:
- Every route as a stranger and in each role. Odd names, ids, times and JSON, another student's page cursor, and idempotency keys that were repeated, reused or used up.
- Twelve random draws of 70 students, checked against a separate model, with kills while lists ran. Each went on to racing picks, and 25 rounds of overlapping consents and declines with more kills and retries.
- A draw of 49,999 groups with full lists, asked for three times at once under load. Two suites of 50 traded whole, over 900 other open swaps. A group's choices among 120,000 suites.
- An outage over `closes`, full memory, a second server on the same folder, a data file cut short, and data from before lists.

A clock that's set back, a full disk and a power failure weren't tried.

### For the owner to decide
Each of these was seen, and is as README.md or NOTES.md says, but could hurt a student.
1. **An outage can cost a group its place.** The server was down for number 1's turn, and number 2 had listed elm. Once it was back, number 1's pick of elm got 409 `suite_taken`. Staff can't pause or move the turns once picking has opened (409 `turns_fixed`). Should they be able to?
2. **Staff can't undo a pick, or free a bed.** Correcting a taken suite's `accessible`, or removing the suite, gets 409 `suite_taken`. Its resident can't leave (409 `already_housed`), and no route removes a student. So a suite that was wrongly entered as not accessible stays with whoever took it, and a student who leaves the college keeps their bed.
3. **A group is offered suites that it can't pick.** Before the cutoff, Bo, who isn't approved, saw the accessible ash first in `GET /group/suites`, and his pick of it got 409 `suite_reserved`. The ticket asks for those that he could pick. This is the open question in NOTES.md.
4. **`or_any` never takes an accessible suite, even for a student who needs one.** Ed, who is approved, left an empty list with `or_any`. He got the ordinary elm while the accessible ash was vacant, and can now move only by a swap.
5. **Others can work out an approval.** Cy listed an accessible double and then fir, and won fir, which told her that her partner Di isn't approved. Ed later swapped in, read the list, and could tell the same of both. And when Ann's last consent to give Bo her accessible single got 409 `suite_reserved`, she learned that he isn't approved, while the swap showed him no sign of it. NOTES.md records the last two as settled.
6. **Staff can act as a student.** They replaced Fi's token, and with the new one picked her suite, which can't be undone. NOTES.md records this as settled.
