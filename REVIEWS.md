# Reviews

## 2027-01-07, at 36375a8
**No bug found.** All of this was tried on the built server:
- Every route as a stranger and in each role. Odd names, ids, times and JSON, another student's page cursor, and idempotency keys that were repeated, reused or used up.
- Twelve random draws of 70 students, checked against a separate model, with kills while lists ran. Each went on to racing picks, and 25 rounds of overlapping consents and declines with more kills and retries.
- A draw of 49,999 groups with full lists, asked for three times at once under load. Two suites of 50 traded whole, over 900 other open swaps. A group's choices among 120,000 suites.
- An outage over `closes`, full memory, a second server on the same folder, a data file cut short, and data from before lists.

A clock that's set back, a full disk and a power failure weren't tried.

### For the owner to decide
Each of these was seen, and is as README.md or NOTES.md says, but could hurt a student.
1. **An outage can cost a group its place.** The server was down for number 1's turn, and number 2 had listed elm. Once it was back, number 1's pick of elm got 409 `suite_taken`. Staff can't pause or move the turns once picking has opened (409 `turns_fixed`). Should they be able to?
2. **Staff can't undo a pick, or free a bed.** Correcting a taken suite's `accessible`, or removing the suite, gets 409 `suite_taken`. Its resident can't leave (409 `already_housed`), and no route removes a student. So a suite that was wrongly entered as not accessible stays with whoever took it, and a student who leaves the college keeps their bed.
3. **A group is offered suites that it can't pick.** Before the cutoff, Bo, who isn't approved, saw the accessible ash first in `GET /group/suites`, and his pick of it got 409 `suite_reserved`. The ticket asks for those that he could pick. This is the open question in NOTES.md.
4. **`or_any` never takes an accessible suite, even for a student who needs one.** Ed, who is approved, left an empty list with `or_any`. He got the ordinary elm while the accessible ash was vacant, and can now move only by a swap.
5. **Others can work out an approval.** Cy listed an accessible double and then fir, and won fir, which told her that her partner Di isn't approved. Ed later swapped in, read the list, and could tell the same of both. And when Ann's last consent to give Bo her accessible single got 409 `suite_reserved`, she learned that he isn't approved, while the swap showed him no sign of it. NOTES.md records the last two as settled.
6. **Staff can act as a student.** They replaced Fi's token, and with the new one picked her suite, which can't be undone. NOTES.md records this as settled.

## 2027-01-07, second review, at 5fb0774
**One bug found.** This looked where the first review didn't.
- On the built server: memory that's full and then pushed further, at 32, 64 and 128 MB. Writes that fail as on a full disk while a list is due, and the recovery. The data folder replaced while in use, and reached through a link. The first release's data, with a swap open before and after `closes`. Times with microseconds, offsets and the years 0 and 9999, across restarts. Very long paths and cursors. A swap of 100 that supersedes 900 others of 100, each with 98 consents, which took 0.6 s.
- In scenes that aren't committed: a clock that's set back or ahead, and power failures on a slow or failing disk, while lists ran and during a last consent.

### Bug: with memory full, a few students can get others' token replacements refused
**Input.** Run it with `STET_MEMORY=128M`, and house 100 students in singles, with ids of 64 characters and swaps open.
1. Students propose and decline a ring of all 100, up to 100 times each. After about 2,830 of those, proposing and `POST /students` get 507.
2. One student after another repeats `POST /me/token`, each time with a new UUID as the `Idempotency-Key`, until it's refused. Seven get through 1,000 each, and the eighth none.
3. Send each of these with a new key: `POST /me/token` from a student who has used no keys, staff's `POST /students/:id/token`, and a `PUT /schedule` that extends `closes`.

**Right answer.** 200 for all three. Rule 13 in NOTES.md says that a token can be replaced when memory is too full to enroll a student, and "The rest" says that staff can change the schedule then. README.md advises a key on writes, and nobody was near its limit of 10,000.

**What it did.** All three got 507 `memory`, in both of two runs. With no key, replacing a token and extending `closes` still work, but neither the reply nor README.md says so. A keyed decline still worked here.

It needs no repeats. With 128 MB filled by 45,000 students and by suites, each student replaced their token once, with a key. 5,750 got 200, and the other 39,257 got 507. At 32 MB, which the server's log calls small but test/full_memory.stet uses, the same steps did worse. A keyed decline got 507 too, and at times the server closed connections without a reply, in one run even for reads and for writes with no key. It stayed up, and was answering again when asked ten seconds later.

### For the owner to decide
Each of these was seen, and could hurt a student. The first review's six still stand.
1. **A member can choose the others' suite, and leave.** Ann's group of three listed a triple and then a double. Just before the turn, Mal replaced that with a double that they hadn't listed, and left. Ann and Bo got it, and can move only by a swap. Rule 14 allows this. Should a list end when its author leaves, as an invitation does?
2. **Following a refusal can cost a place in the lottery.** After `groups_due`, Dee still saw Eve's invitation, and accepting it got 409 `already_in_group`. She left her own group, as that suggests, and then both accepting and starting a group got 409 `past_groups_due`. So she was in no group at the draw. Should the deadline's refusal come first?
3. **Staff can bring the turns forward with no notice.** After the draw they moved `picking_opens` from 50 minutes away to under a second, and the lists ran.
4. **A wrong clock changes results for good.** With the clock briefly a day ahead, number 2's list took oak. It was put right before picking opened, and number 1's pick of oak, in her own turn, got 409 `suite_taken`. With it set back an hour after number 1 had picked, staff could move the turns, despite rule 8, and an invitation that had been refused as expired was accepted. Expired swaps stayed expired.
5. **Reads stay down for up to a minute after the disk is mended.** A list was due while nothing could be saved for 66 seconds. Once the disk worked, and with nobody writing, `GET /group` got a 504, and its first answer came after 57 seconds. Turns go on meanwhile.
6. **`GET /healthz` says `ok` while nothing can be saved.** It did so while the disk refused writes and `GET /suites` got 504, and after the data folder was replaced, when writes got 503. A monitor wouldn't notice, and turns would pass.
