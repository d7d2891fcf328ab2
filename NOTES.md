# Notes

## Open questions about the spec
- **When memory is all but gone, should a keyed removal be refused, or go ahead without its key?** Leaving a group, withdrawing an invitation and the like still work when memory is full, and their keys could take the last of it, which would break rule 13. The ticket lets only four writes drop their key. So from 77% of memory, any other write with a new key gets 507, and a removal works if it's sent with none.

## Rules that must always hold
1. I'm never put in a group unless I agreed to it.
2. I never have two beds, and nobody is given mine.
3. A group takes a suite only once its turn has come, and only a vacant one that it fills exactly.
4. Until the cutoff, a suite with an accessible room goes only to a group with an approved member, whether by a pick or by a swap.
5. A swap moves all of us or none of us, and only once each of us has agreed to it.
6. Only the coordinator can give, withdraw or read an approval.
7. The lottery is drawn once, every order is equally likely, and my group's number never changes.
8. A group with a number gains no members except by a swap, and its turn doesn't move once picking has opened.
9. No reply tells another student where I live, unless they're in my group or I've agreed to a swap with them. What they can work out from several is under "Settled by the owner".
10. Only staff and I can replace my token.
11. Once I've been shown that a swap has expired, it never moves anyone.
12. Between `groups_due` and the draw, nobody starts or joins a group.
13. However full memory is, and whatever keys others have used, I can replace my token and decline a swap, with or without a key.
14. My group gets a suite only by a member's pick, or from a list that someone set while they were a member.
15. Our list gets us its best suite that we could have picked when our turn started, however requests overlap and whether or not the server was up.
16. Nobody outside my group can read or change our list.
17. Every suite that my group could pick is in `GET /group/suites`, on one page or another.
18. We're never offered a suite that's taken, or that we wouldn't fill exactly.
19. Looking at what we're offered changes nothing, and holds no suite.
20. I get `already_in_group` only if the request would have succeeded had I been in no group.
21. Our waiting list ends when its author leaves.

## Other rules

### What someone can work out from a list's result
A list gives no reason for passing over a suite, but sizes and vacancies are public, so the reason can often be worked out.
- **Members** learn what a pick by hand would tell them. If the list wins an accessible suite before the cutoff, one of them was approved. If it passes over one that was vacant and the right size, none of them was. In a group of one that's about one person, and in a pair, someone who knows that they aren't approved learns about the other. Any member can arrange this, without asking the rest.
- **Someone who joins later, even by a swap,** can read the list and who set it. So they can work out the same about those who were members at the turn, including the student whose place they took.
- **Someone who has left** may remember the list and the turn. By watching `GET /suites` they can work out where the group lives, and the same about approvals.
- **Anyone who knows a group's number** knows the moment that its list runs, and can see which suite is taken then. If that's accessible and the cutoff is to come, a member is approved.
- **Staff** see the status and the suite, but not the list. `unmet` doesn't tell them what was asked for, or why it was passed over. If `waiting` turns to `none` as a member leaves, they can tell who set it. With a student's token they could read or change the list, as they could pick.

### Lists
- A list that has run, or whose group has a suite, can't be replaced or cleared even if the clock is set back: that gets 409 `turn_started`.
- A list that names something that can't be an id gets 400, as a pick does.
- A list names suites by id, so one that staff remove and enter again counts as it is at the turn. A list ends when its group's last member leaves.
- A waiting list whose author left before rule 21 came in still runs. It ends if they rejoin and leave again.
- While a list is due and its result isn't saved, requests about suites, groups, lists and invitations wait. So do changes to approvals and the schedule, and proposing a swap. They get a 5xx if the disk can't save anything. Other requests, such as replacing a token or declining a swap, don't wait.

### The suites that a group is offered
- Each page goes by the group, the suites and the time as they are when it's answered. So a request that waits for a due list until `closes` gets no items.
- A bad `?limit=` gets 400 before 404 `no_group`.

### Settled by the owner
- **A swap needs the consent of everyone who moves.** Suitemates who stay aren't asked.
- **A student agrees to a suite, and not to its residents.** Their consent stands if those change before the swap is done, so they can end up with people they didn't expect.
- **Only the coordinator can read an approval, but the rule itself tells something.** Even its student can't read it, since staff could use the student's token to look. Whoever knows who took an accessible suite before the cutoff knows that one of them is approved, and a pick or a swap that's refused for this reason shows that none of them is. So if an accessible suite's only approved resident tries to swap out, the refusal points to them, and the others in that swap can work that out.
- **Vacancies show at once.** Someone who knows when a group picked can watch `GET /suites` and work out where it lives. A student whom a late group has invited does know, since the invitation ends at that moment. If the suite is accessible, they also learn that a member is approved.
- **Staff are trusted with students' tokens.** A student can replace theirs with one that staff haven't seen, but staff can replace it again. With it they could agree in the student's name, or try to pick an accessible suite and so learn whether the student is approved.
- **A student gets a place in a suite, and not a bed by name.** Its residents share out the rooms, since giving out the accessible one would show who is approved.
- **Someone who swaps into a group may read its list.** What they can work out from it is under "What someone can work out from a list's result".
- **A list that's sent just before the turn needn't show in reads until it's saved.** It counts, and no write gets ahead of it, but until it's saved and its sender is answered, reads show things as they were without it.
- **`GET /group/suites` offers accessible suites whoever is approved.** Otherwise looking would show an approval, against rule 6. So a group with no approved member may be offered a suite whose pick gets 409 `suite_reserved`.
- **`or_any` never takes an accessible suite,** even for a student who needs one.
- **Staff can't pause the turns for an outage, undo a pick, or free a bed.** Before picking opens, they may bring the turns forward at any notice.
- **`GET /healthz` doesn't show whether anything can be saved.**
- **Beyond the rules above, the server trusts its clock.** README.md says what a wrong one can do.
- **One data folder holds one draw.** The next spring's starts with a new folder.

### The rest
- Staff can change or remove a suite only while it's vacant.
- A schedule's times go in the order `groups_due`, `picking_opens`, `swaps_open`, `closes`, and the cutoff may be at any time. Every turn has to end by `swaps_open`.
- After the draw, `picking_opens` and `turn_seconds` can change only while the old and the new `picking_opens` are both still to come, and never while any group has a suite or a list that has run, whatever the clock says. The other times can still change.
- From `groups_due` until the draw, starting a group or accepting an invitation gets 409 `past_groups_due`. That comes after `no_invitation` and `group_full`, and `already_in_group` comes last of all. Students can still leave, invite, decline and withdraw. With no schedule there's no deadline, and before the draw staff can reopen the groups by moving `groups_due` later.
- Moving the cutoff, or withdrawing an approval, takes nobody's suite away.
- A student has to leave one group before accepting an invitation to another. Nobody can remove a member, and a group with a suite can be left only by a swap.
- A group that everyone leaves is gone, and its turn passes unused.
- Inviting someone again renews their invitation. One that has ended doesn't count toward the group's limit.
- Students aren't told who lives in other suites. So a proposal isn't checked against where the others live: each one's `from` is checked when they agree.
- In a swap, everyone changes suite, and as many enter each suite as leave it. Nobody can swap into a vacant suite.
- When a student moves, each other open swap that they had agreed to is `superseded`.
- A swap that's still open when `closes` comes, or when staff set it to a time that has passed, is `expired` for good. Agreeing to it or declining it gets 409 `swap_ended`, and it's never superseded. It counts toward its proposer's 100 proposals, but toward nobody's 10 open swaps, and the same trade may be proposed afresh.
- Extending `closes` before it comes leaves swaps open. Staff can extend it however many have expired, and can change the schedule when memory is full.
- No reply says that a swap has expired until that's saved. So just after `closes`, a request about swaps may wait a moment, and it gets a 5xx if the disk can't save anything.
- A student's swaps are listed newest first.
- If the last consent is refused because of an accessible suite, it isn't saved. The swap stays open, and that student can agree again later.
- An `Idempotency-Key` counts toward its caller's 10,000 from when its write is saved until a moment over a day later. A refused write uses none, and nor does one whose key there was no room to keep.
- Ids have 1 to 64 lower-case letters, digits, hyphens or underscores, and names up to 200 bytes. Entering a suite with any other id gets 400, as enrolling a student does. Elsewhere in a path, one gets 404. A turn lasts from a second to a week.
- A draw has up to 50,000 students. A suite or a group holds up to 50, and a group has up to 100 invitations out. A swap moves up to 100. A student proposes up to 100 swaps in all, and can have agreed to 10 open ones at a time. A last consent doesn't count, since it ends its swap.
- A student who misses the reply to `POST /me/token` can't retry, since the old token has ended. Staff have to give them another.
