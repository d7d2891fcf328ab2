# Notes

## Rules that must always hold
1. I'm never put in a group unless I agreed to it.
2. Between `groups_due` and the draw, nobody starts or joins a group. A group with a number gains no members except by a swap.
3. I get `already_in_group` only if the request would have succeeded had I been in no group.
4. The lottery is drawn once, every order is equally likely, and my group's number never changes.
5. My group's turn doesn't move once picking has opened. After the draw, `picking_opens` and `turn_seconds` can change only while the old and the new `picking_opens` are both still to come, and never while any group has a suite or a list that has run, whatever the clock says.
6. I never have two beds, and nobody is given mine.
7. My group takes a suite only once its turn has come, and only a vacant one that it fills exactly. It does so only by a member's pick, or from a wish list that someone set while they were a member.
8. Until the cutoff, a suite with an accessible room goes only to a group with an approved member, whether by a pick or by a swap.
9. `GET /group/suites` offers every suite that my group could pick, on one page or another, and never one that's taken or that we wouldn't fill exactly. Looking changes nothing, and holds no suite.
10. Our wish list gets us its best suite that we could have picked when our turn started, however requests overlap and whether or not the server was up.
11. Our waiting list ends when its author leaves.
12. A swap moves all of us or none of us, and only once each of us has agreed to it.
13. Once I've been shown that a swap has expired, it never moves anyone.
14. Only the coordinator can give, withdraw or read an approval.
15. Nobody outside my group can read or change our list.
16. No reply tells another student where I live, unless they're in my group or I've agreed to a swap with them. What they can work out from several is under "What someone can work out".
17. Only staff and I can replace my token.
18. However full memory is, and whatever keys others have used, I can replace my token and decline a swap, with or without a key. To leave room for that, a keyed removal gets 507 when there's no room for its key, and works with no key.

## Other rules

### Students and suites
- A student can't read their own approval, since staff could use their token to look.
- Staff are trusted with students' tokens. A student can replace theirs with one that staff haven't seen, but staff can replace it again. With it they could do anything in the student's name, such as agree to a swap, read or change a list, or try to pick an accessible suite and so learn whether the student is approved.
- A student who misses the reply to `POST /me/token` has to get another token from staff.
- A student gets a place in a suite, and not a bed by name. Its residents share out the rooms, since giving out the accessible one would show who is approved.
- Staff can change or remove a suite only while it's vacant.
- Moving the cutoff, or withdrawing an approval, takes nobody's suite away.

### The schedule
- Its times go in the order `groups_due`, `picking_opens`, `swaps_open`, `closes`, and the cutoff may be at any time. Every turn has to end by `swaps_open`.
- Within rule 5, staff may bring the turns forward at any notice. The other times can change even after picking has opened.
- With no schedule there's no deadline for groups, and before the draw staff can reopen them by moving `groups_due` later.

### Groups
- From `groups_due` until the draw, starting a group or accepting an invitation gets 409 `past_groups_due`, which comes after `no_invitation` and `group_full`. Students can still leave, invite, decline and withdraw.
- A student has to leave one group before accepting an invitation to another. Nobody can remove a member, and a group with a suite can be left only by a swap.
- A group that everyone leaves is gone, along with its list, and its turn passes unused.
- Inviting someone again renews their invitation. One that has ended doesn't count toward the group's limit.
- Each page of `GET /group/suites` goes by the group, the suites and the time as they are when it's answered. So a request that waits for a due list until `closes` gets no items. A bad `?limit=` gets 400 before 404 `no_group`.

### Wish lists
- A list that has run, or whose group has a suite, can't be replaced or cleared even if the clock is set back. That gets 409 `turn_started`.
- A list names suites by id, so one that staff remove and enter again counts as it is at the turn. Naming something that can't be an id gets 400, as in a pick.
- Data from before rule 11 may have a waiting list whose author has left. It still runs, unless they rejoin and leave again.
- A list that's sent just before the turn counts, and no write gets ahead of it. But until it's saved and its sender is answered, reads show things as they were without it.
- While a list is due and its result isn't saved, requests about suites, groups, lists and invitations wait. So do changes to approvals and the schedule, and proposing a swap. They get a 5xx if the disk can't save anything. Other requests, such as replacing a token or declining a swap, don't wait.

### Swaps
- In a swap, everyone changes suite, and as many enter each suite as leave it. Nobody can swap into a vacant suite.
- Only those who move are asked, and not their suitemates. Each agrees to a suite and not to its residents, so their consent stands if those change before the swap is done.
- A proposal isn't checked against where the others live, which is a secret. Each one's `from` is checked when they agree.
- If the last consent is refused because of an accessible suite, it isn't saved. The swap stays open, and that student can agree again later.
- When a student moves, each other open swap that they had agreed to is `superseded`.
- Open swaps also expire if staff set `closes` to a time that has passed. Extending it before it comes leaves them open, and staff can extend it however many have expired.
- Agreeing to an expired swap or declining it gets 409 `swap_ended`, and it's never superseded. It counts toward its proposer's 100 proposals, but toward nobody's 10 open swaps, and the same trade may be proposed afresh.
- No reply says that a swap has expired until that's saved. So just after `closes`, a request about swaps may wait a moment, and it gets a 5xx if the disk can't save anything.
- A student's swaps are listed newest first.

### What someone can work out
Sizes and vacancies are public, and a vacancy shows at once. So the owner accepts that results can show these things.
- **Whoever knows when a group picks** can watch `GET /suites` and work out where it lives. If that suite is accessible and the cutoff is to come, they also learn that a member is approved. Those who may know include anyone who knows the number of a group with a list, a former member, and a student whom a late group has invited, since the invitation ends at that moment.
- **A pick or a swap that gets `suite_reserved`** shows that none of the would-be residents is approved. So if an accessible suite's only approved resident tries to swap out, the refusal points to them, and the others in that swap can work that out.
- **Whoever knows a list** learns what a pick by hand would tell them. If it wins an accessible suite before the cutoff, a member was approved. If it passes over one that was vacant and the right size, none was. In a pair, someone who knows that they aren't approved learns about the other, and any member can arrange this without asking the rest. A former member may remember the list. Someone who joins later, even by a swap, can read it and who set it, and so learn about those who were members at the turn.
- **Staff** aren't told by `unmet` what was asked for, or why it was passed over. But if `waiting` turns to `none` as a member leaves, they can tell who set the list.

### Limits
- Ids have 1 to 64 lower-case letters, digits, hyphens or underscores, and names up to 200 bytes. Entering a suite with any other id gets 400, as enrolling a student does, and elsewhere in a path, one gets 404. The server library refuses a few first: one that makes the path ambiguous, such as `..`, gets 400 `odd_path`, and the character U+FFFD by itself gets 404. A turn lasts from a second to a week.
- A draw has up to 50,000 students. A suite or a group holds up to 50, and a group has up to 100 invitations out. A swap moves up to 100. A student proposes up to 100 swaps in all, and can have agreed to 10 open ones at a time. A last consent doesn't count, since it ends its swap.
- An `Idempotency-Key` counts toward its caller's 10,000 from when its write is saved until a moment over a day later. A refused write uses none, and nor does one whose key there was no room to keep.
