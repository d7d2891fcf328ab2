# Group Room Draw

This is a server that runs a college's housing lottery. Students form groups by inviting one another, and a lottery gives each group a turn to pick a suite that it fills exactly. A group can pick by hand, or leave a ranked wish list that picks for it. Afterward, students can trade places by swaps, which move everyone or nobody.

Housing staff, students and an accessibility coordinator all use it over HTTP, each with a token of their own. It has no web pages. SPEC.md has the owner's brief, NOTES.md has the detailed rules, and AGENTS.md is for whoever changes the code.

## A first draw
Build the server with `stet build`, and then paste this into bash in the same folder. It needs curl and jq. It starts from an empty data folder, and takes two students through the lottery to their suite in about six seconds.

```sh
# Start the server, and wait until it answers.
staff=[REDACTED]
url=http://127.0.0.1:${PORT:-8080}
DATA=$(mktemp -d) STAFF_TOKENS=sam:$staff COORDINATOR_TOKENS=cleo:coordinator-token-0123456789 \
  tmp/main >tmp/example.log 2>&1 &
server=$!
curl -s -o /dev/null --retry 10 --retry-delay 1 --retry-connrefused "$url/healthz"

# This takes a token, a method, a path and perhaps a body.
call() { curl -sS -H "Authorization: Bearer $1" -X "$2" "$url$3" --json "${4-}"; }

# Staff enter a suite, and enroll two students, who each get a token.
call $staff PUT /suites/elm '{"name": "Elm", "beds": 2, "accessible": false}' | jq -c .
ann=$(call $staff POST /students '{"id": "ann", "name": "Ann Lee"}' | jq -r .token)
bo=$(call $staff POST /students '{"id": "bo", "name": "Bo Diaz"}' | jq -r .token)

# Ann starts a group and invites Bo, who accepts.
group=$(call $ann POST /group | jq -r .id)
call $ann POST /group/invitations '{"student": "bo"}' | jq -c '{student, invited_by}'
call $bo POST /invitations/$group/accept | jq -c '{members: [.members[].name], number, suite}'

# Staff make the groups due now, and open picking in five seconds. They then draw the lottery.
schedule=$(jq -n 'def after(seconds): now + seconds | todate; {
  groups_due: after(0), picking_opens: after(5), turn_seconds: 600,
  swaps_open: after(3600), closes: after(86400), accessible_cutoff: after(7200)
}')
call $staff PUT /schedule "$schedule" | jq -c '{turn_seconds}'
call $staff POST /lottery | jq -c .

# Once the group's turn has started, either member can pick.
sleep 5
call $bo POST /group/pick '{"suite": "elm"}' | jq -c '{members: [.members[].name], number, suite}'
kill $server
```

It prints the lines below. The last shows that the group drew number 1, and has its suite.

```json
{"id":"elm","name":"Elm","beds":2,"accessible":false,"vacant":true}
{"student":"bo","invited_by":"ann"}
{"members":["Ann Lee","Bo Diaz"],"number":null,"suite":null}
{"turn_seconds":600}
{"turns":1}
{"members":["Ann Lee","Bo Diaz"],"number":1,"suite":"elm"}
```

## Running it for a real draw
`STAFF_TOKENS` and `COORDINATOR_TOKENS` each hold `name:token` pairs, with commas between them. Use long random tokens of your own. The server listens on `HOST` (127.0.0.1) and `PORT` (8080), and keeps its data in the folder `DATA` (data). One data folder holds one draw, so start next spring's with a new one.

**Keep the machine's clock right.** The server trusts it. One that's ahead can run wish lists early, for good, and one that's set back can revive an invitation that had expired.

## How a draw goes
1. **Staff** enroll the students, enter the suites and set the schedule. **The coordinator** approves students who need an accessible room.
2. **Students form groups.** Someone who wants to live alone starts a group of one. Any member may invite, or pick, for the group. An invitation ends after 72 hours, or when its sender leaves, or when the group gets a number or a suite. From `groups_due` until the draw, nobody can start or join a group.
3. **Staff draw the lottery,** once, between `groups_due` and `picking_opens`. Each group gets a number, whatever its size, and every order is equally likely. It can then lose members but not gain any.
4. **Groups pick,** by hand or from a wish list (below). Number 1's turn starts at `picking_opens`, and another starts every `turn_seconds`. A group that misses its turn can pick at any time until `closes`, but later groups don't wait for it. Students who are left over, or whose group fits no suite, can form new groups, which may all pick once the last turn is over.
5. **Students swap,** from `swaps_open` until `closes`. A proposal says who moves from where to where, and counts as its proposer's consent. Everyone moves when the last of them agrees, and becomes a member of the group in their new suite. Until then, any of them can decline it. A swap that's still open at `closes` has expired for good, even if staff then extend `closes`.

Until `accessible_cutoff`, a pick or a swap is refused if it would give an accessible suite to a group with no approved member. Staff can't pause the turns for an outage, undo a pick, or free a bed.

## A group's choices
`GET /group/suites` gives a member the vacant suites that their group, as it is now, fills exactly. Its items, their order and its pages are as in `GET /suites`, and every page but the last is full. It works before or after the draw, with or without a schedule, and holds no suite. One that's on a wish list that has yet to run is offered until it's taken. A group that has a suite gets no items, and from `closes` on, so does every group. A student with no group gets 404 `no_group`.

**Accessible suites are offered whoever is approved,** since leaving them out would show who is. So until the cutoff, picking one that's offered can still get 409 `suite_reserved`.

## Wish lists
A group needn't be online at its turn. Until that starts, before or after the draw, any member can leave a wish list of up to 50 suites, best first, which replaces the group's last one. In this file and in NOTES.md, a "list" is always a wish list. With the first example's `call`, Ann could have left one like this:

    call $ann PUT /group/wishes '{"suites": ["elm"], "or_any": false}'

It may name any existing suite, and holds none. `[]` with `false` clears it. Refusals come in this order: 400 for a missing field, a repeated suite or more than 50, then 404 `no_group`, 409 `turn_started` and 404 `no_suite`.

The list runs once, when the turn starts. The group takes the first listed suite that it could pick by hand at that moment. Failing that, with `or_any`, it takes the first vacant suite by id that it fills exactly and that isn't accessible. If it gets nothing, it can still pick by hand. Late groups' lists run in the order that those groups were started.

**If you need an accessible suite, list it by name.** `or_any` never takes one, and may give you an ordinary suite, which you could then leave only by a swap.

The reply, and `GET /group/wishes`, give `{"suites", "or_any", "set_by", "status"}`. The status is `none` if there's no list, `waiting` until it runs, and then `granted` or `unmet` for good. A waiting list ends, as if cleared, when its author (`set_by`) leaves. Otherwise it stays with the group as members come and go, and only current members can read it. Staff see just the status, as `"wishes"` in `GET /groups`. NOTES.md says what someone can work out from a result.

Once a turn has started, requests that could affect or show its list's result wait until that's saved. If the disk can't save anything, the server tries again each second, as it does for the expiry of swaps. If the server was down, overdue lists run in turn order when it's back, each judged as of its own turn's start. The most that there can be, 50,000, took 10 to 15 seconds on four cores.

## Routes
| Who | Route | Body, or what it does |
|-|-|-|
| Anyone signed in | `GET /suites`, `/schedule`, `/lottery` | |
| Staff, coordinator | `GET /students` | |
| Staff | `POST /students` | `{"id", "name"}`. The reply has their `token` |
| | `POST /students/:id/token` | Replaces a lost token |
| | `PUT /suites/:id`, `DELETE /suites/:id` | `{"name", "beds", "accessible"}` for a PUT |
| | `PUT /schedule` | `{"groups_due", "picking_opens", "turn_seconds", "swaps_open", "closes", "accessible_cutoff"}`, with times like `"2027-04-05T09:00:00Z"` |
| | `POST /lottery` | Draws it |
| | `GET /groups` | Every group's members, number and suite, and its wish list's status |
| Coordinator | `GET /approvals` | |
| | `PUT /approvals/:student`, `DELETE /approvals/:student` | Gives or withdraws one |
| Student | `GET /me`, `POST /me/token` | Shows who you are, or replaces your token |
| | `POST /group`, `GET /group`, `DELETE /group` | Starts, shows or leaves your group |
| | `POST /group/invitations` | `{"student"}` |
| | `GET /group/invitations`, `DELETE /group/invitations/:student` | Shows or withdraws your group's invitations |
| | `GET /invitations`, `POST /invitations/:group/accept` or `/decline` | Those that were sent to you |
| | `GET /group/suites` | The suites that your group could pick |
| | `POST /group/pick` | `{"suite"}` |
| | `PUT /group/wishes`, `GET /group/wishes` | `{"suites", "or_any"}` for a PUT |
| | `POST /swaps` | `{"moves": [{"student", "from", "to"}, …]}`, where `from` and `to` are suites |
| | `GET /swaps`, `GET /swaps/:id`, `POST /swaps/:id/agree` or `/decline` | Those that you're in |

A reply with many items comes a page at a time, as `{"items", "next"}`. A page has up to 100 items, or up to 200 with `?limit=`. `?from=NEXT` gets the next page, and the last one's `next` is `null`. A refusal is `{"error", "message"}`. `GET /healthz` needs no token. It shows that the server is up, and not whether anything can be saved.

To retry a write safely, send it with an `Idempotency-Key` header. For a day, a repeat gets the first reply, or 409 `already_done` if that had a token or was over 2,000 bytes.

Each caller, of any role, may use 10,000 keys in a day. A write with a further key gets 429 `too_many`, and changes nothing. Their writes with no key still work, and so do their retries with an earlier key. **Staff can enroll more than 10,000 students in a day by sending no keys.** A repeat then gets 409 `id_taken`, and `POST /students/:id/token` replaces a token whose reply was lost. There's no other rate limit.

Once memory is full, writes that add data get 507. Four still work: `POST /me/token`, `POST /students/:id/token`, `PUT /schedule` and declining a swap. On a full disk, they work only while the store's small reserve lasts. **If there's no room to keep its key, such a write goes ahead without keeping it,** and a repeat is then handled as a new request:
- Staff's token replacement makes another token, and ends the first. A student's gets 401, since the token that sent it has ended.
- `PUT /schedule` sets that schedule again, even over a later one.
- A decline gets 409 `swap_ended`.

Most removals, such as leaving a group, also work when memory is full. But once 77% of memory is used, they too get 507 if they have a new key, so send them with none. Keys that are already kept work as usual. `STET_MEMORY` sets the memory limit. If the log says at startup that it's small for the program, raise it, or a full server may give any request a 503.

## What's proved
A proof is a check by the compiler that covers every possible request, and not just some examples. In short, the proofs show these things, so long as the server knows who is calling and its clock is right:
- Nobody is put in a group or moved by a swap unless their own request allowed it, and a swap moves everyone in it or nobody.
- The lottery is drawn once, and a group's number never changes.
- A group takes a suite only once its turn has started, and only a vacant one that it fills exactly.
- Until the cutoff, an accessible suite goes only to a group with an approved member, whether by a pick or by a swap.
- Only the coordinator changes approvals, and only staff change the suites and the schedule.

The rest of this part gives the exact statements, and what each leaves out.

### The rules for every change
The rules below are proved of every change that any route saves (src/rules.stet and src/rules/), taking the store library's word for how its tables work. Each is also checked before a change is saved.
- A student joins or leaves a group only by their own request, or by a swap that they agreed to. Except by a swap, joining an existing group takes an invitation that hasn't expired. Only a member can send one, and it's for 72 hours.
- From `groups_due` until the draw, no group is started, and nobody joins one. The proof leaves out joining by a swap, since nobody has a suite to swap yet.
- The lottery is drawn between `groups_due` and `picking_opens`, and numbers all of the groups from 1, with no gaps or ties.
- A group's number doesn't change after the draw, and there's no second draw. A group lasts until it's empty, and one with a number gains members only by a swap.
- After the draw, turns can be moved only before picking opens, and only so that it opens in the future. Whatever the clock says, they aren't moved while a group has a suite or a list that has run. Every turn ends by `swaps_open`.
- A group gets a suite only once its turn has started, either from its own wish list or at a member's request before `closes`. It takes one vacant suite, fills it exactly, and keeps it. From then on the suite's details and the group's size stay the same.
- Only a member changes a group's wish list, in their own name, and before its turn starts. After that it's removed only when the last member leaves.
- When a student leaves a group, its list ends if it's waiting and they set it, and is otherwise unchanged for those who stay. The proof leaves out leaving by a swap, since a group that has a suite has no list waiting.
- A list becomes `granted` or `unmet` only once its turn has started, and stays so. It's `granted` exactly when the group gets a suite in that same change.
- While a list is due to run, the suites, the approvals and the schedule don't change, and nobody joins or leaves a group except by a swap. Nor does any group take a suite, unless its own list is settled in that change.
- Before the cutoff, each accessible suite that's picked, or that a swap touches, has an approved resident afterward.
- Only you can add your consent to a swap, its moves never change, and it never changes again once it's done, declined or superseded.
- A swap is marked done only in the swap period, with every mover's consent, and with each of them moved as it says. Nothing else moves anyone into or out of a suite that's taken.
- No swap moves anyone after `closes`, or once its expiry is saved. An expiry is never saved early or undone. Changing the schedule saves it if the old or the new `closes` has come, so a late extension revives no swap.
- Only the coordinator changes approvals. Only staff change the suites and the schedule, draw the lottery, enroll a student, or replace someone else's token.

Nobody can have two beds, because the data holds one group for each student, and one suite for each group.

### The replies
The proofs below are about the functions that the handlers call, and about calls that don't panic. That each handler passes the real caller, and sends and saves the result untouched, is only tested.

**The lottery is even** (src/lottery.stet), if the system's random numbers are. The groups' numbers depend only on how many groups there are and on one set of rolls, and no two sets of rolls give the same order. That there are as many sets as orders is left to arithmetic.

**`already_in_group` is given only if leaving would help** (src/fairness.stet). If starting a group or accepting an invitation gets it, the same request at the same moment wouldn't be refused had the student been in no group. That leaves aside whether there's room to save it.

**A fair pick is accepted** (src/picks.stet). A pick succeeds exactly when it meets the rules above, and gets the suite that it asked for.

**A consent that's accepted takes effect** (src/swaps.stet). It's saved, and carries out the swap exactly when it's the last. It's accepted only if the swap is open and in its period, the student lives where it says, and they stay within their 10 open swaps. If all that holds, it's accepted, except that the last one may get `suite_reserved`. It's only tested that this is never given needlessly, and so that a fair swap goes through.

**A wish list gets its best suite** (src/list_runner.stet). The group gets the first listed suite that's vacant, that it fills exactly and that it may have. If its turn started before the cutoff, an accessible one takes an approved member, however late the list runs. It gets an unlisted suite only with `or_any`, and never an accessible one that way. The list that's chosen to run next has the lowest number of those waiting, and late groups come last.

**A group is offered only vacant suites that it fills exactly** (src/suites.stet), and none once it has a suite or `closes` has come. The compiler checks that looking saves nothing. That it's offered every suite that it could pick is only tested. What's proved of that is just that, after the draw, the route's checks of the group and of each suite are no stricter than a pick's (src/fairness.stet).

**A swap's status is given as `expired` exactly when its expiry is in the data** (src/swaps.stet), whatever the clock says.

**Privacy** (src/privacy.stet). These are about one reply at a time, and leave aside how long it takes. They don't hide results. Whether a pick or a swap is allowed, and what a list wins, can show who is approved, even in one reply. NOTES.md says what can be worked out.
- Giving or withdrawing an approval doesn't by itself change any GET's reply or refusal, but for the coordinator's `GET /approvals`.
- Approvals affect whether a pick succeeds, and nothing else in its reply or in what it saves. One that would be refused anyway tells nothing.
- Approvals affect whether a swap's last consent gets one fixed refusal, `suite_reserved`, and nothing else in the reply to a consent.
- Changing a list's suites, `or_any` or author doesn't by itself change any GET's reply or refusal, except for that group's members.
- A student's GETs don't look up which groups the people outside their own are in. The exception is `GET /invitations`, which shows an inviting group's members, and is proved to show only groups that have invited the student and have no suite. Those in a swap can also see where each one who has agreed to it was living.

## What's only tested
A test runs the server through chosen or random examples, so it can miss a fault that a proof would find. In short, it's only tested that the server knows who is calling and shows each role just what it should, that fair requests go through (which is proved of picks), and that wish lists run on time. The same goes for keeping its data through a crash, a full disk or full memory, and for part of keeping approvals and homes private.

These are the things that are tested and not proved:
- Sign-in, which gives each caller their id and role, and which roles may read what.
- That the lottery's route gives out the shuffled numbers. Over 120 draws, each order of three groups comes about as often.
- That fair requests succeed, beyond what's said above of picks and consents. They're checked against a plain model.
- Of wish lists: that one is saved as it was sent, that `or_any` finds the first suite by id if there is one, and that late groups' lists run in the order that they were started.
- Of a group's choices: that none is left out, that the pages are in order and full, and that they wait for lists that are due. test/many_choices.stet pages through 50,000 suites.
- That wish lists run on time and after an outage, and that reads and refusals wait until their results are saved. The scenes include 2,000 overdue lists, a slow or full disk, a power failure and a clock that's set back. Two scripts in slow/, which the gate leaves out, have the built server draw and run 50,000.
- That a student's request means what it says. The rules show that only your own request adds you to a group or gives your consent, but not that it was an accept or an agree, and not a decline.
- The rest of privacy: that no other write shows an approval, that a swap saves no trace of one, that no write tells a student where another lives, that no write shows another group's list, and that no reply says which suite another group has. Seven scenes each run with two different secrets, and outsiders have to get the same bytes from every route.
- That a swap is shown only to its own students, who alone can decline it, and that a group's invitations aren't shown to other groups.
- That an expiry is saved when `closes` comes, and that reads and `swap_ended` refusals wait for it. The scenes include a slow disk, a power failure and a clock that's set back.
- That due lists and expiries start being saved within 5 seconds of a disk fault's end, with nobody writing. The faults last up to 400 seconds.
- The other ways that invitations and swaps end, and the limits, including that an ended invitation frees its place, that an expired swap doesn't count as open, that long replies aren't kept for retries, and that a caller has 10,000 keys.
- What survives crashes, a full disk and overlapping requests. test/largest.stet runs the largest lottery and the largest swap through the built server, and test/many_expired.stet extends `closes` after 100 MB of swaps have expired.
- That a swap can still be declined, a token replaced, `closes` extended and lists run, when memory is too full to enroll a student (test/full_memory.stet). That the first three still work, with or without a key, after thousands of other writes with new keys (test/tokens_when_full.stet, test/key_floods.stet, and slow/withdrawals_when_full.stet, which the gate leaves out).
- That the first example in this file prints what it shows (test/readme.sh).

## Running the checks
`stet prove --thorough` checks the proofs, and `stet test --thorough --scripts` runs the tests, including the scripts in test/. Together they are the gate that every change has to pass, and they take about 20 minutes. The scripts in slow/ are too slow for the gate. `slow/run.sh` runs them all, and `slow/run.sh overdue_lists` runs one.
