// These tests break each rule in rules.stet and rules/ on purpose. The routes never do, so nothing
// else would notice if a rule were weakened.

fn at(seconds: Int) -> Moment { Moment.from_seconds(seconds) }

fn State.join(edit self, student: Str, group: Str) {
  @memberships.put(student, Membership { group })
}

fn State.approve(edit self, student: Str) {
  @approvals.put(student, Approval { by: "coordinator:cleo", at: at(0) })
}

fn sample_schedule() -> Schedule {
  Schedule {
    groups_due: at(60),
    picking_opens: at(100),
    turn_seconds: 10,
    swaps_open: at(200),
    closes: at(400),
    accessible_cutoff: at(300),
  }
}

// Ann and Bo are in the group "pair", and Cy is alone in "solo". Di is invited to "pair".
fn sample() -> State {
  var state = State { schedule: sample_schedule() }
  for group in ["pair", "solo"] { state.groups.put(group, Group {}) }
  for (student, group) in [("ann", "pair"), ("bo", "pair"), ("cy", "solo")] {
    state.join(student, group)
  }

  state.invitations.put(("di", "pair"), Invitation { invited_by: "ann", expires: at(50) })
  state
}

// The name of the first rule that the edit breaks, or "" if it breaks none.
fn broken_rule(before: State, caller: Str, make_edit: fn(edit State), now: Int = 0) -> Text {
  role = Role.from_name(caller.cut(':').0) else :student
  var after = copy before, tx = saved_state.fake_tx(caller, at(now), Int(role))
  make_edit(edit after)
  saved_state.run_rules(before, after, edit tx)
  if tx.broken_rule is some(rule) { "{rule}" } else { "" }
}

test "nobody joins or leaves a group without agreeing" {
  rule = "nobody joins or leaves a group without agreeing"
  expect broken_rule(sample(), "di", state => state.join("di", "pair")) == ""
  expect broken_rule(sample(), "ann", state => state.join("di", "pair")) == rule
  expect broken_rule(sample(), "ann", state => state.join("cy", "pair")) == rule
  expect broken_rule(sample(), "ann", state => state.memberships.remove("bo")) == rule
}

test "nobody gets into a group uninvited" {
  rule = "nobody gets into a group uninvited"
  expect broken_rule(sample(), "di", state => state.join("di", "solo")) == rule
  expect broken_rule(sample(), "di", state => state.join("di", "pair"), now: 49) == ""
  expect broken_rule(sample(), "di", state => state.join("di", "pair"), now: 50) == rule
}

test "only a member invites to a group, and for 72 hours" {
  rule = "only a member invites to a group, and for 72 hours"
  for (caller, invited_by, lifetime, expected) in [
    ("bo", "bo", 72h, ""),
    ("di", "di", 72h, rule),
    ("cy", "cy", 72h, rule),
    ("bo", "ann", 72h, rule),
    ("bo", "bo", 73h, rule),
    ("bo", "bo", 71h, rule),
  ] {
    invitation = Invitation { invited_by, expires: at(0) + lifetime }
    expect broken_rule(sample(), caller, state => state.invitations.put(("di", "pair"), invitation))
      == expected
  }
}

test "between groups_due and the draw, nobody starts or joins a group" {
  rule = "between groups_due and the draw, nobody starts or joins a group"
  for (before, now, expected) in [
    (sample(), 59, ""),
    (sample(), 60, rule),
    (sample(), 400, rule),
    (State { ..sample(), schedule: none }, 60, ""),
    (State { ..sample(), turns: 0 }, 60, ""),
  ] {
    var invited = copy before
    invited.invitations.put(("di", "pair"), Invitation { invited_by: "ann", expires: at(500) })
    expect broken_rule(invited, "di", state => state.join("di", "pair"), now) == expected
    expect broken_rule(before, "di", state => state.groups.put("new", Group {}), now) == expected
    expect broken_rule(before, "bo", state => state.memberships.remove("bo"), now) == ""
  }
}

fn State.draw(edit self, pair: Int? = 1, solo: Int? = 2, turns: Size = 2) {
  @groups.put("pair", Group { number: pair })
  @groups.put("solo", Group { number: solo })
  @turns = turns
}

test "the lottery is drawn once" {
  rule = "the lottery is drawn once"
  first = Group { number: 1 }
  expect broken_rule(sample(), "staff:sam", state => state.groups.put("pair", first)) == rule
  expect broken_rule(sample(), "staff:sam", state => state.draw(), 60) == ""

  once = State { ..sample(), turns: 2 }
  expect broken_rule(once, "staff:sam", state => { state.turns = none }) == rule
  expect broken_rule(once, "staff:sam", state => state.groups.put("pair", first)) == rule
  expect broken_rule(once, "di", state => state.groups.put("late", first)) == rule
}

test "the lottery is drawn between groups_due and picking_opens" {
  rule = "the lottery is drawn between groups_due and picking_opens"
  for (now, expected) in [(59, rule), (60, ""), (99, ""), (100, rule)] {
    expect broken_rule(sample(), "staff:sam", state => state.draw(), now) == expected
  }

  unscheduled = State { ..sample(), schedule: none }
  expect broken_rule(unscheduled, "staff:sam", state => state.draw(), 60) == rule
}

test "the draw numbers all of the groups from 1, with no gaps or ties" {
  rule = "the draw numbers all of the groups from 1, with no gaps or ties"
  numbers: [Int?] = [none, 0, 1, 2, 3]
  for pair in numbers {
    for solo in numbers {
      is_fair = (pair == 1 and solo == 2) or (pair == 2 and solo == 1)
      expect broken_rule(sample(), "staff:sam", state => state.draw(pair, solo), 60)
        == if is_fair { "" } else { rule }
    }
  }

  expect broken_rule(sample(), "staff:sam", state => state.draw(turns: 3), 60) == rule
  expect broken_rule(sample(), "staff:sam", state => {
    state.draw(turns: 3)
    state.groups.put("made-up", Group { number: 3 })
  }, 60) == rule
}

const callers: [Str] = ["ann", "staff:sam", "coordinator:cleo"]

test "only the coordinator changes approvals" {
  caller = each(callers)
  expected = if caller == "coordinator:cleo" {
    ""
  } else {
    "only the coordinator changes approvals"
  }

  var before = sample()
  before.approve("bo")
  expect broken_rule(before, caller, state => state.approve("ann")) == expected
  expect broken_rule(before, caller, state => state.approvals.remove("bo")) == expected
}

test "only staff change the suites and the schedule, or draw the lottery" {
  caller = each(callers)
  rule = "only staff change the suites and the schedule, or draw the lottery"
  expected = if caller == "staff:sam" { "" } else { rule }
  suite = Suite { name: "Ash", beds: 1, accessible: false }
  expect broken_rule(sample(), caller, state => state.suites.put("ash", suite)) == expected
  expect broken_rule(sample(), caller, state => { state.schedule = none }) == expected
  expect broken_rule(sample(), caller, state => state.draw(), 60) == expected
}

fn State.set_token(edit self, student: Str, take token_hash: Text) {
  @students.put(student, Enrollment { name: "A Student", token_hash })
}

test "only staff enroll a student, or replace another's token" {
  rule = "only staff enroll a student, or replace another's token"
  var before = sample()
  before.set_token("bo", "old")
  for (caller, student, expected) in [
    ("staff:sam", "ann", ""),
    ("ann", "ann", rule),
    ("staff:sam", "bo", ""),
    ("bo", "bo", ""),
    ("ann", "bo", rule),
    ("coordinator:cleo", "bo", rule),
  ] {
    expect broken_rule(before, caller, state => state.set_token(student, "new")) == expected
  }

  expect broken_rule(before, "staff:sam", state => state.students.remove("bo")) == rule
}

// The lottery has been drawn, so "pair" may pick from 100, and "solo" from 110.
fn drawn() -> State {
  var state = sample()
  state.draw()
  for (id, beds) in [("double", 2), ("single", 1), ("ramp", 1)] {
    state.suites.put(id, Suite { name: id, beds, accessible: id == "ramp" })
  }

  state
}

test "a group with a number gains members only by a swap" {
  rule = "a group with a number gains members only by a swap"
  expect broken_rule(drawn(), "di", state => state.join("di", "pair")) == rule
  expect broken_rule(drawn(), "bo", state => state.memberships.remove("bo")) == ""
}

test "a group lasts until it's empty" {
  for (caller, group, expected) in [
    ("bo", "pair", "a group lasts until it's empty"),
    ("cy", "solo", ""),
  ] {
    expect broken_rule(drawn(), caller, state => {
      state.memberships.remove(caller)
      state.groups.remove(group)
    }) == expected
  }
}

fn rescheduling(before: State, new: Schedule?, now: Int) -> Text {
  broken_rule(before, "staff:sam", state => { state.schedule = new }, now)
}

test "after the draw, turns move only while they're all to come" {
  rule = "after the draw, turns move only while they're all to come"
  usual = sample_schedule()
  for (new, last_chance) in [
    (Schedule { ..usual, picking_opens: at(110) }, 99),
    (Schedule { ..usual, picking_opens: at(90) }, 89),
    (Schedule { ..usual, turn_seconds: 20 }, 99),
  ] {
    expect rescheduling(drawn(), new, last_chance) == ""
    expect rescheduling(drawn(), new, last_chance + 1) == rule
    expect rescheduling(sample(), new, last_chance + 1) == ""
  }

  expect rescheduling(drawn(), none, 70) == rule
  expect rescheduling(drawn(), Schedule { ..usual, closes: at(500) }, 150) == ""
}

test "every turn ends by swaps_open" {
  for (swaps_open, expected) in [(119, "every turn ends by swaps_open"), (120, "")] {
    schedule = Schedule { ..sample_schedule(), swaps_open: at(swaps_open) }
    expect rescheduling(drawn(), schedule, 70) == expected
    expect broken_rule(State { ..sample(), schedule }, "staff:sam", state => state.draw(), 70)
      == expected
  }
}

fn State.leave_list(edit self, group: Str, set_by: Str, take suites: Wishes, or_any: Bool = false) {
  @wish_lists.put(group, WishList { suites, or_any, set_by })
  expect @groups.update(group, it => { it.list = :waiting })
}

test "only a member changes a group's list, and before its turn" {
  rule = "only a member changes a group's list, and before its turn"
  for (caller, set_by, now, expected) in [
    ("cy", "cy", 109, ""),
    ("cy", "cy", 110, rule),
    ("cy", "bo", 109, rule),
    ("bo", "bo", 109, rule),
    ("staff:sam", "staff:sam", 109, rule),
  ] {
    expect broken_rule(drawn(), caller, state => state.leave_list("solo", set_by, ["single"]), now)
      == expected
  }

  var listed = drawn()
  listed.leave_list("solo", "cy", ["single"])
  expect broken_rule(listed, "bo", state => state.wish_lists.remove("solo")) == rule
}

fn State.house(edit self, group: Str, suite: Text?) {
  expect @groups.update(group, it => { it.suite = suite })
}

test "a group picks for itself, in its turn" {
  rule = "a group picks for itself, in its turn"
  for (caller, now, expected) in [
    ("cy", 109, rule),
    ("cy", 110, ""),
    ("cy", 400, rule),
    ("bo", 110, rule),
  ] {
    expect broken_rule(drawn(), caller, state => state.house("solo", "single"), now) == expected
  }
}

fn State.settle(edit self, group: Str, status: ListStatus?, suite: Text? = none) {
  expect @groups.update(group, it => { it = Group { ..it, suite, list: status } })
}

// Cy's list has yet to run.
fn waiting_for(take suites: Wishes, or_any: Bool = false) -> State {
  var state = drawn()
  state.leave_list("solo", "cy", suites, or_any)
  state
}

// Di is the author of a list from before this rule, and has already left.
test "leaving ends a waiting list of one's own, and no other" {
  rule = "leaving ends a waiting list of one's own, and no other"
  (author, is_cleared) = (each("bo", "ann", "di"), each(false, true))
  var before = drawn()
  before.leave_list("pair", author, ["single"])
  expect broken_rule(before, "bo", state => {
    state.memberships.remove("bo")
    if is_cleared {
      state.wish_lists.remove("pair")
      state.settle("pair", none)
    }
  }) == if is_cleared == (author == "bo") { "" } else { rule }

  before.settle("pair", :unmet)
  expect broken_rule(before, "bo", state => state.memberships.remove("bo"), 100) == ""
}

fn granting(before: State, suite: Text, now: Int) -> Text {
  broken_rule(before, "", state => state.settle("solo", :granted, suite), now)
}

test "whatever the clock says, turns don't move once one has been used" {
  rule = "whatever the clock says, turns don't move once one has been used"
  usual = sample_schedule()
  new = each(Schedule { ..usual, picking_opens: at(110) }, Schedule { ..usual, turn_seconds: 20 })
  var picked = drawn(), unmet = waiting_for(["double"])
  picked.house("solo", "single")
  unmet.settle("solo", :unmet)
  expect rescheduling(waiting_for(["double"]), new, 70) == ""
  for before in [picked, unmet] {
    expect rescheduling(before, new, 70) == rule
    expect rescheduling(before, Schedule { ..usual, closes: at(500) }, 70) == ""
  }
}

test "a list wins only what it asked for, and could have had when its turn started" {
  rule = "a group picks for itself, in its turn"
  for (now, expected) in [(109, rule), (110, ""), (400, "")] {
    expect granting(waiting_for(["single"]), "single", now) == expected
  }

  expect granting(drawn(), "single", 110) == rule
  expect granting(waiting_for(["ramp"]), "single", 110) == rule
  expect granting(waiting_for(["ramp"]), "ramp", 300) == rule

  var approved = waiting_for([], or_any: true)
  approved.approve("cy")
  expect granting(approved, "single", 110) == "" and granting(approved, "ramp", 110) == rule
}

test "a list waits for its turn, and is then granted or unmet for good" {
  rule = "a list waits for its turn, and is then granted or unmet for good"
  var before = waiting_for(["double"])
  expect broken_rule(before, "", state => state.settle("solo", :unmet), 110) == ""
  expect broken_rule(before, "", state => state.settle("solo", :unmet), 109) == rule
  expect broken_rule(before, "", state => state.settle("solo", :granted), 110) == rule
  expect broken_rule(before, "bo", state => state.settle("solo", none)) == rule
  expect broken_rule(drawn(), "cy", state => state.settle("solo", :waiting)) == rule

  before.settle("solo", :unmet)
  expect broken_rule(before, "cy", state => state.settle("solo", :waiting)) == rule
  expect broken_rule(before, "cy", state => state.settle("solo", :granted, "single"), 110) == rule
  expect broken_rule(before, "cy", state => state.house("solo", "single"), 110) == ""
}

test "nothing gets ahead of a list whose turn has started" {
  before = waiting_for(["single"])
  later = Schedule { ..sample_schedule(), accessible_cutoff: at(350) }
  for (now, expected) in [(109, ""), (110, "nothing gets ahead of a list whose turn has started")] {
    expect broken_rule(before, "bo", state => state.house("pair", "double"), now) == expected
    expect broken_rule(before, "bo", state => state.memberships.remove("bo"), now) == expected
    expect broken_rule(before, "staff:sam", state => state.suites.remove("single"), now) == expected
    expect broken_rule(before, "coordinator:cleo", state => state.approve("cy"), now) == expected
    expect rescheduling(before, later, now) == expected
  }
}

test "a group takes one vacant suite that it fills exactly" {
  rule = "a group takes one vacant suite that it fills exactly"
  expect broken_rule(drawn(), "cy", state => state.house("solo", "double"), 350) == rule
  expect broken_rule(drawn(), "bo", state => state.house("pair", "single"), 350) == rule

  var housed = drawn()
  housed.house("solo", "single")
  expect broken_rule(housed, "cy", state => state.house("solo", "ramp"), 350) == rule
  expect broken_rule(housed, "cy", state => state.house("solo", none), 350) == rule
  housed.memberships.remove("ann")
  expect broken_rule(housed, "bo", state => state.house("pair", "single"), 350) == rule
}

test "a suite that's taken stays exactly full" {
  rule = "a suite that's taken stays exactly full"
  var housed = drawn()
  housed.house("pair", "double")
  expect broken_rule(housed, "bo", state => state.memberships.remove("bo")) == rule
  expect broken_rule(housed, "di", state => state.join("di", "pair")) == rule
  expect broken_rule(housed, "staff:sam", state => state.suites.remove("double")) == rule
}

test "until the cutoff, an accessible suite needs an approved member" {
  rule = "until the cutoff, an accessible suite needs an approved member"
  var before = drawn()
  before.approve("ann")
  expect broken_rule(before, "cy", state => state.house("solo", "ramp"), 299) == rule
  expect broken_rule(before, "cy", state => state.house("solo", "ramp"), 300) == ""
  before.approve("cy")
  expect broken_rule(before, "cy", state => state.house("solo", "ramp"), 299) == ""
}

fn trade(agreed: List<Text>, status: SwapStatus = :open, cy_leaves: Id = "single") -> Swap {
  moves: List<terms.Move> = [
    terms.Move { student: "bo", from: "double", to: cy_leaves },
    terms.Move { student: "cy", from: cy_leaves, to: "double" },
  ]

  Swap { proposed_by: "bo", moves, agreed, status }
}

test "each student agrees to a swap for themselves, on terms that never change" {
  rule = "each student agrees to a swap for themselves, on terms that never change"
  var before = drawn()
  expect broken_rule(before, "bo", state => state.swaps.put("s", trade(["bo"]))) == ""
  expect broken_rule(before, "bo", state => state.swaps.put("s", trade(["bo", "cy"]))) == rule

  before.swaps.put("s", trade(["bo"]))
  expect broken_rule(before, "bo", state => state.swaps.put("s", trade(["bo", "cy"]))) == rule
  expect broken_rule(before, "cy", state => state.swaps.put("s", trade(["bo"], :open, "ramp")))
    == rule

  before.swaps.put("s", trade(["bo"], :declined))
  expect broken_rule(before, "bo", state => state.swaps.put("s", trade(["bo"]))) == rule
}

// Bo has proposed to trade his place in the double for Cy's in the single, or in the accessible
// suite.
fn about_to_swap(cy_leaves: Id = "single") -> State {
  var state = drawn()
  state.house("pair", "double")
  state.house("solo", copy cy_leaves)
  state.swaps.put("s", trade(["bo"], :open, cy_leaves))
  state
}

fn State.swap_places(edit self) {
  @memberships.put("bo", Membership { group: "solo", by_swap: "s" })
  @memberships.put("cy", Membership { group: "pair", by_swap: "s" })
}

fn State.finish_swap(edit self, take agreed: List<Text>) {
  expect @swaps.update("s", swap => { swap = Swap { ..swap, agreed, status: :done } })
}

test "a swap moves everyone, once they've all agreed" {
  rule = "a swap moves everyone, once they've all agreed"
  for (agreed, now, expected) in [
    (["bo", "cy"], 200, ""),
    (["bo", "cy"], 199, rule),
    (["bo", "cy"], 400, rule),
    (["cy", "cy"], 200, rule),
  ] {
    expect broken_rule(about_to_swap(), "cy", state => {
      state.swap_places()
      state.finish_swap(agreed.map(id => copy id))
    }, now) == expected
  }

  expect broken_rule(about_to_swap(), "cy", state => state.finish_swap(["bo", "cy"]), 200) == rule
  expect broken_rule(about_to_swap(), "cy", state => state.swap_places(), 200)
    == "nobody joins or leaves a group without agreeing"
}

const for_good = "a swap that's open at closes has expired for good"

test "a swap that has expired never changes, and its round never comes back" {
  declined = trade(["bo"], :declined)
  for (swap_round, now, expected) in [(0, 399, ""), (0, 400, for_good), (1, 399, for_good)] {
    before = State { ..about_to_swap(), swap_round }
    expect broken_rule(before, "bo", state => state.swaps.put("s", declined), now) == expected
  }

  expired = State { ..about_to_swap(), swap_round: 1 }
  expect broken_rule(expired, "cy", state => {
    state.swap_places()
    state.finish_swap(["bo", "cy"])
  }, 200) == for_good

  expect broken_rule(expired, "bo", state => { state.swap_round = 0 }, 400) == for_good
  ahead = Swap { ..trade(["bo"]), round: 1 }
  expect broken_rule(about_to_swap(), "bo", state => state.swaps.put("s", ahead), 200) == for_good
}

test "a new schedule ends the round just if the old or the new closes has come" {
  early = "a swap doesn't expire before closes"
  for (closes, now, has_come) in [
    (500, 399, false),
    (500, 400, true),
    (300, 299, false),
    (300, 300, true),
  ] {
    for (swap_round, expected) in [
      (0, if has_come { for_good } else { "" }),
      (1, if has_come { "" } else { early }),
    ] {
      expect broken_rule(about_to_swap(), "staff:sam", state => {
        state.schedule = Schedule { ..sample_schedule(), closes: at(closes) }
        state.swap_round = swap_round
      }, now) == expected
    }
  }
}

test "a swap is proposed in the current round" {
  rule = "a swap doesn't expire before closes"
  before = State { ..drawn(), swap_round: 1 }
  for (round, expected) in [(0, rule), (1, ""), (2, rule)] {
    swap = Swap { ..trade(["bo"]), round }
    expect broken_rule(before, "bo", state => state.swaps.put("s", swap), 200) == expected
  }
}

test "only a swap moves anyone into or out of a suite that's taken" {
  var before = about_to_swap()
  before.invitations.put(("bo", "pair"), Invitation { invited_by: "ann", expires: at(50) })
  forged = Membership { group: "pair", by_swap: "s" }
  expect broken_rule(before, "bo", state => state.memberships.put("bo", forged))
    == "only a swap moves anyone into or out of a suite that's taken"
}

test "a swap can't leave an accessible suite without an approved member" {
  var before = about_to_swap("ramp")
  before.approve("cy")
  for (now, expected) in [
    (299, "until the cutoff, an accessible suite needs an approved member"),
    (300, ""),
  ] {
    expect broken_rule(before, "cy", state => {
      state.swap_places()
      state.finish_swap(["bo", "cy"])
    }, now) == expected
  }
}
