// These tests break each rule in rules.stet on purpose. The routes never do, so nothing else would
// notice if a rule were weakened.

fn at(seconds: Int) -> Moment { Moment.from_seconds(seconds) }

fn State.join(edit self, student: Str, group: Str) {
  @memberships.put(student, Membership { group })
}

fn State.approve(edit self, student: Str) {
  @approvals.put(student, Approval { by: "coordinator:cleo", at: at(0) })
}

// Ann and Bo are in the group "pair", and Cy is alone in "solo". Di is invited to "pair".
fn sample() -> State {
  var state = State {}
  for group in ["pair", "solo"] { state.groups.put(group, Group {}) }
  for (student, group) in [("ann", "pair"), ("bo", "pair"), ("cy", "solo")] {
    state.join(student, group)
  }

  state.invitations.put(("di", "pair"), Invitation { invited_by: "ann", expires: at(50) })
  state
}

// The name of the first rule that the edit breaks, or "" if it breaks none.
fn broken_rule(before: State, caller: Str, make_edit: fn(edit State), now: Int = 0) -> Text {
  role = Role.from_name(caller.cut(':').0) else :student
  var after = copy before, tx = saved_state.fake_tx(caller, at(now), Int(role))
  make_edit(edit after)
  saved_state.run_rules(before, after, edit tx)
  if tx.broken_rule is some(rule) { "{rule}" } else { "" }
}

test "nobody joins or leaves a group without agreeing" {
  rule = "nobody joins or leaves a group without agreeing"
  expect broken_rule(sample(), "di", state => state.join("di", "pair")) == ""
  expect broken_rule(sample(), "ann", state => state.join("di", "pair")) == rule
  expect broken_rule(sample(), "ann", state => state.join("cy", "pair")) == rule
  expect broken_rule(sample(), "ann", state => state.memberships.remove("bo")) == rule
}

test "nobody gets into a group uninvited" {
  rule = "nobody gets into a group uninvited"
  expect broken_rule(sample(), "di", state => state.join("di", "solo")) == rule
  expect broken_rule(sample(), "di", state => state.join("di", "pair"), now: 49) == ""
  expect broken_rule(sample(), "di", state => state.join("di", "pair"), now: 50) == rule
}

test "the lottery is drawn once" {
  rule = "the lottery is drawn once"
  first = Group { number: 1 }
  expect broken_rule(sample(), "staff:sam", state => state.groups.put("pair", first)) == rule
  expect broken_rule(sample(), "staff:sam", state => {
    state.groups.put("pair", first)
    state.turns = 2
  }) == ""

  drawn = State { ..sample(), turns: 2 }
  expect broken_rule(drawn, "staff:sam", state => { state.turns = none }) == rule
  expect broken_rule(drawn, "staff:sam", state => state.groups.put("pair", first)) == rule
  expect broken_rule(drawn, "di", state => state.groups.put("late", first)) == rule
}

test "each role keeps to its own powers" {
  caller = each("ann", "staff:sam", "coordinator:cleo")
  rule = "each role keeps to its own powers"
  approving = broken_rule(sample(), caller, state => state.approve("ann"))
  expect approving == if caller == "coordinator:cleo" { "" } else { rule }

  suite = Suite { name: "Ash", beds: 1, accessible: false }
  unless_staff = if caller == "staff:sam" { "" } else { rule }
  expect broken_rule(sample(), caller, state => state.suites.put("ash", suite)) == unless_staff
  expect broken_rule(sample(), caller, state => { state.turns = 2 }) == unless_staff
}
