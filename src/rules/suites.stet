// The rules about who takes a suite, and who lives in it.
part of state

fn check_suite_rules(before: State, after: State, edit tx: Tx) {
  in_turn = tx.keeps_rule(
    "a group picks for itself, in its turn",
    picks_are_in_turn(before, after, tx.user_id, tx.now),
  )
  proved require in_turn

  exact =
    tx.keeps_rule("a group takes one vacant suite that it fills exactly", picks_fit(before, after))
  proved require exact

  stays_full =
    tx.keeps_rule("a suite that's taken stays exactly full", suites_stay_full(before, after))
  proved require stays_full

  reserved = tx.keeps_rule(
    "until the cutoff, an accessible suite needs an approved member",
    accessible_suites_are_reserved(before, after, tx.now),
  )
  proved require reserved
}

fn picks_are_in_turn(before: State, after: State, caller: Str, now: Moment) -> Bool {
  after.groups.all_changes(before.groups, (id, old_group, new_group) => {
    if new_group?.suite == old_group?.suite { return true }
    by_hand = before.memberships.get(caller)?.group == id and not has_closed(before, now)
    turn_has_come(before, id, now) and (by_hand or is_won_by_list(before, after, id))
  })
}

// A list is judged as of its turn's start, however late it runs.
fn is_won_by_list(before: State, after: State, group: Str) -> Bool {
  list = before.wish_lists.get(group) else return false
  suite = after.groups.get(group)?.suite else return false
  starts = start_of_turn(before, group) else return false
  is_released = before.schedule is some(it) and starts >= it.accessible_cutoff
  is_wanted = list.suites.any(id => id == suite)
    or (list.or_any and before.suites.get(suite)?.accessible == false)
  before.groups.get(group)?.list == :waiting
    and after.groups.get(group)?.list == :granted
    and is_wanted
    and (is_released or is_entitled(after, group))
}

fn picks_fit(before: State, after: State) -> Bool {
  after.groups.all_changes(before.groups, (id, old_group, new_group) => {
    if new_group?.suite == old_group?.suite { return true }
    suite = new_group?.suite else return false
    old_group?.suite is none
      and holder_count(before, suite) == 0
      and holder_count(after, suite) == 1
      and after.suites.get(suite) is some(taken)
      and head_count(after, id) == taken.beds
  })
}

fn holder_count(state: State, suite: Str) -> Int {
  claim (result == 0) == state.has_no_holder(suite)
  claim every group: Text {
    if state.is_only_holder(group, suite) { result == 1 }
  }

  state.groups.count_by(it => it.suite, suite)
}

fn suites_stay_full(before: State, after: State) -> Bool {
  after.suites.all_changes(before.suites, (id, _, _) => holder_count(before, id) == 0)
    and all_groups_with_moves(before, after, id => {
      before.groups.get(id)?.suite is none or keeps_its_size(before, after, id)
    })
}

fn keeps_its_size(before: State, after: State, group: Str) -> Bool {
  claim if after.growth(before, group) is some(gained) { result == (gained == 0) }

  after.memberships.total_change(before.memberships, row => Int(row.group == group)) == 0
}

fn accessible_suites_are_reserved(before: State, after: State, now: Moment) -> Bool {
  if before.schedule is some(schedule) and now >= schedule.accessible_cutoff { return true }
  after.groups.all_changes(before.groups, (id, old_group, new_group) => {
    new_group?.suite == old_group?.suite or is_entitled(after, id)
  }) and all_groups_with_moves(before, after, id => is_entitled(after, id))
}

fn is_entitled(state: State, group: Str) -> Bool {
  claim result
    == if state.groups.row(group)?.suite is some(id)
        and state.suites.row(id) is some(held)
        and held.accessible {
          state.has_approved_member(group)
        } else {
          true
        }

  suite = state.groups.get(group)?.suite else return true
  if state.suites.get(suite)?.accessible != true { return true }
  members = state.memberships.all_with_key(it => it.group, group).keys()
  members.any(member => state.approvals.has(member))
}

// Tests each group that someone has joined or left.
fn all_groups_with_moves(before: State, after: State, rule: fn(Str) -> Bool) -> Bool {
  after.memberships.all_changes(before.memberships, (_, left, joined) => {
    (left is none or (left is some(it) and rule(it.group)))
      and (joined is none or (joined is some(it) and rule(it.group)))
  })
}
