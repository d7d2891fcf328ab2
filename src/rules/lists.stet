// The rules about a group's ranked list. What a list may win is in suites.stet, with other picks.
part of state

fn check_list_rules(before: State, after: State, edit tx: Tx) {
  own_list = tx.keeps_rule(
    "only a member changes a group's list, and before its turn",
    lists_are_from_members(before, after, tx.user_id, tx.now),
  )
  proved require own_list

  with_author = tx.keeps_rule(
    "leaving ends a waiting list of one's own, and no other",
    lists_leave_with_their_authors(before, after),
  )
  proved require with_author

  run_once = tx.keeps_rule(
    "a list waits for its turn, and is then granted or unmet for good",
    lists_run_once(before, after, tx.now),
  )
  proved require run_once

  lists_first = tx.keeps_rule(
    "nothing gets ahead of a list whose turn has started",
    due_lists_go_first(before, after, tx.now),
  )
  proved require lists_first
}

fn lists_are_from_members(before: State, after: State, caller: Str, now: Moment) -> Bool {
  after.wish_lists.all_changes(before.wish_lists, (group, _, new) => {
    if before.memberships.get(caller)?.group != group { return false }
    if not after.groups.has(group) { return new is none }
    before.groups.get(group)?.list is none | some(:waiting)
      and not turn_has_come(before, group, now)
      and (new is none or new?.set_by == caller)
  })
}

// A group that swaps has a suite, so it has no list that's waiting.
fn lists_leave_with_their_authors(before: State, after: State) -> Bool {
  after.memberships.all_changes(before.memberships, (student, left, _) => {
    group = left?.group else return true
    if is_swapped(before, after, student) or not after.groups.has(group) { return true }
    (status, list) = (before.groups.get(group)?.list, before.wish_lists.get(group))
    if status == :waiting and list?.set_by == student {
      after.groups.get(group)?.list is none and not after.wish_lists.has(group)
    } else {
      after.groups.get(group)?.list == status and after.wish_lists.get(group) == list
    }
  })
}

fn lists_run_once(before: State, after: State, now: Moment) -> Bool {
  after.groups.all_changes(before.groups, (id, old_group, new_group) => {
    group = new_group else return true
    if group.list == old_group?.list { return true }
    if old_group?.list is some(:granted | :unmet) { return false }
    match group.list {
      none => not after.wish_lists.has(id)
      some(:waiting) => after.wish_lists.has(id) and group.suite is none
      some(outcome) => old_group?.list == :waiting
        and turn_has_come(before, id, now)
        and (outcome is :granted) == (group.suite is not none)
    }
  })
}

// While one is due, nothing that its result depends on changes, except that lists take suites. A
// swap only moves those who have suites.
fn due_lists_go_first(before: State, after: State, now: Moment) -> Bool {
  [first] = before.groups.all_by(it => it.waiting).limit(1).keys() else return true
  if not turn_has_come(before, first, now) { return true }
  keeps_arrangements(before, after)
    and keeps_approvals(before, after)
    and after.memberships.all_changes(before.memberships, (student, _, _) => {
      is_swapped(before, after, student)
    })
    and after.groups.all_changes(before.groups, (_, old_group, new_group) => {
      old_group?.list == :waiting and new_group?.list is some(:granted | :unmet)
    })
}
