// What every change to the stored data has to obey, whichever route makes it. Each rule is proved
// for every route, and is also tested before a change is saved. They don't call the routes'
// helpers, so that one slip can't get past both.
part of state

pub State is saved_state.Stored {
  fn rules(before: State, after: State, edit tx: Tx) {
    // A new table won't compile until it's listed here.
    State {
      students: _,
      suites: _,
      schedule: _,
      turns: _,
      groups: _,
      memberships: _,
      invitations: _,
      wish_lists: _,
      swaps: _,
      swap_round: _,
      approvals: _,
    } = after

    consent = tx.keeps_rule(
      "nobody joins or leaves a group without agreeing",
      moves_are_agreed(before, after, tx.user_id),
    )
    proved require consent

    invited = tx.keeps_rule(
      "nobody gets into a group uninvited",
      joiners_are_invited(before, after, tx.now),
    )
    proved require invited

    by_member = tx.keeps_rule(
      "only a member invites to a group, and for 72 hours",
      invitations_are_from_members(before, after, tx.user_id, tx.now),
    )
    proved require by_member

    drawn_once = tx.keeps_rule("the lottery is drawn once", numbers_are_final(before, after))
    proved require drawn_once

    on_time = tx.keeps_rule(
      "the lottery is drawn between groups_due and picking_opens",
      draw_is_on_time(before, after, tx.now),
    )
    proved require on_time

    numbered = tx.keeps_rule(
      "the draw numbers all of the groups from 1, with no gaps or ties",
      draw_numbers_every_group(before, after),
    )
    proved require numbered

    deadline = tx.keeps_rule(
      "between groups_due and the draw, nobody starts or joins a group",
      groups_form_in_time(before, after, tx.now),
    )
    proved require deadline

    steady = tx.keeps_rule(
      "after the draw, turns move only while they're all to come",
      turns_stay_put(before, after, tx.now),
    )
    proved require steady

    in_time = tx.keeps_rule("every turn ends by swaps_open", turns_fit(before, after))
    proved require in_time

    own_list = tx.keeps_rule(
      "only a member changes a group's list, and before its turn",
      lists_are_from_members(before, after, tx.user_id, tx.now),
    )
    proved require own_list

    in_turn = tx.keeps_rule(
      "a group picks for itself, in its turn",
      picks_are_in_turn(before, after, tx.user_id, tx.now),
    )
    proved require in_turn

    run_once = tx.keeps_rule(
      "a list waits for its turn, and is then granted or unmet for good",
      lists_run_once(before, after, tx.now),
    )
    proved require run_once

    lists_first = tx.keeps_rule(
      "nothing gets ahead of a list whose turn has started",
      due_lists_go_first(before, after, tx.now),
    )
    proved require lists_first

    exact = tx.keeps_rule(
      "a group takes one vacant suite that it fills exactly",
      picks_fit(before, after),
    )
    proved require exact

    stays_full =
      tx.keeps_rule("a suite that's taken stays exactly full", suites_stay_full(before, after))
    proved require stays_full

    reserved = tx.keeps_rule(
      "until the cutoff, an accessible suite needs an approved member",
      accessible_suites_are_reserved(before, after, tx.now),
    )
    proved require reserved

    personal = tx.keeps_rule(
      "each student agrees to a swap for themselves, on terms that never change",
      consents_are_personal(before, after, tx.user_id),
    )
    proved require personal

    whole = tx.keeps_rule(
      "a swap moves everyone, once they've all agreed",
      swaps_are_whole(before, after, tx.now),
    )
    proved require whole

    for_good = tx.keeps_rule(
      "a swap that's open at closes has expired for good",
      expiry_is_final(before, after, tx.now),
    )
    proved require for_good

    not_early =
      tx.keeps_rule("a swap doesn't expire before closes", expiry_is_on_time(before, after, tx.now))
    proved require not_early

    settled = tx.keeps_rule(
      "only a swap moves anyone into or out of a suite that's taken",
      residents_move_by_swap(before, after),
    )
    proved require settled

    closed = tx.keeps_rule(
      "a group with a number gains members only by a swap",
      numbered_groups_are_closed(before, after),
    )
    proved require closed

    lasting = tx.keeps_rule("a group lasts until it's empty", only_empty_groups_end(before, after))
    proved require lasting

    with_author = tx.keeps_rule(
      "leaving ends a waiting list of one's own, and no other",
      lists_leave_with_their_authors(before, after),
    )
    proved require with_author

    fixed = tx.keeps_rule(
      "whatever the clock says, turns don't move once one has been used",
      used_turns_stay_put(before, after),
    )
    proved require fixed

    by_coordinator = tx.keeps_rule(
      "only the coordinator changes approvals",
      tx.role == Int(Role.coordinator) or keeps_approvals(before, after),
    )
    proved require by_coordinator

    by_staff = tx.keeps_rule(
      "only staff change the suites and the schedule, or draw the lottery",
      tx.role == Int(Role.staff) or keeps_arrangements(before, after),
    )
    proved require by_staff

    own_token = tx.keeps_rule(
      "only staff enroll a student, or replace another's token",
      enrollments_are_guarded(before, after, tx.user_id, tx.role),
    )
    proved require own_token
  }

  // A token may be replaced while a request that used it is still running.
  fn check_caller(self, user: saved_state.AppUser, _now: Moment) {
    hash = user.key_hash else return
    if @students.get(user.id)?.token_hash != hash {
      fail error.new(401, "that token has been replaced", code: "token_replaced")
    }
  }
}

fn moves_are_agreed(before: State, after: State, caller: Str) -> Bool {
  after.memberships.all_changes(before.memberships, (student, _, _) => {
    student == caller or is_swapped(before, after, student)
  })
}

// Whether this change carries out a swap that the student is in.
fn is_swapped(before: State, after: State, student: Str) -> Bool {
  id = after.memberships.get(student)?.by_swap else return false
  swap = after.swaps.get(id) else return false
  before.swaps.get(id)?.status == :open
    and swap.status is :done
    and swap.moves.any(move => move.student == student)
}

fn joiners_are_invited(before: State, after: State, now: Moment) -> Bool {
  after.memberships.all_changes(before.memberships, (student, _, new) => {
    group = new?.group else return true
    is_founder = not before.groups.has(group)
    is_invited = before.invitations.get((student, group)) is some(it) and now < it.expires
    is_founder or is_invited or is_swapped(before, after, student)
  })
}

fn invitations_are_from_members(before: State, after: State, caller: Str, now: Moment) -> Bool {
  after.invitations.all_changes(before.invitations, ((_, group), _, new) => {
    invitation = new else return true
    before.memberships.get(caller)?.group == group
      and invitation.invited_by == caller
      and invitation.expires == now + 72h
  })
}

// Nobody has a suite to swap before the draw, but a proof starts from any rows at all.
fn groups_form_in_time(before: State, after: State, now: Moment) -> Bool {
  is_frozen = before.turns is none and before.schedule is some(it) and it.groups_due <= now
  if not is_frozen { return true }
  after.groups.all_changes(before.groups, (_, old_group, _) => old_group is not none)
    and after.memberships.all_changes(before.memberships, (student, _, new) => {
      new is none or is_swapped(before, after, student)
    })
}

fn numbered_groups_are_closed(before: State, after: State) -> Bool {
  after.memberships.all_changes(before.memberships, (student, _, new) => {
    group = new?.group else return true
    after.groups.get(group)?.number is none or is_swapped(before, after, student)
  })
}

// Otherwise its members could lose their number along with it.
fn only_empty_groups_end(before: State, after: State) -> Bool {
  after.groups.all_changes(before.groups, (id, _, new_group) => {
    new_group is not none or head_count(after, id) == 0
  })
}

// A group that swaps has a suite, so it has no list that's waiting.
fn lists_leave_with_their_authors(before: State, after: State) -> Bool {
  after.memberships.all_changes(before.memberships, (student, left, _) => {
    group = left?.group else return true
    if is_swapped(before, after, student) or not after.groups.has(group) { return true }
    (status, list) = (before.groups.get(group)?.list, before.wish_lists.get(group))
    if status == :waiting and list?.set_by == student {
      after.groups.get(group)?.list is none and not after.wish_lists.has(group)
    } else {
      after.groups.get(group)?.list == status and after.wish_lists.get(group) == list
    }
  })
}

fn is_the_draw(before: State, after: State) -> Bool {
  before.turns is none and after.turns is not none
}

fn draw_is_on_time(before: State, after: State, now: Moment) -> Bool {
  not is_the_draw(before, after)
    or (after.schedule is some(it) and it.groups_due <= now < it.picking_opens)
}

fn draw_numbers_every_group(before: State, after: State) -> Bool {
  if not is_the_draw(before, after) { return true }
  after.turns == after.groups.size()
    and is_numbered_from_one(after)
    and after.groups.all_changes(before.groups, (_, old_group, new_group) => {
      old_group is not none and new_group is not none
    })
}

// There are as many numbers as groups, so if none is used twice, none is skipped.
fn is_numbered_from_one(state: State) -> Bool {
  claim if is_permutation(state.numbers(), range_list(1, state.groups.size() + 1)) { result }

  numbers = state.groups.all().to_list().map(((_, group)) => group.number else 0)
  prove numbers == state.numbers()
  numbers.all(number => 1 <= number <= numbers.size) and Set.of(numbers).size == numbers.size
}

fn numbers_are_final(before: State, after: State) -> Bool {
  if is_the_draw(before, after) { return true }
  after.turns == before.turns
    and after.groups.all_changes(before.groups, (_, old_group, new_group) => {
      new_group is none or new_group?.number == old_group?.number
    })
}

fn turns_stay_put(before: State, after: State, now: Moment) -> Bool {
  if before.turns is none or after.schedule == before.schedule { return true }
  was = before.schedule else return false
  new = after.schedule else return false
  (new.picking_opens, new.turn_seconds) == (was.picking_opens, was.turn_seconds)
    or (now < was.picking_opens and now < new.picking_opens)
}

// No turn is used before the draw, but a proof starts from any rows at all.
fn used_turns_stay_put(before: State, after: State) -> Bool {
  if before.turns is none or turn_times(after) == turn_times(before) { return true }
  for row in before.groups.all() {
    group = row.value()
    if group.suite is not none or group.list is some(:granted | :unmet) { return false }
  }

  true
}

fn turn_times(state: State) -> (Moment, Int)? {
  schedule = try state.schedule
  (schedule.picking_opens, schedule.turn_seconds)
}

fn turns_fit(before: State, after: State) -> Bool {
  if after.turns == before.turns and after.schedule == before.schedule { return true }
  turns = after.turns else return true
  after.schedule is some(it)
    and it.picking_opens + Duration.from_seconds(it.turn_seconds) * turns <= it.swaps_open
}

fn start_of_turn(state: State, group: Str) -> Moment? {
  (turns, schedule) = (try state.turns, try state.schedule)
  turns_ahead = (state.groups.get(group)?.number else turns + 1) - 1
  schedule.picking_opens + Duration.from_seconds(schedule.turn_seconds) * turns_ahead
}

fn turn_has_come(state: State, group: Str, now: Moment) -> Bool {
  start_of_turn(state, group) is some(starts) and starts <= now
}

fn lists_are_from_members(before: State, after: State, caller: Str, now: Moment) -> Bool {
  after.wish_lists.all_changes(before.wish_lists, (group, _, new) => {
    if before.memberships.get(caller)?.group != group { return false }
    if not after.groups.has(group) { return new is none }
    before.groups.get(group)?.list is none | some(:waiting)
      and not turn_has_come(before, group, now)
      and (new is none or new?.set_by == caller)
  })
}

fn picks_are_in_turn(before: State, after: State, caller: Str, now: Moment) -> Bool {
  after.groups.all_changes(before.groups, (id, old_group, new_group) => {
    if new_group?.suite == old_group?.suite { return true }
    by_hand = before.memberships.get(caller)?.group == id and not has_closed(before, now)
    turn_has_come(before, id, now) and (by_hand or is_won_by_list(before, after, id))
  })
}

// A list is judged as of its turn's start, however late it runs.
fn is_won_by_list(before: State, after: State, group: Str) -> Bool {
  list = before.wish_lists.get(group) else return false
  suite = after.groups.get(group)?.suite else return false
  starts = start_of_turn(before, group) else return false
  is_released = before.schedule is some(it) and starts >= it.accessible_cutoff
  is_wanted = list.suites.any(id => id == suite)
    or (list.or_any and before.suites.get(suite)?.accessible == false)
  before.groups.get(group)?.list == :waiting
    and after.groups.get(group)?.list == :granted
    and is_wanted
    and (is_released or is_entitled(after, group))
}

fn lists_run_once(before: State, after: State, now: Moment) -> Bool {
  after.groups.all_changes(before.groups, (id, old_group, new_group) => {
    group = new_group else return true
    if group.list == old_group?.list { return true }
    if old_group?.list is some(:granted | :unmet) { return false }
    match group.list {
      none => not after.wish_lists.has(id)
      some(:waiting) => after.wish_lists.has(id) and group.suite is none
      some(outcome) => old_group?.list == :waiting
        and turn_has_come(before, id, now)
        and (outcome is :granted) == (group.suite is not none)
    }
  })
}

// While one is due, nothing that its result depends on changes, except that lists take suites. A
// swap only moves those who have suites.
fn due_lists_go_first(before: State, after: State, now: Moment) -> Bool {
  [first] = before.groups.all_by(it => it.waiting).limit(1).keys() else return true
  if not turn_has_come(before, first, now) { return true }
  keeps_arrangements(before, after)
    and keeps_approvals(before, after)
    and after.memberships.all_changes(before.memberships, (student, _, _) => {
      is_swapped(before, after, student)
    })
    and after.groups.all_changes(before.groups, (_, old_group, new_group) => {
      old_group?.list == :waiting and new_group?.list is some(:granted | :unmet)
    })
}

fn picks_fit(before: State, after: State) -> Bool {
  after.groups.all_changes(before.groups, (id, old_group, new_group) => {
    if new_group?.suite == old_group?.suite { return true }
    suite = new_group?.suite else return false
    old_group?.suite is none
      and holder_count(before, suite) == 0
      and holder_count(after, suite) == 1
      and after.suites.get(suite) is some(taken)
      and head_count(after, id) == taken.beds
  })
}

fn suites_stay_full(before: State, after: State) -> Bool {
  after.suites.all_changes(before.suites, (id, _, _) => holder_count(before, id) == 0)
    and all_groups_with_moves(before, after, id => {
      before.groups.get(id)?.suite is none or keeps_its_size(before, after, id)
    })
}

fn keeps_its_size(before: State, after: State, group: Str) -> Bool {
  claim if after.growth(before, group) is some(gained) { result == (gained == 0) }

  after.memberships.total_change(before.memberships, row => Int(row.group == group)) == 0
}

fn accessible_suites_are_reserved(before: State, after: State, now: Moment) -> Bool {
  if before.schedule is some(schedule) and now >= schedule.accessible_cutoff { return true }
  after.groups.all_changes(before.groups, (id, old_group, new_group) => {
    new_group?.suite == old_group?.suite or is_entitled(after, id)
  }) and all_groups_with_moves(before, after, id => is_entitled(after, id))
}

fn consents_are_personal(before: State, after: State, caller: Str) -> Bool {
  after.swaps.all_changes(before.swaps, (_, old_swap, new_swap) => {
    swap = new_swap else return false
    was = old_swap else return swap.agreed.all(student => student == caller)
    was.status is :open
      and swap.moves == was.moves
      and swap.agreed.all(student => student == caller or was.agreed.has(student))
  })
}

fn swaps_are_whole(before: State, after: State, now: Moment) -> Bool {
  after.swaps.all_changes(before.swaps, (_, _, new_swap) => {
    swap = new_swap else return true
    if swap.status is not :done { return true }
    schedule = before.schedule else return false
    schedule.swaps_open <= now < schedule.closes and swap.moves.all(move => {
      swap.agreed.has(move.student)
        and home(before, move.student) == move.from
        and home(after, move.student) == move.to
    })
  })
}

// Since an expired swap never changes, it's never marked done, and so moves nobody.
fn expiry_is_final(before: State, after: State, now: Moment) -> Bool {
  was_closed = has_closed(before, now)
  must_end_round = after.schedule != before.schedule and (was_closed or has_closed(after, now))
  after.swap_round >= before.swap_round
    and (not must_end_round or after.swap_round > before.swap_round)
    and after.swaps.all_changes(before.swaps, (_, old_swap, new_swap) => {
      was = old_swap else return true
      not was_closed and was.round >= before.swap_round and new_swap?.round == was.round
    })
}

fn expiry_is_on_time(before: State, after: State, now: Moment) -> Bool {
  (after.swap_round == before.swap_round or has_closed(before, now) or has_closed(after, now))
    and after.swaps.all_changes(before.swaps, (_, old_swap, new_swap) => {
      old_swap is not none or new_swap?.round == after.swap_round
    })
}

fn has_closed(state: State, now: Moment) -> Bool { state.schedule is some(it) and it.closes <= now }

fn residents_move_by_swap(before: State, after: State) -> Bool {
  after.memberships.all_changes(before.memberships, (student, _, _) => {
    (home(before, student) is none and home(after, student) is none)
      or is_swapped(before, after, student)
  })
}

fn home(state: State, student: Str) -> Text? {
  membership = try state.memberships.get(student)
  state.groups.get(membership.group)?.suite
}

fn is_entitled(state: State, group: Str) -> Bool {
  claim result
    == if state.groups.row(group)?.suite is some(id)
        and state.suites.row(id) is some(held)
        and held.accessible {
          state.has_approved_member(group)
        } else {
          true
        }

  suite = state.groups.get(group)?.suite else return true
  if state.suites.get(suite)?.accessible != true { return true }
  members = state.memberships.all_with_key(it => it.group, group).keys()
  members.any(member => state.approvals.has(member))
}

// Tests each group that someone has joined or left.
fn all_groups_with_moves(before: State, after: State, rule: fn(Str) -> Bool) -> Bool {
  after.memberships.all_changes(before.memberships, (_, left, joined) => {
    (left is none or (left is some(it) and rule(it.group)))
      and (joined is none or (joined is some(it) and rule(it.group)))
  })
}

fn head_count(state: State, group: Str) -> Int { state.memberships.count_by(it => it.group, group) }

fn holder_count(state: State, suite: Str) -> Int {
  claim (result == 0) == state.has_no_holder(suite)
  claim every group: Text {
    if state.is_only_holder(group, suite) { result == 1 }
  }

  state.groups.count_by(it => it.suite, suite)
}

fn keeps_approvals(before: State, after: State) -> Bool {
  after.approvals.all_changes(before.approvals, (_, _, _) => false)
}

fn keeps_arrangements(before: State, after: State) -> Bool {
  after.suites.all_changes(before.suites, (_, _, _) => false)
    and after.schedule == before.schedule
    and after.turns == before.turns
}

// Whoever could set a student's token could agree to anything in their name.
fn enrollments_are_guarded(before: State, after: State, caller: Str, role: Int) -> Bool {
  after.students.all_changes(before.students, (student, old_row, new_row) => {
    new_row is not none and (role == Int(Role.staff) or (student == caller and old_row is not none))
  })
}
