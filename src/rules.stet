// What every change to the stored data has to obey, whichever route makes it. Each rule is proved
// for every route, and is also tested before a change is saved. They don't call the routes'
// helpers, so that one slip can't get past both. The rules about roles are here, and each other
// subject has a file in rules/.
part of state

pub State is saved_state.Stored {
  fn rules(before: State, after: State, edit tx: Tx) {
    // A new table won't compile until it's listed here.
    State {
      students: _,
      suites: _,
      schedule: _,
      turns: _,
      groups: _,
      memberships: _,
      invitations: _,
      wish_lists: _,
      swaps: _,
      swap_round: _,
      approvals: _,
    } = after

    // One bad change can break several rules, and only the first is reported. state.tests expects
    // that one, so suites have to stay before swaps and lists, and swaps before the lottery. Its
    // tests also depend on the order within a subject. The proofs don't need this order.
    check_group_rules(before, after, edit tx)
    check_suite_rules(before, after, edit tx)
    check_swap_rules(before, after, edit tx)
    check_lottery_rules(before, after, edit tx)
    check_list_rules(before, after, edit tx)

    // The rules about roles. Unless this function has a `proved require` of its own, the prover
    // asks it to meet those above for any change at all, instead of asking each route.
    by_coordinator = tx.keeps_rule(
      "only the coordinator changes approvals",
      tx.role == Int(Role.coordinator) or keeps_approvals(before, after),
    )
    proved require by_coordinator

    by_staff = tx.keeps_rule(
      "only staff change the suites and the schedule, or draw the lottery",
      tx.role == Int(Role.staff) or keeps_arrangements(before, after),
    )
    proved require by_staff

    own_token = tx.keeps_rule(
      "only staff enroll a student, or replace another's token",
      enrollments_are_guarded(before, after, tx.user_id, tx.role),
    )
    proved require own_token
  }

  // A token may be replaced while a request that used it is still running.
  fn check_caller(self, user: saved_state.AppUser, _now: Moment) {
    hash = user.key_hash else return
    if @students.get(user.id)?.token_hash != hash {
      fail error.new(401, "that token has been replaced", code: "token_replaced")
    }
  }
}

// Whoever could set a student's token could agree to anything in their name.
fn enrollments_are_guarded(before: State, after: State, caller: Str, role: Int) -> Bool {
  after.students.all_changes(before.students, (student, old_row, new_row) => {
    new_row is not none and (role == Int(Role.staff) or (student == caller and old_row is not none))
  })
}

// ## What the rules of several subjects share

// Whether this change carries out a swap that the student is in.
fn is_swapped(before: State, after: State, student: Str) -> Bool {
  id = after.memberships.get(student)?.by_swap else return false
  swap = after.swaps.get(id) else return false
  before.swaps.get(id)?.status == :open
    and swap.status is :done
    and swap.moves.any(move => move.student == student)
}

fn start_of_turn(state: State, group: Str) -> Moment? {
  (turns, schedule) = (try state.turns, try state.schedule)
  turns_ahead = (state.groups.get(group)?.number else turns + 1) - 1
  schedule.picking_opens + Duration.from_seconds(schedule.turn_seconds) * turns_ahead
}

fn turn_has_come(state: State, group: Str, now: Moment) -> Bool {
  start_of_turn(state, group) is some(starts) and starts <= now
}

fn has_closed(state: State, now: Moment) -> Bool { state.schedule is some(it) and it.closes <= now }

fn head_count(state: State, group: Str) -> Int { state.memberships.count_by(it => it.group, group) }

fn keeps_approvals(before: State, after: State) -> Bool {
  after.approvals.all_changes(before.approvals, (_, _, _) => false)
}

fn keeps_arrangements(before: State, after: State) -> Bool {
  after.suites.all_changes(before.suites, (_, _, _) => false)
    and after.schedule == before.schedule
    and after.turns == before.turns
}
