// What every change to the stored data has to obey, whichever route makes it. Each rule is tested
// before a change is saved, and those with a `proved require` are also proved for every route. They
// don't call the routes' helpers, so that one slip can't get past both.
part of state

pub State is saved_state.Stored {
  fn rules(before: State, after: State, edit tx: Tx) {
    // A new table won't compile until it's listed here.
    State {
      students: _,
      suites: _,
      schedule: _,
      turns: _,
      groups: _,
      memberships: _,
      invitations: _,
      approvals: _,
    } = after

    consent = tx.keeps_rule(
      "nobody joins or leaves a group without agreeing",
      moves_are_agreed(before, after, tx.user_id),
    )
    proved require consent

    invited = tx.keeps_rule(
      "nobody gets into a group uninvited",
      joiners_are_invited(before, after, tx.now),
    )
    proved require invited

    drawn_once = tx.keeps_rule("the lottery is drawn once", numbers_are_final(before, after))
    proved require drawn_once

    tx.guard_rule("each role keeps to its own powers", is_within_role(before, after, tx.role))
  }

  // A token may be replaced while a request that used it is still running.
  fn check_caller(self, user: saved_state.AppUser, _now: Moment) {
    hash = user.key_hash else return
    if @students.get(user.id)?.token_hash != hash {
      fail error.new(401, "that token has been replaced", code: "token_replaced")
    }
  }
}

fn moves_are_agreed(before: State, after: State, caller: Str) -> Bool {
  after.memberships.all_changes(before.memberships, (student, _, _) => student == caller)
}

fn joiners_are_invited(before: State, after: State, now: Moment) -> Bool {
  after.memberships.all_changes(before.memberships, (student, _, new) => {
    group = new?.group else return true
    is_founder = not before.groups.has(group)
    is_founder or (before.invitations.get((student, group)) is some(it) and now < it.expires)
  })
}

fn numbers_are_final(before: State, after: State) -> Bool {
  is_the_draw = before.turns is none and after.turns is not none
  if is_the_draw { return true }
  after.turns == before.turns
    and after.groups.all_changes(before.groups, (_, old_group, new_group) => {
      new_group is none or new_group?.number == old_group?.number
    })
}

fn is_within_role(before: State, after: State, role: Int) -> Bool {
  keeps_approvals = after.approvals.all_changes(before.approvals, (_, _, _) => false)
  keeps_arrangements = after.suites.all_changes(before.suites, (_, _, _) => false)
    and after.schedule == before.schedule
    and after.turns == before.turns

  (keeps_approvals or role == Int(Role.coordinator))
    and (keeps_arrangements or role == Int(Role.staff))
}
