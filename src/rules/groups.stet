// The rules about who is in a group, and how they got there. Those about when a group can take
// members are in lottery.stet.
part of state

fn check_group_rules(before: State, after: State, edit tx: Tx) {
  consent = tx.keeps_rule(
    "nobody joins or leaves a group without agreeing",
    moves_are_agreed(before, after, tx.user_id),
  )
  proved require consent

  invited =
    tx.keeps_rule("nobody gets into a group uninvited", joiners_are_invited(before, after, tx.now))
  proved require invited

  by_member = tx.keeps_rule(
    "only a member invites to a group, and for 72 hours",
    invitations_are_from_members(before, after, tx.user_id, tx.now),
  )
  proved require by_member

  lasting = tx.keeps_rule("a group lasts until it's empty", only_empty_groups_end(before, after))
  proved require lasting
}

fn moves_are_agreed(before: State, after: State, caller: Str) -> Bool {
  after.memberships.all_changes(before.memberships, (student, _, _) => {
    student == caller or is_swapped(before, after, student)
  })
}

fn joiners_are_invited(before: State, after: State, now: Moment) -> Bool {
  after.memberships.all_changes(before.memberships, (student, _, new) => {
    group = new?.group else return true
    is_founder = not before.groups.has(group)
    is_invited = before.invitations.get((student, group)) is some(it) and now < it.expires
    is_founder or is_invited or is_swapped(before, after, student)
  })
}

fn invitations_are_from_members(before: State, after: State, caller: Str, now: Moment) -> Bool {
  after.invitations.all_changes(before.invitations, ((_, group), _, new) => {
    invitation = new else return true
    before.memberships.get(caller)?.group == group
      and invitation.invited_by == caller
      and invitation.expires == now + 72h
  })
}

// Otherwise its members could lose their number along with it.
fn only_empty_groups_end(before: State, after: State) -> Bool {
  after.groups.all_changes(before.groups, (id, _, new_group) => {
    new_group is not none or head_count(after, id) == 0
  })
}
