// Students form groups. A group has no leader, so any member may act for it.
import error
import format
import json { Json }
import server/http { Created, Reply, Request, Response }
import server/verbs { Verbs }
import ./access { Staff, Student }
import ./paging { Listing, listing, Wanted }
import ./state { Group, Membership, State }
import ./storage

pub fn add_routes(edit router: http.Router<Text>) {
  router.read("GET /groups", list)
  router.write("POST /group", start_own)
  router.read("GET /group", show_own)
  router.write("DELETE /group", leave_own)
}

// Returns the id of the student's group, and the group.
pub fn group_of(state: State, student: Str) -> (Text, Group) {
  membership = state.memberships.get(student)
    else fail error.new(404, "you aren't in a group", code: "no_group")
  (copy membership.group, state.group(membership.group))
}

// This has to be a request's last refusal, since the student may leave their group on seeing it.
pub fn check_has_no_group(state: State, student: Str) {
  if state.memberships.has(student) {
    fail error.conflict("you're already in a group", code: "already_in_group")
  }
}

// So that who is in the lottery doesn't depend on when staff draw it.
pub fn check_deadline(state: State, now: Moment) {
  if state.turns is none and state.schedule is some(it) and now >= it.groups_due {
    fail error.conflict(
      "nobody can start or join a group from groups_due until the draw",
      code: "past_groups_due",
    )
  }
}

pub data MemberView { id: Text, name: Text }

pub data GroupView {
  id: Text,
  members: List<MemberView>,
  number: Int?,
  turn_starts: Moment?,
  suite: Text?,
}

pub GroupView is Json { writes_null = true }

// Only for staff, the group's members, and those whom it has invited.
pub fn view(state: State, id: Str) -> GroupView {
  members =
    state.members_of(id).map(member => MemberView { id: member, name: state.name_of(member) })
  group = state.group(id)
  GroupView {
    id,
    members,
    number: group.number,
    turn_starts: state.turn_starts(group),
    suite: group.suite,
  }
}

// Staff see a list's status, and nothing else of it.
pub data StaffView is Json { group: format.Flat<GroupView>, wishes: Text }

fn list(_: Staff, request: Request, wanted: Wanted) -> Listing<StaffView> {
  storage.read(request, state => page(state, wanted))
}

pub fn page(state: State, wanted: Wanted) -> Listing<StaffView> {
  listing(state.groups.all().page(wanted.from, wanted.limit, (id, group) => {
    StaffView { group: format.Flat(view(state, id)), wishes: group.list_status() }
  }))
}

fn show_own(student: Student, request: Request) -> GroupView {
  storage.read(request, state => own_view(state, student.caller.id))
}

pub fn own_view(state: State, student: Str) -> GroupView { view(state, group_of(state, student).0) }

fn start_own(student: Student, request: Request) -> Response {
  storage.write(request, student.caller, (state, tx) => {
    id = tx.new_id()
    start_group(edit state, tx.user_id, id, tx.now)
    Created(view(state, id)).respond()
  })
}

pub fn start_group(edit state: State, student: Str, id: Str, now: Moment) {
  check_deadline(state, now)
  check_has_no_group(state, student)
  state.groups.insert(id, Group {})
  state.memberships.insert(student, Membership { group: id })
}

fn leave_own(student: Student, request: Request) -> Response {
  storage.write(request, student.caller, (state, tx) => {
    leave_group(edit state, tx.user_id, tx.now)
    http.empty(204)
  })
}

// The invitations that the student sent go with them, and so does a waiting list that they set.
fn leave_group(edit state: State, student: Str, now: Moment) {
  (id, group) = group_of(state, student)
  if group.suite is not none {
    fail error.conflict(
      "your group has a suite, which you can leave only by a swap",
      code: "already_housed",
    )
  }

  state.memberships.remove(student)
  state.remove_invitations(id, invitation => invitation.invited_by == student)
  if state.size_of(id) == 0 {
    end_group(edit state, id)
  } else if group.list == :waiting and state.wish_lists.get(id)?.set_by == student {
    end_waiting_list(edit state, id, group, now)
  }
}

// `State.turns` doesn't change, so its turn passes unused and nobody else's moves.
fn end_group(edit state: State, id: Str) {
  state.groups.remove(id)
  state.wish_lists.remove(id)
}

fn end_waiting_list(edit state: State, id: Str, group: Group, now: Moment) {
  // This can't happen, since `storage.write` runs the lists that are due first. But that only looks
  // at the first list in line, and a proof starts from any rows at all, in which a later one could
  // be due. So the proof that a list changes only before its turn needs this check.
  if state.turn_starts(group) is some(starts) and starts <= now {
    panic("a list that's due runs before anyone can leave")
  }

  state.clear_list(id)
}
