// A member invites a student, who joins the group only by accepting.
import error
import json { Json }
import server/http { Created, Reply, Request, Response }
import server/verbs { Verbs }
import ./access { Student }
import ./groups { group_of, MemberView }
import ./paging { Listing, listing, Wanted }
import ./state { Group, Id, Invitation, max_beds, Membership, State }
import ./storage
import ./students { no_student }

pub fn add_routes(edit router: http.Router<Text>) {
  router.write("POST /group/invitations", invite)
  router.read("GET /group/invitations", list_sent)
  router.write("DELETE /group/invitations/:invitee", withdraw)
  router.read("GET /invitations", list_received)
  router.write("POST /invitations/:group/accept", accept)
  router.write("POST /invitations/:group/decline", decline)
}

const lifetime = 72h
const max_per_group = 100

fn is_live(invitation: Invitation, group: Group, now: Moment) -> Bool {
  now < invitation.expires and group.takes_members()
}

data NewInvitation is Json { student: Id }
pub data Sent is Json { student: Text, invited_by: Text, expires: Moment }

pub data Received is Json {
  group: Text,
  members: List<MemberView>,
  invited_by: Text,
  expires: Moment,
}

fn sent_to(student: Str, invitation: Invitation) -> Sent {
  Sent { student, invited_by: invitation.invited_by, expires: invitation.expires }
}

// Inviting someone again replaces their invitation with a fresh one.
fn invite(student: Student, request: Request, new: NewInvitation) -> Response {
  storage.write(request, student.caller, (state, tx) => {
    (id, group) = group_of(state, tx.user_id)
    if not group.takes_members() {
      fail error.conflict("your group can't take new members any more", code: "group_closed")
    }

    if not state.students.has(new.student) { fail no_student() }

    if state.memberships.get(new.student)?.group == id {
      fail error.conflict("they're already in your group", code: "already_member")
    }

    state.remove_invitations(id, invitation => not is_live(invitation, group, tx.now))
    invitation = Invitation { invited_by: tx.user_id, expires: tx.now + lifetime }
    state.invitations.put((new.student, id), invitation)
    if state.invitations.count_by(it => it.group, id) > max_per_group {
      fail error.conflict("a group may have {max_per_group} invitations out", code: "too_many")
    }

    Created(sent_to(new.student, invitation)).respond()
  })
}

fn list_sent(student: Student, request: Request, wanted: Wanted) -> Listing<Sent> {
  now = Clock.now()
  storage.read(request, state => sent_page(state, student.caller.id, wanted, now))
}

pub fn sent_page(state: State, student: Str, wanted: Wanted, now: Moment) -> Listing<Sent> {
  (id, group) = group_of(state, student)
  rows = state.invitations.all_with_key(it => it.group, id)
  listing(rows.page(wanted.from, wanted.limit, ((invitee, _), invitation) => {
    if is_live(invitation, group, now) { sent_to(invitee, invitation) } else { none }
  }))
}

fn list_received(student: Student, request: Request, wanted: Wanted) -> Listing<Received> {
  now = Clock.now()
  storage.read(request, state => received_page(state, student.caller.id, wanted, now))
}

pub fn received_page(state: State, student: Str, wanted: Wanted, now: Moment) -> Listing<Received> {
  // It lists only groups that have invited the student, and that don't live anywhere yet.
  claim every item in result.items {
    state.invitations.row((student, item.group)) is not none
      and state.groups.row(item.group)?.suite is none
  }

  rows = state.invitations.all().under(student)
  listing(rows.page(wanted.from, wanted.limit, ((_, group), invitation) => {
    if not is_live(invitation, state.group(group), now) { return none }
    Invitation { invited_by, expires } = invitation
    Received { group, members: groups.view(state, group).members, invited_by, expires }
  }))
}

fn accept(student: Student, request: Request, group: Str) -> Response {
  storage.write(request, student.caller, (state, tx) => {
    join_group(edit state, tx.user_id, group, tx.now)
    http.json_of(200, groups.view(state, group))
  })
}

pub fn join_group(edit state: State, student: Str, group: Str, now: Moment) {
  use_up(edit state, student, group, now)
  if state.size_of(group) >= max_beds {
    fail error.conflict("no suite has more than {max_beds} beds", code: "group_full")
  }

  groups.check_deadline(state, now)
  groups.check_has_no_group(state, student)
  state.memberships.insert(student, Membership { group })
}

fn decline(student: Student, request: Request, group: Str) -> Response {
  storage.write(request, student.caller, (state, tx) => {
    use_up(edit state, tx.user_id, group, tx.now)
    http.empty(204)
  })
}

fn withdraw(student: Student, request: Request, invitee: Str) -> Response {
  storage.write(request, student.caller, (state, tx) => {
    (id, _) = group_of(state, tx.user_id)
    use_up(edit state, invitee, id, tx.now)
    http.empty(204)
  })
}

// Removes an invitation, and fails unless it was live.
fn use_up(edit state: State, invitee: Str, group: Str, now: Moment) {
  if not (state.invitations.get((invitee, group)) is some(invitation)
      and is_live(invitation, state.group(group), now)) {
    fail error.new(404, "there's no such invitation, or it has ended", code: "no_invitation")
  }

  state.invitations.remove((invitee, group))
}
