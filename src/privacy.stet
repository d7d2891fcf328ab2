// Proves that replies don't give away who is approved, where another student lives, or another
// group's list. Each proof compares the replies from two states that differ only in the secret.
// Nothing runs this code.
import error
import server/http { Response }
import ./groups
import ./invitations
import ./lottery
import ./paging { Wanted }
import ./picks
import ./scheduling
import ./state { State }
import ./students
import ./suites
import ./swaps
import ./wishes

// Every GET that reads the stored data, but for the coordinator's GET /approvals.
pub type Get =
  | suites(Wanted)
  | schedule
  | lottery
  | students(Wanted)
  | groups(Wanted)
  | me
  | own_group
  | own_list
  | own_choices(Wanted)
  | sent_invitations(Wanted)
  | received_invitations(Wanted)
  | swaps(Wanted)
  | swap(Text)

type Outcome = replied(Response) | refused(error.Error)

fn reply_to(state: State, caller: Str, get: Get, now: Moment) -> Response {
  match get {
    :suites(wanted) => http.json_of(200, suites.page(state, wanted))
    :schedule => http.json_of(200, scheduling.view(state))
    :lottery => http.json_of(200, lottery.view(state))
    :students(wanted) => http.json_of(200, students.page(state, wanted))
    :groups(wanted) => http.json_of(200, groups.page(state, wanted))
    :me => http.json_of(200, students.view(state, caller))
    :own_group => http.json_of(200, groups.own_view(state, caller))
    :own_list => http.json_of(200, wishes.own_view(state, caller))
    :own_choices(wanted) => http.json_of(200, suites.choices_page(state, caller, wanted, now))
    :sent_invitations(wanted) =>
      http.json_of(200, invitations.sent_page(state, caller, wanted, now))
    :received_invitations(wanted) =>
      http.json_of(200, invitations.received_page(state, caller, wanted, now))
    :swaps(wanted) => http.json_of(200, swaps.page(state, caller, wanted))
    :swap(id) => http.json_of(200, swaps.own_view(state, caller, id))
  }
}

fn outcome_of(state: State, caller: Str, get: Get, now: Moment) -> Outcome {
  :replied(reply_to(state, caller, get, now) catch refusal { return :refused(refusal) })
}

pub fn no_read_shows_approvals(
  a: State,
  b: State,
  caller: Str,
  get: Get,
  now: Moment,
) -> ProofOnly<Bool> fails nothing {
  proved require a.differs_only_in_approvals(b)
  claim result

  (in_a, in_b) = (outcome_of(a, caller, get, now), outcome_of(b, caller, get, now))
  proof_only(identical(in_a, in_b))
}

// Everyone else may be in any other group, or in none, and so live anywhere. GET /groups is for
// staff, and `invitations.received_page` has a claim of its own.
pub fn no_read_shows_homes(
  a: State,
  b: State,
  student: Str,
  get: Get,
  now: Moment,
) -> ProofOnly<Bool> fails nothing {
  proved require differ_only_in_strangers(a, b, student)
  proved require get is not :groups(_) and get is not :received_invitations(_)
  claim result

  if a.memberships.get(student) is some(own) {
    proof same_members(a, b, own.group)
    proof same_size(a, b, own.group)
  }

  (in_a, in_b) = (outcome_of(a, student, get, now), outcome_of(b, student, get, now))
  proof_only(identical(in_a, in_b))
}

// Whether the states differ only in which groups the students outside this one's own are in.
spec fn differ_only_in_strangers(a: State, b: State, student: Text) -> Bool {
  a.differs_only_in_memberships(b)
    and a.memberships.row(student) == b.memberships.row(student)
    and if a.memberships.row(student) is some(own) {
      have_same_members(a, b, own.group)
    } else {
      true
    }
}

spec fn have_same_members(a: State, b: State, group: Text) -> Bool {
  every student: Text {
    (a.memberships.row(student)?.group == group) == (b.memberships.row(student)?.group == group)
  }
}

proof fn same_members(a: State, b: State, group: Text) {
  require have_same_members(a, b, group)
  claim a.members_of(group) == b.members_of(group)

  same_members_sorted(a.members_of(group), b.members_of(group), (x, y) => x < y)
}

proof fn same_size(a: State, b: State, group: Text) {
  require have_same_members(a, b, group)

  spec in_a = a.memberships.rows_with(it => it.group, group)
  spec in_b = b.memberships.rows_with(it => it.group, group)
  claim in_a.size() == in_b.size()
}

// Other groups' lists may say anything, and be set by anyone. An official is in no group.
pub fn no_read_shows_other_lists(
  a: State,
  b: State,
  caller: Str,
  get: Get,
  now: Moment,
) -> ProofOnly<Bool> fails nothing {
  proved require a.differs_only_in_wish_lists(b)
  proved require if a.memberships.row(caller) is some(own) {
    a.wish_lists.row(own.group) == b.wish_lists.row(own.group)
  }

  claim result

  (in_a, in_b) = (outcome_of(a, caller, get, now), outcome_of(b, caller, get, now))
  proof_only(identical(in_a, in_b))
}

fn try_pick(edit state: State, student: Str, suite: Str, now: Moment) -> Outcome {
  group = picks.take_suite(edit state, student, suite, now) catch refusal {
    return :refused(refusal)
  }

  :replied(http.json_of(200, group))
}

// Approvals decide only whether a pick succeeds. So one that would be refused anyway tells nothing,
// and one that succeeds doesn't show or save who is approved.
pub fn a_pick_shows_only_eligibility(
  edit a: State,
  edit b: State,
  student: Str,
  suite: Str,
  now: Moment,
) -> ProofOnly<Bool> fails nothing {
  proved require a.differs_only_in_approvals(b)
  claim result

  in_a = try_pick(edit a, student, suite, now)
  in_b = try_pick(edit b, student, suite, now)
  if (in_a is :replied(_)) != (in_b is :replied(_)) { return proof_only(true) }
  proof_only(identical(in_a, in_b) and a.differs_only_in_approvals(b))
}

fn try_consent(edit state: State, student: Str, id: Str, now: Moment) -> Outcome {
  swap = swaps.give_consent(edit state, student, id, now) catch refusal { return :refused(refusal) }
  :replied(http.json_of(200, swap))
}

// Approvals decide only whether a consent is refused with `suite_reserved`, and don't affect the
// wording of that refusal or of any other reply.
pub fn a_consent_shows_only_eligibility(
  edit a: State,
  edit b: State,
  student: Str,
  swap: Str,
  now: Moment,
) -> ProofOnly<Bool> fails nothing {
  proved require a.differs_only_in_approvals(b)
  claim result

  in_a = try_consent(edit a, student, swap, now)
  in_b = try_consent(edit b, student, swap, now)
  reserved = Outcome.refused(swaps.suite_reserved())
  proof_only(identical(in_a, in_b) or identical(in_a, reserved) or identical(in_b, reserved))
}
