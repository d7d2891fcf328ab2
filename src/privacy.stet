// Proves that replies don't give away who is approved. Each proof compares the replies from two
// states that differ only in the secret. Nothing runs this code.
import error
import server/http { Response }
import ./groups
import ./invitations
import ./lottery
import ./paging { Wanted }
import ./scheduling
import ./state { State }
import ./students
import ./suites
import ./swaps

// Every GET that reads the stored data, but for the coordinator's GET /approvals.
pub type Get =
  | suites(Wanted)
  | schedule
  | lottery
  | students(Wanted)
  | groups(Wanted)
  | me
  | own_group
  | sent_invitations(Wanted)
  | received_invitations(Wanted)
  | swaps(Wanted)
  | swap(Text)

type Outcome = replied(Response) | refused(error.Error)

fn reply_to(state: State, caller: Str, get: Get, now: Moment) -> Response {
  match get {
    :suites(wanted) => http.json_of(200, suites.page(state, wanted))
    :schedule => http.json_of(200, scheduling.view(state))
    :lottery => http.json_of(200, lottery.view(state))
    :students(wanted) => http.json_of(200, students.page(state, wanted))
    :groups(wanted) => http.json_of(200, groups.page(state, wanted))
    :me => http.json_of(200, students.view(state, caller))
    :own_group => http.json_of(200, groups.own_view(state, caller))
    :sent_invitations(wanted) =>
      http.json_of(200, invitations.sent_page(state, caller, wanted, now))
    :received_invitations(wanted) =>
      http.json_of(200, invitations.received_page(state, caller, wanted, now))
    :swaps(wanted) => http.json_of(200, swaps.page(state, caller, wanted, now))
    :swap(id) => http.json_of(200, swaps.own_view(state, caller, id, now))
  }
}

fn outcome_of(state: State, caller: Str, get: Get, now: Moment) -> Outcome {
  :replied(reply_to(state, caller, get, now) catch refusal { return :refused(refusal) })
}

pub fn no_read_shows_approvals(
  a: State,
  b: State,
  caller: Str,
  get: Get,
  now: Moment,
) -> ProofOnly<Bool> fails nothing {
  proved require a.differs_only_in_approvals(b)
  claim result

  (in_a, in_b) = (outcome_of(a, caller, get, now), outcome_of(b, caller, get, now))
  proof_only(identical(in_a, in_b))
}
