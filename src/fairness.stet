// Proves that two kinds of reply don't mislead a student: `already_in_group`, and the suites that
// a group is offered. Each proof calls what the handlers call. Nothing runs this code.
import ./groups
import ./invitations
import ./picks
import ./state { State }
import ./suites

// The ways to ask for a place in a group.
pub type Entry = start | accept

fn ask_for_place(edit state: State, student: Str, entry: Entry, group: Str, now: Moment) {
  match entry {
    :start => groups.start_group(edit state, student, group, now)
    :accept => invitations.join_group(edit state, student, group, now)
  }
}

// A student who is told `already_in_group` may well leave theirs, so the same request has to
// succeed if they're in none.
pub fn leaving_would_help(
  edit state: State,
  student: Str,
  entry: Entry,
  group: Str,
  now: Moment,
) -> ProofOnly<Bool> fails nothing {
  claim result

  var in_no_group = copy state

  // allow(lost-edit): it only shows what would have happened.
  in_no_group.memberships.remove(student)
  ask_for_place(edit state, student, entry, group, now) catch refusal {
    if refusal.code == "already_in_group" {
      ask_for_place(edit in_no_group, student, entry, group, now) catch _ {
        return proof_only(false)
      }
    }
  }

  proof_only(true)
}

// If a pick would be accepted, now or once the turn has come, its suite passes `choices_page`'s two
// tests. A proof doesn't know that the store's pages then miss none.
pub fn no_pick_is_left_out(
  edit state: State,
  student: Str,
  id: Str,
  now: Moment,
  later: Moment,
) -> ProofOnly<Bool> fails nothing {
  proved require now <= later
  claim result

  beds = suites.beds_to_fill(state, student, now) catch _ { none }
  is_offered = beds is some(size)
    and state.suites.get(id) is some(suite)
    and suites.is_choice(state, id, suite, size)
  _ = picks.take_suite(edit state, student, id, later) catch _ { return proof_only(true) }
  proof_only(is_offered)
}
