// Students trade places. Proposing a swap counts as agreeing to it, and anyone in it can end it by
// declining, even after they've agreed.
import error
import json { Json }
import server/http { Created, Reply, Request, Response }
import server/verbs { Verbs }
import ./access { Student }
import ./paging { Listing, listing, Wanted }
import ./state { Membership, State, Swap }
import ./storage
import ./students { no_student }
import ./suites { no_suite }
import ./terms { gain, Move, Moves }

pub fn add_routes(edit router: http.Router<Text>) {
  router.write("POST /swaps", propose)
  router.read("GET /swaps", list)
  router.read("GET /swaps/:id", show)
  router.write("POST /swaps/:id/agree", agree)
  router.write("POST /swaps/:id/decline", decline)
  router.background(() => storage.save_when_due(:expiry))
}

const max_proposals = 100

// This also limits how many other swaps one swap can supersede.
const max_open_agreements = 10

data Proposal is Json { moves: Moves }

pub data SwapView is Json {
  id: Text,
  status: Text,
  proposed_by: Text,
  moves: List<Move>,
  agreed: List<Text>,
}

fn view(state: State, id: Str, swap: Swap) -> SwapView {
  // It shows only an expiry that has been saved.
  claim (result.status == "expired") == (swap.status is :open and swap.round < state.swap_round)

  status = if state.has_expired(swap) { "expired" } else { swap.status.name }
  SwapView { id, status, proposed_by: swap.proposed_by, moves: swap.moves, agreed: swap.agreed }
}

// To anyone who isn't in it, a swap doesn't exist.
fn swap_for(state: State, student: Str, id: Str) -> Swap {
  swap = error.found(state.swaps.get(id))
  if not swap.moves.any(move => move.student == student) { fail error.not_found() }
  swap
}

fn list(student: Student, request: Request, wanted: Wanted) -> Listing<SwapView> {
  storage.read_after_expiry(request, state => page(state, student.caller.id, wanted))
}

pub fn page(state: State, student: Str, wanted: Wanted) -> Listing<SwapView> {
  rows = state.swaps.all_with_key(it => it.student, student).reversed()
  listing(rows.page(wanted.from, wanted.limit, (id, swap) => view(state, id, swap)))
}

fn show(student: Student, request: Request, id: Str) -> SwapView {
  storage.read_after_expiry(request, state => own_view(state, student.caller.id, id))
}

pub fn own_view(state: State, student: Str, id: Str) -> SwapView {
  view(state, id, swap_for(state, student, id))
}

// This looks up nobody else's suite or approval, or a proposal would be a way to ask about them.
fn propose(student: Student, request: Request, proposal: Proposal) -> Response {
  storage.write(request, student.caller, (state, tx) => {
    check_swaps_are_open(state, tx.now)
    for move in proposal.moves {
      if not state.students.has(move.student) { fail no_student() }
      if not state.suites.has(move.to) { fail no_suite() }
    }

    check_own_move(state, tx.user_id, proposal.moves)
    check_room_for_open_swap(state, tx.user_id)
    if state.swaps.count_by(it => it.proposer, tx.user_id) >= max_proposals {
      fail error.conflict("you may propose {max_proposals} swaps in all", code: "too_many")
    }

    id = tx.new_id()
    swap = Swap {
      proposed_by: tx.user_id,
      moves: proposal.moves,
      agreed: [tx.user_id],
      status: :open,
      round: state.swap_round,
    }

    state.swaps.insert(id, swap)
    Created(view(state, id, swap)).respond()
  })
}

// The last student's consent and everyone's move are one change. If the move is refused, that
// consent isn't saved either, and can be given again later.
fn agree(student: Student, request: Request, id: Str) -> Response {
  storage.write_at_once(request, student.caller, (state, tx) => {
    http.json_of(200, give_consent(edit state, tx.user_id, id, tx.now))
  }) catch refusal {
    fail once_final(refusal, id)
  }
}

pub fn give_consent(edit state: State, student: Str, id: Str, now: Moment) -> SwapView {
  // The rules would let it refuse any consent.
  claim is_fair_consent(old state, student, id, now)
    == (succeeds or fails error.Error { code: "suite_reserved", .. })

  // Only the last consent can be refused for this, so nobody can ask about approvals alone.
  claim if fails error.Error { code: "suite_reserved", .. } {
    is_last_to_agree(old state, student, id)
  }

  // A consent that's taken is saved, and the last one carries out the swap.
  claim if succeeds {
    state.swaps.row(id) is some(saved)
      and saved.agreed.has(student)
      and (saved.status is :done) == is_last_to_agree(old state, student, id)
  }

  // The rest is for the proofs of the rules.
  claim if succeeds { only_supersedes(old state, state, except: id) }
  claim if succeeds {
    (old state).swaps.row(id) is some(was)
      and state.swaps.row(id) is some(saved)
      and saved.moves == was.moves
      and saved.round == was.round
      and saved.agreed.all(it => it == student or was.agreed.has(it))
      and if saved.status is :done {
        moves_nobody_else(old state, state, saved.moves) and every move in saved.moves {
          saved.agreed.has(move.student) and has_moved(old state, state, move, id)
        }
      } else {
        identical(state.memberships, (old state).memberships)
      }
  }

  // Without this, the proof about accessible suites holds only for some orders of the rules.
  claim if succeeds {
    every mover: Text {
      if state.memberships.row(mover) != (old state).memberships.row(mover) {
        is_fairly_housed(state, (old state).memberships.row(mover)?.group, now)
          and is_fairly_housed(state, state.memberships.row(mover)?.group, now)
      }
    }
  }

  var swap = swap_for(state, student, id)
  check_is_open(state, swap, now)
  check_swaps_are_open(state, now)
  is_last = swap.moves.all(move => move.student == student or swap.agreed.has(move.student))
  if not swap.agreed.has(student) {
    check_own_move(state, student, swap.moves)
    if not is_last { check_room_for_open_swap(state, student) }
    swap.agreed.push(student)
  }

  if is_last { swap.status = :done }
  state.swaps.put(id, swap)
  if swap.status is :done {
    move_everyone(edit state, id, swap.moves)
    check_accessible_suites(state, swap.moves, now)
    supersede_agreements(edit state, swap.moves)
  }

  view(state, id, swap)
}

// Leaving aside accessible suites.
spec fn is_fair_consent(state: State, student: Text, id: Text, now: Moment) -> Bool {
  swap = state.swaps.row(id) else return false
  schedule = state.schedule else return false
  own = swap.moves.first_where(move => move.student == student) else return false
  lives_there =
    state.memberships.row(student) is some(it) and suite_held(state, it.group) == own.from
  open_afterward = if is_last_to_agree(state, student, id) {
    0
  } else {
    state.swaps.rows_with(it => it.open_agreement, (state.swap_round, student)).size() + 1
  }

  swap.status is :open
    and swap.round >= state.swap_round
    and schedule.swaps_open <= now < schedule.closes
    and (swap.agreed.has(student) or (lives_there and open_afterward <= 10))
}

spec fn is_last_to_agree(state: State, student: Text, id: Text) -> Bool {
  state.swaps.row(id) is some(swap)
    and swap.moves.all(move => move.student == student or swap.agreed.has(move.student))
}

// Each student joins the group that has the suite that they're moving to.
fn move_everyone(edit state: State, swap: Str, moves: Moves) {
  claim every move in moves { has_moved(old state, state, move, swap) }
  claim moves_nobody_else(old state, state, moves)
  claim every group: Text { state.growth(old state, group) == 0 }

  for done, move in moves {
    invariant every i in 0..done { has_moved(old state, state, moves[i], swap) }
    invariant moves_nobody_else(old state, state, moves[..done])
    invariant every group: Text {
      state.growth(old state, group) == gain(moves[..done], suite_held(state, group))
    }

    if state.memberships.get(move.student)?.group != holder_of(state, move.from) {
      panic("moving supersedes a student's agreements")
    }

    joined = Membership { group: holder_of(state, move.to), by_swap: swap }
    state.memberships.put(move.student, joined)
  }

  proof terms.no_suite_gains(moves)
}

spec fn moves_nobody_else(before: State, after: State, moves: [Move]) -> Bool {
  every student: Text {
    moves.any(move => move.student == student)
      or after.memberships.row(student) == before.memberships.row(student)
  }
}

spec fn has_moved(before: State, after: State, move: Move, swap: Str) -> Bool {
  before.memberships.row(move.student) is some(left)
    and after.memberships.row(move.student) is some(joined)
    and suite_held(before, left.group) == move.from
    and suite_held(before, joined.group) == move.to
    and joined.by_swap == swap
}

spec fn suite_held(state: State, group: Text) -> Text? { state.groups.row(group)?.suite }

fn holder_of(state: State, suite: Str) -> Text {
  claim every group: Text { (suite_held(state, group) == suite) == (group == result) }

  (group, _) =
    state.groups.find(it => it.suite, suite) else panic("someone in the swap lived there")
  group
}

// Someone enters each suite that someone leaves, so this covers those too.
fn check_accessible_suites(state: State, moves: Moves, now: Moment) {
  claim if fails refusal { identical(refusal, suite_reserved()) }
  claim if fails {
    any move in moves { not is_fairly_held(state, move.to, now) }
  }

  claim if succeeds {
    every move in moves { is_fairly_held(state, move.to, now) }
  }

  claim if succeeds {
    every move in moves { is_fairly_held(state, move.from, now) }
  } by {
    terms.leavers_are_replaced(moves)
  }

  for move in moves {
    suite = state.suites.get(move.to) else panic("a suite that's taken isn't removed")
    if not state.may_live_in(holder_of(state, move.to), suite, now) { fail suite_reserved() }
  }
}

// It doesn't say which suite.
pub fn suite_reserved() -> error.Error {
  error.conflict(
    "until the cutoff, an accessible suite has to keep an approved member",
    code: "suite_reserved",
  )
}

spec fn is_fairly_held(state: State, suite: Text, now: Moment) -> Bool {
  every group: Text {
    if suite_held(state, group) == suite and state.suites.row(suite) is some(held) {
      state.is_eligible(group, held, now)
    }
  }
}

spec fn is_fairly_housed(state: State, group: Text?, now: Moment) -> Bool {
  id = group else return true
  suite = suite_held(state, id) else return true
  held = state.suites.row(suite) else return true
  state.is_eligible(id, held, now)
}

// What a student agreed to from their old suite mustn't go ahead, even if they later move back.
fn supersede_agreements(edit state: State, moves: [Move]) {
  claim only_supersedes(old state, state, except: none)
  claim every id: Text {
    if (old state).swaps.row(id)?.status != :open {
      state.swaps.row(id) == (old state).swaps.row(id)
    }
  }

  for move in moves {
    for id in state.swaps
        .all_with_key(it => it.open_agreement, (state.swap_round, move.student))
        .keys() {
      if state.swaps.get(id) is some(swap) and state.is_open(swap) {
        state.swaps.put(id, Swap { ..swap, status: :superseded })
      }
    }
  }
}

spec fn only_supersedes(before: State, after: State, except: Text?) -> Bool {
  every id: Text {
    id == except
      or after.swaps.row(id) == before.swaps.row(id)
      or (before.swaps.row(id) is some(was)
        and before.is_open(was)
        and after.swaps.row(id) == Swap { ..was, status: :superseded })
  }
}

// Consent can always be taken back.
fn decline(student: Student, request: Request, id: Str) -> Response {
  storage.write_essential_at_once(request, student.caller, (state, tx) => {
    var swap = swap_for(state, tx.user_id, id)
    check_is_open(state, swap, tx.now)
    swap.status = :declined
    state.swaps.put(id, swap)
    http.json_of(200, view(state, id, swap))
  }) catch refusal {
    fail once_final(refusal, id)
  }
}

fn check_is_open(state: State, swap: Swap, now: Moment) {
  if swap.status is not :open {
    fail error.conflict("that swap is {swap.status}", code: "swap_ended")
  }

  if state.has_expired(swap) or state.is_closed(now) {
    fail error.conflict("that swap is expired", code: "swap_ended")
  }
}

// A change that's refused saves nothing, so one that says a swap has ended waits for that to be
// saved.
fn once_final(take refusal: error.Error, id: Str) -> error.Error {
  if refusal.code == "swap_ended" {
    _ = storage.wait_until_saved(:expiry, state => {
      state.swaps.get(id) is some(swap) and not state.is_open(swap)
    })
  }

  refusal
}

fn check_swaps_are_open(state: State, now: Moment) {
  if not (state.schedule is some(it) and it.swaps_open <= now < it.closes) {
    fail error.conflict("swaps run from swaps_open until closes", code: "not_time_to_swap")
  }
}

fn check_own_move(state: State, student: Str, moves: [Move]) {
  own = moves.first_where(move => move.student == student)
    else fail error.forbidden("you have to be in a swap that you propose", code: "not_in_swap")
  if state.suite_of(student) != own.from {
    fail error.conflict("you don't live in the suite that you'd leave", code: "not_your_suite")
  }
}

fn check_room_for_open_swap(state: State, student: Str) {
  if state.swaps.count_by(it => it.open_agreement, (state.swap_round, student))
      >= max_open_agreements {
    fail error.conflict(
      "you may agree to {max_open_agreements} open swaps at once",
      code: "too_many",
    )
  }
}
