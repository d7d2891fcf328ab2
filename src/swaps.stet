// Students trade places. Proposing a swap counts as agreeing to it, and anyone in it can end it by
// declining, even after they've agreed.
import error
import json { Json }
import server/http { Created, Reply, Request, Response }
import server/verbs { Verbs }
import ./access { Student }
import ./paging { Listing, listing, Wanted }
import ./state { database, State, Swap }
import ./terms { Move, Moves }

pub fn add_routes(edit router: http.Router<Text>) {
  router.write("POST /swaps", propose)
  router.read("GET /swaps", list)
  router.read("GET /swaps/:id", show)
  router.write("POST /swaps/:id/decline", decline)
}

const max_proposals = 100

// This also limits how many other swaps one swap can supersede.
const max_open_agreements = 10

data Proposal is Json { moves: Moves }

data SwapView is Json {
  id: Text,
  status: Text,
  proposed_by: Text,
  moves: List<Move>,
  agreed: List<Text>,
}

fn view(state: State, id: Str, swap: Swap, now: Moment) -> SwapView {
  has_expired = swap.status is :open and state.schedule is some(it) and now >= it.closes
  status = if has_expired { "expired" } else { swap.status.name }
  SwapView { id, status, proposed_by: swap.proposed_by, moves: swap.moves, agreed: swap.agreed }
}

// To anyone who isn't in it, a swap doesn't exist.
fn swap_for(state: State, student: Str, id: Str) -> Swap {
  swap = error.found(state.swaps.get(id))
  if not swap.moves.any(move => move.student == student) { fail error.not_found() }
  swap
}

fn list(student: Student, request: Request, wanted: Wanted) -> Listing<SwapView> {
  now = Clock.now()
  database.read(request, state => {
    rows = state.swaps.all_with_key(it => it.student, student.caller.id).reversed()
    listing(rows.page(wanted.from, wanted.limit, (id, swap) => view(state, id, swap, now)))
  })
}

fn show(student: Student, request: Request, id: Str) -> SwapView {
  now = Clock.now()
  database.read(request, state => view(state, id, swap_for(state, student.caller.id, id), now))
}

// This looks up nobody else's suite or approval, or a proposal would be a way to ask about them.
fn propose(student: Student, request: Request, proposal: Proposal) -> Response {
  database.write(request, student.caller, (state, tx) => {
    check_swaps_are_open(state, tx.now)
    for move in proposal.moves {
      if not state.students.has(move.student) {
        fail error.new(404, "no student has that id", code: "no_student")
      }

      if not state.suites.has(move.to) {
        fail error.new(404, "no suite has that id", code: "no_suite")
      }
    }

    check_may_agree(state, tx.user_id, proposal.moves)
    if state.swaps.count_by(it => it.proposer, tx.user_id) >= max_proposals {
      fail error.conflict("you may propose {max_proposals} swaps in all", code: "too_many")
    }

    id = tx.new_id()
    swap = Swap {
      proposed_by: tx.user_id,
      moves: proposal.moves,
      agreed: [tx.user_id],
      status: :open,
    }

    state.swaps.insert(id, swap)
    Created(view(state, id, swap, tx.now)).respond()
  })
}

fn decline(student: Student, request: Request, id: Str) -> Response {
  database.write(request, student.caller, (state, tx) => {
    tx.allow_when_full()  // Consent can always be taken back.
    var swap = swap_for(state, tx.user_id, id)
    check_is_open(swap)
    swap.status = :declined
    state.swaps.put(id, swap)
    http.json_of(200, view(state, id, swap, tx.now))
  })
}

fn check_is_open(swap: Swap) {
  if swap.status is not :open {
    fail error.conflict("that swap is {swap.status}", code: "swap_ended")
  }
}

fn check_swaps_are_open(state: State, now: Moment) {
  if not (state.schedule is some(it) and it.swaps_open <= now < it.closes) {
    fail error.conflict("swaps run from swaps_open until closes", code: "not_time_to_swap")
  }
}

fn check_may_agree(state: State, student: Str, moves: [Move]) {
  own = moves.first_where(move => move.student == student)
    else fail error.forbidden("you have to be in a swap that you propose", code: "not_in_swap")
  if state.suite_of(student) != own.from {
    fail error.conflict("you don't live in the suite that you'd leave", code: "not_your_suite")
  }

  if state.swaps.count_by(it => it.open_agreement, student) >= max_open_agreements {
    fail error.conflict(
      "you may agree to {max_open_agreements} open swaps at once",
      code: "too_many",
    )
  }
}
