// Staff draw the lottery, which gives each group a number. Every order is equally likely.
import error
import json { Json }
import server/http { Created, Reply, Request, Response, SignedIn }
import server/verbs { Verbs }
import ./access { Staff }
import ./scheduling
import ./state { database, State }

pub fn add_routes(edit router: http.Router<Text>) {
  router.read("GET /lottery", show)
  router.write("POST /lottery", draw)
}

data LotteryView is Json { turns: Int }

fn show(_: SignedIn<Text>, request: Request) -> LotteryView {
  database.read(request, state => LotteryView { turns: error.found(state.turns) })
}

fn draw(staff: Staff, request: Request) -> Response {
  database.write(request, staff.caller, (state, tx) => {
    access.check_role(tx, :staff)
    if state.turns is not none {
      fail error.conflict("the lottery has been drawn", code: "already_drawn")
    }

    // If it were drawn after picking opens, the first turns would all begin together.
    schedule =
      state.schedule else fail error.conflict("set the schedule first", code: "no_schedule")
    if not schedule.groups_due <= tx.now < schedule.picking_opens {
      fail error.conflict("draw between groups_due and picking_opens", code: "not_time_to_draw")
    }

    turns = state.groups.size()
    scheduling.check_turns_fit(schedule, turns)
    number_groups(edit state)
    state.turns = turns
    Created(LotteryView { turns }).respond()
  })
}

fn number_groups(edit state: State) {
  claim is_permutation(state.numbers(), range_list(1, (old state).groups.size() + 1))
  claim state.groups.size() == (old state).groups.size()
  claim changes_only_numbers(old state, state)

  ids = state.groups.all().keys()
  in_order = List.filled_by(ids.size, i => i + 1)
  numbers = shuffled(in_order)
  for done, id in ids {
    invariant changes_only_numbers(old state, state)
    invariant state.groups.entries().size == ids.size
    invariant every i in 0..ids.size { state.groups.entries()[i].0 == ids[i] }
    invariant every i in 0..done { state.groups.row(ids[i])?.number == numbers[i] }

    is_found = state.groups.update(id, group => { group.number = numbers[done] })
    if not is_found { panic("the ids have just been read") }
  }

  prove state.numbers() == numbers
  prove in_order == range_list(1, ids.size + 1)
}

spec fn changes_only_numbers(before: State, after: State) -> Bool {
  every id: Text {
    after.groups.row(id).map(it => it.suite) == before.groups.row(id).map(it => it.suite)
  }
}

// A Fisher-Yates shuffle. It doesn't use `random.Rng`, whose seeds can't reach every order.
fn shuffled(numbers: [Int]) -> List<Int> {
  claim is_permutation(result, numbers)

  var order = copy numbers
  for last in 1..order.size { order.swap(last, Random.below(last + 1)) }
  order
}
