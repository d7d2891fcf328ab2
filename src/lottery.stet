// Staff draw the lottery, which gives each group a number. Every order is equally likely.
import error
import json { Json }
import server/http { Created, Reply, Request, Response, SignedIn }
import server/verbs { Verbs }
import ./access { Staff }
import ./scheduling
import ./state { database }

pub fn add_routes(edit router: http.Router<Text>) {
  router.read("GET /lottery", show)
  router.write("POST /lottery", draw)
}

data LotteryView is Json { turns: Int }

fn show(_: SignedIn<Text>, request: Request) -> LotteryView {
  database.read(request, state => LotteryView { turns: error.found(state.turns) })
}

fn draw(staff: Staff, request: Request) -> Response {
  database.write(request, staff.caller, (state, tx) => {
    access.check_role(tx, :staff)
    if state.turns is not none {
      fail error.conflict("the lottery has been drawn", code: "already_drawn")
    }

    // If it were drawn after picking opens, the first turns would all begin together.
    schedule =
      state.schedule else fail error.conflict("set the schedule first", code: "no_schedule")
    if not schedule.groups_due <= tx.now < schedule.picking_opens {
      fail error.conflict("draw between groups_due and picking_opens", code: "not_time_to_draw")
    }

    order = shuffled(state.groups.all().keys())
    scheduling.check_turns_fit(schedule, order.size)
    for place, id in order {
      is_found = state.groups.update(id, group => { group.number = place + 1 })
      if not is_found { panic("the ids have just been read") }
    }

    state.turns = order.size
    Created(LotteryView { turns: order.size }).respond()
  })
}

// A Fisher-Yates shuffle. It doesn't use `random.Rng`, whose seeds can't reach every order.
fn shuffled(ids: [Text]) -> List<Text> {
  claim is_permutation(result, ids)

  var order = copy ids
  for last in 1..order.size { order.swap(last, Random.below(last + 1)) }
  order
}
