// Staff set the schedule, and everyone can read it.
import error
import server/http { Request, Response, SignedIn }
import server/verbs { Verbs }
import ./access { Staff }
import ./schedule { Schedule }
import ./state { State }
import ./storage

pub fn add_routes(edit router: http.Router<Text>) {
  router.read("GET /schedule", show)

  // allow(mass-assignment): staff are meant to set every field.
  router.write("PUT /schedule", set)
}

fn show(_: SignedIn<Text>, request: Request) -> Schedule {
  storage.read_at_once(request, state => view(state))
}

pub fn view(state: State) -> Schedule { error.found(state.schedule) }

// Staff can extend `closes` even if expired swaps have filled memory.
fn set(staff: Staff, request: Request, new: Schedule) -> Response {
  storage.write_essential(request, staff.caller, (state, tx) => {
    access.check_role(tx, :staff)
    if state.turns is some(turns) {
      current = state.schedule else panic("the lottery isn't drawn without a schedule")
      if not is_fair_change(state, current, new, tx.now) {
        fail error.conflict(
          "turns can be moved only while they're all to come",
          code: "turns_fixed",
        )
      }

      check_turns_fit(new, turns)
    }

    // Open swaps expire if either the old `closes` or the new one has come.
    state.expire_swaps_if_closed(tx.now)
    state.schedule = new
    state.expire_swaps_if_closed(tx.now)
    http.json_of(200, new)
  })
}

// Once groups have their turns, none may find that theirs has begun or passed without notice.
fn is_fair_change(state: State, current: Schedule, new: Schedule, now: Moment) -> Bool {
  keeps_turns =
    new.picking_opens == current.picking_opens and new.turn_seconds == current.turn_seconds
  keeps_turns
    or (now < current.picking_opens and now < new.picking_opens and not has_picking_begun(state))
}

fn has_picking_begun(state: State) -> Bool {
  for row in state.groups.all() {
    if row.value().has_used_turn() { return true }
  }

  false
}

pub fn check_turns_fit(schedule: Schedule, turns: Int) {
  if schedule.after_turns(turns) > schedule.swaps_open {
    fail error.conflict("every turn has to end by swaps_open", code: "turns_dont_fit")
  }
}
