// Staff set the schedule, and everyone can read it.
import error
import server/http { Request, Response, SignedIn }
import server/verbs { Verbs }
import ./access { Staff }
import ./schedule { Schedule }
import ./state { database }

pub fn add_routes(edit router: http.Router<Text>) {
  router.read("GET /schedule", show)

  // allow(mass-assignment): staff are meant to set every field.
  router.write("PUT /schedule", set)
}

fn show(_: SignedIn<Text>, request: Request) -> Schedule {
  database.read(request, state => error.found(state.schedule))
}

fn set(staff: Staff, request: Request, new: Schedule) -> Response {
  database.write(request, staff.caller, (state, _) => {
    state.schedule = new
    http.json_of(200, new)
  })
}
