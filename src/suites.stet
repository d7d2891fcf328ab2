// Staff enter the suites, and everyone can look through them.
import error
import json { Json }
import server/http { Request, Response, SignedIn }
import server/verbs { Verbs }
import ./access { Staff }
import ./paging { Listing, listing, Wanted }
import ./state { Beds, database, Id, Name, Suite }

pub fn add_routes(edit router: http.Router<Text>) {
  router.read("GET /suites", list)
  router.write("PUT /suites/:id", enter)
  router.write("DELETE /suites/:id", remove)
}

data SuiteBody is Json { name: Name, beds: Beds, accessible: Bool }
data SuiteView is Json { id: Text, name: Text, beds: Int, accessible: Bool }

fn view(id: Str, suite: Suite) -> SuiteView {
  SuiteView { id, name: suite.name, beds: suite.beds, accessible: suite.accessible }
}

fn list(_: SignedIn<Text>, request: Request, wanted: Wanted) -> Listing<SuiteView> {
  database.read(request, state => {
    listing(state.suites.all().page(wanted.from, wanted.limit, (id, suite) => view(id, suite)))
  })
}

fn enter(staff: Staff, request: Request, id: Id, body: SuiteBody) -> Response {
  database.write(request, staff.caller, (state, _) => {
    status: u16 = if state.suites.has(id) { 200 } else { 201 }
    suite = Suite { name: body.name, beds: body.beds, accessible: body.accessible }
    state.suites.put(id, suite)
    http.json_of(status, view(id, suite))
  })
}

fn remove(staff: Staff, request: Request, id: Str) -> Response {
  database.write(request, staff.caller, (state, _) => {
    if not state.suites.has(id) { fail error.not_found() }
    state.suites.remove(id)
    http.empty(204)
  })
}
