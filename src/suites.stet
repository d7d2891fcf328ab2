// Staff enter the suites.
import json { Json }
import server/http { Request, Response }
import server/verbs { Verbs }
import ./access { Staff }
import ./state { Beds, database, Id, Name, Suite }

pub fn add_routes(edit router: http.Router<Text>) { router.write("PUT /suites/:id", enter) }

data SuiteBody is Json { name: Name, beds: Beds, accessible: Bool }
data SuiteView is Json { id: Text, name: Text, beds: Int, accessible: Bool }

fn view(id: Str, suite: Suite) -> SuiteView {
  SuiteView { id, name: suite.name, beds: suite.beds, accessible: suite.accessible }
}

fn enter(staff: Staff, request: Request, id: Id, body: SuiteBody) -> Response {
  database.write(request, staff.caller, (state, _) => {
    status: u16 = if state.suites.has(id) { 200 } else { 201 }
    suite = Suite { name: body.name, beds: body.beds, accessible: body.accessible }
    state.suites.put(id, suite)
    http.json_of(status, view(id, suite))
  })
}
