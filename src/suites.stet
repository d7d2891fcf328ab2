// Staff enter the suites, and everyone can look through them. A group can ask for just its choices.
import error
import json { Json }
import server/http { Request, Response, SignedIn }
import server/verbs { Verbs }
import ./access { Staff, Student }
import ./groups { group_of }
import ./paging { Listing, listing, Wanted }
import ./state { Beds, Id, Name, State, Suite }
import ./storage

pub fn add_routes(edit router: http.Router<Text>) {
  router.read("GET /suites", list)
  router.read("GET /group/suites", list_choices)
  router.write("PUT /suites/:id", enter)
  router.write("DELETE /suites/:id", remove)
}

pub fn no_suite() -> error.Error { error.new(404, "no suite has that id", code: "no_suite") }

data SuiteBody is Json { name: Name, beds: Beds, accessible: Bool }
pub data SuiteView is Json { id: Text, name: Text, beds: Int, accessible: Bool, vacant: Bool }

// It doesn't say who lives there, which for an accessible suite would point to who is approved.
fn view(state: State, id: Str, suite: Suite) -> SuiteView {
  SuiteView {
    id,
    name: suite.name,
    beds: suite.beds,
    accessible: suite.accessible,
    vacant: state.is_vacant(id),
  }
}

fn list(_: SignedIn<Text>, request: Request, wanted: Wanted) -> Listing<SuiteView> {
  storage.read(request, state => page(state, wanted))
}

pub fn page(state: State, wanted: Wanted) -> Listing<SuiteView> {
  listing(state.suites.all().page(wanted.from, wanted.limit, (id, suite) => view(state, id, suite)))
}

fn list_choices(student: Student, request: Request, wanted: Wanted) -> Listing<SuiteView> {
  storage.read_with_time(
    request,
    (state, now) => choices_page(state, student.caller.id, wanted, now),
  )
}

// This doesn't ask whether the group may have an accessible suite, or looking would be a way to ask
// who is approved.
pub fn choices_page(state: State, student: Str, wanted: Wanted, now: Moment) -> Listing<SuiteView> {
  claim fails == (state.memberships.row(student) is none)
  claim if succeeds {
    every item in result.items { may_be_offered(state, student, item.id, now) }
  }

  beds = beds_to_fill(state, student, now) else return Listing { items: [], next: none }
  listing(state.suites.all().page(wanted.from, wanted.limit, (id, suite) => {
    if is_choice(state, id, suite, beds) { view(state, id, suite) } else { none }
  }))
}

// Returns none if the student's group has nothing left to pick.
pub fn beds_to_fill(state: State, student: Str, now: Moment) -> Int? {
  (id, group) = group_of(state, student)
  if group.suite is not none or state.is_closed(now) { none } else { state.size_of(id) }
}

pub fn is_choice(state: State, id: Str, suite: Suite, beds: Int) -> Bool {
  suite.beds == beds and state.is_vacant(id)
}

spec fn may_be_offered(state: State, student: Text, id: Text, now: Moment) -> Bool {
  group = state.memberships.row(student)?.group else return false
  suite = state.suites.row(id) else return false
  state.has_no_holder(id)
    and state.memberships.rows_with(it => it.group, group).size() == suite.beds
    and state.groups.row(group)?.suite is none
    and if state.schedule is some(it) { now < it.closes } else { true }
}

// As a parameter, an `Id` that doesn't fit would get 404. The body is read after it's checked.
fn enter(staff: Staff, request: Request, id: Str, sent: http.Later<SuiteBody>) -> Response {
  check_id(id)
  body = sent.read()
  storage.write(request, staff.caller, (state, tx) => {
    access.check_role(tx, :staff)
    check_vacant(state, id)
    status: u16 = if state.suites.has(id) { 200 } else { 201 }
    suite = Suite { name: body.name, beds: body.beds, accessible: body.accessible }
    state.suites.put(id, suite)
    http.json_of(status, view(state, id, suite))
  })
}

// Reading it as JSON gets `Id`'s own message, which `Id.of` doesn't give.
fn check_id(id: Str) {
  _ = json.decode<Id>(json.quote(id)) catch misfit {
    fail error.with_logged_field(error.bad_request(misfit.reason_as_sentence()), "id")
  }
}

fn remove(staff: Staff, request: Request, id: Str) -> Response {
  storage.write(request, staff.caller, (state, tx) => {
    access.check_role(tx, :staff)
    if not state.suites.has(id) { fail error.not_found() }
    check_vacant(state, id)
    state.suites.remove(id)
    http.empty(204)
  })
}

fn check_vacant(state: State, id: Str) {
  if not state.is_vacant(id) {
    fail error.conflict("a suite can't change once it's taken", code: "suite_taken")
  }
}
