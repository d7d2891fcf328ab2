// Staff enroll students, and each student gets a token to sign in with.
import codec
import error
import json { Json }
import server/auth
import server/http { Created, Reply, Request, Response, SignedIn }
import server/verbs { Verbs }
import ./access { Official, Staff, Student }
import ./paging { Listing, listing, Wanted }
import ./state { Enrollment, Id, Name, State }
import ./storage

pub fn add_routes(edit router: http.Router<Text>) {
  router.write("POST /students", add)
  router.read("GET /students", list)
  router.write("POST /students/:id/token", reissue_token)
  router.read("GET /me", show_me)
  router.write("POST /me/token", replace_own_token)
}

// The lottery is drawn in one change, which holds up every other write.
const max_students = 50_000

pub fn no_student() -> error.Error { error.new(404, "no student has that id", code: "no_student") }

data NewStudent is Json { id: Id, name: Name }
pub data StudentView is Json { id: Text, name: Text }

fn add(staff: Staff, request: Request, new: NewStudent) -> Response {
  token = auth.new_token()
  storage.write_at_once(request, staff.caller, (state, tx) => {
    access.check_role(tx, :staff)
    if state.students.has(new.id) {
      fail error.conflict("a student already has that id", code: "id_taken")
    }

    if state.students.size() >= max_students {
      fail error.conflict("a draw may have {max_students} students", code: "too_many")
    }

    state.students.insert(new.id, Enrollment { name: new.name, token_hash: codec.hex(token.hash) })
    Created(StudentView { id: new.id, name: new.name }).respond().with_token("token", token)
  })
}

fn list(_: Official, request: Request, wanted: Wanted) -> Listing<StudentView> {
  storage.read_at_once(request, state => page(state, wanted))
}

pub fn page(state: State, wanted: Wanted) -> Listing<StudentView> {
  rows = state.students.all()
  listing(rows.page(wanted.from, wanted.limit, (id, row) => StudentView { id, name: row.name }))
}

fn show_me(student: Student, request: Request) -> StudentView {
  storage.read_at_once(request, state => view(state, student.caller.id))
}

pub fn view(state: State, id: Str) -> StudentView { StudentView { id, name: state.name_of(id) } }

fn reissue_token(staff: Staff, request: Request, id: Str) -> Response {
  replace_token(staff.caller, request, id)
}

fn replace_own_token(student: Student, request: Request) -> Response {
  replace_token(student.caller, request, student.caller.id)
}

fn replace_token(caller: SignedIn<Text>, request: Request, id: Str) -> Response {
  token = auth.new_token()

  // A stolen token has to be stopped even when memory is full.
  storage.write_essential_at_once(request, caller, (state, tx) => {
    if id != tx.user_id { access.check_role(tx, :staff) }
    is_enrolled = state.students.update(id, row => { row.token_hash = codec.hex(token.hash) })
    if not is_enrolled { fail error.not_found() }
    http.json_of(200, view(state, id)).with_token("token", token)
  })
}
