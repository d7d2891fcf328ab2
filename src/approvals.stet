// The coordinator approves students who need an accessible room. No reason is stored, and
// package.stet keeps other modules from reading who is approved.
import error
import json { Json }
import server/http { Request, Response }
import server/verbs { Verbs }
import ./access { Coordinator }
import ./paging { Listing, listing, Wanted }
import ./state { Approval }
import ./storage

pub fn add_routes(edit router: http.Router<Text>) {
  router.read("GET /approvals", list)
  router.write("PUT /approvals/:student", approve)
  router.write("DELETE /approvals/:student", withdraw)
}

data ApprovalView is Json { student: Text, approved_by: Text, approved_at: Moment }

fn list(_: Coordinator, request: Request, wanted: Wanted) -> Listing<ApprovalView> {
  storage.read_at_once(request, state => {
    listing(state.all_approvals().all().page(wanted.from, wanted.limit, (student, approval) => {
      ApprovalView { student, approved_by: approval.by, approved_at: approval.at }
    }))
  })
}

fn approve(coordinator: Coordinator, request: Request, student: Str) -> Response {
  storage.write(request, coordinator.caller, (state, tx) => {
    access.check_role(tx, :coordinator)
    if not state.students.has(student) { fail error.not_found() }
    state.set_approval(student, Approval { by: tx.user_id, at: tx.now })
    http.empty(204)
  })
}

fn withdraw(coordinator: Coordinator, request: Request, student: Str) -> Response {
  storage.write(request, coordinator.caller, (state, tx) => {
    access.check_role(tx, :coordinator)
    if not state.all_approvals().has(student) { fail error.not_found() }
    state.set_approval(student, none)
    http.empty(204)
  })
}
