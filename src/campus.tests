// What the scenes share. They run the real server on a simulated network, disk and clock.
import json
import time
import server/scenarios { Reply, TestClient, as_user, checkpoint, move_clock }
import ./main
import ./schedule { Schedule }

pub const staff_token = "staff-token-0123456789"
const coordinator_token = "coordinator-token-0123456789"

pub const official_tokens: [Str] = [
  "STAFF_TOKENS=sam:{staff_token}",
  "COORDINATOR_TOKENS=cleo:{coordinator_token}",
]

pub fn with_server(scene: fn()) { scenarios.run(main.main, settings: official_tokens, scene) }

pub fn bearer(name: Str, token: Str) -> TestClient {
  as_user(name).with_header("authorization", "Bearer {token}")
}

pub fn with_key(client: TestClient, key: Str) -> TestClient {
  client.with_header("idempotency-key", key)
}

pub fn staff() -> TestClient { bearer("sam", staff_token) }
pub fn coordinator() -> TestClient { bearer("cleo", coordinator_token) }

// A refusal's status and code, as in "409 suite_taken", or just the status of a success.
pub fn outcome(reply: Reply) -> Text {
  if reply.status() < 300 {
    "{reply.status()}"
  } else {
    "{reply.status()} {reply.text_at("error")}"
  }
}

// A refusal's `outcome` and its message.
pub fn wording(reply: Reply) -> Text { "{outcome(reply)}: {reply.text_at("message")}" }

pub const unknown_suite = "404 no_suite: no suite has that id"
pub const unknown_student = "404 no_student: no student has that id"

pub fn put_suite(id: Str, beds: Int, accessible: Bool = false) -> Reply {
  body = json.object().put("name", "Suite {id}").put("beds", beds).put("accessible", accessible)
  staff().put("/suites/{id}", body.finish())
}

pub fn enroll(id: Str) -> TestClient {
  body = json.object().put("id", id).put("name", "Student {id}").finish()
  bearer(id, staff().post("/students", body).text_at("token"))
}

// Midnight at the start of that day. A scene begins on March 1.
pub fn march(day: Int) -> Moment {
  time.parse("2027-03-{day.zero_pad(2)}T00:00:00Z") else panic("March has no such day")
}

pub fn usual_schedule() -> Schedule {
  Schedule {
    groups_due: march(2),
    picking_opens: march(3),
    turn_seconds: 600,
    swaps_open: march(4),
    closes: march(9),
    accessible_cutoff: march(6),
  }
}

pub fn put_schedule(new: Schedule) -> Reply { staff().put("/schedule", json.encode(new)) }

pub fn send_invitation(member: TestClient, invitee: Str) -> Reply {
  member.post("/group/invitations", json.object().put("student", invitee).finish())
}

pub fn join(invitee: TestClient, group: Str) -> Reply {
  invitee.post("/invitations/{group}/accept", "")
}

// Returns the id of a new group of these students.
pub fn form_group(students: [TestClient]) -> Text {
  group = students[0].post("/group", "").text_at("id")
  for student in students[1..] {
    expect send_invitation(students[0], student.name).status() == 201
    expect join(student, group).status() == 200
  }

  group
}

// The ids of everyone in the student's group.
pub fn members(student: TestClient) -> List<Text> {
  group = student.get("/group")
  List.filled_by(Size(group.int_at("members.size")), i => group.text_at("members.{i}.id"))
}

pub fn go_to(moment: Moment) { move_clock(moment - Moment.from_ms(checkpoint().at)) }

// Sets the usual schedule, and draws as soon as that allows.
pub fn draw_lottery() {
  expect put_schedule(usual_schedule()).status() == 200
  go_to(march(2))
  expect staff().post("/lottery", "").status() == 201
}

pub fn enter_suites() {
  for id in ["elm", "oak", "yew"] { expect put_suite(id, 1).status() == 201 }
  for id in ["birch", "fir"] { expect put_suite(id, 2).status() == 201 }
}

// Draws the lottery for these students, each in a group of one, and returns them in their order.
pub fn line_up(ids: [Str]) -> List<TestClient> {
  students = ids.map(id => enroll(id))
  for student in students { _ = form_group([student]) }
  draw_lottery()
  students.sorted_by(it => it.get("/group").int_at("number"))
}

// `enter_suites`, and then `line_up` for three.
pub fn three_in_line() -> (TestClient, TestClient, TestClient) {
  enter_suites()
  [first, second, third] = line_up(["a", "b", "c"]) else panic("there are three")
  (first, second, third)
}

pub fn choose(member: TestClient, suite: Str) -> Reply {
  member.post("/group/pick", json.object().put("suite", suite).finish())
}

// The ids on a page of suites, with spaces between them.
pub fn suite_ids(page: Reply) -> Text {
  List.filled_by(Size(page.int_at("items.size")), i => page.text_at("items.{i}.id")).join(" ")
}

// The suites that the student's group is offered, which have to fit on one page.
pub fn choices(student: TestClient) -> Text {
  page = student.get("/group/suites")
  expect page.json_at("next") == "null"
  suite_ids(page)
}

// Sends a list whose suites have spaces between them.
pub fn wish(member: TestClient, suites: Str, or_any: Bool = false) -> Reply {
  body = json.object().put("suites", suites.words().map(id => copy id)).put("or_any", or_any)
  member.put("/group/wishes", body.finish())
}

// Before the draw, this gives `two_worlds` a list that succeeded, from which it makes up others.
pub fn show_a_list(student: TestClient) {
  _ = form_group([student])
  expect put_suite("sample", 1).status() == 201 and wish(student, "sample").status() == 200
  expect student.delete("/group").status() == 204
  expect staff().delete("/suites/sample").status() == 204
}

// Runs the draw so that each list of students gets the suite beside it, and goes on to when swaps
// open. A suite named "ramp" is accessible, and its first student is approved.
pub fn move_in(homes: [(Str, List<TestClient>)]) {
  for (suite, students) in homes {
    _ = form_group(students)
    expect put_suite(suite, students.size, accessible: suite == "ramp").status() == 201
    if suite == "ramp" {
      expect coordinator().put("/approvals/{students[0].name}", "").status() == 204
    }
  }

  draw_lottery()
  go_to(march(4))
  for (suite, students) in homes { expect choose(students[0], suite).status() == 200 }
}

// Ann, Bo and Cy live alone in elm, oak and yew, and swaps are open.
pub fn three_singles() -> (TestClient, TestClient, TestClient) {
  (ann, bo, cy) = (enroll("ann"), enroll("bo"), enroll("cy"))
  move_in([("elm", [ann]), ("oak", [bo]), ("yew", [cy])])
  (ann, bo, cy)
}

pub const ann_and_bo = "ann elm oak, bo oak elm"
pub const all_three = "ann elm oak, bo oak yew, cy yew elm"

pub fn consent(student: TestClient, swap: Str) -> Reply { student.post("/swaps/{swap}/agree", "") }

pub fn back_out(student: TestClient, swap: Str) -> Reply {
  student.post("/swaps/{swap}/decline", "")
}

pub fn suites_of(students: [TestClient]) -> Text {
  students.map(student => student.get("/group").text_at("suite")).join(" ")
}

// Proposes a swap whose moves are written as "STUDENT FROM TO, …".
pub fn offer(proposer: TestClient, moves: Str) -> Reply {
  items = moves.split(',').map(move => {
    [student, from, to] = move.words().list() else panic("a move has three words")
    json.object().put("student", student).put("from", from).put("to", to).finish()
  })

  proposer.post("/swaps", `{"moves":[` + items.join(",") + "]}")
}
