// What the scripts share. Each starts in an empty folder, with the built server's path in PROGRAM
// and its address in URL.
import codec
import exec
import json { Json }
import settings
import tasks
import time
import web

pub const staff_token = "staff-token-0123456789"

pub data Enrolled is Json { token: Text }
pub data Made is Json { id: Text }
pub data Lottery is Json { turns: Int }
pub data Group is Json { suite: Text }
pub data Swap is Json { status: Text }
pub data Move is Json { student: Text, from: Text, to: Text }

pub fn start(folder: Str, more_env: List<exec.Variable> = []) -> exec.Child {
  program = settings.program("PROGRAM") else panic("PROGRAM isn't set")
  options = exec.Start {
    output: :pipe,
    error: :discard,
    env: [
      exec.Variable { name: "DATA", value: folder },
      exec.Variable { name: "STAFF_TOKENS", value: "sam:{staff_token}" },
      exec.Variable { name: "COORDINATOR_TOKENS", value: "cleo:coordinator-token-0123456789" },
    ] + more_env,
    overrides: exec.any_environment(),
  }

  :started(server) = exec.start(program, options) else panic("the server didn't start")
  if Exec.stream(server, :output)?.next() is none { panic("the server didn't start") }
  server
}

pub fn client(token: Str) -> web.Client {
  url = settings.url("URL") else panic("URL isn't set")
  web.Client { site: web.site(url), auth: web.bearer_from_secret(copy token, url) }
}

// Each has a fresh key, as a careful client's would.
pub fn put(path: Url, body: Str) {
  key = codec.hex(Random.bytes(16))
  _ = client(staff_token).request(path, web.Request {
    method: "PUT",
    headers: [("idempotency-key", key)],
    body: :bytes("application/json", body),
  })
}

// Ids are as long as they may be.
pub fn student_id(number: Int) -> Text { number.zero_pad(64) }
pub fn suite_id(number: Int) -> Text { "{number}".pad_start(64, 's') }

pub fn set_schedule(picking_opens: Moment, turns: Int, closes_after: Duration = 24h) {
  put(
    "/schedule",
    json.object()
      .put("groups_due", time.format(picking_opens - 1h))
      .put("picking_opens", time.format(picking_opens))
      .put("turn_seconds", 1)
      .put("swaps_open", time.format(picking_opens + Duration.from_seconds(turns)))
      .put("closes", time.format(picking_opens + closes_after))
      .put("accessible_cutoff", time.format(picking_opens))
      .finish(),
  )
}

pub fn enroll(number: Int) -> Text {
  body = json.object().put("id", student_id(number)).put("name", "n".repeat(200)).finish()
  client(staff_token).post_json<Enrolled>("/students", body).token
}

pub fn post<T: Json + Owned>(token: Str, path: Url) -> T { client(token).post_json<T>(path, "\{}") }

pub fn stop(take server: exec.Child) {
  if exec.stop(server, :term, 10s) is not :exited(0) { panic("the server didn't stop cleanly") }
}

// Draws an empty lottery, and waits until swaps open. Returns `picking_opens`.
pub fn open_swaps() -> Moment {
  picking_opens = Clock.now() + 5s
  set_schedule(picking_opens, 1)
  _ = post<Lottery>(staff_token, "/lottery")
  _ = tasks.sleep(picking_opens + 2s - Clock.now())
  picking_opens
}

// It sends no key, since staff have only 10,000 a day.
pub fn put_single(id: Str) {
  body = `{"name":"Single","beds":1,"accessible":false}`
  request = web.Request { method: "PUT", body: :bytes("application/json", body) }
  _ = client(staff_token).request("/suites/{id}", request)
}

// Enrolls a student, who takes the single that has their number. Returns their token.
pub fn house_alone(number: Int) -> Text {
  token = enroll(number)
  put("/suites/{suite_id(number)}", `{"name":"Single","beds":1,"accessible":false}`)
  _ = post<Made>(token, "/group")
  _ = client(token).post_json<Group>(
    "/group/pick",
    json.object().put("suite", suite_id(number)).finish(),
  )
  token
}

pub data Wishes is Json { status: Text }

pub fn leave_list(token: Str, suites: List<Text>) {
  body = json.object().put("suites", suites).put("or_any", true).finish()
  request = web.Request { method: "PUT", body: :bytes("application/json", body) }
  _ = client(token).request("/group/wishes", request)
}

// Proposes that each of these students takes the next one's single. Returns the swap's id.
pub fn propose_ring(token: Str, first: Int, size: Size) -> Text {
  moves = List.filled_by(size, i => Move {
    student: student_id(first + i),
    from: suite_id(first + i),
    to: suite_id(first + (i + 1) % size),
  })

  client(token).post_json<Made>("/swaps", json.object().put("moves", moves).finish()).id
}

pub data WrongStatus { status: Text, expected: Text }

pub fn expect_status(token: Str, swap: Str, expected: Str) {
  status = client(token).get_json<Swap>("/swaps/{swap}").status
  if status != expected { fail WrongStatus { status, expected } }
}
