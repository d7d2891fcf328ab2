// What the scripts share. Each starts in an empty folder, with the built server's path in PROGRAM
// and its address in URL.
import codec
import exec
import json { Json }
import settings
import tasks
import time
import uuid
import web

pub const staff_token = "staff-token-0123456789"

pub data Enrolled is Json { token: Text }
pub data Made is Json { id: Text }
pub data Lottery is Json { turns: Int }
pub data Group is Json { suite: Text }
pub data Swap is Json { status: Text }
pub data Move is Json { student: Text, from: Text, to: Text }

pub fn start(folder: Str, more_env: List<exec.Variable> = []) -> exec.Child {
  program = settings.program("PROGRAM") else panic("PROGRAM isn't set")
  options = exec.Start {
    output: :pipe,
    error: :discard,
    env: [
      exec.Variable { name: "DATA", value: folder },
      exec.Variable { name: "STAFF_TOKENS", value: "sam:{staff_token}" },
      exec.Variable { name: "COORDINATOR_TOKENS", value: "cleo:coordinator-token-0123456789" },
    ] + more_env,
    overrides: exec.any_environment(),
  }

  :started(server) = exec.start(program, options) else panic("the server didn't start")
  if Exec.stream(server, :output)?.next() is none { panic("the server didn't start") }
  server
}

pub fn client(token: Str) -> web.Client {
  url = settings.url("URL") else panic("URL isn't set")
  web.Client { site: web.site(url), auth: web.bearer_from_secret(copy token, url) }
}

// Each has a fresh key, as a careful client's would.
pub fn put(path: Url, body: Str) {
  key = codec.hex(Random.bytes(16))
  _ = client(staff_token).request(path, web.Request {
    method: "PUT",
    headers: [("idempotency-key", key)],
    body: :bytes("application/json", body),
  })
}

// Ids are as long as they may be.
pub fn student_id(number: Int) -> Text { number.zero_pad(64) }
pub fn suite_id(number: Int) -> Text { "{number}".pad_start(64, 's') }

pub fn schedule(picking_opens: Moment, turns: Int, closes_after: Duration) -> Text {
  json.object()
    .put("groups_due", time.format(picking_opens - 1h))
    .put("picking_opens", time.format(picking_opens))
    .put("turn_seconds", 1)
    .put("swaps_open", time.format(picking_opens + Duration.from_seconds(turns)))
    .put("closes", time.format(picking_opens + closes_after))
    .put("accessible_cutoff", time.format(picking_opens))
    .finish()
}

pub fn set_schedule(picking_opens: Moment, turns: Int, closes_after: Duration = 24h) {
  put("/schedule", schedule(picking_opens, turns, closes_after))
}

pub fn new_key() -> Text { "{uuid.v4(Random.bytes(16))}" }

// Returns the reply, whatever its status.
pub fn send(token: Str, method: Str, path: Url, key: Text?, body: Str = "\{}") -> web.Response {
  headers: List<(Str, Str)> = if key is some(it) { [("idempotency-key", it[..])] } else { [] }
  request = web.Request { method, headers, body: :bytes("application/json", body) }
  sent = client(token).send(path, request)
  :response(reply) = sent else fail sent
  reply
}

pub data WrongReply { status: Int, expected: Int, body: Text }

pub fn with_status(expected: Int, take reply: web.Response) -> web.Response {
  if reply.status != expected {
    fail WrongReply { status: reply.status, expected, body: reply.lossy_text() }
  }

  reply
}

pub fn token_in(take reply: web.Response) -> Text {
  with_status(200, reply).parse_json<Enrolled>().token
}

pub fn expect_ended(token: Str) {
  if client(token).send("/me", web.Request {}).status() != 401 { panic("an old token still works") }
}

pub fn enroll(number: Int) -> Text {
  body = json.object().put("id", student_id(number)).put("name", "n".repeat(200)).finish()
  client(staff_token).post_json<Enrolled>("/students", body).token
}

// Enrolls students from this number on, until one is refused. Returns that one's number.
pub fn enroll_until_full(first: Int) -> Int {
  var number = first
  loop {
    body = json.object().put("id", student_id(number)).put("name", "n".repeat(200)).finish()
    request = web.Request { method: "POST", body: :bytes("application/json", body) }
    status = client(staff_token).send("/students", request).status()
    if status == 507 { return number }
    if status != 201 { panic("an enrollment got neither 201 nor 507") }
    number += 1
  }
}

pub fn post<T: Json + Owned>(token: Str, path: Url) -> T { client(token).post_json<T>(path, "\{}") }

pub fn stop(take server: exec.Child) {
  if exec.stop(server, :term, 10s) is not :exited(0) { panic("the server didn't stop cleanly") }
}

// Draws an empty lottery, and waits until swaps open. Returns `picking_opens`.
pub fn open_swaps() -> Moment {
  picking_opens = Clock.now() + 5s
  set_schedule(picking_opens, 1)
  _ = post<Lottery>(staff_token, "/lottery")
  _ = tasks.sleep(picking_opens + 2s - Clock.now())
  picking_opens
}

// It sends no key, since staff have only 10,000 a day.
pub fn put_single(id: Str) {
  body = `{"name":"Single","beds":1,"accessible":false}`
  request = web.Request { method: "PUT", body: :bytes("application/json", body) }
  _ = client(staff_token).request("/suites/{id}", request)
}

// Enrolls a student, who takes the single that has their number. Returns their token.
pub fn house_alone(number: Int) -> Text {
  token = enroll(number)
  put("/suites/{suite_id(number)}", `{"name":"Single","beds":1,"accessible":false}`)
  _ = post<Made>(token, "/group")
  _ = client(token).post_json<Group>(
    "/group/pick",
    json.object().put("suite", suite_id(number)).finish(),
  )
  token
}

pub data Wishes is Json { status: Text }

pub fn leave_list(token: Str, suites: List<Text>) {
  body = json.object().put("suites", suites).put("or_any", true).finish()
  request = web.Request { method: "PUT", body: :bytes("application/json", body) }
  _ = client(token).request("/group/wishes", request)
}

// A proposal that each of these students takes the next one's single.
pub fn ring(first: Int, size: Size) -> Text {
  moves = List.filled_by(size, i => Move {
    student: student_id(first + i),
    from: suite_id(first + i),
    to: suite_id(first + (i + 1) % size),
  })

  json.object().put("moves", moves).finish()
}

// Returns the swap's id.
pub fn propose_ring(token: Str, first: Int, size: Size) -> Text {
  client(token).post_json<Made>("/swaps", ring(first, size)).id
}

// These students, who are numbered from 0, propose and decline a ring of them all until one
// gets 507.
pub fn fill_with_swaps(tokens: [Text]) {
  proposal = ring(0, tokens.size)
  loop {
    for token in tokens {
      reply = send(token, "POST", "/swaps", none, proposal)
      if reply.status == 507 { return }
      _ = post<Made>(token, "/swaps/{with_status(201, reply).parse_json<Made>().id}/decline")
    }
  }
}

pub data WrongStatus { status: Text, expected: Text }

pub fn expect_status(token: Str, swap: Str, expected: Str) {
  status = client(token).get_json<Swap>("/swaps/{swap}").status
  if status != expected { fail WrongStatus { status, expected } }
}
