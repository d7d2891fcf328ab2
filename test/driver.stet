// What the scripts share. Each starts in an empty folder, with the built server's path in PROGRAM,
// its port in PORT and its address in URL. `stet test --scripts` runs those in test/, and
// `slow/run.sh` those in slow/.
import error
import exec
import json { Json }
import settings
import tasks
import time
import uuid
import web

pub const staff_token = "staff-token-0123456789"

// ## The server

// `memory` is its limit, such as "32M".
pub fn start(folder: Str, memory: Str? = none) -> exec.Child {
  program = settings.program("PROGRAM") else panic("PROGRAM isn't set")
  var env: List<exec.Variable> = [
    exec.Variable { name: "DATA", value: folder },
    exec.Variable { name: "STAFF_TOKENS", value: "sam:{staff_token}" },
    exec.Variable { name: "COORDINATOR_TOKENS", value: "cleo:coordinator-token-0123456789" },
  ]

  if memory is some(limit) {
    env.push(exec.Variable { name: "STET_MEMORY", value: limit })
  }

  options = exec.Start { output: :pipe, error: :discard, env, overrides: exec.any_environment() }
  :started(server) = exec.start(program, options) else panic("the server didn't start")
  if Exec.stream(server, :output)?.next() is none { panic("the server didn't start") }
  server
}

pub fn stop(take server: exec.Child) {
  if exec.stop(server, :term, 10s) is not :exited(0) { panic("the server didn't stop cleanly") }
}

pub fn kill(take server: exec.Child) { _ = exec.stop(server, :kill, 0s) }

// ## Requests

// Every request is built here. It returns the reply, whatever its status.
pub fn send(
  token: Str,
  method: Str,
  path: Url,
  body: Str = "",
  key: Text? = none,
  timeout: Duration? = none,
) -> web.Response {
  url = settings.url("URL") else panic("URL isn't set")
  client = web.Client { site: web.site(url), auth: web.bearer_from_secret(copy token, url) }
  headers: List<(Str, Str)> = if key is some(it) { [("idempotency-key", it[..])] } else { [] }
  content: web.Body = if body.is_empty() { :empty } else { :bytes("application/json", body) }
  sent = client.send(path, web.Request { method, headers, body: content, timeout })
  :response(reply) = sent else fail sent
  reply
}

pub data WrongReply { status: Int, expected: Int, body: Text }

// Every status is checked here.
pub fn with_status(expected: Int, take reply: web.Response) -> web.Response {
  if reply.status != expected {
    fail WrongReply { status: reply.status, expected, body: reply.lossy_text() }
  }

  reply
}

pub fn get<T: Json + Owned>(token: Str, path: Url) -> T {
  with_status(200, send(token, "GET", path)).parse_json<T>()
}

// Staff have only 10,000 of these a day, so a script that makes more writes sends none.
pub fn new_key() -> Text { "{uuid.v4(Random.bytes(16))}" }

// The parts of replies that the scripts read.
pub data WithId is Json { id: Text }
pub data WithStatus is Json { status: Text }
pub data Group is Json { suite: Text }
pub data Lottery is Json { turns: Int }
data WithToken is Json { token: Text }

// ## Students and suites

// Ids are as long as they may be, and sort by their numbers.
pub fn student_id(number: Int) -> Text { number.zero_pad(64) }
pub fn suite_id(number: Int) -> Text { "s" + number.zero_pad(63) }

pub fn try_to_enroll(id: Str, name: Str) -> web.Response {
  send(staff_token, "POST", "/students", json.object().put("id", id).put("name", name).finish())
}

// Returns their token.
pub fn enroll_as(id: Str, name: Str) -> Text {
  with_status(201, try_to_enroll(id, name)).parse_json<WithToken>().token
}

const longest_name = "n".repeat(200)

pub fn enroll(number: Int) -> Text { enroll_as(student_id(number), longest_name) }

// Enrolls students from this number on, until one gets 507. Returns that one's number.
pub fn enroll_until_full(first: Int) -> Int {
  var number = first
  loop {
    reply = try_to_enroll(student_id(number), longest_name)
    if reply.status == 507 { return number }
    _ = with_status(201, reply)
    number += 1
  }
}

// Each of these two returns the new token.
pub fn replace_token(token: Str, key: Text?) -> Text {
  with_status(200, send(token, "POST", "/me/token", key: key)).parse_json<WithToken>().token
}

pub fn reissue_token(student: Int, key: Text?) -> Text {
  reply = send(staff_token, "POST", "/students/{student_id(student)}/token", key: key)
  with_status(200, reply).parse_json<WithToken>().token
}

pub fn expect_ended(token: Str) { _ = with_status(401, send(token, "GET", "/me")) }

pub fn enter_suite(
  number: Int,
  beds: Int = 1,
  accessible: Bool = false,
  name: Str = "Single",
  key: Text? = none,
) {
  body = json.object().put("name", name).put("beds", beds).put("accessible", accessible).finish()
  _ = with_status(201, send(staff_token, "PUT", "/suites/{suite_id(number)}", body, key))
}

// ## The draw

// It has a new key, as a careful client's write would.
pub fn set_schedule(picking_opens: Moment, turns: Int, closes_after: Duration = 24h) {
  set_schedule_with(new_key(), picking_opens, turns, closes_after)
}

// Each turn lasts a second.
pub fn set_schedule_with(key: Text?, picking_opens: Moment, turns: Int, closes_after: Duration) {
  body = json.object()
    .put("groups_due", time.format(picking_opens - 1h))
    .put("picking_opens", time.format(picking_opens))
    .put("turn_seconds", 1)
    .put("swaps_open", time.format(picking_opens + Duration.from_seconds(turns)))
    .put("closes", time.format(picking_opens + closes_after))
    .put("accessible_cutoff", time.format(picking_opens))
    .finish()
  _ = with_status(200, send(staff_token, "PUT", "/schedule", body, key))
}

// Returns the group's id.
pub fn start_group(token: Str) -> Text {
  with_status(201, send(token, "POST", "/group")).parse_json<WithId>().id
}

pub fn invite(token: Str, student: Str) {
  body = json.object().put("student", student).finish()
  _ = with_status(201, send(token, "POST", "/group/invitations", body))
}

pub fn accept(token: Str, group: Str) {
  _ = with_status(200, send(token, "POST", "/invitations/{group}/accept"))
}

pub fn leave_list(token: Str, suites: List<Text>) {
  body = json.object().put("suites", suites).put("or_any", true).finish()
  _ = with_status(200, send(token, "PUT", "/group/wishes", body))
}

// Returns the number of turns.
pub fn draw_lottery() -> Int {
  with_status(201, send(staff_token, "POST", "/lottery")).parse_json<Lottery>().turns
}

pub fn pick(token: Str, suite: Int) {
  body = json.object().put("suite", suite_id(suite)).finish()
  _ = with_status(200, send(token, "POST", "/group/pick", body)).parse_json<Group>()
}

// ## Swaps

// Draws an empty lottery, and waits until swaps open. Returns `picking_opens`.
pub fn open_swaps() -> Moment {
  picking_opens = Clock.now() + 5s
  set_schedule(picking_opens, 1)
  _ = draw_lottery()
  _ = tasks.sleep(picking_opens + 2s - Clock.now())
  picking_opens
}

// Enrolls a student, who takes the single that has their number. Returns their token.
pub fn house_alone(number: Int) -> Text {
  token = enroll(number)
  enter_suite(number, key: new_key())
  _ = start_group(token)
  pick(token, number)
  token
}

pub data Move is Json { student: Text, from: Text, to: Text }

pub fn proposal_of(moves: List<Move>) -> Text { json.object().put("moves", moves).finish() }

// A proposal that each of these students takes the next one's single.
pub fn ring(first: Int, size: Size) -> Text {
  proposal_of(List.filled_by(size, i => Move {
    student: student_id(first + i),
    from: suite_id(first + i),
    to: suite_id(first + (i + 1) % size),
  }))
}

// Returns the swap's id.
pub fn propose(token: Str, proposal: Str) -> Text {
  with_status(201, send(token, "POST", "/swaps", proposal)).parse_json<WithId>().id
}

// Returns the reply's body.
pub fn decline(token: Str, swap: Str, key: Text?) -> Text {
  with_status(200, send(token, "POST", "/swaps/{swap}/decline", key: key)).lossy_text()
}

// These students, who are numbered from 0, propose and decline a ring of them all until one
// gets 507.
pub fn fill_with_swaps(tokens: [Text]) {
  proposal = ring(0, tokens.size)
  loop {
    for token in tokens {
      reply = send(token, "POST", "/swaps", proposal)
      if reply.status == 507 { return }
      _ = decline(token, with_status(201, reply).parse_json<WithId>().id, none)
    }
  }
}

pub fn expect_swap(token: Str, swap: Str, expected: Str) {
  status = get<WithStatus>(token, "/swaps/{swap}").status
  if status != expected {
    fail error.other("a swap is {status}, and should be {expected}")
  }
}
