// Runs the largest lottery and the largest swap that the limits allow through the built server.
import exec
import json { Json }
import tasks
import web
import ./driver {
  client, enroll, Group, Lottery, Made, Move, post, put, set_schedule, staff_token, start, stop,
  student_id, suite_id, Swap,
}

const students = 50_000
const beds = 50
const movers = 2 * beds

data Swaps is Json { items: List<Swap>, next: Text? }

// Every student is in a group of their own.
fn largest_lottery() {
  var server = start("lottery")
  _ = tasks.map_index(students, max_tasks: 64, i => post<Made>(enroll(i), "/group"))
  one_more = web.Request {
    method: "POST",
    body: :bytes("application/json", `{"id":"a","name":"A"}`),
  }

  if client(staff_token).send("/students", one_more).status() != 409 {
    panic("there's no limit on students")
  }

  set_schedule(Clock.now() + 30m, students)
  if post<Lottery>(staff_token, "/lottery").turns != students { panic("a group has no turn") }

  _ = exec.stop(server, :kill, 0s)
  server = start("lottery")
  if client(staff_token).get_json<Lottery>("/lottery").turns != students {
    panic("the lottery is lost")
  }

  stop(server)
}

// Two full suites are traded whole, which supersedes as many other such swaps as there can be.
fn largest_swap() {
  server = start("swap")
  tokens = tasks.map_index(movers, i => enroll(i))
  for side in 0..2 {
    put(
      "/suites/{suite_id(side)}",
      json.object().put("name", "Hall").put("beds", beds).put("accessible", true).finish(),
    )
    founder = side * beds
    group = post<Made>(tokens[founder], "/group").id
    for i in founder + 1..founder + beds {
      _ = client(tokens[founder]).post_json<json.RawJson>(
        "/group/invitations",
        json.object().put("student", student_id(i)).finish(),
      )
      _ = post<Made>(tokens[i], "/invitations/{group}/accept")
    }
  }

  picking_opens = Clock.now() + 10s
  set_schedule(picking_opens, 2)
  _ = post<Lottery>(staff_token, "/lottery")
  _ = tasks.sleep(picking_opens + 3s - Clock.now())
  for side in 0..2 {
    _ = client(tokens[side * beds]).post_json<Group>(
      "/group/pick",
      json.object().put("suite", suite_id(side)).finish(),
    )
  }

  moves = List.filled_by(movers, i => Move {
    student: student_id(i),
    from: suite_id(i / beds),
    to: suite_id(1 - i / beds),
  })

  proposal = json.object().put("moves", moves).finish()
  for token in tokens {
    for _ in 0..9 { _ = client(token).post_json<Made>("/swaps", proposal) }
  }

  swap = client(tokens[0]).post_json<Made>("/swaps", proposal).id
  answers = tasks.map_index(movers - 1, i => post<Swap>(tokens[i + 1], "/swaps/{swap}/agree"))
  if answers.count(it => it.status == "done") != 1 { panic("the swap wasn't carried out once") }
  for i, token in tokens {
    if client(token).get_json<Group>("/group").suite != moves[i].to { panic("someone didn't move") }
  }

  if count_superseded(tokens[0]) != 9 * movers { panic("an old swap is still open") }
  stop(server)
}

// A page of swaps this large ends before its limit.
fn count_superseded(token: Str) -> Int {
  var count = 0, from = ""
  loop {
    page = client(token).get_json<Swaps>("/swaps?limit=200&from={from}")
    count += page.items.count(it => it.status == "superseded")
    from = page.next else return count
  }
}

fn main() {
  largest_lottery()
  largest_swap()
}
