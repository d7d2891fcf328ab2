// Runs the largest lottery and the largest swap that the limits allow through the built server.
import json { Json }
import tasks
import ./driver {
  accept, draw_lottery, enroll, enter_suite, get, Group, invite, kill, Lottery, Move, new_key, pick,
  proposal_of, propose, send, set_schedule, staff_token, start, start_group, stop, student_id,
  suite_id, try_to_enroll, with_status, WithStatus,
}

const students = 50_000
const beds = 50
const movers = 2 * beds

data Swaps is Json { items: List<WithStatus>, next: Text? }

// Every student is in a group of their own.
fn largest_lottery() {
  var server = start("lottery")
  _ = tasks.map_index(students, max_tasks: 64, i => start_group(enroll(i)))
  _ = with_status(409, try_to_enroll("one-more", "A"))

  set_schedule(Clock.now() + 30m, students)
  if draw_lottery() != students { panic("a group has no turn") }

  kill(server)
  server = start("lottery")
  if get<Lottery>(staff_token, "/lottery").turns != students { panic("the lottery is lost") }
  stop(server)
}

// Two full suites are traded whole, which supersedes as many other such swaps as there can be.
fn largest_swap() {
  server = start("swap")
  tokens = tasks.map_index(movers, i => enroll(i))
  for side in 0..2 {
    enter_suite(side, beds, accessible: true, name: "Hall", key: new_key())
    founder = side * beds
    group = start_group(tokens[founder])
    for i in founder + 1..founder + beds {
      invite(tokens[founder], student_id(i))
      accept(tokens[i], group)
    }
  }

  picking_opens = Clock.now() + 10s
  set_schedule(picking_opens, 2)
  _ = draw_lottery()
  _ = tasks.sleep(picking_opens + 3s - Clock.now())
  for side in 0..2 { pick(tokens[side * beds], side) }

  moves = List.filled_by(movers, i => Move {
    student: student_id(i),
    from: suite_id(i / beds),
    to: suite_id(1 - i / beds),
  })

  proposal = proposal_of(moves)
  for token in tokens {
    for _ in 0..9 { _ = propose(token, proposal) }
  }

  swap = propose(tokens[0], proposal)
  answers = tasks.map_index(movers - 1, i => {
    with_status(200, send(tokens[i + 1], "POST", "/swaps/{swap}/agree")).parse_json<WithStatus>()
  })

  if answers.count(it => it.status == "done") != 1 { panic("the swap wasn't carried out once") }
  for i, token in tokens {
    if get<Group>(token, "/group").suite != moves[i].to { panic("someone didn't move") }
  }

  if count_superseded(tokens[0]) != 9 * movers { panic("an old swap is still open") }
  stop(server)
}

// A page of swaps this large ends before its limit.
fn count_superseded(token: Str) -> Int {
  var count = 0, from = ""
  loop {
    page = get<Swaps>(token, "/swaps?limit=200&from={from}")
    count += page.items.count(it => it.status == "superseded")
    from = page.next else return count
  }
}

fn main() {
  largest_lottery()
  largest_swap()
}
