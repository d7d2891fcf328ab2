// Fills the built server's memory with students, which a scene can't do, and makes the changes that
// have to work even then.
import tasks
import ./driver {
  decline, draw_lottery, enroll, enroll_until_full, enter_suite, expect_ended, expect_swap, get,
  house_alone, leave_list, open_swaps, propose, reissue_token, replace_token, ring, set_schedule,
  start, start_group, stop, suite_id, WithStatus,
}

const fillers = 16
const memory = "32M"

fn swaps_and_tokens() {
  server = start("data", memory)
  picking_opens = open_swaps()
  (ann, bo, cy) = (house_alone(0), house_alone(1), house_alone(2))
  (swap, unanswered) = (propose(ann, ring(0, 2)), propose(bo, ring(1, 2)))
  _ = tasks.map_index(fillers, i => enroll_until_full((i + 1) * 100_000))

  // Memory is topped up before each write, in case some has come free. Each has a key, so that it
  // needs room even if its own row doesn't grow.
  var next = enroll_until_full(3)
  _ = decline(bo, swap, "decline")
  expect_swap(ann, swap, "declined")

  next = enroll_until_full(next)
  _ = replace_token(bo, "own-token")
  next = enroll_until_full(next)
  _ = reissue_token(0, "reissued-token")
  for token in [ann, bo] { expect_ended(token) }

  // The last swap expires, and staff then extend `closes`.
  next = enroll_until_full(next)
  set_schedule(picking_opens, 1, closes_after: Clock.now() + 2s - picking_opens)
  _ = tasks.sleep(2s)
  expect_swap(cy, unanswered, "expired")
  _ = enroll_until_full(next)
  set_schedule(picking_opens, 1)
  expect_swap(cy, unanswered, "expired")
  stop(server)
}

// There are more of them than one change runs.
fn lists() {
  server = start("lists", memory)
  set_schedule(Clock.now() + 30m, 1)
  _ = draw_lottery()
  tokens = tasks.map_index(2_000, max_tasks: fillers, i => {
    enter_suite(i)
    token = enroll(i)
    _ = start_group(token)
    leave_list(token, [suite_id(i)])
    token
  })

  _ = tasks.map_index(fillers, i => enroll_until_full((i + 1) * 100_000))
  next = enroll_until_full(tokens.size)
  picking_opens = Clock.now() + 5s
  set_schedule(picking_opens, 1)
  _ = enroll_until_full(next)
  _ = tasks.sleep(picking_opens - Clock.now())
  for token in tokens {
    if get<WithStatus>(token, "/group/wishes").status != "granted" { panic("a list didn't run") }
  }

  stop(server)
}

fn main() {
  swaps_and_tokens()
  lists()
}
