// Fills the built server's memory with students, which a scene can't do, and makes the changes that
// have to work even then.
import exec
import tasks
import web
import ./driver {
  client, expect_ended, expect_status, house_alone, open_swaps, propose_ring, set_schedule,
  staff_token, start, stop, student_id, enroll, enroll_until_full, leave_list, Lottery, Made, post,
  put_single, suite_id, Wishes,
}

const fillers = 16

data Refused { key: Text }

// The key is stored, so the write needs room even if its own row doesn't grow.
fn post_with_key(token: Str, path: Url, key: Str) {
  request = web.Request { method: "POST", headers: [("idempotency-key", key)] }
  if client(token).send(path, request).status() != 200 { fail Refused { key } }
}

fn swaps_and_tokens() {
  server = start("data", [exec.Variable { name: "STET_MEMORY", value: "32M" }])
  picking_opens = open_swaps()
  (ann, bo, cy) = (house_alone(0), house_alone(1), house_alone(2))
  (swap, unanswered) = (propose_ring(ann, 0, 2), propose_ring(bo, 1, 2))
  _ = tasks.map_index(fillers, i => enroll_until_full((i + 1) * 100_000))

  // Memory is topped up before each write, in case some has come free.
  var next = enroll_until_full(3)
  post_with_key(bo, "/swaps/{swap}/decline", "decline")
  expect_status(ann, swap, "declined")

  next = enroll_until_full(next)
  post_with_key(bo, "/me/token", "own-token")
  next = enroll_until_full(next)
  post_with_key(staff_token, "/students/{student_id(0)}/token", "reissued-token")
  for token in [ann, bo] { expect_ended(token) }

  // The last swap expires, and staff then extend `closes`.
  next = enroll_until_full(next)
  set_schedule(picking_opens, 1, closes_after: Clock.now() + 2s - picking_opens)
  _ = tasks.sleep(2s)
  expect_status(cy, unanswered, "expired")
  _ = enroll_until_full(next)
  set_schedule(picking_opens, 1)
  expect_status(cy, unanswered, "expired")
  stop(server)
}

// There are more of them than one change runs.
fn lists() {
  server = start("lists", [exec.Variable { name: "STET_MEMORY", value: "32M" }])
  set_schedule(Clock.now() + 30m, 1)
  _ = post<Lottery>(staff_token, "/lottery")
  tokens = tasks.map_index(2_000, max_tasks: fillers, i => {
    put_single(suite_id(i))
    token = enroll(i)
    _ = post<Made>(token, "/group")
    leave_list(token, [suite_id(i)])
    token
  })

  _ = tasks.map_index(fillers, i => enroll_until_full((i + 1) * 100_000))
  next = enroll_until_full(tokens.size)
  picking_opens = Clock.now() + 5s
  set_schedule(picking_opens, 1)
  _ = enroll_until_full(next)
  _ = tasks.sleep(picking_opens - Clock.now())
  for token in tokens {
    if client(token).get_json<Wishes>("/group/wishes").status != "granted" {
      panic("a list didn't run")
    }
  }

  stop(server)
}

fn main() {
  swaps_and_tokens()
  lists()
}
