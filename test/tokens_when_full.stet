// Fills the built server's memory with declined swaps. Ten students then replace their tokens over
// and over, with a new key each time, and that mustn't stop anyone's keyed writes that have to
// work.
import exec
import tasks
import web
import ./driver {
  client, expect_ended, expect_status, house_alone, new_key, open_swaps, propose_ring,
  fill_with_swaps, schedule, send, staff_token, start, stop, student_id, token_in, with_status,
}

const movers = 100

fn start_small() -> exec.Child {
  start("data", [exec.Variable { name: "STET_MEMORY", value: "128M" }])
}

// With no room for its key, a repeat is handled as a new request. Returns the token that works.
fn reissue_twice(student: Int) -> Text {
  path: Url = "/students/{student_id(student)}/token"
  key = new_key()
  first = token_in(send(staff_token, "POST", path, key))
  second = token_in(send(staff_token, "POST", path, key))
  expect_ended(first)
  second
}

// So a repeated schedule is set again, even over a later one.
fn repeat_an_extension(picking_opens: Moment) {
  (first, further) = (schedule(picking_opens, 1, 72h), schedule(picking_opens, 1, 96h))
  key = new_key()
  first_reply = with_status(200, send(staff_token, "PUT", "/schedule", key, first)).body
  _ = with_status(200, send(staff_token, "PUT", "/schedule", none, further))
  _ = with_status(200, send(staff_token, "PUT", "/schedule", key, first))
  if client(staff_token).request("/schedule", web.Request {}).body != first_reply {
    panic("the repeat didn't set its schedule again")
  }
}

fn main() {
  var server = start_small()
  picking_opens = open_swaps()
  tokens = tasks.map_index(movers, max_tasks: 16, i => house_alone(i))
  swap = propose_ring(tokens[99], 0, movers)
  early = propose_ring(tokens[98], 98, 2)
  first_reply = with_status(200, send(tokens[98], "POST", "/swaps/{early}/decline", "early")).body
  fill_with_swaps(tokens)

  var renewed = tasks.map_index(10, i => {
    var token = copy tokens[i]
    for _ in 0..1_500 {
      token = token_in(send(token, "POST", "/me/token", new_key()))
    }

    token
  })

  renewed.push(token_in(send(tokens[10], "POST", "/me/token", new_key())))
  renewed.push(token_in(send(staff_token, "POST", "/students/{student_id(11)}/token", new_key())))
  renewed.push(reissue_twice(12))
  extended = schedule(picking_opens, 1, closes_after: 48h)
  _ = with_status(200, send(staff_token, "PUT", "/schedule", new_key(), extended))
  repeat_an_extension(picking_opens)
  _ = with_status(200, send(tokens[13], "POST", "/swaps/{swap}/decline", new_key()))

  // A key that was kept while there was room still works.
  if send(tokens[98], "POST", "/swaps/{early}/decline", "early").body != first_reply {
    panic("a repeat didn't get the first reply")
  }

  _ = with_status(409, send(tokens[98], "POST", "/me/token", "early"))

  for token in tokens[..renewed.size] { expect_ended(token) }
  _ = exec.stop(server, :kill, 0s)
  server = start_small()
  for token in tokens[..renewed.size] { expect_ended(token) }
  for token in renewed { expect_status(token, swap, "declined") }
  stop(server)
}
