// Fills the built server's memory with declined swaps. Ten students then replace their tokens over
// and over, with a new key each time, and that mustn't stop anyone's keyed writes that have to
// work.
import json { Json }
import tasks
import ./driver {
  decline, expect_ended, expect_swap, fill_with_swaps, get, house_alone, kill, new_key, open_swaps,
  propose, reissue_token, replace_token, ring, send, set_schedule, set_schedule_with, staff_token,
  start, stop, with_status,
}

const movers = 100
const memory = "128M"

data Closing is Json { closes: Moment }

// With no room for its key, a repeat is handled as a new request. Returns the token that works.
fn reissue_twice(student: Int) -> Text {
  key = new_key()
  (first, second) = (reissue_token(student, key), reissue_token(student, key))
  expect_ended(first)
  second
}

// So a repeated schedule is set again, even over a later one.
fn repeat_an_extension(picking_opens: Moment) {
  key = new_key()
  set_schedule_with(key, picking_opens, 1, closes_after: 72h)
  first = get<Closing>(staff_token, "/schedule")
  set_schedule_with(none, picking_opens, 1, closes_after: 96h)
  set_schedule_with(key, picking_opens, 1, closes_after: 72h)
  if get<Closing>(staff_token, "/schedule") != first {
    panic("the repeat didn't set its schedule again")
  }
}

fn main() {
  var server = start("data", memory)
  picking_opens = open_swaps()
  tokens = tasks.map_index(movers, max_tasks: 16, i => house_alone(i))
  swap = propose(tokens[99], ring(0, movers))
  early = propose(tokens[98], ring(98, 2))
  first_reply = decline(tokens[98], early, "early")
  fill_with_swaps(tokens)

  var renewed = tasks.map_index(10, i => {
    var token = copy tokens[i]
    for _ in 0..1_500 { token = replace_token(token, new_key()) }
    token
  })

  renewed.push(replace_token(tokens[10], new_key()))
  renewed.push(reissue_token(11, new_key()))
  renewed.push(reissue_twice(12))
  set_schedule(picking_opens, 1, closes_after: 48h)
  repeat_an_extension(picking_opens)
  _ = decline(tokens[13], swap, new_key())

  // A key that was kept while there was room still works.
  if decline(tokens[98], early, "early") != first_reply {
    panic("a repeat didn't get the first reply")
  }

  _ = with_status(409, send(tokens[98], "POST", "/me/token", key: "early"))

  for token in tokens[..renewed.size] { expect_ended(token) }
  kill(server)
  server = start("data", memory)
  for token in tokens[..renewed.size] { expect_ended(token) }
  for token in renewed { expect_swap(token, swap, "declined") }
  stop(server)
}
