// With the built server's memory full, each kind of write that still goes through is sent thousands
// of times with new keys. After each flood, every write that has to work does, with or without a
// key.
import exec
import tasks
import ./driver {
  enroll, enroll_until_full, fill_with_swaps, house_alone, Made, new_key, open_swaps, post,
  propose_ring, schedule, send, staff_token, start, stop, student_id, token_in, with_status,
}

// That many keys take more than all the memory that's held back for when it's full.
const flood_size = 5_000
const senders = 8

// A ring of students fills memory. Of the pairs after them, the last has the swaps for the checks,
// and each of the others has 20 for the flood.
const ring_size = 100
const pairs = 1 + flood_size / 20

type Flood = own_tokens | reissued_tokens | schedules | leaving | declines

data OpenSwap { proposer: Text, id: Text }

fn open_swaps_of(pair: Int) -> List<OpenSwap> {
  first = ring_size + 2 * pair
  tokens = [house_alone(first), house_alone(first + 1)]
  List.filled_by(20, i => OpenSwap {
    proposer: tokens[i % 2],
    id: propose_ring(tokens[i % 2], first, 2),
  })
}

fn replace_token(token: Str, key: Text?) -> Text { token_in(send(token, "POST", "/me/token", key)) }

fn reissue_token(student: Int, key: Text?) -> Text {
  token_in(send(staff_token, "POST", "/students/{student_id(student)}/token", key))
}

fn extend_closes(picking_opens: Moment, key: Text?) {
  extended = schedule(picking_opens, 1, closes_after: Clock.now() + 24h - picking_opens)
  _ = with_status(200, send(staff_token, "PUT", "/schedule", key, extended))
}

fn decline(swap: OpenSwap, key: Text?) {
  _ = with_status(200, send(swap.proposer, "POST", "/swaps/{swap.id}/decline", key))
}

// Leaving may be refused for want of room.
fn try_to_leave(token: Str) {
  reply = send(token, "DELETE", "/group", new_key())
  if reply.status != 507 { _ = with_status(204, reply) }
}

fn main() {
  // With under eight times what its code takes, a full server may give any request a 503.
  server = start("data", [exec.Variable { name: "STET_MEMORY", value: "96M" }])
  picking_opens = open_swaps()
  var swaps = tasks.map_index(pairs, max_tasks: senders, i => open_swaps_of(i)).flat_map(it => it)
  first_loner = ring_size + 2 * pairs
  var loners = tasks.map_index(flood_size, max_tasks: senders, i => {
    token = enroll(first_loner + i)
    _ = post<Made>(token, "/group")
    token
  })

  bystander = first_loner + flood_size
  _ = enroll(bystander)
  fill_with_swaps(tasks.map_index(ring_size, max_tasks: senders, i => house_alone(i)))
  var next = bystander + 1
  for flood in Flood.all {
    next = enroll_until_full(next)  // in case some has come free
    loners = tasks.map_index(flood_size, max_tasks: senders, i => {
      match flood {
        :own_tokens => return replace_token(loners[i], new_key())
        :reissued_tokens => return reissue_token(first_loner + i, new_key())
        :schedules => extend_closes(picking_opens, new_key())
        :leaving => try_to_leave(loners[i])
        :declines => decline(swaps[i], new_key())
      }

      copy loners[i]
    })

    for is_keyed in [true, false] {
      keys = List.filled_by(4, _ => if is_keyed { some(new_key()) } else { none })
      _ = replace_token(reissue_token(bystander, keys[0]), keys[1])
      extend_closes(picking_opens, keys[2])
      decline(swaps.pop() else panic("the last pair has enough"), keys[3])
    }
  }

  stop(server)
}
