// With the built server's memory full, each kind of write that still goes through is sent thousands
// of times with new keys. After each flood, every write that has to work does, with or without a
// key.
import tasks
import ./driver {
  decline, enroll, enroll_until_full, fill_with_swaps, house_alone, new_key, open_swaps, propose,
  reissue_token, replace_token, ring, send, set_schedule_with, start, start_group, stop,
  with_status,
}

// That many keys take more than all the memory that's held back for when it's full.
const flood_size = 5_000
const senders = 8

// A ring of students fills memory. Of the pairs after them, the last has the swaps for the checks,
// and each of the others has 20 for the flood.
const ring_size = 100
const pairs = 1 + flood_size / 20

type Flood = own_tokens | reissued_tokens | schedules | leaving | declines

data OpenSwap { proposer: Text, id: Text }

fn open_swaps_of(pair: Int) -> List<OpenSwap> {
  first = ring_size + 2 * pair
  tokens = [house_alone(first), house_alone(first + 1)]
  List.filled_by(20, i => OpenSwap {
    proposer: tokens[i % 2],
    id: propose(tokens[i % 2], ring(first, 2)),
  })
}

fn extend_closes(picking_opens: Moment, key: Text?) {
  set_schedule_with(key, picking_opens, 1, closes_after: Clock.now() + 24h - picking_opens)
}

// Leaving may be refused for want of room.
fn try_to_leave(token: Str) {
  reply = send(token, "DELETE", "/group", key: new_key())
  if reply.status != 507 { _ = with_status(204, reply) }
}

fn main() {
  // With under eight times what its code takes, a full server may give any request a 503.
  server = start("data", memory: "96M")
  picking_opens = open_swaps()
  var swaps = tasks.map_index(pairs, max_tasks: senders, i => open_swaps_of(i)).flat_map(it => it)
  first_loner = ring_size + 2 * pairs
  var loners = tasks.map_index(flood_size, max_tasks: senders, i => {
    token = enroll(first_loner + i)
    _ = start_group(token)
    token
  })

  bystander = first_loner + flood_size
  _ = enroll(bystander)
  fill_with_swaps(tasks.map_index(ring_size, max_tasks: senders, i => house_alone(i)))
  var next = bystander + 1
  for flood in Flood.all {
    next = enroll_until_full(next)  // in case some has come free
    loners = tasks.map_index(flood_size, max_tasks: senders, i => {
      match flood {
        :own_tokens => return replace_token(loners[i], new_key())
        :reissued_tokens => return reissue_token(first_loner + i, new_key())
        :schedules => extend_closes(picking_opens, new_key())
        :leaving => try_to_leave(loners[i])
        :declines => _ = decline(swaps[i].proposer, swaps[i].id, new_key())
      }

      copy loners[i]
    })

    for is_keyed in [true, false] {
      keys = List.filled_by(4, _ => if is_keyed { some(new_key()) } else { none })
      _ = replace_token(reissue_token(bystander, keys[0]), keys[1])
      extend_closes(picking_opens, keys[2])
      swap = swaps.pop() else panic("the last pair has enough")
      _ = decline(swap.proposer, swap.id, keys[3])
    }
  }

  stop(server)
}
