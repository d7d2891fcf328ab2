// With the built server's memory full, groups withdraw as many invitations as it holds, each with a
// new key that takes more room than the invitation did. The largest swap can still be declined.
// Run it with `slow/run.sh withdrawals_when_full`.
import tasks
import /test/driver {
  decline, enroll_as, fill_with_swaps, house_alone, invite, new_key, open_swaps, propose,
  replace_token, ring, send, start, start_group, stop, with_status,
}

const groups = 1_500
const invitees = 100
const movers = 100

fn main() {
  server = start("data", memory: "64M")
  _ = open_swaps()
  residents = tasks.map_index(movers, max_tasks: 8, i => house_alone(i))
  swaps = [propose(residents[0], ring(0, movers)), propose(residents[0], ring(0, movers))]

  // The shorter the id, the less room a withdrawal frees.
  for i in 0..invitees { _ = enroll_as("{i}", "n") }
  hosts = tasks.map_index(groups, max_tasks: 8, group => {
    token = enroll_as("host-{group}", "n")
    _ = start_group(token)
    for i in 0..invitees { invite(token, "{i}") }
    token
  })

  fill_with_swaps(residents)
  _ = tasks.map_index(groups, max_tasks: 8, group => {
    for i in 0..invitees {
      keyed = send(hosts[group], "DELETE", "/group/invitations/{i}", key: new_key())
      if keyed.status == 204 { continue }
      _ = with_status(507, keyed)
      _ = with_status(204, send(hosts[group], "DELETE", "/group/invitations/{i}"))
    }
  })

  for i, key in [some(new_key()), none] {
    _ = decline(residents[0], swaps[i], key)
    _ = replace_token(residents[i + 1], key)
  }

  stop(server)
}
