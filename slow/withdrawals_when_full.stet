// With the built server's memory full, groups withdraw as many invitations as it holds, each with a
// new key that takes more room than the invitation did. The largest swap can still be declined. Run
// it like overdue_lists.stet.
import exec
import json
import tasks
import /test/driver {
  client, Enrolled, fill_with_swaps, house_alone, Made, new_key, open_swaps, post, propose_ring,
  send, staff_token, start, stop, token_in, with_status,
}

const groups = 1_500
const invitees = 100
const movers = 100

// The shorter the id, the less room a withdrawal frees.
fn enroll_as(id: Str) -> Text {
  body = json.object().put("id", id).put("name", "n").finish()
  client(staff_token).post_json<Enrolled>("/students", body).token
}

fn main() {
  server = start("data", [exec.Variable { name: "STET_MEMORY", value: "64M" }])
  _ = open_swaps()
  residents = tasks.map_index(movers, max_tasks: 8, i => house_alone(i))
  swaps = [propose_ring(residents[0], 0, movers), propose_ring(residents[0], 0, movers)]
  for i in 0..invitees { _ = enroll_as("{i}") }
  hosts = tasks.map_index(groups, max_tasks: 8, group => {
    token = enroll_as("host-{group}")
    _ = post<Made>(token, "/group")
    for i in 0..invitees {
      body = json.object().put("student", "{i}").finish()
      _ = with_status(201, send(token, "POST", "/group/invitations", none, body))
    }

    token
  })

  fill_with_swaps(residents)
  _ = tasks.map_index(groups, max_tasks: 8, group => {
    for i in 0..invitees {
      keyed = send(hosts[group], "DELETE", "/group/invitations/{i}", new_key())
      if keyed.status == 204 { continue }
      _ = with_status(507, keyed)
      _ = with_status(204, send(hosts[group], "DELETE", "/group/invitations/{i}", none))
    }
  })

  for i, key in [some(new_key()), none] {
    _ = with_status(200, send(residents[0], "POST", "/swaps/{swaps[i]}/decline", key))
    _ = token_in(send(residents[i + 1], "POST", "/me/token", key))
  }

  stop(server)
}
