// The server keeps a write's reply for a day, in case it's sent again with the same
// Idempotency-Key. These use the two writes with long replies that a student can make without end.
import server/scenarios { TestClient, stored_rows }
import ./campus {
  consent, enroll, form_group, join, move_in, offer, outcome, send_invitation, suites_of,
  with_server,
}

with scenarios

fn with_key(client: TestClient, key: Str) -> TestClient {
  client.with_header("idempotency-key", key)
}

fn with_longest_ids(count: Size) -> List<TestClient> {
  List.filled_by(count, i => enroll(i.zero_pad(64)))
}

fn stored_bytes() -> Int { stored_rows().sum(row => row.key.size + row.value.size) }

// How much the stored data grows each time that `write` is given a new key.
fn bytes_kept_for_each(write: fn(Str)) -> Int {
  before = stored_bytes()
  for i in 0..10 { write("key-{i}") }
  (stored_bytes() - before) / 10
}

test "agreeing to the largest swap over and over stores little, and a retry moves nobody twice" {
  set_time_limit(120s)
  with_server(() => {
    movers = with_longest_ids(100)
    move_in([("elm", copy movers[..50]), ("oak", copy movers[50..])])
    moves =
      List.filled_by(100, i => "{movers[i].name} {if i < 50 { "elm oak" } else { "oak elm" }}")
    swap = offer(movers[0], moves.join(", ")).text_at("id")
    kept = bytes_kept_for_each(key => {
      expect consent(with_key(movers[0], key), swap).status() == 200
    })

    expect kept < 2_000

    for mover in movers[1..99] { expect consent(mover, swap).text_at("status") == "open" }
    last = with_key(movers[99], "last")
    expect consent(last, swap).text_at("status") == "done"
    expect outcome(consent(last, swap)) == "409 already_done"
    expect suites_of([movers[0], movers[99]]) == "oak elm"
  })
}

test "joining the largest group over and over stores little" {
  set_time_limit(120s)
  with_server(() => {
    members = with_longest_ids(49)
    group = form_group(members)
    ann = enroll("ann")
    kept = bytes_kept_for_each(key => {
      expect send_invitation(members[0], "ann").status() == 201
      expect join(with_key(ann, key), group).status() == 200
      expect ann.delete("/group").status() == 204
    })

    expect kept < 2_000
  })
}

test "a retry of a swap between two full suites of eight gets its first reply" {
  with_server(() => {
    movers = List.filled_by(16, i => enroll("student-{i}"))
    move_in([("elm", copy movers[..8]), ("oak", copy movers[8..])])
    moves = List.filled_by(16, i => "{movers[i].name} {if i < 8 { "elm oak" } else { "oak elm" }}")
    swap = offer(movers[0], moves.join(", ")).text_at("id")
    for mover in movers[1..] {
      retrying = with_key(mover, "agree")
      first = consent(retrying, swap)
      expect first.status() == 200 and consent(retrying, swap).body == first.body
    }
  })
}
