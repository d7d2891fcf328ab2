// The server keeps a write's reply for a day, in case it's sent again with the same
// Idempotency-Key. These use writes that a caller can make without end.
import json
import server/scenarios { TestClient, kill, move_clock, start, stored_rows }
import ./campus {
  ann_and_bo, back_out, consent, coordinator, enroll, form_group, join, march, move_in, offer,
  outcome, put_schedule, send_invitation, staff, suites_of, three_singles, usual_schedule, with_key,
  with_server,
}
import ./schedule { Schedule }

with scenarios

fn with_longest_ids(count: Size) -> List<TestClient> {
  List.filled_by(count, i => enroll(i.zero_pad(64)))
}

fn stored_bytes() -> Int { stored_rows().sum(row => row.key.size + row.value.size) }

// How much the stored data grows each time that `write` is given a new key.
fn bytes_kept_for_each(write: fn(Str)) -> Int {
  before = stored_bytes()
  for i in 0..10 { write("key-{i}") }
  (stored_bytes() - before) / 10
}

test "agreeing to the largest swap over and over stores little, and a retry moves nobody twice" {
  set_time_limit(120s)
  with_server(() => {
    movers = with_longest_ids(100)
    move_in([("elm", copy movers[..50]), ("oak", copy movers[50..])])
    moves =
      List.filled_by(100, i => "{movers[i].name} {if i < 50 { "elm oak" } else { "oak elm" }}")
    swap = offer(movers[0], moves.join(", ")).text_at("id")
    kept = bytes_kept_for_each(key => {
      expect consent(with_key(movers[0], key), swap).status() == 200
    })

    expect kept < 2_000

    for mover in movers[1..99] { expect consent(mover, swap).text_at("status") == "open" }
    last = with_key(movers[99], "last")
    expect consent(last, swap).text_at("status") == "done"
    expect outcome(consent(last, swap)) == "409 already_done"
    expect suites_of([movers[0], movers[99]]) == "oak elm"
  })
}

test "joining the largest group over and over stores little" {
  set_time_limit(120s)
  with_server(() => {
    members = with_longest_ids(49)
    group = form_group(members)
    ann = enroll("ann")
    kept = bytes_kept_for_each(key => {
      expect send_invitation(members[0], "ann").status() == 201
      expect join(with_key(ann, key), group).status() == 200
      expect ann.delete("/group").status() == 204
    })

    expect kept < 2_000
  })
}

test "a retry of a swap between two full suites of eight gets its first reply" {
  with_server(() => {
    movers = List.filled_by(16, i => enroll("student-{i}"))
    move_in([("elm", copy movers[..8]), ("oak", copy movers[8..])])
    moves = List.filled_by(16, i => "{movers[i].name} {if i < 8 { "elm oak" } else { "oak elm" }}")
    swap = offer(movers[0], moves.join(", ")).text_at("id")
    for mover in movers[1..] {
      retrying = with_key(mover, "agree")
      first = consent(retrying, swap)
      expect first.status() == 200 and consent(retrying, swap).body == first.body
    }
  })
}

test "while there's room, a decline, a new token and a new schedule are each done once" {
  with_server(() => {
    (ann, bo, _) = three_singles()
    swap = offer(ann, ann_and_bo).text_at("id")
    first = back_out(with_key(bo, "decline"), swap)
    expect first.status() == 200 and back_out(with_key(bo, "decline"), swap).body == first.body

    reissuing = with_key(staff(), "token")
    token = reissuing.post("/students/ann/token", "").text_at("token")
    expect outcome(reissuing.post("/students/ann/token", "")) == "409 already_done"
    expect campus.bearer("ann", token).get("/me").status() == 200

    extended = json.encode(Schedule { ..usual_schedule(), closes: march(11) })
    expect with_key(staff(), "schedule").put("/schedule", extended).status() == 200
    expect put_schedule(usual_schedule()).status() == 200
    expect with_key(staff(), "schedule").put("/schedule", extended).body == extended
    expect bo.get("/schedule").body == json.encode(usual_schedule())
  })
}

test "a student has 10,000 keys in a day, and can still retry, or write with none" {
  set_time_limit(5m)
  with_server(() => {
    (ann, bo, cy) = (enroll("ann"), enroll("bo"), enroll("cy"))
    first = with_key(ann, "first").post("/group", "")
    for i in 0..9_999 {
      expect send_invitation(with_key(ann, "key-{i}"), "bo").status() == 201
    }

    one_more = with_key(ann, "one-more")
    expect outcome(send_invitation(one_more, "bo")) == "429 too_many"
    expect outcome(send_invitation(ann, "bo")) == "201"
    again = with_key(ann, "first").post("/group", "")
    expect again.status() == 201 and again.body == first.body
    expect outcome(with_key(bo, "first").post("/group", "")) == "201"

    // Neither a restart nor a new token starts the count again.
    kill()
    start([])
    expect outcome(one_more.post("/me/token", "")) == "429 too_many"
    renewed = with_key(campus.bearer("ann", ann.post("/me/token", "").text_at("token")), "one-more")
    move_clock(23h)
    expect outcome(send_invitation(renewed, "cy")) == "429 too_many"
    expect cy.get("/invitations").int_at("items.size") == 0

    // A key counts until the store's upkeep has removed it, which takes a moment.
    move_clock(1h)
    scenarios.wait(1m)
    expect outcome(send_invitation(renewed, "cy")) == "201"
  })
}

test "staff and the coordinator have 10,000 keys each too" {
  set_time_limit(5m)
  is_staff = each(true, false)
  with_server(() => {
    _ = enroll("ann")
    (official, method, path, done) = if is_staff {
      (staff(), "POST", "/students/ann/token", "200")
    } else {
      (coordinator(), "PUT", "/approvals/ann", "204")
    }

    for i in 0..10_000 {
      expect outcome(with_key(official, "key-{i}").call(method, path, "")) == done
    }

    expect outcome(with_key(official, "one-more").call(method, path, "")) == "429 too_many"
    expect outcome(official.call(method, path, "")) == done
  })
}
