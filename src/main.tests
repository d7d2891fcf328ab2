// Tests of every route together.
import server/access_test { Customer }
import server/request_search
import server/scenarios { anonymous, move_clock }
import ./access { Role }
import ./campus {
  choose, consent, coordinator, draw_lottery, enroll, form_group, go_to, march, offer, outcome,
  put_suite, send_invitation, staff, unknown_student, unknown_suite, wish, with_server, wording,
}

// A new GET also needs a case in privacy.stet.
const routes: [(Str, List<Role>)] = [
  ("POST /students", [:staff]),
  ("GET /students", [:staff, :coordinator]),
  ("POST /students/:id/token", [:staff]),
  ("GET /me", [:student]),
  ("GET /suites", [:student, :staff, :coordinator]),
  ("PUT /suites/:id", [:staff]),
  ("DELETE /suites/:id", [:staff]),
  ("GET /schedule", [:student, :staff, :coordinator]),
  ("PUT /schedule", [:staff]),
  ("GET /lottery", [:student, :staff, :coordinator]),
  ("POST /lottery", [:staff]),
  ("GET /approvals", [:coordinator]),
  ("PUT /approvals/:student", [:coordinator]),
  ("DELETE /approvals/:student", [:coordinator]),
  ("GET /groups", [:staff]),
  ("POST /group", [:student]),
  ("GET /group", [:student]),
  ("DELETE /group", [:student]),
  ("GET /group/suites", [:student]),
  ("POST /group/pick", [:student]),
  ("GET /group/wishes", [:student]),
  ("PUT /group/wishes", [:student]),
  ("POST /group/invitations", [:student]),
  ("GET /group/invitations", [:student]),
  ("DELETE /group/invitations/:invitee", [:student]),
  ("GET /invitations", [:student]),
  ("POST /invitations/:group/accept", [:student]),
  ("POST /invitations/:group/decline", [:student]),
  ("POST /swaps", [:student]),
  ("GET /swaps", [:student]),
  ("GET /swaps/:id", [:student]),
  ("POST /swaps/:id/agree", [:student]),
  ("POST /swaps/:id/decline", [:student]),
  ("POST /me/token", [:student]),  // This is last, since it ends the student's token.
]

test "every route is in the table of roles" with scenarios {
  with_server(() => {
    served = scenarios.served_routes().map(((method, path)) => "{method} {path}")
    expect served.sorted() == (routes.map(((route, _)) => "{route}") + ["GET /healthz"]).sorted()
  })
}

test "each route admits just its own roles" with scenarios {
  with_server(() => {
    clients = [
      (Role.student, enroll("ann")),
      (Role.staff, staff()),
      (Role.coordinator, coordinator()),
    ]
    for (route, roles) in routes {
      [method, path] = route.replace(":", "").words().list() else panic("a route has two words")
      expect anonymous().call(method, path, "").status() == 401
      for (role, client) in clients {
        expect (outcome(client.call(method, path, "")) == "403 wrong_role") == not roles.has(role)
      }
    }
  })
}

test "the server won't start if staff have a coordinator's token" with scenarios {
  shared_token = [
    "STAFF_TOKENS=sam:{campus.staff_token}",
    "COORDINATOR_TOKENS=cleo:{campus.staff_token}",
  ]
  scenarios.run(main, autostart: false, settings: shared_token, () => {
    ended = scenarios.run_command("")
    expect ended.exit_code == 2 and ended.stderr.contains("shares a token")
  })
}

test "a list, a pick and an invitation say which id is unknown" with scenarios {
  with_server(() => {
    (ann, bo) = (enroll("ann"), enroll("bo"))
    _ = (form_group([ann]), form_group([bo]))
    for id in ["elm", "oak"] { expect put_suite(id, 1).status() == 201 }
    listed = wish(ann, "pine")
    expect wording(listed) == unknown_suite
    expect wording(send_invitation(ann, "zed")) == unknown_student

    draw_lottery()
    expect outcome(send_invitation(ann, "zed")) == "409 group_closed"
    go_to(march(3) + 10m)
    picked = choose(ann, "pine")
    expect picked.status() == 404 and picked.body == listed.body
  })
}

// A server where swaps are open. Groups that are formed now have no number, and may pick at once.
fn with_late_draw(scene: fn()) {
  with_server(() => {
    draw_lottery()
    go_to(march(4))
    scene()
  })
}

// A circle of friends, with something for each route to work on.
fn set_up_circle(name: Str) -> Customer {
  [a, b, c, d, e] = ["a", "b", "c", "d", "e"].map(it => enroll("{name}-{it}")) else panic("five")
  (double, single) = ("{name}-double", "{name}-single")
  expect put_suite(double, 2, accessible: true).status() == 201
  expect put_suite(single, 1).status() == 201
  expect put_suite("{name}-spare", 1).status() == 201
  expect coordinator().put("/approvals/{a.name}", "").status() == 204
  (_, _, unhoused) = (form_group([a, b]), form_group([c]), form_group([d]))
  expect choose(a, double).status() == 200 and choose(c, single).status() == 200

  // A list can be left only before the turn, so the clock goes back for it. This one is unmet.
  move_clock(-48h)
  expect wish(d, "{single} {double}").status() == 200
  move_clock(48h)

  expect send_invitation(d, e.name).status() == 201
  expect e.post("/invitations/{unhoused}/decline", "").status() == 204
  expect send_invitation(d, e.name).status() == 201
  expect d.delete("/group/invitations/{e.name}").status() == 204
  expect send_invitation(d, e.name).status() == 201

  first = offer(b, "{b.name} {double} {single}, {c.name} {single} {double}")
  expect consent(c, first.text_at("id")).status() == 200
  expect offer(b, "{b.name} {single} {double}, {c.name} {double} {single}").status() == 201
  Customer { people: [c, b, a, d, e], staff: [staff(), coordinator()] }
}

// This sends generated requests, and fails if one breaks a rule, causes a panic or gets a 500.
// The lottery has already been drawn, so it can only be refused.
test "no sequence of requests breaks a rule" (seed: request_search.Seed) with scenarios {
  set_time_limit(5m)
  request_search.run(with_late_draw, seed, set_up_circle, except: ["POST /lottery"])
}
