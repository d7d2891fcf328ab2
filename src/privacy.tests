// Each scene runs in two worlds that differ only in a secret. The outsiders then try every route,
// and have to get the same bytes in both. So these cover the handlers and the writes too.
import server/scenarios { TestClient, anonymous }
import server/two_worlds
import ./campus {
  back_out, choose, consent, coordinator, draw_lottery, enroll, form_group, go_to, march, move_in,
  offer, outcome, put_suite, send_invitation, show_a_list, staff, suites_of, wish, with_server,
}

with scenarios

// Ann lives in yew. Di has no suite, and knows the ids of Bo's and Cy's groups from their
// invitations.
fn before_two_picks() -> (TestClient, TestClient, TestClient, TestClient) {
  (ann, bo, cy, di) = (enroll("ann"), enroll("bo"), enroll("cy"), enroll("di"))
  show_a_list(di)
  move_in([("yew", [ann])])
  for id in ["ash", "elm", "oak"] { expect put_suite(id, 1).status() == 201 }
  for student in [bo, cy, di] { _ = form_group([student]) }
  for student in [bo, cy] { expect send_invitation(student, "di").status() == 201 }
  expect di.get("/invitations").int_at("items.size") == 2
  (ann, bo, cy, di)
}

// The outsiders try what might tell them whether Bo lives in elm.
fn probe_for_bo(ann: TestClient, di: TestClient) {
  for guess in ["elm", "oak"] {
    swap = offer(ann, "ann yew {guess}, bo {guess} yew").text_at("id")
    expect consent(ann, swap).text_at("status") == "open"
    expect outcome(choose(di, guess)) == "409 suite_taken"
    for student in [ann, di] { expect outcome(wish(student, guess)) == "409 turn_started" }
  }

  expect send_invitation(di, "bo").status() == 201
}

test "a student can't tell which suite another has picked" {
  set_time_limit(5m)
  two_worlds.run(with_server, worlds => {
    (ann, bo, cy, di) = before_two_picks()
    _ = worlds.secretly_either(
      owner: staff(),
      outsiders: [ann, di, coordinator(), anonymous()],
      () => (choose(bo, "elm"), choose(cy, "oak")).1,
      () => (choose(bo, "oak"), choose(cy, "elm")).1,
    )

    probe_for_bo(ann, di)
  })
}

test "a student can't tell that two others have swapped" {
  set_time_limit(5m)
  two_worlds.run(with_server, worlds => {
    (ann, bo, cy, di) = before_two_picks()
    expect choose(bo, "elm").status() == 200 and choose(cy, "oak").status() == 200
    expect offer(ann, "ann yew elm, bo elm yew").status() == 201
    swap = offer(bo, "bo elm oak, cy oak elm").text_at("id")
    _ = worlds.secretly(
      owner: staff(),
      outsiders: [ann, di, coordinator(), anonymous()],
      () => consent(cy, swap),
    )

    probe_for_bo(ann, di)
  })
}

// Ann's approval is never needed, since Cy has one too, or the cutoff has passed.
test "a whole draw, with picks and swaps that succeed, doesn't show who is approved" {
  set_time_limit(5m)
  two_worlds.run(with_server, worlds => {
    (ann, bo, cy, di) = (enroll("ann"), enroll("bo"), enroll("cy"), enroll("di"))
    ed = enroll("ed")
    _ = worlds.secretly(
      owner: coordinator(),
      outsiders: [staff(), ann, bo, di, ed, anonymous()],
      () => coordinator().put("/approvals/ann", ""),
    )

    show_a_list(ann)
    move_in([("elm", [ann]), ("oak", [bo]), ("ramp", [cy, di])])
    expect put_suite("ash", 1).status() == 201
    expect consent(ann, offer(bo, "ann elm oak, bo oak elm").text_at("id")).status() == 200
    expect consent(ann, offer(di, "di ramp oak, ann oak ramp").text_at("id")).status() == 200

    go_to(march(6))
    expect consent(bo, offer(cy, "cy ramp elm, bo elm ramp").text_at("id")).status() == 200
    expect suites_of([ann, bo, cy, di]) == "ramp ramp elm oak"

    open = offer(ann, "ann ramp oak, di oak ramp").text_at("id")
    expect back_out(di, open).status() == 200
    _ = form_group([ed])
    for student in [ann, bo, di, ed] { expect outcome(wish(student, "ramp")) == "409 turn_started" }
  })
}

test "a group that takes an accessible suite, and swaps, can't tell which of them is approved" {
  set_time_limit(5m)
  two_worlds.run(with_server, worlds => {
    (ann, bo, cy, di) = (enroll("ann"), enroll("bo"), enroll("cy"), enroll("di"))
    show_a_list(ann)
    move_in([("oak", [di]), ("yew", [enroll("ed")])])
    flo = enroll("flo")
    _ = (form_group([ann, bo, cy]), form_group([flo]))
    for id in ["ash", "elm"] { expect put_suite(id, 3, accessible: true).status() == 201 }
    _ = worlds.secretly_either(
      owner: coordinator(),
      outsiders: [staff(), ann, cy, di, flo, anonymous()],
      () => coordinator().put("/approvals/ann", ""),
      () => coordinator().put("/approvals/bo", ""),
    )

    for student in [ann, cy, di, flo] { expect outcome(wish(student, "elm")) == "409 turn_started" }
    expect choose(ann, "elm").status() == 200
    expect consent(di, offer(cy, "cy elm oak, di oak elm").text_at("id")).status() == 200

    // This would move Ann out. Only its last consent may tell, and Ed doesn't give that.
    swap = offer(ann, "ann elm oak, cy oak yew, ed yew elm").text_at("id")
    expect consent(cy, swap).text_at("status") == "open"
    expect suites_of([ann, bo, cy, di]) == "elm elm oak elm"
  })
}

// Bo has left Ann's group, and Cy is invited to it. Either list wins elm.
test "nobody outside a group can tell what its list says" {
  set_time_limit(5m)
  has_run = each(false, true)
  two_worlds.run(with_server, worlds => {
    (ann, bo, cy) = (enroll("ann"), enroll("bo"), enroll("cy"))
    _ = (form_group([ann, bo]), form_group([cy]))
    expect bo.delete("/group").status() == 204 and send_invitation(ann, "cy").status() == 201
    expect put_suite("elm", 1).status() == 201 and put_suite("oak", 2).status() == 201
    draw_lottery()
    _ = worlds.secretly_either(
      owner: ann,
      outsiders: [staff(), coordinator(), bo, cy, anonymous()],
      () => wish(ann, "oak elm"),
      () => wish(ann, "", or_any: true),
    )

    expect wish(cy, "oak").status() == 200 and outcome(wish(bo, "oak")) == "404 no_group"
    if has_run {
      go_to(march(4))
      expect put_suite("yew", 1).status() == 201 and choose(cy, "yew").status() == 200
    }
  })
}

// Ann's list wins oak before it comes to the accessible suite, and Bo's doesn't name that.
test "a list that needs no approval doesn't show who is approved" {
  set_time_limit(5m)
  two_worlds.run(with_server, worlds => {
    (ann, bo) = (enroll("ann"), enroll("bo"))
    show_a_list(ann)
    _ = (form_group([ann]), form_group([bo]))
    expect send_invitation(ann, "bo").status() == 201
    expect put_suite("ash", 1, accessible: true).status() == 201
    for id in ["elm", "oak"] { expect put_suite(id, 1).status() == 201 }
    draw_lottery()
    _ = worlds.secretly(
      owner: coordinator(),
      outsiders: [staff(), ann, bo, anonymous()],
      () => (coordinator().put("/approvals/ann", ""), coordinator().put("/approvals/bo", "")).1,
    )

    expect wish(ann, "oak ash").status() == 200 and wish(bo, "", or_any: true).status() == 200
    go_to(march(4))
    expect suites_of([ann, bo]) == "oak elm"
  })
}
