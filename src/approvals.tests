import server/scenarios { anonymous, checkpoint }
import server/two_worlds
import ./campus {
  coordinator, choose, consent, move_in, offer, enroll, form_group, outcome, put_suite, staff,
  show_a_list, wish, with_server,
}

with scenarios

test "the coordinator gives and withdraws approvals, and the log doesn't say whose" {
  with_server(() => {
    _ = enroll("annabel")
    since = checkpoint()
    expect coordinator().put("/approvals/annabel", "").status() == 204
    expect coordinator().put("/approvals/nobody", "").status() == 404
    listed = coordinator().get("/approvals")
    expect listed.text_at("items.0.student") == "annabel"
    expect listed.text_at("items.0.approved_by") == "coordinator:cleo"
    expect outcome(staff().delete("/approvals/annabel")) == "403 wrong_role"

    expect coordinator().delete("/approvals/annabel").status() == 204
    expect coordinator().delete("/approvals/annabel").status() == 404
    expect coordinator().get("/approvals").int_at("items.size") == 0
    expect since.was_logged("/approvals/") and not since.was_logged("annabel")
  })
}

// This runs in two worlds, which differ only in whether Ann is approved. The others then try every
// route. Her group's turn has come, but the accessible suite is the wrong size for it.
test "staff and students can't tell who is approved" {
  set_time_limit(5m)
  two_worlds.run(with_server, worlds => {
    (ann, bo, cy, di) = (enroll("ann"), enroll("bo"), enroll("cy"), enroll("di"))
    show_a_list(ann)
    move_in([("ramp", [cy]), ("oak", [di])])
    _ = form_group([ann, bo])
    expect put_suite("elm", 3, accessible: true).status() == 201
    swap = offer(di, "di oak ramp, ann ramp oak").text_at("id")
    _ = worlds.secretly(
      owner: coordinator(),
      outsiders: [staff(), ann, bo, di, anonymous()],
      () => coordinator().put("/approvals/ann", ""),
    )

    for student in [ann, bo, di] {
      _ = choose(student, "elm")
      _ = wish(student, "elm")
      _ = offer(student, "di oak ramp, ann ramp oak")
      _ = consent(student, swap)
    }
  })
}
