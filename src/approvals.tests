import server/scenarios { anonymous, checkpoint }
import server/two_worlds
import ./campus {
  coordinator, draw_lottery, enroll, form_group, outcome, put_suite, staff, with_server,
}

with scenarios

test "the coordinator gives and withdraws approvals, and the log doesn't say whose" {
  with_server(() => {
    _ = enroll("annabel")
    since = checkpoint()
    expect coordinator().put("/approvals/annabel", "").status() == 204
    expect coordinator().put("/approvals/nobody", "").status() == 404
    listed = coordinator().get("/approvals")
    expect listed.text_at("items.0.student") == "annabel"
    expect listed.text_at("items.0.approved_by") == "coordinator:cleo"
    expect outcome(staff().delete("/approvals/annabel")) == "403 wrong_role"

    expect coordinator().delete("/approvals/annabel").status() == 204
    expect coordinator().delete("/approvals/annabel").status() == 404
    expect coordinator().get("/approvals").int_at("items.size") == 0
    expect since.was_logged("/approvals/") and not since.was_logged("annabel")
  })
}

// This runs in two worlds, which differ only in who is approved. The others then try every route.
test "staff and students can't tell who is approved" {
  set_time_limit(5m)
  two_worlds.run(with_server, worlds => {
    (ann, bo, cy) = (enroll("ann"), enroll("bo"), enroll("cy"))
    _ = form_group([ann, bo])
    expect put_suite("elm", 2, accessible: true).status() == 201
    draw_lottery()
    _ = worlds.secretly(
      owner: coordinator(),
      outsiders: [staff(), ann, bo, cy, anonymous()],
      () => coordinator().put("/approvals/ann", ""),
    )
  })
}
