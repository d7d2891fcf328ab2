import tasks
import server/scenarios { TestClient }
import ./campus {
  enroll, form_group, go_to, join, march, members, outcome, put_schedule, send_invitation, staff,
  usual_schedule, with_server,
}
import ./schedule { Schedule }

with scenarios

test "a student is in one group at a time, which ends when its last member leaves" {
  with_server(() => {
    ann = enroll("ann")
    expect outcome(ann.get("/group")) == "404 no_group"
    id = ann.post("/group", "").text_at("id")
    expect outcome(ann.post("/group", "")) == "409 already_in_group"
    expect ann.get("/group").json_at("members") == `[{"id":"ann","name":"Student ann"}]`
    expect staff().get("/groups").text_at("items.0.id") == id

    expect ann.delete("/group").status() == 204
    expect outcome(ann.delete("/group")) == "404 no_group"
    expect staff().get("/groups").int_at("items.size") == 0
    expect ann.post("/group", "").text_at("id") != id
  })
}

// Ann and Dee start groups in time, and Ann invites Bo. He and Cy are then too late.
fn miss_the_deadline() -> (TestClient, TestClient, TestClient, TestClient) {
  (ann, bo, cy, dee) = (enroll("ann"), enroll("bo"), enroll("cy"), enroll("dee"))
  expect put_schedule(usual_schedule()).status() == 200
  go_to(march(2) - 1s)
  (anns, _) = (form_group([ann]), form_group([dee]))
  expect send_invitation(ann, "bo").status() == 201

  go_to(march(2))
  expect outcome(join(bo, anns)) == "409 past_groups_due"
  expect outcome(cy.post("/group", "")) == "409 past_groups_due"
  expect outcome(ann.post("/group", "")) == "409 past_groups_due"
  (ann, bo, cy, dee)
}

fn group_id(member: TestClient) -> Text { member.get("/group").text_at("id") }

test "from groups_due until the draw, nobody starts or joins a group" {
  with_server(() => {
    (ann, _, cy, dee) = miss_the_deadline()
    expect dee.delete("/group").status() == 204
    expect staff().post("/lottery", "").int_at("turns") == 1
    expect members(ann) == ["ann"] and ann.get("/group").int_at("number") == 1

    late = cy.post("/group", "")
    expect late.status() == 201 and late.json_at("number") == "null"
  })
}

test "staff reopen the groups by moving groups_due later" {
  with_server(() => {
    (ann, bo, cy, _) = miss_the_deadline()
    expect put_schedule(Schedule { ..usual_schedule(), groups_due: march(2) + 1h }).status() == 200
    expect join(bo, group_id(ann)).status() == 200
    expect cy.post("/group", "").status() == 201
    go_to(march(2) + 1h)
    expect staff().post("/lottery", "").int_at("turns") == 3
  })
}

test "after groups_due, no_invitation comes first, and invitations are still sent and ended" {
  with_server(() => {
    (ann, bo, cy, dee) = miss_the_deadline()
    anns = group_id(ann)
    expect outcome(join(cy, anns)) == "404 no_invitation"
    expect send_invitation(ann, "dee").status() == 201
    expect outcome(join(dee, anns)) == "409 past_groups_due"
    expect ann.delete("/group/invitations/dee").status() == 204
    expect bo.post("/invitations/{anns}/decline", "").status() == 204
  })
}

test "a student isn't told already_in_group when leaving wouldn't help" {
  with_server(() => {
    (dee, eve, flo) = (enroll("dee"), enroll("eve"), enroll("flo"))
    expect put_schedule(usual_schedule()).status() == 200
    (_, eves, flos) = (form_group([dee]), form_group([eve]), form_group([flo]))
    expect send_invitation(eve, "dee").status() == 201
    go_to(march(2) - 1s)
    expect outcome(join(dee, eves)) == "409 already_in_group"
    expect outcome(dee.post("/group", "")) == "409 already_in_group"

    go_to(march(2))
    expect outcome(join(dee, eves)) == "409 past_groups_due"
    expect outcome(dee.post("/group", "")) == "409 past_groups_due"
    expect outcome(join(dee, flos)) == "404 no_invitation"
    expect flo.delete("/group").status() == 204
    expect staff().post("/lottery", "").int_at("turns") == 2
    expect outcome(dee.post("/group", "")) == "409 already_in_group"
  })
}

test "a late group that races with the draw is refused, or gets no number" {
  with_server(() => {
    (_, _, cy, _) = miss_the_deadline()
    (drawn, started) = simulate(
      only: [],
      () => tasks.all(() => staff().post("/lottery", ""), () => cy.post("/group", "")),
    )
    expect drawn.int_at("turns") == 2
    expect outcome(started) == "409 past_groups_due" or cy.get("/group").json_at("number") == "null"
  })
}
