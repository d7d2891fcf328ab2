import tasks
import time
import server/scenarios { kill, start }
import ./campus {
  enroll, form_group, go_to, join, line_up, march, outcome, put_schedule, send_invitation, staff,
  usual_schedule, wish, with_server,
}
import ./schedule { Schedule }

with scenarios

test "every order of three groups is about as likely" {
  var counts = Map<Text, Int>()
  for _ in 0..6_000 { counts.increment("{shuffled(3, roll_for(3))}") }
  expect counts.size == 6 and counts.all((_, count) => 880 < count < 1_120)
}

// The groups differ in size, and were formed in the order of their founders' ids, so a lottery that
// favored either would show here. Each order is expected 20 times.
test "over many draws, the route gives three groups their numbers in every order about as often" {
  set_time_limit(120s)
  var counts = Map<Text, Int>()
  for _ in 0..120 {
    with_server(() => {
      (ann, bo, cy, di) = (enroll("ann"), enroll("bo"), enroll("cy"), enroll("di"))
      _ = (form_group([ann]), form_group([bo, cy]), form_group([di]))
      campus.draw_lottery()
      counts.increment("{[ann, bo, di].map(founder => founder.get("/group").int_at("number"))}")
    })
  }

  expect counts.size == 6 and counts.all((_, count) => 6 <= count <= 36)
}

test "the lottery gives each group its own number and turn, once" {
  with_server(() => {
    students = [enroll("ann"), enroll("bo"), enroll("cy")]
    for student in students { _ = form_group([student]) }
    expect put_schedule(usual_schedule()).status() == 200
    expect students[0].get("/lottery").status() == 404
    go_to(march(2))

    outcomes =
      simulate(only: [], () => tasks.map_index(2, _ => outcome(staff().post("/lottery", ""))))
    expect outcomes.sorted() == ["201", "409 already_drawn"]

    kill()
    start([])
    expect students[0].get("/lottery").int_at("turns") == 3
    seen = students.map(student => student.get("/group"))
    expect seen
        .map(it => (it.int_at("number"), time.parse(it.text_at("turn_starts"))))
        .sorted_by(it => it.0)
      == [(1, some(march(3))), (2, some(march(3) + 10m)), (3, some(march(3) + 20m))]
  })
}

test "the lottery is drawn after groups are due and before picking opens, if every turn fits" {
  with_server(() => {
    for id in ["ann", "bo"] { _ = form_group([enroll(id)]) }
    expect outcome(staff().post("/lottery", "")) == "409 no_schedule"
    expect put_schedule(usual_schedule()).status() == 200
    for moment in [march(2) - 1m, march(3)] {
      go_to(moment)
      expect outcome(staff().post("/lottery", "")) == "409 not_time_to_draw"
    }

    for (turn_seconds, expected) in [(601, "409 turns_dont_fit"), (600, "201")] {
      later = Schedule { ..usual_schedule(), picking_opens: march(4) - 20m, turn_seconds }
      expect put_schedule(later).status() == 200
      expect outcome(staff().post("/lottery", "")) == expected
    }
  })
}

test "a group with a number can shrink but not grow, and one formed later goes last" {
  with_server(() => {
    (ann, bo, cy) = (enroll("ann"), enroll("bo"), enroll("cy"))
    group = form_group([ann, bo])
    expect send_invitation(ann, "cy").status() == 201
    campus.draw_lottery()

    expect cy.get("/invitations").int_at("items.size") == 0
    expect outcome(join(cy, group)) == "404 no_invitation"
    expect outcome(send_invitation(ann, "cy")) == "409 group_closed"
    expect bo.delete("/group").status() == 204
    expect ann.get("/group").int_at("number") == 1

    _ = form_group([bo, cy])
    expect bo.get("/group").json_at("number") == "null"
    expect time.parse(bo.get("/group").text_at("turn_starts")) == march(3) + 10m
  })
}

test "a group that everyone leaves keeps its turn, which still has to fit" {
  with_server(() => {
    [first, second] = line_up(["ann", "bo"]) else panic("there are two")
    expect wish(first, "", or_any: true).status() == 200 and first.delete("/group").status() == 204
    expect first.get("/lottery").int_at("turns") == 2
    stayed = second.get("/group")
    expect stayed.int_at("number") == 2
    expect time.parse(stayed.text_at("turn_starts")) == march(3) + 10m

    late = first.post("/group", "")
    expect late.json_at("number") == "null"
    expect time.parse(late.text_at("turn_starts")) == march(3) + 20m
    expect first.get("/group/wishes").text_at("status") == "none"
    too_soon = Schedule { ..usual_schedule(), swaps_open: march(3) + 20m - 1s }
    expect outcome(put_schedule(too_soon)) == "409 turns_dont_fit"
  })
}
