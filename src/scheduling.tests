import json
import server/scenarios
import ./campus {
  draw_lottery, enroll, form_group, go_to, march, outcome, put_schedule, staff, usual_schedule,
  with_server,
}

with scenarios

test "staff set the schedule, and a student reads it" {
  with_server(() => {
    ann = enroll("ann")
    expect ann.get("/schedule").status() == 404
    expect put_schedule(usual_schedule()).status() == 200
    expect ann.get("/schedule").body == json.encode(usual_schedule())
  })
}

test "a schedule's times have to be in order, and its turns have to take time" {
  with_server(() => {
    body = json.encode(usual_schedule())
    for (good, bad) in [("03-02", "03-03"), ("03-03", "03-04"), ("03-04", "03-09"), ("600", "0")] {
      expect staff().put("/schedule", body.replace(good, bad)).status() == 400
    }
  })
}

test "after the draw, turns can be moved only while they're all to come, and have to fit" {
  with_server(() => {
    _ = form_group([enroll("ann")])
    draw_lottery()
    usual = usual_schedule()
    past = Schedule { ..usual, groups_due: march(1), picking_opens: march(2) }
    expect outcome(put_schedule(past)) == "409 turns_fixed"
    expect outcome(put_schedule(Schedule { ..usual, swaps_open: march(3) + 9m }))
      == "409 turns_dont_fit"
    expect outcome(put_schedule(Schedule { ..usual, turn_seconds: 60 })) == "200"
    expect outcome(put_schedule(usual)) == "200"

    go_to(march(3))
    expect outcome(put_schedule(Schedule { ..usual, turn_seconds: 60 })) == "409 turns_fixed"
    expect outcome(put_schedule(Schedule { ..usual, picking_opens: march(3) + 1h }))
      == "409 turns_fixed"
    expect outcome(put_schedule(Schedule { ..usual, closes: march(20) })) == "200"
  })
}
