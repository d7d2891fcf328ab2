import json
import server/scenarios { kill, move_clock, start }
import ./campus {
  draw_lottery, enroll, form_group, go_to, march, outcome, put_schedule, staff, usual_schedule,
  with_server, choose, put_suite, wish,
}

with scenarios

test "staff set the schedule, and a student reads it" {
  with_server(() => {
    ann = enroll("ann")
    expect ann.get("/schedule").status() == 404
    expect put_schedule(usual_schedule()).status() == 200
    expect ann.get("/schedule").body == json.encode(usual_schedule())
  })
}

test "a schedule's times have to be in order, and its turns have to take time" {
  with_server(() => {
    body = json.encode(usual_schedule())
    for (good, bad) in [("03-02", "03-03"), ("03-03", "03-04"), ("03-04", "03-09"), ("600", "0")] {
      expect staff().put("/schedule", body.replace(good, bad)).status() == 400
    }
  })
}

test "after the draw, turns can be moved only while they're all to come, and have to fit" {
  with_server(() => {
    _ = form_group([enroll("ann")])
    draw_lottery()
    usual = usual_schedule()
    past = Schedule { ..usual, groups_due: march(1), picking_opens: march(2) }
    expect outcome(put_schedule(past)) == "409 turns_fixed"
    expect outcome(put_schedule(Schedule { ..usual, swaps_open: march(3) + 9m }))
      == "409 turns_dont_fit"
    expect outcome(put_schedule(Schedule { ..usual, turn_seconds: 60 })) == "200"
    expect outcome(put_schedule(usual)) == "200"

    go_to(march(3))
    expect outcome(put_schedule(Schedule { ..usual, turn_seconds: 60 })) == "409 turns_fixed"
    expect outcome(put_schedule(Schedule { ..usual, picking_opens: march(3) + 1h }))
      == "409 turns_fixed"
    expect outcome(put_schedule(Schedule { ..usual, closes: march(20) })) == "200"
  })
}

test "turns stay fixed after a pick or a list's result, though the clock is set back" {
  picks = each(true, false)
  with_server(() => {
    ann = enroll("ann")
    _ = form_group([ann])
    expect put_suite("oak", 1).status() == 201 and put_suite("fir", 2).status() == 201
    if not picks { expect wish(ann, "fir").status() == 200 }
    draw_lottery()
    go_to(march(3) + 1m)
    if picks {
      expect choose(ann, "oak").status() == 200
    } else {
      expect ann.get("/group/wishes").text_at("status") == "unmet"
    }

    move_clock(-1h)
    usual = usual_schedule()
    for _ in 0..2 {
      expect outcome(put_schedule(Schedule { ..usual, picking_opens: march(3) + 1h }))
        == "409 turns_fixed"
      expect outcome(put_schedule(Schedule { ..usual, turn_seconds: 60 })) == "409 turns_fixed"
      kill()
      start([])
    }

    expect outcome(put_schedule(Schedule { ..usual, closes: march(20) })) == "200"
  })
}
