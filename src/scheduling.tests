import json
import server/scenarios
import ./campus { enroll, put_schedule, staff, usual_schedule, with_server }

with scenarios

test "staff set the schedule, and a student reads it" {
  with_server(() => {
    ann = enroll("ann")
    expect ann.get("/schedule").status() == 404
    expect put_schedule(usual_schedule()).status() == 200
    expect ann.get("/schedule").body == json.encode(usual_schedule())
  })
}

test "a schedule's times have to be in order, and its turns have to take time" {
  with_server(() => {
    body = json.encode(usual_schedule())
    for (good, bad) in [("03-02", "03-03"), ("03-03", "03-04"), ("03-04", "03-09"), ("600", "0")] {
      expect staff().put("/schedule", body.replace(good, bad)).status() == 400
    }
  })
}
