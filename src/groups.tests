import server/scenarios
import ./campus { enroll, outcome, staff, with_server }

with scenarios

test "a student is in one group at a time, which ends when its last member leaves" {
  with_server(() => {
    ann = enroll("ann")
    expect outcome(ann.get("/group")) == "404 no_group"
    id = ann.post("/group", "").text_at("id")
    expect outcome(ann.post("/group", "")) == "409 already_in_group"
    expect ann.get("/group").json_at("members") == `[{"id":"ann","name":"Student ann"}]`
    expect staff().get("/groups").text_at("items.0.id") == id

    expect ann.delete("/group").status() == 204
    expect outcome(ann.delete("/group")) == "404 no_group"
    expect staff().get("/groups").int_at("items.size") == 0
    expect ann.post("/group", "").text_at("id") != id
  })
}
