import json
import tasks
import server/scenarios { count_writes_containing, set_disk_fault, wait }
import ./campus {
  bearer, coordinator, enroll, form_group, outcome, send_invitation, staff, with_server,
}

with scenarios

test "a student signs in with the token from their enrollment, which isn't stored" {
  with_server(() => {
    token = staff().post("/students", `{"id":"ann","name":"Ann Lee"}`).text_at("token")
    expect bearer("ann", token).get("/me").text_at("name") == "Ann Lee"
    expect count_writes_containing("Ann Lee") > 0 and count_writes_containing(token) == 0
  })
}

test "an id belongs to one student, and can't be an official's" {
  with_server(() => {
    _ = enroll("ann")
    expect outcome(staff().post("/students", `{"id":"ann","name":"Ann"}`)) == "409 id_taken"
    for id in ["Ann", "staff:sam", ""] {
      expect staff().post("/students", `{"name":"Ann","id":"` + id + `"}`).status() == 400
    }
  })
}

test "an id has up to 64 bytes, and a name up to 200 that aren't all blank" {
  with_server(() => {
    for (id, name, status) in [
      ("a".repeat(65), "n".repeat(200), 400),
      ("a".repeat(64), "n".repeat(201), 400),
      ("a".repeat(64), " ".repeat(200), 400),
      ("a".repeat(64), "n".repeat(200), 201),
    ] {
      body = json.object().put("id", id).put("name", name).finish()
      expect staff().post("/students", body).status() == status
    }
  })
}

test "a new token that a full disk can't save is refused, and the old one still works" {
  with_server(() => {
    ann = enroll("ann")
    set_disk_fault(:full)
    expect staff().post("/students/ann/token", "").status() == 507
    expect ann.get("/me").status() == 200

    set_disk_fault(:ok)
    wait(1m)
    expect staff().post("/students/ann/token", "").status() == 200
    expect ann.get("/me").status() == 401
  })
}

test "a new token ends the old one, whether the student or staff asked for it" {
  with_server(() => {
    first = enroll("ann")
    second = bearer("ann", first.post("/me/token", "").text_at("token"))
    expect first.get("/me").status() == 401 and second.get("/me").status() == 200

    third = bearer("ann", staff().post("/students/ann/token", "").text_at("token"))
    expect second.get("/me").status() == 401 and third.get("/me").status() == 200
    expect staff().post("/students/nobody/token", "").status() == 404
  })
}

test "a request that began before its token was replaced saves nothing" {
  with_server(() => {
    (ann, bo) = (enroll("ann"), enroll("bo"))
    _ = form_group([ann])

    // Ann's old token still signs in while the new one is on its way to the disk.
    set_disk_fault(:slow(2s))
    (_, invited) = tasks.all(
      () => staff().post("/students/ann/token", ""),
      () => {
        wait(1s)
        send_invitation(ann, "bo")
      },
    )

    expect outcome(invited) == "401 token_replaced"
    expect bo.get("/invitations").int_at("items.size") == 0
  })
}

test "officials list the students in pages" {
  with_server(() => {
    for id in ["cy", "ann", "bo"] { _ = enroll(id) }
    first = coordinator().get("/students?limit=2")
    expect first.text_at("items.0.id") == "ann" and first.int_at("items.size") == 2

    last = staff().get("/students?limit=2&from={first.text_at("next")}")
    expect last.body == `{"items":[{"id":"cy","name":"Student cy"}],"next":null}`
  })
}
