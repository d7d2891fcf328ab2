import tasks
import server/scenarios { TestClient, kill, set_disk_fault, start, wait }
import ./campus {
  choose, draw_lottery, enroll, form_group, go_to, join, march, outcome, put_suite, send_invitation,
  staff, wish, with_server,
}

with scenarios

const no_list = `{"suites":[],"or_any":false,"set_by":null,"status":"none"}`

test "any member replaces or clears the list, and staff see only its status" {
  with_server(() => {
    (ann, bo) = (enroll("ann"), enroll("bo"))
    _ = form_group([ann, bo])
    expect put_suite("ash", 1, accessible: true).status() == 201
    expect put_suite("oak", 3).status() == 201
    expect ann.get("/group/wishes").body == no_list

    listed = `{"suites":["oak","ash"],"or_any":false,"set_by":"ann","status":"waiting"}`
    expect wish(ann, "oak ash").body == listed and bo.get("/group/wishes").body == listed
    expect staff().get("/groups").json_at("items.0")
      == ann.get("/group").body.trim_suffix("}") + `,"wishes":"waiting"}`

    draw_lottery()
    expect wish(bo, "", or_any: true).body
      == `{"suites":[],"or_any":true,"set_by":"bo","status":"waiting"}`
    expect wish(ann, "").body == no_list and bo.get("/group/wishes").body == no_list
    expect staff().get("/groups").text_at("items.0.wishes") == "none"
  })
}

test "a list's refusals come in order, and change nothing" {
  with_server(() => {
    ann = enroll("ann")
    ids = List.filled_by(51, i => "s{i}")
    for id in ids { expect put_suite(id, 1).status() == 201 }
    for body in [`{"suites":[]}`, `{"or_any":true}`, `{"suites":null,"or_any":true}`] {
      expect ann.put("/group/wishes", body).status() == 400
    }

    expect wish(ann, "s1 s2 s1").status() == 400 and wish(ann, ids.join(" ")).status() == 400
    expect outcome(wish(ann, "pine")) == "404 no_group"

    _ = form_group([ann])
    draw_lottery()
    go_to(march(3) - 1s)
    longest = wish(ann, ids[..50].join(" "))
    expect longest.int_at("suites.size") == 50
    expect outcome(wish(ann, "s1 pine")) == "404 no_suite"
    expect ann.get("/group/wishes").body == longest.body
    expect wish(ann, "").status() == 200

    go_to(march(3))
    for suites in ["pine", "s1", ""] { expect outcome(wish(ann, suites)) == "409 turn_started" }
    expect choose(ann, "s1").status() == 200
    go_to(march(3) - 1h)
    expect outcome(wish(ann, "s2")) == "409 turn_started"
    expect ann.get("/group/wishes").body == no_list
  })
}

test "a list stays with its group, and only current members reach it" {
  with_server(() => {
    (dee, eve) = (enroll("dee"), enroll("eve"))
    expect put_suite("elm", 1).status() == 201
    group = form_group([dee])
    by_dee = wish(dee, "elm").body
    expect send_invitation(dee, "eve").status() == 201
    expect outcome(eve.get("/group/wishes")) == "404 no_group"
    expect join(eve, group).status() == 200 and eve.get("/group/wishes").body == by_dee
    listed = wish(eve, "elm").body
    expect dee.delete("/group").status() == 204

    expect outcome(dee.get("/group/wishes")) == "404 no_group"
    expect outcome(wish(dee, "")) == "404 no_group"
    _ = form_group([dee])
    expect dee.get("/group/wishes").body == no_list and wish(dee, "").status() == 200
    expect eve.get("/group/wishes").body == listed
    expect eve.delete("/group").status() == 204
  })
}

// ## When a member leaves

// Ann, Bo and Mal are the only group, and Ann has listed the triple pine and the double fir.
fn three_with_a_list() -> (TestClient, TestClient, TestClient) {
  (ann, bo, mal) = (enroll("ann"), enroll("bo"), enroll("mal"))
  for (id, beds) in [("pine", 3), ("fir", 2), ("shed", 2)] {
    expect put_suite(id, beds).status() == 201
  }

  _ = form_group([ann, bo, mal])
  expect wish(ann, "pine fir").status() == 200
  (ann, bo, mal)
}

fn are_all_vacant() -> Bool { not staff().get("/suites").contains(`"vacant":false`) }

test "a waiting list ends when its author leaves" {
  with_server(() => {
    (ann, _, mal) = three_with_a_list()
    draw_lottery()
    expect wish(mal, "shed", or_any: true).status() == 200
    go_to(march(3) - 1s)
    expect mal.delete("/group").status() == 204
    expect ann.get("/group/wishes").body == no_list
    expect staff().get("/groups").text_at("items.0.wishes") == "none"

    go_to(march(3))
    expect are_all_vacant()
    kill()
    start([])
    expect are_all_vacant() and choose(ann, "fir").status() == 200
  })
}

test "a list doesn't run if its author's leaving is still on its way to the disk at the turn" {
  with_server(() => {
    (ann, _, mal) = three_with_a_list()
    draw_lottery()
    expect wish(mal, "shed").status() == 200
    go_to(march(3) - 1s)
    set_disk_fault(:slow(3s))
    (left, seen) = tasks.all(
      () => outcome(mal.delete("/group")),
      () => {
        wait(1500ms)
        ann.get("/group/wishes").body
      },
    )

    expect left == "204" and seen == no_list and are_all_vacant()
  })
}

test "a list outlasts any member but the last who sent it" {
  is_resent = each(false, true)
  with_server(() => {
    (ann, bo, mal) = three_with_a_list()
    draw_lottery()
    if is_resent {
      expect wish(mal, "shed").status() == 200 and wish(bo, "shed").status() == 200
    }

    go_to(march(3) - 1s)
    expect mal.delete("/group").status() == 204
    expect ann.get("/group/wishes").body
      == if is_resent {
        `{"suites":["shed"],"or_any":false,"set_by":"bo","status":"waiting"}`
      } else {
        `{"suites":["pine","fir"],"or_any":false,"set_by":"ann","status":"waiting"}`
      }

    go_to(march(3))
    expect ann.get("/group").text_at("suite") == if is_resent { "shed" } else { "fir" }
  })
}

test "a list that has run outlasts its author" {
  with_server(() => {
    (ann, _, mal) = three_with_a_list()
    draw_lottery()
    expect wish(mal, "shed").status() == 200
    go_to(march(3))
    expect mal.delete("/group").status() == 204
    expect ann.get("/group/wishes").body
      == `{"suites":["shed"],"or_any":false,"set_by":"mal","status":"unmet"}`
  })
}

test "a list doesn't come back with its author" {
  with_server(() => {
    (ann, _, mal) = three_with_a_list()
    expect wish(mal, "pine").status() == 200 and mal.delete("/group").status() == 204
    expect send_invitation(ann, "mal").status() == 201
    expect join(mal, ann.get("/group").text_at("id")).status() == 200
    expect ann.get("/group/wishes").body == no_list
    draw_lottery()
    go_to(march(3))
    expect are_all_vacant()
  })
}
