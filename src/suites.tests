import json
import tasks
import server/scenarios { anonymous, kill, set_disk_fault, start }
import ./campus {
  bearer, choices, choose, coordinator, enroll, enter_suites, form_group, go_to, join, march,
  outcome, put_schedule, put_suite, send_invitation, staff, suite_ids, three_in_line,
  usual_schedule, wish, with_server, wording,
}
import ./schedule { Schedule }

with scenarios

test "staff enter a suite, and correct it after a crash" {
  with_server(() => {
    expect put_suite("elm-1", 2).status() == 201
    kill()
    start([])
    corrected = put_suite("elm-1", 3, accessible: true)
    expect corrected.status() == 200
    expect corrected.int_at("beds") == 3 and corrected.json_at("accessible") == "true"
  })
}

test "a suite has 1 to 50 beds and a plain id" {
  with_server(() => {
    expect [0, 1, 50, 51].map(beds => put_suite("s{beds}", beds).status()) == [400, 201, 201, 400]
    expect put_suite("Elm", 2).status() == 400
  })
}

test "entering a suite with a bad id says what an id must be" {
  with_server(() => {
    for id in ["Elm-1", "elm%201", "a".repeat(65)] {
      refused = put_suite(id, 1)
      expect outcome(refused) == "400 bad_request"
      expect refused.text_at("message")
        == "id: must be 1 to 64 lower-case letters, digits, hyphens or underscores"
    }

    expect suite_ids(staff().get("/suites")) == ""
    expect put_suite("a".repeat(64), 1).status() == 201
    body = `{"name":"Elm","beds":2,"accessible":false}`
    expect outcome(enroll("ann").put("/suites/Elm-1", body)) == "403 wrong_role"
    expect staff().delete("/suites/Elm-1").status() == 404
  })
}

test "the library refuses a few ids of suites in its own words" {
  with_server(() => {
    expect wording(put_suite("%EF%BF%BD", 1)) == "404 not_found: id: it wasn't found"
    for id in [".%5C", "a%3B.."] { expect outcome(put_suite(id, 1)) == "400 odd_path" }
    for id in ["elm%EF%BF%BD", "a.%5C", "a%3Bb"] {
      expect outcome(put_suite(id, 1)) == "400 bad_request"
    }

    expect suite_ids(staff().get("/suites")) == ""
  })
}

// The library looks for . and .. between backslashes and semicolons too.
fn has_dot_segment(id: Str) -> Bool {
  id.replace(";", "\\").split('\\').any(piece => piece == "." or piece == "..")
}

// Any other path isn't one of a suite, or is refused before it reaches the handler.
type Segment = Text
  where 1 <= it.size <= 100
    and not has_dot_segment(it)
    and it != "\u{FFFD}"
    and it.bytes.all(byte => byte >= ' ' and byte != 127 and byte != '/')

test "a suite's id is judged as a student's is, in the same words" (id: Segment, is_named: Bool) {
  with_server(() => {
    name = if is_named { "Name" } else { "" }
    enrolled = staff().post("/students", json.object().put("id", id).put("name", name).finish())
    body = json.object().put("name", name).put("beds", 1).put("accessible", false).finish()
    entered = staff().put("/suites/{id.percent_encode()}", body)
    expect entered.status() == enrolled.status()
    expect entered.status() == 201 or entered.body == enrolled.body
  })
}

test "only staff enter suites" {
  with_server(() => {
    body = `{"name":"Elm","beds":2,"accessible":false}`
    expect outcome(coordinator().put("/suites/elm", body)) == "403 wrong_role"
    expect anonymous().put("/suites/elm", body).status() == 401
    expect bearer("eve", "a-token-that-was-never-issued").put("/suites/elm", body).status() == 401
  })
}

test "a student sees the suites that staff haven't removed" {
  with_server(() => {
    for id in ["elm", "oak"] { expect put_suite(id, 2).status() == 201 }
    expect staff().delete("/suites/elm").status() == 204
    expect staff().delete("/suites/elm").status() == 404

    listed = enroll("ann").get("/suites")
    expect listed.int_at("items.size") == 1 and listed.text_at("items.0.name") == "Suite oak"
  })
}

test "a page has 100 suites, or up to 200 if that's asked for" {
  set_time_limit(120s)
  with_server(() => {
    ids = List.filled_by(201, i => "s{i.zero_pad(3)}")
    for id in ids { expect put_suite(id, 1).status() == 201 }
    first = staff().get("/suites")
    expect suite_ids(first) == ids[..100].join(" ")
    rest = staff().get("/suites?limit=200&from={first.text_at("next")}")
    expect suite_ids(rest) == ids[100..].join(" ") and rest.json_at("next") == "null"
    expect suite_ids(staff().get("/suites?limit=200")) == ids[..200].join(" ")
    expect outcome(staff().get("/suites?limit=201")) == "400 bad_request"
  })
}

// ## The suites that a group is offered

test "a group's choices follow its size, with no schedule" {
  with_server(() => {
    enter_suites()
    (dee, eve, flo) = (enroll("dee"), enroll("eve"), enroll("flo"))
    expect outcome(dee.get("/group/suites")) == "404 no_group"
    expect dee.get("/group/suites?limit=0").status() == 400

    group = form_group([dee])
    for id in ["eve", "flo"] { expect send_invitation(dee, id).status() == 201 }
    expect choices(dee) == "elm oak yew"
    expect outcome(eve.get("/group/suites")) == "404 no_group"

    expect join(eve, group).status() == 200
    for student in [dee, eve] { expect choices(student) == "birch fir" }
    expect join(flo, group).status() == 200
    for student in [dee, eve, flo] {
      expect student.get("/group/suites").body == `{"items":[],"next":null}`
    }

    expect flo.delete("/group").status() == 204
    expect choices(dee) == "birch fir"
    for official in [staff(), coordinator()] {
      expect outcome(official.get("/group/suites")) == "403 wrong_role"
    }
  })
}

test "a group sees its choices before its turn, and none once it has a suite" {
  with_server(() => {
    (ann, bo, cy) = three_in_line()
    for student in [ann, bo, cy] { expect choices(student) == "elm oak yew" }
    go_to(march(3))
    expect choose(ann, "oak").status() == 200
    expect choices(ann) == "" and choices(bo) == "elm yew"
    expect outcome(choose(bo, "elm")) == "409 not_your_turn"
    expect suite_ids(bo.get("/suites")) == "birch elm fir oak yew"
  })
}

test "a suite that's on a waiting list is offered until that list takes it" {
  has_outage = each(false, true)
  with_server(() => {
    (_, bo, cy) = three_in_line()
    expect wish(bo, "yew").status() == 200
    if has_outage {
      kill()
      go_to(march(3) + 15m)
      start([])
    } else {
      go_to(march(3) + 5m)
      expect choices(cy) == "elm oak yew"
      go_to(march(3) + 10m)
    }

    expect choices(cy) == "elm oak" and choices(bo) == ""
  })
}

test "groups that look while another picks hold nothing, and see before or after the pick" {
  with_server(() => {
    (ann, bo, cy) = three_in_line()
    go_to(march(4))
    (picked, seen) = simulate(
      only: [],
      () => tasks.all(
        () => outcome(choose(ann, "oak")),
        () => tasks.map_index(2, i => choices([bo, cy][i])),
      ),
    )

    expect picked == "200" and seen.all(it => it == "elm oak yew" or it == "elm yew")
    expect choices(bo) == "elm yew" and choices(cy) == "elm yew"
    expect outcome(choose(cy, "elm")) == "200"
  })
}

test "a group's choices follow staff's changes, and look as they do in GET /suites" {
  with_server(() => {
    (ann, _, _) = three_in_line()
    expect put_suite("fir", 1).status() == 200
    expect staff().delete("/suites/elm").status() == 204
    expect choices(ann) == "fir oak yew"

    (offered, listed) = (ann.get("/group/suites"), ann.get("/suites"))
    expect suite_ids(listed) == "birch fir oak yew"
    for i in 0..3 {
      expect offered.json_at("items.{i}") == listed.json_at("items.{i + 1}")
    }
  })
}

test "after the cutoff, an accessible suite is offered like any other" {
  with_server(() => {
    (ann, _, _) = three_in_line()
    go_to(march(6))
    expect put_suite("ash", 1, accessible: true).status() == 201
    expect choices(ann) == "ash elm oak yew"
  })
}

test "before the cutoff, an accessible suite is offered whoever is approved" {
  is_approved = each(false, true)
  with_server(() => {
    (ann, _, _) = three_in_line()
    expect put_suite("ash", 1, accessible: true).status() == 201
    if is_approved {
      expect coordinator().put("/approvals/{ann.name}", "").status() == 204
    }

    go_to(march(3))
    expect choices(ann) == "ash elm oak yew"
    expect outcome(choose(ann, "ash")) == if is_approved { "200" } else { "409 suite_reserved" }
  })
}

test "nobody is offered a suite from closes on, unless staff extend it" {
  with_server(() => {
    (ann, _, _) = three_in_line()
    dee = enroll("dee")
    _ = form_group([dee])
    expect choices(dee) == "elm oak yew"
    go_to(march(9) - 1s)
    expect choices(ann) == "elm oak yew"
    go_to(march(9))
    for student in [ann, dee] { expect choices(student) == "" }
    expect put_schedule(Schedule { ..usual_schedule(), closes: march(10) }).status() == 200
    for student in [ann, dee] { expect choices(student) == "elm oak yew" }
  })
}

test "a request that waits for a list until closes is offered nothing" {
  with_server(() => {
    (_, bo, cy) = three_in_line()
    expect wish(bo, "yew").status() == 200
    set_disk_fault(:slow(3s))
    go_to(march(9) - 1s)
    expect choices(cy) == ""
  })
}

test "pages of choices are full, however far apart the suites are" {
  set_time_limit(5m)
  is_removed = each(false, true)
  with_server(() => {
    _ = tasks.map_index(2_000, max_tasks: 50, i => {
      beds = if i + 1 is 1 | 700 | 1_400 | 1_900 { 1 } else { 2 }
      expect put_suite("s{(i + 1).zero_pad(4)}", beds).status() == 201
    })

    dee = enroll("dee")
    _ = form_group([dee])
    first = dee.get("/group/suites?limit=2")
    expect suite_ids(first) == "s0001 s0700"
    if is_removed { expect staff().delete("/suites/s0700").status() == 204 }
    last = dee.get("/group/suites?limit=2&from={first.text_at("next")}")
    expect suite_ids(last) == "s1400 s1900" and last.json_at("next") == "null"
    expect dee.get("/group/suites?limit=0").status() == 400
  })
}
