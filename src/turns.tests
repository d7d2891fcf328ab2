import server/scenarios { TestClient, kill, start, wait }
import ./campus {
  choose, coordinator, draw_lottery, enroll, form_group, go_to, join, march, outcome, put_schedule,
  put_suite, send_invitation, staff, usual_schedule, wish, with_server,
}
import ./schedule { Schedule }

with scenarios

fn enter_suites() {
  for id in ["elm", "oak", "yew"] { expect put_suite(id, 1).status() == 201 }
  expect put_suite("ash", 1, accessible: true).status() == 201
  expect put_suite("birch", 2).status() == 201
}

// Draws the lottery for three groups of one, and returns them in their order.
fn three_in_line(cutoff: Moment = march(10)) -> (TestClient, TestClient, TestClient) {
  enter_suites()
  students = [enroll("a"), enroll("b"), enroll("c")]
  for student in students { _ = form_group([student]) }
  draw_lottery()
  expect put_schedule(Schedule { ..usual_schedule(), accessible_cutoff: cutoff }).status() == 200
  [ann, bo, cy] = students.sorted_by(it => it.get("/group").int_at("number")) else panic("three")
  (ann, bo, cy)
}

fn start_of(turn: Int) -> Moment { march(3) + 10m * (turn - 1) }

fn leave_list(member: TestClient, suites: Str, or_any: Bool = false) {
  expect wish(member, suites, or_any).text_at("status") == "waiting"
}

// Each one's status and any suite, as in "granted oak, waiting".
fn results(students: [TestClient]) -> Text {
  students
    .map(student => {
      (status, group) = (student.get("/group/wishes").text_at("status"), student.get("/group"))
      if group.json_at("suite") == "null" { status } else { "{status} {group.text_at("suite")}" }
    })
    .join(", ")
}

fn vacancies() -> Text {
  listed = staff().get("/suites")
  items = List.filled_by(Size(listed.int_at("items.size")), i => "items.{i}")
  vacant = items.filter(item => listed.json_at("{item}.vacant") == "true")
  vacant.map(item => listed.text_at("{item}.id")).join(" ")
}

fn statuses_for_staff() -> Text {
  listed = staff().get("/groups")
  by_number = [0, 1, 2].sorted_by(i => listed.int_at("items.{i}.number"))
  by_number.map(i => listed.text_at("items.{i}.wishes")).join(" ")
}

test "each list takes its best suite when its turn starts" {
  with_server(() => {
    (ann, bo, cy) = three_in_line()
    leave_list(ann, "oak elm")
    leave_list(bo, "oak birch yew elm")
    leave_list(cy, "oak", or_any: true)
    expect results([ann, bo, cy]) == "waiting, waiting, waiting"
    expect vacancies() == "ash birch elm oak yew"

    go_to(start_of(1))
    expect vacancies() == "ash birch elm yew"
    expect results([ann, bo]) == "granted oak, waiting"
    expect outcome(choose(ann, "elm")) == "409 already_housed"

    go_to(start_of(3))
    expect statuses_for_staff() == "granted granted granted"
    expect results([bo, cy]) == "granted yew, granted elm"
  })
}

test "a list follows its turn when staff move it, and runs with no request" {
  picking_opens = march(3) + each(-1h, 1h)
  with_server(() => {
    (ann, _, _) = three_in_line()
    leave_list(ann, "oak")
    expect put_schedule(Schedule { ..usual_schedule(), picking_opens }).status() == 200
    go_to(picking_opens - 2s)
    expect results([ann]) == "waiting"
    wait(2100ms)

    kill()
    go_to(march(2))
    start([])
    expect results([ann]) == "granted oak"
  })
}

type Twist = still_approved | withdrawn | early_cutoff

test "a list wins an accessible suite only if its group could pick that at its turn" {
  twist = each(Twist.all)
  with_server(() => {
    (ann, bo, _) = three_in_line(if twist is :early_cutoff { march(3) } else { march(10) })
    expect coordinator().put("/approvals/{bo.name}", "").status() == 204
    leave_list(ann, "ash elm")
    leave_list(bo, "ash oak")
    go_to(start_of(1) + 5m)
    if twist is :withdrawn {
      expect coordinator().delete("/approvals/{bo.name}").status() == 204
    }

    go_to(start_of(2))
    expect results([ann, bo]) == match twist {
      :still_approved => "granted elm, granted ash"
      :withdrawn => "granted elm, granted oak"
      :early_cutoff => "granted ash, granted oak"
    }
  })
}

test "a list goes by the group and the suites as they are at its turn" {
  eve_leaves = each(false, true)
  with_server(() => {
    enter_suites()
    (dee, eve, flo) = (enroll("dee"), enroll("eve"), enroll("flo"))
    group = form_group([dee])
    leave_list(dee, "elm")
    for id in ["eve", "flo"] { expect send_invitation(dee, id).status() == 201 }
    expect join(eve, group).status() == 200
    by_dee = `{"suites":["elm"],"or_any":false,"set_by":"dee","status":"waiting"}`
    expect eve.get("/group/wishes").body == by_dee
    expect outcome(flo.get("/group/wishes")) == "404 no_group"
    expect wish(eve, "elm elm").status() == 400
    expect outcome(wish(eve, "elm pine")) == "404 no_suite"
    expect eve.get("/group/wishes").body == by_dee

    leave_list(eve, "yew oak birch elm")
    draw_lottery()
    expect staff().delete("/suites/yew").status() == 204
    if eve_leaves { expect eve.delete("/group").status() == 204 }
    expect dee.get("/group/wishes").body
      == `{"suites":["yew","oak","birch","elm"],"or_any":false,"set_by":"eve","status":"waiting"}`
    go_to(start_of(1))
    expect results([dee]) == if eve_leaves { "granted oak" } else { "granted birch" }
  })
}

test "late groups' lists run in the order that the groups were started" {
  with_server(() => {
    _ = three_in_line()
    (dee, eve, flo) = (enroll("dee"), enroll("eve"), enroll("flo"))
    _ = (form_group([eve]), form_group([dee]))
    leave_list(dee, "elm oak")
    leave_list(eve, "elm")
    expect send_invitation(eve, "flo").status() == 201
    go_to(start_of(4) - 1s)
    expect results([eve, dee]) == "waiting, waiting"
    go_to(start_of(4))
    expect flo.get("/invitations").int_at("items.size") == 0
    expect results([eve, dee]) == "granted elm, granted oak"

    _ = form_group([flo])
    expect outcome(wish(flo, "yew")) == "409 turn_started"
    expect results([flo]) == "none"
  })
}

test "with or_any, a list takes the first vacant suite that isn't accessible, and runs only once" {
  ann_clears = each(false, true)
  with_server(() => {
    (ann, bo, cy) = three_in_line(cutoff: march(2))
    expect staff().delete("/suites/yew").status() == 204
    for student in [ann, bo, cy] { leave_list(student, "", or_any: true) }
    if ann_clears {
      expect wish(ann, "").body == `{"suites":[],"or_any":false,"set_by":null,"status":"none"}`
    }

    expected = if ann_clears {
      "none, granted elm, granted oak"
    } else {
      "granted elm, granted oak, unmet"
    }

    go_to(start_of(3))
    expect results([ann, bo, cy]) == expected
    expect put_suite("yew", 1).status() == 201
    wait(2s)
    expect vacancies() == "ash birch yew"
    kill()
    start([])
    expect results([ann, bo, cy]) == expected and vacancies() == "ash birch yew"
  })
}
