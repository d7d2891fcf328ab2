import json
import tasks
import server/scenarios { TestClient, kill, power_loss, set_disk_fault, start, wait }
import ./campus {
  choose, consent, coordinator, draw_lottery, enroll, enter_suites, form_group, go_to, join, march,
  offer, outcome, put_schedule, put_suite, send_invitation, staff, three_in_line, usual_schedule,
  wish, with_key, with_server,
}
import ./schedule { Schedule }

with scenarios

fn enter_ash() { expect put_suite("ash", 1, accessible: true).status() == 201 }

// `three_in_line`, with the accessible single ash as well.
fn three_and_ash(cutoff: Moment = march(10)) -> (TestClient, TestClient, TestClient) {
  students = three_in_line()
  enter_ash()
  expect put_schedule(Schedule { ..usual_schedule(), accessible_cutoff: cutoff }).status() == 200
  students
}

fn start_of(turn: Int) -> Moment { march(3) + 10m * (turn - 1) }

fn leave_list(member: TestClient, suites: Str, or_any: Bool = false) {
  expect wish(member, suites, or_any).text_at("status") == "waiting"
}

// Each one's status and any suite, as in "granted oak, waiting".
fn results(students: [TestClient]) -> Text {
  students
    .map(student => {
      (status, group) = (student.get("/group/wishes").text_at("status"), student.get("/group"))
      if group.json_at("suite") == "null" { status } else { "{status} {group.text_at("suite")}" }
    })
    .join(", ")
}

fn vacancies() -> Text {
  listed = staff().get("/suites")
  items = List.filled_by(Size(listed.int_at("items.size")), i => "items.{i}")
  vacant = items.filter(item => listed.json_at("{item}.vacant") == "true")
  vacant.map(item => listed.text_at("{item}.id")).join(" ")
}

fn statuses_for_staff() -> Text {
  listed = staff().get("/groups")
  by_number = [0, 1, 2].sorted_by(i => listed.int_at("items.{i}.number"))
  by_number.map(i => listed.text_at("items.{i}.wishes")).join(" ")
}

test "each list takes its best suite when its turn starts" {
  with_server(() => {
    (ann, bo, cy) = three_and_ash()
    leave_list(ann, "oak elm")
    leave_list(bo, "oak birch yew elm")
    leave_list(cy, "oak", or_any: true)
    expect results([ann, bo, cy]) == "waiting, waiting, waiting"
    expect vacancies() == "ash birch elm fir oak yew"

    go_to(start_of(1))
    expect vacancies() == "ash birch elm fir yew"
    expect results([ann, bo]) == "granted oak, waiting"
    expect outcome(choose(ann, "elm")) == "409 already_housed"

    go_to(start_of(3))
    expect statuses_for_staff() == "granted granted granted"
    expect results([bo, cy]) == "granted yew, granted elm"
  })
}

test "a list follows its turn when staff move it, and runs with no request" {
  picking_opens = march(3) + each(-1h, 1h)
  with_server(() => {
    (ann, _, _) = three_and_ash()
    leave_list(ann, "oak")
    expect put_schedule(Schedule { ..usual_schedule(), picking_opens }).status() == 200
    go_to(picking_opens - 2s)
    expect results([ann]) == "waiting"
    wait(2100ms)

    kill()
    go_to(march(2))
    start([])
    expect results([ann]) == "granted oak"
  })
}

type Twist = still_approved | withdrawn | early_cutoff

test "a list wins an accessible suite only if its group could pick that at its turn" {
  twist = each(Twist.all)
  with_server(() => {
    (ann, bo, _) = three_and_ash(if twist is :early_cutoff { march(3) } else { march(10) })
    expect coordinator().put("/approvals/{bo.name}", "").status() == 204
    leave_list(ann, "ash elm")
    leave_list(bo, "ash oak")
    go_to(start_of(1) + 5m)
    if twist is :withdrawn {
      expect coordinator().delete("/approvals/{bo.name}").status() == 204
    }

    go_to(start_of(2))
    expect results([ann, bo]) == match twist {
      :still_approved => "granted elm, granted ash"
      :withdrawn => "granted elm, granted oak"
      :early_cutoff => "granted ash, granted oak"
    }
  })
}

test "a list goes by the group and the suites as they are at its turn" {
  dee_leaves = each(false, true)
  with_server(() => {
    enter_suites()
    enter_ash()
    (dee, eve, flo) = (enroll("dee"), enroll("eve"), enroll("flo"))
    group = form_group([dee])
    leave_list(dee, "elm")
    for id in ["eve", "flo"] { expect send_invitation(dee, id).status() == 201 }
    expect join(eve, group).status() == 200
    by_dee = `{"suites":["elm"],"or_any":false,"set_by":"dee","status":"waiting"}`
    expect eve.get("/group/wishes").body == by_dee
    expect outcome(flo.get("/group/wishes")) == "404 no_group"
    expect wish(eve, "elm elm").status() == 400
    expect outcome(wish(eve, "elm pine")) == "404 no_suite"
    expect eve.get("/group/wishes").body == by_dee

    leave_list(eve, "yew oak birch elm")
    draw_lottery()
    expect staff().delete("/suites/yew").status() == 204
    if dee_leaves { expect dee.delete("/group").status() == 204 }
    expect eve.get("/group/wishes").body
      == `{"suites":["yew","oak","birch","elm"],"or_any":false,"set_by":"eve","status":"waiting"}`
    go_to(start_of(1))
    expect results([eve]) == if dee_leaves { "granted oak" } else { "granted birch" }
  })
}

test "a suite that's removed and entered again counts as it is at the turn" {
  with_server(() => {
    for (id, beds) in [("elm", 1), ("yew", 1), ("oak", 2)] {
      expect put_suite(id, beds).status() == 201
    }

    ann = enroll("ann")
    _ = form_group([ann])
    leave_list(ann, "elm oak yew")
    draw_lottery()
    for (id, beds) in [("elm", 2), ("oak", 1)] {
      expect staff().delete("/suites/{id}").status() == 204 and put_suite(id, beds).status() == 201
    }

    go_to(start_of(1))
    expect results([ann]) == "granted oak"
    expect ann.get("/group/wishes").json_at("suites") == `["elm","oak","yew"]`
  })
}

test "late groups' lists run in the order that the groups were started" {
  with_server(() => {
    _ = three_and_ash()
    (dee, eve, flo) = (enroll("dee"), enroll("eve"), enroll("flo"))
    _ = (form_group([eve]), form_group([dee]))
    leave_list(dee, "elm oak")
    leave_list(eve, "elm")
    expect send_invitation(eve, "flo").status() == 201
    go_to(start_of(4) - 1s)
    expect results([eve, dee]) == "waiting, waiting"
    go_to(start_of(4))
    expect flo.get("/invitations").int_at("items.size") == 0
    expect results([eve, dee]) == "granted elm, granted oak"

    _ = form_group([flo])
    expect outcome(wish(flo, "yew")) == "409 turn_started"
    expect results([flo]) == "none"
  })
}

test "with or_any, a list takes the first vacant suite that isn't accessible, and runs only once" {
  ann_clears = each(false, true)
  with_server(() => {
    (ann, bo, cy) = three_and_ash(cutoff: march(2))
    expect staff().delete("/suites/yew").status() == 204
    for student in [ann, bo, cy] { leave_list(student, "", or_any: true) }
    if ann_clears {
      expect wish(ann, "").body == `{"suites":[],"or_any":false,"set_by":null,"status":"none"}`
    }

    expected = if ann_clears {
      "none, granted elm, granted oak"
    } else {
      "granted elm, granted oak, unmet"
    }

    go_to(start_of(3))
    expect results([ann, bo, cy]) == expected
    expect put_suite("yew", 1).status() == 201
    wait(2s)
    expect vacancies() == "ash birch fir yew"
    kill()
    start([])
    expect results([ann, bo, cy]) == expected and vacancies() == "ash birch fir yew"
  })
}

test "an overdue pick can't get ahead of a list whose turn has started" {
  with_server(() => {
    (ann, bo, _) = three_and_ash()
    leave_list(bo, "oak")
    go_to(start_of(2))
    expect outcome(choose(ann, "oak")) == "409 suite_taken"
    expect results([ann, bo]) == "none, granted oak"
  })
}

test "a group whose list is unmet picks by hand" {
  with_server(() => {
    (ann, bo, _) = three_and_ash()
    leave_list(bo, "oak")
    go_to(start_of(2) - 1s)
    expect outcome(choose(ann, "oak")) == "200"
    go_to(start_of(2))
    expect results([ann, bo]) == "none oak, unmet"
    expect outcome(wish(bo, "elm")) == "409 turn_started"
    expect outcome(choose(bo, "elm")) == "200"
    expect statuses_for_staff() == "none unmet none"
  })
}

test "after an outage, each list is judged as of its own turn" {
  with_server(() => {
    (ann, bo, cy) = three_and_ash(cutoff: march(3) + 15m)
    for student in [ann, bo, cy] { leave_list(student, "ash oak elm") }
    kill()
    go_to(march(10))
    start([])
    expect outcome(staff().delete("/suites/oak")) == "409 suite_taken"
    expect results([ann, bo, cy]) == "granted oak, granted elm, granted ash"
    kill()
    start([])
    expect results([ann, bo, cy]) == "granted oak, granted elm, granted ash"
  })
}

test "a suite that an overdue list wins can be offered in a swap at once" {
  with_server(() => {
    (ann, bo, _) = three_and_ash()
    for student in [ann, bo] { leave_list(student, "elm oak") }
    go_to(march(4))
    swap = offer(ann, "{ann.name} elm oak, {bo.name} oak elm").text_at("id")
    expect consent(bo, swap).text_at("status") == "done"
    expect results([ann, bo]) == "granted oak, granted elm"
  })
}

type Rival = pick | late_pick | leaving | removal | resizing | withdrawal | rescheduling

test "no request gets ahead of a list, though several come as its turn starts" {
  with_server(() => {
    (ann, _, _) = three_and_ash()
    (dee, eve, flo) = (enroll("dee"), enroll("eve"), enroll("flo"))
    for student in [flo, eve, dee] { _ = form_group([student]) }
    expect coordinator().put("/approvals/dee", "").status() == 204
    for student in [eve, dee] { leave_list(student, "ash oak") }
    released = Schedule { ..usual_schedule(), accessible_cutoff: march(2) }
    go_to(start_of(4))
    _ = simulate(only: [], () => tasks.map_index(Rival.all.size, i => match Rival.all[i] {
      :pick => expect outcome(choose(ann, "oak")) == "409 suite_taken"
      :late_pick => expect outcome(choose(flo, "oak")) == "409 suite_taken"
      :leaving => expect outcome(eve.delete("/group")) == "409 already_housed"
      :removal => expect outcome(staff().delete("/suites/ash")) == "409 suite_taken"
      :resizing => expect outcome(put_suite("oak", 2)) == "409 suite_taken"
      :withdrawal => expect outcome(coordinator().delete("/approvals/dee")) == "204"
      :rescheduling => expect outcome(put_schedule(released)) == "200"
    }))

    expect results([eve, dee]) == "granted oak, granted ash"
  })
}

test "a list that's still on its way to the disk when its turn starts goes ahead of a pick" {
  with_server(() => {
    (ann, bo, _) = three_and_ash()
    go_to(start_of(2) - 1s)
    set_disk_fault(:slow(3s))
    (_, picked) = tasks.all(
      () => leave_list(bo, "oak"),
      () => {
        wait(1500ms)
        outcome(choose(ann, "oak"))
      },
    )

    expect picked == "409 suite_taken" and results([bo]) == "granted oak"
  })
}

test "a write that waited for a list is done once, however often its key is sent" {
  with_server(() => {
    (ann, bo, _) = three_and_ash()
    leave_list(bo, "oak")
    go_to(start_of(2))
    keyed = with_key(ann, "pick")
    for _ in 0..2 { expect choose(keyed, "elm").text_at("suite") == "elm" }
  })
}

type Sighting = read | vacancy | refusal

test "a list's result that was seen stands if the power fails and the clock goes back" {
  sighting = each(Sighting.all)
  with_server(() => {
    (ann, bo, cy) = three_and_ash()
    for student in [bo, cy] { leave_list(student, "oak") }
    go_to(start_of(3))
    match sighting {
      :read => expect results([cy]) == "unmet"
      :vacancy => expect vacancies() == "ash birch elm fir yew"
      :refusal => expect outcome(choose(ann, "oak")) == "409 suite_taken"
    }

    power_loss()
    go_to(march(2))
    start([])
    for student in [bo, cy] { expect outcome(wish(student, "elm")) == "409 turn_started" }
    expect results([bo, cy]) == "granted oak, unmet"
  })
}

test "while a list's result can't be saved, nothing shows it or gets ahead of it" {
  set_time_limit(120s)
  with_server(() => {
    (ann, bo, _) = three_and_ash()
    leave_list(bo, "oak")
    set_disk_fault(:full)
    go_to(start_of(2))
    for path in ["/group/wishes", "/group", "/suites"] { expect bo.get(path).status() == 504 }
    expect choose(ann, "oak").status() == 507
    expect bo.get("/me").status() == 200

    set_disk_fault(:ok)
    expect results([bo]) == "granted oak"
  })
}

test "2,000 overdue lists all run in turn order" {
  set_time_limit(10m)
  with_server(() => {
    singles = List.filled_by(2_000, i => "s{(i + 1).zero_pad(4)}")
    best_first = singles[1_950..].reversed()
    _ = tasks.map_index(2_000, max_tasks: 50, i => {
      expect put_suite(singles[i], 1).status() == 201
    })

    _ = tasks.map_index(2_000, max_tasks: 50, i => {
      student = enroll("student-{i}")
      _ = form_group([student])
      leave_list(student, best_first.join(" "), or_any: true)
    })

    expect put_schedule(Schedule { ..usual_schedule(), swaps_open: march(20), closes: march(25) })
        .status()
      == 200
    go_to(march(2))
    expect staff().post("/lottery", "").status() == 201
    kill()
    go_to(start_of(2_001))
    start([])

    by_number = best_first + copy singles[..1_950]
    var from = ""
    for page in 0..10 {
      listed = json.parse(staff().get("/groups?limit=200&from={from}").body)
      groups = listed.at("items").items().list()
      expect groups.size == 200
      for group in groups {
        expect group.at("wishes").text() == "granted"
        expect group.at("suite").text() == by_number[group.at("number").int() - 1]
      }

      if page < 9 { from = listed.at("next").text() }
    }
  })
}
