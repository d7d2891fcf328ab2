import tasks
import server/scenarios
import ./campus {
  choose, coordinator, draw_lottery, enroll, enter_suites, form_group, go_to, join, line_up, march,
  outcome, put_schedule, put_suite, send_invitation, staff, three_in_line, usual_schedule,
  with_server,
}
import ./schedule { Schedule }

with scenarios

test "a group picks once its turn starts, and one that's late holds nobody up" {
  with_server(() => {
    (first, second, _) = three_in_line()
    go_to(march(3) - 1s)
    expect outcome(choose(first, "elm")) == "409 not_your_turn"
    go_to(march(3) + 10m - 1s)
    expect outcome(choose(second, "elm")) == "409 not_your_turn"
    go_to(march(3) + 10m)
    expect choose(second, "elm").text_at("suite") == "elm"
    expect outcome(choose(second, "oak")) == "409 already_housed"

    go_to(march(9) - 1s)
    expect outcome(choose(first, "elm")) == "409 suite_taken"
    expect outcome(choose(first, "ash")) == "404 no_suite"
    go_to(march(9))
    expect outcome(choose(first, "oak")) == "409 draw_closed"
  })
}

test "of two groups that pick one suite at once, one gets it" {
  with_server(() => {
    enter_suites()
    students = line_up(["ann", "bo"])
    go_to(march(4))
    outcomes =
      simulate(only: [], () => tasks.map_index(2, i => outcome(choose(students[i], "elm"))))
    expect outcomes.sorted() == ["200", "409 suite_taken"]
  })
}

test "a pick that races with a member leaving fills the suite, or is refused" {
  with_server(() => {
    (ann, bo) = (enroll("ann"), enroll("bo"))
    _ = form_group([ann, bo])
    expect put_suite("elm", 2).status() == 201
    draw_lottery()
    go_to(march(3))
    outcomes = simulate(
      only: [],
      () => tasks.all(() => outcome(choose(ann, "elm")), () => outcome(bo.delete("/group"))),
    )
    expect outcomes == ("200", "409 already_housed") or outcomes == ("409 wrong_size", "204")
  })
}

test "a group fills its suite exactly, and then neither can change" {
  with_server(() => {
    (ann, bo, cy) = (enroll("ann"), enroll("bo"), enroll("cy"))
    for beds in 1..=3 { expect put_suite("s{beds}", beds).status() == 201 }
    draw_lottery()
    group = form_group([ann, bo])
    expect send_invitation(ann, "cy").status() == 201
    go_to(march(3))
    expect ["s1", "s3", "s2"].map(id => outcome(choose(bo, id)))
      == ["409 wrong_size", "409 wrong_size", "200"]

    expect outcome(join(cy, group)) == "404 no_invitation"
    expect outcome(send_invitation(ann, "cy")) == "409 group_closed"
    expect outcome(ann.delete("/group")) == "409 already_housed"
    expect outcome(put_suite("s2", 3)) == "409 suite_taken"
    expect outcome(staff().delete("/suites/s2")) == "409 suite_taken"
    listed = cy.get("/suites")
    expect [0, 1, 2].map(i => listed.json_at("items.{i}.vacant")) == ["true", "false", "true"]
  })
}

test "until the cutoff, an accessible suite needs a member who is approved now" {
  with_server(() => {
    (ann, bo, cy) = (enroll("ann"), enroll("bo"), enroll("cy"))
    _ = (form_group([ann, bo]), form_group([cy]))
    expect put_suite("double", 2, accessible: true).status() == 201
    expect put_suite("single", 1, accessible: true).status() == 201
    draw_lottery()
    go_to(march(6) - 1m)

    expect outcome(choose(ann, "double")) == "409 suite_reserved"
    for id in ["bo", "cy"] {
      expect coordinator().put("/approvals/{id}", "").status() == 204
    }

    expect outcome(choose(ann, "double")) == "200"

    expect coordinator().delete("/approvals/cy").status() == 204
    expect outcome(choose(cy, "single")) == "409 suite_reserved"
    go_to(march(6))
    expect outcome(choose(cy, "single")) == "200"
  })
}

test "a pick's refusals come in order" {
  with_server(() => {
    (ann, bo, cy) = (enroll("ann"), enroll("bo"), enroll("cy"))
    _ = (form_group([ann]), form_group([bo, cy]))
    expect put_suite("fir", 2).status() == 201
    expect put_suite("box", 2, accessible: true).status() == 201
    expect outcome(choose(ann, "pine")) == "409 not_drawn"
    expect outcome(choose(bo, "fir")) == "409 not_drawn"
    draw_lottery()
    expect put_schedule(Schedule { ..usual_schedule(), accessible_cutoff: march(10) }).status()
      == 200
    expect outcome(choose(ann, "pine")) == "409 not_your_turn"
    go_to(march(3) + 10m * (ann.get("/group").int_at("number") - 1) - 1s)
    expect outcome(choose(ann, "pine")) == "409 not_your_turn"

    go_to(march(3) + 10m)
    expect outcome(choose(bo, "fir")) == "200"
    expect ["pine", "fir", "box"].map(id => outcome(choose(ann, id)))
      == ["404 no_suite", "409 suite_taken", "409 wrong_size"]

    go_to(march(9))
    expect outcome(choose(ann, "pine")) == "409 draw_closed"
    expect outcome(choose(bo, "pine")) == "409 already_housed"
  })
}
