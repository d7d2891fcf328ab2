import tasks
import server/scenarios { set_disk_fault }
import ./campus {
  all_three, ann_and_bo, back_out, choose, consent, coordinator, draw_lottery, enroll, form_group,
  go_to, march, members, move_in, offer, outcome, put_suite, suites_of, three_singles,
  unknown_student, unknown_suite, with_key, with_server, wording,
}

with scenarios

test "only those in a swap can see it or answer it" {
  with_server(() => {
    (ann, bo, cy) = three_singles()
    id = offer(ann, ann_and_bo).text_at("id")
    expect bo.get("/swaps").json_at("items.0.agreed") == `["ann"]`
    expect cy.get("/swaps").int_at("items.size") == 0
    expect cy.get("/swaps/{id}").status() == 404
    expect back_out(cy, id).status() == 404
    expect consent(cy, id).status() == 404

    expect back_out(bo, id).status() == 200
    expect ann.get("/swaps/{id}").text_at("status") == "declined"
    expect outcome(back_out(ann, id)) == "409 swap_ended"
  })
}

test "a proposal has to be a trade that its proposer can make" {
  with_server(() => {
    (ann, _, _) = three_singles()
    for moves in [
      "ann elm oak",
      "ann elm oak, bo oak yew",
      "ann elm elm, bo oak oak",
      "ann elm oak, ann oak elm",
      "ann elm oak, cy elm oak, bo oak elm",
    ] {
      expect offer(ann, moves).status() == 400
    }

    expect outcome(offer(ann, "ann elm oak, zed oak elm")) == "404 no_student"
    expect outcome(offer(ann, "ann elm ash, bo ash elm")) == "404 no_suite"
    expect outcome(offer(ann, "bo oak yew, cy yew oak")) == "403 not_in_swap"
    expect outcome(offer(ann, "ann yew oak, bo oak yew")) == "409 not_your_suite"

    // Ann isn't told that she's wrong about where Bo lives.
    expect outcome(offer(ann, "ann elm yew, bo yew elm")) == "201"
  })
}

test "a proposal's ids are checked a move at a time, after the period and before the proposer" {
  with_server(() => {
    (ann, bo) = (enroll("ann"), enroll("bo"))
    _ = (form_group([ann]), form_group([bo]))
    for id in ["elm", "oak"] { expect put_suite(id, 1).status() == 201 }
    draw_lottery()
    go_to(march(4) - 1s)
    expect choose(ann, "elm").status() == 200 and choose(bo, "oak").status() == 200
    expect outcome(offer(ann, "ann elm pine, zed pine elm")) == "409 not_time_to_swap"
    go_to(march(4))
    expect wording(offer(ann, "ann elm pine, zed pine elm")) == unknown_suite
    expect wording(offer(ann, "zed pine elm, ann elm pine")) == unknown_student
    expect wording(offer(bo, "ann elm oak, zed oak elm")) == unknown_student
  })
}

test "swaps are proposed and agreed in their period, and expire at its end" {
  with_server(() => {
    (ann, bo, _) = three_singles()
    id = offer(ann, ann_and_bo).text_at("id")
    for (moment, refusal, status) in [
      (march(4) - 2m, "409 not_time_to_swap", "open"),
      (march(9), "409 swap_ended", "expired"),
    ] {
      go_to(moment)
      expect outcome(offer(ann, ann_and_bo)) == "409 not_time_to_swap"
      expect outcome(consent(bo, id)) == refusal
      expect ann.get("/swaps/{id}").text_at("status") == status
    }
  })
}

test "a student agrees to 10 open swaps at most, and proposes 100 in all" {
  set_time_limit(120s)
  with_server(() => {
    (ann, bo, _) = three_singles()
    for _ in 0..10 {
      ids = List.filled_by(10, _ => offer(ann, ann_and_bo).text_at("id"))
      expect outcome(offer(ann, ann_and_bo)) == "409 too_many"
      for id in ids { expect back_out(bo, id).status() == 200 }
    }

    expect outcome(offer(ann, ann_and_bo)) == "409 too_many"
    expect outcome(offer(bo, ann_and_bo)) == "201"
  })
}

test "the limit of 10 counts other people's swaps too, once they're agreed to" {
  with_server(() => {
    (ann, bo, cy) = three_singles()
    from_bo = offer(bo, all_three).text_at("id")
    own = List.filled_by(10, _ => offer(ann, ann_and_bo).text_at("id"))
    expect outcome(consent(ann, from_bo)) == "409 too_many"

    expect back_out(ann, own[0]).status() == 200
    expect consent(ann, from_bo).text_at("status") == "open"
    expect outcome(offer(ann, ann_and_bo)) == "409 too_many"
    expect consent(cy, from_bo).text_at("status") == "done"
  })
}

test "a student with 10 open swaps can still give the last consent to another" {
  with_server(() => {
    (ann, bo, cy) = three_singles()
    own = List.filled_by(10, _ => offer(ann, ann_and_bo).text_at("id"))
    expect outcome(consent(ann, offer(cy, "ann elm yew, cy yew elm").text_at("id"))) == "200"
    expect suites_of([ann, bo, cy]) == "yew oak elm"
    for id in own {
      expect ann.get("/swaps/{id}").text_at("status") == "superseded"
    }
  })
}

test "a change of mind that a full disk can't save is refused, and can be sent again" {
  with_server(() => {
    (ann, _, _) = three_singles()
    id = offer(ann, ann_and_bo).text_at("id")
    set_disk_fault(:full)
    expect back_out(ann, id).status() == 507
    expect ann.get("/swaps/{id}").text_at("status") == "open"

    set_disk_fault(:ok)
    scenarios.wait(1m)
    expect back_out(ann, id).text_at("status") == "declined"
  })
}

test "nobody moves until the last student agrees" {
  with_server(() => {
    (ann, bo, cy) = three_singles()
    id = offer(ann, all_three).text_at("id")
    for student in [ann, bo, bo] { expect consent(student, id).text_at("status") == "open" }
    expect suites_of([ann, bo, cy]) == "elm oak yew"
    expect consent(cy, id).text_at("status") == "done"
    expect suites_of([ann, bo, cy]) == "oak yew elm"
    expect outcome(consent(cy, id)) == "409 swap_ended"
  })
}

test "a student can't agree to leave a suite that isn't theirs" {
  with_server(() => {
    (ann, bo, _) = three_singles()
    id = offer(ann, "ann elm yew, bo yew elm").text_at("id")
    expect outcome(consent(bo, id)) == "409 not_your_suite"
  })
}

test "an old agreement doesn't come back when its student does" {
  with_server(() => {
    (ann, bo, cy) = three_singles()
    stale = offer(ann, ann_and_bo).text_at("id")
    for moves in ["ann elm yew, cy yew elm", "ann yew elm, cy elm yew"] {
      expect consent(cy, offer(ann, moves).text_at("id")).text_at("status") == "done"
    }

    expect outcome(consent(bo, stale)) == "409 swap_ended"
    expect bo.get("/swaps/{stale}").text_at("status") == "superseded"
  })
}

test "moving doesn't end a swap that the student hadn't agreed to, and the newest is listed first" {
  with_server(() => {
    (ann, bo, cy) = three_singles()
    later = offer(bo, "bo oak yew, ann yew oak").text_at("id")
    expect consent(cy, offer(ann, "ann elm yew, cy yew elm").text_at("id")).status() == 200
    listed = ann.get("/swaps")
    expect [0, 1].map(i => listed.text_at("items.{i}.status")) == ["done", "open"]

    expect consent(ann, later).status() == 200
    expect suites_of([ann, bo, cy]) == "oak yew elm"
  })
}

test "until the cutoff, a swap has to leave an approved student in an accessible suite" {
  with_server(() => {
    (ann, bo, cy, di) = (enroll("ann"), enroll("bo"), enroll("cy"), enroll("di"))
    move_in([("ramp", [ann, bo]), ("oak", [cy, di])])
    expect consent(cy, offer(bo, "bo ramp oak, cy oak ramp").text_at("id")).status() == 200
    expect members(ann) == ["ann", "cy"]

    leaving = offer(ann, "ann ramp oak, di oak ramp").text_at("id")
    expect outcome(consent(di, leaving)) == "409 suite_reserved"
    expect suites_of([ann, bo, cy, di]) == "ramp oak ramp oak"
    expect coordinator().put("/approvals/di", "").status() == 204
    expect consent(di, leaving).text_at("status") == "done"

    back = offer(ann, "ann oak ramp, di ramp oak").text_at("id")
    expect coordinator().delete("/approvals/ann").status() == 204
    expect outcome(consent(di, back)) == "409 suite_reserved"
    go_to(march(6))
    expect consent(di, back).text_at("status") == "done"
  })
}

test "of two swaps that want one bed at once, one happens and the other moves nobody" {
  with_server(() => {
    (ann, bo, cy) = three_singles()
    with_bo = offer(ann, ann_and_bo).text_at("id")
    with_cy = offer(ann, "ann elm yew, cy yew elm").text_at("id")
    outcomes = simulate(
      only: [],
      () => tasks.all(() => outcome(consent(bo, with_bo)), () => outcome(consent(cy, with_cy))),
    )
    ending = (outcomes.0, outcomes.1, suites_of([ann, bo, cy]))
    expect ending == ("200", "409 swap_ended", "oak elm yew")
      or ending == ("409 swap_ended", "200", "yew oak elm")
  })
}

test "a last consent that races with a change of mind moves everyone or nobody" {
  with_server(() => {
    (ann, bo, _) = three_singles()
    id = offer(ann, ann_and_bo).text_at("id")
    outcomes = simulate(
      only: [],
      () => tasks.all(() => outcome(consent(bo, id)), () => outcome(back_out(ann, id))),
    )
    ending = (outcomes.0, outcomes.1, suites_of([ann, bo]))
    expect ending == ("200", "409 swap_ended", "oak elm")
      or ending == ("409 swap_ended", "200", "elm oak")
  })
}

test "whatever fails, a swap moves everyone or nobody, and a retry finishes it" {
  set_time_limit(120s)
  with_server(() => {
    (ann, bo, cy) = three_singles()
    id = offer(ann, all_three).text_at("id")
    others = [bo, cy].map(student => with_key(student, "agree"))
    replies = simulate(() => tasks.map_index(2, i => consent(others[i], id)))

    is_done = ann.get("/swaps/{id}").text_at("status") == "done"
    expect suites_of([ann, bo, cy]) == if is_done { "oak yew elm" } else { "elm oak yew" }
    if replies.all(reply => reply.end is :status(200)) { expect is_done }

    for student in others { expect consent(student, id).status() == 200 }
    expect suites_of([ann, bo, cy]) == "oak yew elm"
  })
}
