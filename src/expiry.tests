import tasks
import server/scenarios { TestClient, kill, power_loss, set_disk_fault, start, wait }
import ./campus {
  all_three, ann_and_bo, back_out, consent, go_to, march, offer, outcome, put_schedule, suites_of,
  three_singles, usual_schedule, with_server,
}
import ./schedule { Schedule }

with scenarios

fn set_closes(closes: Moment) {
  expect put_schedule(Schedule { ..usual_schedule(), closes }).status() == 200
}

fn status_of(student: TestClient, swap: Str) -> Text {
  student.get("/swaps/{swap}").text_at("status")
}

test "an expired swap stays so after an extension and a restart, and can be proposed afresh" {
  with_server(() => {
    (ann, bo, _) = three_singles()
    first = offer(ann, ann_and_bo).text_at("id")
    go_to(march(9))
    expect outcome(consent(bo, first)) == "409 swap_ended"
    expect outcome(back_out(ann, first)) == "409 swap_ended"

    set_closes(march(11))
    kill()
    start([])
    expect status_of(ann, first) == "expired" and status_of(bo, first) == "expired"
    expect outcome(consent(bo, first)) == "409 swap_ended"
    expect outcome(back_out(ann, first)) == "409 swap_ended"
    expect suites_of([ann]) == "elm"

    expect consent(bo, offer(ann, ann_and_bo).text_at("id")).text_at("status") == "done"
    expect suites_of([ann]) == "oak"
    expect status_of(ann, first) == "expired"
  })
}

test "extending closes before it comes leaves a swap open" {
  with_server(() => {
    (ann, bo, _) = three_singles()
    id = offer(ann, ann_and_bo).text_at("id")
    go_to(march(9) - 1s)
    set_closes(march(11))
    go_to(march(10))
    expect status_of(ann, id) == "open"
    expect consent(bo, id).text_at("status") == "done"
  })
}

test "setting closes to a time that has passed expires a swap at once" {
  with_server(() => {
    (ann, bo, cy) = three_singles()
    go_to(march(5))
    id = offer(ann, all_three).text_at("id")
    expect consent(bo, id).text_at("status") == "open"
    set_closes(march(4) + 1h)
    set_closes(march(12))
    expect status_of(ann, id) == "expired"
    expect outcome(consent(cy, id)) == "409 swap_ended"
    expect suites_of([ann, bo, cy]) == "elm oak yew"
  })
}

test "expired swaps don't count toward the 10 open ones, and do count toward the 100 proposals" {
  set_time_limit(120s)
  with_server(() => {
    (ann, _, _) = three_singles()
    for day in 9..19 {
      for _ in 0..10 { expect outcome(offer(ann, ann_and_bo)) == "201" }
      expect outcome(offer(ann, ann_and_bo)) == "409 too_many"
      go_to(march(day))
      set_closes(march(day + 1))
    }

    expect outcome(offer(ann, ann_and_bo)) == "409 too_many"
  })
}

type Sighting = shown | listed | refused_consent | refused_decline

test "a swap that was seen to have expired stays so if the power fails and the clock goes back" {
  sighting = each(Sighting.all)
  with_server(() => {
    (ann, bo, _) = three_singles()
    id = offer(ann, ann_and_bo).text_at("id")
    go_to(march(9))
    match sighting {
      :shown => expect status_of(ann, id) == "expired"
      :listed => expect ann.get("/swaps").text_at("items.0.status") == "expired"
      :refused_consent => expect outcome(consent(bo, id)) == "409 swap_ended"
      :refused_decline => expect outcome(back_out(ann, id)) == "409 swap_ended"
    }

    power_loss()
    go_to(march(8))
    start([])
    expect outcome(consent(bo, id)) == "409 swap_ended"
    expect status_of(ann, id) == "expired"
  })
}

test "a swap isn't shown as expired while a write from before closes is on its way to the disk" {
  is_extension = each(true, false)
  with_server(() => {
    (ann, bo, _) = three_singles()
    id = offer(ann, ann_and_bo).text_at("id")
    go_to(march(9) - 1s)
    set_disk_fault(:slow(3s))
    (_, seen) = tasks.all(
      () => if is_extension {
        set_closes(march(11))
      } else {
        expect consent(bo, id).status() == 200
      },
      () => {
        wait(2s)
        status_of(ann, id)
      },
    )

    expect seen == if is_extension { "open" } else { "done" }
  })
}

test "while an expiry can't be saved, a swap is shown as neither open nor expired" {
  set_time_limit(120s)
  with_server(() => {
    (ann, bo, _) = three_singles()
    id = offer(ann, ann_and_bo).text_at("id")
    set_disk_fault(:full)
    go_to(march(9))
    expect ann.get("/swaps/{id}").status() == 504
    expect consent(bo, id).status() == 503

    set_disk_fault(:ok)
    expect status_of(ann, id) == "expired"
  })
}
