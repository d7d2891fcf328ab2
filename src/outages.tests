// What the server saves by itself, when a time comes, has to be saved soon after any fault of the
// disk has ended, with no request to prompt it.
import server/scenarios { checkpoint, DiskFault, Reply, TestClient, set_disk_fault, wait }
import ./campus {
  ann_and_bo, draw_lottery, enroll, form_group, go_to, march, offer, put_suite, three_singles, wish,
  with_server,
}
import ./storage { Work }

with scenarios

type Seconds = Int where 1 <= it <= 400

// It begins a second before the work is due.
fn break_disk(due: Moment, fault: DiskFault, lasts: Seconds) {
  go_to(due - 1s)
  set_disk_fault(fault)
  wait(1s + Duration.from_seconds(lasts))
}

// Mends the disk and at once asks for this, which has to come within 5 seconds.
fn get_once_mended(student: TestClient, path: Str) -> Reply {
  set_disk_fault(:ok)
  mended = checkpoint().at
  reply = student.get(path)
  expect reply.status() == 200 and checkpoint().at - mended <= 5_000
  reply
}

// This tries each kind of work with each kind of fault.
fn expect_recovery(lasts: Seconds) {
  (work, fault) = (each(Work.all), each(DiskFault.full, DiskFault.error))
  with_server(() => match work {
    :lists => {
      ann = enroll("ann")
      _ = form_group([ann])
      expect put_suite("elm", 1).status() == 201 and wish(ann, "elm").status() == 200
      draw_lottery()
      break_disk(march(3), fault, lasts)
      expect get_once_mended(ann, "/group").text_at("suite") == "elm"
    }
    :expiry => {
      (ann, _, _) = three_singles()
      id = offer(ann, ann_and_bo).text_at("id")
      break_disk(march(9), fault, lasts)
      expect get_once_mended(ann, "/swaps/{id}").text_at("status") == "expired"
    }
  })
}

test "due work is saved within 5 seconds of a fault's end, however long it lasted" (
  lasts: Seconds,
) {
  set_time_limit(5m)
  expect_recovery(lasts)
}

// After faults this long, a task that was left to the library to restart would come back late.
test "due work is saved within 5 seconds after a fault of 66 seconds or five minutes" {
  set_time_limit(5m)
  expect_recovery(each(66, 300))
}
