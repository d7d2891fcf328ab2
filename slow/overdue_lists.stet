// Has the built server come back to the most lists that there can be, each as long as it may be.
// They're late groups', whose turns all start together, since a script can't move the clock.
// Run it with `slow/run.sh overdue_lists`.
import tasks
import /test/driver {
  draw_lottery, enroll, enter_suite, get, Group, kill, leave_list, send, set_schedule, staff_token,
  start, start_group, stop, suite_id, WithStatus,
}

const students = 50_000
const singles = 49_000  // so that the last lists search all of them in vain
const listed = 50

fn main() {
  var server = start("data")
  set_schedule(Clock.now() + 50m, 1)
  _ = draw_lottery()
  _ = tasks.map_index(singles, max_tasks: 64, i => enter_suite(i))
  favorites = List.filled_by(listed, i => suite_id(singles - 1 - i))
  groups = tasks
    .map_index(students, max_tasks: 64, i => {
      token = enroll(i)
      id = start_group(token)
      leave_list(token, favorites)
      (id, token)
    })
    .sorted()

  picking_opens = Clock.now() + 5s
  set_schedule(picking_opens, 1)
  kill(server)
  _ = tasks.sleep(picking_opens - Clock.now())
  server = start("data")

  // A request waits 30 s at most, and a slow machine may need longer.
  back = Clock.now()
  while send(staff_token, "GET", "/suites", timeout: 1m).status == 504 {
    if Clock.now() - back > 2m { panic("the lists are stuck") }
  }

  Console.print("{students} lists ran in {Clock.now() - back}")
  _ = tasks.map_index(students, max_tasks: 64, i => {
    token = groups[i].1
    if i >= singles {
      if get<WithStatus>(token, "/group/wishes").status != "unmet" { panic("a list didn't run") }
      return
    }

    expected = suite_id(if i < listed { singles - 1 - i } else { i - listed })
    if get<Group>(token, "/group").suite != expected { panic("a list won the wrong suite") }
  })

  stop(server)
}
