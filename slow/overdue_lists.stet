// Has the built server come back to the most lists that there can be, each as long as it may be.
// They're late groups', whose turns all start together, since a script can't move the clock.
// It's too slow for the gate. Build it, and run it as test/driver.stet says, with PORT set too.
import exec
import tasks
import web
import /test/driver {
  client, enroll, Group, leave_list, Lottery, Made, post, put_single, set_schedule, staff_token,
  start, stop, Wishes,
}

const students = 50_000
const singles = 49_000  // so that the last lists search all of them in vain
const listed = 50

fn single(number: Int) -> Text { number.zero_pad(64) }

fn main() {
  var server = start("data")
  set_schedule(Clock.now() + 50m, 1)
  _ = post<Lottery>(staff_token, "/lottery")
  _ = tasks.map_index(singles, max_tasks: 64, i => put_single(single(i)))
  favorites = List.filled_by(listed, i => single(singles - 1 - i))
  groups = tasks
    .map_index(students, max_tasks: 64, i => {
      token = enroll(i)
      id = post<Made>(token, "/group").id
      leave_list(token, favorites)
      (id, token)
    })
    .sorted()

  picking_opens = Clock.now() + 5s
  set_schedule(picking_opens, 1)
  _ = exec.stop(server, :kill, 0s)
  _ = tasks.sleep(picking_opens - Clock.now())
  server = start("data")

  // A request waits 30 s at most, and a slow machine may need longer.
  back = Clock.now()
  while client(staff_token).send("/suites", web.Request { timeout: 1m }).status() == 504 {
    if Clock.now() - back > 2m { panic("the lists are stuck") }
  }

  Console.print("{students} lists ran in {Clock.now() - back}")
  _ = tasks.map_index(students, max_tasks: 64, i => {
    student = client(groups[i].1)
    if i >= singles {
      if student.get_json<Wishes>("/group/wishes").status != "unmet" { panic("a list didn't run") }
      return
    }

    expected = single(if i < listed { singles - 1 - i } else { i - listed })
    if student.get_json<Group>("/group").suite != expected { panic("a list won the wrong suite") }
  })

  stop(server)
}
