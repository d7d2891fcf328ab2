// Draws the largest lottery when every group has a list, which the draw has to put in order. Run it
// like overdue_lists.stet.
import tasks
import /test/driver {
  enroll, leave_list, Lottery, Made, post, set_schedule, staff_token, start, stop,
}

const students = 50_000

fn main() {
  server = start("data")
  _ = tasks.map_index(students, max_tasks: 64, i => {
    token = enroll(i)
    _ = post<Made>(token, "/group")
    leave_list(token, [])
  })

  set_schedule(Clock.now() + 30m, students)
  if post<Lottery>(staff_token, "/lottery").turns != students { panic("a group has no turn") }
  stop(server)
}
