// Draws the largest lottery when every group has a list, which the draw has to put in order.
// Run it with `slow/run.sh draw_with_lists`.
import tasks
import /test/driver { draw_lottery, enroll, leave_list, set_schedule, start, start_group, stop }

const students = 50_000

fn main() {
  server = start("data")
  _ = tasks.map_index(students, max_tasks: 64, i => {
    token = enroll(i)
    _ = start_group(token)
    leave_list(token, [])
  })

  set_schedule(Clock.now() + 30m, students)
  if draw_lottery() != students { panic("a group has no turn") }
  stop(server)
}
