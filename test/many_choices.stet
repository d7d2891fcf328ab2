// Has the built server offer a suite for each of the most students that there can be, with the
// longest ids and names. A page has to be full, both of those and when it has to pass them all.
import json { Json }
import tasks
import ./driver {
  accept, enroll, enter_suite, get, invite, start, start_group, stop, student_id, suite_id, WithId,
}

const suites = 50_000
const limit = 200

data Suites is Json { items: List<WithId>, next: Text? }

// Only the first and the last are doubles.
fn enter(number: Int) {
  beds = if number == 0 or number == suites - 1 { 2 } else { 1 }
  enter_suite(number, beds, name: "\"".repeat(200))
}

fn all_choices(token: Str) -> List<Text> {
  var ids = List<Text>(), from = ""
  loop {
    page = get<Suites>(token, "/group/suites?limit={limit}&from={from}")
    ids += page.items.map(it => copy it.id)
    from = page.next else return ids
    if page.items.size != limit { panic("a page before the last isn't full") }
  }
}

fn main() {
  server = start("data")
  _ = tasks.map_index(suites, max_tasks: 64, i => enter(i))
  (founder, invitee) = (enroll(0), enroll(1))
  group = start_group(founder)
  if all_choices(founder) != List.filled_by(suites - 2, i => suite_id(i + 1)) {
    panic("a group of one isn't offered just the singles")
  }

  invite(founder, student_id(1))
  accept(invitee, group)
  if all_choices(founder) != [suite_id(0), suite_id(suites - 1)] {
    panic("a pair isn't offered just the doubles")
  }

  stop(server)
}
