// Has the built server offer a suite for each of the most students that there can be, with the
// longest ids and names. A page has to be full, both of those and when it has to pass them all.
import json { Json }
import tasks
import web
import ./driver { client, enroll, Made, post, staff_token, start, stop, student_id }

const suites = 50_000
const limit = 200

data Suites is Json { items: List<Made>, next: Text? }

fn suite_id(number: Int) -> Text { number.zero_pad(64) }

// Only the first and the last are doubles.
fn enter(number: Int) {
  beds = if number == 0 or number == suites - 1 { 2 } else { 1 }
  body = json.object().put("name", "\"".repeat(200)).put("beds", beds).put("accessible", false)
  request = web.Request { method: "PUT", body: :bytes("application/json", body.finish()) }
  _ = client(staff_token).request("/suites/{suite_id(number)}", request)
}

fn all_choices(token: Str) -> List<Text> {
  var ids = List<Text>(), from = ""
  loop {
    page = client(token).get_json<Suites>("/group/suites?limit={limit}&from={from}")
    ids += page.items.map(it => copy it.id)
    from = page.next else return ids
    if page.items.size != limit { panic("a page before the last isn't full") }
  }
}

fn main() {
  server = start("data")
  _ = tasks.map_index(suites, max_tasks: 64, i => enter(i))
  (founder, invitee) = (enroll(0), enroll(1))
  group = post<Made>(founder, "/group").id
  if all_choices(founder) != List.filled_by(suites - 2, i => suite_id(i + 1)) {
    panic("a group of one isn't offered just the singles")
  }

  _ = client(founder).post_json<json.RawJson>(
    "/group/invitations",
    json.object().put("student", student_id(1)).finish(),
  )
  _ = post<Made>(invitee, "/invitations/{group}/accept")
  if all_choices(founder) != [suite_id(0), suite_id(suites - 1)] {
    panic("a pair isn't offered just the doubles")
  }

  stop(server)
}
