// A group picks a suite. One that misses its turn can still pick until the draw closes, but the
// groups after it don't wait.
import error
import json { Json }
import server/http { Request, Response }
import server/verbs { Verbs }
import ./access { Student }
import ./groups
import ./state { Group, Id, State }
import ./storage
import ./suites { no_suite }

pub fn add_routes(edit router: http.Router<Text>) { router.write("POST /group/pick", pick) }

data Choice is Json { suite: Id }

fn pick(student: Student, request: Request, choice: Choice) -> Response {
  storage.write(request, student.caller, (state, tx) => {
    http.json_of(200, take_suite(edit state, tx.user_id, choice.suite, tx.now))
  })
}

pub fn take_suite(edit state: State, student: Str, suite_id: Str, now: Moment) -> groups.GroupView {
  // The rules would let it refuse every pick, or give a different suite.
  claim succeeds == is_fair_pick(old state, student, suite_id, now)
  claim if succeeds {
    state.memberships.row(student) is some(own) and state.groups.row(own.group)?.suite == suite_id
  }

  (id, group) = groups.group_of(state, student)
  if group.suite is not none {
    fail error.conflict("your group has a suite", code: "already_housed")
  }

  check_turn(state, group, now)

  suite = state.suites.get(suite_id) else fail no_suite()
  if not state.is_vacant(suite_id) {
    fail error.conflict("that suite is taken", code: "suite_taken")
  }

  if state.size_of(id) != suite.beds {
    fail error.conflict("your group has to fill its {suite.beds} beds exactly", code: "wrong_size")
  }

  // This comes last, so that it can't be used to ask who is approved without picking.
  if not state.may_live_in(id, suite, now) {
    fail error.conflict(
      "until the cutoff, that suite is for a group with an approved member",
      code: "suite_reserved",
    )
  }

  state.groups.put(id, Group { ..group, suite: suite_id })
  groups.view(state, id)
}

spec fn is_fair_pick(state: State, student: Text, suite_id: Text, now: Moment) -> Bool {
  id = state.memberships.row(student)?.group else return false
  group = state.groups.row(id) else return false
  suite = state.suites.row(suite_id) else return false
  schedule = state.schedule else return false
  turns = state.turns else return false
  turns_ahead = (group.number else turns + 1) - 1
  group.suite is none
    and schedule.picking_opens + Duration.from_seconds(schedule.turn_seconds) * turns_ahead
      <= now
      < schedule.closes
    and state.groups.rows_with(it => it.suite, suite_id).is_empty()
    and state.memberships.rows_with(it => it.group, id).size() == suite.beds
    and state.is_eligible(id, suite, now)
}

fn check_turn(state: State, group: Group, now: Moment) {
  starts = state.turn_starts(group)
    else fail error.conflict("the lottery hasn't been drawn", code: "not_drawn")
  if now < starts {
    fail error.conflict("your turn starts at {starts}", code: "not_your_turn")
  }

  if state.is_closed(now) {
    fail error.conflict("the draw has closed", code: "draw_closed")
  }
}
