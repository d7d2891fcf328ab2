// A group leaves a ranked list of suites, which list_runner.stet runs when its turn starts.
import error
import json { Json }
import server/http { Request, Response }
import server/verbs { Verbs }
import ./access { Student }
import ./groups { group_of }
import ./state { Group, State, Wishes, WishList }
import ./storage
import ./suites { no_suite }

pub fn add_routes(edit router: http.Router<Text>) {
  router.read("GET /group/wishes", show)
  router.write("PUT /group/wishes", set)
  router.background(() => storage.save_when_due(:lists))
}

data NewList is Json { suites: Wishes, or_any: Bool }

pub data ListView { suites: Wishes, or_any: Bool, set_by: Text?, status: Text }
pub ListView is Json { writes_null = true }

fn show(student: Student, request: Request) -> ListView {
  storage.read(request, state => own_view(state, student.caller.id))
}

pub fn own_view(state: State, student: Str) -> ListView {
  (id, group) = group_of(state, student)
  status = group.list_status()
  list = state.wish_lists.get(id)
    else return ListView { suites: [], or_any: false, set_by: none, status }
  ListView { suites: list.suites, or_any: list.or_any, set_by: list.set_by, status }
}

// This doesn't ask whether the group could have a suite, or a list would be a way to ask who is
// approved.
fn set(student: Student, request: Request, new: NewList) -> Response {
  storage.write(request, student.caller, (state, tx) => {
    (id, group) = group_of(state, tx.user_id)
    if has_turn_started(state, group, tx.now) {
      fail error.conflict("your group's turn has started", code: "turn_started")
    }

    if not new.suites.all(suite => state.suites.has(suite)) { fail no_suite() }

    if new.suites.is_empty() and not new.or_any {
      state.clear_list(id)
    } else {
      list = WishList { suites: new.suites, or_any: new.or_any, set_by: tx.user_id }
      state.wish_lists.put(id, list)
      state.groups.put(id, Group { ..group, list: :waiting })
    }

    http.json_of(200, own_view(state, tx.user_id))
  })
}

fn has_turn_started(state: State, group: Group, now: Moment) -> Bool {
  group.has_used_turn() or (state.turn_starts(group) is some(starts) and starts <= now)
}
