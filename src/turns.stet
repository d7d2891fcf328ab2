// Runs each group's list when its turn starts. Requests wait while a list is due, so however late
// it runs, it finds things as they were at that moment, and nobody sees a result that isn't saved.
import error
import tasks
import server/http { Request, Response, SignedIn }
import server/marks
import server/rules
import server/saved_state
import ./state { database, Group, State, WishList }

// The lists, the schedule or the clock may change at any time.
const check_interval = 1s

// A change has to end within about a second, and a list's cost grows with its group.
const students_per_change = 500

// Runs for as long as the server does.
pub fn run_lists_when_due() {
  loop {
    if is_any_due(database.state(), Clock.now()) { run_batch() }
    if tasks.sleep(time_to_next_check(database.state(), Clock.now())) is not :woke { return }
  }
}

fn time_to_next_check(state: State, now: Moment) -> Duration {
  turn = next_turn(state) else return check_interval
  min(max(turn.starts - now, 0s), check_interval)
}

// `database.read`, for a reply that a list's result could change.
pub fn read<T: Copy + Owned>(
  request: Request,
  view: pure fn(State) -> T fails error.Error allowing marks.Rows,
) -> T {
  saved_state.read(request, once_none_is_due(), view)
}

// `database.write`, for a change that could affect a list's result, or depend on it. Only the
// change itself can tell that no list is due, since a turn may start while it's in line.
pub fn write(
  request: Request,
  caller: SignedIn<Text>,
  change: saved_state.Edit<State, Response>,
) -> Response {
  loop {
    return database.write(request, caller, (state, tx) => {
      if is_any_due(state, tx.now) {
        tx.rollback()  // This lets the request write again.
        fail error.conflict("a list has to run first", code: "list_due")
      }

      change(edit state, edit tx)
    }) catch error.Error { code: "list_due", .. } {
      // The background task may see nothing due, since `tx.now` ignores a small step back of the
      // clock.
      run_batch()
      _ = once_none_is_due()
      continue
    }
  }
}

// The request's own time limit ends the wait.
fn once_none_is_due() -> Frozen<State> {
  loop {
    state = database.state()
    if not is_any_due(state, Clock.now()) { return state }
    if tasks.sleep(10ms) is not :woke {
      fail error.unavailable("the result of a list that's due hasn't been saved")
    }
  }
}

data Turn { group: Text, starts: Moment }

// The first turn whose list has yet to run.
fn next_turn(state: State) -> Turn? {
  [group] = state.groups.all_by(it => it.waiting).limit(1).keys() else return none
  Turn { group, starts: try state.turn_starts(state.group(group)) }
}

fn is_any_due(state: State, now: Moment) -> Bool {
  next_turn(state) is some(turn) and turn.starts <= now
}

fn run_batch() {
  database.change(rules.no_caller(), (state, tx) => {
    tx.allow_when_full()  // Requests are waiting for this.
    run_due_lists(edit state, tx.now)
  })
}

// For each number of beds, an id before which every ordinary suite is taken. It saves each list of
// a batch from passing those again.
type Bookmarks = Map<Int, Text>

fn run_due_lists(edit state: State, now: Moment) {
  var students = 0, bookmarks: Bookmarks = Map()
  while students < students_per_change {
    turn = next_turn(state) else return
    if now < turn.starts { return }
    run_list(edit state, turn, edit bookmarks)
    students += state.size_of(turn.group)
  }
}

fn run_list(edit state: State, turn: Turn, edit bookmarks: Bookmarks) {
  group = state.group(turn.group)
  if group.suite is not none { panic("a group can't pick while its list is waiting") }
  list = state.wish_lists.get(turn.group) else panic("a group that's waiting has a list")
  suite = best_suite(state, turn, list, edit bookmarks)
  state.groups.put(turn.group, Group {
    ..group,
    suite,
    list: if suite is none { :unmet } else { :granted },
  })
}

fn best_suite(state: State, turn: Turn, list: WishList, edit bookmarks: Bookmarks) -> Text? {
  beds = state.size_of(turn.group)
  for id in list.suites {
    suite = state.suites.get(id) else continue
    if suite.beds == beds
        and state.is_vacant(id)
        and state.may_live_in(turn.group, suite, turn.starts) {
      return id
    }
  }

  if list.or_any { first_vacant(state, beds, edit bookmarks) } else { none }
}

fn first_vacant(state: State, beds: Int, edit bookmarks: Bookmarks) -> Text? {
  from = bookmarks.get(beds) else ""
  for row in state.suites.all_with_key(it => it.ordinary, beds).from(from) {
    id = row.key()
    bookmarks[beds] = id
    if state.is_vacant(id) { return id }
  }

  none
}
