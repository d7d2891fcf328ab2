// Runs each group's list when its turn starts. storage.stet holds requests back while a list is
// due, so however late it runs, it finds things as they were at that moment, and nobody sees a
// result that isn't saved.
import ./state { Group, ListStatus, State, WishList }

// A change has to end within about a second, and a list's cost grows with its group.
const students_per_change = 500

data Turn { group: Text, starts: Moment }

// The first turn whose list has yet to run.
fn next_turn(state: State) -> Turn? {
  claim if result is some(turn) {
    is_waiting(state, turn.group) and start_of(state, turn.group) == turn.starts
  }

  claim if result is some(turn) {
    every other: Text {
      if is_waiting(state, other) { not goes_before(state, other, turn.group) }
    }
  }

  claim if result is none and state.turns is not none and state.schedule is not none {
    every group: Text { not is_waiting(state, group) }
  }

  [group] = state.groups.all_by(it => it.waiting).limit(1).keys() else return none
  Turn { group, starts: try state.turn_starts(state.group(group)) }
}

spec fn is_waiting(state: State, group: Text) -> Bool { state.groups.row(group)?.list == :waiting }

spec fn start_of(state: State, group: Text) -> Moment? {
  (turns, schedule) = (try state.turns, try state.schedule)
  turns_ahead = (state.groups.row(group)?.number else turns + 1) - 1
  if turns_ahead < Int.min_value() { return none }
  schedule.after_turns(turns_ahead)
}

// This leaves out the order among late groups, which a proof doesn't know of an index.
spec fn goes_before(state: State, group: Text, other: Text) -> Bool {
  number = state.groups.row(group)?.number else return false
  number < (state.groups.row(other)?.number else Int.max_value())
}

pub fn is_any_due(state: State, now: Moment) -> Bool {
  next_turn(state) is some(turn) and turn.starts <= now
}

// Returns none if no list is waiting for a turn.
pub fn time_until_next(state: State, now: Moment) -> Duration? {
  max((try next_turn(state)).starts - now, 0s)
}

// For each number of beds, an id before which every ordinary suite is taken. It saves each list of
// a batch from passing those again.
type Bookmarks = Map<Int, Text>

// Runs one batch of them, in turn order.
pub fn run_due_lists(edit state: State, now: Moment) {
  claim only_runs_lists(old state, state, now)

  var students = 0, bookmarks: Bookmarks = Map()
  while students < students_per_change {
    invariant only_runs_lists(old state, state, now)

    turn = next_turn(state) else return
    if now < turn.starts { return }
    run_list(edit state, turn, edit bookmarks)
    prove if state.groups.row(turn.group)?.suite is some(suite) {
      state.is_only_holder(turn.group, suite)
    }

    prove if state.groups.row(turn.group)?.suite is some(suite) {
      could_pick(old state, turn.group, suite, turn.starts)
    }

    students += state.size_of(turn.group)
  }
}

spec fn only_runs_lists(before: State, after: State, now: Moment) -> Bool {
  every group: Text {
    after.groups.row(group) == before.groups.row(group) or has_run(before, after, group, now)
  }
}

spec fn has_run(before: State, after: State, group: Text, now: Moment) -> Bool {
  was = before.groups.row(group) else return false
  new = after.groups.row(group) else return false
  list = before.wish_lists.row(group) else return false
  starts = start_of(before, group) else return false
  if now < starts { return false }
  if was.list != :waiting or was.suite is not none or new.number != was.number { return false }

  suite = new.suite else return new.list == :unmet
  new.list == :granted
    and is_wanted(before, list, suite)
    and could_pick(before, group, suite, starts)
    and after.is_only_holder(group, suite)
}

fn run_list(edit state: State, turn: Turn, edit bookmarks: Bookmarks) {
  claim state.groups.differs_only_at((old state).groups, turn.group)
  claim (old state).groups.row(turn.group) is some(was)
    and state.groups.row(turn.group) is some(saved)
    and state.wish_lists.row(turn.group) is some(wishes)
    and was.suite is none
    and saved.number == was.number
    and is_best(old state, turn, wishes, saved.suite)
    and saved.list == if saved.suite is none { ListStatus.unmet } else { ListStatus.granted }

  group = state.group(turn.group)
  if group.suite is not none { panic("a group can't pick while its list is waiting") }
  list = state.wish_lists.get(turn.group) else panic("a group that's waiting has a list")
  suite = best_suite(state, turn, list, edit bookmarks)
  state.groups.put(turn.group, Group {
    ..group,
    suite,
    list: if suite is none { :unmet } else { :granted },
  })
}

fn best_suite(state: State, turn: Turn, list: WishList, edit bookmarks: Bookmarks) -> Text? {
  claim is_best(state, turn, list, result)

  beds = state.size_of(turn.group)
  for id in list.suites {
    suite = state.suites.get(id) else continue
    if suite.beds == beds
        and state.is_vacant(id)
        and state.may_live_in(turn.group, suite, turn.starts) {
      return id
    }
  }

  if list.or_any { first_vacant(state, beds, edit bookmarks) } else { none }
}

// The group could pick it by hand, and couldn't pick any suite that it ranked higher.
spec fn is_best(state: State, turn: Turn, list: WishList, won: Text?) -> Bool {
  if won is some(id)
      and not (could_pick(state, turn.group, id, turn.starts) and is_wanted(state, list, id)) {
    return false
  }

  every rank, listed in list.suites {
    if could_pick(state, turn.group, listed, turn.starts) {
      any i in 0..=rank { won == list.suites[i] }
    }
  }
}

spec fn could_pick(state: State, group: Text, id: Text, moment: Moment) -> Bool {
  state.suites.row(id) is some(suite)
    and state.has_no_holder(id)
    and state.memberships.rows_with(it => it.group, group).size() == suite.beds
    and state.is_eligible(group, suite, moment)
}

spec fn is_wanted(state: State, list: WishList, id: Text) -> Bool {
  list.suites.any(listed => listed == id)
    or (list.or_any and state.suites.row(id)?.accessible == false)
}

fn first_vacant(state: State, beds: Int, edit bookmarks: Bookmarks) -> Text? {
  claim if result is some(id) {
    state.suites.row(id) is some(suite)
      and suite.beds == beds
      and not suite.accessible
      and state.has_no_holder(id)
  }

  from = bookmarks.get(beds) else ""
  for row in state.suites.all_with_key(it => it.ordinary, beds).from(from) {
    id = row.key()
    bookmarks[beds] = id
    if state.is_vacant(id) { return id }
  }

  none
}
