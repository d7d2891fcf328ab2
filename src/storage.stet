// The way to the stored data, for every route and for the work that the server does by itself.
// `read` and `write` wait until the lists that are due have run. A request that can neither affect
// nor show a list's result uses an `_at_once` form instead.
import error
import runtime
import tasks
import server/http { Request, Response, SignedIn }
import server/marks
import server/rules
import server/saved_state
import ./expiry
import ./list_runner
import ./state { database, State }

// ## Reading

type View<T: Any> = pure fn(State) -> T fails error.Error allowing marks.Rows

pub fn read<T: Copy + Owned>(request: Request, view: View<T>) -> T {
  saved_state.read(request, state_after(:lists), view)
}

// `read`, for a reply that depends on the time too. That's taken after the wait, which may be long.
pub fn read_with_time<T: Copy + Owned>(
  request: Request,
  view: pure fn(State, Moment) -> T fails error.Error allowing marks.Rows,
) -> T {
  saved = state_after(:lists)
  now = Clock.now()
  saved_state.read(request, saved, state => view(state, now))
}

pub fn read_at_once<T: Copy + Owned>(request: Request, view: View<T>) -> T {
  database.read(request, view)
}

// For a read of swaps, so that it doesn't show one as open after `closes`.
pub fn read_after_expiry<T: Copy + Owned>(request: Request, view: View<T>) -> T {
  saved_state.read(request, state_after(:expiry), view)
}

// ## Writing

// Waiting has functions of its own, and isn't an argument, because the proof of the rules has to
// see that a change checks for due lists, and it can't see what was passed.

type Change = saved_state.Edit<State, Response>

// It gets 507 if it has a new Idempotency-Key that there's no room to keep.
pub fn write(request: Request, caller: SignedIn<Text>, change: Change) -> Response {
  save_after_lists(request, caller, :keep, change)
}

pub fn write_at_once(request: Request, caller: SignedIn<Text>, change: Change) -> Response {
  save(request, caller, :keep, change)
}

// `write`, for a change that has to work even when memory or the disk is full. It then goes ahead
// without its key. A key that's already kept is still found.
pub fn write_essential(request: Request, caller: SignedIn<Text>, change: Change) -> Response {
  dropping_key_if_full(key => save_after_lists(request, caller, key, change))
}

pub fn write_essential_at_once(
  request: Request,
  caller: SignedIn<Text>,
  change: Change,
) -> Response {
  dropping_key_if_full(key => save(request, caller, key, change))
}

// What becomes of a request's Idempotency-Key.
type KeyUse = keep | drop

// A 507 means that nothing was saved.
fn dropping_key_if_full(attempt: fn(KeyUse) -> Response fails error.Error) -> Response {
  attempt(:keep) catch error.Error { status: 507, .. } { attempt(:drop) }
}

// Only the change itself can tell that no list is due, since a turn may start while it's in line.
fn save_after_lists(
  request: Request,
  caller: SignedIn<Text>,
  key: KeyUse,
  change: Change,
) -> Response {
  loop {
    return save(request, caller, key, (state, tx) => {
      if list_runner.is_any_due(state, tx.now) {
        tx.rollback()  // This lets the request write again.
        fail error.conflict("a list has to run first", code: "list_due")
      }

      change(edit state, edit tx)
    }) catch error.Error { code: "list_due", .. } {
      // The background task may see nothing due, since `tx.now` ignores a small step back of the
      // clock.
      Work.lists.save_some()
      _ = state_after(:lists)
      continue
    }
  }
}

fn save(request: Request, caller: SignedIn<Text>, key: KeyUse, change: Change) -> Response {
  match key {
    :keep => {
      may_save = request.header("idempotency-key") is none or has_room_for_key()
      database.write(request, caller, (state, tx) => {
        response = change(edit state, edit tx)
        if not may_save {
          fail error.new_with_cause(507, "there's no room for a key", :no_memory)
        }

        response
      })
    }

    // A request can't call `database.write` again after a 507.
    :drop => database.change(caller, (state, tx) => {
      tx.allow_when_full()
      change(edit state, edit tx)
    })
  }
}

// A full server has a little room left for the writes that have to work, and keys mustn't use it
// up. The store refuses most writes from 75%, but keeps the key of any that it takes for a removal.
// From about 83%, requests are stopped for want of memory.
const max_memory_percent_for_keys = 77

fn has_room_for_key() -> Bool {
  limit = runtime.read(:memory_limit) else return true
  used = runtime.read(:memory_long_lived) else return true
  used < limit / 100 * max_memory_percent_for_keys
}

// ## Work that falls due

// What the server saves when its time comes, with no request to prompt it.
pub type Work = lists | expiry

// The lists, the schedule or the clock may change at any time.
const check_interval = 1s

// A background task, which runs for as long as the server does. It catches a failed save and tries
// again a second later. Don't let the failure out, or the library's restart could take a minute.
pub fn save_when_due(work: Work) {
  loop {
    pause = {
      if work.is_due(database.state(), Clock.now()) { work.save_some() }
      min(work.time_until_due(database.state(), Clock.now()) else check_interval, check_interval)
    } catch e {
      Log.line("couldn't save {work.description()}: {e}")
      check_interval
    }

    if tasks.sleep(pause) is not :woke { return }
  }
}

fn state_after(work: Work) -> Frozen<State> {
  wait_until_saved(work, state => not work.is_due(state, Clock.now()))
}

// Returns the first saved state that `shows_it`. The request's own time limit ends the wait.
pub fn wait_until_saved(work: Work, shows_it: fn(State) -> Bool) -> Frozen<State> {
  loop {
    state = database.state()
    if shows_it(state) { return state }
    if tasks.sleep(10ms) is not :woke { fail work.not_saved() }
  }
}

fn Work.is_due(self, state: State, now: Moment) -> Bool {
  match self {
    :lists => list_runner.is_any_due(state, now)
    :expiry => expiry.is_due(state, now)
  }
}

fn Work.time_until_due(self, state: State, now: Moment) -> Duration? {
  match self {
    :lists => list_runner.time_until_next(state, now)
    :expiry => expiry.time_until_closes(state, now)
  }
}

// As much as one change can do.
fn Work.save_some(self) {
  database.change(rules.no_caller(), (state, tx) => {
    tx.allow_when_full()  // Requests are waiting for this.
    match self {
      :lists => list_runner.run_due_lists(edit state, tx.now)
      :expiry => state.expire_swaps_if_closed(tx.now)
    }
  })
}

fn Work.description(self) -> LogLine {
  match self {
    :lists => "the lists that are due"
    :expiry => "the expiry of the open swaps"
  }
}

fn Work.not_saved(self) -> error.Error {
  match self {
    :lists => error.unavailable("the result of a list that's due hasn't been saved")
    :expiry => error.unavailable("the expiry of the open swaps hasn't been saved")
  }
}
