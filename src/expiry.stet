// Saves the expiry of open swaps when `closes` comes. No reply calls a swap expired until that's
// saved, since the clock alone can't promise it. The clock may be set back, and an extension or a
// last consent from just before `closes` may still be on its way to the disk.
import error
import tasks
import server/rules
import ./state { database, State }

// The schedule or the clock may change at any time.
const check_interval = 1s

// Runs for as long as the server does. If it failed, it would be restarted up to a minute later.
pub fn save_when_due() {
  loop {
    if is_due(database.state(), Clock.now()) {
      database.change(rules.no_caller(), (state, tx) => {
        tx.allow_when_full()  // Replies are waiting for this.
        state.expire_swaps_if_closed(tx.now)
      }) catch e {
        Log.line("couldn't save the expiry of the open swaps: {e}")
      }
    }

    if tasks.sleep(time_to_next_check(database.state(), Clock.now())) is not :woke { return }
  }
}

fn is_due(state: State, now: Moment) -> Bool {
  agreements = state.swaps.all_by(it => it.open_agreement).under(state.swap_round)
  state.is_closed(now) and agreements.limit(1).count() > 0
}

fn time_to_next_check(state: State, now: Moment) -> Duration {
  if state.schedule is some(it) and now < it.closes {
    min(it.closes - now, check_interval)
  } else {
    check_interval
  }
}

// A read of swaps begins with this, so that it doesn't show one as open after `closes`.
pub fn wait_if_due() { wait_until_saved(state => not is_due(state, Clock.now())) }

// The request's own time limit ends the wait.
pub fn wait_until_saved(holds: fn(State) -> Bool) {
  while not holds(database.state()) {
    if tasks.sleep(10ms) is not :woke {
      fail error.unavailable("the expiry of the open swaps hasn't been saved")
    }
  }
}
