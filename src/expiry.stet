// Says when the expiry of the open swaps is due, which storage.stet then saves. No reply calls a
// swap expired until that's saved, since the clock alone can't promise it. The clock may be set
// back, and an extension or a last consent from just before `closes` may still be on its way to the
// disk.
import ./state { State }

pub fn is_due(state: State, now: Moment) -> Bool {
  agreements = state.swaps.all_by(it => it.open_agreement).under(state.swap_round)
  state.is_closed(now) and agreements.limit(1).count() > 0
}

// Returns none unless `closes` is still to come.
pub fn time_until_closes(state: State, now: Moment) -> Duration? {
  closes = try state.schedule?.closes
  if now < closes { closes - now } else { none }
}
