// The times of the draw.
import json { Json }

pub type TurnSeconds = Int where 1 <= it <= 604_800, "must be from a second to a week"

// Each period includes the moment that it starts, and not the one that it ends.
pub data Schedule {
  groups_due: Moment,  // From this until the draw, nobody starts or joins a group.
  picking_opens: Moment,
  turn_seconds: TurnSeconds,
  swaps_open: Moment,
  closes: Moment,  // the end of both picks and swaps
  accessible_cutoff: Moment,
}
  where groups_due < picking_opens < swaps_open < closes,
    "the order has to be groups_due, picking_opens, swaps_open, closes"

pub Schedule is Json

// When this many turns are over, which is when the next one starts.
pub fn Schedule.after_turns(self, turns: Int) -> Moment {
  @picking_opens + Duration.from_seconds(@turn_seconds) * turns
}
