// The rules about the draw: its numbers, the groups that it closes, and their turns.
part of state

fn check_lottery_rules(before: State, after: State, edit tx: Tx) {
  drawn_once = tx.keeps_rule("the lottery is drawn once", numbers_are_final(before, after))
  proved require drawn_once

  on_time = tx.keeps_rule(
    "the lottery is drawn between groups_due and picking_opens",
    draw_is_on_time(before, after, tx.now),
  )
  proved require on_time

  numbered = tx.keeps_rule(
    "the draw numbers all of the groups from 1, with no gaps or ties",
    draw_numbers_every_group(before, after),
  )
  proved require numbered

  deadline = tx.keeps_rule(
    "between groups_due and the draw, nobody starts or joins a group",
    groups_form_in_time(before, after, tx.now),
  )
  proved require deadline

  closed = tx.keeps_rule(
    "a group with a number gains members only by a swap",
    numbered_groups_are_closed(before, after),
  )
  proved require closed

  // These two are halves of one idea: turns are fixed once picking has opened. The first goes by
  // the clock, and the second still holds if that's set back.
  steady = tx.keeps_rule(
    "after the draw, turns move only while they're all to come",
    turns_stay_put(before, after, tx.now),
  )
  proved require steady

  fixed = tx.keeps_rule(
    "whatever the clock says, turns don't move once one has been used",
    used_turns_stay_put(before, after),
  )
  proved require fixed

  in_time = tx.keeps_rule("every turn ends by swaps_open", turns_fit(before, after))
  proved require in_time
}

fn is_the_draw(before: State, after: State) -> Bool {
  before.turns is none and after.turns is not none
}

fn numbers_are_final(before: State, after: State) -> Bool {
  if is_the_draw(before, after) { return true }
  after.turns == before.turns
    and after.groups.all_changes(before.groups, (_, old_group, new_group) => {
      new_group is none or new_group?.number == old_group?.number
    })
}

fn draw_is_on_time(before: State, after: State, now: Moment) -> Bool {
  not is_the_draw(before, after)
    or (after.schedule is some(it) and it.groups_due <= now < it.picking_opens)
}

fn draw_numbers_every_group(before: State, after: State) -> Bool {
  if not is_the_draw(before, after) { return true }
  after.turns == after.groups.size()
    and is_numbered_from_one(after)
    and after.groups.all_changes(before.groups, (_, old_group, new_group) => {
      old_group is not none and new_group is not none
    })
}

// There are as many numbers as groups, so if none is used twice, none is skipped.
fn is_numbered_from_one(state: State) -> Bool {
  claim if is_permutation(state.numbers(), range_list(1, state.groups.size() + 1)) { result }

  numbers = state.groups.all().to_list().map(((_, group)) => group.number else 0)
  prove numbers == state.numbers()
  numbers.all(number => 1 <= number <= numbers.size) and Set.of(numbers).size == numbers.size
}

// Nobody has a suite to swap before the draw, but a proof starts from any rows at all.
fn groups_form_in_time(before: State, after: State, now: Moment) -> Bool {
  is_frozen = before.turns is none and before.schedule is some(it) and it.groups_due <= now
  if not is_frozen { return true }
  after.groups.all_changes(before.groups, (_, old_group, _) => old_group is not none)
    and after.memberships.all_changes(before.memberships, (student, _, new) => {
      new is none or is_swapped(before, after, student)
    })
}

fn numbered_groups_are_closed(before: State, after: State) -> Bool {
  after.memberships.all_changes(before.memberships, (student, _, new) => {
    group = new?.group else return true
    after.groups.get(group)?.number is none or is_swapped(before, after, student)
  })
}

fn turns_stay_put(before: State, after: State, now: Moment) -> Bool {
  if before.turns is none or after.schedule == before.schedule { return true }
  was = before.schedule else return false
  new = after.schedule else return false
  (new.picking_opens, new.turn_seconds) == (was.picking_opens, was.turn_seconds)
    or (now < was.picking_opens and now < new.picking_opens)
}

// No turn is used before the draw, but a proof starts from any rows at all.
fn used_turns_stay_put(before: State, after: State) -> Bool {
  if before.turns is none or turn_times(after) == turn_times(before) { return true }
  for row in before.groups.all() {
    group = row.value()
    if group.suite is not none or group.list is some(:granted | :unmet) { return false }
  }

  true
}

fn turn_times(state: State) -> (Moment, Int)? {
  schedule = try state.schedule
  (schedule.picking_opens, schedule.turn_seconds)
}

fn turns_fit(before: State, after: State) -> Bool {
  if after.turns == before.turns and after.schedule == before.schedule { return true }
  turns = after.turns else return true
  after.schedule is some(it)
    and it.picking_opens + Duration.from_seconds(it.turn_seconds) * turns <= it.swaps_open
}
