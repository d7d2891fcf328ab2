// The rules about swaps: consent, moving and expiry.
part of state

fn check_swap_rules(before: State, after: State, edit tx: Tx) {
  personal = tx.keeps_rule(
    "each student agrees to a swap for themselves, on terms that never change",
    consents_are_personal(before, after, tx.user_id),
  )
  proved require personal

  whole = tx.keeps_rule(
    "a swap moves everyone, once they've all agreed",
    swaps_are_whole(before, after, tx.now),
  )
  proved require whole

  settled = tx.keeps_rule(
    "only a swap moves anyone into or out of a suite that's taken",
    residents_move_by_swap(before, after),
  )
  proved require settled

  for_good = tx.keeps_rule(
    "a swap that's open at closes has expired for good",
    expiry_is_final(before, after, tx.now),
  )
  proved require for_good

  not_early =
    tx.keeps_rule("a swap doesn't expire before closes", expiry_is_on_time(before, after, tx.now))
  proved require not_early
}

fn consents_are_personal(before: State, after: State, caller: Str) -> Bool {
  after.swaps.all_changes(before.swaps, (_, old_swap, new_swap) => {
    swap = new_swap else return false
    was = old_swap else return swap.agreed.all(student => student == caller)
    was.status is :open
      and swap.moves == was.moves
      and swap.agreed.all(student => student == caller or was.agreed.has(student))
  })
}

fn swaps_are_whole(before: State, after: State, now: Moment) -> Bool {
  after.swaps.all_changes(before.swaps, (_, _, new_swap) => {
    swap = new_swap else return true
    if swap.status is not :done { return true }
    schedule = before.schedule else return false
    schedule.swaps_open <= now < schedule.closes and swap.moves.all(move => {
      swap.agreed.has(move.student)
        and home(before, move.student) == move.from
        and home(after, move.student) == move.to
    })
  })
}

fn residents_move_by_swap(before: State, after: State) -> Bool {
  after.memberships.all_changes(before.memberships, (student, _, _) => {
    (home(before, student) is none and home(after, student) is none)
      or is_swapped(before, after, student)
  })
}

fn home(state: State, student: Str) -> Text? {
  membership = try state.memberships.get(student)
  state.groups.get(membership.group)?.suite
}

// Since an expired swap never changes, it's never marked done, and so moves nobody.
fn expiry_is_final(before: State, after: State, now: Moment) -> Bool {
  was_closed = has_closed(before, now)
  must_end_round = after.schedule != before.schedule and (was_closed or has_closed(after, now))
  after.swap_round >= before.swap_round
    and (not must_end_round or after.swap_round > before.swap_round)
    and after.swaps.all_changes(before.swaps, (_, old_swap, new_swap) => {
      was = old_swap else return true
      not was_closed and was.round >= before.swap_round and new_swap?.round == was.round
    })
}

fn expiry_is_on_time(before: State, after: State, now: Moment) -> Bool {
  (after.swap_round == before.swap_round or has_closed(before, now) or has_closed(after, now))
    and after.swaps.all_changes(before.swaps, (_, old_swap, new_swap) => {
      old_swap is not none or new_swap?.round == after.swap_round
    })
}
