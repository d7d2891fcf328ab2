// Staff draw the lottery, which gives each group a number. Every order is equally likely.
import error
import json { Json }
import random
import server/http { Created, Reply, Request, Response, SignedIn }
import server/verbs { Verbs }
import ./access { Staff }
import ./scheduling
import ./state { State }
import ./storage

pub fn add_routes(edit router: http.Router<Text>) {
  router.read("GET /lottery", show)

  // If every group has a list, the largest draw takes about a second, which is all that a change
  // usually gets.
  router.with(http.Options { cpu: 5s }, group => { group.write("POST /lottery", draw) })
}

pub data LotteryView is Json { turns: Int }

fn show(_: SignedIn<Text>, request: Request) -> LotteryView {
  storage.read_at_once(request, state => view(state))
}

pub fn view(state: State) -> LotteryView { LotteryView { turns: error.found(state.turns) } }

fn draw(staff: Staff, request: Request) -> Response {
  storage.write_at_once(request, staff.caller, (state, tx) => {
    access.check_role(tx, :staff)
    if state.turns is not none {
      fail error.conflict("the lottery has been drawn", code: "already_drawn")
    }

    // If it were drawn after picking opens, the first turns would all begin together.
    schedule =
      state.schedule else fail error.conflict("set the schedule first", code: "no_schedule")
    if not schedule.groups_due <= tx.now < schedule.picking_opens {
      fail error.conflict("draw between groups_due and picking_opens", code: "not_time_to_draw")
    }

    turns = state.groups.size()
    scheduling.check_turns_fit(schedule, turns)
    number_groups(edit state)
    state.turns = turns
    Created(LotteryView { turns }).respond()
  })
}

fn number_groups(edit state: State) {
  // The numbers depend on nothing but how many groups there are, and one set of rolls.
  claim roll_for.calls.size == 1
  claim any roll_for(groups) returned rolls {
    groups == state.groups.size() and state.numbers() == order_from(groups, rolls)
  }

  claim is_permutation(state.numbers(), range_list(1, (old state).groups.size() + 1))
  claim state.groups.size() == (old state).groups.size()
  claim changes_only_numbers(old state, state)

  ids = state.groups.all().keys()
  numbers = shuffled(ids.size, roll_for(ids.size))
  for done, id in ids {
    invariant changes_only_numbers(old state, state)
    invariant state.groups.entries().size == ids.size
    invariant every i in 0..ids.size { state.groups.entries()[i].0 == ids[i] }
    invariant every i in 0..done { state.groups.row(ids[i])?.number == numbers[i] }

    is_found = state.groups.update(id, group => { group.number = numbers[done] })
    if not is_found { panic("the ids have just been read") }
  }

  prove state.numbers() == numbers
}

spec fn changes_only_numbers(before: State, after: State) -> Bool {
  every id: Text {
    after.groups.row(id).map(it => it.suite) == before.groups.row(id).map(it => it.suite)
  }
}

// One roll for each group but the first: from 0 to 1, then from 0 to 2, and so on.
fn roll_for(groups: Size) -> List<Int> {
  claim Random.below.calls.map(call => call.args.n) == range_list(2, groups + 1)
  claim result.map(roll => some(roll)) == Random.below.calls.map(call => call.result)
  claim are_rolls_for(groups, result)

  var rolls = List<Int>()
  for last in 1..groups { rolls.push(Random.below(last + 1)) }
  rolls
}

spec fn are_rolls_for(groups: Int, rolls: [Int]) -> Bool {
  rolls.size == max(groups - 1, 0) and random.are_valid_swaps(rolls)
}

// The numbers from 1, after a Fisher-Yates shuffle. It doesn't use `random.Rng`, whose seeds can't
// reach every order.
fn shuffled(groups: Size, rolls: [Int]) -> List<Int> {
  proved require are_rolls_for(groups, rolls)
  claim result == order_from(groups, rolls)
  claim is_permutation(result, range_list(1, groups + 1))

  var numbers = List.filled_by(groups, i => i + 1)
  for at in reverse 0..rolls.size {
    invariant random.apply_swaps(numbers, rolls[..at]) == order_from(groups, rolls)

    numbers.swap(at + 1, rolls[at])
  }

  numbers
}

spec fn order_from(groups: Int, rolls: [Int]) -> [Int] {
  random.apply_swaps(range_list(1, groups + 1), rolls)
}

// For n groups there are n! ways for the rolls to fall, all equally likely, and n! orders. So if no
// two give the same order, each order has the same chance.
pub proof fn each_order_has_its_own_rolls(groups: Size, some_rolls: [Int], other_rolls: [Int]) {
  require are_rolls_for(groups, some_rolls), are_rolls_for(groups, other_rolls)
  claim if order_from(groups, some_rolls) == order_from(groups, other_rolls) {
    some_rolls == other_rolls
  }

  if groups > 0 {
    random.different_swaps_give_different_orders(range_list(1, groups + 1), some_rolls, other_rolls)
  }
}
