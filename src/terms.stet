// What a swap's students agree to. The terms name each one's suite, so that the server never has to
// tell a proposer where somebody lives.
import json { Json }
import ./state { Id, max_beds }

pub data Move { student: Id, from: Id, to: Id }
pub Move is Json

pub const max_moves = 2 * max_beds  // so that any two suites can be traded whole

pub type Moves = List<Move>
  where 2 <= it.size <= max_moves and is_a_trade(it),
    "must be 2 to 100 different students who change suites, with as many entering each suite as leave"

fn is_a_trade(moves: [Move]) -> Bool {
  moves.all(move => {
    move.from != move.to
      and moves.count(other => other.student == move.student) == 1
      and is_balanced(moves, move.from)
      and is_balanced(moves, move.to)
  })
}

fn is_balanced(moves: [Move], suite: Str) -> Bool {
  claim result == (gain(moves, suite) == 0)

  moves.count(move => move.from == suite) == moves.count(move => move.to == suite)
}

// How many more students enter the suite than leave it, which is 0 if there's no suite.
pub spec fn gain(moves: [Move], suite: Text?) -> Int {
  moves.count(move => move.to == suite) - moves.count(move => move.from == suite)
}

pub proof fn no_suite_gains(moves: Moves) {
  claim every suite: Text? { gain(moves, suite) == 0 } by {
    cases moves.any(move => move.to == suite or move.from == suite)
  }
}

pub proof fn leavers_are_replaced(moves: Moves) {
  claim every move in moves { moves.any(other => other.to == move.from) }
}
