// Has the built server expire more swaps than one change could rewrite, and then extends `closes`.
// The 5,000 swaps take about 100 MB, and a change may write 64 MiB.
import tasks
import ./driver {
  expect_swap, house_alone, kill, open_swaps, propose, ring, set_schedule, start, stop,
}

const movers = 100

fn main() {
  var server = start("data")
  picking_opens = open_swaps()
  tokens = tasks.map_index(5 * movers, max_tasks: 64, i => house_alone(i))
  swaps = tasks.map_index(10 * tokens.size, max_tasks: 16, i => {
    proposer = i % tokens.size
    propose(tokens[proposer], ring(proposer - proposer % movers, movers))
  })

  set_schedule(picking_opens, 1, closes_after: 2s)
  set_schedule(picking_opens, 1)
  kill(server)
  server = start("data")
  for i, token in tokens {
    expect_swap(token, swaps[i], "expired")
    _ = propose(token, ring(i - i % movers, movers))
  }

  stop(server)
}
