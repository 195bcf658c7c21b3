type Column = Int where 0 <= it < 6

// Each chain is drawn as whether it has each column.
fn chains_of(drawn: [[Bool; 6]]) -> List<Chain> {
  drawn.map(has => List.filled_by(has.size, column => Size(column)).filter(column => has[column]))
}

fn keeps_order(move: Move, chain: Chain) -> Bool {
  places = chain.map(column => move.place_of(column))
  places.is_sorted() and Set.of(places).size == places.size
}

test "a column moves to the side that its own chain allows, or stays if it's held" {
  expect close_up([[0, 2], [1, 2]], 0, 2) == Move { first: 0, places: [1, 0, 2] }
  expect close_up([[0, 2], [0, 1]], 0, 2) == Move { first: 0, places: [0, 2, 1] }
  expect close_up([[0, 2], [0, 1], [1, 2]], 0, 2) is none
}

test "closing up keeps every chain's order, and every column apart" (
  drawn: [[Bool; 6]; 3],
  a: Column,
  b: Column,
) {
  if a >= b { return }

  pair: Chain = [a, b]
  chains = chains_of(drawn) + [pair]
  move = close_up(chains, a, b) else return
  expect chains.all(chain => keeps_order(move, chain))
  expect List.filled_by(6, column => move.place_of(column)).sorted() == [0, 1, 2, 3, 4, 5]
  expect move.place_of(b) - move.place_of(a) < b - a
}

test "two columns aren't fused if chains lead from one to the other" {
  expect fuse([[0, 1], [1, 2]], 0, 2) is none
  expect fuse([[0, 2], [1, 3]], 0, 3) == Move { first: 0, places: [2, 0, 3, 2] }
}

test "fusing keeps every chain's order, and brings only the two together" (
  drawn: [[Bool; 6]; 3],
  a: Column,
  b: Column,
) {
  if a >= b { return }

  chains = chains_of(drawn)
  move = fuse(chains, a, b) else return
  expect chains.all(chain => keeps_order(move, chain))
  expect move.place_of(a) == move.place_of(b)
  expect Set.of(List.filled_by(6, column => move.place_of(column))).size == 5
}
