import random

// Crosses off the pairs that differ, until there are no more.
fn plain_leaders(moves: Moves) -> List<Size> {
  var differ = List.filled_by(moves.size, a => List.filled_by(moves.size, b => a % 2 != b % 2))
  for _ in 0..moves.size {
    for a in 0..moves.size {
      for b in 0..moves.size {
        for event, from_a in moves[a] {
          match (from_a, moves[b][event]) {
            (some(x), some(y)) => if differ[x][y] { differ[a][b] = true }
            (none, none) => {}
            else => differ[a][b] = true
          }
        }
      }
    }
  }

  differ.map(row => row.find(false) else panic("a node is like itself"))
}

test "the classes are those that comparing every pair gives" (seed: u32) {
  var rng = random.new(u64(seed))
  (nodes, events) = (rng.below(30), rng.below(3))
  moves: Moves = List.filled_by(nodes, _ => List.filled_by(events, _ => if rng.below(20) == 0 {
    none
  } else {
    Size.of(rng.below(nodes))
  }))

  expect leaders(moves) == plain_leaders(moves)
}
