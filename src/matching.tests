// The proof says nothing if best_trades panics, so these show that it finds an answer.
import random

expect best_trades([]) == []
expect best_trades([[1], []]) == [0, 1]
expect best_trades([[1], [0]]) == [1, 0]

test "three games go round a loop, though no two owners want each other's" {
  expect best_trades([[1], [2], [0]]) == [1, 2, 0]
}

test "a direct swap is passed over if a loop moves more" {
  expect best_trades([[1], [0, 2], [0]]) == [1, 2, 0]
}

test "the longest loop is passed over if two swaps move more" {
  expect best_trades([[1], [2, 0], [0, 3], [2]]) == [1, 0, 3, 2]
}

test "the checks refuse a wrong proposal" {
  wants: List<List<Int>> = [[1], [0, 2], [0]]
  expect not follows_wants(wants, each([1, 0, 0], [2, 0, 1], [1, 1, 2]))
  expect not is_best_at([0, each(-2..=2), each(-2..=2)], wants, [1, 0, 2])
}

// Tries every choice for each game from `game` on. It's none if they can't all be given one.
pub fn most_by_trying(wants: [List<Int>], game: Int, taken: [Int]) -> Int? {
  if game == wants.size { return 0 }
  var counts = List<Int>()
  for choice in wants[game] + [game] {
    if taken.has(choice) { continue }
    rest = most_by_trying(wants, game + 1, taken + [choice]) else continue
    counts.push(if choice == game { rest } else { rest + 1 })
  }

  counts.max()
}

type SmallGame = Int where 0 <= it < 8

test "it moves as many games as trying every answer does" (ticks: Set<(SmallGame, SmallGame)>) {
  var wants = List.filled(8, List<Int>())
  for (game, wanted) in ticks { wants[game].push(wanted) }
  receives = best_trades(wants)
  staying = List.filled_by(8, game => receives[game] == game).count(stays => stays)
  expect most_by_trying(wants, 0, []) == 8 - staying
}

// Games with low numbers are in more demand.
fn random_wants(seed: u64, count: Size, ticks: Size) -> List<List<Int>> {
  var rng = random.new(seed)
  List.filled_by(count, _ => List.filled_by(ticks, _ => {
    limit = rng.below(count) + 1
    Int(rng.below(limit))
  }))
}

test "it finds an answer for larger rounds, sparse or dense" (seed: u64) {
  expect best_trades(random_wants(seed, 60, each(1, 2, 5, 30))).size == 60
}
