// The proof says nothing if best_trades panics, so these show that it finds an answer.
import clock { FakeRandom }
import random

expect best_trades([]) == []
expect best_trades([[1], []]) == [0, 1]
expect best_trades([[1], [0]]) == [1, 0]

test "three games go round a loop, though no two owners want each other's" {
  expect best_trades([[1], [2], [0]]) == [1, 2, 0]
}

test "a direct swap is passed over if a loop moves more" {
  expect best_trades([[1], [0, 2], [0]]) == [1, 2, 0]
}

test "the longest loop is passed over if two swaps move more" {
  expect best_trades([[1], [2, 0], [0, 3], [2]]) == [1, 0, 3, 2]
}

test "the checks refuse a wrong proposal" {
  wants: List<List<Int>> = [[1], [0, 2], [0]]
  expect not follows_wants(wants, each([1, 0, 0], [2, 0, 1], [1, 1, 2]))
  expect not is_best_at([0, each(-2..=2), each(-2..=2)], wants, [1, 0, 2])
}

// Tries every choice for each game from `game` on. It's none if they can't all be given one.
pub fn most_by_trying(wants: [List<Int>], game: Int, taken: [Int]) -> Int? {
  if game == wants.size { return 0 }
  var counts = List<Int>()
  for choice in wants[game] + [game] {
    if taken.has(choice) { continue }
    rest = most_by_trying(wants, game + 1, taken + [choice]) else continue
    counts.push(if choice == game { rest } else { rest + 1 })
  }

  counts.max()
}

type SmallGame = Int where 0 <= it < 8

test "it moves as many games as trying every answer does" (ticks: Set<(SmallGame, SmallGame)>) {
  var wants = List.filled(8, List<Int>())
  for (game, wanted) in ticks { wants[game].push(wanted) }
  receives = best_trades(wants)
  staying = List.filled_by(8, game => receives[game] == game).count(stays => stays)
  expect most_by_trying(wants, 0, []) == 8 - staying
}

// Returns every way to leave each of the first `count` games' owners with a different game, which
// is their own or one that they want.
fn all_answers(wants: [List<Int>], count: Int) -> List<List<Int>> {
  if count == 0 { return [[]] }
  choices = wants[count - 1] + [count - 1]
  all_answers(wants, count - 1).flat_map(earlier => {
    choices.filter(choice => not earlier.has(choice)).map(choice => earlier + [choice])
  })
}

type TinyGame = Int where 0 <= it < 4

// Without the fake, Stet generates the random numbers too, and may give the same one every time.
test "every best answer has a chance" (ticks: Set<(TinyGame, TinyGame)>)
    with Random = FakeRandom() {
  var wants = List.filled(4, List<Int>())
  for (game, wanted) in ticks { wants[game].push(wanted) }
  most = most_by_trying(wants, 0, [])
  var never_chosen = all_answers(wants, 4).filter(receives => {
    most == Int([0, 1, 2, 3].count(game => receives[game] != game))
  })

  for _ in 0..1_000 {
    chosen = best_trades(wants)
    never_chosen.retain(receives => receives != chosen)
    if never_chosen.is_empty() { break }
  }

  expect never_chosen == []
}

// Games with low numbers are in more demand.
fn random_wants(seed: u64, count: Size, ticks: Size) -> List<List<Int>> {
  var rng = random.new(seed)
  List.filled_by(count, _ => List.filled_by(ticks, _ => {
    limit = rng.below(count) + 1
    Int(rng.below(limit))
  }))
}

test "it finds an answer for larger rounds, sparse or dense" (seed: u64) {
  expect best_trades(random_wants(seed, 60, each(1, 2, 5, 30))).size == 60
}
