// The proof says nothing if best_trades panics, so these show that it finds an answer.
import clock { FakeRandom }
import random

expect best_trades([], 0) == []
expect best_trades([[1], []], 2) == [0, 1]
expect best_trades([[1], [0]], 2) == [1, 0]

test "three games go round a loop, though no two owners want each other's" {
  expect best_trades([[1], [2], [0]], 3) == [1, 2, 0]
}

test "a direct swap is passed over if a loop moves more" {
  expect best_trades([[1], [0, 2], [0]], 3) == [1, 2, 0]
}

test "the longest loop is passed over if two swaps move more" {
  expect best_trades([[1], [2, 0], [0, 3], [2]], 4) == [1, 0, 3, 2]
}

test "a group passes on one game, though two lists want it" {
  receives = best_trades([[4], [4], [0], [1], [2, 3]], 4)
  expect receives == [4, 1, 0, 3, 2] or receives == [0, 4, 2, 1, 3]
}

test "a swap through two groups is passed over for a loop of three games" {
  expect best_trades([[4, 2], [5], [3], [0], [1], [0]], 4) == [2, 1, 3, 0, 4, 5]
}

test "the checks refuse a wrong proposal" {
  wants: List<List<Int>> = [[1], [0, 2], [0]]
  expect not follows_wants(wants, each([1, 0, 0], [2, 0, 1], [1, 1, 2]))
  expect not is_best_at([0, each(-2..=2), each(-2..=2)], wants, 3, [1, 0, 2])
}

// Tries every choice for each game from `game` on. It's none if they can't all be given one.
fn most_by_trying(wants: [List<Int>], game: Int, taken: [Int]) -> Int? {
  if game == wants.size { return 0 }
  var counts = List<Int>()
  for choice in wants[game] + [game] {
    if taken.has(choice) { continue }
    rest = most_by_trying(wants, game + 1, taken + [choice]) else continue
    counts.push(if choice == game { rest } else { rest + 1 })
  }

  counts.max()
}

type SmallGame = Int where 0 <= it < 8

test "it moves as many games as trying every answer does" (ticks: Set<(SmallGame, SmallGame)>) {
  var wants = List.filled(8, List<Int>())
  for (game, wanted) in ticks { wants[game].push(wanted) }
  receives = best_trades(wants, 8)
  staying = List.filled_by(8, game => receives[game] == game).count(stays => stays)
  expect most_by_trying(wants, 0, []) == 8 - staying
}

// Returns every way to leave each of the first `count` games' owners with a different game, which
// is their own or one that they want.
fn all_answers(wants: [List<Int>], count: Int) -> List<List<Int>> {
  if count == 0 { return [[]] }
  choices = wants[count - 1] + [count - 1]
  all_answers(wants, count - 1).flat_map(earlier => {
    choices.filter(choice => not earlier.has(choice)).map(choice => earlier + [choice])
  })
}

fn games_moved(receives: [Int], game_count: Size) -> Int {
  List.filled_by(game_count, game => receives[game] != game).count(moves => moves)
}

type TinyGame = Int where 0 <= it < 4

// Without the fake, Stet generates the random numbers too, and may give the same one every time.
test "every best answer has a chance" (ticks: Set<(TinyGame, TinyGame)>)
    with Random = FakeRandom() {
  game_count = each(4, 3, 2)  // The rest are groups.
  var wants = List.filled(4, List<Int>())
  for (game, wanted) in ticks { wants[game].push(wanted) }
  answers = all_answers(wants, 4)
  most = answers.map(receives => games_moved(receives, game_count)).max()
  var never_chosen = answers.filter(receives => most == games_moved(receives, game_count))

  for _ in 0..1_000 {
    chosen = best_trades(wants, game_count)
    expect most == games_moved(chosen, game_count)
    never_chosen.retain(receives => receives != chosen)
    if never_chosen.is_empty() { break }
  }

  expect never_chosen == []
}

// Games with low numbers are in more demand.
fn random_wants(seed: u64, count: Size, ticks: Size) -> List<List<Int>> {
  var rng = random.new(seed)
  List.filled_by(count, _ => List.filled_by(ticks, _ => {
    limit = rng.below(count) + 1
    Int(rng.below(limit))
  }))
}

test "it finds an answer for larger rounds, sparse or dense" (seed: u64) {
  expect best_trades(random_wants(seed, 60, each(1, 2, 5, 30)), each(60, 40)).size == 60
}
