// Decides which games trade. assignment.stet proposes an answer, and the checks here are proved to
// let it through only if it's fair and no fair answer moves more games.
//
// Games are numbered from 0. `wants[game]` has the games that its owner would accept for it, and
// `receives[game]` is the one that they get, which is the game itself if it stays.
//
// Groups are numbered after the games, and each trades as a game would. It's wanted for the games
// that it's ticked for, and it wants the games that it holds. So it passes on at most one of them,
// to whoever receives it. A group doesn't count as a game that moves.
import ./assignment

pub fn best_trades(wants: [List<Int>], game_count: Int) -> List<Int> {
  require 0 <= game_count <= wants.size
  claim is_fair(wants, result)
  claim every other: List<Int> {
    if is_fair(wants, other) { moved(other[..game_count]) <= moved(result[..game_count]) }
  }

  // Two people are never promised the same game.
  claim every a in 0..result.size {
    every b in 0..a { result[a] != result[b] }
  }

  (first_answer, prices) = assignment.solve(wants, game_count)
  receives = assignment.draw_lots(wants, game_count, first_answer, prices)
  if not follows_wants(wants, receives) { panic("the proposed trades aren't fair") }
  if not is_best_at(prices, wants, game_count, receives) {
    panic("the proposed trades aren't the most")
  }

  prove every other: List<Int> {
    if is_fair(wants, other) { moved(other[..game_count]) <= moved(receives[..game_count]) }
  } by {
    if is_fair(wants, other) { none_moves_more(prices, wants, game_count, receives, other) }
  }

  receives
}

// Each game ends up with just one owner, who keeps their own unless they get one that they wanted.
pub spec fn is_fair(wants: [List<Int>], receives: [Int]) -> Bool {
  receives.size == wants.size
    and receives.all(received => 0 <= received < wants.size)
    and is_permutation(receives, range_list(0, wants.size))
    and every game, received in receives { received == game or wants[game].has(received) }
}

pub spec fn moved(receives: [Int]) -> Int {
  range_list(0, receives.size).count(game => receives[game] != game)
}

fn follows_wants(wants: [List<Int>], receives: [Int]) -> Bool {
  claim if result { is_fair(wants, receives) }

  every_game: List<Int> = List.filled_by(wants.size, game => game)
  receives.sorted() == every_game
    and every_game.all(game => receives[game] == game or wants[game].has(receives[game]))
}

// Returns whether, at these prices, no owner would profit more by another of their choices.
fn is_best_at(prices: [Int], wants: [List<Int>], game_count: Int, receives: [Int]) -> Bool {
  require receives.size == wants.size
  claim if result {
    prices.size == wants.size and nobody_does_better(prices, wants, game_count, receives)
  }

  if prices.size != wants.size { return false }
  for game, wanted in wants {
    actual = profit(prices, game_count, game, receives[game])
    if profit(prices, game_count, game, game) > actual { return false }
    if wanted.any(other => profit(prices, game_count, game, other) > actual) { return false }
  }

  true
}

// A game that moves earns 1, and a group nothing. Each pays for whatever it ends up with.
fn profit(prices: [Int], game_count: Int, game: Int, received: Int) -> Int {
  (if received == game or game >= game_count { 0 } else { 1 }) - prices[received]
}

spec fn nobody_does_better(
  prices: [Int],
  wants: [List<Int>],
  game_count: Int,
  receives: [Int],
) -> Bool {
  every game, wanted in wants {
    profit(prices, game_count, game, game) <= profit(prices, game_count, game, receives[game])
      and every other in wanted {
        profit(prices, game_count, game, other) <= profit(prices, game_count, game, receives[game])
      }
  }
}

// Every fair answer pays for each game once, so the one with the most profit moves the most games.
proof fn none_moves_more(
  prices: [Int],
  wants: [List<Int>],
  game_count: Int,
  best: [Int],
  other: [Int],
) {
  require is_fair(wants, best) and is_fair(wants, other) and 0 <= game_count <= wants.size
  require prices.size == wants.size and nobody_does_better(prices, wants, game_count, best)
  claim moved(other[..game_count]) <= moved(best[..game_count])

  every_game = range_list(0, wants.size)
  none_profits_more(prices, game_count, best, other, wants.size)
  permutation_sum(best, every_game, game => prices[game])
  permutation_sum(other, every_game, game => prices[game])
}

// This adds up the profits of the games before `end`.
proof fn none_profits_more(prices: [Int], game_count: Int, best: [Int], other: [Int], end: Int) {
  require 0 <= end <= best.size and other.size == best.size and game_count >= 0
  require every game in best { 0 <= game < prices.size }
  require every game in other { 0 <= game < prices.size }
  require every game in 0..end {
    profit(prices, game_count, game, other[game]) <= profit(prices, game_count, game, best[game])
  }

  claim range_list(0, min(end, game_count)).count(game => other[game] != game)
      - other[..end].sum(game => prices[game])
    <= range_list(0, min(end, game_count)).count(game => best[game] != game)
      - best[..end].sum(game => prices[game])

  if end > 0 {
    none_profits_more(prices, game_count, best, other, end - 1)
    prove range_list(0, end) == range_list(0, end - 1) + [end - 1]
    prove best[..end] == best[..end - 1] + [best[end - 1]]
    prove other[..end] == other[..end - 1] + [other[end - 1]]
  }
}
