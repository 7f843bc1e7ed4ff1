// Decides which games trade. assignment.stet proposes an answer, and the checks here are proved to
// let it through only if it's fair and no fair answer moves more games.
//
// Games are numbered from 0. `wants[game]` has the games that its owner would accept for it, and
// `receives[game]` is the one that they get, which is the game itself if it stays.
import ./assignment

pub fn best_trades(wants: [List<Int>]) -> List<Int> {
  claim is_fair(wants, result)
  claim every other: List<Int> {
    if is_fair(wants, other) { moved(other) <= moved(result) }
  }

  // Two people are never promised the same game.
  claim every a in 0..result.size {
    every b in 0..a { result[a] != result[b] }
  }

  first_answer = assignment.solve(wants)
  prices = assignment.prices(wants, first_answer)
  receives = assignment.draw_lots(wants, first_answer, prices)
  if not follows_wants(wants, receives) { panic("the proposed trades aren't fair") }
  if not is_best_at(prices, wants, receives) { panic("the proposed trades aren't the most") }
  prove every other: List<Int> {
    if is_fair(wants, other) { moved(other) <= moved(receives) }
  } by {
    if is_fair(wants, other) { none_moves_more(prices, wants, receives, other) }
  }

  receives
}

// Each game ends up with just one owner, who keeps their own unless they get one that they wanted.
pub spec fn is_fair(wants: [List<Int>], receives: [Int]) -> Bool {
  receives.size == wants.size
    and receives.all(received => 0 <= received < wants.size)
    and is_permutation(receives, range_list(0, wants.size))
    and every game, received in receives { received == game or wants[game].has(received) }
}

pub spec fn moved(receives: [Int]) -> Int {
  range_list(0, receives.size).count(game => receives[game] != game)
}

fn follows_wants(wants: [List<Int>], receives: [Int]) -> Bool {
  claim if result { is_fair(wants, receives) }

  every_game: List<Int> = List.filled_by(wants.size, game => game)
  receives.sorted() == every_game
    and every_game.all(game => receives[game] == game or wants[game].has(receives[game]))
}

// Returns whether, at these prices, no owner would profit more by another of their choices.
fn is_best_at(prices: [Int], wants: [List<Int>], receives: [Int]) -> Bool {
  require receives.size == wants.size
  claim if result {
    prices.size == wants.size and nobody_does_better(prices, wants, receives)
  }

  if prices.size != wants.size { return false }
  for game, wanted in wants {
    actual = profit(prices, game, receives[game])
    if profit(prices, game, game) > actual { return false }
    if wanted.any(other => profit(prices, game, other) > actual) { return false }
  }

  true
}

// A game that moves earns 1, and its owner pays for whichever game they end up with.
fn profit(prices: [Int], game: Int, received: Int) -> Int {
  (if received == game { 0 } else { 1 }) - prices[received]
}

spec fn nobody_does_better(prices: [Int], wants: [List<Int>], receives: [Int]) -> Bool {
  every game, wanted in wants {
    profit(prices, game, game) <= profit(prices, game, receives[game]) and every other in wanted {
      profit(prices, game, other) <= profit(prices, game, receives[game])
    }
  }
}

// Every fair answer pays for each game once, so the one with the most profit moves the most games.
proof fn none_moves_more(prices: [Int], wants: [List<Int>], best: [Int], other: [Int]) {
  require is_fair(wants, best) and is_fair(wants, other)
  require prices.size == wants.size and nobody_does_better(prices, wants, best)
  claim moved(other) <= moved(best)

  every_game = range_list(0, wants.size)
  none_profits_more(prices, best, other, wants.size)
  permutation_sum(best, every_game, game => prices[game])
  permutation_sum(other, every_game, game => prices[game])
}

// This adds up the profits of the games before `end`.
proof fn none_profits_more(prices: [Int], best: [Int], other: [Int], end: Int) {
  require 0 <= end <= best.size and other.size == best.size
  require every game in best { 0 <= game < prices.size }
  require every game in other { 0 <= game < prices.size }
  require every game in 0..end {
    profit(prices, game, other[game]) <= profit(prices, game, best[game])
  }

  claim range_list(0, end).count(game => other[game] != game)
      - other[..end].sum(game => prices[game])
    <= range_list(0, end).count(game => best[game] != game) - best[..end].sum(game => prices[game])

  if end > 0 {
    none_profits_more(prices, best, other, end - 1)
    prove range_list(0, end) == range_list(0, end - 1) + [end - 1]
    prove best[..end] == best[..end - 1] + [best[end - 1]]
    prove other[..end] == other[..end - 1] + [other[end - 1]]
  }
}
