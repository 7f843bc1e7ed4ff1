// Proposes an answer to the assignment problem, and prices which show that it's the best one.
// Nothing here is proved, since matching.stet checks both.
//
// Games are numbered from 0, and `wants[game]` has the games that would be accepted for it. Those
// from `game_count` on stand for groups, as matching.stet explains.
//
// There may be millions of wants, and the graph library's flows need over 100 bytes for each. This
// needs a few.
import graph { Graph }
import random

// Returns the game that's received for each one, which is itself if it stays, and a price for each
// at which that's everyone's cheapest choice. This is the Hungarian method.
pub fn solve(wants: [List<Int>], game_count: Int) -> (List<Int>, List<Int>) {
  var market = Market { wants, game_count, prices: List.filled(wants.size, 0) }
  var pairing = Pairing(wants.size)
  for group in game_count..wants.size { pairing.give(group, group) }
  games: List<Int> = List.filled_by(wants.size, game => game)
  loop {
    choices = Graph.filled_by(wants.size, (edges, game) => edges.add_all(market.cheapest(game)))
    pairing.serve_most(games, choices)
    if pairing.waiting(games).is_empty() { return (pairing.answer(), market.prices) }
    market.raise_prices(pairing, pairing.waiting(games))
  }
}

// Picks by chance among the answers that are as good as `receives`, which are those where everyone
// has one of their cheapest choices. Each has a chance, since it's picked whenever the shuffle puts
// its choices first.
pub fn draw_lots(wants: [List<Int>], game_count: Int, receives: [Int], prices: [Int]) -> List<Int> {
  market = Market { wants, game_count, prices }
  var holders = List.filled(wants.size, 0)
  for game, received in receives { holders[received] = game }

  // An owner can only switch to another if a ring of others switch too. Leaving out the rest keeps
  // a tick that's in no best answer from changing anyone's odds.
  rings = Graph
    .of(holders, (edges, holder) => edges.add_all(market.cheapest(holder)))
    .strongly_connected_components()

  var lot = random.new(u64(Random.below(Int.max_value())))
  choices = Graph.filled_by(wants.size, (edges, game) => {
    var possible = market.cheapest(game)
    possible.retain(other => rings.labels[other] == rings.labels[receives[game]])
    lot.shuffle(edit possible)
    edges.add_all(possible)
  })

  var games: List<Int> = List.filled_by(wants.size, game => game), pairing = Pairing(wants.size)
  lot.shuffle(edit games)
  pairing.serve_most(games, choices)
  pairing.answer()
}

// ## Prices

type Market { wants: [List<Int>], game_count: Int, prices: List<Int> }

// A real game's staying costs 1 extra, so the cheapest answer moves the most games.
fn Market.cost(self, game: Int, received: Int) -> Int {
  @prices[received] + Int(received == game and game < @game_count)
}

fn Market.least_cost(self, game: Int) -> Int {
  var least = @cost(game, game)
  for other in @wants[game] { least = min(least, @cost(game, other)) }
  least
}

fn Market.cheapest(self, game: Int) -> List<Int> {
  least = @least_cost(game)
  var choices = @wants[game].filter(other => @cost(game, other) == least)
  if @cost(game, game) == least { choices.push(game) }
  choices
}

// Raises the prices of the games that are fought over, until one of those who are fighting would as
// soon have a game that nobody holds. Everyone's game is still one of their cheapest choices.
fn Market.raise_prices(edit self, pairing: Pairing, take bidders: List<Int>) {
  // For each game, how far the first prices have to rise before it's fought over too.
  var thresholds = List.filled(@wants.size, Int.max_value()), contested = List<Int>(), rise = 0
  loop {
    if contested.pop() is some(game) {
      bidders.push(pairing.holders[game] else break)
    } else if bidders.pop() is some(bidder) {
      least = @least_cost(bidder)
      for game in @wants[bidder] + [bidder] {
        threshold = rise + @cost(bidder, game) - least
        if threshold >= thresholds[game] { continue }
        thresholds[game] = threshold
        if threshold == rise { contested.push(game) }
      }
    } else {
      rise += 1
      for game, threshold in thresholds {
        if threshold == rise { contested.push(game) }
      }
    }
  }

  for game, threshold in thresholds {
    if threshold < rise { @prices[game] += rise - threshold }
  }
}

// ## Who has what

// `holders` is the inverse of `receives`.
type Pairing { receives: List<Int?>, holders: List<Int?> }

fn Pairing.new(count: Size) -> Pairing {
  Pairing { receives: List<Int?>.filled(count, none), holders: List<Int?>.filled(count, none) }
}

fn Pairing.give(edit self, game: Int, received: Int) {
  @receives[game] = received
  @holders[received] = game
}

fn Pairing.waiting(self, games: [Int]) -> List<Int> {
  games.filter(game => @receives[game] is none)
}

fn Pairing.answer(self) -> List<Int> {
  @receives.map(received => received else panic("everyone has been served"))
}

// Gives as many games as it can one of their choices, by Hopcroft and Karp's method. Games and
// choices are tried in the order that they're listed.
fn Pairing.serve_most(edit self, games: [Int], choices: Graph) {
  loop {
    waiting = @waiting(games)
    depths = @depths_from(waiting, choices)
    var tried = List.filled(games.size, 0), has_served = false
    for game in waiting {
      if @serve(game, choices, depths, edit tried) { has_served = true }
    }

    if not has_served { return }
  }
}

// Returns how many holders have to be displaced, at the least, to get from `waiting` to each game.
fn Pairing.depths_from(self, waiting: [Int], choices: Graph) -> List<Int?> {
  var depths = List<Int?>.filled(@holders.size, none), queue = Deque<(Int, Int)>()
  for game in waiting {
    depths[game] = 0
    queue.push_back((game, 0))
  }

  while queue.pop_front() is some((game, depth)) {
    for choice in choices.successors(game) {
      holder = @holders[choice] else continue
      if depths[holder] is not none { continue }
      depths[holder] = depth + 1
      queue.push_back((holder, depth + 1))
    }
  }

  depths
}

// Looks for a chain in which each takes what the next one holds, and the last takes a game that
// nobody does. `tried` counts each game's choices that have been looked at, so none is twice.
fn Pairing.serve(edit self, first: Int, choices: Graph, depths: [Int?], edit tried: [Int]) -> Bool {
  var chain: List<Int> = [first]
  while chain.last() is some(game) {
    choice = choices.successors(game).get(tried[game]) else {
      _ = chain.pop()
      continue
    }

    tried[game] += 1
    holder = @holders[choice] else {
      for link in chain { @give(link, choices.successors(link)[tried[link] - 1]) }
      return true
    }

    if depths[holder] == chain.size { chain.push(holder) }
  }

  false
}
