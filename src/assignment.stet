// Proposes an answer to the assignment problem, and prices which show that it's the best one.
// Nothing here is proved, since matching.stet checks both.
//
// Games are numbered from 0, and `wants[game]` has the games that would be accepted for it. Those
// from `game_count` on stand for groups, as matching.stet explains.
import graph { Graph, Network }
import random

// Returns the game that's received for each one, which is itself if it stays. Only a real game's
// staying has a cost, so the cheapest answer moves the most games.
pub fn solve(wants: [List<Int>], game_count: Int) -> List<Int> {
  pairs = allowed_pairs(wants)
  costs = pairs.map(((game, received)) => u32(cost(game_count, game, received)))
  cheapest_answer(List.filled_by(wants.size, game => game), pairs, costs)
}

// One unit flows from the source through each game as it's given up, and on through the game that's
// received for it. Games and pairs are tried in the order that they're listed.
fn cheapest_answer(games: [Int], pairs: [(Int, Int)], take costs: List<u32>) -> List<Int> {
  count = games.size
  (source, sink) = (2 * count, 2 * count + 1)
  var edges = pairs.map(((game, received)) => (game, count + received))
  for game in games {
    edges.extend([(source, game), (count + game, sink)])
    costs.grow_by(2, 0)
  }

  network = Network.from_edges(sink + 1, edges) else panic("only listed games are wanted")
  flow = network.min_cost_flow(source, sink, List.filled(edges.size, u32(1)), costs, count)
  var receives = List.filled(count, 0)
  for edge, (game, received) in pairs {
    if flow.edge_flows[edge] > 0 { receives[game] = received }
  }

  receives
}

// Returns a price for each game, at which `receives` is everyone's cheapest choice. An edge here is
// what it would cost an owner to take another game instead, and the prices are minus the distances.
pub fn prices(wants: [List<Int>], game_count: Int, receives: [Int]) -> List<Int> {
  pairs = allowed_pairs(wants)
  edges = pairs.map(((game, other)) => (receives[game], other))
  costs = pairs.map(
    ((game, other)) => i32(cost(game_count, game, other) - cost(game_count, game, receives[game]))
  )
  network = Network.from_edges(wants.size, edges) else panic("only listed games are wanted")
  games: List<Int> = List.filled_by(wants.size, game => game)
  paths = network.bellman_ford(games, costs) catch _ { panic("more games could have moved") }
  games.map(game => -(paths.cost(game) else panic("every game is a start")))
}

// Picks by chance among the answers that are as good as `receives`. Shuffling what `solve` is given
// wouldn't do that, since there are best answers that it reaches in no order.
pub fn draw_lots(
  wants: [List<Int>],
  game_count: Int,
  receives: [Int],
  price_of: [Int],
) -> List<Int> {
  // In a best answer, everyone has one of their cheapest choices.
  var pairs = allowed_pairs(wants).filter(((game, other)) => {
    cost(game_count, game, other) + price_of[other]
      == cost(game_count, game, receives[game]) + price_of[receives[game]]
  })

  // An owner can only switch to another if a ring of others switch too. Leaving out the rest keeps
  // a tick that's in no best answer from changing anyone's odds.
  switches = Graph.from_edges(wants.size, pairs.map(((game, other)) => (receives[game], other)))
    else panic("only listed games are wanted")

  rings = switches.strongly_connected_components()
  pairs.retain(((game, other)) => rings.labels[other] == rings.labels[receives[game]])

  var games: List<Int> = List.filled_by(wants.size, game => game)
  var lot = random.new(u64(Random.below(Int.max_value())))
  lot.shuffle(edit games)
  lot.shuffle(edit pairs)
  cheapest_answer(games, pairs, List.filled(pairs.size, u32(0)))
}

fn cost(game_count: Int, game: Int, received: Int) -> Int {
  if received == game and game < game_count { 1 } else { 0 }
}

fn allowed_pairs(wants: [List<Int>]) -> List<(Int, Int)> {
  var pairs = List<(Int, Int)>()
  for game, wanted in wants {
    pairs.push((game, game))
    for other in wanted { pairs.push((game, other)) }
  }

  pairs
}
