// Proposes an answer to the assignment problem, and prices which show that it's the best one.
// Nothing here is proved, since matching.stet checks both.
//
// Games are numbered from 0, and `wants[game]` has the games that would be accepted for it.
import graph { Network }

// Returns the game that's received for each one, which is itself if it stays.
//
// One unit flows from the source through each game as it's given up, and on through the game that's
// received for it. Only staying has a cost, so the cheapest flow moves the most games.
pub fn solve(wants: [List<Int>]) -> List<Int> {
  count = wants.size
  (source, sink) = (2 * count, 2 * count + 1)
  pairs = allowed_pairs(wants)
  var edges = pairs.map(((game, received)) => (game, count + received))
  var costs = pairs.map(((game, received)) => u32(cost(game, received)))
  for game in 0..count {
    edges.extend([(source, game), (count + game, sink)])
    costs.grow_by(2, 0)
  }

  network = Network.from_edges(sink + 1, edges) else panic("only listed games are wanted")
  flow = network.min_cost_flow(source, sink, List.filled(edges.size, u32(1)), costs, count)
  var receives = List.filled(count, 0)
  for edge, (game, received) in pairs {
    if flow.edge_flows[edge] > 0 { receives[game] = received }
  }

  receives
}

// Returns a price for each game, at which `receives` is everyone's cheapest choice. An edge here is
// what it would cost an owner to take another game instead, and the prices are minus the distances.
pub fn prices(wants: [List<Int>], receives: [Int]) -> List<Int> {
  pairs = allowed_pairs(wants)
  edges = pairs.map(((game, other)) => (receives[game], other))
  costs = pairs.map(((game, other)) => i32(cost(game, other) - cost(game, receives[game])))
  network = Network.from_edges(wants.size, edges) else panic("only listed games are wanted")
  games: List<Int> = List.filled_by(wants.size, game => game)
  paths = network.bellman_ford(games, costs) catch _ { panic("more games could have moved") }
  games.map(game => -(paths.cost(game) else panic("every game is a start")))
}

fn cost(game: Int, received: Int) -> Int {
  if received == game { 1 } else { 0 }
}

fn allowed_pairs(wants: [List<Int>]) -> List<(Int, Int)> {
  var pairs = List<(Int, Int)>()
  for game, wanted in wants {
    pairs.push((game, game))
    for other in wanted { pairs.push((game, other)) }
  }

  pairs
}
