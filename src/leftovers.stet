// The games that a collector didn't trade in earlier rounds, so that they needn't type them again.
import server/backend { User }
import ../share/details { GameDetails }
import ./access
import ./sameness { key_of }
import ./state { State }

// Each title goes by its latest listing, so one that has since been listed again is left out.
export query mine(user: User, db: State) -> List<GameDetails> {
  ids = db.rounds.all().keys().flat_map(round_id => db.games_of(user.id, round_id)).sorted()
  var seen_titles = Set<Text>(), leftovers = List<GameDetails>()
  for id in reverse ids {
    game = access.game(db, user, id, :read)
    title = key_of(game.details.title)
    if seen_titles.has(title) { continue }
    seen_titles.add(title)
    if not db.is_open(game.round_id) and not db.trades.has(id) { leftovers.push(game.details) }
  }

  leftovers
}
