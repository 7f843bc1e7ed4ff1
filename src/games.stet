// The games that collectors have listed in a round.
import calls { Edit, Seen }
import fields
import server/backend { Tx, User }
import ../share/details { GameDetails }
import ./access
import ./account
import ./leftovers
import ./sameness { key_of }
import ./state { State }

// This keeps one collector from burying everyone else's games.
const max_games_each = 100

pub data Game {
  key id: Text,
  details: GameDetails,
  revision: Int,
  owner: Text,
  is_mine: Bool,
  may_edit: Bool,
  may_remove: Bool,
}

pub Game is fields.Fields

pub fn shown(db: State, user: User, id: Str) -> Game {
  saved = access.game(db, user, id, :read)
  Game {
    id,
    details: saved.details,
    revision: saved.revision,
    owner: account.name_of(db, saved.owner_id),
    is_mine: saved.owner_id == user.id,
    may_edit: access.game_refusal(db, user, saved, :change) is none,
    may_remove: access.game_refusal(db, user, saved, :remove) is none,
  }
}

export query list(user: User, db: State, round_id: Text) -> List<Game> {
  db.games_in(round_id).map(id => shown(db, user, id))
}

export mutation add(edit db: State, edit tx: Tx, round_id: Text, details: GameDetails) -> Text {
  _ = access.open_round(db, round_id)
  if db.games_of(tx.user_id, round_id).size >= max_games_each {
    fail calls.invalid("You can list up to {max_games_each} games in a round.")
  }

  game = state.Game { round_id, owner_id: tx.user_id, details }
  check_not_listed_elsewhere(db, game)
  id = tx.new_id()
  if id <= db.last_game_id { panic("a new id sorts after every earlier one") }
  db.last_game_id = id
  db.games.insert(id, game)
  id
}

export mutation update(
  user: User,
  edit db: State,
  id: Text,
  change: Edit<GameDetails>,
) -> GameDetails {
  saved = access.game(db, user, id, :change)
  details = change.over(saved.details)
  edited = state.Game { ..saved, details, revision: saved.revision + 1 }
  if key_of(details.title) != key_of(saved.details.title) { check_not_listed_elsewhere(db, edited) }

  // A new revision voids everyone's ticks, so saving the form as it was mustn't make one.
  if details != saved.details {
    leftovers.save_uses_before_edit(edit db, saved, details.title)
    db.games.put(id, edited)
  }

  details
}

// A second listing may be the same copy, which could then trade in both rounds.
fn check_not_listed_elsewhere(db: State, game: state.Game) {
  round_id = db.other_open_round_with(game) else return
  round = access.round(db, round_id).details.title
  fail calls.invalid(
    "You've already listed that title in {round}, which is still open.",
    field: "title",
  )
}

export mutation remove(user: User, edit db: State, id: Text, seen: Seen<GameDetails>) {
  seen.check_unchanged(access.game(db, user, id, :remove).details)
  db.games.remove(id)
  db.secrets.remove_want_list(id)
}
