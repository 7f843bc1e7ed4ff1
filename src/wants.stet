// A collector's own want lists. Nothing here reads anyone else's.
import calls
import server/backend { User }
import server/private_rows { Private }
import ./access
import ./state { State }

// `outdated` has the games that have been edited since they were ticked. Those ticks don't count.
pub data WantList { key game_id: Text, wanted: List<Text> = [], outdated: List<Text> = [] }

// The box that says "I'd give the offered game for the wanted one".
pub data Tick { offered_id: Text, wanted_id: Text }

// Gives a list for each of the user's games in the round.
export query mine(user: User, db: State, round_id: Text) -> List<WantList> {
  db.games_of(user.id, round_id).map(id => shown(db, id, access.own_want_list(db, user, id)))
}

fn shown(db: State, game_id: Str, saved: state.WantList) -> WantList {
  var list = WantList { game_id }
  for id, revision in saved.ticks {
    game = db.games.get(id) else continue
    if game.revision == revision { list.wanted.push(id) } else { list.outdated.push(id) }
  }

  list
}

// `seen_revision` is the wanted game's as it was shown, so that nobody accepts an edit unread.
export mutation set(user: User, edit db: State, tick: Tick, seen_revision: Int, is_ticked: Bool) {
  offered = access.game(db, user, tick.offered_id, :change)
  var list = access.own_want_list(db, user, tick.offered_id)
  if is_ticked {
    check_can_want(offered, access.game(db, user, tick.wanted_id, :read), seen_revision)
    list.ticks[tick.wanted_id] = seen_revision
  } else {
    _ = list.ticks.swap_remove(tick.wanted_id)
  }

  db.want_lists.put(tick.offered_id, Private(user.id, list))
}

fn check_can_want(offered: state.Game, wanted: state.Game, seen_revision: Int) {
  if wanted.round_id != offered.round_id { fail calls.invalid("That game is in another round.") }
  if wanted.owner_id == offered.owner_id { fail calls.invalid("That game is already yours.") }
  if wanted.revision != seen_revision {
    fail calls.invalid("Its owner has just edited that game. Read it again before you tick it.")
  }
}
