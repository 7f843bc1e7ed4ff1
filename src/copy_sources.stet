// The lists that "Copy ticks from…" offers.
import server/backend { User }
import ../share/copies { copy_numbers }
import ../share/details { GameDetails }
import ./access
import ./sameness { key_of }
import ./state { State, known_game }

// A list that can be copied. `closed_at` is its round's. `copy_number` counts from 1, in the order
// of listing, and is none unless the user has that title twice in that round.
pub data Source {
  key game_id: Text,
  details: GameDetails,
  copy_number: Int?,
  round_title: Text,
  closed_at: Moment?,
}

pub fn with_ticks(db: State, user: User, round_id: Str) -> List<Source> {
  lists = own_lists(db, user.id, round_id)

  // privacy.stet can follow a secret through `map`, but not through `filter`.
  present(lists.map(list => if has_ticks(db, user, list.game_id) { some(copy list) } else { none }))
}

fn present(lists: [Source?]) -> List<Source> { lists.filter_map(list => copy list) }

fn own_lists(db: State, user_id: Str, round_id: Str) -> List<Source> {
  closed = db.rounds_in_closing_order().filter(id => id != round_id and not db.is_open(id))
  lists_in(db, user_id, round_id) + closed.reversed().flat_map(id => lists_in(db, user_id, id))
}

fn lists_in(db: State, user_id: Str, round_id: Str) -> List<Source> {
  (round, ids) = (access.round(db, round_id), db.games_of(user_id, round_id))
  numbers = copy_numbers(ids.map(id => key_of(known_game(db.games, id).details.title)))
  var lists = List<Source>()
  for at, game_id in ids {
    lists.push(Source {
      game_id,
      details: known_game(db.games, game_id).details,
      copy_number: numbers[at],
      round_title: round.details.title,
      closed_at: round.closed_at,
    })
  }

  lists
}

fn has_ticks(db: State, user: User, game_id: Str) -> Bool {
  list = access.own_want_list(db, user, game_id)
  if list.ticks.any((id, revision) => db.games.get(id)?.revision == revision) { return true }
  groups = access.own_groups(db, user, known_game(db.games, game_id).round_id)
  list.group_ids.keys().any(id => groups.names.has(id))
}
