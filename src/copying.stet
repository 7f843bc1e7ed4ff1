// Copying the ticks on one of a collector's own want lists to another. Nothing here reads anyone
// else's.
import calls
import server/backend { User }
import ../share/details { Condition, GameDetails, Genre }
import ./access
import ./leftovers
import ./sameness { key_of }
import ./state { Game, GameTable, Groups, Round, State }
import ./wants { WantList }

// A list that can be copied. `closed_at` is its round's. `copy_number` counts from 1, in the order
// of listing, and is none unless the user has that title twice in that round.
pub data Source {
  key game_id: Text,
  details: GameDetails,
  copy_number: Int?,
  round_title: Text,
  closed_at: Moment?,
}

// Gives the user's lists that have ticks: this round's, and then the closed rounds', latest first.
export query sources(user: User, db: State, round_id: Text) -> List<Source> {
  closed = leftovers.in_closing_order(db).filter(id => id != round_id and not db.is_open(id))
  sources_in(db, user, round_id) + closed.reversed().flat_map(id => sources_in(db, user, id))
}

fn sources_in(db: State, user: User, round_id: Str) -> List<Source> {
  groups = access.own_groups(db, user, round_id)
  named_lists(db.games, db.games_of(user.id, round_id), access.round(db, round_id))
    .filter(it => has_ticks(db.games, groups, access.own_want_list(db, user, it.game_id)))
}

fn named_lists(listed: GameTable, ids: [Text], round: Round) -> List<Source> {
  titles = ids.map(id => key_of(listed_game(listed, id).details.title))
  var lists = List<Source>()
  for at, game_id in ids {
    is_repeated = titles.count(it => it == titles[at]) > 1
    lists.push(Source {
      game_id,
      details: listed_game(listed, game_id).details,
      copy_number: if is_repeated { titles[..=at].count(it => it == titles[at]) } else { none },
      round_title: round.details.title,
      closed_at: round.closed_at,
    })
  }

  lists
}

fn has_ticks(listed: GameTable, groups: Groups, list: state.WantList) -> Bool {
  list.ticks.any((id, revision) => listed.get(id)?.revision == revision)
    or list.group_ids.keys().any(id => groups.names.has(id))
}

// A tick that was on the list already counts as neither.
pub data Tally { added: Int, not_copied: Int }

export mutation copy_ticks(user: User, edit db: State, from_id: Text, to_id: Text) -> Tally {
  round_id = access.game(db, user, to_id, :change).round_id
  from_round_id = access.game(db, user, from_id, :copy_from).round_id
  if from_round_id != round_id and db.is_open(from_round_id) {
    fail calls.invalid("That list is in another round that's still open.")
  }

  (there, here) = (shown(db, user, from_round_id, from_id), shown(db, user, round_id, to_id))
  additions = if from_round_id == round_id {
    from_same_round(there, here)
  } else {
    from_closed_round(db, round_id, access.own_groups(db, user, round_id), there, here)
  }

  list = additions.added_to(access.own_want_list(db, user, to_id), db.games)
  wants.save(edit db, user, to_id, list)
  added = additions.game_ids.size + additions.group_ids.size
  Tally { added, not_copied: additions.not_copied }
}

fn shown(db: State, user: User, round_id: Str, game_id: Str) -> WantList {
  groups = access.own_groups(db, user, round_id)
  wants.shown(db, groups, game_id, access.own_want_list(db, user, game_id))
}

// The boxes that a copy ticks, none of which was ticked before.
data Additions { game_ids: List<Text>, group_ids: List<Int> = [], not_copied: Int }

fn Additions.added_to(self, take list: state.WantList, listed: GameTable) -> state.WantList {
  for id in @game_ids { list.ticks[id] = listed_game(listed, id).revision }
  list.group_ids.extend(@group_ids)
  list
}

// A voided tick isn't copied, since that would accept an edit unread.
fn from_same_round(there: WantList, here: WantList) -> Additions {
  ticked = Set.of(here.wanted)
  Additions {
    game_ids: there.wanted.filter(id => not ticked.has(id)),
    group_ids: there.group_ids.filter(id => not here.group_ids.has(id)),
    not_copied: there.outdated.count(id => not ticked.has(id)),
  }
}

// Each old tick goes to one new listing at most, and to one that's accepted already if there is
// one.
fn from_closed_round(
  db: State,
  round_id: Str,
  groups: Groups,
  there: WantList,
  here: WantList,
) -> Additions {
  accepted = here.wanted + accepted_through_groups(db.games, groups, here)
  is_accepted = Set.of(accepted)
  free = db.games_in(round_id).filter(id => not is_accepted.has(id) and not groups.places.has(id))
  untraded = there.wanted.filter(id => not db.trades.has(id))
  game_ids = paired(accepted + free, untraded, id => likeness(listed_game(db.games, id)))
    .filter(id => not is_accepted.has(id))

  // A game that was ticked here by hand isn't missing, however it's described now.
  old_ticks = there.wanted + there.outdated
  here_now = paired(
    old_ticks.filter(id => not db.trades.has(id)),
    accepted + game_ids,
    id => owner_and_title(listed_game(db.games, id)),
  )

  Additions { game_ids, not_copied: old_ticks.size - here_now.size + there.group_ids.size }
}

fn accepted_through_groups(listed: GameTable, groups: Groups, list: WantList) -> List<Text> {
  groups.places.keys().filter(id => {
    place = groups.places[id]
    list.group_ids.has(place.group_id) and listed.get(id)?.revision == place.revision
  })
}

// Returns those of `ids` that find a partner with the same key. Each partner goes to the first that
// asks for it.
fn paired<K: Key + Copy>(ids: [Text], partners: [Text], key: fn(Str) -> K) -> List<Text> {
  var waiting = Map<K, Int>(), found = List<Text>()
  for id in partners { waiting.get_or_insert(key(id), 0) += 1 }
  for id in ids {
    if edit waiting.get(key(id)) is some(count) and count > 0 {
      count -= 1
      found.push(id)
    }
  }

  found
}

fn owner_and_title(game: Game) -> (Text, Text) { (copy game.owner_id, key_of(game.details.title)) }

// A title alone isn't enough to carry a tick, since the game may have lost pieces since it was
// chosen.
data Likeness { owner_and_title: (Text, Text), genre: Genre, condition: Condition, notes: Text }

fn likeness(game: Game) -> Likeness {
  GameDetails { title: _, genre, condition, notes } = game.details
  Likeness { owner_and_title: owner_and_title(game), genre, condition, notes }
}

fn listed_game(listed: GameTable, id: Str) -> Game {
  listed.get(id) else panic("a list only shows games that are listed")
}
