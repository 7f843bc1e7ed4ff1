// Copying the ticks on one of a collector's own want lists to another. Nothing here reads anyone
// else's.
part proofs/copying

import calls
import server/backend { User }
import ../share/copies { Description, description }
import ../share/details { GameDetails }
import ./access
import ./copy_sources { Source }
import ./fairness { accepts, group_of, has_group_tick, single_tick }
import ./sameness { key_of }
import ./state { Game, GameTable, Groups, State, WantList, known_game }
import ./wants { ShownList }

// Gives the user's lists that have ticks: this round's, and then the closed rounds', latest first.
export query sources(user: User, db: State, round_id: Text) -> List<Source> {
  copy_sources.with_ticks(db, user, round_id)
}

// A tick that was on the list already counts as neither.
pub data Tally { added: Int, not_copied: Int }

export mutation copy_ticks(user: User, edit db: State, from_id: Text, to_id: Text) -> Tally {
  claim succeeds == may_copy(old db, user.id, from_id, to_id)
  claim if fails { identical(db, old db) }
  claim changes_only_list(old db, db, to_id)
  claim keeps_every_tick(old db, db, to_id)
  claim if succeeds and db.games.row(from_id)?.round_id == db.games.row(to_id)?.round_id {
    every id: Text {
      accepts(db, to_id, id) == (accepts(old db, to_id, id) or accepts(old db, from_id, id))
    }
  }

  // From a closed round, it only comes to accept a game as it was chosen there.
  claim if db.games.row(from_id)?.round_id != db.games.row(to_id)?.round_id {
    every id: Int {
      has_group_tick(db, to_id, id) == has_group_tick(old db, to_id, id)
    }
      and every id: Text {
        if accepts(db, to_id, id) and not accepts(old db, to_id, id) {
          any old_id: Text {
            may_carry(old db, from_id, old_id) and is_described_alike(db.games, old_id, id)
          }
        }
      }
  }

  claim if succeeds and db.games.row(from_id)?.round_id != db.games.row(to_id)?.round_id {
    carries_all_it_can(old db, db, from_id, to_id)
  }

  round_id = access.game(db, user, to_id, :change).round_id
  from_round_id = access.game(db, user, from_id, :copy_from).round_id
  if from_round_id != round_id and db.is_open(from_round_id) {
    fail calls.invalid("That list is in another round that's still open.")
  }

  (there, here) = (shown(db, user, from_round_id, from_id), shown(db, user, round_id, to_id))
  additions = if from_round_id == round_id {
    from_same_round(there, here)
  } else {
    from_closed_round(db, round_id, access.own_groups(db, user, round_id), there, here)
  }

  list = additions.added_to(access.own_want_list(db, user, to_id), db.games)
  wants.save(edit db, user, to_id, list)
  added = additions.game_ids.size + additions.group_ids.size
  Tally { added, not_copied: additions.not_copied }
}

fn shown(db: State, user: User, round_id: Str, game_id: Str) -> ShownList {
  proved require db.games.row(game_id)?.owner_id == user.id
  claim every id: Text {
    result.wanted.has(id)
      == (db.games.row(id) is some(game) and single_tick(db, game_id, id) == game.revision)
  }

  claim every id: Int {
    result.group_ids.has(id)
      == (has_group_tick(db, game_id, id) and access.own_groups(db, user, round_id).names.has(id))
  }

  groups = access.own_groups(db, user, round_id)
  wants.shown(db, groups, game_id, access.own_want_list(db, user, game_id))
}

// The boxes that a copy ticks, none of which was ticked before.
data Additions { game_ids: List<Text>, group_ids: List<Int> = [], not_copied: Int }

fn Additions.added_to(self, take list: WantList, listed: GameTable) -> WantList {
  claim every id: Text {
    result.ticks.get(id)
      == if @game_ids.has(id) { listed.row(id)?.revision } else { (old list).ticks.get(id) }
  }

  claim every id: Text {
    if @game_ids.has(id) { listed.has(id) }
  }

  claim every id: Int {
    result.group_ids.has(id) == ((old list).group_ids.has(id) or @group_ids.has(id))
  }

  for id in @game_ids { list.ticks[id] = known_game(listed, id).revision }
  list.group_ids.extend(@group_ids)
  list
}

// A voided tick isn't copied, since that would accept an edit unread.
fn from_same_round(there: ShownList, here: ShownList) -> Additions {
  claim every id: Text {
    result.game_ids.has(id) == (there.wanted.has(id) and not here.wanted.has(id))
  }

  claim every id: Int {
    result.group_ids.has(id) == (there.group_ids.has(id) and not here.group_ids.has(id))
  }

  ticked = Set.of(here.wanted)
  Additions {
    game_ids: there.wanted.filter(id => not ticked.has(id)),
    group_ids: there.group_ids.filter(id => not here.group_ids.has(id)),
    not_copied: there.outdated.count(id => not ticked.has(id)),
  }
}

// Each old tick goes to one new listing at most, and to one that's accepted already if there is
// one.
fn from_closed_round(
  db: State,
  round_id: Str,
  groups: Groups,
  there: ShownList,
  here: ShownList,
) -> Additions {
  proved require there.wanted.all(id => db.games.has(id))
    and here.wanted.all(id => db.games.has(id))
  claim result.group_ids.is_empty()
  claim every id in result.game_ids {
    db.games.row(id)?.round_id == round_id and not groups.places.has(id)
  }

  claim every id in result.game_ids {
    any old_id in there.wanted {
      db.trades.row(old_id) is none and is_described_alike(db.games, old_id, id)
    }
  }

  claim every old_id in there.wanted {
    every id: Text {
      if db.trades.row(old_id) is none
          and is_described_alike(db.games, old_id, id)
          and db.games.row(id)?.round_id == round_id
          and not groups.places.has(id) {
        any new_id: Text {
          is_described_alike(db.games, old_id, new_id)
            and (result.game_ids.has(new_id)
              or here.wanted.has(new_id)
              or is_in_ticked_group(db.games, groups, here, new_id))
        }
      }
    }
  }

  accepted = here.wanted + accepted_through_groups(db.games, groups, here)
  is_accepted = Set.of(accepted)
  free = db.games_in(round_id).filter(id => not is_accepted.has(id) and not groups.places.has(id))
  untraded = there.wanted.filter(id => not db.trades.has(id))
  candidates = accepted + free
  carried = paired_alike(db.games, candidates, untraded)
  game_ids = carried.filter(id => not is_accepted.has(id))
  prove every id: Text {
    if db.games.row(id)?.round_id == round_id and not groups.places.has(id) { candidates.has(id) }
  }

  prove every id in carried {
    game_ids.has(id) or here.wanted.has(id) or is_in_ticked_group(db.games, groups, here, id)
  }

  prove every old_id in there.wanted {
    every id: Text {
      if db.trades.row(old_id) is none
          and candidates.has(id)
          and is_described_alike(db.games, old_id, id) {
        any it in carried { is_described_alike(db.games, old_id, it) }
      }
    }
  }

  // A game that was ticked here by hand isn't missing, however it's described now.
  old_ticks = there.wanted + there.outdated
  here_now = paired(
    titles_of(db.games, old_ticks.filter(id => not db.trades.has(id))),
    titles_of(db.games, accepted + game_ids),
  )

  Additions { game_ids, not_copied: old_ticks.size - here_now.size + there.group_ids.size }
}

fn accepted_through_groups(listed: GameTable, groups: Groups, list: ShownList) -> List<Text> {
  claim every id: Text {
    result.has(id) == is_in_ticked_group(listed, groups, list, id)
  }

  groups.places.keys().filter(id => {
    place = groups.places[id]
    list.group_ids.has(place.group_id) and listed.get(id)?.revision == place.revision
  })
}

fn paired_alike(listed: GameTable, ids: [Text], old_ids: [Text]) -> List<Text> {
  proved require ids.all(id => listed.has(id)) and old_ids.all(id => listed.has(id))
  claim every id in result {
    ids.has(id) and any old_id in old_ids { is_described_alike(listed, old_id, id) }
  }

  claim every old_id in old_ids {
    every id in ids {
      if is_described_alike(listed, old_id, id) {
        any it in result { is_described_alike(listed, old_id, it) }
      }
    }
  }

  keys = ids.map(id => owner_and_description(known_game(listed, id)))
  old_keys = old_ids.map(id => owner_and_description(known_game(listed, id)))
  prove every at in 0..ids.size {
    every old_at in 0..old_ids.size {
      (keys[at] == old_keys[old_at]) == is_described_alike(listed, old_ids[old_at], ids[at])
    }
  }

  paired(keys, old_keys).map(at => copy ids[at])
}

// Returns the positions of the keys that find an equal partner. Each partner goes to the first that
// asks for it.
fn paired<K: Key + Copy>(keys: [K], partners: [K]) -> List<Int> {
  claim every at in result { 0 <= at < keys.size and partners.has(keys[at]) }
  claim every key in keys {
    if partners.has(key) {
      any at in result { keys[at] == key }
    }
  }

  var waiting = Map<K, Int>(), found = List<Int>()
  for at, partner in partners {
    invariant every key: K { waiting.has(key) == partners[..at].has(key) }
    invariant every _, count in waiting { count > 0 }

    waiting.get_or_insert(partner, 0) += 1
  }

  for at, key in keys {
    invariant every other: K { waiting.has(other) == partners.has(other) }
    invariant every done in found { 0 <= done < at and waiting.has(keys[done]) }
    invariant every other, count in waiting {
      found.any(done => keys[done] == other) or (count > 0 and not keys[..at].has(other))
    }

    if edit waiting.get(key) is some(count) and count > 0 {
      count -= 1
      found.push(at)
    }
  }

  found
}

fn titles_of(listed: GameTable, ids: [Text]) -> List<(Text, Text)> {
  ids.map(id => owner_and_title(known_game(listed, id)))
}

fn owner_and_title(game: Game) -> (Text, Text) { (copy game.owner_id, key_of(game.details.title)) }

// A title alone isn't enough to carry a tick, since the game may have lost pieces since it was
// chosen.
fn owner_and_description(game: Game) -> (Text, Description) {
  (copy game.owner_id, description(game.details, key_of(game.details.title)))
}
