// Carrying a closed round's ticks to an open one, where a game that's listed again has a new id.
part proofs/carrying

import ../share/copies { Description, description }
import ../share/details { GameDetails }
import ./pairing { paired }
import ./sameness { key_of }
import ./state { GameTable, Groups, State, known_game }
import ./wants { ShownList }

// Returns the games in this round to tick for `old_ticks`, on a list that has `accepted` already.
// Each old tick goes to one new listing at most, and to one that's accepted if there is one.
pub fn games_to_tick(
  db: State,
  round_id: Str,
  groups: Groups,
  old_ticks: [Text],
  accepted: [Text],
) -> List<Text> {
  proved require old_ticks.all(id => db.games.has(id)) and accepted.all(id => db.games.has(id))
  claim every id in result {
    db.games.row(id)?.round_id == round_id and not groups.places.has(id)
  }

  claim every id in result {
    any old_id in old_ticks {
      db.trades.row(old_id) is none and is_described_alike(db.games, old_id, id)
    }
  }

  claim every old_id in old_ticks {
    every id: Text {
      if db.trades.row(old_id) is none
          and is_described_alike(db.games, old_id, id)
          and db.games.row(id)?.round_id == round_id
          and not groups.places.has(id) {
        any new_id: Text {
          is_described_alike(db.games, old_id, new_id)
            and (result.has(new_id) or accepted.has(new_id))
        }
      }
    }
  }

  is_accepted = Set.of(accepted)
  free = db.games_in(round_id).filter(id => not is_accepted.has(id) and not groups.places.has(id))
  untraded = old_ticks.filter(id => not db.trades.has(id))
  paired_alike(db.games, accepted + free, untraded).filter(id => not is_accepted.has(id))
}

// Counts the old list's ticks that the new one doesn't have, once it accepts these games. Groups
// never carry. A game that was ticked by hand isn't missing, however it's described now.
pub fn count_missing(db: State, old_list: ShownList, accepted: [Text]) -> Int {
  old_ticks = old_list.wanted + old_list.outdated
  found = paired(
    old_ticks.filter(id => not db.trades.has(id)).map(id => owner_and_title(db.games, id)),
    accepted.map(id => owner_and_title(db.games, id)),
  )

  old_ticks.size - found.size + old_list.group_ids.size
}

pub fn accepted_through_groups(listed: GameTable, groups: Groups, list: ShownList) -> List<Text> {
  claim every id: Text {
    result.has(id) == is_in_ticked_group(listed, groups, list, id)
  }

  groups.places.keys().filter(id => {
    place = groups.places[id]
    list.group_ids.has(place.group_id) and listed.get(id)?.revision == place.revision
  })
}

// Returns those of `ids` that can each be paired with an old game that's described the same.
fn paired_alike(listed: GameTable, ids: [Text], old_ids: [Text]) -> List<Text> {
  proved require ids.all(id => listed.has(id)) and old_ids.all(id => listed.has(id))
  claim every id in result {
    ids.has(id) and any old_id in old_ids { is_described_alike(listed, old_id, id) }
  }

  claim every old_id in old_ids {
    every id in ids {
      if is_described_alike(listed, old_id, id) {
        any it in result { is_described_alike(listed, old_id, it) }
      }
    }
  }

  keys = ids.map(id => owner_and_description(listed, id))
  old_keys = old_ids.map(id => owner_and_description(listed, id))
  prove every at in 0..ids.size {
    every old_at in 0..old_ids.size {
      (keys[at] == old_keys[old_at]) == is_described_alike(listed, old_ids[old_at], ids[at])
    }
  }

  paired(keys, old_keys).map(at => copy ids[at])
}

fn owner_and_title(listed: GameTable, id: Str) -> (Text, Text) {
  game = known_game(listed, id)
  (game.owner_id, key_of(game.details.title))
}

// A title alone isn't enough to carry a tick, since the game may have lost pieces since it was
// chosen.
fn owner_and_description(listed: GameTable, id: Str) -> (Text, Description) {
  game = known_game(listed, id)
  (game.owner_id, description(game.details, key_of(game.details.title)))
}
