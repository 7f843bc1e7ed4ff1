// Copying the ticks on one of a collector's own want lists to another. Nothing here reads anyone
// else's. copy_sources.stet finds the lists to offer, and carrying.stet the games that a closed
// round's ticks go to.
part proofs/copying

import calls
import server/backend { User }
import ./access
import ./carrying { is_described_alike, is_in_ticked_group }
import ./copy_sources { Source }
import ./fairness { accepts, group_of, has_group_tick, single_tick }
import ./state { GameTable, Groups, State, WantList, known_game }
import ./wants { ShownList }

// Gives the user's lists that have ticks: this round's, and then the closed rounds', latest first.
export query sources(user: User, db: State, round_id: Text) -> List<Source> {
  copy_sources.with_ticks(db, user, round_id)
}

// A tick that was on the list already counts as neither.
pub data Tally { added: Int, not_copied: Int }

export mutation copy_ticks(user: User, edit db: State, from_id: Text, to_id: Text) -> Tally {
  claim succeeds == may_copy(old db, user.id, from_id, to_id)
  claim if fails { identical(db, old db) }
  claim changes_only_list(old db, db, to_id)
  claim keeps_every_tick(old db, db, to_id)
  claim if succeeds and db.games.row(from_id)?.round_id == db.games.row(to_id)?.round_id {
    every id: Text {
      accepts(db, to_id, id) == (accepts(old db, to_id, id) or accepts(old db, from_id, id))
    }
  }

  // From a closed round, it only comes to accept a game as it was chosen there.
  claim if db.games.row(from_id)?.round_id != db.games.row(to_id)?.round_id {
    every id: Int {
      has_group_tick(db, to_id, id) == has_group_tick(old db, to_id, id)
    }
      and every id: Text {
        if accepts(db, to_id, id) and not accepts(old db, to_id, id) {
          any old_id: Text {
            may_carry(old db, from_id, old_id) and is_described_alike(db.games, old_id, id)
          }
        }
      }
  }

  claim if succeeds and db.games.row(from_id)?.round_id != db.games.row(to_id)?.round_id {
    carries_all_it_can(old db, db, from_id, to_id)
  }

  round_id = access.game(db, user, to_id, :change).round_id
  from_round_id = access.game(db, user, from_id, :copy_from).round_id
  if from_round_id != round_id and db.is_open(from_round_id) {
    fail calls.invalid("That list is in another round that's still open.")
  }

  (there, here) = (shown(db, user, from_round_id, from_id), shown(db, user, round_id, to_id))
  additions = if from_round_id == round_id {
    from_same_round(there, here)
  } else {
    from_closed_round(db, round_id, access.own_groups(db, user, round_id), there, here)
  }

  list = additions.added_to(access.own_want_list(db, user, to_id), db.games)
  wants.save(edit db, user, to_id, list)
  added = additions.game_ids.size + additions.group_ids.size
  Tally { added, not_copied: additions.not_copied }
}

fn shown(db: State, user: User, round_id: Str, game_id: Str) -> ShownList {
  proved require db.games.row(game_id)?.owner_id == user.id
  claim every id: Text {
    result.wanted.has(id)
      == (db.games.row(id) is some(game) and single_tick(db, game_id, id) == game.revision)
  }

  claim every id: Int {
    result.group_ids.has(id)
      == (has_group_tick(db, game_id, id) and access.own_groups(db, user, round_id).names.has(id))
  }

  groups = access.own_groups(db, user, round_id)
  wants.shown(db, groups, game_id, access.own_want_list(db, user, game_id))
}

// The boxes that a copy ticks, none of which was ticked before.
data Additions { game_ids: List<Text>, group_ids: List<Int> = [], not_copied: Int }

fn Additions.added_to(self, take list: WantList, listed: GameTable) -> WantList {
  claim every id: Text {
    result.ticks.get(id)
      == if @game_ids.has(id) { listed.row(id)?.revision } else { (old list).ticks.get(id) }
  }

  claim every id: Text {
    if @game_ids.has(id) { listed.has(id) }
  }

  claim every id: Int {
    result.group_ids.has(id) == ((old list).group_ids.has(id) or @group_ids.has(id))
  }

  for id in @game_ids { list.ticks[id] = known_game(listed, id).revision }
  list.group_ids.extend(@group_ids)
  list
}

// A voided tick isn't copied, since that would accept an edit unread.
fn from_same_round(there: ShownList, here: ShownList) -> Additions {
  claim every id: Text {
    result.game_ids.has(id) == (there.wanted.has(id) and not here.wanted.has(id))
  }

  claim every id: Int {
    result.group_ids.has(id) == (there.group_ids.has(id) and not here.group_ids.has(id))
  }

  ticked = Set.of(here.wanted)
  Additions {
    game_ids: there.wanted.filter(id => not ticked.has(id)),
    group_ids: there.group_ids.filter(id => not here.group_ids.has(id)),
    not_copied: there.outdated.count(id => not ticked.has(id)),
  }
}

fn from_closed_round(
  db: State,
  round_id: Str,
  groups: Groups,
  there: ShownList,
  here: ShownList,
) -> Additions {
  proved require there.wanted.all(id => db.games.has(id))
    and here.wanted.all(id => db.games.has(id))
  claim result.group_ids.is_empty()

  // This puts what `games_to_tick` claims in terms of the list's own boxes.
  claim every old_id in there.wanted {
    every id: Text {
      if db.trades.row(old_id) is none
          and is_described_alike(db.games, old_id, id)
          and db.games.row(id)?.round_id == round_id
          and not groups.places.has(id) {
        any new_id: Text {
          is_described_alike(db.games, old_id, new_id)
            and (result.game_ids.has(new_id)
              or here.wanted.has(new_id)
              or is_in_ticked_group(db.games, groups, here, new_id))
        }
      }
    }
  }

  accepted = here.wanted + carrying.accepted_through_groups(db.games, groups, here)
  game_ids = carrying.games_to_tick(db, round_id, groups, there.wanted, accepted)
  Additions { game_ids, not_copied: carrying.count_missing(db, there, accepted + game_ids) }
}
