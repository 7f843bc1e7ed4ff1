// Copying the ticks on one of a collector's own want lists to another. Nothing here reads anyone
// else's.
import calls
import server/backend { User }
import ./access
import ./state { State }
import ./wants { WantList }

// A tick that was on the list already counts as neither.
pub data Tally { added: Int, not_copied: Int }

export mutation copy_ticks(user: User, edit db: State, from_id: Text, to_id: Text) -> Tally {
  round_id = access.game(db, user, to_id, :change).round_id
  from_round_id = access.game(db, user, from_id, :copy_from).round_id
  if from_round_id != round_id { fail calls.invalid("That list is in another round.") }

  (there, here) = (shown(db, user, from_round_id, from_id), shown(db, user, round_id, to_id))
  additions = from_same_round(there, here)
  wants.save(
    edit db,
    user,
    to_id,
    additions.added_to(access.own_want_list(db, user, to_id), db.games),
  )
  Tally {
    added: additions.game_ids.size + additions.group_ids.size,
    not_copied: additions.not_copied,
  }
}

fn shown(db: State, user: User, round_id: Str, game_id: Str) -> WantList {
  groups = access.own_groups(db, user, round_id)
  wants.shown(db, groups, game_id, access.own_want_list(db, user, game_id))
}

// The boxes that a copy ticks, none of which was ticked before.
data Additions { game_ids: List<Text>, group_ids: List<Int> = [], not_copied: Int }

fn Additions.added_to(self, take list: state.WantList, listed: state.GameTable) -> state.WantList {
  for id in @game_ids { list.ticks[id] = listed_game(listed, id).revision }
  list.group_ids.extend(@group_ids)
  list
}

// A voided tick isn't copied, since that would accept an edit unread.
fn from_same_round(there: WantList, here: WantList) -> Additions {
  ticked = Set.of(here.wanted)
  Additions {
    game_ids: there.wanted.filter(id => not ticked.has(id)),
    group_ids: there.group_ids.filter(id => not here.group_ids.has(id)),
    not_copied: there.outdated.count(id => not ticked.has(id)),
  }
}

fn listed_game(listed: state.GameTable, id: Str) -> state.Game {
  listed.get(id) else panic("a list only shows games that are listed")
}
