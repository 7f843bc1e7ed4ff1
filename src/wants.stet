// A collector's own want lists. Nothing here reads anyone else's.
import calls
import server/backend { User }
import server/private_rows { Private }
import ./access
import ./fairness { accepts, group_of, has_group_tick, single_tick }
import ./state { Groups, State, WantList }

// A saved WantList, as its owner sees it. `outdated` has the games that have been edited since they
// were ticked. Those ticks don't count.
pub data ShownList {
  key game_id: Text,
  wanted: List<Text> = [],
  outdated: List<Text> = [],
  group_ids: List<Int> = [],
}

// The box that says "I'd give the offered game for the wanted one".
pub data Tick { offered_id: Text, wanted_id: Text }

// The box that says "I'd give the offered game for any one in this group".
pub data GroupTick { offered_id: Text, group_id: Int }

// Gives a list for each of the user's games in the round.
export query mine(user: User, db: State, round_id: Text) -> List<ShownList> {
  claim succeeds and result.map(list => list.game_id) == db.games_of(user.id, round_id)

  // No tick that could cost them a game is hidden from them.
  claim succeeds and every list in result {
    every id: Text {
      if accepts(db, list.game_id, id) {
        if group_of(db, list.game_id, id) is some(group) {
          list.group_ids.has(group.id)
        } else {
          list.wanted.has(id)
        }
      }
    }
  }

  groups = access.own_groups(db, user, round_id)
  db.games_of(user.id, round_id)
    .map(id => shown(db, groups, id, access.own_want_list(db, user, id)))
}

pub fn shown(db: State, groups: Groups, game_id: Str, saved: WantList) -> ShownList {
  claim result.game_id == game_id
  claim every id: Int {
    result.group_ids.has(id) == (saved.group_ids.has(id) and groups.names.has(id))
  }

  claim every id: Text {
    result.wanted.has(id)
      == (db.games.row(id) is some(game) and saved.ticks.get(id) == game.revision)
  }

  var list = ShownList {
    game_id,
    group_ids: saved.group_ids.keys().filter(id => groups.names.has(id)),
  }

  for id, revision in saved.ticks {
    game = db.games.get(id) else continue
    if game.revision == revision { list.wanted.push(id) } else { list.outdated.push(id) }
  }

  list
}

// `seen_revision` is the wanted game's as it was shown, so that nobody accepts an edit unread.
export mutation set(user: User, edit db: State, tick: Tick, seen_revision: Int, is_ticked: Bool) {
  claim succeeds == may_set(old db, user.id, tick, seen_revision, is_ticked)

  // A closing would count this box as it's now set, and every other just as it would have before.
  claim if succeeds { accepts(db, tick.offered_id, tick.wanted_id) == is_ticked }
  claim every other: Tick {
    other == tick
      or accepts(db, other.offered_id, other.wanted_id)
        == accepts(old db, other.offered_id, other.wanted_id)
  }

  offered = access.game(db, user, tick.offered_id, :change)
  check_not_grouped(db, access.own_groups(db, user, offered.round_id), tick.wanted_id)
  var list = access.own_want_list(db, user, tick.offered_id)
  if is_ticked {
    check_can_want(offered, access.game(db, user, tick.wanted_id, :read), seen_revision)
    list.ticks[tick.wanted_id] = seen_revision
  } else {
    _ = list.ticks.swap_remove(tick.wanted_id)
  }

  save(edit db, user, tick.offered_id, list)
}

// A deleted group's tick stays until this next runs. It accepts nothing, since no id is used again.
export mutation set_group(user: User, edit db: State, tick: GroupTick, is_ticked: Bool) {
  claim succeeds == may_set_group(old db, user.id, tick)
  claim if succeeds {
    has_group_tick(db, tick.offered_id, tick.group_id) == is_ticked
  }

  // It changes nothing for another list, or for a game that isn't in the group.
  claim every other: Tick {
    (other.offered_id == tick.offered_id
        and group_of(db, other.offered_id, other.wanted_id)?.id == tick.group_id)
      or accepts(db, other.offered_id, other.wanted_id)
        == accepts(old db, other.offered_id, other.wanted_id)
  }

  offered = access.game(db, user, tick.offered_id, :change)
  groups = access.own_groups(db, user, offered.round_id)
  _ = access.group_name(groups, tick.group_id)
  var list = access.own_want_list(db, user, tick.offered_id)
  list.group_ids.retain(id => groups.names.has(id))
  if is_ticked {
    list.group_ids.add(tick.group_id)
  } else {
    list.group_ids.swap_remove(tick.group_id)
  }

  save(edit db, user, tick.offered_id, list)
}

pub fn save(edit db: State, user: User, game_id: Str, list: WantList) {
  proved require db.games.row(game_id)?.owner_id == user.id
  claim (old db).differs_only_in_want_lists(db)
  claim db.secrets.stored_want_lists()
    .differs_only_at((old db).secrets.stored_want_lists(), game_id)
  claim identical(
    db.secrets.stored_want_lists().row(game_id),
    some(Private(user.id, list.only_listed(db.games))),
  )
  claim every id: Int { has_group_tick(db, game_id, id) == list.group_ids.has(id) }
  claim every id: Text {
    single_tick(db, game_id, id) == if db.games.has(id) { list.ticks.get(id) } else { none }
  }

  db.secrets.put_want_list(game_id, Private(user.id, list.only_listed(db.games)))
}

spec fn may_set(db: State, user_id: Str, tick: Tick, seen_revision: Int, is_ticked: Bool) -> Bool {
  offered = db.games.row(tick.offered_id) else return false
  may_want = db.games.row(tick.wanted_id) is some(wanted)
    and wanted.owner_id != user_id
    and wanted.round_id == offered.round_id
    and wanted.revision == seen_revision
  is_grouped = db.games.row(tick.wanted_id) is not none
    and group_of(db, tick.offered_id, tick.wanted_id) is not none
  offered.owner_id == user_id
    and db.is_open(offered.round_id)
    and not is_grouped
    and (may_want or not is_ticked)
}

spec fn may_set_group(db: State, user_id: Str, tick: GroupTick) -> Bool {
  offered = db.games.row(tick.offered_id) else return false
  stored = db.secrets.stored_groups().row((offered.round_id, user_id)) else return false
  groups = stored.read(private_rows.read_as(user_id)) else return false
  offered.owner_id == user_id and db.is_open(offered.round_id) and groups.names.has(tick.group_id)
}

// An untick is refused too, since it wouldn't stop the game from coming through its group.
fn check_not_grouped(db: State, groups: Groups, game_id: Str) {
  if groups.places.get(game_id) is some(place) and db.games.has(game_id) {
    name = groups.names[place.group_id]
    fail calls.invalid("That game is in your group {name}, so it has no box of its own.")
  }
}

fn check_can_want(offered: state.Game, wanted: state.Game, seen_revision: Int) {
  if wanted.round_id != offered.round_id { fail calls.invalid("That game is in another round.") }
  if wanted.owner_id == offered.owner_id { fail calls.invalid("That game is already yours.") }
  if wanted.revision != seen_revision {
    fail calls.invalid("Its owner has just edited that game. Read it again before you tick it.")
  }
}
