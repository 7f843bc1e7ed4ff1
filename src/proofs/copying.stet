// The words that copying.stet's claims use.
part of copying

spec fn may_copy(db: State, user_id: Str, from_id: Str, to_id: Str) -> Bool {
  source = db.games.row(from_id) else return false
  target = db.games.row(to_id) else return false
  source.owner_id == user_id
    and target.owner_id == user_id
    and db.is_open(target.round_id)
    and (source.round_id == target.round_id or not db.is_open(source.round_id))
}

spec fn changes_only_list(before: State, after: State, game_id: Str) -> Bool {
  before.differs_only_in_want_lists(after)
    and after.secrets.stored_want_lists()
      .differs_only_at(before.secrets.stored_want_lists(), game_id)
}

// Even a voided tick stays, unless its game has been taken out.
spec fn keeps_every_tick(before: State, after: State, game_id: Str) -> Bool {
  every id: Int {
    if has_group_tick(before, game_id, id) { has_group_tick(after, game_id, id) }
  }
    and every id: Text {
      if accepts(before, game_id, id) { accepts(after, game_id, id) }
        and if before.games.has(id) and single_tick(before, game_id, id) is not none {
          single_tick(after, game_id, id) is not none
        }
    }
}

// Whether a game was ticked singly on this list, wasn't edited afterwards, and didn't trade.
spec fn may_carry(db: State, list_id: Str, id: Str) -> Bool {
  game = db.games.row(id) else return false
  single_tick(db, list_id, id) == game.revision and db.trades.row(id) is none
}

// Whether each old tick that has a new listing to go to, outside the groups, now has one like it.
spec fn carries_all_it_can(before: State, after: State, from_id: Str, to_id: Str) -> Bool {
  every old_id: Text {
    every id: Text {
      if may_carry(before, from_id, old_id)
          and is_described_alike(before.games, old_id, id)
          and before.games.row(id)?.round_id == before.games.row(to_id)?.round_id
          and group_of(before, to_id, id) is none {
        any new_id: Text {
          is_described_alike(before.games, old_id, new_id) and is_ticked(after, to_id, new_id)
        }
      }
    }
  }
}

// Whether a list has a game as it is now, singly or through a group.
spec fn is_ticked(db: State, list_id: Str, id: Str) -> Bool {
  offered = db.games.row(list_id) else return false
  game = db.games.row(id) else return false
  single_tick(db, list_id, id) == game.revision
    or (fairness.place_of(db, offered.round_id, offered.owner_id, id) is some(place)
      and has_group_tick(db, list_id, place.group_id)
      and place.revision == game.revision)
}
