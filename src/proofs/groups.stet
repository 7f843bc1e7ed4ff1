// The words that groups.stet's claims use.
part of groups

spec fn may_add(db: State, user: User, round_id: Str, name: Str, games: [Choice]) -> Bool {
  names = access.own_groups(db, user, round_id).names
  db.is_open(round_id)
    and names.size < 100
    and every _, other in names { key_of(other) != key_of(name) }
    and games.size > 0
    and every game in games {
      may_choose(db.games, user.id, round_id, game)
        and place_of(db, round_id, user.id, game.game_id) is none
    }
}

// Whether each of these games is in the group, just as it was shown.
spec fn has_placed(db: State, user_id: Str, round_id: Str, id: Int, games: [Choice]) -> Bool {
  every game in games {
    place_of(db, round_id, user_id, game.game_id)
        == Place { group_id: id, revision: game.seen_revision }
      and db.games.row(game.game_id)?.revision == game.seen_revision
  }
}

// Whether every list accepts just what it did, apart from these games on the user's own lists.
spec fn accepts_as_before(
  before: State,
  after: State,
  user_id: Str,
  round_id: Str,
  ids: [Text],
) -> Bool {
  every given_id: Text {
    every id: Text {
      accepts(after, given_id, id) == accepts(before, given_id, id)
        or (is_own(before, user_id, round_id, given_id) and ids.has(id))
    }
  }
}

spec fn is_own(db: State, user_id: Str, round_id: Str, game_id: Str) -> Bool {
  db.games.row(game_id) is some(game) and game.owner_id == user_id and game.round_id == round_id
}

spec fn has(games: [Choice], game_id: Str) -> Bool { games.any(game => game.game_id == game_id) }

spec fn may_choose(listed: GameTable, user_id: Str, round_id: Str, choice: Choice) -> Bool {
  game = listed.row(choice.game_id) else return false
  game.round_id == round_id and game.owner_id != user_id and game.revision == choice.seen_revision
}

spec fn has_same_list(before: State, after: State, id: Str) -> Bool {
  identical(after.secrets.stored_want_lists().row(id), before.secrets.stored_want_lists().row(id))
}

// This says what the list now accepts, and for privacy.stet, that it comes from the user's own
// alone.
spec fn is_regrouped(before: State, after: State, user: User, change: Regrouping, id: Str) -> Bool {
  (old_row, row) =
    (before.secrets.stored_want_lists().row(id), after.secrets.stored_want_lists().row(id))
  has_new_ticks(before, after, change, id)
    and (identical(row, old_row) or (old_row?.owner == user.id and row?.owner == user.id))
    and if old_row is some(stored) and stored.read(private_rows.read_as(user.id)) is some(saved) {
      list = change.applied_to(saved, before.games)
      identical(row, if list != saved { some(Private(user.id, list)) } else { old_row })
    }
}

spec fn has_new_ticks(before: State, after: State, change: Regrouping, given_id: Str) -> Bool {
  every id: Text {
    single_tick(after, given_id, id)
      == if before.games.has(id) and not has(change.games, id) {
        single_tick(before, given_id, id)
      } else {
        none
      }
  }
    and every id: Int {
      has_group_tick(after, given_id, id)
        == if change.new_group_id == id {
          change.games.all(
            game => single_tick(before, given_id, game.game_id) == game.seen_revision
          )
        } else {
          has_group_tick(before, given_id, id)
        }
    }
}
