// What each rule in state.stet means, under the same subjects. Each compares the State before a
// change with the one after it.
import server/private_rows { Private }
import ./fairness { place_of }
import ./leftovers { ids_on_offer }
import ./sameness { key_of }
import ./state { Game, Groups, State }

// ## People

// Namesakes that an earlier release saved may keep their name.
pub fn new_names_are_free(before: State, after: State) -> Bool {
  after.names.all_changes(before.names, (_, old_row, new_row) => {
    name = new_row else return true
    had_it = old_row is some(earlier) and key_of(earlier) == key_of(name)
    had_it or after.names.count_by(it => it.key, key_of(name)) == 1
  })
}

pub fn only_own_address(before: State, after: State, user_id: Str) -> Bool {
  after.secrets.stored_addresses()
    .all_changes(before.secrets.stored_addresses(), (id, _, new_row) => {
      id == user_id and (new_row is none or new_row?.owner == user_id)
    })
}

// ## Rounds

pub fn closed_rounds_stay_closed(before: State, after: State) -> Bool {
  after.rounds.all_changes(before.rounds, (_, old_row, new_row) => {
    old_row?.closed_at is none or new_row?.closed_at == old_row?.closed_at
  })
}

pub fn rounds_keep_their_games(before: State, after: State) -> Bool {
  after.rounds.all_changes(before.rounds, (id, _, new_row) => {
    new_row is not none or after.games.count_by(it => it.round, id) == 0
  })
}

// ## Games

pub fn games_change_while_open(before: State, after: State) -> Bool {
  after.games.all_old_rows(before.games, game => after.is_open(game.round_id))
    and after.games.all_new_values(before.games, game => game.round_id, id => after.is_open(id))
}

pub fn only_own_games(before: State, after: State, user_id: Str, is_organizer: Bool) -> Bool {
  after.games.all_changes(before.games, (_, old_row, new_row) => {
    was_theirs = old_row is none or old_row?.owner_id == user_id
    if new_row is some(game) {
      was_theirs and game.owner_id == user_id
    } else {
      was_theirs or is_organizer
    }
  })
}

// A tick outlasts its game, so it would count for any other that was given the same id.
pub fn ids_only_rise(before: State, after: State) -> Bool {
  before.last_game_id <= after.last_game_id
    and after.games.all_changes(before.games, (id, old_row, _) => {
      old_row is not none or before.last_game_id < id <= after.last_game_id
    })
}

pub fn edits_are_revisions(before: State, after: State) -> Bool {
  after.games.all_changes(before.games, (_, old_row, new_row) => {
    if old_row is some(earlier) and new_row is some(later) {
      later.revision > earlier.revision
    } else {
      true
    }
  })
}

// An earlier release saved some titles in two open rounds. Those may stay, and be edited.
pub fn titles_enter_one_open_round(before: State, after: State) -> Bool {
  after.games.all_changes(before.games, (_, old_row, new_row) => {
    game = new_row else return true
    was_there = old_row is some(earlier)
      and earlier.round_id == game.round_id
      and key_of(earlier.details.title) == key_of(game.details.title)
    was_there or after.other_open_round_with(game) is none
  })
}

// ## Leftovers

pub fn edits_offer_no_copy(before: State, after: State) -> Bool {
  after.games.all_changes(before.games, (_, old_row, new_row) => {
    if old_row is some(game) and new_row is not none {
      ids_on_offer(after, game.owner_id).difference(ids_on_offer(before, game.owner_id)).is_empty()
    } else {
      true
    }
  })
}

// ## Want lists

pub fn want_lists_change_while_open(before: State, after: State) -> Bool {
  after.secrets.stored_want_lists()
    .all_changes(before.secrets.stored_want_lists(), (game_id, _, _) => {
      before.games.get(game_id) is some(game) and after.is_open(game.round_id)
    })
}

// A list also goes when an organizer takes its game out.
pub fn only_own_want_lists(before: State, after: State, user_id: Str) -> Bool {
  after.secrets.stored_want_lists()
    .all_changes(before.secrets.stored_want_lists(), (game_id, _, new_row) => {
      game = after.games.get(game_id) else return new_row is none
      game.owner_id == user_id and (new_row is none or new_row?.owner == user_id)
    })
}

// Each tick saves its whole list, so this keeps a list no longer than its round. Ticks on a game
// that's taken out stay until their list next changes, and don't count meanwhile.
pub fn ticks_are_on_listed_games(before: State, after: State) -> Bool {
  after.secrets.stored_want_lists()
    .all_changes(before.secrets.stored_want_lists(), (_, _, new_row) => {
      stored = new_row else return true
      list = stored.read(private_rows.read_as(stored.owner)) else return false
      list.ticks.all((id, _) => after.games.has(id))
    })
}

// ## Groups

// Groups also go when their round is deleted.
pub fn groups_change_while_open(before: State, after: State) -> Bool {
  after.secrets.stored_groups().all_changes(before.secrets.stored_groups(), (key, _, new_row) => {
    (round_id, _) = key
    after.is_open(round_id) or (new_row is none and not after.rounds.has(round_id))
  })
}

pub fn only_own_groups(before: State, after: State, user_id: Str) -> Bool {
  after.secrets.stored_groups().all_changes(before.secrets.stored_groups(), (key, _, new_row) => {
    (round_id, owner_id) = key
    stored = new_row else return owner_id == user_id or not after.rounds.has(round_id)
    owner_id == user_id and stored.owner == user_id
  })
}

// A place that an edit has voided may stay as it is.
pub fn groups_take_current_games(before: State, after: State) -> Bool {
  after.secrets.stored_groups()
    .all_changes(before.secrets.stored_groups(), (key, old_row, new_row) => {
      (round_id, owner_id) = key
      earlier = groups_in(old_row, owner_id)
      groups_in(new_row, owner_id).places.all((id, place) => {
        if earlier.places.get(id) == place { return after.games.has(id) }
        game = after.games.get(id) else return false
        game.round_id == round_id and game.owner_id != owner_id and game.revision == place.revision
      })
    })
}

fn groups_in(row: Private<Groups>?, owner_id: Str) -> Groups {
  stored = row else return Groups {}
  stored.read(private_rows.read_as(owner_id)) else Groups {}
}

// ## Trades

pub fn trades_come_at_closing(before: State, after: State) -> Bool {
  after.trades.all_changes(before.trades, (game_id, _, _) => {
    game = after.games.get(game_id) else return false
    before.is_open(game.round_id) and not after.is_open(game.round_id)
  })
}

pub fn only_own_deliveries(before: State, after: State, user_id: Str) -> Bool {
  after.deliveries.all_changes(before.deliveries, (game_id, _, _) => {
    (old_row, new_row) = (before.delivery(game_id), after.delivery(game_id))
    (new_row.is_sent == old_row.is_sent or before.sender_of(game_id) == user_id)
      and (new_row.has_arrived == old_row.has_arrived or before.recipient_of(game_id) == user_id)
  })
}

// ## Invariants, which hold of every saved trade

pub fn trades_are_wanted(before: State, after: State) -> Bool {
  after.trades.all_changes(before.trades, (game_id, _, new_row) => {
    trade = new_row else return true
    is_wanted(after, game_id, trade.received_id)
  })
}

// It has to be someone else's game in the same round, just as it was when it was chosen.
fn is_wanted(db: State, given_id: Str, received_id: Str) -> Bool {
  given = db.games.get(given_id) else return false
  received = db.games.get(received_id) else return false
  stored = db.secrets.stored_want_lists().get(given_id) else return false
  list = stored.read(private_rows.read_as(given.owner_id)) else return false
  is_chosen = if groups_for(db, given).places.get(received_id) is some(place) {
    list.group_ids.has(place.group_id) and place.revision == received.revision
  } else {
    list.ticks.get(received_id) == received.revision
  }

  is_chosen and received.round_id == given.round_id and received.owner_id != given.owner_id
}

// A round's trades are all made at once, so this only compares new ones.
pub fn groups_give_one_game(before: State, after: State) -> Bool {
  after.trades.all_changes(before.trades, (game_id, _, new_row) => {
    trade = new_row else return true
    given = after.games.get(game_id) else return true
    groups = groups_for(after, given)
    place = groups.places.get(trade.received_id) else return true
    after.games_of(given.owner_id, given.round_id).all(other_id => {
      other = after.trades.get(other_id) else return true
      other_id == game_id
        or before.trades.has(other_id)
        or groups.places.get(other.received_id)?.group_id != place.group_id
    })
  })
}

fn groups_for(db: State, game: Game) -> Groups {
  claim every id: Text {
    result.places.get(id) == place_of(db, game.round_id, game.owner_id, id)
  }

  groups_in(db.secrets.stored_groups().get((game.round_id, game.owner_id)), game.owner_id)
}

// The index on trades lets no game be received twice. So if each that's received is given up, each
// that's given up is received.
pub fn loops_are_closed(before: State, after: State) -> Bool {
  after.trades.all_new_values(before.trades, trade => trade.received_id, id => after.trades.has(id))
}
