// What the spec means by a fair set of trades, in terms of the saved rows. Only claims use this,
// and it calls none of the code that they judge.
import server/private_rows
import server/saved_state { Tx }
import ./state { GroupKey, Place, State }

// Whether one game's owner has agreed to give it up for the other. That has to be someone else's
// game in the same round, just as it was when they chose it. If it's in one of their groups, then
// only a tick on that group counts.
pub spec fn accepts(db: State, given_id: Str, received_id: Str) -> Bool {
  given = db.games.row(given_id) else return false
  received = db.games.row(received_id) else return false
  is_chosen = if place_of(db, given.round_id, given.owner_id, received_id) is some(place) {
    has_group_tick(db, given_id, place.group_id) and place.revision == received.revision
  } else {
    single_tick(db, given_id, received_id) == received.revision
  }

  is_chosen and received.round_id == given.round_id and received.owner_id != given.owner_id
}

// The revision at which one game is ticked on the other's want list, if it is.
pub spec fn single_tick(db: State, given_id: Str, received_id: Str) -> Int? {
  given = try db.games.row(given_id)
  stored = try db.secrets.stored_want_lists().row(given_id)
  list = try stored.read(private_rows.read_as(given.owner_id))
  copy list.ticks.get(received_id)
}

// Whether a game's want list has a tick on one of its owner's groups.
pub spec fn has_group_tick(db: State, given_id: Str, group_id: Int) -> Bool {
  given = db.games.row(given_id) else return false
  stored = db.secrets.stored_want_lists().row(given_id) else return false
  list = stored.read(private_rows.read_as(given.owner_id)) else return false
  list.group_ids.has(group_id)
}

// Where a collector has put a game among their groups, if anywhere.
pub spec fn place_of(db: State, round_id: Str, owner_id: Str, game_id: Str) -> Place? {
  stored = try db.secrets.stored_groups().row((round_id, owner_id))
  groups = try stored.read(private_rows.read_as(owner_id))
  copy groups.places.get(game_id)
}

// The group, if any, in which the owner of one game has put the other.
pub spec fn group_of(db: State, given_id: Str, received_id: Str) -> GroupKey? {
  given = try db.games.row(given_id)
  place = try place_of(db, given.round_id, given.owner_id, received_id)
  GroupKey { round_id: given.round_id, owner_id: given.owner_id, id: place.group_id }
}

// A plan has what's received for each game that's given up. In a fair one, that was accepted,
// each game that moves has one sender and one recipient, and no group gives two games.
pub spec fn is_fair(db: State, plan: Map<Text, Text>) -> Bool {
  every given, received in plan {
    accepts(db, given, received)
      and plan.has(received)
      and any _, theirs in plan { theirs == given }
      and every other, theirs in plan { theirs != received or other == given }
      and if group_of(db, given, received) is some(group) {
        every other, theirs in plan { group_of(db, other, theirs) != group or other == given }
      }
  }
}

// Whether every saved trade is fair in the same way, and is in a closed round. state.stet proves
// that this is true of a new server, and that every change keeps it true.
pub spec fn has_fair_trades(db: State) -> Bool {
  every id: Text {
    if db.trades.row(id) is some(trade) {
      accepts(db, id, trade.received_id)
        and db.trades.row(trade.received_id) is not none
        and has_recipient(db, id)
        and not has_two_recipients(db, trade.received_id)
        and not shares_its_group(db, id, trade.received_id)
        and db.games.row(id) is some(game)
        and db.rounds.row(game.round_id)?.closed_at is not none
    }
  }
}

spec fn has_recipient(db: State, game_id: Str) -> Bool {
  any id: Text { db.trades.row(id)?.received_id == game_id }
}

spec fn has_two_recipients(db: State, game_id: Str) -> Bool {
  any id: Text {
    db.trades.row(id)?.received_id == game_id
      and any other: Text { other != id and db.trades.row(other)?.received_id == game_id }
  }
}

// Whether the owner of a game gets another from the same group as the one that they get for it.
spec fn shares_its_group(db: State, given_id: Str, received_id: Str) -> Bool {
  group = group_of(db, given_id, received_id) else return false
  any id: Text {
    id != given_id
      and db.trades.row(id) is some(trade)
      and group_of(db, id, trade.received_id) == group
  }
}

// Whether `after` has the trades of `before`, those of the plan, and no others.
pub spec fn adds_trades(before: State, after: State, plan: Map<Text, Text>) -> Bool {
  every id: Text {
    if plan.has(id) {
      before.trades.row(id) is none and after.trades.row(id)?.received_id == plan.get(id)
    } else {
      after.trades.row(id) == before.trades.row(id)
    }
  }
}

// Whether no two of the trades that a change makes bring games from the same group.
pub spec fn takes_one_from_each_group(before: State, after: State) -> Bool {
  every id: Text {
    every other_id: Text {
      group = new_trades_group(before, after, id)
      id == other_id or group is none or group != new_trades_group(before, after, other_id)
    }
  }
}

spec fn new_trades_group(before: State, after: State, given_id: Str) -> GroupKey? {
  trade = try after.trades.row(given_id)
  if before.trades.row(given_id) is none {
    group_of(after, given_id, trade.received_id)
  } else {
    none
  }
}

// Someone whose account is disabled couldn't read their note, so their games stay out.
pub spec fn takes_part(db: State, tx: Tx, round_id: Str, game_id: Str) -> Bool {
  game = db.games.row(game_id) else return false
  game.round_id == round_id and tx.members.get(game.owner_id) is some(owner) and not owner.disabled
}

// Whether a change only trades games that take part in this round, and no fair plan for those would
// have moved more of them.
pub spec fn trades_the_most(before: State, after: State, tx: Tx, round_id: Str) -> Bool {
  every id: Text {
    after.trades.row(id) == before.trades.row(id) or takes_part(before, tx, round_id, id)
  }
    and every other: Map<Text, Text> {
      if is_fair(before, other) and every id, _ in other { takes_part(before, tx, round_id, id) } {
        other.size <= after.trades.size() - before.trades.size()
      }
    }
}

// Whether that's true of any round that the change closes. state.stet proves this of every change.
pub spec fn closes_with_the_most(before: State, after: State, tx: Tx) -> Bool {
  every id: Text {
    if before.rounds.row(id) is some(round)
        and round.closed_at is none
        and after.rounds.row(id)?.closed_at is not none {
      trades_the_most(before, after, tx, id)
    }
  }
}
