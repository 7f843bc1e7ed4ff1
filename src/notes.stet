// The note that tells each collector what to send to whom, and what to expect.
import server/backend { User }
import ./access
import ./fairness { accepts, has_fair_trades }
import ./state { database, State }
import ./trades { Parcel, parcel }

// `address` is where the outgoing game has to go.
pub data Swap { outgoing: Parcel, incoming: Parcel, address: Text? = none }

// `kept` has the titles of their games that didn't trade.
pub data Note { swaps: List<Swap> = [], kept: List<Text> = [] }

// Whether a note has each of its owner's games in the round just once, and says what the saved
// trades do.
spec fn Note.is_true(self, db: State, owner_id: Str, round_id: Str) -> Bool {
  @covers(db, owner_id, db.games_of(owner_id, round_id))
}

spec fn Note.covers(self, db: State, owner_id: Str, ids: [Text]) -> Bool {
  @swaps.map(swap => swap.outgoing.game_id) == ids.filter(id => db.trades.row(id) is not none)
    and @kept == ids.filter(id => db.trades.row(id) is none).map(id => title_of(db, id))
    and every swap in @swaps { swap.is_true(db, owner_id) }
}

spec fn Swap.is_true(self, db: State, owner_id: Str) -> Bool {
  db.trades.row(@outgoing.game_id)?.received_id == @incoming.game_id
    and @outgoing.is_true(db, owner_id)
    and @incoming.is_true(db, owner_id)
}

spec fn title_of(db: State, game_id: Str) -> Text { db.games.row(game_id)?.details.title else "" }

// There's no note until the round has closed.
export query mine(user: User, db: State, round_id: Text) -> Note? {
  claim succeeds == db.rounds.has(round_id)
  claim if succeeds { (result is none) == db.is_open(round_id) }
  claim if succeeds and result is some(note) {
    note.is_true(db, user.id, round_id) and every swap in note.swaps {
      swap.address == access.destination(db, user, swap.outgoing.game_id)
    }
  }

  if access.round(db, round_id).closed_at is none { return none }
  var note = note_for(db, user.id, round_id)
  for edit swap in note.swaps {
    swap.address = access.destination(db, user, swap.outgoing.game_id)
  }

  note
}

// Gives the ids of the games on the user's note that haven't arrived, and that they have to send to
// a disabled account or expect from one. It's apart from the note, since a query that takes `db`
// can't read the accounts.
export query at_risk(user: User, round_id: Text) -> List<Text> {
  (db, accounts) = (database.state(), database.members())
  access.games_due(db, user, round_id)
    .filter(due => accounts.get(due.partner_id)?.disabled == true)
    .map(due => copy due.game_id)
}

// This has no addresses, so it only says what anyone can see in the loops.
pub fn note_for(db: State, owner_id: Str, round_id: Str) -> Note {
  claim result.is_true(db, owner_id, round_id)
  claim every swap in result.swaps { swap.address is none }

  // Nobody is told to send a game that isn't theirs, or to expect one that they didn't tick for it.
  claim every swap in result.swaps {
    db.games.row(swap.outgoing.game_id)?.owner_id == owner_id
      and if has_fair_trades(db) { accepts(db, swap.outgoing.game_id, swap.incoming.game_id) }
  }

  var note = Note {}
  ids = db.games_of(owner_id, round_id)
  for done, id in ids {
    invariant note.covers(db, owner_id, ids[..done])

    if db.trades.get(id) is some(trade) {
      incoming = parcel(db, owner_id, trade.received_id)
      note.swaps.push(Swap { outgoing: parcel(db, owner_id, id), incoming })
    } else if db.games.get(id) is some(game) {
      note.kept.push(game.details.title)
    }
  }

  note
}
