// The note that tells each collector what to send to whom, and what to expect.
import server/backend { User }
import ./access
import ./state { State }
import ./trades { Parcel, parcel }

// `address` is where the outgoing game has to go.
pub data Swap { outgoing: Parcel, incoming: Parcel, address: Text? = none }

// `kept` has the titles of their games that didn't trade.
pub data Note { swaps: List<Swap> = [], kept: List<Text> = [] }

// There's no note until the round has closed.
export query mine(user: User, db: State, round_id: Text) -> Note? {
  if access.round(db, round_id).closed_at is none { return none }
  var note = note_for(db, user.id, round_id)
  for edit swap in note.swaps {
    swap.address = access.destination(db, user, swap.outgoing.game_id)
  }

  note
}

// This has no addresses, so it only says what anyone can see in the loops.
pub fn note_for(db: State, owner_id: Str, round_id: Str) -> Note {
  var note = Note {}
  for id in db.games_of(owner_id, round_id) {
    if db.trades.get(id) is some(trade) {
      incoming = parcel(db, owner_id, trade.received_id)
      note.swaps.push(Swap { outgoing: parcel(db, owner_id, id), incoming })
    } else if db.games.get(id) is some(game) {
      note.kept.push(game.details.title)
    }
  }

  note
}
