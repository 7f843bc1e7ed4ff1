// The loops that a round's trades make, which everyone who is signed in can see.
import fields
import server/backend { User }
import ../share/details { GameDetails }
import ../share/progress { Progress }
import ./account
import ./state { Delivery, State }

// A traded game, on its way from its old owner to its new one.
pub data Parcel {
  key game_id: Text,
  game: GameDetails,
  sender: Text,
  recipient: Text,
  is_from_me: Bool,
  progress: Progress,
}

pub Parcel is fields.Fields

// Whether all that a parcel says agrees with the saved rows.
pub spec fn Parcel.is_true(self, db: State, viewer_id: Str) -> Bool {
  saved = db.games.row(@game_id) else return false
  delivery = db.deliveries.row(@game_id)
  @game == saved.details
    and @is_from_me == (saved.owner_id == viewer_id)
    and is_owned_by(db, @game_id, @sender)
    and any id: Text {
      db.trades.row(id)?.received_id == @game_id and is_owned_by(db, id, @recipient)
    }
    and (@progress is :arrived) == (delivery?.has_arrived == true)
    and (@progress is :waiting) == (delivery?.has_arrived != true and delivery?.is_sent != true)
}

spec fn is_owned_by(db: State, game_id: Str, name: Str) -> Bool {
  db.games.row(game_id) is some(game) and name == (db.names.row(game.owner_id) else "")
}

// In a loop, each parcel goes to the sender of the next, and the last to the sender of the first.
pub data Outcome { loops: List<List<Parcel>>, trader_count: Int }

// Gives the longest loop first.
export query outcome(user: User, db: State, round_id: Text) -> Outcome {
  traded = db.games_in(round_id).filter(id => db.trades.has(id))
  loops = loops_of(db, traded).sorted_by(ids => -ids.size)
  Outcome {
    loops: loops.map(ids => ids.map(id => parcel(db, user.id, id))),
    trader_count: Set.of(traded.filter_map(id => db.sender_of(id))).size,
  }
}

fn loops_of(db: State, traded: [Text]) -> List<List<Text>> {
  var loops = List<List<Text>>(), seen = Set<Text>()
  for first in traded {
    var ids = List<Text>(), id = copy first
    while not seen.has(id) {
      seen.add(id)
      ids.push(id)
      id = db.given_for(id) else panic("every traded game has a recipient")
    }

    if not ids.is_empty() { loops.push(ids) }
  }

  loops
}

pub fn parcel(db: State, viewer_id: Str, game_id: Str) -> Parcel {
  claim result.game_id == game_id and result.is_true(db, viewer_id)

  game = db.games.get(game_id) else panic("a traded game is never removed")
  recipient_id = db.recipient_of(game_id) else panic("every traded game has a recipient")
  Parcel {
    game_id,
    game: game.details,
    sender: account.name_of(db, game.owner_id),
    recipient: account.name_of(db, recipient_id),
    is_from_me: game.owner_id == viewer_id,
    progress: progress_of(db.delivery(game_id)),
  }
}

// A game that's handed over in person may arrive without being marked as sent.
fn progress_of(delivery: Delivery) -> Progress {
  if delivery.has_arrived { :arrived } else if delivery.is_sent { :sent } else { :waiting }
}
