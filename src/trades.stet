// The loops that a round's trades make, which everyone who is signed in can see.
part proofs/trades

import fields
import server/backend { User }
import ../share/details { GameDetails }
import ../share/progress { Progress }
import ./account
import ./fairness { has_fair_trades }
import ./state { Delivery, State }

// A traded game, on its way from its old owner to its new one.
pub data Parcel {
  key game_id: Text,
  game: GameDetails,
  sender: Text,
  recipient: Text,
  is_from_me: Bool,
  progress: Progress,
}

pub Parcel is fields.Fields

// Whether all that a parcel says agrees with the saved rows.
pub spec fn Parcel.is_true(self, db: State, viewer_id: Str) -> Bool {
  saved = db.games.row(@game_id) else return false
  delivery = db.deliveries.row(@game_id)
  @game == saved.details
    and @is_from_me == (saved.owner_id == viewer_id)
    and is_owned_by(db, @game_id, @sender)
    and any id: Text { db.trades.row(id)?.received_id == @game_id }
    and every id: Text {
      if db.trades.row(id)?.received_id == @game_id { is_owned_by(db, id, @recipient) }
    }
    and (@progress is :arrived) == (delivery?.has_arrived == true)
    and (@progress is :waiting) == (delivery?.has_arrived != true and delivery?.is_sent != true)
}

spec fn is_owned_by(db: State, game_id: Str, name: Str) -> Bool {
  db.games.row(game_id) is some(game) and name == (db.names.row(game.owner_id) else "")
}

// In a loop, each parcel goes to the sender of the next, and the last to the sender of the first.
pub data Outcome { loops: List<List<Parcel>>, trader_count: Int }

// Gives the longest loop first.
export query outcome(user: User, db: State, round_id: Text) -> Outcome {
  claim succeeds and every parcels in result.loops {
    is_loop(db, parcels.map(it => it.game_id)) and parcels.all(it => it.is_true(db, user.id))
  }

  // Each of the round's traded games is shown once, and no other game is.
  claim if succeeds and has_fair_trades(db) {
    every id: Text {
      times_shown(result.loops, id)
        == Int(db.trades.has(id) and db.games.row(id)?.round_id == round_id)
    }
  }

  traded = db.games_in(round_id).filter(id => db.trades.has(id))
  prove if has_fair_trades(db) { has_whole_loops(db, traded) }
  longest_first = loops_of(db, traded).sorted_by(ids => -ids.size)
  loops = longest_first.map(ids => ids.map(id => parcel(db, user.id, id)))
  proof shows_as_often(longest_first, loops)
  Outcome { loops, trader_count: Set.of(traded.filter_map(id => db.sender_of(id))).size }
}

fn loops_of(db: State, traded: [Text]) -> List<List<Text>> {
  claim every ids in result { is_loop(db, ids) }
  claim if has_whole_loops(db, traded) {
    every id: Text { times_in(result, id) == Int(traded.has(id)) }
  }

  var loops = List<List<Text>>(), seen = Set<Text>()
  for done, first in traded {
    invariant is_finished(db, seen) and every ids in loops { is_loop(db, ids) }
    invariant every id: Text { times_in(loops, id) == Int(seen.has(id)) }
    invariant every id in traded[..done] { seen.has(id) }
    invariant if has_whole_loops(db, traded) {
      every id in seen { traded.has(id) }
    }

    if not seen.has(first) { loops.push(loop_from(db, first, edit seen)) }
  }

  loops
}

// Follows a game from owner to owner, until it comes back round.
fn loop_from(db: State, first: Str, edit seen: Set<Text>) -> List<Text> {
  proved require is_finished(db, seen) and not seen.has(first)
  claim is_loop(db, result) and result[0] == first and is_finished(db, seen)
  claim every id: Text {
    result.count(it => it == id) == Int(seen.has(id)) - Int((old seen).has(id))
  }

  claim every traded: List<Text> {
    if has_whole_loops(db, traded) and traded.has(first) {
      every id in result { traded.has(id) }
    }
  }

  var ids = List<Text>(), next = Text(first)
  while not seen.has(next) {
    invariant is_chain(db, ids + [next]) and (ids + [next])[0] == first
    invariant every id: Text {
      ids.count(it => it == id) == Int(seen.has(id)) - Int((old seen).has(id))
    }

    invariant every id: Text { seen.has(id) == (ids.has(id) or (old seen).has(id)) }
    invariant ids.all_distinct(id => id) and every id in ids { not (old seen).has(id) }
    invariant every traded: List<Text> {
      if has_whole_loops(db, traded) and traded.has(first) {
        traded.has(next) and every id in ids { traded.has(id) }
      }
    }

    seen.add(next)
    ids.push(next)
    next = db.given_for(next) else panic("every traded game has a recipient")
  }

  prove ids.size > 0 and db.trades.row(next)?.received_id == ids[ids.size - 1]
  prove not (old seen).has(next)
  prove every i in 1..ids.size { ids[i] != next }
  prove next == first
  ids
}

// Each game goes to the owner of the next.
spec fn is_chain(db: State, ids: [Text]) -> Bool {
  every i in 1..ids.size { db.trades.row(ids[i])?.received_id == ids[i - 1] }
}

spec fn is_loop(db: State, ids: [Text]) -> Bool {
  ids.size > 0 and is_chain(db, ids) and db.trades.row(ids[0])?.received_id == ids[ids.size - 1]
}

spec fn times_shown(loops: [List<Parcel>], id: Str) -> Int {
  loops.sum(parcels => parcels.count(it => it.game_id == id))
}

pub fn parcel(db: State, viewer_id: Str, game_id: Str) -> Parcel {
  claim result.game_id == game_id and result.is_true(db, viewer_id)

  game = db.games.get(game_id) else panic("a traded game is never removed")
  recipient_id = db.recipient_of(game_id) else panic("every traded game has a recipient")
  Parcel {
    game_id,
    game: game.details,
    sender: account.name_of(db, game.owner_id),
    recipient: account.name_of(db, recipient_id),
    is_from_me: game.owner_id == viewer_id,
    progress: progress_of(db.delivery(game_id)),
  }
}

// A game that's handed over in person may arrive without being marked as sent.
fn progress_of(delivery: Delivery) -> Progress {
  if delivery.has_arrived { :arrived } else if delivery.is_sent { :sent } else { :waiting }
}
