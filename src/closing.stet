// Closing a round, which turns its want lists into trades.
part proofs/closing

import calls { Seen }
import server/backend { Staff, Tx }
import server/private_rows
import ../share/details { RoundDetails }
import ./access
import ./fairness { accepts, has_fair_trades, is_fair, takes_part }
import ./matching
import ./note_mail
import ./state { Round, State, Trade }

// This is one transaction, so a tick either counts or is refused. `seen` stops an organizer who
// doesn't know that another has just put off the closing day.
export mutation close(_: Staff, edit db: State, edit tx: Tx, id: Text, seen: Seen<RoundDetails>) {
  claim if succeeds { fairness.trades_the_most(old db, db, old tx, id) }
  claim if fails { identical(db.trades, (old db).trades) }
  claim db.rounds.differs_only_at((old db).rounds, id) and identical(tx.members, (old tx).members)
  claim if succeeds { db.rounds.row(id)?.closed_at is not none }

  round = access.round(db, id)
  if round.closed_at is not none { fail calls.invalid("This round has already closed.") }
  seen.check_unchanged(round.details)

  plan = choose_trades(db, entries(db, tx, id))
  save_trades(edit db, plan)
  db.rounds.put(id, Round { ..round, closed_at: tx.now })
  proof closing_stays_fair(old db, db, id, plan)
  note_mail.queue_all(db, edit tx, id)
}

fn save_trades(edit db: State, plan: Map<Text, Text>) {
  claim fairness.adds_trades(old db, db, plan)
  claim db.trades.size() == (old db).trades.size() + plan.size

  for game_id, received_id in plan {
    invariant db.trades.size() == (old db).trades.size() + plan.size - _rest.size()
    invariant every id: Text {
      if plan.has(id) and not _rest.has(id) {
        (old db).trades.row(id) is none and db.trades.row(id)?.received_id == plan.get(id)
      } else {
        db.trades.row(id) == (old db).trades.row(id)
      }
    }

    db.trades.insert(game_id, Trade { received_id })
  }
}

fn entries(db: State, tx: Tx, round_id: Str) -> List<Text> {
  claim every id: Text { result.has(id) == takes_part(db, tx, round_id, id) }
  claim result.all_distinct(id => id)

  db.games_in(round_id).filter(id => {
    db.games.get(id) is some(game) and tx.members.get(game.owner_id)?.disabled == false
  })
}

// Returns what's received for each game that trades.
fn choose_trades(db: State, ids: [Text]) -> Map<Text, Text> {
  proved require ids.all_distinct(id => id)
  claim every id, _ in result { ids.has(id) }
  claim is_fair(db, result)
  claim every other: Map<Text, Text> {
    if is_fair(db, other) and every id, _ in other { ids.has(id) } { other.size <= result.size }
  }

  wants = numbered_wants(db, ids)
  receives = matching.best_trades(wants, ids.size)
  plan = named_trades(ids, receives)
  proof moves_as_many(ids, plan, receives)
  prove every other: Map<Text, Text> {
    if is_fair(db, other) and every id, _ in other { ids.has(id) } { other.size <= plan.size }
  } by {
    numbers_fairly(db, ids, wants, other)
    moves_as_many(ids, other, numbered(ids, other))
  }

  plan
}

// The solver knows each game by its position in `ids`.
fn numbered_wants(db: State, ids: [Text]) -> List<List<Int>> {
  proved require ids.all_distinct(id => id)
  claim same_wants(db, ids, result)

  var numbers = Map<Text, Int>()
  for number, id in ids {
    invariant every done in 0..number { numbers.get(ids[done]) == done }
    invariant every key, done in numbers { 0 <= done < number and ids[done] == key }

    numbers[id] = number
  }

  ids.map(id => accepted_for(db, id).filter_map(wanted => copy numbers.get(wanted)))
}

fn named_trades(ids: [Text], receives: [Int]) -> Map<Text, Text> {
  proved require ids.all_distinct(id => id)
  proved require receives.size == ids.size and receives.all(game => 0 <= game < ids.size)
  claim same_trades(ids, result, receives)

  var trades = Map<Text, Text>()
  for game, received in receives {
    invariant every id, _ in trades { ids[..game].has(id) }
    invariant every done in 0..game {
      trades.get(ids[done]) == if receives[done] == done { none } else { some(ids[receives[done]]) }
    }

    if received != game { trades[ids[game]] = ids[received] }
  }

  trades
}

// Returns the games on a want list that haven't been edited or removed since they were ticked.
// wants.set refuses a tick on one's own game or in another round, and this doesn't rely on that.
fn accepted_for(db: State, game_id: Str) -> List<Text> {
  claim every id: Text { result.has(id) == accepts(db, game_id, id) }

  offered = db.games.get(game_id) else return []
  stored = db.secrets.stored_want_lists().get(game_id) else return []
  list = stored.read(private_rows.read_as(offered.owner_id)) else return []
  list.ticks.keys().filter(id => {
    wanted = db.games.get(id) else return false
    wanted.revision == list.ticks.get(id)
      and wanted.round_id == offered.round_id
      and wanted.owner_id != offered.owner_id
  })
}
