// Closing a round, which turns its want lists into trades.
import calls { Seen }
import random
import server/backend { Staff, Tx }
import server/private_rows
import ../share/details { RoundDetails }
import ./access
import ./fairness { accepts, is_fair }
import ./matching
import ./note_mail
import ./state { Round, State, Trade }

// This is one transaction, so a tick either counts or is refused. `seen` stops an organizer who
// doesn't know that another has just put off the closing day.
export mutation close(_: Staff, edit db: State, edit tx: Tx, id: Text, seen: Seen<RoundDetails>) {
  round = access.round(db, id)
  if round.closed_at is not none { fail calls.invalid("This round has already closed.") }
  seen.check_unchanged(round.details)

  plan = choose_trades(db, entries(db, tx, id))
  save_trades(edit db, plan)
  db.rounds.put(id, Round { ..round, closed_at: tx.now })
  proof fairness.closing_stays_fair(old db, db, id, plan)
  note_mail.queue_all(db, edit tx, id)
}

fn save_trades(edit db: State, plan: Map<Text, Text>) {
  claim identical(db, State { ..old db, trades: db.trades })
  claim fairness.adds_trades(old db, db, plan)

  for game_id, received_id in plan {
    invariant every id: Text {
      if plan.has(id) and not _rest.has(id) {
        (old db).trades.row(id) is none and db.trades.row(id)?.received_id == plan.get(id)
      } else {
        db.trades.row(id) == (old db).trades.row(id)
      }
    }

    db.trades.insert(game_id, Trade { received_id })
  }
}

// Returns the ids of the games that take part. Someone whose account is disabled couldn't read
// their note, so theirs don't. The order decides between equally good answers, so it's random.
fn entries(db: State, tx: Tx, round_id: Str) -> List<Text> {
  claim every id in result { db.games.row(id)?.round_id == round_id }
  claim result.all_distinct(id => id)

  var ids = db.games_in(round_id).filter(id => {
    db.games.get(id) is some(game) and tx.members.get(game.owner_id)?.disabled == false
  })

  var lot = random.new(u64(Random.below(Int.max_value())))
  lot.shuffle(edit ids)
  ids
}

// Returns what's received for each game that trades.
fn choose_trades(db: State, ids: [Text]) -> Map<Text, Text> {
  proved require ids.all_distinct(id => id)
  claim every id, _ in result { ids.has(id) }
  claim is_fair(db, result)

  named_trades(ids, matching.best_trades(numbered_wants(db, ids)))
}

// The solver knows each game by its position in `ids`.
fn numbered_wants(db: State, ids: [Text]) -> List<List<Int>> {
  proved require ids.all_distinct(id => id)
  claim result.size == ids.size
  claim every game in 0..ids.size {
    every other in 0..ids.size {
      result[game].has(other) == accepts(db, ids[game], ids[other])
    }
  }

  var numbers = Map<Text, Int>()
  for number, id in ids {
    invariant every done in 0..number { numbers.get(ids[done]) == done }
    invariant every key, done in numbers { 0 <= done < number and ids[done] == key }

    numbers[id] = number
  }

  ids.map(id => accepted_for(db, id).filter_map(wanted => copy numbers.get(wanted)))
}

fn named_trades(ids: [Text], receives: [Int]) -> Map<Text, Text> {
  proved require ids.all_distinct(id => id)
  proved require receives.size == ids.size and receives.all(game => 0 <= game < ids.size)
  claim every id, _ in result { ids.has(id) }
  claim every game, received in receives {
    result.get(ids[game]) == if received == game { none } else { some(ids[received]) }
  }

  var trades = Map<Text, Text>()
  for game, received in receives {
    invariant every id, _ in trades { ids[..game].has(id) }
    invariant every done in 0..game {
      trades.get(ids[done]) == if receives[done] == done { none } else { some(ids[receives[done]]) }
    }

    if received != game { trades[ids[game]] = ids[received] }
  }

  trades
}

// Returns the games on a want list that haven't been edited or removed since they were ticked.
// wants.set refuses a tick on one's own game or in another round, and this doesn't rely on that.
fn accepted_for(db: State, game_id: Str) -> List<Text> {
  claim every id: Text { result.has(id) == accepts(db, game_id, id) }

  offered = db.games.get(game_id) else return []
  stored = db.want_lists.get(game_id) else return []
  list = stored.read(private_rows.read_as(offered.owner_id)) else return []
  list.ticks.keys().filter(id => {
    wanted = db.games.get(id) else return false
    wanted.revision == list.ticks.get(id)
      and wanted.round_id == offered.round_id
      and wanted.owner_id != offered.owner_id
  })
}
