// Closing a round, which turns its want lists into trades.
import calls { Seen }
import random
import server/backend { Staff, Tx }
import server/private_rows
import ../share/details { RoundDetails }
import ./access
import ./matching
import ./note_mail
import ./state { Round, State, Trade }

// This is one transaction, so a tick either counts or is refused. `seen` stops an organizer who
// doesn't know that another has just put off the closing day.
export mutation close(_: Staff, edit db: State, edit tx: Tx, id: Text, seen: Seen<RoundDetails>) {
  round = access.round(db, id)
  if round.closed_at is not none { fail calls.invalid("This round has already closed.") }
  seen.check_unchanged(round.details)

  for game_id, received_id in choose_trades(db, entries(db, tx, id)) {
    db.trades.insert(game_id, Trade { received_id })
  }

  db.rounds.put(id, Round { ..round, closed_at: tx.now })
  note_mail.queue_all(db, edit tx, id)
}

// Returns the ids of the games that take part. Someone whose account is disabled couldn't read
// their note, so theirs don't. The order decides between equally good answers, so it's random.
fn entries(db: State, tx: Tx, round_id: Str) -> List<Text> {
  var ids = db.games_in(round_id).filter(id => {
    db.games.get(id) is some(game) and tx.members.get(game.owner_id)?.disabled == false
  })

  var lot = random.new(u64(Random.below(Int.max_value())))
  lot.shuffle(edit ids)
  ids
}

// Returns what's received for each game that trades.
fn choose_trades(db: State, ids: [Text]) -> Map<Text, Text> {
  var numbers = Map<Text, Int>()
  for number, id in ids { numbers[id] = number }

  wants = ids.map(id => accepted_for(db, id).filter_map(wanted => copy numbers.get(wanted)))
  var trades = Map<Text, Text>()
  for game, received in matching.best_trades(wants) {
    if received != game { trades[ids[game]] = ids[received] }
  }

  trades
}

// Returns the games on a want list that haven't been edited or removed since they were ticked.
fn accepted_for(db: State, game_id: Str) -> List<Text> {
  stored = db.want_lists.get(game_id) else return []
  list = stored.read(private_rows.read_as(stored.owner)) else never
  list.ticks.keys().filter(id => db.games.get(id)?.revision == list.ticks.get(id))
}
