// Rounds of trading, which organizers start and everyone can see.
import calls { Edit, Seen }
import time
import server/backend { Staff, Tx, User }
import ../share/details { RoundDetails }
import ./access
import ./state { State }

pub data Round {
  key id: Text,
  details: RoundDetails,
  closed_at: Moment?,
  game_count: Int,
  collector_count: Int,
}

pub fn shown(db: State, id: Str) -> Round {
  saved = access.round(db, id)
  Round {
    id,
    details: saved.details,
    closed_at: saved.closed_at,
    game_count: db.games.count_by(it => it.round, id),
    collector_count: db.collectors_in(id).size,
  }
}

// Gives the newest round first.
export query list(_: User, db: State) -> List<Round> {
  db.rounds.all().reversed().keys().map(id => shown(db, id))
}

export query one(_: User, db: State, id: Text) -> Round { shown(db, id) }

export mutation start(_: Staff, edit db: State, edit tx: Tx, details: RoundDetails) -> Text {
  check_not_past(details.closes_on, tx.now)
  id = tx.new_id()
  db.rounds.insert(id, state.Round { details })
  id
}

// A closed round's notes can still be edited, since plans for handing games over may change.
export mutation update(
  _: Staff,
  edit db: State,
  edit tx: Tx,
  id: Text,
  change: Edit<RoundDetails>,
) -> RoundDetails {
  saved = access.round(db, id)
  details = change.over(saved.details)
  if details.closes_on != saved.details.closes_on { check_not_past(details.closes_on, tx.now) }
  db.rounds.put(id, state.Round { ..saved, details })
  details
}

// This is for a round that was started by mistake.
export mutation delete(_: Staff, edit db: State, id: Text, seen: Seen<RoundDetails>) {
  seen.check_unchanged(access.open_round(db, id).details)
  if db.games.count_by(it => it.round, id) > 0 {
    fail calls.invalid("This round can't be deleted, since someone has listed a game in it.")
  }

  db.rounds.remove(id)
  db.secrets.remove_groups_in(id)
}

// The organizer's time zone isn't known, so a day has passed once it's over everywhere.
fn check_not_past(closes_on: time.Date?, now: Moment) {
  if closes_on is some(day) and day < time.date(now - 12h) {
    fail calls.invalid("That day has already passed.", field: "closes_on")
  }
}
