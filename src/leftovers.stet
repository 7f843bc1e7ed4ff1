// The games that a collector didn't trade in earlier rounds, so that they needn't type them again.
import server/backend { User }
import ../share/details { GameDetails }
import ./sameness { key_of }
import ./state { State }

data Listing { id: Text, title_key: Text, details: GameDetails }

export query mine(user: User, db: State) -> List<GameDetails> {
  on_offer(db, user.id).map(it => copy it.details)
}

pub fn ids_on_offer(db: State, owner_id: Str) -> Set<Text> {
  Set.of(on_offer(db, owner_id).map(it => copy it.id))
}

// Returns each copy that didn't trade and hasn't been listed again since, oldest first.
fn on_offer(db: State, owner_id: Str) -> List<Listing> {
  var by_title = Map<Text, List<Listing>>()
  for round_id in in_closing_order(db) {
    listings = db.games_of(owner_id, round_id).map(id => {
      details = db.games.get(id)?.details else panic("the index has only listed games")
      Listing { id, title_key: key_of(details.title), details }
    })

    for listing in listings {
      if edit by_title.get(listing.title_key) is some(copies) {
        use_up_one(edit copies, listing.details)
      }
    }

    // These are added afterwards, since copies in one round don't use each other up.
    if db.is_open(round_id) { continue }
    for listing in listings {
      if db.trades.has(listing.id) { continue }
      by_title.get_or_insert(listing.title_key, []).push(listing)
    }
  }

  leftovers = by_title.values().flat_map(copies => copy copies)
  leftovers.sorted_by(it => it.id[..])
}

// Returns the ids of all the rounds, with the open ones last.
pub fn in_closing_order(db: State) -> List<Text> {
  db.rounds.all()
    .to_list()
    .sorted_by(((_, round)) => (round.closed_at is none, round.closed_at else Moment.epoch()))
    .map(((id, _)) => copy id)
}

// Removes the oldest copy that has the listing's condition and notes, or else the oldest.
fn use_up_one(edit copies: List<Listing>, listed: GameDetails) {
  copies.sort_by(it => it.id[..])
  alike = copies.find_where(it => {
    it.details.condition == listed.condition and it.details.notes == listed.notes
  })

  if not copies.is_empty() { _ = copies.remove(alike else 0) }
}
