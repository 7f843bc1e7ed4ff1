// The games that a collector didn't trade in earlier rounds, so that they needn't type them again.
import server/backend { User }
import ../share/details { GameDetails }
import ./sameness { key_of }
import ./state { Game, State }

data Listing { id: Text, title_key: Text, details: GameDetails }

// What became of a collector's copies that didn't trade. `on_offer` is oldest first. `used_up` has
// those that go by a listing's description, and not yet by `State.used_copies`, with that listing.
data Leftovers { on_offer: List<Listing>, used_up: Map<Text, Listing> }

export query mine(user: User, db: State) -> List<GameDetails> {
  leftovers_of(db, user.id).on_offer.map(it => copy it.details)
}

pub fn ids_on_offer(db: State, owner_id: Str) -> Set<Text> {
  Set.of(leftovers_of(db, owner_id).on_offer.map(it => copy it.id))
}

// Call this before a game is edited, while its description still says which copy it has used up.
// It saves that for each listing of the old title or the new, so that this one can't take theirs.
pub fn keep_used_up(edit db: State, game: Game, new_title: Str) {
  title_keys = [key_of(game.details.title), key_of(new_title)]
  for copy_id, listing in leftovers_of(db, game.owner_id).used_up {
    if title_keys.has(listing.title_key) { db.used_copies.put(copy_id, listing.id) }
  }
}

fn leftovers_of(db: State, owner_id: Str) -> Leftovers {
  rounds = in_closing_order(db).map(id => (db.is_open(id), listings_in(db, owner_id, id)))

  // A listing never uses up two copies of one title.
  var has_one = Set<(Text, Text)>()
  for (_, listings) in rounds {
    for listing in listings {
      if db.listing_that_used(listing.id) is some(id) { has_one.add((id, listing.title_key)) }
    }
  }

  var by_title = Map<Text, List<Listing>>(), used_up = Map<Text, Listing>()
  for (is_open, listings) in rounds {
    for listing in listings {
      if has_one.has((listing.id, listing.title_key)) { continue }
      if edit by_title.get(listing.title_key) is some(copies) {
        if use_up_one(edit copies, listing.details) is some(used) { used_up[used.id] = listing }
      }
    }

    // These are added afterwards, since copies in one round don't use each other up.
    if is_open { continue }
    for listing in listings {
      if db.trades.has(listing.id) or db.listing_that_used(listing.id) is not none { continue }
      by_title.get_or_insert(listing.title_key, []).push(listing)
    }
  }

  on_offer = by_title.values().flat_map(copies => copy copies).sorted_by(it => it.id[..])
  Leftovers { on_offer, used_up }
}

fn listings_in(db: State, owner_id: Str, round_id: Str) -> List<Listing> {
  db.games_of(owner_id, round_id).map(id => {
    details = db.games.get(id)?.details else panic("the index has only listed games")
    Listing { id, title_key: key_of(details.title), details }
  })
}

// Returns the ids of all the rounds, with the open ones last.
pub fn in_closing_order(db: State) -> List<Text> {
  db.rounds.all()
    .to_list()
    .sorted_by(((_, round)) => (round.closed_at is none, round.closed_at else Moment.epoch()))
    .map(((id, _)) => copy id)
}

// Removes the oldest copy that has the listing's condition and notes, or else the oldest.
fn use_up_one(edit copies: List<Listing>, listed: GameDetails) -> Listing? {
  copies.sort_by(it => it.id[..])
  alike = copies.find_where(it => {
    it.details.condition == listed.condition and it.details.notes == listed.notes
  })

  if copies.is_empty() { none } else { copies.remove(alike else 0) }
}
