// "List one again", which offers a collector the games that they didn't trade in earlier rounds.
//
// A *leftover* is a copy that didn't trade in a round that has closed. It's on offer until its
// owner has a *listing* of that title in a later round, which uses it up. A `Use` says which
// listing has used which leftover, and comes from one of two places:
// - Most are matched afresh on every call, by how the games are described. So listing a game,
//   taking it out and closing a round needn't save anything, and nor did earlier releases.
// - An edit changes the description that a match went by, which would put the leftover back on
//   offer or swap it for another. So the uses that an edit could disturb are first saved in
//   `State.used_copies`. A saved use takes the place of a match, until its listing is taken out.
import server/backend { User }
import ../share/copies { are_alike }
import ../share/details { GameDetails }
import ./sameness { key_of }
import ./state { Game, State, known_game }

data Listing { id: Text, title_key: Text, details: GameDetails, is_left_over: Bool }
data Leftover { id: Str, title_key: Str, details: read GameDetails }
data Use { leftover_id: Str, listing_id: Text, title_key: Str }

// What a collector listed in one round.
data Entry { listings: List<Listing> }

fn Entry.leftovers(self) -> List<Leftover> {
  @listings.filter_map(it => {
    if it.is_left_over {
      Leftover { id: it.id, title_key: it.title_key, details: it.details }
    } else {
      none
    }
  })
}

export query mine(user: User, db: State) -> List<GameDetails> {
  entries = entries_of(db, user.id)
  on_offer(db, entries).map(leftover => copy leftover.details)
}

pub fn ids_on_offer(db: State, owner_id: Str) -> Set<Text> {
  entries = entries_of(db, owner_id)
  Set.of(on_offer(db, entries).map(leftover => Text(leftover.id)))
}

// Call this before a game is edited, while its description still matches the leftover that it used.
// It saves the uses of both the old title and the new, so that this game can't take another's.
pub fn save_uses_before_edit(edit db: State, game: Game, new_title: Str) {
  title_keys = [key_of(game.details.title), key_of(new_title)]
  entries = entries_of(db, game.owner_id)
  for use in matched_uses(entries, saved_uses(db, entries)) {
    if title_keys.has(use.title_key) { db.used_copies.put(use.leftover_id, use.listing_id) }
  }
}

// Returns an entry for each round, in the order that they closed, with the open ones last.
fn entries_of(db: State, owner_id: Str) -> List<Entry> {
  db.rounds_in_closing_order().map(round_id => {
    has_closed = not db.is_open(round_id)
    listings = db.games_of(owner_id, round_id).map(id => {
      details = known_game(db.games, id).details
      is_left_over = has_closed and not db.trades.has(id)
      Listing { id, title_key: key_of(details.title), details, is_left_over }
    })

    Entry { listings }
  })
}

// Returns the leftovers that no listing has used, oldest first.
fn on_offer(db: State, entries: [Entry]) -> List<Leftover> {
  from entries

  saved = saved_uses(db, entries)
  used = Set.of((matched_uses(entries, saved) + saved).map(use => use.leftover_id))
  entries
    .flat_map(entry => entry.leftovers())
    .filter(leftover => not used.has(leftover.id))
    .sorted_by(leftover => leftover.id)
}

fn saved_uses(db: State, entries: [Entry]) -> List<Use> {
  from entries

  entries.flat_map(entry => entry.leftovers()).filter_map(leftover => {
    listing_id = try db.used_copies.get(leftover.id)
    if not db.games.has(listing_id) { return none }
    some(Use { leftover_id: leftover.id, listing_id, title_key: leftover.title_key })
  })
}

// Gives each listing a leftover of its title from an earlier round, while there is one. It leaves
// out the leftovers whose use is saved, and a listing that has a saved use of its present title.
fn matched_uses(entries: [Entry], saved: [Use]) -> List<Use> {
  from entries

  used = Set.of(saved.map(use => use.leftover_id))
  has_one = Set.of(saved.map(use => (use.listing_id[..], use.title_key)))
  var unused = Map<Str, List<Leftover>>(), uses = List<Use>()
  for entry in entries {
    for listing in entry.listings {
      (listing_id, title_key) = (listing.id[..], listing.title_key[..])
      if has_one.has((listing_id, title_key)) { continue }
      if edit unused.get(title_key) is some(leftovers)
          and take_best(edit leftovers, listing) is some(leftover) {
        uses.push(Use { leftover_id: leftover.id, listing_id, title_key })
      }
    }

    // These are added afterwards, since copies in one round don't use each other up.
    for leftover in entry.leftovers() {
      if not used.has(leftover.id) { unused.get_or_insert(leftover.title_key, []).push(leftover) }
    }
  }

  uses
}

// Removes the oldest leftover that's like the listing, or else the oldest.
fn take_best(edit leftovers: List<Leftover>, listing: Listing) -> Leftover? {
  leftovers.sort_by(leftover => leftover.id)
  alike = leftovers.find_where(leftover => are_alike(leftover.details, listing.details))
  if leftovers.is_empty() { none } else { leftovers.remove(alike else 0) }
}
