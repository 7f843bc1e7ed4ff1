// Telling apart the copies of one title. The caller says which titles are the same by giving their
// keys, from `sameness.key_of` on the server and from `details.rough_key` on the page.
import ./details { Condition, GameDetails, Genre }

// Returns how many copies there are of each title, by its key.
pub fn count_copies(title_keys: [Text]) -> Map<Text, Int> {
  var counts = Map<Text, Int>()
  for title_key in title_keys { counts.get_or_insert(title_key, 0) += 1 }
  counts
}

// Numbers each title's copies from 1, in order. A title's only copy has no number.
pub fn copy_numbers(title_keys: [Text]) -> List<Int?> {
  counts = count_copies(title_keys)
  List.filled_by(title_keys.size, at => {
    title_key = title_keys[at]
    if counts[title_key] == 1 { return none }
    some(title_keys[..=at].count(other => other == title_key))
  })
}

expect copy_numbers(["go", "azul", "go", "go"]) == [some(1), none, some(2), some(3)]

// What the page shows beside a title that repeats, such as "Worn: No lid".
pub fn condition_and_notes(game: GameDetails) -> Text {
  label = game.condition.label
  if game.notes.is_blank() { "{label}" } else { "{label}: {game.notes}" }
}

// Whether their owner would take one copy of a title for the other. The kind doesn't count here.
pub fn are_alike(a: GameDetails, b: GameDetails) -> Bool {
  a.condition == b.condition and a.notes == b.notes
}

expect are_alike(GameDetails { title: "Go" }, GameDetails { title: "Go", genre: :party })

// All that someone was shown of a copy. A tick only carries to a new listing whose Description is
// equal. That's stricter than `are_alike`: the kind counts too, as it does when an edit voids a
// tick.
pub data Description { title_key: Text, genre: Genre, condition: Condition, notes: Text }

pub fn description(game: GameDetails, take title_key: Text) -> Description {
  GameDetails { title: _, genre, condition, notes } = game
  Description { title_key, genre, condition, notes }
}
