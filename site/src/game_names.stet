// What the screens call a game, and which games they take for the same title.
import ../../share/copies { condition_and_notes, count_copies }
import ../../share/details { rough_key }
import ../../src/games { Game }

pub fn title_key(game: Game) -> Text { rough_key(game.details.title) }

pub fn whose(game: Game) -> Text { "{game.owner}'s {game.details.title}" }

// Names each of the collector's own games, by its id, with its condition and notes if they have two
// of it.
pub fn list_names(listed: [Game]) -> Map<Text, Text> {
  own = listed.filter(game => game.is_mine)
  counts = count_copies(own.map(title_key))
  Map.of(own, game => {
    name: Text = if counts[title_key(game)] == 1 {
      "{game.details.title}"
    } else {
      "{game.details.title} ({condition_and_notes(game.details)})"
    }

    (copy game.id, name)
  })
}
