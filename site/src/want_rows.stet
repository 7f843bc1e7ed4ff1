// The rows of a want list's table, one for each of its boxes.
import fields
import ../../share/details { Condition, Genre }
import ../../src/games { Game }
import ./grouping { Group }

// What a box is searched, sorted and filtered by, which for a group is any of its games. The fields
// are named as a Game's are, so that the same columns suit both.
pub data WantRow { id: Text, group_id: Int? = none, details: RowDetails, owner: Text }
pub data RowDetails { title: Text, genre: List<Genre>, condition: List<Condition>, notes: Text }

pub WantRow is fields.Fields
pub RowDetails is fields.Fields

pub fn game_row(game: Game) -> WantRow {
  (title, notes) = (game.details.title, game.details.notes)
  details = RowDetails {
    title,
    genre: [game.details.genre],
    condition: [game.details.condition],
    notes,
  }

  WantRow { id: game.id, details, owner: game.owner }
}

pub fn group_row(group: Group) -> WantRow {
  games = group.games.map(game => copy game.details)
  details = RowDetails {
    title: group.name,
    genre: Genre.all.filter(genre => games.any(game => game.genre == genre)),
    condition: Condition.all.filter(condition => games.any(game => game.condition == condition)),
    notes: games.map(game => "{game.title} {game.notes}").join(" "),
  }

  owner = group.games.map(game => copy game.owner).join(" ")
  WantRow { id: "group {group.id}", group_id: group.id, details, owner }
}
