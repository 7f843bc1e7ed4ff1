// What a list of games can be searched, sorted and filtered by.
import extra/data_table { Column, FilterOption, column }
import ../../share/details { Condition, Genre }

pub fn game_columns() -> List<Column> {
  genres = Genre.all.map(it => FilterOption { value: it.name, label: it.label })
  conditions = Condition.all.map(it => FilterOption { value: it.name, label: it.label })
  [
    column("details.title", "Game", cell_class: "wrap", also_shows: ["details.notes"]),
    column("details.genre", "Kind", options: genres, cell_class: "wide-only"),
    column("details.condition", "Condition", options: conditions, cell_class: "card-top"),
    column("owner", "Owner"),
  ]
}
