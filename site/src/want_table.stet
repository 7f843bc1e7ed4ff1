// One want list, as a table of other people's games with a box beside each.
import icons { Icon }
import locale
import extra/data_table { DataTable }
import ../../share/details { rough_key }
import ../../src/games { Game }
import ../../src/wants { Tick, WantList }
import ./game_columns { game_columns }
import ./game_views { ConditionBadge, GameBox }
import ./tick_box { TickBox }

// `lists` has all of this collector's want lists, and `listed` all of the round's games.
pub view WantTable(offered: Game, list: WantList, lists: List<WantList>, listed: List<Game>) {
  var shows_only_ticked = false
  live shows_all = offered.may_edit and not @shows_only_ticked
  live rows = listed.filter(game => not game.is_mine and (@shows_all or list.wanted.has(game.id)))
  live table =
    data_table.table(@rows, game => game.id, game_columns(), default_sort: "details.title")

  <hgroup>
    <h2>
      if offered.may_edit { "What would you accept for it?" } else { "What you'd have accepted" }
    </h2>
    <p>
      <Icon name={icons.lock}/>
      " Only you can see this list."
      if offered.may_edit { " You get one game that you tick, or keep yours." }
    </p>
  </hgroup>
  if offered.may_edit { <Warnings list={list} lists={lists} listed={listed}/> }
  <DataTable
    table={@table}
    label="Other people's games"
    empty={if @shows_all { "Nobody else has listed a game yet." } else { "Nothing is ticked." }}
  >
    view filters() {
      if offered.may_edit {
        <label>
          <input type="checkbox" role="switch" checked={edit @shows_only_ticked}/>"Only ticked"
        </label>
      }
    }
    view cell(game, field) {
      match field {
        "details.title" => <WantedGame list={list} game={game} is_frozen={not offered.may_edit}/>
        "details.condition" => <ConditionBadge condition={game.details.condition}/>
        else => "{@table.cell_text(game, field)}"
      }
    }
  </DataTable>
}

view WantedGame(list: WantList, game: Game, is_frozen: Bool) {
  <label class="tick-row">
    <TickBox
      list={list}
      wanted={game}
      disabled={is_frozen}
      aria-label="Accept {game.details.title} from {game.owner}"
    />
    <GameBox genre={game.details.genre}/>
    <span><strong>{game.details.title}</strong><small>{game.details.notes}</small></span>
  </label>
}

view Warnings(list: WantList, lists: List<WantList>, listed: List<Game>) {
  live doubled = doubled_titles(list, lists, listed)

  for game in listed if list.outdated.has(game.id) {
    tick = Tick { offered_id: list.game_id, wanted_id: game.id }
    <div class="alert warning row">
      <p>
        "{game.details.title} has been edited since you ticked it. Tick it again if you still want it."
      </p>
      <button
        class="small end"
        aria-label="Forget {game.details.title}"
        on.click={await Server.wants.set(tick, game.revision, false)}
      >
        "Forget it"
      </button>
    </div>
  }
  if not @doubled.is_empty() {
    <p class="alert">
      "You could get two copies of {locale.list(@doubled)}, since you've ticked another copy on another list."
    </p>
  }
}

fn doubled_titles(list: WantList, lists: [WantList], listed: [Game]) -> List<Text> {
  other_lists = lists.filter(other => other.game_id != list.game_id)
  other_ids = Set.of(other_lists.flat_map(other => copy other.wanted))
  var other_copies = Map<Text, List<Text>>()
  for game in listed {
    if other_ids.has(game.id) {
      other_copies.get_or_insert(rough_key(game.details.title), []).push(game.id)
    }
  }

  var doubled = Map<Text, Text>()
  for game in listed {
    copies = other_copies.get(rough_key(game.details.title)) else continue
    if list.wanted.has(game.id) and copies.any(id => id != game.id) {
      doubled[rough_key(game.details.title)] = game.details.title
    }
  }

  doubled.values()
}
