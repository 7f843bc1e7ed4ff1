// One want list, as a table of other people's games and this collector's groups, with a box beside
// each.
import icons { Icon }
import locale
import extra/data_table { DataTable }
import ../../src/games { Game }
import ../../src/wants { Tick, ShownList }
import ./doubled { doubled_titles }
import ./game_columns { game_columns }
import ./game_names { whose }
import ./game_views { ConditionBadge, GameBox }
import ./group_forms { GroupDialog, Opening }
import ./group_views { GroupGames }
import ./grouping { Group, ungrouped }
import ./tick_box { GroupBox, TickBox }
import ./want_rows { game_row, group_row }

// `lists` has all of this collector's want lists, and `listed` all of the round's games.
pub view WantTable(
  round_id: Text,
  offered: Game,
  list: ShownList,
  lists: List<ShownList>,
  groups: List<Group>,
  listed: List<Game>,
) {
  var shows_only_ticked = false
  live shows_all = offered.may_edit and not @shows_only_ticked
  live singles = ungrouped(listed, groups).filter(game => @shows_all or list.wanted.has(game.id))
  live shown_groups = groups.filter(group => @shows_all or list.group_ids.has(group.id))
  live rows = @shown_groups.map(group_row) + @singles.map(game_row)
  live table = data_table.table(@rows, row => row.id, game_columns(), default_sort: "details.title")

  <hgroup>
    <h2>
      if offered.may_edit { "What would you accept for it?" } else { "What you'd have accepted" }
    </h2>
    <p>
      <Icon name={icons.lock}/>
      " Only you can see this list."
      if offered.may_edit { " You get one game that you tick, or keep yours." }
    </p>
  </hgroup>
  if offered.may_edit {
    <Warnings round_id={round_id} list={list} lists={lists} groups={groups} listed={listed}/>
  }
  <DataTable
    table={@table}
    label="Other people's games"
    empty={if @shows_all { "Nobody else has listed a game yet." } else { "Nothing is ticked." }}
  >
    view filters() {
      if offered.may_edit {
        <label>
          <input type="checkbox" role="switch" checked={edit @shows_only_ticked}/>"Only ticked"
        </label>
      }
    }
    view cell(row, field) {
      if groups.first_where(it => it.id == row.group_id) is some(group) {
        if field == "details.title" {
          <WantedGroup
            round_id={round_id}
            list={list}
            group={group}
            is_frozen={not offered.may_edit}
          />
        }
      } else if listed.first_where(it => it.id == row.id) is some(game) {
        match field {
          "details.title" => <WantedGame list={list} game={game} is_frozen={not offered.may_edit}/>
          "details.condition" => <ConditionBadge condition={game.details.condition}/>
          else => "{@table.cell_text(row, field)}"
        }
      }
    }
  </DataTable>
}

view WantedGame(list: ShownList, game: Game, is_frozen: Bool) {
  <label class="tick-row">
    <TickBox
      list={list}
      wanted={game}
      disabled={is_frozen}
      aria-label="Accept {game.details.title} from {game.owner}"
    />
    <GameBox genre={game.details.genre}/>
    <span><strong>{game.details.title}</strong><small>{game.details.notes}</small></span>
  </label>
}

view WantedGroup(round_id: Text, list: ShownList, group: Group, is_frozen: Bool) {
  <div class="wanted-group">
    <label class="tick-row">
      <GroupBox
        list={list}
        group_id={group.id}
        disabled={is_frozen}
        aria-label="Accept one from {group.name}"
      />
      <Icon name={icons.layers}/>
      <span><strong>{group.name}</strong><small>"Your group: at most one of these"</small></span>
    </label>
    <GroupGames group={group} is_open={not is_frozen}>
      <a href="/rounds/{round_id}/groups">"Review your groups"</a>
    </GroupGames>
  </div>
}

view Warnings(
  round_id: Text,
  list: ShownList,
  lists: List<ShownList>,
  groups: List<Group>,
  listed: List<Game>,
) {
  live doubles = doubled_titles(list, lists, groups, listed)
  var opening: Opening? = none

  for game in listed if list.outdated.has(game.id) {
    tick = Tick { offered_id: list.game_id, wanted_id: game.id }
    <div class="alert warning row">
      <p>
        "{game.details.title} has been edited since you ticked it. Tick it again if you still want it."
      </p>
      <button
        class="small end"
        aria-label="Forget {game.details.title}"
        on.click={await Server.wants.set(tick, game.revision, false)}
      >
        "Forget it"
      </button>
    </div>
  }
  for group in groups if list.group_ids.has(group.id) and not group.outdated.is_empty() {
    edited = group.games.filter(game => group.outdated.has(game.id)).map(whose)
    <div class="alert warning row">
      <p>
        "Your group {group.name} won't bring {locale.list(edited, :disjunction)} until you accept the edit."
      </p>
      <a class="button small end" href="/rounds/{round_id}/groups">"Review your groups"</a>
    </div>
  }
  if not @doubles.is_empty() {
    <div class="alert row">
      <p>
        "You could get two copies of {locale.list(@doubles.map(it => copy it.title))}, since you've ticked another copy on another list."
      </p>
      for double in @doubles if not double.has_grouped_copy {
        <button
          class="small group-copies"
          on.click={@opening = Opening { name: double.title, games: double.copies }}
        >
          "Ask for just one {double.title}"
        </button>
      }
    </div>
  }
  if @opening is some(opening) {
    <GroupDialog
      round_id={round_id}
      opening={opening}
      groups={groups}
      lists={lists}
      listed={listed}
      on.close={@opening = none}
    />
  }
}
