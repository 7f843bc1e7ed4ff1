// Every game in a round, to browse.
import avatar { Avatar }
import icons { Icon }
import extra/data_table
import widgets/toasts
import ../../src/games { Game }
import ../../src/groups
import ../../src/rounds
import ../../src/wants
import ./game_columns { game_columns }
import ./game_dialog { GameDialog }
import ./game_forms { ListGameButton }
import ./game_views { GameSummary }
import ./grouping { group_holding, lists_accepting, with_games }
import ./layout { Empty }
import ./round_layout { RoundLayout }

view GamesScreen(id: Text) at "/rounds/{id}" in RoundLayout {
  live round = await Server.rounds.one(id)
  live listed = await Server.games.list(id)
  live lists = await Server.wants.mine(id)
  live saved_groups = await Server.groups.mine(id)
  live own_groups = with_games(@saved_groups, @listed)
  live is_open = @round.closed_at is none
  live table =
    data_table.table(@listed, game => game.id, game_columns(), default_sort: "details.title")
  var opened_id: Text? = none

  <div class="row">
    <div class="search-box"><data_table.Search table={@table} label="Search games"/></div>
    <data_table.Filter table={@table} field="details.genre"/>
    <data_table.Filter table={@table} field="details.condition"/>
    if @is_open {
      <div class="end">
        <ListGameButton
          round_id={id}
          on.listed={toasts.show("Your game is listed.", kind: :success)}
        />
      </div>
    }
  </div>
  if @listed.is_empty() {
    <Empty title="No games here"><p>"Nobody has listed a game in this round."</p></Empty>
  } else if @table.page.is_empty() {
    <data_table.NoRows table={@table} empty=""/>
  } else {
    <ul class="cards">
      for row in @table.page key row.id {
        <GameCard
          game={row.record}
          tick_count={lists_accepting(@lists, @own_groups, row.id)}
          is_open={@is_open}
          on.open={@opened_id = row.id}
        />
      }
    </ul>
    <data_table.Footer table={@table}/>
  }
  if @listed.first_where(game => game.id == @opened_id) is some(opened) {
    <GameDialog
      game={opened}
      group={group_holding(@own_groups, opened.id)}
      lists={@lists}
      listed={@listed}
      is_open={@is_open}
      on.close={@opened_id = none}
    />
  }
}

// `tick_count` is how many of this collector's lists have the game.
view GameCard(game: Game, tick_count: Int, is_open: Bool, on.open) {
  <li class="card game-card" class.wanted={tick_count > 0}>
    <GameSummary details={game.details}/>
    <div class="row">
      <Avatar name={game.owner}/>
      <span class="owner">
        if game.is_mine { "Yours" } else { {game.owner} }
      </span>
      <button class="small end" aria-label="Open {game.details.title}" on.click={on.open()}>
        if tick_count > 0 {
          <Icon name={icons.check}/>"On {tick_count.with_noun("list", "lists")}"
        } else if is_open and not game.is_mine {
          <Icon name={icons.heart}/>"Want it"
        } else {
          "Details"
        }
      </button>
    </div>
  </li>
}
