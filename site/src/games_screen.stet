// Every game in a round, to browse.
import avatar { Avatar }
import extra/data_table
import widgets/dialog
import widgets/toasts
import ../../src/games { Game }
import ../../src/rounds
import ./game_columns { game_columns }
import ./game_forms { GameButtons, ListGameButton }
import ./game_views { GameSummary }
import ./layout { Empty }
import ./round_layout { RoundLayout }

view GamesScreen(id: Text) at "/rounds/{id}" in RoundLayout {
  live round = await Server.rounds.one(id)
  live listed = await Server.games.list(id)
  live table =
    data_table.table(@listed, game => game.id, game_columns(), default_sort: "details.title")
  var opened_id: Text? = none

  <div class="row">
    <data_table.Search table={@table} label="Search games"/>
    <data_table.Filter table={@table} field="details.genre"/>
    <data_table.Filter table={@table} field="details.condition"/>
    if @round.closed_at is none {
      <div class="end">
        <ListGameButton
          round_id={id}
          on.listed={toasts.show("Your game is listed.", kind: :success)}
        />
      </div>
    }
  </div>
  if @listed.is_empty() {
    <Empty title="No games here"><p>"Nobody has listed a game in this round."</p></Empty>
  } else if @table.page.is_empty() {
    <data_table.NoRows table={@table} empty=""/>
  } else {
    <ul class="cards">
      for row in @table.page key row.id {
        <GameCard game={row.record} on.open={@opened_id = row.id}/>
      }
    </ul>
    <data_table.Footer table={@table}/>
  }
  if @listed.first_where(game => game.id == @opened_id) is some(opened) {
    <GameDialog game={opened} on.close={@opened_id = none}/>
  }
}

view GameCard(game: Game, on.open) {
  <li class="card game-card">
    <GameSummary details={game.details}/>
    <div class="row">
      <Avatar name={game.owner}/>
      <span class="owner">
        if game.is_mine { "Yours" } else { {game.owner} }
      </span>
      <button class="small end" aria-label="Open {game.details.title}" on.click={on.open()}>
        "Details"
      </button>
    </div>
  </li>
}

view GameDialog(game: Game, on.close) {
  <dialog.Dialog aria-label={game.details.title} on.close={on.close()}>
    <div class="stack">
      <GameSummary details={game.details}><p>"Listed by {game.owner}"</p></GameSummary>
      <div class="row">
        <GameButtons game={game}/>
        <button class="primary end" autofocus on.click={on.close()}>"Done"</button>
      </div>
    </div>
  </dialog.Dialog>
}
