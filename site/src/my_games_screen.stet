// A collector's own games in a round, and the want list of the one that's chosen.
import ../../src/games { Game }
import ../../src/rounds
import ../../src/wants { ShownList }
import ./copy_dialog { CopyButton }
import ./game_forms { GameButtons, ListGameButton }
import ./game_views { GameBox, GameSummary }
import ./grouping { Group, with_games }
import ./layout { Empty }
import ./profile_form { AddressReminder }
import ./relist_menu { Press, RelistMenu, list_again }
import ./round_layout { RoundLayout }
import ./want_table { WantTable }
import ../../src/groups

// `game` is the chosen one's id, which is kept in the address.
view MyGamesScreen(id: Text, edit game: Text = "") at "/rounds/{id}/mine" in RoundLayout {
  live round = await Server.rounds.one(id)
  live listed = await Server.games.list(id)
  live lists = await Server.wants.mine(id)
  live saved_groups = await Server.groups.mine(id)
  live own_groups = with_games(@saved_groups, @listed)
  live is_open = @round.closed_at is none
  live chosen = @lists.get(@lists.find_where(list => list.game_id == @game) else 0)

  action relist(press: Press) {
    overlap if running

    if await list_again(id, press) is some(new_id) { @game = new_id }
  }

  if @chosen is some(list) and @listed.first_where(it => it.id == list.game_id) is some(offered) {
    <div class="my-games">
      <aside class="stack" aria-label="Your games">
        for choice in @lists {
          own = @listed.first_where(it => it.id == choice.game_id) else continue
          <GameChoice
            game={own}
            list={choice}
            groups={@own_groups}
            aria-pressed={own.id == offered.id}
            on.click={@game = own.id}
          />
        }
        if @is_open {
          <ListingButtons round_id={id} on.listed={@game = value} on.relist={relist(value)}/>
          <AddressReminder/>
        }
      </aside>
      <div class="stack want-list" key={offered.id}>
        <GameSummary details={offered.details}>
          <div class="row">
            <GameButtons game={offered}/>
            if offered.may_edit { <CopyButton round_id={id} offered={offered}/> }
          </div>
        </GameSummary>
        <WantTable
          round_id={id}
          offered={offered}
          list={list}
          lists={@lists}
          groups={@own_groups}
          listed={@listed}
        />
      </div>
    </div>
  } else {
    <Empty title="You have no games in this round">
      if @is_open {
        <p>"List one, and then tick what you'd take for it."</p>
        <ListingButtons round_id={id} on.listed={@game = value} on.relist={relist(value)}/>
      }
    </Empty>
  }
}

view ListingButtons(round_id: Text, on.listed: Text, on.relist: Press) {
  <div class="row">
    <ListGameButton round_id={round_id} on.listed={on.listed(value)}/>
    <RelistMenu on.press={on.relist(value)}/>
  </div>
}

view GameChoice(game: Game, list: ShownList, groups: List<Group>, ...button) {
  live ticked = list.wanted.size + list.group_ids.size
  live edited = list.outdated.size
    + groups.sum(group => if list.group_ids.has(group.id) { group.outdated.size } else { 0 })

  <button class="plain game-choice" aria-label="Want list for {game.details.title}" ...>
    <GameBox genre={game.details.genre}/>
    <span class="words">
      <strong>{game.details.title}</strong>
      <small class.warning={@ticked == 0 or @edited > 0}>
        if @ticked == 0 { "Nothing ticked" } else { "{@ticked} ticked" }
        if @edited > 0 { ", {@edited} edited since" }
      </small>
    </span>
  </button>
}
