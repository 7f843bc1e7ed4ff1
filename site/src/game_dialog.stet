// One game in full, with a box for each of this collector's games that they could give for it.
import widgets/dialog
import ../../src/games { Game }
import ../../src/wants { ShownList }
import ./game_forms { GameButtons }
import ./game_views { ConditionBadge, GameBox, GameSummary }
import ./group_views { GroupGames }
import ./grouping { Group }
import ./tick_box { GroupBox, TickBox }

// `group` is the collector's own that has the game, if any. The boxes are then that group's.
pub view GameDialog(
  game: Game,
  group: Group?,
  lists: List<ShownList>,
  listed: List<Game>,
  is_open: Bool,
  on.close,
) {
  <dialog.Dialog aria-label={game.details.title} on.close={on.close()}>
    <div class="stack">
      <GameSummary details={game.details}><p>"Listed by {game.owner}"</p></GameSummary>
      if is_open and not game.is_mine {
        <Offers wanted={game} group={group} lists={lists} listed={listed}/>
      }
      <div class="row">
        <GameButtons game={game}/>
        <button class="primary end" autofocus on.click={on.close()}>"Done"</button>
      </div>
    </div>
  </dialog.Dialog>
}

view Offers(wanted: Game, group: Group?, lists: List<ShownList>, listed: List<Game>) {
  if group is some(holder) {
    <p>
      "It's in your group " <strong>{holder.name}</strong> ", which brings at most one of these."
    </p>
    <GroupGames group={holder} is_open={true}/>
  }
  <fieldset>
    <legend>
      "Which of your games would you give for {if group is none { "it" } else { "any one of them" }}?"
    </legend>
    for list in lists {
      offered = listed.first_where(it => it.id == list.game_id) else continue
      <label class="tick-row">
        if group is some(holder) {
          <GroupBox
            list={list}
            group_id={holder.id}
            aria-label="Give {offered.details.title}"
            aria-describedby="copy-{offered.id}"
          />
        } else {
          <TickBox
            list={list}
            wanted={wanted}
            aria-label="Give {offered.details.title}"
            aria-describedby="copy-{offered.id}"
          />
        }
        <GameBox genre={offered.details.genre}/>
        <span>
          <strong>{offered.details.title}</strong>
          <small id="copy-{offered.id}">
            <ConditionBadge condition={offered.details.condition}/>" {offered.details.notes}"
          </small>
        </span>
      </label>
    }
    <p class="muted">
      if lists.is_empty() {
        "List a game of your own first."
      } else {
        "You'd give at most one of them. Nobody else can see these ticks."
      }
    </p>
  </fieldset>
}
