// How a group looks, wherever it's shown.
import locale
import ../../src/games { Game }
import ./game_names { whose }
import ./game_views { ConditionBadge }
import ./grouping { Group }

// `buttons` goes beside each game, and `children` beside the note about copies in no group.
pub view GroupGames(group: Group, is_open: Bool, buttons: view(Game), children: view()) {
  <ul class="group-games">
    for game in group.games {
      <li>
        <div class="words">
          <p class="row">
            <span>{whose(game)}</span>
            <ConditionBadge condition={game.details.condition}/>
            // The edit may have been to its kind, which is otherwise left out.
            if group.outdated.has(game.id) {
              <small>{game.details.genre.label}</small>
              <span class="badge warning">"Edited since you chose it"</span>
            }
          </p>
          if not game.details.notes.is_blank() { <small>{game.details.notes}</small> }
        </div>
        <div class="row">buttons(game)</div>
      </li>
    }
  </ul>
  if group.games.is_empty() { <p class="muted">"This group has no games."</p> }
  if is_open and not group.loose_copies.is_empty() {
    <div class="row loose-copies">
      <p>"In none of your groups: {locale.list(group.loose_copies.map(whose))}."</p>
      children()
    </div>
  }
}
