// How a game looks, wherever it's shown.
import icons { Icon }
import ../../share/details { Condition, GameDetails, Genre }

// A little box, with its genre's color and emblem.
pub view GameBox(genre: Genre) {
  <span class="game-box genre-{genre.name}" aria-hidden="true">
    match genre {
      :strategy => <Icon name={icons.castle}/>
      :family => <Icon name={icons.dice_5}/>
      :party => <Icon name={icons.party_popper}/>
      :cooperative => <Icon name={icons.puzzle}/>
      :two_player => <Icon name={icons.swords}/>
      :adventure => <Icon name={icons.compass}/>
    }
  </span>
}

pub view ConditionBadge(condition: Condition) {
  <span
    class="badge"
    class.success={condition is :sealed | :like_new}
    class.warning={condition is :incomplete}
  >
    {condition.label}
  </span>
}

// `children` goes under the description.
pub view GameSummary(details: GameDetails, children: view()) {
  <div class="game">
    <GameBox genre={details.genre}/>
    <div>
      <h3>{details.title}</h3>
      <p class="row">
        <ConditionBadge condition={details.condition}/><small>{details.genre.label}</small>
      </p>
      if not details.notes.is_blank() { <p class="notes">{details.notes}</p> }
      children()
    </div>
  </div>
}
