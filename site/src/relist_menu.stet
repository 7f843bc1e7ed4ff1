// "List one again", which offers the games that didn't trade in earlier rounds.
import icons { Icon }
import widgets/menus
import widgets/toasts
import ../../share/copies { are_alike, condition_and_notes, count_copies }
import ../../share/details { GameDetails, rough_key }
import ../../src/games
import ../../src/leftovers

// A copy that has been pressed. Listing any of several that are alike uses up the oldest, so
// they're told apart by how many are newer.
pub type Press { details: GameDetails, newer_count: Int }

var unanswered: List<Press> = []

// Pass each press to `list_again`, from a view that stays until it's answered. This one may not.
pub view RelistMenu(on.press: Press) {
  live untraded = Server.leftovers.mine()

  if @untraded is some(untraded) and not untraded.is_empty() {
    <menus.Menu>
      view label() { <Icon name={icons.rotate_ccw}/>"List one again" }
      counts = count_copies(untraded.map(details => rough_key(details.title)))
      for index, details in untraded key index {
        is_busy = is_being_listed(@unanswered, untraded, index)
        <menus.MenuItem
          aria-busy={is_busy}
          on.click={if not is_busy { on.press(press_on(untraded, index)) }}
        >
          <Leftover details={details} is_repeated={counts[rough_key(details.title)] > 1}/>
        </menus.MenuItem>
      }
    </menus.Menu>
  }
}

// Returns the new game's id. A refusal names its game and stays until it's dismissed, since other
// presses may follow it.
pub fn list_again(round_id: Text, press: Press) -> Text? {
  @unanswered.push(press)
  id: Text? = await Server.games.add(round_id, press.details) catch failure {
    outcome: Str = if failure.kind is :uncertain { "may not have been" } else { "wasn't" }
    message = "{press.details.title} {outcome} listed. {failure.message}"
    toasts.show(message, kind: :error, duration: 0s)
    none
  }

  @unanswered.retain(other => other != press)
  id
}

fn press_on(offers: [GameDetails], index: Int) -> Press {
  details = offers[index]
  Press {
    details,
    newer_count: offers[index + 1..].count(other => are_interchangeable(other, details)),
  }
}

// Whether this copy has been pressed, or as many as there are like it.
fn is_being_listed(presses: [Press], offers: [GameDetails], index: Int) -> Bool {
  alike = presses.filter(press => are_interchangeable(press.details, offers[index]))
  if alike.is_empty() { return false }
  alike.has(press_on(offers, index))
    or alike.size >= offers.count(other => are_interchangeable(other, offers[index]))
}

fn are_interchangeable(a: GameDetails, b: GameDetails) -> Bool {
  are_alike(a, b) and rough_key(a.title) == rough_key(b.title)
}

view Leftover(details: GameDetails, is_repeated: Bool) {
  <span class="leftover">
    <span class="title">{details.title}</span>
    if is_repeated { <small>{condition_and_notes(details)}</small> }
  </span>
}
