// What an organizer can do to a round.
import calls
import icons { Icon }
import router
import widgets/dialog
import ../../src/closing
import ../../src/rounds { Round }
import ./round_forms { RoundEditor }

pub view RoundControls(round: Round) {
  live decision = calls.deciding_on(round.details)
  var is_editing = false

  action close() {
    skip if running

    detail = "This freezes every game and want list, and makes the trades. It can't be undone."
    if await dialog.confirm(
      "Close {round.details.title}?",
      detail: detail,
      accept: "Close and trade",
    ) {
      await Server.closing.close(round.id, @decision.seen)
    }
  }

  action delete() {
    skip if running

    if await dialog.confirm(
      "Delete {round.details.title}?",
      accept: "Delete",
      is_destructive: true,
    ) {
      await Server.rounds.delete(round.id, @decision.seen)
      router.replace("/")
    }
  }

  <div class="row round-controls">
    <button class="ghost" on.click={@is_editing = true}>
      <Icon name={icons.pencil}/>"Edit round"
    </button>
    if round.closed_at is none {
      if round.game_count == 0 {
        <button on.click={delete()}><Icon name={icons.x}/>"Delete round"</button>
      } else {
        <button on.click={close()}><Icon name={icons.flag}/>"Close round"</button>
      }
    }
  </div>
  if @is_editing {
    <RoundEditor round={round} on.close={@is_editing = false}/>
  }
}
