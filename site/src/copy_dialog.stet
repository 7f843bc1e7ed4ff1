// Copying the ticks from another of a collector's want lists.
import icons { Icon }
import locale
import widgets/dialog
import widgets/toasts
import ../../share/copies { condition_and_notes }
import ../../src/copy_sources { Source }
import ../../src/copying
import ../../src/games { Game }
import ./game_views { GameBox }

// `offered` is the game whose list gets the ticks.
pub view CopyButton(round_id: Text, offered: Game) {
  var is_choosing = false

  <button class="small" on.click={@is_choosing = true}>
    <Icon name={icons.clipboard_copy}/>"Copy ticks from…"
  </button>
  if @is_choosing {
    <CopyDialog round_id={round_id} offered={offered} on.close={@is_choosing = false}/>
  }
}

// The lists are only asked for while this is open, so that ticking a box doesn't read them all.
view CopyDialog(round_id: Text, offered: Game, on.close) {
  live sources = Server.copying.sources(round_id)

  <dialog.Dialog aria-label="Copy ticks" on.close={on.close()}>
    <div class="stack">
      <hgroup>
        <h2>"Copy ticks to the list for {offered.details.title}"</h2>
        <p>
          "This only adds. From a closed round, it brings single ticks on games that have been listed again just as they were."
        </p>
      </hgroup>
      if @sources is some(sources) {
        others = sources.filter(source => source.game_id != offered.id)
        if others.is_empty() { <p>"You have no other list with ticks to copy."</p> }
        for source in others {
          <SourceButton
            source={source}
            on.click={
              await copy_ticks(source.game_id, offered)
              await on.close()
            }
          />
        }
      }
      <footer><button on.click={on.close()}>"Cancel"</button></footer>
    </div>
  </dialog.Dialog>
}

fn copy_ticks(from_id: Text, to: Game) {
  tally = await Server.copying.copy_ticks(from_id, to.id)
  added = tally.added.with_noun("tick", "ticks")
  toasts.show(
    "Added {added} to the list for {to.details.title}. {tally.not_copied.with_commas()} couldn't be copied.",
    duration: 10s,
  )
}

view SourceButton(source: Source, ...button) {
  <button class="plain source" ...>
    <GameBox genre={source.details.genre}/>
    <span class="words">
      <strong>{source.details.title}</strong>
      if source.copy_number is some(number) {
        <small class="which">"Your copy {number}, {condition_and_notes(source.details)}"</small>
      }
      <small>
        {source.round_title}
        if source.closed_at is some(closed_at) { ", closed {locale.moment_date(closed_at)}" }
      </small>
    </span>
  </button>
}
