// Listing a game, editing it and taking it out.
import calls
import editing { Draft }
import icons { Icon }
import widgets/dialog
import ../../share/details { Condition, GameDetails, Genre }
import ../../src/games { Game }
import ./layout { Field }

// `on.listed` gets the new game's id.
pub view ListGameButton(round_id: Text, on.listed: Text) {
  var is_listing = false

  <button class="primary" on.click={@is_listing = true}>
    <Icon name={icons.plus}/>"List a game"
  </button>
  if @is_listing {
    <NewGameDialog
      round_id={round_id}
      on.listed={
        @is_listing = false
        on.listed(value)
      }
      on.close={@is_listing = false}
    />
  }
}

view NewGameDialog(round_id: Text, on.listed: Text, on.close) {
  var draft = Draft<GameDetails>.blank()

  <dialog.Dialog aria-label="New game" on.close={on.close()}>
    <form
      edits={edit @draft}
      key={round_id}
      on.submit={
        id = await Server.games.add(round_id, form)
        form.reset()
        on.listed(id)
      }
    >
      <h2>"A game you're done with"</h2>
      <GameFields game={edit @draft}/>
      <footer>
        <button type="button" on.click={on.close()}>"Cancel"</button>
        <button class="primary">"List it"</button>
      </footer>
    </form>
  </dialog.Dialog>
}

pub view GameButtons(game: Game) {
  live decision = calls.deciding_on(game.details)
  var is_editing = false

  if game.may_edit {
    <button class="small" on.click={@is_editing = true}>
      <Icon name={icons.pencil}/>"Edit game"
    </button>
  }
  if game.may_remove {
    <button
      class="small"
      on.click={
        is_sure = await dialog.confirm(
          "Take {game.details.title} out of the round?",
          detail: "Its want list goes too, and so does every tick on it.",
          accept: "Take it out",
          is_destructive: true,
        )
        if is_sure { await Server.games.remove(game.id, @decision.seen) }
      }
    >
      <Icon name={icons.x}/>"Remove game"
    </button>
  }
  if @is_editing { <GameEditor game={game} on.close={@is_editing = false}/> }
}

view GameEditor(game: Game, on.close) {
  var draft = Draft.of(game.details)

  <dialog.Dialog aria-label="Your game" on.close={on.close()}>
    <form
      edits={edit @draft}
      key={game.id}
      on.submit={
        await Server.games.update(game.id, form)
        on.close()
      }
    >
      <h2>"Edit your game"</h2>
      <GameFields game={edit @draft}/>
      <p class="alert warning">
        "After a change, anyone who ticked this game has to tick it again."
      </p>
      <footer>
        <button type="button" on.click={on.close()}>"Cancel"</button>
        <button class="primary">"Save"</button>
      </footer>
    </form>
  </dialog.Dialog>
}

view GameFields(edit game: Draft<GameDetails>) {
  <Field label="Title" value={edit @game.title} required autofocus autocomplete="off"/>
  <div class="columns field-pair">
    <label>
      "Kind of game"
      <select value={edit @game.genre}>
        for genre in Genre.all { <option value={genre.name}>{genre.label}</option> }
      </select>
    </label>
    <label>
      "Its condition"
      <select value={edit @game.condition}>
        for condition in Condition.all {
          <option value={condition.name}>{condition.label}</option>
        }
      </select>
    </label>
  </div>
  <label>
    "Notes"
    <textarea
      value={edit @game.notes}
      placeholder="Edition, language, expansions, damage"
    ></textarea>
  </label>
}
