// An organizer's forms for a round.
import editing { Draft }
import router
import widgets/dialog
import ../../share/details { RoundDetails }
import ../../src/rounds { Round }
import ./layout { Field }

pub view NewRoundDialog(on.close) {
  var draft = Draft<RoundDetails>.blank()

  <dialog.Dialog aria-label="New round" on.close={on.close()}>
    <form
      edits={edit @draft}
      key={1}
      on.submit={
        id = await Server.rounds.start(form)
        form.reset()
        router.push("/rounds/{id}")
      }
    >
      <h2>"New round"</h2>
      <RoundFields round={edit @draft}/>
      <footer>
        <button type="button" on.click={on.close()}>"Cancel"</button>
        <button class="primary">"Start the round"</button>
      </footer>
    </form>
  </dialog.Dialog>
}

pub view RoundEditor(round: Round, on.close) {
  var draft = Draft.of(round.details)

  <dialog.Dialog aria-label="This round's details" on.close={on.close()}>
    <form
      edits={edit @draft}
      key={round.id}
      on.submit={
        await Server.rounds.update(round.id, form)
        on.close()
      }
    >
      <h2>"Edit this round"</h2>
      <RoundFields round={edit @draft}/>
      <footer>
        <button type="button" on.click={on.close()}>"Cancel"</button>
        <button class="primary">"Save"</button>
      </footer>
    </form>
  </dialog.Dialog>
}

view RoundFields(edit round: Draft<RoundDetails>) {
  <Field label="Title" value={edit @round.title} placeholder="Spring swap" required autofocus/>
  <Field label="Planned closing day" type="date" value={edit @round.closes_on}/>
  <label>
    "Notes for collectors"
    <textarea
      value={edit @round.notes}
      placeholder="Where to hand games over, or who pays postage"
    ></textarea>
  </label>
}
