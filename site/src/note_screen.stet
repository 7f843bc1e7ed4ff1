// A collector's note, which says what to send to whom and what to expect.
import icons { Icon }
import locale
import ../../src/notes { Note, Swap }
import ./game_views { GameSummary }
import ./layout { Empty }
import ./round_layout { RoundLayout }

view NoteScreen(id: Text) at "/rounds/{id}/note" in RoundLayout {
  live found = await Server.notes.mine(id)

  match @found {
    none => <Empty title="No note yet"><p>"You'll get yours when the round closes."</p></Empty>
    some(note) => <Instructions note={note}/>
  }
}

view Instructions(note: Note) {
  if note.swaps.is_empty() {
    <Empty title="You have nothing to send">
      <p>
        if note.kept.is_empty() {
          "You had no games in this round."
        } else {
          "None of your games found a loop this time."
        }
      </p>
    </Empty>
  } else {
    <h2>"You made {note.swaps.size.with_noun("trade", "trades")}"</h2>
    for swap in note.swaps key swap.outgoing.game_id { <SwapCard swap={swap}/> }
  }
  if not note.kept.is_empty() { <p class="kept">"You keep {locale.list(note.kept)}."</p> }
}

view SwapCard(swap: Swap) {
  <div class="card swap">
    <div class="stack outgoing">
      <p class="direction">"Send to " <strong>{swap.outgoing.recipient}</strong></p>
      <GameSummary details={swap.outgoing.game}/>
    </div>
    <span class="exchange"><Icon name={icons.arrow_right_left}/></span>
    <div class="stack incoming">
      <p class="direction">"Expect from " <strong>{swap.incoming.sender}</strong></p>
      <GameSummary details={swap.incoming.game}/>
    </div>
  </div>
}
