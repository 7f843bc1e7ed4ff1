// A collector's note, which says what to send to whom and what to expect.
import icons { Icon }
import locale
import ../../src/deliveries
import ../../src/notes { Note, Swap }
import ../../src/trades { Parcel }
import ./game_views { GameSummary }
import ./layout { Empty }
import ./profile_form { AddressReminder }
import ./progress_badge { ProgressBadge }
import ./round_layout { RoundLayout }

view NoteScreen(id: Text) at "/rounds/{id}/note" in RoundLayout {
  live found = await Server.notes.mine(id)

  match @found {
    none => <Empty title="No note yet"><p>"You'll get yours when the round closes."</p></Empty>
    some(note) => <Instructions note={note}/>
  }
}

view Instructions(note: Note) {
  if note.swaps.is_empty() {
    <Empty title="You have nothing to send">
      <p>
        if note.kept.is_empty() {
          "You had no games in this round."
        } else {
          "None of your games found a loop this time."
        }
      </p>
    </Empty>
  } else {
    <h2>"You made {note.swaps.size.with_noun("trade", "trades")}"</h2>
    if note.swaps.any(it => it.incoming.progress == :waiting) { <AddressReminder/> }
    for swap in note.swaps key swap.outgoing.game_id { <SwapCard swap={swap}/> }
  }
  if not note.kept.is_empty() { <p class="kept">"You keep {locale.list(note.kept)}."</p> }
}

view SwapCard(swap: Swap) {
  <div class="card swap">
    <Outgoing parcel={swap.outgoing} address={swap.address}/>
    <span class="exchange"><Icon name={icons.arrow_right_left}/></span>
    <Incoming parcel={swap.incoming}/>
  </div>
}

view Outgoing(parcel: Parcel, address: Text?) {
  live is_sent = Server.deliveries.set_sent.pending_for(parcel.game_id)?.is_sent
    else (parcel.progress != :waiting)

  <div class="half">
    <p class="direction">"Send to " <strong>{parcel.recipient}</strong></p>
    <GameSummary details={parcel.game}/>
    if address is some(given) and not given.is_blank() {
      <p class="address">{given}</p>
    } else if parcel.progress != :arrived {
      <p class="address muted">
        "{parcel.recipient} hasn't given an address yet. It will appear here."
      </p>
    }
    <Checkoff
      label="I've sent {parcel.game.title}"
      parcel={parcel}
      checked={@is_sent}
      disabled={parcel.progress == :arrived}
      on.change={Server.deliveries.set_sent(parcel.game_id, checked)}
    />
  </div>
}

view Incoming(parcel: Parcel) {
  live has_arrived = Server.deliveries.set_arrived.pending_for(parcel.game_id)?.has_arrived
    else (parcel.progress == :arrived)

  <div class="half">
    <p class="direction">"Expect from " <strong>{parcel.sender}</strong></p>
    <GameSummary details={parcel.game}/>
    <Checkoff
      label="{parcel.game.title} has arrived"
      parcel={parcel}
      checked={@has_arrived}
      on.change={Server.deliveries.set_arrived(parcel.game_id, checked)}
    />
  </div>
}

view Checkoff(label: Str, parcel: Parcel, ...input) {
  <div class="row checkoff">
    <label><input type="checkbox" .../>{label}</label>
    <ProgressBadge progress={parcel.progress}/>
  </div>
}
