// A collector's note, which says what to send to whom and what to expect.
import icons { Icon }
import locale
import ../../src/deliveries
import ../../src/notes { Note, Swap }
import ../../src/trades { Parcel }
import ./game_views { GameSummary }
import ./layout { Empty }
import ./profile_form { AddressReminder }
import ./progress_badge { ProgressBadge }
import ./round_layout { RoundLayout }

view NoteScreen(id: Text) at "/rounds/{id}/note" in RoundLayout {
  live found = await Server.notes.mine(id)
  live at_risk = await Server.notes.at_risk(id)

  match @found {
    none => <Empty title="No note yet"><p>"You'll get yours when the round closes."</p></Empty>
    some(note) => <Instructions note={note} at_risk={@at_risk}/>
  }
}

view Instructions(note: Note, at_risk: List<Text>) {
  if note.swaps.is_empty() {
    <Empty title="You have nothing to send">
      <p>
        if note.kept.is_empty() {
          "You had no games in this round."
        } else {
          "None of your games found a loop this time."
        }
      </p>
    </Empty>
  } else {
    <h2>"You made {note.swaps.size.with_noun("trade", "trades")}"</h2>
    if note.swaps.any(it => it.incoming.progress == :waiting) { <AddressReminder/> }
    for swap in note.swaps key swap.outgoing.game_id {
      <SwapCard swap={swap} at_risk={at_risk}/>
    }
  }
  if not note.kept.is_empty() { <p class="kept">"You keep {locale.list(note.kept)}."</p> }
}

view SwapCard(swap: Swap, at_risk: List<Text>) {
  live is_to_disabled = at_risk.has(swap.outgoing.game_id)
  live is_from_disabled = at_risk.has(swap.incoming.game_id)

  <div class="card swap">
    if (@is_to_disabled or @is_from_disabled) and swap.outgoing.progress == :waiting {
      <p class="alert warning">"Ask an organizer before you send {swap.outgoing.game.title}."</p>
    }
    <Outgoing parcel={swap.outgoing} address={swap.address} is_disabled={@is_to_disabled}/>
    <span class="exchange"><Icon name={icons.arrow_right_left}/></span>
    <Incoming parcel={swap.incoming} is_disabled={@is_from_disabled}/>
  </div>
}

view Outgoing(parcel: Parcel, address: Text?, is_disabled: Bool) {
  live is_sent = Server.deliveries.set_sent.pending_for(parcel.game_id)?.is_sent
    else (parcel.progress != :waiting)

  <div class="half">
    <p class="direction">"Send to " <Partner name={parcel.recipient} is_disabled={is_disabled}/></p>
    <GameSummary details={parcel.game}/>
    if address is some(given) and not given.is_blank() {
      <p class="address">{given}</p>
    } else if parcel.progress != :arrived {
      <p class="address muted">
        "{parcel.recipient} hasn't given an address yet. It will appear here."
      </p>
    }
    <Checkoff
      label="I've sent {parcel.game.title}"
      parcel={parcel}
      checked={@is_sent}
      disabled={parcel.progress == :arrived}
      on.change={Server.deliveries.set_sent(parcel.game_id, checked)}
    />
  </div>
}

view Incoming(parcel: Parcel, is_disabled: Bool) {
  live has_arrived = Server.deliveries.set_arrived.pending_for(parcel.game_id)?.has_arrived
    else (parcel.progress == :arrived)

  <div class="half">
    <p class="direction">
      "Expect from " <Partner name={parcel.sender} is_disabled={is_disabled}/>
    </p>
    <GameSummary details={parcel.game}/>
    <Checkoff
      label="{parcel.game.title} has arrived"
      parcel={parcel}
      checked={@has_arrived}
      on.change={Server.deliveries.set_arrived(parcel.game_id, checked)}
    />
  </div>
}

view Partner(name: Str, is_disabled: Bool) {
  <strong>{name}</strong>
  if is_disabled { " " <span class="badge danger">"Account disabled"</span> }
}

view Checkoff(label: Str, parcel: Parcel, ...input) {
  <div class="row checkoff">
    <label><input type="checkbox" .../>{label}</label>
    <ProgressBadge progress={parcel.progress}/>
  </div>
}
