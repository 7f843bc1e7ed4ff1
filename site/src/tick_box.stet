import ../../src/games { Game }
import ../../src/wants { Tick, WantList }

// The box that puts `wanted` on a want list. It shows a press at once, and goes back if the server
// refuses it.
pub view TickBox(list: WantList, wanted: Game, ...input) {
  live tick = Tick { offered_id: list.game_id, wanted_id: wanted.id }
  live is_ticked = Server.wants.set.pending_for(@tick)?.is_ticked else list.wanted.has(wanted.id)

  <input
    type="checkbox"
    checked={@is_ticked}
    on.change={Server.wants.set(@tick, wanted.revision, checked)}
    ...
  />
}
