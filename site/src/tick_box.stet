import ../../src/games { Game }
import ../../src/wants { GroupTick, Tick, ShownList }

// The box that puts `wanted` on a want list. It shows a press at once, and goes back if the server
// refuses it.
pub view TickBox(list: ShownList, wanted: Game, ...input) {
  live tick = Tick { offered_id: list.game_id, wanted_id: wanted.id }
  live is_ticked = Server.wants.set.pending_for(@tick)?.is_ticked else list.wanted.has(wanted.id)

  <input
    type="checkbox"
    checked={@is_ticked}
    on.change={Server.wants.set(@tick, wanted.revision, checked)}
    ...
  />
}

// The same for a group.
pub view GroupBox(list: ShownList, group_id: Int, ...input) {
  live tick = GroupTick { offered_id: list.game_id, group_id }
  live is_ticked =
    Server.wants.set_group.pending_for(@tick)?.is_ticked else list.group_ids.has(group_id)

  <input
    type="checkbox"
    checked={@is_ticked}
    on.change={Server.wants.set_group(@tick, checked)}
    ...
  />
}
