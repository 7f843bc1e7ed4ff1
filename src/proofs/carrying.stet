// The words that carrying.stet's claims use.
part of carrying

pub spec fn is_described_alike(listed: GameTable, id: Str, other_id: Str) -> Bool {
  game = listed.row(id) else return false
  other = listed.row(other_id) else return false
  game.owner_id == other.owner_id
    and key_of(game.details.title) == key_of(other.details.title)
    and game.details == GameDetails { ..other.details, title: game.details.title }
}

pub spec fn is_in_ticked_group(
  listed: GameTable,
  groups: Groups,
  list: ShownList,
  id: Str,
) -> Bool {
  place = groups.places.get(id) else return false
  list.group_ids.has(place.group_id) and listed.row(id)?.revision == place.revision
}
