// Finds the titles of which a collector could get two copies.
import ../../src/games { Game }
import ../../src/wants { ShownList }
import ./game_names { title_key }
import ./grouping { Group }

// `copies` has each one that they accept on any list, and `title` is as one on this list spells it.
pub data Doubled { key title: Text, copies: List<Game>, has_grouped_copy: Bool }

// A box brings at most one game, however many lists it's ticked on.
type TickedBox = single(Text) | group(Int)

// Returns the titles of which this list could bring one copy, and another list a second.
pub fn doubled_titles(
  list: ShownList,
  lists: [ShownList],
  groups: [Group],
  listed: [Game],
) -> List<Doubled> {
  here = accepted_through([list], groups)
  elsewhere = accepted_through(lists.filter(other => other.game_id != list.game_id), groups)
  var by_title = Map<Text, List<Game>>()
  for game in listed {
    if here.has(game.id) or elsewhere.has(game.id) {
      by_title.get_or_insert(title_key(game), []).push(game)
    }
  }

  by_title.values().filter_map(copies => {
    others = Set.of(copies.filter_map(game => copy elsewhere.get(game.id)))
    risky =
      try copies.last_where(game => here.get(game.id) is some(box) and others.any(it => it != box))
    has_grouped_copy = copies.any(game => (here.get(game.id) else elsewhere[game.id]) is :group(_))
    some(Doubled { title: risky.details.title, copies, has_grouped_copy })
  })
}

// Returns each game that any of these lists accepts, by its id, with the box that accepts it.
fn accepted_through(lists: [ShownList], groups: [Group]) -> Map<Text, TickedBox> {
  var boxes = Map<Text, TickedBox>()
  for list in lists {
    for id in list.wanted { boxes[id] = :single(id) }
  }

  ticked = Set.of(lists.flat_map(list => copy list.group_ids))
  for group in groups {
    if not ticked.has(group.id) { continue }
    for game in group.games {
      if not group.outdated.has(game.id) { boxes[game.id] = :group(group.id) }
    }
  }

  boxes
}
