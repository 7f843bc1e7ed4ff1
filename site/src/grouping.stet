// What the screens work out from a collector's groups and want lists.
import ../../share/details { GroupName }
import ../../src/games { Game }
import ../../src/groups
import ../../src/wants { ShownList }
import ./game_names { title_key }

// `outdated` has the ids of those of its games that have been edited since they were chosen.
// `loose_copies` are other people's games that have one of its titles, and are in no group.
pub data Group {
  key id: Int,
  name: GroupName,
  games: List<Game>,
  outdated: Set<Text>,
  loose_copies: List<Game>,
}

pub fn with_games(saved: [groups.Group], listed: [Game]) -> List<Group> {
  if saved.is_empty() { return [] }
  var holders = Map<Text, Int>(), loose = Map<Text, List<Game>>()
  for at, group in saved {
    for id in group.wanted + group.outdated { holders[id] = at }
  }

  var shown = saved.map(group => {
    Group {
      id: group.id,
      name: group.name,
      games: [],
      outdated: Set.of(group.outdated),
      loose_copies: [],
    }
  })

  for game in listed {
    if holders.get(game.id) is some(at) {
      shown[at].games.push(game)
    } else if not game.is_mine {
      loose.get_or_insert(title_key(game), []).push(game)
    }
  }

  for edit group in shown {
    for title in Set.of(group.games.map(title_key)) {
      if loose.get(title) is some(copies) { group.loose_copies.extend(copies) }
    }
  }

  shown
}

// Returns the games that can be ticked singly, or put in a group.
pub fn ungrouped(listed: [Game], groups: [Group]) -> List<Game> {
  grouped = Set.of(groups.flat_map(group => group.games.map(game => copy game.id)))
  listed.filter(game => not game.is_mine and not grouped.has(game.id))
}

pub fn group_holding(groups: [Group], game_id: Str) -> read Group? {
  from groups

  groups.first_where(group => group.games.any(game => game.id == game_id))
}

// Returns how many lists accept a game, singly or through its group.
pub fn lists_accepting(lists: [ShownList], groups: [Group], game_id: Str) -> Int {
  group = group_holding(groups, game_id) else return lists.count(list => list.wanted.has(game_id))
  if group.outdated.has(game_id) { 0 } else { lists.count(list => list.group_ids.has(group.id)) }
}

// `game_id` is the offered game's.
pub data ListChange { key game_id: Text, is_gain: Bool, games: List<Game> }

// Returns what putting these games in a group would do to each list that it would change. The
// group's id is none if it's a new one.
pub fn list_changes(lists: [ShownList], group_id: Int?, chosen: [Game]) -> List<ListChange> {
  lists.filter_map(list => {
    ticked = Set.of(list.wanted)
    has_group = if group_id is some(id) {
      list.group_ids.has(id)
    } else {
      chosen.all(game => ticked.has(game.id))
    }

    games = chosen.filter(game => ticked.has(game.id) != has_group)
    if games.is_empty() { return none }
    some(ListChange { game_id: list.game_id, is_gain: has_group, games })
  })
}
