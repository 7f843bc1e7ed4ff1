// A collector's own groups, each of which means "at most one of these". Nothing here reads anyone
// else's.
part proofs/groups

import calls { Edit, Seen }
import server/backend { User }
import server/private_rows { Private }
import ../share/details { GroupName }
import ./access
import ./fairness { accepts, has_group_tick, place_of, single_tick }
import ./sameness { key_of }
import ./state { GameTable, Groups, Place, State, WantList }

const max_groups_each = 100

// `outdated` has the games that have been edited since they were chosen. Those don't count.
pub data Group { key id: Int, name: GroupName, wanted: List<Text> = [], outdated: List<Text> = [] }

// A game, with the revision that was shown, so that nobody accepts an edit unread.
pub data Choice { game_id: Text, seen_revision: Int }

// Gives the user's groups in the round, oldest first.
export query mine(user: User, db: State, round_id: Text) -> List<Group> {
  // No game that a group could bring them is hidden from them.
  claim succeeds and every id: Text {
    if place_of(db, round_id, user.id, id) is some(place)
        and db.games.row(id)?.revision == place.revision {
      any group in result { group.id == place.group_id and group.wanted.has(id) }
    }
  }

  groups = access.own_groups(db, user, round_id)
  groups.names.keys().sorted().map(id => shown(db, groups, id))
}

fn shown(db: State, groups: Groups, id: Int) -> Group {
  claim result.id == id
  claim every game_id: Text {
    result.wanted.has(game_id)
      == (db.games.row(game_id) is some(game)
        and groups.places.get(game_id) == Place { group_id: id, revision: game.revision })
  }

  var group = Group { id, name: groups.names[id] }
  for game_id, place in groups.places {
    if place.group_id != id { continue }
    game = db.games.get(game_id) else continue
    if game.revision == place.revision {
      group.wanted.push(game_id)
    } else {
      group.outdated.push(game_id)
    }
  }

  group
}

// Returns the new group's id.
export mutation add(
  user: User,
  edit db: State,
  round_id: Text,
  name: GroupName,
  games: List<Choice>,
) -> Int {
  claim succeeds == may_add(old db, user, round_id, name, games)
  claim if succeeds { has_placed(db, user.id, round_id, result, games) }

  // A list keeps these games if it had them all, and loses them otherwise. It gains nothing.
  claim if succeeds {
    every given_id: Text {
      every id: Text {
        accepts(db, given_id, id)
          == if is_own(db, user.id, round_id, given_id) and has(games, id) {
            games.all(game => accepts(old db, given_id, game.game_id))
          } else {
            accepts(old db, given_id, id)
          }
      }
    }
  }

  var groups = access.groups_to_change(db, user, round_id)
  if groups.names.size >= max_groups_each {
    fail calls.invalid("You can have up to {max_groups_each} groups in a round.")
  }

  id = groups.last_id + 1
  check_name_is_free(groups, id, name)
  check_can_put_in(db.games, user, round_id, groups, games)

  groups.last_id = id
  groups.names[id] = name
  groups = with_places(groups, id, games)
  replace_single_ticks(edit db, user, round_id, Regrouping { games, new_group_id: id })
  save(edit db, user, round_id, groups)
  id
}

export mutation rename(
  user: User,
  edit db: State,
  round_id: Text,
  id: Int,
  change: Edit<GroupName>,
) -> GroupName {
  claim accepts_as_before(old db, db, user.id, round_id, [])

  var groups = access.groups_to_change(db, user, round_id)
  name = change.over(access.group_name(groups, id))
  check_name_is_free(groups, id, name)
  groups.names[id] = name
  save(edit db, user, round_id, groups)
  name
}

export mutation delete(user: User, edit db: State, round_id: Text, id: Int, seen: Seen<GroupName>) {
  claim every given_id: Text {
    every game_id: Text {
      accepts(db, given_id, game_id) == accepts(old db, given_id, game_id)
        or (is_own(db, user.id, round_id, given_id)
          and place_of(old db, round_id, user.id, game_id)?.group_id == id)
    }
  }

  claim if succeeds {
    every game_id: Text { place_of(db, round_id, user.id, game_id)?.group_id != id }
  }

  var groups = access.groups_to_change(db, user, round_id)
  seen.check_unchanged(access.group_name(groups, id))
  groups.places.retain((_, place) => place.group_id != id)
  _ = groups.names.swap_remove(id)
  save(edit db, user, round_id, groups)
}

export mutation put_in(user: User, edit db: State, round_id: Text, id: Int, games: List<Choice>) {
  claim if succeeds {
    has_placed(db, user.id, round_id, id, games)
      and accepts_as_before(old db, db, user.id, round_id, games.map(game => game.game_id))
      and every given_id: Text {
        has_group_tick(db, given_id, id) == has_group_tick(old db, given_id, id)
      }
  }

  var groups = access.groups_to_change(db, user, round_id)
  _ = access.group_name(groups, id)
  check_can_put_in(db.games, user, round_id, groups, games)
  groups = with_places(groups, id, games)
  replace_single_ticks(edit db, user, round_id, Regrouping { games, new_group_id: none })
  save(edit db, user, round_id, groups)
}

// Accepts a game again after an edit. Unlike put_in, it can't bring back one that another tab has
// taken out.
export mutation accept(user: User, edit db: State, round_id: Text, id: Int, game: Choice) {
  claim if succeeds { has_placed(db, user.id, round_id, id, [game]) }
  claim accepts_as_before(old db, db, user.id, round_id, [game.game_id])

  var groups = access.groups_to_change(db, user, round_id)
  check_is_in(groups, id, game.game_id)
  _ = wanted_game(db.games, user, round_id, game)
  groups.places[game.game_id] = Place { group_id: id, revision: game.seen_revision }
  save(edit db, user, round_id, groups)
}

export mutation take_out(user: User, edit db: State, round_id: Text, id: Int, game_id: Text) {
  claim if succeeds { place_of(db, round_id, user.id, game_id) is none }
  claim accepts_as_before(old db, db, user.id, round_id, [game_id])

  var groups = access.groups_to_change(db, user, round_id)
  check_is_in(groups, id, game_id)
  _ = groups.places.swap_remove(game_id)
  save(edit db, user, round_id, groups)
}

fn check_name_is_free(groups: Groups, id: Int, name: Str) {
  claim succeeds
    == every other_id, other in groups.names { other_id == id or key_of(other) != key_of(name) }

  key = key_of(name)
  if groups.names.any((other_id, other) => other_id != id and key_of(other) == key) {
    fail calls.invalid("You already have a group with that name in this round.", field: "name")
  }
}

fn check_is_in(groups: Groups, id: Int, game_id: Str) {
  name = access.group_name(groups, id)
  if groups.places.get(game_id)?.group_id != id {
    fail calls.invalid("That game isn't in your group {name}.")
  }
}

fn check_can_put_in(listed: GameTable, user: User, round_id: Str, groups: Groups, games: [Choice]) {
  claim succeeds
    == (games.size > 0 and every game in games {
      may_choose(listed, user.id, round_id, game) and not groups.places.has(game.game_id)
    })

  if games.is_empty() {
    fail calls.invalid("Choose at least one game for the group.")
  }

  for game in games {
    title = wanted_game(listed, user, round_id, game).details.title
    if groups.places.get(game.game_id) is some(place) {
      fail calls.invalid("{title} is already in your group {groups.names[place.group_id]}.")
    }
  }
}

fn wanted_game(listed: GameTable, user: User, round_id: Str, choice: Choice) -> state.Game {
  claim succeeds == may_choose(listed, user.id, round_id, choice)

  game = access.listed_game(listed, choice.game_id)
  title = game.details.title
  if game.round_id != round_id { fail calls.invalid("{title} is in another round.") }
  if game.owner_id == user.id { fail calls.invalid("{title} is already yours.") }
  if game.revision != choice.seen_revision {
    fail calls.invalid("Its owner has just edited {title}. Read it again before you choose it.")
  }

  game
}

fn with_places(take groups: Groups, id: Int, games: [Choice]) -> Groups {
  require groups.names.has(id)
  claim identical(result.names, (old groups).names) and result.last_id == (old groups).last_id
  claim every game_id: Text {
    if has(games, game_id) {
      any game in games {
        game.game_id == game_id
          and result.places.get(game_id) == Place { group_id: id, revision: game.seen_revision }
      }
    } else {
      result.places.get(game_id) == (old groups).places.get(game_id)
    }
  }

  for game in games {
    groups.places[game.game_id] = Place { group_id: id, revision: game.seen_revision }
  }

  groups
}

fn replace_single_ticks(edit db: State, user: User, round_id: Str, change: Regrouping) {
  proved require change.games.size > 0
  claim (old db).differs_only_in_want_lists(db)
  claim every id: Text {
    if is_own(db, user.id, round_id, id) {
      is_regrouped(old db, db, user, change, id)
    } else {
      has_same_list(old db, db, id)
    }
  }

  ids = db.games_of(user.id, round_id)
  for at, offered_id in ids {
    invariant every id: Text {
      if ids[..at].has(id) {
        is_regrouped(old db, db, user, change, id)
      } else {
        has_same_list(old db, db, id)
      }
    }

    regroup_list(edit db, user, offered_id, change)
  }
}

fn regroup_list(edit db: State, user: User, offered_id: Str, change: Regrouping) {
  proved require db.games.row(offered_id)?.owner_id == user.id and change.games.size > 0
  claim (old db).differs_only_in_want_lists(db)
  claim every id: Text { id == offered_id or has_same_list(old db, db, id) }
  claim is_regrouped(old db, db, user, change, offered_id)

  saved = access.own_want_list(db, user, offered_id)
  list = change.applied_to(saved, db.games)
  if list != saved { db.secrets.put_want_list(offered_id, Private(user.id, list)) }
}

// Games that are going into a group. If they make up a new one, this has its id.
data Regrouping { games: List<Choice>, new_group_id: Int? }

// Takes the games off a list, and ticks a new group there if all of them had ticks that counted.
fn Regrouping.applied_to(self, take list: WantList, listed: GameTable) -> WantList {
  claim result.ticks.all((id, _) => listed.has(id))
  claim every id: Text {
    result.ticks.get(id)
      == if listed.has(id) and not has(@games, id) { (old list).ticks.get(id) } else { none }
  }

  claim every id: Int {
    result.group_ids.has(id)
      == if @new_group_id == id {
        @games.all(game => (old list).ticks.get(game.game_id) == game.seen_revision)
      } else {
        (old list).group_ids.has(id)
      }
  }

  if @new_group_id is some(id) {
    had_them_all = @games.all(game => list.ticks.get(game.game_id) == game.seen_revision)
    if had_them_all { list.group_ids.add(id) } else { list.group_ids.swap_remove(id) }
  }

  ids = Set.of(@games.map(game => copy game.game_id))
  list.ticks.retain((id, _) => not ids.has(id))
  list.only_listed(listed)
}

// A game that has left the round keeps its place until this next runs, and doesn't count meanwhile.
fn save(edit db: State, user: User, round_id: Str, groups: Groups) {
  claim (old db).differs_only_in_groups(db)
  claim db.secrets.stored_groups()
    .differs_only_at((old db).secrets.stored_groups(), (round_id, user.id))
  claim identical(
    db.secrets.stored_groups().row((round_id, user.id)),
    some(Private(user.id, only_listed(groups, db.games))),
  )
  claim every id: Text {
    place_of(db, round_id, user.id, id)
      == if db.games.has(id) { groups.places.get(id) } else { none }
  }

  db.secrets.put_groups(round_id, user.id, Private(user.id, only_listed(groups, db.games)))
}

fn only_listed(take groups: Groups, listed: GameTable) -> Groups {
  claim every id: Text {
    result.places.get(id) == if listed.has(id) { (old groups).places.get(id) } else { none }
  }

  groups.places.retain((game_id, _) => listed.has(game_id))
  groups
}
