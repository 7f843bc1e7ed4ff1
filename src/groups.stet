// A collector's own groups, each of which means "at most one of these". Nothing here reads anyone
// else's.
import calls { Edit, Seen }
import server/backend { User }
import server/private_rows { Private }
import ../share/details { GroupName }
import ./access
import ./sameness { key_of }
import ./state { Groups, Place, State }

const max_groups_each = 100

// `outdated` has the games that have been edited since they were chosen. Those don't count.
pub data Group { key id: Int, name: GroupName, wanted: List<Text> = [], outdated: List<Text> = [] }

// A game, with the revision that was shown, so that nobody accepts an edit unread.
pub data Choice { game_id: Text, seen_revision: Int }

// Gives the user's groups in the round, oldest first.
export query mine(user: User, db: State, round_id: Text) -> List<Group> {
  groups = access.own_groups(db, user, round_id)
  groups.names.keys().sorted().map(id => shown(db, groups, id))
}

fn shown(db: State, groups: Groups, id: Int) -> Group {
  var group = Group { id, name: groups.names[id] }
  for game_id, place in groups.places {
    if place.group_id != id { continue }
    game = db.games.get(game_id) else continue
    if game.revision == place.revision {
      group.wanted.push(game_id)
    } else {
      group.outdated.push(game_id)
    }
  }

  group
}

// Returns the new group's id.
export mutation add(
  user: User,
  edit db: State,
  round_id: Text,
  name: GroupName,
  games: List<Choice>,
) -> Int {
  var groups = access.groups_to_change(db, user, round_id)
  if groups.names.size >= max_groups_each {
    fail calls.invalid("You can have up to {max_groups_each} groups in a round.")
  }

  id = groups.last_id + 1
  check_name_is_free(groups, id, name)
  check_can_put_in(db, user, round_id, groups, games)

  groups.last_id = id
  groups.names[id] = name
  place_all(edit groups, id, games)
  replace_single_ticks(edit db, user, round_id, groups, games, new_group_id: id)
  save(edit db, user, round_id, groups)
  id
}

export mutation rename(
  user: User,
  edit db: State,
  round_id: Text,
  id: Int,
  change: Edit<GroupName>,
) -> GroupName {
  var groups = access.groups_to_change(db, user, round_id)
  name = change.over(access.group_name(groups, id))
  check_name_is_free(groups, id, name)
  groups.names[id] = name
  save(edit db, user, round_id, groups)
  name
}

export mutation delete(user: User, edit db: State, round_id: Text, id: Int, seen: Seen<GroupName>) {
  var groups = access.groups_to_change(db, user, round_id)
  seen.check_unchanged(access.group_name(groups, id))
  groups.places.retain((_, place) => place.group_id != id)
  _ = groups.names.swap_remove(id)
  save(edit db, user, round_id, groups)
}

export mutation put_in(user: User, edit db: State, round_id: Text, id: Int, games: List<Choice>) {
  var groups = access.groups_to_change(db, user, round_id)
  _ = access.group_name(groups, id)
  check_can_put_in(db, user, round_id, groups, games)
  place_all(edit groups, id, games)
  replace_single_ticks(edit db, user, round_id, groups, games, new_group_id: none)
  save(edit db, user, round_id, groups)
}

// Accepts a game again after an edit. Unlike put_in, it can't bring back one that another tab has
// taken out.
export mutation accept(user: User, edit db: State, round_id: Text, id: Int, game: Choice) {
  var groups = access.groups_to_change(db, user, round_id)
  check_is_in(groups, id, game.game_id)
  _ = wanted_game(db, user, round_id, game)
  groups.places[game.game_id] = Place { group_id: id, revision: game.seen_revision }
  save(edit db, user, round_id, groups)
}

export mutation take_out(user: User, edit db: State, round_id: Text, id: Int, game_id: Text) {
  var groups = access.groups_to_change(db, user, round_id)
  check_is_in(groups, id, game_id)
  _ = groups.places.swap_remove(game_id)
  save(edit db, user, round_id, groups)
}

fn check_name_is_free(groups: Groups, id: Int, name: Str) {
  key = key_of(name)
  if groups.names.any((other_id, other) => other_id != id and key_of(other) == key) {
    fail calls.invalid("You already have a group with that name in this round.", field: "name")
  }
}

fn check_is_in(groups: Groups, id: Int, game_id: Str) {
  name = access.group_name(groups, id)
  if groups.places.get(game_id)?.group_id != id {
    fail calls.invalid("That game isn't in your group {name}.")
  }
}

fn check_can_put_in(db: State, user: User, round_id: Str, groups: Groups, games: [Choice]) {
  if games.is_empty() {
    fail calls.invalid("Choose at least one game for the group.")
  }

  for game in games {
    title = wanted_game(db, user, round_id, game).details.title
    if groups.places.get(game.game_id) is some(place) {
      fail calls.invalid("{title} is already in your group {groups.names[place.group_id]}.")
    }
  }
}

fn wanted_game(db: State, user: User, round_id: Str, choice: Choice) -> state.Game {
  game = access.game(db, user, choice.game_id, :read)
  title = game.details.title
  if game.round_id != round_id { fail calls.invalid("{title} is in another round.") }
  if game.owner_id == user.id { fail calls.invalid("{title} is already yours.") }
  if game.revision != choice.seen_revision {
    fail calls.invalid("Its owner has just edited {title}. Read it again before you choose it.")
  }

  game
}

fn place_all(edit groups: Groups, id: Int, games: [Choice]) {
  require groups.names.has(id)

  for game in games {
    groups.places[game.game_id] = Place { group_id: id, revision: game.seen_revision }
  }
}

// Takes these games off the user's lists. If they make up a new group, that's ticked wherever all
// of them had ticks that counted.
fn replace_single_ticks(
  edit db: State,
  user: User,
  round_id: Str,
  groups: Groups,
  games: [Choice],
  new_group_id: Int?,
) {
  ids = Set.of(games.map(game => copy game.game_id))
  for offered_id in db.games_of(user.id, round_id) {
    var list = access.own_want_list(db, user, offered_id)
    if not games.any(game => list.ticks.has(game.game_id)) { continue }
    had_them_all = games.all(game => list.ticks.get(game.game_id) == game.seen_revision)
    if had_them_all and new_group_id is some(group_id) { list.group_ids.add(group_id) }
    list.group_ids.retain(id => groups.names.has(id))
    list.ticks.retain((id, _) => db.games.has(id) and not ids.has(id))
    db.secrets.put_want_list(offered_id, Private(user.id, list))
  }
}

// A game that has left the round keeps its place until this next runs, and doesn't count meanwhile.
fn save(edit db: State, user: User, round_id: Str, take groups: Groups) {
  groups.places.retain((game_id, _) => db.games.has(game_id))
  db.secrets.put_groups(round_id, user.id, Private(user.id, groups))
}
