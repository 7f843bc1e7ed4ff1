// Closing a round, which turns its want lists into trades.
part proofs/closing

import calls { Seen }
import server/backend { Staff, Tx }
import server/private_rows
import ../share/details { RoundDetails }
import ./access
import ./fairness { accepts, group_of, has_fair_trades, is_fair, takes_part }
import ./matching
import ./note_mail
import ./state { Game, GroupKey, Place, Round, State, Trade }

// This is one transaction, so a tick either counts or is refused. `seen` stops an organizer who
// doesn't know that another has just put off the closing day.
export mutation close(_: Staff, edit db: State, edit tx: Tx, id: Text, seen: Seen<RoundDetails>) {
  claim if succeeds { fairness.trades_the_most(old db, db, old tx, id) }
  claim fairness.takes_one_from_each_group(old db, db)
  claim if fails { identical(db.trades, (old db).trades) }
  claim db.rounds.differs_only_at((old db).rounds, id) and identical(tx.members, (old tx).members)
  claim if succeeds { db.rounds.row(id)?.closed_at is not none }

  round = access.round(db, id)
  if round.closed_at is not none { fail calls.invalid("This round has already closed.") }
  seen.check_unchanged(round.details)

  plan = choose_trades(db, entries(db, tx, id))
  save_trades(edit db, plan)
  db.rounds.put(id, Round { ..round, closed_at: tx.now })
  proof closing_stays_fair(old db, db, id, plan)
  note_mail.queue_all(db, edit tx, id)
}

fn save_trades(edit db: State, plan: Map<Text, Text>) {
  claim fairness.adds_trades(old db, db, plan)
  claim db.trades.size() == (old db).trades.size() + plan.size

  for game_id, received_id in plan {
    invariant db.trades.size() == (old db).trades.size() + plan.size - _rest.size()
    invariant every id: Text {
      if plan.has(id) and not _rest.has(id) {
        (old db).trades.row(id) is none and db.trades.row(id)?.received_id == plan.get(id)
      } else {
        db.trades.row(id) == (old db).trades.row(id)
      }
    }

    db.trades.insert(game_id, Trade { received_id })
  }
}

fn entries(db: State, tx: Tx, round_id: Str) -> List<Text> {
  claim every id: Text { result.has(id) == takes_part(db, tx, round_id, id) }
  claim result.all_distinct(id => id)

  db.games_in(round_id).filter(id => {
    db.games.get(id) is some(game) and tx.members.get(game.owner_id)?.disabled == false
  })
}

// Returns what's received for each game that trades.
fn choose_trades(db: State, ids: [Text]) -> Map<Text, Text> {
  proved require ids.all_distinct(id => id)
  claim every id, _ in result { ids.has(id) }
  claim is_fair(db, result)
  claim every other: Map<Text, Text> {
    if is_fair(db, other) and every id, _ in other { ids.has(id) } { other.size <= result.size }
  }

  groups = groups_in_play(db, ids)
  wants = numbered_wants(db, ids, groups)
  answer = matching.best_trades(wants, ids.size)
  receives = without_groups(answer, ids.size)
  proof skips_groups_fairly(db, ids, groups, wants, answer, receives)
  plan = named_trades(ids, receives)
  proof names_fairly(db, ids, receives, plan)
  proof moves_as_many(ids, plan, receives)
  prove every other: Map<Text, Text> {
    if is_fair(db, other) and every id, _ in other { ids.has(id) } { other.size <= plan.size }
  } by {
    numbers_fairly(db, ids, other)
    routes_fairly(db, ids, groups, wants, numbered(ids, other))
    moves_as_many(ids, other, numbered(ids, other))
  }

  plan
}

// Returns each group that's ticked for any of these games.
fn groups_in_play(db: State, ids: [Text]) -> List<GroupKey> {
  claim has_every_group(db, ids, result)

  var groups = Set<GroupKey>()
  for at, id in ids {
    invariant every done in 0..at {
      every group: GroupKey {
        if is_ticked_for(db, group, ids[done]) { groups.has(group) }
      }
    }

    groups.extend(ticked_groups(db, id))
  }

  groups.keys()
}

// The solver knows each game by its position in `ids`, and the groups come after them.
fn numbered_wants(db: State, ids: [Text], groups: [GroupKey]) -> List<List<Int>> {
  proved require ids.all_distinct(id => id) and groups.all_distinct(group => group)
  claim same_wants(db, ids, groups, result)

  (numbers, group_numbers) = (numbered_from(0, ids), numbered_from(ids.size, groups))
  var wants = List<List<Int>>()
  for game, id in ids {
    invariant wants.size == game
    invariant every done in 0..game { is_games_row(db, ids, groups, ids[done], wants[done]) }

    wants.push(
      numbers_of(ticked_games(db, id), numbers) + numbers_of(ticked_groups(db, id), group_numbers)
    )
  }

  for at, group in groups {
    invariant wants.size == ids.size + at
    invariant every game, id in ids { is_games_row(db, ids, groups, id, wants[game]) }
    invariant every done in 0..at { is_groups_row(db, ids, groups[done], wants[ids.size + done]) }

    wants.push(numbers_of(games_in_group(db, group), numbers))
  }

  wants
}

// This leaves out an item that has no number, such as a game whose owner is disabled.
fn numbers_of<T: Key + Copy>(items: [T], numbers: Map<T, Int>) -> List<Int> {
  claim every number: Int {
    result.has(number) == any item in items { numbers.get(item) == number }
  }

  items.filter_map(item => copy numbers.get(item))
}

fn numbered_from<T: Key + Copy>(first: Size, items: [T]) -> Map<T, Int> {
  proved require items.all_distinct(item => item)
  claim every at, item in items { result.get(item) == first + at }
  claim every item, number in result {
    0 <= number - first < items.size and items[number - first] == item
  }

  var numbers = Map<T, Int>()
  for at, item in items { numbers[item] = first + at }
  numbers
}

// Whoever the solver gives a group receives the game that it gives to that group.
fn without_groups(receives: [Int], game_count: Size) -> List<Int> {
  proved require game_count <= receives.size and receives.all(it => 0 <= it < receives.size)
  claim skips_groups(receives, result) and result.size == game_count

  receives[..game_count].map(received => if received < game_count {
    received
  } else {
    receives[received]
  })
}

fn named_trades(ids: [Text], receives: [Int]) -> Map<Text, Text> {
  proved require ids.all_distinct(id => id)
  proved require receives.size == ids.size and receives.all(game => 0 <= game < ids.size)
  claim same_trades(ids, result, receives)

  var trades = Map<Text, Text>()
  for game, received in receives {
    invariant every id, _ in trades { ids[..game].has(id) }
    invariant every done in 0..game {
      trades.get(ids[done]) == if receives[done] == done { none } else { some(ids[receives[done]]) }
    }

    if received != game { trades[ids[game]] = ids[received] }
  }

  trades
}

// Returns the games on a want list that haven't been edited or removed since they were ticked. The
// mutations allow no tick on a game that's one's own, grouped or in another round, and this doesn't
// rely on that.
fn ticked_games(db: State, game_id: Str) -> List<Text> {
  claim every id: Text { result.has(id) == accepts_singly(db, game_id, id) }

  offered = db.games.get(game_id) else return []
  stored = db.secrets.stored_want_lists().get(game_id) else return []
  list = stored.read(private_rows.read_as(offered.owner_id)) else return []
  grouped = grouped_games(db, offered)
  list.ticks.keys().filter(id => {
    list.ticks.get(id) is some(revision)
      and is_as_chosen(db, id, revision, offered.round_id, offered.owner_id)
      and not grouped.has(id)
  })
}

// Whether it's someone else's game in the round, and still at that revision. This runs for every
// tick, so it uses `read`, which doesn't copy the game's notes.
fn is_as_chosen(db: State, id: Str, revision: Int, round_id: Str, chooser_id: Str) -> Bool {
  db.games.read(id, game => {
    game.revision == revision and game.round_id == round_id and game.owner_id != chooser_id
  }) else false
}

fn grouped_games(db: State, offered: Game) -> Map<Text, Place> {
  claim every id: Text {
    result.get(id) == fairness.place_of(db, offered.round_id, offered.owner_id, id)
  }

  stored = db.secrets.stored_groups().get((offered.round_id, offered.owner_id)) else return Map()
  groups = stored.read(private_rows.read_as(offered.owner_id)) else return Map()
  copy groups.places
}

// This and the next use `read`, since `get` would copy a long row for the sake of a small part.
fn ticked_groups(db: State, game_id: Str) -> List<GroupKey> {
  claim every group: GroupKey { result.has(group) == is_ticked_for(db, group, game_id) }

  offered = db.games.get(game_id) else return []
  db.secrets.stored_want_lists().read(game_id, stored => {
    list = stored.read(private_rows.read_as(offered.owner_id)) else return List<GroupKey>()
    list.group_ids.map(id => GroupKey {
      round_id: offered.round_id,
      owner_id: offered.owner_id,
      id,
    })
  }) else []
}

// Returns those that haven't been edited or removed since they were chosen.
fn games_in_group(db: State, group: GroupKey) -> List<Text> {
  claim every id: Text { result.has(id) == holds(db, group, id) }

  db.secrets.stored_groups().read((group.round_id, group.owner_id), stored => {
    groups = stored.read(private_rows.read_as(group.owner_id)) else return List<Text>()
    groups.places
      .filter((id, place) => {
        place.group_id == group.id
          and is_as_chosen(db, id, place.revision, group.round_id, group.owner_id)
      })
      .keys()
  }) else []
}
