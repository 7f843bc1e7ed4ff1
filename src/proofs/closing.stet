// The lemmas behind closing.stet's claims. Any fair plan can be numbered as the solver's answers
// are, so none moves more games than the solver's best.
part of closing

// A game is accepted either singly, or through a group that's ticked and that holds it.
spec fn accepts_singly(db: State, given_id: Str, received_id: Str) -> Bool {
  accepts(db, given_id, received_id) and group_of(db, given_id, received_id) is none
}

spec fn is_ticked_for(db: State, group: GroupKey, given_id: Str) -> Bool {
  given = db.games.row(given_id) else return false
  fairness.has_group_tick(db, given_id, group.id)
    and given.round_id == group.round_id
    and given.owner_id == group.owner_id
}

spec fn holds(db: State, group: GroupKey, game_id: Str) -> Bool {
  game = db.games.row(game_id) else return false
  place = fairness.place_of(db, group.round_id, group.owner_id, game_id) else return false
  place.group_id == group.id
    and place.revision == game.revision
    and game.round_id == group.round_id
    and game.owner_id != group.owner_id
}

proof fn accepts_through(db: State, group: GroupKey, given_id: Str, received_id: Str) {
  claim (is_ticked_for(db, group, given_id) and holds(db, group, received_id))
    == (accepts(db, given_id, received_id) and group_of(db, given_id, received_id) == group)
}

spec fn has_every_group(db: State, ids: [Text], groups: [GroupKey]) -> Bool {
  groups.all_distinct(group => group) and every id in ids {
    every group: GroupKey {
      if is_ticked_for(db, group, id) { groups.has(group) }
    }
  }
}

// These say that the numbers mean just what the ids do, with nothing added or left out.
spec fn same_wants(db: State, ids: [Text], groups: [GroupKey], wants: [List<Int>]) -> Bool {
  wants.size == ids.size + groups.size
    and every game, id in ids { is_games_row(db, ids, groups, id, wants[game]) }
    and every at, group in groups { is_groups_row(db, ids, group, wants[ids.size + at]) }
}

spec fn is_games_row(db: State, ids: [Text], groups: [GroupKey], id: Str, row: [Int]) -> Bool {
  every other, other_id in ids { row.has(other) == accepts_singly(db, id, other_id) }
    and every at, group in groups { row.has(ids.size + at) == is_ticked_for(db, group, id) }
}

spec fn is_groups_row(db: State, ids: [Text], group: GroupKey, row: [Int]) -> Bool {
  every other, other_id in ids { row.has(other) == holds(db, group, other_id) }
    and every other in row { other < ids.size }
}

spec fn same_trades(ids: [Text], plan: Map<Text, Text>, receives: [Int]) -> Bool {
  receives.size == ids.size
    and every id, _ in plan { ids.has(id) }
    and every game, received in receives {
      0 <= received < ids.size
        and plan.get(ids[game]) == if received == game { none } else { some(ids[received]) }
    }
}

spec fn numbered(ids: [Text], plan: Map<Text, Text>) -> [Int] {
  ids.map(id => Int(ids.find(plan.get(id) else id) else 0))
}

proof fn moves_as_many(ids: [Text], plan: Map<Text, Text>, receives: [Int]) {
  require ids.all_distinct(id => id) and same_trades(ids, plan, receives)
  claim plan.size == matching.moved(receives)

  moving = range_list(0, receives.size).filter(game => receives[game] != game)
  prove moving.all_distinct(game => game)
  prove moving.all(game => 0 <= game < ids.size)
  names = moving.map(game => ids[game])
  prove names.all_distinct(id => id)
  pigeonhole(names, id => id, plan.keys())
  prove every game in 0..ids.size {
    if receives[game] != game { moving.has(game) }
  }

  prove every game in moving { names.has(ids[game]) }
  pigeonhole(plan.keys(), id => id, names)
}

// What fairness.is_fair says of a plan, for games that are numbered.
spec fn is_fair_by_number(db: State, ids: [Text], receives: [Int]) -> Bool {
  receives.size == ids.size
    and receives.all(received => 0 <= received < ids.size)
    and receives.all_distinct(received => received)
    and every game, received in receives {
      received == game or accepts(db, ids[game], ids[received])
    }
    and every game in 0..ids.size {
      every other in 0..ids.size {
        game == other
          or source(db, ids, receives, game) is none
          or source(db, ids, receives, game) != source(db, ids, receives, other)
      }
    }
}

// The group, if any, from which a game's owner gets something for it.
spec fn source(db: State, ids: [Text], receives: [Int], game: Int) -> GroupKey? {
  received = try receives.get(game)
  if received == game { none } else { group_of(db, try ids.get(game), try ids.get(received)) }
}

proof fn numbers_fairly(db: State, ids: [Text], plan: Map<Text, Text>) {
  require ids.all_distinct(id => id)
  require is_fair(db, plan) and every id, _ in plan { ids.has(id) }
  claim same_trades(ids, plan, numbered(ids, plan))
  claim is_fair_by_number(db, ids, numbered(ids, plan))

  receives = numbered(ids, plan)
  prove every game, received in receives {
    0 <= received < ids.size and ids[received] == (plan.get(ids[game]) else ids[game])
  }

  prove receives.all_distinct(game => game)
}

proof fn names_fairly(db: State, ids: [Text], receives: [Int], plan: Map<Text, Text>) {
  require ids.all_distinct(id => id) and same_trades(ids, plan, receives)
  require is_fair_by_number(db, ids, receives)
  claim is_fair(db, plan)

  pigeonhole_in_range(receives, number => number, 0, receives.size)
}

// ## From the solver's answer to trades between games

spec fn skips_groups(answer: [Int], receives: [Int]) -> Bool {
  receives.size <= answer.size and every game, received in receives {
    0 <= answer[game] < answer.size
      and received == if answer[game] < receives.size { answer[game] } else { answer[answer[game]] }
  }
}

proof fn skips_groups_fairly(
  db: State,
  ids: [Text],
  groups: [GroupKey],
  wants: [List<Int>],
  answer: [Int],
  receives: [Int],
) {
  require groups.all_distinct(group => group) and same_wants(db, ids, groups, wants)
  require matching.is_fair(wants, answer) and answer.all_distinct(number => number)
  require receives.size == ids.size and skips_groups(answer, receives)
  claim is_fair_by_number(db, ids, receives)
  claim matching.moved(receives) == matching.moved(answer[..ids.size])

  prove every game in 0..ids.size {
    if answer[game] >= ids.size {
      0 <= receives[game] < ids.size
        and accepts(db, ids[game], ids[receives[game]])
        and source(db, ids, receives, game) == groups[answer[game] - ids.size]
    }
  } by {
    // A group that someone receives can't also stay, so it takes a game that it holds.
    prove answer[answer[game]] != answer[game]
    prove wants[answer[game]].has(receives[game])
    accepts_through(db, groups[answer[game] - ids.size], ids[game], ids[receives[game]])
  }

  prove every game in 0..ids.size {
    if answer[game] < ids.size { source(db, ids, receives, game) is none }
  }

  count_same(
    range_list(0, ids.size),
    game => receives[game] != game,
    game => answer[..ids.size][game] != game,
  )
}

// ## From trades between games to an answer that the solver could have given

// Each game that gets something from a group receives that group, which receives what it gives.
spec fn routed(db: State, ids: [Text], groups: [GroupKey], receives: [Int]) -> [Int] {
  range_list(0, ids.size + groups.size).map(number => route(db, ids, groups, receives, number))
}

spec fn route(db: State, ids: [Text], groups: [GroupKey], receives: [Int], number: Int) -> Int {
  if number < ids.size {
    group = source(db, ids, receives, number) else return receives[number]
    ids.size + (groups.find(group) else 0)
  } else {
    game = user_of(db, ids, receives, groups[number - ids.size]) else return number
    receives[game]
  }
}

spec fn user_of(db: State, ids: [Text], receives: [Int], group: GroupKey) -> Int? {
  range_list(0, ids.size).first_where(game => source(db, ids, receives, game) == group)
}

proof fn routes_fairly(
  db: State,
  ids: [Text],
  groups: [GroupKey],
  wants: [List<Int>],
  receives: [Int],
) {
  require has_every_group(db, ids, groups) and same_wants(db, ids, groups, wants)
  require is_fair_by_number(db, ids, receives)
  claim matching.is_fair(wants, routed(db, ids, groups, receives))
  claim matching.moved(routed(db, ids, groups, receives)[..ids.size]) == matching.moved(receives)

  answer = routed(db, ids, groups, receives)
  prove every game in 0..ids.size {
    if source(db, ids, receives, game) is some(group) {
      is_ticked_for(db, group, ids[game]) and holds(db, group, ids[receives[game]])
    }
  } by {
    if source(db, ids, receives, game) is some(group) {
      accepts_through(db, group, ids[game], ids[receives[game]])
    }
  }

  prove every game in 0..ids.size {
    if source(db, ids, receives, game) is some(group) {
      ids.size <= answer[game] < answer.size and groups[answer[game] - ids.size] == group
    } else {
      answer[game] == receives[game]
    }
  }

  prove every at, group in groups {
    answer[ids.size + at] == ids.size + at or any game in 0..ids.size {
      source(db, ids, receives, game) == group and answer[ids.size + at] == receives[game]
    }
  }

  prove answer.all_distinct(number => number)
  is_reordering(answer)
  count_same(
    range_list(0, ids.size),
    game => receives[game] != game,
    game => answer[..ids.size][game] != game,
  )
}

proof fn is_reordering(numbers: [Int]) {
  require numbers.all_distinct(number => number)
    and numbers.all(number => 0 <= number < numbers.size)
  claim is_permutation(numbers, range_list(0, numbers.size))

  pigeonhole_in_range(numbers, number => number, 0, numbers.size)
  prove every number in 0..numbers.size {
    numbers.count_of(number) == 1 and range_list(0, numbers.size).count_of(number) == 1
  } by {
    comes_once(numbers, number)
    comes_once(range_list(0, numbers.size), number)
  }
}

proof fn comes_once(numbers: [Int], number: Int) {
  require numbers.all_distinct(other => other)
  claim numbers.count_of(number) == Int(numbers.has(number))

  if numbers.size > 0 { comes_once(numbers[..numbers.size - 1], number) }
}

proof fn closing_stays_fair(before: State, after: State, round_id: Str, plan: Map<Text, Text>) {
  require is_fair(before, plan) and fairness.adds_trades(before, after, plan)
  require every id, _ in plan { before.games.row(id)?.round_id == round_id }
  require identical(after.games, before.games) and identical(after.secrets, before.secrets)
  require after.rounds.differs_only_at(before.rounds, round_id)
  require before.rounds.row(round_id)?.closed_at is none
  require after.rounds.row(round_id)?.closed_at is not none
  claim if has_fair_trades(before) { has_fair_trades(after) }
}
