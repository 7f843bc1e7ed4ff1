// The lemmas behind closing.stet's claims. Any fair plan can be numbered as the solver's answers
// are, so none moves more games than the solver's best.
part of closing

// These two say that the numbers mean just what the ids do, with nothing added or left out.
spec fn same_wants(db: State, ids: [Text], wants: [List<Int>]) -> Bool {
  wants.size == ids.size and every game in 0..ids.size {
    every other in 0..ids.size { wants[game].has(other) == accepts(db, ids[game], ids[other]) }
  }
}

spec fn same_trades(ids: [Text], plan: Map<Text, Text>, receives: [Int]) -> Bool {
  receives.size == ids.size
    and every id, _ in plan { ids.has(id) }
    and every game, received in receives {
      0 <= received < ids.size
        and plan.get(ids[game]) == if received == game { none } else { some(ids[received]) }
    }
}

spec fn numbered(ids: [Text], plan: Map<Text, Text>) -> [Int] {
  ids.map(id => Int(ids.find(plan.get(id) else id) else 0))
}

proof fn moves_as_many(ids: [Text], plan: Map<Text, Text>, receives: [Int]) {
  require ids.all_distinct(id => id) and same_trades(ids, plan, receives)
  claim plan.size == matching.moved(receives)

  moving = range_list(0, receives.size).filter(game => receives[game] != game)
  prove moving.all_distinct(game => game)
  prove moving.all(game => 0 <= game < ids.size)
  names = moving.map(game => ids[game])
  prove names.all_distinct(id => id)
  pigeonhole(names, id => id, plan.keys())
  prove every game in 0..ids.size {
    if receives[game] != game { moving.has(game) }
  }

  prove every game in moving { names.has(ids[game]) }
  pigeonhole(plan.keys(), id => id, names)
}

proof fn numbers_fairly(db: State, ids: [Text], wants: [List<Int>], plan: Map<Text, Text>) {
  require ids.all_distinct(id => id) and same_wants(db, ids, wants)
  require is_fair(db, plan) and every id, _ in plan { ids.has(id) }
  claim same_trades(ids, plan, numbered(ids, plan))
  claim matching.is_fair(wants, numbered(ids, plan))

  receives = numbered(ids, plan)
  prove every game, received in receives {
    0 <= received < ids.size and ids[received] == (plan.get(ids[game]) else ids[game])
  }

  prove receives.all_distinct(game => game)
  is_reordering(receives)
}

proof fn is_reordering(numbers: [Int]) {
  require numbers.all_distinct(number => number)
    and numbers.all(number => 0 <= number < numbers.size)
  claim is_permutation(numbers, range_list(0, numbers.size))

  pigeonhole_in_range(numbers, number => number, 0, numbers.size)
  prove every number in 0..numbers.size {
    numbers.count_of(number) == 1 and range_list(0, numbers.size).count_of(number) == 1
  } by {
    comes_once(numbers, number)
    comes_once(range_list(0, numbers.size), number)
  }
}

proof fn comes_once(numbers: [Int], number: Int) {
  require numbers.all_distinct(other => other)
  claim numbers.count_of(number) == Int(numbers.has(number))

  if numbers.size > 0 { comes_once(numbers[..numbers.size - 1], number) }
}

proof fn closing_stays_fair(before: State, after: State, round_id: Str, plan: Map<Text, Text>) {
  require is_fair(before, plan) and fairness.adds_trades(before, after, plan)
  require every id, _ in plan { before.games.row(id)?.round_id == round_id }
  require identical(after.games, before.games)
    and identical(after.secrets.stored_want_lists(), before.secrets.stored_want_lists())
  require after.rounds.differs_only_at(before.rounds, round_id)
  require after.rounds.row(round_id)?.closed_at is not none
  claim if has_fair_trades(before) { has_fair_trades(after) }
}
