import ../../share/details { GameDetails }

// Four games, of which the first three are copies of Dune.
const titles: List<Text> = ["Dune", "DUNE", " dúne", "Hive"]

type GroupNumber = Int where 0 <= it < 2

// A game's own boxes only count while it's in no group. There's one for each of three lists.
data Standing { group: GroupNumber?, is_edited: Bool, ticks: [Bool; 3] }

fn game(number: Int) -> Game {
  Game {
    id: "{number}",
    details: GameDetails { title: titles[number] },
    revision: 1,
    owner: "bo",
    is_mine: false,
    may_edit: false,
    may_remove: false,
  }
}

test "a list is warned just when it and another could bring two copies" (
  games: [Standing; 4],
  group_ticks: [[Bool; 3]; 2],
) {
  numbers = [0, 1, 2, 3]
  groups = [0, 1].map(id => {
    held = numbers.filter(number => games[number].group == id)
    outdated = Set.of(held.filter(number => games[number].is_edited).map(number => game(number).id))
    Group { id, name: "Group {id}", games: held.map(game), outdated, loose_copies: [] }
  })

  lists = [0, 1, 2].map(list => ShownList {
    game_id: "own {list}",
    wanted: numbers
      .filter(it => games[it].group is none and accepts(games[it], group_ticks, list))
      .map(number => game(number).id),
    group_ids: [0, 1].filter(id => group_ticks[id][list]),
  })

  var could_get_two = false
  for first in 0..3 {
    for second in 0..3 {
      share_a_group = games[first].group is not none and games[first].group == games[second].group
      could_get_two = could_get_two
        or (first != second
          and not share_a_group
          and accepts(games[first], group_ticks, 0)
          and [1, 2].any(list => accepts(games[second], group_ticks, list)))
    }
  }

  doubled = doubled_titles(lists[0], lists, groups, numbers.map(game))
  expect doubled.size == Int(could_get_two)
  if doubled.first() is some(dune) {
    copies = [0, 1, 2].filter(it => [0, 1, 2].any(list => accepts(games[it], group_ticks, list)))
    expect dune.copies == copies.map(game)
    expect dune.has_grouped_copy == copies.any(it => games[it].group is not none)
  }
}

fn accepts(game: Standing, group_ticks: [[Bool; 3]], list: Int) -> Bool {
  not game.is_edited
    and if game.group is some(id) { group_ticks[id][list] } else { game.ticks[list] }
}
