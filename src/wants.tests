import calls { ExportCall }
import tasks
import test_tabs { css }
import server/scenarios { TestClient, becomes_true, stored_rows, wait }
import ../share/details { Condition, GameDetails }
import ./games
import ./helpers {
  Changed, Club, changed_games, close_round, first_list, grouping, joined, listed, new_club,
  retitle, signed_in, started_round, take_out, ticking, unticking,
}
import ./main { play }

with scenarios

test "each game has a want list of its own" {
  play(() => {
    Club { round, ann, azul, brass, catan, .. } = new_club()
    agricola = listed(ann, round, "Agricola")
    for call in [
      ticking(azul, brass),
      ticking(azul, brass),
      ticking(azul, catan),
      ticking(agricola, catan),
      unticking(azul, catan),
    ] {
      ann.send(call)
    }

    lists = ann.send(Server.wants.mine(round))
    expect lists == [
      ShownList { game_id: azul, wanted: [brass] },
      ShownList { game_id: agricola, wanted: [catan] },
    ]
  })
}

test "a tick has to be on someone else's game in the same round" {
  play(() => {
    Club { round, ann, bo, azul, .. } = new_club()
    (agricola, elsewhere) = (listed(ann, round, "Agricola"), listed(bo, started_round(), "Bus"))
    expect ann.send(ticking(azul, agricola)) fails e and e.message == "That game is already yours."
    expect ann.send(ticking(azul, elsewhere)) fails e and e.message.contains("another round")
    expect ann.send(ticking(azul, "nothing")) fails e and e.kind is :not_found
  })
}

test "nobody else can change a want list, not even an admin" {
  play(() => {
    Club { round, ann, bo, azul, brass, catan, .. } = new_club()
    ann.send(ticking(azul, catan))
    for other in [bo, signed_in("admin")] {
      expect other.send(ticking(azul, brass)) fails e and e.message == "That isn't your game."
      expect other.send(unticking(azul, catan)) fails e and e.kind is :forbidden
    }

    expect first_list(ann, round).wanted == [catan]
  })
}

test "a tick stops counting when its game is edited, until it's ticked again" {
  play(() => {
    Club { round, ann, bo, azul, brass, catan, .. } = new_club()
    ann.send(ticking(azul, brass))
    retitle(bo, brass, "Brass", "Brass")
    expect first_list(ann, round).wanted == [brass]

    retitle(bo, brass, "Brass", "Uno")
    expect first_list(ann, round) == ShownList { game_id: azul, outdated: [brass] }
    ann.send(unticking(azul, catan))
    expect first_list(ann, round).outdated == [brass]
    expect ann.send(ticking(azul, brass)) fails e and e.message.contains("just edited")
    ann.send(ticking(azul, brass, revision: 2))
    expect first_list(ann, round) == ShownList { game_id: azul, wanted: [brass] }
  })
}

test "a game that's taken out leaves everyone's lists, and takes its own with it" {
  play(() => {
    Club { round, ann, bo, azul, brass, .. } = new_club()
    ann.send(ticking(azul, brass))
    bo.send(ticking(brass, azul))
    take_out(signed_in("admin"), brass, "Brass")
    expect first_list(ann, round) == ShownList { game_id: azul }
    expect bo.send(Server.wants.mine(round)).is_empty()
  })
}

test "games that come and go don't pile up in a saved list" {
  play(() => {
    Club { round, ann, bo, azul, brass, .. } = new_club()
    var gone = List<Text>()
    for _ in 0..3 {
      bus = listed(bo, round, "Bus")
      ann.send(ticking(azul, bus))
      take_out(bo, bus, "Bus")
      gone.push(bus)
    }

    ann.send(ticking(azul, brass))
    saved = copy stored_rows("want_lists")[0].value
    expect saved.contains(brass) and gone.count(id => saved.contains(id)) == 0
  })
}

test "ticks that are made at the same time are all kept" {
  play(() => {
    Club { round, ann, azul, brass, catan, .. } = new_club()
    wanted = [brass, catan]
    _ = simulate(only: [], () => tasks.map_index(2, i => ann.post_call(ticking(azul, wanted[i]))))
    expect first_list(ann, round).wanted.sorted() == wanted
  })
}

// ## Through the page

const boxes = css("td strong")

test "a collector ticks from either screen, and both show the same lists" with test_tabs {
  play(() => {
    Club { round, ann, bo, .. } = new_club()
    _ = listed(ann, round, "Agricola")
    tab = ann.open_tab("/rounds/{round}/mine")
    expect tab.texts(css("td strong")) == ["Brass", "Catan"]
    tab.click("Accept Brass from bo")
    tab.click("Accept Catan from cy")
    expect tab.texts(css(".game-choice small")) == ["2 ticked", "Nothing ticked"]

    tab.click("All games")
    tab.click("Open Catan")
    expect tab.is_checked("Give Azul") and not tab.is_checked("Give Agricola")
    tab.click("Give Agricola")
    tab.click("Done")
    buttons = css(".game-card button")
    expect tab.texts(buttons) == ["Details", "Details", "On 1 list", "On 2 lists"]
    expect bo.open_tab("/rounds/{round}").texts(buttons)
      == ["Want it", "Want it", "Details", "Want it"]

    tab.click("Your want lists")
    tab.click("Want list for Agricola")
    tab.click("Only ticked")
    expect tab.texts(css("td strong")) == ["Catan"]
    tab.click("Accept Catan from cy")
    expect tab.texts(css(".game-choice small")) == ["2 ticked", "Nothing ticked"]
  })
}

test "a collector who has two copies of a game can see which they're offering" with test_tabs {
  play(() => {
    Club { round, ann, .. } = new_club()
    _ = listed(ann, round, "Azul", condition: :sealed)
    tab = ann.open_tab("/rounds/{round}")
    tab.click("Open Brass")
    expect tab.texts(css("dialog .tick-row .badge")) == ["Good", "Sealed"]
  })
}

test "a collector is told when a game that they ticked is edited" with test_tabs {
  play(() => {
    Club { round, ann, bo, brass, .. } = new_club()
    tab = ann.open_tab("/rounds/{round}/mine")
    tab.click("Accept Brass from bo")
    retitle(bo, brass, "Brass", "Uno")
    expect becomes_true(5s, () => tab.is_visible("Nothing ticked, 1 edited since"))
    expect tab.has_text(css(".want-list .alert"), "Uno has been edited")
      and not tab.is_checked("Accept Uno from bo")
    tab.click(each("Forget Uno", "Accept Uno from bo"))
    expect tab.count(css(".want-list .alert")) == 0
  })
}

test "a collector is warned only if they could get two copies of a game" with test_tabs {
  play(() => {
    Club { round, ann, bo, azul, catan, .. } = new_club()
    (agricola, _) = (listed(ann, round, "Agricola"), listed(bo, round, "catan"))
    for offered in [azul, agricola] { ann.send(ticking(offered, catan)) }
    tab = ann.open_tab("/rounds/{round}/mine")
    expect tab.count(css(".want-list .alert")) == 0
    tab.click("Accept catan from bo")
    expect tab.has_text(css(".want-list .alert"), "You could get two copies of catan,")
  })
}

test "a tick outlasts a lost reply, and goes back if it can't be saved" with test_tabs {
  play(() => {
    Club { round, ann, brass, .. } = new_club()
    tab = ann.open_tab("/rounds/{round}/mine")
    tab.set_network(:lost_reply(1))
    tab.click("Accept Brass from bo")
    wait(45s)
    tab.set_network(:offline)
    tab.click("Accept Catan from cy")
    expect tab.is_checked("Accept Catan from cy")
    wait(1m)
    expect tab.is_checked("Accept Brass from bo") and not tab.is_checked("Accept Catan from cy")
    expect first_list(ann, round).wanted == [brass]
  })
}

test "listing a game opens its want list" with test_tabs {
  play(() => {
    tab = joined("ann").open_tab("/rounds/{started_round()}/mine")
    for title in ["Azul", "Agricola"] {
      tab.click("List a game")
      expect tab.value("Title") == ""
      tab.type("Title", title)
      tab.click("List it")
      expect tab.texts(css(".want-list .game h3")) == [title]
    }

    expect tab.is_visible("Nobody else has listed a game yet.")
  })
}

test "a want list sorts by condition, from the best" with test_tabs {
  play(() => {
    Club { round, ann, bo, .. } = new_club()
    for (title, condition) in [("Hive", Condition.incomplete), ("Uno", :sealed), ("Bus", :worn)] {
      _ = listed(bo, round, title, condition: condition)
    }

    tab = ann.open_tab("/rounds/{round}/mine")
    tab.click(css("th button", text: "Condition"))
    expect tab.texts(boxes) == ["Uno", "Brass", "Catan", "Bus", "Hive"]
  })
}

// ## Groups on a want list

test "a group is one box on each list, which the count and Only ticked take in" with test_tabs {
  play(() => {
    Club { round, ann, bo, brass, .. } = new_club()
    _ = listed(ann, round, "Agricola")
    hive = listed(bo, round, "Hive", condition: :worn, notes: "No bag")

    _ = ann.send(grouping(round, "Either", [brass, hive]))
    tab = ann.open_tab("/rounds/{round}/mine")
    expect tab.texts(boxes) == ["Catan", "Either"] and tab.count(css("td input")) == 2
    expect tab.texts(css(".group-games :is(span, small)"))
      == ["bo's Brass", "Good", "bo's Hive", "Worn", "No bag"]
    tab.click("Accept one from Either")
    tab.click("Accept Catan from cy")
    expect tab.texts(css(".game-choice small")) == ["2 ticked", "Nothing ticked"]

    tab.click("Accept Catan from cy")
    tab.click("Only ticked")
    expect tab.texts(boxes) == ["Either"]
    tab.click("Want list for Agricola")
    expect not tab.is_checked("Accept one from Either")
    tab.click("Only ticked")
    expect tab.texts(boxes).is_empty()

    close_round(round)
    tab.visit("/rounds/{round}/mine")
    expect tab.texts(boxes) == ["Either"] and tab.is_disabled("Accept one from Either")
  })
}

test "a search or a filter finds a group by any of its games" with test_tabs {
  play(() => {
    Club { round, ann, bo, cy, brass, .. } = new_club()
    details = GameDetails { title: "Hive", genre: :two_player, condition: :worn, notes: "No bag" }
    _ = listed(bo, round, "Bus")
    _ = ann.send(grouping(round, "Either", [brass, cy.send(Server.games.add(round, details))]))
    tab = ann.open_tab("/rounds/{round}/mine")
    for words in ["either", "hive", "brass", "bag", "worn", "cy hive"] {
      tab.type("Search", words)
      expect becomes_true(2s, () => tab.texts(boxes) == ["Either"])
      tab.type("Search", "catan")
      expect becomes_true(2s, () => tab.texts(boxes) == ["Catan"])
    }

    tab.type("Search", "")
    tab.click(css(".want-list button:not(th *)", text: "Condition"))
    (worn, good) = (css("label", text: "Worn 1"), css("label", text: "Good 3"))
    tab.click(worn)
    expect becomes_true(2s, () => tab.texts(boxes) == ["Either"])
    tab.click(good)
    tab.click(worn)
    expect tab.texts(boxes) == ["Bus", "Catan", "Either"]
  })
}

test "a grouped game's own dialog ticks its group" with test_tabs {
  play(() => {
    Club { round, ann, azul, brass, catan, .. } = new_club()
    id = ann.send(grouping(round, "Either", [brass, catan]))
    tab = ann.open_tab("/rounds/{round}")
    tab.click("Open Catan")
    expect tab.is_visible("Which of your games would you give for any one of them?")
    tab.click("Give Azul")
    tab.click("Done")
    expect tab.texts(css(".game-card button")) == ["Details", "On 1 list", "On 1 list"]
    expect first_list(ann, round) == ShownList { game_id: azul, group_ids: [id] }
  })
}

test "a tab that was open before can't tick a grouped game singly" with test_tabs {
  play(() => {
    Club { round, ann, azul, brass, .. } = new_club()
    tab = ann.open_tab("/rounds/{round}/mine")
    tab.set_network(:late_request(5s))
    tab.click("Accept Brass from bo")
    _ = ann.send(grouping(round, "Heavy", [brass]))
    tab.set_network(:ok)
    wait(7s)
    expect tab.has_text(css("body"), "That game is in your group Heavy")
    expect first_list(ann, round) == ShownList { game_id: azul }
  })
}

test "a want list says what has changed in a group" with test_tabs {
  play(() => {
    Changed { round, ann, .. } = changed_games()
    tab = ann.open_tab("/rounds/{round}/mine")
    expect tab.is_visible("1 ticked, 1 edited since")
    expect tab.is_visible("Your group Either won't bring bo's Dune until you accept the edit.")
    expect tab.is_visible("Edited since you chose it")
    expect tab.is_visible("In none of your groups: di's Dune.")
    tab.click("All games")
    expect tab.texts(css(".game-card button")) == ["Details", "Want it", "Want it"]
  })
}
