import calls { ExportCall }
import tasks
import test_tabs { css }
import server/scenarios { TestClient, becomes_true, stored_rows }
import ../share/details { GameDetails, RoundDetails }
import ./helpers {
  Changed, Club, changed_games, changes_to, choice, close_round, closing_of, first_list, grouping,
  groups_of, joined, listed, moves, new_club, retitle, signed_in, started_round, take_out, ticking,
  ticking_group, unticking,
}
import ./main { play }
import ./rounds
import ./trades
import ./wants { ShownList }

with scenarios

test "a collector makes, renames, changes and deletes a group" {
  play(() => {
    Club { round, ann, brass, catan, .. } = new_club()
    id = ann.send(grouping(round, "Heavy", [brass]))
    _ = ann.send(Server.groups.rename(round, id, Edit.of("Heavy", "HEAVY")))
    ann.send(Server.groups.put_in(round, id, [choice(catan)]))
    expect groups_of(ann, round) == [Group { id, name: "HEAVY", wanted: [brass, catan] }]

    for game in [copy brass, copy catan] { ann.send(Server.groups.take_out(round, id, game)) }
    expect groups_of(ann, round) == [Group { id, name: "HEAVY" }]
    expect ann.send(Server.groups.accept(round, id, choice(brass))) fails e
      and e.message == "That game isn't in your group HEAVY."

    expect ann.send(Server.groups.delete(round, id, Seen.of("Heavy"))) fails e
      and e.code == "changed_elsewhere"
    ann.send(Server.groups.delete(round, id, Seen.of("HEAVY")))
    expect groups_of(ann, round).is_empty()

    // A tab that still shows the deleted group can't reach the next one.
    expect ann.send(grouping(round, "HEAVY", [brass])) != id
  })
}

test "putting a game in a group removes its single ticks, and it can't be ticked again" {
  play(() => {
    Club { round, ann, bo, azul, brass, catan, .. } = new_club()
    bus = listed(bo, round, "Bus")
    for wanted in [copy brass, copy catan, copy bus] { ann.send(ticking(azul, wanted)) }
    retitle(bo, bus, "Bus", "Bohnanza")
    id = ann.send(grouping(round, "Heavy", [brass, listed(bo, round, "Barrage")]))
    ann.send(Server.groups.put_in(round, id, [choice(bus, revision: 2)]))
    expect first_list(ann, round) == ShownList { game_id: azul, wanted: [catan] }
    expect ann.send(each(ticking(azul, brass), unticking(azul, brass))) fails e
      and e.message == "That game is in your group Heavy, so it has no box of its own."

    ann.send(Server.groups.take_out(round, id, brass))
    expect first_list(ann, round).wanted == [catan]
    ann.send(ticking(azul, brass))
  })
}

test "a new group starts ticked only where all of its games had ticks that counted" {
  play(() => {
    Club { round, ann, cy, azul, brass, catan, .. } = new_club()
    (agricola, arboretum) = (listed(ann, round, "Agricola"), listed(ann, round, "Arboretum"))
    for offered in [copy azul, copy agricola, copy arboretum] { ann.send(ticking(offered, brass)) }
    ann.send(ticking(agricola, catan))
    retitle(cy, catan, "Catan", "Clue")
    ann.send(ticking(azul, catan, revision: 2))
    id = ann.send(Server.groups.add(round, "Heavy", [choice(brass), choice(catan, revision: 2)]))
    expect ann.send(Server.wants.mine(round)) == [
      ShownList { game_id: azul, group_ids: [id] },
      ShownList { game_id: agricola },
      ShownList { game_id: arboretum },
    ]
  })
}

test "an edit voids a game's place until it's accepted as it is now" {
  play(() => {
    Club { round, ann, bo, cy, brass, catan, .. } = new_club()
    id = ann.send(grouping(round, "Heavy", [brass]))
    retitle(bo, brass, "Brass", "Uno")
    retitle(cy, catan, "Catan", "Clue")
    for call in [
      Server.groups.accept(round, id, choice(brass)),
      Server.groups.put_in(round, id, [choice(catan)]),
    ] {
      expect ann.send(call) fails e and e.message.contains("has just edited")
    }

    expect groups_of(ann, round) == [Group { id, name: "Heavy", outdated: [brass] }]
    ann.send(Server.groups.accept(round, id, choice(brass, revision: 2)))
    expect groups_of(ann, round) == [Group { id, name: "Heavy", wanted: [brass] }]
  })
}

test "a game that's taken out leaves its group, and doesn't pile up in the saved row" {
  play(() => {
    Club { round, ann, bo, brass, catan, .. } = new_club()
    id = ann.send(grouping(round, "Heavy", [brass]))
    take_out(bo, brass, "Brass")
    expect groups_of(ann, round) == [Group { id, name: "Heavy" }]
    ann.send(Server.groups.put_in(round, id, [choice(catan)]))
    saved = copy stored_rows("groups")[0].value
    expect saved.contains(catan) and not saved.contains(brass)
  })
}

// ## Refusals and limits

test "a refused group says why, and leaves the groups and ticks as they were" {
  play(() => {
    Club { round, ann, bo, cy, azul, brass, catan } = new_club()
    (dune, summer) = (listed(bo, round, "Dune"), started_round("Summer swap"))
    elsewhere = listed(bo, summer, "Bus")
    _ = ann.send(grouping(round, "Dune", [dune]))
    ann.send(ticking(azul, brass))
    retitle(cy, catan, "Catan", "Clue")
    before = (groups_of(ann, round), first_list(ann, round))
    for (call, reason) in [
      (
        grouping(round, " DÚNE ", [brass]),
        "You already have a group with that name in this round.",
      ),
      (grouping(round, "New", []), "Choose at least one game for the group."),
      (grouping(round, "New", [brass, azul]), "Azul is already yours."),
      (grouping(round, "New", [brass, elsewhere]), "Bus is in another round."),
      (grouping(round, "New", [brass, dune]), "Dune is already in your group Dune."),
      (
        grouping(round, "New", [brass, catan]),
        "Its owner has just edited Clue. Read it again before you choose it.",
      ),
    ] {
      expect ann.send(call) fails e and e.message == reason
    }

    // A page can't even send these names.
    for name in [" ", "a\\nb", "x".repeat(101)] {
      games = `[{"game_id":"` + brass + `","seen_revision":1}]`
      body = `{"round_id":"` + round + `","name":"` + name + `","games":` + games + "}"
      expect ann.post("/_calls/groups/add", body).contains("Enter a name of up to 100 characters.")
    }

    expect (groups_of(ann, round), first_list(ann, round)) == before
    _ = (bo.send(grouping(round, "Dune", [azul])), ann.send(grouping(summer, "Dune", [elsewhere])))
    other = ann.send(grouping(round, "x".repeat(100), [brass]))
    expect ann.send(Server.groups.rename(round, other, Edit.of("x".repeat(100), "dune"))) fails e
      and e.message == "You already have a group with that name in this round."
  })
}

test "a collector can have 100 groups in a round, even empty ones" {
  set_time_limit(2m)
  play(() => {
    Club { round, ann, azul, brass, .. } = new_club()
    for number in 1..=100 {
      id = ann.send(grouping(round, "Group {number}", [brass]))
      ann.send(Server.groups.take_out(round, id, brass))
    }

    ann.send(ticking(azul, brass))
    expect ann.send(grouping(round, "One more", [brass])) fails e
      and e.message == "You can have up to 100 groups in a round."
    groups = groups_of(ann, round)
    expect groups.size == 100 and first_list(ann, round).wanted == [brass]
    ann.send(Server.groups.delete(round, groups[0].id, Seen.of("Group 1")))
    _ = ann.send(grouping(round, "One more", [brass]))
  })
}

test "of two new groups that are sent at once with the same game, just one is saved" {
  play(() => {
    Club { round, ann, cy, .. } = new_club()
    hive = listed(cy, round, "Hive")
    replies = simulate(only: [], () => {
      tasks.map_index(2, i => ann.post_call(grouping(round, "Group {i}", [hive])))
    })

    expect replies.count(reply => reply.status() == 200) == 1
    expect groups_of(ann, round).map(group => copy group.wanted) == [[hive]]
  })
}

test "a group can be read after closing, but not changed" {
  play(() => {
    Club { round, ann, azul, brass, catan, .. } = new_club()
    id = ann.send(grouping(round, "Dune", [brass]))
    close_round(round)
    reason = "This round has closed, so its games and want lists can't change."
    expect changes_to(ann, round, id, brass, catan) == List<Text>.filled(5, reason)
    expect ann.send(grouping(round, "New", [catan])) fails e and e.message == reason
    expect ann.send(ticking_group(azul, id, each(true, false))) fails e and e.message == reason
    expect groups_of(ann, round) == [Group { id, name: "Dune", wanted: [brass] }]
  })
}

test "a round that has groups but no games can be deleted, and they go with it" {
  play(() => {
    (ann, bo, round, other) = (joined("ann"), joined("bo"), started_round(), started_round())
    dune = listed(bo, round, "Dune")
    _ = ann.send(grouping(round, "Dune", [dune]))
    _ = ann.send(grouping(other, "Hive", [listed(bo, other, "Hive")]))
    take_out(bo, dune, "Dune")
    deleting = Server.rounds.delete(round, Seen.of(RoundDetails { title: "Spring swap" }))
    signed_in("admin").send(deleting)
    expect groups_of(ann, round).is_empty() and groups_of(ann, other).size == 1
  })
}

// ## Closing

// Ann has Azul and Brass. Bo would give his Dune for Azul, and Cy his for Brass.
data Dunes { round: Text, azul: Text, brass: Text, bos: Text, cys: Text }

fn two_dunes(admin: TestClient, ann: TestClient, bo: TestClient, cy: TestClient) -> Dunes {
  round = admin.send(Server.rounds.start(RoundDetails { title: "Spring swap" }))
  (azul, brass) = (listed(ann, round, "Azul"), listed(ann, round, "Brass"))
  (bos, cys) = (listed(bo, round, "Dune"), listed(cy, round, "DUNE"))
  bo.send(ticking(bos, azul))
  cy.send(ticking(cys, brass))
  for offered in [copy azul, copy brass] {
    for wanted in [copy bos, copy cys] { ann.send(ticking(offered, wanted)) }
  }

  Dunes { round, azul, brass, bos, cys }
}

test "single ticks bring both copies, and a group brings either one" {
  set_time_limit(2m)
  play(() => {
    (admin, ann, bo, cy) = (signed_in("admin"), joined("ann"), joined("bo"), joined("cy"))
    ungrouped = two_dunes(admin, ann, bo, cy)
    admin.send(closing_of(ungrouped.round))
    expect moves(ann, ungrouped.round).size == 4

    var outcomes = Set<List<Text>>()
    for _ in 0..30 {
      Dunes { round, bos, cys, .. } = two_dunes(admin, ann, bo, cy)
      _ = ann.send(grouping(round, "Dune", [bos, cys]))
      admin.send(closing_of(round))
      outcomes.add(moves(ann, round))
    }

    expect outcomes.size == 2
    expect outcomes.has(["Azul: ann to bo", "Dune: bo to ann"])
    expect outcomes.has(["Brass: ann to cy", "DUNE: cy to ann"])
  })
}

test "a group gives whichever of its games lets the most move" {
  set_time_limit(2m)
  play(() => {
    (admin, ann, bo, cy, di) =
      (signed_in("admin"), joined("ann"), joined("bo"), joined("cy"), joined("di"))
    for _ in 0..10 {
      Dunes { round, brass, bos, cys, .. } = two_dunes(admin, ann, bo, cy)
      _ = ann.send(grouping(round, "Dune", [bos, cys]))
      hive = listed(di, round, "Hive")
      di.send(ticking(hive, brass))
      ann.send(ticking(brass, hive))
      admin.send(closing_of(round))
      expect moves(ann, round).sorted()
        == ["Azul: ann to bo", "Brass: ann to di", "Dune: bo to ann", "Hive: di to ann"]
    }
  })
}

test "a group isn't counted as a game, or shown in a loop" {
  play(() => {
    (Club { round, ann, bo, cy, azul, brass, catan }, di) = (new_club(), joined("di"))
    dune = listed(di, round, "Dune")
    ann.send(ticking_group(azul, ann.send(grouping(round, "Just Brass", [brass]))))
    bo.send(ticking_group(brass, bo.send(grouping(round, "Just Azul", [azul]))))
    ann.send(ticking(azul, catan))
    cy.send(ticking(catan, dune))
    di.send(ticking(dune, azul))
    close_round(round)
    expect moves(ann, round) == ["Azul: ann to di", "Dune: di to cy", "Catan: cy to ann"]
    outcome = ann.send(Server.trades.outcome(round))
    expect outcome.loops.size == 1 and outcome.trader_count == 3
  })
}

test "a list that had only some of a new group's games loses them" {
  play(() => {
    (ann, bo, cy) = (joined("ann"), joined("bo"), joined("cy"))
    Dunes { round, azul, brass, bos, cys } = two_dunes(signed_in("admin"), ann, bo, cy)
    bo.send(unticking(bos, azul))
    ann.send(unticking(brass, cys))
    id = ann.send(grouping(round, "Dune", [bos, cys]))
    expect ann.send(Server.wants.mine(round))
      == [ShownList { game_id: azul, group_ids: [id] }, ShownList { game_id: brass }]
    expect ann.send(ticking(brass, bos)) fails e and e.message.contains("in your group Dune")
    expect ann.send(grouping(round, "Second", [bos])) fails e
      and e.message == "Dune is already in your group Dune."

    if each(true, false) {
      close_round(round)
      expect moves(ann, round).is_empty()
    } else {
      ann.send(Server.groups.delete(round, id, Seen.of("Dune")))
      expect ann.send(Server.wants.mine(round))
        == [ShownList { game_id: azul }, ShownList { game_id: brass }]
    }
  })
}

test "neither an edited game nor a later copy trades until it's chosen" {
  play(() => {
    Changed { round, ann, id, bos, dis } = changed_games()
    expect groups_of(ann, round) == [Group { id, name: "Either", outdated: [bos] }]
    var expected = List<Text>()
    match each("nothing", "accept", "put in") {
      "accept" => {
        ann.send(Server.groups.accept(round, id, choice(bos, revision: 2)))
        expected = ["Azul: ann to bo", "Dune: bo to ann"]
      }
      "put in" => {
        ann.send(Server.groups.put_in(round, id, [choice(dis)]))
        expected = ["Azul: ann to di", "Dune: di to ann"]
      }
      else => {}
    }

    close_round(round)
    expect moves(ann, round) == expected
  })
}

// ## Through the page

test "a collector makes a group of every copy, changes it and deletes it" with test_tabs {
  play(() => {
    Club { round, ann, bo, cy, .. } = new_club()
    _ = (listed(ann, round, "Dune"), listed(bo, round, "Dune"), listed(cy, round, " DÚNE"))
    tab = ann.open_tab("/rounds/{round}")
    tab.click("Your groups")
    expect tab.is_visible("You have no groups in this round")
    tab.click("New group")
    tab.type("Group name", "Sand")
    tab.click("Save group")
    expect tab.is_visible("Choose at least one game for the group.")
    tab.click("Choose all 2 copies, like bo's Dune")
    tab.click("Save group")
    expect tab.texts(css(".group-games p > :first-child")) == ["bo's Dune", "cy's DÚNE"]
    expect tab.is_visible("Not ticked on any list")

    tab.click("New group")
    expect tab.texts(css("dialog td strong")) == ["Brass", "Catan"]
      and tab.value("Group name") == ""
    tab.click("Choose bo's Brass")
    tab.type("Group name", "SAND")
    tab.click("Save group")
    expect tab.is_visible("You already have a group with that name in this round.")
    tab.click("Cancel")

    tab.click("Rename Sand")
    tab.type("Group name", "Spice")
    tab.click("Save")
    tab.click("Take out bo's Dune")
    expect tab.is_visible("In none of your groups: bo's Dune.")
    tab.click("Delete Spice")
    tab.click("Delete")
    expect tab.is_visible("You have no groups in this round")
  })
}

test "the warning about two copies has a button that groups them, and then goes" with test_tabs {
  play(() => {
    (ann, bo, cy) = (joined("ann"), joined("bo"), joined("cy"))
    Dunes { round, azul, bos, cys, .. } = two_dunes(signed_in("admin"), ann, bo, cy)
    spare = listed(cy, round, "Dune")
    (tab, warning) = (ann.open_tab("/rounds/{round}/mine"), css(".want-list .alert"))
    expect tab.has_text(warning, "You could get two copies of DUNE,")
    tab.click("Ask for just one DUNE")
    expect tab.value("Group name") == "DUNE" and tab.count(css(".list-changes p")) == 0
    expect tab.texts(css("dialog td strong")).sorted() == ["DUNE", "Dune"]
    tab.click("Save group")
    expect groups_of(ann, round).map(group => copy group.wanted) == [[bos, cys]]
    for title in ["Brass", "Azul"] {
      tab.click("Want list for {title}")
      expect tab.is_checked("Accept one from DUNE") and tab.count(warning) == 0
    }

    // A copy outside the group brings the warning back, but not its button.
    ann.send(ticking(azul, spare))
    expect becomes_true(5s, () => tab.count(warning) == 1)
    expect tab.count(css(".group-copies")) == 0
  })
}

test "the page names each list that will lose or gain a game" with test_tabs {
  play(() => {
    (ann, bo, cy) = (joined("ann"), joined("bo"), joined("cy"))
    Dunes { round, azul, brass, cys, .. } = two_dunes(signed_in("admin"), ann, bo, cy)
    (hive, bus) = (listed(bo, round, "Hive"), listed(bo, round, "Bus"))
    for call in [unticking(brass, cys), ticking(brass, hive), ticking(azul, bus)] { ann.send(call) }
    (tab, changes) = (ann.open_tab("/rounds/{round}/groups"), css(".list-changes p"))
    tab.click("New group")
    tab.click("Choose bo's Dune")
    expect tab.count(changes) == 0
    tab.click("Choose cy's DUNE")
    expect tab.texts(changes) == ["The list for Brass will lose bo's Dune."]
    tab.type("Group name", "Dune")
    tab.click("Save group")
    expect tab.is_visible("Ticked for Azul")

    _ = listed(ann, round, "Brass", condition: :sealed)
    expect becomes_true(5s, () => tab.is_visible("7 games from 3 collectors"))
    tab.click("Put games in Dune")
    tab.click("Choose bo's Hive")
    tab.click("Choose bo's Bus")
    expect tab.texts(changes) == [
      "The list for Azul will gain bo's Hive.",
      "The list for Brass (Good) will lose bo's Hive.",
    ]
    tab.click("Save group")
    expect groups_of(ann, round)[0].wanted.size == 4
  })
}

test "the page marks an edited game, and points out a later copy" with test_tabs {
  play(() => {
    Changed { round, ann, id, bos, dis } = changed_games()
    tab = ann.open_tab("/rounds/{round}/groups")
    expect tab.texts(css(".group-games span")) == ["bo's Dune", "Good", "Edited since you chose it"]
    expect tab.is_visible("No lid") and tab.is_visible("In none of your groups: di's Dune.")
    tab.click("Accept bo's Dune again")
    tab.click("Review the copies for Either")
    expect tab.is_visible("The list for Azul will gain di's Dune.")
    tab.click("Save group")
    expect groups_of(ann, round) == [Group { id, name: "Either", wanted: [bos, dis] }]
    expect tab.count(css(".loose-copies")) == 0 and not tab.is_visible("Edited since you chose it")
  })
}

test "a group tells its lists' copies apart, and points out copies by title and not by its name"
    with test_tabs {
  play(() => {
    (round, ann, bo, cy) = (started_round(), joined("ann"), joined("bo"), joined("cy"))
    own = [
      listed(ann, round, "Azul"),
      listed(ann, round, "AZÚL", condition: :worn, notes: "No lid"),
      listed(ann, round, "Go"),
    ]
    id = ann.send(grouping(round, "Hive", [listed(bo, round, "Dune")]))
    for offered in own { ann.send(ticking_group(offered, id)) }
    _ = (listed(cy, round, "Hive"), listed(cy, round, "DUNE"))
    tab = ann.open_tab("/rounds/{round}/groups")
    expect tab.texts(css(".group-card hgroup p"))
      == ["Ticked for Azul (Good), AZÚL (Worn: No lid), and Go"]
    expect tab.texts(css(".loose-copies p")) == ["In none of your groups: cy's DUNE."]
  })
}

test "a game that's edited while it's being chosen has to be chosen again" with test_tabs {
  play(() => {
    Club { round, ann, bo, brass, .. } = new_club()
    tab = ann.open_tab("/rounds/{round}/groups")
    tab.click("New group")
    tab.type("Group name", "Heavy")
    tab.click("Choose bo's Brass")
    retitle(bo, brass, "Brass", "Uno")
    expect becomes_true(5s, () => tab.is_visible("Leave out bo's Uno"))
    tab.click("Save group")
    expect tab.is_visible("Its owner has just edited Uno. Read it again before you choose it.")
    tab.click("Choose bo's Uno")
    tab.click("Save group")
    expect groups_of(ann, round).map(group => copy group.wanted) == [[brass]]
  })
}

test "a closed round's groups are shown, with nothing to press" with test_tabs {
  play(() => {
    Changed { round, ann, .. } = changed_games()
    close_round(round)
    tab = ann.open_tab("/rounds/{round}/groups")
    expect tab.is_visible("Ticked for Azul") and tab.is_visible("bo's Dune")
    expect tab.count(css("[role=tabpanel] button")) == 0 and tab.count(css(".loose-copies")) == 0
  })
}
