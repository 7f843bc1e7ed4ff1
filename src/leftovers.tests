import test_tabs { css }
import server/scenarios { TestClient }
import ../share/details { Condition }
import ./account { joined, signed_in }
import ./closing { close_round, closing_of, club_in_a_loop }
import ./games { listed }
import ./main { play }
import ./rounds { started_round }
import ./wants { Club, ticking }

test "a collector lists again a game that didn't trade" with scenarios, test_tabs {
  play(() => {
    Club { round, ann, bo, .. } = club_in_a_loop()
    _ = (listed(ann, round, "Agricola"), listed(bo, round, "Bus"))
    close_round(round)
    tab = ann.open_tab("/rounds/{started_round("Summer swap")}/mine")
    tab.click("List one again")
    expect tab.texts(css("[role=menuitem]")) == ["Agricola"]
    tab.click("Agricola")
    expect tab.texts(css(".game-choice strong")) == ["Agricola"]
    expect not tab.is_visible("List one again")
  })
}

fn listed_as(
  owner: TestClient,
  round_id: Str,
  title: Str,
  condition: Condition,
  notes: Str = "",
) -> Text {
  owner.send(Server.games.add(round_id, GameDetails { title, condition, notes }))
}

fn offers(owner: TestClient) -> List<Text> {
  owner.send(Server.leftovers.mine()).map(game => "{game.title} ({game.condition.label})")
}

test "every copy that didn't trade is offered, until a listing uses it up" with scenarios {
  play(() => {
    (ann, bo, spring) = (joined("ann"), joined("bo"), started_round())
    _ = listed_as(bo, spring, "Azul", :good)
    (worn_azul, brass) = (listed_as(bo, spring, "Azul", :worn), listed(ann, spring, "Brass"))
    _ = (listed_as(bo, spring, "Go", :good), listed_as(bo, spring, "Go", :worn))
    ann.send(ticking(brass, worn_azul))
    bo.send(ticking(worn_azul, brass))
    close_round(spring)
    expect offers(bo) == ["Azul (Good)", "Go (Good)", "Go (Worn)"]

    summer = started_round("Summer swap")
    _ = listed_as(bo, summer, "Go", :worn)
    expect offers(bo) == ["Azul (Good)", "Go (Good)"]
    _ = listed_as(bo, summer, "Go", :sealed)
    expect offers(bo) == ["Azul (Good)"]
    signed_in("admin").send(closing_of(summer, "Summer swap"))
    expect offers(bo) == ["Azul (Good)", "Go (Worn)", "Go (Sealed)"]
  })
}

test "the menu gives the condition and notes of a title that repeats" with scenarios, test_tabs {
  play(() => {
    (bo, spring) = (joined("bo"), started_round())
    _ = (listed_as(bo, spring, "Azul", :worn, "No lid"), listed_as(bo, spring, "Go", :good))
    _ = (listed_as(bo, spring, "GO", :worn, "Slate stones"), listed_as(bo, spring, "Go", :good))
    close_round(spring)
    tab = bo.open_tab("/rounds/{started_round("Summer swap")}/mine")
    tab.click("List one again")
    expect tab.texts(css("[role=menuitem] .title")) == ["Azul", "Go", "GO", "Go"]
    expect tab.texts(css("[role=menuitem] small")) == ["Good", "Worn: Slate stones", "Good"]
    tab.click(css("[role=menuitem] .title", text: "GO"))
    expect tab.texts(css(".want-list .notes")) == ["Slate stones"]
    expect offers(bo) == ["Azul (Worn)", "Go (Good)", "Go (Good)"]
  })
}

test "a copy whose title is in another open round is refused, with the reason"
    with scenarios, test_tabs {
  play(() => {
    (bo, spring) = (joined("bo"), started_round())
    _ = (listed(bo, spring, "Go"), listed(bo, spring, "Go"))
    close_round(spring)
    _ = listed(bo, started_round("Summer swap"), "Go")
    tab = bo.open_tab("/rounds/{started_round("Autumn swap")}/mine")
    tab.click("List one again")
    tab.click("Go")
    expect tab.has_text(css("body"), "You've already listed that title in Summer swap")
  })
}
