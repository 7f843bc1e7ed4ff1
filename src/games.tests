import tasks
import test_tabs { css }
import server/scenarios { TestClient, anonymous, becomes_true, kill, move_clock, power_loss, start }
import ./helpers {
  close_round, first_list, joined, listed, retitle, signed_in, started_round, take_out, ticking,
}
import ./main { play }

with scenarios

fn titles(user: TestClient, round_id: Str) -> List<Text> {
  user.send(Server.games.list(round_id)).map(game => Text(game.details.title))
}

test "each round has its own games, which a visitor can't see" {
  play(() => {
    (ann, bo, spring, summer) = (joined("ann"), joined("bo"), started_round(), started_round())
    _ = (listed(ann, spring, "Azul"), listed(bo, spring, "Brass"), listed(ann, summer, "Catan"))
    expect titles(bo, spring) == ["Azul", "Brass"] and titles(bo, summer) == ["Catan"]
    expect titles(anonymous(), spring) fails e and e.kind is :signed_out
    expect listed(ann, "nowhere", "Dune") fails e and e.message == "There's no such round."
  })
}

test "only its owner edits a game, and only they or an organizer can remove it" {
  play(() => {
    (ann, bo, admin, round) = (joined("ann"), joined("bo"), signed_in("admin"), started_round())
    azul = listed(ann, round, "Azul")
    expect take_out(bo, azul, "Azul") fails e and e.message == "That isn't your game."
    expect retitle(bo, azul, "Azul", "Uno") fails e and e.kind is :forbidden
    expect retitle(admin, azul, "Azul", "Uno") fails e and e.kind is :forbidden
    take_out(if each(true, false) { ann } else { admin }, azul, "Azul")
    expect titles(bo, round).is_empty()
  })
}

test "a screen that's out of date can't edit or remove a game" {
  play(() => {
    (ann, round) = (joined("ann"), started_round())
    azul = listed(ann, round, "Azul")
    retitle(ann, azul, "Azul", "Azul Duel")
    expect retitle(ann, azul, "Azul", "Azul Mini") fails e and e.code == "changed_elsewhere"
    expect take_out(ann, azul, "Azul") fails e and e.code == "changed_elsewhere"
    expect titles(ann, round) == ["Azul Duel"]
  })
}

test "a game is listed once, even if it's sent again after a restart" {
  play(() => {
    (ann, round) = (joined("ann"), started_round())
    same_call = ann.with_header("idempotency-key", "first-game")
    _ = listed(same_call, round, "Azul")
    kill()
    start([])
    _ = listed(same_call, round, "Azul")
    expect titles(ann, round) == ["Azul"]
  })
}

test "games can still be listed after a power cut that sets the clock back" {
  play(() => {
    (ann, round) = (joined("ann"), started_round())
    take_out(ann, listed(ann, round, "Azul"), "Azul")
    power_loss()
    move_clock(-48h)
    start([])
    _ = listed(ann, round, "Brass")
    expect titles(ann, round) == ["Brass"]
  })
}

test "a collector can list 100 games in each round" {
  play(() => {
    (ann, round) = (joined("ann"), started_round())
    for number in 1..=100 { _ = listed(ann, round, "Game {number}") }
    expect listed(ann, round, "One more") fails e and e.message.contains("up to 100 games")
    _ = (listed(ann, started_round(), "One more"), listed(joined("bo"), round, "Brass"))
  })
}

// ## One open round for each title

const is_in_spring = "You've already listed that title in Spring swap, which is still open."

test "a title can't be listed in a second open round, until it has left the first" {
  play(() => {
    (ann, bo) = (joined("ann"), joined("bo"))
    (spring, summer) = (started_round(), started_round("Summer swap"))
    first = listed(ann, spring, "Azul")
    expect listed(ann, summer, " AZÚL ") fails e and e.message == is_in_spring
    (second, _) = (listed(ann, spring, "Azul"), listed(bo, summer, "Azul"))

    if each(true, false) {
      close_round(spring)
    } else {
      take_out(ann, first, "Azul")
      expect listed(ann, summer, "Azul") fails e and e.message == is_in_spring
      take_out(ann, second, "Azul")
    }

    _ = listed(ann, summer, "Azul")
    expect titles(ann, summer) == ["Azul", "Azul"]
  })
}

test "a game can't be given a title that's in another open round, and keeps its ticks" {
  play(() => {
    (ann, bo) = (joined("ann"), joined("bo"))
    (spring, summer) = (started_round(), started_round("Summer swap"))
    (_, brass) = (listed(ann, spring, "Azul"), listed(ann, summer, "Brass"))
    bo.send(ticking(listed(bo, summer, "Catan"), brass))
    expect retitle(ann, brass, "Brass", "azul") fails e and e.message == is_in_spring
    expect titles(ann, summer) == ["Brass", "Catan"] and first_list(bo, summer).wanted == [brass]
  })
}

test "if a title is sent to two open rounds at once, just one accepts it" {
  play(() => {
    (ann, rounds) = (joined("ann"), [started_round(), started_round("Summer swap")])
    replies = simulate(only: [], () => tasks.map_index(2, i => {
      ann.post_call(Server.games.add(rounds[i], GameDetails { title: "Hive" }))
    }))

    expect replies.count(reply => reply.status() == 200) == 1
    expect titles(ann, rounds[0]) + titles(ann, rounds[1]) == ["Hive"]
  })
}

// ## Through the page

test "both forms say by the title which open round already has it" with test_tabs {
  play(() => {
    (ann, spring, summer) = (joined("ann"), started_round(), started_round("Summer swap"))
    _ = (listed(ann, spring, "Azul"), listed(ann, summer, "Brass"))
    tab = ann.open_tab("/rounds/{summer}/mine")
    (opener, saver) = each(("List a game", "List it"), ("Edit game", "Save"))
    tab.click(opener)
    tab.type("Title", "azul")
    tab.click(saver)
    expect tab.is_visible(is_in_spring) and tab.attribute("Title", "aria-invalid") == "true"
  })
}

test "a collector lists, edits and removes a game, while another watches" with test_tabs {
  play(() => {
    address = "/rounds/{started_round()}"
    (ann, bo) = (joined("ann").open_tab(address), joined("bo").open_tab(address))
    expect bo.is_visible("No games here")
    ann.click("List a game")
    ann.type("Title", " ")
    ann.type("Its condition", "worn")
    ann.click("List it")
    expect ann.is_visible("Enter a title of up to 100 characters.")
    ann.type("Title", "Azul")
    ann.click("List it")
    expect becomes_true(5s, () => bo.texts(css(".game-card .badge")) == ["Worn"])

    ann.click("Open Azul")
    ann.click("Edit game")
    ann.type("Notes", "One tile is chipped.")
    ann.click("Save")
    expect becomes_true(5s, () => bo.is_visible("One tile is chipped."))
    bo.click("Open Azul")
    expect not bo.is_visible("Edit game") and not bo.is_visible("Remove game")

    ann.click("Remove game")
    ann.click("Take it out")
    expect becomes_true(5s, () => bo.is_visible("No games here"))
  })
}

test "a round's games are counted, sorted by title, and can be searched" with test_tabs {
  play(() => {
    (ann, bo, round) = (joined("ann"), joined("bo"), started_round())
    _ = (listed(ann, round, "Catan"), listed(bo, round, "Azul"), listed(ann, round, "Cascadia"))
    _ = listed(joined("cy"), started_round("Another"), "Calico")
    tab = ann.open_tab("/")
    tab.click("Spring swap")
    expect tab.is_visible("3 games from 2 collectors")
    expect tab.texts(css(".game-card h3")) == ["Azul", "Cascadia", "Catan"]
    expect tab.texts(css(".game-card .owner")) == ["bo", "Yours", "Yours"]
    tab.type("Search games", "ca")
    expect becomes_true(2s, () => tab.texts(css(".game-card h3")) == ["Cascadia", "Catan"])
  })
}

test "games can be filtered by their kind and their condition" with test_tabs {
  play(() => {
    (ann, round) = (joined("ann"), started_round())
    _ = listed(ann, round, "Brass", condition: :like_new)
    _ = ann.send(Server.games.add(round, GameDetails { title: "Jaipur", genre: :two_player }))
    (filter, choice, title) =
      each(("Kind", "Two-player", "Jaipur"), ("Condition", "Like new", "Brass"))
    tab = ann.open_tab("/rounds/{round}")
    tab.click("Filter by {filter}")
    tab.click(choice)
    expect tab.texts(css(".game-card h3")) == [title]
  })
}
