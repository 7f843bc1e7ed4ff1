import calls { ExportCall, Seen }
import tasks
import test_tabs { css }
import server/backend
import server/private_rows { Private }
import server/scenarios { TestClient, becomes_true, stored_rows, wait }
import ../share/details { GameDetails, RoundDetails }
import ./games
import ./groups
import ./helpers {
  Club, Spelling, close_round, closing_of, copying_list, grouping, joined, listed, moves, new_club,
  refusal, retitle, signed_in, started_round, take_out, ticking, ticking_group, unticking,
}
import ./leftovers
import ./main { play }

with scenarios

fn list_of(owner: TestClient, round_id: Str, game_id: Str) -> ShownList {
  lists = owner.send(Server.wants.mine(round_id))
  copy lists.first_where(list => list.game_id == game_id) else panic("it's one of their games")
}

// Ann has ticked Catan and a group of both Dunes for Azul, and Hive for Brass.
data Shelves {
  round: Text,
  ann: TestClient,
  bo: TestClient,
  cy: TestClient,
  azul: Text,
  brass: Text,
  catan: Text,
  bos_dune: Text,
  cys_dune: Text,
  hive: Text,
  dunes: Int,
}

fn shelves() -> Shelves {
  (round, ann, bo, cy) = (started_round(), joined("ann"), joined("bo"), joined("cy"))
  (azul, brass) = (listed(ann, round, "Azul"), listed(ann, round, "Brass"))
  (catan, bos_dune) = (listed(bo, round, "Catan"), listed(bo, round, "Dune"))
  (cys_dune, hive) = (listed(cy, round, "Dune"), listed(cy, round, "Hive"))
  dunes = ann.send(grouping(round, "Dune", [bos_dune, cys_dune]))
  for call in [ticking(azul, catan), ticking_group(azul, dunes), ticking(brass, hive)] {
    ann.send(call)
  }

  Shelves { round, ann, bo, cy, azul, brass, catan, bos_dune, cys_dune, hive, dunes }
}

// ## Within a round

test "copying adds a list's games and groups, and a second time adds nothing" {
  play(() => {
    Shelves { round, ann, azul, brass, catan, hive, dunes, .. } = shelves()
    for added in [2, 0] {
      expect ann.send(copying_list(azul, brass)) == Tally { added, not_copied: 0 }
      expect ann.send(Server.wants.mine(round)) == [
        ShownList { game_id: azul, wanted: [catan], group_ids: [dunes] },
        ShownList { game_id: brass, wanted: [hive, catan], group_ids: [dunes] },
      ]
    }
  })
}

test "a copied tick outlasts the one that it came from, and trades" {
  play(() => {
    Shelves { round, ann, bo, azul, brass, catan, hive, .. } = shelves()
    _ = ann.send(copying_list(azul, brass))
    ann.send(unticking(azul, catan))
    expect list_of(ann, round, brass).wanted == [hive, catan]
    bo.send(ticking(catan, brass))
    close_round(round)
    expect moves(ann, round) == ["Brass: ann to bo", "Catan: bo to ann"]
  })
}

test "a copied group still gives just one game" {
  play(() => {
    Shelves { round, ann, bo, cy, azul, brass, bos_dune, cys_dune, .. } = shelves()
    _ = ann.send(copying_list(azul, brass))
    bo.send(ticking(bos_dune, azul))
    cy.send(ticking(cys_dune, brass))
    close_round(round)
    expect moves(ann, round) is ["Azul: ann to bo", "Dune: bo to ann"]
      | ["Brass: ann to cy", "Dune: cy to ann"]
  })
}

test "a voided tick isn't copied, and doesn't spoil one that counts" {
  play(() => {
    Shelves { round, ann, bo, azul, brass, catan, hive, .. } = shelves()
    retitle(bo, catan, "Catan", "Uno")
    expect ann.send(copying_list(azul, brass)) == Tally { added: 1, not_copied: 1 }
    expect list_of(ann, round, brass).wanted == [hive] and list_of(ann, round, brass).outdated == []

    ann.send(ticking(brass, catan, revision: 2))
    expect ann.send(copying_list(azul, brass)) == Tally { added: 0, not_copied: 0 }
    expect list_of(ann, round, brass).wanted == [hive, catan]

    expect ann.send(copying_list(brass, azul)) == Tally { added: 2, not_copied: 0 }
    expect list_of(ann, round, azul).wanted == [catan, hive]
  })
}

test "a list that's copied to itself stays as it was, and its voided tick is counted" {
  play(() => {
    Club { round, ann, cy, azul, brass, catan, .. } = new_club()
    for wanted in [copy brass, copy catan] { ann.send(ticking(azul, wanted)) }
    retitle(cy, catan, "Catan", "Clue")
    expect ann.send(copying_list(azul, azul)) == Tally { added: 0, not_copied: 1 }
    expect list_of(ann, round, azul)
      == ShownList { game_id: azul, wanted: [brass], outdated: [catan] }
  })
}

test "a game that was taken out, or a deleted group, is neither copied nor counted" {
  play(() => {
    Shelves { round, ann, bo, azul, brass, catan, hive, dunes, .. } = shelves()
    take_out(bo, catan, "Catan")
    ann.send(Server.groups.delete(round, dunes, Seen.of("Dune")))
    expect ann.send(copying_list(azul, brass)) == Tally { added: 0, not_copied: 0 }
    expect list_of(ann, round, brass) == ShownList { game_id: brass, wanted: [hive] }
  })
}

test "copies and ticks that are made at the same time are all kept, and counted once" {
  play(() => {
    Shelves { round, ann, bo, azul, brass, catan, hive, .. } = shelves()
    bus = listed(bo, round, "Bus")
    added = simulate(only: [], () => {
      tasks.map_index(3, i => {
        if i < 2 { return ann.send(copying_list(azul, brass)).added }
        ann.send(ticking(brass, bus))
        0
      })
    })

    expect added.sum() == 2 and list_of(ann, round, brass).wanted.sorted() == [catan, hive, bus]
  })
}

// ## From a closed round

// Closes Spring, and starts Summer.
fn summer_after(spring: Str) -> Text {
  close_round(spring)
  started_round("Summer swap")
}

// Does what "List one again" does with the first game that it offers.
fn listed_again(owner: TestClient, round_id: Str) -> Text {
  owner.send(Server.games.add(round_id, owner.send(Server.leftovers.mine())[0]))
}

test "a tick carries to a game that didn't trade, once its own owner lists it again" {
  play(() => {
    Club { round: spring, ann, bo, cy, azul, brass, catan } = new_club()
    (di, ed) = (joined("di"), joined("ed"))
    (dune, hive) = (listed(di, spring, "Dune"), listed(ed, spring, "Hive"))
    for wanted in [copy brass, copy catan, copy dune] { ann.send(ticking(azul, wanted)) }
    di.send(ticking(dune, hive))
    ed.send(ticking(hive, dune))
    summer = summer_after(spring)
    (new_azul, new_brass) = (listed_again(ann, summer), listed_again(bo, summer))
    _ = (listed(ed, summer, "Dune"), listed(ed, summer, "Catan"))
    expect ann.send(copying_list(azul, new_azul)) == Tally { added: 1, not_copied: 2 }

    new_catan = listed_again(cy, summer)
    expect list_of(ann, summer, new_azul).wanted == [new_brass]

    // Di's Dune has traded, so one that she lists now is another.
    _ = listed(di, summer, "Dune")
    expect ann.send(copying_list(azul, new_azul)) == Tally { added: 1, not_copied: 1 }
    expect list_of(ann, summer, new_azul).wanted == [new_brass, new_catan]
    expect list_of(ann, spring, azul) == ShownList { game_id: azul, wanted: [brass, catan, dune] }
  })
}

test "groups don't carry between rounds, and a game that's now in one is left alone" {
  play(() => {
    Club { round: spring, ann, bo, cy, azul, brass, catan } = new_club()
    ann.send(ticking(azul, brass))
    ann.send(ticking_group(azul, ann.send(grouping(spring, "Light", [catan]))))
    summer = summer_after(spring)
    (new_azul, new_brass, _) =
      (listed_again(ann, summer), listed_again(bo, summer), listed_again(cy, summer))
    heavy = ann.send(grouping(summer, "Heavy", [new_brass]))
    groups = stored_rows("groups")
    expect ann.send(copying_list(azul, new_azul)) == Tally { added: 0, not_copied: 2 }
    expect list_of(ann, summer, new_azul) == ShownList { game_id: new_azul }
    expect stored_rows("groups") == groups

    ann.send(ticking_group(new_azul, heavy))
    expect ann.send(copying_list(azul, new_azul)) == Tally { added: 0, not_copied: 1 }
  })
}

test "a tick doesn't carry to a game that's now described differently" {
  play(() => {
    Club { round: spring, ann, bo, azul, brass, .. } = new_club()
    ann.send(ticking(azul, brass))
    summer = summer_after(spring)
    new_azul = listed_again(ann, summer)
    changed = bo.send(
      Server.games.add(
        summer,
        each(
          GameDetails { title: "Brass", condition: :incomplete },
          GameDetails { title: "Brass", notes: "In German" },
          GameDetails { title: "Brass", genre: :party },
        ),
      )
    )

    expect ann.send(copying_list(azul, new_azul)) == Tally { added: 0, not_copied: 1 }
    expect list_of(ann, summer, new_azul) == ShownList { game_id: new_azul }
    ann.send(ticking(new_azul, changed))
    expect ann.send(copying_list(azul, new_azul)) == Tally { added: 0, not_copied: 0 }
  })
}

test "a tick that was voided before its round closed doesn't carry" {
  play(() => {
    Club { round: spring, ann, bo, azul, brass, .. } = new_club()
    ann.send(ticking(azul, brass))
    retitle(bo, brass, "Brass", "Uno")
    summer = summer_after(spring)
    (new_azul, _) = (listed_again(ann, summer), listed_again(bo, summer))
    expect ann.send(copying_list(azul, new_azul)) == Tally { added: 0, not_copied: 1 }
  })
}

test "a tick still carries if its game has traded in a round since, and another is listed" {
  play(() => {
    Club { round: spring, ann, bo, cy, azul, brass, .. } = new_club()
    ann.send(ticking(azul, brass))
    summer = summer_after(spring)
    (new_brass, new_catan) = (listed_again(bo, summer), listed_again(cy, summer))
    bo.send(ticking(new_brass, new_catan))
    cy.send(ticking(new_catan, new_brass))
    signed_in("admin").send(closing_of(summer, "Summer swap"))
    expect moves(ann, summer) == ["Brass: bo to cy", "Catan: cy to bo"]

    autumn = started_round("Autumn swap")
    (new_azul, other_brass) = (listed(ann, autumn, "Azul"), listed(bo, autumn, "Brass"))
    expect ann.send(copying_list(azul, new_azul)) == Tally { added: 1, not_copied: 0 }
    expect list_of(ann, autumn, new_azul).wanted == [other_brass]
  })
}

test "one old tick goes to one of an owner's copies, however the title is spelled now" {
  play(() => {
    Club { round: spring, ann, bo, azul, brass, .. } = new_club()
    ann.send(ticking(azul, brass))
    summer = summer_after(spring)
    (new_azul, agricola) = (listed_again(ann, summer), listed(ann, summer, "Agricola"))
    _ = listed(bo, summer, "Brass", condition: :worn)
    (first, second) = (listed(bo, summer, " BRÁSS "), listed(bo, summer, "Brass"))
    for added in [1, 0] {
      expect ann.send(copying_list(azul, new_azul)) == Tally { added, not_copied: 0 }
      expect list_of(ann, summer, new_azul).wanted == [first]
    }

    ann.send(ticking(agricola, second))
    expect ann.send(copying_list(azul, agricola)) == Tally { added: 0, not_copied: 0 }
  })
}

// ## Refusals

// Returns why a copy is refused, having checked that it changed no list.
fn why_not_copied(user: TestClient, from_id: Str, to_id: Str) -> Text {
  before = stored_rows("want_lists")
  reason = refusal(() => user.send(copying_list(from_id, to_id)))
  expect stored_rows("want_lists") == before
  reason
}

test "copying is refused once either game is taken out, or the round has closed" {
  play(() => {
    Shelves { round, ann, azul, brass, .. } = shelves()
    if each(true, false) {
      take_out(ann, azul, "Azul")
      expect why_not_copied(ann, azul, brass) == "That game has been taken out of the round."
      expect why_not_copied(ann, brass, azul) == "That game has been taken out of the round."
    } else {
      close_round(round)
      expect why_not_copied(ann, azul, brass)
        == "This round has closed, so its games and want lists can't change."
    }
  })
}

test "nobody else can copy from or to a list, or tell by trying whether it has ticks" {
  play(() => {
    Shelves { round, ann, bo, azul, brass, .. } = shelves()
    unticked = listed(ann, round, "Agricola")
    for other in [bo, signed_in("admin")] {
      own = listed(other, round, "Bus")
      other.send(ticking(own, brass))
      for hers in [copy azul, copy unticked] {
        for (from_id, to_id) in [(hers, own), (own, hers), (hers, brass)] {
          expect why_not_copied(other, from_id, to_id) == "That isn't your game."
        }
      }
    }
  })
}

test "a list in another open round is refused, and someone else's in a closed one" {
  play(() => {
    Club { round: autumn, ann, bo, azul, brass, .. } = new_club()
    ann.send(ticking(azul, brass))
    summer = started_round("Summer swap")
    (agricola, bus) = (listed(ann, summer, "Agricola"), listed(bo, summer, "Bus"))
    expect why_not_copied(ann, azul, agricola) == "That list is in another round that's still open."
    close_round(autumn)
    expect why_not_copied(bo, azul, bus) == "That isn't your game."
  })
}

// ## Through the page

const copy_button = "Copy ticks from…"
const offered_games = css(".source strong")

test "the page says what was added, and shows it" with test_tabs {
  play(() => {
    Shelves { round, ann, brass, .. } = shelves()
    tab = ann.open_tab("/rounds/{round}/mine?game={brass}")
    for added in [2, 0] {
      tab.click(copy_button)
      expect tab.texts(offered_games) == ["Azul"]
      tab.click(offered_games)
      expect tab.is_visible("Added {added} ticks to the list for Brass. 0 couldn't be copied.")
      expect tab.count(css("dialog[open]")) == 0
      expect tab.texts(css(".game-choice small")) == ["2 ticked", "3 ticked"]
      expect tab.is_checked("Accept Catan from bo") and tab.is_checked("Accept one from Dune")
    }

    close_round(round)
    tab.reload()
    expect not tab.is_visible(copy_button)
  })
}

test "the page says how many couldn't be copied, even if the first reply is lost" with test_tabs {
  play(() => {
    Club { round: spring, ann, bo, azul, brass, catan, .. } = new_club()
    for wanted in [brass, catan, listed(bo, spring, "Bus")] { ann.send(ticking(azul, wanted)) }
    summer = summer_after(spring)
    _ = (listed_again(ann, summer), listed_again(bo, summer))
    tab = ann.open_tab("/rounds/{summer}/mine")
    tab.click(copy_button)
    tab.set_network(each(:ok, :lost_reply(1)))
    tab.click(offered_games)
    message = "Added 1 tick to the list for Azul. 2 couldn't be copied."
    expect becomes_true(45s, () => tab.is_visible(message))
  })
}

test "this round's other lists are offered, and then the latest closed" with test_tabs {
  play(() => {
    (ann, bo, admin) = (joined("ann"), joined("bo"), signed_in("admin"))
    (winter, spring) = (started_round("Winter"), started_round("Spring"))
    (summer, autumn) = (started_round("Summer"), started_round("Autumn"))
    var last = ""
    for (round, title) in [
      (spring, "Go"),
      (winter, "Hive"),
      (autumn, "Uno"),
      (summer, "Azul"),
      (summer, "Catan"),
    ] {
      last = listed(ann, round, title)
      prize = listed(bo, round, "Prize for {title}")
      ann.send(ticking(last, prize))
      bo.send(ticking(prize, last))
    }

    _ = listed(ann, summer, "Brass")
    admin.send(closing_of(spring, "Spring"))
    wait(24h)
    admin.send(closing_of(winter, "Winter"))
    tab = ann.open_tab("/rounds/{summer}/mine?game={last}")
    tab.click(copy_button)
    expect tab.texts(offered_games) == ["Azul", "Hive", "Go"]
    expect tab.texts(css(".source small"))
      == ["Summer", "Winter, closed Mar 2, 2027", "Spring, closed Mar 1, 2027"]
  })
}

test "a list is offered just while it has a tick that counts, or a ticked group" with test_tabs {
  play(() => {
    Shelves { round, ann, bo, cy, catan, hive, dunes, .. } = shelves()
    tab = ann.open_tab("/rounds/{round}/mine?game={listed(ann, round, "Agricola")}")
    tab.click(copy_button)
    expect tab.texts(offered_games) == ["Azul", "Brass"]
    take_out(bo, catan, "Catan")
    retitle(cy, hive, "Hive", "Uno")
    expect becomes_true(5s, () => tab.texts(offered_games) == ["Azul"])
    ann.send(Server.groups.delete(round, dunes, Seen.of("Dune")))
    expect becomes_true(5s, () => tab.is_visible("You have no other list with ticks to copy."))
    expect tab.count(offered_games) == 0
  })
}

test "two copies of a title can be told apart, even if they're described alike" with test_tabs {
  play(() => {
    Club { round, ann, brass, catan, .. } = new_club()
    worn = listed(ann, round, "AZUL", condition: :worn, notes: "No lid")
    ann.send(ticking(worn, brass))
    for wanted in [brass, catan] { ann.send(ticking(listed(ann, round, "Azul"), wanted)) }
    tab = ann.open_tab("/rounds/{round}/mine")
    tab.click(copy_button)
    expect tab.texts(css(".source .which"))
      == ["Your copy 2, Worn: No lid", "Your copy 3, Good", "Your copy 4, Good"]
    tab.click(css(".source .which", text: "Your copy 4, Good"))
    expect tab.is_checked("Accept Catan from cy") and not tab.is_checked("Accept Brass from bo")
  })
}

test "a tab that's out of date is told why its copy is refused" with test_tabs {
  play(() => {
    Shelves { round, ann, azul, brass, hive, .. } = shelves()
    tab = ann.open_tab("/rounds/{round}/mine?game={brass}")
    tab.click(copy_button)
    tab.set_network(:late_request(5s))
    tab.click(offered_games)
    tab.set_network(:ok)
    reason = if each(true, false) {
      take_out(ann, azul, "Azul")
      "That game has been taken out of the round."
    } else {
      close_round(round)
      "This round has closed, so its games and want lists can't change."
    }

    wait(7s)
    expect tab.has_text(css("body"), reason)
    expect list_of(ann, round, brass) == ShownList { game_id: brass, wanted: [hive] }
  })
}

test "one choice copies 1,900 ticks, in a round of 2,000 games" with test_tabs {
  set_time_limit(5m)
  play(() => {
    (round, ann) = (started_round(), joined("ann"))
    (azul, brass) = (listed(ann, round, "Azul"), listed(ann, round, "Brass"))
    others = List.filled_by(20, number => joined("c{number}"))
    for number in 0..1_998 {
      id = listed(others[number % others.size], round, "Game {number}")
      if number < 1_900 { ann.send(ticking(azul, id)) }
    }

    tab = ann.open_tab("/rounds/{round}/mine?game={brass}")
    tab.click(copy_button)
    tab.click(offered_games)
    expect tab.is_visible("Added 1,900 ticks to the list for Brass. 0 couldn't be copied.")
    expect tab.texts(css(".game-choice small")) == ["1900 ticked", "1900 ticked"]
  })
}

// ## Against a plain model

// How a game stands on one of Ann's lists. A grouped one has a group to itself.
type Mark = blank | ticked | voided | in_blank_group | in_ticked_group

data Drawn { is_bos: Bool, spelling: Spelling, is_worn: Bool, mark: Mark }

fn Drawn.has_title_of(self, other: Drawn) -> Bool {
  @is_bos == other.is_bos and @spelling.is_go == other.spelling.is_go
}

fn Drawn.is_like(self, other: Drawn) -> Bool { @has_title_of(other) and @is_worn == other.is_worn }

fn Drawn.is_accepted(self) -> Bool { @mark is :ticked | :in_ticked_group }

fn id_in(round_id: Str, at: Int) -> Text { "{round_id} {at.zero_pad(9)}" }

// Saves a round with these games, and one of Ann's that has the round's own id.
fn add_round(edit db: State, round_id: Str, closed_at: Moment?, games: [Drawn]) {
  db.rounds.insert(round_id, state.Round { details: RoundDetails { title: "Swap" }, closed_at })
  db.games.insert(round_id, state.Game {
    round_id,
    owner_id: "ann",
    details: GameDetails { title: "Go" },
  })

  var list = WantList {}, groups = Groups { last_id: games.size }
  for at, game in games {
    (id, revision) = (id_in(round_id, at), at + 2)
    details = GameDetails {
      title: game.spelling.title,
      condition: if game.is_worn { :worn } else { :good },
    }

    db.games.insert(id, state.Game {
      round_id,
      owner_id: if game.is_bos { "bo" } else { "cy" },
      details,
      revision,
    })

    match game.mark {
      :blank => {}
      :ticked => list.ticks[id] = revision
      :voided => list.ticks[id] = revision - 1
      :in_blank_group | :in_ticked_group => {
        groups.names[at] = "Group"
        groups.places[id] = state.Place { group_id: at, revision }
        if game.mark is :in_ticked_group { list.group_ids.add(at) }
      }
    }
  }

  db.secrets.put_want_list(round_id, Private("ann", list))
  db.secrets.put_groups(round_id, "ann", Private("ann", groups))
}

// Gives an old tick the first new listing that suits it and has no other, and returns which.
fn hand_out(edit taken: Set<Int>, summer: [Drawn], suits: fn(Drawn) -> Bool) -> Int? {
  for at, game in summer {
    if suits(game) and taken.add(at) { return at }
  }

  none
}

test "a closed round's ticks carry just as they would one at a time" (
  spring: List<(Drawn, Bool)>,
  summer: List<Drawn>,
) {
  var db = state.empty(), expected = copy summer, taken = Set<Int>()
  add_round(edit db, "spring", Moment.epoch(), spring.map(it => it.0))
  add_round(edit db, "summer", none, summer)
  for at, (game, has_traded) in spring {
    id = id_in("spring", at)
    if has_traded {
      db.trades.insert(id, state.Trade { received_id: "for {id}" })
    }

    if has_traded or game.mark is not :ticked { continue }
    if hand_out(edit taken, summer, it => it.is_like(game) and it.is_accepted()) is not none {
      continue
    }

    free = hand_out(edit taken, summer, it => it.is_like(game) and it.mark is :blank | :voided)
    expected[free else continue].mark = :ticked
  }

  added = expected.count(it => it.is_accepted()) - summer.count(it => it.is_accepted())
  var not_copied = 0
  taken = Set()
  for (game, has_traded) in spring {
    if game.mark is :blank | :in_blank_group { continue }
    is_here = game.mark is :ticked | :voided
      and not has_traded
      and hand_out(edit taken, expected, it => it.has_title_of(game) and it.is_accepted())
        is not none
    if not is_here { not_copied += 1 }
  }

  var expected_db = state.empty()
  add_round(edit expected_db, "summer", none, expected)
  ann = backend.fake_user("ann")
  for tally in [Tally { added, not_copied }, Tally { added: 0, not_copied }] {
    expect copy_ticks(ann, edit db, "spring", "summer") == tally
    expect access.own_want_list(db, ann, "summer")
      == access.own_want_list(expected_db, ann, "summer")
  }
}
