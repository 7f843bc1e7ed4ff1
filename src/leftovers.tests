import calls { Edit, Seen }
import test_tabs { BrowserTab, css }
import server/backend
import server/saved_state
import server/scenarios { TestClient, kill, start, wait }
import ../share/details { RoundDetails }
import ./games
import ./helpers {
  Club, Spelling, close_round, closing_of, club_in_a_loop, joined, listed, retitle, signed_in,
  started_round, take_out, ticking,
}
import ./main { play }
import ./state

test "a collector lists again a game that didn't trade" with scenarios, test_tabs {
  play(() => {
    Club { round, ann, bo, .. } = club_in_a_loop()
    _ = (listed(ann, round, "Agricola"), listed(bo, round, "Bus"))
    close_round(round)
    tab = ann.open_tab("/rounds/{started_round("Summer swap")}/mine")
    tab.click("List one again")
    expect tab.texts(css("[role=menuitem]")) == ["Agricola"]
    tab.click("Agricola")
    expect tab.texts(css(".game-choice strong")) == ["Agricola"]
    expect not tab.is_visible("List one again")
  })
}

fn offers(owner: TestClient) -> List<Text> {
  owner.send(Server.leftovers.mine()).map(game => "{game.title} ({game.condition.label})")
}

test "every copy that didn't trade is offered, until a listing uses it up" with scenarios {
  play(() => {
    (ann, bo, spring) = (joined("ann"), joined("bo"), started_round())
    _ = listed(bo, spring, "Azul", condition: :good)
    (worn_azul, brass) =
      (listed(bo, spring, "Azul", condition: :worn), listed(ann, spring, "Brass"))
    _ = (listed(bo, spring, "Go", condition: :good), listed(bo, spring, "Go", condition: :worn))
    ann.send(ticking(brass, worn_azul))
    bo.send(ticking(worn_azul, brass))
    close_round(spring)
    expect offers(bo) == ["Azul (Good)", "Go (Good)", "Go (Worn)"]

    summer = started_round("Summer swap")
    _ = listed(bo, summer, "Go", condition: :worn)
    expect offers(bo) == ["Azul (Good)", "Go (Good)"]
    _ = listed(bo, summer, "Go", condition: :sealed)
    expect offers(bo) == ["Azul (Good)"]
    signed_in("admin").send(closing_of(summer, "Summer swap"))
    expect offers(bo) == ["Azul (Good)", "Go (Worn)", "Go (Sealed)"]
  })
}

test "the menu gives the condition and notes of a title that repeats" with scenarios, test_tabs {
  play(() => {
    (bo, spring) = (joined("bo"), started_round())
    _ = (
      listed(bo, spring, "Azul", condition: :worn, notes: "No lid"),
      listed(bo, spring, "Go", condition: :good),
    )
    _ = (
      listed(bo, spring, "GO", condition: :worn, notes: "Slate stones"),
      listed(bo, spring, "Go", condition: :good),
    )
    close_round(spring)
    tab = bo.open_tab("/rounds/{started_round("Summer swap")}/mine")
    tab.click("List one again")
    expect tab.texts(css("[role=menuitem] .title")) == ["Azul", "Go", "GO", "Go"]
    expect tab.texts(css("[role=menuitem] small")) == ["Good", "Worn: Slate stones", "Good"]
    tab.click(css("[role=menuitem] .title", text: "GO"))
    expect tab.texts(css(".want-list .notes")) == ["Slate stones"]
    expect offers(bo) == ["Azul (Worn)", "Go (Good)", "Go (Good)"]
  })
}

test "a copy whose title is in another open round is refused, with the reason"
    with scenarios, test_tabs {
  play(() => {
    (bo, spring) = (joined("bo"), started_round())
    _ = (listed(bo, spring, "Go"), listed(bo, spring, "Go"))
    close_round(spring)
    _ = listed(bo, started_round("Summer swap"), "Go")
    tab = bo.open_tab("/rounds/{started_round("Autumn swap")}/mine")
    tab.click("List one again")
    tab.click("Go")
    expect tab.has_text(css("body"), "You've already listed that title in Summer swap")
  })
}

// ## On a slow connection

// Opens a new round for someone whose games with these titles didn't trade.
fn tab_with_leftovers(owner: TestClient, titles: [Str]) -> (BrowserTab, Text) {
  spring = started_round()
  for title in titles { _ = listed(owner, spring, title) }
  close_round(spring)
  autumn = started_round()
  (owner.open_tab("/rounds/{autumn}/mine"), autumn)
}

fn press(tab: BrowserTab, title: Str) {
  tab.click("List one again")
  tab.click(css("[role=menuitem] .title", text: title))
}

fn own_titles(tab: BrowserTab) -> List<Text> { tab.texts(css(".game-choice strong")) }

test "a second copy that's pressed before the first is answered is listed too"
    with scenarios, test_tabs {
  play(() => {
    cy = joined("cy")
    (tab, _) = tab_with_leftovers(cy, ["Hive", "Root", "Xia"])
    tab.set_network(:late_reply(2s))
    for title in ["Hive", "Root"] { press(tab, title) }
    wait(5s)
    expect own_titles(tab) == ["Hive", "Root"] and offers(cy) == ["Xia (Good)"]

    tab.set_network(:late_reply(2s))
    for _ in 0..2 { press(tab, "Xia") }
    wait(5s)
    expect own_titles(tab) == ["Hive", "Root", "Xia"]
  })
}

test "the page says which copy wasn't listed, if the round has just closed"
    with scenarios, test_tabs {
  play(() => {
    (tab, autumn) = tab_with_leftovers(joined("cy"), ["Hive", "Root", "Xia"])
    tab.set_network(:late_reply(2s))
    for title in ["Hive", "Root"] { press(tab, title) }
    close_round(autumn)
    wait(1m)
    expect own_titles(tab) == ["Hive"]
    expect tab.has_text(css("body"), "Root wasn't listed. This round has closed")
    expect tab.screen().split_text("This round has closed").list().size == 2
  })
}

fn press_item(tab: BrowserTab, at: Int) {
  tab.click("List one again")
  tab.click(css("[role=menuitem]:nth-child({at + 1})"))
}

// Two of the copies are alike, and Root is refused, since Cy has another in a round that's open.
test "however quickly copies are pressed, each is listed once or said not to be"
    with scenarios, test_tabs {
  set_time_limit(2m)
  play(() => {
    (cy, titles) = (joined("cy"), ["Hive", "Go", "Go", "Root"])
    (tab, autumn) = tab_with_leftovers(cy, ["Root"] + titles)
    _ = listed(cy, started_round("Summer swap"), "Root")

    // The screen draws another menu once it has a game.
    earlier: List<Text> = if each(false, true) { ["Azul"] } else { [] }
    for title in earlier { _ = listed(cy, autumn, title) }
    tab.reload()
    tab.set_network(:late_request(2s))
    (first, second) = (each(0..titles.size), each(0..titles.size))
    items = [first, second, first]
    for item in items { press_item(tab, item) }
    wait(1m)

    pressed = Set.of(items).map(item => Text(titles[item]))
    expect own_titles(tab) == earlier + pressed.filter(title => title != "Root")
    expect tab.has_text(css("body"), "Root wasn't listed.") == pressed.has("Root")
  })
}

test "two copies that are alike are listed twice at most, though one is answered between presses"
    with scenarios, test_tabs {
  play(() => {
    (tab, _) = tab_with_leftovers(joined("cy"), ["Go", "Go"])
    first = each(0, 1)
    tab.set_network(:late_reply(1s))
    for item in [first, 1 - first] { press_item(tab, item) }
    tab.set_network(:late_reply(1900ms))
    wait(1500ms)
    press_item(tab, 0)
    wait(1m)
    expect own_titles(tab) == ["Go", "Go"]
  })
}

// ## Editing a new listing

// Closes a round in which Ann and the owner have ticked each other's game.
fn close_with_a_trade(owner: TestClient, round_id: Str, game_id: Str, revision: Int) {
  ann = joined("ann")
  azul = listed(ann, round_id, "Azul")
  ann.send(ticking(azul, game_id, revision))
  owner.send(ticking(game_id, azul))
  close_round(round_id)
}

test "a copy stays used up when its listing is retitled, until that's taken out" with scenarios {
  play(() => {
    (bo, spring, retitled) = (joined("bo"), started_round(), "Catan (5th ed.)")
    _ = listed(bo, spring, "Catan")
    close_round(spring)
    (summer, _) = (started_round(), started_round("Autumn swap"))
    catan = listed(bo, summer, "Catan")
    retitle(bo, catan, "Catan", retitled)
    expect offers(bo) == []
    kill()
    start([])
    expect offers(bo) == []

    match each("trades", "stays", "is taken out") {
      "trades" => {
        close_with_a_trade(bo, summer, catan, revision: 2)
        expect offers(bo) == []
      }
      "stays" => {
        close_round(summer)
        expect offers(bo) == ["Catan (5th ed.) (Good)"]
      }
      else => {
        take_out(bo, catan, retitled)
        expect offers(bo) == ["Catan (Good)"]
      }
    }
  })
}

test "editing a listing's notes doesn't swap its copy for another" with scenarios {
  play(() => {
    (bo, spring) = (joined("bo"), started_round())
    _ = (
      listed(bo, spring, "Dune", condition: :incomplete),
      listed(bo, spring, "Dune", condition: :sealed),
    )
    close_round(spring)
    (summer, sealed) = (started_round(), GameDetails { title: "Dune", condition: :sealed })
    dune = bo.send(Server.games.add(summer, sealed))
    change = Edit.of(sealed, GameDetails { ..sealed, notes: "2019 edition" })
    _ = bo.send(Server.games.update(dune, change))
    expect offers(bo) == ["Dune (Missing pieces)"]
    close_with_a_trade(bo, summer, dune, revision: 2)
    expect offers(bo) == ["Dune (Missing pieces)"]
  })
}

test "a listing uses up one copy of each title that it's given" with scenarios {
  play(() => {
    (bo, spring) = (joined("bo"), started_round())
    _ = (
      listed(bo, spring, "Go"),
      listed(bo, spring, "Go", condition: :worn),
      listed(bo, spring, "Hive"),
    )
    close_round(spring)
    game = listed(bo, started_round(), "Hvie")
    expect offers(bo) == ["Go (Good)", "Go (Worn)", "Hive (Good)"]
    retitle(bo, game, "Hvie", "Hive")
    expect offers(bo) == ["Go (Good)", "Go (Worn)"]
    for (from, to) in [("Hive", "Go"), ("Go", "Hive"), ("Hive", "Go")] {
      retitle(bo, game, from, to)
      expect offers(bo) == ["Go (Worn)"]
    }

    take_out(bo, game, "Go")
    expect offers(bo) == ["Go (Good)", "Go (Worn)", "Hive (Good)"]
  })
}

test "a listing keeps its copy when an older one is given the same title" with scenarios {
  play(() => {
    (bo, spring) = (joined("bo"), started_round())
    _ = listed(bo, spring, "Go")
    close_round(spring)
    summer = started_round()
    (older, go) = (listed(bo, summer, "Hive"), listed(bo, summer, "Go"))
    retitle(bo, older, "Hive", "Go")
    retitle(bo, go, "Go", "Weiqi")
    take_out(bo, older, "Go")
    expect offers(bo) == []
  })
}

test "taking a listing out matches the others afresh, unless one of that title was edited"
    with scenarios {
  play(() => {
    (bo, spring) = (joined("bo"), started_round())
    _ = (listed(bo, spring, "Go", condition: :good), listed(bo, spring, "Go", condition: :worn))
    close_round(spring)
    (summer, sealed) = (started_round(), GameDetails { title: "Go", condition: :sealed })
    (sealed_id, _) = (bo.send(Server.games.add(summer, sealed)), listed(bo, summer, "Go"))
    expect offers(bo) == []

    (notes, offer) = each(("", "Go (Worn)"), ("Still wrapped", "Go (Good)"))
    last = GameDetails { ..sealed, notes }
    if last != sealed {
      _ = bo.send(Server.games.update(sealed_id, Edit.of(sealed, last)))
    }

    bo.send(Server.games.remove(sealed_id, Seen.of(last)))
    expect offers(bo) == [offer]
  })
}

test "a title that a listing no longer has doesn't use up a later copy" with scenarios {
  play(() => {
    (bo, summer, autumn) = (joined("bo"), started_round(), started_round())
    retitle(bo, listed(bo, summer, "Hive"), "Hive", "Go")
    _ = listed(bo, autumn, "Hive")
    close_round(autumn)
    expect offers(bo) == ["Hive (Good)"]
  })
}

// ## Against a plain model

data Drawn { spelling: Spelling, is_worn: Bool, has_notes: Bool, will_trade: Bool }

fn Drawn.details(self) -> GameDetails {
  GameDetails {
    title: @spelling.title,
    condition: if @is_worn { :worn } else { :good },
    notes: if @has_notes { "No lid" } else { "" },
  }
}

const round_count = 4

type RoundNumber = Int where 0 <= it < round_count

// `shelf` has the positions in `listings` of the copies that are on offer.
fn use_up(edit shelf: List<Int>, listings: [(RoundNumber, Drawn)], listing: Drawn) {
  same_title = shelf.filter(at => listings[at].1.spelling.is_go == listing.spelling.is_go)
  alike = same_title.filter(at => {
    (listings[at].1.is_worn, listings[at].1.has_notes) == (listing.is_worn, listing.has_notes)
  })

  used = alike.min() else (same_title.min() else return)
  shelf.retain(at => at != used)
}

// Rounds close in any order, and may share a title, as they can in an earlier release's data.
test "the offers are those of a shelf that's kept up as each round closes" (
  listings: List<(RoundNumber, Drawn)>,
  closings: List<RoundNumber>,
) {
  var db = state.empty(), shelf = List<Int>()
  for round in 0..round_count {
    db.rounds.insert("{round}", state.Round { details: RoundDetails { title: "Swap" } })
  }

  for at, (round, listing) in listings {
    game = state.Game { round_id: "{round}", owner_id: "bo", details: listing.details() }
    db.games.insert(at.zero_pad(9), game)
    db.games.insert("ann's {at}", state.Game { ..game, owner_id: "ann" })
  }

  for minute, round in closings {
    if not db.is_open("{round}") { continue }
    _ = db.rounds.update("{round}", it => { it.closed_at = Moment.epoch() + 1m * minute })
    for (its_round, listing) in listings {
      if its_round == round { use_up(edit shelf, listings, listing) }
    }

    for at, (its_round, listing) in listings {
      if its_round != round { continue }
      if listing.will_trade {
        db.trades.insert(at.zero_pad(9), state.Trade { received_id: "ann's {at}" })
      } else {
        shelf.push(at)
      }
    }
  }

  for (round, listing) in listings.sorted_by(it => it.0) {
    if not closings.has(round) { use_up(edit shelf, listings, listing) }
  }

  expect mine(backend.fake_user("bo"), db) == shelf.sorted().map(at => listings[at].1.details())
}

// ## Step by step

type Pick = Int where 0 <= it < 4

// A Pick chooses among the listings in open rounds. The Bool chooses one of the two open rounds.
type Step = add(Bool, Drawn) | change(Pick, Drawn) | take_out(Pick) | close(Bool)

// `used` has the copies that it has used up.
data ModelListing { id: Text, round_id: Text, drawn: Drawn, used: List<ModelListing> = [] }

// A listing takes a copy off the shelf when it's typed, and nothing is worked out again later.
// `askers` has the id of each that has looked for one, in order, and whether that was for Go.
data Shelf {
  copies: List<ModelListing> = [],
  listings: List<ModelListing> = [],
  askers: List<(Text, Bool)> = [],
}

fn Shelf.describe(edit self, at: Int, drawn: Drawn) {
  @listings[at].drawn = drawn
  if @listings[at].used.any(it => it.drawn.spelling.is_go == drawn.spelling.is_go) { return }
  same_title =
    @copies.filter(it => it.drawn.spelling.is_go == drawn.spelling.is_go).sorted_by(it => it.id[..])
  alike = same_title.first_where(it => {
    (it.drawn.is_worn, it.drawn.has_notes) == (drawn.is_worn, drawn.has_notes)
  })

  used = alike else (same_title.first() else return)
  @copies.retain(it => it.id != used.id)
  @listings[at].used.push(used)
}

// Whether a later listing could use up a copy that this one gave back. The model above covers that.
fn Shelf.has_successor(self, listing: ModelListing) -> Bool {
  listing.used.any(used => {
    @askers.last_where(((_, is_go)) => is_go == used.drawn.spelling.is_go)?.0 != listing.id
  })
}

fn Shelf.offers(self) -> List<GameDetails> {
  @copies.sorted_by(it => it.id[..]).map(it => it.drawn.details())
}

// The first games are those of a round that has closed.
test "only closing a round or taking a listing out puts a copy on offer" (
  first_games: [Drawn; 4],
  steps: List<Step>,
) {
  bo = backend.fake_user("bo")
  var db = state.empty(), tx = saved_state.fake_tx("bo", Moment.epoch()), shelf = Shelf {}
  var open_rounds = [new_round(edit db), new_round(edit db)]
  first_steps: List<Step> = first_games.map(drawn => Step.add(false, drawn)) + [Step.close(false)]
  for minute, step in first_steps + steps {
    match step {
      :add(is_second, drawn) => {
        round_id = open_rounds[Int(is_second)]
        id = games.add(edit db, edit tx, round_id, drawn.details()) catch _ { continue }
        shelf.listings.push(ModelListing { id, round_id, drawn })
        shelf.describe(shelf.listings.size - 1, drawn)
      }
      :change(pick, drawn) if not shelf.listings.is_empty() => {
        at = pick % shelf.listings.size
        change = Edit.of(shelf.listings[at].drawn.details(), drawn.details())
        _ = games.update(bo, edit db, shelf.listings[at].id, change) catch _ { continue }
        shelf.describe(at, drawn)
      }
      :take_out(pick) if not shelf.listings.is_empty() => {
        at = pick % shelf.listings.size
        if shelf.has_successor(shelf.listings[at]) { continue }
        gone = shelf.listings.remove(at)
        shelf.askers.retain(((id, _)) => id != gone.id)
        games.remove(bo, edit db, gone.id, Seen.of(gone.drawn.details()))
        shelf.copies.append(gone.used)
      }
      :close(is_second) => {
        round_id = copy open_rounds[Int(is_second)]
        _ = db.rounds.update(round_id, it => { it.closed_at = Moment.epoch() + 1m * minute })
        for listing in shelf.listings {
          if listing.round_id != round_id { continue }
          if listing.drawn.will_trade {
            db.trades.insert(listing.id, state.Trade { received_id: "ann's {listing.id}" })
          } else {
            shelf.copies.push(listing)
          }
        }

        shelf.listings.retain(it => it.round_id != round_id)
        open_rounds[Int(is_second)] = new_round(edit db)
      }
      else => {}
    }

    expect mine(bo, db) == shelf.offers()
  }
}

fn new_round(edit db: State) -> Text {
  id: Text = "{db.rounds.size()}"
  db.rounds.insert(id, state.Round { details: RoundDetails { title: "Swap" } })
  id
}
