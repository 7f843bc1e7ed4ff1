// These tests break each rule in state.stet on purpose. The mutations never do, so nothing else
// would notice if a rule were weakened or removed.
import server/private_rows { Private }
import ./secrets

// Olga is the organizer.
fn rank_of(user_id: Str) -> Int {
  if user_id == "olga" { Role.organizer.rank() } else { 0 }
}

const open_round = Round { details: RoundDetails { title: "Swap" } }

const closed_round = Round { ..open_round, closed_at: Moment.epoch() }

fn game_of(owner_id: Str, round_id: Str = "open", revision: Int = 1) -> Game {
  Game { round_id, owner_id, details: GameDetails { title: "A game" }, revision }
}

fn list_of(owner_id: Str, wanted_id: Str, revision: Int = 1) -> Private<WantList> {
  var list = WantList {}
  list.ticks[wanted_id] = revision
  Private(owner_id, list)
}

pub fn empty() -> State { State {} }

// In each round, Ann and Bo want each other's game.
fn sample() -> State {
  var db = State {}
  db.rounds.insert("open", open_round)
  db.games.insert("azul", game_of("ann"))
  db.games.insert("brass", game_of("bo"))
  db.secrets.put_want_list("azul", list_of("ann", "brass"))
  db.secrets.put_want_list("brass", list_of("bo", "azul"))

  db.rounds.insert("closed", closed_round)
  db.games.insert("arboretum", game_of("ann", "closed"))
  db.games.insert("bohnanza", game_of("bo", "closed"))
  db.secrets.put_want_list("arboretum", list_of("ann", "bohnanza"))
  db.secrets.put_want_list("bohnanza", list_of("bo", "arboretum"))
  db.trades.insert("arboretum", Trade { received_id: "bohnanza" })
  db.trades.insert("bohnanza", Trade { received_id: "arboretum" })
  db
}

fn list_game(edit db: State, id: Str, game: Game) {
  db.games.put(id, game)
  db.last_game_id = id
}

// Returns the name of the rule that stops `user_id` from making this edit.
fn refusal(user_id: Str, before: State = sample(), make_edit: fn(edit State)) -> Text? {
  var after = copy before, tx = saved_state.fake_tx(user_id, Moment.epoch(), rank_of(user_id))
  make_edit(edit after)
  saved_state.run_rules(before, after, edit tx)
  tx.broken_rule.map(rule => "{rule.text()}")
}

test "only an organizer can set someone else's name" {
  expect refusal(each("ann", "olga"), db => db.names.put("ann", "Ann")) is none
  expect refusal("bo", db => db.names.put("ann", "Ann"))
    == "only an organizer can set someone else's name"
}

test "nobody takes a name that someone else has" {
  rule = "nobody takes a name that someone else has"
  var before = sample()
  for (id, name) in [("ann", "Alex"), ("bo", "Alex"), ("cy", "Cy")] { before.names.put(id, name) }
  expect refusal("olga", before: before, db => db.names.put(each("cy", "new"), " ÁLEX")) == rule
  expect refusal("ann", before: before, db => db.names.put("ann", "cy")) == rule
  expect refusal("ann", before: before, db => db.names.put("ann", each("ALEX", "Ann"))) is none
  both_at_once = refusal("olga", db => {
    db.names.put("ann", "Sam")
    db.names.put("bo", "Sam")
  })

  expect both_at_once == rule
}

test "nobody can redirect someone else's games" {
  rule = "nobody can redirect someone else's games"
  expect refusal(
    "ann",
    db => secrets.put_address_row(edit db.secrets, "ann", Private("ann", "1 Ash Street")),
  ) is none
  other = each("bo", "olga")
  expect refusal(
    other,
    db => secrets.put_address_row(
      edit db.secrets,
      "ann",
      Private(each("ann", other), "2 Birch Road"),
    ),
  ) == rule
  expect refusal(
    "ann",
    db => secrets.put_address_row(edit db.secrets, "ann", Private(other, "1 Ash Street")),
  ) == rule

  var before = sample()
  before.secrets.put_address("ann", "1 Ash Street")
  expect refusal(other, before: before, db => secrets.remove_address(edit db.secrets, "ann"))
    == rule
}

test "only an organizer can run a round" {
  rule = "only an organizer can run a round"
  expect refusal("olga", db => db.rounds.put("new", open_round)) is none
  expect refusal("ann", db => db.rounds.put("new", open_round)) == rule
  expect refusal("ann", db => db.rounds.remove("open")) == rule
}

test "a closed round stays closed" {
  rule = "a closed round stays closed"
  expect refusal("olga", db => db.rounds.put("open", closed_round)) is none
  expect refusal("olga", db => db.rounds.put("closed", open_round)) == rule
  expect refusal("olga", db => db.rounds.remove("closed")) == rule
}

test "a round that has games isn't deleted" {
  expect refusal("olga", db => db.rounds.remove("open")) == "a round that has games isn't deleted"
}

test "games only change in an open round" {
  rule = "games only change in an open round"
  expect refusal("ann", db => list_game(edit db, "new", game_of("ann"))) is none
  expect refusal("ann", db => list_game(edit db, "new", game_of("ann", each("closed", "nowhere"))))
    == rule
  expect refusal("ann", db => db.games.put("arboretum", game_of("ann", each("open", "closed"), 2)))
    == rule
  expect refusal(each("ann", "olga"), db => db.games.remove("arboretum")) == rule
}

test "only its owner can list or edit a game" {
  rule = "only its owner can list or edit a game"
  expect refusal(each("bo", "olga"), db => list_game(edit db, "new", game_of("ann"))) == rule
  expect refusal("olga", db => db.games.put("azul", game_of(each("ann", "olga"), revision: 2)))
    == rule
  expect refusal("bo", db => db.games.remove("azul")) == rule
  expect refusal(each("ann", "olga"), db => db.games.remove("azul")) is none
}

test "a game's id is never used again" {
  rule = "a game's id is never used again"
  var before = sample()
  list_game(edit before, "gone", game_of("bo"))
  before.games.remove("gone")
  expect refusal("bo", before: before, db => list_game(edit db, "new", game_of("bo"))) is none
  expect refusal(
    "bo",
    before: before,
    db => list_game(edit db, each("gone", "earlier"), game_of("bo")),
  ) == rule

  // Either of these would let a later change use an id again.
  expect refusal("bo", before: before, db => db.games.put("new", game_of("bo"))) == rule
  expect refusal("bo", before: before, db => { db.last_game_id = "" }) == rule
}

test "an edited game gets a new revision" {
  edited = Game { ..game_of("ann"), details: GameDetails { title: "Uno" } }
  expect refusal("ann", db => db.games.put("azul", edited)) == "an edited game gets a new revision"
  expect refusal("ann", db => db.games.put("azul", Game { ..edited, revision: 2 })) is none
}

test "a collector's title doesn't enter a second open round" {
  rule = "a collector's title doesn't enter a second open round"
  var before = sample()
  before.rounds.put("other", open_round)
  before.games.put("uno", Game { ..game_of("ann", "other"), details: GameDetails { title: "Uno" } })
  before.games.put("spare", game_of("ann"))
  again = Game { ..game_of("ann", "other", 2), details: GameDetails { title: "a  GAME" } }

  // She lists it, retitles another game, or moves one of her two copies.
  expect refusal(
    "ann",
    before: before,
    db => list_game(edit db, each("new", "uno", "spare"), again),
  ) == rule
  expect refusal("cy", before: before, db => list_game(edit db, "new", game_of("cy", "other")))
    is none

  before.games.put("saved", game_of("ann", "other"))
  expect refusal("ann", before: before, db => db.games.put("saved", again)) is none
  expect refusal("ann", before: before, db => db.games.remove("saved")) is none
  expect refusal("ann", before: before, db => list_game(edit db, "new", again)) == rule
}

// Ann's listing in the open round uses up this copy.
fn sample_with_a_leftover() -> State {
  var db = sample()
  db.games.insert("attika", game_of("ann", "closed"))
  db
}

test "an edit puts no copy back on offer" {
  before = sample_with_a_leftover()
  edited = Game { ..game_of("ann", revision: 2), details: GameDetails { title: "Uno" } }
  expect refusal("ann", before: before, db => db.games.put("azul", edited))
    == "an edit puts no copy back on offer"
  expect refusal("ann", before: before, db => db.games.put("azul", game_of("ann", revision: 2)))
    is none
  expect refusal("ann", before: before, db => db.games.remove("azul")) is none
}

test "a copy stays used up until its listing is taken out" {
  rule = "a copy stays used up until its listing is taken out"
  var before = sample_with_a_leftover()
  before.used_copies.put("attika", "azul")
  expect refusal("ann", before: before, db => db.used_copies.remove("attika")) == rule
  expect refusal("ann", before: before, db => db.used_copies.put("attika", "other")) == rule
  before.games.remove("azul")
  expect refusal("ann", before: before, db => db.used_copies.put("attika", "other")) is none
}

test "want lists only change in an open round" {
  rule = "want lists only change in an open round"
  expect refusal("ann", db => db.secrets.put_want_list("azul", Private("ann", WantList {}))) is none
  expect refusal("ann", db => db.secrets.put_want_list("arboretum", list_of("ann", "bus"))) == rule
  expect refusal("ann", db => db.secrets.remove_want_list("arboretum")) == rule
}

test "only its owner can change a want list" {
  rule = "only its owner can change a want list"
  other = each("bo", "olga")
  expect refusal(other, db => db.secrets.put_want_list("azul", list_of(other, "bus"))) == rule
  expect refusal(other, db => db.secrets.remove_want_list("azul")) == rule
  expect refusal("ann", db => db.secrets.put_want_list("azul", list_of(other, "bus"))) == rule
}

test "a want list is only saved with games that are still listed" {
  var before = sample()
  before.games.insert("bus", game_of("bo"))
  expect refusal(
    "ann",
    before: before,
    db => db.secrets.put_want_list("azul", list_of("ann", "bus")),
  ) is none
  expect refusal("ann", db => db.secrets.put_want_list("azul", list_of("ann", "bus")))
    == "a want list is only saved with games that are still listed"
}

// A row with one group, which holds one game.
fn group_of(owner_id: Str, game_id: Str, revision: Int = 1) -> Private<Groups> {
  var groups = Groups { last_id: 1 }
  groups.names[1] = "A group"
  groups.places[game_id] = Place { group_id: 1, revision }
  Private(owner_id, groups)
}

test "groups only change in an open round" {
  rule = "groups only change in an open round"
  expect refusal("ann", db => db.secrets.put_groups("open", "ann", group_of("ann", "brass")))
    is none
  closed_group = group_of("ann", "bohnanza")
  expect refusal("ann", db => db.secrets.put_groups(each("closed", "nowhere"), "ann", closed_group))
    == rule

  var before = sample()
  before.secrets.put_groups("closed", "ann", closed_group)
  expect refusal("ann", before: before, db => db.secrets.remove_groups_in("closed")) == rule
}

test "only its owner can change a group" {
  rule = "only its owner can change a group"
  other = each("bo", "olga")
  expect refusal(
    other,
    db => db.secrets.put_groups("open", "ann", group_of(each("ann", other), "brass")),
  ) == rule
  expect refusal("ann", db => db.secrets.put_groups("open", "ann", group_of(other, "brass")))
    == rule

  var before = sample()
  before.secrets.put_groups("open", "ann", group_of("ann", "brass"))
  expect refusal(other, before: before, db => db.secrets.remove_groups_in("open")) == rule
}

test "a group only takes someone else's game from its round, as it is now" {
  (id, revision) = each(("azul", 1), ("bohnanza", 1), ("gone", 1), ("brass", 2))
  expect refusal("ann", db => db.secrets.put_groups("open", "ann", group_of("ann", id, revision)))
    == "a group only takes someone else's game from its round, as it is now"
}

// Closes the open round, with a trade for each pair of a game and what's received for it.
fn close_with(edit db: State, pairs: [(Str, Str)]) {
  db.rounds.put("open", closed_round)
  for (game_id, received_id) in pairs { db.trades.put(game_id, Trade { received_id }) }
}

const swap: [(Str, Str)] = [("azul", "brass"), ("brass", "azul")]

test "a trade is final" {
  expect refusal("olga", db => db.trades.remove("arboretum")) == "a trade is final"
  expect refusal("olga", db => db.trades.put("arboretum", Trade { received_id: "brass" }))
    == "a trade is final"
}

test "trades are only made as their round closes" {
  expect refusal("olga", db => close_with(edit db, swap)) is none
  left_open = refusal("olga", db => {
    close_with(edit db, swap)
    db.rounds.put("open", open_round)
  })

  expect left_open == "trades are only made as their round closes"
}

test "a game is only given up for one on its want list" {
  var before = sample()
  match each("unticked", "no list", "edited", "own game") {
    "unticked" => before.secrets.put_want_list("azul", list_of("ann", "bus"))
    "no list" => before.secrets.remove_want_list("azul")
    "edited" => before.games.put("brass", game_of("bo", revision: 2))
    else => {
      before.games.put("brass", game_of("ann"))
      before.secrets.put_want_list("brass", list_of("ann", "azul"))
    }
  }

  expect refusal("olga", before: before, db => close_with(edit db, swap))
    == "a game is only given up for one on its want list"
}

fn list_with_group(owner_id: Str) -> Private<WantList> {
  Private(owner_id, WantList { group_ids: Set.of([1]) })
}

test "a grouped game is only received for one whose list has its group, and as it was chosen" {
  rule = "a game is only given up for one on its want list"
  var before = sample()
  before.secrets.put_groups("open", "ann", group_of("ann", "brass"))
  expect refusal("olga", before: before, db => close_with(edit db, swap)) == rule

  before.secrets.put_want_list("azul", list_with_group("ann"))
  expect refusal("olga", before: before, db => close_with(edit db, swap)) is none

  before.secrets.put_groups("open", "ann", group_of("ann", "brass", revision: 0))
  expect refusal("olga", before: before, db => close_with(edit db, swap)) == rule
}

test "nobody receives two games from one of their groups" {
  var before = sample(), groups = Groups { last_id: 1 }
  before.games.insert("agricola", game_of("ann"))
  before.games.insert("bus", game_of("bo"))
  before.secrets.put_want_list("bus", list_of("bo", "agricola"))
  for id in ["azul", "agricola"] { before.secrets.put_want_list(id, list_with_group("ann")) }
  groups.names[1] = "A group"
  for id in ["brass", "bus"] { groups.places[id] = Place { group_id: 1, revision: 1 } }
  before.secrets.put_groups("open", "ann", Private("ann", groups))
  two_swaps = swap + [("agricola", "bus"), ("bus", "agricola")]
  expect refusal("olga", before: before, db => close_with(edit db, two_swaps))
    == "nobody receives two games from one of their groups"
}

test "a game isn't given up for one in another round" {
  var before = sample()
  before.rounds.put("other", open_round)
  before.games.put("brass", game_of("bo", "other"))
  across_rounds = refusal("olga", before: before, db => {
    close_with(edit db, swap)
    db.rounds.put("other", closed_round)
  })

  expect across_rounds == "a game is only given up for one on its want list"
}

test "a game that's received is given up by its owner" {
  expect refusal("olga", db => close_with(edit db, swap[..1]))
    == "a game that's received is given up by its owner"
}

test "no game has two recipients" {
  var db = sample()
  close_with(edit db, swap)
  expect db.trades.has_conflict("catan", Trade { received_id: "azul" })
}

test "a delivery is marked by its own sender and recipient" {
  rule = "a delivery is marked by its own sender and recipient"
  (sent, arrived) = (Delivery { is_sent: true }, Delivery { has_arrived: true })
  expect refusal("ann", db => db.deliveries.put("arboretum", sent)) is none
  expect refusal("bo", db => db.deliveries.put("arboretum", arrived)) is none
  expect refusal(each("bo", "olga"), db => db.deliveries.put("arboretum", sent)) == rule
  expect refusal(each("ann", "olga"), db => db.deliveries.put("arboretum", arrived)) == rule
  expect refusal("ann", db => db.deliveries.put("azul", sent)) == rule
}

// In a direct swap, whoever sends Ann a game also receives hers, so that can't tell the two apart.
test "a game's recipient is the next in its loop, and nobody else can take back their mark" {
  var before = sample()
  before.games.insert("catan", game_of("cy"))
  close_with(edit before, [("azul", "brass"), ("brass", "catan"), ("catan", "azul")])
  before.deliveries.put("azul", Delivery { has_arrived: true })
  expect refusal("cy", before: before, db => db.deliveries.remove("azul")) is none
  expect refusal(each("ann", "bo", "olga"), before: before, db => db.deliveries.remove("azul"))
    == "a delivery is marked by its own sender and recipient"
}
