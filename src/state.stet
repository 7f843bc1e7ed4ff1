// What the server saves, and the rules that every change has to follow. Rows are held in memory,
// and each change is synced to a log on disk before the reply is sent.
import server/members
import server/saved_state
import server/store
import ../share/details { GameDetails, GroupName, RoundDetails, is_one_line }
import ./fairness { closes_with_the_most, has_fair_trades }
import ./roles { Role }
import ./rules
import ./sameness { key_of }
import ./secrets { Secrets }

pub type UserName = Text
  where is_one_line(it) and it.char_count() <= 100, "Enter a name of up to 100 characters."

pub data NameIndexes { key: store.Index<Text> }

pub NameIndexes is store.Indexes<Text, UserName> {
  // The key isn't unique, since a release has to start on namesakes that an earlier one saved.
  fn add_keys(edit self, _id: Text, name: UserName) { @key.add(key_of(name)) }
}

pub type Address = Text where it.char_count() <= 500, "Keep this to 500 characters."

pub data Round { details: RoundDetails, closed_at: Moment? = none }

// One collector's copy of a game, in one round. `revision` goes up with each edit.
pub data Game { round_id: Text, owner_id: Text, details: GameDetails, revision: Int = 1 }

pub data GameIndexes {
  round: store.Index<Text>,
  owner_and_round: store.Index<(Text, Text)>,
  owner_and_title: store.Index<(Text, Text)>,
}

pub GameIndexes is store.Indexes<Text, Game> {
  fn add_keys(edit self, _id: Text, game: Game) {
    @round.add(game.round_id)
    @owner_and_round.add((game.owner_id, game.round_id))
    @owner_and_title.add((game.owner_id, key_of(game.details.title)))
  }
}

pub type GameTable = store.Table<Text, Game, store.InMemory, GameIndexes>

// This is for an id that the server has just found among the games. One that a caller sent goes to
// `access.listed_game`, which refuses the call if the game has gone.
pub fn known_game(games: GameTable, id: Str) -> Game {
  claim games.row(id) == result

  games.get(id) else panic("that id was found among the listed games")
}

// The games that would be accepted for one game, each by its id, with the revision that was ticked.
// `group_ids` has its owner's groups that are ticked for it.
pub data WantList { ticks: Map<Text, Int> = Map(), group_ids: Set<Int> = Set() }

pub fn WantList.only_listed(take self, games: GameTable) -> WantList {
  claim result.ticks.all((id, _) => games.has(id)) and identical(result.group_ids, old @group_ids)
  claim every id: Text {
    result.ticks.get(id) == if games.has(id) { (old @ticks).get(id) } else { none }
  }

  @ticks.retain((id, _) => games.has(id))
  self
}

// Which group a game is in, and the revision that was chosen.
pub data Place { group_id: Int, revision: Int }

// One collector's groups in one round. `places` is by the game's id, so no game is in two groups.
// Their ids are counted here, where they tell nobody else anything.
pub data Groups {
  names: Map<Int, GroupName> = Map(),
  places: Map<Text, Place> = Map(),
  last_id: Int = 0,
} where places.all((_, place) => names.has(place.group_id)) and names.all((id, _) => id <= last_id)

// Tells one group from all of the others, whoever's they are.
pub data GroupKey { round_id: Text, owner_id: Text, id: Int }

// What an owner gets for a game that they give up.
pub data Trade { received_id: Text }

pub data TradeIndexes { received: store.Index<Text> }

pub TradeIndexes is store.Indexes<Text, Trade> {
  // The key is unique, so the store refuses to give a game a second recipient.
  fn add_keys(edit self, _id: Text, trade: Trade) { @received.add_unique(trade.received_id) }
}

pub data Delivery { is_sent: Bool = false, has_arrived: Bool = false }

pub type State {
  // Names are by user id.
  pub names: store.Table<Text, UserName, store.InMemory, NameIndexes> = store.Table(),
  pub secrets: Secrets = Secrets(),

  pub rounds: store.Table<Text, Round> = store.Table(),
  pub games: store.Table<Text, Game, store.InMemory, GameIndexes> = store.Table(),
  pub last_game_id: Text = "",  // of the latest to be listed, even if it has been taken out

  // By the id of a game that didn't trade, the later listing that has used it up. This has only the
  // uses that an edit could have disturbed, as leftovers.stet explains.
  pub used_copies: store.Table<Text, Text> = store.Table(),

  // Both are by the id of the game that's given up.
  pub trades: store.Table<Text, Trade, store.InMemory, TradeIndexes> = store.Table(),
  pub deliveries: store.Table<Text, Delivery> = store.Table(),
}

pub State is store.Tables { secrets as store.flat }

pub spec fn State.differs_only_in_secrets(self, other: State) -> Bool {
  identical(other, State { ..self, secrets: other.secrets })
}

pub spec fn State.differs_only_in_want_lists(self, other: State) -> Bool {
  @differs_only_in_secrets(other)
    and identical(@secrets.stored_groups(), other.secrets.stored_groups())
    and identical(@secrets.stored_addresses(), other.secrets.stored_addresses())
}

pub spec fn State.differs_only_in_groups(self, other: State) -> Bool {
  @differs_only_in_secrets(other)
    and identical(@secrets.stored_want_lists(), other.secrets.stored_want_lists())
    and identical(@secrets.stored_addresses(), other.secrets.stored_addresses())
}

pub proof fn a_new_server_is_fair() { claim has_fair_trades(State {}) }

pub fn State.is_open(self, round_id: Str) -> Bool {
  // The rules and the mutations both call this, so only this claim would notice a mistake in it.
  claim result == (@rounds.has(round_id) and @rounds.get(round_id)?.closed_at is none)

  @rounds.get(round_id) is some(round) and round.closed_at is none
}

// Returns the ids of all the rounds, with the open ones last.
pub fn State.rounds_in_closing_order(self) -> List<Text> {
  @rounds.all()
    .to_list()
    .sorted_by(((_, round)) => (round.closed_at is none, round.closed_at else Moment.epoch()))
    .map(((id, _)) => copy id)
}

// Returns the ids of a round's games, oldest first.
pub fn State.games_in(self, round_id: Str) -> List<Text> {
  claim every id: Text { result.has(id) == (@games.row(id)?.round_id == round_id) }
  claim result.all_distinct(id => id)

  @games.all_with_key(it => it.round, round_id).keys()
}

pub fn State.collectors_in(self, round_id: Str) -> Set<Text> {
  Set.of(@games.all_with_key(it => it.round, round_id).map(row => row.value().owner_id))
}

pub fn State.games_of(self, owner_id: Str, round_id: Str) -> List<Text> {
  claim every id: Text {
    result.has(id)
      == (@games.row(id)?.owner_id == owner_id and @games.row(id)?.round_id == round_id)
  }

  claim result.all_distinct(id => id)

  @games.all_with_key(it => it.owner_and_round, (owner_id, round_id)).keys()
}

// Returns the id of an open round, other than this game's, in which its owner has the same title.
pub fn State.other_open_round_with(self, game: Game) -> Text? {
  // The rule and the mutations both call this, so its claim reads the rows themselves.
  claim (result is none) == every id: Text {
    if @games.row(id) is some(other) { not @is_double_listing(game, other) }
  }

  copies =
    @games.all_with_key(it => it.owner_and_title, (game.owner_id, key_of(game.details.title)))
  copies.values()
    .first_where(other => other.round_id != game.round_id and @is_open(other.round_id))?.round_id
}

spec fn State.is_double_listing(self, game: Game, other: Game) -> Bool {
  other.owner_id == game.owner_id
    and key_of(other.details.title) == key_of(game.details.title)
    and other.round_id != game.round_id
    and @is_open(other.round_id)
}

// Returns the id of the game that's given up in return for this one, if it's traded. The delivery
// rule shares this and the next three with the mutations, so their claims read the rows themselves.
pub fn State.given_for(self, game_id: Str) -> Text? {
  claim every id: Text { (result == id) == (@trades.row(id)?.received_id == game_id) }

  (id, _) = try @trades.find(it => it.received, game_id)
  id
}

// These two return a user's id, or none if the game isn't traded.
pub fn State.sender_of(self, game_id: Str) -> Text? {
  claim if @trades.row(game_id) is none {
    result is none
  } else {
    result == @games.row(game_id)?.owner_id
  }

  if @trades.has(game_id) { @games.get(game_id)?.owner_id } else { none }
}

pub fn State.recipient_of(self, game_id: Str) -> Text? {
  // It's whoever gives up a game for this one, and there's no recipient unless someone does.
  claim every id: Text {
    if @trades.row(id)?.received_id == game_id { result == @games.row(id)?.owner_id }
  }

  claim result is none or any id: Text { @trades.row(id)?.received_id == game_id }

  @sender_of(try @given_for(game_id))
}

pub fn State.delivery(self, game_id: Str) -> Delivery {
  claim result.is_sent == (@deliveries.row(game_id)?.is_sent == true)
  claim result.has_arrived == (@deliveries.row(game_id)?.has_arrived == true)

  @deliveries.get(game_id) else Delivery {}
}

pub const database = saved_state.Database<State>.new()

// Users sign in with an email address that they've shown is theirs. Their session is in a cookie.
pub const store_options: saved_state.Options = saved_state.Options {
  members: members.Options {
    token_transport: :cookie,
    names: :confirmed_emails,
    top_role: Role.admin.rank(),  // This lets one admin remove another who has left.
  },
}

pub State is saved_state.Stored {
  keeps_members = true
  keeps_jobs = true
  staff_role = Role.organizer.rank()  // The lowest rank for an export that takes `Staff`.

  // This runs after every change, whichever mutation, job or sign-up made it. If a rule is broken,
  // nothing is saved. Each subject's rules are named below, and rules.stet says what they mean.
  fn rules(before: State, after: State, edit tx: saved_state.Tx) {
    // A new table won't compile until it's listed here, as a reminder to give it rules.
    State {
      names: _,
      secrets: _,
      rounds: _,
      games: _,
      last_game_id: _,
      used_copies: _,
      trades: _,
      deliveries: _,
    } = after

    check_people(before, after, edit tx)
    check_rounds(before, after, edit tx)
    check_games(before, after, edit tx)
    check_leftovers(before, after, edit tx)
    check_want_lists(before, after, edit tx)
    check_groups(before, after, edit tx)
    check_trades(before, after, edit tx)

    // These are only proved, since they're about all of the trades, and all that could have been
    // made. Only the tests that break a rule on purpose skip them.
    if not tx.skips_proof {
      proved require if has_fair_trades(before) { has_fair_trades(after) }
      proved require closes_with_the_most(before, after, tx)
    }
  }

  // These run after every change too, and on all the rows that a new release starts with.
  fn invariants(before: State, after: State, edit checks: saved_state.Checks) {
    kept_wanted = checks.keeps_rule(
      "a game is only given up for one on its want list",
      rules.trades_are_wanted(before, after),
    )
    proved require kept_wanted

    kept_one_each = checks.keeps_rule(
      "nobody receives two games from one of their groups",
      rules.groups_give_one_game(before, after),
    )
    proved require kept_one_each

    kept_senders = checks.keeps_rule(
      "a game that's received is given up by its owner",
      rules.loops_are_closed(before, after),
    )
    proved require kept_senders
  }
}

// ## The rules, by subject

// `keeps_rule` and `guard_rule` both check a rule as each change is saved. The `proved require`
// after a `keeps_rule` also has the prover show that no change breaks it.

fn is_organizer(tx: saved_state.Tx) -> Bool { tx.role >= Role.organizer.rank() }

fn check_people(before: State, after: State, edit tx: saved_state.Tx) {
  kept_own_name = tx.keeps_rule(
    "only an organizer can set someone else's name",
    after.names.all_changes(before.names, (id, _, _) => id == tx.user_id) or is_organizer(tx),
  )
  proved require kept_own_name

  kept_names = tx.keeps_rule(
    "nobody takes a name that someone else has",
    rules.new_names_are_free(before, after),
  )
  proved require kept_names

  kept_addresses = tx.keeps_rule(
    "nobody can redirect someone else's games",
    rules.only_own_address(before, after, tx.user_id),
  )
  proved require kept_addresses
}

fn check_rounds(before: State, after: State, edit tx: saved_state.Tx) {
  same_rounds = after.rounds.all_changes(before.rounds, (_, _, _) => false)
  kept_organizing =
    tx.keeps_rule("only an organizer can run a round", same_rounds or is_organizer(tx))
  proved require kept_organizing

  kept_closed =
    tx.keeps_rule("a closed round stays closed", rules.closed_rounds_stay_closed(before, after))
  proved require kept_closed

  kept_rounds = tx.keeps_rule(
    "a round that has games isn't deleted",
    rules.rounds_keep_their_games(before, after),
  )
  proved require kept_rounds
}

fn check_games(before: State, after: State, edit tx: saved_state.Tx) {
  kept_games = tx.keeps_rule(
    "games only change in an open round",
    rules.games_change_while_open(before, after),
  )
  proved require kept_games

  kept_owners = tx.keeps_rule(
    "only its owner can list or edit a game",
    rules.only_own_games(before, after, tx.user_id, is_organizer(tx)),
  )
  proved require kept_owners

  kept_ids = tx.keeps_rule("a game's id is never used again", rules.ids_only_rise(before, after))
  proved require kept_ids

  kept_revisions =
    tx.keeps_rule("an edited game gets a new revision", rules.edits_are_revisions(before, after))
  proved require kept_revisions

  kept_titles = tx.keeps_rule(
    "a collector's title doesn't enter a second open round",
    rules.titles_enter_one_open_round(before, after),
  )
  proved require kept_titles
}

// These two are only guarded. Both depend on which leftovers `leftovers.matched_uses` gives to
// which listings, and no claim says that. leftovers.tests compares it with two models instead.
fn check_leftovers(before: State, after: State, edit tx: saved_state.Tx) {
  tx.guard_rule("an edit puts no copy back on offer", rules.edits_offer_no_copy(before, after))
  tx.guard_rule(
    "a copy stays used up until its listing is taken out",
    after.used_copies.all_old_rows(
      before.used_copies,
      listing_id => not after.games.has(listing_id),
    ),
  )
}

fn check_want_lists(before: State, after: State, edit tx: saved_state.Tx) {
  kept_lists = tx.keeps_rule(
    "want lists only change in an open round",
    rules.want_lists_change_while_open(before, after),
  )
  proved require kept_lists

  kept_own_lists = tx.keeps_rule(
    "only its owner can change a want list",
    rules.only_own_want_lists(before, after, tx.user_id),
  )
  proved require kept_own_lists

  kept_ticks = tx.keeps_rule(
    "a want list is only saved with games that are still listed",
    rules.ticks_are_on_listed_games(before, after),
  )
  proved require kept_ticks
}

fn check_groups(before: State, after: State, edit tx: saved_state.Tx) {
  kept_groups = tx.keeps_rule(
    "groups only change in an open round",
    rules.groups_change_while_open(before, after),
  )
  proved require kept_groups

  kept_own_groups = tx.keeps_rule(
    "only its owner can change a group",
    rules.only_own_groups(before, after, tx.user_id),
  )
  proved require kept_own_groups

  kept_places = tx.keeps_rule(
    "a group only takes someone else's game from its round, as it is now",
    rules.groups_take_current_games(before, after),
  )
  proved require kept_places
}

fn check_trades(before: State, after: State, edit tx: saved_state.Tx) {
  kept_trades =
    tx.keeps_rule("a trade is final", after.trades.all_old_rows(before.trades, _ => false))
  proved require kept_trades

  kept_timing = tx.keeps_rule(
    "trades are only made as their round closes",
    rules.trades_come_at_closing(before, after),
  )
  proved require kept_timing

  kept_deliveries = tx.keeps_rule(
    "a delivery is marked by its own sender and recipient",
    rules.only_own_deliveries(before, after, tx.user_id),
  )
  proved require kept_deliveries
}
