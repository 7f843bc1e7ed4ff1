// Who may see and do what. Queries and mutations get their rows from these functions, and don't
// test the user themselves.
import calls
import server/backend { User }
import server/private_rows { Private }
import ../share/details { GroupName }
import ./fairness { has_fair_trades, has_group_tick, place_of, single_tick }
import ./roles { Role }
import ./state { Address, Delivery, Game, GameTable, Groups, Round, State, WantList }

const has_closed = "This round has closed, so its games and want lists can't change."
const not_yours = "That isn't your game."

// Everyone who is signed in may see every round.
pub fn round(db: State, id: Str) -> Round {
  db.rounds.get(id) else fail calls.not_found("There's no such round.")
}

pub fn open_round(db: State, id: Str) -> Round {
  saved = round(db, id)
  if saved.closed_at is not none { fail calls.forbidden(has_closed) }
  saved
}

// Everyone who is signed in may see every game too.
pub fn listed_game(games: GameTable, id: Str) -> Game {
  games.get(id) else fail calls.not_found("That game has been taken out of the round.")
}

pub type GameAction = read | copy_from | change | remove

// Returns the game if `user` may do `action` to it.
pub fn game(db: State, user: User, id: Str, action: GameAction) -> Game {
  saved = listed_game(db.games, id)
  if game_refusal(db, user, saved, action) is some(reason) { fail calls.forbidden(reason) }
  saved
}

// Returns why `user` may not do `action` to this game, or none if they may. Lists ask this too, so
// the page offers only what the server would allow.
pub fn game_refusal(db: State, user: User, saved: Game, action: GameAction) -> Str? {
  game_rules(
    action,
    is_open: db.is_open(saved.round_id),
    is_owner: saved.owner_id == user.id,
    is_organizer: user.role >= Role.organizer.rank(),
  )
}

// The first row that matches wins.
table game_rules(action: GameAction, is_open: Bool, is_owner: Bool, is_organizer: Bool) -> Str? {
  :read      | _     | _    | _    => none
  :copy_from | _     | true | _    => none
  :copy_from | _     | _    | _    => not_yours
  _          | false | _    | _    => has_closed
  _          | _     | true | _    => none
  :remove    | _     | _    | true => none
  _          | _     | _    | _    => not_yours
}

pub fn outgoing_delivery(db: State, user: User, game_id: Str) -> Delivery {
  if db.sender_of(game_id) != user.id {
    fail calls.forbidden("You aren't sending that game to anyone.")
  }

  db.delivery(game_id)
}

pub fn incoming_delivery(db: State, user: User, game_id: Str) -> Delivery {
  if db.recipient_of(game_id) != user.id { fail calls.forbidden("That game isn't coming to you.") }
  db.delivery(game_id)
}

// Someone else's list looks just like one that has no ticks.
pub fn own_want_list(db: State, user: User, game_id: Str) -> WantList {
  claim if db.secrets.stored_want_lists().get(game_id)?.owner != user.id {
    result.ticks.size == 0 and result.group_ids.size == 0
  }

  claim if db.games.row(game_id)?.owner_id == user.id {
    every id: Text { result.ticks.get(id) == single_tick(db, game_id, id) }
      and every id: Int { result.group_ids.has(id) == has_group_tick(db, game_id, id) }
  }

  stored = db.secrets.stored_want_lists().get(game_id) else return WantList {}
  own(user, stored) else WantList {}
}

pub fn own_groups(db: State, user: User, round_id: Str) -> Groups {
  claim every id: Text { result.places.get(id) == place_of(db, round_id, user.id, id) }

  stored = db.secrets.stored_groups().get((round_id, user.id)) else return Groups {}
  own(user, stored) else Groups {}
}

pub fn groups_to_change(db: State, user: User, round_id: Str) -> Groups {
  _ = open_round(db, round_id)
  own_groups(db, user, round_id)
}

// An id only ever means one of the user's own groups, so they can't ask about anyone else's.
pub fn group_name(groups: Groups, id: Int) -> GroupName {
  groups.names.get(id) else fail calls.not_found("You have no such group in this round.")
}

pub fn own_address(db: State, user: User) -> Address? {
  stored = try db.secrets.stored_addresses().get(user.id)
  copy own(user, stored)
}

// Returns where a game has to go, if `user` still has to get it there.
pub fn destination(db: State, user: User, game_id: Str) -> Address? {
  claim if result is not none { has_to_send(db, user.id, game_id) }

  // It's the address of the collector who gives up a game for this one.
  claim result is none or any id: Text { db.trades.row(id)?.received_id == game_id }
  claim every id: Text {
    if db.trades.row(id)?.received_id == game_id and db.games.row(id) is some(given) {
      result
        == if has_to_send(db, user.id, game_id) { address_of(db, given.owner_id) } else { none }
    }
  }

  if db.sender_of(game_id) != user.id or db.delivery(game_id).has_arrived { return none }
  recipient_id = try db.recipient_of(game_id)
  stored = try db.secrets.stored_addresses().get(recipient_id)
  copy stored.read(private_rows.read_as(recipient_id))
}

// A game that hasn't arrived, and whom the user has to send it to or expects it from.
pub data Due { game_id: Text, partner_id: Text }

// A collector may only be told whether an account is disabled if it's one of these partners'.
pub fn games_due(db: State, user: User, round_id: Str) -> List<Due> {
  claim every due in result {
    db.deliveries.row(due.game_id)?.has_arrived != true
      and (passes(db, due.game_id, user.id, due.partner_id)
        or passes(db, due.game_id, due.partner_id, user.id))
  }

  // It leaves out neither side of any of the user's trades.
  claim every id in db.games_of(user.id, round_id) {
    if db.trades.row(id) is some(trade) and has_fair_trades(db) {
      is_listed_if_due(db, result, id) and is_listed_if_due(db, result, trade.received_id)
    }
  }

  var dues = List<Due>()
  for given_id in db.games_of(user.id, round_id) {
    received_id = db.trades.get(given_id)?.received_id else continue
    if not db.delivery(given_id).has_arrived and db.recipient_of(given_id) is some(partner_id) {
      dues.push(Due { game_id: given_id, partner_id })
    }

    if not db.delivery(received_id).has_arrived and db.sender_of(received_id) is some(partner_id) {
      dues.push(Due { game_id: received_id, partner_id })
    }
  }

  dues
}

spec fn is_listed_if_due(db: State, dues: [Due], game_id: Str) -> Bool {
  db.deliveries.row(game_id)?.has_arrived == true or dues.any(due => due.game_id == game_id)
}

spec fn passes(db: State, game_id: Str, sender_id: Str, recipient_id: Str) -> Bool {
  db.games.row(game_id)?.owner_id == sender_id and any id: Text {
    db.trades.row(id)?.received_id == game_id and db.games.row(id)?.owner_id == recipient_id
  }
}

pub spec fn has_to_send(db: State, user_id: Str, game_id: Str) -> Bool {
  db.games.row(game_id)?.owner_id == user_id
    and db.trades.has(game_id)
    and db.deliveries.row(game_id)?.has_arrived != true
}

pub spec fn address_of(db: State, user_id: Str) -> Address? {
  stored = try db.secrets.stored_addresses().row(user_id)
  copy stored.read(private_rows.read_as(user_id))
}

// Returns none if the row is someone else's.
fn own<T>(user: User, stored: Private<T>) -> read T? {
  from stored
  claim if result is not none { stored.owner == user.id }

  stored.read(private_rows.read_as(user.id))
}
