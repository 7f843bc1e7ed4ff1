// Proves that the exports which read want lists, groups or addresses give away nobody else's. Each
// export has one proof, which makes its call in two worlds that `look_alike` to the user, and
// claims that the replies are the same. A mutation's proof also claims that it `leaves_no_trace`
// for anyone else. Nothing calls this code. main.stet keeps every other export from those tables,
// apart from closing.close, whose trades are meant to depend on the lists.
import calls { Edit, Seen }
import server/backend { User }
import ../share/details { GroupName }
import ./access
import ./copying
import ./groups { Choice }
import ./notes
import ./profile { Profile }
import ./state { State }
import ./trades { Parcel }
import ./wants { GroupTick, Tick }

// ## What the proofs mean

// A user may see their own lists and groups, their own address, and that of anyone they have to
// send a game.
pub spec fn look_alike(db: State, other: State, user_id: Str) -> Bool {
  db.differs_only_in_secrets(other)
    and every game_id: Text {
      (list, other_list) = (
        db.secrets.stored_want_lists().row(game_id),
        other.secrets.stored_want_lists().row(game_id),
      )
      identical(list, other_list) or (list?.owner != user_id and other_list?.owner != user_id)
    }
    and every key: (Text, Text) {
      (row, other_row) =
        (db.secrets.stored_groups().row(key), other.secrets.stored_groups().row(key))
      identical(row, other_row) or (row?.owner != user_id and other_row?.owner != user_id)
    }
    and every id: Text {
      identical(db.secrets.stored_addresses().row(id), other.secrets.stored_addresses().row(id))
        or (id != user_id and not owes_a_game(db, user_id, id))
    }
}

spec fn owes_a_game(db: State, user_id: Str, recipient_id: Str) -> Bool {
  any id: Text {
    db.games.row(id)?.owner_id == recipient_id
      and db.trades.row(id) is some(trade)
      and access.has_to_send(db, user_id, trade.received_id)
  }
}

// The secret that a user changes: a game's want list, their groups in a round, or their address.
type Secret = want_list(Text) | groups(Text) | address

// Whether a change has left all that anyone else may see as it was, unless they may see that
// secret. So it can't be told from another table either, such as by a count of how wanted a game
// is.
spec fn leaves_no_trace(before: State, after: State, user_id: Str, secret: Secret) -> Bool {
  every onlooker_id: Text {
    is_in_on_it = match secret {
      :want_list(game_id) => before.secrets.stored_want_lists().row(game_id)?.owner == onlooker_id
      :groups(round_id) =>
        before.secrets.stored_groups().row((round_id, user_id))?.owner == onlooker_id
      :address => owes_a_game(before, onlooker_id, user_id)
    }

    onlooker_id == user_id or is_in_on_it or look_alike(before, after, onlooker_id)
  }
}

// A refusal could give a secret away too.
type Outcome<T, E> = replied(T) | refused(E)

fn outcome<T, E>(call: fn() -> T fails E) -> Outcome<T, E> {
  :replied(call() catch refusal { return :refused(refusal) })
}

// ## Want lists

pub fn reading_want_lists(user: User, db: State, other: State, round_id: Text) -> ProofOnly<Bool>
    fails nothing {
  proved require look_alike(db, other, user.id)
  claim result

  first = outcome(() => wants.mine(user, db, round_id))
  second = outcome(() => wants.mine(user, other, round_id))
  proof_only(identical(first, second))
}

pub fn ticking_a_box(
  user: User,
  edit db: State,
  edit other: State,
  tick: Tick,
  revision: Int,
  is_ticked: Bool,
) -> ProofOnly<Bool> fails nothing {
  proved require look_alike(db, other, user.id)
  claim result
  claim leaves_no_trace(old db, db, user.id, :want_list(tick.offered_id))

  first = outcome(() => wants.set(user, edit db, tick, revision, is_ticked))
  second = outcome(() => wants.set(user, edit other, tick, revision, is_ticked))
  proof_only(identical(first, second) and look_alike(db, other, user.id))
}

pub fn ticking_a_group(
  user: User,
  edit db: State,
  edit other: State,
  tick: GroupTick,
  is_ticked: Bool,
) -> ProofOnly<Bool> fails nothing {
  proved require look_alike(db, other, user.id)
  claim result
  claim leaves_no_trace(old db, db, user.id, :want_list(tick.offered_id))

  first = outcome(() => wants.set_group(user, edit db, tick, is_ticked))
  second = outcome(() => wants.set_group(user, edit other, tick, is_ticked))
  proof_only(identical(first, second) and look_alike(db, other, user.id))
}

// ## Copying

pub fn reading_lists_to_copy(user: User, db: State, other: State, round_id: Text) -> ProofOnly<Bool>
    fails nothing {
  proved require look_alike(db, other, user.id)
  claim result

  first = outcome(() => copying.sources(user, db, round_id))
  second = outcome(() => copying.sources(user, other, round_id))
  proof_only(identical(first, second))
}

pub fn copying_a_list(
  user: User,
  edit db: State,
  edit other: State,
  from_id: Text,
  to_id: Text,
) -> ProofOnly<Bool> fails nothing {
  proved require look_alike(db, other, user.id)
  claim result
  claim leaves_no_trace(old db, db, user.id, :want_list(to_id))

  first = outcome(() => copying.copy_ticks(user, edit db, from_id, to_id))
  second = outcome(() => copying.copy_ticks(user, edit other, from_id, to_id))
  proof_only(identical(first, second) and look_alike(db, other, user.id))
}

// ## Groups

pub fn reading_groups(user: User, db: State, other: State, round_id: Text) -> ProofOnly<Bool>
    fails nothing {
  proved require look_alike(db, other, user.id)
  claim result

  first = outcome(() => groups.mine(user, db, round_id))
  second = outcome(() => groups.mine(user, other, round_id))
  proof_only(identical(first, second))
}

pub fn adding_a_group(
  user: User,
  edit db: State,
  edit other: State,
  round_id: Text,
  name: GroupName,
  games: List<Choice>,
) -> ProofOnly<Bool> fails nothing {
  proved require look_alike(db, other, user.id)
  claim result
  claim leaves_no_trace(old db, db, user.id, :groups(round_id))

  first = outcome(() => groups.add(user, edit db, round_id, name, games))
  second = outcome(() => groups.add(user, edit other, round_id, name, games))
  proof_only(identical(first, second) and look_alike(db, other, user.id))
}

pub fn renaming_a_group(
  user: User,
  edit db: State,
  edit other: State,
  round_id: Text,
  id: Int,
  change: Edit<GroupName>,
) -> ProofOnly<Bool> fails nothing {
  proved require look_alike(db, other, user.id)
  claim result
  claim leaves_no_trace(old db, db, user.id, :groups(round_id))

  first = outcome(() => groups.rename(user, edit db, round_id, id, change))
  second = outcome(() => groups.rename(user, edit other, round_id, id, change))
  proof_only(identical(first, second) and look_alike(db, other, user.id))
}

pub fn deleting_a_group(
  user: User,
  edit db: State,
  edit other: State,
  round_id: Text,
  id: Int,
  seen: Seen<GroupName>,
) -> ProofOnly<Bool> fails nothing {
  proved require look_alike(db, other, user.id)
  claim result
  claim leaves_no_trace(old db, db, user.id, :groups(round_id))

  first = outcome(() => groups.delete(user, edit db, round_id, id, seen))
  second = outcome(() => groups.delete(user, edit other, round_id, id, seen))
  proof_only(identical(first, second) and look_alike(db, other, user.id))
}

pub fn putting_games_in(
  user: User,
  edit db: State,
  edit other: State,
  round_id: Text,
  id: Int,
  games: List<Choice>,
) -> ProofOnly<Bool> fails nothing {
  proved require look_alike(db, other, user.id)
  claim result
  claim leaves_no_trace(old db, db, user.id, :groups(round_id))

  first = outcome(() => groups.put_in(user, edit db, round_id, id, games))
  second = outcome(() => groups.put_in(user, edit other, round_id, id, games))
  proof_only(identical(first, second) and look_alike(db, other, user.id))
}

pub fn accepting_an_edit(
  user: User,
  edit db: State,
  edit other: State,
  round_id: Text,
  id: Int,
  game: Choice,
) -> ProofOnly<Bool> fails nothing {
  proved require look_alike(db, other, user.id)
  claim result
  claim leaves_no_trace(old db, db, user.id, :groups(round_id))

  first = outcome(() => groups.accept(user, edit db, round_id, id, game))
  second = outcome(() => groups.accept(user, edit other, round_id, id, game))
  proof_only(identical(first, second) and look_alike(db, other, user.id))
}

pub fn taking_a_game_out(
  user: User,
  edit db: State,
  edit other: State,
  round_id: Text,
  id: Int,
  game_id: Text,
) -> ProofOnly<Bool> fails nothing {
  proved require look_alike(db, other, user.id)
  claim result
  claim leaves_no_trace(old db, db, user.id, :groups(round_id))

  first = outcome(() => groups.take_out(user, edit db, round_id, id, game_id))
  second = outcome(() => groups.take_out(user, edit other, round_id, id, game_id))
  proof_only(identical(first, second) and look_alike(db, other, user.id))
}

// ## Addresses

pub fn reading_a_profile(user: User, db: State, other: State) -> ProofOnly<Bool> fails nothing {
  proved require look_alike(db, other, user.id)
  claim result

  first = outcome(() => profile.mine(user, db))
  second = outcome(() => profile.mine(user, other))
  proof_only(identical(first, second))
}

// A name isn't a secret, so all that an onlooker can tell from this is the name that was typed.
pub fn editing_a_profile(
  user: User,
  edit db: State,
  edit other: State,
  change: Edit<Profile>,
) -> ProofOnly<Bool> fails nothing {
  proved require look_alike(db, other, user.id)
  claim result

  var renamed = copy db
  typed = outcome(() => change.over(profile.mine(user, db)))
  first = outcome(() => profile.update(user, edit db, change))
  second = outcome(() => profile.update(user, edit other, change))

  // allow(lost-edit): this copy is only for comparing.
  if first is :replied(_) and typed is :replied(saved) { renamed.names.put(user.id, saved.name) }
  proof_only(identical(first, second) and leaves_no_trace(renamed, db, user.id, :address))
}

pub fn reading_a_note(user: User, db: State, other: State, round_id: Text) -> ProofOnly<Bool>
    fails nothing {
  proved require look_alike(db, other, user.id)
  claim result

  first = outcome(() => notes.mine(user, db, round_id))
  second = outcome(() => notes.mine(user, other, round_id))
  if first is :replied(some(note)) and second is :replied(some(other_note)) {
    prove every swap in note.swaps {
      swap.address == access.destination(other, user, swap.outgoing.game_id)
    }

    prove identical(db.games_of(user.id, round_id), other.games_of(user.id, round_id))
    prove note.swaps.size == other_note.swaps.size
    prove every i in 0..note.swaps.size { identical(note.swaps[i], other_note.swaps[i]) } by {
      prove note.swaps[i].outgoing.game_id == other_note.swaps[i].outgoing.game_id
      parcels_agree(db, other, user.id, note.swaps[i].outgoing, other_note.swaps[i].outgoing)
      parcels_agree(db, other, user.id, note.swaps[i].incoming, other_note.swaps[i].incoming)
    }

    prove identical(note, other_note)
  }

  proof_only(identical(first, second))
}

proof fn parcels_agree(db: State, other: State, user_id: Str, first: Parcel, second: Parcel) {
  require db.differs_only_in_secrets(other) and first.game_id == second.game_id
  require first.is_true(db, user_id) and second.is_true(other, user_id)
  claim identical(first, second)
}
