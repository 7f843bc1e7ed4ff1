// The only ways to the want lists and the addresses. Even whether a game has a list is a secret, so
// these tables are private, and main.stet lists the exports that may read them.
part of state

pub fn State.stored_want_lists(self) -> read store.Table<Text, Private<WantList>> { @want_lists }

pub fn State.put_want_list(edit self, game_id: Str, take list: Private<WantList>) {
  @want_lists.put(game_id, list)
}

pub fn State.remove_want_list(edit self, game_id: Str) { @want_lists.remove(game_id) }

pub fn State.stored_addresses(self) -> read store.Table<Text, Private<Address>> { @addresses }

pub fn State.put_address(edit self, user_id: Str, take address: Address) {
  @addresses.put(user_id, Private(user_id, address))
}

pub spec fn State.differs_only_in_secrets(self, other: State) -> Bool {
  identical(other, State { ..self, addresses: other.addresses, want_lists: other.want_lists })
}
