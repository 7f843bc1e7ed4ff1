// The want lists, the groups and the addresses. Even whether a game has a list is a secret, so no
// other module can reach these tables but by the three methods that return them, and main.stet
// lists who may call those. Add nothing here that tells its caller anything else about them.
import server/private_rows { Private }
import server/store
import ./state { Address, Groups, WantList }

pub type Secrets {
  addresses: store.Table<Text, Private<Address>> = store.Table(),      // by user id
  want_lists: store.Table<Text, Private<WantList>> = store.Table(),    // by the offered game's id
  groups: store.Table<(Text, Text), Private<Groups>> = store.Table(),  // by round and user id
}

pub Secrets is store.Tables

pub fn Secrets.new() -> Secrets { Secrets {} }

pub fn Secrets.stored_want_lists(self) -> read store.Table<Text, Private<WantList>> { @want_lists }

pub fn Secrets.put_want_list(edit self, game_id: Str, take list: Private<WantList>) {
  @want_lists.put(game_id, list)
}

pub fn Secrets.remove_want_list(edit self, game_id: Str) { @want_lists.remove(game_id) }

pub fn Secrets.stored_groups(self) -> read store.Table<(Text, Text), Private<Groups>> { @groups }

pub fn Secrets.put_groups(edit self, round_id: Str, user_id: Str, take groups: Private<Groups>) {
  @groups.put((round_id, user_id), groups)
}

pub fn Secrets.remove_groups_in(edit self, round_id: Str) {
  for key in @groups.keys_in(:under(round_id)) { @groups.remove(key) }
}

pub fn Secrets.stored_addresses(self) -> read store.Table<Text, Private<Address>> { @addresses }

pub fn Secrets.put_address(edit self, user_id: Str, take address: Address) {
  @addresses.put(user_id, Private(user_id, address))
}
