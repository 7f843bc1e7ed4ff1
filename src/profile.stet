// A collector's name, and where their games should be sent.
import calls { Edit }
import server/backend { User }
import ./access
import ./account
import ./state { Address, State, UserName }

pub data Profile { name: UserName, address: Address }

export query mine(user: User, db: State) -> Profile { saved_profile(db, user) }

export mutation update(user: User, edit db: State, change: Edit<Profile>) -> Profile {
  claim if succeeds { access.address_of(db, user.id) == result.address }

  profile = change.over(saved_profile(db, user))
  account.set_name(edit db, user.id, profile.name)
  db.secrets.put_address(user.id, profile.address)
  profile
}

fn saved_profile(db: State, user: User) -> Profile {
  name = db.names.get(user.id) else panic("joining saves a name")
  Profile { name, address: access.own_address(db, user) else "" }
}
