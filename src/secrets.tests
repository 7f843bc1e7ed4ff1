// With these, state.tests makes edits that the program has no way to.
pub fn put_address_row(edit secrets: Secrets, user_id: Str, take row: Private<Address>) {
  secrets.addresses.put(user_id, row)
}

pub fn remove_address(edit secrets: Secrets, user_id: Str) { secrets.addresses.remove(user_id) }
