// Who may see and do what. State's tables are private, so queries and mutations get their rows from
// these functions, and don't test the user themselves.
part of state

// ## Contacts

pub fn State.contact_ids(self, user: User) -> List<Text> {
  @contacts.all().under(user.id).keys().map(((_, other)) => copy other)
}

// The addresses that the user has asked, and who haven't answered.
pub fn State.emails_asked_by(self, user: User) -> List<Text> {
  @requests.all().under(user.id).keys().map(((_, email)) => copy email)
}

// The ids of those who are waiting for the user's answer.
pub fn State.askers_of(self, user: User) -> List<Text> {
  asking = @requests.all_with_key(it => it.asked, @profile(user.id).email)
  asking.keys().map(((asker_id, _)) => copy asker_id)
}

pub fn State.add_request(edit self, tx: Tx, email: Str) {
  @requests.put((tx.user_id, email), tx.now)
}

pub fn State.cancel_request(edit self, tx: Tx, email: Str) { @requests.remove((tx.user_id, email)) }

pub fn State.decline_request(edit self, tx: Tx, asker_id: Str) {
  @requests.remove((asker_id, @profile(tx.user_id).email))
}

pub fn State.accept_request(edit self, tx: Tx, asker_id: Str) {
  request = (Text(asker_id), @profile(tx.user_id).email)
  if not @requests.has(request) { fail calls.not_found("That request is no longer waiting.") }

  @requests.remove(request)
  @contacts.put((tx.user_id, asker_id), tx.now)
  @contacts.put((asker_id, tx.user_id), tx.now)
}

pub fn State.remove_contact(edit self, tx: Tx, contact_id: Str) {
  @contacts.remove((tx.user_id, contact_id))
  @contacts.remove((contact_id, tx.user_id))
}
