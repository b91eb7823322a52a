// Who may see and do what. State's tables are private, so queries and mutations get their rows from
// these functions, and don't test the user themselves.
part of state

// ## Contacts

pub fn State.contact_ids(self, user: User) -> List<Text> {
  @contacts.all().under(user.id).keys().map(((_, other)) => copy other)
}
