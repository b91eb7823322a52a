// A person's own contacts, and the requests by which people become contacts.
import calls
import server/backend { Tx, User }
import ./address
import ./state { State }

const max_waiting_requests = 50

// Anyone can give themselves any name, so a contact is also shown by their confirmed address.
pub data Contact { key id: Text, name: Text, email: Text }

pub data Requests { received: List<Contact>, sent: List<Text> }

export query list(user: User, db: State) -> List<Contact> { by_name(db, db.contact_ids(user)) }

export query requests(user: User, db: State) -> Requests {
  Requests { received: by_name(db, db.askers_of(user)), sent: db.emails_asked_by(user) }
}

fn by_name(db: State, ids: [Text]) -> List<Contact> {
  found = ids.map(id => Contact { id, name: db.profile(id).name, email: db.profile(id).email })
  found.sorted_by(contact => contact.name.lower_ascii())
}

// If they've already asked the user, both have now agreed.
export mutation ask(user: User, edit db: State, edit tx: Tx, email: Text) {
  typed = address.Typed(email)
  if not typed.could_join() {
    fail calls.invalid("This must be an email address, such as ann@example.com.", field: "email")
  }

  key = address.key(typed.text)
  if key == db.profile(user.id).address_key() {
    fail calls.invalid("That's your own address.", field: "email")
  }

  if db.contact_ids(user).any(id => db.profile(id).address_key() == key) {
    fail calls.invalid("They're already one of your contacts.", field: "email")
  }

  if db.askers_of(user).first_where(id => db.profile(id).address_key() == key) is some(asker_id) {
    return db.accept_request(tx, asker_id)
  }

  if db.emails_asked_by(user).count(asked => asked != key) >= max_waiting_requests {
    fail calls.invalid("You have {max_waiting_requests} requests waiting. Cancel one first.")
  }

  db.add_request(tx, key)
}

export mutation cancel(edit db: State, edit tx: Tx, email: Text) { db.cancel_request(tx, email) }

export mutation accept(edit db: State, edit tx: Tx, asker_id: Text) {
  db.accept_request(tx, asker_id)
}

export mutation decline(edit db: State, edit tx: Tx, asker_id: Text) {
  db.decline_request(tx, asker_id)
}

export mutation remove(edit db: State, edit tx: Tx, contact_id: Text) {
  tx.allow_when_full()
  db.remove_contact(tx, contact_id)
}
