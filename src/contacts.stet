// A person's own contacts.
import server/backend { User }
import ./state { State }

// Anyone can give themselves any name, so a contact is also shown by their confirmed address.
pub data Contact { key id: Text, name: Text, email: Text }

export query list(user: User, db: State) -> List<Contact> {
  db.contact_ids(user).map(id => contact(db, id)).sorted_by(it => it.name.lower_ascii())
}

fn contact(db: State, id: Str) -> Contact {
  profile = db.profiles.get(id) else panic("joining saves a profile")
  Contact { id, name: profile.name, email: profile.email }
}
