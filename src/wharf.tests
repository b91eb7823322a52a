// What the scenes share: people who have joined, and who knows whom.
import email { Email }
import server/scenarios { TestClient }
import ./account { joined }
import ./contacts

pub fn address_of(name: Str) -> Email { Email.read("{name}@example.com") else panic("it's valid") }

pub data Hand { name: Text, client: TestClient }

pub fn arrives(name: Str) -> Hand { Hand { name, client: joined(name) } }

pub fn introduce(one: Hand, other: Hand) {
  one.client.send(Server.contacts.ask(address_of(other.name)))
  other.client.send(Server.contacts.ask(address_of(one.name)))
}

// The id by which this person knows one of their contacts.
pub fn Hand.id_of(self, other: Hand) -> Text {
  known = @client.send(Server.contacts.list())
  copy (known.first_where(it => it.name == other.name) else panic("they aren't contacts")).id
}
