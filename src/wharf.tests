// What the scenes share: people who have joined, who knows whom, and the offers that they send.
import calls { Seen }
import time
import server/scenarios { TestClient }
import ../share/money { Commission, Price }
import ./account { joined }
import ./listing { Listing, Quote }
import ./offer { Space }
import ./offers
import ./contacts

pub fn address_of(name: Str) -> Text { "{name}@example.com" }

pub data Hand { name: Text, client: TestClient }

pub fn arrives(name: Str) -> Hand { Hand { name, client: joined(name) } }

pub fn introduce(one: Hand, other: Hand) {
  one.client.send(Server.contacts.ask(address_of(other.name)))
  other.client.send(Server.contacts.ask(address_of(one.name)))
}

// The id by which this person knows one of their contacts.
pub fn Hand.id_of(self, other: Hand) -> Text {
  known = @client.send(Server.contacts.list())
  copy (known.first_where(it => it.name == other.name) else panic("they aren't contacts")).id
}

// Makes these people contacts, if they aren't yet, and returns their ids.
fn Hand.reach(self, others: [Hand]) -> List<Text> {
  known = @client.send(Server.contacts.list())
  for other in others {
    if not known.any(it => it.name == other.name) { introduce(self, other) }
  }

  others.map(other => @id_of(other))
}

// A scene starts on 1 March 2027, just after 09:00 UTC.
pub fn space_to(destination: Str, sails_at: Str = "2027-03-04T06:00:00Z") -> Space {
  Space {
    destination,
    tonnes: 40,
    sails_at: time.parse(sails_at) else panic("a time"),
    details: "",
  }
}

pub fn Hand.posts(self, price: Price, to: [Hand], space: Space = space_to("Berbera")) -> Text {
  @client.send(Server.offers.post(space, price, @reach(to)))
}

pub fn Hand.passes(self, id: Str, commission: Commission?, to: [Hand]) {
  @client.send(Server.offers.send(id, @seen_price(id), commission, @reach(to)))
}

// What a broker's screen would show now, or none if the offer isn't open to them as a broker.
pub fn Hand.seen_price(self, id: Str) -> Seen<Price?> {
  shown = @sees(id) catch _ { return Seen.of(none) }
  Seen.of(if shown.standing is :offered(quote) { quote.price } else { none })
}

pub fn Hand.sees(self, id: Str) -> Listing { @client.send(Server.offers.one(id)) }

pub fn Hand.quote(self, id: Str) -> Quote {
  :offered(quote) = @sees(id).standing else panic("it isn't on offer to them")
  quote
}

// As in "1050.00 from bo".
pub fn Hand.is_asked(self, id: Str) -> Text { "{@quote(id).price} from {@quote(id).seller.name}" }

pub fn Hand.accepts(self, quote: Quote) { @client.send(Server.offers.accept(Seen.of(quote))) }
