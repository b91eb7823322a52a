// What the scenes share: people who have joined, who knows whom, and the offers that they send.
import calls { Edit, Seen }
import test_tabs { BrowserTab }
import time
import server/scenarios { TestClient }
import ../share/money { Commission, Price }
import ./arrivals { address_of, joined }
import ./bidding { Bidding, ReceivedBid }
import ./bids
import ./contacts
import ./handovers
import ./listing { Listing, Quote }
import ./offer { Space }
import ./offers
import ./openings

pub data Hand { name: Text, client: TestClient }

pub fn arrives(name: Str) -> Hand { Hand { name, client: joined(name) } }

pub fn introduce(one: Hand, other: Hand) {
  one.client.send(Server.contacts.ask(address_of(other.name)))
  other.client.send(Server.contacts.ask(address_of(one.name)))
}

// The id by which this person knows one of their contacts.
pub fn Hand.id_of(self, other: Hand) -> Text {
  known = @client.send(Server.contacts.list())
  copy (known.first_where(it => it.name == other.name) else panic("they aren't contacts")).id
}

// Makes these people contacts, if they aren't yet, and returns their ids.
fn Hand.reach(self, others: [Hand]) -> List<Text> {
  known = @client.send(Server.contacts.list())
  for other in others {
    if not known.any(it => it.name == other.name) { introduce(self, other) }
  }

  others.map(other => @id_of(other))
}

// A scene starts on 1 March 2027, just after 09:00 UTC.
pub fn space_to(destination: Str, sails_at: Str = "2027-03-04T06:00:00Z") -> Space {
  Space {
    destination,
    tonnes: 40,
    sails_at: time.parse(sails_at) else panic("a time"),
    details: "",
  }
}

pub fn Hand.posts(self, price: Price, to: [Hand], space: Space = space_to("Berbera")) -> Text {
  @client.send(Server.offers.post(space, price, @reach(to)))
}

pub fn Hand.passes(self, id: Str, commission: Commission?, to: [Hand]) {
  @client.send(Server.offers.send(id, @seen_price(id), commission, @reach(to)))
}

// What a broker's screen would show now, or none if the offer isn't open to them as a broker.
pub fn Hand.seen_price(self, id: Str) -> Seen<Price?> {
  shown = @sees(id) catch _ { return Seen.of(none) }
  Seen.of(if shown.standing is :offered(quote) { quote.price } else { none })
}

pub fn Hand.sees(self, id: Str) -> Listing { @client.send(Server.offers.one(id)) }

// Opens the offer's page.
pub fn Hand.views(self, id: Str) -> BrowserTab { @client.open_tab("/offers/{id}") }

pub fn Hand.quote(self, id: Str) -> Quote {
  :offered(quote) = @sees(id).standing else panic("it isn't on offer to them")
  quote
}

// As in "1050.00 from bo".
pub fn Hand.is_asked(self, id: Str) -> Text { "{@quote(id).price} from {@quote(id).seller.name}" }

pub fn Hand.accepts(self, quote: Quote) { @client.send(Server.offers.accept(Seen.of(quote))) }

pub fn reprice(captain: Hand, id: Str, price: Price) {
  :selling(was) = captain.sees(id).standing else panic("it's their open offer")
  _ = captain.client.send(Server.offers.set_price(id, Edit.of(was, price)))
}

pub fn take_back(sender: Hand, id: Str, recipient: Hand) {
  sender.client.send(Server.offers.take_back(id, sender.id_of(recipient)))
}

// Ann posts at 1,000.00 and sends it to Bo, who passes it to Cy for a fixed 50.00.
pub fn chain_of_three() -> (Hand, Hand, Hand, Text) {
  (ann, bo, cy) = (arrives("ann"), arrives("bo"), arrives("cy"))
  id = ann.posts(1_000, [bo])
  bo.passes(id, :fixed(50), [cy])
  (ann, bo, cy, id)
}

// ## Bids

pub fn Hand.bids(self, id: Str, amount: Price) {
  @client.send(Server.bids.place(Seen.of(@quote(id)), amount))
}

pub fn Hand.withdraws_bid(self, id: Str) { @client.send(Server.bids.withdraw(id)) }

pub fn Hand.declines(self, bid: ReceivedBid) { @client.send(Server.bids.decline(Seen.of(bid))) }

pub fn Hand.carries(self, bid: ReceivedBid, amount: Price) {
  @client.send(Server.bids.carry(Seen.of(bid), amount))
}

pub fn Hand.accepts_bid(self, bid: ReceivedBid) { @client.send(Server.bids.accept(Seen.of(bid))) }

// In that chain of three, Cy bids 950.00, and Bo carries it at 920.00.
pub fn carried() -> (Hand, Hand, Hand, Text) {
  (ann, bo, cy, id) = chain_of_three()
  cy.bids(id, 950)
  bo.carries(bo.bid_from(id, cy), 920)
  (ann, bo, cy, id)
}

pub fn Hand.bidding(self, id: Str) -> Bidding { @client.send(Server.bids.on_offer(id)) }

pub fn Hand.bid_from(self, id: Str, bidder: Hand) -> ReceivedBid {
  @bidding(id).received.first_where(it => it.bidder.name == bidder.name) else panic("none waits")
}

// As in "cy: 950.00".
pub fn Hand.bids_received(self, id: Str) -> List<Text> {
  @bidding(id).received.map(it => "{it.bidder.name}: {it.amount}")
}

// As in "950.00 to bo, waiting" or "920.00 to ann, waiting, earning 30.00 on cy's".
pub fn Hand.own_bid(self, id: Str) -> Text {
  own = @bidding(id).own else return "none"
  carrying = own.carrying.map(it => ", earning {it.commission} on {it.bidder.name}'s") else ""
  "{own.amount} to {own.to.name}, {own.status.name}{carrying}"
}

// As in "pays ann 920.00, keeps 30.00, collects 950.00 from cy".
pub fn Hand.part(self, id: Str) -> Text {
  :dealt(part) = @sees(id).standing else return "none"
  var words = List<Text>()
  if part.bought is some(side) { words.push("pays {side.neighbor.name} {side.price}") }
  if part.commission != 0 { words.push("keeps {part.commission}") }
  if part.sold is some(side) {
    words.push("collects {side.price} from {side.neighbor.name}")
  }

  words.join(", ")
}

pub fn Hand.has_news(self) -> Bool { @client.send(Server.handovers.news_count()) > 0 }

// ## Openings

pub fn Hand.opens(self, id: Str) { @client.send(Server.openings.record(id)) }

// As in "bo at 09:10", for each contact who has opened it.
pub fn Hand.marks(self, id: Str) -> List<Text> {
  sent = @sees(id).sent
  @client.send(Server.openings.on_offer(id)).map(opened => {
    pass = sent.first_where(it => it.to.id == opened.contact_id) else panic("it was sent to them")
    "{pass.to.name} at {"{opened.at}"[11..16]}"
  })
}
