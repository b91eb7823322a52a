// A broker's pass is paused while their price is over the one at which they sent it.
import calls { Edit }
import server/scenarios
import ../share/money { Price }
import ./listing { Quote }
import ./main { play }
import ./offers
import ./wharf { Hand, arrives }

with scenarios

fn reprice(captain: Hand, id: Str, price: Price) {
  :selling(was) = captain.sees(id).standing else panic("it's their open offer")
  _ = captain.client.send(Server.offers.set_price(id, Edit.of(was, price)))
}

fn take_back(sender: Hand, id: Str, recipient: Hand) {
  sender.client.send(Server.offers.take_back(id, sender.id_of(recipient)))
}

fn is_withdrawn(person: Hand, id: Str) -> Bool { person.sees(id).standing == :gone(:withdrawn) }

test "a broker who is cut off and sent the offer again isn't bound at its new price" {
  play(() => {
    (ann, bo, cy) = (arrives("ann"), arrives("bo"), arrives("cy"))
    id = ann.posts(1_000, [bo])
    bo.passes(id, :fixed(50), [cy])
    as_it_was = cy.quote(id)
    take_back(ann, id, bo)
    reprice(ann, id, 900_000)
    ann.passes(id, none, [bo])

    expect bo.is_asked(id) == "900000.00 from ann"
    for quote in [as_it_was, Quote { ..as_it_was, price: 900_050 }] {
      expect cy.accepts(quote) fails e and e.message == "This offer has been withdrawn."
    }

    expect is_withdrawn(cy, id)
  })
}

test "a rise of one coin pauses a pass, which follows the price again at or under its limit" {
  play(() => {
    (ann, bo, cy) = (arrives("ann"), arrives("bo"), arrives("cy"))
    id = ann.posts(1_000, [bo])
    bo.passes(id, :fixed(50), [cy])
    reprice(ann, id, 1_000.01)
    expect is_withdrawn(cy, id)
    reprice(ann, id, 900)
    expect cy.is_asked(id) == "950.00 from bo"
    reprice(ann, id, 1_000)
    expect cy.is_asked(id) == "1050.00 from bo"

    cy.accepts(cy.quote(id))
    expect bo.sees(id).standing is :dealt(part)
      and part.bought?.neighbor.name == "ann"
      and part.bought?.price == some(1_000)
      and part.commission == 50
  })
}
