// Posting offers and passing them on, by calling the server as anyone could.
import server/scenarios { wait }
import ./main { play }
import ./wharf { arrives, chain_of_three, introduce, space_to }

with scenarios

test "a trader who is reached along several paths has one entry, at the best price" {
  play(() => {
    (ann, bo, cy, di) = (arrives("ann"), arrives("bo"), arrives("cy"), arrives("di"))
    id = ann.posts(1_000, [bo, cy])
    bo.passes(id, :fixed(50), [di])
    expect di.is_asked(id) == "1050.00 from bo"
    cy.passes(id, :percent(2.5), [di])
    expect di.is_asked(id) == "1025.00 from cy"
    expect di.client.send(Server.offers.board()).map(it => copy it.id) == [id]
  })
}

test "when a broker is offered a better price, so are their contacts" {
  play(() => {
    (ann, bo, cy, di) = (arrives("ann"), arrives("bo"), arrives("cy"), arrives("di"))
    id = ann.posts(1_000, [bo])
    bo.passes(id, :fixed(200), [cy])
    cy.passes(id, :percent(10), [di])
    expect di.is_asked(id) == "1320.00 from cy"
    ann.passes(id, none, [cy])
    expect di.is_asked(id) == "1100.00 from cy"
  })
}

test "sending it again replaces the commission, and keeps its place in a tie" {
  play(() => {
    (ann, bo, cy, di) = (arrives("ann"), arrives("bo"), arrives("cy"), arrives("di"))
    id = ann.posts(1_000, [bo, cy])
    bo.passes(id, :fixed(10), [di])
    cy.passes(id, :fixed(30), [di])
    bo.passes(id, :percent(3), [di, di])
    expect di.is_asked(id) == "1030.00 from bo" and bo.sees(id).sent.size == 1
  })
}

test "an offer that comes round to its captain changes nothing" {
  play(() => {
    (ann, _, cy, id) = chain_of_three()
    before = ann.client.send(Server.offers.board())
    cy.passes(id, :fixed(5), [ann])
    expect ann.client.send(Server.offers.board()) == before
  })
}

test "a mistake in passing an offer on is explained" {
  play(() => {
    (ann, bo, cy, di) = (arrives("ann"), arrives("bo"), arrives("cy"), arrives("di"))
    id = ann.posts(999_999_000, [bo])
    expect bo.passes(id, none, [cy]) fails e and e.message == "Add your commission."
    expect bo.passes(id, :fixed(5), []) fails e and e.message == "Choose at least one contact."
    expect bo.passes(id, :fixed(5), [ann]) fails e
      and e.message.contains("can't pass an offer back")
    expect bo.passes(id, :percent(1), [cy]) fails e and e.message.contains("would be too high")
    expect ann.passes(id, :fixed(5), [cy]) fails e and e.message.contains("your own offer")

    introduce(cy, di)
    expect bo.client.send(Server.offers.send(id, bo.seen_price(id), :fixed(5), [
      cy.id_of(di),
    ])) fails e and e.message == "You can only send an offer to your own contacts."
  })
}

test "someone who wasn't sent an offer can't see it or pass it on" {
  play(() => {
    (ann, bo, cy) = (arrives("ann"), arrives("bo"), arrives("cy"))
    id = ann.posts(1_000, [bo])
    expect cy.passes(id, :fixed(5), [bo]) fails e and e.kind is :not_found
    expect cy.sees(id) fails e and e.kind is :not_found
    expect cy.client.send(Server.offers.board()).is_empty()
  })
}

test "a boat has to sail in the coming year, and its offer ends when it does" {
  play(() => {
    (ann, bo, cy) = (arrives("ann"), arrives("bo"), arrives("cy"))
    for sails_at in ["2027-03-01T08:59:00Z", "2028-03-03T00:00:00Z", "9999-12-31T00:00:00Z"] {
      expect ann.posts(1_000, [bo], space_to("Sur", sails_at)) fails e
        and e.message.contains("still to come")
    }

    id = ann.posts(1_000, [bo], space_to("Sur", "2027-03-01T10:00:00Z"))
    wait(1h)
    expect bo.sees(id).standing == :gone(:sailed)
    expect bo.passes(id, :fixed(5), [cy]) fails e and e.message == "This boat has sailed."
    wait(24h * 6)
    expect bo.client.send(Server.offers.board()).size == 1
    wait(24h)
    expect bo.client.send(Server.offers.board()).is_empty()
  })
}
