// Accepting an offer, with everything that can come between the screen and the server.
import calls { Seen }
import test_tabs { css }
import server/scenarios { becomes_true, kill, start, wait }
import ./main { play }
import ./offers
import ./wharf { arrives, chain_of_three, space_to }

with scenarios

test "only those in the cheapest chain are in the deal" {
  play(() => {
    (ann, bo, cy, di) = (arrives("ann"), arrives("bo"), arrives("cy"), arrives("di"))
    id = ann.posts(1_000, [bo, cy])
    bo.passes(id, :fixed(50), [di])
    cy.passes(id, :percent(2), [di])
    bos_quote = bo.quote(id)
    di.accepts(di.quote(id))
    expect [ann, cy, di].all(person => person.sees(id).standing is :dealt(_))
    expect bo.sees(id).standing == :gone(:taken)
    expect bo.accepts(bos_quote) fails e and e.message == "This offer has already been accepted."
    expect bo.passes(id, :fixed(1), [di]) fails e and e.message.contains("already been accepted")
  })
}

test "nobody accepts at a price or from a seller that they haven't been offered" {
  play(() => {
    (ann, bo, cy, id) = chain_of_three()
    di = arrives("di")
    as_it_was = cy.quote(id)
    expect cy.accepts(bo.quote(id)) fails e and e.code == "changed_elsewhere"
    expect di.accepts(as_it_was) fails e and e.kind is :not_found
    expect ann.accepts(as_it_was) fails e and e.message == "You can't accept your own offer."

    bo.passes(id, :fixed(50.01), [cy])
    expect cy.accepts(as_it_was) fails e
      and e.message.contains("The price or the seller has changed")
    cy.accepts(cy.quote(id))
  })
}

test "a trader is asked again if only the seller has changed, and then owes the new one" {
  play(() => {
    (ann, bo, cy, di) = (arrives("ann"), arrives("bo"), arrives("cy"), arrives("di"))
    id = ann.posts(1_000, [bo, cy])
    bo.passes(id, :fixed(50), [di])
    cy.passes(id, :percent(5), [di])
    from_bo = di.quote(id)
    bo.client.send(Server.offers.take_back(id, bo.id_of(di)))
    expect di.is_asked(id) == "1050.00 from cy" and from_bo.price == 1_050
    expect di.accepts(from_bo) fails e and e.code == "changed_elsewhere"

    di.accepts(di.quote(id))
    expect di.sees(id).standing is :dealt(part) and part.bought?.neighbor.name == "cy"
  })
}

test "an offer can't be accepted once its boat has sailed" {
  play(() => {
    (ann, bo) = (arrives("ann"), arrives("bo"))
    quote = bo.quote(ann.posts(1_000, [bo], space_to("Sur", "2027-03-01T10:00:00Z")))
    wait(1h)
    expect bo.accepts(quote) fails e and e.message == "This boat has sailed."
  })
}

test "an acceptance is saved once, even if the server crashes or its disk fails" {
  play(() => {
    (ann, bo, cy) = (arrives("ann"), arrives("bo"), arrives("cy"))
    id = ann.posts(1_000, [bo, cy])
    (accept, cys_quote) = (Server.offers.accept(Seen.of(bo.quote(id))), cy.quote(id))
    same_call = bo.client.with_header("idempotency-key", "accept")
    _ = simulate(() => same_call.post_call(accept))
    same_call.send(accept)
    kill()
    start([])
    expect bo.sees(id).standing is :dealt(_)
    expect cy.accepts(cys_quote) fails e and e.message == "This offer has already been accepted."
  })
}

// ## Through the page

test "a trader's acceptance goes through, whatever the network does" with test_tabs {
  play(() => {
    (ann, bo) = (arrives("ann"), arrives("bo"))
    id = ann.posts(1_000, [bo])
    tab = bo.views(id)
    tab.click("Accept this offer")
    expect tab.is_visible("You'll owe ann AED 1,000.00. This can't be undone.")
    tab.set_network(each(:lost_request(1), :lost_reply(1), :repeat(5s)))
    tab.click("Accept")
    wait(45s)
    expect bo.sees(id).standing is :dealt(_) and not tab.is_visible("Accept this offer")
    expect not tab.has_text(css("body"), "already been accepted")
  })
}

test "a trader who is a moment too late is told so" with test_tabs {
  play(() => {
    (ann, bo, cy) = (arrives("ann"), arrives("bo"), arrives("cy"))
    id = ann.posts(1_000, [bo, cy])
    tab = cy.views(id)
    tab.click("Accept this offer")
    tab.set_network(:late_request(2s))
    tab.click("Accept")
    bo.accepts(bo.quote(id))
    expect becomes_true(10s, () => tab.is_visible("This offer has already been accepted."))
    expect becomes_true(10s, () => tab.is_visible("Taken"))
  })
}

test "a price that rises while the trader is confirming isn't accepted" with test_tabs {
  play(() => {
    (_, bo, cy, id) = chain_of_three()
    tab = cy.views(id)
    tab.click("Accept this offer")
    bo.passes(id, :fixed(500), [cy])
    wait(5s)
    tab.click("Accept")
    expect tab.has_text(css("body"), "has changed") and cy.sees(id).standing is :offered(_)

    tab.click("Accept this offer")
    expect tab.is_visible("You'll owe bo AED 1,500.00. This can't be undone.")
    tab.click("Accept")
    expect cy.sees(id).standing is :dealt(_)
  })
}
