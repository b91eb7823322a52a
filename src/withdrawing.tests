// Withdrawing an offer, taking it back from someone, and changing its price.
import calls { Edit, Seen }
import test_tabs { css }
import server/scenarios { becomes_true }
import ./arrivals { invited, signed_in }
import ./contacts
import ./main { play }
import ./offers
import ./people
import ./wharf { Hand, arrives, chain_of_three, introduce }

with scenarios

test "a withdrawn offer can't be accepted from an old screen" with test_tabs {
  play(() => {
    (ann, bo, cy, id) = chain_of_three()
    (tab, cys) = (ann.views(id), cy.views(id))
    cys.click("Accept this offer")
    cys.set_network(:offline)
    tab.click("Withdraw")
    tab.click("Withdraw it")
    expect tab.is_visible("Withdrawn")

    cys.click("Accept")
    cys.set_network(:ok)
    expect becomes_true(30s, () => cys.is_visible("This offer has been withdrawn."))
    expect [ann, bo, cy].all(person => person.sees(id).standing == :gone(:withdrawn))
  })
}

test "only the captain withdraws an offer or sets its price, and only while it's open" {
  play(() => {
    (ann, bo, cy) = (arrives("ann"), arrives("bo"), arrives("cy"))
    id = ann.posts(1_000, [bo])
    (withdraw, reprice) =
      (Server.offers.withdraw(id), Server.offers.set_price(id, Edit.of(1_000, 1)))
    expect bo.client.send(withdraw) fails e and e.message == "Only its captain can do that."
    expect bo.client.send(reprice) fails e and e.kind is :forbidden
    expect cy.client.send(withdraw) fails e and e.kind is :not_found

    bo.accepts(bo.quote(id))
    for call in [withdraw, Server.offers.take_back(id, ann.id_of(bo))] {
      expect ann.client.send(call) fails e and e.message.contains("already been accepted")
    }

    expect ann.client.send(reprice) fails e and e.message.contains("already been accepted")
  })
}

test "a broker takes an offer back, and the next best path takes over" with test_tabs {
  play(() => {
    (ann, bo, cy) = (arrives("ann"), arrives("bo"), arrives("cy"))
    (di, ed) = (arrives("di"), arrives("ed"))
    id = ann.posts(1_000, [bo, cy])
    bo.passes(id, :fixed(10), [di])
    cy.passes(id, :fixed(100), [di])
    di.passes(id, :percent(10), [ed])
    as_it_was = ed.quote(id)

    tab = bo.views(id)
    tab.click("Take back from di")
    tab.click("Take it back")
    expect tab.count(css(".sent li")) == 0 and di.is_asked(id) == "1100.00 from cy"
    expect ed.sees(id).standing == :gone(:withdrawn)
    di.passes(id, :percent(10), [ed])
    expect ed.is_asked(id) == "1210.00 from di"
    expect ed.accepts(as_it_was) fails e and e.code == "changed_elsewhere"

    // With the last path gone, it's withdrawn for everyone downstream, until it's sent again.
    ann.client.send(Server.offers.take_back(id, ann.id_of(cy)))
    expect ed.accepts(as_it_was) fails e and e.message == "This offer has been withdrawn."
    ann.passes(id, none, [di])
    expect ed.is_asked(id) == "1100.00 from di"
  })
}

test "the captain changes the price, and every price down the chain follows" with test_tabs {
  play(() => {
    (ann, bo, cy) = (arrives("ann"), arrives("bo"), arrives("cy"))
    id = ann.posts(1_000, [bo])
    bo.passes(id, :percent(10), [cy])
    tab = ann.views(id)
    tab.click("Change price")
    expect tab.has_text(css("form"), "A rise pauses brokers' passes until they agree to it.")
    tab.type("New price, in AED", "800")
    tab.click("Save")
    expect tab.texts(css(".big-price .amount")) == ["AED 800.00"]
    expect cy.is_asked(id) == "880.00 from bo"
    expect ann.client.send(Server.offers.set_price(id, Edit.of(1_000, 900))) fails _

    // A path that would cost more than a price can be isn't offered.
    _ = ann.client.send(Server.offers.set_price(id, Edit.of(800, 999_999_999)))
    expect cy.sees(id).standing == :gone(:withdrawn)
    expect bo.views(id).is_visible("Too high to offer")
  })
}

test "removing a contact takes back the open offers between the two, and leaves their deals" {
  play(() => {
    (ann, bo, cy) = (arrives("ann"), arrives("bo"), arrives("cy"))
    (anns, bos, sold) = (ann.posts(1_000, [bo]), bo.posts(500, [ann, cy]), ann.posts(700, [bo]))
    bo.passes(anns, :fixed(50), [cy])
    bo.accepts(bo.quote(sold))
    bo.client.send(Server.contacts.remove(bo.id_of(ann)))
    introduce(ann, bo)

    expect cy.sees(anns).standing == :gone(:withdrawn) and ann.sees(bos).standing is :gone(_)
    expect cy.is_asked(bos) == "500.00 from bo" and ann.sees(sold).standing is :dealt(_)
  })
}

test "no deal is made through someone whose account has been disabled" {
  play(() => {
    (ann, bo, cy) = (arrives("ann"), arrives("bo"), arrives("cy"))
    (anns, bos) = (ann.posts(1_000, [bo]), bo.posts(500, [cy]))
    bo.passes(anns, :fixed(50), [cy])
    quotes = [cy.quote(anns), cy.quote(bos)]
    signed_in("admin").send(Server.people.set_disabled(ann.id_of(bo), true))
    for quote in quotes {
      expect cy.accepts(quote) fails e and e.message == "This offer has been withdrawn."
    }
  })
}

test "disabling someone takes back what was sent to staff, and leaves the rest of the wharf alone" {
  play(() => {
    (ann, bo, cy) = (arrives("ann"), arrives("bo"), arrives("cy"))
    (clerk, (_, leaver_id)) =
      (Hand { name: "clerk", client: invited("clerk", :staff).0 }, invited("di"))
    (anns, clerks) = (ann.posts(1_000, [bo]), clerk.posts(500, [cy]))
    bo.passes(anns, :fixed(50), [cy, clerk])
    signed_in("admin").send(Server.people.set_disabled(leaver_id, true))
    expect clerk.sees(anns).standing == :gone(:withdrawn)
    expect cy.is_asked(anns) == "1050.00 from bo" and cy.is_asked(clerks) == "500.00 from clerk"

    bo.passes(anns, :fixed(50), [clerk])
    clerk.accepts(clerk.quote(anns))
  })
}

test "the question goes away if an offer is withdrawn while the trader is confirming"
    with test_tabs {
  play(() => {
    (ann, bo) = (arrives("ann"), arrives("bo"))
    id = ann.posts(1_000, [bo])
    tab = bo.views(id)
    tab.click("Accept this offer")
    ann.client.send(Server.offers.withdraw(id))
    expect becomes_true(5s, () => tab.count(css(".big-price")) == 0)
    expect tab.is_visible("Withdrawn") and not tab.is_visible("Accept")
    expect tab.has_text(css("body"), "This page changed before you could answer")
    expect bo.sees(id).standing == :gone(:withdrawn)
  })
}
