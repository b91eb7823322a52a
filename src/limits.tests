// A broker's pass is paused while their price is over the one at which they sent it.
import calls { Edit, Seen }
import test_tabs { css, role }
import server/scenarios { becomes_true, wait }
import ../share/money { Price }
import ./browser { choose_contact }
import ./listing { Quote }
import ./main { play }
import ./offers
import ./wharf { Hand, arrives, chain_of_three, introduce, reprice, take_back }

with scenarios

fn is_withdrawn(person: Hand, id: Str) -> Bool { person.sees(id).standing == :gone(:withdrawn) }

// As in "cy: paused at 1000.00".
fn passes_of(person: Hand, id: Str) -> List<Text> {
  person.sees(id).sent.map(sent => {
    limit = sent.limit.map(it => " at {it}") else ""
    "{sent.to.name}: {if sent.is_paused { "paused" } else { "live" }}{limit}"
  })
}

test "a broker who is cut off and sent the offer again isn't bound at its new price" {
  play(() => {
    (ann, bo, cy, id) = chain_of_three()
    as_it_was = cy.quote(id)
    take_back(ann, id, bo)
    reprice(ann, id, 900_000)
    ann.passes(id, none, [bo])

    expect bo.is_asked(id) == "900000.00 from ann"
    expect passes_of(bo, id) == ["cy: paused at 1000.00"] and passes_of(ann, id) == ["bo: live"]
    for quote in [as_it_was, Quote { ..as_it_was, price: 900_050 }] {
      expect cy.accepts(quote) fails e and e.message == "This offer has been withdrawn."
    }

    expect is_withdrawn(cy, id)
  })
}

test "a rise of one coin pauses a pass, which follows the price again at or under its limit" {
  play(() => {
    (ann, bo, cy, id) = chain_of_three()
    reprice(ann, id, 1_000.01)
    expect is_withdrawn(cy, id)
    reprice(ann, id, 900)
    expect cy.is_asked(id) == "950.00 from bo"
    reprice(ann, id, 1_000)
    expect cy.is_asked(id) == "1050.00 from bo"

    cy.accepts(cy.quote(id))
    expect bo.sees(id).standing is :dealt(part)
      and part.bought?.neighbor.name == "ann"
      and part.bought?.price == some(1_000)
      and part.commission == 50
  })
}

test "a rise goes down a chain one broker at a time, as each agrees to it" {
  play(() => {
    (ann, bo, cy, di) = (arrives("ann"), arrives("bo"), arrives("cy"), arrives("di"))
    id = ann.posts(1_000, [bo])
    bo.passes(id, :percent(5), [di])
    di.passes(id, :fixed(20), [cy])
    expect cy.is_asked(id) == "1070.00 from di"
    reprice(ann, id, 1_200)
    expect is_withdrawn(di, id) and is_withdrawn(cy, id) and passes_of(di, id).is_empty()

    bo.passes(id, :percent(5), [di])
    expect di.is_asked(id) == "1260.00 from bo" and passes_of(di, id) == ["cy: paused at 1050.00"]
    expect is_withdrawn(cy, id)
    di.passes(id, :fixed(20), [cy])
    expect cy.is_asked(id) == "1280.00 from di"
  })
}

test "losing their cheapest source pauses a broker's pass, and the next best path takes over" {
  play(() => {
    (ann, bo, cy, di) = (arrives("ann"), arrives("bo"), arrives("cy"), arrives("di"))
    id = ann.posts(1_000, [bo, di])
    di.passes(id, :fixed(100), [bo])
    di.passes(id, :fixed(200), [cy])
    bo.passes(id, :fixed(50), [cy])
    expect cy.is_asked(id) == "1050.00 from bo"

    take_back(ann, id, bo)
    expect bo.is_asked(id) == "1100.00 from di" and passes_of(bo, id) == ["cy: paused at 1000.00"]
    expect cy.is_asked(id) == "1200.00 from di"
    bo.passes(id, :fixed(50), [cy])
    expect cy.is_asked(id) == "1150.00 from bo"
  })
}

test "a pass is live again when the offer returns to its broker within the limit" {
  play(() => {
    (ann, bo, cy, id) = chain_of_three()
    take_back(ann, id, bo)
    ann.passes(id, none, [bo])
    expect cy.is_asked(id) == "1050.00 from bo"
  })
}

test "sending it again sets only that pass's limit, even lower, and keeps its place in a tie" {
  play(() => {
    (ann, bo, cy, di) = (arrives("ann"), arrives("bo"), arrives("cy"), arrives("di"))
    id = ann.posts(1_000, [bo, di])
    bo.passes(id, :fixed(50), [cy, di])
    di.passes(id, :fixed(50), [cy])
    reprice(ann, id, 900)
    bo.passes(id, :fixed(50), [cy])
    reprice(ann, id, 950)
    expect passes_of(bo, id) == ["cy: paused at 900.00", "di: live at 1000.00"]
    expect cy.is_asked(id) == "1000.00 from di"
    bo.passes(id, :fixed(50), [cy])
    expect cy.is_asked(id) == "1000.00 from bo"
  })
}

// ## Old screens

test "a broker can't send without their present price, though a captain needs none" {
  play(() => {
    (ann, bo, cy, id) = chain_of_three()
    reprice(ann, id, 1_200.05)
    seen: Price? = each(some(1_000), some(1_200.06), none)
    sending = Server.offers.send(id, Seen.of(seen), :fixed(50), [bo.id_of(cy)])
    expect bo.client.send(sending) fails e
      and e.message == "Nothing was sent. Your price is now AED 1,200.05."
    expect passes_of(bo, id) == ["cy: paused at 1000.00"]

    ann.passes(id, none, [cy])
    expect cy.is_asked(id) == "1200.05 from ann"
  })
}

test "a pass from an old screen is refused, and the broker is shown the new price" with test_tabs {
  (price, shown): (Price, Str) = each((1_200, "AED 1,200.00"), (900, "AED 900.00"))
  play(() => {
    (ann, bo, cy) = (arrives("ann"), arrives("bo"), arrives("cy"))
    introduce(bo, cy)
    id = ann.posts(1_000, [bo])
    tab = bo.views(id)
    tab.type("Your commission, in percent", "5")
    choose_contact(tab, "cy")
    tab.set_network(:offline)
    reprice(ann, id, price)
    expect tab.texts(css(".big-price .amount")) == ["AED 1,000.00"]
    tab.click(role(:button, "Pass it on"))
    tab.set_network(:ok)

    expect becomes_true(30s, () => tab.is_visible("Nothing was sent. Your price is now {shown}."))
    expect becomes_true(5s, () => tab.texts(css(".big-price .amount")) == [shown])
    expect cy.client.send(Server.offers.board()).is_empty()
    tab.click(role(:button, "Pass it on"))
    expect passes_of(bo, id) == ["cy: live at {price}"]
  })
}

test "a price that changes while a broker fills in the form stops their next press" with test_tabs {
  play(() => {
    (ann, bo, cy) = (arrives("ann"), arrives("bo"), arrives("cy"))
    introduce(bo, cy)
    id = ann.posts(1_000, [bo])
    tab = bo.views(id)
    tab.type("Your commission, in percent", "5")
    choose_contact(tab, "cy")
    reprice(ann, id, 1_200)
    wait(5s)
    tab.click(role(:button, "Pass it on"))
    expect tab.has_text(css("body"), "changed") and passes_of(bo, id).is_empty()
    expect tab.texts(css(".reckoning dd")) == ["AED 1,200.00", "AED 60.00", "AED 1,260.00"]

    tab.click(role(:button, "Pass it on"))
    expect cy.is_asked(id) == "1260.00 from bo"
  })
}

// ## What a broker is shown

test "a broker finds a pause on their board, and sends a pass again or takes it back"
    with test_tabs {
  play(() => {
    (ann, bo, cy) = (arrives("ann"), arrives("bo"), arrives("cy"))
    (di, ed) = (arrives("di"), arrives("ed"))
    id = ann.posts(1_000, [bo])
    bo.passes(id, :percent(5), [cy])
    reprice(ann, id, 1_100)
    bo.passes(id, :fixed(20), [di])
    reprice(ann, id, 1_200)
    bo.passes(id, :fixed(30), [ed])

    tab = bo.client.open_tab("/")
    expect tab.texts(css(".ticket footer .badge")) == ["2 passes paused"]
    tab.click("Berbera")
    expect tab.has_text(css("main"), "You have a paused pass.")
    expect tab.texts(css(".pause span")) == [
      "Paused. Its limit is AED 1,000.00, and your price is now AED 1,200.00.",
      "Paused. Its limit is AED 1,100.00, and your price is now AED 1,200.00.",
    ]

    expect tab.texts(css(".sent .limit")) == ["Limit: AED 1,200.00"]
    expect tab.texts(css(".sent .amount")) == ["AED 1,260.00", "AED 1,220.00", "AED 1,230.00"]
    for other in [ann, cy, ed] {
      for path in [Text("/"), "/offers/{id}"] {
        screen = other.client.open_tab(path).screen().lower_ascii()
        expect not screen.contains("pause") and not screen.contains("limit")
      }
    }

    tab.click("Send again to cy")
    expect cy.is_asked(id) == "1260.00 from bo" and is_withdrawn(di, id)
    tab.click("Take back from di")
    tab.click("Take it back")
    expect tab.count(css(".alert")) == 0
    expect passes_of(bo, id) == ["cy: live at 1200.00", "ed: live at 1200.00"]
    tab.click("Board")
    expect tab.texts(css(".ticket footer .badge")) == ["Sent to 2"]
  })
}

test "on an open screen, sending again takes one press, unless the price has moved once more"
    with test_tabs {
  play(() => {
    (ann, bo, cy, di) = (arrives("ann"), arrives("bo"), arrives("cy"), arrives("di"))
    id = ann.posts(1_000, [bo])
    bo.passes(id, :fixed(50), [cy, di])
    tab = bo.views(id)
    reprice(ann, id, 1_200)
    wait(5s)
    tab.click("Send again to cy")
    expect cy.is_asked(id) == "1250.00 from bo"

    reprice(ann, id, 900_000)
    wait(5s)
    tab.click("Send again to di")
    expect passes_of(bo, id) == ["cy: paused at 1200.00", "di: paused at 1000.00"]
    tab.click("Send again to di")
    expect di.is_asked(id) == "900050.00 from bo"
  })
}

test "a paused pass to the broker's own seller can only be taken back" with test_tabs {
  play(() => {
    (ann, bo, di) = (arrives("ann"), arrives("bo"), arrives("di"))
    id = ann.posts(1_000, [bo, di])
    bo.passes(id, :fixed(50), [di])
    di.passes(id, :fixed(100), [bo])
    take_back(ann, id, bo)
    tab = bo.views(id)
    expect tab.has_text(css(".pause"), "It can't go back to whoever is offering it to you.")
    expect not tab.is_visible("Send again to di") and tab.is_visible("Take back from di")
  })
}
