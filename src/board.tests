// The board and the form for posting, read back from the page.
import test_tabs { BrowserTab, css, role }
import server/scenarios { becomes_true, wait }
import ./main { play }
import ./wharf { arrives, introduce, opening, space_to }

with scenarios, test_tabs

pub fn choose_contact(tab: BrowserTab, name: Str) {
  tab.type("Send to", name)
  tab.click(css("[role=option] span", text: name))
}

fn destinations(tab: BrowserTab) -> List<Text> { tab.texts(css(".ticket h2")) }

test "a captain posts an offer, and only the chosen contact gets it" {
  play(() => {
    (ann, bo, cy) = (arrives("ann"), arrives("bo"), arrives("cy"))
    introduce(ann, bo)
    introduce(ann, cy)
    (tab, bos) = (ann.client.open_tab("/"), bo.client.open_tab("/"))
    tab.click("Post an offer")
    tab.type("Destination", "Berbera")
    tab.type("Sails", "2027-03-04T06:30")
    tab.type("Space, in tonnes", "40")
    tab.type("Your price for all of it, in AED", "12000.505")
    tab.click("Post and send")
    expect tab.count(css(".field-error")) == 1
    tab.type("Your price for all of it, in AED", "12,000.50")
    tab.click("Post and send")
    expect tab.is_visible("Choose at least one contact.")
    choose_contact(tab, "bo")
    tab.click("Post and send")
    expect tab.texts(css("h1")) == ["40 tonnes to Berbera"]

    expect becomes_true(3s, () => destinations(bos) == ["Berbera"])
    expect bos.texts(css(".ticket .amount")) == ["AED 12,000.50"]
    expect bos.is_visible("AED 300.01 a tonne") and bos.is_visible("From ann")
    expect bos.has_text(css(".ticket"), "Mar 4, 2027, 6:30")
    expect cy.client.open_tab("/").is_visible("Nothing is on offer to you")
  })
}

test "someone with no contacts is told to add one before posting" {
  play(() => {
    expect arrives("ann").client.open_tab("/post").is_visible("You need a contact first")
  })
}

test "the board keeps received, own and closed offers apart, and can be searched and sorted" {
  play(() => {
    (ann, bo, cy, di) = (arrives("ann"), arrives("bo"), arrives("cy"), arrives("di"))
    sur = ann.posts(900, [bo, cy], space_to("Sur", "2027-03-09T06:00:00Z"))
    bo.passes(sur, :fixed(50), [di])
    cy.passes(sur, :percent(2), [di])
    wait(1m)
    _ = bo.posts(1_000, [di], space_to("Bosaso", "2027-03-03T06:00:00Z"))
    wait(1m)
    _ = cy.posts(2_000, [di], space_to("Aden", "2027-03-05T06:00:00Z"))
    _ = bo.posts(700, [di], space_to("Mukalla", "2027-03-01T09:30:00Z"))
    _ = di.posts(500, [bo, cy], space_to("Salalah"))
    wait(1h)

    tab = di.client.open_tab("/")
    expect tab.texts(role(:tab)) == ["Offered to you (3)", "Your offers (1)", "Closed (1)"]
    expect destinations(tab) == ["Bosaso", "Aden", "Sur"]
    tab.type("Order", "newest")
    expect destinations(tab) == ["Aden", "Bosaso", "Sur"]
    tab.type("Order", "price")
    expect tab.texts(css(".ticket .amount")) == ["AED 918.00", "AED 1,000.00", "AED 2,000.00"]
    expect tab.texts(css(".ticket .source")) == ["From cy", "From bo", "From cy"]
    tab.type("Search", "bos")
    expect destinations(tab) == ["Bosaso"]
    tab.type("Search", "")

    tab.click("Your offers (1)")
    expect destinations(tab) == ["Salalah"] and tab.is_visible("Sent to 2 contacts")
    tab.click("Closed (1)")
    expect destinations(tab) == ["Mukalla"] and tab.is_visible("Sailed")
  })
}

test "the board marks the offers that have bids waiting, and its tabs count them" {
  play(() => {
    (ann, bo, cy, berbera) = opening()
    di = arrives("di")
    bo.passes(berbera, :fixed(50), [di])
    _ = ann.posts(700, [bo], space_to("Aden"))
    sur = bo.posts(500, [cy], space_to("Sur", "2027-03-01T10:00:00Z"))
    tab = bo.client.open_tab("/")
    expect tab.count(css(".new-count, .bids")) == 0

    cy.bids(berbera, 950)
    di.bids(berbera, 980)
    expect becomes_true(5s, () => tab.texts(css("nav .new-count")) == ["1 with bids"])
    expect tab.texts(css(".ticket:has(.bids) h2")) == ["Berbera"] and destinations(tab).size == 2
    for other in [ann, cy] {
      expect other.client.open_tab("/").count(css(".new-count, .bids")) == 0
    }

    cy.bids(sur, 400)
    tab.visit("/?shelf=own")
    expect tab.texts(css("nav .new-count")) == ["2 with bids"]
    expect tab.texts(role(:tab))
      == ["Offered to you (2) 1 with bids", "Your offers (1) 1 with bids", "Closed (0)"]
    expect tab.texts(css(".ticket .bids")) == ["Bids waiting for you"]

    // One sails, and the other is taken.
    wait(1h)
    cy.accepts(cy.quote(berbera))
    tab.visit("/?shelf=closed")
    expect tab.count(css("nav a[href='/'] .new-count, .bids")) == 0
  })
}
