// The board and the form for posting, read back from the page.
import test_tabs { BrowserTab, css, role }
import server/scenarios { becomes_true, wait }
import ./browser { choose_contact }
import ./main { play }
import ./offer { Space }
import ./offers
import ./wharf { arrives, chain_of_three, introduce, reprice, space_to }

with scenarios, test_tabs

fn destinations(tab: BrowserTab) -> List<Text> { tab.texts(css(".ticket h2")) }

test "a captain posts an offer, and only the chosen contact gets it" {
  play(() => {
    (ann, bo, cy) = (arrives("ann"), arrives("bo"), arrives("cy"))
    introduce(ann, bo)
    introduce(ann, cy)
    (tab, bos) = (ann.client.open_tab("/"), bo.client.open_tab("/"))
    tab.click("Post an offer")
    tab.type("Destination", "Berbera")
    tab.type("Sails", "2027-03-04T06:30")
    tab.type("Space, in tonnes", "40")
    tab.type("Your price for all of it, in AED", "12000.505")
    tab.click("Post and send")
    expect tab.count(css(".field-error")) == 1
    tab.type("Your price for all of it, in AED", "12,000.50")
    tab.click("Post and send")
    expect tab.is_visible("Choose at least one contact.")
    choose_contact(tab, "bo")
    tab.click("Post and send")
    expect tab.texts(css("h1")) == ["40 tonnes to Berbera"]

    expect becomes_true(3s, () => destinations(bos) == ["Berbera"])
    expect bos.texts(css(".ticket .amount")) == ["AED 12,000.50"]
    expect bos.is_visible("AED 300.01 a tonne") and bos.is_visible("From ann")
    expect bos.has_text(css(".ticket"), "Mar 4, 2027, 6:30")
    expect cy.client.open_tab("/").is_visible("Nothing is on offer to you")
  })
}

fn post(tab: BrowserTab, destination: Str, tonnes: Str, details: Str) {
  tab.type("Destination", destination)
  tab.type("Space, in tonnes", tonnes)
  tab.type("Details", details)
  tab.click("Post and send")
}

test "a destination, a space or details that are too large are explained, and the largest post" {
  play(() => {
    (ann, bo) = (arrives("ann"), arrives("bo"))
    introduce(ann, bo)
    tab = ann.client.open_tab("/post")
    tab.type("Sails", "2027-03-04T06:30")
    tab.type("Your price for all of it, in AED", "1000")
    choose_contact(tab, "bo")
    post(tab, "a".repeat(61), "40", "")
    expect tab.texts(css(".field-error")) == ["Enter a destination of up to 60 characters."]
    for tonnes in ["0", "100000"] {
      post(tab, "Sur", tonnes, "")
      expect tab.texts(css(".field-error")) == ["Enter a whole number of tonnes, from 1 to 99,999."]
    }

    post(tab, "Sur", "40", "a".repeat(501))
    expect tab.texts(css(".field-error")) == ["Keep the details to 500 characters."]
    expect ann.client.send(Server.offers.board()).is_empty()

    (destination, details) = ("é".repeat(60), "é".repeat(500))
    post(tab, destination, "99999", details)
    expect bo.client.send(Server.offers.board()) is [posted]
      and posted.space == Space { ..posted.space, destination, tonnes: 99_999, details }
  })
}

test "someone with no contacts is told to add one before posting" {
  play(() => {
    expect arrives("ann").client.open_tab("/post").is_visible("You need a contact first")
  })
}

test "the board keeps received, own and closed offers apart, and can be searched and sorted" {
  play(() => {
    (ann, bo, cy, di) = (arrives("ann"), arrives("bo"), arrives("cy"), arrives("di"))
    sur = ann.posts(900, [bo, cy], space_to("Sur", "2027-03-09T06:00:00Z"))
    bo.passes(sur, :fixed(50), [di])
    cy.passes(sur, :percent(2), [di])
    wait(1m)
    _ = bo.posts(1_000, [di], space_to("Bosaso", "2027-03-03T06:00:00Z"))
    wait(1m)
    _ = cy.posts(2_000, [di], space_to("Aden", "2027-03-05T06:00:00Z"))
    _ = bo.posts(700, [di], space_to("Mukalla", "2027-03-01T09:30:00Z"))
    _ = di.posts(500, [bo, cy], space_to("Salalah"))
    wait(1h)

    tab = di.client.open_tab("/")
    expect tab.texts(role(:tab)) == ["Offered to you (3)", "Your offers (1)", "Closed (1)"]
    expect destinations(tab) == ["Bosaso", "Aden", "Sur"]
    tab.type("Order", "newest")
    expect destinations(tab) == ["Aden", "Bosaso", "Sur"]
    tab.type("Order", "price")
    expect tab.texts(css(".ticket .amount")) == ["AED 918.00", "AED 1,000.00", "AED 2,000.00"]
    expect tab.texts(css(".ticket .source")) == ["From cy", "From bo", "From cy"]
    tab.type("Search", "bos")
    expect destinations(tab) == ["Bosaso"]
    tab.type("Search", "")

    tab.click("Your offers (1)")
    expect destinations(tab) == ["Salalah"] and tab.is_visible("Sent to 2 contacts")
    tab.click("Closed (1)")
    expect destinations(tab) == ["Mukalla"] and tab.is_visible("Sailed")
  })
}

test "a search finds an offer by its details or its seller, and not by anyone further up" {
  play(() => {
    (ann, bo, cy, di) = (arrives("ann"), arrives("bo"), arrives("cy"), arrives("di"))
    sur = ann.posts(1_000, [bo], Space { ..space_to("Sur"), details: "No livestock" })
    bo.passes(sur, :fixed(50), [cy])
    _ = di.posts(700, [cy], space_to("Aden"))
    tab = cy.client.open_tab("/")
    for (search, found) in [("LIVESTOCK", "Sur"), ("bo", "Sur"), ("di", "Aden")] {
      tab.type("Search", search)
      expect destinations(tab) == [found]
    }

    tab.type("Search", "ann")
    expect tab.is_visible("Nothing matches that search") and destinations(tab).is_empty()
  })
}

test "an offer that comes back from a pause keeps its place under Newest first" {
  play(() => {
    (ann, bo, cy, di) = (arrives("ann"), arrives("bo"), arrives("cy"), arrives("di"))
    sur = ann.posts(1_000, [bo], space_to("Sur"))
    bo.passes(sur, :fixed(50), [cy])
    wait(10m)
    _ = di.posts(700, [cy], space_to("Aden"))
    wait(10m)
    reprice(ann, sur, 1_100)
    (bos, cys) = (bo.client.open_tab("/"), cy.client.open_tab("/"))
    expect bos.is_visible("1 pass paused") and destinations(cys) == ["Aden"]

    bos.click("Sur")
    bos.click("Send again to cy")
    cys.type("Order", "newest")
    expect becomes_true(3s, () => destinations(cys) == ["Aden", "Sur"])
    expect cys.texts(css(".ticket .amount")) == ["AED 700.00", "AED 1,150.00"]
  })
}

test "the board marks the offers that have bids waiting, and its tabs count them" {
  play(() => {
    (ann, bo, cy, berbera) = chain_of_three()
    di = arrives("di")
    bo.passes(berbera, :fixed(50), [di])
    _ = ann.posts(700, [bo], space_to("Aden"))
    sur = bo.posts(500, [cy], space_to("Sur", "2027-03-01T10:00:00Z"))
    tab = bo.client.open_tab("/")
    expect tab.count(css(".new-count, .bids")) == 0

    cy.bids(berbera, 950)
    di.bids(berbera, 980)
    expect becomes_true(5s, () => tab.texts(css("nav .new-count")) == ["1 with bids"])
    expect tab.texts(css(".ticket:has(.bids) h2")) == ["Berbera"] and destinations(tab).size == 2
    for other in [ann, cy] {
      expect other.client.open_tab("/").count(css(".new-count, .bids")) == 0
    }

    cy.bids(sur, 400)
    tab.visit("/?shelf=own")
    expect tab.texts(css("nav .new-count")) == ["2 with bids"]
    expect tab.texts(role(:tab))
      == ["Offered to you (2) 1 with bids", "Your offers (1) 1 with bids", "Closed (0)"]
    expect tab.texts(css(".ticket .bids")) == ["Bids waiting for you"]

    // One sails, and the other is taken.
    wait(1h)
    cy.accepts(cy.quote(berbera))
    tab.visit("/?shelf=closed")
    expect tab.count(css("nav a[href='/'] .new-count, .bids")) == 0
  })
}
