// What fits on a phone's screen. These run in Chromium, since they need a layout.
import test_tabs { BrowserTab, css }
import server/scenarios { TestClient, becomes_true, wait }
import ./arrivals { joined, joined_as, signed_in }
import ./contacts
import ./main { play }
import ./wharf { Hand, arrives, chain_of_three, introduce, space_to }

with scenarios, test_tabs

test "a long destination fits in its offer's heading" {
  play(() => {
    (ann, bo) = (arrives("ann"), arrives("bo"))
    id = ann.posts(1_000, [bo], space_to("Berbera/Bosaso/Mogadishu/Kismayo/Mombasa/Zanzibar"))
    tab = bo.views(id)
    tab.resize(390, 800)
    expect not tab.overflows_horizontally(css("h1, html"))
  })
}

// `holders` selects the element that has the destination, and each around it that could cut it off.
fn expect_readable(tab: BrowserTab, width: Int, destination: Str, holders: Str) {
  expect tab.texts(css(holders)).all(text => text.contains(destination))
  expect not tab.overflows_horizontally(css("html, {holders}"))
  expect tab.bounding_boxes(css(holders))
    .all(box => box.x >= 0.0 and box.x + box.width <= F64(width))
}

test "any destination can be read in full, on each screen and dialog that shows it" {
  set_time_limit(2m)
  destination = each(
    "W".repeat(60),
    "🚢".repeat(60),
    "Ras al-Khaimah, Bandar Abbas and then Mina Rashid (berth 12)",
  )
  width = each(320, 390, 1_280)
  play(() => {
    (ann, bo) = (arrives("ann"), arrives("bo"))
    id = ann.posts(1_000, [bo], space_to(destination))
    (anns, bos) = (ann.client.open_tab("/?shelf=own"), bo.client.open_tab("/"))
    for tab in [anns, bos] {
      tab.resize(width, 800)
      expect_readable(tab, width, destination, ".ticket, .ticket h2")
      tab.visit("/offers/{id}")
      expect_readable(tab, width, destination, "h1")
    }

    bos.click("Accept this offer")
    expect_readable(bos, width, destination, "dialog, dialog h2")
    bos.click("Accept")
    expect_readable(bos, width, destination, "h1")
    bos.visit("/?shelf=closed")
    expect_readable(bos, width, destination, ".ticket, .ticket h2")
    bos.visit("/deals")
    expect_readable(bos, width, destination, "div:has(> table), tbody, td.destination, .row-link")
  })
}

test "the largest bids fit on a phone, and leave room for the bidder's name" {
  set_time_limit(2m)
  play(() => {
    (ann, bo, cy) = (arrives("w".repeat(30)), arrives("bo"), arrives("m".repeat(30)))
    id = ann.posts(999_999_990, [bo])
    bo.passes(id, :fixed(9.99), [cy])
    cy.bids(id, 999_999_999.98)
    bo.carries(bo.bid_from(id, cy), 100_000_000)
    tab = bo.views(id)
    tab.click("Carry {cy.name}'s bid")
    tab.type("Your bid to {ann.name}, in AED", "0.01")
    for width in [320, 390] {
      tab.resize(width, 800)
      expect not tab.overflows_horizontally(css("html, .own-bid, .received, .received small"))
      expect tab.bounding_boxes(css(".received .who")).all(box => box.width >= 80.0)
    }
  })
}

// The page drops a click on a button that has just moved under the pointer.
test "a mark fits on a phone, and moves no button as it changes" {
  set_time_limit(2m)
  width = each(320, 390, 1_280)
  play(() => {
    (_, bo, cy, id) = chain_of_three()
    bo.passes(id, :fixed(50), [arrives("di")])
    tab = bo.views(id)
    tab.resize(width, 800)
    tab.hover("Take back from di")
    buttons = tab.bounding_boxes(css("main button"))
    cy.opens(id)
    expect becomes_true(3s, () => tab.is_visible("Opened Mar 1, 2027, 9:00 AM"))
    expect tab.bounding_boxes(css("main button")) == buttons
    expect not tab.overflows_horizontally(css("html, .sent, .mark"))
    tab.click("Take back from di")
    expect tab.is_visible("Take it back")
  })
}

test "a long name pushes no amount off a phone's screen" {
  set_time_limit(2m)
  name = each(Text("Venkatanarasimharajuvaripeta.Exports/Imports"), "W".repeat(100))
  play(() => {
    (ann, bo) = (arrives("ann"), Hand { name, client: joined_as(name, "bo@example.com") })
    bo.client.send(Server.contacts.ask("ann@example.com"))
    ann.client.send(Server.contacts.ask("bo@example.com"))
    id = bo.posts(1_000, [ann])
    tab = ann.views(id)
    tab.resize(320, 800)
    tab.click("Accept this offer")
    expect not tab.overflows_horizontally(css("html, dialog, dialog p"))
    tab.click("Accept")
    expect tab.is_visible("You owe {name} AED 1,000.00")
    expect not tab.overflows_horizontally(css("html, .handover, .settlement, .messages"))
    tab.visit("/deals")
    expect not tab.overflows_horizontally(css("html, div:has(> table)"))
  })
}

// ## Addresses

fn expect_on_screen(tab: BrowserTab, width: Int, target: Str) {
  expect tab.bounding_boxes(target).all(box => box.x >= 0.0 and box.x + box.width <= F64(width))
}

// `rows` selects the rows of a list, in which nothing may be cut off or have to be scrolled to.
fn expect_whole(tab: BrowserTab, width: Int, email: Str, rows: Str) {
  expect tab.count(css(rows), showing: email) == 1
  parts = css("{rows}, {rows} :is(div, span, small, bdi, button)")
  expect not tab.overflows_horizontally(css("html")) and not tab.overflows_horizontally(parts)
  expect_on_screen(tab, width, parts)
}

test "two people with one name can be told apart by their addresses" {
  set_time_limit(2m)
  width = each(320, 390)
  emails = ["ae", "example"].map(ending => "mohammed.almansoori@creekshipping.{ending}")
  play(() => {
    ann = joined("ann")
    for email in emails {
      joined_as("Mohammed Al Mansoori", email).send(Server.contacts.ask("ann@example.com"))
    }

    tab = ann.open_tab("/contacts")
    tab.resize(width, 800)
    expect tab.texts(css(".notable button")) == ["Accept", "Decline", "Accept", "Decline"]
    for email in emails { expect_whole(tab, width, email, ".notable li") }
    for _ in emails {
      tab.click(css(".notable li:first-child button", text: "Accept"))
      wait(1s)
    }

    for email in emails { expect_whole(tab, width, email, ".contacts li") }
    tab.visit("/post")
    tab.click("Send to")
    for email in emails { expect_whole(tab, width, email, "[role=option]") }
  })
}

// The first is as long as an address can be.
test "any address can be read in full, wherever it's shown and whatever its owner is called" {
  set_time_limit(3m)
  (name, email) = each(
    (Text("Bo"), "{"w".repeat(64)}@{"{"m".repeat(61)}.".repeat(3)}com"),
    ("W".repeat(100), "{"海".repeat(21)}@example.com"),
  )

  play(() => {
    (ann, cy, owner) = (arrives("ann"), arrives("cy"), joined_as(name, email))
    id = cy.posts(1_000, [ann])
    owner.send(Server.contacts.ask("ann@example.com"))
    cy.client.send(Server.contacts.ask(email))
    expect_whole_at_any_width(ann.client, "/contacts", email, ".notable li")
    expect_whole_at_any_width(cy.client, "/contacts", email, ".asked li")
    ann.client.send(Server.contacts.ask(email))
    expect_whole_at_any_width(ann.client, "/contacts", email, ".contacts li")
    expect_whole_at_any_width(ann.client, "/post", email, "[role=option]")
    expect_whole_at_any_width(ann.client, "/offers/{id}", email, "[role=option]")
    expect_whole_at_any_width(signed_in("admin"), "/people", email, ".list li")
  })
}

fn expect_whole_at_any_width(reader: TestClient, path: Str, email: Str, rows: Str) {
  tab = reader.open_tab(path)
  for width in [320, 390, 800, 1_280] {
    tab.resize(width, 800)
    if rows == "[role=option]" { tab.press_in("Send to", "down") }
    expect_whole(tab, width, email, rows)
  }

  tab.close()
}

test "addresses don't run into each other in a picker that's too long for the screen" {
  set_time_limit(2m)
  play(() => {
    ann = arrives("ann")
    for number in 0..12 {
      introduce(ann, arrives("mohammed.almansoori.of.creek.shipping.{number}"))
    }

    tab = ann.client.open_tab("/post")
    tab.resize(320, 480)
    tab.click("Send to")
    rows = tab.bounding_boxes(css("[role=option]"))
    for i, box in tab.bounding_boxes(css("[role=option] .address")) {
      expect rows[i].y <= box.y and box.y + box.height <= rows[i].y + rows[i].height
    }
  })
}
