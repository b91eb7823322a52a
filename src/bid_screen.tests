// Bidding and answering bids, through an offer's screen.
import test_tabs { BrowserTab, css, role }
import server/scenarios { becomes_true, wait }
import ./browser { choose_contact }
import ./main { play }
import ./wharf { arrives, carried, chain_of_three, introduce, reprice }

with scenarios, test_tabs

fn bid(tab: BrowserTab, amount: Str) {
  tab.type("Your bid, in AED", amount)
  tab.click("Bid")
}

fn shows_bid(tab: BrowserTab, amount: Str, status: Str) -> Bool {
  becomes_true(5s, () => tab.texts(css(".progress > span")) == [amount, status])
}

test "a bidder is told that a bid is firm, and sees what becomes of theirs" {
  play(() => {
    (ann, bo, cy, id) = chain_of_three()
    tab = cy.views(id)
    expect tab.has_text(css(".own-bid"), "A bid is firm. Accepting it makes the deal")
    bid(tab, "0.00")
    expect tab.is_visible("Enter an amount from 0.01 to 999,999,999.99.")
    bid(tab, "1,050.00")
    expect tab.is_visible("Bid less than your price of AED 1,050.00.")
    bid(tab, "950")
    expect shows_bid(tab, "AED 950.00 to bo", "Waiting") and tab.value("Your bid, in AED") == ""

    // Carrying it changes nothing here.
    screen = tab.screen()
    bo.carries(bo.bid_from(id, cy), 920)
    wait(5s)
    expect tab.screen() == screen

    bo.declines(bo.bid_from(id, cy))
    expect shows_bid(tab, "AED 950.00 to bo", "Declined")
      and not tab.is_visible("Withdraw your bid")
    bid(tab, "960")
    tab.click("Withdraw your bid")
    expect tab.count(css(".progress")) == 0 and bo.bids_received(id).is_empty()
    bid(tab, "970")
    reprice(ann, id, 990)
    expect shows_bid(tab, "AED 970.00 to bo", "Lapsed")
    expect ann.views(id).count(css(".own-bid")) == 0
  })
}

test "someone with nobody to pass it to is told so, and a refused bid gives their price in full" {
  play(() => {
    (ann, bo) = (arrives("ann"), arrives("bo"))
    id = ann.posts(1_234_567.05, [bo])
    tab = bo.views(id)
    expect tab.has_text(css("main"), "You have nobody else to pass it to.")
    bid(tab, "1,234,567.05")
    expect tab.is_visible("Bid less than your price of AED 1,234,567.05.")
    expect ann.bids_received(id).is_empty()
  })
}

test "a price that changes while someone types their bid stops their next press" {
  play(() => {
    (ann, bo, cy, id) = chain_of_three()
    tab = cy.views(id)
    tab.type("Your bid, in AED", "900")
    reprice(ann, id, 860)
    wait(5s)
    tab.click("Bid")
    expect tab.has_text(css("body"), "changed") and bo.bids_received(id).is_empty()
    tab.click("Bid")
    expect bo.bids_received(id) == ["cy: 900.00"]
  })
}

// ## Answering

test "a broker is offered Accept only for a bid over their price, and is told what they'd earn" {
  play(() => {
    (ann, bo, cy, id) = chain_of_three()
    (di, ed) = (arrives("di"), arrives("ed"))
    bo.passes(id, :fixed(50), [di, ed])
    cy.bids(id, 1_000)
    di.bids(id, 1_000.01)
    ed.bids(id, 0.01)
    tab = bo.views(id)
    expect tab.texts(css(".received .who")) == ["di", "cy", "ed"]
    expect tab.texts(css(".received .amount")) == ["AED 1,000.01", "AED 1,000.00", "AED 0.01"]
    expect not tab.is_visible("Accept cy's bid")
    tab.click("Decline ed's bid")
    expect tab.texts(css(".received .who")) == ["di", "cy"]
    expect ann.views(id).count(css(".received")) == 0

    tab.click("Accept di's bid")
    expect tab.is_visible(
      "di will owe you AED 1,000.01. You'll owe ann AED 1,000.00, and earn AED 0.01. "
        + "This can't be undone."
    )
    tab.click(css("dialog button", text: "Accept"))
    expect tab.texts(css(".chain .amount")) == ["AED 1,000.00", "AED 0.01", "AED 1,000.01"]
  })
}

test "a broker is shown the difference as they carry a bid, and the captain accepts theirs" {
  play(() => {
    (ann, bo, cy, id) = chain_of_three()
    cy.bids(id, 950)
    (tab, anns) = (bo.views(id), ann.views(id))
    tab.click("Carry cy's bid")
    expect tab.has_text(css(".carry"), "A bid is firm.")
    tab.type("Your bid to ann, in AED", "950")
    expect tab.texts(css(".carry dd")) == ["AED 950.00", "–"]
    tab.click("Carry it")
    expect tab.is_visible("Bid less than their bid of AED 950.00.")
    tab.type("Your bid to ann, in AED", "920")
    expect tab.texts(css(".carry dd")) == ["AED 950.00", "AED 30.00"]
    tab.click("Carry it")
    expect shows_bid(tab, "AED 920.00 to ann", "Waiting") and tab.count(css(".carry")) == 0
    expect tab.is_visible("It carries cy's bid, and you'd earn AED 30.00.")
    expect tab.is_visible("You're carrying this bid.")
    tab.visit("/deals")

    expect becomes_true(5s, () => anns.texts(css(".received .amount")) == ["AED 920.00"])
    expect not anns.is_visible("Carry bo's bid")
    anns.click("Accept bo's bid")
    expect anns.is_visible("bo will owe you AED 920.00. This can't be undone.")
    anns.click(css("dialog button", text: "Accept"))
    expect anns.texts(css(".chain .amount")) == ["AED 920.00"]
    expect becomes_true(5s, () => tab.texts(css(".news")) == ["New"])
    expect tab.texts(css(".stats dd")) == ["AED 950.00", "AED 920.00", "AED 30.00"]
  })
}

test "a bid that falls or goes while the captain is confirming isn't accepted" {
  (is_withdrawn, is_offline) = (each(false, true), each(false, true))
  play(() => {
    (ann, bo, cy, id) = carried()
    tab = ann.views(id)
    tab.click("Accept bo's bid")
    if is_offline { tab.set_network(:offline) }
    if is_withdrawn { cy.withdraws_bid(id) } else { bo.bids(id, 1) }
    wait(5s)
    if is_offline or not is_withdrawn { tab.click(css("dialog button", text: "Accept")) }
    tab.set_network(:ok)
    notice = if is_withdrawn and is_offline { "no longer waiting" } else { "changed" }
    expect becomes_true(30s, () => tab.has_text(css("body"), notice))
    expect ann.sees(id).standing == :selling(1_000)
  })
}

test "a bid that falls while a broker fills in the form stops their next press" {
  play(() => {
    (ann, bo, cy, id) = chain_of_three()
    cy.bids(id, 950)
    tab = bo.views(id)
    tab.click("Carry cy's bid")
    tab.type("Your bid to ann, in AED", "920")
    cy.bids(id, 920.01)
    wait(5s)
    tab.click("Carry it")
    expect tab.has_text(css("body"), "changed") and ann.bids_received(id).is_empty()
    expect tab.texts(css(".carry dd")) == ["AED 920.01", "AED 0.01"]
  })
}

// ## Sending

test "a captain is warned before sending lapses her bid, and can think again" {
  play(() => {
    (ann, bo, cy, id) = carried()
    introduce(ann, cy)
    tab = ann.views(id)
    choose_contact(tab, "cy")
    tab.click("Send")
    expect tab.is_visible("Send it, and let 1 bid lapse?")
    tab.click("Cancel")
    expect cy.is_asked(id) == "1050.00 from bo" and ann.bids_received(id) == ["bo: 920.00"]

    tab.click("Send")
    tab.click("Send anyway")
    expect cy.is_asked(id) == "1000.00 from ann" and tab.count(css(".received, .new-count")) == 0
    expect bo.own_bid(id) == "920.00 to ann, lapsed" and cy.own_bid(id) == "950.00 to bo, lapsed"
  })
}

test "a broker is warned too, whether they pass it on or send a paused pass again" {
  is_again = each(false, true)
  play(() => {
    (ann, bo, cy, id) = chain_of_three()
    (di, ed) = (arrives("di"), arrives("ed"))
    reprice(ann, id, 1_100)
    bo.passes(id, :fixed(50), [di, ed])
    for bidder in [di, ed] { bidder.bids(id, 950) }

    tab = bo.views(id)
    tab.type("Your commission, in percent", "5")
    choose_contact(tab, "cy")
    for answer in ["Cancel", "Send anyway"] {
      if is_again { tab.click("Send again to cy") } else { tab.click(role(:button, "Pass it on")) }
      expect tab.is_visible("Send it, and let 2 bids lapse?") and bo.bids_received(id).size == 2
      tab.click(answer)
    }

    expect cy.is_asked(id) == if is_again { "1150.00 from bo" } else { "1155.00 from bo" }
    expect bo.bids_received(id).is_empty()
  })
}
