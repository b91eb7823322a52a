// Bidding and answering bids, through an offer's screen.
import test_tabs { BrowserTab, css }
import server/scenarios { becomes_true, wait }
import ./main { play }
import ./wharf { opening, reprice }

with scenarios, test_tabs

fn bid(tab: BrowserTab, amount: Str) {
  tab.type("Your bid, in AED", amount)
  tab.click("Bid")
}

fn shows_bid(tab: BrowserTab, amount: Str, status: Str) -> Bool {
  becomes_true(5s, () => tab.texts(css(".progress > span")) == [amount, status])
}

test "a bidder is told that a bid is firm, and sees what becomes of theirs" {
  play(() => {
    (ann, bo, cy, id) = opening()
    tab = cy.client.open_tab("/offers/{id}")
    expect tab.has_text(css(".own-bid"), "A bid is firm. Accepting it makes the deal")
    bid(tab, "0.00")
    expect tab.is_visible("Enter an amount from 0.01 to 999,999,999.99.")
    bid(tab, "1,050.00")
    expect tab.is_visible("Bid less than your price of AED 1,050.00.")
    bid(tab, "950")
    expect shows_bid(tab, "AED 950.00 to bo", "Waiting") and tab.value("Your bid, in AED") == ""

    // Carrying it changes nothing here.
    screen = tab.screen()
    bo.carries(bo.bid_from(id, cy), 920)
    wait(5s)
    expect tab.screen() == screen

    bo.declines(bo.bid_from(id, cy))
    expect shows_bid(tab, "AED 950.00 to bo", "Declined")
      and not tab.is_visible("Withdraw your bid")
    bid(tab, "960")
    tab.click("Withdraw your bid")
    expect tab.count(css(".progress")) == 0 and bo.bids_received(id).is_empty()
    bid(tab, "970")
    reprice(ann, id, 990)
    expect shows_bid(tab, "AED 970.00 to bo", "Lapsed")
    expect ann.client.open_tab("/offers/{id}").count(css(".own-bid")) == 0
  })
}

test "a price that changes while someone types their bid stops their next press" {
  play(() => {
    (ann, bo, cy, id) = opening()
    tab = cy.client.open_tab("/offers/{id}")
    tab.type("Your bid, in AED", "900")
    reprice(ann, id, 860)
    wait(5s)
    tab.click("Bid")
    expect tab.has_text(css("body"), "changed") and bo.bids_received(id).is_empty()
    tab.click("Bid")
    expect bo.bids_received(id) == ["cy: 900.00"]
  })
}
