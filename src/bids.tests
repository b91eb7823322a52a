// Making a bid, withdrawing it, declining it and accepting it.
import calls { Seen }
import server/scenarios { kill, start, wait }
import ./main { play }
import ./offers
import ./wharf { Hand, arrives, chain_of_three, reprice, take_back }

with scenarios

// This writes the request by hand, since the page's own call can't hold 0.00.
fn status_of_bid(bidder: Hand, id: Str, amount: Str) -> Int {
  Quote { offer_id, seller, price } = bidder.quote(id)
  bidder.client.post(
    "/_calls/bids/place",
    """
      \{"amount": "{amount}", "seen": \{
        "offer_id": "{offer_id}",
        "seller": \{"id": "{seller.id}", "name": "{seller.name}"},
        "price": "{price}"
      }}
      """,
  ).status()
}

test "a bid is from a coin to a coin under the bidder's price, and only its receiver sees it" {
  play(() => {
    (ann, bo, cy, id) = chain_of_three()
    di = arrives("di")
    bo.passes(id, :fixed(50), [di])
    expect status_of_bid(cy, id, "0.00") == 400
    expect cy.bids(id, 1_050) fails e and e.message == "Bid less than your price of AED 1,050.00."
    expect cy.own_bid(id) == "none"
    expect status_of_bid(cy, id, "0.01") == 200
    expect bo.bids_received(id) == ["cy: 0.01"]

    cy.bids(id, 1_049.99)
    expect cy.own_bid(id) == "1049.99 to bo, waiting" and bo.bids_received(id) == ["cy: 1049.99"]
    expect [ann, di].all(it => it.bidding(id) == Bidding {})
  })
}

test "only someone who could accept can bid, at the price and to the seller that they saw" {
  play(() => {
    (ann, bo, cy, id) = chain_of_three()
    (di, seen) = (arrives("di"), Seen.of(cy.quote(id)))
    bid = Server.bids.place(seen, 900)
    expect ann.client.send(bid) fails e and e.message == "You can't bid on your own offer."
    expect di.client.send(bid) fails e and e.kind is :not_found
    expect di.bidding(id) fails e and e.kind is :not_found

    bo.passes(id, :fixed(49.99), [cy])
    expect cy.client.send(bid) fails e and e.code == "changed_elsewhere"
    ann.passes(id, none, [di])
    di.passes(id, :fixed(50), [cy])
    take_back(bo, id, cy)
    expect cy.is_asked(id) == "1050.00 from di"
    expect cy.client.send(bid) fails e and e.code == "changed_elsewhere"
    take_back(di, id, cy)
    expect cy.client.send(bid) fails e and e.message == "This offer has been withdrawn."
  })
}

test "the highest bid comes first, and then the oldest, and a new one goes to the back" {
  play(() => {
    (_, bo, cy, id) = chain_of_three()
    (di, ed) = (arrives("di"), arrives("ed"))
    bo.passes(id, :fixed(50), [di, ed])
    ed.bids(id, 950)
    cy.bids(id, 950)
    di.bids(id, 980)
    expect bo.bids_received(id) == ["di: 980.00", "ed: 950.00", "cy: 950.00"]
    ed.bids(id, 950)
    di.bids(id, 950)
    kill()
    start([])
    expect bo.bids_received(id) == ["cy: 950.00", "ed: 950.00", "di: 950.00"]
  })
}

test "a bidder can withdraw, and can bid again after a decline" {
  play(() => {
    (ann, bo, cy, id) = chain_of_three()
    cy.bids(id, 950)
    first = bo.bid_from(id, cy)
    expect ann.declines(first) fails e and e.message == "That bid is no longer waiting."
    bo.declines(first)
    expect cy.own_bid(id) == "950.00 to bo, declined" and bo.bids_received(id).is_empty()
    expect cy.withdraws_bid(id) fails e and e.message == "You have no bid waiting."

    cy.bids(id, 990)
    expect bo.declines(first) fails e and e.code == "changed_elsewhere"
    cy.withdraws_bid(id)
    expect cy.own_bid(id) == "none" and bo.bids_received(id).is_empty()
  })
}

test "a bid reserves nothing, and nobody sees it once the offer has closed" {
  ending = each("bidder accepts", "broker accepts", "withdrawn", "sailed")
  play(() => {
    (ann, bo, cy, id) = chain_of_three()
    cy.bids(id, 1_020)
    seen = bo.bid_from(id, cy)
    match ending {
      "bidder accepts" => cy.accepts(cy.quote(id))
      "broker accepts" => bo.accepts(bo.quote(id))
      "withdrawn" => ann.client.send(Server.offers.withdraw(id))
      else => wait(72h)
    }

    expect [ann, bo, cy].all(it => it.bidding(id) == Bidding {})
    expect bo.declines(seen) fails e and e.message.starts_with("This ")
    expect bo.accepts_bid(seen) fails e and e.message.starts_with("This ")
    expect cy.withdraws_bid(id) fails e and e.message.starts_with("This ")
    if ending == "bidder accepts" { expect cy.part(id) == "pays bo 1050.00" }
  })
}

// ## Accepting

test "a broker accepts a bid only if it's over their own price, and keeps the difference" {
  play(() => {
    (ann, bo, cy, id) = chain_of_three()
    cy.bids(id, 0.01)
    cy.bids(id, 1_000)
    expect bo.bids_received(id) == ["cy: 1000.00"]
    expect bo.accepts_bid(bo.bid_from(id, cy)) fails e
      and e.message == "You can only accept a bid that's over your own price."

    cy.bids(id, 1_000.01)
    expect ann.bidding(id) == Bidding {}
    bo.accepts_bid(bo.bid_from(id, cy))
    expect cy.part(id) == "pays bo 1000.01"
    expect bo.part(id) == "pays ann 1000.00, keeps 0.01, collects 1000.01 from cy"
    expect ann.part(id) == "collects 1000.00 from bo"
    expect [ann, bo, cy].map(it => it.has_news()) == [true, false, true]
  })
}

test "a captain accepts any bid, and those outside the deal see what they would have anyway" {
  play(() => {
    (ann, bo, cy, id) = chain_of_three()
    di = arrives("di")
    reprice(ann, id, 1_200)
    bo.passes(id, :fixed(50), [di])
    di.bids(id, 1_240)
    bo.bids(id, 0.01)
    ann.accepts_bid(ann.bid_from(id, bo))
    expect ann.part(id) == "collects 0.01 from bo" and bo.part(id) == "pays ann 0.01"

    // Bo's pass to Cy was paused, and the price of the deal doesn't bring it back.
    expect di.sees(id).standing == :gone(:taken) and cy.sees(id).standing == :gone(:withdrawn)
    expect [ann, bo, cy, di].map(it => it.has_news()) == [false, true, false, false]
  })
}

test "a bid can't be accepted if it, or the receiver's own price or seller, isn't what they saw" {
  change = each("bid", "price", "seller")
  play(() => {
    (ann, bo, cy, id) = chain_of_three()
    (di, ed) = (arrives("di"), arrives("ed"))
    ann.passes(id, none, [ed])
    ed.passes(id, :fixed(50), [cy])
    cy.passes(id, :fixed(50), [di])
    di.bids(id, 1_080)
    seen = cy.bid_from(id, di)
    match change {
      "bid" => di.bids(id, 1_079.99)
      "seller" => take_back(bo, id, cy)
      else => {
        bo.passes(id, :fixed(49.99), [cy])
        di.bids(id, 1_080)
      }
    }

    expect cy.accepts_bid(seen) fails e and e.code == "changed_elsewhere"
    cy.accepts_bid(cy.bid_from(id, di))
  })
}

test "a captain can't accept the same bid from a screen that showed another price of their own" {
  play(() => {
    (ann, bo, _, id) = chain_of_three()
    bo.bids(id, 920)
    seen = ann.bid_from(id, bo)
    reprice(ann, id, 990)
    expect ann.accepts_bid(seen) fails e and e.message == "That bid is no longer waiting."
    bo.bids(id, 920)
    expect ann.accepts_bid(seen) fails e and e.code == "changed_elsewhere"
  })
}
