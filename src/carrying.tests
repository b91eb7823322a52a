// Carrying a bid up the chain.
import server/scenarios { kill, start }
import ./arrivals { signed_in }
import ./bidding { Bidding }
import ./ledger
import ./main { play }
import ./people
import ./wharf { Hand, arrives, carried, chain_of_three, reprice, take_back }

with scenarios

test "a carried bid looks like any other, and accepting it makes both sales" {
  play(() => {
    (ann, bo, cy, id) = chain_of_three()
    cy.bids(id, 950)
    bo.bids(id, 920)
    as_his_own = [ann, cy].map(it => (it.sees(id), it.bidding(id)))
    expect bo.carries(bo.bid_from(id, cy), 950) fails e
      and e.message == "Bid less than their bid of AED 950.00."
    bo.carries(bo.bid_from(id, cy), 920)
    expect bo.own_bid(id) == "920.00 to ann, waiting, earning 30.00 on cy's"
    expect [ann, cy].map(it => (it.sees(id), it.bidding(id))) == as_his_own

    kill()
    start([])
    ann.accepts_bid(ann.bid_from(id, bo))
    expect ann.part(id) == "collects 920.00 from bo" and cy.part(id) == "pays bo 950.00"
    expect bo.part(id) == "pays ann 920.00, keeps 30.00, collects 950.00 from cy"
    expect [ann, bo, cy].map(it => it.has_news()) == [false, true, true]
  })
}

test "a carried bid is under the broker's own price too, and a captain has nobody to carry one to" {
  play(() => {
    (ann, bo, cy, id) = chain_of_three()
    cy.bids(id, 1_040)
    expect bo.carries(bo.bid_from(id, cy), 1_000) fails e
      and e.message == "Bid less than your price of AED 1,000.00."
    bo.carries(bo.bid_from(id, cy), 999.99)
    expect ann.carries(ann.bid_from(id, bo), 900) fails e
      and e.message == "You can't bid on your own offer."

    // He can still accept it himself, and then buys at his own price.
    bo.accepts_bid(bo.bid_from(id, cy))
    expect bo.part(id) == "pays ann 1000.00, keeps 40.00, collects 1040.00 from cy"
  })
}

test "a bid is carried along a chain, until a broker or the captain accepts it" {
  goes_to_captain = each(false, true)
  play(() => {
    (ann, bo, cy, id) = chain_of_three()
    di = arrives("di")
    cy.passes(id, :percent(10), [di])
    expect di.is_asked(id) == "1155.00 from cy"
    di.bids(id, 1_100)
    cy.carries(cy.bid_from(id, di), 1_030)
    expect bo.bids_received(id) == ["cy: 1030.00"]
    if goes_to_captain {
      bo.carries(bo.bid_from(id, cy), 990)
      expect bo.own_bid(id) == "990.00 to ann, waiting, earning 40.00 on cy's"
      ann.accepts_bid(ann.bid_from(id, bo))
      expect ann.part(id) == "collects 990.00 from bo"
      expect bo.part(id) == "pays ann 990.00, keeps 40.00, collects 1030.00 from cy"
    } else {
      bo.accepts_bid(bo.bid_from(id, cy))
      expect ann.part(id) == "collects 1000.00 from bo"
      expect bo.part(id) == "pays ann 1000.00, keeps 30.00, collects 1030.00 from cy"
    }

    expect cy.part(id) == "pays bo 1030.00, keeps 70.00, collects 1100.00 from di"
    expect di.part(id) == "pays cy 1100.00"
  })
}

test "a decline leaves the bid under it waiting, and a withdrawal lapses the one above" {
  play(() => {
    (ann, bo, cy, id) = carried()
    ann.declines(ann.bid_from(id, bo))
    expect bo.own_bid(id) == "920.00 to ann, declined" and cy.own_bid(id) == "950.00 to bo, waiting"

    bo.carries(bo.bid_from(id, cy), 940)
    seen = ann.bid_from(id, bo)
    cy.withdraws_bid(id)
    expect bo.own_bid(id) == "940.00 to ann, lapsed" and ann.bidding(id) == Bidding {}
    expect ann.accepts_bid(seen) fails e and e.message == "That bid is no longer waiting."
    expect ann.sees(id).standing == :selling(1_000)
  })
}

test "however a bid ends, each one above it lapses" {
  ending = each("withdrawn", "made again", "declined", "taken back", "sent again", "disabled")
  play(() => {
    (ann, bo, cy, id) = chain_of_three()
    di = arrives("di")
    cy.passes(id, :percent(10), [di])
    di.bids(id, 1_100)
    cy.carries(cy.bid_from(id, di), 1_030)
    bo.carries(bo.bid_from(id, cy), 990)
    match ending {
      "withdrawn" => di.withdraws_bid(id)
      "made again" => di.bids(id, 1_100)
      "declined" => cy.declines(cy.bid_from(id, di))
      "taken back" => take_back(cy, id, di)
      "sent again" => cy.passes(id, :percent(10), [di])
      else => signed_in("admin").send(Server.people.set_disabled(cy.id_of(di), true))
    }

    expect cy.own_bid(id) == "1030.00 to bo, lapsed" and bo.own_bid(id) == "990.00 to ann, lapsed"
    expect ann.bids_received(id).is_empty() and bo.bids_received(id).is_empty()
  })
}

test "a broker carries one bid at a time, and only that bidder is in the deal" {
  play(() => {
    (ann, bo, cy, id) = chain_of_three()
    di = arrives("di")
    bo.passes(id, :fixed(50), [di])
    cy.bids(id, 950)
    di.bids(id, 980)
    expect bo.bids_received(id) == ["di: 980.00", "cy: 950.00"]
    bo.carries(bo.bid_from(id, cy), 920)
    seen = ann.bid_from(id, bo)
    bo.carries(bo.bid_from(id, di), 960)
    expect ann.bids_received(id) == ["bo: 960.00"] and cy.own_bid(id) == "950.00 to bo, waiting"
    expect ann.accepts_bid(seen) fails e and e.code == "changed_elsewhere"

    ann.accepts_bid(ann.bid_from(id, bo))
    expect bo.part(id) == "pays ann 960.00, keeps 20.00, collects 980.00 from di"
    expect di.part(id) == "pays bo 980.00" and cy.sees(id).standing == :gone(:taken)
    expect cy.client.send(Server.ledger.entries()).is_empty()
  })
}

test "neither bid comes back when the price does, or when the offer is sent again" {
  is_repriced = each(true, false)
  play(() => {
    (ann, bo, cy, id) = carried()
    (bos, cys) = (ann.bid_from(id, bo), bo.bid_from(id, cy))
    if is_repriced {
      reprice(ann, id, 990)
      reprice(ann, id, 1_000)
    } else {
      take_back(ann, id, bo)
      ann.passes(id, none, [bo])
    }

    expect bo.own_bid(id) == "920.00 to ann, lapsed" and cy.own_bid(id) == "950.00 to bo, lapsed"
    expect ann.accepts_bid(bos) fails e and e.message == "That bid is no longer waiting."
    expect bo.accepts_bid(cys) fails e and e.message == "That bid is no longer waiting."
    expect bo.carries(cys, 920) fails e and e.message == "That bid is no longer waiting."
  })
}

test "whomever the captain sends it to, her bid is gone" {
  is_to_bidder = each(true, false)
  play(() => {
    (ann, bo, cy, id) = carried()
    ann.passes(id, none, [if is_to_bidder { cy } else { arrives("ed") }])
    expect ann.bidding(id) == Bidding {} and bo.own_bid(id) == "920.00 to ann, lapsed"
    expect (cy.is_asked(id), cy.own_bid(id))
      == if is_to_bidder {
        ("1000.00 from ann", "950.00 to bo, lapsed")
      } else {
        ("1050.00 from bo", "950.00 to bo, waiting")
      }
  })
}

test "no deal is made on the bid of someone who was disabled, even once they're enabled" {
  play(() => {
    (ann, bo, cy, id) = carried()
    (seen, admin) = (ann.bid_from(id, bo), signed_in("admin"))
    for is_disabled in [true, false] {
      admin.send(Server.people.set_disabled(bo.id_of(cy), is_disabled))
      expect ann.accepts_bid(seen) fails e and e.message == "That bid is no longer waiting."
    }
  })
}
