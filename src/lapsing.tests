// When a waiting bid lapses, and when it doesn't.
import server/scenarios
import ./arrivals { invited, signed_in }
import ./contacts
import ./main { play }
import ./people
import ./roles { Role }
import ./wharf { Hand, arrives, chain_of_three, introduce, reprice, take_back }

with scenarios

const lapsed = "950.00 to bo, lapsed"
const waiting = "950.00 to bo, waiting"

test "a bid lapses for good if its bidder's price moves, or they're cut off" {
  change = each("fall", "pause", "cut off above", "cut off", "contact removed")
  play(() => {
    (ann, bo, cy, id) = chain_of_three()
    cy.bids(id, 950)
    match change {
      "fall" => reprice(ann, id, 999.99)
      "pause" => reprice(ann, id, 1_000.01)
      "cut off above" => take_back(ann, id, bo)
      "cut off" => take_back(bo, id, cy)
      else => ann.client.send(Server.contacts.remove(ann.id_of(bo)))
    }

    expect bo.bids_received(id).is_empty()
    expect cy.own_bid(id) == if change == "fall" { lapsed } else { "none" }
    reprice(ann, id, 1_000)
    ann.passes(id, none, [bo])
    if change == "cut off" { bo.passes(id, :fixed(50), [cy]) }
    expect cy.is_asked(id) == "1050.00 from bo" and cy.own_bid(id) == lapsed
    expect bo.bids_received(id).is_empty()
  })
}

test "a bid lapses if only its bidder's seller changes, and a bid to them goes on waiting" {
  play(() => {
    (ann, bo, cy, id) = chain_of_three()
    (di, ed) = (arrives("di"), arrives("ed"))
    ann.passes(id, none, [ed])
    ed.passes(id, :fixed(50), [cy])
    cy.passes(id, :fixed(10), [di])
    cy.bids(id, 950)
    di.bids(id, 1_000)
    take_back(bo, id, cy)
    expect cy.is_asked(id) == "1050.00 from ed" and cy.own_bid(id) == lapsed
    expect ed.bids_received(id).is_empty() and cy.bids_received(id) == ["di: 1000.00"]
  })
}

test "a bid lapses when its receiver sends the offer to anyone, even again" {
  play(() => {
    (_, bo, cy, id) = chain_of_three()
    di = arrives("di")
    for recipient in [di, di, cy] {
      cy.bids(id, 950)
      bo.passes(id, :fixed(50), [recipient])
      expect cy.own_bid(id) == lapsed and bo.bids_received(id).is_empty()
    }
  })
}

test "a bid outlasts whatever leaves its bidder's price and seller alone" {
  play(() => {
    (ann, bo, cy, id) = chain_of_three()
    (di, ed) = (arrives("di"), arrives("ed"))
    bo.passes(id, :fixed(50), [di])
    cy.bids(id, 950)
    reprice(ann, id, 1_000)
    ann.passes(id, none, [bo, ed])
    ed.passes(id, :fixed(50), [cy])
    cy.passes(id, :fixed(10), [di, ann])
    take_back(cy, id, bo)
    take_back(bo, id, di)
    cy.client.send(Server.contacts.remove(cy.id_of(ed)))
    expect bo.passes(id, :fixed(50), [ann]) fails _
    signed_in("admin").send(Server.people.set_disabled(bo.id_of(di), true))
    expect cy.own_bid(id) == waiting and bo.bids_received(id) == ["cy: 950.00"]
  })
}

test "a bid that was declined stays declined" {
  play(() => {
    (ann, bo, cy, id) = chain_of_three()
    cy.bids(id, 950)
    bo.declines(bo.bid_from(id, cy))
    reprice(ann, id, 900)
    expect cy.own_bid(id) == "950.00 to bo, declined"
  })
}

test "a disabled person's bid lapses, and stays so when they're enabled" {
  play(() => {
    (_, bo, cy, id) = chain_of_three()
    cy.bids(id, 950)
    admin = signed_in("admin")
    for is_disabled in [true, false] {
      admin.send(Server.people.set_disabled(bo.id_of(cy), is_disabled))
      expect bo.bids_received(id).is_empty()
    }

    expect Hand { name: "cy", client: signed_in("cy") }.own_bid(id) == lapsed
  })
}

test "disabling anyone lapses each bid that's waiting for staff or an admin, and no other" {
  role = each(Role.staff, :admin)
  play(() => {
    (bo, cy, (_, leaver_id)) = (arrives("bo"), arrives("cy"), invited("di"))
    clerk = Hand { name: "clerk", client: invited("clerk", role).0 }
    id = clerk.posts(1_000, [bo])
    bo.passes(id, :fixed(50), [cy])
    cy.bids(id, 950)
    bo.bids(id, 920)
    signed_in("admin").send(Server.people.set_disabled(leaver_id, true))
    expect clerk.bids_received(id).is_empty() and bo.own_bid(id) == "920.00 to clerk, lapsed"
    expect cy.own_bid(id) == waiting
  })
}
