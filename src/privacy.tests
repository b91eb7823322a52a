// Each of these plays a scene twice, changing only a secret. The outsiders then try every query and
// mutation, and the test fails if any reply to them differs by a byte.
import calls { Edit, Seen }
import server/scenarios { Reply, anonymous, checkpoint }
import server/two_worlds
import ../share/money { Commission, Price }
import ./arrivals { address_of, invited, signed_in }
import ./bids
import ./contacts
import ./handovers
import ./main { play }
import ./offers
import ./openings
import ./people
import ./wharf { Hand, arrives, chain_of_three, introduce, reprice, space_to, take_back }

with scenarios

fn sending(sender: Hand, id: Str, commission: Commission?, recipient: Hand) -> Reply {
  (seen, to) = (sender.seen_price(id), sender.id_of(recipient))
  sender.client.post_call(Server.offers.send(id, seen, commission, [to]))
}

fn accepting(trader: Hand, id: Str) -> Reply {
  trader.client.post_call(Server.offers.accept(Seen.of(trader.quote(id))))
}

fn carrying(broker: Hand, id: Str, bidder: Hand, amount: Price) -> Reply {
  broker.client.post_call(Server.bids.carry(Seen.of(broker.bid_from(id, bidder)), amount))
}

fn accepting_bid(seller: Hand, id: Str, bidder: Hand) -> Reply {
  seller.client.post_call(Server.bids.accept(Seen.of(seller.bid_from(id, bidder))))
}

// The proofs would say little if `known_to` told chains apart.
test "what a trader may know is the same for quite different chains, but not for another price" {
  now = Moment.epoch()
  var direct = Offer("ann", space_to("Sur"), 1_000), long = Offer("zed", space_to("Sur"), 500)
  direct.send("ann", ["cy"], none, now)
  direct.send("cy", ["di"], :percent(10), now, Seen.of(1_000))
  long.send("zed", ["bo", "ed"], none, now)
  long.send("bo", ["cy"], :percent(100), now, Seen.of(500))
  long.send("ed", ["di"], :fixed(900), now, Seen.of(500))
  long.send("cy", ["di"], :fixed(99), now, Seen.of(1_000))
  expect known_to("di", direct, now) != known_to("di", long, now)

  long.send("cy", ["di"], :fixed(100), now, Seen.of(1_000))
  expect known_to("di", direct, now) == known_to("di", long, now)
  expect known_to("bo", direct, now) == known_to("bo", none, now)

  _ = direct.accept("di", now)
  _ = long.accept("di", now)
  expect known_to("di", direct, now) == known_to("di", long, now)
}

test "a trader can't tell who is behind their broker, how many, or what they add" {
  set_time_limit(5m)
  is_accepted = each(false, true)
  two_worlds.run(play, worlds => {
    (ann, bo, cy, di) = (arrives("ann"), arrives("bo"), arrives("cy"), arrives("di"))
    for (one, other) in [(ann, cy), (bo, cy), (cy, di)] { introduce(one, other) }
    id = ann.posts(1_000, [bo])

    // Either way Di is asked 1,100: straight from Ann with all of it Cy's, or through Bo as well.
    _ = worlds.secretly_either(
      owner: cy.client,
      outsiders: [di.client],
      () => {
        _ = sending(ann, id, none, cy)
        sending(cy, id, :percent(10), di)
      },
      () => {
        _ = sending(bo, id, :fixed(70), cy)
        sending(cy, id, :fixed(30), di)
      },
    )

    expect di.is_asked(id) == "1100.00 from cy"
    if is_accepted { di.accepts(di.quote(id)) }
  })
}

test "a captain can't tell whether their contact took the space or sold it on" {
  set_time_limit(5m)
  two_worlds.run(play, worlds => {
    (ann, bo, cy, id) = chain_of_three()
    _ = worlds.secretly_either(
      owner: bo.client,
      outsiders: [ann.client],
      () => accepting(bo, id),
      () => accepting(cy, id),
    )

    _ = ann.client.send(Server.handovers.thread(id, ann.id_of(bo)))
  })
}

test "nobody else can tell that a broker has passed an offer on, even by sending it there too" {
  set_time_limit(5m)
  two_worlds.run(play, worlds => {
    (ann, bo, cy, di) = (arrives("ann"), arrives("bo"), arrives("cy"), arrives("di"))
    introduce(bo, di)
    id = ann.posts(1_000, [bo, cy])
    _ = worlds.secretly(
      owner: bo.client,
      outsiders: [ann.client, cy.client, anonymous()],
      () => sending(bo, id, :fixed(10), di),
    )

    cy.passes(id, :fixed(20), [di])
  })
}

test "a trader can't tell a broker's taking an offer back from the captain's withdrawing it" {
  set_time_limit(5m)
  two_worlds.run(play, worlds => {
    (ann, bo, cy, id) = chain_of_three()
    (quote, cy_id) = (cy.quote(id), bo.id_of(cy))
    _ = worlds.secretly_either(
      owner: bo.client,
      outsiders: [cy.client],
      () => bo.client.post_call(Server.offers.take_back(id, cy_id)),
      () => ann.client.post_call(Server.offers.withdraw(id)),
    )

    expect cy.accepts(quote) fails _
  })
}

test "those below a paused pass can't tell it from a withdrawal, or learn the new price" {
  set_time_limit(5m)
  two_worlds.run(play, worlds => {
    (ann, bo, cy, di) = (arrives("ann"), arrives("bo"), arrives("cy"), arrives("di"))
    id = ann.posts(1_000, [bo])
    bo.passes(id, :fixed(50), [di])
    di.passes(id, :fixed(20), [cy])
    quote = cy.quote(id)
    _ = worlds.secretly_either(
      owner: ann.client,
      outsiders: [di.client, cy.client],
      () => ann.client.post_call(Server.offers.set_price(id, Edit.of(1_000, 1_200))),
      () => ann.client.post_call(Server.offers.withdraw(id)),
    )

    expect cy.accepts(quote) fails _
    expect di.client.send(Server.offers.send(id, Seen.of(1_050), :fixed(20), [
      di.id_of(cy),
    ])) fails _
  })
}

test "a captain can't tell whether a broker has agreed to a rise" {
  set_time_limit(5m)
  two_worlds.run(play, worlds => {
    (ann, bo, cy, id) = chain_of_three()
    _ = ann.client.send(Server.offers.set_price(id, Edit.of(1_000, 1_200)))
    _ = worlds.secretly(
      owner: bo.client,
      outsiders: [ann.client],
      () => sending(bo, id, :fixed(50), cy),
    )
  })
}

test "the rest of a chain, and the admin, can't tell what two neighbors write or have paid" {
  set_time_limit(5m)
  two_worlds.run(play, worlds => {
    (ann, bo, cy, id) = chain_of_three()
    cy.accepts(cy.quote(id))
    _ = worlds.secretly(owner: ann.client, outsiders: [cy.client, signed_in("admin")], () => {
      ann.client.send(Server.handovers.set_paid(id, ann.id_of(bo), true))
      ann.client.post_call(Server.handovers.write(id, ann.id_of(bo), "Al Noor, berth 4"))
    })
  })
}

test "a broker's other contacts, and the admin, can't tell whom they know or what they offer" {
  set_time_limit(5m)
  two_worlds.run(play, worlds => {
    (ann, bo, cy) = (arrives("ann"), arrives("bo"), arrives("cy"))
    introduce(ann, bo)
    _ = worlds.secretly(owner: bo.client, outsiders: [ann.client, signed_in("admin")], () => {
      introduce(bo, cy)
      bo.client.post_call(Server.offers.post(space_to("Sur"), 1_000, [bo.id_of(cy)]))
    })
  })
}

test "staff can't find out who is behind their broker by disabling people" {
  set_time_limit(5m)
  two_worlds.run(play, worlds => {
    (ann, bo, cy) = (arrives("ann"), arrives("bo"), arrives("cy"))
    admin = Hand { name: "Harbor master", client: signed_in("admin") }
    clerk = Hand { name: "clerk", client: invited("clerk", :staff).0 }
    admin.client.send(Server.contacts.ask(address_of("bo")))
    bo.client.send(Server.contacts.ask(address_of("admin")))
    id = ann.posts(1_000, [cy])
    for contact in [ann, cy, clerk] { introduce(contact, bo) }

    // Either way Bo asks 1,100, and the secret is whether he has it from Cy.
    staff_ids = [bo.id_of(admin), bo.id_of(clerk)]
    _ = worlds.secretly_either(
      owner: bo.client,
      outsiders: [admin.client, clerk.client],
      () => {
        _ = sending(cy, id, :fixed(10), bo)
        bo.client.post_call(Server.offers.send(id, Seen.of(1_010), :fixed(90), staff_ids))
      },
      () => {
        _ = sending(ann, id, none, bo)
        bo.client.post_call(Server.offers.send(id, Seen.of(1_000), :fixed(100), staff_ids))
      },
    )

    expect [admin, clerk].all(it => it.is_asked(id) == "1100.00 from bo")
    admin.client.send(Server.people.set_disabled(bo.id_of(cy), true))
  })
}

test "a receiver can't tell whether a bid rests on another, even by sending the offer to a suspect" {
  set_time_limit(5m)
  next_move = each("none", "accept", "send")
  two_worlds.run(play, worlds => {
    (ann, bo, cy, id) = chain_of_three()
    introduce(ann, cy)
    _ = worlds.secretly_either(
      owner: cy.client,
      outsiders: [ann.client],
      () => {
        cy.bids(id, 950)
        carrying(bo, id, cy, 920)
      },
      () => {
        cy.bids(id, 900)
        bo.client.post_call(Server.bids.place(Seen.of(bo.quote(id)), 920))
      },
    )

    seen = ann.bid_from(id, bo)
    if next_move == "accept" { ann.accepts_bid(seen) }
    if next_move == "send" { ann.passes(id, none, [cy]) }
    if next_move != "none" { expect ann.accepts_bid(seen) fails _ }
  })
}

test "a receiver can't tell a bid that was withdrawn from one that lost the bid under it" {
  set_time_limit(5m)
  two_worlds.run(play, worlds => {
    (ann, bo, cy, id) = chain_of_three()
    cy.bids(id, 950)
    bo.carries(bo.bid_from(id, cy), 920)
    seen = ann.bid_from(id, bo)
    _ = worlds.secretly_either(
      owner: bo.client,
      outsiders: [ann.client],
      () => bo.client.post_call(Server.bids.withdraw(id)),
      () => cy.client.post_call(Server.bids.withdraw(id)),
    )

    expect ann.accepts_bid(seen) fails _
    expect ann.declines(seen) fails _
  })
}

test "a bidder, their rival and the admin can't tell that a bid is being carried" {
  set_time_limit(5m)
  two_worlds.run(play, worlds => {
    (_, bo, cy, id) = chain_of_three()
    di = arrives("di")
    bo.passes(id, :fixed(50), [di])
    for bidder in [cy, di] { bidder.bids(id, 950) }

    _ = worlds.secretly(
      owner: bo.client,
      outsiders: [cy.client, di.client, signed_in("admin")],
      () => carrying(bo, id, cy, 920),
    )
  })
}

test "a bidder can't tell whether their contact accepted their bid, or someone further up did" {
  set_time_limit(5m)
  two_worlds.run(play, worlds => {
    (ann, bo, cy, id) = chain_of_three()
    cy.bids(id, 1_020)
    bo.carries(bo.bid_from(id, cy), 900)
    _ = worlds.secretly_either(
      owner: bo.client,
      outsiders: [cy.client],
      () => accepting_bid(bo, id, cy),
      () => accepting_bid(ann, id, bo),
    )

    _ = cy.client.send(Server.handovers.thread(id, cy.id_of(bo)))
  })
}

test "staff can't find out who is behind a bid by disabling people" {
  set_time_limit(5m)
  two_worlds.run(play, worlds => {
    clerk = Hand { name: "clerk", client: invited("clerk", :staff).0 }
    (bo, cy, di) = (arrives("bo"), arrives("cy"), arrives("di"))
    id = clerk.posts(1_000, [bo])
    bo.passes(id, :fixed(50), [cy, di])
    _ = worlds.secretly_either(
      owner: bo.client,
      outsiders: [clerk.client],
      () => {
        cy.bids(id, 950)
        carrying(bo, id, cy, 920)
      },
      () => {
        di.bids(id, 950)
        carrying(bo, id, di, 920)
      },
    )

    seen = clerk.bid_from(id, bo)
    clerk.client.send(Server.people.set_disabled(bo.id_of(cy), true))
    expect clerk.accepts_bid(seen) fails _
  })
}

fn visiting(person: Hand, id: Str) -> Reply { person.client.post_call(Server.openings.record(id)) }

test "only a sender can tell that their contact has opened an offer" {
  set_time_limit(5m)
  two_worlds.run(play, worlds => {
    (ann, bo, cy, id) = chain_of_three()
    di = arrives("di")
    bo.passes(id, :fixed(50), [di])
    _ = worlds.secretly(
      owner: bo.client,
      outsiders: [ann.client, di.client, signed_in("admin")],
      () => visiting(cy, id),
    )
  })
}

test "a broker can't find out who else has an offer from when they opened it" {
  set_time_limit(5m)
  gap = each("not sent yet", "taken back", "paused")
  two_worlds.run(play, worlds => {
    (ann, bo, cy) = (arrives("ann"), arrives("bo"), arrives("cy"))
    id = ann.posts(1_000, [bo, cy])
    if gap != "not sent yet" { bo.passes(id, :fixed(50), [cy]) }
    if gap == "taken back" { take_back(bo, id, cy) }
    if gap == "paused" { reprice(ann, id, 1_100) }
    _ = worlds.secretly(owner: ann.client, outsiders: [bo.client], () => visiting(cy, id))
    bo.passes(id, :fixed(50), [cy])
  })
}

test "asking for a contact doesn't show whether that address has an account" {
  play(() => {
    (ann, _) = (arrives("ann"), arrives("bo"))
    for name in ["bo", "nobody"] { ann.client.send(Server.contacts.ask(address_of(name))) }
    expect ann.client.send(Server.contacts.requests()).sent
      == ["bo@example.com", "nobody@example.com"]
  })
}

test "someone who has been cut off isn't told that the offer lived on" {
  play(() => {
    (_, bo, cy, id) = chain_of_three()
    bo.client.send(Server.offers.take_back(id, bo.id_of(cy)))
    bo.accepts(bo.quote(id))
    expect cy.sees(id).standing == :gone(:withdrawn)
  })
}

// Otherwise, comparing it with the time that the offer came would show who had it first-hand.
test "an offer's id doesn't begin with the time that it was posted" {
  play(() => {
    (ann, bo) = (arrives("ann"), arrives("bo"))
    (first, second) = (ann.posts(1_000, [bo]), ann.posts(1_000, [bo]))
    expect first[..6] != second[..6]
  })
}

// The log names whoever makes each change, so with the offer beside each name it would list the
// chain.
test "the log doesn't say which offer a change was to, or what's in it" {
  play(() => {
    (ann, bo, cy, since) = (arrives("ann"), arrives("bo"), arrives("cy"), checkpoint())
    (sold, withdrawn) = (ann.posts(1_234.56, [bo]), ann.posts(1_234.56, [bo]))
    for id in [copy sold, copy withdrawn] { bo.passes(id, :fixed(78.91), [cy]) }
    cy.opens(sold)
    cy.bids(withdrawn, 1_111.22)
    bo.carries(bo.bid_from(withdrawn, cy), 1_033.44)
    ann.declines(ann.bid_from(withdrawn, bo))
    cy.withdraws_bid(withdrawn)
    _ = ann.client.send(Server.offers.set_price(withdrawn, Edit.of(1_234.56, 900)))
    bo.client.send(Server.offers.take_back(withdrawn, bo.id_of(cy)))
    ann.client.send(Server.offers.withdraw(withdrawn))
    cy.accepts(cy.quote(sold))
    bo.client.send(Server.handovers.write(sold, bo.id_of(cy), "Al Noor"))
    bo.client.send(Server.handovers.set_paid(sold, bo.id_of(cy), true))
    cy.client.send(Server.handovers.mark_seen(sold, cy.id_of(bo), 1))

    expect since.was_logged("/_calls/offers/send")
    for secret in [
      Str(sold),
      withdrawn,
      "Berbera",
      "1234.56",
      "78.91",
      "1111.22",
      "1033.44",
      "Al Noor",
    ] {
      expect since.places_reached(secret).is_empty()
    }
  })
}
