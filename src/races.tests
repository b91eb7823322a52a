// Calls that cross. A scene is slow to set up, so a simulation only runs it a few times. The first
// tests leave out the server, to try many orders, and the others hold many races in each run.
import calls { Edit, Seen }
import error
import system { FakeDisk }
import tasks
import server/backend { Tx, fake_user }
import server/members
import server/rules
import server/saved_state
import server/scenarios { Reply, wait }
import ./arrivals { address_of, signed_in }
import ./bidding { Bidding }
import ./bids
import ./listing { Quote, Standing }
import ./main { play }
import ./offers
import ./openings
import ./people
import ./state { database, Profile, State }
import ./wharf { Hand, arrives, chain_of_three, introduce, space_to }

// ## On the store alone

fn id_of(name: Str) -> Text {
  database.members().by_name(address_of(name))?.id else panic("they've joined")
}

fn enroll(name: Str) {
  database.change(rules.no_caller(), (db, tx) => {
    member = members.add_account(edit tx, address_of(name), members.no_password(), database)
    members.confirm_address(edit tx, member.id, member.name, members.allowed_by_app(), database)
    saved_state.act_as(edit tx, member.id)
    db.profiles.insert(member.id, Profile(name, member.name))
  })
}

// Makes one change in this person's name, and returns its refusal, or none if it was saved.
fn refusal_of(
  name: Str,
  change: pure fn(edit State, edit Tx) fails calls.CallError | error.Error,
) -> Text? {
  user_id = id_of(name)
  database.change(rules.no_caller(), (db, tx) => {
    saved_state.act_as(edit tx, user_id)
    change(edit db, edit tx)
  }) catch calls.CallError(refusal) {
    return refusal.message
  }

  none
}

// Ann posts an offer to these people, and this returns its id.
fn post_to(names: List<Text>) -> Text {
  for name in names + ["ann"] { enroll(name) }
  (ann_id, ids) = (id_of("ann"), names.map(name => id_of(name)))
  for i, name in names {
    _ = refusal_of(name, (db, tx) => db.add_request(tx, "ann@example.com"))
    _ = refusal_of("ann", (db, tx) => db.accept_request(tx, ids[i]))
  }

  database.change(rules.no_caller(), (db, tx) => {
    saved_state.act_as(edit tx, ann_id)
    offers.post(edit db, edit tx, space_to("Sur"), 1_000, ids)
  })
}

fn standing_for(name: Str, id: Str) -> Standing {
  database.state().listing(fake_user(id_of(name)), id, Clock.now()).standing
}

fn accepting(name: Str, id: Str) -> Text? {
  seller = listing.Neighbor { id: id_of("ann"), name: "ann" }
  quote = Quote { offer_id: id, seller, price: 1_000 }
  refusal_of(name, (db, tx) => offers.accept(edit db, edit tx, Seen.of(quote)))
}

fn withdrawing(id: Str) -> Text? {
  refusal_of("ann", (db, tx) => offers.withdraw(edit db, edit tx, id))
}

const taken = "This offer has already been accepted."
const withdrawn = "This offer has been withdrawn."

test "in any order of four acceptances, exactly one is saved"
    with Fs, Disk, FileInfo, FileControl = FakeDisk.new() {
  with saved_state.Store = database.open_in("data", state.store_options) {
    traders: List<Text> = ["bo", "cy", "di", "ed"]
    id = post_to(traders)
    refusals = simulate(only: [], () => tasks.map_index(4, i => accepting(traders[i], id)))
    winner = refusals.find_where(it => it is none) else panic("somebody gets it")
    expect standing_for("ann", id) is :dealt(part)
      and part.sold?.neighbor.id == id_of(traders[winner])
    for i, trader in traders {
      if i == winner { continue }
      expect refusals[i] == taken and standing_for(trader, id) == :gone(:taken)
    }
  }
}

test "in any order of two acceptances and a withdrawal, exactly one is saved"
    with Fs, Disk, FileInfo, FileControl = FakeDisk.new() {
  with saved_state.Store = database.open_in("data", state.store_options) {
    id = post_to(["bo", "cy"])
    (anns, bos, cys) = simulate(only: [], () => {
      tasks.all(() => withdrawing(id), () => accepting("bo", id), () => accepting("cy", id))
    })

    if anns is none {
      expect bos == withdrawn and cys == withdrawn
      expect ["ann", "bo", "cy"].all(name => standing_for(name, id) == :gone(:withdrawn))
    } else {
      expect anns == taken and ((bos is none and cys == taken) or (cys is none and bos == taken))
      expect (standing_for("bo", id) is :dealt(_)) == (bos is none)
      expect (standing_for("cy", id) is :dealt(_)) == (cys is none)
    }
  }
}

fn bidding_of(name: Str, id: Str) -> Bidding {
  database.state().bidding(fake_user(id_of(name)), id, Clock.now())
}

// Bo passes Ann's offer to Cy, and carries her bid of 950.00 at 920.00.
fn carry_a_bid(id: Str) {
  enroll("cy")
  (bo_id, cy_id) = (id_of("bo"), id_of("cy"))
  _ = refusal_of("cy", (db, tx) => db.add_request(tx, "bo@example.com"))
  _ = refusal_of("bo", (db, tx) => db.accept_request(tx, cy_id))
  _ = refusal_of("bo", (db, tx) => offers.send(edit db, edit tx, id, Seen.of(1_000), :fixed(50), [
    cy_id,
  ]))
  quote = Quote { offer_id: id, seller: listing.Neighbor { id: bo_id, name: "bo" }, price: 1_050 }
  _ = refusal_of("cy", (db, tx) => bids.place(edit db, edit tx, Seen.of(quote), 950))
  seen = Seen.of(bidding_of("bo", id).received[0])
  _ = refusal_of("bo", (db, tx) => bids.carry(edit db, edit tx, seen, 920))
}

test "if a carried bid is accepted as the one under it is withdrawn, exactly one is saved"
    with Fs, Disk, FileInfo, FileControl = FakeDisk.new() {
  with saved_state.Store = database.open_in("data", state.store_options) {
    id = post_to(["bo"])
    carry_a_bid(id)
    seen = Seen.of(bidding_of("ann", id).received[0])
    (anns, cys) = simulate(
      only: [],
      () => tasks.all(
        () => refusal_of("ann", (db, tx) => bids.accept(edit db, edit tx, seen)),
        () => refusal_of("cy", (db, tx) => bids.withdraw(edit db, edit tx, id)),
      ),
    )

    if anns is none {
      expect cys == taken
        and standing_for("bo", id) is :dealt(part)
        and (part.bought?.price == some(920) and part.sold?.price == some(950))
    } else {
      expect anns == "That bid is no longer waiting." and cys is none
      expect standing_for("ann", id) == :selling(1_000)
    }
  }
}

test "in any order of openings and a carried bid's acceptance, nobody is refused"
    with Fs, Disk, FileInfo, FileControl = FakeDisk.new() {
  with saved_state.Store = database.open_in("data", state.store_options) {
    id = post_to(["bo", "ed"])
    carry_a_bid(id)
    seen = Seen.of(bidding_of("ann", id).received[0])
    visitors: List<Text> = ["bo", "cy", "ed", "ed"]
    refusals = simulate(only: [], () => tasks.map_index(5, i => if i < 4 {
      refusal_of(visitors[i], (db, tx) => openings.record(edit db, edit tx, id))
    } else {
      refusal_of("ann", (db, tx) => bids.accept(edit db, edit tx, seen))
    }))

    expect refusals.all(it => it is none)
    expect standing_for("bo", id) is :dealt(part)
      and (part.bought?.price == some(920) and part.sold?.price == some(950))
  }
}

// ## Through the server

// Sends each call after its own delay, and returns whether each worked. None may get a 500.
fn race(delays_in_ms: [Int], send: concurrent fn(Int) -> Reply) -> List<Bool> {
  tasks.map_index(delays_in_ms.size, i => {
    wait(1ms * delays_in_ms[i])
    status = send(i).status()
    expect status < 500
    status == 200
  })
}

test "four traders race for one offer, and exactly one gets it" with scenarios {
  set_time_limit(2m)
  play(() => {
    (ann, traders) = (arrives("ann"), ["bo", "cy", "di", "ed"].map(name => arrives(name)))

    // Each trader is a millisecond late or not, in every combination. A simulation can hold a task
    // up for longer than that, so each also gets a round that they're sure to win.
    close = List.filled_by(16, round => List.filled_by(4, i => (round >> i) & 1))
    clear = List.filled_by(4, first => List.filled_by(4, i => if i == first { 0 } else { 5_000 }))
    delays = close + clear
    ids = delays.map(_ => ann.posts(1_000, traders))
    accepts = ids.map(id => traders.map(it => Server.offers.accept(Seen.of(it.quote(id)))))
    results = simulate(only: [], () => List.filled_by(ids.size, round => {
      race(delays[round], i => traders[i].client.post_call(accepts[round][i]))
    }))

    expect every i in 0..4 { results.any(worked => worked[i]) }
    for round, worked in results {
      expect worked.count(it => it) == 1
      for i, trader in traders {
        expect (trader.sees(ids[round]).standing is :dealt(_)) == worked[i]
      }
    }
  })
}

// Sends two calls, and returns whether each worked. A negative head start is the second's.
fn cross(
  head_start_in_ms: Int,
  first: concurrent fn() -> Reply,
  second: concurrent fn() -> Reply,
) -> (Bool, Bool) {
  delays = [max(0, -head_start_in_ms), max(0, head_start_in_ms)]
  worked = race(delays, i => if i == 0 { first() } else { second() })
  (worked[0], worked[1])
}

// There's a round for each of these. Each call is sure to come first in one of them.
const head_starts = [-5_000, -2, -1, 0, 1, 2, 5_000]

fn offer_for_each_round(captain: Hand, broker: Hand) -> List<Text> {
  head_starts.map(_ => captain.posts(1_000, [broker]))
}

// Each of the two calls is given the round's number.
fn cross_in_each_round(
  first: concurrent fn(Int) -> Reply,
  second: concurrent fn(Int) -> Reply,
) -> List<(Bool, Bool)> {
  simulate(only: [], () => List.filled_by(head_starts.size, round => {
    cross(head_starts[round], () => first(round), () => second(round))
  }))
}

// What someone up the chain may do while a trader is accepting.
type Rival = withdraw | take_back | raise_price | lower_price | raise_commission

test "if an acceptance crosses a change up the chain, exactly one of them happens" with scenarios {
  set_time_limit(2m)
  rival = each(Rival.all)
  play(() => {
    (ann, bo, cy) = (arrives("ann"), arrives("bo"), arrives("cy"))
    ids = offer_for_each_round(ann, bo)
    for id in ids { bo.passes(id, :fixed(50), [cy]) }
    (bo_id, cy_id) = (ann.id_of(bo), bo.id_of(cy))
    quotes = ids.map(id => cy.quote(id))
    results = cross_in_each_round(
      round => cy.client.post_call(Server.offers.accept(Seen.of(quotes[round]))),
      round => {
        id = ids[round]
        match rival {
          :withdraw => ann.client.post_call(Server.offers.withdraw(id))
          :take_back => ann.client.post_call(Server.offers.take_back(id, bo_id))
          :raise_price => ann.client.post_call(Server.offers.set_price(id, Edit.of(1_000, 1_100)))
          :lower_price => ann.client.post_call(Server.offers.set_price(id, Edit.of(1_000, 900)))
          :raise_commission =>
            bo.client.post_call(Server.offers.send(id, Seen.of(1_000), :fixed(150), [cy_id]))
        }
      },
    )

    expect results.any(worked => worked.0) and results.any(worked => worked.1)
    for round, (is_accepted, is_changed) in results {
      expect is_accepted != is_changed
      standing = cy.sees(ids[round]).standing
      if is_accepted {
        expect standing is :dealt(part) and part.bought?.price == some(1_050)
      } else if rival is :withdraw | :take_back | :raise_price {
        expect standing == :gone(:withdrawn)
      } else {
        expect standing is :offered(quote)
          and quote.price == if rival is :lower_price { 950 } else { 1_150 }
      }
    }
  })
}

test "if a pass crosses a rise, it's refused or paused, and never goes out at the new price"
    with scenarios {
  set_time_limit(2m)
  play(() => {
    (ann, bo, cy) = (arrives("ann"), arrives("bo"), arrives("cy"))
    ids = offer_for_each_round(ann, bo)
    introduce(bo, cy)
    cy_id = bo.id_of(cy)
    sends = ids.map(id => Server.offers.send(id, Seen.of(1_000), :fixed(50), [cy_id]))
    results = cross_in_each_round(
      round => bo.client.post_call(sends[round]),
      round => ann.client.post_call(Server.offers.set_price(ids[round], Edit.of(1_000, 1_200))),
    )

    expect results.any(worked => worked.0) and results.any(worked => not worked.0)
    for round, (is_sent, is_raised) in results {
      expect is_raised
      if is_sent {
        expect cy.sees(ids[round]).standing == :gone(:withdrawn)
      } else {
        expect cy.sees(ids[round]) fails e and e.kind is :not_found
      }
    }
  })
}

// What someone down the chain may do while the captain is accepting a carried bid.
type Second = bidder_withdraws | bidder_bids_again | bidder_accepts | broker_declines

test "if accepting a carried bid crosses a move down the chain, exactly one of them happens"
    with scenarios {
  set_time_limit(2m)
  second = each(Second.all)
  play(() => {
    (ann, bo, cy) = (arrives("ann"), arrives("bo"), arrives("cy"))
    ids = offer_for_each_round(ann, bo)
    for id in ids {
      bo.passes(id, :fixed(50), [cy])
      cy.bids(id, 950)
      bo.carries(bo.bid_from(id, cy), 920)
    }

    (anns, bos) = (ids.map(id => ann.bid_from(id, bo)), ids.map(id => bo.bid_from(id, cy)))
    quotes = ids.map(id => cy.quote(id))
    results = cross_in_each_round(
      round => ann.client.post_call(Server.bids.accept(Seen.of(anns[round]))),
      round => match second {
        :bidder_withdraws => cy.client.post_call(Server.bids.withdraw(ids[round]))
        :bidder_bids_again => cy.client.post_call(Server.bids.place(Seen.of(quotes[round]), 930))
        :bidder_accepts => cy.client.post_call(Server.offers.accept(Seen.of(quotes[round])))
        :broker_declines => bo.client.post_call(Server.bids.decline(Seen.of(bos[round])))
      },
    )

    expect results.any(worked => worked.0) and results.any(worked => worked.1)
    for round, (is_accepted, has_moved) in results {
      expect is_accepted != has_moved
      expect bo.part(ids[round])
        == if is_accepted {
          "pays ann 920.00, keeps 30.00, collects 950.00 from cy"
        } else if second is :bidder_accepts {
          "pays ann 1000.00, keeps 50.00, collects 1050.00 from cy"
        } else {
          "none"
        }
    }
  })
}

test "a bid that crosses its bidder's being disabled is refused or lapses" with scenarios {
  set_time_limit(2m)
  head_start = each(-2, -1, 0, 1, 2)
  play(() => {
    (_, bo, cy, id) = chain_of_three()
    admin = signed_in("admin")
    (quote, cy_id) = (cy.quote(id), bo.id_of(cy))
    (_, is_disabled) = simulate(
      only: [],
      () => cross(
        head_start,
        () => cy.client.post_call(Server.bids.place(Seen.of(quote), 1_020)),
        () => admin.post_call(Server.people.set_disabled(cy_id, true)),
      ),
    )

    expect is_disabled and bo.bids_received(id).is_empty()
  })
}
