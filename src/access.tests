import calls { Edit }
import server/access_test { Customer }
import server/request_search
import server/scenarios { TestClient, anonymous }
import server/two_worlds
import ./arrivals { address_of, invited, joined, signed_in }
import ./contacts
import ./handovers
import ./main { play }
import ./offers
import ./people
import ./wharf { Hand, arrives, space_to }

// This fails if a user can see or change what's another's, or use what's only for staff. It finds
// each export by itself.
test "each route keeps users apart" with scenarios {
  set_time_limit(5m)
  access_test.run(play, set_up_users, [
    :shared("/_calls/account/join"),
    :shared("/_calls/reset/*"),
  ])
}

// The test above lets a `:shared` route send anything. This one plays a scene twice, changing only
// a secret, and fails if any route then sends an outsider something different. privacy.tests has
// more of these.
test "only staff can tell what a member's email address is" with scenarios {
  set_time_limit(5m)
  two_worlds.run(play, worlds => {
    (admin, (bo, _)) = (signed_in("admin"), invited("bo"))
    _ = worlds.secretly_either(
      owner: admin,
      outsiders: [bo, anonymous()],
      () => admin.post_call(Server.people.invite("Ann", "ann@example.com", :member)),
      () => admin.post_call(Server.people.invite("Ann", "amy@example.com", :member)),
    )
  })
}

// This sends generated requests, moves the clock and restarts the server, and fails on any 500.
test "no request breaks a rule" (seed: request_search.Seed) with scenarios {
  set_time_limit(5m)
  request_search.run(play, seed, set_up_users)
}

// List what a lower role may use after `except`, so that a route that's added later is refused too.
const only_for_admins = """
  /_calls/people/* except /_calls/people/list /_calls/people/invite /_calls/people/withdraw
  /_calls/people/set_disabled
  """

// This is called for each of two circles of people, on one server. If the test can't make an export
// work, it prints a line to add here, and a release waits for that.
fn set_up_users(name: Str) -> Customer {
  (signed_out, admin) = (joined("old-{name}"), signed_in("admin"))
  expect signed_out.post("/_calls/sign_out", "").status() == 204
  ((clerk, _), (leaver, leaver_id)) =
    (invited("clerk-{name}", :staff), invited("left-{name}", :staff))
  Customer {
    people: trade(name, Hand { name: "left-{name}", client: copy leaver }),
    staff: [copy admin, copy clerk],  // privacy.tests shows that they see nothing of the trade.
    staff_only: ["/_calls/people/*"],
    refused: [(signed_out, "/_calls/account/my_name"), (clerk, only_for_admins)],
    leavers: [(leaver, admin.new_call(Server.people.set_disabled(leaver_id, true)))],
  }
}

// Has a captain, a broker and a trader use each export, and returns their clients.
fn trade(name: Str, leaver: Hand) -> List<TestClient> {
  (captain, broker, trader) = (arrives(name), arrives("broker-{name}"), arrives("trader-{name}"))
  trader.client.send(Server.contacts.ask(address_of(broker.name)))
  asker = copy broker.client.send(Server.contacts.requests()).received[0]
  broker.client.send(Server.contacts.accept(asker.id))

  open = captain.posts(1_000, [broker, leaver], space_to("Port {name}"))
  _ = captain.client.send(Server.offers.set_price(open, Edit.of(1_000, 900)))
  broker.passes(open, :fixed(50), [trader])
  trader.opens(open)
  _ = broker.marks(open)
  trader.bids(open, 800)
  broker.declines(broker.bid_from(open, trader))
  trader.bids(open, 820)
  trader.withdraws_bid(open)
  trader.bids(open, 850)
  broker.carries(broker.bid_from(open, trader), 840)

  haggled = captain.posts(3_000, [broker], space_to("Bay {name}"))
  broker.bids(haggled, 2_500)
  captain.accepts_bid(captain.bid_from(haggled, broker))

  sold = captain.posts(2_000, [broker], space_to("Cape {name}"))
  broker.passes(sold, :percent(2), [trader])
  trader.accepts(trader.quote(sold))
  broker_id = captain.id_of(broker)
  captain.client.send(Server.handovers.write(sold, broker_id, "Ask for {name}"))
  captain.client.send(Server.handovers.set_paid(sold, broker_id, true))
  captain.client.send(Server.handovers.mark_seen(sold, broker_id, 1))
  _ = captain.client.send(Server.handovers.thread(sold, broker_id))
  [captain.client, broker.client, trader.client]
}
