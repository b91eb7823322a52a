// These tests break each rule in rules.stet on purpose. The mutations never do, so nothing else
// would notice if a rule were weakened or removed.

import system { FakeDisk }
import server/rules
import ../share/money { Price }

const start = Moment.epoch()

pub fn empty_state() -> State { State {} }

// Ann has asked Bo to be her contact. Ann knows Cy, who knows Di, who knows Bo. Ann's offer has
// gone to Cy, and on to Di.
fn sample_state() -> State {
  var db = State {}
  for id in ["ann", "bo", "cy", "di"] { db.profiles.put(id, Profile(id, "{id}@example.com")) }
  db.requests.put(("ann", "bo@example.com"), start)
  for (one, other) in [("ann", "cy"), ("cy", "di"), ("di", "bo")] { connect(edit db, one, other) }
  db.add_offer("open", sample_offer())
  db.add_offer("withdrawn", Offer { ..sample_offer(), stage: :withdrawn })
  save_sale(edit db, "sold", sold_to("di"))
  db.save_handover("sold", sample_handover())
  db.tallies.put("cy", tally_of(["open"]))
  db.openings.put(("open", "ann", "cy"), start)
  db
}

fn sample_offer() -> Offer {
  space = offer.Space { destination: "Sur", tonnes: 40, sails_at: start + 24h, details: "" }
  var sample = Offer("ann", space, 1_000)
  force_pass(edit sample, "ann", "cy")
  force_pass(edit sample, "cy", "di")
  sample
}

fn sold_to(trader_id: Str) -> Offer {
  var sold = sample_offer()
  sold.stage = :sold(sold.deal_for(trader_id, start) else panic("it reaches them"))
  sold
}

// Saves a sold offer along with its handovers, as accepting does.
fn save_sale(edit db: State, id: Str, sold: Offer) {
  :sold(deal) = sold.stage else panic("it's sold")
  db.save_offer(id, sold)
  for link in deal.links {
    if db.handovers.has((id, link.seller_id, link.buyer_id)) { continue }
    db.save_handover(id, Handover(link.seller_id, link.buyer_id, accepter_id: "di"))
  }
}

fn sample_handover() -> Handover {
  var shared = Handover("cy", "di", accepter_id: "di")
  shared.messages.push(handover.Message { author_id: "cy", text: "Berth 4", sent_at: start })
  shared
}

// Adds a pass without any of the checks that sending makes.
fn force_pass(edit changed: Offer, sender_id: Str, recipient_id: Str) {
  commission: money.Commission? = if sender_id == "ann" { none } else { :fixed(50) }
  limit = if sender_id == "ann" { none } else { changed.prices().get(sender_id) }
  changed.passes.push(Pass { sender_id, recipient_id, commission, sent_at: start, limit })
  changed.audience.add(recipient_id)
}

// Returns whether the rules let `user_id` make this edit to the open offer.
fn may_change(user_id: Str, role: Role = :member, make_edit: fn(edit Offer)) -> Bool {
  var changed = sample_offer()
  make_edit(edit changed)
  is_allowed(user_id, role, db => {
    db.save_offer("open", changed)
    db.tallies.put(user_id, tally_of(["open"]))
  })
}

fn tally_of(ids: [Text]) -> Tally {
  Tally { offers: Set.of(ids.map(id => (start + 24h, copy id))) }
}

fn connect(edit db: State, one: Str, other: Str) {
  db.contacts.put((one, other), start)
  db.contacts.put((other, one), start)
}

// Returns whether the rules let `user_id` make this edit to the sample.
fn is_allowed(
  user_id: Str,
  role: Role = :member,
  now: Moment = start,
  make_edit: fn(edit State),
) -> Bool {
  before = sample_state()
  var after = copy before, tx = saved_state.fake_tx(user_id, now, role.rank())
  make_edit(edit after)
  saved_state.run_rules(before, after, edit tx)
  tx.broken_rule is none
}

test "only staff can set someone else's name" {
  ann = Profile("Ann", "ann@example.com")
  expect is_allowed("ann", db => db.profiles.put("ann", ann))
  expect not is_allowed("bo", db => db.profiles.put("ann", ann))
  expect is_allowed("bo", :staff, db => db.profiles.put("ann", ann))
}

test "nobody puts another address in a saved profile" {
  (user_id, role) = each(("bo", Role.member), ("di", Role.admin))
  expect not is_allowed(user_id, role, db => db.profiles.put("bo", Profile("bo", "cy@example.com")))

  // So a request to Cy stays hers to answer.
  var asked = sample_state()
  asked.requests.put(("di", "cy@example.com"), start)
  expect asked.accept_request(saved_state.fake_tx("bo", start), "di") fails _
  asked.accept_request(saved_state.fake_tx("cy", start), "di")
}

// These rules look at accounts, which a fake transaction doesn't have.
test "a profile begins with its account's address, and can't be removed to begin again"
    with Fs, Disk, FileInfo, FileControl = FakeDisk.new() {
  with saved_state.Store = database.open_in("data", store_options) {
    id = database.change(rules.no_caller(), (_, tx) => {
      member = members.add_account(edit tx, "Bo@example.com", members.no_password(), database)
      members.confirm_address(edit tx, member.id, member.name, members.allowed_by_app(), database)
      copy member.id
    })

    expect not is_saved(id, db => db.profiles.put(id, Profile("bo", "cy@example.com")))
    expect is_saved(id, db => db.profiles.put(id, Profile("bo", "bo@example.com")))
    expect not is_saved(id, db => db.profiles.remove(id))
    expect not is_saved("no account", db => {
      db.profiles.put("no account", Profile("cy", "cy@example.com"))
    })
  }
}

test "an address gets no second account, however it's spelled"
    with Fs, Disk, FileInfo, FileControl = FakeDisk.new() {
  with saved_state.Store = database.open_in("data", store_options) {
    expect can_join("a@müller.de") and not can_join("A@xn--mller-kva.de")
    expect can_join("a@straße.de") and can_join("a@strasse.de")
  }
}

fn can_join(email: Str) -> Bool {
  database.change(rules.no_caller(), (db, tx) => {
    member = members.add_account(edit tx, email, members.no_password(), database)
    members.confirm_address(edit tx, member.id, member.name, members.allowed_by_app(), database)
    saved_state.act_as(edit tx, member.id)
    db.save_profile(tx, member.id, "a")
  }) catch _ {
    return false
  }

  true
}

fn is_saved(user_id: Str, make_edit: pure fn(edit State)) -> Bool {
  database.change(rules.no_caller(), (db, tx) => {
    saved_state.act_as(edit tx, user_id)
    make_edit(edit db)
  }) catch _ {
    return false
  }

  true
}

test "nobody asks or answers in another's name" {
  expect is_allowed("cy", db => db.requests.put(("cy", "bo@example.com"), start))
  expect not is_allowed("bo", db => db.requests.put(("cy", "bo@example.com"), start))
  expect is_allowed(each("ann", "bo"), db => db.requests.remove(("ann", "bo@example.com")))
  expect not is_allowed("cy", db => db.requests.remove(("ann", "bo@example.com")))
}

test "two people become contacts only when both have agreed" {
  expect is_allowed("bo", db => connect(edit db, "ann", "bo"))
  expect not is_allowed(each("ann", "cy"), db => connect(edit db, "ann", "bo"))
  expect not is_allowed("cy", db => connect(edit db, "bo", "cy"))
  expect not is_allowed("bo", db => {
    db.contacts.remove(("cy", "di"))
    db.contacts.remove(("di", "cy"))
  })
}

test "your contacts have you as a contact" {
  expect not is_allowed("bo", db => db.contacts.put(("bo", "ann"), start))
  expect not is_allowed("cy", db => db.contacts.remove(("cy", "di")))
}

test "no offer is removed, and one that's closed never changes" {
  expect not is_allowed("ann", db => db.offers.remove(each("open", "withdrawn")))
  expect not is_allowed("ann", db => db.save_offer(each("withdrawn", "sold"), sample_offer()))
  expect not is_allowed("cy", db => save_sale(edit db, each("withdrawn", "sold"), sold_to("cy")))
}

test "only its captain posts, prices or withdraws an offer" {
  posted = Offer("ann", sample_offer().space, 900)
  user_id = each("ann", "cy")
  expect is_allowed(user_id, db => db.add_offer("new", posted)) == (user_id == "ann")
  expect may_change(user_id, changed => { changed.price = 900 }) == (user_id == "ann")
  expect may_change(user_id, changed => { changed.stage = :withdrawn }) == (user_id == "ann")
  expect not may_change(user_id, changed => { changed.space.destination = "Bosaso" })
}

test "you only send an offer that has reached you, to contacts" {
  expect may_change("di", changed => force_pass(edit changed, "di", "bo"))
  expect not may_change("cy", changed => force_pass(edit changed, "di", "bo"))
  expect not may_change("cy", changed => force_pass(edit changed, "cy", "bo"))
  expect not may_change("bo", changed => force_pass(edit changed, "bo", "di"))
}

test "a pass's limit is its broker's price when they sent it" {
  limit: Price? = each(none, some(1_049.99), some(1_050), some(1_050.01))
  expect (limit == some(1_050)) == may_change("di", changed => {
    force_pass(edit changed, "di", "bo")
    changed.passes[2].limit = limit
  })

  expect not may_change("ann", changed => { changed.passes[0].limit = 1_000 })
  expect not may_change(each("ann", "cy", "di"), changed => { changed.passes[1].limit = 900_000 })

  // A captain can't take the limits up with the price.
  expect not may_change("ann", changed => {
    changed.price = 900_000
    changed.passes[1].limit = 900_000
  })
}

test "nobody changes another's commission, or cuts them out" {
  user_id = each("ann", "cy", "di")
  expect may_change(user_id, changed => { changed.passes[1].commission = :fixed(1) })
    == (user_id == "cy")
  expect may_change(user_id, changed => changed.passes.truncate(1)) == (user_id == "cy")
  expect not may_change("bo", each(Role.staff, :admin), changed => changed.passes.truncate(1))
}

test "an offer's passes stay in the order that they were sent" {
  expect not may_change(each("ann", "cy", "di"), changed => changed.passes.swap(0, 1))
  expect not may_change("ann", changed => { changed.passes[0].sent_at = start - 1h })

  // Di's new pass may go at the end, and nowhere else.
  at = each(0, 1, 2)
  expect (at == 2) == may_change("di", changed => {
    force_pass(edit changed, "di", "bo")
    newest = changed.passes.remove(2)
    changed.passes.insert(at, newest)
  })

  expect may_change("ann", changed => { _ = changed.passes.remove(0) })
}

test "an offer is shown to just those that it was ever sent to" {
  user_id = each("ann", "bo", "cy")
  expect not may_change(user_id, changed => { changed.audience.add("bo") })
  expect not may_change(user_id, changed => { _ = changed.audience.swap_remove(each("ann", "di")) })
  expect not is_allowed(user_id, db => db.offers.put("open", Private("sold", sample_offer())))
  expect not may_change("di", changed => {
    force_pass(edit changed, "di", "bo")
    _ = changed.audience.swap_remove("bo")
  })

  unseen = Offer { ..Offer("ann", sample_offer().space, 900), audience: Set() }
  expect not is_allowed("ann", db => db.add_offer("new", unseen))
}

test "an offer that you put on a board is in your tally" {
  var changed = sample_offer()
  force_pass(edit changed, "di", "bo")
  counted = each("open", "sold")
  expect (counted == "open") == is_allowed("di", db => {
    db.save_offer("open", changed)
    db.tallies.put("di", tally_of([Text(counted)]))
  })
}

test "a tally stays within its limit, and forgets nothing early" {
  size = each(2_000, 2_001)
  full = tally_of(List.filled_by(size, i => "{i}"))
  expect is_allowed("di", db => db.tallies.put("di", full)) == (size == 2_000)
  expect not is_allowed("cy", db => db.tallies.put("di", full))
  expect not is_allowed("cy", db => db.tallies.remove("cy"))

  last_listed = start + 24h * 8
  expect not is_allowed("cy", now: last_listed, db => db.tallies.put("cy", Tally {}))
  expect is_allowed("cy", now: last_listed + 1ms, db => db.tallies.put("cy", Tally {}))
}

test "you accept for yourself, at your best price, before it sails" {
  expect is_allowed("di", db => save_sale(edit db, "open", sold_to("di")))
  expect not is_allowed(each("ann", "bo", "cy"), db => save_sale(edit db, "open", sold_to("di")))

  cheaper = Offer { ..sample_offer(), price: 900 }.deal_for("di", start) else panic("it reaches Di")
  too_cheap = Offer { ..sample_offer(), stage: :sold(cheaper) }
  expect not is_allowed("di", db => save_sale(edit db, "open", too_cheap))

  sailing = start + 24h
  late = sample_offer().deal_for("di", sailing) else panic("it reaches Di")
  too_late = Offer { ..sample_offer(), stage: :sold(late) }
  expect not is_allowed("di", now: sailing, db => save_sale(edit db, "open", too_late))
}

// Di has bid this much to Cy, whose own price is 1,000.
fn with_bid(amount: Price) -> Offer {
  var sample = sample_offer()
  sample.bid("di", amount, start)
  sample
}

// Returns whether the rules let `user_id` turn the first of these into the second.
fn may_replace(user_id: Str, was: Offer, changed: Offer, now: Moment = start) -> Bool {
  var before = sample_state(), tx = saved_state.fake_tx(user_id, now)
  before.save_offer("open", was)
  var after = copy before
  if changed.stage is :sold(_) {
    save_sale(edit after, "open", changed)
  } else {
    after.save_offer("open", changed)
  }

  saved_state.run_rules(before, after, edit tx)
  tx.broken_rule is none
}

test "you only accept a bid that's waiting for you, at its amount, before it sails" {
  (user_id, now) = (each("ann", "cy", "di"), each(start, start + 24h))
  made = with_bid(1_020).deal_by_bid("cy", "di", now) else panic("it's over Cy's price")
  sold = Offer { ..with_bid(1_020), stage: :sold(made) }
  expect may_replace(user_id, with_bid(1_020), sold, now) == (user_id == "cy" and now == start)

  var declined = with_bid(1_020)
  declined.bids.decline("di")
  for was in [sample_offer(), with_bid(1_019.99), declined] {
    expect not may_replace(user_id, was, Offer { ..was, stage: :sold(made) }, now)
  }
}

test "you only bid for yourself, and another's bid can only end" {
  user_id = each("ann", "cy", "di")
  var declined = with_bid(950), lapsed = with_bid(950)
  declined.bids.decline("di")
  lapsed.lapse_bids((bidder_id, _) => bidder_id == "di")
  for was in [sample_offer(), with_bid(949.99), declined, lapsed] {
    expect may_replace(user_id, was, with_bid(950)) == (user_id == "di")
  }

  expect may_replace(user_id, with_bid(950), sample_offer()) == (user_id == "di")
  expect may_replace(user_id, with_bid(950), lapsed)
  expect may_replace("cy", with_bid(950), declined)
  expect not may_replace("ann", with_bid(950), declined)
}

test "a bid only waits while its bidder's price and seller last" {
  for (user_id, changed) in [
    ("ann", Offer { ..with_bid(950), price: 999.99 }),
    ("cy", Offer { ..with_bid(950), passes: sample_offer().passes[..1] }),
  ] {
    expect not may_replace(user_id, with_bid(950), changed)
    var lapsed = copy changed
    lapsed.lapse_stale_bids()
    expect may_replace(user_id, with_bid(950), lapsed)
  }

  (receiver_id, asked): (Str, Price) = each(("cy", 1_050), ("cy", 1_050.01), ("ann", 1_050))
  var forged = sample_offer()
  forged.bids.place("di", Bid { receiver_id, asked, amount: 950 })
  expect may_replace("di", sample_offer(), forged) == (receiver_id == "cy" and asked == 1_050)
}

test "only you mark your opening, as it happens, and for good" {
  (user_id, at) = (each("ann", "cy", "di"), each(start, start + 1h, start + 2h))
  expect is_allowed(user_id, now: start + 1h, db => db.openings.put(("open", "cy", "di"), at))
    == (user_id == "di" and at == start + 1h)

  key: OpeningKey = ("open", "ann", "cy")
  expect not is_allowed(user_id, now: start + 1h, db => db.openings.put(key, start + 1h))
  expect not is_allowed(user_id, db => db.openings.remove(key))
}

test "a handover begins empty, between neighbors in a deal" {
  user_id = each("ann", "bo", "di")
  for (id, seller_id, buyer_id) in [
    ("sold", "ann", "di"),  // They're in the deal, but aren't neighbors.
    ("sold", "di", "cy"),   // The buyer would be the one to mark the payment.
    ("sold", "di", "bo"),
    ("open", "cy", "di"),
    ("no such offer", "cy", "di"),
  ] {
    shared = Handover(seller_id, buyer_id, accepter_id: "di")
    expect not is_allowed(user_id, db => db.save_handover(id, shared))
  }
}

// Returns whether Di may accept the open offer, and save this row as her handover with Cy.
fn may_begin(owner: Str, shared: Handover) -> Bool {
  is_allowed("di", db => {
    save_sale(edit db, "open", sold_to("di"))
    db.handovers.put(("open", "cy", "di"), Private(owner, shared))
  })
}

test "a trader can't slip anything into a new handover" {
  empty = Handover("cy", "di", accepter_id: "di")
  expect may_begin("open", empty) and not may_begin("sold", empty)
  expect not may_begin("open", Handover { ..empty, is_paid: true })
  expect not may_begin("open", Handover { ..empty, seller_id: "ann" })
  expect not may_begin("open", Handover { ..empty, buyer_id: "bo" })
  expect not may_begin("open", Handover { ..empty, news_for: Set.of([Text("bo")]) })
  expect not may_begin("open", sample_handover())
}

test "each pair of neighbors in a deal gets a handover" {
  (seller_id, buyer_id) = each(("ann", "cy"), ("cy", "di"))
  expect not is_allowed("di", db => {
    save_sale(edit db, "open", sold_to("di"))
    db.handovers.remove(("open", seller_id, buyer_id))
  })
}

test "neighbors speak for themselves, and the seller says what's paid" {
  user_id = each("ann", "cy", "di")
  paid = Handover { ..sample_handover(), is_paid: true }
  expect is_allowed(user_id, db => db.save_handover("sold", paid)) == (user_id == "cy")

  var answered = sample_handover()
  answered.write("di", "Thank you", start)
  expect is_allowed(user_id, db => db.save_handover("sold", answered)) == (user_id == "di")

  erased = Handover { ..sample_handover(), messages: [] }
  expect not is_allowed(user_id, db => db.save_handover("sold", erased))
  expect not is_allowed(user_id, db => db.save_handover("open", paid))
}

test "neither neighbor can remove a handover, hide it, or bring someone else into it" {
  user_id = each("cy", "di")
  key: HandoverKey = ("sold", "cy", "di")
  expect not is_allowed(user_id, db => db.handovers.remove(key))
  expect not is_allowed(user_id, db => db.handovers.put(key, Private("open", sample_handover())))
  for changed in [
    Handover { ..sample_handover(), seller_id: "ann" },
    Handover { ..sample_handover(), buyer_id: "bo" },
    Handover { ..sample_handover(), news_for: Set.of([Text("bo")]) },
  ] {
    expect not is_allowed(user_id, db => db.handovers.put(key, Private("sold", changed)))
  }
}
