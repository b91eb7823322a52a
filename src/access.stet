// Who may see and do what. State's tables are private, so queries and mutations get their rows from
// these functions, and don't test the user themselves.
part of state

// ## Profiles

// A new profile gets its account's address, and a saved one only changes its name.
pub fn State.save_profile(edit self, tx: Tx, id: Str, name: UserName) {
  member = tx.members.get(id) else panic("the account is added first")
  @profiles.put(id, Profile { ..(@profiles.get(id) else Profile(name, member.name)), name })
}

pub fn State.remove_profile(edit self, tx: Tx, id: Str) {
  if tx.members.get(id) is not none { panic("the account is removed first") }
  @profiles.remove(id)
}

// ## Contacts

pub fn State.contact_ids(self, user: User) -> List<Text> {
  @contacts.all().under(user.id).keys().map(((_, other)) => copy other)
}

// The addresses that the user has asked, and who haven't answered.
pub fn State.emails_asked_by(self, user: User) -> List<Text> {
  @requests.all().under(user.id).keys().map(((_, email)) => copy email)
}

// The ids of those who are waiting for the user's answer.
pub fn State.askers_of(self, user: User) -> List<Text> {
  asking = @requests.all_with_key(it => it.asked, @profile(user.id).address_key())
  asking.keys().map(((asker_id, _)) => copy asker_id)
}

pub fn State.add_request(edit self, tx: Tx, email: Str) {
  @requests.put((tx.user_id, email), tx.now)
}

pub fn State.cancel_request(edit self, tx: Tx, email: Str) { @requests.remove((tx.user_id, email)) }

pub fn State.decline_request(edit self, tx: Tx, asker_id: Str) {
  @requests.remove((asker_id, @profile(tx.user_id).address_key()))
}

pub fn State.accept_request(edit self, tx: Tx, asker_id: Str) {
  request = (Text(asker_id), @profile(tx.user_id).address_key())
  if not @requests.has(request) { fail calls.not_found("That request is no longer waiting.") }

  @requests.remove(request)
  @contacts.put((tx.user_id, asker_id), tx.now)
  @contacts.put((asker_id, tx.user_id), tx.now)
}

pub fn State.remove_contact(edit self, tx: Tx, contact_id: Str) {
  @contacts.remove((tx.user_id, contact_id))
  @contacts.remove((contact_id, tx.user_id))
  @end_passes_and_bids([copy tx.user_id], tx.now, (from, to) => {
    (from == tx.user_id and to == contact_id) or (from == contact_id and to == tx.user_id)
  })
}

pub spec fn State.are_contacts(self, one_id: Str, other_id: Str) -> Bool {
  @contacts.row((one_id, other_id)) is not none
}

pub fn State.check_recipients(self, tx: Tx, recipient_ids: [Text]) {
  claim succeeds
    == (recipient_ids.size > 0 and every id in recipient_ids { @are_contacts(tx.user_id, id) })

  if recipient_ids.is_empty() {
    fail calls.invalid("Choose at least one contact.", field: "to")
  }

  if not recipient_ids.all(id => @contacts.has((tx.user_id, id))) {
    fail calls.invalid("You can only send an offer to your own contacts.", field: "to")
  }
}

// ## Offers
// A saved offer has the whole chain in it, so a query only gets one person's listing of it.

// Only a claim can call this.
pub spec fn State.saved_offer(self, id: Str) -> Offer? {
  if @offers.row(id)?.owner == id { inside(@offers.row(id)) } else { none }
}

// To anyone who was never sent it, an offer looks like one that doesn't exist.
fn State.offer_for(self, person_id: Str, id: Str) -> Offer {
  claim succeeds == (@saved_offer(id) is some(saved) and saved.audience.has(person_id))
  claim if succeeds { identical(@saved_offer(id), some(result)) }

  if @offers.get(id) is some(stored)
      and stored.read(private_rows.read_as(id)) is some(saved)
      and saved.audience.has(person_id) {
    return saved
  }

  fail calls.not_found("There's no such offer on your board.")
}

fn State.offer_ids(self, person_id: Str, sailing_from: Moment) -> List<Text> {
  @offers.all_by(it => it.audience).under(person_id).from((person_id, sailing_from)).keys()
}

fn State.listing_of(self, person_id: Str, id: Str, now: Moment) -> Listing {
  named_listing(@profiles, person_id, id, @offer_for(person_id, id), now)
}

// This is given no other table, so privacy.stet can prove that a listing depends on none.
pub fn named_listing(
  profiles: Profiles,
  person_id: Str,
  id: Str,
  offer: Offer,
  now: Moment,
) -> Listing {
  listing.listing_for(person_id, id, offer, now, other => profile_in(profiles, other).name)
}

pub fn State.listing(self, user: User, id: Str, now: Moment) -> Listing {
  var shown = @listing_of(user.id, id, now)
  shown.opened_count = @openings_in(shown, user.id).size
  shown
}

pub fn State.listing_to_decide(self, tx: Tx, id: Str) -> Listing {
  @listing_of(tx.user_id, id, tx.now)
}

pub fn State.listings(self, user: User, sailing_from: Moment, now: Moment) -> List<Listing> {
  @offer_ids(user.id, sailing_from).map(id => @listing(user, id, now))
}

// Like a listing, this is given no other table.
pub fn named_bidding(
  profiles: Profiles,
  person_id: Str,
  id: Str,
  offer: Offer,
  now: Moment,
) -> Bidding {
  bidding.bidding_for(person_id, id, offer, now, other => profile_in(profiles, other).name)
}

pub fn State.bidding(self, user: User, id: Str, now: Moment) -> Bidding {
  named_bidding(@profiles, user.id, id, @offer_for(user.id, id), now)
}

pub fn State.bidding_to_decide(self, tx: Tx, id: Str) -> Bidding {
  named_bidding(@profiles, tx.user_id, id, @offer_for(tx.user_id, id), tx.now)
}

// The ids of the offers, leaving out those that have sailed.
pub fn State.offers_with_bids(self, user: User, now: Moment) -> List<Text> {
  @offers.all_by(it => it.receivers).under(user.id).after((user.id, now)).keys()
}

pub fn State.deal_ids(self, user: User) -> List<Text> {
  @offers.all_with_key(it => it.dealers, user.id).keys()
}

pub fn State.part_of_deal(self, user: User, id: Str) -> (Space, Part) {
  saved = @offer_for(user.id, id)
  if saved.stage is :sold(deal) and deal.includes(user.id) {
    return (saved.space, listing.part_for(user.id, deal, other => @profile(other).name))
  }

  fail calls.not_found("You have no such deal.")
}

// Only a mutation has a Tx, so no query can call this.
pub fn State.offer_to_change(self, tx: Tx, id: Str) -> Offer { @offer_for(tx.user_id, id) }

pub fn State.own_offer_to_change(self, tx: Tx, id: Str) -> Offer {
  saved = @offer_for(tx.user_id, id)
  if saved.captain_id != tx.user_id { fail calls.forbidden("Only its captain can do that.") }
  saved
}

pub fn State.add_offer(edit self, id: Str, take posted: Offer) {
  @offers.insert(id, Private(id, posted))
}

pub fn State.save_offer(edit self, id: Str, take changed: Offer) {
  @offers.put(id, Private(id, changed))
}

pub fn State.count_as_sent(edit self, tx: Tx, id: Str, space: Space) {
  var own = @tallies.get(tx.user_id) else Tally {}
  own.add(id, space.sails_at, tx.now)
  @tallies.put(tx.user_id, own)
}

pub spec fn State.has_same_tally(self, other: State, person_id: Str) -> Bool {
  identical(@tallies.row(person_id), other.tallies.row(person_id))
}

// Whether this offer was open and has kept its passes and its audience, and no other has changed.
pub spec fn State.has_same_reach(self, before: State, id: Str) -> Bool {
  @offers.differs_only_at(before.offers, id)
    and before.saved_offer(id) is some(was)
    and was.stage is :open
    and @saved_offer(id) is some(saved)
    and identical(saved, Offer { ..was, price: saved.price, stage: saved.stage, bids: saved.bids })
    and (identical(saved, Offer { ..was, stage: saved.stage }) or saved.has_lapsed_bids_of(was))
}

// Whether this offer has gone from open to sold by this deal, and no other has changed.
pub spec fn State.has_only_sold(
  self,
  before: State,
  id: Str,
  now: Moment,
  deal_of: fn(Offer) -> Deal?,
) -> Bool {
  @offers.differs_only_at(before.offers, id)
    and before.saved_offer(id) is some(was)
    and (was.stage is :open and now < was.space.sails_at)
    and deal_of(was) is some(made)
    and identical(@saved_offer(id), some(Offer { ..was, stage: :sold(made) }))
}

// Whether only this offer's bids have changed, as this person may change them.
pub spec fn State.has_only_haggled(self, before: State, id: Str, person_id: Str) -> Bool {
  @offers.differs_only_at(before.offers, id)
    and before.saved_offer(id) is some(was)
    and @saved_offer(id) is some(saved)
    and saved.has_only_haggled(was, person_id)
}

pub spec fn State.saved_bid(self, id: Str, bidder_id: Str) -> Bid? {
  (try @saved_offer(id)).bids.of(bidder_id)
}

// For an account that's being disabled, so that no deal is made with someone who can't sign in.
// Staff are shown who has been disabled, so an offer that then ended or changed on their own board
// would tell them that this person was in its chain. So all that was sent to staff goes too,
// whether it's a pass or a bid.
pub fn State.take_back_all(edit self, _staff: Staff, tx: Tx, person_id: Str) {
  staff = tx.members.list().items.filter(member => member.role >= Role.staff.rank())
  @end_passes_and_bids(
    [Text(person_id)] + staff.map(member => copy member.id),
    tx.now,
    (from, to) => { is_disabled(tx, from) or is_on_staff(tx, to) },
  )
}

// In each open offer that one of these people has, removes the passes and lapses the waiting
// bids that go from one person to another, wherever `is_severed` is true of their two ids.
fn State.end_passes_and_bids(
  edit self,
  person_ids: [Text],
  now: Moment,
  is_severed: fn(Str, Str) -> Bool,
) {
  claim identical(self, State { ..old self, offers: @offers })
  claim @has_only_lost_passes_and_bids(old self, is_severed)

  spec before = self
  for person_id in person_ids {
    invariant identical(self, State { ..before, offers: @offers })
    invariant @has_only_lost_passes_and_bids(before, is_severed)

    for id in @offer_ids(person_id, sailing_from: now) {
      invariant identical(self, State { ..before, offers: @offers })
      invariant @has_only_lost_passes_and_bids(before, is_severed)

      spec earlier = self
      @end_passes_and_bids_in(person_id, id, is_severed)
      proof losses_add_up(
        id,
        before.offers.row(id),
        earlier.offers.row(id),
        @offers.row(id),
        is_severed,
      )
    }
  }
}

fn State.end_passes_and_bids_in(
  edit self,
  person_id: Str,
  id: Str,
  is_severed: fn(Str, Str) -> Bool,
) {
  claim identical(self, State { ..old self, offers: @offers })
  claim @offers.differs_only_at(old @offers, id)
  claim only_lost_passes_and_bids(id, (old @offers).row(id), @offers.row(id), is_severed)
  claim if (old self).saved_offer(id) is some(was) and was.is_untouched_by(is_severed) {
    identical((old @offers).row(id), @offers.row(id))
  }

  // The store would write all of an unchanged offer again, and someone may have thousands.
  claim if (old self).saved_offer(id) is some(was) and was.is_untouched_by(is_severed) {
    State.save_offer never called
  }

  var changed = @offer_for(person_id, id)
  loses_pass = changed.passes.any(pass => is_severed(pass.sender_id, pass.recipient_id))
  if changed.stage is not :open or not (loses_pass or changed.bids.any_waiting(is_severed)) {
    return
  }

  changed.drop_passes(is_severed)
  changed.lapse_bids(is_severed)
  changed.lapse_stale_bids()
  @save_offer(id, changed)
}

// These let the prover follow the rules about offers through the loops in `end_passes_and_bids`.
pub spec fn State.has_only_lost_passes_and_bids(
  self,
  before: State,
  is_severed: fn(Str, Str) -> Bool,
) -> Bool {
  every id: Text {
    only_lost_passes_and_bids(id, before.offers.row(id), @offers.row(id), is_severed)
  }
}

spec fn only_lost_passes_and_bids(
  id: Str,
  old_row: Private<Offer>?,
  new_row: Private<Offer>?,
  is_severed: fn(Str, Str) -> Bool,
) -> Bool {
  identical(old_row, new_row)
    or (inside(old_row) is some(was)
      and was.stage is :open
      and new_row?.owner == id
      and inside(new_row) is some(offer)
      and offer.is_left_of(was, is_severed)
      and offer.has_lapsed_bids_of(was))
}

proof fn losses_add_up(
  id: Str,
  first: Private<Offer>?,
  second: Private<Offer>?,
  third: Private<Offer>?,
  is_severed: fn(Str, Str) -> Bool,
) {
  require only_lost_passes_and_bids(id, first, second, is_severed)
  require only_lost_passes_and_bids(id, second, third, is_severed)
  claim only_lost_passes_and_bids(id, first, third, is_severed)
}

// ## Openings

pub spec fn State.saved_opening(self, id: Str, sender_id: Str, contact_id: Str) -> Moment? {
  @openings.row((id, sender_id, contact_id))
}

// Whether two states agree on when each of this sender's contacts opened the offer.
pub spec fn State.has_same_openings(self, other: State, id: Str, sender_id: Str) -> Bool {
  every contact_id: Text {
    @saved_opening(id, sender_id, contact_id) == other.saved_opening(id, sender_id, contact_id)
  }
}

// Whether each of these senders who had no mark for the user now has one, and that's all.
pub spec fn State.has_only_marked(
  self,
  before: State,
  tx: Tx,
  id: Str,
  is_sender: fn(Str) -> Bool,
) -> Bool {
  identical(self, State { ..before, openings: @openings }) and every key: OpeningKey {
    is_due = key.0 == id and is_sender(key.1) and key.2 == tx.user_id
    @openings.row(key)
      == if is_due and before.openings.row(key) is none {
        some(tx.now)
      } else {
        before.openings.row(key)
      }
  }
}

pub fn State.mark_opened(edit self, tx: Tx, id: Str) {
  claim succeeds == ((old self).saved_offer(id) is some(saved) and saved.audience.has(tx.user_id))
  claim if succeeds {
    (old self).saved_offer(id) is some(saved)
      and @has_only_marked(
        old self,
        tx,
        id,
        sender_id => saved.is_offering(sender_id, tx.user_id, tx.now),
      )
  }

  spec before = self
  sender_ids = @offer_for(tx.user_id, id).live_senders_to(tx.user_id, tx.now)
  for done, sender_id in sender_ids {
    invariant @has_only_marked(before, tx, id, other => sender_ids[..done].has(other))

    key: OpeningKey = (id, sender_id, tx.user_id)
    if not @openings.has(key) { @openings.insert(key, tx.now) }
  }
}

pub fn State.openings_shown(self, user: User, id: Str, now: Moment) -> List<Opening> {
  @openings_in(@listing_of(user.id, id, now), user.id)
}

// A listing has no passes once the offer has closed for that person, and so it has no marks.
fn State.openings_in(self, shown: Listing, person_id: Str) -> List<Opening> {
  shown.sent.filter_map(sent => {
    at = try @openings.get((shown.id, person_id, sent.to.id))
    Opening { contact_id: sent.to.id, at }
  })
}

proof fn same_openings_in(one: State, other: State, shown: Listing, person_id: Str) {
  require one.has_same_openings(other, shown.id, person_id)
  claim identical(one.openings_in(shown, person_id), other.openings_in(shown, person_id))
  decreases shown.sent.size

  if not shown.sent.is_empty() {
    shorter = Listing { ..shown, sent: shown.sent[..shown.sent.size - 1] }
    same_openings_in(one, other, shorter, person_id)
  }
}

// This lets privacy.stet prove that a reply depends on nobody else's marks.
pub proof fn same_openings_are_shown(one: State, other: State, id: Str, person_id: Str) {
  require one.has_same_openings(other, id, person_id)
  claim every shown: Listing {
    shown.id != id
      or identical(one.openings_in(shown, person_id), other.openings_in(shown, person_id))
  }

  prove every shown: Listing {
    shown.id != id
      or identical(one.openings_in(shown, person_id), other.openings_in(shown, person_id))
  } by {
    if shown.id == id { same_openings_in(one, other, shown, person_id) }
  }
}

// ## Handovers

// Whether two states agree on the handover between these two people, whichever is the seller.
pub spec fn State.has_same_handover(
  self,
  other: State,
  id: Str,
  one_id: Str,
  other_id: Str,
) -> Bool {
  identical(@handovers.row((id, one_id, other_id)), other.handovers.row((id, one_id, other_id)))
    and identical(
      @handovers.row((id, other_id, one_id)),
      other.handovers.row((id, other_id, one_id)),
    )
}

// A person's own id is part of each key that's tried, so they can't reach another pair's.
fn State.handover_for(self, person_id: Str, id: Str, neighbor_id: Str) -> Handover {
  claim if succeeds { result.includes(person_id) }
  claim if succeeds {
    identical(@handovers.row((id, result.seller_id, result.buyer_id)), some(Private(id, result)))
  }

  is_seller = @handovers.has((id, person_id, neighbor_id))
  (seller_id, buyer_id) = if is_seller {
    (person_id, neighbor_id)
  } else {
    (neighbor_id, person_id)
  }

  if @handovers.get((id, seller_id, buyer_id)) is some(stored)
      and stored.read(private_rows.read_as(id)) is some(shared)
      and (shared.seller_id == seller_id and shared.buyer_id == buyer_id) {
    return shared
  }

  fail calls.not_found("You have no such deal with them.")
}

pub fn State.handover(self, user: User, id: Str, neighbor_id: Str) -> Handover {
  @handover_for(user.id, id, neighbor_id)
}

pub fn State.handover_to_change(self, tx: Tx, id: Str, neighbor_id: Str) -> Handover {
  @handover_for(tx.user_id, id, neighbor_id)
}

pub fn State.sale_to_change(self, tx: Tx, id: Str, buyer_id: Str) -> Handover {
  shared = @handover_for(tx.user_id, id, buyer_id)
  if shared.seller_id != tx.user_id {
    fail calls.forbidden("Only the person who is owed a payment can mark it as received.")
  }

  shared
}

// Gives each pair of neighbors in a new deal their handover.
pub fn State.add_handovers(edit self, id: Str, made: Deal, accepter_id: Str) {
  claim identical(self, State { ..old self, handovers: @handovers })
  claim @has_only_added_handovers(old self, id, made.links)

  spec before = self
  for done, link in made.links {
    invariant identical(self, State { ..before, handovers: @handovers })
    invariant @has_only_added_handovers(before, id, made.links[..done])

    shared = Handover(link.seller_id, link.buyer_id, accepter_id)
    @handovers.insert((id, link.seller_id, link.buyer_id), Private(id, shared))
  }
}

// Whether each of these links has a new, empty handover, and no other has changed.
spec fn State.has_only_added_handovers(self, before: State, id: Str, links: [Link]) -> Bool {
  (every link in links {
    @handovers.row((id, link.seller_id, link.buyer_id)) is not none
  })
    and every key: HandoverKey {
      identical(@handovers.row(key), before.handovers.row(key))
        or (before.handovers.row(key) is none
          and key.0 == id
          and is_new_handover(key, @handovers.row(key), links))
    }
}

pub fn State.save_handover(edit self, id: Str, shared: Handover) {
  @handovers.put((id, shared.seller_id, shared.buyer_id), Private(id, shared))
}

// The ids of the offers.
pub fn State.deals_with_news(self, user: User) -> Set<Text> {
  Set.of(@handovers.all_with_key(it => it.news_for, user.id).keys().map(key => copy key.0))
}
