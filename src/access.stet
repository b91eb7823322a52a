// Who may see and do what. State's tables are private, so queries and mutations get their rows from
// these functions, and don't test the user themselves.
part of state

// ## Contacts

pub fn State.contact_ids(self, user: User) -> List<Text> {
  @contacts.all().under(user.id).keys().map(((_, other)) => copy other)
}

// The addresses that the user has asked, and who haven't answered.
pub fn State.emails_asked_by(self, user: User) -> List<Text> {
  @requests.all().under(user.id).keys().map(((_, email)) => copy email)
}

// The ids of those who are waiting for the user's answer.
pub fn State.askers_of(self, user: User) -> List<Text> {
  asking = @requests.all_with_key(it => it.asked, @profile(user.id).address_key())
  asking.keys().map(((asker_id, _)) => copy asker_id)
}

pub fn State.add_request(edit self, tx: Tx, email: Str) {
  @requests.put((tx.user_id, email), tx.now)
}

pub fn State.cancel_request(edit self, tx: Tx, email: Str) { @requests.remove((tx.user_id, email)) }

pub fn State.decline_request(edit self, tx: Tx, asker_id: Str) {
  @requests.remove((asker_id, @profile(tx.user_id).address_key()))
}

pub fn State.accept_request(edit self, tx: Tx, asker_id: Str) {
  request = (Text(asker_id), @profile(tx.user_id).address_key())
  if not @requests.has(request) { fail calls.not_found("That request is no longer waiting.") }

  @requests.remove(request)
  @contacts.put((tx.user_id, asker_id), tx.now)
  @contacts.put((asker_id, tx.user_id), tx.now)
}

pub fn State.remove_contact(edit self, tx: Tx, contact_id: Str) {
  @contacts.remove((tx.user_id, contact_id))
  @contacts.remove((contact_id, tx.user_id))
  @end_passes_and_bids([copy tx.user_id], tx.now, (from, to) => {
    (from == tx.user_id and to == contact_id) or (from == contact_id and to == tx.user_id)
  })
}

pub fn State.check_recipients(self, tx: Tx, recipient_ids: [Text]) {
  claim succeeds
    == (recipient_ids.size > 0 and every id in recipient_ids { @are_contacts(tx.user_id, id) })

  if recipient_ids.is_empty() {
    fail calls.invalid("Choose at least one contact.", field: "to")
  }

  if not recipient_ids.all(id => @contacts.has((tx.user_id, id))) {
    fail calls.invalid("You can only send an offer to your own contacts.", field: "to")
  }
}

// ## Offers
// A saved offer has the whole chain in it, so a query only gets one person's listing of it.

// To anyone who was never sent it, an offer looks like one that doesn't exist.
fn State.offer_for(self, person_id: Str, id: Str) -> Offer {
  claim succeeds == (@saved_offer(id) is some(saved) and saved.audience.has(person_id))
  claim if succeeds { identical(@saved_offer(id), some(result)) }

  if @offers.get(id) is some(stored)
      and stored.read(private_rows.read_as(id)) is some(saved)
      and saved.audience.has(person_id) {
    return saved
  }

  fail calls.not_found("There's no such offer on your board.")
}

fn State.offer_ids(self, person_id: Str, sailing_from: Moment) -> List<Text> {
  @offers.all_by(it => it.audience).under(person_id).from((person_id, sailing_from)).keys()
}

// This is given no other table, so privacy.stet can prove that a position depends on none.
pub fn named_position(
  profiles: Profiles,
  person_id: Str,
  id: Str,
  offer: Offer,
  now: Moment,
) -> Position {
  listing.position_for(person_id, id, offer, now, other => profile_in(profiles, other).name)
}

fn State.position_of(self, person_id: Str, id: Str, now: Moment) -> Position {
  named_position(@profiles, person_id, id, @offer_for(person_id, id), now)
}

pub fn State.position_to_decide(self, tx: Tx, id: Str) -> Position {
  @position_of(tx.user_id, id, tx.now)
}

pub fn State.listing(self, user: User, id: Str, now: Moment) -> Listing {
  saved = @offer_for(user.id, id)
  position = named_position(@profiles, user.id, id, saved, now)
  opened = @openings_among(position.sent, id, user.id)
  listing.listing_for(user.id, id, saved, position, opened)
}

// `seen` comes from the browser, so it's only compared with what the user would be shown now. If
// it's no longer on offer to them, this passes, and accepting or bidding then says why.
pub fn State.check_quote(self, tx: Tx, seen: Seen<Quote>) {
  if @position_to_decide(tx, seen.value.offer_id).standing is :offered(quote) {
    seen.check_unchanged(quote, message: "The price or the seller has changed. Look again first.")
  }
}

pub fn State.listings(self, user: User, sailing_from: Moment, now: Moment) -> List<Listing> {
  @offer_ids(user.id, sailing_from).map(id => @listing(user, id, now))
}

// Like a position, this is given no other table.
pub fn named_bidding(
  profiles: Profiles,
  person_id: Str,
  id: Str,
  offer: Offer,
  now: Moment,
) -> Bidding {
  bidding.bidding_for(person_id, id, offer, now, other => profile_in(profiles, other).name)
}

pub fn State.bidding(self, user: User, id: Str, now: Moment) -> Bidding {
  named_bidding(@profiles, user.id, id, @offer_for(user.id, id), now)
}

pub fn State.bidding_to_decide(self, tx: Tx, id: Str) -> Bidding {
  named_bidding(@profiles, tx.user_id, id, @offer_for(tx.user_id, id), tx.now)
}

// The ids of the offers, leaving out those that have sailed.
pub fn State.offers_with_bids(self, user: User, now: Moment) -> List<Text> {
  @offers.all_by(it => it.receivers).under(user.id).after((user.id, now)).keys()
}

pub fn State.deal_ids(self, user: User) -> List<Text> {
  @offers.all_with_key(it => it.dealers, user.id).keys()
}

pub fn State.part_of_deal(self, user: User, id: Str) -> (Space, Part) {
  saved = @offer_for(user.id, id)
  if saved.stage is :sold(deal) and deal.includes(user.id) {
    return (saved.space, listing.part_for(user.id, deal, other => @profile(other).name))
  }

  fail calls.not_found("You have no such deal.")
}

// Only a mutation has a Tx, so no query can call this.
pub fn State.offer_to_change(self, tx: Tx, id: Str) -> Offer { @offer_for(tx.user_id, id) }

pub fn State.own_offer_to_change(self, tx: Tx, id: Str) -> Offer {
  saved = @offer_for(tx.user_id, id)
  if saved.captain_id != tx.user_id { fail calls.forbidden("Only its captain can do that.") }
  saved
}

// For an account that's being disabled, so that no deal is made with someone who can't sign in.
// Staff are shown who has been disabled, so an offer that then ended or changed on their own board
// would tell them that this person was in its chain. So all that was sent to staff goes too,
// whether it's a pass or a bid.
pub fn State.sever_account(edit self, _staff: Staff, tx: Tx, person_id: Str) {
  staff = tx.members.list().items.filter(member => member.role >= Role.staff.rank())
  person_ids = [Text(person_id)] + staff.map(member => copy member.id)
  @end_passes_and_bids(person_ids, tx.now, (from, to) => {
    is_disabled(tx, from) or is_on_staff(tx, to)
  })
}

// ## Openings

pub fn State.mark_opened(edit self, tx: Tx, id: Str) {
  claim succeeds == ((old self).saved_offer(id) is some(saved) and saved.audience.has(tx.user_id))
  claim if succeeds {
    (old self).saved_offer(id) is some(saved)
      and @has_only_marked(
        old self,
        tx,
        id,
        sender_id => saved.is_offering(sender_id, tx.user_id, tx.now),
      )
  }

  spec before = self
  sender_ids = @offer_for(tx.user_id, id).live_senders_to(tx.user_id, tx.now)
  for done, sender_id in sender_ids {
    invariant @has_only_marked(before, tx, id, other => sender_ids[..done].has(other))

    key: OpeningKey = (id, sender_id, tx.user_id)
    if not @openings.has(key) { @openings.insert(key, tx.now) }
  }
}

// A position has no passes once the offer has closed for that person, and so it has no marks.
pub fn State.openings_shown(self, user: User, id: Str, now: Moment) -> List<Opening> {
  @openings_among(@position_of(user.id, id, now).sent, id, user.id)
}

fn State.openings_among(self, passes: [Sent], id: Str, sender_id: Str) -> List<Opening> {
  passes.filter_map(sent => {
    at = try @openings.get((id, sender_id, sent.to.id))
    Opening { contact_id: sent.to.id, at }
  })
}

// ## Handovers

// A person's own id is part of each key that's tried, so they can't reach another pair's.
fn State.handover_for(self, person_id: Str, id: Str, neighbor_id: Str) -> Handover {
  claim if succeeds { result.includes(person_id) }
  claim if succeeds {
    identical(@handovers.row((id, result.seller_id, result.buyer_id)), some(Private(id, result)))
  }

  is_seller = @handovers.has((id, person_id, neighbor_id))
  (seller_id, buyer_id) = if is_seller {
    (person_id, neighbor_id)
  } else {
    (neighbor_id, person_id)
  }

  if @handovers.get((id, seller_id, buyer_id)) is some(stored)
      and stored.read(private_rows.read_as(id)) is some(shared)
      and (shared.seller_id == seller_id and shared.buyer_id == buyer_id) {
    return shared
  }

  fail calls.not_found("You have no such deal with them.")
}

pub fn State.handover(self, user: User, id: Str, neighbor_id: Str) -> Handover {
  @handover_for(user.id, id, neighbor_id)
}

pub fn State.handover_to_change(self, tx: Tx, id: Str, neighbor_id: Str) -> Handover {
  @handover_for(tx.user_id, id, neighbor_id)
}

pub fn State.sale_to_change(self, tx: Tx, id: Str, buyer_id: Str) -> Handover {
  shared = @handover_for(tx.user_id, id, buyer_id)
  if shared.seller_id != tx.user_id {
    fail calls.forbidden("Only the person who is owed a payment can mark it as received.")
  }

  shared
}

// The ids of the offers.
pub fn State.deals_with_news(self, user: User) -> Set<Text> {
  Set.of(@handovers.all_with_key(it => it.news_for, user.id).keys().map(key => copy key.0))
}
