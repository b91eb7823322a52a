// The words in which claims speak of State's private tables, and the lemmas about them. None of
// this runs.
part of state

// ## Contacts

pub spec fn State.are_contacts(self, one_id: Str, other_id: Str) -> Bool {
  @contacts.row((one_id, other_id)) is not none
}

// ## Offers

pub spec fn State.saved_offer(self, id: Str) -> Offer? {
  if @offers.row(id)?.owner == id { inside(@offers.row(id)) } else { none }
}

pub spec fn State.has_same_tally(self, other: State, person_id: Str) -> Bool {
  identical(@tallies.row(person_id), other.tallies.row(person_id))
}

// Whether this offer was open and has kept its passes and its audience, and no other has changed.
pub spec fn State.has_same_reach(self, before: State, id: Str) -> Bool {
  @offers.differs_only_at(before.offers, id)
    and before.saved_offer(id) is some(was)
    and was.stage is :open
    and @saved_offer(id) is some(saved)
    and identical(saved, Offer { ..was, price: saved.price, stage: saved.stage, bids: saved.bids })
    and (identical(saved, Offer { ..was, stage: saved.stage }) or saved.has_lapsed_bids_of(was))
}

// Whether this offer has gone from open to sold by this deal, and no other has changed.
pub spec fn State.has_only_sold(
  self,
  before: State,
  id: Str,
  now: Moment,
  deal_of: fn(Offer) -> Deal?,
) -> Bool {
  @offers.differs_only_at(before.offers, id)
    and before.saved_offer(id) is some(was)
    and (was.stage is :open and now < was.space.sails_at)
    and deal_of(was) is some(made)
    and identical(@saved_offer(id), some(Offer { ..was, stage: :sold(made) }))
}

// Whether only this offer's bids have changed, as this person may change them.
pub spec fn State.has_only_haggled(self, before: State, id: Str, person_id: Str) -> Bool {
  @offers.differs_only_at(before.offers, id)
    and before.saved_offer(id) is some(was)
    and @saved_offer(id) is some(saved)
    and saved.has_only_haggled(was, person_id)
}

pub spec fn State.saved_bid(self, id: Str, bidder_id: Str) -> Bid? {
  (try @saved_offer(id)).bids.of(bidder_id)
}

// ## Openings

pub spec fn State.saved_opening(self, id: Str, sender_id: Str, contact_id: Str) -> Moment? {
  @openings.row((id, sender_id, contact_id))
}

// Whether two states agree on when each of this sender's contacts opened the offer.
pub spec fn State.has_same_openings(self, other: State, id: Str, sender_id: Str) -> Bool {
  every contact_id: Text {
    @saved_opening(id, sender_id, contact_id) == other.saved_opening(id, sender_id, contact_id)
  }
}

// Whether each of these senders who had no mark for the user now has one, and that's all.
pub spec fn State.has_only_marked(
  self,
  before: State,
  tx: Tx,
  id: Str,
  is_sender: fn(Str) -> Bool,
) -> Bool {
  identical(self, State { ..before, openings: @openings }) and every key: OpeningKey {
    is_due = key.0 == id and is_sender(key.1) and key.2 == tx.user_id
    @openings.row(key)
      == if is_due and before.openings.row(key) is none {
        some(tx.now)
      } else {
        before.openings.row(key)
      }
  }
}

proof fn same_openings_among(one: State, other: State, passes: [Sent], id: Str, sender_id: Str) {
  require one.has_same_openings(other, id, sender_id)
  claim identical(
    one.openings_among(passes, id, sender_id),
    other.openings_among(passes, id, sender_id),
  )
  decreases passes.size

  if not passes.is_empty() {
    same_openings_among(one, other, passes[..passes.size - 1], id, sender_id)
  }
}

// This lets privacy.stet prove that a reply depends on nobody else's marks.
pub proof fn same_openings_are_shown(one: State, other: State, id: Str, sender_id: Str) {
  require one.has_same_openings(other, id, sender_id)
  claim every passes: List<Sent> {
    identical(
      one.openings_among(passes, id, sender_id),
      other.openings_among(passes, id, sender_id),
    )
  }

  prove every passes: List<Sent> {
    identical(
      one.openings_among(passes, id, sender_id),
      other.openings_among(passes, id, sender_id),
    )
  } by {
    same_openings_among(one, other, passes, id, sender_id)
  }
}

// ## Handovers

// Whether two states agree on the handover between these two people, whichever is the seller.
pub spec fn State.has_same_handover(
  self,
  other: State,
  id: Str,
  one_id: Str,
  other_id: Str,
) -> Bool {
  identical(@handovers.row((id, one_id, other_id)), other.handovers.row((id, one_id, other_id)))
    and identical(
      @handovers.row((id, other_id, one_id)),
      other.handovers.row((id, other_id, one_id)),
    )
}

// Whether each of these links has a new, empty handover, and no other has changed.
spec fn State.has_only_added_handovers(self, before: State, id: Str, links: [Link]) -> Bool {
  (every link in links {
    @handovers.row((id, link.seller_id, link.buyer_id)) is not none
  })
    and every key: HandoverKey {
      identical(@handovers.row(key), before.handovers.row(key))
        or (before.handovers.row(key) is none
          and key.0 == id
          and is_new_handover(key, @handovers.row(key), links))
    }
}
