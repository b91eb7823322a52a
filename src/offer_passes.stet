// Sending an offer on, and taking it back.
part of offer

// The limit that a pass gets if this person sends it now.
pub fn Offer.limit_for(self, prices: Prices, sender_id: Str) -> Price? {
  if sender_id == @captain_id { none } else { prices.get(sender_id) }
}

pub spec fn Offer.has_pass(self, sender_id: Str, recipient_id: Str) -> Bool {
  any pass in @passes {
    pass.sender_id == sender_id and pass.recipient_id == recipient_id
  }
}

// Those who are offering it to this person, at any price. If a pass that's paused or cut off
// counted, its sender would learn from a mark that their contact has the offer some other way.
pub fn Offer.live_senders_to(self, person_id: Str, now: Moment) -> List<Text> {
  claim every sender_id: Text {
    result.has(sender_id) == @is_offering(sender_id, person_id, now)
  }

  prices = @prices()
  if @ending_for(prices, person_id, now) is not none { return [] }
  @passes
    .filter(pass => pass.recipient_id == person_id and paths.asking_price(prices, pass) is not none)
    .map(pass => copy pass.sender_id)
}

// Whether it's open to the sender, who has a pass to this person that's live at their own price.
pub spec fn Offer.is_offering(self, sender_id: Str, recipient_id: Str, now: Moment) -> Bool {
  (@stage is :open and now < @space.sails_at)
    and @prices().get(sender_id) is some(cost)
    and any pass in @passes {
      pass.is_between(sender_id, recipient_id)
        and not pass.is_paused(cost)
        and pass.price(cost) is not none
    }
}

// ## Sending

// Sends the offer on. It makes no difference whether a recipient has it already, or is even the
// captain, since a refusal would tell the sender who else is in the chain. A broker also gives the
// price that their screen showed.
pub fn Offer.send(
  edit self,
  sender_id: Str,
  recipient_ids: [Text],
  commission: Commission?,
  now: Moment,
  seen: Seen<Price?> = Seen.of(none),
) {
  // Each id costs a walk over the passes, so there mustn't be more of them than a person's
  // contacts.
  proved require recipient_ids.all_distinct(id => id)
  claim succeeds == (old self).may_send(sender_id, recipient_ids, commission, now, seen.value)
  claim if succeeds {
    old @stage is :open
      and (old self).prices().has(sender_id)
      and @is_sent_on(old self, sender_id, recipient_ids, commission)
  }

  claim if succeeds {
    @has_lapsed_bids_of(old self) and not @bids.any_waiting((_, to) => to == sender_id)
  }

  spec was = self
  prices = @prices()
  @check_open_to(prices, sender_id, now)
  limit = @limit_for(prices, sender_id)
  seller_id = paths.best_pass(prices, @passes, sender_id)?.sender_id
  check_pass(limit, seller_id, recipient_ids, commission, seen)

  for done, recipient_id in recipient_ids {
    invariant @is_sent_on(was, sender_id, recipient_ids[..done], commission)
    invariant identical(@bids, was.bids)

    @add_pass(Pass { sender_id, recipient_id, commission, sent_at: now, limit })
  }

  // Otherwise the sender could find who's behind a bid, by sending it to one contact at a time.
  @lapse_bids((_, receiver_id) => receiver_id == sender_id)
  @lapse_stale_bids()
}

// Whether it's open to the sender, and isn't going back to their seller. A broker also has to have
// seen their price, and to add a commission that keeps it in range.
pub spec fn Offer.may_send(
  self,
  sender_id: Str,
  recipient_ids: [Text],
  commission: Commission?,
  now: Moment,
  seen: Price?,
) -> Bool {
  prices = @prices()
  @ending_for(prices, sender_id, now) is none
    and not (paths.best_pass(prices, @passes, sender_id) is some(source)
      and recipient_ids.has(source.sender_id))
    and if sender_id == @captain_id {
      commission is none
    } else {
      prices.get(sender_id) is some(cost)
        and seen == some(cost)
        and commission is some(added)
        and added.added_to(cost) is not none
    }
}

// Whether each of these people now has it from the sender, at this commission and with the
// sender's own price as its limit, and that's all.
pub spec fn Offer.is_sent_on(
  self,
  was: Offer,
  sender_id: Str,
  recipient_ids: [Text],
  commission: Commission?,
) -> Bool {
  limit = was.limit_for(was.prices(), sender_id)
  @has_terms_of(was)
    and pass_order.is_extended(was.passes, @passes)
    and (every i, pass in @passes {
      if pass.sender_id == sender_id and recipient_ids.has(pass.recipient_id) {
        pass.commission == commission and pass.limit == limit
      } else {
        i < was.passes.size and pass == was.passes[i]
      }
    })
    and (every id in recipient_ids { @has_pass(sender_id, id) })
    and every id: Text {
      @audience.has(id) == (was.audience.has(id) or recipient_ids.has(id))
    }
}

spec fn Offer.has_terms_of(self, was: Offer) -> Bool {
  @captain_id == was.captain_id
    and @space == was.space
    and @price == was.price
    and @stage == was.stage
}

// This is given only what the sender knows, so a refusal can't tell them more. A captain has no
// limit and no seller.
fn check_pass(
  limit: Price?,
  seller_id: Text?,
  recipient_ids: [Text],
  commission: Commission?,
  seen: Seen<Price?>,
) {
  if limit is some(cost) {
    seen.check_unchanged(cost, message: "Nothing was sent. Your price is now {written(cost)}.")
    added = commission else fail calls.invalid("Add your commission.")
    if added.added_to(cost) is none {
      fail calls.invalid("With that commission, the price would be too high.")
    }
  } else if commission is not none {
    fail calls.invalid("It's your own offer, so it goes out at your price.")
  }

  if seller_id is some(id) and recipient_ids.has(id) {
    fail calls.invalid(
      "You can't pass an offer back to whoever is offering it to you.",
      field: "to",
    )
  }
}

// Sending it to the same person again only changes the commission and the limit.
fn Offer.add_pass(edit self, pass: Pass) {
  if @passes.any(it => it.is_between(pass.sender_id, pass.recipient_id)) {
    for edit saved in @passes {
      if saved.is_between(pass.sender_id, pass.recipient_id) {
        (saved.commission, saved.limit) = (pass.commission, pass.limit)
      }
    }
  } else {
    @passes.push(pass)
  }

  @audience.add(pass.recipient_id)
}

// ## Taking back

// Whoever is then left with no path to the captain can no longer accept.
pub fn Offer.take_back(edit self, sender_id: Str, recipient_id: Str, now: Moment) {
  claim if succeeds {
    old @stage is :open
      and @is_left_of(old self, (from, to) => from == sender_id and to == recipient_id)
      and @has_lapsed_bids_of(old self)
  }

  @check_open_to(@prices(), sender_id, now)
  @drop_passes((from, to) => from == sender_id and to == recipient_id)
  @lapse_stale_bids()
}

// `is_dropped` is given the ids of each pass's sender and recipient.
pub fn Offer.drop_passes(edit self, is_dropped: fn(Str, Str) -> Bool) {
  claim @is_left_of(old self, is_dropped) and identical(@bids, old @bids)
  claim if (old self).has_none(is_dropped) { identical(self, old self) }

  proof pass_order.dropping_thins(@passes, is_dropped)
  @passes.retain(pass => not is_dropped(pass.sender_id, pass.recipient_id))
}

pub spec fn Offer.has_none(self, is_dropped: fn(Str, Str) -> Bool) -> Bool {
  every pass in @passes { not is_dropped(pass.sender_id, pass.recipient_id) }
}

pub spec fn Offer.is_untouched_by(self, is_severed: fn(Str, Str) -> Bool) -> Bool {
  @has_none(is_severed) and not @bids.any_waiting(is_severed)
}

// Whether just these passes have gone, and that's all.
pub spec fn Offer.is_left_of(self, was: Offer, is_dropped: fn(Str, Str) -> Bool) -> Bool {
  @has_terms_of(was)
    and identical(@audience, was.audience)
    and @has_none(is_dropped)
    and (every pass in @passes { was.passes.has(pass) })
    and (every pass in was.passes {
      @passes.has(pass) or is_dropped(pass.sender_id, pass.recipient_id)
    })
    and pass_order.is_thinned(was.passes, @passes)
}
