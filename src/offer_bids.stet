// Making, withdrawing and declining a bid on an offer, and when one lapses.
part of offer

// A bid goes to the contact who is offering it to the bidder. It may rest on one that's waiting for
// the bidder.
pub fn Offer.bid(edit self, bidder_id: Str, amount: Price, now: Moment, rests_on: Tender? = none) {
  claim if succeeds {
    @has_only_haggled(old self, bidder_id)
      and @bids.of(bidder_id) is some(made)
      and (made.status is :waiting and made.amount == amount and made.rests_on == rests_on)
      and (old self).is_current((old self).prices(), bidder_id, made)
  }

  // No other price limits a bid.
  claim succeeds
    == ((old self).ending_for((old self).prices(), bidder_id, now) is none
      and bidder_id != (old self).captain_id
      and (old self).prices().get(bidder_id) is some(price)
      and amount < price
      and not (rests_on is some(under) and amount >= under.amount))

  prices = @prices()
  @check_open_to(prices, bidder_id, now)
  if bidder_id == @captain_id { fail calls.invalid("You can't bid on your own offer.") }
  asked = prices.get(bidder_id) else panic("an offer is only open to those that it reaches")
  if amount >= asked {
    fail calls.invalid("Bid less than your price of {written(asked)}.", field: "amount")
  }

  if rests_on is some(under) and amount >= under.amount {
    fail calls.invalid("Bid less than their bid of {written(under.amount)}.", field: "amount")
  }

  source = paths.best_pass(prices, @passes, bidder_id) else panic("a pass gave that price")
  @bids.place(bidder_id, Bid { receiver_id: source.sender_id, asked, amount, rests_on })
}

pub fn Offer.withdraw_bid(edit self, bidder_id: Str, now: Moment) {
  claim if succeeds {
    @has_only_haggled(old self, bidder_id) and @bids.of(bidder_id) is none
  }

  @check_open_to(@prices(), bidder_id, now)
  if @bids.of(bidder_id)?.status != some(:waiting) {
    fail calls.invalid("You have no bid waiting.")
  }

  @bids.remove(bidder_id)
}

pub fn Offer.decline_bid(edit self, receiver_id: Str, bidder_id: Str) {
  proved require @stage is :open and @bids.of(bidder_id)?.is_waiting_for(receiver_id) == true
  claim @has_only_haggled(old self, receiver_id) and @bids.of(bidder_id)?.status == some(:declined)

  @bids.decline(bidder_id)
}

// Whether it was open and only its bids have changed, as this person may change them.
pub spec fn Offer.has_only_haggled(self, was: Offer, person_id: Str) -> Bool {
  was.stage is :open
    and identical(self, Offer { ..was, bids: @bids })
    and @bids.may_follow(was.bids, person_id)
    and every id, bid in @bids.by_bidder {
      bid.status is not :waiting
        or was.bids.of(id) == some(bid)
        or was.is_current(was.prices(), id, bid)
    }
}

// ## Lapsing

// `is_ended` is given the ids of each waiting bid's bidder and receiver.
pub fn Offer.lapse_bids(edit self, is_ended: fn(Str, Str) -> Bool) {
  claim identical(self, Offer { ..old self, bids: @bids })
  claim @bids.has_only_lapsed(old @bids, except: none) and not @bids.any_waiting(is_ended)

  if @bids.any_waiting(is_ended) { @bids.lapse((id, bid) => is_ended(id, bid.receiver_id)) }
}

// Lapses each waiting bid whose bidder's price or seller has changed. Whatever may move a price
// ends by calling this.
pub fn Offer.lapse_stale_bids(edit self) {
  claim identical(self, Offer { ..old self, bids: @bids })
  claim @has_lapsed_bids_of(old self)

  if not @bids.has_waiting() { return }
  prices = @prices()
  var bids = @bids
  bids.lapse((id, bid) => not @is_current(prices, id, bid))
  @bids = bids
}

// Whether the bidder could accept the offer, at the price and from the seller that they had.
pub fn Offer.is_current(self, prices: Prices, bidder_id: Str, bid: Bid) -> Bool {
  bidder_id != @captain_id
    and prices.get(bidder_id) == some(bid.asked)
    and paths.best_pass(prices, @passes, bidder_id)?.sender_id == some(bid.receiver_id)
}

pub spec fn Offer.has_current_bids(self) -> Bool {
  every id, bid in @bids.by_bidder {
    bid.status is not :waiting or @is_current(@prices(), id, bid)
  }
}

// Whether the bids that had to lapse have, and no bid has changed in any other way.
pub spec fn Offer.has_lapsed_bids_of(self, was: Offer) -> Bool {
  @has_current_bids() and @bids.has_only_lapsed(was.bids, except: none)
}
