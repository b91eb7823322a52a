// Accepting an offer, or a bid on it.
part of offer

// The deal that this person would make by accepting, if the offer reaches them.
pub fn Offer.deal_for(self, trader_id: Str, now: Moment) -> Deal? {
  // So there's always a chain back to the captain, and its coins always add up.
  claim never panics except ["deep recursion"]

  prices = @prices()
  trader_price = try prices.get(trader_id)
  if trader_id == @captain_id { return none }
  links = deal.links_to(prices, @passes, @captain_id, trader_id)
  Deal { captain_price: @price, links, trader_price, made_at: now }
}

pub fn Offer.accept(edit self, trader_id: Str, now: Moment) -> Deal {
  spec is_open = old @stage is :open and now < (old @space).sails_at
  claim succeeds == (is_open and trader_id != @captain_id and (old self).prices().has(trader_id))
  claim if succeeds {
    identical(self, Offer { ..old self, stage: :sold(result) })
      and (old self).deal_for(trader_id, now) == some(result)
      and result.captain_price == @price
      and some(result.trader_price) == (old self).prices().get(trader_id)
  }

  @check_open_to(@prices(), trader_id, now)
  made = @deal_for(trader_id, now) else fail calls.invalid("You can't accept your own offer.")
  @stage = :sold(made)
  made
}

// The deal that this person would make by accepting a bid, if it's waiting and they can. A broker
// buys at their own price, and a captain's price becomes the bid.
pub fn Offer.deal_by_bid(self, seller_id: Str, bidder_id: Str, now: Moment) -> Deal? {
  // So its coins always add up.
  claim never panics except ["deep recursion"]
  claim (result is not none)
    == (@prices().get(seller_id) is some(price)
      and @bids.of(bidder_id) is some(waiting)
      and waiting.is_waiting_for(seller_id)
      and (seller_id == @captain_id or waiting.amount > price))
  claim if result is some(made) {
    @bids.of(bidder_id) is some(accepted)
      and accepted.is_waiting_for(seller_id)
      and made.has_link(seller_id, bidder_id, accepted.amount)
      and made.captain_price == if seller_id == @captain_id { accepted.amount } else { @price }
  }

  claim if result is some(made) and @has_current_bids() {
    bid_deals.is_well_made(made, self, @prices())
  }

  claim if result is some(made) and seller_id != @captain_id {
    paths.best_pass(@prices(), @passes, seller_id) is some(source)
      and @prices().get(seller_id) is some(price)
      and made.has_link(source.sender_id, seller_id, price)
  }

  prices = @prices()
  (own_price, bid) = (try prices.get(seller_id), try @bids.of(bidder_id))
  is_captain = seller_id == @captain_id
  if not bid.is_waiting_for(seller_id) or (not is_captain and bid.amount <= own_price) {
    return none
  }

  (captain_price, cost) = if is_captain { (bid.amount, bid.amount) } else { (@price, own_price) }
  as_asked = deal.links_to(prices, @passes, @captain_id, seller_id)
  as_bid = deal.links_from(@bids, bidder_id, cost)
  proof if @has_current_bids() { bid_deals.halves_join(self, prices, as_asked, as_bid, cost) }
  trader_price = as_bid[as_bid.size - 1].price
  Deal { captain_price, links: as_asked + as_bid, trader_price, made_at: now }
}

// The offer keeps its asking price, by which those outside the deal are told that it was taken.
pub fn Offer.accept_bid(edit self, seller_id: Str, bidder_id: Str, now: Moment) -> Deal {
  claim succeeds
    == ((old self).ending_for((old self).prices(), seller_id, now) is none
      and (old self).deal_by_bid(seller_id, bidder_id, now) is not none)
  claim if succeeds {
    (old @stage is :open and now < @space.sails_at)
      and identical(self, Offer { ..old self, stage: :sold(result) })
      and (old self).deal_by_bid(seller_id, bidder_id, now) == some(result)
  }

  @check_open_to(@prices(), seller_id, now)
  made = @deal_by_bid(seller_id, bidder_id, now)
    else fail calls.invalid("You can only accept a bid that's over your own price.")
  @stage = :sold(made)
  made
}
