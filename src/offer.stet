// An offer as it's saved, with everyone that it has passed through, and what can be done to it.
// It's never sent to a page. listing.stet makes the part that one person may see.
import calls { Seen }
import server/store
import ../share/money { currency, Commission, Price }
import ./bid { Bid, Bids, Tender }
import ./bid_deals
import ./deal { Deal }
import ./pass_order
import ./paths { Pass, Prices }

// A form shows the message that follows each `where`.
pub type Destination = Text
  where not it.is_blank() and it.char_count() <= 60, "Enter a destination of up to 60 characters."

pub type Tonnes = Int where 1 <= it <= 99_999, "Enter a whole number of tonnes, from 1 to 99,999."
pub type Details = Text where it.char_count() <= 500, "Keep the details to 500 characters."

// What's on offer. Everyone down the chain sees this, so it has nothing that names the boat.
pub data Space { destination: Destination, tonnes: Tonnes, sails_at: Moment, details: Details }

pub type Stage = open | withdrawn | sold(Deal)

pub data Offer {
  captain_id: Text,
  space: Space,
  price: Price,
  passes: List<Pass> = [],  // those that haven't been taken back, oldest first
  audience: Set<Text>,      // the captain, and everyone that it was ever sent to
  stage: Stage = :open,
  bids: Bids = Bids(),
}
  // Only the captain sends an offer with no commission.
  where passes.all(pass => (pass.commission is none) == (pass.sender_id == captain_id))

pub fn Offer.new(captain_id: Str, space: Space, price: Price) -> Offer {
  Offer { captain_id, space, price, audience: Set.of([Text(captain_id)]) }
}

pub fn Offer.prices(self) -> Prices { paths.best_prices(@captain_id, @price, @passes) }

// The limit that a pass gets if this person sends it now.
pub fn Offer.limit_for(self, prices: Prices, sender_id: Str) -> Price? {
  if sender_id == @captain_id { none } else { prices.get(sender_id) }
}

pub spec fn Offer.has_pass(self, sender_id: Str, recipient_id: Str) -> Bool {
  any pass in @passes {
    pass.sender_id == sender_id and pass.recipient_id == recipient_id
  }
}

pub type Ending = withdrawn | taken | sailed

// Why this person can no longer act on the offer, or none if they can. Someone who has been cut
// off is told just what they would be if the captain had withdrawn it.
pub fn Offer.ending_for(self, prices: Prices, person_id: Str, now: Moment) -> Ending? {
  if not prices.has(person_id) { return :withdrawn }
  match @stage {
    :withdrawn => :withdrawn
    :sold(_) => :taken
    :open => if now < @space.sails_at { none } else { :sailed }
  }
}

table Ending.message(self) -> Str {
  :withdrawn => "This offer has been withdrawn."
  :taken     => "This offer has already been accepted."
  :sailed    => "This boat has sailed."
}

pub fn Offer.check_open_to(self, prices: Prices, person_id: Str, now: Moment) {
  if @ending_for(prices, person_id, now) is some(ending) { fail calls.invalid(ending.message()) }
}

// Those who are offering it to this person, at any price. If a pass that's paused or cut off
// counted, its sender would learn from a mark that their contact has the offer some other way.
pub fn Offer.live_senders_to(self, person_id: Str, now: Moment) -> List<Text> {
  claim every sender_id: Text {
    result.has(sender_id) == @is_offering(sender_id, person_id, now)
  }

  prices = @prices()
  if @ending_for(prices, person_id, now) is not none { return [] }
  @passes
    .filter(pass => pass.recipient_id == person_id and paths.asking_price(prices, pass) is not none)
    .map(pass => copy pass.sender_id)
}

// Whether it's open to the sender, who has a pass to this person that's live at their own price.
pub spec fn Offer.is_offering(self, sender_id: Str, recipient_id: Str, now: Moment) -> Bool {
  (@stage is :open and now < @space.sails_at)
    and @prices().get(sender_id) is some(cost)
    and any pass in @passes {
      pass.is_between(sender_id, recipient_id)
        and not pass.is_paused(cost)
        and pass.price(cost) is not none
    }
}

// Sends the offer on. It makes no difference whether a recipient has it already, or is even the
// captain, since a refusal would tell the sender who else is in the chain. A broker also gives the
// price that their screen showed.
pub fn Offer.send(
  edit self,
  sender_id: Str,
  recipient_ids: [Text],
  commission: Commission?,
  now: Moment,
  seen: Seen<Price?> = Seen.of(none),
) {
  // Each id costs a walk over the passes, so there mustn't be more of them than a person's
  // contacts.
  proved require recipient_ids.all_distinct(id => id)
  claim succeeds == (old self).may_send(sender_id, recipient_ids, commission, now, seen.value)
  claim if succeeds {
    old @stage is :open
      and (old self).prices().has(sender_id)
      and @is_sent_on(old self, sender_id, recipient_ids, commission)
  }

  claim if succeeds {
    @has_lapsed_bids_of(old self) and not @bids.any_waiting((_, to) => to == sender_id)
  }

  spec was = self
  prices = @prices()
  @check_open_to(prices, sender_id, now)
  limit = @limit_for(prices, sender_id)
  seller_id = paths.best_pass(prices, @passes, sender_id)?.sender_id
  check_pass(limit, seller_id, recipient_ids, commission, seen)

  for done, recipient_id in recipient_ids {
    invariant @is_sent_on(was, sender_id, recipient_ids[..done], commission)
    invariant identical(@bids, was.bids)

    @add_pass(Pass { sender_id, recipient_id, commission, sent_at: now, limit })
  }

  // Otherwise the sender could find who's behind a bid, by sending it to one contact at a time.
  @lapse_bids((_, receiver_id) => receiver_id == sender_id)
  @lapse_stale_bids()
}

// Whether it's open to the sender, and isn't going back to their seller. A broker also has to have
// seen their price, and to add a commission that keeps it in range.
pub spec fn Offer.may_send(
  self,
  sender_id: Str,
  recipient_ids: [Text],
  commission: Commission?,
  now: Moment,
  seen: Price?,
) -> Bool {
  prices = @prices()
  @ending_for(prices, sender_id, now) is none
    and not (paths.best_pass(prices, @passes, sender_id) is some(source)
      and recipient_ids.has(source.sender_id))
    and if sender_id == @captain_id {
      commission is none
    } else {
      prices.get(sender_id) is some(cost)
        and seen == some(cost)
        and commission is some(added)
        and added.added_to(cost) is not none
    }
}

// Whether each of these people now has it from the sender, at this commission and with the
// sender's own price as its limit, and that's all.
pub spec fn Offer.is_sent_on(
  self,
  was: Offer,
  sender_id: Str,
  recipient_ids: [Text],
  commission: Commission?,
) -> Bool {
  limit = was.limit_for(was.prices(), sender_id)
  @has_terms_of(was)
    and pass_order.is_extended(was.passes, @passes)
    and (every i, pass in @passes {
      if pass.sender_id == sender_id and recipient_ids.has(pass.recipient_id) {
        pass.commission == commission and pass.limit == limit
      } else {
        i < was.passes.size and pass == was.passes[i]
      }
    })
    and (every id in recipient_ids { @has_pass(sender_id, id) })
    and every id: Text {
      @audience.has(id) == (was.audience.has(id) or recipient_ids.has(id))
    }
}

spec fn Offer.has_terms_of(self, was: Offer) -> Bool {
  @captain_id == was.captain_id
    and @space == was.space
    and @price == was.price
    and @stage == was.stage
}

// This is given only what the sender knows, so a refusal can't tell them more. A captain has no
// limit and no seller.
fn check_pass(
  limit: Price?,
  seller_id: Text?,
  recipient_ids: [Text],
  commission: Commission?,
  seen: Seen<Price?>,
) {
  if limit is some(cost) {
    seen.check_unchanged(cost, message: "Nothing was sent. Your price is now {written(cost)}.")
    added = commission else fail calls.invalid("Add your commission.")
    if added.added_to(cost) is none {
      fail calls.invalid("With that commission, the price would be too high.")
    }
  } else if commission is not none {
    fail calls.invalid("It's your own offer, so it goes out at your price.")
  }

  if seller_id is some(id) and recipient_ids.has(id) {
    fail calls.invalid(
      "You can't pass an offer back to whoever is offering it to you.",
      field: "to",
    )
  }
}

fn written(price: Price) -> Text {
  "{currency} {(price.units / 100).with_commas()}.{(price.units % 100).zero_pad(2)}"
}

// Sending it to the same person again only changes the commission and the limit.
fn Offer.add_pass(edit self, pass: Pass) {
  if @passes.any(it => it.is_between(pass.sender_id, pass.recipient_id)) {
    for edit saved in @passes {
      if saved.is_between(pass.sender_id, pass.recipient_id) {
        (saved.commission, saved.limit) = (pass.commission, pass.limit)
      }
    }
  } else {
    @passes.push(pass)
  }

  @audience.add(pass.recipient_id)
}

// Whoever is then left with no path to the captain can no longer accept.
pub fn Offer.take_back(edit self, sender_id: Str, recipient_id: Str, now: Moment) {
  claim if succeeds {
    old @stage is :open
      and @is_left_of(old self, (from, to) => from == sender_id and to == recipient_id)
      and @has_lapsed_bids_of(old self)
  }

  @check_open_to(@prices(), sender_id, now)
  @drop_passes((from, to) => from == sender_id and to == recipient_id)
  @lapse_stale_bids()
}

// `is_dropped` is given the ids of each pass's sender and recipient.
pub fn Offer.drop_passes(edit self, is_dropped: fn(Str, Str) -> Bool) {
  claim @is_left_of(old self, is_dropped) and identical(@bids, old @bids)
  claim if (old self).has_none(is_dropped) { identical(self, old self) }

  proof pass_order.dropping_thins(@passes, is_dropped)
  @passes.retain(pass => not is_dropped(pass.sender_id, pass.recipient_id))
}

pub spec fn Offer.has_none(self, is_dropped: fn(Str, Str) -> Bool) -> Bool {
  every pass in @passes { not is_dropped(pass.sender_id, pass.recipient_id) }
}

pub spec fn Offer.is_untouched_by(self, is_severed: fn(Str, Str) -> Bool) -> Bool {
  @has_none(is_severed) and not @bids.any_waiting(is_severed)
}

// Whether just these passes have gone, and that's all.
pub spec fn Offer.is_left_of(self, was: Offer, is_dropped: fn(Str, Str) -> Bool) -> Bool {
  @has_terms_of(was)
    and identical(@audience, was.audience)
    and @has_none(is_dropped)
    and (every pass in @passes { was.passes.has(pass) })
    and (every pass in was.passes {
      @passes.has(pass) or is_dropped(pass.sender_id, pass.recipient_id)
    })
    and pass_order.is_thinned(was.passes, @passes)
}

pub fn Offer.set_price(edit self, price: Price, now: Moment) {
  @check_open_to(@prices(), @captain_id, now)
  @price = price
  @lapse_stale_bids()
}

pub fn Offer.withdraw(edit self, now: Moment) {
  @check_open_to(@prices(), @captain_id, now)
  @stage = :withdrawn
}

// The deal that this person would make by accepting, if the offer reaches them.
pub fn Offer.deal_for(self, trader_id: Str, now: Moment) -> Deal? {
  // So there's always a chain back to the captain, and its coins always add up.
  claim never panics except ["deep recursion"]

  prices = @prices()
  trader_price = try prices.get(trader_id)
  if trader_id == @captain_id { return none }
  links = deal.links_to(prices, @passes, @captain_id, trader_id)
  Deal { captain_price: @price, links, trader_price, made_at: now }
}

pub fn Offer.accept(edit self, trader_id: Str, now: Moment) -> Deal {
  spec is_open = old @stage is :open and now < (old @space).sails_at
  claim succeeds == (is_open and trader_id != @captain_id and (old self).prices().has(trader_id))
  claim if succeeds {
    identical(self, Offer { ..old self, stage: :sold(result) })
      and (old self).deal_for(trader_id, now) == some(result)
      and result.captain_price == @price
      and some(result.trader_price) == (old self).prices().get(trader_id)
  }

  @check_open_to(@prices(), trader_id, now)
  made = @deal_for(trader_id, now) else fail calls.invalid("You can't accept your own offer.")
  @stage = :sold(made)
  made
}

// ## Bids

// A bid goes to the contact who is offering it to the bidder. It may rest on one that's waiting for
// the bidder.
pub fn Offer.bid(edit self, bidder_id: Str, amount: Price, now: Moment, rests_on: Tender? = none) {
  claim if succeeds {
    @has_only_haggled(old self, bidder_id)
      and @bids.of(bidder_id) is some(made)
      and (made.status is :waiting and made.amount == amount and made.rests_on == rests_on)
      and (old self).is_current((old self).prices(), bidder_id, made)
  }

  // No other price limits a bid.
  claim succeeds
    == ((old self).ending_for((old self).prices(), bidder_id, now) is none
      and bidder_id != (old self).captain_id
      and (old self).prices().get(bidder_id) is some(price)
      and amount < price
      and not (rests_on is some(under) and amount >= under.amount))

  prices = @prices()
  @check_open_to(prices, bidder_id, now)
  if bidder_id == @captain_id { fail calls.invalid("You can't bid on your own offer.") }
  asked = prices.get(bidder_id) else panic("an offer is only open to those that it reaches")
  if amount >= asked {
    fail calls.invalid("Bid less than your price of {written(asked)}.", field: "amount")
  }

  if rests_on is some(under) and amount >= under.amount {
    fail calls.invalid("Bid less than their bid of {written(under.amount)}.", field: "amount")
  }

  source = paths.best_pass(prices, @passes, bidder_id) else panic("a pass gave that price")
  @bids.place(bidder_id, Bid { receiver_id: source.sender_id, asked, amount, rests_on })
}

pub fn Offer.withdraw_bid(edit self, bidder_id: Str, now: Moment) {
  claim if succeeds {
    @has_only_haggled(old self, bidder_id) and @bids.of(bidder_id) is none
  }

  @check_open_to(@prices(), bidder_id, now)
  if @bids.of(bidder_id)?.status != some(:waiting) {
    fail calls.invalid("You have no bid waiting.")
  }

  @bids.remove(bidder_id)
}

pub fn Offer.decline_bid(edit self, receiver_id: Str, bidder_id: Str) {
  proved require @stage is :open and @bids.of(bidder_id)?.is_waiting_for(receiver_id) == true
  claim @has_only_haggled(old self, receiver_id) and @bids.of(bidder_id)?.status == some(:declined)

  @bids.decline(bidder_id)
}

// The deal that this person would make by accepting a bid, if it's waiting and they can. A broker
// buys at their own price, and a captain's price becomes the bid.
pub fn Offer.deal_by_bid(self, seller_id: Str, bidder_id: Str, now: Moment) -> Deal? {
  // So its coins always add up.
  claim never panics except ["deep recursion"]
  claim (result is not none)
    == (@prices().get(seller_id) is some(price)
      and @bids.of(bidder_id) is some(waiting)
      and waiting.is_waiting_for(seller_id)
      and (seller_id == @captain_id or waiting.amount > price))
  claim if result is some(made) {
    @bids.of(bidder_id) is some(accepted)
      and accepted.is_waiting_for(seller_id)
      and made.has_link(seller_id, bidder_id, accepted.amount)
      and made.captain_price == if seller_id == @captain_id { accepted.amount } else { @price }
  }

  claim if result is some(made) and @has_current_bids() {
    bid_deals.is_well_made(made, self, @prices())
  }

  claim if result is some(made) and seller_id != @captain_id {
    paths.best_pass(@prices(), @passes, seller_id) is some(source)
      and @prices().get(seller_id) is some(price)
      and made.has_link(source.sender_id, seller_id, price)
  }

  prices = @prices()
  (own_price, bid) = (try prices.get(seller_id), try @bids.of(bidder_id))
  is_captain = seller_id == @captain_id
  if not bid.is_waiting_for(seller_id) or (not is_captain and bid.amount <= own_price) {
    return none
  }

  (captain_price, cost) = if is_captain { (bid.amount, bid.amount) } else { (@price, own_price) }
  as_asked = deal.links_to(prices, @passes, @captain_id, seller_id)
  as_bid = deal.links_from(@bids, bidder_id, cost)
  proof if @has_current_bids() { bid_deals.halves_join(self, prices, as_asked, as_bid, cost) }
  trader_price = as_bid[as_bid.size - 1].price
  Deal { captain_price, links: as_asked + as_bid, trader_price, made_at: now }
}

// The offer keeps its asking price, by which those outside the deal are told that it was taken.
pub fn Offer.accept_bid(edit self, seller_id: Str, bidder_id: Str, now: Moment) -> Deal {
  claim succeeds
    == ((old self).ending_for((old self).prices(), seller_id, now) is none
      and (old self).deal_by_bid(seller_id, bidder_id, now) is not none)
  claim if succeeds {
    (old @stage is :open and now < @space.sails_at)
      and identical(self, Offer { ..old self, stage: :sold(result) })
      and (old self).deal_by_bid(seller_id, bidder_id, now) == some(result)
  }

  @check_open_to(@prices(), seller_id, now)
  made = @deal_by_bid(seller_id, bidder_id, now)
    else fail calls.invalid("You can only accept a bid that's over your own price.")
  @stage = :sold(made)
  made
}

// `is_ended` is given the ids of each waiting bid's bidder and receiver.
pub fn Offer.lapse_bids(edit self, is_ended: fn(Str, Str) -> Bool) {
  claim identical(self, Offer { ..old self, bids: @bids })
  claim @bids.has_only_lapsed(old @bids, except: none) and not @bids.any_waiting(is_ended)

  if @bids.any_waiting(is_ended) { @bids.lapse((id, bid) => is_ended(id, bid.receiver_id)) }
}

// Lapses each waiting bid whose bidder's price or seller has changed. Whatever may move a price
// ends by calling this.
pub fn Offer.lapse_stale_bids(edit self) {
  claim identical(self, Offer { ..old self, bids: @bids })
  claim @has_lapsed_bids_of(old self)

  if not @bids.has_waiting() { return }
  prices = @prices()
  var bids = @bids
  bids.lapse((id, bid) => not @is_current(prices, id, bid))
  @bids = bids
}

// Whether the bidder could accept the offer, at the price and from the seller that they had.
pub fn Offer.is_current(self, prices: Prices, bidder_id: Str, bid: Bid) -> Bool {
  bidder_id != @captain_id
    and prices.get(bidder_id) == some(bid.asked)
    and paths.best_pass(prices, @passes, bidder_id)?.sender_id == some(bid.receiver_id)
}

pub spec fn Offer.has_current_bids(self) -> Bool {
  every id, bid in @bids.by_bidder {
    bid.status is not :waiting or @is_current(@prices(), id, bid)
  }
}

// Whether the bids that had to lapse have, and no bid has changed in any other way.
pub spec fn Offer.has_lapsed_bids_of(self, was: Offer) -> Bool {
  @has_current_bids() and @bids.has_only_lapsed(was.bids, except: none)
}

// Whether it was open and only its bids have changed, as this person may change them.
pub spec fn Offer.has_only_haggled(self, was: Offer, person_id: Str) -> Bool {
  was.stage is :open
    and identical(self, Offer { ..was, bids: @bids })
    and @bids.may_follow(was.bids, person_id)
    and every id, bid in @bids.by_bidder {
      bid.status is not :waiting
        or was.bids.of(id) == some(bid)
        or was.is_current(was.prices(), id, bid)
    }
}

// ## Offers that were saved before passes had limits

data OfferV1 {
  captain_id: Text,
  space: Space,
  price: Price,
  passes: List<Pass> = [],
  audience: Set<Text>,
  stage: Stage = :open,
} where passes.all(pass => (pass.commission is none) == (pass.sender_id == captain_id))

pub OfferV1 is store.Row

pub Offer is store.Row {
  version = 2

  // Brokers' passes have no limit, and so are paused. But on an offer that's been accepted, that
  // would turn "Taken" into "Withdrawn" for just those whose contact wasn't the captain.
  fn upgrade(take old: OfferV1) -> Offer {
    OfferV1 { captain_id, space, price, passes, audience, stage } = take old
    limit: Price? = if stage is :sold(_) { 999_999_999.99 } else { none }
    kept = passes.map(pass => if pass.commission is none { pass } else { Pass { ..pass, limit } })
    Offer { captain_id, space, price, passes: kept, audience, stage }
  }
}
