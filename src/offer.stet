// An offer as it's saved, with everyone that it has passed through, and what its captain can do to
// it. It's never sent to a page. listing.stet makes what one person may see of it.
part offer_bids
part offer_deals
part offer_passes
part offer_upgrade

import calls { Seen }
import server/store
import ../share/money { written, Commission, Price }
import ./bid { Bid, Bids, Tender }
import ./bid_deals
import ./deal { Deal }
import ./pass_order
import ./paths { Pass, Prices }

// A form shows the message that follows each `where`.
pub type Destination = Text
  where not it.is_blank() and it.char_count() <= 60, "Enter a destination of up to 60 characters."

pub type Tonnes = Int where 1 <= it <= 99_999, "Enter a whole number of tonnes, from 1 to 99,999."
pub type Details = Text where it.char_count() <= 500, "Keep the details to 500 characters."

// What's on offer. Everyone down the chain sees this, so it has nothing that names the boat.
pub data Space { destination: Destination, tonnes: Tonnes, sails_at: Moment, details: Details }

pub type Stage = open | withdrawn | sold(Deal)

pub data Offer {
  captain_id: Text,
  space: Space,
  price: Price,
  passes: List<Pass> = [],  // those that haven't been taken back, oldest first
  audience: Set<Text>,      // the captain, and everyone that it was ever sent to
  stage: Stage = :open,
  bids: Bids = Bids(),
}
  // Only the captain sends an offer with no commission.
  where passes.all(pass => (pass.commission is none) == (pass.sender_id == captain_id))

pub fn Offer.new(captain_id: Str, space: Space, price: Price) -> Offer {
  Offer { captain_id, space, price, audience: Set.of([Text(captain_id)]) }
}

pub fn Offer.prices(self) -> Prices { paths.best_prices(@captain_id, @price, @passes) }

pub type Ending = withdrawn | taken | sailed

// Why this person can no longer act on the offer, or none if they can. Someone who has been cut
// off is told just what they would be if the captain had withdrawn it.
pub fn Offer.ending_for(self, prices: Prices, person_id: Str, now: Moment) -> Ending? {
  if not prices.has(person_id) { return :withdrawn }
  match @stage {
    :withdrawn => :withdrawn
    :sold(_) => :taken
    :open => if now < @space.sails_at { none } else { :sailed }
  }
}

table Ending.message(self) -> Str {
  :withdrawn => "This offer has been withdrawn."
  :taken     => "This offer has already been accepted."
  :sailed    => "This boat has sailed."
}

pub fn Offer.check_open_to(self, prices: Prices, person_id: Str, now: Moment) {
  if @ending_for(prices, person_id, now) is some(ending) { fail calls.invalid(ending.message()) }
}

pub fn Offer.set_price(edit self, price: Price, now: Moment) {
  @check_open_to(@prices(), @captain_id, now)
  @price = price
  @lapse_stale_bids()
}

pub fn Offer.withdraw(edit self, now: Moment) {
  @check_open_to(@prices(), @captain_id, now)
  @stage = :withdrawn
}
