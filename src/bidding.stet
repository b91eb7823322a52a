// The bids on an offer as one person sees them. They aren't part of a listing, so that bids can't
// make a board too large to load.
import ../share/money { Money, Price }
import ./bid { Bid, Status }
import ./listing { Neighbor }
import ./offer { Offer }
import ./paths

// Whose bid a broker's own rests on, and what the broker earns if it's accepted.
pub data Carrying { bidder: Neighbor, commission: Money }

// `carrying` is only given while it waits, since nobody is shown another's bid that has ended.
pub data OwnBid { to: Neighbor, amount: Price, status: Status, carrying: Carrying? }

// A waiting bid, with all else that its receiver's answer depends on. A captain has no seller.
pub data ReceivedBid {
  offer_id: Text,
  bidder: Neighbor,
  amount: Price,
  own_price: Price,
  seller: Neighbor?,
}

pub data Bidding { own: OwnBid? = none, received: List<ReceivedBid> = [] }

pub fn bidding_for(
  person_id: Str,
  id: Str,
  offer: Offer,
  now: Moment,
  name_of: fn(Str) -> Text,
) -> Bidding {
  claim every shown in result.received {
    shown.offer_id == id and is_received(shown, person_id, offer)
  }

  // While it's open to them they're shown each bid that's waiting for them, and otherwise none.
  claim if offer.ending_for(offer.prices(), person_id, now) is none {
    waiting = offer.bids.waiting_for(person_id)
    result.received.size == waiting.size
      and (every i, shown in result.received { shown.bidder.id == waiting[i].bidder_id })
      and is_own(result.own, offer.bids.of(person_id))
  } else {
    result.own is none and result.received.is_empty()
  }

  prices = offer.prices()
  if offer.ending_for(prices, person_id, now) is not none { return Bidding {} }

  own_price = prices.get(person_id) else panic("an offer is only open to those that it reaches")
  is_captain = person_id == offer.captain_id
  source = if is_captain { none } else { paths.best_pass(prices, offer.passes, person_id) }
  seller = source.map(pass => Neighbor(pass.sender_id, name_of))
  received = offer.bids.waiting_for(person_id).map(tender => ReceivedBid {
    offer_id: id,
    bidder: Neighbor(tender.bidder_id, name_of),
    amount: tender.amount,
    own_price,
    seller,
  })

  Bidding { own: offer.bids.of(person_id).map(bid => as_own(bid, name_of)), received }
}

// Whether this bid is waiting for the person, and these are their price and their seller.
pub spec fn is_received(shown: ReceivedBid, person_id: Str, offer: Offer) -> Bool {
  offer.bids.of(shown.bidder.id) is some(bid)
    and (bid.is_waiting_for(person_id) and bid.amount == shown.amount)
    and offer.prices().get(person_id) == some(shown.own_price)
    and if shown.seller is some(seller) {
      person_id != offer.captain_id
        and paths.best_pass(offer.prices(), offer.passes, person_id)?.sender_id == seller.id
    } else {
      person_id == offer.captain_id
    }
}

// Whether this is the saved bid, with the difference as its commission while it's carrying another.
spec fn is_own(shown: OwnBid?, saved: Bid?) -> Bool {
  (some(own), some(bid)) = (shown, saved) else return shown is none and saved is none
  (own.to.id == bid.receiver_id and own.amount == bid.amount and own.status == bid.status)
    and if bid.status is :waiting and bid.rests_on is some(under) {
      own.carrying is some(carrying)
        and carrying.bidder.id == under.bidder_id
        and carrying.commission.units == under.amount.units - bid.amount.units
    } else {
      own.carrying is none
    }
}

fn as_own(bid: Bid, name_of: fn(Str) -> Text) -> OwnBid {
  carrying = if bid.status is :waiting and bid.rests_on is some(under) {
    Carrying { bidder: Neighbor(under.bidder_id, name_of), commission: under.amount - bid.amount }
  } else {
    none
  }

  OwnBid {
    to: Neighbor(bid.receiver_id, name_of),
    amount: bid.amount,
    status: bid.status,
    carrying,
  }
}
