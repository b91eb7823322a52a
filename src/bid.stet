// The bids on one offer, as they're saved. bidding.stet makes the part that one person may see.
import ../share/money { Price }
import ./paths { Pass, Prices }

pub type Status = waiting | declined | lapsed

// All that a receiver may know of a bid.
pub data Tender { bidder_id: Text, amount: Price }

pub data Bid {
  receiver_id: Text,
  asked: Price,  // the bidder's own price when they made it
  amount: Price,
  status: Status = :waiting,
} where amount < asked

pub fn Bid.is_waiting_for(self, person_id: Str) -> Bool {
  @status is :waiting and @receiver_id == person_id
}

// Whether the bidder still has the price and the seller that they had when they bid.
pub fn Bid.is_current(self, bidder_id: Str, prices: Prices, passes: [Pass]) -> Bool {
  prices.get(bidder_id) == some(@asked)
    and paths.best_pass(prices, passes, bidder_id)?.sender_id == some(@receiver_id)
}

// Each person's latest bid, oldest first. One that's withdrawn is removed.
pub data Bids { by_bidder: Map<Text, Bid> = Map() }

pub fn Bids.of(self, bidder_id: Str) -> Bid? { @by_bidder.get(bidder_id) }

// `is_meant` is given the ids of each waiting bid's bidder and receiver.
pub fn Bids.any_waiting(self, is_meant: fn(Str, Str) -> Bool) -> Bool {
  @by_bidder.any((id, bid) => bid.status is :waiting and is_meant(id, bid.receiver_id))
}

// The highest come first, and then the oldest.
pub fn Bids.waiting_for(self, person_id: Str) -> List<Tender> {
  waiting = @by_bidder.filter((_, bid) => bid.is_waiting_for(person_id))
  tenders = waiting.map((bidder_id, bid) => Tender { bidder_id, amount: bid.amount })
  tenders.sorted_by(tender => -tender.amount.units)
}

// This ends their last bid, even if the new one is the same.
pub fn Bids.place(edit self, bidder_id: Str, bid: Bid) {
  @remove(bidder_id)
  @by_bidder[bidder_id] = bid
}

pub fn Bids.remove(edit self, bidder_id: Str) { @by_bidder.retain((id, _) => id != bidder_id) }

pub fn Bids.decline(edit self, bidder_id: Str) { @by_bidder[bidder_id].status = :declined }

// `is_over` is given each waiting bid, after its bidder's id.
pub fn Bids.lapse(edit self, is_over: fn(Str, Bid) -> Bool) {
  for id, edit bid in @by_bidder {
    if bid.status is :waiting and is_over(id, bid) { bid.status = :lapsed }
  }
}
