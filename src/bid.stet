// The bids on one offer, as they're saved. bidding.stet makes the part that one person may see.
import server/store
import ../share/money { Price }

pub type Status = waiting | declined | lapsed

// All that a receiver may know of a bid.
pub data Tender { bidder_id: Text, amount: Price }

pub data Bid {
  receiver_id: Text,
  asked: Price,  // the bidder's own price when they made it
  amount: Price,
  rests_on: Tender? = none,  // the bid that a broker is carrying by this one
  status: Status = :waiting,
} where amount < asked and not (rests_on is some(under) and under.amount <= amount)

pub fn Bid.is_waiting_for(self, person_id: Str) -> Bool {
  @status is :waiting and @receiver_id == person_id
}

// Each person's latest bid, oldest first. One that's withdrawn is removed.
pub type Bids { pub readonly by_bidder: Map<Text, Bid> = Map() }
  // A carried bid only waits while the one under it does.
  claim every id, bid in @by_bidder { not is_loose(id, bid, @by_bidder) }

// Whether a waiting bid rests on one that isn't waiting for its bidder at that amount.
fn is_loose(bidder_id: Str, bid: Bid, by_bidder: Map<Text, Bid>) -> Bool {
  (:waiting, some(tender)) = (bid.status, bid.rests_on) else return false
  not is_among(tender, bidder_id, by_bidder)
}

fn is_among(tender: Tender, receiver_id: Str, by_bidder: Map<Text, Bid>) -> Bool {
  by_bidder.get(tender.bidder_id) is some(bid)
    and bid.is_waiting_for(receiver_id)
    and bid.amount == tender.amount
}

// A bid comes after the one that it rests on, so one round lapses a whole chain of them.
fn lapse_loose(edit by_bidder: Map<Text, Bid>) {
  claim every id, bid in by_bidder { not is_loose(id, bid, by_bidder) }
  claim have_lapsed(old by_bidder, by_bidder, (_, _) => false)

  spec earlier = by_bidder
  while by_bidder.any((id, bid) => is_loose(id, bid, by_bidder)) {
    invariant have_lapsed(earlier, by_bidder, (_, _) => false)

    for id in by_bidder.keys() {
      invariant have_lapsed(earlier, by_bidder, (_, _) => false)

      if is_loose(id, by_bidder[id], by_bidder) { by_bidder[id].status = :lapsed }
    }
  }
}

// Whether each bid is as it was, or has lapsed because it's over or has lost the one under it.
spec fn have_lapsed(
  earlier: Map<Text, Bid>,
  later: Map<Text, Bid>,
  is_over: fn(Str, Bid) -> Bool,
) -> Bool {
  every id: Text {
    later.get(id) == earlier.get(id)
      or (earlier.get(id) is some(was)
        and was.status is :waiting
        and later.get(id) == some(Bid { ..was, status: :lapsed })
        and (is_over(id, was) or is_loose(id, was, later)))
  }
}

pub Bids is store.Row

pub fn Bids.new() -> Bids { Bids {} }

pub fn Bids.of(self, bidder_id: Str) -> Bid? { @by_bidder.get(bidder_id) }

pub fn Bids.has_waiting(self) -> Bool { @by_bidder.any((_, bid) => bid.status is :waiting) }

// `is_meant` is given the ids of each waiting bid's bidder and receiver.
pub fn Bids.any_waiting(self, is_meant: fn(Str, Str) -> Bool) -> Bool {
  @by_bidder.any((id, bid) => bid.status is :waiting and is_meant(id, bid.receiver_id))
}

// The highest come first, and then the oldest.
pub fn Bids.waiting_for(self, person_id: Str) -> List<Tender> {
  claim every tender: Tender {
    result.has(tender) == is_among(tender, person_id, @by_bidder)
  }

  claim every i in 1..result.size { result[i - 1].amount >= result[i].amount }

  waiting = @by_bidder.filter((_, bid) => bid.is_waiting_for(person_id))
  tenders = waiting.map((bidder_id, bid) => Tender { bidder_id, amount: bid.amount })
  tenders.sorted_by(tender => -tender.amount.units)
}

// This ends their last bid, even if the new one is the same.
pub fn Bids.place(edit self, bidder_id: Str, bid: Bid) {
  claim @of(bidder_id) == some(bid) and @has_only_lapsed(old self, except: bidder_id)
  claim every id, other in @by_bidder {
    id == bidder_id or other.status is not :waiting or other.rests_on?.bidder_id != bidder_id
  }

  @remove(bidder_id)
  if is_loose(bidder_id, bid, @by_bidder) { panic("only a waiting bid is carried") }
  @by_bidder[bidder_id] = bid
}

pub fn Bids.remove(edit self, bidder_id: Str) {
  claim @of(bidder_id) is none and @has_only_lapsed(old self, except: bidder_id)

  @by_bidder.retain((id, _) => id != bidder_id)
  lapse_loose(edit @by_bidder)
}

pub fn Bids.decline(edit self, bidder_id: Str) {
  claim (old self).of(bidder_id) is some(was)
    and @of(bidder_id) == some(Bid { ..was, status: :declined })
  claim @has_only_lapsed(old self, except: bidder_id)

  @by_bidder[bidder_id].status = :declined
  lapse_loose(edit @by_bidder)
}

// `is_over` is given each waiting bid, after its bidder's id.
pub fn Bids.lapse(edit self, is_over: fn(Str, Bid) -> Bool) {
  claim have_lapsed(old @by_bidder, @by_bidder, is_over)
  claim every id, bid in @by_bidder { bid.status is not :waiting or not is_over(id, bid) }

  for id, edit bid in @by_bidder {
    if bid.status is :waiting and is_over(id, bid) { bid.status = :lapsed }
  }

  lapse_loose(edit @by_bidder)
}

// Whether each bid, other than this person's, is as it was or was waiting and has lapsed.
pub spec fn Bids.has_only_lapsed(self, earlier: Bids, except: Text?) -> Bool {
  every id: Text {
    some(id) == except
      or @of(id) == earlier.of(id)
      or (earlier.of(id) is some(was)
        and was.status is :waiting
        and @of(id) == some(Bid { ..was, status: :lapsed }))
  }
}

// Whether each of the other people's bids is as it was, or was waiting and has ended, and none of
// them is new. Only its receiver declines one.
pub fn Bids.may_follow(self, earlier: Bids, user_id: Str) -> Bool {
  earlier.by_bidder.all((id, _) => id == user_id or @by_bidder.has(id))
    and @by_bidder.all((id, bid) => {
      id == user_id or (earlier.by_bidder.get(id) is some(was) and may_become(was, bid, user_id))
    })
}

fn may_become(was: Bid, bid: Bid, user_id: Str) -> Bool {
  bid == was
    or (was.status is :waiting and bid == Bid { ..was, status: :lapsed })
    or (was.is_waiting_for(user_id) and bid == Bid { ..was, status: :declined })
}
