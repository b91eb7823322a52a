// Bidding on an offer, and answering a bid. Each `seen` comes from the browser, so it's only
// compared with what the user would be shown now.
import calls { Seen }
import server/backend { Now, Tx, User }
import ../share/money { Price }
import ./bid { Tender }
import ./bidding { Bidding, ReceivedBid }
import ./deal { Deal }
import ./listing { Quote }
import ./offer { Offer }
import ./state { State }

const changed_message = "The bid, your price or your seller has changed. Look again first."

export query on_offer(user: User, db: State, now: Now, id: Text) -> Bidding {
  db.bidding(user, id, now)
}

// The ids of the offers that have bids waiting for the user.
export query waiting(user: User, db: State, now: Now) -> List<Text> {
  db.offers_with_bids(user, now)
}

export mutation place(edit db: State, edit tx: Tx, seen: Seen<Quote>, amount: Price) {
  claim if succeeds { db.has_only_haggled(old db, seen.value.offer_id, tx.user_id) }

  // The bid is for that amount, to the contact that they saw, while they have the price that they
  // saw.
  claim if succeeds {
    db.saved_bid(seen.value.offer_id, tx.user_id) is some(bid)
      and (bid.is_waiting_for(seen.value.seller.id) and bid.asked == seen.value.price)
      and (bid.amount == amount and bid.rests_on is none)
  }

  claim if (old db).position_to_decide(old tx, seen.value.offer_id) returns shown {
    succeeds == (shown.standing == :offered(seen.value) and amount < seen.value.price)
  }

  db.check_quote(tx, seen)
  save_bid(edit db, tx, seen.value.offer_id, amount, rests_on: none)
}

export mutation withdraw(edit db: State, edit tx: Tx, id: Text) {
  claim if succeeds {
    db.has_only_haggled(old db, id, tx.user_id) and db.saved_bid(id, tx.user_id) is none
  }

  // A bid that they'd be shown as waiting can always be withdrawn.
  claim if (old db).bidding_to_decide(old tx, id) returns shown {
    succeeds == (shown.own?.status == some(:waiting))
  }

  tx.allow_when_full()
  var changed = db.offer_to_change(tx, id)
  changed.withdraw_bid(tx.user_id, tx.now)
  db.save_offer(id, changed)
}

export mutation decline(edit db: State, edit tx: Tx, seen: Seen<ReceivedBid>) {
  claim if succeeds {
    db.has_only_haggled(old db, seen.value.offer_id, tx.user_id)
      and db.saved_bid(seen.value.offer_id, seen.value.bidder.id)?.status == some(:declined)
  }

  claim succeeds == is_shown(old db, old tx, seen.value)

  var changed = offer_to_answer(db, tx, seen)
  changed.decline_bid(tx.user_id, seen.value.bidder.id)
  db.save_offer(seen.value.offer_id, changed)
}

// Makes the user's own bid, which rests on the one that they saw.
export mutation carry(edit db: State, edit tx: Tx, seen: Seen<ReceivedBid>, amount: Price) {
  claim if succeeds {
    db.has_only_haggled(old db, seen.value.offer_id, tx.user_id)
      and db.saved_bid(seen.value.offer_id, tx.user_id) is some(bid)
      and (bid.status is :waiting and bid.amount == amount and bid.asked == seen.value.own_price)
      and seen.value.seller?.id == bid.receiver_id
      and bid.rests_on is some(under)
      and (under.bidder_id == seen.value.bidder.id and under.amount == seen.value.amount)
  }

  claim succeeds
    == (is_shown(old db, old tx, seen.value)
      and seen.value.seller is not none
      and amount < min(seen.value.amount, seen.value.own_price))

  _ = offer_to_answer(db, tx, seen)
  under = Tender { bidder_id: seen.value.bidder.id, amount: seen.value.amount }
  save_bid(edit db, tx, seen.value.offer_id, amount, rests_on: under)
}

fn save_bid(edit db: State, tx: Tx, id: Str, amount: Price, rests_on: Tender?) {
  claim if succeeds { db.has_only_haggled(old db, id, tx.user_id) }
  claim if succeeds {
    (old db).saved_offer(id) is some(was)
      and db.saved_bid(id, tx.user_id) is some(bid)
      and (bid.status is :waiting and bid.amount == amount and bid.rests_on == rests_on)
      and was.is_current(was.prices(), tx.user_id, bid)
  }

  var changed = db.offer_to_change(tx, id)
  changed.bid(tx.user_id, amount, tx.now, rests_on)
  db.save_offer(id, changed)
}

export mutation accept(edit db: State, edit tx: Tx, seen: Seen<ReceivedBid>) {
  claim if succeeds {
    db.saved_offer(seen.value.offer_id)?.stage is some(:sold(made))
      and is_as_seen(made, tx.user_id, seen.value)
  }

  claim succeeds
    == (is_shown(old db, old tx, seen.value)
      and (seen.value.seller is none or seen.value.amount > seen.value.own_price))

  // The rules in rules.stet are proved from this.
  claim if succeeds {
    db.has_only_sold(old db, seen.value.offer_id, tx.now, was => {
      was.deal_by_bid(tx.user_id, seen.value.bidder.id, tx.now)
    })
  }

  id = seen.value.offer_id
  var changed = offer_to_answer(db, tx, seen)
  deal = changed.accept_bid(tx.user_id, seen.value.bidder.id, tx.now)
  prove is_as_seen(deal, tx.user_id, seen.value)
  db.save_offer(id, changed)
  db.add_handovers(id, deal, accepter_id: tx.user_id)
}

// Whether they collect the bid that they saw, and a broker pays the price that they saw to that
// seller.
spec fn is_as_seen(made: Deal, person_id: Str, seen: ReceivedBid) -> Bool {
  made.has_link(person_id, seen.bidder.id, seen.amount)
    and if seen.seller is some(seller) {
      made.has_link(seller.id, person_id, seen.own_price)
    } else {
      made.captain_price == seen.amount
    }
}

// Refuses unless the offer is open to the user, and the bid is waiting for them just as they saw.
fn offer_to_answer(db: State, tx: Tx, seen: Seen<ReceivedBid>) -> Offer {
  claim succeeds == is_shown(db, tx, seen.value)
  claim if succeeds {
    identical(db.saved_offer(seen.value.offer_id), some(result))
      and result.ending_for(result.prices(), tx.user_id, tx.now) is none
      and bidding.is_received(seen.value, tx.user_id, result)
  }

  id = seen.value.offer_id
  saved = db.offer_to_change(tx, id)
  saved.check_open_to(saved.prices(), tx.user_id, tx.now)
  received = db.bidding_to_decide(tx, id).received
  current = received.first_where(it => it.bidder.id == seen.value.bidder.id)
    else fail calls.invalid("That bid is no longer waiting.")
  seen.check_unchanged(current, message: changed_message)
  saved
}

spec fn is_shown(db: State, tx: Tx, bid: ReceivedBid) -> Bool {
  db.bidding_to_decide(tx, bid.offer_id) returns shown and shown.received.has(bid)
}
