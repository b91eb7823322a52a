// Bidding on an offer, and answering a bid. Each `seen` comes from the browser, so it's only
// compared with what the user would be shown now.
import calls { Seen }
import server/backend { Now, Tx, User }
import ../share/money { Price }
import ./bid { Tender }
import ./bidding { Bidding, ReceivedBid }
import ./listing { Quote }
import ./offer { Offer }
import ./state { State }

const changed_message = "The bid, your price or your seller has changed. Look again first."

export query on_offer(user: User, db: State, now: Now, id: Text) -> Bidding {
  db.bidding(user, id, now)
}

// The ids of the offers that have bids waiting for the user.
export query waiting(user: User, db: State, now: Now) -> List<Text> { db.offers_with_bids(user, now) }

export mutation place(edit db: State, edit tx: Tx, seen: Seen<Quote>, amount: Price) {
  id = seen.value.offer_id
  if db.listing_to_decide(tx, id).standing is :offered(quote) {
    seen.check_unchanged(quote, message: "The price or the seller has changed. Look again first.")
  }

  var changed = db.offer_to_change(tx, id)
  changed.bid(tx.user_id, amount, tx.now)
  db.save_offer(id, changed)
}

export mutation withdraw(edit db: State, edit tx: Tx, id: Text) {
  tx.allow_when_full()
  var changed = db.offer_to_change(tx, id)
  changed.withdraw_bid(tx.user_id, tx.now)
  db.save_offer(id, changed)
}

export mutation decline(edit db: State, edit tx: Tx, seen: Seen<ReceivedBid>) {
  var changed = offer_to_answer(db, tx, seen)
  changed.bids.decline(seen.value.bidder.id)
  db.save_offer(seen.value.offer_id, changed)
}

// Makes the user's own bid, which rests on the one that they saw.
export mutation carry(edit db: State, edit tx: Tx, seen: Seen<ReceivedBid>, amount: Price) {
  var changed = offer_to_answer(db, tx, seen)
  under = Tender { bidder_id: seen.value.bidder.id, amount: seen.value.amount }
  changed.bid(tx.user_id, amount, tx.now, rests_on: under)
  db.save_offer(seen.value.offer_id, changed)
}

export mutation accept(edit db: State, edit tx: Tx, seen: Seen<ReceivedBid>) {
  id = seen.value.offer_id
  var changed = offer_to_answer(db, tx, seen)
  deal = changed.accept_bid(tx.user_id, seen.value.bidder.id, tx.now)
  db.save_offer(id, changed)
  db.add_handovers(id, deal, accepter_id: tx.user_id)
}

// Refuses unless the offer is open to the user, and the bid is waiting for them just as they saw.
fn offer_to_answer(db: State, tx: Tx, seen: Seen<ReceivedBid>) -> Offer {
  id = seen.value.offer_id
  saved = db.offer_to_change(tx, id)
  saved.check_open_to(saved.prices(), tx.user_id, tx.now)
  received = db.bidding_to_decide(tx, id).received
  current = received.first_where(it => it.bidder.id == seen.value.bidder.id)
    else fail calls.invalid("That bid is no longer waiting.")
  seen.check_unchanged(current, message: changed_message)
  saved
}
