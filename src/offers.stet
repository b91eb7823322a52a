// Posting offers, passing them on, and the board that shows them.
import calls { Edit, Seen }
import server/backend { Now, Tx, User }
import ../share/money { Commission, Price }
import ./listing { Listing, Quote }
import ./offer { Offer, Space }
import ./state { State }
import ./tally

const year = 24h * 366

// The user's own offers and those that were sent to them, until a week after each boat sails. The
// first to sail come first.
export query board(user: User, db: State, now: Now) -> List<Listing> {
  // So what privacy.stet proves of one listing goes for each of these.
  claim if succeeds {
    every entry in result {
      if one(user, db, now, entry.id) returns shown { shown == entry }
    }
  }

  db.listings(user, sailing_from: now - tally.listed_for, now: now)
}

export query one(user: User, db: State, now: Now, id: Text) -> Listing { db.listing(user, id, now) }

// Returns the offer's id.
export mutation post(
  edit db: State,
  edit tx: Tx,
  space: Space,
  price: Price,
  to: List<Text>,
) -> Text {
  claim if succeeds {
    db.saved_offer(result) is some(saved)
      and saved.is_sent_on(Offer(tx.user_id, space, price), tx.user_id, to, none)
  }

  if not (tx.now < space.sails_at < tx.now + year) {
    fail calls.invalid("Choose a time that's still to come, within a year.", field: "sails_at")
  }

  db.check_recipients(tx, to)
  var posted = Offer(tx.user_id, space, price)
  posted.send(tx.user_id, once_each(to), none, tx.now)
  proof repeats_change_nothing(posted, Offer(tx.user_id, space, price), tx.user_id, to, none)

  // A new id begins with its time, by which a contact could tell that they had heard first-hand.
  id = Text(tx.new_id()[14..])
  db.count_as_sent(tx, id, space)
  db.add_offer(id, posted)
  id
}

// A broker gives the price that they saw and their commission, and the captain gives neither.
export mutation send(
  edit db: State,
  edit tx: Tx,
  id: Text,
  seen: Seen<Price?>,
  commission: Commission?,
  to: List<Text>,
) {
  // Each of these contacts then has it from the user, at just the commission that they asked for.
  claim if succeeds {
    (old db).saved_offer(id) is some(was)
      and db.saved_offer(id) is some(saved)
      and saved.is_sent_on(was, tx.user_id, to, commission)
  }

  // A broker's limit with each of them is then the price that the broker saw.
  claim if succeeds and db.saved_offer(id) is some(saved) and saved.captain_id != tx.user_id {
    every pass in saved.passes {
      if pass.sender_id == tx.user_id and to.has(pass.recipient_id) { pass.limit == seen.value }
    }
  }

  // No bid is left waiting for the user, whomever they sent it to.
  claim if succeeds and db.saved_offer(id) is some(saved) {
    (old db).saved_offer(id) is some(was)
      and saved.has_lapsed_bids_of(was)
      and not saved.bids.any_waiting((_, receiver_id) => receiver_id == tx.user_id)
  }

  var changed = db.offer_to_change(tx, id)
  db.check_recipients(tx, to)
  spec unsent = changed
  changed.send(tx.user_id, once_each(to), commission, tx.now, seen)
  proof repeats_change_nothing(changed, unsent, tx.user_id, to, commission)
  db.count_as_sent(tx, id, changed.space)
  db.save_offer(id, changed)
}

fn once_each(ids: [Text]) -> List<Text> {
  claim result.all_distinct(id => id)
  claim every id: Text { result.has(id) == ids.has(id) }

  Set.of(ids).keys()
}

proof fn repeats_change_nothing(
  sent: Offer,
  was: Offer,
  sender_id: Str,
  to: [Text],
  commission: Commission?,
) {
  require sent.is_sent_on(was, sender_id, once_each(to), commission)
  claim sent.is_sent_on(was, sender_id, to, commission)
}

export mutation take_back(edit db: State, edit tx: Tx, id: Text, contact_id: Text) {
  claim if succeeds {
    db.has_only_lost_passes_and_bids(old db, (from, to) => from == tx.user_id and to == contact_id)
      and db.saved_offer(id) is some(saved)
      and not saved.has_pass(tx.user_id, contact_id)
  }

  tx.allow_when_full()
  var changed = db.offer_to_change(tx, id)
  changed.take_back(tx.user_id, contact_id, tx.now)
  db.save_offer(id, changed)
}

export mutation set_price(edit db: State, edit tx: Tx, id: Text, price: Edit<Price>) -> Price {
  claim if succeeds {
    db.saved_offer(id)?.price == some(result) and db.has_same_reach(old db, id)
  }

  var changed = db.own_offer_to_change(tx, id)
  new_price = price.over(changed.price)
  changed.set_price(new_price, tx.now)
  db.save_offer(id, changed)
  new_price
}

export mutation withdraw(edit db: State, edit tx: Tx, id: Text) {
  claim if succeeds {
    db.saved_offer(id)?.stage is some(:withdrawn) and db.has_same_reach(old db, id)
  }

  // The captain of an open offer can always withdraw it.
  claim if (old db).position_to_decide(old tx, id) returns shown {
    succeeds == (shown.standing is :selling(_))
  }

  tx.allow_when_full()
  var changed = db.own_offer_to_change(tx, id)
  changed.withdraw(tx.now)
  db.save_offer(id, changed)
}

export mutation accept(edit db: State, edit tx: Tx, seen: Seen<Quote>) {
  // The trader pays the price that they saw, to the contact that they saw.
  claim if succeeds {
    db.saved_offer(seen.value.offer_id)?.stage is some(:sold(made))
      and made.trader_price == seen.value.price
      and made.links.last() is some(last)
      and last.seller_id == seen.value.seller.id
      and last.buyer_id == tx.user_id
      and last.price == seen.value.price
  }

  // A quote that's still what they'd be shown is never refused.
  claim if (old db).position_to_decide(old tx, seen.value.offer_id) returns shown {
    succeeds == (shown.standing == :offered(seen.value))
  }

  // The rules in rules.stet are proved from this.
  claim if succeeds {
    db.has_only_sold(old db, seen.value.offer_id, tx.now, was => was.deal_for(tx.user_id, tx.now))
  }

  db.check_quote(tx, seen)
  id = seen.value.offer_id
  var changed = db.offer_to_change(tx, id)
  deal = changed.accept(tx.user_id, tx.now)
  db.save_offer(id, changed)
  db.add_handovers(id, deal, accepter_id: tx.user_id)
}
