// Proves that a reply about an offer depends only on what its caller may know. Each proof makes one
// call in two states, which may differ in everything else, and compares the replies or refusals.
// Nothing calls this code. privacy.tests has scenes for what it leaves out.
import calls { Edit, Seen }
import server/backend { Now, Tx, User }
import ../share/money { Commission, Price }
import ./bid { Bid, Tender }
import ./bidding { ReceivedBid }
import ./bids
import ./deal { Link }
import ./handovers
import ./listing { Quote }
import ./offer { Ending, Offer, Space }
import ./offers
import ./openings
import ./paths { Pass, Prices }
import ./state { State }

// ## What one person may know
// This is written from the rules, and doesn't use listing.stet. It has no captain, no length, and
// no price or commission but the person's own.

data Known {
  space: Space,
  price_as_captain: Price?,
  ending: Ending?,
  while_open: Trading?,
  in_deal: Sales?,
}

data Trading { price: Price?, seller_id: Text?, received_at: Moment?, own_passes: List<Pass> }

// Their purchase leaves out the seller's fee.
data Sales { seller_id: Text?, paid: Price?, sale: Link?, made_at: Moment }

// Someone who was never sent an offer knows nothing, not even that it exists.
fn known_to(person_id: Str, saved: Offer?, now: Moment) -> Known? {
  offer = try saved
  if not offer.audience.has(person_id) { return none }
  ending = ending_known_to(person_id, offer, now)
  Known {
    space: offer.space,
    price_as_captain: if offer.captain_id == person_id { offer.price } else { none },
    ending,
    while_open: if ending is none { trading_of(person_id, offer) } else { none },
    in_deal: sales_of(person_id, offer),
  }
}

// To someone who has been cut off, it's withdrawn, whatever has really become of it.
fn ending_known_to(person_id: Str, offer: Offer, now: Moment) -> Ending? {
  if offer.stage is :withdrawn or not offer.prices().has(person_id) { return :withdrawn }
  if offer.stage is :sold(_) { return :taken }
  if now < offer.space.sails_at { none } else { :sailed }
}

fn trading_of(person_id: Str, offer: Offer) -> Trading {
  source = paths.best_pass(offer.prices(), offer.passes, person_id)
  Trading {
    price: offer.prices().get(person_id),
    seller_id: source?.sender_id,
    received_at: source?.sent_at,
    own_passes: offer.passes.filter(pass => pass.sender_id == person_id),
  }
}

fn sales_of(person_id: Str, offer: Offer) -> Sales? {
  :sold(made) = offer.stage else return none
  purchase = made.links.first_where(link => link.buyer_id == person_id)
  sale = made.links.first_where(link => link.seller_id == person_id)
  if purchase is none and sale is none { return none }
  Sales { seller_id: purchase?.seller_id, paid: purchase?.price, sale, made_at: made.made_at }
}

// Whether two states agree on what this person may know of one offer, and on everyone's name.
spec fn look_alike(one: State, other: State, person_id: Str, id: Str, now: Moment) -> Bool {
  identical(one.profiles, other.profiles)
    and known_to(person_id, one.saved_offer(id), now) returns _
    and known_to(person_id, other.saved_offer(id), now) returns _
    and known_to(person_id, one.saved_offer(id), now)
      == known_to(person_id, other.saved_offer(id), now)
}

// What they may know of its bids, which is nothing once it has closed for them. Only the proofs
// about bids add this, so no other reply depends on any bid.
data KnownBids { own: Bid?, received: List<Tender> }

fn bids_known_to(person_id: Str, saved: Offer?, now: Moment) -> KnownBids? {
  offer = try saved
  if not offer.audience.has(person_id) or ending_known_to(person_id, offer, now) is not none {
    return none
  }

  own = offer.bids.of(person_id).map(bid => {
    Bid { ..bid, rests_on: if bid.status is :waiting { bid.rests_on } else { none } }
  })

  KnownBids { own, received: offer.bids.waiting_for(person_id) }
}

spec fn bids_look_alike(one: State, other: State, person_id: Str, id: Str, now: Moment) -> Bool {
  look_alike(one, other, person_id, id, now)
    and bids_known_to(person_id, one.saved_offer(id), now) returns _
    and bids_known_to(person_id, other.saved_offer(id), now) returns _
    and bids_known_to(person_id, one.saved_offer(id), now)
      == bids_known_to(person_id, other.saved_offer(id), now)
}

// ## Reading

type Outcome<T, E> = replied(T) | refused(E)

fn outcome<T, E>(call: fn() -> T fails E) -> Outcome<T, E> {
  :replied(call() catch refusal { return :refused(refusal) })
}

pub fn listing_tells_no_more(
  one: State,
  other: State,
  user: User,
  now: Now,
  id: Text,
) -> ProofOnly<Bool> fails nothing {
  proved require look_alike(one, other, user.id, id, now)
  proved require one.has_same_openings(other, id, user.id)
  claim result

  proof state.same_openings_are_shown(one, other, id, user.id)
  first = outcome(() => offers.one(user, one, now, id))
  second = outcome(() => offers.one(user, other, now, id))
  prove (first is :replied(_)) == (second is :replied(_))
  proof_only(identical(first, second))
}

pub fn part_tells_no_more(
  one: State,
  other: State,
  user: User,
  now: Now,
  id: Text,
) -> ProofOnly<Bool> fails nothing {
  proved require look_alike(one, other, user.id, id, now)
  claim result

  first = outcome(() => one.part_of_deal(user, id))
  second = outcome(() => other.part_of_deal(user, id))
  proof_only(identical(first, second))
}

// A conversation depends on no handover but the one between the user and that neighbor.
pub fn thread_tells_no_more(
  one: State,
  other: State,
  user: User,
  id: Text,
  neighbor_id: Text,
) -> ProofOnly<Bool> fails nothing {
  proved require one.has_same_handover(other, id, user.id, neighbor_id)
  claim result

  first = outcome(() => handovers.thread(user, one, id, neighbor_id))
  second = outcome(() => handovers.thread(user, other, id, neighbor_id))
  proof_only(identical(first, second))
}

// ## Changing

pub fn sending_tells_no_more(
  edit one: State,
  edit other: State,
  edit tx: Tx,
  id: Text,
  seen: Seen<Price?>,
  commission: Commission?,
  to: List<Text>,
) -> ProofOnly<Bool> fails nothing {
  proved require look_alike(one, other, tx.user_id, id, tx.now)
  proved require one.has_same_tally(other, tx.user_id)
  proved require every contact_id in to {
    one.are_contacts(tx.user_id, contact_id) == other.are_contacts(tx.user_id, contact_id)
  }

  claim result

  first = outcome(() => offers.send(edit one, edit tx, id, seen, commission, to))
  second = outcome(() => offers.send(edit other, edit tx, id, seen, commission, to))
  prove (first is :replied(_)) == (second is :replied(_))
  proof_only(identical(first, second))
}

pub fn taking_back_tells_no_more(
  edit one: State,
  edit other: State,
  edit tx: Tx,
  id: Text,
  contact_id: Text,
) -> ProofOnly<Bool> fails nothing {
  proved require look_alike(one, other, tx.user_id, id, tx.now)
  claim result

  first = outcome(() => offers.take_back(edit one, edit tx, id, contact_id))
  second = outcome(() => offers.take_back(edit other, edit tx, id, contact_id))
  proof_only(identical(first, second))
}

pub fn pricing_tells_no_more(
  edit one: State,
  edit other: State,
  edit tx: Tx,
  id: Text,
  price: Edit<Price>,
) -> ProofOnly<Bool> fails nothing {
  proved require look_alike(one, other, tx.user_id, id, tx.now)
  claim result

  first = outcome(() => offers.set_price(edit one, edit tx, id, price))
  second = outcome(() => offers.set_price(edit other, edit tx, id, price))
  proof_only(identical(first, second))
}

pub fn withdrawing_tells_no_more(
  edit one: State,
  edit other: State,
  edit tx: Tx,
  id: Text,
) -> ProofOnly<Bool> fails nothing {
  proved require look_alike(one, other, tx.user_id, id, tx.now)
  claim result

  first = outcome(() => offers.withdraw(edit one, edit tx, id))
  second = outcome(() => offers.withdraw(edit other, edit tx, id))
  proof_only(identical(first, second))
}

pub fn accepting_tells_no_more(
  edit one: State,
  edit other: State,
  edit tx: Tx,
  seen: Seen<Quote>,
) -> ProofOnly<Bool> fails nothing {
  proved require look_alike(one, other, tx.user_id, seen.value.offer_id, tx.now)
  claim result

  first = outcome(() => offers.accept(edit one, edit tx, seen))
  second = outcome(() => offers.accept(edit other, edit tx, seen))
  proof_only(identical(first, second))
}

// ## Bids

pub fn bids_tell_no_more(
  one: State,
  other: State,
  user: User,
  now: Now,
  id: Text,
) -> ProofOnly<Bool> fails nothing {
  proved require bids_look_alike(one, other, user.id, id, now)
  claim result

  first = outcome(() => bids.on_offer(user, one, now, id))
  second = outcome(() => bids.on_offer(user, other, now, id))
  proof_only(identical(first, second))
}

pub fn bidding_tells_no_more(
  edit one: State,
  edit other: State,
  edit tx: Tx,
  seen: Seen<Quote>,
  amount: Price,
) -> ProofOnly<Bool> fails nothing {
  proved require look_alike(one, other, tx.user_id, seen.value.offer_id, tx.now)
  claim result

  first = outcome(() => bids.place(edit one, edit tx, seen, amount))
  second = outcome(() => bids.place(edit other, edit tx, seen, amount))
  proof_only(identical(first, second))
}

pub fn withdrawing_a_bid_tells_no_more(
  edit one: State,
  edit other: State,
  edit tx: Tx,
  id: Text,
) -> ProofOnly<Bool> fails nothing {
  proved require bids_look_alike(one, other, tx.user_id, id, tx.now)
  claim result

  first = outcome(() => bids.withdraw(edit one, edit tx, id))
  second = outcome(() => bids.withdraw(edit other, edit tx, id))
  proof_only(identical(first, second))
}

pub fn declining_tells_no_more(
  edit one: State,
  edit other: State,
  edit tx: Tx,
  seen: Seen<ReceivedBid>,
) -> ProofOnly<Bool> fails nothing {
  proved require bids_look_alike(one, other, tx.user_id, seen.value.offer_id, tx.now)
  claim result

  shown = outcome(() => one.bidding_to_decide(tx, seen.value.offer_id))
  other_shown = outcome(() => other.bidding_to_decide(tx, seen.value.offer_id))
  prove identical(shown, other_shown)
  first = outcome(() => bids.decline(edit one, edit tx, seen))
  second = outcome(() => bids.decline(edit other, edit tx, seen))
  prove (first is :replied(_)) == (second is :replied(_))
  proof_only(identical(first, second))
}

pub fn carrying_tells_no_more(
  edit one: State,
  edit other: State,
  edit tx: Tx,
  seen: Seen<ReceivedBid>,
  amount: Price,
) -> ProofOnly<Bool> fails nothing {
  proved require bids_look_alike(one, other, tx.user_id, seen.value.offer_id, tx.now)
  claim result

  first = outcome(() => bids.carry(edit one, edit tx, seen, amount))
  second = outcome(() => bids.carry(edit other, edit tx, seen, amount))
  proof_only(identical(first, second))
}

pub fn accepting_a_bid_tells_no_more(
  edit one: State,
  edit other: State,
  edit tx: Tx,
  seen: Seen<ReceivedBid>,
) -> ProofOnly<Bool> fails nothing {
  proved require bids_look_alike(one, other, tx.user_id, seen.value.offer_id, tx.now)
  claim result

  shown = outcome(() => one.bidding_to_decide(tx, seen.value.offer_id))
  other_shown = outcome(() => other.bidding_to_decide(tx, seen.value.offer_id))
  prove identical(shown, other_shown)
  first = outcome(() => bids.accept(edit one, edit tx, seen))
  second = outcome(() => bids.accept(edit other, edit tx, seen))
  prove (first is :replied(_)) == (second is :replied(_))
  proof_only(identical(first, second))
}

// ## Openings

pub fn marks_tell_no_more(
  one: State,
  other: State,
  user: User,
  now: Now,
  id: Text,
) -> ProofOnly<Bool> fails nothing {
  proved require look_alike(one, other, user.id, id, now)
  proved require one.has_same_openings(other, id, user.id)
  claim result

  proof state.same_openings_are_shown(one, other, id, user.id)
  first = outcome(() => openings.on_offer(user, one, now, id))
  second = outcome(() => openings.on_offer(user, other, now, id))
  proof_only(identical(first, second))
}

pub fn opening_tells_no_more(
  edit one: State,
  edit other: State,
  edit tx: Tx,
  id: Text,
) -> ProofOnly<Bool> fails nothing {
  proved require look_alike(one, other, tx.user_id, id, tx.now)
  claim result

  first = outcome(() => openings.record(edit one, edit tx, id))
  second = outcome(() => openings.record(edit other, edit tx, id))
  proof_only(identical(first, second))
}

// The harm that a mark could do is to show a sender how else their contact has the offer. But
// whether an opening gives them one depends only on what they already know.
pub fn being_opened_tells_no_more(
  edit one: State,
  edit other: State,
  edit tx: Tx,
  id: Text,
  sender_id: Text,
) {
  proved require look_alike(one, other, sender_id, id, tx.now)
  proved require known_to(sender_id, one.saved_offer(id), tx.now) is not none
  proved require one.has_same_openings(other, id, sender_id)
  claim if succeeds { one.has_same_openings(other, id, sender_id) }

  openings.record(edit one, edit tx, id)
  openings.record(edit other, edit tx, id)
}

// ## Probing

// Sending an offer on, or taking it back, never moves the price that the sender is asked. If it
// could, they would learn that their contact was also upstream of them.
pub proof fn own_passes_leave_own_price(
  was: Offer,
  offer: Offer,
  person_id: Str,
  to: [Text],
  commission: Commission?,
  contact_id: Str,
) {
  require offer.is_sent_on(was, person_id, to, commission)
    or offer.is_left_of(was, (from, other) => from == person_id and other == contact_id)
  claim offer.prices().get(person_id) == was.prices().get(person_id)

  is_no_dearer(was, was.prices(), offer, offer.prices(), person_id, person_id)
  is_no_dearer(offer, offer.prices(), was, was.prices(), person_id, person_id)
}

// Each broker adds a coin or more, so whoever has it for no more than this person doesn't have it
// through them.
proof fn is_no_dearer(
  one: Offer,
  prices: Prices,
  other: Offer,
  other_prices: Prices,
  person_id: Str,
  buyer_id: Str,
) {
  require paths.are_best(prices, one.captain_id, one.passes)
    and prices.get(one.captain_id) == some(one.price)
  require paths.are_best(other_prices, one.captain_id, other.passes)
    and other_prices.get(one.captain_id) == some(one.price)
  require every pass in one.passes { pass.sender_id == person_id or other.passes.has(pass) }
  claim if prices.get(buyer_id) is some(price)
      and prices.get(person_id) is some(limit)
      and price <= limit
      and (person_id != one.captain_id or buyer_id == person_id) {
    other_prices.get(buyer_id) is some(other_price) and other_price <= price
  }

  decreases prices.get(buyer_id)?.units else 0

  if buyer_id != one.captain_id
      and paths.best_pass(prices, one.passes, buyer_id) is some(pass)
      and pass.sender_id != one.captain_id {
    is_no_dearer(one, prices, other, other_prices, person_id, pass.sender_id)
  }
}
