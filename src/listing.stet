// An offer as one person sees it. It has their own price and their immediate contacts, and looks
// the same whether it came straight from the captain or through ten brokers.
import ../share/money { Commission, Money, Price }
import ./deal { Deal }
import ./offer { Ending, Offer, Space }
import ./paths { Pass }

pub data Neighbor { id: Text, name: Text }

pub fn Neighbor.new(id: Str, name_of: fn(Str) -> Text) -> Neighbor {
  Neighbor { id, name: name_of(id) }
}

// What someone would agree to by accepting an offer.
pub data Quote { offer_id: Text, seller: Neighbor, price: Price }

// A sale between this person and a neighbor in the chain.
pub data Side { neighbor: Neighbor, price: Price }

// One person's part of a deal. The captain only sells, and the trader only buys.
pub data Part { bought: Side?, sold: Side?, commission: Money, made_at: Moment }

// It's `dealt` for those in the chain that was accepted, and `gone` for everyone else.
pub type Standing = selling(Price) | offered(Quote) | dealt(Part) | gone(Ending)

// One of this person's own passes. `price` is what they ask, and says nothing of whether their
// contact has a better one. It's none if it would be more than a price can be. If the pass is
// paused, the fee and the price are what they would be once it's sent again.
pub data Sent {
  to: Neighbor,
  commission: Commission?,
  fee: Money,
  price: Price?,
  limit: Price?,
  is_paused: Bool,
}

// When one of the contacts in `sent` first opened the offer.
pub data Opening { contact_id: Text, at: Moment }

// Where one person stands in an offer. It's all that a decision needs, and depends on no mark.
pub data Position { standing: Standing, received_at: Moment? = none, sent: List<Sent> = [] }

// A position as the page gets it.
pub data Listing {
  key id: Text,
  space: Space,
  is_own: Bool,
  standing: Standing,
  received_at: Moment?,
  sent: List<Sent>,
  opened_count: Int,  // how many of those have opened it
}

// `opened` has the marks of those in the position's `sent`.
pub fn listing_for(
  person_id: Str,
  id: Str,
  offer: Offer,
  take position: Position,
  opened: [Opening],
) -> Listing {
  claim result.id == id and result.space == offer.space
  claim result.is_own == (person_id == offer.captain_id)
  claim result.standing == position.standing and result.received_at == position.received_at
  claim result.sent == position.sent and result.opened_count == opened.size

  Position { standing, received_at, sent } = take position
  (space, is_own) = (offer.space, person_id == offer.captain_id)
  Listing { id, space, is_own, standing, received_at, sent, opened_count: opened.size }
}

pub fn position_for(
  person_id: Str,
  id: Str,
  offer: Offer,
  now: Moment,
  name_of: fn(Str) -> Text,
) -> Position {
  spec is_captain = person_id == offer.captain_id
  spec is_open = offer.stage is :open and now < offer.space.sails_at
  spec best = offer.prices().get(person_id)

  // Only its captain is shown the captain's price as that.
  claim (result.standing is :selling(_)) == (is_open and is_captain)
  claim if result.standing is :selling(price) { price == offer.price }

  // It's on offer to just those that it reaches, at their best price, from whoever asked it first.
  claim (result.standing is :offered(_)) == (is_open and not is_captain and best is not none)
  claim if result.standing is :offered(quote) {
    quote.offer_id == id
      and best == some(quote.price)
      and offer.has_pass(quote.seller.id, person_id)
      and quote.seller.name == name_of(quote.seller.id)
      and paths.best_pass(offer.prices(), offer.passes, person_id) is some(pass)
      and paths.wins(pass, offer.prices(), offer.passes, person_id)
      and pass.sender_id == quote.seller.id
      and result.received_at == some(pass.sent_at)
  } else {
    result.received_at is none
  }

  // Everyone in a deal is shown their part of it, and nobody else is shown any.
  claim (result.standing is :dealt(_)) == (offer.stage is :sold(deal) and deal.includes(person_id))
  claim if result.standing is :dealt(part) {
    offer.stage is :sold(deal) and is_own_part(part, person_id, deal, name_of)
  }

  // Someone who has been cut off is never told more than that it was withdrawn.
  claim (result.standing == :gone(:withdrawn))
    == (result.standing is not :dealt(_) and (best is none or offer.stage is :withdrawn))
  claim if result.standing is :gone(ending) {
    (ending is :taken) == (best is not none and offer.stage is :sold(_))
  }

  // `sent` is all of this person's own passes, priced from what the offer costs them.
  claim every sent in result.sent { offer.has_pass(person_id, sent.to.id) }
  claim if is_open and best is some(cost) {
    own = offer.passes.filter(pass => pass.sender_id == person_id)
    result.sent.size == own.size
      and every i, sent in result.sent { shows(sent, own[i], cost, name_of) }
  } else {
    result.sent.is_empty()
  }

  if offer.stage is :sold(deal) and deal.includes(person_id) {
    return Position { standing: :dealt(part_for(person_id, deal, name_of)) }
  }

  prices = offer.prices()
  if offer.ending_for(prices, person_id, now) is some(ending) {
    return Position { standing: :gone(ending) }
  }

  cost = prices.get(person_id) else panic("an offer is only open to those that it reaches")
  own_passes = offer.passes.filter(pass => pass.sender_id == person_id)
  sent = own_passes.map(pass => as_sent(pass, cost, name_of))
  if person_id == offer.captain_id { return Position { standing: :selling(cost), sent } }

  source = paths.best_pass(prices, offer.passes, person_id) else panic("a pass gave that price")
  seller = Neighbor(source.sender_id, name_of)
  standing = Standing.offered(Quote { offer_id: id, seller, price: cost })
  Position { standing, received_at: source.sent_at, sent }
}

spec fn shows(sent: Sent, pass: Pass, cost: Price, name_of: fn(Str) -> Text) -> Bool {
  total = cost.units + sent.fee.units
  sent.to.id == pass.recipient_id
    and sent.to.name == name_of(pass.recipient_id)
    and sent.commission == pass.commission
    and sent.limit == pass.limit
    and sent.is_paused == (pass.commission is not none and cost.units > (pass.limit?.units else 0))
    and sent.fee == (pass.commission?.fee(cost) else 0)
    and if sent.price is some(price) { price.units == total } else { total > 99_999_999_999 }
}

// Whether this has the person's purchase and their sale, if they made one, and only their own fee.
spec fn is_own_part(part: Part, person_id: Str, deal: Deal, name_of: fn(Str) -> Text) -> Bool {
  has_purchase = if part.bought is some(side) {
    deal.has_link(side.neighbor.id, person_id, side.price)
      and side.neighbor.name == name_of(side.neighbor.id)
  } else {
    every link in deal.links { link.buyer_id != person_id }
  }

  has_sale = if part.sold is some(side) {
    side.neighbor.name == name_of(side.neighbor.id) and any link in deal.links {
      link.seller_id == person_id
        and link.buyer_id == side.neighbor.id
        and link.price == side.price
        and link.fee == part.commission
    }
  } else {
    part.commission == 0 and every link in deal.links { link.seller_id != person_id }
  }

  has_purchase and has_sale and part.made_at == deal.made_at
}

fn as_sent(pass: Pass, cost: Price, name_of: fn(Str) -> Text) -> Sent {
  Sent {
    to: Neighbor(pass.recipient_id, name_of),
    commission: pass.commission,
    fee: pass.fee(cost),
    price: pass.price(cost),
    limit: pass.limit,
    is_paused: pass.is_paused(cost),
  }
}

pub fn part_for(person_id: Str, deal: Deal, name_of: fn(Str) -> Text) -> Part {
  claim is_own_part(result, person_id, deal, name_of)

  (purchase, sale) = (deal.purchase_by(person_id), deal.sale_by(person_id))
  Part {
    bought: purchase.map(link => side(link.seller_id, link.price, name_of)),
    sold: sale.map(link => side(link.buyer_id, link.price, name_of)),
    commission: sale?.fee else 0,
    made_at: deal.made_at,
  }
}

fn side(id: Str, price: Price, name_of: fn(Str) -> Text) -> Side {
  Side { neighbor: Neighbor(id, name_of), price }
}

// The harm that must never happen: someone in a deal is left out of pocket, or is shown figures
// that don't agree with the price that they were quoted.
pub proof fn accepting_leaves_nobody_short(
  offer: Offer,
  trader_id: Str,
  now: Moment,
  person_id: Str,
) {
  claim if offer.deal_for(trader_id, now) is some(deal) and deal.includes(person_id) {
    part = part_for(person_id, deal, _ => "")
    quoted = offer.prices().get(person_id)
    if person_id == offer.captain_id {
      part.bought is none and part.sold?.price == some(offer.price)
    } else {
      part.bought is some(purchase)
        and some(purchase.price) == quoted
        and if part.sold is some(sale) {
          part.commission > 0 and sale.price.units == purchase.price.units + part.commission.units
        } else {
          person_id == trader_id
        }
    }
  }
}

// Another harm: a broker is shown a debt that's over the limit of their pass to their buyer.
pub proof fn accepting_overcharges_no_broker(
  offer: Offer,
  trader_id: Str,
  now: Moment,
  person_id: Str,
) {
  claim if offer.deal_for(trader_id, now) is some(deal) {
    part = part_for(person_id, deal, _ => "")
    if part.bought is some(purchase) and part.sold is some(sale) {
      any pass in offer.passes {
        pass.is_between(person_id, sale.neighbor.id)
          and pass.limit is some(limit)
          and purchase.price <= limit
      }
    }
  }
}
