// An offer as one person sees it. It has their own price and their immediate contacts, and looks
// the same whether it came straight from the captain or through ten brokers.
import ../share/money { Commission, Money, Price }
import ./deal { Deal }
import ./offer { Ending, Offer, Space }
import ./paths { Pass }

pub data Neighbor { id: Text, name: Text }

// What someone would agree to by accepting an offer.
pub data Quote { offer_id: Text, seller: Neighbor, price: Price }

// A sale between this person and a neighbor in the chain.
pub data Side { neighbor: Neighbor, price: Price }

// One person's part of a deal. The captain only sells, and the trader only buys.
pub data Part { bought: Side?, sold: Side?, commission: Money, made_at: Moment }

// It's `dealt` for those in the chain that was accepted, and `gone` for everyone else.
pub type Standing = selling(Price) | offered(Quote) | dealt(Part) | gone(Ending)

// One of this person's own passes. `price` is what they ask, and says nothing of whether their
// contact has a better one. It's none if it would be more than a price can be.
pub data Sent { to: Neighbor, commission: Commission?, fee: Money, price: Price? }

pub data Listing {
  key id: Text,
  space: Space,
  is_own: Bool,
  standing: Standing,
  received_at: Moment? = none,
  sent: List<Sent> = [],
}

pub fn listing_for(
  person_id: Str,
  id: Str,
  offer: Offer,
  now: Moment,
  name_of: fn(Str) -> Text,
) -> Listing {
  // It's on offer to just those that it reaches, while it's open.
  claim (result.standing is :offered(_))
    == (offer.stage is :open
      and now < offer.space.sails_at
      and person_id != offer.captain_id
      and offer.prices().has(person_id))

  // Everyone who is named has sent the offer to this person, or been sent it by them.
  claim every sent in result.sent { offer.has_pass(person_id, sent.to.id) }
  claim if result.standing is :offered(quote) {
    offer.has_pass(quote.seller.id, person_id)
      and offer.prices().get(person_id) == some(quote.price)
  }

  claim if result.standing is :dealt(part) {
    offer.stage is :sold(deal) and is_own_part(part, person_id, deal)
  }

  (space, is_own) = (offer.space, person_id == offer.captain_id)
  if offer.stage is :sold(deal) and deal.includes(person_id) {
    return Listing { id, space, is_own, standing: :dealt(part_for(person_id, deal, name_of)) }
  }

  prices = offer.prices()
  if offer.ending_for(prices, person_id, now) is some(ending) {
    return Listing { id, space, is_own, standing: :gone(ending) }
  }

  cost = prices.get(person_id) else panic("an offer is only open to those that it reaches")
  own_passes = offer.passes.filter(pass => pass.sender_id == person_id)
  sent = own_passes.map(pass => as_sent(pass, cost, name_of(pass.recipient_id)))
  if is_own {
    return Listing { id, space, is_own, standing: :selling(cost), sent }
  }

  source = paths.best_pass(prices, offer.passes, person_id) else panic("a pass gave that price")
  seller = Neighbor { id: source.sender_id, name: name_of(source.sender_id) }
  standing = Standing.offered(Quote { offer_id: id, seller, price: cost })
  Listing { id, space, is_own, standing, received_at: source.sent_at, sent }
}

spec fn is_own_part(part: Part, person_id: Str, deal: Deal) -> Bool {
  (if part.bought is some(side) { deal.has_link(side.neighbor.id, person_id, side.price) })
    and (if part.sold is some(side) { deal.has_link(person_id, side.neighbor.id, side.price) })
}

fn as_sent(pass: Pass, cost: Price, name: Str) -> Sent {
  to = Neighbor { id: pass.recipient_id, name }
  Sent { to, commission: pass.commission, fee: pass.fee(cost), price: pass.price(cost) }
}

pub fn part_for(person_id: Str, deal: Deal, name_of: fn(Str) -> Text) -> Part {
  claim is_own_part(result, person_id, deal)

  (purchase, sale) = (deal.purchase_by(person_id), deal.sale_by(person_id))
  Part {
    bought: purchase.map(link => side(link.seller_id, name_of(link.seller_id), link.price)),
    sold: sale.map(link => side(link.buyer_id, name_of(link.buyer_id), link.price)),
    commission: sale?.fee else 0,
    made_at: deal.made_at,
  }
}

fn side(id: Str, name: Str, price: Price) -> Side {
  Side { neighbor: Neighbor { id, name }, price }
}

// The harm that must never happen: someone in a deal is left out of pocket, or is shown figures
// that don't agree with the price that they were quoted.
pub proof fn nobody_is_short(offer: Offer, trader_id: Str, now: Moment, person_id: Str) {
  claim if offer.deal_for(trader_id, now) is some(deal) and deal.includes(person_id) {
    part = part_for(person_id, deal, _ => "")
    quoted = offer.prices().get(person_id)
    if person_id == offer.captain_id {
      part.bought is none and part.sold?.price == some(offer.price)
    } else {
      part.bought is some(purchase)
        and some(purchase.price) == quoted
        and if part.sold is some(sale) {
          part.commission > 0 and sale.price.units == purchase.price.units + part.commission.units
        } else {
          person_id == trader_id
        }
    }
  }
}
