// Proves that accepting a bid harms nobody, going by the part of the deal that each person is
// shown. It needs the waiting bids to be current, which rules.stet sees to. Nothing calls this
// code.
import ../share/money { Price }
import ./deal { Deal, Link }
import ./listing { Part }
import ./offer { Offer }
import ./paths { Prices }

// A broker never buys by a carried bid unless the bidder under it buys from them, each at exactly
// what they bid. Nobody else is left out of pocket, or pays other than they bid or were quoted.
pub proof fn accepting_a_bid_leaves_nobody_short(
  offer: Offer,
  seller_id: Str,
  bidder_id: Str,
  now: Moment,
  person_id: Str,
) {
  require offer.has_current_bids()
  claim if offer.deal_by_bid(seller_id, bidder_id, now) is some(made) and made.includes(person_id) {
    part = listing.part_for(person_id, made, _ => "")
    if person_id == offer.captain_id {
      part.bought is none and part.commission == 0 and part.sold?.price == some(made.captain_price)
    } else {
      buys_as_quoted(part, person_id, offer) or buys_as_bid(part, person_id, offer)
    }
  }

  if offer.deal_by_bid(seller_id, bidder_id, now) is some(made) {
    finds_own_links(offer, offer.prices(), made, person_id)
  }
}

// Whether a broker buys at their own price, and sells for their commission more.
spec fn buys_as_quoted(part: Part, person_id: Str, offer: Offer) -> Bool {
  part.bought is some(purchase)
    and offer.prices().get(person_id) == some(purchase.price)
    and part.sold is some(sale)
    and (part.commission > 0 and sale.price.units == purchase.price.units + part.commission.units)
}

// Whether someone buys by their waiting bid, and sells by just the one that it rests on, if any.
spec fn buys_as_bid(part: Part, person_id: Str, offer: Offer) -> Bool {
  offer.bids.of(person_id) is some(bid)
    and part.bought is some(purchase)
    and (bid.is_waiting_for(purchase.neighbor.id) and purchase.price == bid.amount)
    and if bid.rests_on is some(under) {
      part.sold is some(sale)
        and (sale.neighbor.id == under.bidder_id and sale.price == under.amount)
        and (part.commission > 0 and part.commission.units == under.amount.units - bid.amount.units)
    } else {
      part.sold is none
    }
}

// Nor is a broker shown a debt that's over the limit of their pass to their buyer.
pub proof fn accepting_a_bid_overcharges_no_broker(
  offer: Offer,
  seller_id: Str,
  bidder_id: Str,
  now: Moment,
  person_id: Str,
) {
  require offer.has_current_bids()
  claim if offer.deal_by_bid(seller_id, bidder_id, now) is some(made) {
    part = listing.part_for(person_id, made, _ => "")
    if part.bought is some(purchase) and part.sold is some(sale) {
      offer.prices().get(person_id) is some(quoted) and any pass in offer.passes {
        pass.is_between(person_id, sale.neighbor.id)
          and pass.limit is some(limit)
          and purchase.price <= quoted <= limit
      }
    }
  }

  if offer.deal_by_bid(seller_id, bidder_id, now) is some(made) {
    accepting_a_bid_leaves_nobody_short(offer, seller_id, bidder_id, now, person_id)
    if made.sale_by(person_id) is some(sale) {
      prove is_from_own_seller(sale, offer, offer.prices())
    }
  }
}

// ## The shape of such a deal

// Whether it's one chain from the captain's price, where each sale is as quoted or as bid.
pub spec fn is_well_made(made: Deal, offer: Offer, prices: Prices) -> Bool {
  is_chain(made.links, offer, prices)
    and (made.links[0].fee == 0 and made.links[0].price == made.captain_price)
    and every i, link in made.links {
      next = made.links.get(i + 1)
      is_as_quoted(link, next, prices) or deal.is_as_bid(link, next, offer.bids)
    }
}

// Whether the links join up from the captain, and each buyer buys from their own seller.
spec fn is_chain(links: [Link], offer: Offer, prices: Prices) -> Bool {
  links.first()?.seller_id == some(offer.captain_id)
    and (every i in 1..links.size { links[i - 1].buyer_id == links[i].seller_id })
    and every link in links { is_from_own_seller(link, offer, prices) }
}

spec fn is_from_own_seller(link: Link, offer: Offer, prices: Prices) -> Bool {
  link.buyer_id != offer.captain_id
    and paths.best_pass(prices, offer.passes, link.buyer_id) is some(pass)
    and pass.sender_id == link.seller_id
}

spec fn is_as_quoted(link: Link, next: Link?, prices: Prices) -> Bool {
  prices.get(link.buyer_id) == some(link.price)
    and next is some(sale)
    and (sale.fee > 0 and link.price.units + sale.fee.units == sale.price.units)
}

// The sales at the asking price lead to whoever accepts, who pays `cost`, and those by bid follow.
pub proof fn halves_join(
  offer: Offer,
  prices: Prices,
  as_asked: [Link],
  as_bid: [Link],
  cost: Price,
) {
  spec links = as_asked + as_bid

  require as_bid.size > 0 and cost.units + as_bid[0].fee.units == as_bid[0].price.units
  require every i in 0..as_bid.size { deal.is_as_bid(as_bid[i], as_bid.get(i + 1), offer.bids) }
  require every id, bid in offer.bids.by_bidder {
    bid.status is not :waiting or offer.is_current(prices, id, bid)
  }

  require if as_asked.last() is some(last) {
    is_chain(as_asked, offer, prices)
      and (last.buyer_id == as_bid[0].seller_id and last.price == cost and as_bid[0].fee > 0)
  } else {
    as_bid[0].seller_id == offer.captain_id
  }

  require every link in as_asked { deal.is_as_offered(link, prices, offer.passes) }

  claim is_chain(links, offer, prices)
  claim every i, link in links {
    next = links.get(i + 1)
    is_as_quoted(link, next, prices) or deal.is_as_bid(link, next, offer.bids)
  }

  prove every i in 1..as_bid.size { as_bid[i - 1].buyer_id == as_bid[i].seller_id }
  prove every link in as_bid { is_from_own_seller(link, offer, prices) }
  prove every i in 1..as_asked.size { as_asked[i].fee > 0 }
  prove every i, link in as_asked { is_as_quoted(link, links.get(i + 1), prices) }
  prove every i, link in as_bid {
    deal.is_as_bid(link, links.get(as_asked.size + i + 1), offer.bids)
  }
}

// Nobody is in a chain twice, so a person's sale is the link after their purchase.
proof fn finds_own_links(offer: Offer, prices: Prices, made: Deal, person_id: Str) {
  require is_chain(made.links, offer, prices)
  claim if person_id == offer.captain_id {
    made.purchase_by(person_id) is none and made.sale_by(person_id) == made.links.first()
  } else if made.includes(person_id) {
    any i, link in made.links {
      made.purchase_by(person_id) == some(link) and made.sale_by(person_id) == made.links.get(i + 1)
    }
  }

  prove every i in 0..made.links.size {
    every j in i + 1..made.links.size { made.links[i].buyer_id != made.links[j].buyer_id }
  } by {
    prices_rise(offer, prices, made.links, i, j)
  }
}

proof fn prices_rise(offer: Offer, prices: Prices, links: [Link], i: Int, j: Int) {
  require is_chain(links, offer, prices) and 0 <= i < j < links.size
  claim prices.get(links[i].buyer_id) is some(earlier)
    and prices.get(links[j].buyer_id) is some(later)
    and earlier < later
  decreases j

  if i < j - 1 { prices_rise(offer, prices, links, i, j - 1) }
}
