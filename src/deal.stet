// An accepted offer: the chain that it came along, and what each person in it pays and keeps.
import ../share/money { Money, Price }
import ./bid { Bids }
import ./paths { Pass, Prices }

// One sale in the chain. The price is what the seller pays for the space, plus their fee.
pub data Link { seller_id: Text, buyer_id: Text, fee: Money, price: Price }

// The links go from the captain to the trader, and the captain's has no fee.
pub data Deal { captain_price: Price, links: List<Link>, trader_price: Price, made_at: Moment }
  // The captain's price plus all the commissions is the trader's price, to the coin.
  where captain_price.units + links.sum(link => link.fee.units) == trader_price.units

// The chain by which someone gets their best price, found by going back from them to the captain.
pub fn links_to(prices: Prices, passes: [Pass], captain_id: Str, buyer_id: Str) -> List<Link> {
  proved require paths.are_best(prices, captain_id, passes) and prices.has(buyer_id)
  claim never panics except ["deep recursion"]

  // The captain's price plus all the commissions is the buyer's price, to the coin.
  claim if prices.get(captain_id) is some(captain_price) and prices.get(buyer_id) is some(price) {
    captain_price.units + result.sum(link => link.fee.units) == price.units
  }

  // The links join up from the captain to the buyer, and each is a pass at its sender's commission.
  claim (result.first()?.seller_id else buyer_id) == captain_id
  claim (result.last()?.buyer_id else captain_id) == buyer_id
  claim every i in 1..result.size { result[i - 1].buyer_id == result[i].seller_id }
  claim every link in result {
    link.buyer_id != captain_id and is_as_offered(link, prices, passes)
  }

  // Each person buys from the contact that their listing names.
  claim every link in result {
    paths.best_pass(prices, passes, link.buyer_id)?.sender_id == some(link.seller_id)
  }

  if buyer_id == captain_id { return [] }
  pass = paths.best_pass(prices, passes, buyer_id) else panic("a pass gave them their price")
  cost = prices.get(pass.sender_id) else panic("a pass only gives a price if its sender has one")
  price = prices.get(buyer_id) else panic("they have a price")

  // allow(may-not-terminate): Each broker adds a coin or more, so nobody comes twice.
  var links = links_to(prices, passes, captain_id, pass.sender_id)
  links.push(Link { seller_id: pass.sender_id, buyer_id, fee: pass.fee(cost), price })
  links
}

// Whether the seller earns what they asked for by a live pass, and each of the two has their own
// best price.
pub spec fn is_as_offered(link: Link, prices: Prices, passes: [Pass]) -> Bool {
  prices.get(link.seller_id) is some(cost)
    and prices.get(link.buyer_id) == some(link.price)
    and cost.units + link.fee.units == link.price.units
    and any pass in passes {
      pass.sender_id == link.seller_id
        and pass.recipient_id == link.buyer_id
        and link.fee == pass.fee(cost)
        and not pass.is_paused(cost)
    }
}

// The sales that follow from accepting this person's bid, by a seller who pays `cost`. Each bid
// that it rests on is accepted with it, down to the trader's.
pub fn links_from(bids: Bids, buyer_id: Str, cost: Price) -> List<Link> {
  proved require bids.of(buyer_id)?.status == some(:waiting)
  claim never panics except ["deep recursion"]
  claim terminates
  claim result.size > 0 and result[0].buyer_id == buyer_id
  claim cost.units + result[0].fee.units == result[0].price.units
  claim cost.units + result.sum(link => link.fee.units) == result[result.size - 1].price.units
  claim every i in 0..result.size { is_as_bid(result[i], result.get(i + 1), bids) }
  decreases 100_000_000_000 - (bids.of(buyer_id)?.amount.units else 0)

  bid = bids.of(buyer_id) else panic("their bid is waiting")
  link = Link { seller_id: bid.receiver_id, buyer_id, fee: bid.amount - cost, price: bid.amount }
  under = bid.rests_on else return [link]

  // allow(deep-input): It goes no deeper than the chain is long, as in `links_to`.
  [link] + links_from(bids, under.bidder_id, bid.amount)
}

// Whether the buyer pays just what they bid. If theirs rests on another bid, the next sale is
// theirs to that bidder, and otherwise there's none.
pub spec fn is_as_bid(link: Link, next: Link?, bids: Bids) -> Bool {
  bids.of(link.buyer_id) is some(bid)
    and bid.is_waiting_for(link.seller_id)
    and bid.amount == link.price
    and match (bid.rests_on, next) {
      (none, none) => true
      (some(under), some(sale)) => (sale.seller_id == link.buyer_id
          and sale.buyer_id == under.bidder_id)
        and sale.price == under.amount
        and link.price.units + sale.fee.units == sale.price.units
      else => false
    }
}

pub fn Deal.purchase_by(self, person_id: Str) -> Link? {
  @links.first_where(link => link.buyer_id == person_id)
}

pub fn Deal.sale_by(self, person_id: Str) -> Link? {
  @links.first_where(link => link.seller_id == person_id)
}

pub fn Deal.includes(self, person_id: Str) -> Bool {
  claim result == (@purchase_by(person_id) is not none or @sale_by(person_id) is not none)

  @links.any(link => link.seller_id == person_id or link.buyer_id == person_id)
}

pub spec fn Deal.has_link(self, seller_id: Str, buyer_id: Str, price: Price) -> Bool {
  any link in @links {
    link.seller_id == seller_id and link.buyer_id == buyer_id and link.price == price
  }
}
