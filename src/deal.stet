// An accepted offer: the chain that it came along, and what each person in it pays and keeps.
import ../share/money { Money, Price }
import ./paths { Pass, Prices }

// One sale in the chain. The price is what the seller pays for the space, plus their fee.
pub data Link { seller_id: Text, buyer_id: Text, fee: Money, price: Price }

// The links go from the captain to the trader, and the captain's has no fee.
pub data Deal { captain_price: Price, links: List<Link>, trader_price: Price, made_at: Moment }
  // The captain's price plus all the commissions is the trader's price, to the coin.
  where captain_price.units + links.sum(link => link.fee.units) == trader_price.units

// The chain by which someone gets their best price, found by going back from them to the captain.
pub fn links_to(prices: Prices, passes: [Pass], captain_id: Str, buyer_id: Str) -> List<Link> {
  if buyer_id == captain_id { return [] }
  pass = paths.best_pass(prices, passes, buyer_id) else panic("a pass gave them their price")
  cost = prices.get(pass.sender_id) else panic("a pass only gives a price if its sender has one")
  price = prices.get(buyer_id) else panic("they have a price")

  // allow(may-not-terminate): Each broker adds a coin or more, so nobody comes twice.
  var links = links_to(prices, passes, captain_id, pass.sender_id)
  links.push(Link { seller_id: pass.sender_id, buyer_id, fee: pass.fee(cost), price })
  links
}

pub fn Deal.purchase_by(self, person_id: Str) -> Link? {
  @links.first_where(link => link.buyer_id == person_id)
}

pub fn Deal.sale_by(self, person_id: Str) -> Link? {
  @links.first_where(link => link.seller_id == person_id)
}

pub fn Deal.includes(self, person_id: Str) -> Bool {
  @links.any(link => link.seller_id == person_id or link.buyer_id == person_id)
}
