// The paths by which an offer spreads from its captain, and the cheapest one to each person.
import ../share/money { Commission, Money, Price }

// One person has sent the offer to another. A captain adds no commission, and has no limit.
pub data Pass {
  sender_id: Text,
  recipient_id: Text,
  commission: Commission?,
  sent_at: Moment,
  limit: Price? = none,  // the broker's own price when they last sent it
}

pub fn Pass.is_between(self, sender_id: Str, recipient_id: Str) -> Bool {
  @sender_id == sender_id and @recipient_id == recipient_id
}

// What the sender earns by this pass, if the offer costs them `cost`.
pub fn Pass.fee(self, cost: Price) -> Money {
  claim result == (@commission?.fee(cost) else 0)

  if @commission is some(commission) { commission.fee(cost) } else { 0 }
}

// What the recipient is asked, or none if that's more than a price can be.
pub fn Pass.price(self, cost: Price) -> Price? { Price.of(cost + @fee(cost)) }

// Whether a broker hasn't agreed to this cost. If their pass was saved before there were limits,
// they haven't agreed to any.
pub fn Pass.is_paused(self, cost: Price) -> Bool {
  @commission is not none and not (@limit is some(limit) and cost <= limit)
}

// A price for each person that an offer reaches, by their id.
pub type Prices = Map<Text, Price>

// What a pass asks of its recipient, or none if the offer doesn't get through that way.
pub fn asking_price(prices: Prices, pass: Pass) -> Price? {
  cost = try prices.get(pass.sender_id)
  if pass.is_paused(cost) { none } else { pass.price(cost) }
}

// Finds everyone's lowest price, by going over the passes until none of them lowers one. Passes
// come in the order they were sent, so that usually takes two rounds.
pub fn best_prices(captain_id: Str, captain_price: Price, passes: [Pass]) -> Prices {
  claim are_best(result, captain_id, passes) and result.get(captain_id) == some(captain_price)
  claim terminates

  var prices = Prices()
  prices[captain_id] = captain_price
  while passes.any(pass => undercuts(prices, pass)) {
    invariant are_real(prices, captain_id, captain_price, passes)
    decreases room_to_fall(prices, passes)

    spec earlier = prices
    for done, pass in passes {
      invariant are_real(prices, captain_id, captain_price, passes)
      invariant room_to_fall(prices, passes) < room_to_fall(earlier, passes)
        or (identical(prices, earlier) and every i in 0..done { not undercuts(earlier, passes[i]) })

      if undercuts(prices, pass) and asking_price(prices, pass) is some(asked) {
        spec dearer = prices
        prices[pass.recipient_id] = asked
        proof falls(dearer, prices, passes, pass.recipient_id)
      }
    }
  }

  prices
}

// Whether each price is one that can be had, and no pass offers anyone less.
pub spec fn are_best(prices: Prices, captain_id: Str, passes: [Pass]) -> Bool {
  prices.get(captain_id) is some(captain_price)
    and are_real(prices, captain_id, captain_price, passes)
    and every pass in passes { not undercuts(prices, pass) }
}

// Whether the captain has their own price, and everyone else's is one that some pass gives them.
spec fn are_real(prices: Prices, captain_id: Str, captain_price: Price, passes: [Pass]) -> Bool {
  prices.get(captain_id) == some(captain_price) and every person_id, price in prices {
    price >= captain_price
      and (person_id == captain_id or any pass in passes {
        pass.recipient_id == person_id
          and asking_price(prices, pass) is some(asked)
          and asked <= price
      })
  }
}

fn undercuts(prices: Prices, pass: Pass) -> Bool {
  asked = asking_price(prices, pass) else return false
  if prices.get(pass.recipient_id) is some(best) { asked < best } else { true }
}

// The pass that brings someone their best price. Of several, it's the one that was sent first.
pub fn best_pass(prices: Prices, passes: [Pass], person_id: Str) -> Pass? {
  claim if result is some(pass) { wins(pass, prices, passes, person_id) }

  best = try prices.get(person_id)
  passes.first_where(pass => pass.recipient_id == person_id and asking_price(prices, pass) == best)
}

// Whether this pass asks the person their best price, and no earlier one does.
pub spec fn wins(pass: Pass, prices: Prices, passes: [Pass], person_id: Str) -> Bool {
  any i in 0..passes.size {
    passes[i] == pass
      and asks_best(pass, prices, person_id)
      and every j in 0..i { not asks_best(passes[j], prices, person_id) }
  }
}

spec fn asks_best(pass: Pass, prices: Prices, person_id: Str) -> Bool {
  pass.recipient_id == person_id
    and prices.get(pass.sender_id) is some(cost)
    and not pass.is_paused(cost)
    and prices.get(person_id) is some(best)
    and cost.units + pass.fee(cost).units == best.units
}

// ## No path is cheaper

// What the last person on a path would pay, or none if it isn't a live path from the captain.
spec fn price_along(captain_id: Str, captain_price: Price, path: [Pass]) -> Price? {
  last = path.last() else return captain_price
  earlier = path[..path.size - 1]
  if last.sender_id != end_of(captain_id, earlier) { return none }
  cost = try price_along(captain_id, captain_price, earlier)
  if last.is_paused(cost) { none } else { last.price(cost) }
}

spec fn end_of(captain_id: Str, path: [Pass]) -> Text { path.last()?.recipient_id else captain_id }

pub proof fn no_path_is_cheaper(
  captain_id: Str,
  captain_price: Price,
  passes: [Pass],
  path: [Pass],
) {
  require every pass in path { passes.has(pass) }
  claim if price_along(captain_id, captain_price, path) is some(price) {
    best_prices(captain_id, captain_price, passes).get(end_of(captain_id, path)) is some(best)
      and best <= price
  }

  if path.size > 0 {
    no_path_is_cheaper(captain_id, captain_price, passes, path[..path.size - 1])
  }
}

// ## The search ends

// Each price that's lowered makes this smaller.
spec fn room_to_fall(prices: Prices, passes: [Pass]) -> Int {
  claim result >= 0

  passes.sum(pass => coins_or_more(prices, pass.recipient_id))
}

// Having no price counts as a coin more than any price can be.
spec fn coins_or_more(prices: Prices, person_id: Str) -> Int {
  prices.get(person_id)?.units else 100_000_000_000
}

proof fn falls(dearer: Prices, prices: Prices, passes: [Pass], person_id: Str) {
  require coins_or_more(prices, person_id) < coins_or_more(dearer, person_id)
  require every id: Text { id == person_id or prices.get(id) == dearer.get(id) }
  claim room_to_fall(prices, passes) <= room_to_fall(dearer, passes)
  claim if any pass in passes { pass.recipient_id == person_id } {
    room_to_fall(prices, passes) < room_to_fall(dearer, passes)
  }

  if passes.size > 0 { falls(dearer, prices, passes[..passes.size - 1], person_id) }
}
