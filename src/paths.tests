import random
import ./deal

const top_price: Price = 999_999_999.99

fn sent(
  sender_id: Str,
  recipient_id: Str,
  commission: Commission? = none,
  limit: Price? = top_price,
) -> Pass {
  Pass { sender_id, recipient_id, commission, sent_at: Moment.epoch(), limit }
}

test "a percentage is taken of the broker's own price, and not of the captain's" {
  passes = [sent("cap", "bo"), sent("bo", "cy", :fixed(100)), sent("cy", "di", :percent(10))]
  expect best_prices("cap", 1_000, passes).get("di") == some(1_210)
}

test "a longer path wins if it's cheaper, even if its passes were sent in reverse" {
  passes = [
    sent("cap", "bo"),
    sent("bo", "di", :fixed(50)),
    sent("ed", "di", :fixed(10)),
    sent("cy", "ed", :fixed(10)),
    sent("cap", "cy"),
  ]

  prices = best_prices("cap", 1_000, passes)
  expect prices.get("di") == some(1_020) and best_pass(prices, passes, "di")?.sender_id == "ed"
}

test "a tie goes to whoever sent the offer to that person first" {
  passes = [
    sent("cap", "bo"),
    sent("cy", "di", :percent(5)),
    sent("bo", "di", :fixed(50)),
    sent("cap", "cy"),
  ]

  expect best_pass(best_prices("cap", 1_000, passes), passes, "di")?.sender_id == "cy"
}

test "a circle that's cut off from the captain reaches nobody" {
  passes = [sent("bo", "cy", :fixed(1)), sent("cy", "bo", :fixed(1))]
  expect best_prices("cap", 1_000, passes).keys() == ["cap"]
}

test "a paused pass doesn't win a tie, though it was sent first" {
  passes = [
    sent("cap", "bo"),
    sent("cap", "cy"),
    sent("bo", "di", :fixed(50), limit: 999.99),
    sent("cy", "di", :fixed(50), limit: 1_000),
  ]

  expect best_pass(best_prices("cap", 1_000, passes), passes, "di")?.sender_id == "cy"
}

test "a pass is live if its sender's best price is within the limit, however late that's found" {
  passes = [
    sent("cap", "bo"),
    sent("bo", "cy", :fixed(100)),
    sent("cy", "di", :fixed(5), limit: 1_000),
    sent("cap", "cy"),
  ]

  expect best_prices("cap", 1_000, passes).get("di") == some(1_005)
  expect best_prices("cap", 1_000, passes[..3]).get("di") is none
}

// ## Against a search of every path

type Someone = cap | bo | cy | di | ed
type Small = Price where it <= 20

const most_coins = 99_999_999_999

// What a pass asks, in coins, worked out without the code's help and with no limit.
fn coins_after(pass: Pass, coins: Int) -> Int {
  coins + match pass.commission {
    none => 0
    some(:fixed(amount)) => amount.units
    some(:percent(rate)) => max(1, (coins * rate.units / 5_000 + 1) / 2)
  }
}

fn lets_through(pass: Pass, coins: Int) -> Bool {
  pass.commission is none or coins <= (pass.limit?.units else 0)
}

// Tries every path that visits nobody twice.
fn cheapest(passes: [Pass], path: List<Text>, coins: Int, goal: Str) -> Int? {
  here = path.last() else panic("a path starts at the captain")
  if here == goal { return coins }
  onward = passes.filter(pass => {
    pass.sender_id == here and not path.has(pass.recipient_id) and lets_through(pass, coins)
  })

  totals = onward.filter_map(pass => {
    cheapest(passes, path + [pass.recipient_id], coins_after(pass, coins), goal)
  })

  totals.min()
}

// Everyone whose pass gives this person their cheapest price, in the order that they sent it.
fn best_sellers(passes: [Pass], price: Price, buyer_id: Str) -> List<Text> {
  best = cheapest(passes, ["cap"], price.units, buyer_id)
  as_good = passes.filter(pass => {
    pass.recipient_id == buyer_id
      and cheapest(passes, ["cap"], price.units, pass.sender_id) is some(cost)
      and lets_through(pass, cost)
      and best == some(coins_after(pass, cost))
  })

  as_good.map(pass => copy pass.sender_id)
}

// How many people the search found in each of the cases that are easy to miss.
data Met { ties: Int = 0, at_the_limit: Int = 0, over_the_limit: Int = 0 }

// Compares everyone's price, their seller, and each link of the deal that they'd make.
fn compare_with_search(price: Price, passes: [Pass], edit met: Met) {
  prices = best_prices("cap", price, passes)
  for person in Someone.all {
    best = cheapest(passes, ["cap"], price.units, person.name)
    is_offered = best is some(coins) and coins <= most_coins
    expect prices.get(person.name)?.units == if is_offered { best } else { none }
    if best == some(most_coins) { met.at_the_limit += 1 }
    if best is not none and not is_offered { met.over_the_limit += 1 }
    if person is :cap or not prices.has(person.name) { continue }

    sellers = best_sellers(passes, price, person.name)
    expect best_pass(prices, passes, person.name)?.sender_id == some(sellers[0])
    if Set.of(sellers).size > 1 { met.ties += 1 }
    for link in deal.links_to(prices, passes, "cap", person.name) {
      expect link.seller_id == best_sellers(passes, price, link.buyer_id)[0]
      expect some(link.price.units) == cheapest(passes, ["cap"], price.units, link.buyer_id)
    }
  }
}

fn drawn_pass(sender: Someone, recipient: Someone, commission: Commission) -> Pass {
  sent(sender.name, recipient.name, if sender is :cap { none } else { commission })
}

test "everyone's price is that of their cheapest path" (
  price: Small,
  drawn: List<(Someone, Someone, Bool, Small, money.Percent)>,
) {
  passes = drawn[..min(drawn.size, 16)].map(((sender, recipient, is_fixed, amount, rate)) => {
    drawn_pass(sender, recipient, if is_fixed { :fixed(amount) } else { :percent(rate) })
  })

  var met = Met {}
  compare_with_search(price, passes, edit met)
}

test "that's so whatever the brokers' limits are" (seed: u16) {
  limits: List<Price?> = [none, 9.99, 10, 10.5, 11, 12]
  commissions: List<Commission> = [:fixed(0.5), :fixed(1), :percent(5)]
  var rng = random.new(seed), met = Met {}, passes = List<Pass>()
  for _ in 0..16 {
    (sender, recipient) = (Someone.all[rng.below(5)], Someone.all[rng.below(5)])
    pass = drawn_pass(sender, recipient, commissions[rng.below(commissions.size)])
    passes.push(Pass { ..pass, limit: limits[rng.below(limits.size)] })
  }

  compare_with_search(10, passes, edit met)
}

test "that's so for prices and commissions of any size" (
  price: Price,
  drawn: List<(Someone, Someone, Commission)>,
) {
  passes = drawn[..min(drawn.size, 16)].map(((from, to, added)) => drawn_pass(from, to, added))
  var met = Met {}
  compare_with_search(price, passes, edit met)
}

// Generated amounts seldom tie or land on the limit, so these are chosen to, and it counts them.
test "that's so in a tie, and on either side of the limit on a price" {
  prices: List<Price> = [0.01, 1, 499_999_999.99, 999_999_999.97, 999_999_999.98]
  commissions: List<Commission> = [:fixed(0.01), :fixed(0.02), :percent(1), :percent(100)]
  var rng = random.new(5), met = Met {}
  for round in 0..2_000 {
    var passes = List<Pass>()
    for _ in 0..12 {
      (sender, recipient) = (Someone.all[rng.below(5)], Someone.all[rng.below(5)])
      passes.push(drawn_pass(sender, recipient, commissions[rng.below(commissions.size)]))
    }

    compare_with_search(prices[round % prices.size], passes, edit met)
  }

  expect met.ties >= 100 and met.at_the_limit >= 100 and met.over_the_limit >= 100
}
