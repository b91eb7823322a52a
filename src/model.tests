// Plays long random games of the whole trade through the real mutations and rules, and compares
// each refusal, board and ledger with a plain model. The model is written from NOTES.md, and calls
// none of the code that it checks.
import calls { Edit, Seen }
import random
import server/backend { fake_user }
import server/saved_state
import ../share/money { Commission, Money, Price }
import ./contacts
import ./ledger
import ./listing { Listing, Neighbor, Quote }
import ./offer { Space }
import ./offers
import ./state { Profile, State }
import ./wharf { address_of }

const names: List<Text> = ["ann", "bo", "cy", "di", "ed"]

// ## The model

data Hop { from: Text, to: Text, commission: Commission?, limit: Int? }

// Amounts are in coins. A deal is its chain of people, with what each would pay.
data Lot {
  id: Text,
  captain: Text,
  coins: Int,
  sails_at: Moment,
  hops: List<Hop> = [],
  told: Set<Text>,
  is_withdrawn: Bool = false,
  chain: List<(Text, Int)> = [],
}

fn Hop.asks(self, coins: Int) -> Int {
  coins + match @commission {
    none => 0
    some(:fixed(amount)) => amount.units
    some(:percent(rate)) => max(1, (coins * rate.units / 5_000 + 1) / 2)
  }
}

fn Hop.is_paused(self, coins: Int) -> Bool { @limit is some(limit) and coins > limit }

fn Hop.offers(self, coins: Int?) -> Int? {
  cost = try coins
  if @is_paused(cost) { none } else { @asks(cost) }
}

// Tries every path back to the captain that avoids those in `after`.
fn Lot.cost(self, name: Str, after: List<Text> = []) -> Int? {
  if name == @captain { return @coins }
  incoming = @hops.filter(hop => hop.to == name and not after.has(hop.from))
  incoming.filter_map(hop => hop.offers(@cost(hop.from, after + [Text(name)]))).min()
}

fn Lot.seller(self, name: Str) -> Text? {
  best = try @cost(name)
  @hops.first_where(hop => hop.to == name and hop.offers(@cost(hop.from)) == best)?.from
}

fn Lot.chain_to(self, name: Str) -> List<(Text, Int)> {
  last = (Text(name), @cost(name) else panic("it reaches them"))
  if @seller(name) is some(seller) { @chain_to(seller) + [last] } else { [last] }
}

fn Lot.is_open(self, now: Moment) -> Bool {
  not @is_withdrawn and @chain.is_empty() and now < @sails_at
}

fn Lot.is_open_to(self, name: Str, now: Moment) -> Bool {
  @is_open(now) and @cost(name) is not none
}

// What this person should be shown, in the words of `describe`.
fn Lot.shown_to(self, name: Str, now: Moment) -> Text {
  if @chain.find_where(it => it.0 == name) is some(at) {
    paid = @chain[at].1
    bought: Text = if at == 0 { "" } else { "pays {@chain[at - 1].0} {paid}" }
    (buyer, price) = @chain.get(at + 1) else return "{bought}, keeps 0, "
    return "{bought}, keeps {price - paid}, collects {price} from {buyer}"
  }

  cost = @cost(name) else return "withdrawn"
  if @is_withdrawn { return "withdrawn" }
  if not @chain.is_empty() { return "taken" }
  if now >= @sails_at { return "sailed" }
  sent = @hops.filter(hop => hop.from == name).map(hop => {
    describe_pass(hop.asks(cost), hop.to, hop.limit, hop.is_paused(cost))
  })

  "{cost} from {@seller(name) else "nobody"}, sent at {sent.join(" and ")}"
}

// ## What the server shows

fn describe_part(part: listing.Part) -> Text {
  bought = part.bought.map(side => "pays {side.neighbor.name} {side.price.units}") else ""
  sold = part.sold.map(side => "collects {side.price.units} from {side.neighbor.name}") else ""
  "{bought}, keeps {part.commission.units}, {sold}"
}

fn describe_pass(coins: Int, to: Str, limit: Int?, is_paused: Bool) -> Text {
  "{coins} to {to} (limit {limit else 0}, {if is_paused { "paused" } else { "live" }})"
}

fn describe(shown: Listing) -> Text {
  passes = shown.sent.map(it => {
    describe_pass(it.price?.units else 0, it.to.name, it.limit?.units, it.is_paused)
  })

  sent = passes.join(" and ")
  match shown.standing {
    :selling(price) => "{price.units} from nobody, sent at {sent}"
    :offered(quote) => "{quote.price.units} from {quote.seller.name}, sent at {sent}"
    :dealt(part) => describe_part(part)
    :gone(ending) => ending.name
  }
}

// ## A game

data Game {
  db: State,
  now: Moment = Moment.epoch(),
  lots: List<Lot> = [],
  friends: Set<(Text, Text)> = Set(),

  // The price on each broker's screen when they last passed an offer to a contact, by the offer's
  // id and their two names.
  agreed: Map<(Text, Text, Text), Price> = Map(),
  renewals: Int = 0,  // how often a paused pass was sent again
}

// Runs a mutation as the store would, and expects it to work just if the model allows it.
fn Game.expect_change<E>(
  edit self,
  name: Str,
  is_allowed: Bool,
  change: fn(edit State, edit saved_state.Tx) fails E,
) {
  var after = copy @db, tx = saved_state.fake_tx(name, @now)
  change(edit after, edit tx) catch _ {
    expect not is_allowed
    return
  }

  saved_state.run_rules(@db, after, edit tx)
  expect is_allowed and tx.broken_rule is none
  @db = after
}

fn Game.connect(edit self, one: Str, other: Str) {
  if one == other or @friends.has((one, other)) { return }
  for (asker, asked) in [(one, other), (other, one)] {
    @expect_change(asker, true, (db, tx) => {
      contacts.ask(fake_user(asker), edit db, edit tx, address_of(asked))
    })

    @friends.add((asker, asked))
  }
}

fn Game.disconnect(edit self, one: Str, other: Str) {
  @expect_change(one, true, (db, tx) => contacts.remove(edit db, edit tx, other))
  for (from, to) in [(one, other), (other, one)] {
    _ = @friends.swap_remove((from, to))
    for edit lot in @lots {
      if lot.is_open(@now) { lot.hops.retain(hop => hop.from != from or hop.to != to) }
    }
  }
}

fn Game.post(edit self, name: Str, price: Price, to: List<Text>) {
  space = Space { destination: "Sur", tonnes: 40, sails_at: @now + 72h, details: "" }
  is_allowed = to.all(other => @friends.has((name, other)))
  var id = ""
  @expect_change(name, is_allowed, (db, tx) => {
    id = offers.post(edit db, edit tx, space, price, to)
  })

  if not is_allowed { return }
  told = Set.of([Text(name)])
  @lots.push(Lot { id, captain: name, coins: price.units, sails_at: space.sails_at, told })
  @lots[@lots.size - 1].send(name, none, to)
}

fn Lot.send(edit self, name: Str, commission: Commission?, to: [Text]) {
  limit = if name == @captain { none } else { @cost(name) }
  for other in to {
    hop = Hop { from: name, to: other, commission, limit }
    at = @hops.find_where(it => it.from == name and it.to == other)
    if at is some(i) { @hops[i] = hop } else { @hops.push(hop) }
    @told.add(other)
  }
}

// They send it from a screen that showed the offer as `seen`.
fn Game.send(edit self, at: Int, name: Str, commission: Commission?, to: List<Text>, seen: Lot) {
  lot = copy @lots[at]
  price = seen.cost(name).map(as_price)
  is_allowed = lot.is_open_to(name, @now)
    and (name == lot.captain or seen.cost(name) == lot.cost(name))
    and (commission is none) == (name == lot.captain)
    and to.all(other => @friends.has((name, other)) and lot.seller(name) != other)
  @expect_change(
    name,
    is_allowed,
    (db, tx) => offers.send(edit db, edit tx, lot.id, Seen.of(price), commission, to),
  )
  if not is_allowed { return }
  cost = lot.cost(name) else panic("it's open to them")
  @renewals += lot.hops.count(hop => hop.from == name and to.has(hop.to) and hop.is_paused(cost))
  @lots[at].send(name, commission, to)
  if price is some(shown) {
    for other in to { @agreed[(lot.id, name, other)] = shown }
  }
}

// The first broker who has a paused pass sends it again.
fn Game.renew(edit self, at: Int) {
  lot = copy @lots[at]
  paused = lot.hops.first_where(hop => lot.cost(hop.from) is some(cost) and hop.is_paused(cost))
  if paused is some(hop) { @send(at, hop.from, hop.commission, [copy hop.to], lot) }
}

fn Game.take_back(edit self, at: Int, name: Str, other: Str) {
  lot = copy @lots[at]
  is_allowed = lot.is_open_to(name, @now)
  @expect_change(name, is_allowed, (db, tx) => offers.take_back(edit db, edit tx, lot.id, other))
  if is_allowed {
    @lots[at].hops.retain(hop => hop.from != name or hop.to != other)
  }
}

fn Game.reprice(edit self, at: Int, name: Str, price: Price) {
  lot = copy @lots[at]
  is_allowed = lot.is_open(@now) and name == lot.captain
  change = Edit.of(as_price(lot.coins), price)
  @expect_change(name, is_allowed, (db, tx) => {
    _ = offers.set_price(edit db, edit tx, lot.id, change)
  })

  if is_allowed { @lots[at].coins = price.units }
}

fn Game.withdraw(edit self, at: Int, name: Str) {
  lot = copy @lots[at]
  is_allowed = lot.is_open(@now) and name == lot.captain
  @expect_change(name, is_allowed, (db, tx) => offers.withdraw(edit db, edit tx, lot.id))
  if is_allowed { @lots[at].is_withdrawn = true }
}

// They accept from a screen that showed the offer as `seen`.
fn Game.accept(edit self, at: Int, name: Str, seen: Lot) {
  lot = copy @lots[at]
  (seller, coins) = (seen.seller(name) else "nobody", seen.cost(name) else 1)
  quote = Quote {
    offer_id: lot.id,
    seller: Neighbor { id: seller, name: seller },
    price: as_price(coins),
  }

  is_allowed = lot.is_open(@now) and lot.seller(name) == seller and lot.cost(name) == coins
  @expect_change(name, is_allowed, (db, tx) => offers.accept(edit db, edit tx, Seen.of(quote)))
  if is_allowed { @lots[at].chain = lot.chain_to(name) }
}

fn as_price(coins: Int) -> Price { Price.of(Money.units(coins)) else panic("they're all small") }

fn Game.compare(self, name: Str) {
  user = fake_user(name)
  listed = @lots.filter(lot => lot.told.has(name) and @now <= lot.sails_at + 24h * 7)
  expect offers.board(user, @db, @now).map(it => "{it.id}: {describe(it)}").sorted()
    == listed.map(lot => "{lot.id}: {lot.shown_to(name, @now)}").sorted()

  deals = @lots.filter(lot => lot.chain.any(it => it.0 == name))
  expect ledger.entries(user, @db).map(it => "{it.id}: {describe_part(it.part)}").sorted()
    == deals.map(lot => "{lot.id}: {lot.shown_to(name, @now)}").sorted()
}

// Whatever the model says, no broker owes more than they saw when they passed it to their buyer.
fn Game.check_debts(self, name: Str) {
  for entry in ledger.entries(fake_user(name), @db) {
    (some(bought), some(sold)) = (entry.part.bought, entry.part.sold) else continue
    expect @agreed.get((entry.id, name, sold.neighbor.id)) is some(seen) and bought.price <= seen
  }
}

// The amounts are few, so that ties are common.
fn play_game(seed: Int) -> Game {
  prices: List<Price> = [10, 10.05, 20]
  commissions: List<Commission> = [:fixed(0.5), :fixed(1), :percent(5), :percent(10)]
  var rng = random.new(seed), game = Game { db: state.empty_state() }, old_screen: Lot? = none
  for name in names {
    game.db.profiles.put(name, Profile(name, "{name}@example.com"))
  }

  for i, name in names { game.connect(name, names[(i + 1) % 5]) }

  for _ in 0..100 {
    game.now += 1s  // Two fake transactions at the same time would make the same id.

    // Chains would seldom grow long unless whoever was sent it last often went next.
    newest = game.lots.last()?.hops.last()?.to
    name: Text = if rng.below(2) == 0 and newest is some(it) { it } else { names[rng.below(5)] }
    neighbor = ((names.find(name) else panic("they're playing")) + 1) % 5
    other = names[if rng.below(2) == 0 { neighbor } else { rng.below(5) }]
    third = names[rng.below(5)]
    to: List<Text> = if rng.below(4) == 0 { [other, third] } else { [other] }
    at = game.lots.size - 1
    if at < 0 or (not game.lots[at].is_open(game.now) and rng.below(2) == 0) {
      game.post(name, prices[rng.below(3)], to)
      old_screen = none
    } else {
      adds_commission = (name != game.lots[at].captain) != (rng.below(10) == 0)
      commission = if adds_commission { commissions[rng.below(4)] } else { none }
      match rng.below(44) {
        0..=3 => game.connect(name, other)
        4 => game.disconnect(name, other)
        5..=7 => game.take_back(at, name, other)
        8 | 9 => game.reprice(at, name, prices[rng.below(3)])
        10 => game.withdraw(at, name)
        11 | 12 => old_screen = game.lots[at]
        13 | 14 => game.accept(at, name, old_screen else game.lots[at])
        15 => game.now += 48h * (1 + rng.below(3))
        16..=18 => game.reprice(at, copy game.lots[at].captain, prices[rng.below(3)])
        19..=22 => game.renew(at)
        23..=25 => game.send(at, name, commission, to, old_screen else game.lots[at])
        else => game.send(at, name, commission, to, game.lots[at])
      }
    }

    for person in names {
      game.check_debts(person)
      game.compare(person)
    }
  }

  game
}

test "the wharf agrees with a plain model" (seed: u16) { _ = play_game(seed) }

test "those games reach long chains, pauses, withdrawals and boats that have sailed" {
  games = List.filled_by(30, seed => play_game(seed))
  expect games.sum(game => game.lots.count(lot => lot.chain.size >= 4)) >= 3
  expect games.sum(game => game.renewals) >= 15
  expect games.any(game => game.lots.any(lot => lot.is_withdrawn))
  expect games.any(game => game.lots.any(lot => game.now > lot.sails_at + 24h * 7))
}
