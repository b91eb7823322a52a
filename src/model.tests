// Plays long random games of the whole trade through the real mutations and rules, and compares
// each refusal, board and ledger with a plain model. The model is written from README.md and
// NOTES.md, and calls none of the code that it checks.
import calls { Edit, Seen }
import random
import server/backend { fake_user }
import server/saved_state
import ../share/money { Commission, Money, Price }
import ./arrivals { address_of }
import ./bidding { Bidding, ReceivedBid }
import ./bids
import ./contacts
import ./ledger
import ./listing { Listing, Neighbor, Quote }
import ./offer { Space }
import ./offers
import ./openings
import ./state { Profile, State }

const names: List<Text> = ["ann", "bo", "cy", "di", "ed"]

// ## The model

data Hop { from: Text, to: Text, commission: Commission?, limit: Int? }

type Fate = waiting | declined | lapsed | withdrawn

// `cost` is the bidder's price when they bid, and `under` is the number of the bid that it rests
// on.
data Haggle { from: Text, to: Text, coins: Int, cost: Int, under: Int?, fate: Fate = :waiting }

// Amounts are in coins. A deal is its chain of people, with what each would pay.
data Lot {
  id: Text,
  captain: Text,
  coins: Int,
  sails_at: Moment,
  hops: List<Hop> = [],
  told: Set<Text>,
  is_withdrawn: Bool = false,
  chain: List<(Text, Int)> = [],
  haggles: List<Haggle> = [],  // every bid that was ever made, each numbered by its position
  looks: List<(Text, Text, Moment)> = [],  // each opening that counted: for whom, by whom and when
}

fn Hop.asks(self, coins: Int) -> Int {
  coins + match @commission {
    none => 0
    some(:fixed(amount)) => amount.units
    some(:percent(rate)) => max(1, (coins * rate.units / 5_000 + 1) / 2)
  }
}

fn Hop.is_paused(self, coins: Int) -> Bool { @limit is some(limit) and coins > limit }

fn Hop.offers(self, coins: Int?) -> Int? {
  cost = try coins
  if @is_paused(cost) { none } else { @asks(cost) }
}

// Tries every path back to the captain that avoids those in `after`.
fn Lot.cost(self, name: Str, after: List<Text> = []) -> Int? {
  if name == @captain { return @coins }
  incoming = @hops.filter(hop => hop.to == name and not after.has(hop.from))
  incoming.filter_map(hop => hop.offers(@cost(hop.from, after + [Text(name)]))).min()
}

fn Lot.seller(self, name: Str) -> Text? {
  best = try @cost(name)
  @hops.first_where(hop => hop.to == name and hop.offers(@cost(hop.from)) == best)?.from
}

fn Lot.chain_to(self, name: Str) -> List<(Text, Int)> {
  last = (Text(name), @cost(name) else panic("it reaches them"))
  if @seller(name) is some(seller) { @chain_to(seller) + [last] } else { [last] }
}

fn Lot.is_open(self, now: Moment) -> Bool {
  not @is_withdrawn and @chain.is_empty() and now < @sails_at
}

fn Lot.is_open_to(self, name: Str, now: Moment) -> Bool {
  @is_open(now) and @cost(name) is not none
}

// What this person should be shown, in the words of `describe`.
fn Lot.shown_to(self, name: Str, now: Moment) -> Text {
  if @chain.find_where(it => it.0 == name) is some(at) {
    paid = @chain[at].1
    bought: Text = if at == 0 { "" } else { "pays {@chain[at - 1].0} {paid}" }
    (buyer, price) = @chain.get(at + 1) else return "{bought}, keeps 0, "
    return "{bought}, keeps {price - paid}, collects {price} from {buyer}"
  }

  cost = @cost(name) else return "withdrawn"
  if @is_withdrawn { return "withdrawn" }
  if not @chain.is_empty() { return "taken" }
  if now >= @sails_at { return "sailed" }
  sent = @hops.filter(hop => hop.from == name).map(hop => {
    describe_pass(hop.asks(cost), hop.to, hop.limit, hop.is_paused(cost))
  })

  "{cost} from {@seller(name) else "nobody"}, sent at {sent.join(" and ")}"
}

// The number of this person's waiting bid.
fn Lot.waiting_bid(self, name: Str) -> Int? {
  @haggles.find_where(it => it.from == name and it.fate is :waiting)
}

fn Lot.bids_to(self, name: Str) -> List<Haggle> {
  @haggles.filter(it => it.to == name and it.fate is :waiting).sorted_by(it => -it.coins)
}

fn Lot.lapse(edit self) {
  for number in 0..@haggles.size {
    haggle = copy @haggles[number]
    stands = @cost(haggle.from) == haggle.cost
      and @seller(haggle.from) == haggle.to
      and (haggle.under is none or haggle.under.map(it => @haggles[it].fate) == some(:waiting))
    if haggle.fate is :waiting and not stands { @haggles[number].fate = :lapsed }
  }
}

// This bid's bidder, and each one under it, with what they bid.
fn Lot.chain_from(self, number: Int) -> List<(Text, Int)> {
  haggle = @haggles[number]
  [(copy haggle.from, haggle.coins)] + (haggle.under.map(it => @chain_from(it)) else [])
}

// In the words of `describe_bids`.
fn Lot.bids_shown_to(self, name: Str, now: Moment) -> List<Text> {
  if not @is_open_to(name, now) { return [] }
  var lines = @bids_to(name).map(it => "{it.coins} from {it.from}")
  own = @haggles.last_where(it => it.from == name) else return lines
  if own.fate is not :withdrawn { lines.push("{own.coins} to {own.to}, {own.fate.name}") }
  if own.fate is :waiting and own.under is some(number) {
    lines.push("earning {@haggles[number].coins - own.coins} on {@haggles[number].from}'s")
  }

  lines
}

// Each contact in this person's list who has opened it, with the first time that they did.
fn Lot.marks_shown_to(self, name: Str, now: Moment) -> List<(Text, Moment)> {
  if not @is_open_to(name, now) { return [] }
  @hops.filter(hop => hop.from == name).filter_map(hop => {
    first = try @looks.filter(it => it.0 == name and it.1 == hop.to).map(it => it.2).min()
    (copy hop.to, first)
  })
}

// ## What the server shows

fn describe_part(part: listing.Part) -> Text {
  bought = part.bought.map(side => "pays {side.neighbor.name} {side.price.units}") else ""
  sold = part.sold.map(side => "collects {side.price.units} from {side.neighbor.name}") else ""
  "{bought}, keeps {part.commission.units}, {sold}"
}

fn describe_pass(coins: Int, to: Str, limit: Int?, is_paused: Bool) -> Text {
  "{coins} to {to} (limit {limit else 0}, {if is_paused { "paused" } else { "live" }})"
}

fn describe(shown: Listing) -> Text {
  passes = shown.sent.map(it => {
    describe_pass(it.price?.units else 0, it.to.name, it.limit?.units, it.is_paused)
  })

  sent = passes.join(" and ")
  match shown.standing {
    :selling(price) => "{price.units} from nobody, sent at {sent}"
    :offered(quote) => "{quote.price.units} from {quote.seller.name}, sent at {sent}"
    :dealt(part) => describe_part(part)
    :gone(ending) => ending.name
  }
}

fn describe_bids(shown: Bidding) -> List<Text> {
  var lines = shown.received.map(it => "{it.amount.units} from {it.bidder.name}")
  own = shown.own else return lines
  lines.push("{own.amount.units} to {own.to.name}, {own.status.name}")
  if own.carrying is some(it) {
    lines.push("earning {it.commission.units} on {it.bidder.name}'s")
  }

  lines
}

// ## A game

data Game {
  db: State,
  now: Moment = Moment.epoch(),
  lots: List<Lot> = [],
  friends: Set<(Text, Text)> = Set(),

  // The price on each broker's screen when they last passed an offer to a contact, by the offer's
  // id and their two names.
  agreed: Map<(Text, Text, Text), Price> = Map(),
  renewals: Int = 0,       // how often a paused pass was sent again
  longest_carry: Int = 0,  // the most bids that were accepted in one deal
  uncounted: Int = 0,      // how often an opening didn't count for a pass that wasn't live
}

// Runs a mutation as the store would, and expects it to work just if the model allows it.
fn Game.expect_change<E>(
  edit self,
  name: Str,
  is_allowed: Bool,
  change: fn(edit State, edit saved_state.Tx) fails E,
) {
  var after = copy @db, tx = saved_state.fake_tx(name, @now)
  change(edit after, edit tx) catch _ {
    expect not is_allowed
    return
  }

  saved_state.run_rules(@db, after, edit tx)
  expect is_allowed and tx.broken_rule is none
  @db = after
}

fn Game.connect(edit self, one: Str, other: Str) {
  if one == other or @friends.has((one, other)) { return }
  for (asker, asked) in [(one, other), (other, one)] {
    @expect_change(asker, true, (db, tx) => {
      contacts.ask(fake_user(asker), edit db, edit tx, address_of(asked))
    })

    @friends.add((asker, asked))
  }
}

fn Game.disconnect(edit self, one: Str, other: Str) {
  @expect_change(one, true, (db, tx) => contacts.remove(edit db, edit tx, other))
  for (from, to) in [(one, other), (other, one)] {
    _ = @friends.swap_remove((from, to))
    for edit lot in @lots {
      if lot.is_open(@now) { lot.hops.retain(hop => hop.from != from or hop.to != to) }
    }
  }
}

fn Game.post(edit self, name: Str, price: Price, to: List<Text>) {
  space = Space { destination: "Sur", tonnes: 40, sails_at: @now + 72h, details: "" }
  is_allowed = to.all(other => @friends.has((name, other)))
  var id = ""
  @expect_change(name, is_allowed, (db, tx) => {
    id = offers.post(edit db, edit tx, space, price, to)
  })

  if not is_allowed { return }
  told = Set.of([Text(name)])
  @lots.push(Lot { id, captain: name, coins: price.units, sails_at: space.sails_at, told })
  @lots[@lots.size - 1].send(name, none, to)
}

fn Lot.send(edit self, name: Str, commission: Commission?, to: [Text]) {
  limit = if name == @captain { none } else { @cost(name) }
  for other in to {
    hop = Hop { from: name, to: other, commission, limit }
    at = @hops.find_where(it => it.from == name and it.to == other)
    if at is some(i) { @hops[i] = hop } else { @hops.push(hop) }
    @told.add(other)
  }

  for edit haggle in @haggles {
    if haggle.to == name and haggle.fate is :waiting { haggle.fate = :lapsed }
  }
}

// They send it from a screen that showed the offer as `seen`.
fn Game.send(edit self, at: Int, name: Str, commission: Commission?, to: List<Text>, seen: Lot) {
  lot = copy @lots[at]
  price = seen.cost(name).map(as_price)
  is_allowed = lot.is_open_to(name, @now)
    and (name == lot.captain or seen.cost(name) == lot.cost(name))
    and (commission is none) == (name == lot.captain)
    and to.all(other => @friends.has((name, other)) and lot.seller(name) != other)
  @expect_change(
    name,
    is_allowed,
    (db, tx) => offers.send(edit db, edit tx, lot.id, Seen.of(price), commission, to),
  )
  if not is_allowed { return }
  cost = lot.cost(name) else panic("it's open to them")
  @renewals += lot.hops.count(hop => hop.from == name and to.has(hop.to) and hop.is_paused(cost))
  @lots[at].send(name, commission, to)
  if price is some(shown) {
    for other in to { @agreed[(lot.id, name, other)] = shown }
  }
}

// The first broker who has a paused pass sends it again.
fn Game.renew(edit self, at: Int) {
  lot = copy @lots[at]
  paused = lot.hops.first_where(hop => lot.cost(hop.from) is some(cost) and hop.is_paused(cost))
  if paused is some(hop) { @send(at, hop.from, hop.commission, [copy hop.to], lot) }
}

fn Game.take_back(edit self, at: Int, name: Str, other: Str) {
  lot = copy @lots[at]
  is_allowed = lot.is_open_to(name, @now)
  @expect_change(name, is_allowed, (db, tx) => offers.take_back(edit db, edit tx, lot.id, other))
  if is_allowed {
    @lots[at].hops.retain(hop => hop.from != name or hop.to != other)
  }
}

fn Game.reprice(edit self, at: Int, name: Str, price: Price) {
  lot = copy @lots[at]
  is_allowed = lot.is_open(@now) and name == lot.captain
  change = Edit.of(as_price(lot.coins), price)
  @expect_change(name, is_allowed, (db, tx) => {
    _ = offers.set_price(edit db, edit tx, lot.id, change)
  })

  if is_allowed { @lots[at].coins = price.units }
}

fn Game.withdraw(edit self, at: Int, name: Str) {
  lot = copy @lots[at]
  is_allowed = lot.is_open(@now) and name == lot.captain
  @expect_change(name, is_allowed, (db, tx) => offers.withdraw(edit db, edit tx, lot.id))
  if is_allowed { @lots[at].is_withdrawn = true }
}

// They accept from a screen that showed the offer as `seen`.
fn Game.accept(edit self, at: Int, name: Str, seen: Lot) {
  lot = copy @lots[at]
  quote = seen.quote_for(name)
  is_allowed = lot.is_open(@now) and lot.seller(name) is not none and lot.quote_for(name) == quote
  @expect_change(name, is_allowed, (db, tx) => offers.accept(edit db, edit tx, Seen.of(quote)))
  if is_allowed { @lots[at].chain = lot.chain_to(name) }
}

fn Game.open(edit self, at: Int, name: Str) {
  lot = copy @lots[at]
  @expect_change(name, lot.told.has(name), (db, tx) => openings.record(edit db, edit tx, lot.id))
  if not lot.is_open_to(name, @now) { return }
  for hop in lot.hops {
    if hop.to != name { continue }
    if hop.offers(lot.cost(hop.from)) is none {
      @uncounted += 1
    } else {
      @lots[at].looks.push((hop.from, name, @now))
    }
  }
}

fn as_neighbor(name: Str) -> Neighbor { Neighbor { id: name, name } }

// What their screen would send back. It's made up if the offer isn't on offer to them.
fn Lot.quote_for(self, name: Str) -> Quote {
  seller = as_neighbor(@seller(name) else "nobody")
  Quote { offer_id: @id, seller, price: as_price(@cost(name) else 1) }
}

// ## Bids

fn Lot.add_bid(edit self, name: Str, coins: Int, under: Int?) {
  if @waiting_bid(name) is some(last) { @haggles[last].fate = :withdrawn }
  (some(to), some(cost)) = (@seller(name), @cost(name)) else panic("they could accept it")
  @haggles.push(Haggle { from: name, to, coins, cost, under })
}

fn Lot.may_bid(self, name: Str, coins: Int, now: Moment) -> Bool {
  @is_open(now) and name != @captain and @cost(name) is some(cost) and coins < cost
}

fn Game.bid(edit self, at: Int, name: Str, coins: Int, seen: Lot) {
  (lot, quote) = (copy @lots[at], seen.quote_for(name))
  is_allowed = lot.may_bid(name, coins, @now) and lot.quote_for(name) == quote
  @expect_change(name, is_allowed, (db, tx) => {
    bids.place(edit db, edit tx, Seen.of(quote), as_price(coins))
  })

  if is_allowed { @lots[at].add_bid(name, coins, none) }
}

fn Game.withdraw_bid(edit self, at: Int, name: Str) {
  lot = copy @lots[at]
  own = if lot.is_open(@now) { lot.waiting_bid(name) } else { none }
  @expect_change(name, own is not none, (db, tx) => bids.withdraw(edit db, edit tx, lot.id))
  if own is some(number) { @lots[at].haggles[number].fate = :withdrawn }
}

type Answer = decline | accept | carry(coins: Int)

// They answer a bid from a screen that showed the offer as `seen`.
fn Game.answer(edit self, at: Int, name: Str, haggle: Haggle, answer: Answer, seen: Lot) {
  (lot, cost) = (copy @lots[at], seen.cost(name) else 1)
  shown = Seen.of(ReceivedBid {
    offer_id: lot.id,
    bidder: as_neighbor(haggle.from),
    amount: as_price(haggle.coins),
    own_price: as_price(cost),
    seller: seen.seller(name).map(it => as_neighbor(it)),
  })

  is_allowed = lot.is_open(@now)
    and (lot.cost(name) == cost and lot.seller(name) == seen.seller(name))
    and lot.bids_to(name).any(it => it.from == haggle.from and it.coins == haggle.coins)
    and match answer {
      :decline => true
      :accept => name == lot.captain or haggle.coins > cost
      :carry(coins) => coins < haggle.coins and lot.may_bid(name, coins, @now)
    }

  @expect_change(name, is_allowed, (db, tx) => match answer {
    :decline => bids.decline(edit db, edit tx, shown)
    :accept => bids.accept(edit db, edit tx, shown)
    :carry(coins) => bids.carry(edit db, edit tx, shown, as_price(coins))
  })

  if not is_allowed { return }
  number = lot.waiting_bid(haggle.from) else panic("it's waiting")
  match answer {
    :decline => @lots[at].haggles[number].fate = :declined
    :carry(coins) => @lots[at].add_bid(name, coins, number)
    :accept => {
      @lots[at].chain = lot.chain_to(name) + lot.chain_from(number)
      if name == lot.captain { @lots[at].chain[0].1 = haggle.coins }
      @longest_carry = max(@longest_carry, lot.chain_from(number).size)
    }
  }
}

// Amounts are near the prices that matter, and whoever had the latest bid often goes next.
fn Game.haggle(edit self, edit rng: random.Rng, old_screen: Lot?) {
  at = @lots.size - 1
  seen = copy (if rng.below(6) == 0 and old_screen is some(it) { it } else { @lots[at] })
  less = [0, 1, 1, 50, 300][rng.below(5)]
  (anyone, move) = (names[rng.below(5)], rng.below(16))
  if move == 0 { return @withdraw_bid(at, anyone) }
  if move < 6 or seen.haggles.is_empty() {
    name: Text = if rng.below(2) == 0 and seen.hops.last() is some(hop) { hop.to } else { anyone }
    return @bid(at, name, max(1, (seen.cost(name) else 1_000) - less), seen)
  }

  haggle = seen.haggles[max(0, seen.haggles.size - 1 - [0, 0, 0, 1, 2][rng.below(5)])]
  name = if rng.below(8) == 0 { anyone } else { haggle.to }
  answer: Answer = match move {
    6 => :decline
    7 => :accept
    8 if haggle.under is not none => :accept
    else => :carry(max(1, min(haggle.coins, seen.cost(name) else 1_000) - less))
  }

  @answer(at, name, haggle, answer, seen)
}

// ## Checks

fn as_price(coins: Int) -> Price { Price.of(Money.units(coins)) else panic("they're all small") }

fn Game.compare(self, name: Str) {
  user = fake_user(name)
  listed = @lots.filter(lot => lot.told.has(name) and @now <= lot.sails_at + 24h * 7)
  board = offers.board(user, @db, @now)
  expect board.map(it => "{it.id}: {describe(it)}").sorted()
    == listed.map(lot => "{lot.id}: {lot.shown_to(name, @now)}").sorted()

  for lot in listed {
    expect describe_bids(bids.on_offer(user, @db, @now, lot.id)) == lot.bids_shown_to(name, @now)
    marks = lot.marks_shown_to(name, @now)
    expect openings.on_offer(user, @db, @now, lot.id).map(it => (copy it.contact_id, it.at))
      == marks
    expect board.any(it => it.id == lot.id and it.opened_count == marks.size)
  }

  with_bids = listed.filter(lot => lot.is_open(@now) and not lot.bids_to(name).is_empty())
  expect bids.waiting(user, @db, @now).sorted() == with_bids.map(lot => copy lot.id).sorted()

  deals = @lots.filter(lot => lot.chain.any(it => it.0 == name))
  expect ledger.entries(user, @db).map(it => "{it.id}: {describe_part(it.part)}").sorted()
    == deals.map(lot => "{lot.id}: {lot.shown_to(name, @now)}").sorted()
}

// Whatever the model says, no broker owes more than they saw when they passed it to their buyer.
fn Game.check_debts(self, name: Str) {
  for entry in ledger.entries(fake_user(name), @db) {
    (some(bought), some(sold)) = (entry.part.bought, entry.part.sold) else continue
    expect @agreed.get((entry.id, name, sold.neighbor.id)) is some(seen) and bought.price <= seen
  }
}

// Bids lapse after each move, and everyone then looks.
fn Game.end_move(edit self) {
  for edit lot in @lots { lot.lapse() }

  for person in names {
    @check_debts(person)
    @compare(person)
  }
}

// The amounts are few, so that ties are common.
fn play_game(seed: Int, has_bids: Bool = false) -> Game {
  prices: List<Price> = [10, 10.05, 20]
  commissions: List<Commission> = [:fixed(0.5), :fixed(1), :percent(5), :percent(10)]
  var rng = random.new(seed), game = Game { db: state.empty_state() }, old_screen: Lot? = none
  var visitors = random.new(seed + 1)
  for name in names {
    game.db.profiles.put(name, Profile(name, "{name}@example.com"))
  }

  for i, name in names { game.connect(name, names[(i + 1) % 5]) }

  for _ in 0..100 {
    game.now += 1s  // Two fake transactions at the same time would make the same id.

    // Chains would seldom grow long unless whoever was sent it last often went next.
    newest = game.lots.last()?.hops.last()?.to
    name: Text = if rng.below(2) == 0 and newest is some(it) { it } else { names[rng.below(5)] }
    neighbor = ((names.find(name) else panic("they're playing")) + 1) % 5
    other = names[if rng.below(2) == 0 { neighbor } else { rng.below(5) }]
    third = names[rng.below(5)]
    to: List<Text> = if rng.below(4) == 0 { [other, third] } else { [other] }
    at = game.lots.size - 1
    if at < 0 or (not game.lots[at].is_open(game.now) and rng.below(2) == 0) {
      game.post(name, prices[rng.below(3)], to)
      old_screen = none
    } else {
      adds_commission = (name != game.lots[at].captain) != (rng.below(10) == 0)
      commission = if adds_commission { commissions[rng.below(4)] } else { none }
      match rng.below(44) {
        0..=3 => game.connect(name, other)
        4 => game.disconnect(name, other)
        5..=7 => game.take_back(at, name, other)
        8 | 9 => game.reprice(at, name, prices[rng.below(3)])
        10 => game.withdraw(at, name)
        11 | 12 => old_screen = game.lots[at]
        13 | 14 => game.accept(at, name, old_screen else game.lots[at])
        15 => game.now += 48h * (1 + rng.below(3))
        16..=18 => game.reprice(at, copy game.lots[at].captain, prices[rng.below(3)])
        19..=22 => game.renew(at)
        23..=25 => game.send(at, name, commission, to, old_screen else game.lots[at])
        else => game.send(at, name, commission, to, game.lots[at])
      }
    }

    if not game.lots.is_empty() { game.open(game.lots.size - 1, names[visitors.below(5)]) }
    game.end_move()
    if has_bids and not game.lots.is_empty() and game.lots[game.lots.size - 1].hops.size > 1 {
      for _ in 0..rng.below(4) {
        game.haggle(edit rng, old_screen)
        game.end_move()
      }
    }
  }

  game
}

test "the wharf agrees with a plain model" (seed: u16) { _ = play_game(seed) }

test "it agrees when people bid too" (seed: u16) {
  set_time_limit(2m)
  _ = play_game(seed, has_bids: true)
}

test "those games reach long chains, pauses, withdrawals and boats that have sailed" {
  games = List.filled_by(30, seed => play_game(seed))
  expect games.sum(game => game.lots.count(lot => lot.chain.size >= 4)) >= 3
  expect games.sum(game => game.renewals) >= 15
  expect games.sum(game => game.uncounted) >= 5
  expect games.any(game => game.lots.any(lot => lot.is_withdrawn))
  expect games.any(game => game.lots.any(lot => game.now > lot.sails_at + 24h * 7))
}

test "games with bids reach long carries, and each way for a bid to end" {
  set_time_limit(2m)
  games = List.filled_by(100, seed => play_game(seed, has_bids: true))
  carried = games.flat_map(game => game.lots.flat_map(lot => {
    lot.haggles.filter(it => it.under is not none)
  }))

  expect games.count(game => game.longest_carry >= 2) >= 20
  expect games.any(game => game.longest_carry >= 3)
  expect Fate.all.all(fate => carried.count(it => it.fate == fate) >= 10)
}
