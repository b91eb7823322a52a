// How much one person can put on other people's boards, or make the store do. These call the
// mutations without a server, since they make thousands of offers and passes.
import calls { Seen }
import server/backend { fake_user }
import server/saved_state
import ./arrivals { address_of }
import ./contacts
import ./offer { Space }
import ./offers
import ./paths
import ./state { Profile, State }

data Quay { db: State, now: Moment = Moment.epoch() }

// Runs a mutation as the store would.
fn Quay.change<T, E>(
  edit self,
  name: Str,
  change: fn(edit State, edit saved_state.Tx) -> T fails E,
) -> T fails E {
  @now += 1s  // Two fake transactions at the same time would make the same id.
  var after = copy @db, tx = saved_state.fake_tx(name, @now)
  made = change(edit after, edit tx)
  saved_state.run_rules(@db, after, edit tx)
  expect tx.broken_rule is none
  @db = after
  made
}

// Ann, Bo and Cy all know each other.
fn small_quay() -> Quay {
  names = ["ann", "bo", "cy"]
  var quay = Quay { db: state.empty_state() }
  for name in names {
    quay.db.profiles.put(name, Profile(name, "{name}@example.com"))
  }

  for asker in names {
    for asked in names {
      if asked == asker { continue }
      quay.change(asker, (db, tx) => {
        contacts.ask(fake_user(asker), edit db, edit tx, address_of(asked))
      })
    }
  }

  quay
}

fn Quay.post(edit self, name: Str, to: Str) -> Text {
  space = Space { destination: "Sur", tonnes: 40, sails_at: @now + 72h, details: "" }
  @change(name, (db, tx) => offers.post(edit db, edit tx, space, 1_000, [Text(to)]))
}

fn Quay.pass_on(edit self, name: Str, id: Str, to: Str) {
  @change(name, (db, tx) => offers.send(edit db, edit tx, id, Seen.of(1_000), :fixed(5), [
    Text(to),
  ]))
}

fn Quay.board_size(self, name: Str) -> Int { offers.board(fake_user(name), @db, @now).size }

test "one person can put 2,000 offers on a board, and no more until some have left it" {
  set_time_limit(3m)
  var quay = small_quay()
  first = quay.post("ann", "bo")
  first_leaves_at = quay.now + 72h + 24h * 7
  quay.now += 1h
  (cys, cys_other) = (quay.post("cy", "ann"), quay.post("cy", "ann"))
  quay.pass_on("ann", cys, "bo")
  for _ in 2..2_000 { _ = quay.post("ann", "bo") }
  expect quay.board_size("bo") == 2_000

  // These two stay on Bo's board, so they make no room.
  quay.change("ann", (db, tx) => offers.withdraw(edit db, edit tx, first))
  quay.change("ann", (db, tx) => offers.take_back(edit db, edit tx, cys, "bo"))
  expect quay.post("ann", "bo") fails e and "{e}".contains("You've sent 2,000 offers")
  expect quay.pass_on("ann", cys_other, "bo") fails e and "{e}".contains("You've sent 2,000 offers")

  // She can still send one that's been counted, and nobody else is held up.
  quay.pass_on("ann", cys, "bo")
  _ = quay.post("bo", "ann")

  quay.now = first_leaves_at
  _ = quay.post("ann", "bo")
  expect quay.post("ann", "bo") fails e and "{e}".contains("You've sent 2,000 offers")
  expect quay.board_size("bo") == 2_001  // with his own
}

// Every other change waits for this one. The list is longer than a request can hold, so that going
// through the passes for each id would be far over the time limit.
test "naming a contact many times doesn't hold the store up" {
  set_time_limit(30s)
  var quay = small_quay()
  id = quay.post("ann", "bo")
  var spread = quay.db.offer_to_change(saved_state.fake_tx("ann", quay.now), id)
  others = List.filled_by(40_000, i => paths.Pass {
    sender_id: "broker {i}",
    recipient_id: "cy",
    commission: :fixed(1),
    sent_at: quay.now,
    limit: 1_000,
  })

  spread.passes = spread.passes + others
  quay.db.save_offer(id, spread)

  quay.change("bo", (db, tx) => {
    offers.send(edit db, edit tx, id, Seen.of(1_000), :fixed(5), List.filled(1_000_000, Text("cy")))
  })

  expect offers.one(fake_user("bo"), quay.db, quay.now, id).sent.map(it => copy it.to.id) == ["cy"]
}
