// How much one person can put on other people's boards. These call the mutations without a server,
// since they make thousands of offers.
import server/backend { fake_user }
import server/saved_state
import ./contacts
import ./offer { Space }
import ./offers
import ./state { Profile, State }
import ./wharf { address_of }

data Quay { db: State, now: Moment = Moment.epoch() }

// Runs a mutation as the store would.
fn Quay.change<T, E>(
  edit self,
  name: Str,
  change: fn(edit State, edit saved_state.Tx) -> T fails E,
) -> T fails E {
  @now += 1s  // Two fake transactions at the same time would make the same id.
  var after = copy @db, tx = saved_state.fake_tx(name, @now)
  made = change(edit after, edit tx)
  saved_state.run_rules(@db, after, edit tx)
  expect tx.broken_rule is none
  @db = after
  made
}

// Ann, Bo and Cy all know each other.
fn small_quay() -> Quay {
  names = ["ann", "bo", "cy"]
  var quay = Quay { db: state.empty_state() }
  for name in names {
    quay.db.profiles.put(name, Profile(name, "{name}@example.com"))
  }

  for asker in names {
    for asked in names {
      if asked == asker { continue }
      quay.change(asker, (db, tx) => {
        contacts.ask(fake_user(asker), edit db, edit tx, address_of(asked))
      })
    }
  }

  quay
}

fn Quay.post(edit self, name: Str, to: Str, sails_in: Duration = 72h) -> Text {
  space = Space { destination: "Sur", tonnes: 40, sails_at: @now + sails_in, details: "" }
  @change(name, (db, tx) => offers.post(edit db, edit tx, space, 1_000, [Text(to)]))
}

fn Quay.board_size(self, name: Str) -> Int { offers.board(fake_user(name), @db, @now).size }

test "a captain can put 2,000 offers on a board, and no more" {
  set_time_limit(2m)
  var quay = small_quay()
  for _ in 0..2_000 { _ = quay.post("ann", "bo") }
  expect quay.post("ann", "bo") fails _
  expect quay.board_size("bo") == 2_000
}
