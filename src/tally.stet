// How many offers one person has put on other people's boards. Without a limit, a contact could
// send so many that a board would no longer load.
import calls

const max_offers = 2_000

// An offer stays on a board for this long after its sailing time, even if it has closed.
pub const listed_for = 24h * 7

// The sailing time and the id of each offer that they've posted or passed on. What has become of it
// makes no difference, so reaching the limit tells them nothing about the rest of a chain.
pub data Tally { offers: Set<(Moment, Text)> = Set() }

// An offer counts once, however often it's sent.
pub fn Tally.add(edit self, id: Str, sails_at: Moment, now: Moment) {
  claim if succeeds { @offers.has((sails_at, id)) and @may_follow(old self, now) }

  @offers.retain(entry => entry.0 >= now - listed_for)
  @offers.add((sails_at, id))
  if @offers.size > max_offers {
    fail calls.invalid(
      "You've sent {max_offers.with_commas()} offers, which is the limit. "
        + "Each counts until a week after its sailing time."
    )
  }
}

// Whether it's within the limit, and has only lost offers that have left every board.
pub fn Tally.may_follow(self, earlier: Tally, now: Moment) -> Bool {
  @offers.size <= max_offers
    and earlier.offers.all(entry => @offers.has(entry) or entry.0 < now - listed_for)
}
