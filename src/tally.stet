// How many offers one person has put on other people's boards. Without a limit, a contact could
// send so many that a board would no longer load.

pub const max_offers = 2_000

// An offer stays on a board for this long after its sailing time, even if it has closed.
pub const listed_for = 24h * 7

// The sailing time and the id of each offer that they've posted or passed on. What has become of it
// makes no difference, so reaching the limit tells them nothing about the rest of a chain.
pub data Tally { offers: Set<(Moment, Text)> = Set() }

// Whether it's within the limit, and has only lost offers that have left every board.
pub fn Tally.may_follow(self, earlier: Tally, now: Moment) -> Bool {
  @offers.size <= max_offers
    and earlier.offers.all(entry => @offers.has(entry) or entry.0 < now - listed_for)
}
