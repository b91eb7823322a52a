// Which of a sender's contacts have opened an offer's page.
import server/backend { Now, Tx, User }
import ./listing { Opening }
import ./state { State }

// The times aren't part of a listing, so that they can't make a board too large to load.
export query on_offer(user: User, db: State, now: Now, id: Text) -> List<Opening> {
  db.openings_shown(user, id, now)
}

// The page calls this at every visit, and isn't told whether it made a mark. Otherwise the user
// could tell that someone else had sent them the offer.
export mutation record(edit db: State, edit tx: Tx, id: Text) { db.mark_opened(tx, id) }
