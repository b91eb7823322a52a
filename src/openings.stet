// Which of a sender's contacts have opened an offer's page.
import server/backend { Now, Tx, User }
import ./listing { Opening }
import ./state { State }

// The times aren't part of a listing, so that they can't make a board too large to load.
export query on_offer(user: User, db: State, now: Now, id: Text) -> List<Opening> {
  // It has the saved mark of each contact in the user's listing, and the listing counts just those.
  claim if succeeds and db.listing(user, id, now) returns shown {
    shown.opened_count == result.size
      and (every opened in result {
        db.saved_opening(id, user.id, opened.contact_id) == some(opened.at)
          and any sent in shown.sent { sent.to.id == opened.contact_id }
      })
      and every sent in shown.sent {
        db.saved_opening(id, user.id, sent.to.id) is none
          or any opened in result { opened.contact_id == sent.to.id }
      }
  }

  db.openings_shown(user, id, now)
}

// The page calls this at every visit, and isn't told whether it made a mark. Otherwise the user
// could tell that someone else had sent them the offer.
export mutation record(edit db: State, edit tx: Tx, id: Text) {
  // Whoever is offering it to the user has a mark, and nothing else changes.
  claim if succeeds {
    (old db).saved_offer(id) is some(saved)
      and db.has_only_marked(
        old db,
        tx,
        id,
        sender_id => saved.is_offering(sender_id, tx.user_id, tx.now),
      )
  }

  // Nobody who can see its page is refused, even once it has closed.
  claim if (old db).position_to_decide(old tx, id) returns _ { succeeds }

  db.mark_opened(tx, id)
}
