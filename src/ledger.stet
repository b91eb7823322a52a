// All of a person's deals, with what's been paid.
import server/backend { User }
import ./listing { Part, Side }
import ./offer { Space }
import ./state { State }

// `owes` and `is_owed` are about payments that haven't been marked as received.
pub data Entry { id: Text, space: Space, part: Part, owes: Bool, is_owed: Bool, has_news: Bool }

// The newest come first.
export query entries(user: User, db: State) -> List<Entry> {
  // So what privacy.stet proves of one part goes for each of these.
  claim if succeeds {
    every entry in result { db.part_of_deal(user, entry.id) == (entry.space, entry.part) }
  }

  with_news = db.deals_with_news(user)
  found = db.deal_ids(user).map(id => {
    (space, part) = db.part_of_deal(user, id)
    (owes, is_owed) = (is_unpaid(db, user, id, part.bought), is_unpaid(db, user, id, part.sold))
    Entry { id, space, part, owes, is_owed, has_news: with_news.has(id) }
  })

  found.sorted_by(entry => entry.part.made_at).reversed()
}

fn is_unpaid(db: State, user: User, id: Str, side: Side?) -> Bool {
  side is some(sale) and not db.handover(user, id, sale.neighbor.id).is_paid
}
