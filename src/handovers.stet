// Settling a deal with a neighbor. Each export names the deal by its offer's id.
import server/backend { Tx, User }
import ./handover { MessageText }
import ./state { State }

pub data Line { is_mine: Bool, text: Text, sent_at: Moment }
pub data Thread { is_paid: Bool, has_news: Bool, lines: List<Line> }

export query thread(user: User, db: State, id: Text, neighbor_id: Text) -> Thread {
  shared = db.handover(user, id, neighbor_id)
  lines = shared.messages.map(message => Line {
    is_mine: message.author_id == user.id,
    text: message.text,
    sent_at: message.sent_at,
  })

  Thread { is_paid: shared.is_paid, has_news: shared.news_for.has(user.id), lines }
}

// How many of the user's deals have something that they haven't seen.
export query news_count(user: User, db: State) -> Int { db.deals_with_news(user).size }

export mutation write(edit db: State, edit tx: Tx, id: Text, neighbor_id: Text, text: MessageText) {
  var shared = db.handover_to_change(tx, id, neighbor_id)
  shared.write(tx.user_id, text, tx.now)
  db.save_handover(id, shared)
}

export mutation set_paid(edit db: State, edit tx: Tx, id: Text, buyer_id: Text, is_paid: Bool) {
  var shared = db.sale_to_change(tx, id, buyer_id)
  shared.is_paid = is_paid
  db.save_handover(id, shared)
}

// `shown` is how many of the thread's lines the page has shown.
export mutation mark_seen(edit db: State, edit tx: Tx, id: Text, neighbor_id: Text, shown: Size) {
  var shared = db.handover_to_change(tx, id, neighbor_id)
  shared.mark_seen(tx.user_id, shown)
  db.save_handover(id, shared)
}
