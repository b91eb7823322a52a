// What two neighbors in a deal share: whether the buyer has paid, and what they write to each other
// to arrange the loading. Nobody else knows that it exists.
import calls

const max_messages_each = 200

pub type MessageText = Text
  where not it.is_blank() and it.char_count() <= 1_000, "Write a message of up to 1,000 characters."

pub data Message { author_id: Text, text: MessageText, sent_at: Moment }

pub data Handover {
  seller_id: Text,
  buyer_id: Text,
  is_paid: Bool = false,
  messages: List<Message> = [],
  news_for: Set<Text>,  // those of the two who haven't seen the deal, or its latest message
}

// A deal is news to everyone but whoever accepted the offer or the bid.
pub fn Handover.new(seller_id: Text, buyer_id: Text, accepter_id: Str) -> Handover {
  news_for = Set.of([copy seller_id, copy buyer_id].filter(id => id != accepter_id))
  Handover { seller_id, buyer_id, news_for }
}

pub fn Handover.includes(self, person_id: Str) -> Bool {
  @seller_id == person_id or @buyer_id == person_id
}

pub fn Handover.write(edit self, author_id: Str, text: MessageText, now: Moment) {
  if @messages.count(message => message.author_id == author_id) >= max_messages_each {
    fail calls.invalid("You've written {max_messages_each} messages here, which is the limit.")
  }

  @messages.push(Message { author_id, text, sent_at: now })
  @news_for.add(if author_id == @seller_id { @buyer_id } else { @seller_id })
}

// The reader has been shown this many messages, and more may have come since.
pub fn Handover.mark_seen(edit self, reader_id: Str, shown: Size) {
  spec has_unseen = any i, message in old @messages {
    i >= shown and message.author_id != reader_id
  }

  claim @news_for.has(reader_id) == ((old @news_for).has(reader_id) and has_unseen)
  claim every id: Text {
    id == reader_id or @news_for.has(id) == (old @news_for).has(id)
  }

  claim identical(self, Handover { ..old self, news_for: @news_for })

  newest = @messages.find_last_where(message => message.author_id != reader_id)
  if newest is some(at) and at >= shown { return }
  _ = @news_for.swap_remove(reader_id)
}
