// This person's own bid on an offer, and the form for making one.
import calls
import ../../share/money { currency }
import ../../src/bid { Status }
import ../../src/bidding { OwnBid }
import ../../src/bids
import ../../src/listing { Quote }
import ./figures { Amount }
import ./layout { Field }
import ./writing { isolated }

pub view OwnBidCard(quote: Quote, own: OwnBid?) {
  live decision = calls.deciding_on(quote)

  <section class="card stack own-bid">
    <h2>
      if own is none { "Bid less" } else { "Your bid" }
    </h2>
    if own is some(bid) { <Progress id={quote.offer_id} bid={bid}/> }
    <form
      on.submit={
        // allow(unchecked-edit): The form starts blank, and shows nothing that is saved.
        await Server.bids.place(@decision.seen, form)
        form.reset()
      }
    >
      <Field
        label="Your bid, in {currency}"
        name="amount"
        inputmode="decimal"
        autocomplete="off"
        required
      />
      <small class="muted">
        "A bid is firm. Accepting it makes the deal, and you'll owe {isolated(quote.seller.name)} what you bid. It reserves nothing."
        if own?.status == some(:waiting) { " A new bid ends the one that's waiting." }
      </small>
      <button>"Bid"</button>
    </form>
  </section>
}

view Progress(id: Str, bid: OwnBid) {
  <p class="row progress">
    <span><Amount value={bid.amount}/>" to {isolated(bid.to.name)}"</span>
    <span class="status end" class.warning={bid.status is :waiting}>{label(bid.status)}</span>
  </p>
  if bid.carrying is some(under) {
    <p class="carrying">
      "It carries {isolated(under.bidder.name)}'s bid, and you'd earn {figures.amount(under.commission)}."
    </p>
  }
  if bid.status is :waiting {
    <button class="ghost danger" on.click={await Server.bids.withdraw(id)}>
      "Withdraw your bid"
    </button>
  }
}

table label(status: Status) -> Str {
  :waiting  => "Waiting"
  :declined => "Declined"
  :lapsed   => "Lapsed"
}
