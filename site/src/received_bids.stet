// The bids that are waiting for this person, and the ways to answer one.
import avatar { Avatar }
import calls
import widgets/dialog
import widgets/toasts
import ../../share/money { currency, Price }
import ../../src/bidding { Bidding, ReceivedBid }
import ../../src/bids
import ./figures { Amount }
import ./writing { isolated }

pub view ReceivedBidsCard(bidding: Bidding, is_captain: Bool) {
  if not bidding.received.is_empty() {
    <section class="card stack">
      <h2>"Bids waiting for you"</h2>
      <ul class="list received">
        for bid in bidding.received key bid.bidder.id {
          <BidRow bid={bid} bidding={bidding}/>
        }
      </ul>
      <small class="muted">
        if is_captain {
          "To counter, change your price. These bids then lapse."
        } else {
          "You can accept a bid that's over your own price, or carry any by bidding less yourself."
          " To counter, pass it to that contact again. These bids then lapse."
        }
      </small>
    </section>
  }
}

view BidRow(bid: ReceivedBid, bidding: Bidding) {
  var is_carrying = false
  live decision = calls.deciding_on(bid)
  live name = bid.bidder.name

  fn accept() {
    is_sure = await dialog.confirm(
      "Accept {isolated(@name)}'s bid?",
      detail: "{terms(bid)} This can't be undone.",
      accept: "Accept",
    )

    if is_sure { await Server.bids.accept(@decision.seen) }
  }

  fn carry(amount: Price) {
    await Server.bids.carry(@decision.seen, amount)
    toasts.show("Your bid is waiting.", kind: :success)
    @is_carrying = false
  }

  <li>
    <Avatar name={@name}/>
    <div>
      <span class="who">{isolated(@name)}</span>
      if bidding.own?.carrying is some(under) and under.bidder.id == bid.bidder.id {
        <small>"You're carrying this bid."</small>
      }
    </div>
    <Amount value={bid.amount}/>
    <span class="row answers">
      if bid.seller is none or bid.amount > bid.own_price {
        <button class="small" aria-label="Accept {@name}'s bid" on.click={await accept()}>
          "Accept"
        </button>
      }
      if bid.seller is not none {
        <button
          class="small"
          aria-label="Carry {@name}'s bid"
          aria-expanded={@is_carrying}
          on.click={@is_carrying = not @is_carrying}
        >
          "Carry"
        </button>
      }
      <button
        class="ghost small"
        aria-label="Decline {@name}'s bid"
        on.click={await Server.bids.decline(@decision.seen)}
      >
        "Decline"
      </button>
    </span>
    if @is_carrying and bid.seller is some(seller) {
      <CarryForm
        bid={bid}
        seller_name={seller.name}
        has_own={bidding.own?.status == some(:waiting)}
        on.carry={await carry(value.amount)}
      />
    }
  </li>
}

fn terms(bid: ReceivedBid) -> Text {
  sale = "{isolated(bid.bidder.name)} will owe you {figures.amount(bid.amount)}."
  seller = bid.seller else return sale
  (cost, commission) = (figures.amount(bid.own_price), figures.amount(bid.amount - bid.own_price))
  "{sale} You'll owe {isolated(seller.name)} {cost}, and earn {commission}."
}

data CarryFields { amount: Price }

view CarryForm(bid: ReceivedBid, seller_name: Str, has_own: Bool, on.carry: CarryFields) {
  var amount: Price? = none

  <form class="carry" on.submit={await on.carry(form)}>
    <div>
      <label>
        "Your bid to {isolated(seller_name)}, in {currency}"
        <input name="amount" inputmode="decimal" value={edit @amount} required autofocus/>
      </label>
    </div>
    <dl class="reckoning" aria-live="polite">
      <div><dt>"They bid"</dt><dd><Amount value={bid.amount}/></dd></div>
      <div>
        <dt>"You earn"</dt>
        <dd>
          if @amount is some(own) and own < min(bid.amount, bid.own_price) {
            <Amount value={bid.amount - own}/>
          } else {
            "–"
          }
        </dd>
      </div>
    </dl>
    <small class="muted">
      "A bid is firm. Accepting yours makes the deal, and {isolated(bid.bidder.name)}'s is accepted with it."
      " Nobody else is told that you're carrying it."
      if has_own { " This ends the bid that you have waiting." }
    </small>
    <button>"Carry it"</button>
  </form>
}
