// One offer's card on the board.
import avatar { Avatar }
import ../../share/money { Price }
import ../../src/listing { Listing }
import ../../src/offer { Space }
import ./figures { Amount, Sailing }
import ./writing { isolated }

pub view Ticket(listing: Listing, has_bids: Bool) {
  live space = listing.space
  live paused = listing.sent.count(sent => sent.is_paused)

  <li class="card ticket" class.closed={listing.standing is :gone(_)}>
    <div class="voyage">
      <h2><a href="/offers/{listing.id}">{isolated(@space.destination)}</a></h2>
      <span class="badge">{figures.tonnes(@space)}</span>
      <p class="muted">
        <Sailing at={@space.sails_at}/>
      </p>
    </div>
    if has_bids { <p class="status warning bids">"Bids waiting for you"</p> }
    match listing.standing {
      :offered(quote) => {
        <Fare price={quote.price} space={@space}/>
        <footer>
          <Avatar name={quote.seller.name}/>
          <span class="source">"From {isolated(quote.seller.name)}"</span>
          if @paused > 0 {
            <span class="badge warning end">"{@paused.with_noun("pass", "passes")} paused"</span>
          } else if not listing.sent.is_empty() {
            <span class="reach end">
              <span class="badge primary">"Sent to {listing.sent.size}"</span>
              <small class="muted opened">"{listing.opened_count} opened"</small>
            </span>
          }
        </footer>
      }
      :selling(price) => {
        <Fare price={price} space={@space}/>
        <footer>
          <span class="source">"Sent to {listing.sent.size.with_noun("contact", "contacts")}"</span>
          <small class="muted opened end">"{listing.opened_count} opened"</small>
        </footer>
      }
      :dealt(_) => <footer><span class="status success">"Your deal"</span></footer>
      :gone(ending) => <footer><span class="status">{figures.ending_label(ending)}</span></footer>
    }
  </li>
}

view Fare(price: Price, space: Space) {
  <p class="fare">
    <Amount value={price}/><span class="muted">{figures.per_tonne(price, space)}</span>
  </p>
}
