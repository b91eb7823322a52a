// An open offer's price, with what this person can decide about it.
import avatar { Avatar }
import calls
import widgets/dialog
import ../../share/money { Price }
import ../../src/listing { Listing, Quote }
import ../../src/offer { Space }
import ./figures { Amount }
import ../../src/offers

pub view QuoteCard(quote: Quote, space: Space) {
  live decision = calls.deciding_on(quote)

  fn accept() {
    is_sure = await dialog.confirm(
      "Take {figures.headline(space)}?",
      detail: "You'll owe {quote.seller.name} {figures.amount(quote.price)}. This can't be undone.",
      accept: "Accept",
    )

    if is_sure { await Server.offers.accept(@decision.seen) }
  }

  <section class="card stack notable">
    <BigPrice label="Your best price" price={quote.price} space={space}/>
    <p class="row"><Avatar name={quote.seller.name}/>"From {quote.seller.name}"</p>
    <button class="primary" on.click={await accept()}>"Accept this offer"</button>
    <small class="muted">"The first to accept gets the space."</small>
  </section>
}

pub view CaptainCard(listing: Listing, price: Price) {
  <section class="card stack notable">
    <BigPrice label="Your price" price={price} space={listing.space}/>
  </section>
}

view BigPrice(label: Str, price: Price, space: Space) {
  <div class="big-price">
    <h2>{label}</h2>
    <Amount value={price}/>
    <small class="muted">{figures.per_tonne(price, space)}</small>
  </div>
}
