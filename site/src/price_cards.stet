// An open offer's price, with what this person can decide about it.
import avatar { Avatar }
import ../../share/money { Price }
import ../../src/listing { Listing, Quote }
import ../../src/offer { Space }
import ./figures { Amount }

pub view QuoteCard(quote: Quote, space: Space) {
  <section class="card stack notable">
    <BigPrice label="Your best price" price={quote.price} space={space}/>
    <p class="row"><Avatar name={quote.seller.name}/>"From {quote.seller.name}"</p>
  </section>
}

pub view CaptainCard(listing: Listing, price: Price) {
  <section class="card stack notable">
    <BigPrice label="Your price" price={price} space={listing.space}/>
  </section>
}

view BigPrice(label: Str, price: Price, space: Space) {
  <div class="big-price">
    <h2>{label}</h2>
    <Amount value={price}/>
    <small class="muted">{figures.per_tonne(price, space)}</small>
  </div>
}
