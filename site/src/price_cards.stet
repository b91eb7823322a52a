// An open offer's price, with what this person can decide about it.
import avatar { Avatar }
import calls
import editing { Draft }
import widgets/dialog
import ../../share/money { currency, Price }
import ../../src/listing { Listing, Quote }
import ../../src/offer { Space }
import ./figures { Amount }
import ./layout { Field }
import ./writing { isolated }
import ../../src/offers

pub view QuoteCard(quote: Quote, space: Space) {
  live decision = calls.deciding_on(quote)

  fn accept() {
    is_sure = await dialog.confirm(
      "Take {figures.headline(space)}?",
      detail: "You'll owe {isolated(quote.seller.name)} {figures.amount(quote.price)}. This can't be undone.",
      accept: "Accept",
    )

    if is_sure { await Server.offers.accept(@decision.seen) }
  }

  <section class="card stack notable">
    <BigPrice label="Your best price" price={quote.price} space={space}/>
    <p class="row"><Avatar name={quote.seller.name}/>"From {isolated(quote.seller.name)}"</p>
    <button class="primary" on.click={await accept()}>"Accept this offer"</button>
    <small class="muted">"The first to accept gets the space."</small>
  </section>
}

pub view CaptainCard(listing: Listing, price: Price) {
  var is_editing = false

  fn withdraw() {
    is_sure = await dialog.confirm(
      "Withdraw this offer?",
      detail: "Nobody will be able to accept it, wherever it has been passed. This can't be undone.",
      accept: "Withdraw it",
      is_destructive: true,
    )

    if is_sure { await Server.offers.withdraw(listing.id) }
  }

  <section class="card stack notable">
    <BigPrice label="Your price" price={price} space={listing.space}/>
    if @is_editing {
      <PriceEditor id={listing.id} price={price} on.close={@is_editing = false}/>
    } else {
      <div class="row">
        <button on.click={@is_editing = true}>"Change price"</button>
        <button class="ghost danger" on.click={await withdraw()}>"Withdraw"</button>
      </div>
    }
  </section>
}

view PriceEditor(id: Text, price: Price, on.close) {
  var draft = Draft.of(price)

  <form
    edits={edit @draft}
    key={id}
    on.submit={
      await Server.offers.set_price(id, form)
      on.close()
    }
  >
    <Field
      label="New price, in {currency}"
      inputmode="decimal"
      value={edit @draft}
      required
      autofocus
    />
    <small class="muted">
      "A fall moves every price down the chain. A rise pauses brokers' passes until they agree to it."
    </small>
    <footer>
      <button class="primary">"Save"</button>
      <button type="button" class="ghost" on.click={on.close()}>"Cancel"</button>
    </footer>
  </form>
}

view BigPrice(label: Str, price: Price, space: Space) {
  <div class="big-price">
    <h2>{label}</h2>
    <Amount value={price}/>
    <small class="muted">{figures.per_tonne(price, space)}</small>
  </div>
}
