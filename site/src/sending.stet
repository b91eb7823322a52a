// Sending an offer on, and the list of those that it's been sent to.
import avatar { Avatar }
import calls
import locale
import widgets/combobox { Option }
import widgets/dialog
import widgets/toasts
import ../../share/money { currency, Commission, Price }
import ../../src/contacts { Contact }
import ../../src/listing { Listing, Opening, Quote, Sent }
import ../../src/offers
import ./contact_picker { ContactPicker }
import ./figures { Amount }
import ./writing { isolated }

// Sending lapses the bids that are waiting for the sender, so they're asked first if there are any.
fn is_sure_to_send(bid_count: Int) -> Bool {
  bid_count == 0
    or await dialog.confirm(
      "Send it, and let {bid_count.with_noun("bid", "bids")} lapse?",
      detail: "Sending this offer to anyone, even again, lapses every bid that's waiting for you.",
      accept: "Send anyway",
    )
}

// A broker's form.
pub view PassOnCard(quote: Quote, contacts: [Contact], bid_count: Int) {
  live others = contacts.filter(contact => contact.id != quote.seller.id)

  <section class="card stack">
    <hgroup>
      <h2>"Pass it on"</h2>
      <p>
        "Your contacts see one price, from you. They aren't told your commission, or that it came from {isolated(quote.seller.name)}."
      </p>
    </hgroup>
    if @others.is_empty() {
      <p>"You have nobody else to pass it to. " <a href="/contacts">"Add a contact"</a></p>
    } else {
      <PassOnForm id={quote.offer_id} cost={quote.price} contacts={@others} bid_count={bid_count}/>
    }
  </section>
}

view PassOnForm(id: Str, cost: Price, contacts: [Contact], bid_count: Int) {
  var is_fixed = false
  var amount: Price? = none
  var rate: money.Percent? = none
  var chosen: List<Option> = []
  live fixed = @amount.map(it => Commission.fixed(it))
  live percent = @rate.map(it => Commission.percent(it))
  live decision = calls.deciding_on(some(cost))

  fn pass_on(commission: Commission, to: List<Text>) {
    if not await is_sure_to_send(bid_count) { return }
    await Server.offers.send(id, @decision.seen, commission, to)
    toasts.show("Passed on.", kind: :success)
    @chosen = []
  }

  // allow(unchecked-edit): The form starts blank, and shows nothing that is saved.
  <form class="pass-on" on.submit={await pass_on(form)}>
    <div class="commission">
      <KindSwitch is_fixed={edit @is_fixed}/>
      if @is_fixed {
        <div>
          <label>
            "Your commission, in {currency}"
            <input name="commission.fixed" inputmode="decimal" value={edit @amount} required/>
          </label>
        </div>
      } else {
        <div>
          <label>
            "Your commission, in percent"
            <input name="commission.percent" inputmode="decimal" value={edit @rate} required/>
          </label>
        </div>
      }
    </div>
    <Reckoning cost={cost} commission={if @is_fixed { @fixed } else { @percent }}/>
    <ContactPicker contacts={contacts} chosen={edit @chosen}/>
    <button>"Pass it on"</button>
  </form>
}

view KindSwitch(edit is_fixed: Bool) {
  <div class="segmented" role="group" aria-label="Kind of commission">
    <button type="button" aria-pressed={not @is_fixed} on.click={@is_fixed = false}>
      "Percent"
    </button>
    <button type="button" aria-pressed={@is_fixed} on.click={@is_fixed = true}>"Fixed"</button>
  </div>
  <input type="hidden" name="commission" value={if @is_fixed { "fixed" } else { "percent" }}/>
}

view Reckoning(cost: Price, commission: Commission?) {
  <dl class="reckoning" aria-live="polite">
    <div><dt>"Offered to you"</dt><dd><Amount value={cost}/></dd></div>
    <div>
      <dt>"You earn"</dt>
      <dd>
        if commission is some(added) { <Amount value={added.fee(cost)}/> } else { "–" }
      </dd>
    </div>
    <div>
      <dt>"They're asked"</dt>
      <dd>
        if commission?.added_to(cost) is some(price) { <Amount value={price}/> } else { "–" }
      </dd>
    </div>
  </dl>
}

// A captain's form, which has no commission.
pub view SendToMoreCard(listing: Listing, contacts: [Contact], bid_count: Int) {
  var chosen: List<Option> = []
  live others = contacts.filter(contact => not listing.sent.any(sent => sent.to.id == contact.id))

  fn send(to: List<Text>) {
    if not await is_sure_to_send(bid_count) { return }

    // allow(unchecked-edit): A captain has no price to have seen.
    await Server.offers.send(listing.id, calls.Seen.of(none), none, to)
    toasts.show("Sent.", kind: :success)
    @chosen = []
  }

  if not @others.is_empty() {
    // allow(unchecked-edit): The form starts blank, and shows nothing that is saved.
    <form class="card" on.submit={await send(form)}>
      <h2>"Tell more people"</h2>
      <ContactPicker contacts={@others} chosen={edit @chosen}/>
      <button>"Send"</button>
    </form>
  }
}

pub view SentCard(listing: Listing, opened: [Opening], bid_count: Int) {
  live times = Map.of(opened, it => (copy it.contact_id, it.at))
  live quote = if listing.standing is :offered(offered) { offered } else { none }

  if not listing.sent.is_empty() {
    <section class="card stack">
      <h2>"You've sent it to"</h2>
      <ul class="list sent">
        for sent in listing.sent key sent.to.id {
          <SentRow
            id={listing.id}
            sent={sent}
            opened_at={@times.get(sent.to.id)}
            quote={@quote}
            bid_count={bid_count}
          />
        }
      </ul>
      <small class="muted">
        "Each may accept it or pass it on, and you won't see to whom."
        if not listing.is_own {
          " A pass is paused while your price is over its limit."
          " To change a commission, pass it to that contact again."
        }
      </small>
    </section>
  }
}

// A captain has no quote.
view SentRow(id: Str, sent: Sent, opened_at: Moment?, quote: Quote?, bid_count: Int) {
  fn take_back() {
    is_sure = await dialog.confirm(
      "Take it back from {isolated(sent.to.name)}?",
      detail: "Neither they nor their contacts will be able to accept it through you.",
      accept: "Take it back",
    )

    if is_sure { await Server.offers.take_back(id, sent.to.id) }
  }

  <li>
    <Avatar name={sent.to.name}/>
    <div>
      <span class="who">{isolated(sent.to.name)}</span>
      if sent.commission is some(commission) {
        <small>
          if sent.is_paused { "You'd earn " } else { "You earn " }
          "{figures.amount(sent.fee)} ({figures.rate(commission)})"
        </small>
      }
      if sent.limit is some(limit) and not sent.is_paused {
        <small class="limit">"Limit: {figures.amount(limit)}"</small>
      }
    </div>
    if sent.price is some(price) {
      <Amount value={price}/>
    } else {
      <span class="badge warning">"Too high to offer"</span>
    }
    <button
      class="ghost small"
      aria-label="Take back from {sent.to.name}"
      on.click={await take_back()}
    >
      "Take back"
    </button>
    <small class="mark">
      <span class="status" class.success={opened_at is not none}>
        if opened_at is some(at) { "Opened {locale.date_time(at)}" } else { "Not opened yet" }
      </span>
    </small>
    if sent.is_paused and quote is some(own) {
      <Pause sent={sent} quote={own} bid_count={bid_count}/>
    }
  </li>
}

// Sending it again agrees to the broker's present price, so that's beside the button.
view Pause(sent: Sent, quote: Quote, bid_count: Int) {
  live decision = calls.deciding_on(some(quote.price))

  fn send_again() {
    if not await is_sure_to_send(bid_count) { return }
    await Server.offers.send(quote.offer_id, @decision.seen, sent.commission, [copy sent.to.id])
  }

  <p class="alert warning pause">
    <span>
      <strong>"Paused. "</strong>
      if sent.limit is some(limit) {
        "Its limit is {figures.amount(limit)}, and your price is now {figures.amount(quote.price)}."
      } else {
        "It was sent before passes had limits. Your price is {figures.amount(quote.price)}."
      }
      if sent.to.id == quote.seller.id { " It can't go back to whoever is offering it to you." }
    </span>
    if sent.to.id != quote.seller.id and sent.price is not none {
      <button class="small" aria-label="Send again to {sent.to.name}" on.click={await send_again()}>
        "Send again"
      </button>
    }
  </p>
}
