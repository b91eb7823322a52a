// The form in which a captain offers their space.
import router
import widgets/combobox { Option }
import ../../share/money { currency }
import ./contact_picker { ContactPicker }
import ./layout { Empty, Field }
import ./shell { Shell }
import ../../src/contacts
import ../../src/offers

view PostScreen() at "/post" in Shell {
  live contacts = await Server.contacts.list()
  var chosen: List<Option> = []

  <title>"Post an offer"</title>
  <hgroup>
    <h1>"Post an offer"</h1>
    <p>
      "Whoever takes the space, and however many brokers it passes through, you get your price."
    </p>
  </hgroup>
  if @contacts.is_empty() {
    <Empty title="You need a contact first">
      <p>"An offer only goes to the people that you choose."</p>
      <a href="/contacts">"Add your contacts"</a>
    </Empty>
  } else {
    <form
      class="card long-form"
      on.submit={
        // allow(unchecked-edit): The form starts blank, and shows nothing that is saved.
        id = await Server.offers.post(form)
        router.push("/offers/{id}")
      }
    >
      <div class="pair">
        <Field label="Destination" name="destination" required autofocus/>
        <Field label="Sails" name="sails_at" type="datetime-local" required/>
        <Field label="Space, in tonnes" name="tonnes" inputmode="numeric" required/>
        <Field
          label="Your price for all of it, in {currency}"
          name="price"
          inputmode="decimal"
          required
        />
      </div>
      <div>
        <label>
          "Details"
          <textarea
            name="details"
            dir="auto"
            placeholder="Dry hold, under cover. No livestock."
          ></textarea>
        </label>
        <small class="muted">
          "Everyone down the chain reads this, so leave out your name and your boat's."
        </small>
      </div>
      <ContactPicker contacts={@contacts} chosen={edit @chosen}/>
      <footer>
        <button class="primary">"Post and send"</button>
        <button type="button" class="ghost" on.click={router.push("/")}>"Cancel"</button>
      </footer>
    </form>
  }
}
