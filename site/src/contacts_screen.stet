// A person's own contacts, and the requests that they've sent and received.
import avatar { Avatar }
import widgets/dialog
import ../../src/contacts { Contact }
import ./layout { EmailField, Empty }
import ./shell { Shell }
import ./writing { isolated }

view ContactsScreen() at "/contacts" in Shell {
  live everyone = await Server.contacts.list()
  live requests = await Server.contacts.requests()

  <title>"Contacts"</title>
  <hgroup>
    <h1>"Contacts"</h1>
    <p>"Offers only travel between contacts. Nobody else can see this list."</p>
  </hgroup>
  <div class="with-aside">
    <div class="stack">
      if not @requests.received.is_empty() {
        <section class="card stack notable">
          <h2>"Asking to be your contact"</h2>
          <ul class="list requests">
            for asker in @requests.received { <RequestRow asker={asker}/> }
          </ul>
        </section>
      }
      <div class="card">
        if @everyone.is_empty() {
          <Empty title="No contacts yet">
            <p>"Ask a captain, a broker or a trader that you know, by their email address."</p>
          </Empty>
        } else {
          <ul class="list contacts">
            for contact in @everyone { <ContactRow contact={contact}/> }
          </ul>
        }
      </div>
    </div>
    <AskCard waiting={@requests.sent}/>
  </div>
}

view Who(contact: Contact) {
  <Avatar name={contact.name}/>
  <div>{isolated(contact.name)}<small class="address">{contact.email}</small></div>
}

view RequestRow(asker: Contact) {
  <li>
    <Who contact={asker}/>
    <span class="row answers">
      <button aria-label="Accept {asker.name}" on.click={await Server.contacts.accept(asker.id)}>
        "Accept"
      </button>
      <button
        class="ghost"
        aria-label="Decline {asker.name}"
        on.click={await Server.contacts.decline(asker.id)}
      >
        "Decline"
      </button>
    </span>
  </li>
}

view ContactRow(contact: Contact) {
  fn remove() {
    is_sure = await dialog.confirm(
      "Remove {isolated(contact.name)}?",
      detail: "The open offers between you are taken back, both ways. Your deals stay.",
      accept: "Remove contact",
      is_destructive: true,
    )

    if is_sure { await Server.contacts.remove(contact.id) }
  }

  <li>
    <Who contact={contact}/>
    <button class="ghost small" aria-label="Remove {contact.name}" on.click={await remove()}>
      "Remove"
    </button>
  </li>
}

view AskCard(waiting: [Text]) {
  <section class="card stack">
    <h2>"Add a contact"</h2>
    <form
      novalidate
      on.submit={
        await Server.contacts.ask(form)
        form.reset()
      }
    >
      <EmailField label="Their email" autocomplete="off" data-never-store=""/>
      <small class="muted">
        "They'll find your request here when they sign in, even if they haven't joined yet."
      </small>
      <button class="primary">"Ask"</button>
    </form>
    if not waiting.is_empty() {
      <h3>"Waiting for an answer"</h3>
      <ul class="list asked">
        for email in waiting {
          <li>
            <div class="address">{email}</div>
            <button
              class="ghost small"
              aria-label="Cancel the request to {email}"
              on.click={await Server.contacts.cancel(email)}
            >
              "Cancel"
            </button>
          </li>
        }
      </ul>
    }
  </section>
}
