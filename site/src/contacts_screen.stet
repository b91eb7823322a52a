// A person's own contacts.
import avatar { Avatar }
import ../../src/contacts
import ./layout { Empty }
import ./shell { Shell }

view ContactsScreen() at "/" in Shell {
  live everyone = await Server.contacts.list()

  <title>"Contacts"</title>
  <h1>"Contacts"</h1>
  if @everyone.is_empty() {
    <Empty title="No contacts yet"><p>"Offers only travel between contacts."</p></Empty>
  }
  <ul class="list">
    for contact in @everyone {
      <li><Avatar name={contact.name}/><div>{contact.name}<small>{contact.email}</small></div></li>
    }
  </ul>
}
