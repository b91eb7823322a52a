// Chooses the contacts that an offer goes to. A form reads their ids as `to`.
import text_search
import widgets/combobox { MultiSelect, Option }
import ../../src/contacts { Contact }
import ./writing { isolated }

pub view ContactPicker(contacts: [Contact], edit chosen: List<Option>) {
  var search = ""
  live found = contacts.filter(it => text_search.contains("{it.name} {it.email}", @search))

  <fieldset name="to" class="picker">
    <div class="row">
      <label for="recipients">"Send to"</label>
      if contacts.size > 1 {
        <button type="button" class="link end" on.click={@chosen = contacts.map(as_option)}>
          "Choose all {contacts.size}"
        </button>
      }
    </div>
    <MultiSelect
      id="recipients"
      name="to"
      data-never-store=""
      placeholder="Type or choose a name"
      no_options="No other contact matches"
      chosen={@chosen}
      options={@found.map(as_option)}
      on.search={@search = value}
      on.change={@chosen = value}
    >
      view row(option) {
        <span>{option.label}</span>
        <small class="muted address">
          {contacts.first_where(it => it.id == option.value)?.email else ""}
        </small>
      }
    </MultiSelect>
  </fieldset>
}

fn as_option(contact: Contact) -> Option {
  Option { value: contact.id, label: isolated(contact.name) }
}
