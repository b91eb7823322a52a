import test_tabs { BrowserTab, css, open_tab }
import server/scenarios { TestClient, anonymous, becomes_true, checkpoint, wait }
import ./arrivals {
  address_of, join_by_form, joined, joined_as, mailed_code, sign_in_by_form, signed_in,
}
import ./browser { in_chromium }
import ./main { play }
import ./wharf { arrives, introduce }

with scenarios

fn names_known_to(person: TestClient) -> List<Text> {
  person.send(Server.contacts.list()).map(contact => copy contact.name)
}

test "a newcomer has no contacts, and a sign-out clears every tab" with test_tabs {
  play(() => {
    tab = open_tab("/contacts")
    join_by_form(tab, "ann")
    expect tab.is_visible("No contacts yet")
    open_tab("/contacts").click("Sign out")
    expect tab.is_visible("Sign in") and not tab.is_visible("No contacts yet")
    expect anonymous().send(Server.contacts.list()) fails e and e.kind is :signed_out
  })
}

test "one person asks, the other accepts, and either can end it" with test_tabs {
  play(() => {
    ann = joined("ann").open_tab("/contacts")
    ann.type("Their email", "Bo@Example.com")
    ann.click("Ask")
    expect ann.texts(css(".asked li div")) == ["bo@example.com"]

    // Bo only joins now, and finds the request waiting.
    bo = joined("bo").open_tab("/contacts")
    expect bo.texts(css(".new-count")) == ["1 new"] and ann.count(css(".new-count")) == 0
    bo.click("Accept ann")
    expect bo.texts(css(".contacts small")) == ["ann@example.com"]
    expect becomes_true(2s, () => ann.texts(css(".contacts small")) == ["bo@example.com"])
    expect ann.count(css(".asked li")) == 0

    wait(1s)
    bo.click("Remove ann")
    bo.click("Remove contact")
    expect becomes_true(2s, () => ann.is_visible("No contacts yet"))
  })
}

test "a request that's been declined or canceled can't be accepted" {
  play(() => {
    (ann, bo) = (joined("ann"), joined("bo"))
    ann.send(Server.contacts.ask(address_of("bo")))
    ann_id = copy bo.send(Server.contacts.requests()).received[0].id
    if each(true, false) {
      bo.send(Server.contacts.decline(ann_id))
    } else {
      ann.send(Server.contacts.cancel("bo@example.com"))
    }

    expect bo.send(Server.contacts.accept(ann_id)) fails e
      and e.message == "That request is no longer waiting."
    expect names_known_to(ann).is_empty() and ann.send(Server.contacts.requests()).sent.is_empty()
  })
}

test "two people who ask each other become contacts, and are listed by name" {
  play(() => {
    (ann, bo, cy) = (arrives("ann"), arrives("bo"), arrives("Cy"))
    introduce(ann, cy)
    introduce(bo, ann)
    expect names_known_to(ann.client) == ["bo", "Cy"] and names_known_to(bo.client) == ["ann"]
    expect ann.client.send(Server.contacts.ask(address_of("bo"))) fails e
      and e.message == "They're already one of your contacts."
    expect ann.client.send(Server.contacts.ask(address_of("ann"))) fails e
      and e.message == "That's your own address."
  })
}

test "nobody has more than 50 requests waiting" {
  play(() => {
    ann = joined("ann")
    for number in 1..=50 { ann.send(Server.contacts.ask(address_of("friend{number}"))) }
    ann.send(Server.contacts.ask(address_of("friend50")))
    expect ann.send(Server.contacts.ask(address_of("bo"))) fails e and e.message.contains("50")
  })
}

// ## Addresses that aren't ASCII

test "zoë can be asked, and the asker can't tell her from zoé, who has no account" with test_tabs {
  play(() => {
    (ann, zoe) = (joined("ann"), joined("zoë"))
    tab = in_chromium(ann.open_tab("/contacts"))
    for address in ["zoé@example.com", "zoë@example.com"] {
      tab.type("Their email", address)
      tab.click("Ask")
    }

    expect tab.texts(css(".asked li div")) == ["zoé@example.com", "zoë@example.com"]
    zoe.open_tab("/contacts").click("Accept ann")
    expect names_known_to(ann) == ["zoë"] and names_known_to(zoe) == ["ann"]
  })
}

test "each form for an account takes such an address too" with test_tabs {
  play(() => {
    tab = in_chromium(open_tab("/"))
    join_by_form(tab, "zoë")
    tab.click("Sign out")
    sign_in_by_form(tab, "zoë", "a-password")
    tab.click("Sign out")

    since = checkpoint()
    tab.visit("/forgot-password")
    tab.type("Email", "zoë@example.com")
    tab.press("enter")
    _ = mailed_code("zoë@example.com", since)

    office = signed_in("admin").open_tab("/account")
    office.click("People")
    office.type("Their name", "zoé")
    office.type("Their email", "zoé@example.com")
    office.click("Invite")
    _ = mailed_code("zoé@example.com", since)
  })
}

// Has Ann ask for this address, and returns the names of those who then find her request.
fn who_is_asked(ann: BrowserTab, address: Str, members: [(Text, TestClient)]) -> List<Text> {
  ann.type("Their email", address)
  ann.click("Ask")
  asked = members.filter(((_, member)) => member.send(Server.contacts.requests()).received.size > 0)
  ann.click(css(".asked button"))
  asked.map(((name, _)) => copy name)
}

// Lower case, or a comparison that ignores case, would take several of these for each other.
test "whatever address someone joins with, asking for it reaches them and nobody else"
    with test_tabs {
  names = [
    "o'neil", "a.b", "a+b", "zoe", "zoë", "ÉLISE", "rene\u{301}e", "محمد", "海", "🚢", "Νίκος",
    "İpek", "i\u{307}pek", "ipek", "ıpek", "straße", "strasse",
  ]

  play(() => {
    (ann, members) = (joined("ann").open_tab("/contacts"), names.map(it => (Text(it), joined(it))))
    for name in names {
      expect who_is_asked(ann, "{name}@example.com", members) == [name]
    }
  })
}

test "an address is found however it's spelled, but not by a sign that only looks like a letter" {
  (name, domain, asked, is_found) = each(
    ("zoë", "example.com", "ZOË@Example.com", true),
    ("ZOË", "example.com", "zoe\u{308}@example.com", true),
    ("νίκος", "example.com", "ΝΊΚΟΣ@example.com", true),
    ("zoë", "müller.de", "zoë@xn--mller-kva.de", true),
    ("bo", "xn--mller-kva.de", "bo@MÜLLER.de", true),
    ("\u{212A}im", "example.com", "\u{212A}im@example.com", true),
    ("\u{212A}im", "example.com", "kim@example.com", false),
    ("ſam", "example.com", "sam@example.com", false),
    ("zoë", "xn--i-7iq.ws", "zoë@i❤.ws", true),
    ("zoë", "ｅxample.com", "zoë@example.com", false),
  )

  play(() => {
    (ann, member) = (joined("ann"), joined_as(name, "{name}@{domain}"))
    ann.send(Server.contacts.ask(asked))
    received = member.send(Server.contacts.requests()).received
    expect received.size == if is_found { 1 } else { 0 }
    if not is_found { return }

    expect member.send(Server.contacts.ask(asked)) fails e and e.message.contains("your own")
    member.send(Server.contacts.accept(received[0].id))
    expect ann.send(Server.contacts.ask(asked)) fails e and e.message.contains("already one")
  })
}

test "what couldn't join can't be asked for" {
  play(() => {
    ann = joined("ann")
    for text in [Text(""), "bo", "bo@", "b o@example.com", "{"ë".repeat(33)}@example.com"] {
      expect ann.send(Server.contacts.ask(text)) fails e
        and e.message == "This must be an email address, such as ann@example.com."
    }
  })
}
