// Accounts whose domain can be spelled in two ways, as müller.de is also xn--mller-kva.de.
import tasks
import test_tabs { BrowserTab, css, open_tab }
import unicode
import server/members
import server/rules
import server/saved_state
import server/scenarios { anonymous, becomes_true, checkpoint, kill, run_command, start, wait }
import server/store
import ./account
import ./arrivals { asks_to_join, joined, joined_as, mailed_code, signed_in }
import ./browser { in_chromium }
import ./contacts
import ./main { play, play_beside }
import ./people
import ./reset
import ./state { Profile, store_options }

with scenarios, test_tabs

const refused = "Those details don't match an account."

// Signs in by the form, and returns whose account that opened, or the refusal.
fn who_signs_in(tab: BrowserTab, email: Str, password: Str = "a-password") -> Text {
  if not tab.is_visible("Sign in") or tab.is_visible(refused) { tab.visit("/") }
  tab.type("Email", email)
  tab.type("Password", password)
  tab.click("Sign in")

  // After several wrong passwords, the answer is held back.
  expect becomes_true(10s, () => tab.is_visible(refused) or tab.is_visible("Sign out"))
  if tab.is_visible(refused) { return refused }
  name = copy tab.texts(css(".me .wide-only"))[0]
  tab.click("Sign out")
  name
}

fn account_count() -> Int { signed_in("admin").send(Server.people.list()).size }

test "either spelling signs in, and gets a link to reset the password" {
  set_time_limit(2m)
  (name, saved) = each(("mu", "müller.de"), ("nu", "xn--mller-kva.de"))
  typed = "{name}@{each("müller.de", "xn--mller-kva.de")}"
  play(() => {
    _ = joined_as(name, "{name}@{saved}")
    tab = in_chromium(open_tab("/"))
    expect who_signs_in(tab, typed) == name

    since = checkpoint()
    tab.visit("/forgot-password")
    tab.type("Email", typed)
    tab.click("Send a link")
    code = mailed_code("{name}@xn--mller-kva.de", since)
    anonymous().send(Server.reset.set_password(code, "another-password"))
    expect who_signs_in(tab, typed, "another-password") == name
  })
}

test "the other spelling can't join or be invited again" {
  set_time_limit(2m)
  (saved, typed) = each(("müller.de", "xn--mller-kva.de"), ("xn--mller-kva.de", "müller.de"))
  play(() => {
    _ = joined_as("mu", "mu@{saved}")
    (tab, since) = (in_chromium(open_tab("/")), checkpoint())
    tab.click("Create an account")
    tab.type("Email", "mu@{typed}")
    tab.type("Name", "mu")
    tab.type("Password", "another-password")
    tab.click("Join")
    tab.type("Code", mailed_code("mu@xn--mller-kva.de", since))
    tab.click("Join")
    expect tab.is_visible("That email address already has an account. If it's yours, sign in.")

    office = signed_in("admin").open_tab("/people")
    office.type("Their name", "mu")
    office.type("Their email", "mu@{typed}")
    office.click("Invite")
    expect office.is_visible("That name or email address already has an account.")
    expect account_count() == 2
  })
}

test "an admin whom the settings add at an international domain can sign in" {
  play(() => {
    start(["ADMIN_EMAIL=admin@müller.de"])
    tab = in_chromium(open_tab("/"))
    expect who_signs_in(tab, each("admin@müller.de", "admin@xn--mller-kva.de")) == "Harbor master"
  })
}

// Each pair is one domain. Some differ only by a letter that a browser would change.
const domains = [
  ("müller.de", "xn--mller-kva.de"),
  ("muller.de", "MULLER.DE"),
  ("straße.de", "xn--strae-oqa.de"),
  ("strasse.de", "Strasse.de"),
  ("σας.gr", "xn--mxa8ab.gr"),
  ("مثال.إختبار", "xn--mgbh0fb.xn--kgbechtv"),
  ("BU\u{308}CHER.xn--p1ai", "xn--bcher-kva.рф"),
  ("i❤.ws", "xn--i-7iq.ws"),
]

// They all have one password, so only the address can tell their accounts apart.
test "whoever types their own address is signed in to their own account, and never to another's" {
  set_time_limit(5m)
  (mailbox, is_saved_first) = (each("a", "zoë"), each(true, false))
  play(() => {
    for i, (first, second) in domains {
      _ = joined_as("owner {i}", "{mailbox}@{if is_saved_first { first } else { second }}")
    }

    tab = in_chromium(open_tab("/"))
    for i, (first, second) in domains {
      expect who_signs_in(tab, "{mailbox}@{first}") == "owner {i}"
      expect who_signs_in(tab, " {mailbox}@{second} ") == "owner {i}"
    }
  })
}

test "two people who join under the two spellings at once make one account" {
  is_together = each(true, false)
  play(() => {
    (one, other) = (asks_to_join("mu", "mu@müller.de"), asks_to_join("mu", "mu@xn--mller-kva.de"))
    (first, second) = if is_together {
      tasks.all(() => one.send(), () => other.send())
    } else {
      (one.send(), other.send())
    }

    expect [first, second].count(reply => reply.status() == 200) == 1 and account_count() == 2
    expect [first, second].any(reply => reply.contains("already has an account"))
  })
}

test "an invitation is the same one under either spelling" {
  play(() => {
    admin = signed_in("admin")
    admin.send(Server.people.invite("mu", "mu@müller.de", :member))
    wait(1m)
    expect asks_to_join("mu", "mu@xn--mller-kva.de").send().contains("You've already been invited.")

    since = checkpoint()
    admin.send(Server.people.invite("Mu", "mu@xn--mller-kva.de", :member))
    code = mailed_code("mu@xn--mller-kva.de", since)
    anonymous().send(Server.reset.set_password(code, "a-password"))
    expect who_signs_in(open_tab("/"), "mu@müller.de") == "Mu" and account_count() == 2
  })
}

test "spaces around an address don't stop anyone from joining or being invited" {
  play(() => {
    signed_in("admin").send(Server.people.invite("nu", " nu@müller.de ", :member))
    wait(1m)
    expect asks_to_join("mu", " mu@müller.de ").send().status() == 200 and account_count() == 3
  })
}

test "spaces around an address don't stop a link to reset its password" {
  play(() => {
    (_, since) = (joined_as("mu", "mu@müller.de"), checkpoint())
    anonymous().send(Server.reset.send_link(each(" mu@müller.de ", " mu@xn--mller-kva.de ")))
    _ = mailed_code("mu@xn--mller-kva.de", since)
  })
}

test "the settings add no admin under the other spelling of a member's address" {
  play(() => {
    _ = joined_as("mu", "mu@müller.de")
    start(["ADMIN_EMAIL=mu@xn--mller-kva.de"])
    expect who_signs_in(open_tab("/"), "mu@xn--mller-kva.de") == "mu" and account_count() == 2
  })
}

// If only an account's spellings shared a count, the wait would show that there is one.
test "wrong passwords under one spelling slow down the other, whether or not there's an account" {
  play(() => {
    if each(true, false) { _ = joined_as("mu", "mu@müller.de") }
    for _ in 0..6 {
      _ = anonymous().post_call(Server.account.sign_in("mu@müller.de", "a-guess!"))
    }

    began = Clock.now()
    _ = anonymous().post_call(Server.account.sign_in("mu@xn--mller-kva.de", "a-guess!"))
    expect Clock.now() - began >= 1s
  })
}

// ## Accounts that were made before the two spellings were one address

type EarlierState { profiles: store.Table<Text, Profile> = store.Table() }

EarlierState is store.Tables

EarlierState is saved_state.Stored {
  keeps_members = true
  keeps_jobs = true

  fn rules(_before: EarlierState, _after: EarlierState, edit _tx: saved_state.Tx) {}
}

const earlier_database = saved_state.Database<EarlierState>.new()

const earlier_accounts = [
  ("mu", "mu@müller.de"),
  ("mu again", "mu@xn--mller-kva.de"),
  ("eszett", "a@straße.de"),
  ("double s", "a@strasse.de"),
]

// Saves those accounts and İpek's, each with a password of its own.
fn save_earlier_accounts() {
  with saved_state.Store = earlier_database.open(store_options) {
    for (name, email) in earlier_accounts[..] + [("ipek", "İpek@müller.de")] {
      password = members.hash_password("{name}'s password", earlier_database)
      earlier_database.change(rules.no_caller(), (db, tx) => {
        member = members.add_account(edit tx, email, password, earlier_database)
        members.confirm_address(
          edit tx,
          member.id,
          email,
          members.allowed_by_app(),
          earlier_database,
        )
        db.profiles.put(member.id, Profile { name, email: unicode.lower(email) })
      })
    }
  }
}

fn earlier_release(_name: Str) -> u8 {
  save_earlier_accounts() catch e { panic("{e}") }
  0
}

fn play_on_earlier_data(scene: fn()) {
  play_beside(earlier_release, () => {
    kill()
    expect run_command("DATA=earlier", program: "earlier release").exit_code == 0
    start(["DATA=earlier"])
    scene()
  })
}

test "accounts under both spellings stay, and each is reached only by its own" {
  set_time_limit(2m)
  play_on_earlier_data(() => {
    tab = in_chromium(open_tab("/"))
    for (name, email) in earlier_accounts {
      for (other, _) in earlier_accounts {
        expect who_signs_in(tab, email, "{other}'s password")
          == if other == name { name } else { refused }
      }
    }
  })
}

test "an account is found even if its profile was saved in a lower case that's another address" {
  play_on_earlier_data(() => {
    (tab, email) = (open_tab("/"), each("İpek@müller.de", "İpek@xn--mller-kva.de"))
    expect who_signs_in(tab, email, "ipek's password") == "ipek"
    expect who_signs_in(tab, "i\u{307}pek@müller.de", "ipek's password") == refused
  })
}

test "a request to be contacts goes to the address that was typed, whatever a browser makes of it" {
  play(() => {
    (ann, eszett) = (joined("ann"), joined_as("eszett", "a@straße.de"))
    double_s = joined_as("double s", "a@strasse.de")
    tab = in_chromium(ann.open_tab("/contacts"))
    tab.type("Their email", each("a@straße.de", " a@straße.de "))
    tab.click("Ask")
    expect [eszett, double_s].map(it => it.send(Server.contacts.requests()).received.size) == [1, 0]
  })
}
