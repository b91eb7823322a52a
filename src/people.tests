import test_tabs { css, open_tab }
import server/scenarios { anonymous, becomes_true, checkpoint, wait }
import ./arrivals { account_id, invited, mailed_code, signed_in }
import ./main { play }
import ./people
import ./reset
import ./wharf { Hand, arrives }

test "an admin invites someone as staff, demotes them, and disables them"
    with scenarios, test_tabs {
  play(() => {
    (office, since) = (signed_in("admin").open_tab("/account"), checkpoint())
    office.click("People")
    office.type("Their name", "ann")
    office.type("Their email", "ann@example.com")
    office.type("Their role", "staff")
    office.click("Invite")
    anonymous().send(Server.reset.set_password(mailed_code("ann@example.com", since), "a-password"))

    ann = signed_in("ann")
    expect ann.send(Server.people.list()).size == 2
    office.click("Make ann@example.com member")
    expect ann.send(Server.people.list()) fails e and e.kind is :forbidden
    office.click("Disable ann@example.com")
    expect ann.send(Server.people.list()) fails e and e.kind is :signed_out
  })
}

test "an invitation can be sent again under another name, or withdrawn" with scenarios {
  play(() => {
    admin = signed_in("admin")
    admin.send(Server.people.invite("Ann", "ann@example.com", :member))
    admin.send(Server.people.invite("Annie", "ANN@example.com", :member))
    annie =
      admin.send(Server.people.list()).first_where(it => it.name == "Annie") else panic("listed")
    admin.send(Server.people.withdraw(annie.id))
    expect admin.send(Server.people.list()).map(it => copy it.name) == ["Harbor master"]
  })
}

test "an admin deletes an invitation, and someone who is enabled has to send their offer again"
    with scenarios, test_tabs {
  play(() => {
    (ann, bo) = (arrives("ann"), arrives("bo"))
    id = ann.posts(1_000, [bo])
    office = signed_in("admin").open_tab("/people")
    office.type("Their name", "zed")
    office.type("Their email", "zed@example.com")
    office.type("Their role", "admin")
    office.click("Invite")
    expect office.is_visible("admin, invited")
    office.click("Delete zed@example.com")
    expect not office.has_text(css(".people"), "zed") and office.count(css(".people li")) == 3

    office.click("Disable ann@example.com")
    wait(1s)
    office.click("Enable ann@example.com")
    returned = Hand { name: "ann", client: signed_in("ann") }
    expect returned.sees(id).standing == :selling(1_000) and returned.sees(id).sent.is_empty()
    tab = bo.views(id)
    expect tab.is_visible("Withdrawn")
    returned.passes(id, none, [bo])
    expect becomes_true(3s, () => tab.texts(css(".big-price .amount")) == ["AED 1,000.00"])
  })
}

test "staff can't give a role, or change their equals or an admin" with scenarios {
  play(() => {
    ((ann, _), _) = (invited("ann", :staff), invited("bo", :staff))
    inviting = Server.people.invite("cy", "cy@example.com", :staff)
    expect ann.send(inviting) fails e and e.kind is :forbidden
    for person in ann.send(Server.people.list()) {
      expect ann.send(Server.people.set_disabled(person.id, true)) fails e and e.kind is :forbidden
    }
  })
}

test "the log says whose account was changed" with scenarios {
  play(() => {
    ((_, ann_id), admin) = (invited("ann"), signed_in("admin"))
    since = checkpoint()
    admin.send(Server.people.set_disabled(ann_id, true))
    expect since.log_lines().any(line => line.contains("audit: target") and line.contains(ann_id))
  })
}

test "an admin can disable another, even the first, but not themselves" with scenarios {
  play(() => {
    ((ann, ann_id), first) = (invited("ann", :admin), signed_in("admin"))
    ann.send(Server.people.set_disabled(account_id(ann, "admin"), true))
    expect first.send(Server.people.list()) fails e and e.kind is :signed_out
    expect ann.send(Server.people.set_disabled(ann_id, true)) fails e and e.kind is :forbidden
  })
}
