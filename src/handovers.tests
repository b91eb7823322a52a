import test_tabs { css }
import server/scenarios { becomes_true, wait }
import ./main { play }
import ./wharf { Hand, arrives, chain_of_three }

with scenarios

// Ann sells to Bo for 1,000, and Bo to Cy for 1,050.
fn make_deal() -> (Hand, Hand, Hand, Text) {
  (ann, bo, cy, id) = chain_of_three()
  cy.accepts(cy.quote(id))
  (ann, bo, cy, id)
}

fn news_counts(people: [Hand]) -> List<Int> {
  people.map(person => person.client.send(Server.handovers.news_count()))
}

test "a broker hears from the captain and tells the trader, who can't read the original"
    with test_tabs {
  play(() => {
    (ann, bo, cy, id) = make_deal()
    ann.client.send(Server.handovers.write(id, ann.id_of(bo), "Al Noor, berth 4"))
    (tab, cys) = (bo.views(id), cy.views(id))
    tab.type("Message to cy", "Bring it to my shed")
    tab.click("Send to cy")
    expect tab.texts(css(".message p")) == ["Al Noor, berth 4", "Bring it to my shed"]
    expect tab.texts(css(".mine p")) == ["Bring it to my shed"] and tab.value("Message to cy") == ""
    expect becomes_true(3s, () => cys.texts(css(".message p")) == ["Bring it to my shed"])
    expect cy.client.send(Server.handovers.thread(id, bo.id_of(ann))) fails e
      and e.kind is :not_found
    expect cy.client.send(Server.handovers.write(id, bo.id_of(ann), "Hello")) fails e
      and e.kind is :not_found
  })
}

test "only the person who is owed marks a payment as received, and can undo it" with test_tabs {
  play(() => {
    (_, bo, cy, id) = make_deal()
    (tab, cys) = (bo.views(id), cy.views(id))
    expect tab.texts(css(".status")) == ["You owe ann AED 1,000.00", "cy owes you AED 1,050.00"]
    expect not cys.is_visible("Mark as received")
    expect cy.client.send(Server.handovers.set_paid(id, cy.id_of(bo), true)) fails e
      and e.kind is :forbidden

    tab.click("Mark as received")
    expect tab.texts(css(".status")) == ["You owe ann AED 1,000.00", "You've received AED 1,050.00"]
    expect becomes_true(3s, () => cys.is_visible("bo has received AED 1,050.00"))
    wait(1s)
    tab.click("Mark as unpaid")
    expect becomes_true(3s, () => cys.is_visible("You owe bo AED 1,050.00"))
  })
}

test "a deal or a message is news until it's been opened" with test_tabs {
  play(() => {
    (ann, bo, cy, id) = make_deal()
    expect news_counts([ann, bo, cy]) == [1, 1, 0]
    tab = bo.views(id)
    expect becomes_true(3s, () => news_counts([ann, bo, cy]) == [1, 0, 0])
    tab.close()
    cy.client.send(Server.handovers.write(id, cy.id_of(bo), "Which berth?"))
    expect news_counts([ann, bo, cy]) == [1, 1, 0]
  })
}

test "a message is still news if it came after the reader last looked" with test_tabs {
  play(() => {
    (_, bo, cy, id) = make_deal()
    tab = cy.views(id)
    tab.set_network(:late_request(5s))
    bo.client.send(Server.handovers.write(id, bo.id_of(cy), "Berth 4"))
    expect becomes_true(2s, () => tab.texts(css(".message p")) == ["Berth 4"])
    tab.close()
    bo.client.send(Server.handovers.write(id, bo.id_of(cy), "No, berth 9"))
    wait(20s)
    expect news_counts([cy]) == [1]

    _ = cy.views(id)
    expect becomes_true(3s, () => news_counts([cy]) == [0])
  })
}

test "a message can have 1,000 characters, and no more" with test_tabs {
  play(() => {
    (ann, bo) = (arrives("ann"), arrives("bo"))
    id = ann.posts(1_000, [bo])
    bo.accepts(bo.quote(id))
    (tab, thread) = (bo.views(id), Server.handovers.thread(id, ann.id_of(bo)))
    tab.type("Message to ann", "é".repeat(1_001))
    tab.click("Send to ann")
    expect tab.is_visible("Write a message of up to 1,000 characters.")
    expect ann.client.send(thread).lines.is_empty()

    tab.type("Message to ann", "é".repeat(1_000))
    tab.click("Send to ann")
    expect ann.client.send(thread).lines.map(it => copy it.text) == ["é".repeat(1_000)]
  })
}

test "someone who has used up their messages can still be written to" {
  var shared = handover.Handover("bo", "cy", accepter_id: "cy")
  for _ in 0..200 { shared.write("cy", "Well?", Moment.epoch()) }
  expect shared.write("cy", "Well?", Moment.epoch()) fails e and e.message.contains("200 messages")
  shared.write("bo", "Berth 4", Moment.epoch())
}
