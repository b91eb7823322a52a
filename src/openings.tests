// Which openings count, and for whom. A scene starts at 09:00.
import server/scenarios { kill, start, wait }
import ./main { play }
import ./offers
import ./wharf { Hand, arrives, chain_of_three, reprice, take_back }

with scenarios

test "a sender is shown a contact's first opening, even after a restart" {
  play(() => {
    (ann, bo, ed) = (arrives("ann"), arrives("bo"), arrives("ed"))
    (id, other) = (ann.posts(1_000, [bo, ed]), ann.posts(1_000, [bo, ed]))
    _ = bo.client.send(Server.offers.board())
    expect ann.marks(id).is_empty()
    wait(10m)
    bo.opens(id)
    wait(20m)
    bo.opens(id)
    kill()
    start([])
    expect ann.marks(id) == ["bo at 09:10"]
    expect ann.marks(other).is_empty() and ed.marks(id).is_empty()
  })
}

test "an opening counts for each sender, whoever has the best price, and for nobody further up" {
  play(() => {
    (ann, bo, cy, ed) = (arrives("ann"), arrives("bo"), arrives("cy"), arrives("ed"))
    id = ann.posts(1_000, [bo, ed])
    bo.passes(id, :fixed(50), [cy])
    ed.passes(id, :fixed(80), [cy])
    wait(40m)
    cy.opens(id)
    expect cy.is_asked(id) == "1050.00 from bo"
    expect bo.marks(id) == ["cy at 09:40"] and ed.marks(id) == ["cy at 09:40"]
    expect ann.marks(id).is_empty()
  })
}

test "a mark stays through sending again, a pause, and taking back and sending again" {
  play(() => {
    (ann, bo, cy, id) = chain_of_three()
    wait(40m)
    cy.opens(id)
    bo.passes(id, :fixed(40), [cy])
    expect bo.marks(id) == ["cy at 09:40"]
    reprice(ann, id, 1_100)
    expect bo.sees(id).sent[0].is_paused and bo.marks(id) == ["cy at 09:40"]
    take_back(bo, id, cy)
    expect bo.marks(id).is_empty()
    bo.passes(id, :fixed(40), [cy])
    expect bo.marks(id) == ["cy at 09:40"]
    wait(20m)
    cy.opens(id)
    expect bo.marks(id) == ["cy at 09:40"]
  })
}

type Gap = not_sent_yet | taken_back | paused | cut_off

// Otherwise Bo would learn that Cy has it from someone else.
test "an opening doesn't count for a sender whose pass isn't live, even once it is" {
  gap = each(Gap.all)
  play(() => {
    (ann, bo, cy) = (arrives("ann"), arrives("bo"), arrives("cy"))
    id = ann.posts(1_000, [bo, cy])
    if gap is not :not_sent_yet { bo.passes(id, :fixed(50), [cy]) }
    match gap {
      :not_sent_yet => {}
      :taken_back => take_back(bo, id, cy)
      :paused => reprice(ann, id, 1_100)
      :cut_off => take_back(ann, id, bo)
    }

    wait(40m)
    cy.opens(id)
    ann.passes(id, none, [bo])
    bo.passes(id, :fixed(50), [cy])
    expect ann.marks(id) == ["cy at 09:40"] and bo.marks(id).is_empty()
    wait(20m)
    cy.opens(id)
    expect ann.marks(id) == ["cy at 09:40"] and bo.marks(id) == ["cy at 10:00"]
  })
}

test "a captain who is passed their own offer is marked like anyone else" {
  play(() => {
    (ann, _, cy, id) = chain_of_three()
    ann.opens(id)
    cy.passes(id, :fixed(10), [ann])
    expect cy.marks(id).is_empty()
    wait(10m)
    ann.opens(id)
    expect cy.marks(id) == ["ann at 09:10"]
  })
}

test "an offer that has closed shows no marks, and gets no more" {
  ending = each("withdrawn", "taken", "sailed")
  play(() => {
    (ann, bo, cy, id) = chain_of_three()
    bo.opens(id)
    expect ann.marks(id) == ["bo at 09:00"]
    match ending {
      "withdrawn" => ann.client.send(Server.offers.withdraw(id))
      "taken" => bo.accepts(bo.quote(id))
      else => wait(72h)
    }

    cy.opens(id)
    expect [ann, bo, cy].all(person => person.marks(id).is_empty())
    expect scenarios.stored_rows("openings").size == 1
  })
}

test "someone who was never sent an offer can't open it" {
  play(() => {
    (_, _, _, id) = chain_of_three()
    di = arrives("di")
    expect di.opens(id) fails e and e.kind is :not_found
    expect di.client.send(Server.openings.on_offer(id)) fails e and e.kind is :not_found
  })
}
