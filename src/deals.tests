// What each person in an accepted chain is shown.
import test_tabs { css }
import server/scenarios
import ./main { play }
import ./wharf { Hand, arrives, chain_of_three }

with scenarios, test_tabs

fn drawing(person: Hand, id: Str) -> List<Text> {
  person.views(id).texts(css(".chain strong, .chain .payment"))
}

test "each person in a chain of four sees their own part, and the coins add up" {
  play(() => {
    (ann, bo, cy, di) = (arrives("ann"), arrives("bo"), arrives("cy"), arrives("di"))
    id = ann.posts(1_234.56, [bo])
    bo.passes(id, :percent(3.33), [cy])  // 41.110848
    cy.passes(id, :percent(1.5), [di])   // 19.13505, of 1,275.67
    di.accepts(di.quote(id))

    expect drawing(ann, id) == ["You, the captain", "You collect AED 1,234.56", "bo"]
    expect drawing(bo, id)
      == ["ann", "You pay AED 1,234.56", "You keep AED 41.11", "You collect AED 1,275.67", "cy"]
    expect drawing(cy, id)
      == ["bo", "You pay AED 1,275.67", "You keep AED 19.14", "You collect AED 1,294.81", "di"]
    expect drawing(di, id) == ["cy", "You pay AED 1,294.81", "You, the trader"]
  })
}

test "a broker who takes the space themselves pays no commission to themselves" {
  play(() => {
    (_, bo, cy, id) = chain_of_three()
    bo.accepts(bo.quote(id))
    expect drawing(bo, id) == ["ann", "You pay AED 1,000.00", "You, the trader"]
    expect cy.views(id).is_visible("Taken")
  })
}
