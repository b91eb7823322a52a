// The example in README.md, press by press.
import test_tabs { css, open_tab, role }
import server/scenarios { becomes_true }
import ./arrivals { join_by_form }
import ./browser { choose_contact }
import ./main { play }

test "a captain, a broker and a trader make the deal that README.md shows"
    with scenarios, test_tabs {
  set_time_limit(2m)
  play(() => {
    (ann, bo) = (open_tab("/", browser: "ann's"), open_tab("/", browser: "bo's"))
    cy = open_tab("/", browser: "cy's")
    for (tab, name) in [(ann, "Ann"), (bo, "Bo"), (cy, "Cy")] { join_by_form(tab, name) }

    bo.click("Contacts")
    for email in ["ann@example.com", "cy@example.com"] {
      bo.type("Their email", email)
      bo.click("Ask")
    }

    for tab in [ann, cy] {
      tab.click(css("nav a[href='/contacts']"))
      tab.click("Accept Bo")
    }

    ann.click("Board")
    ann.click("Post an offer")
    ann.type("Destination", "Berbera")
    ann.type("Sails", "2027-03-08T06:00")
    ann.type("Space, in tonnes", "40")
    ann.type("Your price for all of it, in AED", "12000")
    choose_contact(ann, "Bo")
    ann.click("Post and send")

    bo.click("Board")
    expect bo.is_visible("From Ann") and bo.is_visible("AED 12,000.00")
    bo.click("Berbera")
    bo.type("Your commission, in percent", "2.5")
    expect bo.texts(css(".reckoning dd")) == ["AED 12,000.00", "AED 300.00", "AED 12,300.00"]
    choose_contact(bo, "Cy")
    bo.click(role(:button, "Pass it on"))

    cy.click("Board")
    expect cy.is_visible("From Bo") and cy.is_visible("AED 12,300.00")
    cy.click("Berbera")
    cy.click("Accept this offer")
    cy.click("Accept")

    part = css(".chain strong, .chain .payment")
    expect becomes_true(5s, () => [ann, bo, cy].all(tab => tab.count(part) > 0))
    expect ann.texts(part) == ["You, the captain", "You collect AED 12,000.00", "Bo"]
    expect bo.texts(part)
      == ["Ann", "You pay AED 12,000.00", "You keep AED 300.00", "You collect AED 12,300.00", "Cy"]
    expect cy.texts(part) == ["Bo", "You pay AED 12,300.00", "You, the trader"]
    expect not ann.screen().contains("Cy") and not cy.screen().contains("Ann")
  })
}
