// One offer's screen, as a broker and as its captain.
import test_tabs { css, role }
import server/scenarios { becomes_true }
import ./browser { choose_contact }
import ./main { play }
import ./offer { Space }
import ./wharf { arrives, chain_of_three, introduce, space_to }

with scenarios, test_tabs

test "an offer's page gives its space and its price a tonne, where a half coin goes up" {
  (tonnes, heading, rate): (offer.Tonnes, Str, Str) = each(
    (1, "1 tonne to Sur", "AED 1,000.20 a tonne"),
    (8, "8 tonnes to Sur", "AED 125.03 a tonne"),
  )

  play(() => {
    (ann, bo) = (arrives("ann"), arrives("bo"))
    id = ann.posts(1_000.20, [bo], Space { ..space_to("Sur"), tonnes })
    tab = bo.views(id)
    expect tab.texts(css("h1")) == [heading] and tab.is_visible(rate)
  })
}

test "a broker sees what they'd earn, and gives each contact a different price" {
  play(() => {
    (ann, bo, cy, di) = (arrives("ann"), arrives("bo"), arrives("cy"), arrives("di"))
    introduce(bo, cy)
    introduce(bo, di)
    id = ann.posts(1_000.20, [bo])
    tab = bo.client.open_tab("/")
    tab.click("Berbera")
    tab.type("Your commission, in percent", "2.5")
    expect tab.texts(css(".reckoning dd")) == ["AED 1,000.20", "AED 25.01", "AED 1,025.21"]
    choose_contact(tab, "cy")
    tab.click(role(:button, "Pass it on"))

    tab.click("Fixed")
    tab.type("Your commission, in AED", "40")
    expect tab.texts(css(".reckoning dd")) == ["AED 1,000.20", "AED 40.00", "AED 1,040.20"]
    choose_contact(tab, "di")
    tab.click(role(:button, "Pass it on"))

    expect tab.texts(css(".sent .who")) == ["cy", "di"]
    expect tab.texts(css(".sent .who + small"))
      == ["You earn AED 25.01 (2.5%)", "You earn AED 40.00 (fixed)"]
    expect tab.texts(css(".sent .limit")) == ["Limit: AED 1,000.20", "Limit: AED 1,000.20"]
    expect tab.texts(css(".sent .amount")) == ["AED 1,025.21", "AED 1,040.20"]
    expect cy.is_asked(id) == "1025.21 from bo" and di.is_asked(id) == "1040.20 from bo"
    tab.click("Board")
    expect tab.is_visible("Sent to 2")
  })
}

test "a commission that's out of range is explained, and choosing all leaves out the seller" {
  play(() => {
    (ann, bo, cy, di) = (arrives("ann"), arrives("bo"), arrives("cy"), arrives("di"))
    introduce(bo, cy)
    introduce(bo, di)
    tab = bo.views(ann.posts(1_000, [bo]))
    tab.click("Choose all 2")
    tab.type("Your commission, in percent", each("0", "-5", "101"))
    tab.click(role(:button, "Pass it on"))
    expect tab.is_visible("Enter a percentage from 0.01 to 100.")
    tab.type("Your commission, in percent", "1")
    tab.click(role(:button, "Pass it on"))
    expect tab.texts(css(".sent .who")) == ["cy", "di"]
  })
}

test "a captain tells more people, and an open screen follows the better price" {
  play(() => {
    (ann, _, cy, id) = chain_of_three()
    introduce(ann, cy)
    (tab, cys) = (ann.views(id), cy.views(id))
    expect tab.texts(css(".sent .who")) == ["bo"]
    expect cys.texts(css(".big-price .amount")) == ["AED 1,050.00"]

    choose_contact(tab, "cy")
    tab.click("Send")
    expect tab.texts(css(".sent .who")) == ["bo", "cy"]
    expect becomes_true(3s, () => cys.texts(css(".big-price .amount")) == ["AED 1,000.00"])
    expect cys.has_text(css(".notable"), "From ann")
  })
}
