import test_tabs { BrowserTab, css }
import server/scenarios { becomes_true, wait }
import ./handovers
import ./main { play }
import ./wharf { arrives, space_to }

with scenarios, test_tabs

fn column(tab: BrowserTab, number: Int) -> List<Text> {
  tab.texts(css("tbody tr > :nth-child({number})"))
}

test "the ledger has each of a person's deals, and totals only what's unpaid" {
  play(() => {
    (ann, bo, cy) = (arrives("ann"), arrives("bo"), arrives("cy"))

    // Bo is a broker twice, then a trader, then a captain, and is then left out of a deal.
    (sur, bosaso) =
      (ann.posts(1_000, [bo], space_to("Sur")), ann.posts(2_000, [bo], space_to("Bosaso")))
    bo.passes(sur, :fixed(50.25), [cy])
    bo.passes(bosaso, :percent(1), [cy])
    (aden, kish) = (ann.posts(300, [bo], space_to("Aden")), bo.posts(40, [cy], space_to("Kish")))
    lost = ann.posts(9_000, [bo, cy], space_to("Mukalla"))
    bo.passes(lost, :fixed(5), [cy])
    for (trader, id) in [(cy, sur), (cy, bosaso), (bo, aden), (cy, kish), (cy, lost)] {
      wait(1m)
      trader.accepts(trader.quote(id))
    }

    bo.client.send(Server.handovers.set_paid(bosaso, bo.id_of(cy), true))
    ann.client.send(Server.handovers.set_paid(aden, ann.id_of(bo), true))
    wait(24h * 12)  // Deals outlast the board.

    tab = bo.client.open_tab("/deals")
    expect tab.texts(css(".stats dd")) == ["AED 1,090.25", "AED 3,000.00", "AED 70.25"]
    expect tab.texts(css(".row-link")) == ["Kish", "Aden", "Bosaso", "Sur"]
    expect column(tab, 3) == ["", "ann", "ann", "ann"]
    expect column(tab, 4) == ["", "AED 300.00", "AED 2,000.00", "AED 1,000.00"]
    expect column(tab, 5) == ["cy", "", "cy", "cy"]
    expect column(tab, 6) == ["AED 40.00", "", "AED 2,020.00", "AED 1,050.25"]
    expect column(tab, 7) == ["", "", "AED 20.00", "AED 50.25"]
    expect column(tab, 8) == ["To collect", "Settled", "To pay", "To collect and pay"]

    expect tab.count(css(".news")) == 3 and tab.texts(css(".new-count")) == ["3 new"]
    tab.click("Sur")
    expect becomes_true(3s, () => tab.texts(css(".new-count")) == ["2 new"])
  })
}

test "an offer that's still open isn't a deal" {
  play(() => {
    (ann, bo) = (arrives("ann"), arrives("bo"))
    _ = ann.posts(1_000, [bo])
    expect bo.client.open_tab("/deals").is_visible("No deals yet")
  })
}
