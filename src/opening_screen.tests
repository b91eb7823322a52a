// Opening an offer's page, and the marks that its senders are shown. A scene starts at 09:00.
import test_tabs { BrowserTab, css, open_tab, role }
import time
import server/scenarios { becomes_true, kill, set_disk_fault, start, wait }
import ./arrivals { sign_in_by_form }
import ./main { play }
import ./wharf { Hand, arrives, chain_of_three, introduce, reprice, take_back }

with scenarios, test_tabs

const unopened = "Not opened yet"
const record = "POST /_calls/openings/record"

fn opened_at(time: Str) -> Text { "Opened Mar 1, 2027, {time} AM" }

fn marks(tab: BrowserTab) -> List<Text> { tab.texts(css(".sent .mark")) }

fn counts(tab: BrowserTab) -> List<Text> { tab.texts(css(".ticket .opened")) }

test "a contact is marked when they first open the page, and not by seeing its card" {
  play(() => {
    (ann, bo, ed) = (arrives("ann"), arrives("bo"), arrives("ed"))
    id = ann.posts(1_000, [bo, ed])
    bos = bo.client.open_tab("/")
    bos.hover("Berbera")
    wait(10m)
    tab = ann.views(id)
    expect marks(tab) == [unopened, unopened]

    bos.click("Berbera")
    expect bos.is_visible("Whoever sent you this can see that you've opened it.")
    bos.click("Board")
    wait(20m)
    bos.click("Berbera")
    expect marks(tab) == [opened_at("9:10"), unopened]
    kill()
    start([])
    expect marks(ann.views(id)) == [opened_at("9:10"), unopened]
    board = ann.client.open_tab("/?shelf=own")
    expect board.is_visible("Sent to 2 contacts") and counts(board) == ["1 opened"]
  })
}

test "a broker's open screen gets the mark, and the captain's doesn't change" {
  play(() => {
    (ann, bo, cy, id) = chain_of_three()
    wait(10m)
    bos = bo.views(id)
    anns = ann.views(id)
    wait(30m)
    expect marks(bos) == [unopened] and marks(anns) == [opened_at("9:10")]
    (bos_board, anns_board) = (bo.client.open_tab("/"), ann.client.open_tab("/?shelf=own"))
    expect counts(bos_board) == ["0 opened"]
    was = (anns.screen(), anns_board.screen())

    _ = cy.views(id)
    expect becomes_true(3s, () => marks(bos) == [opened_at("9:40")])
    wait(5s)
    expect bos_board.is_visible("Sent to 1") and counts(bos_board) == ["1 opened"]
    expect (anns.screen(), anns_board.screen()) == was
  })
}

test "a card only counts those that it says it was sent to" {
  play(() => {
    (ann, bo, cy, id) = chain_of_three()
    (di, ed) = (arrives("di"), arrives("ed"))
    bo.passes(id, :fixed(50), [di, ed])
    for contact in [cy, di] { contact.opens(id) }
    tab = bo.client.open_tab("/")
    expect tab.is_visible("Sent to 3") and counts(tab) == ["2 opened"]
    take_back(bo, id, cy)
    expect becomes_true(3s, () => tab.is_visible("Sent to 2") and counts(tab) == ["1 opened"])
    reprice(ann, id, 1_100)
    expect becomes_true(3s, () => tab.is_visible("2 passes paused") and counts(tab).is_empty())
  })
}

test "a page that says Withdrawn isn't an opening" {
  play(() => {
    (ann, bo, cy, id) = chain_of_three()
    reprice(ann, id, 1_100)
    wait(40m)
    cys = cy.views(id)
    expect cys.is_visible("Withdrawn") and cys.count(css(".opening-notice")) == 0
    cys.click("Back to the board")
    bos = bo.views(id)
    bos.click("Send again to cy")
    wait(20m)
    expect marks(bos) == [unopened]

    cys.click("Berbera")
    expect cys.texts(css(".big-price .amount")) == ["AED 1,150.00"]
    expect becomes_true(3s, () => marks(bos) == [opened_at("10:00")])
  })
}

// A mark that came just as Bo sent it would also show him that Cy had it already.
test "a page that's left open makes no mark as it changes, until they come back to its tab" {
  (is_withdrawn, is_hidden) = (each(false, true), each(false, true))
  play(() => {
    (ann, bo, cy, ed) = (arrives("ann"), arrives("bo"), arrives("cy"), arrives("ed"))
    id = ann.posts(1_000, [bo, ed])
    ed.passes(id, :fixed(80), [cy])
    if is_withdrawn { take_back(ed, id, cy) }
    tab = cy.views(id)
    if is_hidden { tab.hide() }
    wait(10m)
    bo.passes(id, :fixed(50), [cy])
    wait(10m)
    expect bo.marks(id).is_empty()

    if not is_hidden { tab.hide() }
    tab.show()
    expect becomes_true(3s, () => bo.marks(id) == ["cy at 09:20"])
    expect tab.texts(css(".big-price .amount")) == ["AED 1,050.00"]
  })
}

test "a captain's page marks them too, and doesn't show that the offer has come back to them" {
  play(() => {
    (ann, _, cy, id) = chain_of_three()
    introduce(ann, cy)
    tab = ann.views(id)
    was = tab.screen()
    expect tab.is_visible("If a contact sends it back to you, they can see that you've opened it.")
    cy.passes(id, :fixed(10), [ann])
    wait(10m)
    tab.reload()
    expect cy.marks(id) == ["ann at 09:10"] and tab.screen() == was
  })
}

test "an opening doesn't stop a deal that's being confirmed, and the deal ends the marks" {
  play(() => {
    (ann, bo, cy, id) = chain_of_three()
    ed = arrives("ed")
    ann.passes(id, none, [ed])
    (bos, cys) = (bo.views(id), cy.views(id))
    cy.bids(id, 950)
    bo.carries(bo.bid_from(id, cy), 920)
    anns = ann.views(id)
    anns.click("Accept bo's bid")
    eds = ed.views(id)
    wait(3s)
    expect anns.screen().contains("Accept bo's bid?") and ann.marks(id).size == 2
    anns.click("Accept")

    expect ann.part(id) == "collects 920.00 from bo" and cy.part(id) == "pays bo 950.00"
    expect bo.part(id) == "pays ann 920.00, keeps 30.00, collects 950.00 from cy"
    wait(3s)
    expect eds.is_visible("Taken")
    for tab in [anns, bos, cys, eds] {
      expect not tab.screen().lower_ascii().contains("opened")
      tab.visit("/?shelf=closed")
      expect tab.count(css(".ticket")) == 1 and counts(tab).is_empty()
    }
  })
}

test "a price that changed while a tab was hidden still stops the next press" {
  play(() => {
    (_, bo, cy, id) = chain_of_three()
    tab = cy.views(id)
    tab.click("Accept this offer")
    tab.hide()
    bo.passes(id, :fixed(500), [cy])
    tab.show()
    wait(5s)
    tab.click("Accept")
    expect tab.has_text(css("body"), "changed") and cy.part(id) == "none"
  })
}

test "an opening that can't be saved shows no error, and holds up no press" {
  fault = each("full", "lost request", "lost reply")
  play(() => {
    (_, bo, cy, id) = chain_of_three()
    tab = cy.client.open_tab("/")
    match fault {
      "full" => set_disk_fault(:full)
      "lost request" => tab.set_network(:lost_request(100), only: record)
      else => tab.set_network(:lost_reply(100), only: record)
    }

    tab.click("Berbera")
    was = tab.screen()
    wait(1m)
    expect tab.screen() == was and bo.marks(id).size == if fault == "lost reply" { 1 } else { 0 }
    tab.reload()
    expect tab.screen() == was and tab.browser_messages().is_empty()

    if fault == "full" {
      set_disk_fault(:ok)
      wait(1m)
    }

    tab.click("Accept this offer")
    tab.click("Accept")
    expect cy.part(id) == "pays bo 1050.00"
  })
}

// A nearly full server refuses the presses of those who have the most idempotency keys.
test "any number of visits stores one mark, and nothing else" {
  play(() => {
    (_, _, cy, id) = chain_of_three()
    row_count = scenarios.stored_rows().size
    tab = cy.views(id)
    for _ in 0..3 {
      tab.click("Board")
      tab.click("Berbera")
    }

    expect scenarios.stored_rows().size == row_count + 1
    expect not scenarios.stored_rows("kit_keys_used").is_empty()
  })
}

test "an opening that's lost on its way is sent again" {
  play(() => {
    (_, bo, cy, id) = chain_of_three()
    tab = cy.client.open_tab("/")
    tab.set_network(:lost_request(2), only: record)
    tab.click("Berbera")
    wait(1m)
    expect bo.marks(id) == ["cy at 09:00"]
  })
}

// ## A page that isn't the offer at first

const no_such_offer = "There's no such offer on your board."

fn wait_until(hour: Str) {
  due = time.parse("2027-03-01T{hour}:00Z") else panic("a time")
  wait(due - Clock.now())
}

test "someone who got an error in an outage isn't marked until they come back to the tab" {
  play(() => {
    (ann, bo) = (arrives("ann"), arrives("bo"))
    id = ann.posts(1_000, [bo])
    tab = bo.client.open_tab("/")
    wait_until("09:10")
    kill()
    tab.click("Berbera")
    expect becomes_true(1m, () => tab.has_text(css("h1"), "can't be reached"))
    wait_until("09:13")
    start([])
    wait_until("09:19")
    expect tab.is_visible("Accept this offer") and marks(ann.views(id)) == [unopened]

    tab.hide()
    wait_until("09:20")
    tab.show()
    expect becomes_true(3s, () => ann.marks(id) == ["bo at 09:20"])
  })
}

test "someone who is sent an offer while they have its link open isn't marked until they go to it" {
  play(() => {
    (ann, bo, cy) = (arrives("ann"), arrives("bo"), arrives("cy"))
    id = ann.posts(1_000, [bo])
    tab = cy.views(id)
    expect tab.is_visible(no_such_offer)
    wait_until("09:10")
    bo.passes(id, :fixed(50), [cy])
    wait_until("09:29")
    expect tab.is_visible("Accept this offer") and marks(bo.views(id)) == [unopened]

    wait_until("09:30")
    tab.click("Board")
    tab.click("Berbera")
    expect becomes_true(3s, () => bo.marks(id) == ["cy at 09:30"])
  })
}

test "following a link and signing in is an opening, and so is a page that's slow" {
  play(() => {
    (ann, bo, ed) = (arrives("ann"), arrives("bo"), arrives("ed"))
    id = ann.posts(1_000, [bo, ed])
    (bos, eds) = (open_tab("/offers/{id}"), ed.client.open_tab("/"))
    wait_until("09:15")
    sign_in_by_form(bos, "bo", "a-password")
    wait_until("09:20")
    eds.set_network(:late_reply(5s), only: "/_calls/")
    eds.click("Berbera")
    expect not eds.is_visible("Accept this offer")
    wait(10s)
    expect eds.is_visible("Accept this offer") and ann.marks(id) == ["bo at 09:15", "ed at 09:20"]
  })
}

type Obstacle = outage | offline | never_sent | withdrawn
type Arrival = by_link | by_back | by_showing_the_tab

test "whatever keeps a visit from the offer, the mark waits for the next, and has its time" {
  set_time_limit(5m)
  obstacle = each(Obstacle.outage, :offline, :never_sent, :withdrawn)
  arrival = each(Arrival.by_link, :by_back, :by_showing_the_tab)
  next_visit = each("from the board", "by reloading", "by showing the tab", "hidden meanwhile")
  play(() => {
    (ann, bo, cy, ed) = (arrives("ann"), arrives("bo"), arrives("cy"), arrives("ed"))
    id = ann.posts(1_000, [bo, ed])
    if obstacle is not :never_sent { ed.passes(id, :fixed(80), [cy]) }
    if obstacle is :withdrawn { take_back(ed, id, cy) }
    tab = cy.views(id)
    if arrival is not :by_showing_the_tab { tab.click("Board") }
    if obstacle is :outage { kill() }
    if obstacle is :offline { tab.set_network(:offline) }
    match arrival {
      :by_link if obstacle is :outage | :offline => tab.click("Berbera")
      :by_link => tab.visit("/offers/{id}")
      :by_back => tab.back()
      :by_showing_the_tab => {
        tab.hide()
        tab.show()
      }
    }

    wait_until("09:02")
    if next_visit == "hidden meanwhile" { tab.hide() }
    if obstacle is :outage { start([]) }
    bo.passes(id, :fixed(50), [cy])
    tab.set_network(:ok)
    wait_until("09:04")
    expect next_visit == "hidden meanwhile" or tab.is_visible("From bo")
    expect bo.marks(id).is_empty()

    match next_visit {
      "from the board" => {
        tab.click("Board")
        tab.click("Berbera")
      }
      "by reloading" => tab.reload()
      "by showing the tab" => {
        tab.hide()
        tab.show()
      }
      else => tab.show()
    }

    expect becomes_true(3s, () => tab.is_visible("From bo") and bo.marks(id) == ["cy at 09:04"])
  })
}

test "a link that needs a new session is an opening once they've signed in" {
  play(() => {
    (_, bo, cy, id) = chain_of_three()
    tab = cy.client.open_tab("/")
    expect cy.client.post("/_calls/sign_out", "").status() == 204
    tab.click("Berbera")
    wait_until("09:02")
    expect bo.marks(id).is_empty()
    sign_in_by_form(tab, "cy", "a-password")
    expect becomes_true(3s, () => bo.marks(id) == ["cy at 09:02"])
  })
}
