// Tells the server that this person has opened an offer, and tells them that a sender can see that.
import json { Json }
import router
import tab
import web
import ../../src/listing { Listing }
import ../../src/offers

// A visit begins when someone goes to an offer's page or back to its tab, and only its first screen
// counts. Any other has come by itself, when there may be nobody there.
var visited_id: Text? = none

// Returns false if this visit has already had a screen.
fn begin_visit(id: Str) -> Bool {
  if @visited_id == id { return false }
  @visited_id = id
  true
}

fn is_in_sight(id: Str) -> Bool {
  tab.visible and router.shown_url().starts_with("/offers/{id}")
}

task end_visit {
  run while @visited_id is some(id) and not is_in_sight(id)

  @visited_id = none
  report_if_open.stop()
}

// An offer that isn't on the screen may have come while the tab was hidden, so that's asked first.
// This is an action so that it outlasts the screen that the offer then replaces.
action report_if_open(id: Text, is_shown_open: Bool) {
  restart if running

  if not is_shown_open {
    latest = await Server.offers.one(id) catch _ { return }
    if not is_open(latest) { return }
  }

  await report_opening(id)
}

// For the error page, which may be in an offer's place. Arriving at it isn't an opening.
pub view FailedVisit() {
  var was_hidden = false

  task notice_hiding {
    run while not tab.visible

    @was_hidden = true
  }

  task notice_visit {
    run while tab.visible

    ["offers", id] = router.segments() else return
    if begin_visit(id) and @was_hidden { report_if_open(id, is_shown_open: false) }
  }
}

// A captain always gets the line, which would otherwise show that the offer had come back to them.
pub view OpeningNotice(listing: Listing) {
  task notice_visit {
    run while tab.visible

    if begin_visit(listing.id) { report_if_open(listing.id, is_shown_open: is_open(listing)) }
  }

  if is_open(listing) {
    <p class="muted opening-notice">
      if listing.is_own {
        "If a contact sends it back to you, they can see that you've opened it."
      } else {
        "Whoever sent you this can see that you've opened it."
      }
    </p>
  }
}

fn is_open(listing: Listing) -> Bool { listing.standing is :selling(_) | :offered(_) }

data Visit is Json { id: Text }

// This isn't sent by `Server.openings.record`, which would treat a look as a save. A lost reply
// would then bring a warning, and each visit would store an idempotency key, for having too many of
// which a nearly full server refuses someone's presses. It soon gives up, since the mark has the
// time at which it arrives.
fn report_opening(id: Text) {
  body = json.encode(Visit { id })
  request = web.Request {
    method: "POST",
    body: :bytes("application/json", body.bytes),
    timeout: 8s,
  }

  for _ in 0..3 {
    sent = await web.send("/_calls/openings/record", request)
    if sent.status() is not none { return }
    await sleep(2s)
  }
}
