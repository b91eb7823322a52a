// Tells the server that this person has opened an offer, and tells them that a sender can see that.
import json { Json }
import tab
import web
import ../../src/listing { Listing }
import ../../src/offers

// A captain always gets the line, which would otherwise show that the offer had come back to them.
pub view OpeningNotice(listing: Listing) {
  // A change that arrives on the screen isn't an opening, since there may be nobody there.
  task notice_opening {
    run while tab.visible

    // It may have come back while the tab was hidden.
    shown = if is_open(listing) {
      listing
    } else {
      await Server.offers.one(listing.id) catch _ { return }
    }

    if is_open(shown) { await report_opening(listing.id) }
  }

  if is_open(listing) {
    <p class="muted opening-notice">
      if listing.is_own {
        "If a contact sends it back to you, they can see that you've opened it."
      } else {
        "Whoever sent you this can see that you've opened it."
      }
    </p>
  }
}

fn is_open(listing: Listing) -> Bool { listing.standing is :selling(_) | :offered(_) }

data Visit is Json { id: Text }

// This isn't sent by `Server.openings.record`, which would treat a look as a save. A lost reply
// would then bring a warning, and each visit would store an idempotency key, for having too many of
// which a nearly full server refuses someone's presses. It soon gives up, since the mark has the
// time at which it arrives.
fn report_opening(id: Text) {
  body = json.encode(Visit { id })
  request = web.Request {
    method: "POST",
    body: :bytes("application/json", body.bytes),
    timeout: 8s,
  }

  for _ in 0..3 {
    sent = await web.send("/_calls/openings/record", request)
    if sent.status() is not none { return }
    await sleep(2s)
  }
}
