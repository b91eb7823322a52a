import ./listing { Standing }
import ./wharf { space_to }

const now = Moment.epoch()

fn old_pass(sender_id: Str, recipient_id: Str, commission: Commission?) -> Pass {
  Pass { sender_id, recipient_id, commission, sent_at: now }
}

// Ann has sent it to Bo, who has passed it to Cy and Di.
fn old_offer(stage: Stage) -> Offer {
  Offer.upgrade(OfferV1 {
    captain_id: "ann",
    space: space_to("Sur"),
    price: 1_000,
    passes: [
      old_pass("ann", "bo", none),
      old_pass("bo", "cy", :fixed(50)),
      old_pass("bo", "di", :percent(10)),
    ],
    audience: Set.of(["ann", "bo", "cy", "di"].map(name => Text(name))),
    stage,
  })
}

fn standing_for(name: Str, saved: Offer) -> Standing {
  listing.position_for(name, "id", saved, now, id => Text(id)).standing
}

test "a broker's old pass is paused at any price, until it's sent again" {
  var saved = old_offer(:open)
  saved.set_price(0.01, now)
  expect saved.prices().keys() == ["ann", "bo"] and standing_for("cy", saved) == :gone(:withdrawn)

  saved.send("bo", ["cy"], :fixed(50), now, Seen.of(0.01))
  expect standing_for("cy", saved) is :offered(quote) and quote.price == 50.01
  expect standing_for("di", saved) == :gone(:withdrawn)
}

test "an old deal stays as it is, and those outside it are still told that it was taken" {
  links = [
    deal.Link { seller_id: "ann", buyer_id: "bo", fee: 0, price: 1_000 },
    deal.Link { seller_id: "bo", buyer_id: "cy", fee: 50, price: 1_050 },
  ]

  made = Deal { captain_price: 1_000, links, trader_price: 1_050, made_at: now }
  saved = old_offer(:sold(made))
  expect saved.stage == :sold(made)
  expect standing_for("cy", saved) is :dealt(part) and part.bought?.price == some(1_050)
  expect standing_for("di", saved) == :gone(:taken)
}
