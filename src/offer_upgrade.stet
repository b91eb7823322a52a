// Offers that were saved before passes had limits.
part of offer

data OfferV1 {
  captain_id: Text,
  space: Space,
  price: Price,
  passes: List<Pass> = [],
  audience: Set<Text>,
  stage: Stage = :open,
} where passes.all(pass => (pass.commission is none) == (pass.sender_id == captain_id))

pub OfferV1 is store.Row

pub Offer is store.Row {
  version = 2

  // Brokers' passes have no limit, and so are paused. But on an offer that's been accepted, that
  // would turn "Taken" into "Withdrawn" for just those whose contact wasn't the captain.
  fn upgrade(take old: OfferV1) -> Offer {
    OfferV1 { captain_id, space, price, passes, audience, stage } = take old
    limit: Price? = if stage is :sold(_) { 999_999_999.99 } else { none }
    kept = passes.map(pass => if pass.commission is none { pass } else { Pass { ..pass, limit } })
    Offer { captain_id, space, price, passes: kept, audience, stage }
  }
}
