// Ending passes and bids in many offers at once, as removing a contact or disabling an account
// does. access.stet says which of them end.
part of state

// In each open offer that one of these people has, removes the passes and lapses the waiting
// bids that go from one person to another, wherever `is_severed` is true of their two ids.
fn State.end_passes_and_bids(
  edit self,
  person_ids: [Text],
  now: Moment,
  is_severed: fn(Str, Str) -> Bool,
) {
  claim identical(self, State { ..old self, offers: @offers })
  claim @has_only_lost_passes_and_bids(old self, is_severed)

  spec before = self
  for person_id in person_ids {
    invariant identical(self, State { ..before, offers: @offers })
    invariant @has_only_lost_passes_and_bids(before, is_severed)

    for id in @offer_ids(person_id, sailing_from: now) {
      invariant identical(self, State { ..before, offers: @offers })
      invariant @has_only_lost_passes_and_bids(before, is_severed)

      spec earlier = self
      @end_passes_and_bids_in(person_id, id, is_severed)
      proof losses_add_up(
        id,
        before.offers.row(id),
        earlier.offers.row(id),
        @offers.row(id),
        is_severed,
      )
    }
  }
}

fn State.end_passes_and_bids_in(
  edit self,
  person_id: Str,
  id: Str,
  is_severed: fn(Str, Str) -> Bool,
) {
  claim identical(self, State { ..old self, offers: @offers })
  claim @offers.differs_only_at(old @offers, id)
  claim only_lost_passes_and_bids(id, (old @offers).row(id), @offers.row(id), is_severed)
  claim if (old self).saved_offer(id) is some(was) and was.is_untouched_by(is_severed) {
    identical((old @offers).row(id), @offers.row(id))
  }

  // The store would write all of an unchanged offer again, and someone may have thousands.
  claim if (old self).saved_offer(id) is some(was) and was.is_untouched_by(is_severed) {
    State.save_offer never called
  }

  var changed = @offer_for(person_id, id)
  loses_pass = changed.passes.any(pass => is_severed(pass.sender_id, pass.recipient_id))
  if changed.stage is not :open or not (loses_pass or changed.bids.any_waiting(is_severed)) {
    return
  }

  changed.drop_passes(is_severed)
  changed.lapse_bids(is_severed)
  changed.lapse_stale_bids()
  @save_offer(id, changed)
}

// ## For the prover

// These let it follow the rules about offers through the loops in `end_passes_and_bids`.
pub spec fn State.has_only_lost_passes_and_bids(
  self,
  before: State,
  is_severed: fn(Str, Str) -> Bool,
) -> Bool {
  every id: Text {
    only_lost_passes_and_bids(id, before.offers.row(id), @offers.row(id), is_severed)
  }
}

spec fn only_lost_passes_and_bids(
  id: Str,
  old_row: Private<Offer>?,
  new_row: Private<Offer>?,
  is_severed: fn(Str, Str) -> Bool,
) -> Bool {
  identical(old_row, new_row)
    or (inside(old_row) is some(was)
      and was.stage is :open
      and new_row?.owner == id
      and inside(new_row) is some(offer)
      and offer.is_left_of(was, is_severed)
      and offer.has_lapsed_bids_of(was))
}

proof fn losses_add_up(
  id: Str,
  first: Private<Offer>?,
  second: Private<Offer>?,
  third: Private<Offer>?,
  is_severed: fn(Str, Str) -> Bool,
) {
  require only_lost_passes_and_bids(id, first, second, is_severed)
  require only_lost_passes_and_bids(id, second, third, is_severed)
  claim only_lost_passes_and_bids(id, first, third, is_severed)
}
