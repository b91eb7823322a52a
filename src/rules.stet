// The rules about saved data. They run after every change, whichever mutation, job or sign-up made
// it, and if one is broken, nothing is saved. state.tests breaks each of them on purpose.
part of state

pub State is saved_state.Stored {
  keeps_members = true
  keeps_jobs = true
  staff_role = Role.staff.rank()  // The lowest rank for an export that takes `Staff`.

  // Each `keeps_rule` is also proved for every mutation, including any that's added later.
  fn rules(before: State, after: State, edit tx: Tx) {
    // A new table won't compile until it's listed here.
    State { profiles, contacts: _, requests: _, offers: _, handovers: _, tallies: _, openings } =
      after

    only_own_name = profiles.all_changes(before.profiles, (id, _, _) => id == tx.user_id)
    kept = tx.keeps_rule("only staff can set someone else's name", only_own_name or is_staff(tx))
    proved require kept

    are_own = openings.all_changes(before.openings, ((_, _, opener_id), was, at) => {
      opener_id == tx.user_id and was is none and at == some(tx.now)
    })

    kept_own = tx.keeps_rule("only you mark your opening, as it happens, and for good", are_own)
    proved require kept_own

    address_rules(before, after, edit tx)
    contact_rules(before, after, edit tx)
    offer_rules(before, after, edit tx)
    pass_rules(before, after, edit tx)
    bid_rules(before, after, edit tx)
    tally_rules(before, after, edit tx)
    handover_rules(before, after, edit tx)
  }

  fn invariants(before: State, after: State, edit checks: saved_state.Checks) {
    is_mutual = after.contacts.all_changes(before.contacts, ((one, other), _, _) => {
      after.contacts.has((one, other)) == after.contacts.has((other, one))
    })

    kept = checks.keeps_rule("your contacts have you as a contact", is_mutual)
    proved require kept
  }
}

fn is_staff(tx: Tx) -> Bool { tx.role >= Role.staff.rank() }

fn is_disabled(tx: Tx, person_id: Str) -> Bool { tx.members.get(person_id)?.disabled == true }

fn is_on_staff(tx: Tx, person_id: Str) -> Bool {
  tx.members.get(person_id) is some(member) and member.role >= Role.staff.rank()
}

// The rules judge every row, whoever shares it.
fn inside<T: Copy + Owned>(row: Private<T>?) -> T? {
  stored = try row
  stored.read(private_rows.read_as(stored.owner))
}

// ## Contacts

// A profile's address decides which requests its owner may answer.
fn address_rules(before: State, after: State, edit tx: Tx) {
  is_kept = after.profiles.all_changes(before.profiles, (id, old_profile, new_profile) => {
    was = old_profile else return true
    if new_profile is some(profile) {
      profile.email == was.email
    } else {
      tx.members.get(id) is none
    }
  })

  kept_same = tx.keeps_rule("a profile keeps its address for as long as its account lasts", is_kept)
  proved require kept_same

  is_confirmed = after.profiles.all_changes(before.profiles, (id, old_profile, new_profile) => {
    (none, some(profile)) = (old_profile, new_profile) else return true
    tx.members.get(id) is some(member) and profile.address_key() == address.key(member.name)
  })

  kept_own = tx.keeps_rule("a new profile has its account's address", is_confirmed)
  proved require kept_own

  // This one isn't proved, since it's what refuses the later of two people who join at once.
  is_first = after.profiles.all_changes(before.profiles, (_, old_profile, new_profile) => {
    (none, some(profile)) = (old_profile, new_profile) else return true
    spellings.accounts_at(after, tx.members, profile.email).size <= 1
  })

  tx.guard_rule(
    "an address gets no second account, however it's spelled",
    is_first,
    message: "That email address already has an account. If it's yours, sign in.",
  )
}

fn contact_rules(before: State, after: State, edit tx: Tx) {
  are_own = after.requests.all_changes(before.requests, ((asker, asked), _, request) => {
    asker == tx.user_id or (request is none and before.has_email(tx.user_id, asked))
  })

  kept_own = tx.keeps_rule("nobody asks or answers in another's name", are_own)
  proved require kept_own

  agreed = after.contacts.all_changes(before.contacts, ((one, other), _, since) => {
    them = if one == tx.user_id { other } else { one }
    (one == tx.user_id or other == tx.user_id)
      and (since is none or before.has_asked(them, tx.user_id))
  })

  kept_agreed = tx.keeps_rule("two people become contacts only when both have agreed", agreed)
  proved require kept_agreed
}

fn State.has_email(self, person_id: Str, email: Str) -> Bool {
  @profiles.get(person_id) is some(profile) and profile.address_key() == email
}

fn State.has_asked(self, asker_id: Str, person_id: Str) -> Bool {
  @profiles.get(person_id) is some(profile) and @requests.has((asker_id, profile.address_key()))
}

// ## Offers

// A new offer is judged as a change to a blank one that only the caller has, with no passes or
// bids. So posting is held to the same rules as sending. The blank is the caller's own because only
// a captain may post, which `offer_rules` sees to.
fn offer_before(old_row: Private<Offer>?, offer: Offer, tx: Tx) -> Offer {
  inside(old_row) else Offer(tx.user_id, offer.space, offer.price)
}

fn offer_rules(before: State, after: State, edit tx: Tx) {
  // This is why an offer is only accepted once, and never after it's withdrawn.
  was_open = after.offers.all_changes(before.offers, (_, old_row, new_row) => {
    was = inside(old_row) else return true
    was.stage is :open and new_row is not none
  })

  kept_closed = tx.keeps_rule("no offer is removed, and one that's closed never changes", was_open)
  proved require kept_closed

  by_captain = after.offers.all_changes(before.offers, (_, old_row, new_row) => {
    offer = inside(new_row) else return true
    was = inside(old_row) else return offer.captain_id == tx.user_id
    are_terms_kept = offer.captain_id == was.captain_id and offer.space == was.space
    needs_captain = offer.price != was.price or offer.stage is :withdrawn
    are_terms_kept and (was.captain_id == tx.user_id or not needs_captain)
  })

  kept_captain = tx.keeps_rule("only its captain posts, prices or withdraws an offer", by_captain)
  proved require kept_captain

  is_fair = after.offers.all_changes(before.offers, (_, old_row, new_row) => {
    some(:sold(deal)) = inside(new_row)?.stage else return true
    was = inside(old_row) else return false
    tx.now < was.space.sails_at
      and (was.deal_for(tx.user_id, tx.now) == some(deal) or is_by_bid(deal, was, tx))
  })

  kept_fair = tx.keeps_rule("you accept your best price or a bid to you, before it sails", is_fair)
  proved require kept_fair
}

fn is_by_bid(deal: Deal, was: Offer, tx: Tx) -> Bool {
  deal.links.any(link => {
    link.seller_id == tx.user_id
      and was.deal_by_bid(tx.user_id, link.buyer_id, tx.now) == some(deal)
  })
}

// ## Passes

fn pass_rules(before: State, after: State, edit tx: Tx) {
  may_add = after.offers.all_changes(before.offers, (_, old_row, new_row) => {
    offer = inside(new_row) else return true
    was = offer_before(old_row, offer, tx)
    before.may_add_passes(tx.user_id, was, offer)
  })

  kept_add = tx.keeps_rule(
    "you only send an offer that has reached you, to contacts, with your price as its limit",
    may_add,
  )
  proved require kept_add

  may_drop = after.offers.all_changes(before.offers, (_, old_row, new_row) => {
    (some(was), some(offer)) = (inside(old_row), inside(new_row)) else return true
    after.may_drop_passes(tx, was, offer)
  })

  kept_drop = tx.keeps_rule("nobody changes another's commission, or cuts them out", may_drop)
  proved require kept_drop

  // The order of the passes decides a tie, so a new one goes at the end, and no other moves.
  in_order = after.offers.all_changes(before.offers, (_, old_row, new_row) => {
    (some(was), some(offer)) = (inside(old_row), inside(new_row)) else return true
    pass_order.is_kept(was.passes, offer.passes)
  })

  kept_order = tx.keeps_rule("an offer's passes stay in the order that they were sent", in_order)
  proved require kept_order

  // A row can only be opened under its own id, and only by its audience.
  stays_listed = after.offers.all_changes(before.offers, (id, old_row, new_row) => {
    offer = inside(new_row) else return true
    was = offer_before(old_row, offer, tx)
    new_row?.owner == id and keeps_audience(was, offer)
  })

  kept_listed =
    tx.keeps_rule("an offer is shown to just those that it was ever sent to", stays_listed)
  proved require kept_listed
}

fn State.may_add_passes(self, user_id: Str, was: Offer, offer: Offer) -> Bool {
  claim result == every pass in offer.passes {
    was.passes.has(pass)
      or (was.prices().has(user_id)
        and pass.sender_id == user_id
        and pass.limit == was.limit_for(was.prices(), user_id)
        and @contacts.has((user_id, pass.recipient_id)))
  }

  earlier = Set.of(was.passes)
  if offer.passes.all(pass => earlier.has(pass)) { return true }
  prices = was.prices()
  limit = was.limit_for(prices, user_id)
  prices.has(user_id) and offer.passes.all(pass => {
    earlier.has(pass)
      or (pass.sender_id == user_id
        and pass.limit == limit
        and @contacts.has((user_id, pass.recipient_id)))
  })
}

fn State.may_drop_passes(self, tx: Tx, was: Offer, offer: Offer) -> Bool {
  claim result == every pass in was.passes { offer.passes.has(pass) or @may_drop(tx, pass) }

  left = Set.of(offer.passes)
  was.passes.all(pass => left.has(pass) or @may_drop(tx, pass))
}

// A pass also goes when its two people stop being contacts. When staff disable someone, so do those
// that are from that person or to staff.
fn State.may_drop(self, tx: Tx, pass: Pass) -> Bool {
  pass.sender_id == tx.user_id
    or not @contacts.has((pass.sender_id, pass.recipient_id))
    or (is_staff(tx) and (is_disabled(tx, pass.sender_id) or is_on_staff(tx, pass.recipient_id)))
}

fn keeps_audience(was: Offer, offer: Offer) -> Bool {
  claim result == has_right_audience(was, offer)

  earlier = Set.of(was.passes)
  recipients = Set.of(offer.passes.map(pass => copy pass.recipient_id))
  was.audience.all(id => offer.audience.has(id))
    and offer.audience.all(id => was.audience.has(id) or recipients.has(id))
    and offer.passes.all(pass => earlier.has(pass) or offer.audience.has(pass.recipient_id))
}

// Nobody leaves the audience, and someone joins it just when they're sent the offer.
spec fn has_right_audience(was: Offer, offer: Offer) -> Bool {
  (every id in was.audience { offer.audience.has(id) })
    and (every id in offer.audience {
      was.audience.has(id) or any pass in offer.passes { pass.recipient_id == id }
    })
    and every pass in offer.passes {
      was.passes.has(pass) or offer.audience.has(pass.recipient_id)
    }
}

// ## Bids

fn bid_rules(before: State, after: State, edit tx: Tx) {
  are_own = after.offers.all_changes(before.offers, (_, old_row, new_row) => {
    offer = inside(new_row) else return true
    was = offer_before(old_row, offer, tx)
    offer.bids.may_follow(was.bids, tx.user_id)
  })

  kept_own = tx.keeps_rule("you only bid for yourself, and another's bid can only end", are_own)
  proved require kept_own

  are_current = after.offers.all_changes(before.offers, (_, old_row, new_row) => {
    offer = inside(new_row) else return true
    was = offer_before(old_row, offer, tx)
    keeps_bids_current(was, offer)
  })

  kept_current =
    tx.keeps_rule("a bid only waits while its bidder's price and seller last", are_current)
  proved require kept_current
}

fn keeps_bids_current(was: Offer, offer: Offer) -> Bool {
  if not offer.bids.has_waiting() { return true }
  are_paths_kept = offer.price == was.price and offer.passes == was.passes
  prices = offer.prices()
  offer.bids.by_bidder.all((id, bid) => {
    bid.status is not :waiting
      or (are_paths_kept and was.bids.of(id) == some(bid))
      or offer.is_current(prices, id, bid)
  })
}

// ## Tallies

fn tally_rules(before: State, after: State, edit tx: Tx) {
  are_counted = after.offers.all_changes(before.offers, (id, old_row, new_row) => {
    offer = inside(new_row) else return true
    was = offer_before(old_row, offer, tx)
    offer.audience.all(person_id => was.audience.has(person_id))
      or (after.tallies.get(tx.user_id) is some(own) and own.offers.has((offer.space.sails_at, id)))
  })

  kept_counted = tx.keeps_rule("an offer that you put on a board is in your tally", are_counted)
  proved require kept_counted

  in_limit = after.tallies.all_changes(before.tallies, (id, old_tally, new_tally) => {
    id == tx.user_id and new_tally is some(own) and own.may_follow(old_tally else Tally {}, tx.now)
  })

  kept_limit = tx.keeps_rule("a tally stays within its limit, and forgets nothing early", in_limit)
  proved require kept_limit
}

// ## Handovers

fn handover_rules(before: State, after: State, edit tx: Tx) {
  are_neighbors = after.handovers.all_changes(before.handovers, (key, old_row, new_row) => {
    if old_row is not none { return true }
    some(:sold(deal)) = inside(after.offers.get(key.0))?.stage else return false
    is_new_handover(key, new_row, deal.links)
  })

  kept_neighbors =
    tx.keeps_rule("a handover begins empty, between neighbors in a deal", are_neighbors)
  proved require kept_neighbors

  // Without one, neither of the two could open their ledger.
  have_handovers = after.offers.all_changes(before.offers, (id, _, new_row) => {
    some(:sold(deal)) = inside(new_row)?.stage else return true
    deal.links.all(link => after.handovers.has((id, link.seller_id, link.buyer_id)))
  })

  kept_all = tx.keeps_rule("each pair of neighbors in a deal gets a handover", have_handovers)
  proved require kept_all

  is_own = after.handovers.all_changes(before.handovers, (_, old_row, new_row) => {
    was = inside(old_row) else return true
    shared = inside(new_row) else return false
    new_row?.owner == old_row?.owner and may_change_handover(tx.user_id, was, shared)
  })

  kept_own =
    tx.keeps_rule("neighbors speak for themselves, and the seller says what's paid", is_own)
  proved require kept_own
}

fn is_new_handover(key: HandoverKey, row: Private<Handover>?, links: [Link]) -> Bool {
  (id, seller_id, buyer_id) = key
  shared = inside(row) else return false
  (row?.owner == id and shared.seller_id == seller_id and shared.buyer_id == buyer_id)
    and links.any(link => link.seller_id == seller_id and link.buyer_id == buyer_id)
    and (not shared.is_paid and shared.messages.is_empty())
    and shared.news_for.all(person_id => person_id == seller_id or person_id == buyer_id)
}

fn may_change_handover(user_id: Str, was: Handover, shared: Handover) -> Bool {
  count = was.messages.size
  (user_id == was.seller_id or user_id == was.buyer_id)
    and (shared.seller_id == was.seller_id and shared.buyer_id == was.buyer_id)
    and (shared.is_paid == was.is_paid or user_id == was.seller_id)
    and (shared.messages.size >= count and shared.messages[..count] == was.messages)
    and shared.messages[count..].all(message => message.author_id == user_id)
    and shared.news_for.all(id => was.news_for.has(id) or id == was.seller_id or id == was.buyer_id)
}
