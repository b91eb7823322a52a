// Writing rows to State's tables. A mutation gets a row from access.stet, and rules.stet then
// judges what it has saved.
part of state

// ## Profiles

// A new profile gets its account's address, and a saved one only changes its name.
pub fn State.save_profile(edit self, tx: Tx, id: Str, name: UserName) {
  member = tx.members.get(id) else panic("the account is added first")
  @profiles.put(id, Profile { ..(@profiles.get(id) else Profile(name, member.name)), name })
}

pub fn State.remove_profile(edit self, tx: Tx, id: Str) {
  if tx.members.get(id) is not none { panic("the account is removed first") }
  @profiles.remove(id)
}

// ## Offers

pub fn State.add_offer(edit self, id: Str, take posted: Offer) {
  @offers.insert(id, Private(id, posted))
}

pub fn State.save_offer(edit self, id: Str, take changed: Offer) {
  @offers.put(id, Private(id, changed))
}

pub fn State.count_as_sent(edit self, tx: Tx, id: Str, space: Space) {
  var own = @tallies.get(tx.user_id) else Tally {}
  own.add(id, space.sails_at, tx.now)
  @tallies.put(tx.user_id, own)
}

// ## Handovers

// Gives each pair of neighbors in a new deal their handover.
pub fn State.add_handovers(edit self, id: Str, made: Deal, accepter_id: Str) {
  claim identical(self, State { ..old self, handovers: @handovers })
  claim @has_only_added_handovers(old self, id, made.links)

  spec before = self
  for done, link in made.links {
    invariant identical(self, State { ..before, handovers: @handovers })
    invariant @has_only_added_handovers(before, id, made.links[..done])

    shared = Handover(link.seller_id, link.buyer_id, accepter_id)
    @handovers.insert((id, link.seller_id, link.buyer_id), Private(id, shared))
  }
}

pub fn State.save_handover(edit self, id: Str, shared: Handover) {
  @handovers.put((id, shared.seller_id, shared.buyer_id), Private(id, shared))
}
