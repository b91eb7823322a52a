// The order of an offer's passes, which decides a tie. rules.stet holds every change to it.
import ./paths { Pass }

// All of a pass but its commission and its limit, which may change without costing it its place.
pub data Place { sender_id: Text, recipient_id: Text, sent_at: Moment }

pub fn place_of(pass: Pass) -> Place {
  Place { sender_id: pass.sender_id, recipient_id: pass.recipient_id, sent_at: pass.sent_at }
}

// Whether the earlier passes that are left come first, in the order that they had.
pub fn is_kept(earlier: [Pass], passes: [Pass]) -> Bool {
  claim if is_extended(earlier, passes) { result }
  claim if is_thinned(earlier, passes) { result }

  present = Set.of(passes.map(place_of))
  left = earlier.filter(pass => present.has(place_of(pass)))
  prove if is_extended(earlier, passes) { left == earlier } by {
    filter_all(earlier, pass => present.has(place_of(pass)))
  }

  prove if is_thinned(earlier, passes) { left == passes } by {
    filter_same(earlier, pass => present.has(place_of(pass)), pass => has_place(passes, pass))
  }

  left.size <= passes.size and every i in 0..left.size { place_of(passes[i]) == place_of(left[i]) }
}

// Whether each earlier pass is where it was.
pub spec fn is_extended(earlier: [Pass], passes: [Pass]) -> Bool {
  earlier.size <= passes.size
    and every i in 0..earlier.size { place_of(passes[i]) == place_of(earlier[i]) }
}

// Whether passes have only been removed.
pub spec fn is_thinned(earlier: [Pass], passes: [Pass]) -> Bool {
  passes == earlier.filter(pass => has_place(passes, pass))
}

spec fn has_place(passes: [Pass], pass: Pass) -> Bool {
  any other in passes { place_of(other) == place_of(pass) }
}

pub proof fn dropping_thins(passes: [Pass], is_dropped: fn(Str, Str) -> Bool) {
  spec left = passes.filter(pass => not is_dropped(pass.sender_id, pass.recipient_id))
  claim is_thinned(passes, left)

  filter_same(
    passes,
    pass => not is_dropped(pass.sender_id, pass.recipient_id),
    pass => has_place(left, pass),
  )
}
