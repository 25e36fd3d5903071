part of clashes

// Dropping the repeats from sorted places leaves one for each pair, and no ties.
proof fn places_are_thinned(sorted: [Place]) {
  require sorted.sorted((a, b) => a.is_before(b))

  claim every kept in thinned(sorted) { sorted.has(kept) }
  claim every place in sorted {
    any kept in thinned(sorted) { kept.pair == place.pair }
  }

  claim every later in 0..thinned(sorted).size {
    every earlier in 0..later { thinned(sorted)[earlier].is_before(thinned(sorted)[later]) }
  }

  if sorted.size > 0 { places_are_thinned(sorted[..sorted.size - 1]) }
}

spec fn thinned(places: [Place]) -> [Place] { places.deduped_by(place => place.pair) }

// The same goes for clashes, if those of one pair are alike.
proof fn clashes_are_thinned(sorted: [Clash]) {
  require sorted.sorted((a, b) => goes_before(a, b))
  require every a in sorted {
    every b in sorted { a.pair != b.pair or a == b }
  }

  claim every kept in sorted.deduped() { sorted.has(kept) }
  claim every clash in sorted { sorted.deduped().has(clash) }
  claim is_in_order(sorted.deduped())

  if sorted.size > 0 { clashes_are_thinned(sorted[..sorted.size - 1]) }
}
