// Once the parts that strayed beyond their margins are filed again, this notes where they are and
// adds their new neighbors to the watch lists.
part of finder

const searches_per_job = 64

// Each job may find much of the model, so only this many searches' findings are held at once.
const searches_per_wave = 32 * searches_per_job

fn settle_strays(edit zones: [History], levels: [Level]) {
  starts = lists.boundaries(zones, 0, zone => zone.arrivals.size)
  zones.parallel_each((k, edit zone) => zone.settle_strays(levels[starts[k]..starts[k + 1]]))
}

fn Finder.watch_strays(edit self, arrivals: [Filed]) {
  claim identical(@model, old @model), identical(@zones, old @zones)

  for wave in arrivals.chunks(searches_per_wave) {
    seen = parallel.map(wave.chunks(searches_per_job).list(), group => @look_around(group))
    @watch.add(seen)
  }
}

// Returns the pairs that have to be watched, now that these parts have strayed.
simd fn Finder.look_around(self, arrivals: [Filed]) -> Sightings {
  for arrival in arrivals {
    @watch.prefetch_start(arrival.part)
    @model.joins.prefetch(arrival.part)
  }

  var sightings = Sightings.new(@watch.limits), candidates = List<(PartId, PartId)>()
  @grid.each_neighbor(arrivals, (part, other) => {
    if other == part or @model.joins.some_partners(part).has(other + 1) { return }
    if candidates.size == candidates_per_group { @note_new(edit sightings, candidates.take()) }
    @model.joins.prefetch(other)
    candidates.push((part, other))
  })

  @note_new(edit sightings, candidates)
  sightings
}

// A part that a stray has come near is only passed over if they're joined, or it's already watched.
spec fn Finder.has_noted(self, sightings: Sightings, part: PartId, other: PartId) -> Bool {
  part == other
    or @model.joins.holds(Pair.of_parts(part, other))
    or @watch.lists(part, other)
    or sightings.covers(Pair.of_parts(part, other))
}

simd fn Finder.note_new(self, edit sightings: Sightings, candidates: [(PartId, PartId)]) {
  claim every pair: Pair {
    if (old sightings).covers(pair) { sightings.covers(pair) }
  }

  claim every one in candidates { @has_noted(sightings, one.0, one.1) }

  for (part, _) in candidates { @watch.prefetch_list(part) }
  for at, (part, other) in candidates {
    invariant every one in candidates[..at] { @has_noted(sightings, one.0, one.1) }

    if not @model.joins.has(part, other) and not (@watch.list_of(part) else []).has(other) {
      sightings.add(Pair.of_parts(part, other))
    }
  }
}
