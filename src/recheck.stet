// Finds how the clashes change when parts move, for a batch of rounds at once.
//
// All of the batch's moves are made first. The parts that strayed beyond their margins are filed
// again, and their watch lists are added to. Each move is then compared with the parts on its list,
// as they stood before and after its round.
part of finder

const moves_per_job = 256
const searches_per_job = 64

// How many parts' records are asked for ahead of their use.
const prefetch_distance = 32

// A batch's changes are all in memory together, and a part that strays again and again in one is in
// the grid many times over. So batches grow from one round, and shrink if they have much of either.
const max_batch_rounds = history.max_rounds
const max_batch_changes = 1 << 16
const harmless_repeats = 64

// Whether a zone can number all of these rounds' moves, even if the last moves each of its parts.
pub spec fn is_a_batch(rounds: [Round]) -> Bool {
  earlier = rounds[..max(rounds.size - 1, 0)].sum(round => round.parts.size)
  rounds.size <= max_batch_rounds and earlier + shapes.zone_size <= history.max_moves
}

// Returns how many of these rounds are best rechecked together, which is at least one.
pub fn Finder.batch_size(self, rounds: [Round]) -> Int {
  claim min(rounds.size, 1) <= result <= rounds.size and is_a_batch(rounds[..result])

  var count = 0, measured = 0
  while count < min(rounds.size, @batch_rounds) and measured <= history.max_earlier_moves {
    invariant 0 <= count <= rounds.size
    invariant measured == rounds[..count].sum(round => round.parts.size),
      is_a_batch(rounds[..count])

    measured += rounds[count].parts.size
    count += 1
  }

  count
}

// Puts parts where they were measured, and returns what each round changed. Only the parts that
// moved are checked, so the work doesn't grow with the model or with its list of clashes.
//
// `batch_size` says how many rounds to pass.
// Only one core can file the parts that have strayed, so `meanwhile` is called on the others.
pub inline fn Finder.recheck<E>(
  edit self,
  rounds: [Round],
  meanwhile: nonblocking fn() fails E,
) -> List<Recheck> {
  require rounds.size <= max_batch_rounds
  proved require is_a_batch(rounds)

  moves.make_all(edit @model.shapes, edit @zones, edit @is_due, rounds)
  arrivals = @zones.flat_map(zone => zone.arrivals)
  edit filed = @grid
  (_, levels) = parallel.both_complete(meanwhile, () => filed.add_all(arrivals))
  @settle_strays(levels)
  @finish_recheck(rounds, arrivals)
}

fn Finder.settle_strays(edit self, levels: [Level]) {
  if levels.is_empty() { return }
  starts = lists.boundaries(@zones, 0, zone => zone.arrivals.size)
  @zones.parallel_each((k, edit zone) => { zone.settle_strays(levels[starts[k]..starts[k + 1]]) })
}

fn Finder.finish_recheck(edit self, rounds: [Round], arrivals: [Filed]) -> List<Recheck> {
  seen = parallel.map(arrivals.chunks(searches_per_job).list(), group => @look_around(group))
  @watch.add(seen)

  jobs = @zones.flat_map(zone => zone.moves.chunks(moves_per_job).list())
  found = parallel.map(jobs, job => @find_changes(job))
  rechecks = @by_round(rounds.size, found)

  is_heavy = rechecks.sum(one => one.changes.size) > max_batch_changes
    or @zones.sum(zone => zone.repeat_count) > harmless_repeats + arrivals.size / 2
  next_size = if is_heavy { rounds.size / 2 } else { max(@batch_rounds, 2 * rounds.size) }
  @batch_rounds = next_size.clamp(1, max_batch_rounds)

  @grid.remove_all(@zones.flat_map(zone => zone.vacated))
  rechecks
}

fn Finder.by_round(self, round_count: Size, found: [List<RoundChanges>]) -> List<Recheck> {
  var moved_counts = List.filled(round_count, 0)
  for zone in @zones {
    for round, count in zone.moved_counts { moved_counts[round] += count }
  }

  var changes = List.filled_by(round_count, _ => List<[Change]>())
  for job in found {
    for run in job { changes[run.round].push(run.changes) }
  }

  parallel.filled_by(round_count, round => {
    var all = List<Change>()
    for run in changes[round] { all.extend(run) }
    Recheck.new(moved_counts[round], all)
  })
}

// Returns the pairs that have to be watched, now that these parts have strayed.
simd fn Finder.look_around(self, arrivals: [Filed]) -> Sightings {
  for arrival in arrivals {
    @watch.prefetch_start(arrival.part)
    @model.joins.prefetch(arrival.part)
  }

  var sightings = Sightings.new(@watch.limits), candidates = List<(PartId, PartId)>()
  @grid.each_neighbor(arrivals, (part, other) => {
    if other == part or @model.joins.some_partners(part).has(other + 1) { return }
    if candidates.size == candidates_per_group { @note_new(edit sightings, candidates.take()) }
    @model.joins.prefetch(other)
    candidates.push((part, other))
  })

  @note_new(edit sightings, candidates)
  sightings
}

simd fn Finder.note_new(self, edit sightings: Sightings, candidates: [(PartId, PartId)]) {
  for (part, _) in candidates { @watch.prefetch_list(part) }
  for (part, other) in candidates {
    if not @model.joins.has(part, other) and not (@watch.list_of(part) else []).has(other) {
      sightings.add(Pair.of_parts(part, other))
    }
  }
}

data RoundChanges { round: u16, changes: List<Change> }

// It may find a change more than once. Each step asks for all the memory that the next one needs.
simd fn Finder.find_changes(self, job: [Move]) -> List<RoundChanges> {
  for move in job { @watch.prefetch_start(move.part) }
  for move in job {
    if @watch.prefetch_list(move.part) { @prefetch(move.part) }
  }

  var neighbors = List<PartId>(), ends = List<Int>()
  for move in job {
    match @watch.list_of(move.part) {
      some(list) => if not list.is_empty() { neighbors.extend(list) }
      none => neighbors.append(@search_around(move))
    }

    ends.push(neighbors.size)
  }

  var found = List<RoundChanges>(), start = 0
  for other in neighbors.first_items(prefetch_distance) { @prefetch(other) }
  for k, move in job {
    if start == ends[k] { continue }
    (was, now) = @shapes_of(move)
    for at in start..ends[k] {
      if neighbors.get(at + prefetch_distance) is some(later) { @prefetch(later) }
      if @change_between(move, was, now, neighbors[at]) is some(change) {
        if found.last()?.round != move.round {
          found.push(RoundChanges { round: move.round, changes: [] })
        }

        found[found.size - 1].changes.push(change)
      }
    }

    start = ends[k]
  }

  found
}

inline fn Finder.prefetch(self, part: PartId) {
  @model.shapes.prefetch(part)
  @zones[zone_of(part)].prefetch(part)
}

// Returns the part's shape before the move's round, and after it.
inline fn Finder.shapes_of(self, move: Move) -> (Shape, Shape) {
  shape = @model.shapes.get(move.part)
  after = @zones[zone_of(move.part)].during(move.round, move.part, shape.bounds).after
  (Shape { ..shape, bounds: move.before }, Shape { ..shape, bounds: after })
}

// Stands in for the watch list of a part that has lost its own.
simd fn Finder.search_around(self, move: Move) -> List<PartId> {
  (was, now) = @shapes_of(move)
  var places: List<Filed> = [Filed { part: move.part, reach: Reach.of_shape(was) }]
  if history.drift(was.bounds, now.bounds) > cells.margin(was) {
    places.push(Filed { part: move.part, reach: Reach.of_shape(now) })
  }

  var neighbors = List<PartId>()
  @grid.each_neighbor(places, (part, other) => {
    if other != part and not @model.joins.has(part, other) { neighbors.push(other) }
  })

  neighbors
}

inline fn Finder.change_between(
  self,
  move: Move,
  was: Shape,
  now: Shape,
  other: PartId,
) -> Change? {
  shape = @model.shapes.get(other)
  during = @zones[zone_of(other)].during(move.round, other, shape.bounds)

  // If both moved, the pair is left to the later one.
  if during.before is not none and other > move.part { return none }
  Change.between(
    Pair.of_parts(move.part, other),
    geometry.clash(was, Shape { ..shape, bounds: during.before else during.after }),
    geometry.clash(now, Shape { ..shape, bounds: during.after }),
  )
}
