// Compares each of a stage's moves with the parts near it, as they stood before and after its
// round.
part of finder

const moves_per_job = 256

// A search finds a part once for each place that it's filed at, so it remembers some that it has
// seen.
const recent_neighbors = 256

// How many parts' records are asked for ahead of their use.
const prefetch_distance = 32

fn Finder.compare_moves(self, stage: Stage) -> List<Recheck> {
  claim result.size == stage.end - stage.first
  claim every k, one in result {
    tells_changes(@model, @zones, @watch, stage.first + k, one.changes)
  }

  Stage { first, end } = stage
  jobs = jobs_for(@zones, first, end)
  found = parallel.map(jobs, job => @find_changes(job))
  runs = by_round(end, found)
  rechecks = parallel.filled_by(end - first, k => {
    recheck_of(@zones.sum(zone => zone.moved_count(first + k)), runs[first + k])
  })

  prove every k in 0..end - first {
    tells_changes(@model, @zones, @watch, first + k, rechecks[k].changes)
  } by {
    proof round_is_told(self, jobs, found, first + k, runs[first + k], rechecks[k].changes)
  }

  rechecks
}

// Shares out the moves of the rounds from `first` up to `end`.
fn jobs_for(zones: [History], first: Int, end: Int) -> List<[Move]> {
  claim every zone in zones {
    every move in zone.moves {
      if first <= move.round < end {
        any job in result { job.has(move) }
      }
    }
  }

  var jobs = List<[Move]>()
  for zone in zones {
    var left = zone.moves_in(first, end)
    while not left.is_empty() {
      size = min(left.size, moves_per_job)
      jobs.push(left[..size])
      left = left[size..]
    }
  }

  jobs
}

fn by_round(round_count: Size, found: [List<RoundChanges>]) -> List<List<[Change]>> {
  claim result.size == round_count
  claim every round in 0..round_count {
    every change: Change {
      is_in_runs(result[round], change) == any job in found { has_change(job, round, change) }
    }
  }

  var runs = List.filled_by(round_count, _ => List<[Change]>())
  for k, job in found {
    invariant every round in 0..round_count {
      every change: Change {
        is_in_runs(runs[round], change)
          == any done in found[..k] { has_change(done, round, change) }
      }
    }

    spec before = runs
    for at, run in job {
      invariant every round in 0..round_count {
        every change: Change {
          is_in_runs(runs[round], change)
            == (is_in_runs(before[round], change) or has_change(job[..at], round, change))
        }
      }

      runs[run.round].push(run.changes)
    }
  }

  runs
}

fn recheck_of(moved_count: Int, runs: [[Change]]) -> Recheck {
  claim sums_up(result.changes, runs)

  var all = List<Change>()
  for run in runs { all.extend(run) }

  Recheck.new(moved_count, all)
}

data RoundChanges { round: u16, changes: List<Change> }

// It may find a change more than once.
simd fn Finder.find_changes(self, job: [Move]) -> List<RoundChanges> {
  claim @are_real_changes(result), every move in job { @has_changes_of(result, move) }

  (neighbors, starts) = @neighbors_of(job)
  var found = List<RoundChanges>()
  for other in neighbors.first_items(prefetch_distance) { @prefetch(other) }
  for k, move in job {
    invariant @are_real_changes(found), every done in job[..k] { @has_changes_of(found, done) }

    if starts[k] == starts[k + 1] { continue }
    (was, now) = @shapes_of(move.round, move.part)
    spec before = found
    for at in starts[k]..starts[k + 1] {
      invariant every round: Int {
        every change: Change {
          if has_change(before, round, change) { has_change(found, round, change) }
        }
      }

      invariant every done in starts[k]..at {
        0 <= done < neighbors.size and @has_change_with(found, move, neighbors[done])
      }

      if neighbors.get(at + prefetch_distance) is some(later) { @prefetch(later) }
      if @compare_with(move, was, now, neighbors[at]) is some(change) {
        add_change(edit found, move.round, change)
      }
    }
  }

  found
}

// Returns the parts that each move has to be compared with, end to end, and where each move's
// start. Each step asks for all the memory that the next one needs.
inline fn Finder.neighbors_of(self, job: [Move]) -> (List<PartId>, List<Int>) {
  claim result.1.size == job.size + 1, @are_neighbors(job, result.0, result.1)

  for move in job { @watch.prefetch_start(move.part) }
  for move in job {
    if @watch.prefetch_list(move.part) { @prefetch(move.part) }
  }

  var neighbors = List<PartId>(), starts: List<Int> = [0]
  for k, move in job {
    invariant starts.size == k + 1,
      starts[k] == neighbors.size,
      @are_neighbors(job, neighbors, starts)

    match @watch.list_of(move.part) {
      some(list) => if not list.is_empty() { neighbors.extend(list) }
      none => neighbors.append(@search_around(move))
    }

    starts.push(neighbors.size)
  }

  (neighbors, starts)
}

inline fn add_change(edit found: List<RoundChanges>, round: u16, change: Change) {
  claim every other_round: Int {
    every other: Change {
      has_change(found, other_round, other)
        == (has_change(old found, other_round, other) or (other_round == round and other == change))
    }
  }

  if found.last()?.round != round { found.push(RoundChanges { round, changes: [] }) }
  found[found.size - 1].changes.push(change)
}

inline fn Finder.prefetch(self, part: PartId) {
  @model.shapes.prefetch(part)
  @model.joins.prefetch(part)
  @zones[zone_of(part)].prefetch(part)
}

// Stands in for the watch list of a part that has lost its own.
simd fn Finder.search_around(self, move: Move) -> List<PartId> {
  (was, now) = @shapes_of(move.round, move.part)
  places = homes_for(was, now).map(home => Filed { part: move.part, reach: Reach.of_shape(home) })
  var neighbors = List<PartId>(), recent = [move.part; recent_neighbors]
  @grid.each_neighbor(places, (part, other) => {
    if replace(edit recent[other % recent_neighbors], other) == other { return }
    if other != part and not @model.joins.has(part, other) { neighbors.push(other) }
  })

  neighbors
}

// Returns shapes whose margins hold both of these.
inline fn homes_for(was: Shape, now: Shape) -> List<Shape> {
  claim every shape in [was, now] {
    any home in result { cells.keeps_within(home, shape, 0) }
  }

  if history.drift(was, now) > cells.margin(was) { [was, now] } else { [was] }
}

inline fn Finder.compare_with(self, move: Move, was: Shape, now: Shape, other: PartId) -> Change? {
  require max(move.part, other) < @model.shapes.count
  proved require was == shape_before(@model, @zones, move.round, move.part)
  proved require now == shape_before(@model, @zones, move.round + 1, move.part)
  claim if is_left_to(@zones, move, other) {
    result is none
  } else {
    other != move.part
      and result == change_by(@model, @zones, move.round, Pair.of_parts(move.part, other))
  }

  during = @zones[zone_of(other)].during(move.round, other, @model.shapes.get(other))

  // If both moved, the pair is left to the later one.
  if during.before is not none and other > move.part { return none }
  (other_was, other_now) = (during.before else during.after, during.after)
  proof geometry.order_is_ignored(was, other_was)
  proof geometry.order_is_ignored(now, other_now)
  change = try Change.between(
    Pair.of_parts(move.part, other),
    geometry.clash(was, other_was),
    geometry.clash(now, other_now),
  )

  // Joined parts are kept off the watch lists too, but only to save time.
  if @model.joins.has(move.part, other) { none } else { change }
}
