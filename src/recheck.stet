// Finds how the clashes change when parts move, for a batch of rounds at once. Here a new clearance
// is a move like any other.
//
// All of the batch's moves are made first. The parts that strayed beyond their margins are filed
// again, and their watch lists are added to. Each move is then compared with the parts on its list,
// as they stood before and after its round. If that could find many changes, it's done in stages,
// so that they aren't all in memory together.
part of finder

const moves_per_job = 256
const searches_per_job = 64

// Each job may find much of the model, so only this many searches' findings are held at once.
const searches_per_wave = 32 * searches_per_job

// A search finds a part once for each place that it's filed at, so it remembers some that it has
// seen.
const recent_neighbors = 256

// How many parts' records are asked for ahead of their use.
const prefetch_distance = 32

const usual_change_limit = 1 << 17

// Some of a batch's rounds, whose changes are found together.
pub data Stage { first: Size, end: Size } where first < end

// Whether the stages have each of that many rounds once, in order.
pub spec fn are_stages_of(stages: [Stage], round_count: Int) -> Bool {
  (stages.last()?.end else 0) == round_count
    and every k, stage in stages { stage.first == (stages.get(k - 1)?.end else 0) }
}

// Takes the next batch from the front of these rounds, and returns how many it has. Call it once
// for each batch, as `Batcher.plan` says.
pub fn Finder.plan_batch(edit self, rounds: [Round]) -> Int {
  claim min(rounds.size, 1) <= result <= rounds.size and is_a_batch(rounds[..result])

  @batcher.plan(rounds)
}

// How checking the whole model before and after one of these rounds would differ, for one pair.
pub spec fn change_in(start: Model, rounds: [Round], number: Int, pair: Pair) -> Change? {
  if start.joins.holds(pair) or pair.second >= start.shapes.count { return none }
  Change.between(
    pair,
    clash_after(start, rounds, number, pair),
    clash_after(start, rounds, number + 1, pair),
  )
}

// What checking the whole model before and after one of these rounds would say of one pair.
pub spec fn verdicts_in(start: Model, rounds: [Round], number: Int, pair: Pair) -> Verdicts {
  if start.joins.holds(pair) or pair.second >= start.shapes.count {
    return Verdicts { pair, before: none, after: none }
  }

  Verdicts {
    pair,
    before: clash_after(start, rounds, number, pair),
    after: clash_after(start, rounds, number + 1, pair),
  }
}

pub spec fn clash_after(start: Model, rounds: [Round], count: Int, pair: Pair) -> Severity? {
  geometry.clash(
    shape_after(start, rounds, count, pair.first),
    shape_after(start, rounds, count, pair.second),
  )
}

pub spec fn shape_after(start: Model, rounds: [Round], count: Int, part: PartId) -> Shape {
  survey_round.shape_after(rounds, count, part, start.shapes.at(part))
}

// Whether each of the two is on the other's watch list.
pub spec fn Finder.watches(self, pair: Pair) -> Bool {
  @watch.lists(pair.first, pair.second) and @watch.lists(pair.second, pair.first)
}

// Whether its last batch was these rounds, and began with that model.
pub spec fn Finder.has_made(self, start: Model, rounds: [Round]) -> Bool {
  moves.are_made(@model.shapes, @zones, start.shapes, rounds)
    and identical(@model.joins, start.joins)
}

// Gives parts their new places and clearances, and returns the stages to pass to `recheck`.
//
// `plan_batch` says how many rounds to pass.
// Only one core can file the parts that have strayed, so `meanwhile` is called on the others.
pub inline fn Finder.start_batch<E>(
  edit self,
  rounds: [Round],
  meanwhile: nonblocking fn() fails E,
) -> List<Stage> {
  require rounds.size <= batches.max_rounds
  proved require is_a_batch(rounds)
  claim @model.shapes.count == old @model.shapes.count, identical(@model.joins, old @model.joins)
  claim every part: PartId {
    part >= @model.shapes.count
      or @model.shapes.at(part) == shape_after(old @model, rounds, rounds.size, part)
  }

  claim if succeeds {
    @has_made(old @model, rounds) and are_stages_of(result, rounds.size)
  }

  // The last batch's stages needed these.
  vacated = @zones.flat_map(zone => zone.vacated)
  moves.make_all(edit @model.shapes, edit @zones, edit @is_due, rounds)
  arrivals = @zones.flat_map(zone => zone.arrivals)
  edit filed = @grid
  (_, levels) = parallel.both_complete(meanwhile, () => {
    filed.remove_all(vacated)
    filed.add_all(arrivals)
  })

  if not arrivals.is_empty() { settle_strays(edit @zones, levels) }
  @watch_strays(arrivals)
  stages = @stages(rounds.size)
  @batcher.adapt(rounds.size, stages.size)
  stages
}

// Returns what each of a stage's rounds changed. Only the parts that moved are checked.
pub fn Finder.recheck(self, stage: Stage) -> List<Recheck> {
  claim result.size == stage.end - stage.first
  claim every start: Model {
    every rounds: List<Round> {
      if @has_made(start, rounds) and stage.end <= rounds.size {
        every k, one in result { @is_report_of(start, rounds, stage.first + k, one.changes) }
      }
    }
  } by {
    histories_tell_the_changes(@model, @zones, start, rounds)
  }

  @compare_moves(stage)
}

// Compares two parts as they stood in one of the last batch's rounds, whether or not they moved.
pub fn Finder.verdicts(self, round: u16, pair: Pair) -> Verdicts {
  require pair.second < @model.shapes.count
  claim every start: Model {
    every rounds: List<Round> {
      if @has_made(start, rounds) and round < rounds.size {
        result == verdicts_in(start, rounds, round, pair)
      }
    }
  }

  if @model.joins.has(pair.first, pair.second) {
    return Verdicts { pair, before: none, after: none }
  }

  (first_was, first_now) = @shapes_of(round, pair.first)
  (second_was, second_now) = @shapes_of(round, pair.second)
  Verdicts {
    pair,
    before: geometry.clash(first_was, second_was),
    after: geometry.clash(first_now, second_now),
  }
}

// Returns a part's shape at the end of one of the last batch's rounds.
pub fn Finder.shape_at_end(self, round: u16, part: PartId) -> Shape {
  require part < @model.shapes.count
  claim every start: Model {
    every rounds: List<Round> {
      if @has_made(start, rounds) and round < rounds.size {
        result == shape_after(start, rounds, round + 1, part)
      }
    }
  }

  @shapes_of(round, part).1
}

// No change is made up, and none is missed between parts that watch each other.
pub spec fn Finder.is_report_of(
  self,
  start: Model,
  rounds: [Round],
  number: Int,
  changes: [Change],
) -> Bool {
  (every change in changes {
    change_in(start, rounds, number, change.clash().pair) == change
  })
    and every pair: Pair {
      if @watches(pair) and change_in(start, rounds, number, pair) is some(change) {
        changes.has(change)
      }
    }
}

fn settle_strays(edit zones: [History], levels: [Level]) {
  starts = lists.boundaries(zones, 0, zone => zone.arrivals.size)
  zones.parallel_each((k, edit zone) => zone.settle_strays(levels[starts[k]..starts[k + 1]]))
}

fn Finder.watch_strays(edit self, arrivals: [Filed]) {
  claim identical(@model, old @model), identical(@zones, old @zones)

  for wave in arrivals.chunks(searches_per_wave) {
    seen = parallel.map(wave.chunks(searches_per_job).list(), group => @look_around(group))
    @watch.add(seen)
  }
}

// A comparison finds at most one change. So a stage ends with the round that takes its comparisons
// over the limit, and the batch's last round needn't be counted.
fn Finder.stages(self, round_count: Size) -> List<Stage> {
  claim are_stages_of(result, round_count)

  if round_count == 0 { return [] }
  counts =
    parallel.map(jobs_for(@zones, 0, round_count - 1), job => @count_comparisons(job, round_count))
  var stages = List<Stage>(), first: Size = 0, total = 0
  for round in 0..round_count {
    invariant are_stages_of(stages, first), first <= round, round < round_count or first == round

    total += counts.sum(of_job => of_job[round])
    if total > @change_limit or round == round_count - 1 {
      stages.push(Stage { first, end: round + 1 })
      (first, total) = (round + 1, 0)
    }
  }

  stages
}

// Returns a count for each round.
simd fn Finder.count_comparisons(self, job: [Move], round_count: Size) -> List<Int> {
  for move in job { @watch.prefetch_start(move.part) }
  for move in job { @watch.prefetch_list(move.part) }

  var counts = List.filled(round_count, 0)
  for move in job {
    counts[move.round] += (@watch.list_of(move.part)?.size else @search_around(move).size)
  }

  counts
}

fn Finder.compare_moves(self, stage: Stage) -> List<Recheck> {
  claim result.size == stage.end - stage.first
  claim every k, one in result {
    tells_changes(@model, @zones, @watch, stage.first + k, one.changes)
  }

  Stage { first, end } = stage
  jobs = jobs_for(@zones, first, end)
  found = parallel.map(jobs, job => @find_changes(job))
  runs = by_round(end, found)
  rechecks = parallel.filled_by(end - first, k => {
    recheck_of(@zones.sum(zone => zone.moved_count(first + k)), runs[first + k])
  })

  prove every k in 0..end - first {
    tells_changes(@model, @zones, @watch, first + k, rechecks[k].changes)
  } by {
    proof round_is_told(self, jobs, found, first + k, runs[first + k], rechecks[k].changes)
  }

  rechecks
}

// Shares out the moves of the rounds from `first` up to `end`.
fn jobs_for(zones: [History], first: Int, end: Int) -> List<[Move]> {
  claim every zone in zones {
    every move in zone.moves {
      if first <= move.round < end {
        any job in result { job.has(move) }
      }
    }
  }

  var jobs = List<[Move]>()
  for zone in zones {
    var left = zone.moves_in(first, end)
    while not left.is_empty() {
      size = min(left.size, moves_per_job)
      jobs.push(left[..size])
      left = left[size..]
    }
  }

  jobs
}

fn by_round(round_count: Size, found: [List<RoundChanges>]) -> List<List<[Change]>> {
  claim result.size == round_count
  claim every round in 0..round_count {
    every change: Change {
      is_in_runs(result[round], change) == any job in found { has_change(job, round, change) }
    }
  }

  var runs = List.filled_by(round_count, _ => List<[Change]>())
  for k, job in found {
    invariant every round in 0..round_count {
      every change: Change {
        is_in_runs(runs[round], change)
          == any done in found[..k] { has_change(done, round, change) }
      }
    }

    spec before = runs
    for at, run in job {
      invariant every round in 0..round_count {
        every change: Change {
          is_in_runs(runs[round], change)
            == (is_in_runs(before[round], change) or has_change(job[..at], round, change))
        }
      }

      runs[run.round].push(run.changes)
    }
  }

  runs
}

fn recheck_of(moved_count: Int, runs: [[Change]]) -> Recheck {
  claim sums_up(result.changes, runs)

  var all = List<Change>()
  for run in runs { all.extend(run) }

  Recheck.new(moved_count, all)
}

// Returns the pairs that have to be watched, now that these parts have strayed.
simd fn Finder.look_around(self, arrivals: [Filed]) -> Sightings {
  for arrival in arrivals {
    @watch.prefetch_start(arrival.part)
    @model.joins.prefetch(arrival.part)
  }

  var sightings = Sightings.new(@watch.limits), candidates = List<(PartId, PartId)>()
  @grid.each_neighbor(arrivals, (part, other) => {
    if other == part or @model.joins.some_partners(part).has(other + 1) { return }
    if candidates.size == candidates_per_group { @note_new(edit sightings, candidates.take()) }
    @model.joins.prefetch(other)
    candidates.push((part, other))
  })

  @note_new(edit sightings, candidates)
  sightings
}

// A part that a stray has come near is only passed over if they're joined, or it's already watched.
spec fn Finder.has_noted(self, sightings: Sightings, part: PartId, other: PartId) -> Bool {
  part == other
    or @model.joins.holds(Pair.of_parts(part, other))
    or @watch.lists(part, other)
    or sightings.covers(Pair.of_parts(part, other))
}

simd fn Finder.note_new(self, edit sightings: Sightings, candidates: [(PartId, PartId)]) {
  claim every pair: Pair {
    if (old sightings).covers(pair) { sightings.covers(pair) }
  }

  claim every one in candidates { @has_noted(sightings, one.0, one.1) }

  for (part, _) in candidates { @watch.prefetch_list(part) }
  for at, (part, other) in candidates {
    invariant every one in candidates[..at] { @has_noted(sightings, one.0, one.1) }

    if not @model.joins.has(part, other) and not (@watch.list_of(part) else []).has(other) {
      sightings.add(Pair.of_parts(part, other))
    }
  }
}

data RoundChanges { round: u16, changes: List<Change> }

// It may find a change more than once.
simd fn Finder.find_changes(self, job: [Move]) -> List<RoundChanges> {
  claim @are_real_changes(result), every move in job { @has_changes_of(result, move) }

  (neighbors, starts) = @neighbors_of(job)
  var found = List<RoundChanges>()
  for other in neighbors.first_items(prefetch_distance) { @prefetch(other) }
  for k, move in job {
    invariant @are_real_changes(found), every done in job[..k] { @has_changes_of(found, done) }

    if starts[k] == starts[k + 1] { continue }
    (was, now) = @shapes_of(move.round, move.part)
    spec before = found
    for at in starts[k]..starts[k + 1] {
      invariant every round: Int {
        every change: Change {
          if has_change(before, round, change) { has_change(found, round, change) }
        }
      }

      invariant every done in starts[k]..at {
        0 <= done < neighbors.size and @has_change_with(found, move, neighbors[done])
      }

      if neighbors.get(at + prefetch_distance) is some(later) { @prefetch(later) }
      if @change_between(move, was, now, neighbors[at]) is some(change) {
        add_change(edit found, move.round, change)
      }
    }
  }

  found
}

// Returns the parts that each move has to be compared with, end to end, and where each move's
// start. Each step asks for all the memory that the next one needs.
inline fn Finder.neighbors_of(self, job: [Move]) -> (List<PartId>, List<Int>) {
  claim result.1.size == job.size + 1, @are_neighbors(job, result.0, result.1)

  for move in job { @watch.prefetch_start(move.part) }
  for move in job {
    if @watch.prefetch_list(move.part) { @prefetch(move.part) }
  }

  var neighbors = List<PartId>(), starts: List<Int> = [0]
  for k, move in job {
    invariant starts.size == k + 1,
      starts[k] == neighbors.size,
      @are_neighbors(job, neighbors, starts)

    match @watch.list_of(move.part) {
      some(list) => if not list.is_empty() { neighbors.extend(list) }
      none => neighbors.append(@search_around(move))
    }

    starts.push(neighbors.size)
  }

  (neighbors, starts)
}

inline fn add_change(edit found: List<RoundChanges>, round: u16, change: Change) {
  claim every other_round: Int {
    every other: Change {
      has_change(found, other_round, other)
        == (has_change(old found, other_round, other) or (other_round == round and other == change))
    }
  }

  if found.last()?.round != round { found.push(RoundChanges { round, changes: [] }) }
  found[found.size - 1].changes.push(change)
}

inline fn Finder.prefetch(self, part: PartId) {
  @model.shapes.prefetch(part)
  @model.joins.prefetch(part)
  @zones[zone_of(part)].prefetch(part)
}

// Returns the part's shape before the round, and after it.
inline fn Finder.shapes_of(self, round: u16, part: PartId) -> (Shape, Shape) {
  claim result.0 == shape_before(@model, @zones, round, part)
  claim result.1 == shape_before(@model, @zones, round + 1, part)

  during = @zones[zone_of(part)].during(round, part, @model.shapes.get(part))
  (during.before else during.after, during.after)
}

// Stands in for the watch list of a part that has lost its own.
simd fn Finder.search_around(self, move: Move) -> List<PartId> {
  (was, now) = @shapes_of(move.round, move.part)
  places = homes_for(was, now).map(home => Filed { part: move.part, reach: Reach.of_shape(home) })
  var neighbors = List<PartId>(), recent = [move.part; recent_neighbors]
  @grid.each_neighbor(places, (part, other) => {
    if replace(edit recent[other % recent_neighbors], other) == other { return }
    if other != part and not @model.joins.has(part, other) { neighbors.push(other) }
  })

  neighbors
}

// Returns shapes whose margins hold both of these.
inline fn homes_for(was: Shape, now: Shape) -> List<Shape> {
  claim every shape in [was, now] {
    any home in result { cells.keeps_within(home, shape, 0) }
  }

  if history.drift(was, now) > cells.margin(was) { [was, now] } else { [was] }
}

inline fn Finder.change_between(
  self,
  move: Move,
  was: Shape,
  now: Shape,
  other: PartId,
) -> Change? {
  require max(move.part, other) < @model.shapes.count
  proved require was == shape_before(@model, @zones, move.round, move.part)
  proved require now == shape_before(@model, @zones, move.round + 1, move.part)
  claim if is_left_to(@zones, move, other) {
    result is none
  } else {
    other != move.part
      and result == change_by(@model, @zones, move.round, Pair.of_parts(move.part, other))
  }

  during = @zones[zone_of(other)].during(move.round, other, @model.shapes.get(other))

  // If both moved, the pair is left to the later one.
  if during.before is not none and other > move.part { return none }
  (other_was, other_now) = (during.before else during.after, during.after)
  proof geometry.order_is_ignored(was, other_was)
  proof geometry.order_is_ignored(now, other_now)
  change = try Change.between(
    Pair.of_parts(move.part, other),
    geometry.clash(was, other_was),
    geometry.clash(now, other_now),
  )

  // Joined parts are kept off the watch lists too, but only to save time.
  if @model.joins.has(move.part, other) { none } else { change }
}
