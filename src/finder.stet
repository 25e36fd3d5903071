// Finds a model's clashes, and how they change when parts move.
import parallel
import ./cells { Reach }
import ./clashes { Change, Clash, Recheck, is_worst_first }
import ./filing { Filing }
import ./geometry { Shape }
import ./grid { Grid }
import ./history { History, Move }
import ./model { Model, Pair, PartId }
import ./survey { Measurement }
import ./watch { Limits, Sightings, Watch }

const blocks_per_job = 128
const moves_per_job = 256
const searches_per_job = 32

// How many measurements ahead a part's records are asked for.
const prefetch_distance = 12

// A part, and a reach that it's been filed by.
data Filed { part: PartId, reach: Reach }

// A model, with each of its parts filed in a grid.
pub type Finder {
  pub readonly model: Model,
  // A part's first entries stay for good. If it strays, it also has entries where it's gone.
  grid: Grid,
  strays: Map<PartId, Reach>,
  watch: Watch,
  history: History,
  // The places that parts have strayed to since the last recheck, and those that strays have left.
  arrivals: List<Filed>,
  vacated: List<Filed>,
}

// Checks the whole model. It also returns every clash, worst first. The limits only affect how much
// time and memory it takes.
pub fn check(
  take model: Model,
  crowd_limit: Int = filing.usual_crowd_limit,
  limits: Limits = watch.usual_limits,
) -> (Finder, List<Clash>) {
  tested claim is_worst_first(result.1)

  grid = Grid.new(model.shapes, Filing.of(model.shapes, crowd_limit))
  findings = parallel.filled_by(grid.block_count.ceil_div(blocks_per_job), job => {
    search(
      model,
      grid,
      job * blocks_per_job,
      min((job + 1) * blocks_per_job, grid.block_count),
      limits,
    )
  })

  var lists = Watch.new(model.shapes.count, limits)
  (found, _) = parallel.both_complete(
    () => all_clashes(findings),
    () => for one in findings { lists.add(one.sightings) },
  )
  history = History.new(model.shapes.count)
  (Finder { model, grid, strays: Map(), watch: lists, history, arrivals: [], vacated: [] }, found)
}

data Findings { clashes: List<Clash>, sightings: Sightings }

simd fn search(
  model: Model,
  grid: Grid,
  first_block: Int,
  end_block: Int,
  limits: Limits,
) -> Findings {
  var found = Findings { clashes: [], sightings: Sightings.new(limits) }
  grid.each_pair(first_block, end_block, (a, b) => {
    if not model.joins.has(a, b) { found.compare(model, Pair.of_parts(a, b)) }
  })

  found
}

fn Findings.compare(edit self, model: Model, pair: Pair) {
  if not watch.are_near(model.shapes.get(pair.first), model.shapes.get(pair.second)) { return }
  @sightings.add(pair)
  if model.judge(pair) is some(severity) { @clashes.push(Clash { pair, severity }) }
}

fn all_clashes(findings: [Findings]) -> List<Clash> {
  var all = List<Clash>()
  all.reserve(findings.sum(one => one.clashes.size))
  for one in findings { all.extend(one.clashes) }
  clashes.sort_worst_first(edit all)
  all
}

// Puts parts where they were measured. What that changes is left for `recheck` to find.
pub simd fn Finder.add_round(edit self, round: [Measurement]) {
  @history.start_round()
  for at, Measurement { part, bounds } in round {
    if round.get(at + prefetch_distance) is some(later) {
      @model.shapes.prefetch(later.part)
      @history.prefetch(later.part)
      @watch.prefetch(later.part)
    }

    was = @model.shapes.get(part)
    if bounds == was.bounds { continue }
    now = Shape { ..was, bounds }
    @history.record(part, was.bounds, bounds)
    @model.set_shape(part, now)
    if not @watch.absorb(part, was, bounds) { @file_again(part, Reach.of_shape(now)) }
  }
}

fn Finder.file_again(edit self, part: PartId, reach: Reach) {
  if @strays.get(part) is some(earlier) { @vacated.push(Filed { part, reach: earlier }) }
  @strays.put(part, reach)
  @arrivals.push(Filed { part, reach })
  @grid.add(part, reach)
}

// Whether enough rounds have been added that they're best rechecked before any more are.
pub fn Finder.is_recheck_due(self) -> Bool { @history.is_full() }

// Returns what each round changed, since the last call. Only the parts that moved are checked, so
// the work doesn't grow with the model or with its list of clashes.
pub fn Finder.recheck(edit self) -> List<Recheck> {
  seen = parallel.map(@arrivals.chunks(searches_per_job).list(), arrivals => @look_around(arrivals))
  for sightings in seen { @watch.add(sightings) }

  found = parallel
    .map(@history.moves.chunks(moves_per_job).list(), moves => @find_changes(moves))
    .flatten()
  rechecks = parallel.filled_by(@history.moved_counts.size, round => {
    own = found[
      found.partition_point(one => one.round < round)..found.partition_point(
        one => one.round <= round
      )
    ]
    Recheck.new(@history.moved_counts[round], own.map(one => one.change))
  })

  for filed in @vacated { @grid.remove(filed.part, filed.reach) }
  @vacated.clear()
  @arrivals.clear()
  @history.clear()
  rechecks
}

// Returns the pairs that have to be watched, now that these parts have strayed.
simd fn Finder.look_around(self, arrivals: [Filed]) -> Sightings {
  var sightings = Sightings.new(@watch.limits), neighbors = List<PartId>(), watched = List<PartId>()
  for Filed { part, reach } in arrivals {
    neighbors.clear()
    watched.clear()
    @grid.find_neighbors(reach, edit neighbors)
    _ = @watch.find_near(part, edit watched)
    for other in neighbors {
      if @may_clash(part, other) and not watched.has(other) {
        sightings.add(Pair.of_parts(part, other))
      }
    }
  }

  sightings
}

inline fn Finder.may_clash(self, part: PartId, other: PartId) -> Bool {
  other != part and not @model.joins.has(part, other)
}

data RoundChange { round: u32, change: Change }

// It may find a change more than once.
simd fn Finder.find_changes(self, moves: [Move]) -> List<RoundChange> {
  var found = List<RoundChange>(), neighbors = List<PartId>()
  for at, Move { part, round, before, .. } in moves {
    if moves.get(at + prefetch_distance) is some(later) { @watch.prefetch(later.part) }
    neighbors.clear()
    is_listed = @watch.find_near(part, edit neighbors)
    if is_listed and neighbors.is_empty() { continue }

    shape = @model.shapes.get(part)
    was = Shape { ..shape, bounds: before }
    now = Shape { ..shape, bounds: @history.during(round, part, shape.bounds).after }
    if not is_listed {
      @grid.find_neighbors(Reach.of_shape(was), edit neighbors)
      if watch.drift(before, now.bounds) > cells.margin(was) {
        @grid.find_neighbors(Reach.of_shape(now), edit neighbors)
      }

      neighbors.retain(other => @may_clash(part, other))
    }

    for other in neighbors {
      if @change_between(round, part, was, now, other) is some(change) {
        found.push(RoundChange { round, change })
      }
    }
  }

  found
}

inline fn Finder.change_between(
  self,
  round: u32,
  part: PartId,
  was: Shape,
  now: Shape,
  other: PartId,
) -> Change? {
  shape = @model.shapes.get(other)
  during = @history.during(round, other, shape.bounds)

  // If both moved, the pair is left to the later one.
  if during.before is not none and other > part { return none }
  Change.between(
    Pair.of_parts(part, other),
    geometry.clash(was, Shape { ..shape, bounds: during.before else during.after }),
    geometry.clash(now, Shape { ..shape, bounds: during.after }),
  )
}
