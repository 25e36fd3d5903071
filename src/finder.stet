// Finds a model's clashes, and how they change when parts move.
import parallel
import ./cells { Reach }
import ./clashes { Change, Clash, Recheck, is_worst_first }
import ./filing { Filing }
import ./geometry { Shape }
import ./grid { Filed, Grid }
import ./history { History, Move }
import ./lists
import ./model { Model, Pair, PartId }
import ./survey { Measurement }
import ./watch { Limits, Sightings, Watch }

const blocks_per_job = 128
const moves_per_job = 256
const searches_per_job = 64

// How many measurements ahead a part's records are asked for.
const prefetch_distance = 16

// A model, with each of its parts filed in a grid.
pub type Finder {
  pub readonly model: Model,
  // A part's first entries stay for good. If it strays, it also has entries where it's gone.
  grid: Grid,
  strays: Map<PartId, Reach>,
  watch: Watch,
  history: History,
  // The places that parts have strayed to since the last recheck, and those that strays have left.
  arrivals: List<Filed>,
  vacated: List<Filed>,
}

// Checks the whole model. It also returns every clash, worst first. The limits only affect how much
// time and memory it takes.
pub fn check(
  take model: Model,
  crowd_limit: Int = filing.usual_crowd_limit,
  limits: Limits = watch.usual_limits,
) -> (Finder, List<Clash>) {
  tested claim is_worst_first(result.1)

  grid = Grid.new(model.shapes, Filing.of(model.shapes, crowd_limit))
  findings = parallel.filled_by(grid.block_count.ceil_div(blocks_per_job), job => {
    search(
      model,
      grid,
      job * blocks_per_job,
      min((job + 1) * blocks_per_job, grid.block_count),
      limits,
    )
  })

  var found = lists.with_room<Clash>(findings.sum(one => one.clashes.size))
  var seen = List<Sightings>()
  for one in take findings {
    found.extend(one.clashes)
    seen.push(take one.sightings)
  }

  (watching, _) = parallel.both_complete(
    () => Watch.new(model.shapes.count, limits, seen),
    () => clashes.sort_worst_first(edit found),
  )
  history = History.new(model.shapes.count)
  (
    Finder { model, grid, strays: Map(), watch: watching, history, arrivals: [], vacated: [] },
    found,
  )
}

data Findings { clashes: List<Clash>, sightings: Sightings }

simd fn search(
  model: Model,
  grid: Grid,
  first_block: Int,
  end_block: Int,
  limits: Limits,
) -> Findings {
  var found = Findings { clashes: [], sightings: Sightings.new(limits) }
  grid.each_pair(first_block, end_block, (a, b) => {
    if not model.joins.has(a, b) { found.compare(model, Pair.of_parts(a, b)) }
  })

  found
}

fn Findings.compare(edit self, model: Model, pair: Pair) {
  if not watch.are_near(model.shapes.get(pair.first), model.shapes.get(pair.second)) { return }
  @sightings.add(pair)
  if model.judge(pair) is some(severity) { @clashes.push(Clash { pair, severity }) }
}

// Puts parts where they were measured. What that changes is left for `recheck` to find.
pub simd fn Finder.add_round(edit self, round: [Measurement]) {
  @history.start_round()
  for at, Measurement { part, bounds } in round {
    if round.get(at + prefetch_distance) is some(later) {
      @prefetch(later.part)
      @watch.prefetch(later.part)
    }

    was = @model.shapes.get(part)
    if bounds == was.bounds { continue }
    now = Shape { ..was, bounds }
    @history.record(part, was.bounds, bounds)
    @model.set_shape(part, now)
    if not @watch.absorb(part, was, bounds) { @file_again(part, Reach.of_shape(now)) }
  }
}

fn Finder.file_again(edit self, part: PartId, reach: Reach) {
  if @strays.get(part) is some(earlier) { @vacated.push(Filed { part, reach: earlier }) }
  @strays.put(part, reach)
  @arrivals.push(Filed { part, reach })
}

// Whether enough rounds have been added that they're best rechecked before any more are.
pub fn Finder.is_recheck_due(self) -> Bool { @history.is_full() }

// Returns what each round changed, since the last call. Only the parts that moved are checked, so
// the work doesn't grow with the model or with its list of clashes.
pub fn Finder.recheck(edit self) -> List<Recheck> {
  @grid.add_all(@arrivals)
  seen = parallel.map(@arrivals.chunks(searches_per_job).list(), arrivals => @look_around(arrivals))
  for sightings in seen { @watch.add(sightings) }

  found = parallel
    .map(@history.moves.chunks(moves_per_job).list(), moves => @find_changes(moves))
    .flatten()
  rechecks = parallel.filled_by(@history.moved_counts.size, round => {
    own = found[
      found.partition_point(one => one.round < round)..found.partition_point(
        one => one.round <= round
      )
    ]
    Recheck.new(@history.moved_counts[round], own.map(one => one.change))
  })

  @grid.remove_all(@vacated)
  @vacated.clear()
  @arrivals.clear()
  @history.clear()
  rechecks
}

// Returns the pairs that have to be watched, now that these parts have strayed.
simd fn Finder.look_around(self, arrivals: [Filed]) -> Sightings {
  var sightings = Sightings.new(@watch.limits), neighbors = List<PartId>()
  @grid.prefetch(arrivals)
  for arrival in arrivals {
    @watch.prefetch(arrival.part)
    @model.joins.prefetch(arrival.part)
  }

  for Filed { part, reach } in arrivals {
    neighbors.clear()
    @grid.find_neighbors(reach, edit neighbors)
    watched = @watch.list_of(part) else []
    for other in neighbors { @model.joins.prefetch(other) }
    for other in neighbors {
      if @may_clash(part, other) and not watched.has(other) {
        sightings.add(Pair.of_parts(part, other))
      }
    }
  }

  sightings
}

inline fn Finder.may_clash(self, part: PartId, other: PartId) -> Bool {
  other != part and not @model.joins.has(part, other)
}

data RoundChange { round: u32, change: Change }

// It may find a change more than once. Each step asks for all the memory that the next one needs.
simd fn Finder.find_changes(self, moves: [Move]) -> List<RoundChange> {
  for move in moves { @watch.prefetch(move.part) }
  for move in moves {
    if @watch.list_of(move.part) is some(list) and not list.is_empty() {
      list.prefetch(0)
      @prefetch(move.part)
    }
  }

  var neighbors = List<PartId>(), ends = List<Int>()
  for move in moves {
    match @watch.list_of(move.part) {
      some(list) => if not list.is_empty() { neighbors.extend(list) }
      none => neighbors.append(@search_around(move))
    }

    ends.push(neighbors.size)
  }

  var found = List<RoundChange>(), start = 0
  for other in neighbors.first_items(prefetch_distance) { @prefetch(other) }
  for k, move in moves {
    if start == ends[k] { continue }
    (was, now) = @shapes_of(move)
    for at in start..ends[k] {
      if neighbors.get(at + prefetch_distance) is some(later) { @prefetch(later) }
      if @change_between(move, was, now, neighbors[at]) is some(change) {
        found.push(RoundChange { round: move.round, change })
      }
    }

    start = ends[k]
  }

  found
}

inline fn Finder.prefetch(self, part: PartId) {
  @model.shapes.prefetch(part)
  @history.prefetch(part)
}

// Returns the part's shape before the move's round, and after it.
inline fn Finder.shapes_of(self, move: Move) -> (Shape, Shape) {
  shape = @model.shapes.get(move.part)
  after = @history.during(move.round, move.part, shape.bounds).after
  (Shape { ..shape, bounds: move.before }, Shape { ..shape, bounds: after })
}

// Stands in for the watch list of a part that has lost its own.
fn Finder.search_around(self, move: Move) -> List<PartId> {
  (was, now) = @shapes_of(move)
  var neighbors = List<PartId>()
  @grid.find_neighbors(Reach.of_shape(was), edit neighbors)
  if watch.drift(was.bounds, now.bounds) > cells.margin(was) {
    @grid.find_neighbors(Reach.of_shape(now), edit neighbors)
  }

  neighbors.retain(other => @may_clash(move.part, other))
  neighbors
}

inline fn Finder.change_between(
  self,
  move: Move,
  was: Shape,
  now: Shape,
  other: PartId,
) -> Change? {
  shape = @model.shapes.get(other)
  during = @history.during(move.round, other, shape.bounds)

  // If both moved, the pair is left to the later one.
  if during.before is not none and other > move.part { return none }
  Change.between(
    Pair.of_parts(move.part, other),
    geometry.clash(was, Shape { ..shape, bounds: during.before else during.after }),
    geometry.clash(now, Shape { ..shape, bounds: during.after }),
  )
}
