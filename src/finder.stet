// Finds a model's clashes, and how they change when parts move.
import parallel
import ./cells { Reach }
import ./clashes { Change, Clash, Recheck, is_worst_first }
import ./filing { Filing }
import ./geometry { Shape }
import ./grid { Grid }
import ./history { History, Move }
import ./model { Model, Pair, PartId }
import ./survey { Measurement }

const blocks_per_job = 128
const moves_per_job = 256

// How many measurements ahead a part's records are asked for.
const prefetch_distance = 12

// A part, and a reach that it's been filed by.
data Filed { part: PartId, reach: Reach }

// A model, with each of its parts filed in a grid.
pub type Finder {
  pub readonly model: Model,
  // It has every place that a part has had since the last recheck.
  grid: Grid,
  history: History,
  // The places that parts have left since then.
  vacated: List<Filed>,
}

// Checks the whole model. It also returns every clash, worst first.
pub fn check(
  take model: Model,
  crowd_limit: Int = filing.usual_crowd_limit,
) -> (Finder, List<Clash>) {
  tested claim is_worst_first(result.1)

  grid = Grid.new(model.shapes, Filing.of(model.shapes, crowd_limit))
  var found = parallel
    .filled_by(grid.block_count.ceil_div(blocks_per_job), job => {
      search(model, grid, job * blocks_per_job, min((job + 1) * blocks_per_job, grid.block_count))
    })
    .flatten()

  clashes.sort_worst_first(edit found)
  history = History.new(model.shapes.count)
  (Finder { model, grid, history, vacated: [] }, found)
}

simd fn search(model: Model, grid: Grid, first_block: Int, end_block: Int) -> List<Clash> {
  var found = List<Clash>()
  grid.each_pair(first_block, end_block, (a, b) => {
    if model.joins.has(a, b) { return }
    pair = Pair.of_parts(a, b)
    if model.judge(pair) is some(severity) { found.push(Clash { pair, severity }) }
  })

  found
}

// Puts parts where they were measured. What that changes is left for `recheck` to find.
pub simd fn Finder.add_round(edit self, round: [Measurement]) {
  @history.start_round()
  for at, Measurement { part, bounds } in round {
    if round.get(at + prefetch_distance) is some(later) {
      @model.shapes.prefetch(later.part)
      @history.prefetch(later.part)
    }

    was = @model.shapes.get(part)
    if bounds == was.bounds { continue }
    now = Shape { ..was, bounds }
    @history.record(part, was.bounds, bounds)
    @model.set_shape(part, now)
    @vacated.push(Filed { part, reach: Reach.of_shape(was) })
    @grid.add(part, Reach.of_shape(now))
  }
}

// Whether enough rounds have been added that they're best rechecked before any more are.
pub fn Finder.is_recheck_due(self) -> Bool { @history.is_full() }

// Returns what each round changed, since the last call. Only the parts that moved are checked, so
// the work doesn't grow with the model or with its list of clashes.
pub fn Finder.recheck(edit self) -> List<Recheck> {
  found = parallel
    .map(@history.moves.chunks(moves_per_job).list(), moves => @find_changes(moves))
    .flatten()
  rechecks = parallel.filled_by(@history.moved_counts.size, round => {
    own = found[
      found.partition_point(one => one.round < round)..found.partition_point(
        one => one.round <= round
      )
    ]
    Recheck.new(@history.moved_counts[round], own.map(one => one.change))
  })

  for filed in @vacated { @grid.remove(filed.part, filed.reach) }
  @vacated.clear()
  @history.clear()
  rechecks
}

data RoundChange { round: u32, change: Change }

// It may find a change more than once.
simd fn Finder.find_changes(self, moves: [Move]) -> List<RoundChange> {
  var found = List<RoundChange>(), neighbors = List<PartId>()
  for Move { part, round, before, .. } in moves {
    shape = @model.shapes.get(part)
    was = Shape { ..shape, bounds: before }
    now = Shape { ..shape, bounds: @history.during(round, part, shape.bounds).after }
    neighbors.clear()
    @grid.find_neighbors(Reach.of_shape(was), edit neighbors)
    @grid.find_neighbors(Reach.of_shape(now), edit neighbors)
    neighbors.retain(other => other != part and not @model.joins.has(part, other))
    for other in neighbors {
      if @change_between(round, part, was, now, other) is some(change) {
        found.push(RoundChange { round, change })
      }
    }
  }

  found
}

inline fn Finder.change_between(
  self,
  round: u32,
  part: PartId,
  was: Shape,
  now: Shape,
  other: PartId,
) -> Change? {
  shape = @model.shapes.get(other)
  during = @history.during(round, other, shape.bounds)

  // If both moved, the pair is left to the later one.
  if during.before is not none and other > part { return none }
  Change.between(
    Pair.of_parts(part, other),
    geometry.clash(was, Shape { ..shape, bounds: during.before else during.after }),
    geometry.clash(now, Shape { ..shape, bounds: during.after }),
  )
}
