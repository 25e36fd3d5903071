// Finds a model's clashes, and how they change when parts move.
import parallel
import ./cells { Reach }
import ./filing { Filing }
import ./geometry { Severity }
import ./grid { Grid }
import ./model { Model, Pair, PartId }
import ./survey { Measurement }

// The search is cut into this many jobs, so that a crowded corner doesn't leave cores idle.
const search_shares = 64
const blocks_per_job = 128

pub data Clash { pair: Pair, severity: Severity }

pub type Change = appeared(Clash) | altered(Clash, was: Severity) | cleared(Clash)

pub fn Change.clash(self) -> Clash {
  match self {
    :appeared(clash) | :altered(clash, _) | :cleared(clash) => clash
  }
}

pub data Recheck {
  moved_count: Int,
  // The clashes that are new or different, worst first, and then those that are gone.
  changes: List<Change>,
}

// Returns how many more clashes there are than before, which may be negative.
pub fn Recheck.growth(self) -> Int {
  @changes.count(change => change is :appeared(_)) - @changes.count(change => change is :cleared(_))
}

// Brings the list of all clashes from before the recheck up to date.
pub fn Recheck.apply_to(self, edit clashes: List<Clash>) {
  claim is_worst_first(clashes)

  changed = Set.of(@changes.map(change => change.clash().pair))
  clashes.retain(clash => not changed.has(clash.pair))
  for change in @changes {
    if change is not :cleared(_) { clashes.push(change.clash()) }
  }

  sort_worst_first(edit clashes)
}

// A model, with each of its parts filed in a grid.
pub type Finder { pub readonly model: Model, grid: Grid }

pub fn Finder.new(take model: Model, crowd_limit: Int = filing.usual_crowd_limit) -> Finder {
  grid = Grid.new(model.shapes, Filing.of(model.shapes, crowd_limit))
  Finder { model, grid }
}

// Returns every clash, worst first. No part can have moved yet.
pub fn Finder.find_all(self) -> List<Clash> {
  tested claim is_worst_first(result)

  block_count = @grid.block_count
  gather(block_count.ceil_div(blocks_per_job), (edit found, job) => {
    @search(job * blocks_per_job, min((job + 1) * blocks_per_job, block_count), edit found)
  })
}

simd fn Finder.search(self, first_block: Int, end_block: Int, edit found: List<Clash>) {
  @grid.each_pair(first_block, end_block, (a, b) => {
    if not @model.joins.has(a, b) { @compare(a, b, edit found) }
  })
}

// Puts parts where they were measured. Only those that moved are checked, once in the old place and
// once in the new, so the work doesn't grow with the model or with its list of clashes.
pub fn Finder.recheck(edit self, round: [Measurement]) -> Recheck {
  measured = Map.of(round, one => (one.part, one.bounds))
  var moved = Set<PartId>()
  for part, bounds in measured {
    if bounds != @model.shapes.get(part).bounds { moved.add(part) }
  }

  before = @find_involving(moved)
  for part, bounds in measured {
    if not moved.has(part) { continue }
    @grid.remove(part, @reach_of(part))
    @model.move_part(part, bounds)
    @grid.add(part, @reach_of(part))
  }

  Recheck { moved_count: moved.size, changes: changes_between(before, @find_involving(moved)) }
}

// Returns the clashes that any of these parts is in, worst first.
fn Finder.find_involving(self, parts: Set<PartId>) -> List<Clash> {
  ids = parts.keys()
  gather(ids.size, (edit found, index) => {
    part = ids[index]
    var neighbors = List<PartId>()
    @grid.find_neighbors(@reach_of(part), edit neighbors)
    for other in neighbors {
      // If both are among the parts, the pair is left to the later one.
      if other < part or not parts.has(other) { @compare(part, other, edit found) }
    }
  })
}

fn changes_between(before: [Clash], after: [Clash]) -> List<Change> {
  var unmatched = Map.of(before, clash => (clash.pair, clash.severity)), changes = List<Change>()
  for clash in after {
    match unmatched.swap_remove(clash.pair) {
      none => changes.push(:appeared(clash))
      some(was) => if was != clash.severity { changes.push(:altered(clash, was)) }
    }
  }

  for clash in before {
    if unmatched.has(clash.pair) { changes.push(:cleared(clash)) }
  }

  changes
}

// Runs a search for each number below `count`, on all cores, and sorts what they find.
inline fn gather(count: Int, search: pure fn(edit List<Clash>, Int)) -> List<Clash> {
  var all = parallel.fold(count, search_shares, List<Clash>(), search, (edit found, take more) => {
    found.append(more)
  })

  sort_worst_first(edit all)
  all
}

fn Finder.reach_of(self, part: PartId) -> Reach { Reach.of_shape(@model.shapes.get(part)) }

fn Finder.compare(self, a: PartId, b: PartId, edit found: List<Clash>) {
  pair = Pair.of_parts(a, b)
  if @model.judge(pair) is some(severity) { found.push(Clash { pair, severity }) }
}

// Ties go by the parts' order in the model, so the list doesn't depend on how it was found.
fn sort_worst_first(edit clashes: [Clash]) {
  claim is_permutation(clashes, old clashes), is_worst_first(clashes)

  parallel.sort_by(edit clashes, clash => {
    (-clash.severity.rank(), clash.pair.first, clash.pair.second)
  })
}

pub spec fn is_worst_first(clashes: [Clash]) -> Bool {
  every later in 0..clashes.size {
    every earlier in 0..later {
      not geometry.is_worse(clashes[later].severity, clashes[earlier].severity)
    }
  }
}
