// Finds a model's clashes, and how they change when parts move.
part recheck, strays, stages, comparing, proofs/finder, proofs/recheck

import parallel
import ./batches { Batcher, is_a_batch }
import ./cells { Level, Reach }
import ./clashes { Change, Clash, Recheck, Verdicts, is_in_order, is_worst_first }
import ./filing
import ./geometry { Severity, Shape }
import ./grid { Filed, Grid }
import ./history { History, Move }
import ./lists
import ./model { Model, Pair, PartId }
import ./moves
import ./shapes { zone_of }
import ./survey_round { Round }
import ./watch { Limits, Sightings, Watch }

const blocks_per_job = 256

// Pairs are looked at a group at a time, once their parts' records have had time to arrive.
const candidates_per_group = 256

// A model, with each of its parts filed in a grid.
pub type Finder {
  pub readonly model: Model,
  // A part's first entries stay for good. If it strays, it also has entries where it's gone.
  grid: Grid,
  watch: Watch,
  zones: List<History>,
  // Room to tick off a round's parts.
  is_due: List<Bool>,
  batcher: Batcher,
  // How many changes may be held at once, besides one round's.
  change_limit: Size,
}

// Checks the whole model. It also returns every clash, worst first. The limits only affect how much
// time and memory it takes.
pub fn check(
  take model: Model,
  crowd_limit: Int = filing.usual_crowd_limit,
  limits: Limits = watch.usual_limits,
  change_limit: Size = usual_change_limit,
) -> (Finder, List<Clash>) {
  claim identical(result.0.model, old model)
  claim is_worst_first(result.1), is_in_order(result.1)

  // No clash is missed, none is made up, and no pair is listed twice.
  claim are_all(old model, result.1)
  claim are_real_clashes(old model, result.1)
  claim every later in 0..result.1.size {
    every earlier in 0..later { result.1[earlier].pair != result.1[later].pair }
  }

  grid = Grid.new(model.shapes, crowd_limit)
  findings = parallel.filled_by(grid.block_count.ceil_div(blocks_per_job), job => {
    first = job * blocks_per_job
    search(model, grid, first, min(first + blocks_per_job, grid.block_count), limits)
  })

  prove every pair: Pair {
    if pair.second < model.shapes.count {
      is_out_of_reach(model, pair) or any one in findings { one.account_for(model, pair) }
    }
  } by {
    proof some_job_has_it(model, grid, findings, pair)
  }

  spec all = findings
  var found = lists.with_room<Clash>(findings.sum(one => one.clashes.size))
  var seen = List<Sightings>()
  for job, one in take findings {
    invariant are_real_clashes(model, found)
    invariant every done in 0..job {
      every clash in all[done].clashes { found.has(clash) }
    }

    invariant seen.size == job, every done in 0..job { identical(seen[done], all[done].sightings) }

    found.extend(one.clashes)
    seen.push(take one.sightings)
  }

  // The watch lists are given every pair that could clash without either part leaving its margin.
  prove every pair: Pair {
    pair.second >= model.shapes.count
      or needs_no_watch(model, pair)
      or any one in seen { one.covers(pair) }
  }

  (watching, _) = parallel.both_complete(
    () => Watch.new(model.shapes.count, limits, seen),
    () => clashes.put_in_order(edit found),
  )
  zones = List.filled_by(model.shapes.zone_count(), _ => History.new())
  is_due = List.filled(model.shapes.count, false)
  batcher = Batcher.new(model.shapes.count)
  (Finder { model, grid, watch: watching, zones, is_due, batcher, change_limit }, found)
}

// Whether they include each clash that comparing every pair would find.
pub spec fn are_all(model: Model, clashes: [Clash]) -> Bool {
  every pair: Pair {
    if pair.second < model.shapes.count and model.verdict(pair) is some(severity) {
      clashes.has(Clash { pair, severity })
    }
  }
}

// Whether each is between two of the model's parts, and is just what comparing them gives.
pub spec fn are_real_clashes(model: Model, clashes: [Clash]) -> Bool {
  every clash in clashes {
    clash.pair.second < model.shapes.count and model.verdict(clash.pair) == clash.severity
  }
}

data Findings { clashes: List<Clash>, sightings: Sightings }

simd fn search(
  model: Model,
  grid: Grid,
  first_block: Size,
  end_block: Int,
  limits: Limits,
) -> Findings {
  proved require grid.is_fresh(model.shapes)
  claim are_real_clashes(model, result.clashes)
  claim result.account_for_blocks(model, grid, first_block, end_block)

  var found = Findings { clashes: [], sightings: Sightings.new(limits) }
  var candidates = List<Pair>(), sweep = grid.sweep_from(model.shapes, first_block)
  for at in first_block..end_block {
    invariant every done in first_block..at {
      every pair: Pair {
        if grid.is_due(model.shapes, done, pair) {
          candidates.has(pair) or found.account_for(model, pair)
        }
      }
    }

    if candidates.size >= candidates_per_group {
      found.compare(model, candidates)
      candidates.clear()
    }

    earlier_count = candidates.size
    grid.add_pairs(model, edit sweep, at, edit candidates)
    for pair in candidates[earlier_count..] {
      model.shapes.prefetch(pair.first)
      model.shapes.prefetch(pair.second)
    }
  }

  found.compare(model, candidates)
  found
}

// Whether the pair's clash is listed if it has one, and it's watched if it could get one.
spec fn Findings.account_for(self, model: Model, pair: Pair) -> Bool {
  (if model.verdict(pair) is some(severity) {
    @clashes.has(Clash { pair, severity })
  } else {
    true
  }) and (@sightings.covers(pair) or needs_no_watch(model, pair))
}

pub spec fn needs_no_watch(model: Model, pair: Pair) -> Bool {
  model.joins.holds(pair)
    or cells.stay_clear(model.shapes.at(pair.first), model.shapes.at(pair.second))
}

simd fn Findings.compare(edit self, model: Model, candidates: [Pair]) {
  claim if are_real_clashes(model, old @clashes) { are_real_clashes(model, @clashes) }
  claim every pair: Pair {
    if candidates.has(pair) or (old self).account_for(model, pair) { @account_for(model, pair) }
  }

  for at, pair in candidates {
    invariant every done: Pair {
      if candidates[..at].has(done) or (old self).account_for(model, done) {
        @account_for(model, done)
      }
    }

    if model.joins.has(pair.first, pair.second) { continue }
    (a, b) = (model.shapes.get(pair.first), model.shapes.get(pair.second))
    spare = geometry.spare_room(a, b)
    proof history.spare_room_is_enough(a, b)
    if spare < cells.margin(a) + cells.margin(b) { @sightings.add(pair) }
    if spare < 0 and model.judge(pair) is some(severity) { @clashes.push(Clash { pair, severity }) }
  }
}
