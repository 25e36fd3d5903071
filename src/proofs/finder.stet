part of finder

spec fn is_out_of_reach(model: Model, pair: Pair) -> Bool {
  model.verdict(pair) is none and needs_no_watch(model, pair)
}

proof fn some_job_has_it(model: Model, built: Grid, findings: [Findings], pair: Pair) {
  require built.is_fresh(model.shapes), pair.second < model.shapes.count
  require findings.size == built.block_count.ceil_div(blocks_per_job)
  require every job in 0..findings.size {
    findings[job].account_for_blocks(
      model,
      built,
      job * blocks_per_job,
      min((job + 1) * blocks_per_job, built.block_count),
    )
  }

  claim is_out_of_reach(model, pair) or any one in findings { one.account_for(model, pair) }

  (a, b) = (model.shapes.at(pair.first), model.shapes.at(pair.second))
  if cells.do_meet(Reach.of_shape(a), Reach.of_shape(b)) {
    grid.no_pair_is_missed(built, model.shapes, pair)
    prove every at in 0..built.block_count {
      if built.is_due(model.shapes, at, pair) {
        findings[at / blocks_per_job].account_for(model, pair)
      }
    }
  } else {
    // The grid needn't propose it.
    cells.distant_parts_stay_clear(a, b)
  }
}

spec fn Findings.account_for_blocks(self, model: Model, built: Grid, first: Int, end: Int) -> Bool {
  every at in first..end {
    every pair: Pair {
      if built.is_due(model.shapes, at, pair) { @account_for(model, pair) }
    }
  }
}
