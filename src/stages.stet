// Splits a batch into stages, so that its changes aren't all in memory together.
part of finder

const usual_change_limit = 1 << 17

// Some of a batch's rounds, whose changes are found together.
pub data Stage { first: Size, end: Size } where first < end

// Whether the stages have each of that many rounds once, in order.
pub spec fn are_stages_of(stages: [Stage], round_count: Int) -> Bool {
  (stages.last()?.end else 0) == round_count
    and every k, stage in stages { stage.first == (stages.get(k - 1)?.end else 0) }
}

// A comparison finds at most one change. So a stage ends with the round that takes its comparisons
// over the limit, and the batch's last round needn't be counted.
fn Finder.stages(self, round_count: Size) -> List<Stage> {
  claim are_stages_of(result, round_count)

  if round_count == 0 { return [] }
  counts =
    parallel.map(jobs_for(@zones, 0, round_count - 1), job => @count_comparisons(job, round_count))
  var stages = List<Stage>(), first: Size = 0, total = 0
  for round in 0..round_count {
    invariant are_stages_of(stages, first), first <= round, round < round_count or first == round

    total += counts.sum(of_job => of_job[round])
    if total > @change_limit or round == round_count - 1 {
      stages.push(Stage { first, end: round + 1 })
      (first, total) = (round + 1, 0)
    }
  }

  stages
}

// Returns a count for each round.
simd fn Finder.count_comparisons(self, job: [Move], round_count: Size) -> List<Int> {
  for move in job { @watch.prefetch_start(move.part) }
  for move in job { @watch.prefetch_list(move.part) }

  var counts = List.filled(round_count, 0)
  for move in job {
    counts[move.round] += (@watch.list_of(move.part)?.size else @search_around(move).size)
  }

  counts
}
