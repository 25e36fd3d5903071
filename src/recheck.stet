// Finds how the clashes change when parts move, for a batch of rounds at once. Here a new clearance
// is a move like any other.
//
// All of the batch's moves are made first. The parts that strayed beyond their margins are filed
// again, and their watch lists are added to. Each move is then compared with the parts on its list,
// as they stood before and after its round. If that could find many changes, it's done in stages,
// so that they aren't all in memory together. strays, comparing and stages have those three steps.
part of finder

// Takes the next batch from the front of these rounds, and returns how many it has. Call it once
// for each batch, as `Batcher.plan` says.
pub fn Finder.plan_batch(edit self, rounds: [Round]) -> Int {
  claim min(rounds.size, 1) <= result <= rounds.size and is_a_batch(rounds[..result])

  @batcher.plan(rounds)
}

// How checking the whole model before and after one of these rounds would differ, for one pair.
pub spec fn change_in(start: Model, rounds: [Round], number: Int, pair: Pair) -> Change? {
  if start.joins.holds(pair) or pair.second >= start.shapes.count { return none }
  Change.between(
    pair,
    clash_after(start, rounds, number, pair),
    clash_after(start, rounds, number + 1, pair),
  )
}

// What checking the whole model before and after one of these rounds would say of one pair.
pub spec fn verdicts_in(start: Model, rounds: [Round], number: Int, pair: Pair) -> Verdicts {
  if start.joins.holds(pair) or pair.second >= start.shapes.count {
    return Verdicts { pair, before: none, after: none }
  }

  Verdicts {
    pair,
    before: clash_after(start, rounds, number, pair),
    after: clash_after(start, rounds, number + 1, pair),
  }
}

pub spec fn clash_after(start: Model, rounds: [Round], count: Int, pair: Pair) -> Severity? {
  geometry.clash(
    shape_after(start, rounds, count, pair.first),
    shape_after(start, rounds, count, pair.second),
  )
}

pub spec fn shape_after(start: Model, rounds: [Round], count: Int, part: PartId) -> Shape {
  survey_round.shape_after(rounds, count, part, start.shapes.at(part))
}

// Whether each of the two is on the other's watch list.
pub spec fn Finder.watches(self, pair: Pair) -> Bool {
  @watch.lists(pair.first, pair.second) and @watch.lists(pair.second, pair.first)
}

// Whether its last batch was these rounds, and began with that model.
pub spec fn Finder.has_made(self, start: Model, rounds: [Round]) -> Bool {
  moves.are_made(@model.shapes, @zones, start.shapes, rounds)
    and identical(@model.joins, start.joins)
}

// Gives parts their new places and clearances, and returns the stages to pass to `recheck`.
//
// `plan_batch` says how many rounds to pass.
// Only one core can file the parts that have strayed, so `meanwhile` is called on the others.
pub inline fn Finder.start_batch<E>(
  edit self,
  rounds: [Round],
  meanwhile: nonblocking fn() fails E,
) -> List<Stage> {
  require rounds.size <= batches.max_rounds
  proved require is_a_batch(rounds)
  claim @model.shapes.count == old @model.shapes.count, identical(@model.joins, old @model.joins)
  claim every part: PartId {
    part >= @model.shapes.count
      or @model.shapes.at(part) == shape_after(old @model, rounds, rounds.size, part)
  }

  claim if succeeds {
    @has_made(old @model, rounds) and are_stages_of(result, rounds.size)
  }

  // The last batch's stages needed these.
  vacated = @zones.flat_map(zone => zone.vacated)
  moves.make_all(edit @model.shapes, edit @zones, edit @is_due, rounds)
  arrivals = @zones.flat_map(zone => zone.arrivals)
  edit filed = @grid
  (_, levels) = parallel.both_complete(meanwhile, () => {
    filed.remove_all(vacated)
    filed.add_all(arrivals)
  })

  if not arrivals.is_empty() { settle_strays(edit @zones, levels) }
  @watch_strays(arrivals)
  stages = @stages(rounds.size)
  @batcher.adapt(rounds.size, stages.size)
  stages
}

// Returns what each of a stage's rounds changed. Only the parts that moved are checked.
pub fn Finder.recheck(self, stage: Stage) -> List<Recheck> {
  claim result.size == stage.end - stage.first
  claim every start: Model {
    every rounds: List<Round> {
      if @has_made(start, rounds) and stage.end <= rounds.size {
        every k, one in result { @is_report_of(start, rounds, stage.first + k, one.changes) }
      }
    }
  } by {
    histories_tell_the_changes(@model, @zones, start, rounds)
  }

  @compare_moves(stage)
}

// Compares two parts as they stood in one of the last batch's rounds, whether or not they moved.
pub fn Finder.verdicts(self, round: u16, pair: Pair) -> Verdicts {
  require pair.second < @model.shapes.count
  claim every start: Model {
    every rounds: List<Round> {
      if @has_made(start, rounds) and round < rounds.size {
        result == verdicts_in(start, rounds, round, pair)
      }
    }
  }

  if @model.joins.has(pair.first, pair.second) {
    return Verdicts { pair, before: none, after: none }
  }

  (first_was, first_now) = @shapes_of(round, pair.first)
  (second_was, second_now) = @shapes_of(round, pair.second)
  Verdicts {
    pair,
    before: geometry.clash(first_was, second_was),
    after: geometry.clash(first_now, second_now),
  }
}

// Returns a part's shape at the end of one of the last batch's rounds.
pub fn Finder.shape_at_end(self, round: u16, part: PartId) -> Shape {
  require part < @model.shapes.count
  claim every start: Model {
    every rounds: List<Round> {
      if @has_made(start, rounds) and round < rounds.size {
        result == shape_after(start, rounds, round + 1, part)
      }
    }
  }

  @shapes_of(round, part).1
}

// Returns the part's shape before the round, and after it.
inline fn Finder.shapes_of(self, round: u16, part: PartId) -> (Shape, Shape) {
  claim result.0 == shape_before(@model, @zones, round, part)
  claim result.1 == shape_before(@model, @zones, round + 1, part)

  during = @zones[zone_of(part)].during(round, part, @model.shapes.get(part))
  (during.before else during.after, during.after)
}

// No change is made up, and none is missed between parts that watch each other.
pub spec fn Finder.is_report_of(
  self,
  start: Model,
  rounds: [Round],
  number: Int,
  changes: [Change],
) -> Bool {
  (every change in changes {
    change_in(start, rounds, number, change.clash().pair) == change
  })
    and every pair: Pair {
      if @watches(pair) and change_in(start, rounds, number, pair) is some(change) {
        changes.has(change)
      }
    }
}
