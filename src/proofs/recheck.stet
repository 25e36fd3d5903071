part of finder

// A part's shape as a round of this batch began, by its zone's history.
spec fn shape_before(model: Model, zones: [History], round: Int, part: PartId) -> Shape {
  now = model.shapes.at(part)
  zone = zones.get(zone_of(part)) else return now
  zone.before(round, part, now)
}

// It's `change_in`, by the histories.
spec fn change_by(model: Model, zones: [History], round: Int, pair: Pair) -> Change? {
  opaque

  claim if result is some(change) { change.clash().pair == pair }

  if model.joins.holds(pair) or pair.second >= model.shapes.count { return none }
  Change.between(
    pair,
    clash_before(model, zones, round, pair),
    clash_before(model, zones, round + 1, pair),
  )
}

spec fn clash_before(model: Model, zones: [History], round: Int, pair: Pair) -> Severity? {
  geometry.clash(
    shape_before(model, zones, round, pair.first),
    shape_before(model, zones, round, pair.second),
  )
}

proof fn histories_tell_the_changes(now: Model, zones: [History], start: Model, rounds: [Round]) {
  require moves.are_made(now.shapes, zones, start.shapes, rounds), identical(now.joins, start.joins)

  claim every round in 0..rounds.size {
    every pair: Pair {
      change_by(now, zones, round, pair) == change_in(start, rounds, round, pair)
    }
  }

  prove every round in 0..=rounds.size {
    every part: PartId {
      part >= now.shapes.count
        or shape_before(now, zones, round, part) == shape_after(start, rounds, round, part)
    }
  }
}

// Whether these are all real changes of that round, and include those of the watched pairs.
spec fn tells_changes(
  model: Model,
  zones: [History],
  watching: Watch,
  round: Int,
  changes: [Change],
) -> Bool {
  (every change in changes {
    change_by(model, zones, round, change.clash().pair) == change
  })
    and every pair: Pair {
      if watching.lists(pair.first, pair.second)
          and watching.lists(pair.second, pair.first)
          and change_by(model, zones, round, pair) is some(change) {
        changes.has(change)
      }
    }
}

spec fn has_moved(zones: [History], round: Int, part: PartId) -> Bool {
  zones.get(zone_of(part)) is some(zone) and zone.has_move(round, part)
}

spec fn is_left_to(zones: [History], move: Move, other: PartId) -> Bool {
  other > move.part and has_moved(zones, move.round, other)
}

spec fn has_change(found: [RoundChanges], round: Int, change: Change) -> Bool {
  any run in found { run.round == round and run.changes.has(change) }
}

spec fn is_in_runs(runs: [[Change]], change: Change) -> Bool {
  any run in runs { run.has(change) }
}

// Whether the changes are from these runs, and have one for each pair that's in them.
spec fn sums_up(changes: [Change], runs: [[Change]]) -> Bool {
  (every kept in changes { is_in_runs(runs, kept) }) and every change: Change {
    if is_in_runs(runs, change) {
      any kept in changes { kept.clash().pair == change.clash().pair }
    }
  }
}

spec fn Finder.are_real_changes(self, found: [RoundChanges]) -> Bool {
  every round: Int {
    every change: Change {
      if has_change(found, round, change) {
        change_by(@model, @zones, round, change.clash().pair) == change
      }
    }
  }
}

spec fn Finder.has_change_with(self, found: [RoundChanges], move: Move, other: PartId) -> Bool {
  if other == move.part or is_left_to(@zones, move, other) { return true }
  change = change_by(@model, @zones, move.round, Pair.of_parts(move.part, other)) else return true
  has_change(found, move.round, change)
}

spec fn Finder.has_changes_of(self, found: [RoundChanges], move: Move) -> Bool {
  every other: PartId {
    if @watch.lists(move.part, other) { @has_change_with(found, move, other) }
  }
}

// Whether each move that has a start and an end has its part's watch list between them.
spec fn Finder.are_neighbors(self, job: [Move], neighbors: [PartId], starts: [Int]) -> Bool {
  every k in 0..min(job.size, starts.size - 1) {
    every other: PartId {
      if @watch.lists(job[k].part, other) {
        any at in 0..neighbors.size { starts[k] <= at < starts[k + 1] and neighbors[at] == other }
      }
    }
  }
}

proof fn round_is_told(
  finder: Finder,
  jobs: [[Move]],
  found: [List<RoundChanges>],
  round: Size,
  runs: [[Change]],
  changes: [Change],
) {
  require found.size == jobs.size
  require every zone in finder.zones {
    every move in zone.moves {
      move.round != round or any job in jobs { job.has(move) }
    }
  }

  require every k in 0..jobs.size {
    finder.are_real_changes(found[k])
      and every move in jobs[k] { finder.has_changes_of(found[k], move) }
  }

  require every change: Change {
    is_in_runs(runs, change) == any job in found { has_change(job, round, change) }
  }

  require sums_up(changes, runs)

  claim tells_changes(finder.model, finder.zones, finder.watch, round, changes)

  prove every pair: Pair {
    if finder.watches(pair) and change_by(finder.model, finder.zones, round, pair) is some(change) {
      any job in found { has_change(job, round, change) }
    }
  } by {
    a_change_needs_a_move(finder.model, finder.zones, round, pair)
    cases has_moved(finder.zones, round, pair.second)
  }
}

proof fn a_change_needs_a_move(model: Model, zones: [History], round: Size, pair: Pair) {
  claim change_by(model, zones, round, pair) is none
    or has_moved(zones, round, pair.first)
    or has_moved(zones, round, pair.second)
}
