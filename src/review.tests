import ./acceptance { Decision, Tolerances }
import ./clashes { Change, Clash }
import ./geometry { Bounds, Extent }
import ./model { Pair }
import ./reading

// A part of 1 mm that's sunk this many micrometers into another.
fn sunk(depth: Int) -> Bounds {
  whole = Extent { low: 0, high: 1000 }
  Bounds { x: Extent { low: 1000 - depth, high: 2000 - depth }, y: whole, z: whole }
}

fn overlap(depth: Int) -> Clash {
  Clash { pair: Pair.of_parts(0, 1), severity: :overlap(depth, 0) }
}

test "a pair goes through every standing, in a batch of one stage or several" {
  pair = Pair.of_parts(0, 1)
  (signed, revoked) = (Decision { pair, gap: -20 }, Decision { pair, gap: none })
  steps: List<(Int, List<Decision>, List<Change>)> = [
    (5, [], []),
    (6, [], [:reopened(overlap(6), :overlap(5, 0))]),
    (7, [], [:altered(overlap(7), :overlap(6, 0))]),
    (7, [revoked, signed, signed], [:accepted(overlap(7), :overlap(7, 0))]),
    (0, [], []),
    (25, [], []),
    (25, [signed, revoked], [:reopened(overlap(25), :overlap(25, 0))]),
    (0, [signed], [:cleared(overlap(25))]),
    (26, [], [:appeared(overlap(26))]),
  ]
  model = reading.read_model("part a t 0 0 0 1 1 1 0\npart b t 1 0 0 2 1 1 0")
  var checked = finder.check(model, change_limit: each(0, 2, 100)).0
  var accepting = Acceptance.new(Tolerances.new(5, []))
  batch = steps.map(step => reading.round_of([(1, sunk(step.0))], step.1))
  var open = List<Recheck>()
  for stage in checked.start_batch(batch, () => {}) {
    open.append(open_changes(edit accepting, checked, batch, stage, checked.recheck(stage)))
  }

  expect open.map(one => one.changes) == steps.map(step => step.2)
  expect open.sum(one => one.growth()) == 1
}
