import random
import ./geometry { Bounds, Clearance, Extent }
import ./reading
import ./plain { Building, PlainClash, PlainPart }

// With a crowd limit of 0, two small parts in one cell are enough to bring in a finer grid. With
// low limits on the watch lists, some parts lose theirs.
fn check_building(
  edit rng: random.Rng,
  building: Building,
  change_limit: Size = usual_change_limit,
) -> (Finder, List<Clash>) {
  crowd_limit = 100 * rng.below(2)
  limits = if rng.below(2) == 0 {
    Limits { ..watch.usual_limits, average: 1000 }
  } else {
    Limits {
      per_part: u16(rng.below(8)),
      average: rng.below(8),
      per_job: rng.below(100),
      regrown: u16(rng.below(8)),
    }
  }

  check(reading.read_model(building.model_file()), crowd_limit, limits, change_limit)
}

fn as_plain(clash: Clash) -> PlainClash {
  (first, second) = (Int(clash.pair.first), Int(clash.pair.second))
  match clash.severity {
    :overlap(amount, required) => PlainClash { first, second, is_overlap: true, amount, required }
    :too_close(amount, required) => PlainClash {
      first,
      second,
      is_overlap: false,
      amount,
      required,
    }
  }
}

test "it lists just what comparing every pair would" (seed: u64, size: u8) {
  var rng = random.new(seed)
  building = plain.any_building(edit rng, size % 64)
  expect check_building(edit rng, building).1.map(as_plain) == building.clashes()
}

test "larger buildings, which have both kinds of clash at many levels" {
  var rng = random.new(1), levels = Set<Int>(), kinds = Set<Bool>()
  for _ in 0..20 {
    building = plain.any_building(edit rng, 200)
    (finder, found) = check_building(edit rng, building)
    expect found.map(as_plain) == building.clashes()
    for clash in found {
      levels.add(Reach.of_shape(finder.model.shapes.get(clash.pair.first)).level())
      kinds.add(clash.severity is :overlap(_, _))
    }
  }

  expect levels.size >= 15 and kinds.size == 2
}

test "beams that share many cells clash once, and a bolt is found at their far end" {
  model = """
    part a steel -20000 -150 -300 20000 150 300 0
    part b steel -20000 140 -300 20000 440 300 0
    part bolt steel 19990 -10 305 19998 -2 335 6
    """
  expect check(reading.read_model(model)).1 == [
    Clash { pair: Pair.of_parts(0, 1), severity: :overlap(10_000, 0) },
    Clash { pair: Pair.of_parts(0, 2), severity: :too_close(5000, 6000) },
  ]
}

fn bounds_of(part: PlainPart) -> Bounds {
  Bounds {
    x: Extent { low: part.low[0], high: part.high[0] },
    y: Extent { low: part.low[1], high: part.high[1] },
    z: Extent { low: part.low[2], high: part.high[2] },
  }
}

// A pair's clash before and after.
type PlainChange = (PlainClash?, PlainClash?)

fn as_plain_change(change: Change) -> PlainChange {
  match change {
    :appeared(clash) => (none, as_plain(clash))
    :altered(clash, was) => (as_plain(Clash { ..clash, severity: was }), as_plain(clash))
    :cleared(clash) => (as_plain(clash), none)
    :reopened(_, _) | :accepted(_, _) => panic("the finder knows nothing of accepting")
  }
}

fn plain_changes(before: [PlainClash], after: [PlainClash]) -> List<PlainChange> {
  var changes = List<PlainChange>()
  for clash in after {
    if not before.has(clash) {
      changes.push((before.first_where(was => was.is_same_pair(clash)), clash))
    }
  }

  for was in before {
    if not after.any(clash => clash.is_same_pair(was)) { changes.push((was, none)) }
  }

  changes
}

fn Finder.recheck_all(edit self, rounds: [Round]) -> List<Recheck> {
  stages = @start_batch(rounds, () => {})
  stages.flat_map(stage => @recheck(stage))
}

// Cuts a survey into batches as the command does. `handle` has to start each one.
fn Finder.each_batch(edit self, rounds: [Round], handle: fn(edit Finder, [Round])) {
  var left = rounds
  while not left.is_empty() {
    count = @plan_batch(left)
    handle(edit self, left[..count])
    left = left[count..]
  }
}

// Returns the rounds' changes as they were handed over, a stage at a time.
fn follow_survey(edit finder: Finder, rounds: [Round]) -> List<List<Recheck>> {
  var handed = List<List<Recheck>>()
  finder.each_batch(rounds, (edit ready, batch) => {
    stages = ready.start_batch(batch, () => {})
    for stage in stages { handed.push(ready.recheck(stage)) }
  })

  handed
}

// Returns a round of that many measurements, with how many parts it moves and what it changes. Half
// of the rounds may also give some clearances.
fn any_round(
  edit rng: random.Rng,
  edit building: Building,
  count: Size,
) -> (Round, (Int, List<PlainChange>)) {
  earlier = building
  measurements = List.filled_by(count, _ => {
    index = building.measure_any(edit rng)
    (PartId(index), bounds_of(building.parts[index]))
  })

  var clearances = List<(PartId, Clearance)>()
  for _ in 0..rng.below(2) * rng.below(count + 2) {
    index = building.correct_any(edit rng)
    clearances.push((PartId(index), building.parts[index].clearance))
  }

  round = reading.round_of(measurements, clearances: clearances)
  (round, (building.moved_since(earlier), plain_changes(earlier.clashes(), building.clashes())))
}

test "a recheck reports just what checking everything again would" (seed: u64, size: u8) {
  var rng = random.new(seed)
  var building = plain.any_building(edit rng, 1 + size % 32)
  var finder = check_building(edit rng, building).0
  for _ in 0..3 {
    // Some rounds are rechecked alone, and some together.
    var rounds = List<Round>(), expected = List<(Int, List<PlainChange>)>()
    for _ in 0..=rng.below(3) {
      count = rng.below(12)
      (round, outcome) = any_round(edit rng, edit building, count)
      rounds.push(round)
      expected.push(outcome)
    }

    expect finder.recheck_all(rounds)
        .map(one => (one.moved_count, one.changes.map(as_plain_change)))
      == expected
    expect check(finder.model).1.map(as_plain) == building.clashes()
  }
}

test "two bolts that creep together are caught, and so is one that comes back" {
  (step, is_batched) = (each(1000, 5000, 15_999, 16_000, 16_001), each(false, true))
  building = Building {
    parts: [0, 100_000].map(x => PlainPart {
      low: [x, 0, 0],
      high: [x + 20_000, 20_000, 80_000],
      clearance: 5000,
    }),
    joins: [],
    size_bits: 20,
  }

  steps = List.filled_by(240_000 / step, round => {
    index = round % 2
    Step { index, shift: if (index == 0) == (round < 120_000 / step) { step } else { -step } }
  })

  expect follow_steps(building, 0, steps, is_batched).any(changes => not changes.is_empty())
}

test "a beam that moves finds a bolt that didn't" {
  model = "part beam steel 0 0 0 40000 300 600 0\npart bolt steel 39000 9 610 39004 13 618 0"
  var finder = check(reading.read_model(model)).0
  planned = finder.model.shapes.get(0).bounds
  raised = Bounds { ..planned, z: Extent { low: 12_000, high: 612_000 } }
  clash = Clash { pair: Pair.of_parts(0, 1), severity: :overlap(2000, 0) }
  expect finder.recheck_all([reading.round_of([(0, raised)])])
      .map(one => (one.moved_count, one.changes))
    == [(1, [:appeared(clash)])]
  expect finder.recheck_all([reading.round_of([(0, planned)])])
      .map(one => (one.moved_count, one.changes))
    == [(1, [:cleared(clash)])]
}

// A round that shifts one part, and may also give it a clearance.
data Step { index: Int, shift: Int, clearance: Clearance? = none }

// Moves parts along an axis, one in each round, and expects what comparing every pair would give.
// Returns each round's changes.
fn follow_steps(
  take building: Building,
  axis: Int,
  steps: [Step],
  is_batched: Bool,
) -> List<List<PlainChange>> {
  var finder = check(reading.read_model(building.model_file())).0
  var expected = List<List<PlainChange>>(), rounds = List<Round>()
  for Step { index, shift, clearance } in steps {
    (before, id) = (building.clashes(), PartId(index))
    edit part = building.parts[index]
    part.low[axis] += shift
    part.high[axis] += shift
    var clearances = List<(PartId, Clearance)>()
    if clearance is some(given) {
      part.clearance = given
      clearances.push((id, given))
    }

    rounds.push(reading.round_of([(id, bounds_of(part))], clearances: clearances))
    expected.push(plain_changes(before, building.clashes()))
  }

  found = rounds.chunks(if is_batched { rounds.size } else { 1 })
    .map(batch => finder.recheck_all(batch))
    .flatten()
  expect found.map(one => one.changes.map(as_plain_change)) == expected
  expected
}

// Two cubes of 100 mm, which each have a margin of 16 mm, start with that much room to spare. The
// first needs the clearance.
fn expect_clash_at_last_step(axis: Int, clearance: Int, room: Int, steps: [Step]) {
  near = PlainPart { low: [0; 3], high: [100_000; 3], clearance }
  var far = PlainPart { ..near, clearance: 0 }
  far.low[axis] += 100_000 + clearance + room
  far.high[axis] += 100_000 + clearance + room
  building = Building { parts: [near, far], joins: [], size_bits: 20 }
  changes = follow_steps(building, axis, steps, each(false, true))
  expect changes.map(of_step => of_step.size) == List.filled(steps.size - 1, 0) + [1]
  expect changes[steps.size - 1][0] is (none, some(_))
}

test "cubes that use up their margins to the micrometer are caught" {
  (axis, clearance) = (each(0..3), each(0, 5000))
  (room, steps): (Int, List<(Int, Int)>) = each(
    (31_999, [(0, 16_000), (1, -16_000)]),
    (32_000, [(0, 16_000), (1, -16_001)]),
    (32_000, [(0, 16_000), (1, -8000), (1, -8001)]),
    (32_000, [(1, -16_000), (0, 16_000), (0, 1)]),
    (32_001, [(0, 16_001), (1, -16_001)]),
    (131_999, [(0, 100_000), (0, 16_000), (1, -16_000)]),
    (132_000, [(0, 100_000), (1, -16_000), (0, 8000), (0, 8001)]),
  )
  moves = steps.map(((index, shift)) => Step { index, shift })
  expect_clash_at_last_step(axis, clearance, room, moves)
}

// A step gives a part's shift and its clearance.
test "a clearance that grows uses up a margin to the micrometer, along with any move" {
  (room, steps): (Int, List<(Int, Int, Clearance)>) = each(
    (31_999, [(0, 0, 16_000), (1, -16_000, 0)]),
    (32_000, [(0, 0, 16_001), (1, -16_000, 0)]),
    (32_000, [(1, -16_000, 0), (0, 0, 8000), (0, 0, 16_000), (0, 0, 16_001)]),
    (32_000, [(1, -16_000, 0), (0, 8000, 8001)]),
    (32_000, [(1, -16_000, 0), (0, 0, 8000), (0, 8001, 8000)]),
    (132_000, [(0, 0, 100_000), (1, -16_000, 0), (0, 0, 116_001)]),
    // Less of its own clearance makes no room if the other's is larger.
    (62_000, [(1, 0, 30_000), (0, 0, 30_000), (1, -16_000, 30_000), (0, 16_001, 0)]),
  )
  corrections = steps.map(((index, shift, clearance)) => Step { index, shift, clearance })
  expect_clash_at_last_step(0, 0, room, corrections)
}

fn box_at(x: Int, z: Int, length: Int) -> Bounds {
  bounds_of(PlainPart { low: [x, 0, z], high: [x + length, 10_000, z + 10_000], clearance: 0 })
}

// They're more than one group of candidates, and the larger count is more than a list may hold.
test "a beam that strays next to many bolts finds them all when it settles on them" {
  bolt_count = each(600, 1200)
  var model = "part beam t 0 0 900 {bolt_count * 40} 10 910 0\n"
  for n in 0..bolt_count {
    model.add("part bolt{n} t {n * 40} 0 0 {n * 40 + 10} 10 10 0\n")
  }

  limits = Limits { ..watch.usual_limits, average: 1000, regrown: 1000 }
  var finder = check(reading.read_model(model), limits: limits).0
  for (z, growth) in [(11_000, 0), (9000, bolt_count), (900_000, -bolt_count)] {
    round = reading.round_of([(0, box_at(0, z, bolt_count * 40_000))])
    expect finder.recheck_all([round])[0].growth() == growth
  }

  expect (finder.watch.list_of(0) is none) == (bolt_count > 1000)
}

test "a part that strays again and again leaves no trail" {
  var finder = check(reading.read_model("part a t 0 0 0 10 10 10 0")).0
  rounds = List.filled_by(1000, n => reading.round_of([(0, box_at(100_000 * (n + 1), 0, 10_000))]))
  var sizes = List<Int>()
  finder.each_batch(rounds, (edit ready, batch) => {
    _ = ready.recheck_all(batch)
    sizes.push(batch.size)
  })

  // The places that it left in one batch are cleared as the next starts.
  _ = finder.recheck_all([])
  var entry_count = 0
  everywhere = Reach.of_shape(Shape { bounds: box_at(0, 0, 200_000_000), clearance: 0 })
  finder.grid.each_neighbor([Filed { part: 0, reach: everywhere }], (_, _) => { entry_count += 1 })

  // It's where it was planned, and where it is now.
  expect entry_count == 2
  expect sizes == [1, 2, 4, 8, 16, 32, 64, 128, 256, 256, 233]
}

test "a batch ends once it has too many repeats, however large the last one was" {
  model = List.filled_by(600, n => "part p{n} t {n * 1000} 0 0 {n * 1000 + 10} 10 10 0\n").join("")
  var finder = check(reading.read_model(model)).0
  _ = follow_survey(edit finder, List.filled(255, reading.round_of([(0, box_at(0, 0, 10_000))])))
  (part_count, size) = each((2, 256), (3, 172), (80, 8), (600, 2))
  round =
    reading.round_of(List.filled_by(part_count, n => (PartId(n), box_at(n * 1_000_000, 1, 10_000))))
  expect finder.plan_batch(List.filled(256, round)) == size
}

fn change_count(rechecks: [Recheck]) -> Int { rechecks.sum(one => one.changes.size) }

test "busy rounds that follow quiet ones aren't all held at once" {
  var model = "part beam t 0 0 9 80000 10 19 0\n"
  for n in 0..2000 {
    model.add("part stud{n} t {n * 40} 0 0 {n * 40 + 10} 10 10 0\n")
  }

  rounds = List.filled_by(511, n => {
    z = if n < 255 { 9000 } else { 9000 - n % 2 * 1000 }
    reading.round_of([(0, box_at(0, z, 80_000_000))])
  })

  var finder = check(reading.read_model(model)).0
  counts = follow_survey(edit finder, rounds).map(rechecks => change_count(rechecks))
  expect counts.sum() == 256 * 2000
  expect (counts.max() else 0) < 150_000
}

test "no survey holds more changes than the limit and one round's, or loses any" (seed: u64) {
  var rng = random.new(seed)
  var building = plain.any_building(edit rng, 1 + rng.below(24))
  limit = rng.below(1 << rng.below(7))
  var finder = check_building(edit rng, building, limit).0
  var rounds = List<Round>(), expected = List<(Int, List<PlainChange>)>()
  for _ in 0..6 {
    // Each spell of rounds is quiet, or has a few measurements, or many.
    most = [0, 2, 12][rng.below(3)]
    for _ in 0..rng.below(16) {
      count = rng.below(most + 1)
      (round, outcome) = any_round(edit rng, edit building, count)
      rounds.push(round)
      expected.push(outcome)
    }
  }

  handed = follow_survey(edit finder, rounds)
  expect handed.flatten().map(one => (one.moved_count, one.changes.map(as_plain_change)))
    == expected
  for rechecks in handed { expect change_count(rechecks[..rechecks.size - 1]) <= limit }
}

// They take several waves to watch, and the beam's search takes many steps.
test "thousands of strays are each watched, and a beam finds them all in their own cells" {
  count = 5000
  var model = ""
  for n in 0..2 * count {
    (x, z) = (n % count * 5000, n / count * 1000)
    model.add("part p{n} t {x} 0 {z} {x + 10} 10 {z + 10} 0\n")
  }

  var finder = check(reading.read_model(model + "part beam t 0 0 9000 10 10 9010 0")).0
  raised = List.filled_by(count, n => (PartId(n), box_at(n * 5_000_000, 995_000, 10_000)))
  beam = (PartId(2 * count), box_at(0, 1_000_000, count * 5_000_000))
  rounds = [reading.round_of(raised), reading.round_of([beam])]
  expect finder.recheck_all(rounds).map(one => one.growth()) == [count, 2 * count]
}

test "any pair can be compared in any round of a batch" (seed: u64) {
  var rng = random.new(seed)
  var building = plain.any_building(edit rng, 6)
  var finder = check_building(edit rng, building).0
  var rounds = List<Round>(), lists: List<List<PlainClash>> = [building.clashes()]
  for _ in 0..5 {
    count = rng.below(4)
    rounds.push(any_round(edit rng, edit building, count).0)
    lists.push(building.clashes())
  }

  _ = finder.start_batch(rounds, () => {})
  for round in 0..5 {
    for first in 0..6 {
      for second in first + 1..6 {
        Verdicts { pair, before, after } =
          finder.verdicts(u16(round), Pair.of_parts(PartId(first), PartId(second)))
        for k, verdict in [before, after] {
          expect verdict.map(severity => as_plain(Clash { pair, severity }))
            == lists[round + k].first_where(clash => (clash.first, clash.second) == (first, second))
        }
      }
    }
  }
}

test "a part isn't compared for ever with all those that it once passed" {
  model = List.filled_by(600, n => "part p{n} t {n * 1000} 0 0 {n * 1000 + 10} 10 10 0\n").join("")
  var finder =
    check(reading.read_model(model), limits: Limits { ..watch.usual_limits, average: 1000 }).0
  rounds = List.filled_by(600, n => reading.round_of([(0, box_at(n * 1_000_000, 11_000, 10_000))]))
  _ = follow_survey(edit finder, rounds)
  _ = finder.recheck_all([reading.round_of([(0, box_at(599_000_001, 11_000, 10_000))])])
  expect finder.neighbors_of(finder.zones[0].moves).0.size < 100
}

// Starts a batch, and returns how many steps it takes at most: one for each entry that a stray's
// search finds, one for each comparison, and one for each move that a comparison may look back
// over.
fn Finder.steps_for(edit self, rounds: [Round]) -> Int {
  _ = @start_batch(rounds, () => {})
  zone = @zones[0]
  var steps = 0, move_counts = List.filled(@model.shapes.count, 0)
  for move in zone.moves { move_counts[move.part] += 1 }
  @grid.each_neighbor(zone.arrivals, (_, _) => { steps += 1 })
  for move in zone.moves {
    steps += @neighbors_of([move]).0.sum(other => 1 + move_counts[other])
  }

  steps
}

// Each spell of rounds measures some of a mat's bars or corrects their clearances, by a little or a
// lot. The mat stays put or slides.
test "no batch takes many more steps than its rounds would alone" {
  var rng = random.new(each(0..24)), rounds = List<Round>()
  count = 2 + rng.below(15)
  var building = Building { parts: [], joins: [], size_bits: 20 }
  for n in 0..count {
    var bar = PlainPart { low: [0; 3], high: [3_000_000, 3_000_000, 12_000], clearance: 0 }
    (bar.low[n % 2], bar.high[n % 2]) = (n * 75_000, n * 75_000 + 12_000)
    (bar.low[2], bar.high[2]) = (n % 2 * 12_000, n % 2 * 12_000 + 12_000)
    building.parts.push(bar)
  }

  var finder = check_building(edit rng, building).0
  for _ in 0..4 {
    (per_round, is_correcting) = ([1, 2, count][rng.below(3)], rng.below(4) == 0)
    (most, slide) = ([2, 5000, 40_000][rng.below(3)], rng.below(2) * 20_000)
    for number in 0..rng.below(256) {
      parts = List.filled_by(per_round, k => PartId((number + k) % count))
      rounds.push(
        if is_correcting {
          reading.round_of([], clearances: parts.map(part => (part, Clearance(rng.below(most)))))
        } else {
          reading.round_of(parts.map(part => {
            var bar = copy building.parts[part]
            shift = number * slide + rng.below(most)
            (bar.low[0], bar.high[0]) = (bar.low[0] + shift, bar.high[0] + shift)
            (part, bounds_of(bar))
          }))
        }
      )
    }
  }

  var apart = copy finder
  finder.each_batch(rounds, (edit together, batch) => {
    var steps_alone = 0
    for round in batch { steps_alone += apart.steps_for([round]) }

    // A thousand steps take about as long as it would to start a round alone.
    expect together.steps_for(batch)
      <= 4 * steps_alone + 1000 * batch.sum(round => round.most_changed())
  })
}
