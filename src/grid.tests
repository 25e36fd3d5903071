import random
import ./cells { Span }
import ./plain
import ./reading

fn any_model(edit rng: random.Rng, part_count: Int) -> Model {
  reading.read_model(plain.any_building(edit rng, part_count).model_file())
}

fn reaches_of(model: Model) -> List<Reach> {
  List.filled_by(model.shapes.count, part => Reach.of_shape(model.shapes.get(PartId(part))))
}

fn do_meet(a: Reach, b: Reach) -> Bool {
  [(a.x, b.x), (a.y, b.y), (a.z, b.z)].all(((p, q)) => p.low <= q.high and q.low <= p.high)
}

// The list of clashes drops repeats, so only this would notice them.
test "each pair whose reaches meet is proposed once, however the blocks are split" (seed: u64) {
  var rng = random.new(seed), proposed = Set<Pair>()
  model = any_model(edit rng, 1 + rng.below(64))
  grid = Grid.new(model.shapes, 100 * rng.below(2))
  step = 1 + rng.below(grid.block_count)
  for first in 0..grid.block_count by step {
    var sweep = grid.sweep_from(model.shapes, first), pairs = List<Pair>()
    for at in first..min(first + step, grid.block_count) {
      grid.add_pairs(model, edit sweep, at, edit pairs)
    }

    for pair in pairs { expect proposed.add(pair) }
  }

  reaches = reaches_of(model)
  for b in 0..PartId(reaches.size) {
    for a in 0..b {
      if do_meet(reaches[a], reaches[b]) and not model.joins.has(a, b) {
        expect proposed.has(Pair.of_parts(a, b))
      }
    }
  }
}

// A footprint is rounded out to its slices, so it may meet a reach that's up to two of them away.
fn may_meet(a: Placed, b: Placed) -> Bool {
  slack = 2 << (2 * max(a.level, b.level))
  [(a.reach.x, b.reach.x), (a.reach.y, b.reach.y), (a.reach.z, b.reach.z)].all(
    ((p, q)) => p.low <= q.high + slack and q.low <= p.high + slack
  )
}

test "a search finds each part that's been added and not removed, once, at any level" (seed: u64) {
  var rng = random.new(seed)
  reaches = reaches_of(any_model(edit rng, 48))
  var grid = Grid.new(any_model(edit rng, 0).shapes, 20 * rng.below(3))
  var present = List<Placed>(), next_part: PartId = 0
  for _ in 0..4 {
    var added = List<Filed>()
    for _ in 0..rng.below(40) {
      added.push(Filed { part: next_part, reach: reaches[rng.below(1 + rng.below(reaches.size))] })
      next_part += 1
    }

    for k, level in grid.add_all(added) {
      present.push(Placed { part: added[k].part, reach: added[k].reach, level })
    }

    rng.shuffle(edit present)
    grid.remove_all(present.split_off(present.size - rng.below(1 + present.size / 2)))
    var found = List.filled(next_part, List<PartId>())
    grid.each_neighbor(
      present.map(one => Filed { part: one.part, reach: one.reach }),
      (part, other) => found[part].push(other),
    )
    for one in present {
      var unexplained = found[one.part].size
      for other in present {
        count = found[one.part].count(part => part == other.part)
        expect Int(do_meet(one.reach, other.reach)) <= count
        usual = Placed { ..one, level: grid.level_of(one.reach) }
        expect count <= Int(may_meet(usual, other))
        unexplained -= count
      }

      expect unexplained == 0
    }
  }
}

test "small parts that stray into one cell go to finer ones" {
  var rng = random.new(1)
  var grid = Grid.new(any_model(edit rng, 0).shapes, 100)
  levels = grid.add_all(List.filled_by(1000, k => {
    spans =
      [k % 10, k / 10 % 10, k / 100].map(n => Span { low: n * 60_000, high: n * 60_000 + 20_000 })
    Filed { part: PartId(k), reach: Reach { x: spans[0], y: spans[1], z: spans[2] } }
  }))

  expect levels[0] == 4 and levels.count(level => level == 4) <= 112
  expect levels.count(level => level == 3) <= 112 and levels.has(2)
}
