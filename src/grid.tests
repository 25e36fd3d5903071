import random
import ./plain
import ./reading

fn any_model(edit rng: random.Rng, part_count: Int) -> Model {
  reading.read_model(plain.any_building(edit rng, part_count).model_file())
}

fn reaches_of(model: Model) -> List<Reach> {
  List.filled_by(model.shapes.count, part => Reach.of_shape(model.shapes.get(PartId(part))))
}

fn do_meet(a: Reach, b: Reach) -> Bool {
  [(a.x, b.x), (a.y, b.y), (a.z, b.z)].all(((p, q)) => p.low <= q.high and q.low <= p.high)
}

// The list of clashes drops repeats, so only this would notice them.
test "each pair whose reaches meet is proposed once, however the blocks are split" (seed: u64) {
  var rng = random.new(seed), proposed = Set<Pair>()
  model = any_model(edit rng, 1 + rng.below(64))
  grid = Grid.new(model.shapes, 100 * rng.below(2))
  step = 1 + rng.below(grid.block_count)
  for first in 0..grid.block_count by step {
    var sweep = grid.sweep_from(model.shapes, first), pairs = List<Pair>()
    for at in first..min(first + step, grid.block_count) {
      grid.add_pairs(model, edit sweep, at, edit pairs)
    }

    for pair in pairs { expect proposed.add(pair) }
  }

  reaches = reaches_of(model)
  for b in 0..PartId(reaches.size) {
    for a in 0..b {
      if do_meet(reaches[a], reaches[b]) and not model.joins.has(a, b) {
        expect proposed.has(Pair.of_parts(a, b))
      }
    }
  }
}
