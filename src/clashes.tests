import random
import ./plain { Building, PlainClash }

fn finder_for(building: Building) -> Finder { Finder.new(Model.parse(building.model_file())) }

fn as_plain(clash: Clash) -> PlainClash {
  (first, second) = (Int(clash.pair.first), Int(clash.pair.second))
  match clash.severity {
    :overlap(depth) => PlainClash { first, second, is_overlap: true, amount: depth, required: 0 }
    :too_close(amount, required) => PlainClash {
      first,
      second,
      is_overlap: false,
      amount,
      required,
    }
  }
}

test "it lists just what comparing every pair would" (seed: u64, size: u8) {
  var rng = random.new(seed)
  building = plain.any_building(edit rng, size % 64)
  expect finder_for(building).find_all().map(as_plain) == building.clashes()
}

test "larger buildings, which have both kinds of clash at many levels" {
  var rng = random.new(1), levels = Set<Int>(), kinds = Set<Bool>()
  for _ in 0..20 {
    building = plain.any_building(edit rng, 200)
    finder = finder_for(building)
    found = finder.find_all()
    expect found.map(as_plain) == building.clashes()
    for clash in found {
      levels.add(Reach.of_shape(finder.model.shapes[clash.pair.first]).level())
      kinds.add(clash.severity is :overlap(_))
    }
  }

  expect levels.size >= 15 and kinds.size == 2
}

test "beams that share many cells clash once, and a bolt is found at their far end" {
  model = """
    part a steel -20000 -150 -300 20000 150 300 0
    part b steel -20000 140 -300 20000 440 300 0
    part bolt steel 19990 -10 305 19998 -2 335 6
    """
  expect Finder.new(Model.parse(model)).find_all() == [
    Clash { pair: Pair.of_parts(0, 1), severity: :overlap(10_000) },
    Clash { pair: Pair.of_parts(0, 2), severity: :too_close(5000, 6000) },
  ]
}
