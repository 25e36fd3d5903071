import random

fn any_pair(edit rng: random.Rng, part_count: Int) -> Pair {
  first = rng.below(part_count - 1)
  Pair.of_parts(PartId(first), PartId(first + 1 + rng.below(part_count - 1 - first)))
}

// Returns a few jobs' sightings, and adds each pair to its two parts' plain lists. The full check's
// are listed as they come, and a later one only if it's new.
fn any_sightings(
  edit rng: random.Rng,
  limits: Limits,
  edit plain: [List<PartId>],
  is_later: Bool = false,
) -> List<Sightings> {
  var found = List<Sightings>()
  for _ in 0..rng.below(4) {
    var sightings = Sightings.new(limits)
    for _ in 0..rng.below(plain.size) {
      pair = any_pair(edit rng, plain.size)
      sightings.add(pair)
      if is_later and plain[pair.first].has(pair.second) { continue }
      plain[pair.first].push(pair.second)
      plain[pair.second].push(pair.first)
    }

    found.push(sightings)
  }

  found
}

test "a part's list is whole or lost, and it's only lost over a limit" (seed: u64) {
  var rng = random.new(seed)
  is_roomy = rng.below(2) == 0
  limits = if is_roomy {
    Limits { per_part: 1000, average: 1000, per_job: 1000, regrown: 1000 }
  } else {
    Limits {
      per_part: u16(rng.below(12)),
      average: rng.below(30),
      per_job: rng.below(40),
      regrown: u16(rng.below(12)),
    }
  }

  var plain = List.filled(2 + rng.below(40), List<PartId>())
  var watch = Watch.new(plain.size, limits, any_sightings(edit rng, limits, edit plain))
  for _ in 0..5 {
    for part, expected in plain {
      match watch.list_of(PartId(part)) {
        some(list) => expect list == expected and list.size <= limits.per_part
        none => expect not is_roomy
      }
    }

    expect watch.regions.all(one => one.entries.size <= max(limits.average * one.starts.size, 1))
    watch.add(any_sightings(edit rng, limits, edit plain, is_later: true))
  }
}

test "a list from the full check may grow to a power of two, and any list to the limit" {
  (first_size, most): (PartId, PartId) = each((0, 8), (3, 8), (8, 16), (20, 32))
  limits = Limits { per_part: 1000, average: 1000, per_job: 1000, regrown: 8 }
  var first = Sightings.new(limits)
  for other in 1..=first_size { first.add(Pair.of_parts(0, other)) }
  var watch = Watch.new(40, limits, [first])
  for other in first_size + 1..=most + 1 {
    expect watch.list_of(0)?.size == other - 1
    var later = Sightings.new(limits)
    later.add(Pair.of_parts(0, other))
    watch.add([later])
  }

  expect watch.list_of(0) is none
}
