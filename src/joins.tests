type Few = u32 where it < 8

test "it holds what a set of pairs would, however many joins a part has" (added: List<(Few, Few)>) {
  var joins = Joins.new(8)
  for (a, b) in added {
    if a != b { joins.add(Pair.of_parts(a, b)) }
  }

  for a in u32(0)..8 {
    for b in u32(0)..8 {
      expect joins.has(a, b) == (a != b and (added.has((a, b)) or added.has((b, a))))
    }
  }
}
