type Few = u32 where it < 8

test "it holds what a set of pairs would, however many joins a part has" (added: List<(Few, Few)>) {
  var joins = Joins.new(0)
  for _ in 0..8 { joins.push_part() }
  for (a, b) in added {
    if a != b { joins.add(Pair.of_parts(a, b)) }
  }

  var twice = Joins.new(0)
  twice.append([joins, joins])
  for a in u32(0)..8 {
    for b in u32(0)..8 {
      expect joins.has(a, b) == (a != b and (added.has((a, b)) or added.has((b, a))))
      expect twice.has(a + 8, b + 8) == joins.has(a, b) and not twice.has(a, b + 8)
    }
  }
}
