type Which = Int where 0 <= it < 3
type Step = push(Which, count: u8) | remove(Which, at: u8, count: u8)

test "runs that share a pool act like separate lists" (steps: List<Step>) {
  var pool = Pool.new<Int>(), runs = [Run.new(); 3], lists = List.filled(3, List<Int>()), next = 0
  for step in steps {
    match step {
      :push(which, count) => for _ in 0..count % 20 {
        pool.push(edit runs[which], next)
        lists[which].push(next)
        next += 1
      }
      :remove(which, at, count) => for _ in 0..min(Int(count % 20), lists[which].size) {
        pool.swap_remove(edit runs[which], at % lists[which].size)
        _ = lists[which].swap_remove(at % lists[which].size)
      }
    }

    for which in 0..3 { expect pool.items_of(runs[which]) == lists[which] }
  }
}

test "a run that keeps growing and shrinking reuses its room" {
  var pool = Pool.new<Int>(), run = Run.new()
  for _ in 0..100 {
    for item in 0..5 { pool.push(edit run, item) }
    for _ in 0..5 { pool.swap_remove(edit run, 0) }
  }

  expect pool.items.size == 1 + 2 + 4 + 8
}
