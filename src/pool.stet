// Many small lists in one large one, so that a cell's entries are side by side in memory without an
// allocation for each cell.

// A list in a pool. Its room is its count rounded up to a power of two, so that needn't be stored.
pub type Run { start: u32, pub readonly count: u32 }

pub fn Run.new() -> Run { Run { start: 0, count: 0 } }

// spare[n] has the starts of unused stretches of 2^n items.
pub type Pool<T: Plain> { items: List<T>, spare: List<List<u32>> }

pub fn Pool.new<T: Plain>() -> Pool<T> { Pool { items: [], spare: List.filled_by(33, _ => []) } }

pub inline fn Pool.items_of(self, run: Run) -> [T] { @items[run.start..Int(run.start) + run.count] }

pub fn Pool.push(edit self, edit run: Run, item: T) {
  if run.count == 0 or run.count.is_power_of_two() { @relocate(edit run, run.count + 1, item) }
  @items[Int(run.start) + run.count] = item
  run.count += 1
}

// Moves the run's last item into the gap.
pub fn Pool.swap_remove(edit self, edit run: Run, at: Int) {
  require 0 <= at < run.count

  remaining = run.count - 1
  last = @items[Int(run.start) + remaining]
  @items[run.start + at] = last
  if remaining == 0 {
    @spare[0].push(run.start)
  } else if remaining.is_power_of_two() {
    @relocate(edit run, remaining, last)
  }

  run.count = remaining
}

// Gives the run the room for a new count. Any room that's added to the pool starts as `filler`.
fn Pool.relocate(edit self, edit run: Run, new_count: u32, filler: T) {
  size_class = size_class_of(new_count)
  start = @spare[size_class].pop() else {
    end = @items.size
    @items.grow_by(1 << size_class, filler)
    u32(end)
  }

  if run.count > 0 {
    @items.copy_items(run.start, start, min(run.count, new_count))
    @spare[size_class_of(run.count)].push(run.start)
  }

  run.start = start
}

fn size_class_of(count: u32) -> Int {
  require count > 0

  (count - 1).bit_width()
}
