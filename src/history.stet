// Where parts were before each move in a batch of rounds. The model only has where they are now, so
// this is what lets a batch's rounds be rechecked all at once.
import ./geometry { Bounds }
import ./model { PartId }

// Looking back takes a step for each later move of a part, so a batch ends after this many rounds,
// or sooner if it keeps moving the same parts.
const max_rounds = 256
const harmless_repeats = 64

// Rounds are counted from the batch's first. A part has at most one move in each.
pub data Move { part: PartId, round: u32, earlier: Link, before: Bounds }

// A place in the list of moves plus 1, or 0 for none.
type Link = u32

pub type History {
  pub readonly moves: List<Move>,
  // How many parts ended each round somewhere else than they began it.
  pub readonly moved_counts: List<Int>,
  // Each part's last move, counted from the first batch so that it needn't be cleared. It may wrap.
  latest: List<u32>,
  earlier_move_count: u32,
  repeat_count: Int,
}

pub fn History.new(part_count: Size) -> History {
  History {
    moves: [],
    moved_counts: [],
    latest: List.filled(part_count, 0),
    earlier_move_count: 0,
    repeat_count: 0,
  }
}

pub fn History.clear(edit self) {
  @earlier_move_count = @earlier_move_count +% u32(@moves.size)
  @moves.clear()
  @moved_counts.clear()
  @repeat_count = 0
}

pub fn History.is_full(self) -> Bool {
  @moved_counts.size >= max_rounds or @repeat_count > harmless_repeats + @moves.size / 2
}

pub fn History.start_round(edit self) { @moved_counts.push(0) }

pub inline fn History.prefetch(self, part: PartId) { @latest.prefetch(part) }

inline fn History.last_move(self, part: PartId) -> Link {
  link = @latest[part] -% @earlier_move_count
  if @moves.get(Int(link) - 1)?.part == part { link } else { 0 }
}

pub inline fn History.record(edit self, part: PartId, from: Bounds, to: Bounds) {
  require from != to

  round = @moved_counts.size - 1
  earlier = @last_move(part)
  if earlier != 0 and @moves[earlier - 1].round == round {
    before = @moves[earlier - 1].before
    @moved_counts[round] += Int(to != before) - Int(from != before)
    return
  }

  @moves.push(Move { part, round: u32(round), earlier, before: from })
  @latest[part] = @earlier_move_count +% u32(@moves.size)
  @moved_counts[round] += 1
  @repeat_count += Int(earlier != 0)
}

// Where a part was at a round's end, and at its start if it has a move in that round.
pub data During { before: Bounds?, after: Bounds }

pub inline fn History.during(self, round: u32, part: PartId, now: Bounds) -> During {
  var after = now, link = @last_move(part)
  while link != 0 {
    move = @moves[link - 1]
    if move.round < round { break }
    if move.round == round { return During { before: move.before, after } }
    (after, link) = (move.before, move.earlier)
  }

  During { before: none, after }
}
