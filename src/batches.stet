// When a batch of rounds ends. It ends at the first of the limits here, none of which affects the
// answer.
import ./roll { Roll }
import ./shapes { zone_size }
import ./survey_round { Round }

// Batches grow to this from one round, and shrink if they have more than one stage.
pub const max_rounds = 256

// A part that moves again and again in a batch has a long history, and if it strays, it's in the
// grid many times over. Two such parts cost the product of their moves, where their rounds alone
// would cost the sum. So a batch ends with the round that takes its repeats over this.
const max_repeats = 512

// What a zone's history numbers a batch's moves with.
pub type MoveNumber = u16

pub const max_moves = Int(MoveNumber.max_value())

// A batch can have this many measurements and clearances before its last round, which may move
// every part. `max_repeats` also keeps a zone's numbers from running out, but this is needed too:
// - It counts every zone, so it bounds the moves that are held when rounds name different parts.
// - `is_a_batch` is proved from it. The roll's count of repeats is only tested.
const max_earlier_moves = max_moves - zone_size

// Whether a zone can number all of these rounds' moves, even if the last moves each of its parts.
pub spec fn is_a_batch(rounds: [Round]) -> Bool {
  earlier = rounds[..max(rounds.size - 1, 0)].sum(round => round.parts.size + round.clearances.size)
  rounds.size <= max_rounds and earlier + zone_size <= max_moves
}

pub type Batcher {
  roll: Roll,
  // How many rounds the next batch may have.
  round_limit: Int where 1 <= it <= max_rounds,
}

pub fn Batcher.new(part_count: Size) -> Batcher {
  Batcher { roll: Roll.new(part_count), round_limit: 1 }
}

// Returns how many of these rounds are best rechecked together, which is at least one. It enters
// those on the roll, so the next call should start with the round after them.
pub fn Batcher.plan(edit self, rounds: [Round]) -> Int {
  claim min(rounds.size, 1) <= result <= rounds.size and is_a_batch(rounds[..result])

  var count = 0, measured = 0, repeats = 0
  while count < min(rounds.size, @round_limit)
      and measured <= max_earlier_moves
      and repeats <= max_repeats {
    measured += rounds[count].most_changed()
    repeats += @roll.add(rounds[count], count)
    count += 1
  }

  count
}

// Sets the next batch's limit by how the last one turned out.
pub fn Batcher.adapt(edit self, round_count: Size, stage_count: Size) {
  wanted = if stage_count > 1 { round_count / 2 } else { max(@round_limit, 2 * round_count) }
  @round_limit = wanted.clamp(1, max_rounds)
}
