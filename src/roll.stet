// Which round last named each part, so that a batch's repeats can be counted before it's made.
import ./model { PartId }
import ./survey_round { Round }

// The rounds' numbers wrap, so a part that was named long ago may be taken for a repeat. That only
// makes a batch shorter.
pub type Roll { last_named: List<u16>, number: u16 }

pub fn Roll.new(part_count: Size) -> Roll {
  Roll { last_named: List.filled(part_count, u16(0)), number: 0 }
}

// Takes in the next round, and returns how many of its parts are in the `recent` rounds before it.
pub fn Roll.add(edit self, round: Round, recent: Int) -> Int {
  @number = @number +% 1
  for part in round.parts { @last_named.prefetch(part) }

  var repeats = 0
  for part in round.parts { repeats += Int(1 <= @name(part) <= recent) }
  for part, _ in round.clearances { repeats += Int(1 <= @name(part) <= recent) }
  repeats
}

// Returns how many rounds ago it was last named.
inline fn Roll.name(edit self, part: PartId) -> u16 {
  @number -% replace(edit @last_named[part], @number)
}
