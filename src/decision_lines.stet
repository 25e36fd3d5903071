// Reads `accept` and `revoke` lines, which both accept files and surveys may have.
import ./acceptance { Decision, Gap }
import ./labels { Labels }
import ./lines { BadLine, Line }
import ./lists
import ./model { Pair }
import ./pending_names { PendingNames }
import ./pieces { Piece }

pub const forms = "`accept NAME NAME MM apart|deep` or `revoke NAME NAME`"

// There are two names for each gap.
pub type PendingDecisions { names: PendingNames, gaps: List<Gap?> }

pub fn PendingDecisions.new() -> PendingDecisions {
  PendingDecisions { names: PendingNames.new(), gaps: [] }
}

pub fn PendingDecisions.count(self) -> Size { @gaps.size }

// Returns false if the line isn't in either of a decision's forms.
pub fn PendingDecisions.add(edit self, line: Line) -> Bool {
  gap: Gap? = match line.words {
    ["accept", _, _, length, "apart"] => lines.allowance(length)
    ["accept", _, _, length, "deep"] => -lines.allowance(length)
    ["revoke", _, _] => none
    else => return false
  }

  for name in line.places[1..3] { @names.add(name) }
  @gaps.push(gap)
  true
}

// Returns the decisions up to the first that doesn't name two parts, and what's wrong with that.
pub fn PendingDecisions.look_up(self, known: Labels, piece: Piece) -> (List<Decision>, BadLine?) {
  (parts, unknown) = @names.look_up(known, piece)
  var decisions = lists.with_room<Decision>(@gaps.size)
  for k in 0..parts.size / 2 {
    (a, b) = (parts[2 * k], parts[2 * k + 1])
    if a == b {
      number = @names.line_number(piece, 2 * k)
      return (decisions, BadLine { number, problem: :paired_with_itself(known.name(a)) })
    }

    decisions.push(Decision { pair: Pair.of_parts(a, b), gap: @gaps[k] })
  }

  (decisions, unknown)
}
