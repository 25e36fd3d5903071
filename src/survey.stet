// Reads site measurements a line at a time, as they arrive, and gathers them into rounds.
import ./geometry { Bounds }
import ./lines { BadLine, Problem }
import ./model { Model, PartId }

const line_form = "`move NAME X0 Y0 Z0 X1 Y1 Z1`"

// Measurements that take effect together. If a part is measured twice, the later one stands.
pub type Round = Map<PartId, Bounds>

pub type Survey { line_number: Int, pending: Round }

pub fn Survey.new() -> Survey { Survey { line_number: 0, pending: Map() } }

// Returns the round that this line ends, if it's blank.
pub fn Survey.add_line(edit self, model: Model, line: [u8]) -> Round? {
  @line_number += 1
  if line.trim().is_empty() { return @end_round() }

  var words = List<Str>()
  {
    lines.split(line, edit words)
    match words {
      [] => {}
      ["move", name, _, _, _, _, _, _] => @pending.put(model.id_of(name), lines.bounds(words[2..]))
      else => fail Problem.wrong_form(line_form)
    }
  } catch problem {
    fail BadLine { number: @line_number, problem }
  }

  none
}

// Returns the measurements since the last round, or none if there aren't any.
pub fn Survey.end_round(edit self) -> Round? {
  if @pending.is_empty() { none } else { replace(edit @pending, Map()) }
}
