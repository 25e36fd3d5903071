// A building's parts and joins, and how they're read from a model file.
import ./geometry { Bounds, Severity, Shape }
import ./joins { Joins }
import ./shapes { Shapes }
import ./lines { BadLine, Problem }

const line_forms = "`part NAME TRADE X0 Y0 Z0 X1 Y1 Z1 CLEARANCE` or `join NAME NAME`"

// A part's place in the model file, counted from 0.
pub type PartId = u32

// Two different parts. There's only one way to write a pair, so it can be used as a key.
pub data Pair { first: PartId, second: PartId } where first < second

pub fn Pair.of_parts(a: PartId, b: PartId) -> Pair {
  require a != b

  Pair { first: min(a, b), second: max(a, b) }
}

pub data Label { name: Text, trade: Text }

// The shapes are kept apart from the labels, since the search only reads the shapes.
pub type Model {
  pub readonly shapes: Shapes = Shapes.new(),
  pub readonly labels: List<Label> = [],
  pub readonly joins: Joins = Joins.new(0),
  ids: Map<Text, PartId> = Map(),
}

type Join { line_number: Int, a: Str, b: Str }

pub fn Model.parse(file: [u8]) -> Model {
  var model = Model {}, joins = List<Join>(), words = List<Str>(), number = 0
  byte_order_mark = "\u{feff}"
  for line in (file.strip_prefix(byte_order_mark) else file).split('\n') {
    number += 1
    {
      lines.split(line, edit words)
      match words {
        [] => {}
        ["part", name, trade, _, _, _, _, _, _, clearance] => {
          shape = Shape { bounds: lines.bounds(words[3..9]), clearance: lines.clearance(clearance) }
          model.add_part(name, trade, shape)
        }
        ["join", a, b] => joins.push(Join { line_number: number, a, b })
        else => fail Problem.wrong_form(line_forms)
      }
    } catch problem {
      fail BadLine { number, problem }
    }
  }

  // A join may come before the parts that it names.
  model.joins = Joins.new(model.shapes.count())
  for join in joins {
    model.add_join(join.a, join.b) catch problem {
      fail BadLine { number: join.line_number, problem }
    }
  }

  model
}

fn Model.add_part(edit self, name: Str, trade: Str, shape: Shape) {
  lines.check_name(name)
  lines.check_name(trade)
  id = PartId(@shapes.count())
  if @ids.get_or_insert(name, id) != id { fail Problem.repeated_part(name) }
  @shapes.push(shape)
  @labels.push(Label { name, trade })
}

fn Model.add_join(edit self, a: Str, b: Str) {
  (a_id, b_id) = (@id_of(a), @id_of(b))
  if a_id == b_id { fail Problem.joined_to_itself(a) }
  @joins.add(Pair.of_parts(a_id, b_id))
}

pub fn Model.id_of(self, name: Str) -> PartId {
  @ids.get(name) else fail Problem.unknown_part(name)
}

pub fn Model.move_part(edit self, part: PartId, bounds: Bounds) {
  @shapes.set(part, Shape { ..@shapes.get(part), bounds })
}

// Returns how the two parts clash, or none if they don't.
pub fn Model.judge(self, pair: Pair) -> Severity? {
  // A join exempts its own two parts from each other, and has no effect on any other pair.
  tested claim if @joins.has(pair.first, pair.second) {
    result is none
  } else {
    result == geometry.clash(@shapes.get(pair.first), @shapes.get(pair.second))
  }

  severity = try geometry.clash(@shapes.get(pair.first), @shapes.get(pair.second))
  if @joins.has(pair.first, pair.second) { none } else { severity }
}
