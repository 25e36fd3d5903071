// Reads a model file. Its pieces are parsed apart, and then put together in order.
import hint
import parallel
import ./geometry { Shape }
import ./joins { Joins }
import ./labels { Labels, NewLabels, Word }
import ./lines { BadLine, Problem }
import ./lists
import ./model { Model, Pair, PartId }
import ./pieces { Piece }
import ./scan
import ./shapes { NewShapes, Shapes }

pub const line_forms = "`part NAME TRADE X0 Y0 Z0 X1 Y1 Z1 CLEARANCE` or `join NAME NAME`"
const shortest_part_line = "part a t 0 0 0 0 0 0 0\n".size

// What a piece holds, up to its first bad line.
pub type Parsed {
  piece: Piece,
  shapes: NewShapes,
  labels: NewLabels,
  // Two for each join.
  joined_names: List<Word>,
  line_count: Int,
  // What's wrong with the last line that was counted.
  problem: Problem?,
}

pub simd fn parse(take piece: Piece) -> Parsed {
  var shapes = NewShapes.new(), labels = NewLabels.new(), joined_names = List<Word>()
  var at = piece.start, line_count = 0, problem: Problem? = none
  text = piece.bytes[..]
  while at < piece.end and problem is none {
    line_count += 1
    if text.slice(at, at + scan.lookahead) is some(line) {
      if scan.has_keyword(line, "join") and scan.join_line(line) is some(join) {
        joined_names.push(Word { start: at + scan.name_start, end: at + join.first_end })
        joined_names.push(Word { start: at + join.first_end + 1, end: at + join.second_end })
        at += join.size
        continue
      }

      if scan.has_keyword(line, "part") and scan.part_line(line) is some(part) {
        shapes.push(part.shape)
        labels.push(line[scan.name_start..part.trade_end], part.name_end - scan.name_start)
        at += part.size
        continue
      }
    }

    end = pieces.line_end(text, at)
    add_any_line(text, at, end, edit shapes, edit labels, edit joined_names) catch found {
      problem = found
    }

    at = end
  }

  Parsed { piece, shapes, labels, joined_names, line_count, problem }
}

fn add_any_line(
  text: [u8],
  start: Int,
  end: Int,
  edit shapes: NewShapes,
  edit labels: NewLabels,
  edit joined_names: List<Word>,
) {
  hint.no_inline()
  var words = List<Str>()
  lines.split(text[start..end], edit words)
  match words {
    [] => {}
    ["part", name, trade, _, _, _, _, _, _, clearance] => {
      shape = Shape { bounds: lines.bounds(words[3..9]), clearance: lines.clearance(clearance) }
      lines.check_name(name)
      lines.check_name(trade)
      shapes.push(shape)
      labels.push("{name} {trade}", name.size)
    }
    ["join", a, b] => {
      first = lines.next_word(text, text.skip(start, lines.spaces) + "join".size, a.size)
      joined_names.push(first)
      joined_names.push(lines.next_word(text, first.end, b.size))
    }
    else => fail Problem.wrong_form(line_forms)
  }
}

// Returns the number within the piece, and the name, of one of its parts' lines.
fn Parsed.find_part_line(self, index: Int) -> (Int, Text) {
  var seen = 0, number = 0
  for line in @piece.bytes[@piece.start..@piece.end].split('\n') {
    number += 1
    if line.words().list() is ["part", name, ..] {
      if seen == index { return (number, name.utf8_lossy()) }
      seen += 1
    }
  }

  panic("each part came from a line")
}

// Joins that have to wait for the end of the file, since they may name parts that come later.
type Waiting { text: List<u8>, names: List<Word>, line_numbers: List<Int> }

// Returns the piece's joins whose parts are known, and the others.
fn Parsed.resolve_joins(self, labels: Labels, lines_before: Int) -> (List<Pair>, Waiting) {
  parts = labels.find_all(@piece.bytes, @joined_names)
  var pairs = List<Pair>(), waiting = Waiting { text: [], names: [], line_numbers: [] }
  var counted_to = @piece.start, line_number = lines_before + 1
  pairs.reserve(parts.size / 2)
  for at in 0..parts.size by 2 {
    if pair_of(parts[at], parts[at + 1]) is some(pair) {
      pairs.push(pair)
      continue
    }

    line_number += @piece.count_lines(counted_to, @joined_names[at].start)
    counted_to = @joined_names[at].start
    waiting.line_numbers.push(line_number)
    for name in @joined_names[at..at + 2] {
      start = waiting.text.size
      waiting.text.extend(@piece.bytes[name.start..name.end])
      waiting.names.push(Word { start, end: waiting.text.size })
    }
  }

  (pairs, waiting)
}

inline fn pair_of(a: PartId, b: PartId) -> Pair? {
  if a == b or max(a, b) == labels.unknown { none } else { Pair.of_parts(a, b) }
}

fn Waiting.resolve(self, known: Labels) -> List<Pair> {
  parts = known.find_all(@text, @names)
  List.filled_by(@line_numbers.size, index => {
    (a, b) = (parts[2 * index], parts[2 * index + 1])
    pair_of(a, b) else {
      word = @names[2 * index + Int(a != labels.unknown)]
      name = @text[word.start..word.end].utf8_lossy()
      is_known = max(a, b) != labels.unknown
      problem: Problem = if is_known { :joined_to_itself(name) } else { :unknown_part(name) }
      fail BadLine { number: @line_numbers[index], problem }
    }
  })
}

pub type ModelReader {
  shapes: Shapes,
  labels: Labels,
  joins: Joins,
  // The last wave's joins, which one core adds while the others look up the next wave's.
  resolved: List<List<Pair>>,
  waiting: List<Waiting>,
  // It's 0 if it isn't known.
  file_size: Size,
  byte_count: Int,
  line_count: Int,
}

pub fn ModelReader.new(file_size: Size) -> ModelReader {
  part_room = file_size / shortest_part_line + 1
  ModelReader {
    shapes: Shapes.new(part_room),
    labels: Labels.new(part_room, file_size),
    joins: Joins.new(part_room),
    resolved: [],
    waiting: [],
    file_size,
    byte_count: 0,
    line_count: 0,
  }
}

// Adds the next pieces of the file, or fails with their first bad line.
pub fn ModelReader.add(edit self, take wave: List<Parsed>) {
  if wave.find_where(parsed => parsed.problem is not none) is some(bad) { wave.truncate(bad + 1) }
  line_starts = lists.boundaries(wave, @line_count, parsed => parsed.line_count)
  part_starts = lists.boundaries(wave, @labels.count, parsed => parsed.shapes.count())
  @line_count = line_starts[wave.size]
  @byte_count += wave.sum(parsed => parsed.piece.end - parsed.piece.start)
  expected_count = part_starts[wave.size] * (16 * @file_size / max(@byte_count, 1)) / 16

  var new_labels = List<NewLabels>(), new_shapes = List<NewShapes>()
  for edit parsed in wave {
    new_labels.push(replace(edit parsed.labels, NewLabels.new()))
    new_shapes.push(replace(edit parsed.shapes, NewShapes.new()))
  }

  if @labels.append(new_labels, expected_count) is some(part) {
    k = part_starts.partition_point(start => start <= part) - 1
    (number, name) = wave[k].find_part_line(part - part_starts[k])
    fail BadLine { number: line_starts[k] + number, problem: :repeated_part(name) }
  }

  if wave.last()?.problem is some(problem) { fail BadLine { number: @line_count, problem } }
  @shapes.append(new_shapes)
  @joins.make_room(@labels.count)

  (labels, resolved) = (@labels, @resolved.take())
  edit joins = @joins
  (outcomes, _) = parallel.both_complete(
    () => parallel.filled_by(wave.size, k => wave[k].resolve_joins(labels, line_starts[k])),
    () => joins.add_all(resolved),
  )
  for (pairs, waiting) in take outcomes {
    @resolved.push(pairs)
    if not waiting.names.is_empty() { @waiting.push(waiting) }
  }
}

// Fails with the first join that doesn't name two parts.
pub fn ModelReader.finish(take self) -> Model {
  ModelReader { shapes, labels, joins, resolved, waiting, .. } = take self
  var all_joins = joins
  all_joins.add_all(resolved)
  all_joins.add_all(parallel.map(waiting, some_joins => some_joins.resolve(labels)))
  Model.new(shapes, labels, all_joins)
}
