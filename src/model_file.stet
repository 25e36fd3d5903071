// Reads a model file. Its pieces are parsed apart, and then put together in order.
import parallel
import ./geometry { Shape }
import ./joins { Joins }
import ./labels { Labels, NewLabels, Word }
import ./lines { BadLine, Problem }
import ./lists
import ./model { Model, Pair, PartId }
import ./pieces { Piece }
import ./recent_names { RecentNames }
import ./scan
import ./shapes { NewShapes, Shapes }
import ./trades { Trades }

pub const line_forms = "`part NAME TRADE X0 Y0 Z0 X1 Y1 Z1 CLEARANCE` or `join NAME NAME`"
const shortest_part_line = "part a t 0 0 0 0 0 0 0\n".size
const usual_line_size = 64

// The lists for a larger file grow as they fill, so as not to ask for far more memory than it
// needs.
const most_bytes_planned_for = 1 << 30

// How a join names a part. It's twice the number of one of the piece's own parts, or 1 more than
// twice the number of one of its outside names.
type Mention = u32

// In here, lines are counted from the start of their piece.
data OpenJoin { a: Mention, b: Mention, line: u32 }

// A piece's joins that need the index of names.
type OpenJoins {
  joins: List<OpenJoin> = [],
  // The outside names, end to end.
  text: List<u8> = [],
  names: List<Word> = [],
}

// What a piece holds, up to its first bad line.
pub type Parsed {
  shapes: NewShapes,
  labels: NewLabels,
  part_lines: List<u32>,
  // The joins between its own parts.
  joins: Joins,
  open: OpenJoins,
  line_count: Int,
  // What's wrong with the last line that was counted.
  problem: Problem?,
}

pub simd fn parse(known_trades: Trades, piece: Piece) -> Parsed {
  room = (piece.end - piece.start) / usual_line_size
  var parsed = Parsed {
    shapes: NewShapes.new(room),
    labels: NewLabels.new(room, known_trades),
    part_lines: lists.with_room(room),
    joins: Joins.new(0),
    open: OpenJoins {},
    line_count: 0,
    problem: none,
  }

  var recent = RecentNames.new(), at = piece.start
  text = piece.bytes[..]
  while at < piece.end and parsed.problem is none {
    parsed.line_count += 1
    text.prefetch(at + 512)
    if text.slice(at, at + scan.lookahead) is some(line) {
      if scan.has_keyword(line, "join") and scan.join_line(line) is some(join) {
        a = parsed.mention(edit recent, line, Word { start: scan.name_start, end: join.first_end })
        b = parsed.mention(edit recent, line, Word {
          start: join.first_end + 1,
          end: join.second_end,
        })

        parsed.add_join(a, b)
        at += join.size
        continue
      }

      if scan.has_keyword(line, "part") and scan.part_line(line) is some(part) {
        label = Word { start: scan.name_start, end: part.trade_end }
        parsed.add_part(edit recent, line, label, part.name_end, part.shape)
        at += part.size
        continue
      }
    }

    end = pieces.line_end(text, at)
    parsed.add_any_line(edit recent, text[at..end]) catch problem { parsed.problem = problem }
    at = end
  }

  parsed
}

fn Parsed.add_any_line(edit self, edit recent: RecentNames, line: [u8]) {
  var words = List<Str>()
  lines.split(line, edit words)
  match words {
    [] => {}
    ["part", name, trade, _, _, _, _, _, _, clearance] => {
      shape = Shape { bounds: lines.bounds(words[3..9]), clearance: lines.clearance(clearance) }
      lines.check_name(name)
      lines.check_name(trade)
      label = "{name} {trade}"
      @add_part(edit recent, label, Word { start: 0, end: label.size }, name.size, shape)
    }
    ["join", a, b] => {
      first = @mention(edit recent, a, Word { start: 0, end: a.size })
      @add_join(first, @mention(edit recent, b, Word { start: 0, end: b.size }))
    }
    else => fail Problem.wrong_form(line_forms)
  }
}

inline fn Parsed.add_part(
  edit self,
  edit recent: RecentNames,
  text: [u8],
  label: Word,
  name_end: Int,
  shape: Shape,
) {
  recent.put(text[label.start..name_end], Mention(2 * @part_lines.size))
  @shapes.push(shape)
  @labels.push(text, label, name_end)
  @joins.push_part()
  @part_lines.push(u32(@line_count))
}

inline fn Parsed.mention(edit self, edit recent: RecentNames, text: [u8], name: Word) -> Mention {
  outside = Mention(2 * @open.names.size + 1)
  found = recent.get_or_put(text[name.start..name.end], outside)
  if found == outside {
    start = @open.text.size
    name.add_to(edit @open.text, text)
    @open.names.push(Word { start, end: @open.text.size })
  }

  found
}

inline fn Parsed.add_join(edit self, a: Mention, b: Mention) {
  if (a | b) & 1 == 0 and a != b {
    @joins.add(Pair.of_parts(a >> 1, b >> 1))
  } else {
    @open.joins.push(OpenJoin { a, b, line: u32(@line_count) })
  }
}

// How many parts and lines come before a piece.
data Start { part: Int, line: Int }

// Fails with the first join that doesn't name two of the parts that have been indexed.
fn OpenJoins.resolve(self, start: Start, known: Labels) -> List<Pair> {
  outside = known.find_all(@text, @names)
  @joins.map(join => {
    (a, b) = (part_for(join.a, start, outside), part_for(join.b, start, outside))
    if a == b or max(a, b) == labels.unknown { fail @refusal(join, a, b, start, known) }
    Pair.of_parts(a, b)
  })
}

inline fn part_for(mention: Mention, start: Start, outside: [PartId]) -> PartId {
  if mention & 1 == 0 { PartId(start.part + (mention >> 1)) } else { outside[mention >> 1] }
}

fn OpenJoins.refusal(
  self,
  join: OpenJoin,
  a: PartId,
  b: PartId,
  start: Start,
  known: Labels,
) -> BadLine {
  number = start.line + join.line
  if max(a, b) != labels.unknown {
    return BadLine { number, problem: :joined_to_itself(known.name(a)) }
  }

  name = @names[(if a == labels.unknown { join.a } else { join.b }) >> 1]
  BadLine { number, problem: :unknown_part(@text[name.start..name.end].utf8_lossy()) }
}

pub type ModelReader {
  shapes: Shapes,
  labels: Labels,
  joins: Joins,
  // The lines of the parts whose names haven't been indexed, in case one is repeated.
  part_lines: List<(Start, List<u32>)>,
  // A join may come before its parts, so these wait for the end of the file.
  waiting: List<(Start, OpenJoins)>,
  // The last wave's joins, which one core adds while the others look up the next wave's.
  resolved: List<List<Pair>>,
  line_count: Int,
}

// The size is 0 if it isn't known.
pub fn ModelReader.new(file_size: Size) -> ModelReader {
  byte_room = min(file_size, most_bytes_planned_for)
  part_room = byte_room / shortest_part_line + 1
  ModelReader {
    shapes: Shapes.new(part_room),
    labels: Labels.new(part_room, byte_room),
    joins: Joins.new(part_room),
    part_lines: [],
    waiting: [],
    resolved: [],
    line_count: 0,
  }
}

pub fn ModelReader.trades(self) -> read Trades { @labels.trades }

// Adds the next pieces of the file. It fails with the file's first bad line, though it may not
// notice a repeated name or a bad join until later.
pub fn ModelReader.add(edit self, take wave: List<Parsed>) {
  var new_shapes = List<NewShapes>(), new_labels = List<NewLabels>(), new_joins = List<Joins>()
  var open = List<(Start, OpenJoins)>(), part_count = @shapes.count, problem: Problem? = none
  for parsed in take wave {
    start = Start { part: part_count, line: @line_count }
    part_count += parsed.part_lines.size
    @line_count += parsed.line_count
    new_shapes.push(take parsed.shapes)
    new_labels.push(take parsed.labels)
    new_joins.push(take parsed.joins)
    if not parsed.part_lines.is_empty() { @part_lines.push((start, take parsed.part_lines)) }
    if not parsed.open.joins.is_empty() { open.push((start, take parsed.open)) }
    problem = take parsed.problem
    if problem is not none { break }
  }

  new_part_count = part_count - @shapes.count

  // Cores that write to the same fresh page wait for each other, so they start on different lists.
  edit all_shapes = @shapes
  edit all_labels = @labels
  edit all_joins = @joins
  _ = parallel.both_complete(
    () => all_shapes.append(new_shapes),
    () => parallel.both_complete(
      () => all_labels.append(new_labels),
      () => all_joins.append(new_joins),
    ),
  )
  if problem is some(found) {
    @index_names()
    fail BadLine { number: @line_count, problem: found }
  }

  // Names are quickest to index all at once, so a few open joins can wait.
  if open.sum(((_, some_joins)) => some_joins.names.size) <= new_part_count {
    @waiting.append(open)
  } else {
    @index_names()
    @try_to_resolve(open)
  }
}

fn ModelReader.index_names(edit self) {
  if @labels.index() is some(part) {
    (start, numbers) = @part_lines.last_where(((start, _)) => start.part <= part)
      else panic("the part is one of those that were just indexed")
    number = start.line + numbers[part - start.part]
    fail BadLine { number, problem: :repeated_part(@labels.name(part)) }
  }

  @part_lines.clear()
}

fn ModelReader.try_to_resolve(edit self, take open: List<(Start, OpenJoins)>) {
  (known, earlier) = (@labels, @resolved.take())
  edit joins = @joins
  (outcomes, _) = parallel.both_complete(
    () => parallel.map(open, ((start, some_joins)) => {
      pairs: List<Pair>? = some_joins.resolve(start, known) catch BadLine(_) { none }
      pairs
    }),
    () => joins.add_all(earlier),
  )
  for k, one in take open {
    if outcomes[k] is none { @waiting.push(one) }
  }

  for outcome in take outcomes {
    if take outcome is some(pairs) { @resolved.push(pairs) }
  }
}

pub fn ModelReader.finish(take self) -> (Model, Labels) {
  @index_names()
  known = @labels
  @resolved.append(
    parallel.map(@waiting, ((start, some_joins)) => some_joins.resolve(start, known))
  )
  @joins.add_all(@resolved)
  (Model { shapes: take @shapes, joins: take @joins }, take @labels)
}
