import random
import ./lines
import ./plain_files

fn padded(line: [u8]) -> List<u8> { concat([line, "7".repeat(lookahead)])[..lookahead].list() }

test "the usual lines are all scanned" {
  ending = each("\n", "\r\n")
  corners = "-9999999999.999 -0.5 0 412345678.25 9999999999.999 12345678"
  name = each("a", "B00-L00-stud-1791", "n".repeat(62))
  bounds = lines.bounds(corners.words().list())
  part = "part {name} steel {corners} 12.5{ending}"
  expect part_line(padded(part)) == PartLine {
    name_end: 5 + name.size,
    trade_end: 11 + name.size,
    shape: Shape { bounds, clearance: 12_500 },
    size: part.size,
  }

  move = "move {name} {corners}{ending}"
  expect move_line(padded(move)) == MoveLine { name_end: 5 + name.size, bounds, size: move.size }
  join = "join {name} {name}x{ending}"
  expect join_line(padded(join))
    == JoinLine { first_end: 5 + name.size, second_end: 7 + 2 * name.size, size: join.size }
}

test "a length that's scanned has the value that it's read as" (choices: List<u8>) {
  word = choices.first_items(16).map(choice => "0123456789012345.-/:e+"[choice % 22])
  line = padded(concat([word, " "]))
  var cursor = Cursor.new(line, 0) else panic("it's at the start")
  if cursor.spaced_length(line) is some(value) {
    expect lines.Millimeters.read(word.utf8_lossy())?.units == value
  }
}

test "a damaged line is left alone, or means what its words do" (seed: u64) {
  var rng = random.new(seed)
  for _ in 0..10 {
    start: List<Text> = ["move", plain_files.name_for(rng.below(100))]
    var text =
      plain_files.any_layout(edit rng, start + plain_files.any_corners(edit rng)).into_bytes()
    plain_files.damage(edit rng, edit text)
    line = padded(text)
    if not has_keyword(line, "move") { continue }
    scanned = move_line(line) else continue
    expect line.find('\n') == scanned.size - 1
    var words = List<Str>()
    lines.split(line[..scanned.size], edit words)
    expect words.size == 8 and words[1].bytes == line[name_start..scanned.name_end]
    expect lines.bounds(words[2..]) == scanned.bounds
  }
}
