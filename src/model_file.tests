import random
import ./geometry { Bounds, Extent }
import ./plain_files
import ./reading

const cube = "0 0 0 10 10 10"

fn refusal(file: [u8]) -> (Int, Problem)? {
  _ = reading.read_model(file) catch bad { return (bad.number, bad.problem) }
  none
}

test "lengths are read exactly, in micrometers" {
  (model, known) = reading.read_labeled("part bolt#1 steel -1.5 0 2 0.001 1e3 2 12.25")
  bounds = Bounds {
    x: Extent { low: -1500, high: 1 },
    y: Extent { low: 0, high: 1_000_000 },
    z: Extent { low: 2000, high: 2000 },
  }

  expect model.shapes.count == 1 and model.shapes.get(0) == Shape { bounds, clearance: 12_250 }
  expect known.name_and_trade(0) == ("bolt#1".bytes, "steel".bytes)
}

test "comments, blank lines, tabs, CR LF and a byte-order mark are accepted" {
  (_, known) =
    reading.read_labeled("\u{feff}part a t {cube} 0\r\n\r\n  # note\r\n\tpart\tbø  t {cube} 0\r\n")
  expect known.count == 2 and known.find("a") == 0 and known.find("bø") == 1
}

test "a join exempts two parts only from each other" {
  model = reading.read_model(
    "join b a\npart a t {cube} 0\npart b t {cube} 0\npart c t {cube} 0\njoin b c\njoin c b"
  )
  expect model.judge(Pair.of_parts(0, 1)) is none
  expect model.judge(Pair.of_parts(1, 2)) is none
  expect model.judge(Pair.of_parts(0, 2)) == :overlap(10_000, 0)
}

test "a line of the wrong form is refused, with its number" {
  line = each("prat a t {cube} 0", "part a t {cube}", "part a t {cube} 0 0", "join a", "join a b c")
  expect refusal("# first\n\n{line}") == (3, :wrong_form(line_forms))
}

test "a comment can't hide parts behind a CR" {
  expect refusal("# note\rpart a t {cube} 0\r") == (1, :lone_carriage_return)
}

test "a number that can't be held exactly is refused" {
  word = each("x", "1,5", "nan", "0.0001", "10000000000.001", "-10000000000.001", "1e30")
  expect refusal("part a t 0 0 0 1 {word} 1 0") == (1, :bad_coordinate(word))
  expect refusal("part a t {cube} {word}") == (1, :bad_clearance(word))
}

test "the ends of the ranges" {
  expect refusal("part a t -10000000000 0 0 10000000000 0 0 1000000") is none
  expect refusal("part a t {cube} 1000000.001") == (1, :bad_clearance("1000000.001"))
  expect refusal("part a t {cube} -0.001") == (1, :bad_clearance("-0.001"))
  expect refusal("part a t 0 0 5 1 1 4 0") == (1, :inside_out("5", "4"))
}

test "names have to be printable, different and known" {
  expect refusal("part a\u{1b} t {cube} 0") == (1, :bad_name("a\u{1b}"))
  expect refusal("part a t\u{202e} {cube} 0") == (1, :bad_name("t\u{202e}"))
  expect refusal(concat(["part a", [0xff], " t {cube} 0"])) == (1, :not_text)
  expect refusal("part a t {cube} 0\npart a u {cube} 0") == (2, :repeated_part("a"))
  expect refusal("join a b\npart a t {cube} 0") == (1, :unknown_part("b"))
  expect refusal("part a t {cube} 0\njoin a a") == (2, :joined_to_itself("a"))
}

test "damaged input is read or refused, and never panics" (position: u16, new_byte: u8?) {
  var file = copy "# a\npart a t -1.5 0 0 1 1 1 2\npart b u {cube} 0\njoin a b\n".bytes
  index = Int(position) % file.size
  if new_byte is some(byte) { file[index] = byte } else { file.truncate(index) }
  _ = refusal(file)
}

fn as_plain(labeled: (Model, Labels)) -> plain_files.PlainModel {
  (model, known) = labeled
  var plain = plain_files.PlainModel { labels: [], shapes: [], joins: Set() }
  for part in 0..PartId(model.shapes.count) {
    (name, trade) = known.name_and_trade(part)
    plain.labels.push((name.utf8_lossy(), trade.utf8_lossy()))
    plain.shapes.push(model.shapes.get(part))
    for other in 0..PartId(model.shapes.count) {
      if model.joins.has(part, other) { plain.joins.add((Int(part), Int(other))) }
    }
  }

  plain
}

test "a file is read or refused just as it is a line at a time" (seed: u64) {
  var rng = random.new(seed)
  var file = plain_files.any_model_file(edit rng, 1 + rng.below(16))
  for damage_count in 0..4 {
    (piece_size, pieces_per_wave) = (1 + rng.below(2000), 1 + rng.below(3))
    expected = plain_files.read_model(file) catch bad {
      expect damage_count > 0
      _ = reading.read_labeled(file, piece_size, pieces_per_wave) catch found {
        expect found == bad
        plain_files.damage(edit rng, edit file)
        continue
      }

      panic("it accepted {bad}")
    }

    expect as_plain(reading.read_labeled(file, piece_size, pieces_per_wave)) == expected
    plain_files.damage(edit rng, edit file)
  }
}
