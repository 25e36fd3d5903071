import random
import ./clashes { Clash }
import ./model { Pair }
import ./plain_files
import ./reading

// There are more trades than have a code, and some are too long for one.
const part_count = 20

fn trade_of(part: Int) -> Text { plain_files.name_for(part % 18) }

fn model_file() -> Text {
  List.filled_by(part_count, n => "part p{n} {trade_of(n)} 0 0 0 1 1 1 0\n").join("")
}

// Returns how deep the two may be and still be accepted, in millimeters.
fn allowed_depth(file: Str, a: PartId, b: PartId) -> Int {
  // In small pieces, a trade that was seen in an earlier one may be stored as its code.
  (model, known) = reading.read_labeled(model_file(), 1, 1)
  accepting = reading.read_acceptance(model, known, file, each(1, 40, 1000))
  var depth = 0
  pair = Pair.of_parts(a, b)
  while not accepting.is_open(Clash { pair, severity: :overlap(1000 * (depth + 1), 0) }) {
    depth += 1
  }

  depth
}

fn refusal(file: [u8], piece_size: Int) -> BadLine? {
  (model, known) = reading.read_labeled(model_file())
  _ = reading.read_acceptance(model, known, file, piece_size) catch fault { return fault.line }

  none
}

test "with no lines, nothing is accepted" { expect allowed_depth(each("", "# no\n\n"), 0, 1) == 0 }

test "a later line replaces an earlier one about the same thing" {
  (file, depth): (Text, Int) = each(
    ("tolerance 9\r\n\r\ntolerance 4\n# done", 4),
    ("accept p0 p1 9 deep\n  accept\tp1 p0 3e0 deep", 3),
    ("accept p0 p1 9 deep\nrevoke p1 p0\nrevoke p0 p1\ntolerance 1\n", 1),
    ("revoke p0 p1\naccept p0 p1 9 deep\nrevoke p0 p2\ntolerance 1\n", 10),
    ("accept p0 p1 9 deep\naccept p0 p1 9 apart\n", 0),
    ("tolerance 0 {trade_of(1)} 7\ntolerance {trade_of(1)} 0 2\ntolerance 5\n", 2),
  )
  expect allowed_depth(file, 0, 1) == depth
}

test "a tolerance is for just its two trades, however they're stored" (seed: u64) {
  var rng = random.new(seed)
  (a, b, c) = (rng.below(part_count), rng.below(part_count), rng.below(part_count))
  if a == b { return }
  file = "tolerance 1\ntolerance {trade_of(a)} {trade_of(c)} 3\n"
  expect allowed_depth(file, PartId(a), PartId(b)) == if b % 18 == c % 18 { 3 } else { 1 }
}

test "the first bad line is named, whatever follows it" {
  (line, problem): (Text, Problem) = each(
    ("tolerance", :wrong_form(line_forms)),
    ("tolerance 0 5", :wrong_form(line_forms)),
    ("accept p0 p1 5", :wrong_form(line_forms)),
    ("accept p0 p1 5 wide", :wrong_form(line_forms)),
    ("revoke p0 p1 5", :wrong_form(line_forms)),
    ("move p0 0 0 0 1 1 1", :wrong_form(line_forms)),
    ("tolerance -1", :bad_allowance("-1")),
    ("tolerance 0 0 0.0001", :bad_allowance("0.0001")),
    ("accept p0 p1 1000000.001 deep", :bad_allowance("1000000.001")),
    ("tolerance 0 p1 5", :unknown_trade("p1")),
    ("tolerance Steel 0 5", :unknown_trade("Steel")),
    ("accept p0 q 5 deep", :unknown_part("q")),
    ("revoke q p0", :unknown_part("q")),
    ("accept p0 p0 5 apart", :paired_with_itself("p0")),
    ("revoke p0 p0", :paired_with_itself("p0")),
    ("# a\rtolerance 5", :lone_carriage_return),
  )
  after = each("", "\ntolerance 0 nope 1\n", "\nrevoke p0 nope\n", "\nnope\n")
  file = "tolerance 0 0 1\n\n# note\naccept p0 p1 1 deep\n{line}{after}"
  expect refusal(file, each(1, 30, 1000)) == BadLine { number: 5, problem }
}
