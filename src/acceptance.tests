import ./reading

// Parts 0 and 1 need 150 between them, and the others nothing. Lengths are in micrometers.
fn four_parts() -> Shapes {
  clearances = ["0.05", "0.15", "0", "0"]
  file = List.filled_by(4, n => "part p{n} t 0 0 0 1 1 1 {clearances[n]}\n").join("")
  reading.read_model(file).shapes
}

fn Acceptance.leaves(self, a: u32, b: u32, severity: Severity) -> Bool {
  @is_open(four_parts(), Clash { pair: Pair.of_parts(a, b), severity })
}

fn within(site: Clearance) -> Acceptance { Acceptance.new(Tolerances.new(site, [])) }

fn decision(a: u32, b: u32, gap: Gap?) -> Decision { Decision { pair: Pair.of_parts(a, b), gap } }

test "a tolerance is taken from the room that's needed, and not from the depth alone" {
  expect not within(5).leaves(2, 3, :overlap(5)) and within(5).leaves(2, 3, :overlap(6))
  expect not within(5).leaves(0, 1, :too_close(145, 150))
  expect within(5).leaves(0, 1, :too_close(144, 150))
  expect within(5).leaves(0, 1, :overlap(2))
  expect not within(152).leaves(0, 1, :overlap(2))
}

test "two trades' tolerance replaces the site's, even if it's smaller" {
  var tolerances = Tolerances.new(10, [7, 7, 4, 9])
  tolerances.set(9, 4, 20)
  tolerances.set(4, 9, 1)
  tolerances.set(7, 7, 30)
  expect [(0, 1), (2, 3), (1, 2)].map(
    ((a, b)) => tolerances.for_pair(Pair.of_parts(u32(a), u32(b)))
  ) == [30, 1, 10]
}

test "a sign-off only lowers its own pair's limit, until it's replaced or revoked" {
  var acceptance = within(5)
  acceptance.decide([decision(0, 1, -100), decision(1, 0, -20), decision(2, 3, 40)])
  expect not acceptance.leaves(0, 1, :overlap(25)) and acceptance.leaves(0, 1, :overlap(26))
  expect acceptance.leaves(0, 2, :overlap(25))
  expect not acceptance.leaves(2, 3, :overlap(5))

  acceptance.decide([decision(0, 1, none), decision(0, 3, none)])
  expect acceptance.leaves(0, 1, :too_close(144, 150))
}

test "the largest allowances don't excuse the deepest overlap" {
  var acceptance = within(max_clearance)
  acceptance.decide([decision(2, 3, -max_clearance)])
  expect not acceptance.leaves(2, 3, :overlap(2 * max_clearance))
  expect acceptance.leaves(2, 3, :overlap(2 * geometry.max_coordinate))
}

test "the open clashes keep their order" {
  found = List.filled_by(9, n => Clash { pair: Pair.of_parts(2, 3), severity: :overlap(9 - n) })
  expect within(5).open_among(four_parts(), found) == found[..4]
}
