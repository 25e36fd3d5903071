// Lengths are in micrometers.
fn Acceptance.leaves(self, a: u32, b: u32, severity: Severity) -> Bool {
  @is_open(Clash { pair: Pair.of_parts(a, b), severity })
}

fn within(site: Clearance) -> Acceptance { Acceptance.new(Tolerances.new(site, [])) }

fn ruling(a: u32, b: u32, gap: Gap?) -> Ruling {
  Ruling {
    pair: Pair.of_parts(a, b),
    sign_off: gap.map(signed => SignOff { gap: signed, room: 150 }),
  }
}

test "a tolerance is taken from the room that's needed, and not from the depth alone" {
  expect not within(5).leaves(2, 3, :overlap(5, 0)) and within(5).leaves(2, 3, :overlap(6, 0))
  expect not within(5).leaves(0, 1, :too_close(145, 150))
  expect within(5).leaves(0, 1, :too_close(144, 150))
  expect within(5).leaves(0, 1, :overlap(2, 150))
  expect not within(152).leaves(0, 1, :overlap(2, 150))
}

test "two trades' tolerance replaces the site's, even if it's smaller" {
  var tolerances = Tolerances.new(10, [7, 7, 4, 9])
  tolerances.set(9, 4, 20)
  tolerances.set(4, 9, 1)
  tolerances.set(7, 7, 30)
  expect [(0, 1), (2, 3), (1, 2)].map(
    ((a, b)) => tolerances.for_pair(Pair.of_parts(u32(a), u32(b)))
  ) == [30, 1, 10]
}

test "a sign-off only lowers its own pair's limit, until it's replaced or revoked" {
  var acceptance = within(5)
  acceptance.apply_rulings([ruling(0, 1, -100), ruling(1, 0, -20), ruling(2, 3, 40)])
  expect not acceptance.leaves(0, 1, :overlap(25, 150))
    and acceptance.leaves(0, 1, :overlap(26, 150))
  expect acceptance.leaves(0, 2, :overlap(25, 50))
  expect not acceptance.leaves(2, 3, :overlap(5, 0))

  acceptance.apply_rulings([ruling(0, 1, none), ruling(0, 3, none)])
  expect acceptance.leaves(0, 1, :too_close(144, 150))
}

test "a pair that needs more room than it was signed off for keeps its usual tolerance" {
  var acceptance = within(5)
  acceptance.apply_rulings([ruling(0, 1, 120)])
  expect not acceptance.leaves(0, 1, :too_close(115, 150))
  expect acceptance.leaves(0, 1, :too_close(145, 151))
  expect not acceptance.leaves(0, 1, :too_close(146, 151))
}

test "the largest allowances don't excuse the deepest overlap" {
  var acceptance = within(max_clearance)
  acceptance.apply_rulings([ruling(2, 3, -max_clearance)])
  expect not acceptance.leaves(2, 3, :overlap(2 * max_clearance, 0))
  expect acceptance.leaves(2, 3, :overlap(2 * geometry.max_coordinate, 0))
}

test "the open clashes keep their order" {
  found = List.filled_by(9, n => Clash { pair: Pair.of_parts(2, 3), severity: :overlap(9 - n, 0) })
  expect within(5).open_among(found) == found[..4]
}
