import ./lines { Millimeters }
import ./model { Pair }
import ./reading

test "a length is printed as a Decimal would be" (whole: u32, thousandths: u16) {
  micrometers = Int(whole) * 1000 + thousandths % 1000
  var out = List<u8>()
  add_millimeters(edit out, micrometers)
  expect out == Millimeters.units(micrometers).text().without_trailing_zeros().bytes
}

fn worded(change: Change) -> Text {
  (_, labels) = reading.read_labeled("part a t 0 0 0 1 1 1 0\npart b t 0 0 0 1 1 1 0")
  changes(labels, [change]).flatten().utf8_lossy()
}

fn clash_of(severity: Severity) -> Clash { Clash { pair: Pair.of_parts(0, 1), severity } }

test "a change ends with just the figures that differ" {
  (was, ending): (Severity, Text) = each(
    (:too_close(2000, 5000), ""),
    (:too_close(2001, 5000), ", was 2.001 mm apart"),
    (:too_close(2000, 4999), ", needed 4.999 mm"),
    (:too_close(0, 6000), ", was 0 mm apart, needed 6 mm"),
    (:overlap(2000, 6000), ", was 2 mm deep"),
  )
  expect worded(:reopened(clash_of(:too_close(2000, 5000)), was))
    == "reopened too close  a (t) and b (t): 2 mm apart, needs 5 mm{ending}\n"
}

test "an overlap hasn't changed unless its depth has" {
  (now, line) = (clash_of(:overlap(2000, 5000)), "overlap    a (t) and b (t): 2 mm deep")
  expect worded(:altered(now, :overlap(2000, 0))) == ""
  expect worded(:reopened(now, :overlap(2000, 0))) == "reopened {line}, needs 5 mm, needed 0 mm\n"
  expect worded(:reopened(now, :too_close(2000, 6000))) == "reopened {line}, was 2 mm apart\n"
  expect worded(:altered(now, :overlap(2001, 0))) == "changed  {line}, was 2.001 mm deep\n"
  expect worded(:altered(now, :too_close(2000, 6000))) == "changed  {line}, was 2 mm apart\n"
}

// Otherwise a line would give no reason, and read as if a sign-off had been given or revoked.
test "a clash that's reopened or accepted only reads as unchanged if it is" {
  severities: List<Severity> = [
    :overlap(1, 0),
    :overlap(1, 5),
    :overlap(2, 5),
    :too_close(1, 5),
    :too_close(1, 6),
    :too_close(2, 6),
  ]
  (was, now) = (severities[each(0..6)], severities[each(0..6)])
  clash = clash_of(now)
  expect (worded(:reopened(clash, was)) == worded(:reopened(clash, now))) == (was == now)
  expect (worded(:accepted(clash, was)) == worded(:accepted(clash, now))) == (was == now)
}
