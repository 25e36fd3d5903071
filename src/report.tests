import ./lines { Millimeters }

test "a length is printed as a Decimal would be" (whole: u32, thousandths: u16) {
  micrometers = Int(whole) * 1000 + thousandths % 1000
  var out = List<u8>()
  add_millimeters(edit out, micrometers)
  expect out == Millimeters.units(micrometers).text().without_trailing_zeros().bytes
}
