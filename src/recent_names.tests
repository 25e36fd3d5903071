test "a name is never given another's value" (names: List<(u8, u8)>) {
  var recent = RecentNames.new(), seen = List<Text>()
  for (length, place) in names {
    // Names of one length differ in one place, and a NUL mustn't be taken for padding.
    size = Int(length) % 28
    at = Int(place) % (size + 1)
    name = "{"\u{0}".repeat(at)}b{"\u{0}".repeat(size - at)}"
    value = recent.get_or_put(name, u32(seen.size))
    seen.push(name)
    expect seen[value] == name
    expect recent.get_or_put(name, 1_000_000) == if name.size <= 24 { value } else { 1_000_000 }
  }
}
