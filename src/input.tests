import system { FakeDisk, FakeStdin }

with Fs, Disk, FileInfo, FileControl = FakeDisk.new()

fn read_pieces(take input: Input, pace: Pace) -> List<List<u8>> {
  var found = List<List<u8>>()
  while input.next(pace, piece => copy piece.bytes[piece.start..piece.end]) is some(wave) {
    found.append(wave)
  }

  found.filter(piece => not piece.is_empty())
}

test "pieces are whole lines, and add up to the input" (
  lengths: List<u8>,
  last_length: u8,
  has_mark: Bool,
  size: u8,
  pace: Pace,
) {
  // Some lines are longer than a wave, and than the overhang.
  lines = lengths.map(length => "{"x".repeat(if length > 250 { 3000 } else { length % 20 })}\n")
  text = lines.join("") + "y".repeat(last_length % 20)
  contents = if has_mark { "\u{feff}{text}" } else { text }
  Fs.files["file"] = copy contents.bytes
  with Stdin = FakeStdin.new(contents) {
    path: Path? = if each(true, false) { "file" } else { none }
    found = read_pieces(Input.open(path, 4 + size % 30), pace)
    expect found.flatten() == text.bytes
    expect found.first_items(max(found.size - 1, 0)).all(piece => piece.ends_with("\n"))
  }
}

test "a file that becomes shorter isn't taken for a whole one" with Stdin = FakeStdin.new([]) {
  Fs.files["file"] = copy "line\n".repeat(100).bytes
  input = Input.open("file", 8)
  io.open_to_write("file").resize(250)
  expect read_pieces(input, :in_bulk) fails io.Error { reason: :busy, .. }
}
