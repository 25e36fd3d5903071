// Input is handled in pieces of whole lines, one to a core, and a wave of pieces at a time.

// Its own lines are from `start` to `end`. The bytes may go on, which lets a scan read ahead.
pub data Piece { bytes: List<u8>, start: Int, end: Int } where 0 <= start <= end <= bytes.size

// Returns how many bytes of a file's start are a byte-order mark.
pub fn mark_size(file: [u8]) -> Size {
  if file.starts_with("\u{feff}") { 3 } else { 0 }
}

// Returns where the line that `at` is in ends, after its LF if it has one.
pub fn line_end(text: [u8], at: Int) -> Int {
  min(at + text[at..].find_or_end('\n') + 1, text.size)
}

// Cuts whole lines into pieces of about that size.
pub fn cut(text: [u8], piece_size: Int) -> List<Piece> {
  require piece_size > 0

  var found = List<Piece>(), start = 0
  while start < text.size {
    end = line_end(text, min(start + piece_size, text.size) - 1)
    found.push(Piece { bytes: copy text[start..end], start: 0, end: end - start })
    start = end
  }

  found
}

// Returns how many lines end between two places.
pub fn Piece.count_lines(self, from: Int, to: Int) -> Int {
  @bytes[from..to].count(byte => byte == '\n')
}
