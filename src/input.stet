// Reads a file or a stream a wave at a time, so that it's never all in memory.
import cores
import io
import parallel
import ./pieces { Piece }

// A piece fits in a core's cache, with what's made from it.
const usual_piece_size = 1 << 18

// The cores wait for each other after each wave, so long ones are quicker. But a survey is read
// when the most memory is in use, and a stream's wave is held twice over.
const pieces_per_long_wave = 128
const pieces_per_short_wave = 32

// A survey is read promptly, so that its rounds can be answered as they arrive. Nothing can be said
// of any other file until it ends, so those are read in bulk.
pub type Pace = in_bulk | promptly

// How far a piece is first read past its share of the file, to find the end of its last line.
const overhang = 1024

// Each core reads its own pieces of a file. A stream has to be read in order.
type Source = file(io.File) | stream(io.Reader)

pub type Input {
  source: Source,
  piece_size: Size where it >= 4,
  // It's none for a pipe or a terminal.
  pub readonly size: Size?,
  // How many bytes have been handled.
  position: Int,
}

// The path is none for standard input.
pub fn Input.open(path: Path?, piece_size: Size = usual_piece_size) -> Input {
  file = match path {
    some(named) => io.open(named)
    none => return Input.of_stream(io.stdin(), piece_size)
  }

  stat = file.stat()
  if stat.kind is not :file or stat.size <= piece_size {
    return Input.of_stream(file.into_reader(), piece_size)
  }

  Input { source: :file(file), piece_size, size: stat.size, position: 0 }
}

fn Input.of_stream(take reader: io.Reader, piece_size: Size) -> Input {
  size = reader.size()
  Input { source: :stream(reader), piece_size, size, position: 0 }
}

// Parses the next wave's pieces, or returns none at the end. To read promptly, it only waits for a
// pipe until one line has arrived.
pub fn Input.next<R: Copy + Owned>(
  edit self,
  pace: Pace,
  parse: pure fn(take Piece) -> R,
) -> List<R>? {
  (start, piece_size) = (@position, @piece_size)
  is_long = pace is :in_bulk and @source is :file(_)
  wave_size = piece_size * if is_long { pieces_per_long_wave } else { pieces_per_short_wave }
  match edit @source {
    :file(file) => {
      size = @size else panic("a file has a size")
      if start == size { return none }
      @position = min(start + wave_size, size)
      shares = List.filled_by((@position - start).ceil_div(piece_size), k => start + k * piece_size)
      cores.map(shares, from => parse(read_piece(file, size, from, min(from + piece_size, size))))
    }
    :stream(reader) => {
      size = fill_with_lines(
        edit reader,
        if pace is :promptly and @size is none { 1 } else { wave_size },
      )
      if size == 0 { return none }
      text = reader.buffered()[..size]
      wave = pieces.cut(text[if start == 0 { pieces.mark_size(text) } else { 0 }..], piece_size)
      reader.skip(size)
      @position += size
      parallel.map(wave, piece => parse(piece))
    }
  }
}

// Returns the lines that start between two places in a file.
fn read_piece(file: io.File, file_size: Int, from: Int, to: Int) -> Piece {
  // The byte before says whether a line starts at `from`.
  first = max(from - 1, 0)
  var bytes = read_range(file, first, min(to + overhang, file_size))
  start = if from == 0 { pieces.mark_size(bytes) } else { pieces.line_end(bytes, 0) }
  if start >= to - first { return Piece { bytes: [], start: 0, end: 0 } }

  var searched = to - first - 1
  while not bytes[searched..].has('\n') and first + bytes.size < file_size {
    searched = bytes.size
    bytes.append(read_range(file, first + searched, min(first + 2 * searched, file_size)))
  }

  end = pieces.line_end(bytes, searched)
  Piece { bytes, start, end }
}

// It fails as an io.Reader does if the file has become shorter.
fn read_range(file: io.File, from: Int, to: Int) -> List<u8> {
  file.read_exact(from, to - from) else fail file.error(:busy)
}

// Reads at least that many bytes and a whole line, unless the input ends first, and returns how
// many of the buffered bytes are whole lines.
fn fill_with_lines(edit reader: io.Reader, at_least: Int) -> Int {
  var wanted = at_least, searched = 0
  loop {
    size = reader.fill(wanted)
    if size < wanted { return size }
    if reader.buffered()[searched..].find_last('\n') is some(at) { return searched + at + 1 }
    (wanted, searched) = (size + 1, size)
  }
}
