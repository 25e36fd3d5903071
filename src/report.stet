// The wording of what's printed.
import parallel
import ./clashes { Change, Clash, Marked }
import ./geometry { Severity }
import ./labels { Labels }
import ./model { PartId }

// How many lines a core words at a time.
const lines_per_job = 512
const usual_line_size = 128

// These return the text in pieces.
pub fn list<T: Plain>(labels: Labels, items: [T], mark: pure fn(T) -> Marked) -> List<List<u8>> {
  lines_for(
    labels,
    items,
    item => mark(item).clash,
    (edit out, item) => add_listed(edit out, labels, mark(item)),
  )
}

pub fn changes(labels: Labels, all: [Change]) -> List<List<u8>> {
  lines_for(
    labels,
    all,
    change => change.clash(),
    (edit out, change) => if not change.is_silent() { add_change(edit out, labels, change) },
  )
}

inline fn add_listed(edit out: List<u8>, labels: Labels, marked: Marked) {
  add_clash(edit out, labels, marked.clash)
  if marked.is_accepted { out.extend(", accepted") }
  out.push('\n')
}

inline fn add_change(edit out: List<u8>, labels: Labels, change: Change) {
  match change {
    :appeared(_) => out.extend("new      ")
    :altered(_, _) => out.extend("changed  ")
    :reopened(_, _) => out.extend("reopened ")
    :accepted(_, _) => out.extend("accepted ")
    :cleared(_) => out.extend("cleared  ")
  }

  match change {
    :appeared(clash) | :cleared(clash) => add_clash(edit out, labels, clash)
    :altered(clash, was) => add_comparison(edit out, labels, clash, was, is_rejudged: false)
    :reopened(clash, was) | :accepted(clash, was) =>
      add_comparison(edit out, labels, clash, was, is_rejudged: true)
  }

  out.push('\n')
}

// Adds the clash, and then the figures that were different. An overlap only tells of the room that
// it needs if it has just been reopened or accepted.
inline fn add_comparison(
  edit out: List<u8>,
  labels: Labels,
  clash: Clash,
  was: Severity,
  is_rejudged: Bool,
) {
  now = clash.severity
  tells_room = was.required() != now.required() and match (was, now) {
    (:too_close(_, _), :too_close(_, _)) => true
    (:overlap(_, _), :overlap(_, _)) => is_rejudged
    else => false
  }

  add_clash(edit out, labels, clash, tells_room)
  if was.gap() != now.gap() {
    out.extend(", was ")
    add_measure(edit out, was)
  }

  if tells_room { add_room(edit out, ", needed ", was.required()) }
}

inline fn add_room(edit out: List<u8>, words: Str, room: Size) {
  out.extend(words)
  add_millimeters(edit out, room)
  out.extend(" mm")
}

inline fn lines_for<T: Plain>(
  labels: Labels,
  items: [T],
  clash_of: pure fn(T) -> Clash,
  add_line: pure fn(edit List<u8>, T),
) -> List<List<u8>> {
  parallel.map(items.chunks(lines_per_job).list(), job => {
    for item in job {
      labels.prefetch(clash_of(item).pair.first)
      labels.prefetch(clash_of(item).pair.second)
    }

    var out = List<u8>()
    out.reserve(job.size * usual_line_size)
    for item in job { add_line(edit out, item) }

    out
  })
}

// How many clashes there are. The open ones are only counted with --accept.
pub data Counts { all: Int, open: Int? }

pub fn model_heading(part_count: Int, counts: Counts) -> Text {
  "Model: {counted_parts(part_count)}, {counted_clashes(counts.all)}{open_ending(counts)}\n"
}

pub fn round_heading(number: Int, moved_count: Int, counts: Counts) -> Text {
  (moved, left) = (counted_parts(moved_count), counted_clashes(counts.all))
  "\nRound {number}: {moved} moved, {left} now{open_ending(counts)}\n"
}

fn open_ending(counts: Counts) -> Text {
  if counts.open is some(count) { ", {count.with_commas()} open" } else { "" }
}

fn counted_parts(count: Int) -> Text { count.with_noun("part", "parts") }
fn counted_clashes(count: Int) -> Text { count.with_noun("clash", "clashes") }

// A pair that's too close always tells of the room that it needs.
fn add_clash(edit out: List<u8>, labels: Labels, clash: Clash, tells_room: Bool = false) {
  Clash { pair, severity } = clash
  if severity is :overlap(_, _) { out.extend("overlap    ") } else { out.extend("too close  ") }
  add_label(edit out, labels, pair.first)
  out.extend(" and ")
  add_label(edit out, labels, pair.second)
  out.extend(": ")
  add_measure(edit out, severity)
  if tells_room or severity is :too_close(_, _) {
    add_room(edit out, ", needs ", severity.required())
  }
}

inline fn add_label(edit out: List<u8>, labels: Labels, part: PartId) {
  (name, trade) = labels.name_and_trade(part)
  out.extend(name)
  out.extend(" (")
  out.extend(trade)
  out.push(')')
}

fn add_measure(edit out: List<u8>, severity: Severity) {
  match severity {
    :overlap(depth, _) => {
      add_millimeters(edit out, depth)
      out.extend(" mm deep")
    }
    :too_close(distance, _) => {
      add_millimeters(edit out, distance)
      out.extend(" mm apart")
    }
  }
}

// It has no trailing zeros.
inline fn add_millimeters(edit out: List<u8>, micrometers: Size) {
  out.extend_number(micrometers / 1000, 10)
  var rest = micrometers % 1000
  if rest != 0 { out.push('.') }
  while rest != 0 {
    out.push('0' + u8(rest / 100))
    rest = rest % 100 * 10
  }
}
