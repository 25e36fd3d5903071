// The wording of what's printed.
import io
import ./clashes { Change, Clash }
import ./geometry { Severity }
import ./lines { Millimeters }
import ./model { Model }

pub fn write_list(model: Model, clashes: [Clash], add: fn([u8]) fails io.Error) {
  var line = ""
  for clash in clashes {
    line.clear()
    add_clash(edit line, model, clash)
    line.push('\n')
    add(line)
  }
}

pub fn write_changes(model: Model, changes: [Change], add: fn([u8]) fails io.Error) {
  var line = ""
  for change in changes {
    line.clear()
    line.add(match change {
      :appeared(_) => "new      "
      :altered(_, _) => "changed  "
      :cleared(_) => "cleared  "
    })

    add_clash(edit line, model, change.clash())
    if change is :altered(_, was) {
      line.add(", was ")
      add_measure(edit line, was)
    }

    line.push('\n')
    add(line)
  }
}

pub fn model_heading(model: Model, clash_count: Int) -> Text {
  "Model: {counted_parts(model.shapes.count)}, {counted_clashes(clash_count)}\n"
}

pub fn round_heading(number: Int, moved_count: Int, clash_count: Int) -> Text {
  "\nRound {number}: {counted_parts(moved_count)} moved, {counted_clashes(clash_count)} now\n"
}

fn counted_parts(count: Int) -> Text { count.with_noun("part", "parts") }
fn counted_clashes(count: Int) -> Text { count.with_noun("clash", "clashes") }

fn add_clash(edit line: Text, model: Model, clash: Clash) {
  Clash { pair, severity } = clash
  (first, first_trade) = model.labels.name_and_trade(pair.first)
  (second, second_trade) = model.labels.name_and_trade(pair.second)
  line.add(if severity is :overlap(_) { "overlap    " } else { "too close  " })
  line.add(
    concat([first, " (", first_trade, ") and ", second, " (", second_trade, "): "]).utf8_lossy()
  )
  add_measure(edit line, severity)
  if severity is :too_close(_, required) { line.add(", needs {millimeters(required)} mm") }
}

fn add_measure(edit line: Text, severity: Severity) {
  match severity {
    :overlap(depth) => line.add("{millimeters(depth)} mm deep")
    :too_close(distance, _) => line.add("{millimeters(distance)} mm apart")
  }
}

fn millimeters(micrometers: Int) -> Text {
  Millimeters.units(micrometers).text().without_trailing_zeros()
}
