// The slow and obvious way to read a model, a line at a time, and untidy files to try it on. It
// shares the rules for single words with the program, and nothing else.
import random
import ./geometry { Shape }
import ./lines { BadLine, Problem }
import ./model_file { line_forms }

pub data PlainModel { labels: List<(Text, Text)>, shapes: List<Shape>, joins: Set<(Int, Int)> }

pub fn PlainModel.id_of(self, name: Str) -> Int {
  @labels.find_where(label => label.0 == name) else fail Problem.unknown_part(name)
}

pub fn read_model(file: [u8]) -> PlainModel {
  var model = PlainModel { labels: [], shapes: [], joins: Set() }
  var joins = List<(Int, Str, Str)>(), words = List<Str>(), number = 0
  for line in (file.strip_prefix("\u{feff}") else file).split('\n') {
    number += 1
    {
      lines.split(line, edit words)
      match words {
        [] => {}
        ["part", name, trade, _, _, _, _, _, _, clearance] => {
          shape = Shape { bounds: lines.bounds(words[3..9]), clearance: lines.clearance(clearance) }
          lines.check_name(name)
          lines.check_name(trade)
          if model.labels.any(label => label.0 == name) { fail Problem.repeated_part(name) }
          model.shapes.push(shape)
          model.labels.push((name, trade))
        }
        ["join", a, b] => joins.push((number, a, b))
        else => fail Problem.wrong_form(line_forms)
      }
    } catch problem {
      fail BadLine { number, problem }
    }
  }

  for (line_number, a, b) in joins {
    {
      (a_id, b_id) = (model.id_of(a), model.id_of(b))
      if a_id == b_id { fail Problem.joined_to_itself(a) }
      model.joins.extend([(a_id, b_id), (b_id, a_id)])
    } catch problem {
      fail BadLine { number: line_number, problem }
    }
  }

  model
}

fn one_of(edit rng: random.Rng, choices: [Str]) -> Text { choices[rng.below(choices.size)] }

// Each number has its own name, and their lengths vary.
pub fn name_for(number: Int) -> Text {
  (start, length) = (if number % 11 == 10 { "ø" } else { "" }, (number * 7 % 80) >> (number % 3))
  "{start}{"block-floor-bolt-".repeat(5)[..length]}{number}"
}

// Returns a length of up to that many whole digits, which may be written in any way.
pub fn any_length(edit rng: random.Rng, max_digits: Int) -> Text {
  var text = "{rng.below(10.pow(1 + rng.below(max_digits)))}"
  places = rng.below(4)
  if places > 0 { text.add(".{rng.below(10.pow(places)).zero_pad(places)}") }
  match rng.below(60) {
    0 => "+{text}"
    1 => "{"0".repeat(rng.below(20))}{text}"
    2 => if places == 0 { "{text}." } else { "{text}000" }
    3 => if places == 0 { "{text}e-3" } else { ".5" }
    else => text
  }
}

pub fn any_corners(edit rng: random.Rng) -> List<Text> {
  var lows = List<Text>(), highs = List<Text>()
  for _ in 0..3 {
    ends = List
      .filled_by(2, _ => {
        length = any_length(edit rng, 10)
        if rng.below(3) == 0 { "-{length.trim_prefix("+")}" } else { length }
      })
      .sorted_by(end => end.to_float() else 0.0)
    lows.push(ends[0])
    highs.push(ends[1])
  }

  lows + highs
}

// Most lines are spaced in the usual way.
pub fn any_layout(edit rng: random.Rng, words: [Text]) -> Text {
  var line = if rng.below(30) == 0 { one_of(edit rng, [" ", "# a comment\n", "\t"]) } else { "" }
  for at, word in words {
    if at > 0 {
      line.add(if rng.below(60) == 0 { one_of(edit rng, ["  ", "\t", "\u{c}"]) } else { " " })
    }

    line.add(word)
  }

  line + one_of(edit rng, ["\n", "\n", "\n", "\n", "\r\n", "\r\n", " \n"])
}

pub fn any_model_file(edit rng: random.Rng, part_count: Int) -> List<u8> {
  var file = ""
  for part in 0..part_count {
    label: List<Text> = [
      "part",
      name_for(part),
      one_of(edit rng, ["t", "fixings", "fire-protection"]),
    ]
    file.add(any_layout(edit rng, label + any_corners(edit rng) + [any_length(edit rng, 6)]))
    for _ in 0..rng.below(3) {
      (a, b) = (rng.below(part_count), rng.below(part_count))
      if a != b {
        file.add(any_layout(edit rng, ["join", name_for(a), name_for(b)]))
      }
    }

    if rng.below(20) == 0 { file.add("\n") }
  }

  file.into_bytes()
}

// Changes, adds or drops a byte, or repeats a line.
pub fn damage(edit rng: random.Rng, edit file: List<u8>) {
  if file.is_empty() { return }
  at = rng.below(file.size)
  likely = "0189/:.-+e #\t\r\n\u{0}\u{7f}".bytes
  byte = if rng.below(5) == 0 { u8(rng.below(256)) } else { likely[rng.below(likely.size)] }
  match rng.below(7) {
    0 | 1 => file[at] = byte
    2 | 3 => file.insert(at, byte)
    4 | 5 => _ = file.remove(at)
    else => {
      all_lines = file.split_inclusive('\n')
      line = copy all_lines[rng.below(all_lines.size)]
      start = at + file[at..].find_or_end('\n')
      file.replace_range(start, start, concat(["\n", line]))
    }
  }
}
