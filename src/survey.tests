import random
import ./plain_files
import ./reading

type Outcome = (List<Round>, BadLine?)

// The slow and obvious way, a line at a time.
fn plain_read(names: [Text], file: [u8]) -> Outcome {
  var rounds = List<Round>(), round = List<(PartId, Bounds)>(), words = List<Str>()
  for index, line in file.split('\n').list() {
    // What follows the last LF isn't a blank line, but the end of the file ends a round too.
    if line.trim().is_empty() and not round.is_empty() {
      rounds.push(reading.round_of(round.take()))
    }

    {
      lines.split(line, edit words)
      match words {
        [] => {}
        ["move", name, _, _, _, _, _, _] => {
          part = names.find_where(known => known == name) else fail Problem.unknown_part(name)
          round.push((PartId(part), lines.bounds(words[2..])))
        }
        else => fail Problem.wrong_form(line_form)
      }
    } catch problem {
      return (rounds, BadLine { number: index + 1, problem })
    }
  }

  if not round.is_empty() { rounds.push(reading.round_of(round)) }
  (rounds, none)
}

fn read_in_pieces(known: Labels, file: [u8], piece_size: Int) -> Outcome {
  var survey = Survey.new(), rounds = List<Round>()
  for piece in pieces.cut(file, piece_size) {
    bad = survey.add([parse(known, piece)], edit rounds)
    if bad is not none { return (rounds, bad) }
  }

  survey.end_round(edit rounds)
  (rounds, none)
}

test "a survey is read or refused just as it is a line at a time" (seed: u64) {
  var rng = random.new(seed), file = List<u8>()
  names = List.filled_by(12, plain_files.name_for)
  (_, known) = reading.read_labeled(names.map(name => "part {name} t 0 0 0 1 1 1 0\n").join(""))
  for _ in 0..rng.below(20) {
    start: List<Text> = ["move", names[rng.below(names.size)]]
    file.extend(plain_files.any_layout(edit rng, start + plain_files.any_corners(edit rng)))
    while rng.below(4) == 0 {
      file.extend(if rng.below(2) == 0 { "\n" } else { " \r\n" })
    }
  }

  for damage_count in 0..4 {
    expected = plain_read(names, file)
    expect damage_count > 0 or expected.1 is none
    expect read_in_pieces(known, file, 1 + rng.below(2000)) == expected
    plain_files.damage(edit rng, edit file)
  }
}
