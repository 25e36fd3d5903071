import random
import ./acceptance { Gap }
import ./model { Pair }
import ./plain_files
import ./reading

type Outcome = (List<Round>, BadLine?)

fn plain_decision(names: [Text], a: Str, b: Str, gap: Gap?) -> Decision {
  first = names.find_where(known => known == a) else fail Problem.unknown_part(a)
  second = names.find_where(known => known == b) else fail Problem.unknown_part(b)
  if a == b { fail Problem.paired_with_itself(a) }
  Decision { pair: Pair.of_parts(PartId(first), PartId(second)), gap }
}

// The slow and obvious way, a line at a time.
fn plain_read(names: [Text], file: [u8], is_accepting: Bool) -> Outcome {
  var rounds = List<Round>(), round = List<(PartId, Bounds)>(), words = List<Str>()
  var decisions = List<Decision>(), clearances = List<(PartId, Clearance)>()
  for index, line in file.split('\n').list() {
    // What follows the last LF isn't a blank line, but the end of the file ends a round too.
    if line.trim().is_empty() and round.size + decisions.size + clearances.size > 0 {
      rounds.push(reading.round_of(round.take(), decisions.take(), clearances.take()))
    }

    {
      lines.split(line, edit words)
      match words {
        [] => {}
        ["move", name, _, _, _, _, _, _] => {
          part = names.find_where(known => known == name) else fail Problem.unknown_part(name)
          round.push((PartId(part), lines.bounds(words[2..])))
        }
        ["clearance", name, length] => {
          part =
            PartId(names.find_where(known => known == name) else fail Problem.unknown_part(name))
          clearances.retain(earlier => earlier.0 != part)
          clearances.push((part, lines.clearance(length)))
        }
        ["clearance", ..] => fail Problem.wrong_form(clearance_form)
        ["accept", a, b, length, side] if is_accepting and (side == "apart" or side == "deep") => {
          gap = lines.allowance(length) * if side == "deep" { -1 } else { 1 }
          decisions.push(plain_decision(names, a, b, gap))
        }
        ["revoke", a, b] if is_accepting => decisions.push(plain_decision(names, a, b, none))
        else =>
          fail Problem.wrong_form(if is_accepting { accepting_line_forms } else { line_forms })
      }
    } catch problem {
      return (rounds, BadLine { number: index + 1, problem })
    }
  }

  if round.size + decisions.size + clearances.size > 0 {
    rounds.push(reading.round_of(round, decisions, clearances))
  }

  (rounds, none)
}

fn read_in_pieces(known: Labels, file: [u8], piece_size: Int, is_accepting: Bool) -> Outcome {
  var survey = Survey.new(), rounds = List<Round>()
  for piece in pieces.cut(file, piece_size) {
    bad = survey.add([parse(known, piece, is_accepting)], edit rounds)
    if bad is not none { return (rounds, bad) }
  }

  survey.end_round(edit rounds)
  (rounds, none)
}

fn any_decision_words(edit rng: random.Rng, names: [Text]) -> List<Text> {
  first = rng.below(names.size)
  (a, b) = (names[first], names[(first + 1 + rng.below(names.size - 1)) % names.size])
  match rng.below(3) {
    0 => ["revoke", a, b]
    1 => ["accept", a, b, plain_files.any_length(edit rng, 6), "apart"]
    else => ["accept", a, b, plain_files.any_length(edit rng, 6), "deep"]
  }
}

test "a survey is read or refused just as it is a line at a time" (seed: u64) {
  var rng = random.new(seed), file = List<u8>()
  is_accepting = each(false, true)
  names = List.filled_by(12, plain_files.name_for)
  (_, known) = reading.read_labeled(names.map(name => "part {name} t 0 0 0 1 1 1 0\n").join(""))
  for _ in 0..rng.below(20) {
    start: List<Text> = ["move", names[rng.below(names.size)]]
    words: List<Text> = if rng.below(3) == 0 {
      ["clearance", start[1], plain_files.any_length(edit rng, 6)]
    } else if is_accepting and rng.below(2) == 0 {
      any_decision_words(edit rng, names)
    } else {
      start + plain_files.any_corners(edit rng)
    }

    file.extend(plain_files.any_layout(edit rng, words))
    while rng.below(4) == 0 {
      file.extend(if rng.below(2) == 0 { "\n" } else { " \r\n" })
    }
  }

  for damage_count in 0..4 {
    expected = plain_read(names, file, is_accepting)
    expect damage_count > 0 or expected.1 is none
    expect read_in_pieces(known, file, 1 + rng.below(2000), is_accepting) == expected
    plain_files.damage(edit rng, edit file)
  }
}
