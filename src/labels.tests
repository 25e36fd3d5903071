fn piece_of(names: [Text]) -> NewLabels {
  var piece = NewLabels.new(0, Trades.new())
  for name in names {
    label = "{name} trade-of-{name}"
    piece.push("({label})", Word { start: 1, end: 1 + label.size }, 1 + name.size)
  }

  piece
}

fn find_together(labels: Labels, names: [Text]) -> List<PartId> {
  var text = "", words = List<Word>()
  for name in names {
    words.push(Word { start: text.size, end: text.size + name.size })
    text.add(name)
  }

  labels.find_all(text, words)
}

// Names of every length up to 40, which differ in one place.
fn name_from(length: u8, place: u8) -> Text {
  size = Int(length) % 40
  at = Int(place) % (size + 1)
  "{"a".repeat(at)}b{"a".repeat(size - at)}"
}

test "it finds what a list of the names would" (added: List<(u8, u8)>, others: List<(u8, u8)>) {
  var labels = Labels.new(0, 0)
  names = added.map(((length, place)) => name_from(length, place))
  pieces = names.chunks(3).map(piece_of)
  repeated =
    List.filled_by(names.size, index => index).first_where(at => names[..at].has(names[at]))
  labels.append(pieces)
  expect labels.index().map(part => Int(part)) == repeated
  if repeated is not none { return }

  asked = names + others.map(((length, place)) => name_from(length, place))
  expect find_together(labels, asked) == asked.map(name => PartId(names.find(name) else unknown))
  for part, name in names {
    expect labels.name_and_trade(PartId(part)) == (name.bytes, "trade-of-{name}".bytes)
  }
}

test "the index grows, and full buckets spill over" {
  var labels = Labels.new(0, 0)
  names = List.filled_by(6000, n => "level-{n % 10}-bolt-{n}")
  var has_spilled = false
  for wave in names.chunks(1500) {
    labels.append(wave.chunks(200).map(piece_of))
    expect labels.index() is none
    expect find_together(labels, names[..labels.count])
      == List.filled_by(labels.count, n => PartId(n))
    has_spilled =
      has_spilled or labels.shards.any(shard => shard.buckets.any(bucket => bucket[15] != 0))
  }

  expect has_spilled
  expect find_together(labels, names.map(name => "{name}x")).all(part => part == unknown)
  labels.append([piece_of(["new", names[4321], names[7]])])
  expect labels.index() == 6001
}

test "a name only matches a whole name" (length: u8, place: u8, other_place: u8) {
  name = name_from(length, place)
  var labels = Labels.new(0, 0)
  labels.append([piece_of([name])])
  for other in [
    name_from(length, other_place),
    "{name}a",
    copy name[1..],
    copy name[..name.size - 1],
  ] {
    expect labels.texts.is_called(0, other) == (other == name)
  }
}

test "offsets go past 4 GB" {
  at = each(0, 1, (1 << 32) - 1, 1 << 32, (1 << 40) - 1)
  expect from_offset(to_offset(at)) == at
}

test "a trade comes back whole, whether or not it has a code" (choices: List<(u8, u8)>) {
  var labels = Labels.new(0, 0), added = List<Text>()
  for wave in (choices + choices).chunks(5) {
    var piece = NewLabels.new(0, labels.trades)
    for (length, place) in wave {
      (name, trade) = ("p{added.size}", name_from(length % 18, place))
      line = "{name} {trade} 0 0 0 10 10 10 0"
      piece.push(line, Word { start: 0, end: name.size + 1 + trade.size }, name.size)
      added.push(trade)
    }

    labels.append([piece])
  }

  expect labels.index() is none
  for part, trade in added {
    expect labels.name_and_trade(PartId(part)) == ("p{part}".bytes, trade.bytes)
    expect labels.find("p{part}") == PartId(part)
    expect not labels.texts.is_called(PartId(part), labels.texts.label(PartId(part)))
  }
}
