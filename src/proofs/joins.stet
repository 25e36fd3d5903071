part of joins

spec fn has_from(pairs: Set<Pair>, start: Int, pair: Pair) -> Bool {
  0 <= start <= pair.first and pairs.has(shifted_back(pair, start))
}

// Whether `starts` says where each piece's parts begin, and where the last one's end.
spec fn is_laid_out(pieces: [Joins], starts: [Int]) -> Bool {
  starts.size == pieces.size + 1
    and starts[0] >= 0
    and (every k in 0..pieces.size { starts[k + 1] == starts[k] + pieces[k].part_count })
    and every k in 0..starts.size {
      every j in 0..k { starts[j] <= starts[k] }
    }
}

spec fn is_renumbered(places: Places, from: Places, first: Int) -> Bool {
  places[0] == (if from[0] == 0 { 0 } else { from[0] + first })
    and places[1] == (if from[1] == 0 { 0 } else { from[1] + first })
}

// Whether the first `count` pieces' places are in `all`, and the rest of it is as it was.
spec fn are_copied(
  all: [Places],
  was: [Places],
  pieces: [Joins],
  starts: [Int],
  count: Int,
) -> Bool {
  require is_laid_out(pieces, starts), 0 <= count <= pieces.size

  all.size == was.size
    and starts[pieces.size] <= all.size
    and (every part in 0..all.size { starts[0] <= part < starts[count] or all[part] == was[part] })
    and (every k in 0..=count {
      every part in starts[0]..starts[k] { is_tidy(all[part], part, starts[k]) }
    })
    and every k in 0..count {
      every part in starts[k]..starts[k + 1] {
        is_renumbered(all[part], pieces[k].places[part - starts[k]], starts[k])
      }
    }
}
