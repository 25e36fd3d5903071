part of history

spec fn moved_from(moves: [Move], round: Int, part: PartId, now: Shape) -> Shape {
  if moves.find_where(move => move.part == part and move.round >= round) is some(k) {
    moves[k].before
  } else {
    now
  }
}

// Whether the link is to the part's last move among the first `end`, or is 0 if it has none there.
spec fn is_last_before(moves: [Move], end: Int, part: PartId, link: Link) -> Bool {
  link <= end <= moves.size
    and (link == 0 or moves[link - 1].part == part)
    and every k in Int(link)..end { moves[k].part != part }
}

// Whether `found` is how the part was before its first move from `start` on.
spec fn is_first_from(moves: [Move], start: Int, part: PartId, now: Shape, found: Shape) -> Bool {
  0 <= start
    and if moves.get(start) is some(move) {
      move.part == part and found == move.before
    } else {
      found == now
    }
}

// Whether they're one zone's moves, in the order of their rounds, each linked to its part's last.
spec fn are_chained(moves: [Move]) -> Bool {
  every k, move in moves {
    is_last_before(moves, k, move.part, move.earlier) and every j in 0..k {
      zone_of(moves[j].part) == zone_of(move.part)
        and moves[j].round + Int(moves[j].part == move.part) <= move.round
    }
  }
}

// Whether the mark of each part that has moved leads to its last move.
spec fn are_marked(moves: [Move], marks: [Mark], earlier_count: u16) -> Bool {
  every k, move in moves {
    marks.get(place_in_zone(move.part)) is some(mark)
      and k < mark.latest -% earlier_count <= moves.size
      and moves[Int(mark.latest -% earlier_count) - 1].part == move.part
  }
}
