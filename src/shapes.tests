fn shapes_of(list: [Shape]) -> Shapes {
  var shapes = Shapes.new(0)
  shapes.append(list.map(shape => {
    var piece = NewShapes.new(0)
    piece.push(shape)
    piece
  }))

  shapes
}

test "any shape comes back as it was last set" (first: Shape, second: Shape, later: Shape) {
  var shapes = shapes_of([first, second])
  expect shapes.get(0) == first and shapes.get(1) == second
  var earlier: List<Shape?> = [none]
  shapes.each_zone(edit earlier, (_, edit was, edit zone, edit unpacked) => {
    was = get_in_zone(zone, unpacked, 0)
    set_in_zone(edit zone, edit unpacked, 0, later)
  })

  expect earlier == [first]
  expect shapes.get(0) == later and shapes.get(1) == second
}

test "shapes at the edges of what can be packed" {
  low = each(-max_coordinate, -1, max_coordinate - length_mask - 1)
  (length, clearance) =
    (each(0, length_mask, length_mask + 1), each(0, length_mask, length_mask + 1))
  (short, long) = (extent(low, 1), extent(low, length))
  bounds = each(
    Bounds { x: long, y: short, z: short },
    Bounds { x: short, y: long, z: short },
    Bounds { x: short, y: short, z: long },
  )
  shapes = shapes_of([Shape { bounds, clearance }])
  expect shapes.get(0) == Shape { bounds, clearance }
  expect shapes.unpacked[0].shapes.is_empty() == (max(length, clearance) <= length_mask)
}

test "a shape that isn't packed is kept in its own zone" {
  short = extent(0, 1)
  list = List.filled_by(zone_size + 2, k => {
    Shape { bounds: Bounds { x: extent(k, length_mask + k % 3), y: short, z: short }, clearance: 0 }
  })

  shapes = shapes_of(list)
  expect every part, shape in list { shapes.get(PartId(part)) == shape }
}
