fn cube(x: Int, y: Int, z: Int, side: Int, clearance: Clearance = 0) -> Shape {
  bounds = Bounds {
    x: Extent { low: x, high: x + side },
    y: Extent { low: y, high: y + side },
    z: Extent { low: z, high: z + side },
  }

  Shape { bounds, clearance }
}

test "an overlap is as deep as the shortest way out" {
  expect clash(cube(0, 0, 0, 10), cube(7, 2, 1, 10)) == :overlap(3, 0)
  expect clash(cube(0, 0, 0, 100), cube(40, 40, 85, 5)) == :overlap(15, 0)
  expect clash(cube(0, 0, 0, 10), cube(0, 0, 0, 10)) == :overlap(10, 0)
}

test "parts that touch only clash if one needs room" {
  expect clash(cube(0, 0, 0, 10), cube(10, 0, 0, 10)) is none
  expect clash(cube(0, 0, 0, 10), cube(10, 0, 0, 10, 1)) == :too_close(0, 1)
}

test "the larger clearance applies, and not the sum" {
  expect clash(cube(0, 0, 0, 10, 5), cube(0, 17, 0, 10, 8)) == :too_close(7, 8)
  expect clash(cube(0, 0, 0, 10, 8), cube(0, 17, 0, 10, 5)) == :too_close(7, 8)
  expect clash(cube(0, 0, 0, 10, 5), cube(0, 18, 0, 10, 8)) is none
  expect clash(cube(0, 0, 0, 10, 5), cube(0, 7, 0, 10, 8)) == :overlap(3, 8)
}

test "a distance is measured along the diagonal" {
  expect clash(cube(0, 0, 0, 10, 7), cube(12, 13, 16, 10)) is none
  expect clash(cube(0, 0, 0, 10, 8), cube(12, 13, 16, 10)) == :too_close(7, 8)
  expect clash(cube(0, 0, 0, 10, 2), cube(11, 11, 11, 10)) == :too_close(1, 2)
}

test "the largest numbers don't overflow" {
  world = cube(-max_coordinate, -max_coordinate, -max_coordinate, 2 * max_coordinate)
  expect clash(world, world) == :overlap(2 * max_coordinate, 0)

  almost = max_clearance - 1
  expect clash(cube(0, 0, 0, 0, max_clearance), cube(almost, almost, almost, 0)) is none
}

test "the slightest overlap outranks the worst missed clearance" {
  expect Severity.overlap(1, 0).rank() > Severity.too_close(0, max_clearance).rank()
}
