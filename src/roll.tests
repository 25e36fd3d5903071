import ./geometry { Bounds, Extent }
import ./reading

const nowhere = Extent { low: 0, high: 0 }

fn naming(measured: [PartId], corrected: [PartId]) -> Round {
  reading.round_of(
    measured.map(part => (part, Bounds { x: nowhere, y: nowhere, z: nowhere })),
    clearances: corrected.map(part => (part, 0)),
  )
}

test "a part is a repeat once in each round, if a recent one named it in either way" {
  var roll = Roll { ..Roll.new(4), number: each(0, 65_534) }
  expect roll.add(naming([0, 1, 0], [0, 2]), 0) == 0
  expect roll.add(naming([0, 0, 2], [0]), 1) == 2
  expect roll.add(naming([], [1, 2]), 2) == 2
  expect roll.add(naming([0, 1], []), 1) == 1
}
