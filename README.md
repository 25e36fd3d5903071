# Building Clash Finder

Finds the pipes, beams and fixings in a building model that collide or stand too close, and lists
them worst first. When site measurements arrive, it rechecks only the parts that moved.

    $ stet build -o tmp/clash-finder
    $ tmp/clash-finder example/plant-room.model example/plant-room.survey
    Model: 7 parts, 2 clashes
    overlap    beam-1 (steel) and duct (air): 120 mm deep
    too close  main (water) and tray (power): 120 mm apart, needs 150 mm

    Round 1: 2 parts moved, 3 clashes now
    new      too close  duct (air) and tray (power): 80 mm apart, needs 150 mm
    changed  too close  main (water) and tray (power): 90 mm apart, needs 150 mm, was 120 mm apart
    new      too close  duct (air) and main (water): 40 mm apart, needs 50 mm
    cleared  overlap    beam-1 (steel) and duct (air): 120 mm deep

    Round 2: 1 part moved, 4 clashes now
    new      overlap    beam-1 (steel) and drain (water): 20 mm deep

Give it a model and any number of surveys. A survey may be a pipe, or `-` for standard input, and
each round is answered as soon as it ends. With `--full`, each round prints the whole list in place
of the changes. It exits with 0 if no clash is left, 1 if any is, 2 for bad input, and 3 if output
was lost.

## The files
| File | Line | Meaning |
|-|-|-|
| model | `part NAME TRADE X0 Y0 Z0 X1 Y1 Z1 CLEARANCE` | A box's lowest and highest corners, and the room that it needs |
| model | `join NAME NAME` | These two never clash with each other |
| survey | `move NAME X0 Y0 Z0 X1 Y1 Z1` | Where the part really is |
| survey | a blank line | Ends a round, as the end of the file does |
| both | `# …` | A comment |

Names and trades are single words. Lengths are millimeters, with up to three decimals. Coordinates
are within 10,000 km of zero, and a clearance is at most 1 km.

Two parts clash if they overlap, or if they're nearer than the larger of their clearances. Overlaps
come first, deepest first, and then the others by how much room is missing.

## How it works
There are 17 grids, with cells from 8 mm up, each four times as wide as the last. A part is filed in
the one that suits it, and looks for neighbors there and in the coarser ones that are occupied. A
long beam is laid along a row of cells, so that it's only seen by the bolts near it. Each cell knows
which finer cells lie in it, so a beam that moves can find the bolts that didn't.

| In src/ | What it has |
|-|-|
| geometry | When two boxes clash, and how badly |
| cells | A part's level and cells, and the bit masks that pick one cell for each pair |
| cell_table, pool | The one flat hash table, and the memory for its cells' lists |
| grid | Filing parts, and finding their neighbors |
| clashes | The full check and the recheck, on all cores |
| lines, model, survey, report, main | Input and output |

On four cores, a mixed model of a million parts takes about 0.7 s and 320 MB, and a million 40 m
beams take 2.3 s and 1 GB. Parts that crowd into one cell, such as a bundle of thousands of
conduits, are still sifted pair by pair.

## What's proved
- Two parts are judged to clash exactly when they overlap or one is inside the other's clearance.
  The clearance that's reported is the larger one, and the distance is right to the micrometer below.
- The verdict doesn't depend on which part comes first, and more clearance never hides a clash.
- A joined pair is exempt, and no join affects the verdict on any other pair.
- The list of all clashes is sorted worst first, and sorting loses and repeats none.
- At any grid level, two parts that clash share exactly one cell whose masks say to compare them.
  A part that touches a cell touches its parent too.

## What's only tested
That the whole search finds just what comparing every pair would, each clash once, is tested and not
proved. So is the recheck. Both are compared with a separate all-pairs finder (src/plain.tests), on
random buildings with parts of every size. The hash table, the pool, the depth of an overlap, the
order of a round's changes, reading and printing are also only tested. test/large.sh runs a million
parts and 20,000 rounds through the built program. Indexes and sums are checked at run time.
