# Building Clash Finder

Finds the pipes, beams and fixings in a building model that collide or stand too close, and lists
them worst first. When site measurements arrive, it rechecks only the parts that moved.

    $ stet build -o tmp/clash-finder
    $ tmp/clash-finder example/plant-room.model example/plant-room.survey
    Model: 7 parts, 2 clashes
    overlap    beam-1 (steel) and duct (air): 120 mm deep
    too close  main (water) and tray (power): 120 mm apart, needs 150 mm

    Round 1: 2 parts moved, 3 clashes now
    new      too close  duct (air) and tray (power): 80 mm apart, needs 150 mm
    changed  too close  main (water) and tray (power): 90 mm apart, needs 150 mm, was 120 mm apart
    new      too close  duct (air) and main (water): 40 mm apart, needs 50 mm
    cleared  overlap    beam-1 (steel) and duct (air): 120 mm deep

    Round 2: 1 part moved, 4 clashes now
    new      overlap    beam-1 (steel) and drain (water): 20 mm deep

Give it a model and any number of surveys. A survey may be a pipe, or `-` for standard input, and
each round is answered as soon as it ends. With `--full`, each round prints the whole list in place
of the changes. It exits with 0 if no clash is left, 1 if any is, 2 for bad input, and 3 if output
was lost.

## The files
| File | Line | Meaning |
|-|-|-|
| model | `part NAME TRADE X0 Y0 Z0 X1 Y1 Z1 CLEARANCE` | A box's lowest and highest corners, and the room that it needs |
| model | `join NAME NAME` | These two never clash with each other |
| survey | `move NAME X0 Y0 Z0 X1 Y1 Z1` | Where the part really is |
| survey | a blank line | Ends a round, as the end of the file does |
| both | `# …` | A comment |

Names and trades are single words. Lengths are millimeters, with up to three decimals. Coordinates
are within 10,000 km of zero, and a clearance is at most 1 km.

Two parts clash if they overlap, or if they're nearer than the larger of their clearances. Overlaps
come first, deepest first, and then the others by how much room is missing.

## How it works
There are 17 grids, with cells from 16 mm up, each four times as wide as the last. A part is filed in
the one that suits it, and is checked against its own cell and the coarser ones that are occupied,
16 parts at a time. The grids finer than 4 m are only used if the model is crowded with small parts.
A long beam is laid along a row of cells, so that it's only seen by the bolts near it. Each cell knows
which finer cells lie in it, so a beam that moves can find the bolts that didn't.

A part is filed with a margin of up to 16 mm, and has a watch list of the parts whose margins come
near its own. One that's measured a little off is only compared with those. One that strays farther
is filed again and searched for. Rounds that have already arrived are rechecked together, up to 256
at a time, and each is reported just as it would be alone.

| In src/ | What it has |
|-|-|
| geometry, clashes | When two boxes clash and how badly, and the order of the lists |
| cells | A part's margin, level and cells, and the footprints that pick one cell for each pair |
| cell_table, blocks | The one flat hash table, and its cells' entries |
| filing, grid | Filing parts, and finding their neighbors |
| finder, recheck | The full check and the recheck, on all cores |
| watch, history | The watch lists, and where parts were during a batch of rounds |
| model, shapes, joins, labels, trades, lists | The model in memory |
| input, pieces | Reading a file or a pipe in pieces, on all cores |
| scan, lines | The quick reader for a usual line, and the full rules for any line |
| model_file, recent_names, survey, report, main | The two kinds of file, the report and the command |

## Speed
`python3 bench/site.py FOLDER` writes a site of 2 million parts and 3.5 million joins, with 2,000
rounds of 400 measurements. On four cores it takes about 0.35 s and 285 MB, or 0.9 s and 560 MB if the
model's lines are shuffled. A million 40 m beams take 0.3 s and 330 MB, and a million specks scattered
over the whole range 1.8 s and 1.2 GB.

Parts that crowd into one cell, such as a bundle of thousands of conduits, are still sifted pair by
pair. All the changes from one batch of rounds are in memory together.

src/main.counts tunes the build to that site and some unusual models. After a large change, write it
again with `stet build --profile`.

## What's proved
- Two parts are judged to clash exactly when they overlap or one is inside the other's clearance.
  The clearance that's reported is the larger one, and the distance is right to the micrometer below.
- The verdict doesn't depend on which part comes first, and more clearance never hides a clash.
- In the full check, a pair that the table of joins holds is never judged to clash, and the verdict
  on any other pair comes from their two shapes alone.
- The list of all clashes is sorted worst first, and sorting loses and repeats none.
- At any grid level, two parts that clash share exactly one cell where their footprints say to
  compare them. A part that touches a cell touches its parent too.
- Two parts with room to spare can't clash until they've moved or grown by more than that in all.

## What's only tested
That the whole search finds just what comparing every pair would, each clash once, is tested and not
proved. That includes seeing a coarse part's footprint from a finer cell, and passing over joined
pairs early. The recheck is only tested too, with its watch lists and its handling of joins. Both are
compared with a separate all-pairs finder (src/plain.tests), on random buildings with parts of every
size. Reading is compared with plain readers that go a line at a time, on untidy and damaged files.

The tables of cells, joins and names, the packing of shapes, the depth of an overlap, the order of a
round's changes and printing are also only tested. test/large.sh runs a million parts and 20,000
rounds through the built program, and test/moves.sh checks that 600 rounds of changes add up to a
fresh check. Indexes and sums are checked at run time.
