# Building Clash Finder

This command checks a building model for pipes, beams and fixings that collide or stand too close, and
lists them worst first. When measurements arrive from the site, it rechecks only the parts that moved,
and tells you what has changed.

## Checking a model
A model is a text file. Each `part` line gives a part's name and trade, the upright box that it fills,
and its *clearance*, which is the room that it needs around it. A `join` line names two parts that are
meant to meet. Run the examples here from the project's top.

    $ cat example/plant-room.model
    # Lengths are in millimeters.
    #    name     trade        lowest corner     highest corner     clearance
    part beam-1   steel           0    0 3000    40000  300 3600      0
    part bolt-1   steel        1000  140 2960     1020  160 3040      0
    part hanger   fixings       990  100 2500     1030  200 2970      0
    part duct     air          8000 -900 2700     8600 5000 3120     25
    part main     water           0  700 2400    12000  800 2500     50
    part tray     power           0  920 2400    12000 1220 2460    150
    part drain    water       20000  500    0    20110  610 3600     10

    join bolt-1 beam-1
    join bolt-1 hanger

Two parts *clash* if they overlap, or if they're nearer than the larger of their two clearances. Parts
that are joined never clash with each other. Build the program, and give it the model:

    $ stet build -o tmp/clash-finder
    $ tmp/clash-finder example/plant-room.model
    Model: 7 parts, 2 clashes
    overlap    beam-1 (steel) and duct (air): 120 mm deep
    too close  main (water) and tray (power): 120 mm apart, needs 150 mm

Overlaps come first, deepest first, and then the others by how much room is missing. The program exits
with 0 if no clash is left open at the end, 1 if any is, 2 for bad input, and 3 if output was lost.

## Rechecking after site measurements
A *survey* is a file that says where some parts really are. Its measurements come in *rounds*, and a
blank line or the end of the file ends a round. Name any number of surveys after the model.

    $ cat example/plant-room.survey
    # Monday
    move duct   8000 -900 2540     8600 5000 2960
    move tray      0  890 2400    12000 1190 2460

    # Tuesday
    move beam-1    0  220 3000    40000  520 3600

    $ tmp/clash-finder example/plant-room.model example/plant-room.survey
    Model: 7 parts, 2 clashes
    overlap    beam-1 (steel) and duct (air): 120 mm deep
    too close  main (water) and tray (power): 120 mm apart, needs 150 mm

    Round 1: 2 parts moved, 3 clashes now
    new      too close  duct (air) and tray (power): 80 mm apart, needs 150 mm
    changed  too close  main (water) and tray (power): 90 mm apart, needs 150 mm, was 120 mm apart
    new      too close  duct (air) and main (water): 40 mm apart, needs 50 mm
    cleared  overlap    beam-1 (steel) and duct (air): 120 mm deep

    Round 2: 1 part moved, 4 clashes now
    new      overlap    beam-1 (steel) and drain (water): 20 mm deep

With `--full`, each round prints the whole list in place of the changes. A survey may be a pipe, or `-`
for standard input, and each round is answered as soon as it ends. A survey can also correct a part's
clearance, with a line such as `clearance tray 200`.

## Accepting clashes
Some clashes don't matter. An *accept file* gives tolerances, and signs off the pairs that someone has
approved. With `--accept`, only the clashes that are still *open* are listed, though all are counted.

    $ cat example/plant-room.accept
    # The laser scan's noise
    tolerance 5
    tolerance air water 10

    # The engineer has approved a hole in the beam.
    accept duct beam-1 120 deep

    $ tmp/clash-finder --accept example/plant-room.accept example/plant-room.model
    Model: 7 parts, 2 clashes, 1 open
    too close  main (water) and tray (power): 120 mm apart, needs 150 mm

A clash is accepted while it's within tolerance of the room that its pair needs, or of its sign-off. So
a 5 mm tolerance doesn't excuse a 2 mm overlap where 150 mm is needed. A signed-off clash is `reopened`
if it gets worse than that allows, or if its pair comes to need more room than when it was signed off.
Add `--all` to keep the accepted clashes in the list, marked `, accepted`. NOTES.md has the finer rules.

## The files
| File | Line | Meaning |
|-|-|-|
| model | `part NAME TRADE X0 Y0 Z0 X1 Y1 Z1 CLEARANCE` | A box's lowest and highest corners, and the room that it needs |
| model | `join NAME NAME` | These two never clash with each other |
| survey | `move NAME X0 Y0 Z0 X1 Y1 Z1` | Where the part really is |
| survey | `clearance NAME MM` | The room that it needs from this round on, which may be more or less |
| accept | `tolerance MM` | The site's tolerance, which is otherwise 0 |
| accept | `tolerance TRADE TRADE MM` | Replaces it between those trades, even if it's smaller |
| accept, survey | `accept NAME NAME MM apart` or `… MM deep` | Signs off that pair, whether or not it clashes yet |
| accept, survey | `revoke NAME NAME` | Withdraws its sign-off, if it has one |
| all | `# …` | A comment |

Names and trades are single words. Lengths are millimeters, with up to three decimals. Coordinates
are within 10,000 km of zero, and a clearance, a tolerance or a signed-off gap is at most 1 km. A survey
may only have `accept` and `revoke` with `--accept`. Several `--accept` files are read in order, as one.

**A file that's cut short may be read without complaint.** Nothing marks a file's end, so lost lines
aren't noticed, even a `revoke`, and a last number of `150` that's cut to `15` is read as 15. Either
can hide a clash.

**A clearance that's edited in the model itself can't be noticed.** An accept file doesn't record the
room that was needed, so its sign-offs are taken to be for the edited clearance, and may hide a clash
that nobody approved. Correct a clearance in a survey, or review that part's sign-offs.

## What's proved
The proofs start from what has been read into memory, and stop at the lists that are handed to the
printer. They're about runs that finish, so none says that the program can't crash or hang.

- **Two parts** are judged to clash exactly when they overlap or one is inside the other's clearance.
  The depth is exact, the distance is right to the micrometer below, and the larger clearance applies.
- **The model's check** lists just what comparing every pair would, with each clash once and the worst
  first. A join exempts its own two parts from each other, and no other pair.
- **A round** leaves each part with the last place and clearance that it was given, and alters no join.
  It makes up no change, and lists its changes in order, with none twice. It misses no change between
  two parts that the program is watching as near neighbors.
- **A clash is accepted** exactly when it's within tolerance of the larger clearance, or of a sign-off
  that was given for at least that much room, however its parts got there. A pair's sign-off is what the
  last `accept` or `revoke` about it says. A round's changes to the open clashes are just how fresh
  checks before and after it would differ, unless the recheck missed one.

## What's only tested
- **It's only tested that a round misses no change.** That gap also applies to the open clashes after a
  round, and to the lists of `--full`. The recheck is compared with a separate finder that tries every
  pair, on random buildings with parts of every size.
- **Reading the files** is only tested. That includes refusing bad lines, finding the parts and trades
  that a line names, splitting a survey into rounds, keeping the later of a round's two clearances for a
  part, and giving an accept file's sign-offs the model's clearances. Models and surveys are compared
  with plain readers, on untidy and damaged files.
- **Putting the steps together** is only tested. That includes reporting every round once, carrying
  sign-offs from one survey to the next, the lists of `--full` and `--all`, the wording, the counts and
  the exit codes. The whole output is compared with a separate model that judges every pair afresh.
- **Large inputs** of up to two million parts are run by the scripts in test/. Memory is only measured
  by hand.

Indexes and sums are checked at run time where the compiler can't show that they're safe. A run that
fails such a check stops with a panic.

## Speed
On four cores, a site of 2 million parts with 2,000 rounds of 400 measurements takes about 0.35 s and
290 MB, or 0.9 s and 560 MB if the model's lines are shuffled. The scripts in bench/ write that site.

Three kinds of input are slow, and the owner has accepted these limits. Their times are from a machine
on which that site takes 0.68 s.
- Parts that crowd into one place are compared pair by pair. To check and then shift a bundle of 39 m
  conduits takes 0.2 s for 10,000 and 6 s for 50,000, and 250,000 were stopped after 100 s. Of parts with
  no size at one point, 20,000 take 3 s, and 200,000 were stopped after 100 s.
- A large part is still compared with those that used to be where it is. If a million parts move away
  and a 30 m part moves about where they were, each round takes 30 to 60 ms.
- Parts that pass through one spot in nearby rounds are compared with each other. It takes 6 s for
  200,000 of them, one in each round.

## Working on the code
There are 17 grids in one flat hash table, each with cells four times as wide as the last. A part is
filed in the grid that suits its size, and is checked against its own cells and the coarser ones that
are occupied. It's filed with a small margin, and has a watch list of the parts near it, so a small move
needs no new search. Rounds that have already arrived are rechecked together as a batch, and each is
reported just as it would be alone. Accepting comes afterward, and only reads what was found.

| In src/ | What it has |
|-|-|
| main, inspection | The options and exit codes, and the steps of a run |
| loading, input, pieces | Reading a file or a pipe in pieces, on all cores |
| model_file, survey, accept_file | The three kinds of file |
| scan, lines, decision_lines, pending_names, recent_names | Their lines, and the names in them |
| model, shapes, joins, labels, trades, survey_round, lists | What's kept in memory |
| geometry, clashes | When two boxes clash and how badly, and the order of the lists |
| cells, cell_table, blocks, filing, grid | Filing parts in the grids, and finding their neighbors |
| finder, recheck, strays, stages, comparing | The model's check, and the steps of a recheck |
| batches, roll, moves, history, watch | When a batch ends, its moves, and the watch lists |
| acceptance, agenda, review | Tolerances, sign-offs, and how rounds change the open clashes |
| report, printer | The wording, and printing it |
| proofs/ | Lemmas, and the terms that they use |
| command/, plain*.tests | The command's tests by subject, and the plain models that tests compare with |

`stet prove` proves the claims, and `stet test --scripts` runs the tests. src/main.counts tunes the
build, and bench/load.sh says how to write it again after a large change.
