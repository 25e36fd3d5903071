# Building Clash Finder

Finds the pipes, beams and fixings in a building model that collide or stand too close, and lists
them worst first. When site measurements arrive, it rechecks only the parts that moved.

    $ stet build -o tmp/clash-finder
    $ tmp/clash-finder example/plant-room.model example/plant-room.survey
    Model: 7 parts, 2 clashes
    overlap    beam-1 (steel) and duct (air): 120 mm deep
    too close  main (water) and tray (power): 120 mm apart, needs 150 mm

    Round 1: 2 parts moved, 3 clashes now
    new      too close  duct (air) and tray (power): 80 mm apart, needs 150 mm
    changed  too close  main (water) and tray (power): 90 mm apart, needs 150 mm, was 120 mm apart
    new      too close  duct (air) and main (water): 40 mm apart, needs 50 mm
    cleared  overlap    beam-1 (steel) and duct (air): 120 mm deep

    Round 2: 1 part moved, 4 clashes now
    new      overlap    beam-1 (steel) and drain (water): 20 mm deep

Give it a model and any number of surveys. A survey may be a pipe, or `-` for standard input, and
each round is answered as soon as it ends. With `--full`, each round prints the whole list in place
of the changes. It exits with 0 if no clash is left open, 1 if any is, 2 for bad input, and 3 if
output was lost.

## Correcting a clearance
A survey's `clearance NAME MM` replaces that part's clearance, from its round on. It isn't counted as
a move. If a pair is too close before and after, and the room that it needs differs, its line says so:

    $ echo 'clearance tray 200' | tmp/clash-finder example/plant-room.model -
    …
    Round 1: 0 parts moved, 2 clashes now
    changed  too close  main (water) and tray (power): 120 mm apart, needs 200 mm, needed 150 mm

## Accepting clashes
`--accept FILE` gives tolerances and sign-offs, and then only the clashes that they leave open are
listed. The headings still count them all. If it's given more than once, the files are read in that
order, as though their lines were in one.

    $ cd example
    $ ../tmp/clash-finder --accept plant-room.accept plant-room.model
    Model: 7 parts, 2 clashes, 1 open
    too close  main (water) and tray (power): 120 mm apart, needs 150 mm

A clash's gap is its distance apart, or minus its depth. Its limit is the larger of the two
clearances, or the signed-off gap if that's lower. It's accepted while its gap is at least its limit
minus its tolerance. So a 5 mm tolerance doesn't excuse a 2 mm overlap where 150 mm is needed, and a
signed-off clash comes back if it gets worse than that allows. A corrected clearance can change the
limit, and so reopen an overlap that's no deeper than it was. Its line then says why:

    reopened overlap    beam (steel) and duct (air): 2 mm deep, needs 1 mm, needed 0 mm

A sign-off is for the room that its pair needs when it's given. That's the larger clearance, in the
model for an accept file, or after its round for a survey. While the pair needs more, it's judged as
having no sign-off, with its usual tolerance. The sign-off holds again if the need comes back down, and
a new `accept` replaces it.

**A clearance that's edited in the model itself can't be noticed.** An accept file doesn't record the
room that was needed, so its sign-offs are taken to be for the edited clearance, and may hide a clash
that nobody approved. Correct a clearance in a survey, or review that part's sign-offs.

A round lists these groups, each worst first:
1. Open clashes that are `new`, have `changed`, or were accepted and are `reopened`.
2. Those that were open, and are now `accepted`.
3. Those that were open, and have `cleared`.

`--all` puts the accepted clashes back in the model's list and those of `--full`, marked `, accepted`.

## The files
| File | Line | Meaning |
|-|-|-|
| model | `part NAME TRADE X0 Y0 Z0 X1 Y1 Z1 CLEARANCE` | A box's lowest and highest corners, and the room that it needs |
| model | `join NAME NAME` | These two never clash with each other |
| survey | `move NAME X0 Y0 Z0 X1 Y1 Z1` | Where the part really is |
| survey | `clearance NAME MM` | The room that it really needs, which may be more or less |
| survey | a blank line | Ends a round, as the end of the file does |
| accept | `tolerance MM` | The site's tolerance, which is otherwise 0 |
| accept | `tolerance TRADE TRADE MM` | Replaces it between those trades, even if it's smaller |
| accept, survey | `accept NAME NAME MM apart` or `… MM deep` | Signs off that pair, whether or not it clashes yet |
| accept, survey | `revoke NAME NAME` | Withdraws its sign-off, if it has one |
| all | `# …` | A comment |

A later line about the same pair or trades replaces an earlier one, as a later `clearance` does. A
survey may only have `accept` and `revoke` with `--accept`, and they take effect with their round's
measurements.

Names and trades are single words. Lengths are millimeters, with up to three decimals. Coordinates
are within 10,000 km of zero, and a clearance, a tolerance or a signed-off gap is at most 1 km.

**A file that's cut short may be read without complaint.** Nothing marks a file's end, so lost lines
aren't noticed, even a `revoke`, and a last number of `150` that's cut to `15` is read as 15. Either
can hide a clash.

Two parts clash if they overlap, or if they're nearer than the larger of their clearances. Overlaps
come first, deepest first, and then the others by how much room is missing.

## How it works
There are 17 grids, with cells from 16 mm up, each four times as wide as the last. A part is filed in
the one that suits it, and is checked against its own cell and the coarser ones that are occupied,
16 parts at a time. The grids finer than 4 m are only used if the model is crowded with small parts.
A long beam is laid along a row of cells, so that it's only seen by the bolts near it. Each cell knows
which finer cells lie in it, so a beam that moves can find the bolts that didn't.

A part is filed with a margin of up to 16 mm, and has a watch list of the parts whose margins come
near its own. One that's measured a little off is only compared with those. One that strays farther
is filed again and searched for, in a finer grid if it has strayed into a crowd. A list keeps the parts
that have left, so one that keeps growing is dropped, and its part is searched for at each move.

Rounds that have already arrived are rechecked together, up to 256 at a time, and each is reported
just as it would be alone. A batch ends early if it keeps naming the same parts, since each of a
part's places would meet each of its neighbor's. A batch that could have many changes is compared and
printed a few rounds at a time.

A new clearance is rechecked as a move is, and any room that a part gains comes out of its margin.

Accepting comes afterward, and only reads what was found. In each round it judges just the pairs whose
clash changed, and those that are signed off or revoked in it. So an overlap carries the room that its
parts need, and the recheck passes on a change in that, though it isn't printed as `changed`.

| In src/ | What it has |
|-|-|
| geometry, clashes | When two boxes clash and how badly, and the order of the lists |
| cells | A part's margin, level and cells, and the footprints that pick one cell for each pair |
| cell_table, blocks | The one flat hash table, and its cells' entries |
| filing, grid | Filing parts, and finding their neighbors |
| finder, recheck | The full check and the recheck, on all cores |
| roll, moves, history | Counting a batch's repeats, making its moves, and the parts' shapes in each round |
| watch | The watch lists |
| acceptance | Tolerances, sign-offs, and when a clash is open |
| agenda, review | The sign-offs in each of some rounds, and how those rounds change the open clashes |
| model, shapes, joins, labels, trades, lists | The model in memory |
| input, pieces | Reading a file or a pipe in pieces, on all cores |
| scan, lines | The quick reader for a usual line, and the full rules for any line |
| model_file, recent_names, survey, accept_file, report, main | The three kinds of file, the report and the command |
| proofs/ | Lemmas, and the terms that they use |

`stet doc src/grid.stet --code` prints a file without its proofs.

## Speed
`python3 bench/site.py FOLDER` writes a site of 2 million parts and 3.5 million joins, with 2,000
rounds of 400 measurements. On four cores it takes about 0.35 s and 290 MB, or 0.9 s and 560 MB if the
model's lines are shuffled. A million 40 m beams take 0.3 s and 330 MB, and a million specks scattered
over the whole range 1.8 s and 1.2 GB.

`bench/accepts.py` adds tolerances, 100,000 sign-offs, and five more decisions in each round. With
those, `--accept` takes about an eighth longer, and 17 MB more. `--full --all` keeps two lists, and
takes about a third longer than `--full` does without `--accept`.

`bench/clearances.py` puts a `clearance` line in place of each measurement, and that survey takes about
as long. One round that corrects all two million parts takes nearly half as long again as one that
moves them all, and a clearance of 1 km, which clashes with every part, adds about a second.

Rounds aren't much slower for being in one file, or for those before them. A mat of 80 touching bars
that are all measured in each of 256 rounds takes about 0.1 s.

Three kinds of input are slow, and the owner has accepted these limits. REVIEWS.md has their times.
- Parts that crowd into one cell are sifted pair by pair. That can take minutes for a bundle of
  250,000 conduits, or for 200,000 parts with no size at one point.
- A large part that moves about where very many others used to be is still compared with them.
- Parts that pass through one spot in a batch of rounds are compared with each other, so 200,000 of
  them take some seconds.

src/main.counts tunes the build to that site and some unusual models. After a large change, write it
again with `stet build --profile`.

## What's proved
The proofs start from the parts, joins, rounds, tolerances and sign-offs that are in memory, and stop
at the lists that are handed to the printer. They're about runs that finish: none says that the
program can't crash or hang.

**It's proved that the model's check misses no clash, but only tested that a survey's rounds miss no
change.** That gap also applies to the open clashes after a round, and to the lists of `--full`.

**Two parts**
- They're judged to clash exactly when they overlap or one is inside the other's clearance. The
  clearance that's reported is the larger one, and the distance is right to the micrometer below.
- An overlap's depth is the shortest move along an axis that would part the two.
- The verdict doesn't depend on which part comes first, and more clearance never hides a clash.

**The full check** (`finder.check`)
- It lists just what comparing every pair would: no clash is missed or made up, and no pair is
  listed twice. That covers the filing, the hash table, the sifting, and parts at different levels.
- A join exempts its two parts from each other, and exempts no other pair.
- The list is worst first, with ties in the model's order.

**The recheck** (`Finder.start_batch` and `Finder.recheck`)
- Each part ends up where its last measurement says, with the clearance from the last round that
  gave it one. Nothing else in a round alters its place or its clearance, and nothing alters a join.
- No change is made up. Each is just what comparing the two parts before and after the round would
  show, even when rounds are rechecked together. A joined pair is never reported.
- No change is missed between two parts that the program is watching as near neighbors.
- A round's new and changed clashes come worst first, and then the cleared ones, with none twice.
- With `--full`, the list is updated by just those changes, and stays worst first. That it has no
  repeats, and the order of its ties, are only tested.
- Only one kind of change is marked as not worth printing: an overlap that's as deep as it was, and
  is neither reopened nor accepted.
- When a batch of rounds is split up to save memory, each round is kept once, in order.

**Accepting** (`Acceptance.open_among` and `review.open_changes`)
- A clash is accepted exactly when it's within tolerance of the larger clearance, or of a sign-off
  that was given for at least that much room. The model's list has just the others, in the same order.
- A pair that needs more room than it was signed off for is judged just as if it had no sign-off.
  A survey's sign-off is for the larger clearance after its round.
- Parts whose clash is accepted are never nearer, or deeper in each other, than that allows, however
  they got there. With no tolerance and no sign-off, every clash is open.
- A pair's sign-off is what the last `accept` or `revoke` about it says, and no other pair's changes it.
- Each change that a round reports is just how fresh checks before and after it would differ, with the
  places, clearances and sign-offs of each time. A change can only be missed here if the recheck
  missed it.
- Open clashes come first, then accepted ones and then cleared ones, each worst first.
- With `--all`, marking the list drops no clash and keeps the order, and only an open clash is left
  unmarked. That every open clash is there, and isn't marked `accepted`, is checked on every call.

**The margins,** within which a part can move without a new search. No proof puts these steps together.
- The full check picks out, to be watched, every pair that isn't joined and could clash without either
  part leaving its margin.
- A part that leaves its margin, by moving or by gaining clearance, at once or in many small steps, is
  marked to be filed again.
- Parts that stay within their margins can only clash if the boxes that they're filed by meet.

## What's only tested
- **That the recheck misses nothing.** Storing the watch lists, filing and removing strays, and
  searching around a part are compared with plain lists. The whole recheck is compared with a
  separate all-pairs finder (src/plain.tests), on random buildings with parts of every size, and on
  parts that use up their margins to the micrometer.
- **Reading,** which includes refusing bad lines, finding the parts and trades that a line
  names, splitting a survey into rounds, keeping the later of a round's two clearances for a part, and
  storing the shapes that were read. Models and surveys are compared with plain readers that go a line
  at a time, on untidy and damaged files.
- **That the command puts accepting together rightly,** which includes reading its files, knowing each
  part's trade, giving an accept file's sign-offs the model's clearances, carrying sign-offs from one
  survey to the next, and still counting every clash. Its whole output is compared with a separate
  model (src/plain_accepting.tests) that judges every pair afresh in each round.
- **That the command rechecks and prints every round,** once and in order.
- **Printing,** the counts in the headings, and the exit codes.
- **That a survey's changes aren't all held at once.** Memory itself is only measured by hand.
- **That rounds take little longer together than alone.** Their steps are counted, on random surveys.
- **Time, and large inputs.** These scripts run the built program:

| In test/ | What it tries |
|-|-|
| large.sh | A million parts and 20,000 rounds, and bad lines deep in large files |
| accepts.sh | Two million parts with 100,000 sign-offs, and more in each of 10,000 rounds |
| clearances.sh | A million parts, with clearances for a few in each of 10,000 rounds, and for all in one |
| moves.sh | That 600 rounds of moves and clearances add up to a fresh check, with `--accept` and without |
| batches.sh | Batches with as many moves as one zone can have, whose counts wrap around |
| awkward.sh | One part measured a million times in a round, a million parts that gather, a batch of many stages, and mats of bars that are all measured in every round |
| run.sh | Exit codes, and a live pipe |

Indexes, sums and each `require` are checked at run time, where the compiler can't show that they
hold. A run that fails one stops with a panic.
