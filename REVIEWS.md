# Reviews

## 2027-01-08: independent review
No wrong answer or panic was found. One bug wasted memory, and is fixed.

**Tried**
- The built program against a separate all-pairs finder, byte for byte, on 2,373 random sites before
  the fix and 1,460 after. They had up to 40,000 parts and 700 rounds, every size of part, the edges
  of the range, untidy text, files and pipes.
- Odd numbers and names, empty files, a 200 MB line, folders, links, `-` twice, a pipe that's idle for
  200 s, and full or closed output.
- The claims, the list of guards, `stet test --for 5m`, and each gap that the authors named.

**The bug**

A slab clashes with 100,000 studs, and moves by 1 mm in each of 256 rounds that follow 255 quiet
ones. That 18 KB survey took 4.8 GB, where the same rounds in separate files took 67 MB. It now takes
0.1 GB, and about the same time.

The large site is as fast as before. But a part that has lost its watch list is now searched for
twice, which cost a dense model 30%, and a slab that strays in every round takes up to twice as long.

**Settled as built**

The owner has since decided to keep each of these. They're now rules in NOTES.md, or limits in
README.md. The times are from a machine on which the large site takes 0.68 s.

| Case | What happens | The alternative, not taken |
|-|-|-|
| A model is cut short in its last number, so a clearance of `150` becomes `15` | A real clash isn't listed, and it exits with 0 | Refuse a last line with no ending. Only an `end` line would also catch a cut between lines |
| Many parts with no size are at one point | 20,000 take 3 s, and 200,000 were stopped after 100 s. None clashes | Refuse such a part, or treat them apart in the check and the recheck |
| A bundle of 39 m conduits is checked, and then shifted | 10,000 take 0.2 s and 50,000 take 6 s. 250,000 were stopped after 100 s | Cells that are longer than they're wide, which is a redesign |
| A million parts move away, and a 30 m part moves about where they were | Each round takes 30 to 60 ms | Clear a part's first place and empty cells, at a cost to each stray |
| 200,000 parts pass through one spot, one in each round | It takes 6 s, and took 5 s before the fix | Smaller batches, at a cost to usual surveys |
| A joined part is measured wholly inside its partner | Nothing is reported | Let a join allow only so much overlap |

## 2027-01-08: review after `--accept` and `clearance`
No bug was found.

**Tried**
- The built program against a new all-pairs finder, byte for byte, on 6,981 random sites of up to
  35,000 parts. They mixed moves, clearances, sign-offs and tolerances, with and without `--full` and
  `--all`, in files and pipes. They had ties, untidy text, names like `clearance`, and the edges of
  the range. Four more were dropped, as the all-pairs finder was too slow for them.
- 30,000 parts that gather into a crowd while their clearances change.
- 600 surveys with bad lines of several kinds. Each named the first, and printed the rounds before it.
- Odd numbers and spaces, a live pipe, a link, a folder, a full disk, the output piped back in, and a
  survey that's replaced or shortened while it's read.
- The two-million-part site. Its rounds add up to a fresh check, even after a 1 km clearance is given
  and taken back. Without `clearance` lines, it prints what it did before there were any, as quickly.
  Raising every clearance by 30 mm takes under 2 s and 1.3 GB in one round, or 3.5 s in a round each.

**For the owner to decide**

Each of these follows NOTES.md or README.md, but could hurt a user. The first three use
example/plant-room.model, where main and tray are 120 mm apart and need 150 mm. All but the third
have since been changed.

| Case | What happens | The alternative |
|-|-|-|
| To plant-room.accept add `accept main tray 120 apart`. The pipe then runs hot, and a survey says `clearance main 190` | The sign-off was for 30 mm of missing room, and now covers 70 mm. The round lists nothing, and it exits with 0. No clearance, however large, reopens that pair | Reopen a signed-off pair when it needs more room, or at least list it |
| `--accept` is given twice, with `tolerance water power 0` in the first file and `tolerance 200` in the second | The first file is ignored without a word, even if it doesn't exist, so main and tray are accepted. With both lines in one file, they're open | Refuse a second `--accept`, or read both |
| A survey or its pipe is cut short, so `clearance tray 150` ends as `clearance tray 15` | The real clash is reported as `cleared`. This was settled for models, before a survey could lower a clearance | Refuse a last line with no ending |
| A 2 mm overlap is accepted by `tolerance 2`, and then one of its parts has its clearance raised from 0 to 1 | It's `reopened` at the same depth, and the line doesn't say why | End that line with what it needs and needed |

## 2027-01-08: review of long surveys
One bug was found, and has since been fixed: a small survey can take minutes. No wrong answer or panic was found.

**The bug: 80 parts take over 6 minutes, where half a second would do**

A mat of 80 reinforcing bars is measured a bar at a time for 255 rounds. Then it's slid into place,
and all of it is measured every 20 mm, for 256 rounds. Nothing ever clashes. This writes the files:

    bars = [(0, 150 * k, 0, 6000, 150 * k + 12, 12) for k in range(40)]
    bars += [(150 * k, 0, 12, 150 * k + 12, 6000, 24) for k in range(40)]
    def box(i, dx): return " ".join(str(v + dx * (k % 3 == 0)) for k, v in enumerate(bars[i]))
    def moves(parts, dx): return "".join(f"move bar{i} {box(i, dx)}\n" for i in parts) + "\n"
    open("m", "w").writelines(f"part bar{i} steel {box(i, 0)} 0\n" for i in range(80))
    open("early", "w").writelines(moves([r % 80], 1 + r // 80) for r in range(255))
    open("slide", "w").writelines(moves(range(80), 20 * r) for r in range(1, 257))

`clash-finder m early slide` should take under a second. There are only 3,160 pairs, and the same
rounds take 0.3 s when each of slide's is in a file of its own. **It took 386 s,** and printed the same
right answer. The more rounds there are on either side, the worse it gets:

| Input | Time | To compare |
|-|-|-|
| `m early slide` | 386 s | `m slide` takes 0.4 s |
| Only the first 127 rounds of early, or the first 63 | 59 s, or 9 s | |
| Only the first 100 rounds of slide | 25 s | |
| The mat stays put, but each measurement is up to 20 mm off along x and y | 360 s | 0.9 s without early |
| A mat of 180 bars | Stopped after 500 s | 2.3 s without early |
| The mat is added to bench/site.py's model, and slide follows site.survey | Stopped after 250 s | 1 s if slide comes first |

The slow inputs that README.md accepts don't cover this. The nearest, parts that pass through one
spot, is said to take some seconds for 200,000 parts.

**Tried, with nothing else found**
- The built program against a new all-pairs finder, byte for byte, on 159 long-running sites, with
  1.45 million rounds and 23 million changes to parts in all. They had up to 33,000 parts and 300
  trades, long names, and spells of creeping, jumping, gathering and going back. They ran on one to
  four cores, from files and from pipes, with and without `--accept`, `--full` and `--all`.
- Named pipes whose writers come late, a terminal, a socket, a pipe that doesn't block, and standard
  input that's closed or partly read. A hang-up, a reset or a signal never reported half a round.
- Output that nobody reads for 200 s, files given in the wrong order, and odd arguments.
- A 1.3 GB model of 7.9 million parts, from a file and a pipe, and a survey of 20 million blank lines.
- The whole two-million-part site shifted by 50 mm, by 100 m and back, which rightly changed no clash.
