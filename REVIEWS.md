# Reviews

## 2027-01-08: independent review
No wrong answer or panic was found. One bug wasted memory, and is fixed.

**Tried**
- The built program against a separate all-pairs finder, byte for byte, on 2,373 random sites before
  the fix and 1,460 after. They had up to 40,000 parts and 700 rounds, every size of part, the edges
  of the range, untidy text, files and pipes.
- Odd numbers and names, empty files, a 200 MB line, folders, links, `-` twice, a pipe that's idle for
  200 s, and full or closed output.
- The claims, the list of guards, `stet test --for 5m`, and each gap that the authors named.

**The bug**

A slab clashes with 100,000 studs, and moves by 1 mm in each of 256 rounds that follow 255 quiet
ones. That 18 KB survey took 4.8 GB, where the same rounds in separate files took 67 MB. It now takes
0.1 GB, and about the same time.

The large site is as fast as before. But a part that has lost its watch list is now searched for
twice, which cost a dense model 30%, and a slab that strays in every round takes up to twice as long.

**Settled as built**

The owner has since decided to keep each of these. They're now rules in NOTES.md, or limits in
README.md. The times are from a machine on which the large site takes 0.68 s.

| Case | What happens | The alternative, not taken |
|-|-|-|
| A model is cut short in its last number, so a clearance of `150` becomes `15` | A real clash isn't listed, and it exits with 0 | Refuse a last line with no ending. Only an `end` line would also catch a cut between lines |
| Many parts with no size are at one point | 20,000 take 3 s, and 200,000 were stopped after 100 s. None clashes | Refuse such a part, or treat them apart in the check and the recheck |
| A bundle of 39 m conduits is checked, and then shifted | 10,000 take 0.2 s and 50,000 take 6 s. 250,000 were stopped after 100 s | Cells that are longer than they're wide, which is a redesign |
| A million parts move away, and a 30 m part moves about where they were | Each round takes 30 to 60 ms | Clear a part's first place and empty cells, at a cost to each stray |
| 200,000 parts pass through one spot, one in each round | It takes 6 s, and took 5 s before the fix | Smaller batches, at a cost to usual surveys |
| A joined part is measured wholly inside its partner | Nothing is reported | Let a join allow only so much overlap |
