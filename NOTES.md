# Notes

## Open questions about the spec
None.

## Rules that must always hold
1. No clash is missed, made up or listed twice: those found are what comparing every pair would give.
   Each is listed, unless I've accepted it.
2. Parts that are joined are exempt from each other, and from nothing else.
3. When two parts need different clearances, the larger one applies.
4. A worse clash is never listed below a lesser one.
5. After each round, I'm told just what a fresh check would tell me, with the places, clearances,
   tolerances and sign-offs that hold then, though only the parts that the round changed are rechecked.
6. A line that can't be understood is never skipped: I'm told which it is, and the run stops.
7. A clash is never hidden when it's worse than its limit and tolerance allow, even if it got there
   by many small moves. Nor does a sign-off hide one that needs more room than it was given for.
8. A sign-off affects only its own pair, and accepting never changes which clashes are found or
   counted.
9. A `clearance` line alters no other part's clearance, and no part's place, trade or joins.
10. Splitting accept lines among files, in order, never changes the answer.

## Other rules
Clashes:
- Each side of a box is parallel to an axis. A skewed part has to be given as the box around it.
- A box may have no thickness, and then overlaps a part that it cuts through. One with no size at
  all is a point.
- A clearance is measured along the shortest straight line between two boxes, which may be diagonal.
  The distance is rounded down to the micrometer, but only after the verdict.
- An overlap's depth is the shortest move along an axis that would part the two.
- Parts that only touch don't overlap, and parts that are exactly the clearance apart don't clash.
- Two parts of one trade clash like any others.
- Equally severe clashes are in the model's order, and each names its earlier part first.

Files:
- Files are UTF-8, with LF or CR LF, and the last line needs no ending. A `#` only starts a comment at
  the start of a line.
- A length with a fourth decimal that isn't 0 is refused, and not rounded. `1.5e3` is accepted.
- Names are unique. Names and trades are case-sensitive, and may have no control character.
- A join may come before its parts, and may be repeated. A part can't be joined to itself.
- The model is read first and then the accept files. The first missing file or bad line among them stops
  the run before anything is printed. A line is named by its own file, and its number there.
- A bad survey line ends the run before its round is reported. Earlier rounds have been printed.
- A survey line that's in no known form is told every form that the survey may have. One that starts
  with `clearance` is told just that form.
- No file is changed, and nothing is kept between runs. To carry on later, name the surveys again.

Rounds:
- A round's lines take effect together, and last through later rounds and surveys. If a round has two
  measurements of a part, or two clearances, the later one stands.
- A measurement may change a part's size, but not its trade, clearance or joins, even if it puts the part
  wholly inside its partner. It can't add a part.
- A part that's measured just where it was hasn't moved, and nor has one that only got a new clearance.
- A round is reported if it has any line but a comment, even one that changes nothing.
- A round lists its open clashes that are new, changed or reopened, then those that became accepted,
  and then the cleared ones as they last were. Each group is worst first. A clash that stays the same
  isn't listed again, and nor is a pair that's open neither before nor after.
- A `too close` clash has changed if its distance or its `needs` figure has. An overlap has only
  changed if its depth has.
- A change's line ends with `, was …` if the distance or depth differs, and then with `, needed …` if
  the pair is too close both before and after, and the `needs` figure differs.
- A survey isn't much slower for the rounds before it, or for being in one file, apart from the three
  slow inputs that README.md lists.

With `--accept`:
- A clash's gap is its printed distance, or minus its depth. Its limit is the larger clearance, or the
  gap of a sign-off that holds, if that's lower. It's accepted if its gap is at least its limit minus
  its tolerance.
- The limit follows the clearances of the time. So a `clearance` line can reopen an overlap, or get
  it accepted, at the same depth.
- If a pair overlaps before and after a round, and the room that it needs differs, a `reopened` or
  `accepted` line ends with `, needs …`, then `, was …` if the depth differs, and then `, needed …`.
  No other overlap's line gives the room.
- A later line replaces an earlier one about the same pair, the same trades or the site, even with a
  stricter one. Two trades' tolerance replaces the site's, whichever comes first.
- A tolerance may only name a trade that some part has.
- A sign-off is for the room that its pair needs when it's given. That's the larger clearance, in the
  model for an accept file, or after its round for a survey.
- While its pair needs more room than that, it's judged as having no sign-off, with its usual tolerance,
  even if they've also moved apart so that less is missing. That goes for a `deep` one too, and for a
  pair that didn't clash yet. The sign-off holds again if the need comes back down.
- A sign-off outlasts every move. One for a joined pair is allowed, and does nothing.
- `--all` only affects the model's list and those of `--full`, and does nothing without `--accept`.
