# Notes

## Open questions about the spec
None.

## Rules that must always hold
1. No clash is missed, made up or listed twice: those found are what comparing every pair would give.
   Each is listed, unless I've accepted it.
2. Parts that are joined are exempt from each other, and from nothing else.
3. When two parts need different clearances, the larger one applies.
4. A worse clash is never listed below a lesser one.
5. After each round, I'm told just what a fresh check would tell me, with the places, clearances,
   tolerances and sign-offs that hold then, though only the parts that the round changed are rechecked.
6. A line that can't be understood is never skipped: I'm told which it is, and the run stops.
7. A clash is never hidden when it's worse than its limit and tolerance allow, even if it got there
   by many small moves. Nor does a sign-off hide one that needs more room than it was given for.
8. A sign-off affects only its own pair, and accepting never changes which clashes are found or
   counted.
9. A `clearance` line alters no other part's clearance, and no part's place, trade or joins.
10. Splitting accept lines among files, in order, never changes the answer.

## Other rules
- Each side of a box is parallel to an axis. A skewed part has to be given as the box around it.
- A clearance is measured along the shortest straight line between two boxes, which may be diagonal.
- A join lasts through every move, even one that puts a part wholly inside its partner.
- Two parts of one trade clash like any others.
- Parts that only touch don't overlap, and parts that are exactly the clearance apart don't clash.
- A box may have no thickness, and then overlaps a part that it cuts through. One with no size at
  all is a point.
- An overlap's depth is the shortest move along an axis that would part the two.
- A distance is rounded down to the micrometer, but only after the verdict.
- Equally severe clashes are in the model's order, and each names its earlier part first.
- A length with a fourth decimal that isn't 0 is refused, and not rounded. `1.5e3` is accepted.
- Names are case-sensitive and unique. Neither a name nor a trade may have a control character.
- Files are UTF-8, with LF or CR LF. A `#` only starts a comment at the start of a line.
- A file's last line needs no ending.
- A join may come before its parts, and may be repeated. A part can't be joined to itself.
- A measurement may change a part's size, but not its trade, clearance or joins. It can't add a part.
- A round's measurements take effect together. If a part is measured twice, the later one stands.
- A survey's `clearance` line replaces a part's clearance, up or down, with the rest of its round,
  and lasts through later moves and surveys. If a round has two for a part, the later one stands.
- A part that's measured just where it was hasn't moved, and nor has one that only got a new
  clearance. A round with no measurements isn't reported, unless it has a `clearance`, an `accept`
  or a `revoke`, even one that changes nothing.
- A `too close` clash has changed if its distance or its `needs` figure has. An overlap has only
  changed if its depth has.
- A change's line ends with `, was …` if the distance or depth differs, and then with `, needed …` if
  the pair is too close both before and after, and the `needs` figure differs.
- A round lists its open clashes that are new, changed or reopened, then those that became accepted,
  and then the cleared ones as they last were. Each group is worst first. A clash that stays the same
  isn't listed again, and nor is a pair that's open neither before nor after.
- A bad survey line ends the run before its round is reported. Earlier rounds have been printed.
- A survey line that's in no known form is told every form that the survey may have. One that starts
  with `clearance` is told just that form.
- A survey isn't much slower for the rounds before it, or for being in one file, apart from the three
  slow inputs that README.md lists.
- No file is changed, and nothing is kept between runs. To carry on later, name the surveys again.

With `--accept`:
- A clash's gap is its printed distance, or minus its depth. Its limit is the larger clearance, or the
  gap of a sign-off that holds, if that's lower. It's accepted if its gap is at least its limit minus
  its tolerance.
- The limit follows the clearances of the time. So a `clearance` line can reopen an overlap, or get
  it accepted, at the same depth.
- If a pair overlaps before and after a round, and the room that it needs differs, a `reopened` or
  `accepted` line ends with `, needs …`, then `, was …` if the depth differs, and then `, needed …`.
  No other overlap's line gives the room.
- A tolerance between two trades replaces the site's, even if it's smaller or comes earlier.
- A later line about the same pair or trades replaces an earlier one, even with a stricter one.
- A survey's sign-offs take effect with their round's measurements, and last through later surveys.
  A sign-off outlasts every move. One for a joined pair is allowed, and does nothing.
- A sign-off lapses while its pair needs more room, even if they've also moved apart so that less
  is missing. That goes for a `deep` one too, and for a pair that didn't clash yet.
- A trade is known if some part has it, and is case-sensitive. A tolerance or a signed-off gap is at
  most 1 km, as a clearance is.
- The model is read first, so if both it and an accept file are bad, its line is the one named.
- `--all` only affects the model's list and those of `--full`, and does nothing without `--accept`.
- The first missing accept file or bad line in one stops the run before anything is printed. A line
  is named by its own file, and its number there.
