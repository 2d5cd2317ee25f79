# Notes

## Rules that must always hold
1. Every course runs from one end of the wall to the other, in stones of its own height. No stone
   stands in an opening, and the rest of every course is filled, flush to each end and each jamb.
2. No joint is thinner or thicker than I allowed.
3. No joint is closer than the stagger to a joint in the course below, or to an opening's corner in
   the course under or over that opening.
4. I'm never told to use a stone that I don't have, or the same stone twice.
5. A cut piece and the saw's waste always fit in the stone that they come from.
6. If the report says that the cuts are a proven minimum, no plan has fewer.
7. If the report says that the wall is impossible, no plan exists. A search that gave up says so.
8. Unless I gave `shortest`, I'm warned of every sliver, and of nothing else.
9. No course's joints could be made more even by moving that course's stones alone. Evening them
   never puts one out of tolerance or out of stagger, and never changes a cut.
10. Every stone lintel is one piece with its full bearing, and no plan has one that's shorter than
    I'm told it needs.
11. If I'm told that I'm short of lintels, the number of stones is what my `stone` lines add up to,
    for that height and length. Whether I'm told doesn't depend on the effort, or on the order of
    the job's lines.
12. An ordinary front of whole blocks that gets a plan still gets one when I add half blocks.

## Other rules
- A saw can't shave off less than its own width, or less than 1 even with a kerf of 0. With a 4 mm
  saw, a 400 mm stone is 400 or at most 396. Positions are whole numbers.
- Without a `shortest` line, a cut piece may be as short as 1. Either way, the planner tries to
  replace a cut piece that's shorter than it is high, if that takes no more cuts.
- Warnings come in the cutting list's order, and advise a `shortest` of half the tallest course that
  has a sliver, rounded up.
- A stagger of 0 lets joints line up, with each other and with jambs.
- An opening is never a joint, even if it's as narrow as one. The joints beside it keep no distance
  from its jambs, but they do keep the stagger from joints on its other side, one course up or down.
- A course's spread takes in its joints on every side of its openings, and a course is only moved to
  lessen it.
- No stone is set aside as a lintel, so a long one may go anywhere. Stones whose height matches no
  course are listed as left over.
- **A lintel's length** covers its opening and bearings, and goes on, on each side, to the nearest
  place where the thinnest joint could stand. That joint keeps out of every lintel's span and
  bearings, keeps the stagger from every corner that applies to that course, and leaves some stone
  beyond it. With no such place, the lintel ends at the course's next jamb or the wall's end. So
  openings with no such place and no jamb between them have one lintel, which counts once.
- **The count of lintels** at some length takes in only those that need that much. It's the stones
  that I have, and the fewest more of that length that would carry them. One stone may carry several
  if they're in the same course, it spans them all at their full lengths, and no opening in that
  course parts them. The saw's width plays no part. If there are too many ways to share the stones
  to try in a moment, every stone is taken to be as long as the longest, so the count is never too
  high.
- **If several things are wrong,** mistakes in the job are named first, with those in the openings'
  places ahead of those in their bearings. A bearing that runs into another opening is a mistake on
  the bearing's line. Next is the job's first opening whose lintel no stone is long enough for, with
  that whole lintel's length. Then comes a shortage of lintels, at the longest length and then the
  smallest height, and then all the other reasons.
- **The second search** is of the plain stock, as a job of its own, and is left out if the answer is
  certain. It takes a tenth of the effort, or the whole effort again if there's no other plan, and
  its plan is printed if it has fewer cuts. In each height, the plain stock is the plentiful sizes,
  from the longest down until they cover the courses, and any stone that's long enough for a lintel.
  A size is plentiful if it could cover a fifth of its courses. If those stones aren't enough, that
  height keeps them all.
