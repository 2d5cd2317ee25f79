# Notes

## Open questions about the spec
None.

## Rules that must always hold
1. Every course runs from one end of the wall to the other, in stones of its own height. No stone
   stands in an opening, and the rest of every course is filled, flush to each jamb.
2. No joint is thinner or thicker than I allowed.
3. No joint is closer than I allowed to a joint in the course below.
4. I'm never told to use a stone that I don't have, or the same stone twice.
5. A cut piece and the saw's waste always fit in the stone that they come from.
6. If the report says that the cuts are a proven minimum, no plan has fewer.
7. If the report says that the wall is impossible, no plan exists. A search that gave up says so.
8. Unless I gave `shortest`, I'm warned of every sliver, and of nothing else.
9. No course's joints could be made more even by moving that course's stones alone.
10. Evening the joints never puts one out of tolerance or out of stagger, and never changes a cut.
11. Every stone lintel is one piece with its full bearing.
12. No joint is closer than the stagger to an opening's corner, in the course under or over it.
13. The number of stones in the reason for being short of lintels is what my `stone` lines add up
    to, for that height and length.
14. Whether I'm told that I'm short of lintels doesn't depend on the effort, or on the order of the
    job's lines.
15. No plan has a lintel shorter than the length that I'm told it needs.
16. An ordinary front of whole blocks that gets a plan still gets one when I add half blocks.

## Other rules
- The stagger is measured from edge to edge, so it's how far one stone laps the other.
- A saw can't shave off less than its own width. With a 4 mm saw, a 400 mm stone is 400 or at most
  396.
- Offcuts aren't reused, so "fewest cuts" and "impossible" both mean "with one piece from each
  stone". "Impossible" says so when the wall takes more lintels or more stones than there are, or
  when every way to lay some courses fails.
- If I'm short of lintels at several lengths, the longest is named, and then the smallest height.
  Mistakes come first, then an opening that no stone is long enough for, then this reason, and then
  all the others.
- A lintel covers its opening and bearings, and goes on, on each side, to the nearest place where
  the thinnest joint could stand. That joint keeps out of every lintel's span and bearings, keeps
  the stagger from every corner that applies to that course, and leaves some stone beyond it. With
  no such place, the lintel ends at the course's next jamb or the wall's end. The stock, the saw,
  `shortest` and other courses' joints play no part. Both reasons about lintels use these lengths.
- Openings with no such place and no jamb between them need one lintel together, and count as one.
- The reason for one opening names the first in the job whose lintel no stone is long enough for,
  and that whole lintel's length.
- In counting, one stone may carry several lintels if they're in the same course, it spans them all
  at those lengths, and no opening in that course parts them. The saw's width plays no part. At each
  length, only the lintels that need that much are counted.
- The lintels that the wall takes are the stones that I have, and the fewest more of the named
  length that would carry those. A longer stone than that might do for several.
- If there are too many ways to share the stones to try in a moment, the count takes every stone to
  be as long as the longest. It may then be too low, or miss a shortage, but it's never too high.
- A hard wall may end in "Gave up".
- Unless the answer is certain, the plain stock is also searched as a job of its own, and its plan
  is printed if it has fewer cuts. That takes a tenth of the effort, or the whole effort again if
  there's no other plan.
- In each height, the plain stock is the plentiful sizes, from the longest down until they cover the
  courses, and any stone that's long enough for a lintel. A size is plentiful if it could cover a
  fifth of its courses. If those stones aren't enough, that height keeps them all.
- A course starts and ends with stone, flush with the wall's ends. There's no joint at either end.
- An opening is never a joint, even if it's as narrow as one. The joints beside it keep no distance
  from its jambs, but they do keep the stagger from joints on its other side, one course up or down.
- One stock serves the whole wall, and no stone is set aside as a lintel. A long one may go anywhere.
- Each joint has its own width, and a course's joints are as even as the stagger allows, in every
  plan and at any effort. "More even" means a smaller spread, which is the thickest joint less the
  thinnest, on every side of its openings. A course is only moved to lessen its spread. Other
  stones, other cuts or moving two courses at once might do better.
- A stagger of 0 lets joints line up, with each other and with jambs. Bed joints play no part, and
  stones are never turned.
- Positions are whole numbers. A cut removes at least 1, even with a kerf of 0.
- Without a `shortest` line, a cut piece may be as short as 1. Either way, the planner tries to
  replace a cut piece that's shorter than it is high, if that takes no more cuts.
- A sliver is a cut piece that's shorter than half its course's height. Exactly half isn't one. The
  warnings follow the verdict, in the cutting list's order, and advise a `shortest` of half the
  tallest course that has a sliver, rounded up. Any `shortest` line, even `shortest 1`, stops them.
- If a job has several mistakes in its openings, those in their places are named before those in
  their bearings. A bearing that runs into another opening is a mistake on the bearing's line.
- Stones whose height matches no course are listed as left over.
- Effort is counted in steps and not in time, so the same job and effort always give the same plan.
