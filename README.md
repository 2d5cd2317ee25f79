# Ashlar

Arranges a mason's stones into wall courses with the fewest cuts, keeping every mortar joint within
tolerance and staggered from the course below.

    stet build -o tmp/ashlar
    tmp/ashlar examples/garden-wall.txt

With no file, it reads the job from standard input.

## The job
This is examples/garden-wall.txt. Lines may come in any order, and a stone's count may be left out.
Sizes are whole numbers up to a billion, in any one unit.

    # A low garden wall. All sizes are in millimeters.
    length 1500
    courses 200 150 200   # the height of each course, from the bottom up
    joint 8 12            # the thinnest and the thickest
    stagger 100           # from the edge of a joint to the edge of the nearest one below
    kerf 4                # what a saw cut wastes
    shortest 100          # optional: the shortest piece worth cutting

    #     length height count
    stone 600    200    2
    stone 440    200    3
    stone 280    200    2
    stone 520    150    3
    stone 300    150

### Doors and windows
Each has a line `opening FROM TO FIRST LAST [BEARING]`. It runs from position FROM to TO, through
courses FIRST to LAST, and its sides are its jambs.

    opening 400 1300 1 9 150   # a door, under a stone lintel that bears 150 on each side
    opening 2000 3000 4 9      # a window, under steel

- Stone meets each jamb flush, with no joint.
- In the courses just under and just over an opening, joints keep the stagger from both jambs.
- With a BEARING, one piece in the course above covers the opening and both bearings. It comes from
  the same stock as the rest, may be cut, and may carry several openings.

An opening can't reach the wall's end or touch another, even at a corner. A bearing needs a course
over it, and can't run past the wall's end or into another opening.

If there are too few long stones for the lintels, it says which to order, without searching:

    Impossible: the wall takes at least 3 lintels of height 215, each at least 1210 long, and there are only 2.
    Each stone gives one piece: offcuts aren't reused.

A lintel's length runs to the nearest place on each side where a joint could stand, or else to a
jamb or the wall's end. So it's more than the opening and its bearings if a bearing is less than the
stagger, or if a neighbor is close. Openings with no room for a joint between them need one lintel
together. Lintels that one of your stones could span may also count as one. Only the longest length
that's short is named, so add those stones and run it again before you order.

**The stones that are named may still not build the wall.** For example, two lintels may leave a gap
that's too wide for a joint and too narrow for a stone.

## The plan
It has a table for each course, the cutting list, and the stones left over. Positions are measured
from the wall's left end. Stone `4-3` is the third stone from the fourth `stone` line.

    Proven minimum: 2 cuts.
    ...
    Course 2, height 150
      stone  from    to  length  joint
      4-1       0   520     520     10
      4-2     530  1050     520     10
      4-3    1060  1500     440      -  cut
    ...
    Cutting list
      stone  height  length  cut to  offcut  course
      4-3       150     520     440      76       2
      2-3       200     440     310     126       3

An opening has a row of its own, and a lintel's row ends in `lintel` or `cut lintel`.

Each course's joints are as even as the stagger allows: moving that course's stones alone couldn't
lessen its spread, which is its thickest joint less its thinnest.

**Offcuts aren't reused:** each stone gives one piece. The first line says how sure the answer is.

| First line | Meaning | Exit code |
|-|-|-|
| Proven minimum | No plan has fewer cuts. | 0 |
| Best found | The plan keeps every rule, but one with fewer cuts may exist. A lower bound follows. | 0 |
| Impossible | No plan exists, for the reason given. | 1 |
| Gave up | No plan was found, but one may exist. | 4 |

A cut piece that's shorter than half its course's height is a sliver. If the job has no `shortest`
line, the verdict is followed by a warning for each, and the exit code is still 0. Taking the advice
may cost more cuts, or make the wall impossible.

    Proven minimum: 1 cut.
    Warning: stone 1-3 is cut to only 1, in course 1.
    To forbid such slivers, add the line 'shortest 100'.

A mistake in the job or the options exits with 2, and output that couldn't be written with 3.

Most walls take under a second. A hard one is searched for 5 to 15 seconds, or about ten times as
long with `--effort 100`. The default effort is 10. Walls are hardest when many of the stones are
shorter than twice the stagger, since those can't bridge a joint. The effort doesn't limit the
evening of joints. That's quick, unless a course has thousands of stones and a tiny stagger.

If a wall could do without its half blocks or its few odd stones, it's also searched without them.
So adding halves to a front of whole blocks and lintels doesn't lose its plan. When no plan is
found, that second search can double the time that it takes to give up.

With a stagger of up to 125, a house front of 8 m and 12 courses nearly always has a plan within a
second, and is then searched like any hard wall. It often ends in "Best found". That's for blocks of
390 or 440, with or without halves, or mixed sizes from 290 to 590, with a quarter to spare. If the
mix goes down to 215, about nineteen fronts in twenty do, with a stagger of up to 100. With a
stagger of 150, a third or more have no plan after a second, and many of those give up.

**A hard wall may still give up,** at any stagger, whether or not it has a plan. A front may do so
if its lintels leave a short piece between them, if lintels in neighboring courses only just fit
over a narrow pier, or if there are only enough lintels when openings share them.

## What's proved, and what isn't
The proofs are about the job as it was read, and the answer before it's put in words. Reading the
job's text is only tested, and so is printing each number in its sentence or column.

- **Every plan is checked against these rules before it's printed.**
  - Every course runs from end to end in stones of its height, flush to each jamb and with no stone
    in an opening.
  - Every joint is in tolerance, and staggered from those below and from the corners of openings.
  - Every stone lintel is one piece with its full bearing.
  - Every stone is on hand, and gives at most one piece.
  - Every cut piece is at least the shortest allowed, and fits in its stone with the saw's waste.

  It's proved that the check passes exactly the plans that keep these rules. If the search ever made
  one that didn't, the program would stop. Below, "plan" means one that keeps them, as NOTES.md
  reads them, so none reuses an offcut.
- **Proved: the verdict is true.** The report is for this job, and begins with that verdict.
  - No plan has fewer cuts than a "Proven minimum", or than the lower bound under "Best found".
  - An "Impossible" wall has no plan. A search that only stopped is never called impossible.
- **Proved: the joints are even, at any effort.** No course could have a smaller spread by sliding
  its own pieces, with the other courses where they are. Evening changes no stone, order or length.
- **Proved: the lists add up.** The cutting list has each cut piece once, and nothing else. The
  piece, the saw's waste and the offcut add up to the stone. Each `stone` line's count is its stones
  in the wall plus its leftovers. No pieces of a course overlap, or stick out of the wall.
- **Proved: the cuts that get a warning** are every sliver and nothing else, or none if the job has
  a `shortest`.
- **Proved: no plan has a lintel that's shorter than it's said to need,** whatever stones you order.
  Both reasons take each opening's lintel at the length that NOTES.md's rule gives. That its course
  can be laid with just that length is only tested, against a model that tries every way to lay it.
- **Proved: a shortage of lintels is real.**
  - The count of stones is what your `stone` lines add up to, for that height and length.
  - The count of lintels is more than that, and no more than the openings that need such a stone.
  - If you add stones of the named length, the wall has no plan until you have that many. Longer
    stones might do with fewer.
  - Whether you're told of a shortage doesn't depend on the effort, or on the order of the stones
    and openings.
- **Proved: some numbers in the other reasons after "Impossible",** where they're worked out.
  - A missing lintel has its course's height, and the length that NOTES.md's rule gives. No such
    stone is on hand.
  - If the stones fall short, then they, their thickest joints and the shortfall add up to the
    courses, less their openings.
  - If there are too few stones, the count on hand is the job's.
  - If one of two courses needs a longer stone, the job has neither stone, and no stock builds the
    wall without one of them.
- **Not promised: that the stones which a reason names will build the wall.** A lintel's length
  leaves out the stock, the saw, `shortest` and the other courses' joints.
- **Only tested.**
  - That the planner gets an answer, in good time and without crashing. One that gave up on every
    search would satisfy the proofs. It's compared with a planner that tries everything, on
    thousands of tiny walls, and on the same walls in much finer units. It's also run on thousands
    of walls of real size that were built around a known plan, and on a few huge ones. Those tiny
    and real walls come with and without openings. Walls with plenty of long stones have to get a
    plan, in any unit and with loose or fixed joints, and so do some house fronts.
  - That half blocks don't lose a front of whole blocks its plan, and that a few odd stones cost a
    brick wall no more cuts than it has without them at a tenth of the effort. Each is tried on
    hundreds of walls.
  - That evening ends, and that it leaves a plan alone if it's already even. It's compared with a
    model that tries every width for every joint.
  - That a shortage of lintels is found, that its count isn't too low, and which length and height
    are named. It's compared with a model that tries every way to share the stones. On a wall with
    too many ways to try, the count may be too low, or the shortage missed. That can happen with 40
    windows, if some of the stones are long enough for two.
  - The rest of the reason after "Impossible": which missing lintel is named first, how many stones
    the courses take, the longest stones on hand, which courses a search found no way to lay, and
    the line about offcuts.
  - The order and place of the warnings, and the `shortest` that they advise.
  - Finding mistakes in the job, the exit codes, and marking openings and lintels. The reports of
    thousands of walls are read back, and each number is checked against the job.

## How it works
src/planner.stet takes turns between finding better plans (rework) and proving that there are none
(bounds and packing). Rework and bounds share one exhaustive search (search), which chooses stones
and the order of joints, and leaves exact positions open until the end (ruler). Once the stones and
cuts are chosen, evening moves them to even out the joints. src/rules.stet has the rules and their
check. The planner sees a course as its outline: the stretches between its jambs, and the rooms that
corners and lintels leave for joints. The lintels' lengths come from it too, for the search and for
the reasons alike. src/lintel_guess.stet keeps long stones for the lintels. A course that stays stuck is
also tried with no short pieces in its middle, and with the shortest stones first.
src/plain_stock.stet picks the stones for the second search.

The claims about the verdict and the joints are on `solve`, in src/planner.stet. Each part that
rules plans out claims that it rules out no sound one, and the lemmas for that are in src/proofs/.
 Rework needs no proof, since its plans go through the check.
