# Ashlar

Ashlar is squared stone that's laid in level rows, called courses, with mortar in the joints between
the stones. This command plans such a wall for a mason, before he lifts anything. You give it the
wall's size and the stones on hand. It tells you where each stone goes and which ones to saw
shorter, with as few cuts as it can find.

Every joint is kept between the thinnest and the thickest that you allow. It's also staggered, which
means that it keeps its distance from the joints in the course below, so that the stones overlap.

## Planning a wall
You describe the wall in a text file, which is called the job. This one is examples/garden-wall.txt.

    # A low garden wall. All sizes are in millimeters.
    length 1500
    courses 200 150 200   # the height of each course, from the bottom up
    joint 8 12            # the thinnest and the thickest
    stagger 100           # from the edge of a joint to the edge of the nearest one below
    kerf 4                # what a saw cut wastes
    shortest 100          # optional: the shortest piece worth cutting

    #     length height count
    stone 600    200    2
    stone 440    200    3
    stone 280    200    2
    stone 520    150    3
    stone 300    150

Build the program, and give it the job. With no file, it reads the job from standard input.

    stet build -o tmp/ashlar
    tmp/ashlar examples/garden-wall.txt

It prints this plan.

    Proven minimum: 2 cuts.

    Course 1, height 200
      stone  from    to  length  joint
      3-1       0   280     280     10
      1-1     290   890     600     10
      1-2     900  1500     600      -

    Course 2, height 150
      stone  from    to  length  joint
      4-1       0   520     520     10
      4-2     530  1050     520     10
      4-3    1060  1500     440      -  cut

    Course 3, height 200
      stone  from    to  length  joint
      3-2       0   280     280     10
      2-1     290   730     440     10
      2-2     740  1180     440     10
      2-3    1190  1500     310      -  cut

    Cutting list
      stone  height  length  cut to  offcut  course
      4-3       150     520     440      76       2
      2-3       200     440     310     126       3

    Stones left over
      lot  height  length  count
      5       150     300      1

The plan has a table for each course, then the cutting list, and then the stones left over.
Positions are measured from the wall's left end, and `joint` is the joint to a stone's right. Each
`stone` line of the job is a lot, so stone `4-3` is the third stone from the fourth such line. The
offcut is what's left of a stone once the piece and the saw's waste are taken from it.

Each course's joints are as even as the stagger allows. That means that moving that course's stones
alone couldn't lessen its spread, which is its thickest joint less its thinnest.

A job's lines may come in any order, and `#` starts a comment. Only `stone` and `opening` lines may
be repeated. A stone's count may be left out if it's 1. Sizes are whole numbers, in any one unit.

## Doors and windows
Each door or window has a line `opening FROM TO FIRST LAST [BEARING]`. It runs from position FROM to
TO, through courses FIRST to LAST, and its sides are its jambs. Stone meets each jamb flush, with no
joint. In the courses just under and just over it, joints keep the stagger from both jambs.

If you give a BEARING, the opening gets a stone lintel. That's one piece in the course above, which
covers the opening and rests on that much wall on each side. It comes from the same stock as the
rest, may be cut, and may carry several openings. With no BEARING, steel is taken to carry the
course above. This job is examples/doorway.txt.

    # A wall with a low door under a stone lintel. All sizes are in millimeters.
    length 2680
    courses 300 300 215
    joint 8 12
    stagger 100
    kerf 4
    opening 890 1790 1 2 150   # from 890 to 1790 in courses 1 and 2, with bearings of 150

    stone 590 300 4
    stone 290 300 4
    stone 440 215 4
    stone 290 215 2
    stone 1300 215             # long enough for the lintel

The command `tmp/ashlar examples/doorway.txt` prints this plan. An opening has a row of its own, and
a lintel's row ends in `lintel` or `cut lintel`.

    Proven minimum: 2 cuts.

    Course 1, height 300
      stone    from    to  length  joint
      1-1         0   590     590     10
      2-1       600   890     290      -
      opening   890  1790     900      -
      2-2      1790  2080     290     10
      1-2      2090  2680     590      -

    Course 2, height 300
      stone    from    to  length  joint
      2-3         0   290     290     10
      1-3       300   890     590      -
      opening   890  1790     900      -
      1-4      1790  2380     590     10
      2-4      2390  2680     290      -

    Course 3, height 215
      stone  from    to  length  joint
      3-1       0   440     440      9
      4-1     449   664     215      9  cut
      5-1     673  1973    1300      9  lintel
      4-2    1982  2272     290      8
      3-2    2280  2680     400      -  cut

    Cutting list
      stone  height  length  cut to  offcut  course
      4-1       215     290     215      71       3
      3-2       215     440     400      36       3

    Stones left over
      lot  height  length  count
      3       215     440      2

If no stone is long enough for a lintel, or there are too few that are, it says which to order
without searching. Without its last line, that job gets this answer.

    Impossible: the opening from 890 to 1790 needs a lintel of height 215, at least 1200 long.

A wall with three such openings and two long stones would get an answer like this one.

    Impossible: the wall takes at least 3 lintels of height 215, each at least 1200 long, and there are only 2.
    Each stone gives one piece: offcuts aren't reused.

A lintel's length runs to the nearest place on each side where a joint could stand, or else to a
jamb or the wall's end. So it's more than the opening and its bearings if a bearing is less than the
stagger, or if a neighbor is close. Openings with no room for a joint between them need one lintel
together, and lintels that one of your stones could span may also count as one. NOTES.md has the
exact rules for a lintel's length and for the count. Read "Limits" below before you order.

## How sure the answer is
The first line of the answer is its verdict.

| Verdict | Meaning | Exit code |
|-|-|-|
| Proven minimum | No plan has fewer cuts. | 0 |
| Best found | The plan keeps every rule, but one with fewer cuts may exist. A lower bound follows. | 0 |
| Impossible | No plan exists, for the reason given. | 1 |
| Gave up | No plan was found, but one may exist. | 4 |

A mistake in the job or the options exits with 2, and output that couldn't be written exits with 3.

After "Best found" or "Gave up", you can search harder with an option such as `--effort 100`. The
default effort is 10. Effort is counted in steps and not in time, so the same job and effort always
give the same plan. If a wall could do without its half blocks or its few odd stones, it's also
searched without them. So adding halves to a front of whole blocks and lintels doesn't lose its
plan.

A cut piece that's shorter than half its course's height is a sliver. If the job has no `shortest`
line, the verdict is followed by a warning for each sliver, as below, and the exit code is still 0.

    Proven minimum: 1 cut.
    Warning: stone 1-3 is cut to only 1, in course 1.
    To forbid such slivers, add the line 'shortest 100'.

## What's proved, and what's only tested
The proofs are about the job as it was read, and the answer before it's put in words. Reading the
job's text is only tested, and so is printing each number in its sentence or column.

### The plan and the verdict
**Every plan is checked against these rules before it's printed.**

- Every course runs from end to end in stones of its height, flush to each jamb and with no stone in
  an opening.
- Every joint is in tolerance, and staggered from those below and from the corners of openings.
- Every stone lintel is one piece with its full bearing.
- Every stone is on hand, and gives at most one piece.
- Every cut piece is at least the shortest allowed, and fits in its stone with the saw's waste.

It's proved that the check passes exactly the plans that keep these rules. If the search ever made
one that didn't, the program would stop. Below, a "plan" is one that keeps them, as this page and
NOTES.md read them, so none reuses an offcut.

**It's proved that the verdict is true,** and that the report is for this job and begins with that
verdict. No plan has fewer cuts than a "Proven minimum", or than the lower bound under "Best found".
An "Impossible" wall has no plan, and a search that only stopped is never called impossible.

**It's proved that the lists add up.** The cutting list has each cut piece once, and nothing else.
The piece, the saw's waste and the offcut add up to the stone. Each `stone` line's count is its
stones in the wall plus its leftovers. No pieces of a course overlap, or stick out of the wall.

**It's proved that the joints are even, at any effort.** No course could have a smaller spread by
sliding its own pieces, with the other courses where they are. Evening changes no stone, order or
length. It's only tested that evening ends, and that it leaves a plan alone if it's already even.

**It's proved that you're warned of every sliver** and of nothing else, or of none if the job has a
`shortest`. The order and place of the warnings are only tested, as is the `shortest` they advise.

**It's only tested that you get an answer,** in good time and without a crash. A planner that gave
up on every search would satisfy the proofs. It's also only tested that half blocks don't lose a
front of whole blocks its plan, and that a few odd stones cost a brick wall no more cuts than it has
without them at a tenth of the effort. So are finding mistakes in the job, the exit codes, and
marking openings and lintels in the tables.

### The reason after "Impossible"
**It's proved that no plan has a shorter lintel than you're told it needs,** whatever stones you
order. Both reasons about lintels use the lengths that NOTES.md's rule gives. A missing lintel has
its course's height, and no such stone is on hand. It's only tested that its course can be laid with
just that length, and which missing lintel is named first.

**It's proved that a shortage of lintels is real.** The count of stones is what your `stone` lines
add up to, for that height and length. The count of lintels is more than that, and no more than the
openings that need such a stone. If you add stones of the named length, the wall has no plan until
you have that many, though longer stones might do with fewer. Whether you're told doesn't depend on
the effort, or on the order of the stones and openings. It's only tested that a shortage is found,
that its count isn't too low, and which length and height are named.

**Some numbers in the other reasons are proved,** where they're worked out. If the stones fall
short, then they, their thickest joints and the shortfall add up to the courses, less their
openings. If there are too few stones, the count on hand is the job's. If one of two courses needs a
longer stone, the job has neither stone, and no stock builds the wall without one of them. The rest
is only tested: how many stones the courses take, the longest stones on hand, which courses a search
found no way to lay, and the line about offcuts.

### How it's tested
The planner is compared with one that tries everything, on thousands of tiny walls, and on the same
walls in much finer units. It's also run on thousands of walls of real size that were built around a
known plan, and on a few huge ones. Those walls come with and without openings. Walls with plenty of
long stones have to get a plan, in any unit and with loose or fixed joints, and so do some house
fronts. Half blocks and odd stones are each tried on hundreds of walls.

Evening is compared with a model that tries every width for every joint. A lintel's length is
compared with a model that tries every way to lay its course, and a shortage with one that tries
every way to share the stones. The reports of thousands of walls are read back, and each number is
checked against the job.

## Limits
**Offcuts aren't reused.** Each stone gives one piece, so "fewest cuts" and "impossible" both mean
"with one piece from each stone". The report says so if the wall takes more lintels or more stones
than there are, or if every way to lay some courses fails. Stones are never turned, and the bed
joints between courses play no part.

**Some jobs are refused.** No number may be over a billion. An opening can't reach the wall's end or
touch another, even at a corner. A bearing needs a course over it, and can't run past the wall's end
or into another opening.

**The stones that a reason names may still not build the wall.** A lintel's length leaves out the
stock, the saw, `shortest` and the other courses' joints. For example, two lintels may leave a gap
that's too wide for a joint and too narrow for a stone. Only the longest length that's short is
named, so add those stones to the job and run it again before you order.

**A shortage of lintels may be missed, or its count may be too low,** on a wall with too many ways
to share the stones. That can happen with 40 windows, if some of the stones are long enough for two.

**Joints are only evened a course at a time.** Other stones, other cuts or moving two courses at
once might make them more even.

**Taking the advice about slivers** may cost more cuts, or make the wall impossible.

**A hard wall takes time.** Most walls take under a second. A hard one is searched for 5 to 15
seconds, or about ten times as long with `--effort 100`, and one with hundreds of courses may take
longer. When no plan is found, the second search without halves and odd stones can double the time.
The effort doesn't limit the evening of joints. That's quick, unless a course has thousands of
stones and a tiny stagger.

**A hard wall may give up,** at any stagger, whether or not it has a plan. Walls are hardest when
many of the stones are shorter than twice the stagger, since those can't bridge a joint. A house
front may give up if its lintels leave a short piece between them, if lintels in neighboring courses
only just fit over a narrow pier, or if there are only enough lintels when openings share them.

**A wide stagger makes a house front hard.** With a stagger of up to 125, a front of 8 m and 12
courses nearly always has a plan within a second, and is then searched like any hard wall. It often
ends in "Best found". That's for blocks of 390 or 440, with or without halves, or mixed sizes from
290 to 590, with a quarter to spare. If the mix goes down to 215, about nineteen fronts in twenty
have a plan that soon, with a stagger of up to 100. With a stagger of 150, a third or more have no
plan after a second, and many of those give up.

## How it works
src/planner.stet first looks for an obvious reason why the wall can't be built (obstacle and
lintel_shortage). Then it takes turns between finding better plans (rework) and proving that there
are none (bounds and packing). src/plain_stock.stet picks the stones for its second search. Once the
stones and cuts are chosen, evening moves them to even out the joints. src/rules.stet has the rules
and their check.

Rework and bounds share src/search.stet, which chooses stones and the order of joints, and leaves
exact positions open until the end (ruler). Bounds runs it exhaustively. Rework gives it settings
that keep long stones for the lintels (lintel_guess), and tries a course that stays stuck with no
short pieces in its middle, and with the shortest stones first.

The planner sees a course as its outline: the stretches between its jambs, and the rooms that
corners and lintels leave for joints. Every `Lintel` comes from there, for the search and for the
reasons alike.

The claims about the verdict and the joints are on `solve`, in src/planner.stet. Each part that
rules plans out claims that it rules out no sound one, and the lemmas for that are in src/proofs/.
Rework needs no proof, since its plans go through the check. `stet prove` proves the claims, and
`stet test --scripts` runs the tests.
