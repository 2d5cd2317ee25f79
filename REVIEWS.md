# Reviews

## 2027-01-07, at 1d4b091
**No bug found.** Four gaps are listed below for the owner.

### What I tried
- 12,200 random jobs, from tiny walls to fronts of three storeys, in coarse and fine units. None
  crashed, and a separate checker read every printed plan back without finding a fault. Each
  shortage of lintels, or lack of one, matched a separate model of NOTES.md's count. (Fronts with 15
  or more openings weren't compared.)
- 599 of those were fronts with one lintel stone taken away. Each was told of its lintels at once,
  or had a plan.
- 1,000 jobs against the program from before the ticket. Only the new reason differed, and never on
  a wall that had a plan. It stayed the same with the lines shuffled and another effort. A hard wall
  without openings was no slower.
- Odd numbers and characters, CRLF, an empty job, a job given twice, a link, a folder, the report
  piped back in, and output that's full or closed.
- Walls of up to 500 m, 2,000 courses or 2,500 stone lines, and efforts of up to 100. Time only
  passed README's 15 seconds by much on walls that nobody builds: 35 s for 600 courses, and 45 s for
  2,000.

### For the owner to decide
README.md or NOTES.md allows each of these, but each can cost a mason time or a stone. All the jobs
have these lines, and courses of 215:

    joint 8 12
    kerf 4
    shortest 100
    stone 440 215 5000
    stone 290 215 3000
    stone 590 215 900

1. **The lintel that I'm told to order may be one that can't be laid.** The length is the ticket's,
   the opening plus its bearings, but other rules may need more. Should it allow for them?
   - *A bearing that's less than the stagger.* With 12 courses and these lines, it says "3 lintels
     of height 215, each at least 1100 long, and there are only 2":

         length 8000
         stagger 150
         opening 1000 1900 4 9 100
         opening 3500 4400 1 9 100
         opening 6000 6900 4 9 100
         stone 1300 215 2

     Add `stone 1100 215`, and it searches for 8 seconds, gives up and advises a higher effort. No
     effort would help, since the joints have to clear the corners by 150. Add `stone 1200 215`
     instead, and there's a plan.
   - *Bearings that overlap.* With 12 courses, `length 8000`, `stagger 100`,
     `opening 1000 1900 4 9 150`, `opening 2100 3000 4 9 150` and `stone 1300 215`, it asks for a
     second lintel of 1200. With 50 of those it's still impossible. One of 2300 builds it.
2. **A front of 40 windows can be a lintel short and not be told.** Take `length 15800`,
   `stagger 100` and 48 courses. The windows are 900 wide with a bearing of 150, and start at 700,
   2200 and so on to 14200, in courses 4-9, 16-21, 28-33 and 40-45. Add `stone 2700 215 8` and
   `stone 1200 215 23`. A long stone carries two windows at most, so these carry 39. The ticket asks
   for the shortage, which by NOTES.md is 32 lintels of 1200 against 31. It searches for 8 seconds,
   gives up and advises a higher effort. One more 1200 gets a plan. This is NOTES.md's "too many
   ways to share the stones", and it's reached with just two lengths of lintel. Like fronts of 32
   windows were told. Is that limit high enough?
3. **A stone that can only be shared on paper hides a shortage.** Take the first job above, move the
   door to `opening 2500 3400 1 9 100`, and let the lintel stones be one 2600 and one 1300. The
   ticket's count is 3 against 2. But the 2600 is taken to carry two openings, though the stagger
   makes that 2700, so it gives up after 9 seconds and advises a higher effort. One 1200 more gets a
   plan. This belongs with NOTES.md's open question.
4. **Lintels that only just fit over a narrow pier may end in "Gave up".** Of 601 fronts that had a
   long enough stone for every lintel, 4 gave up, each with a pier of about 500 and bearings of 200.
   The two that I ran at `--effort 100` still did. I don't know whether they have a plan. README.md
   warns of this for lintels in neighboring courses, but in one front they were in the same course.

## 2027-01-07, at d0a35ce
**One bug found:** ordinary house fronts that have a plan end in "Gave up". Two gaps follow it.

The review above checked that the answers are true. This one asked whether an answer is found, mostly
by comparing jobs that share a plan: with a few more stones, with a stricter rule, or mirrored.

### Bug: a house front with some half blocks and no `shortest` line gives up
    length 8000
    courses 190 190 190 190 190 190 190 190 190 190 190 190
    joint 8 12
    stagger 100
    kerf 4
    opening 940 2140 6 9 150
    opening 4050 4960 1 9
    opening 5930 7130 4 9 150
    stone 390 190 244
    stone 1500 190 2
    stone 190 190 24

**The right answer** is a plan, at the default effort. The ticket for doors and windows (b820157)
asks that of just this wall: 8 m, 12 courses, a door, two windows and a quarter more stone than it
needs. And the program finds plans for it when the job is made *harder*, in a second at `--effort 1`:
- Without the last line, it prints a plan with 46 cuts.
- With `shortest 100` added, it prints one with 45.

A separate checker passed both as plans for the job above.

**What it did:** it searched for 8 seconds, printed "Gave up: no plan was found, but there may be
one. Try a higher --effort." and exited with 4. At `--effort 100` it gave up after 81 seconds. With
5,000 of the 390s it still gives up at the default effort.

**It's common.** I took 200 such fronts of 390 blocks, which all had a plan, and added 12, 24 or 48
halves. Of the 105 with no `shortest` line, 36 then gave up, and each of those got a plan once
`shortest 100` was added. None of the other 95 gave up, nor did 200 plain walls. Blocks of 440 with
halves of 215 and a stagger of 110 do it too.

NOTES.md lets a hard wall give up, but README.md says that such a front "nearly always has a plan
within a second". Neither of its exceptions applies: the lintels are in one course and far apart,
and each has its own stone. It also calls walls hard when many stones are shorter than twice the
stagger, but here that's 24 of 270, and none of them is needed.

### For the owner to decide
1. **Two more stones can cost six more cuts.** Take `length 7300`, 14 courses of 65, `joint 8 12`,
   `stagger 86`, `kerf 4`, `shortest 50` and `stone 215 65 594`. That's a proven minimum of 14 cuts,
   at once. Add `stone 617 65 2`, and the best found is 20. It takes `--effort 100` and a minute to
   get back to 14. "Best found" is true, and this is rare: a few odd stones made 3 of about 700 plans
   worse by three cuts or more, and turned one more into "Gave up".
2. **Some fronts give up even with a `shortest` line.** This one does at the default effort, though
   its mirror image has a plan in a second. It gets one at `--effort 100`.

       length 7050
       courses 215 140 140 215 215 215 140 215 215 215 140 140
       joint 10 10
       stagger 75
       kerf 4
       shortest 150
       opening 955 2155 4 10 150
       opening 3005 3915 1 10
       opening 4820 6320 3 10 150
       stone 290 140 40
       stone 440 140 27
       stone 365 140 32
       stone 215 215 75
       stone 590 215 28
       stone 1500 140 1
       stone 1800 140 1

   Of about 850 fronts with varied heights and stock, with and without `shortest`, 78 gave up, most
   with a stagger of 150. Seven of those had a plan when mirrored. I don't know whether the rest have
   one. Should README.md's "nearly always" name the stagger that it holds for?

### What else I tried, and found right
- 8,000 jobs with each number on its own scale, such as joints of 0 or a billion, a kerf longer than
  the stones, and openings as narrow as a joint. None crashed, or took over 4 seconds at `--effort 1`.
- 900 plain walls of one or two sizes of brick or block, with staggers up to a half bond. None gave up.
- 500 fronts of 15 to 60 windows, which the review above didn't compare, with piers too wide to share
  a lintel. Each shortage, or lack of one, matched the ticket's count.
- The warnings and the advised `shortest` on 2,000 small walls, against their cutting lists. On 41 of
  the 574 with slivers, taking the advice cost no cut. NOTES.md only says that the planner tries.
- Efforts that are out of range, fractional, missing or given twice, two files, and `-` for the job.
