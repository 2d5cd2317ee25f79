# Reviews

## 2027-01-07, at 1d4b091
**No bug found.** Four gaps are listed below for the owner.

### What I tried
- 12,200 random jobs, from tiny walls to fronts of three storeys, in coarse and fine units. None
  crashed, and a separate checker read every printed plan back without finding a fault. Each
  shortage of lintels, or lack of one, matched a separate model of NOTES.md's count. (Fronts with 15
  or more openings weren't compared.)
- 599 of those were fronts with one lintel stone taken away. Each was told of its lintels at once,
  or had a plan.
- 1,000 jobs against the program from before the ticket. Only the new reason differed, and never on
  a wall that had a plan. It stayed the same with the lines shuffled and another effort. A hard wall
  without openings was no slower.
- Odd numbers and characters, CRLF, an empty job, a job given twice, a link, a folder, the report
  piped back in, and output that's full or closed.
- Walls of up to 500 m, 2,000 courses or 2,500 stone lines, and efforts of up to 100. Time only
  passed README's 15 seconds by much on walls that nobody builds: 35 s for 600 courses, and 45 s for
  2,000.

### For the owner to decide
README.md or NOTES.md allows each of these, but each can cost a mason time or a stone. All the jobs
have these lines, and courses of 215:

    joint 8 12
    kerf 4
    shortest 100
    stone 440 215 5000
    stone 290 215 3000
    stone 590 215 900

1. **The lintel that I'm told to order may be one that can't be laid.** The length is the ticket's,
   the opening plus its bearings, but other rules may need more. Should it allow for them?
   - *A bearing that's less than the stagger.* With 12 courses and these lines, it says "3 lintels
     of height 215, each at least 1100 long, and there are only 2":

         length 8000
         stagger 150
         opening 1000 1900 4 9 100
         opening 3500 4400 1 9 100
         opening 6000 6900 4 9 100
         stone 1300 215 2

     Add `stone 1100 215`, and it searches for 8 seconds, gives up and advises a higher effort. No
     effort would help, since the joints have to clear the corners by 150. Add `stone 1200 215`
     instead, and there's a plan.
   - *Bearings that overlap.* With 12 courses, `length 8000`, `stagger 100`,
     `opening 1000 1900 4 9 150`, `opening 2100 3000 4 9 150` and `stone 1300 215`, it asks for a
     second lintel of 1200. With 50 of those it's still impossible. One of 2300 builds it.
2. **A front of 40 windows can be a lintel short and not be told.** Take `length 15800`,
   `stagger 100` and 48 courses. The windows are 900 wide with a bearing of 150, and start at 700,
   2200 and so on to 14200, in courses 4-9, 16-21, 28-33 and 40-45. Add `stone 2700 215 8` and
   `stone 1200 215 23`. A long stone carries two windows at most, so these carry 39. The ticket asks
   for the shortage, which by NOTES.md is 32 lintels of 1200 against 31. It searches for 8 seconds,
   gives up and advises a higher effort. One more 1200 gets a plan. This is NOTES.md's "too many
   ways to share the stones", and it's reached with just two lengths of lintel. Like fronts of 32
   windows were told. Is that limit high enough?
3. **A stone that can only be shared on paper hides a shortage.** Take the first job above, move the
   door to `opening 2500 3400 1 9 100`, and let the lintel stones be one 2600 and one 1300. The
   ticket's count is 3 against 2. But the 2600 is taken to carry two openings, though the stagger
   makes that 2700, so it gives up after 9 seconds and advises a higher effort. One 1200 more gets a
   plan. This belongs with NOTES.md's open question.
4. **Lintels that only just fit over a narrow pier may end in "Gave up".** Of 601 fronts that had a
   long enough stone for every lintel, 4 gave up, each with a pier of about 500 and bearings of 200.
   The two that I ran at `--effort 100` still did. I don't know whether they have a plan. README.md
   warns of this for lintels in neighboring courses, but in one front they were in the same course.
