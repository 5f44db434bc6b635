# Reviews

## 2027-01-09, of 25cbb99 (after pausing)
**No bug found.**

### What I tried
- 6,000 random flights through a built caller, against a tick-by-tick model written afresh for this
  review. They had up to 61 critical tasks of up to 12 stages, 70 optional tasks, tied slots, empty
  buffers, runs over their cost, several faults in one tick, and faults, pauses and resumes between
  calls of `run_until`. Every refusal, response time, call of the board and report matched.
- Times of 2^60, a flip of bit 2^56, no tasks, 100,000 stages, 100,000 optional tasks, 2 million
  faults injected in reverse, and a `compute` that holds a 10 MB table. Each ran in about a second
  or less.
- The README's three programs as importers, a board that wraps another, and a board that runs a
  second kernel. All run and prove. Ten ways to alter a plan, or to alter or copy a kernel, from
  outside don't compile.

### Known gaps, for the owner to decide
README.md or NOTES.md names each of these. The ticket on stages accepted 2, 4 and 5, and 3 follows
from 2. Deadlines equal periods unless given.

1. **A paused task can still send the board an output.** Take period 30, three stages of cost 2, and
   a spacing of 50, and pause it at 5. Two more stages begin, take 8 ticks and publish at 24. The
   ticket says that a paused task takes no time, and that the board hears nothing of it. So a landing
   command can arrive up to a deadline after its pause. This is the open question in NOTES.md.
2. **Two faults that are too close can publish a wrong output, and count as a correction.** Take
   period 10, cost 2, a spacing of 50 and a right output of the one byte 21, with flips of bit 0 at
   0 and bit 8 at 4. They outvote the clean second run: 20 is published at 6, and the report has 1
   correction. The board isn't warned. The demo's storm publishes 17 wrong commands of 14,958.
3. **The same two faults can end the whole program, through a later stage.** Take period 20, a
   spacing of 10, and two stages of cost 2. The first gives its input modulo 4, and the second looks
   that up in a list of four. With flips of bit 7 at 20 and 22, the second gets 129 and panics. No
   task runs again, and the job isn't reported as withheld.
4. **Admission can take minutes.** Tasks of cost 1 with periods of 3, 9, 27 and so on took 1.9 s,
   5.7 s and 17 s for 18, 19 and 20 tasks. Its time also grows with the square of the number of
   tasks: 10,000 equal ones on a processor that's a fifth full took 0.5 s, and 100,000 took 53 s.
5. **Admission refuses some tasks that would fit.** Take two stages of cost 3, with period 1,000 and
   deadline 20, and a spacing of 1,000. An ordinary task of period 1,000 and cost 140 is refused
   beside it, though three runs of everything need only 438 ticks.

### Also noticed
- The report can say "displaced 10 ticks of optional work, by 1 of third runs", for a hang at 0 in
  a task of period 30 and cost 10 whose runs take 1, beside optional work of cost 28. Both numbers
  are right, since the hung run took the rest, but the line doesn't say so.
- A caller under `must only panic explicitly` can't prove the README's pausing example as written.
  The prover doesn't know that a new kernel's `now` is 0, or how many positions it has.
- An importer's `stet prove --fresh` took 34 s on four cores, where README.md said about ten.
- Which run a fault hits isn't proved. With faults made to miss the open jobs of paused tasks, the
  claims of `Kernel.strike` still prove.
