# Reviews

## 2027-01-09, of defb784 (as an importer)
**Two bugs found.** The review below this one covered the schedule, so this one looks at shipping a
program that uses the package, and at what a job's calculation really costs.

### Bugs, worst first
1. **A program that runs a staged task can't be released.**
   - Input: make a project, run `stet add PATH/TO/rerun drone/rerun`, and use the README's program
     from "A long job in stages" as src/main.stet, with `double`, `Drone` and the imports that they
     need. Run `stet release`.
   - Right answer: a released program, as the README's other two examples give. SPEC.md asks for a
     package that other programs import, and a release is how they ship.
   - What it did: "FAILED: 16 errors. Nothing was built." Each is an `unproved` guard inside the
     package, and says "Its author needs to fix it". The first is at rerun.stet:394, and the rest
     are in rerun.stet and src/critical.stet.
   - Every importer that I tried failed so if it ran a plan from `StagedPlan.admit`, even with one
     task of one stage. `--fresh`, `--thorough` and `--lib js` fail too, and so does the package as
     it was when stages landed (99b77f1). Those that ran a plan from `Plan.admit` all released.
   - Nothing warns of it sooner. That importer's `stet run`, `stet build`, `stet prove --thorough`
     and `stet prove deps` pass, and so does the package's own `stet release`. Test a fix from a
     separate project, since test/long_route.stet releases from inside this one, and fails only as
     an importer.
2. **A run that's stopped at its cost still takes all of its real time, and holds up every task.**
   - Input: a route planner that tries every order of n stops, where n is its one-byte input and
     `run_time` gives n!. Its period is 1,000 and its cost 120, which is enough for 5 stops. A more
     urgent task has period 1,000, deadline 100 and cost 10, and the spacing is 1,000. The board
     gives 5 for each job but the second, and 13 for that. Run until 3,000, with no faults.
   - Right answer: job 2 is withheld at 1,260 about as quickly as with 6 stops, which takes 3 ms.
     NOTES.md says that a run is stopped at its declared cost, and that a job that's over its cost
     harms no other. Nothing that such a run computes is ever used.
   - What it did: it gave the right events and report, after 179 s. With 12 stops it took 14 s, and
     with 11, 1.4 s.
   - If the calculation never ends on that input, nor does `run_until`, even though `run_time` says
     that it's over its cost. So a runaway job can't be simulated with its real code. README.md
     warns that a `compute` that loops stops every task, but not that one that's merely over its
     cost runs in full.

### Known gap, for the owner to decide
The five below still stand. This one follows NOTES.md's rule, which the ticket on stages accepted.

- **"Displaced" can be far more than all the optional work there is.** Take a task of period 100 and
  cost 30, an optional task of period 100 and cost 1, and a flip at 0. By 100 the report says
  "displaced 30 ticks of optional work". There was only 1 tick of it, and that job finished on time.
  The number is how long optional work waited, though it reads as how much was lost.

### What else I tried, and found right
- One stormy flight with stages, overruns and a pause gave the same events and report natively, in
  16 tasks that share a plan, in `tasks.isolated`, and built as JavaScript and as WebAssembly.
- A board that publishes a fallback for each withheld job, and an importer's test with generated
  tasks, faults and board. A board that waits doesn't compile.
- 60 million jobs with 10 million faults and as many pauses or resumes stay under 2 MB, in a `--dev`
  build too. A `run_time` that holds a 10 MB table costs nothing for each job, and stages whose
  outputs range from 1 byte to 1 MB stay quick.
- A day's pause of a 1 ms task took 1.1 s, and a million optional tasks released at once took 4 s.
- Admission answered for 10,000 tasks in 0.4 to 2.6 s, with periods spread over up to five powers of
  ten and a processor 50% to 99% full. README.md says under a second for typical ones.

## 2027-01-09, of 25cbb99 (after pausing)
**No bug found.**

### What I tried
- 6,000 random flights through a built caller, against a tick-by-tick model written afresh for this
  review. They had up to 61 critical tasks of up to 12 stages, 70 optional tasks, tied slots, empty
  buffers, runs over their cost, several faults in one tick, and faults, pauses and resumes between
  calls of `run_until`. Every refusal, response time, call of the board and report matched.
- Times of 2^60, a flip of bit 2^56, no tasks, 100,000 stages, 100,000 optional tasks, 2 million
  faults injected in reverse, and a `compute` that holds a 10 MB table. Each ran in about a second
  or less.
- The README's three programs as importers, a board that wraps another, and a board that runs a
  second kernel. All run and prove. Ten ways to alter a plan, or to alter or copy a kernel, from
  outside don't compile.

### Known gaps, for the owner to decide
README.md or NOTES.md names each of these. The ticket on stages accepted 2, 4 and 5, and 3 follows
from 2. Deadlines equal periods unless given.

1. **A paused task can still send the board an output.** Take period 30, three stages of cost 2, and
   a spacing of 50, and pause it at 5. Two more stages begin, take 8 ticks and publish at 24. The
   ticket says that a paused task takes no time, and that the board hears nothing of it. So a landing
   command can arrive up to a deadline after its pause. This is the open question in NOTES.md.
2. **Two faults that are too close can publish a wrong output, and count as a correction.** Take
   period 10, cost 2, a spacing of 50 and a right output of the one byte 21, with flips of bit 0 at
   0 and bit 8 at 4. They outvote the clean second run: 20 is published at 6, and the report has 1
   correction. The board isn't warned. The demo's storm publishes 17 wrong commands of 14,958.
3. **The same two faults can end the whole program, through a later stage.** Take period 20, a
   spacing of 10, and two stages of cost 2. The first gives its input modulo 4, and the second looks
   that up in a list of four. With flips of bit 7 at 20 and 22, the second gets 129 and panics. No
   task runs again, and the job isn't reported as withheld.
4. **Admission can take minutes.** Tasks of cost 1 with periods of 3, 9, 27 and so on took 1.9 s,
   5.7 s and 17 s for 18, 19 and 20 tasks. Its time also grows with the square of the number of
   tasks: 10,000 equal ones on a processor that's a fifth full took 0.5 s, and 100,000 took 53 s.
5. **Admission refuses some tasks that would fit.** Take two stages of cost 3, with period 1,000 and
   deadline 20, and a spacing of 1,000. An ordinary task of period 1,000 and cost 140 is refused
   beside it, though three runs of everything need only 438 ticks.

### Also noticed
- The report can say "displaced 10 ticks of optional work, by 1 of third runs", for a hang at 0 in
  a task of period 30 and cost 10 whose runs take 1, beside optional work of cost 28. Both numbers
  are right, since the hung run took the rest, but the line doesn't say so.
- A caller under `must only panic explicitly` can't prove the README's pausing example as written.
  The prover doesn't know that a new kernel's `now` is 0, or how many positions it has.
- An importer's `stet prove --fresh` took 34 s on four cores, where README.md said about ten.
- Which run a fault hits isn't proved. With faults made to miss the open jobs of paused tasks, the
  claims of `Kernel.strike` still prove.
