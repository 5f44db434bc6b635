// Holds the outputs of a stage's runs until two of them agree. Nothing else publishes, withholds or
// moves a job on to its next stage.
import ../board { Board, Job, Withheld }
import ./buffers { overwrite }
import ./time { Ticks }

must only panic explicitly

// `agreed` is for a stage before the last, whose output goes to the next stage and not to the
// board.
pub type Verdict = run_again | agreed | published | withheld

// One task's ballot, which each stage of each of its jobs uses in turn. It's unique, since a copy
// could publish the open job again.
pub unique type Ballot {
  // The task's latest release, which may have been skipped.
  pub readonly job: Job,
  pub readonly is_open: Bool = false,
  pub readonly stage_count: Size,
  // The first of the job's stages that hasn't been agreed.
  pub readonly stage: Size = 0,
  // Whether that stage has begun, and is still undecided.
  pub readonly is_voting: Bool = false,
  // How many of the stage's runs have ended, whether they finished or were stopped.
  pub readonly runs: Int = 0,
  // How many of `first` and `second` hold an output of this stage.
  pub readonly held_count: Int = 0,
  first: List<u8>,
  second: List<u8>,
}
  claim @stage < @stage_count
  claim every pub method { @stage_count == old @stage_count }
  claim 0 <= @held_count <= @runs <= 3
  claim if @is_voting { @is_open and @runs <= 2 }

  // Job numbers never go back, and a ballot that has closed opens again only for a later job.
  claim every pub method {
    @job.task == old @job.task
      and @job.number >= old @job.number
      and if @is_open and not old @is_open { @job.number > old @job.number }
  }

  // Only a vote moves a job on from a stage, and it never goes back to one.
  claim every pub method except [open, cast] { @stage == old @stage }

// The buffers get their room now, so that no vote has to allocate.
pub fn Ballot.new(task: Size, stage_count: Size, largest_output: Size) -> Ballot {
  require stage_count > 0
  claim not result.is_open, result.stage_count == stage_count

  Ballot {
    job: Job { task, number: 0, released: 0 },
    stage_count,
    first: List.filled(largest_output, u8(0)),
    second: List.filled(largest_output, u8(0)),
  }
}

// Starts the task's next job, whose first stage has yet to begin.
pub fn Ballot.open(edit self, now: Ticks) {
  require not @is_open
  claim @is_open and @stage == 0 and not @is_voting
  claim @job == Job { task: old @job.task, number: old @job.number + 1, released: now }

  @job = next_job(@job, now)
  @is_open = true
  @stage = 0
}

// Uses up the next job's number, without starting it.
pub fn Ballot.skip(edit self, now: Ticks) {
  require not @is_open
  claim not @is_open
  claim @job == Job { task: old @job.task, number: old @job.number + 1, released: now }

  @job = next_job(@job, now)
}

fn next_job(job: Job, now: Ticks) -> Job {
  number = job.number.checked_add(1) else panic("a task releases at most one job in each tick")
  Job { task: job.task, number, released: now }
}

pub fn Ballot.begin_stage(edit self) {
  require @is_open, not @is_voting
  claim @is_voting and @runs == 0, @job == old @job

  // What an earlier stage or job left in the buffers has no vote.
  claim every bytes: [u8] { not @holds(bytes) }

  @is_voting = true
  @runs = 0
  @held_count = 0
}

// Counts a run that finished. If an earlier run of the stage gave the same output, that's agreed,
// and the last stage's is published.
pub fn Ballot.cast(edit self, now: Ticks, output: [u8]) -> Verdict {
  require @is_voting
  spec is_last = old @stage == old @stage_count - 1

  claim before Board.publish(job, _, bytes) {
    is_last and job == old @job and bytes == output and (old self).holds(bytes)
  }

  claim (result == :published) == (is_last and (old self).holds(output))
  claim (result == :agreed) == (not is_last and (old self).holds(output))
  claim (result == :withheld) == (old @runs == 2 and not (old self).holds(output))
  claim Board.publish.calls.size == if result == :published { 1 } else { 0 }
  claim Board.withhold.calls.size == if result == :withheld { 1 } else { 0 }
  claim @is_voting == (result == :run_again), @is_open == (@is_voting or result == :agreed)
  claim @job == old @job, @runs == old @runs + 1, @stage == old @stage + Int(result == :agreed)
  claim every job: Job {
    endings(job) == if job == @job and not @is_open { 1 } else { 0 }
  }

  claim if @is_voting {
    every bytes: [u8] {
      @holds(bytes) == (bytes == output or (old self).holds(bytes))
    }
  }

  is_match = @held_count >= 1 and output == @first or @held_count >= 2 and output == @second
  verdict: Verdict = if is_match {
    @agree(now, output)
  } else if @runs == 2 {
    @withhold(now, :no_match)
    :withheld
  } else {
    if @held_count == 0 { overwrite(edit @first, output) } else { overwrite(edit @second, output) }
    @held_count += 1
    :run_again
  }

  @runs += 1
  verdict
}

// Counts a run that was stopped before it finished. After two of those, no pair is left to match.
pub fn Ballot.abstain(edit self, now: Ticks) -> Verdict {
  require @is_voting
  claim Board.publish never called, result is :run_again | :withheld
  claim (result == :withheld) == (old @runs == 2 or old @held_count < old @runs)
  claim Board.withhold.calls.size == if result == :withheld { 1 } else { 0 }
  claim @is_voting == (result == :run_again), @is_open == @is_voting
  claim @job == old @job, @runs == old @runs + 1
  claim every job: Job {
    endings(job) == if job == @job and not @is_open { 1 } else { 0 }
  }

  claim every bytes: [u8] { @holds(bytes) == (old self).holds(bytes) }

  stopped_before = @runs - @held_count
  if @runs == 2 or stopped_before == 1 { @withhold(now, :no_match) }
  @runs += 1
  if @is_voting { :run_again } else { :withheld }
}

// Gives up on a job whose stage is undecided as its slot ends.
pub fn Ballot.expire(edit self, now: Ticks) {
  require @is_voting
  claim Board.publish never called, Board.withhold.calls.size == 1
  claim not @is_open, @job == old @job
  claim every job: Job {
    endings(job) == if job == @job { 1 } else { 0 }
  }

  @withhold(now, :late)
}

// Moves the job on to its next stage, or publishes it after its last.
inline fn Ballot.agree(edit self, now: Ticks, output: [u8]) -> Verdict {
  @is_voting = false
  if @stage + 1 < @stage_count {
    @stage += 1
    return :agreed
  }

  @is_open = false
  Board.publish(@job, now, output)
  :published
}

// Ends the job with no output.
inline fn Ballot.withhold(edit self, now: Ticks, reason: Withheld) {
  @is_voting = false
  @is_open = false
  Board.withhold(@job, now, reason)
}

// How many times the board has been told that this job was published or withheld.
pub spec fn endings(job: Job) -> Int {
  Board.publish(job).calls.size + Board.withhold(job).calls.size
}

// Whether a run of the current stage has finished with exactly these bytes.
pub spec fn Ballot.holds(self, bytes: [u8]) -> Bool {
  @held_count >= 1 and bytes == @first or @held_count >= 2 and bytes == @second
}
