// Takes each job of one critical task through its stages, and each stage through its runs.
import ./ballot { Ballot, Verdict, endings }
import ../board { Board, Job }
import ./buffers { fill_with_zeros, overwrite }
import ./faults { Damage }
import ./run { Run }
import ./schedule { Load }
import ./staged_admission { StagedPlan, is_counted_as }
import ./stages { Stage, StagedTask }
import ./task { Timing }
import ./time { Ticks }

pub type Critical {
  pub readonly task: StagedTask,
  pub readonly ballot: Ballot,
  // The stage's saved input. Only a release and the agreement of the stage before write it.
  pub readonly input: List<u8>,
  pub readonly run: Run,
  // What the board gave for the job.
  pub readonly job_input: ProofOnly<List<u8>> = proof_only([]),
  pub readonly hits: ProofOnly<Hits> = proof_only(Hits {}),
  // The numbers of the releases that were skipped.
  skipped: ProofOnly<List<Int>> = proof_only([]),
  // What admission counted the task as.
  pub readonly counted: ProofOnly<Timing>,
}
  claim @ballot.stage_count == @task.stages.size and is_counted_as(@task, @counted)
  claim if @ballot.is_open { @job_input.size == @task.input_size }
  claim 0 <= @hits.on_run <= @hits.on_stage <= @hits.most

  // Jobs are released a period apart, from the task's offset.
  claim @ballot.job.number >= 0
  claim if @ballot.job.number == 0 {
    not @ballot.is_open
  } else {
    @task.releases(@ballot.job.number, @ballot.job.released)
  }

  // A skipped release never becomes a job.
  claim every number in @skipped { number <= @ballot.job.number - Int(@ballot.is_open) }
  claim every method except [skip] { @skipped == old @skipped }

  claim every method {
    identical(@task, old @task)
      and @counted == old @counted
      and @ballot.job.task == old @ballot.job.task
  }

  // The board is asked for each job's input once, as it's released.
  claim every method {
    every job: Job {
      Int(@has_released(job)) == Int((old self).has_released(job)) + readings(job)
    }
  }

  // The board hears of each job once, as it ends, and a job that has ended stays that way.
  claim every method {
    every job: Job {
      Int(@has_ended(job)) == Int((old self).has_ended(job)) + endings(job)
    }
  }

  // The first stage has the job's input, and a later one has whatever `advance` saw agreed.
  claim if @ballot.is_open and @ballot.stage == 0 { @input == @job_input }
  claim every method except [release, advance] {
    @input == old @input and @job_input == old @job_input and @ballot.stage == old @ballot.stage
  }

  // Unless two faults have hit one stage, that's what the stages before make of the job's input.
  claim if @ballot.is_open and @hits.most <= 1 {
    @input == @task.after_stages(@ballot.stage, @job_input)
  }

  // Whatever faults there are, a stage has its own cost and buffers of the declared sizes.
  claim if @ballot.is_voting {
    @run.cost == @stage().cost and @run.output.size == @stage().output_size
  }
  claim if @ballot.is_open and @ballot.stage > 0 {
    @input.size == @task.stages[@ballot.stage - 1].output_size
  }

  // The stage's saved input decides how long its runs take.
  claim if @ballot.is_voting {
    @run.run_time == @stage().ticks_for(@input) and @run.ticks_left() > 0
  }

  // A run that no fault has hit is a fresh one, whatever became of the runs before it. One that's
  // over its cost has no output to speak of, since it's stopped before anything reads that.
  claim if @ballot.is_voting and @hits.on_run == 0 {
    not @run.is_hung and (@run.is_over_cost() or @run.output == @right_output())
  }

  // No run of a stage that's over its cost has a vote, so its job is withheld after two.
  claim if @ballot.is_voting and @run.is_over_cost() {
    @ballot.held_count == 0 and @ballot.runs <= 1
  }

  // Until a run that was hit has ended, the ballot has only the right output, from a first run.
  claim if @ballot.is_voting and not @run.is_over_cost() and @hits.on_stage == @hits.on_run {
    @ballot.held_count == @ballot.runs <= 1
      and if @ballot.runs == 1 { @ballot.holds(@right_output()) }
  }

  // After just one fault, a third run has the right output to agree with.
  claim if @ballot.is_voting and @hits.on_stage <= 1 and @ballot.runs == 2 {
    @ballot.holds(@right_output())
  }

  // The time that the schedule sets aside for a stage covers the run that's under way.
  claim if @ballot.is_voting { @ticks_owed() >= @run.ticks_left() }

// How many faults have hit the run that's under way and its stage, and the most that have hit any
// one stage of the job.
pub spec data Hits { on_run: Int = 0, on_stage: Int = 0, most: Int = 0 }

// The buffers get room for the largest stage now, so that no job has to allocate.
pub fn Critical.new(plan: StagedPlan, position: Size) -> Critical {
  require position < plan.tasks.size

  task = plan.tasks[position]
  ballot = Ballot.new(position, task.stages.size, task.largest_output())
  input = List.filled(task.largest_input(), u8(0))
  run = Run.new(task.largest_output())
  Critical { task, ballot, input, run, counted: proof_only(plan.counted.tasks[position].timing) }
}

// Saves the next job's input, for its first stage.
pub fn Critical.release(edit self, now: Ticks) {
  proved require not @ballot.is_open, now == @next_release()
  claim @ballot.is_open, @ballot.stage == 0, not @ballot.is_voting
  claim @ballot.job.released == now, @ballot.job.number == old @ballot.job.number + 1
  claim Board.read_input.calls.size == 1
  claim before Board.read_input(_, input) {
    input.size == old @task.input_size and every byte in input { byte == 0 }
  }

  claim every Board.read_input(job, input) returned _ { job == @ballot.job and input == @job_input }
  claim @hits.most == 0

  @ballot.open(now)
  @hits = proof_only(Hits {})
  fill_with_zeros(edit @input, @task.input_size)
  Board.read_input(@ballot.job, edit @input)
  @job_input = proof_only(@input)
}

// Lets a release go by, so that later jobs keep their times and their numbers.
pub fn Critical.skip(edit self, now: Ticks) {
  proved require not @ballot.is_open, now == @next_release()
  claim not @ballot.is_open, Board.read_input never called
  claim @ballot.job.released == now, @ballot.job.number == old @ballot.job.number + 1
  claim @skipped == old @skipped + [@ballot.job.number]

  @ballot.skip(now)
  @skipped = proof_only(@skipped + [@ballot.job.number])
}

// Sets up the first run of the stage that the job is waiting for.
pub fn Critical.begin_stage(edit self) {
  proved require @ballot.is_open, not @ballot.is_voting
  claim @ballot.is_voting, @ballot.job == old @ballot.job
  claim @hits == Hits { most: old @hits.most }, @ticks_owed() == 2 * @run.cost

  @ballot.begin_stage()
  @hits = proof_only(Hits { most: @hits.most })
  stage = @task.stages[@ballot.stage]
  @run.measure(stage, @input)
  @run.start(stage, @input)
}

// How long this stage would hold the processor if no fault hit it.
pub fn Critical.fault_free_ticks(self) -> Int { 2 * @run.fault_free_ticks() }

pub fn Critical.is_in_third_run(self) -> Bool { @ballot.runs == 2 }

// Spoils the run that's under way. The kernel only finds out as it would on real hardware, when the
// outputs differ or the run's time is up.
pub fn Critical.suffer(edit self, damage: Damage) {
  claim @hits.on_stage == old @hits.on_stage + 1, @hits.most == max(old @hits.most, @hits.on_stage)
  claim if @ballot.is_voting and old @hits.on_stage == 0 {
    @ticks_owed() == (old self).ticks_owed() + @run.cost
  }

  @hits = proof_only(
    Hits {
      on_run: @hits.on_run + 1,
      on_stage: @hits.on_stage + 1,
      most: max(@hits.most, @hits.on_stage + 1),
    }
  )

  @run.suffer(damage)
}

// Gives the run some time. If that ends it, this returns what became of the stage.
pub fn Critical.advance(edit self, ticks: Ticks, until: Ticks) -> Verdict? {
  require @ballot.is_voting, ticks <= @run.ticks_left()
  claim @job_input == old @job_input, @ballot.job == old @ballot.job
  claim @hits.on_stage == old @hits.on_stage, @hits.most == old @hits.most
  claim @ballot.is_voting == (result is none or result == :run_again)
  claim @ballot.is_open == (@ballot.is_voting or result == :agreed)
  claim Board.publish.calls.size == Int(result == :published)
  claim Board.withhold.calls.size == Int(result == :withheld)
  claim @ticks_owed() <= (old self).ticks_owed() - ticks

  // Unless a fault hit this very run, the ballot is handed what the saved input gives.
  claim before Ballot.cast(_, _, output) {
    if old @hits.on_run == 0 { output == (old self).right_output() }
  }

  // Nothing unchecked is handed on: the next stage gets what this run and an earlier one both gave.
  claim @ballot.stage == old @ballot.stage + Int(result == :agreed)
  claim if result == :agreed {
    @input == old @run.output and (old @ballot).holds(@input)
  } else {
    @input == old @input
  }

  // One fault in each stage can't make the job publish a wrong output, or keep it from publishing.
  claim before Board.publish(job, at, output) {
    job == old @ballot.job
      and at == until
      and old @ballot.stage == old @task.stages.size - 1
      and if old @hits.most <= 1 { output == (old @task).right_output(old @job_input) }
  }

  claim before Board.withhold(job, at, reason) {
    job == old @ballot.job
      and at == until
      and reason == :no_match
      and (old @hits.most > 1 or (old @task).is_over_cost(old @job_input))
  }

  if ticks < @run.ticks_left() {
    @run.spend(ticks)
    return none
  }

  verdict = if @run.will_finish() {
    @ballot.cast(until, @run.output)
  } else {
    @ballot.abstain(until)
  }

  if verdict == :run_again {
    @run.start(@task.stages[@ballot.stage], @input)
    @hits = proof_only(Hits { ..@hits, on_run: 0 })
  } else if verdict == :agreed {
    overwrite(edit @input, @run.output)
  }

  verdict
}

pub fn Critical.expire(edit self, now: Ticks) {
  proved require @ballot.is_voting
  claim not @ballot.is_open, @ballot.job == old @ballot.job
  claim Board.withhold.calls.size == 1

  @ballot.expire(now)
}

pub spec fn Critical.next_release(self) -> Int {
  if @ballot.job.number == 0 { @task.offset } else { @ballot.job.released + @task.period }
}

// The stage that's under way, or that the job is waiting for.
pub spec fn Critical.stage(self) -> Stage { @task.stages[@ballot.stage] }

// When the stage's slot starts, which is when it began or is to begin.
pub spec fn Critical.slot_start(self) -> Int { @ballot.job.released + @ballot.stage * @task.slot() }

pub spec fn Critical.slot_end(self) -> Int { @slot_start() + @task.slot() }

// The soonest that another of the task's stages can begin, in this job or the next.
pub spec fn Critical.next_start(self) -> Int {
  if @ballot.is_open and not @ballot.is_voting { return @slot_start() }
  if @ballot.is_open and @ballot.stage + 1 < @ballot.stage_count {
    @slot_end()
  } else {
    @next_release()
  }
}

// Whether this is one of the task's usual jobs, and has been either released or skipped.
pub spec fn Critical.has_reached(self, job: Job) -> Bool {
  job.task == @ballot.job.task
    and @task.releases(job.number, job.released)
    and job.number <= @ballot.job.number
}

pub spec fn Critical.has_skipped(self, job: Job) -> Bool {
  @has_reached(job) and @skipped.has(job.number)
}

pub spec fn Critical.has_released(self, job: Job) -> Bool {
  @has_reached(job) and not @has_skipped(job)
}

pub spec fn Critical.has_ended(self, job: Job) -> Bool {
  @has_released(job) and (job.number < @ballot.job.number or not @ballot.is_open)
}

// Whether the releases since `start` were all skipped if the task is paused, and none if it isn't.
pub spec fn Critical.has_skipped_since(self, start: Critical, is_paused: Bool) -> Bool {
  start.ballot.job.number <= @ballot.job.number and every number: Int {
    is_new = start.ballot.job.number < number <= @ballot.job.number
    @skipped.has(number) == (start.skipped.has(number) or is_new and is_paused)
  }
}

// How many times the board has been asked for this job's input.
pub spec fn readings(job: Job) -> Int { Board.read_input(job).calls.size }

// The most time that the stage needs, if it's hit by at most one fault and that has come already.
pub spec fn Critical.ticks_owed(self) -> Int {
  runs = if @hits.on_stage == 0 { 2 } else { 3 }
  if @ballot.is_voting { (runs - @ballot.runs) * @run.cost - @run.used } else { 0 }
}

pub spec fn Critical.load(self) -> Load {
  Load {
    counted: @counted,
    slot_start: @slot_start(),
    next_start: @next_start(),
    ticks_owed: @ticks_owed(),
  }
}

// What the stage should make of its saved input.
pub spec fn Critical.right_output(self) -> [u8] { @stage().right_output(@input) }

// A job that was due before the next one has ended, unless it was skipped or is the one that's
// open.
pub proof fn earlier_jobs_have_ended(critical: Critical, job: Job) {
  require job.task == critical.ballot.job.task, critical.task.releases(job.number, job.released)
  claim job.released >= critical.next_release()
    or critical.has_ended(job)
    or critical.has_skipped(job)
    or critical.ballot.is_open and job == critical.ballot.job
}

// Jobs are reached in the order of their times.
pub proof fn reached_jobs_are_earlier(critical: Critical, job: Job) {
  require job.task == critical.ballot.job.task, critical.task.releases(job.number, job.released)
  claim if critical.has_reached(job) {
    critical.ballot.job.number > 0 and job.released <= critical.ballot.job.released
  } else {
    job.released >= critical.next_release()
  }
}
