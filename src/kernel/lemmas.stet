// The steps from what each task knows of its latest job to what `run_until` claims of all jobs.

part of rerun

proof fn past_jobs_are_reached(kernel: Kernel) {
  require kernel.is_between_ticks()
  claim every job: Job {
    kernel.has_reached(job) == (kernel.plan.releases(job) and job.released < kernel.now)
  } by {
    if kernel.plan.releases(job) { reached_jobs_are_earlier(kernel.task_of(job), job) }
  }
}

proof fn new_jobs_are_skipped_if_paused(start: Kernel, kernel: Kernel) {
  require identical(kernel.plan, start.plan), kernel.has_skipped_since(start)
  claim every job: Job {
    is_new = kernel.has_reached(job) and not start.has_reached(job)
    (kernel.has_reached(job) or not start.has_reached(job))
      and kernel.has_skipped(job)
        == (start.has_skipped(job) or is_new and kernel.is_paused[job.task])
  }
}

proof fn due_jobs_have_ended(kernel: Kernel, job: Job) {
  require kernel.plan.releases(job)
  claim if job.released + kernel.plan.tasks[job.task].deadline < kernel.now
      or kernel.has_spaced_faults()
        and job.released + kernel.plan.response_times[job.task] <= kernel.now {
    kernel.has_ended(job) or kernel.has_skipped(job)
  }

  earlier_jobs_have_ended(kernel.task_of(job), job)
}
