// What a kernel has done since it started.

pub data Report {
  // Critical jobs that were released. Each is published, withheld or still open.
  released: Int = 0,
  published: Int = 0,
  // Stages that a third run decided, even if their job was later withheld.
  corrections: Int = 0,
  // Jobs that were withheld because no two runs of a stage matched.
  withheld_no_match: Int = 0,
  // Jobs that were withheld because a stage was undecided as its slot ended.
  withheld_late: Int = 0,
  // Jobs in which a stage began that needed longer than its declared cost.
  over_cost: Int = 0,

  // Faults that have struck, and those of them that came sooner after the last than the plan
  // allows.
  faults: Int = 0,
  faults_too_close: Int = 0,

  optional_finished: Int = 0,
  optional_dropped: Int = 0,

  // Each tick is critical, optional or idle. The critical ones include those of third runs.
  critical_ticks: Int = 0,
  third_run_ticks: Int = 0,
  optional_ticks: Int = 0,
  idle_ticks: Int = 0,

  // Ticks in which optional work was waiting, and critical work ran only because of faults.
  displaced_ticks: Int = 0,
}

pub fn Report.withheld(self) -> Int {
  @withheld_no_match.checked_add(@withheld_late) else panic("each withheld job was once released")
}

Report is Shown {
  fn text(self) -> Text {
    critical = "{@critical_ticks} critical ({@third_run_ticks} in third runs)"
    """
      critical jobs  {@released} released, {@published} published, {@over_cost} over cost
      faults         {@faults}, of which {@faults_too_close} came too close
      corrections    {@corrections}
      withheld       {@withheld_no_match} with no match, {@withheld_late} late
      optional jobs  {@optional_finished} finished, {@optional_dropped} dropped
      ticks          {critical}, {@optional_ticks} optional, {@idle_ticks} idle
      displaced      {@displaced_ticks} ticks in which faults kept optional work waiting
      """
  }
}
