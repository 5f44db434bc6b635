// What a kernel has done since it started.

pub data Report {
  // Critical jobs that were released. Each is published, withheld or still open.
  released: Int = 0,
  published: Int = 0,
  // Jobs that were withheld because no two of their runs matched.
  withheld_no_match: Int = 0,
  // Jobs that were withheld because their deadline came first.
  withheld_late: Int = 0,
  // Jobs that needed longer than their declared cost.
  over_cost: Int = 0,

  critical_ticks: Int = 0,
  idle_ticks: Int = 0,
}

pub fn Report.withheld(self) -> Int { @withheld_no_match + @withheld_late }
