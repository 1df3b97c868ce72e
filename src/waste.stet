// Learns each stage's rate of waste from its counts.
import ./job { Allowance, Job, Learning, Percent, whole }

// The waste that's forecast at each stage, on the sheets that follow a setup.
pub data Rates { press: Allowance, folder: Allowance, binder: Allowance }

pub fn allowances(job: Job) -> Rates {
  Rates {
    press: job.press.waste_percent,
    folder: job.folder.waste_percent,
    binder: job.binder.waste_percent,
  }
}

// One stage's counts, on all its machines and sections. Setup sheets are in none of them.
pub type StageLog {
  pub readonly learning: Learning,
  pub readonly allowed: Allowance,
  pub readonly sheets: Int = 0,  // These and `spoiled` leave out the batches that were jams.
  pub readonly spoiled: Int = 0,
  pub readonly jams: Int = 0,
  pub readonly lost_in_jams: Int = 0,
}
  claim 0 <= @spoiled <= @sheets
  claim @spoiled * whole <= @sheets * max(@allowed.units, @learning.jam_percent.units)

pub fn StageLog.new(learning: Learning, allowed: Allowance) -> StageLog {
  StageLog { learning, allowed }
}

// Takes the count of a batch.
pub fn StageLog.add(edit self, sheets: Int, spoiled: Int) {
  require 0 <= spoiled <= sheets

  if spoiled * whole > sheets * max(@allowed, @learning.jam_percent).units {
    @jams += 1
    @lost_in_jams += spoiled
  } else {
    @sheets += sheets
    @spoiled += spoiled
  }
}

// The share of the sheets that were spoiled, rounded up. It's none if there are no sheets to go by.
pub fn StageLog.seen(self) -> Allowance? {
  if @sheets == 0 { return none }
  Allowance(Percent.units((@spoiled * whole).ceil_div(@sheets)))
}

pub fn StageLog.rate(self) -> Allowance {
  if @sheets >= @learning.after and @seen() is some(seen) { max(@allowed, seen) } else { @allowed }
}

pub data WasteLog { press: StageLog, folder: StageLog, binder: StageLog }

// Returns none for a job that doesn't learn.
pub fn log_for(job: Job) -> WasteLog? {
  learning = try job.learning
  WasteLog {
    press: StageLog.new(learning, job.press.waste_percent),
    folder: StageLog.new(learning, job.folder.waste_percent),
    binder: StageLog.new(learning, job.binder.waste_percent),
  }
}

pub fn WasteLog.rates(self) -> Rates {
  Rates { press: @press.rate(), folder: @folder.rate(), binder: @binder.rate() }
}
