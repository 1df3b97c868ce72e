// Learns each stage's rate of waste from its counts.
//
// A jam here is any batch that's so badly spoiled that nothing is learned from it. That goes by its
// count alone. The worker never sees the `jams` of a shop file, which are in stand_ins.stet, and
// are just one way to spoil a batch.
import ./job { Allowance, Job, Learning, Percent, Stage, whole }

// The waste that's forecast at each stage, on the sheets that follow a setup.
pub data Rates { press: Allowance, folder: Allowance, binder: Allowance }

pub fn Rates.at(self, stage: Stage) -> Allowance {
  match stage {
    :press => @press
    :folder => @folder
    :binder => @binder
  }
}

pub fn allowances(job: Job) -> Rates {
  Rates {
    press: job.press.waste_percent,
    folder: job.folder.waste_percent,
    binder: job.binder.waste_percent,
  }
}

// One stage's counts, on all its machines and sections. Setup sheets are in none of them.
pub type StageLog {
  pub readonly learning: Learning,
  pub readonly allowed: Allowance,
  pub readonly rate: Allowance,  // This is the waste to forecast.
  pub readonly sheets: Int = 0,  // These and `spoiled` leave out the batches that were jams.
  pub readonly spoiled: Int = 0,
  pub readonly jams: Int = 0,
  pub readonly sheets_in_jams: Int = 0,
  pub readonly lost_in_jams: Int = 0,
}
  claim 0 <= @spoiled <= @sheets
  claim 0 <= @jams <= @lost_in_jams <= @sheets_in_jams and (@jams == 0) == (@sheets_in_jams == 0)
  claim @spoiled * whole <= @sheets * max(@allowed.units, @learning.jam_percent.units)
  claim @allowed <= @rate <= max(@allowed, @learning.jam_percent)
  claim if @sheets < @learning.after or @is_within_allowance() {
    @rate == @allowed
  } else {
    is_share(@rate, @spoiled, @sheets)
  }

pub fn StageLog.new(learning: Learning, allowed: Allowance) -> StageLog {
  StageLog { learning, allowed, rate: allowed }
}

pub spec fn StageLog.is_jam(self, sheets: Int, spoiled: Int) -> Bool {
  spoiled * whole > sheets * @learning.jam_percent.units
    and spoiled * whole > sheets * @allowed.units
}

// The sheets of all its batches, jams too, that weren't spoiled.
pub spec fn StageLog.good(self) -> Int { @sheets + @sheets_in_jams - @spoiled - @lost_in_jams }

// Whether the sheets that have been learned from are within the allowance, taken together.
pub spec fn StageLog.is_within_allowance(self) -> Bool {
  @spoiled * whole <= @sheets * @allowed.units
}

// Whether `after` is `before` with one more batch, which is either all a jam or all learned from.
pub spec fn is_added(before: StageLog, after: StageLog, sheets: Int, spoiled: Int) -> Bool {
  if after.learning != before.learning or after.allowed != before.allowed { return false }
  if before.is_jam(sheets, spoiled) {
    (after.sheets, after.spoiled) == (before.sheets, before.spoiled)
      and (after.jams, after.lost_in_jams) == (before.jams + 1, before.lost_in_jams + spoiled)
      and after.sheets_in_jams == before.sheets_in_jams + sheets
  } else {
    (after.sheets, after.spoiled) == (before.sheets + sheets, before.spoiled + spoiled)
      and (after.jams, after.lost_in_jams) == (before.jams, before.lost_in_jams)
      and after.sheets_in_jams == before.sheets_in_jams
  }
}

// Takes the count of a batch.
pub fn StageLog.add(edit self, sheets: Int, spoiled: Int) {
  require 0 <= spoiled <= sheets
  claim is_added(old self, self, sheets, spoiled)
  claim if (old self).is_jam(sheets, spoiled) { @rate == old @rate }
  claim if (old self).is_within_allowance() and spoiled * whole <= sheets * @allowed.units {
    @is_within_allowance()
  }

  if spoiled * whole > sheets * max(@allowed, @learning.jam_percent).units {
    @jams += 1
    @sheets_in_jams += sheets
    @lost_in_jams += spoiled
  } else {
    @sheets += sheets
    @spoiled += spoiled
    if @sheets >= @learning.after { @rate = max(@allowed, share(@spoiled, @sheets)) }
  }
}

// The share of the sheets that were spoiled, rounded up. It's none if there are no sheets to go by.
pub fn StageLog.seen(self) -> Allowance? {
  claim (result is none) == (@sheets == 0)
  claim if result is some(seen) { is_share(seen, @spoiled, @sheets) }

  if @sheets == 0 { return none }
  share(@spoiled, @sheets)
}

// The same share of all the stage's batches, jams too. It's none if there was no jam.
pub fn StageLog.loss_with_jams(self) -> Percent? {
  claim (result is none) == (@jams == 0)
  claim if result is some(loss) {
    is_share(loss, @spoiled + @lost_in_jams, @sheets + @sheets_in_jams)
  }

  if @jams == 0 { return none }
  share(@spoiled + @lost_in_jams, @sheets + @sheets_in_jams)
}

fn share(spoiled: Int, sheets: Int) -> Percent { Percent.units((spoiled * whole).ceil_div(sheets)) }

// Whether `rate` is the share of the sheets that were spoiled, rounded up.
spec fn is_share(rate: Percent, spoiled: Int, sheets: Int) -> Bool {
  (rate.units - 1) * sheets < spoiled * whole <= rate.units * sheets
}

pub data WasteLog { press: StageLog, folder: StageLog, binder: StageLog }

pub fn WasteLog.at(self, stage: Stage) -> edit StageLog {
  match stage {
    :press => @press
    :folder => @folder
    :binder => @binder
  }
}

// Whether a log goes by the job's own settings, and each stage's by its own allowance.
pub spec fn WasteLog.is_for(self, job: Job) -> Bool {
  job.learning == @press.learning
    and @press.learning == @folder.learning == @binder.learning
    and @press.allowed == job.press.waste_percent
    and @folder.allowed == job.folder.waste_percent
    and @binder.allowed == job.binder.waste_percent
}

// Returns none for a job that doesn't learn.
pub fn log_for(job: Job) -> WasteLog? {
  claim if result is some(log) {
    every stage in [log.press, log.folder, log.binder] {
      stage.sheets == stage.spoiled == stage.jams == stage.lost_in_jams == 0
    }
  }

  learning = try job.learning
  WasteLog {
    press: StageLog.new(learning, job.press.waste_percent),
    folder: StageLog.new(learning, job.folder.waste_percent),
    binder: StageLog.new(learning, job.binder.waste_percent),
  }
}

pub fn WasteLog.rates(self) -> Rates {
  Rates { press: @press.rate, folder: @folder.rate, binder: @binder.rate }
}
