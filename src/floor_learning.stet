// The terms for the floor's claims about what it learns from a count.
part of floor

// The sheets that a station has spoiled, apart from its setups.
spec fn running_waste(terms: Terms, station: Station) -> Int {
  station.spoiled - station.setups * terms.setup_sheets
}

// The log of the stage that `step` is at, if the job learns.
spec fn Floor.stage_log(self, step: Step) -> waste.StageLog? {
  match step {
    :print(_) => @waste_log?.press
    :fold(_) => @waste_log?.folder
    :bind => @waste_log?.binder
  }
}

// Whether the batch that was running for `step` is now in its own stage's log, and in no other.
spec fn is_learned(before: Floor, after: Floor, step: Step, spoiled: Int) -> Bool {
  was = before.waste_log else return after.waste_log is none
  now = after.waste_log else return false
  sheets = before.station(step)?.running else return false
  match step {
    :print(_) => waste.is_added(was.press, now.press, sheets, spoiled)
      and (now.folder, now.binder) == (was.folder, was.binder)
    :fold(_) => waste.is_added(was.folder, now.folder, sheets, spoiled)
      and (now.press, now.binder) == (was.press, was.binder)
    :bind => waste.is_added(was.binder, now.binder, sheets, spoiled)
      and (now.press, now.folder) == (was.press, was.folder)
  }
}

// Whether a count would make a jam of the batch that's running for `step`.
spec fn Floor.is_jam(self, step: Step, spoiled: Int) -> Bool {
  @job.learning is some(learning)
    and @station(step) is some(station)
    and @loss(step, spoiled) * whole > station.running * learning.jam_percent.units
    and not @is_allowed(step, spoiled)
}

// Whether no stage has learned of more waste than it's allowed. That's always so without learning.
spec fn Floor.has_kept_to_allowances(self) -> Bool {
  log = @waste_log else return true
  log.press.is_within_allowance()
    and log.folder.is_within_allowance()
    and log.binder.is_within_allowance()
}

spec fn is_in_bounds(job: Job, terms: Terms, rate: Allowance) -> Bool {
  terms.waste_percent <= rate
    and (rate == terms.waste_percent
      or (job.learning is some(learning) and rate <= learning.jam_percent))
}
