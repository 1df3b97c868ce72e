// Decides when a batch is so badly spoiled that the rest of it is thrown out too.
part of floor

// How many more sheets go, if the batch that's running for `step` has `spoiled` of them spoiled.
fn Floor.sheets_to_scrap(self, step: Step, spoiled: Int) -> Int {
  claim spoiled + result == @loss(step, spoiled)
  claim if @job.scrap_percent is none or @is_allowed(step, spoiled) { result == 0 }

  scrap_in(@job, @job.terms(step.stage()), @station_for(step).running, spoiled)
}

fn scrap_in(job: Job, terms: Terms, sheets: Int, spoiled: Int) -> Int {
  require 0 <= spoiled <= sheets

  scrap_percent = job.scrap_percent else return 0

  // The starting quantities count on keeping every batch that's within its allowance.
  limit = max(scrap_percent, terms.waste_percent)
  if spoiled * whole > sheets * limit.units { sheets - spoiled } else { 0 }
}

spec fn Floor.is_scrapped(self, step: Step, spoiled: Int) -> Bool {
  @job.scrap_percent is some(scrap_percent)
    and @station(step) is some(station)
    and spoiled * whole > station.running * scrap_percent.units
    and not @is_allowed(step, spoiled)
}

// The sheets of a batch that count as spoiled, given its machine's own count.
spec fn Floor.loss(self, step: Step, spoiled: Int) -> Int {
  if @is_scrapped(step, spoiled) and @station(step) is some(station) {
    station.running
  } else {
    spoiled
  }
}

// Whether none of the batch that was running for `step` can go on, and any log has it as one jam.
spec fn is_thrown_out(before: Floor, after: Floor, step: Step) -> Bool {
  if not has_same_good(before, after) or after.rates() != before.rates() { return false }
  was = before.stage_log(step) else return true
  now = after.stage_log(step) else return false
  now.jams == was.jams + 1 and now.lost_in_jams - was.lost_in_jams == before.station(step)?.running
}
