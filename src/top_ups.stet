// Decides when a section needs more sheets, and how many.
import ./estimate { expected_good, sheets_to_feed }
import ./job { Allowance, Job, Terms, whole }
import ./section { Section }
import ./station { Station }
import ./waste { Rates }

// `cancel_setup` takes back all the sheets of a rerun that hasn't reached a press.
pub type Kind = extend_run | new_setup | cancel_setup
pub data TopUp { kind: Kind, sheets: Int }

pub spec fn TopUp.added_sheets(self) -> Int {
  if @kind is :cancel_setup { -@sheets } else { @sheets }
}

pub spec fn TopUp.added_runs(self) -> Int {
  match @kind {
    :extend_run => 0
    :new_setup => 1
    :cancel_setup => -1
  }
}

// The booklets that a section should make if `extra` more sheets were ordered, and waste from now
// on matched the rates. It works forward, and takes in every sheet wherever it is.
pub spec fn forecast(job: Job, rates: Rates, section: Section, binder: Station, extra: Int) -> Int {
  printed = yield_of(job.press.at_rate(rates.press), section.press, extra + section.ordered)
  folded = yield_of(job.folder.at_rate(rates.folder), section.folder, printed)
  yield_of(job.binder.at_rate(rates.binder), binder, folded)
}

// The good sheets that a station should end with if it takes `supply` in all.
spec fn yield_of(terms: Terms, station: Station, supply: Int) -> Int {
  uncounted = supply - station.good - station.spoiled
  station.good + expected_good(terms, uncounted, station.machine is none)
}

// Whether a station is as it was, but for any count that lost no more than `rate`.
pub spec fn has_kept_to(rate: Allowance, before: Station, after: Station) -> Bool {
  good = after.good - before.good
  spoiled = after.spoiled - before.spoiled
  after.machine == before.machine
    and good >= 0
    and spoiled >= 0
    and spoiled * whole <= (good + spoiled) * rate.units
}

proof fn count_keeps_yield(terms: Terms, before: Station, after: Station) {
  require has_kept_to(terms.waste_percent, before, after)
  claim every less: Int, more: Int {
    if less <= more {
      yield_of(terms, before, less) <= yield_of(terms, after, more)
    }
  }
}

// A count that's within its stage's rate doesn't lower a forecast.
pub proof fn count_keeps_forecast(
  job: Job,
  rates: Rates,
  before: Section,
  binder_before: Station,
  after: Section,
  binder_after: Station,
) {
  require after.ordered == before.ordered
  require has_kept_to(rates.press, before.press, after.press)
  require has_kept_to(rates.folder, before.folder, after.folder)
  require has_kept_to(rates.binder, binder_before, binder_after)
  claim forecast(job, rates, after, binder_after, 0)
    >= forecast(job, rates, before, binder_before, 0)

  count_keeps_yield(job.press.at_rate(rates.press), before.press, after.press)
  count_keeps_yield(job.folder.at_rate(rates.folder), before.folder, after.folder)
  count_keeps_yield(job.binder.at_rate(rates.binder), binder_before, binder_after)
}

// The forecast, if nothing more were spoiled except by the setups that are due.
pub spec fn without_waste(job: Job, section: Section, binder: Station, extra: Int) -> Int {
  printed = max(extra + section.ordered - lost_at(job.press, section.press), section.press.good)
  folded = max(printed - lost_at(job.folder, section.folder), section.folder.good)
  max(folded - lost_at(job.binder, binder), binder.good)
}

spec fn lost_at(terms: Terms, station: Station) -> Int {
  station.spoiled + if station.machine is none { terms.setup_sheets } else { 0 }
}

// The most booklets that a section could make if `extra` more sheets were ordered.
pub fn best_case(job: Job, section: Section, binder: Station, extra: Int) -> Int {
  require extra >= -section.unprinted() and binder.fed <= section.folder.good
  claim result == without_waste(job, section, binder, extra)

  printed = section.press.running + section.press.runnable(job.press, section.unprinted() + extra)
  folded =
    section.folder.running + section.folder.runnable(job.folder, section.unfolded() + printed)
  unbound = section.folder.good - binder.fed
  binder.good + binder.running + binder.runnable(job.binder, unbound + folded)
}

// The sheets that have yet to be ordered for a section to make `booklets`. It works backward, and
// at each stage takes off the sheets that are already there.
fn shortage(job: Job, rates: Rates, section: Section, binder: Station, booklets: Int) -> Int {
  require binder.fed <= section.folder.good
  claim result >= 0
  claim every extra: Int {
    if extra >= 0 {
      (forecast(job, rates, section, binder, extra) >= booklets) == (extra >= result)
    }
  }

  press = job.press.at_rate(rates.press)
  folder = job.folder.at_rate(rates.folder)
  to_bind =
    sheets_to_feed(job.binder.at_rate(rates.binder), booklets - binder.good, binder.needs_setup())
  at_binder = section.folder.good - binder.fed + binder.running
  to_fold = sheets_to_feed(folder, to_bind - at_binder, section.folder.needs_setup())
  at_folder = section.unfolded() + section.folder.running
  to_print = sheets_to_feed(press, to_fold - at_folder, section.press.needs_setup())
  at_press = section.unprinted() + section.press.running
  max(to_print - at_press, 0)
}

// Whether a section is waiting to go back on a press, though the sheets that it already has could
// make `goal`.
pub spec fn awaits_needless_setup(job: Job, section: Section, binder: Station, goal: Int) -> Bool {
  section.press.setups > 0
    and section.runs() > section.press.setups
    and without_waste(job, section, binder, section.press.fed - section.ordered) >= goal
}

// There's nothing to order if there's no paper, or if the count is safe or, off the press,
// possible.
pub spec fn is_settled(
  job: Job,
  rates: Rates,
  section: Section,
  binder: Station,
  goal: Int,
) -> Bool {
  if section.ordered == section.stock { return true }
  if section.press.machine is none and section.press.fed == section.ordered {
    without_waste(job, section, binder, 0) >= goal
  } else {
    forecast(job, rates, section, binder, 0) >= goal
  }
}

// Whether the last `sheets` that a section ordered were all needed, and were enough. Without them
// it would fall short of `goal`, and with them it just reaches the cushion, or the end of its
// paper.
pub spec fn was_needed(
  job: Job,
  rates: Rates,
  section: Section,
  binder: Station,
  goal: Int,
  sheets: Int,
) -> Bool {
  sheets > 0
    and forecast(job, rates, section, binder, -sheets) < goal
    and forecast(job, rates, section, binder, -1) < goal + job.cushion
    and (forecast(job, rates, section, binder, 0) >= goal + job.cushion
      or section.ordered == section.stock)
}

// Extending a run is cheap, so that's done as soon as the forecast falls short of `goal`. Another
// setup isn't, so it waits until the sheets in progress couldn't reach the goal with any luck.
pub fn decide(job: Job, rates: Rates, section: Section, binder: Station, goal: Int) -> TopUp? {
  require binder.fed <= section.folder.good
  claim (result is none) == is_settled(job, rates, section, binder, goal)

  // A top-up covers the goal and the cushion if the paper allows, with not a sheet to spare.
  claim if result is some(top_up) {
    1 <= top_up.sheets <= section.stock - section.ordered
      and forecast(job, rates, section, binder, top_up.sheets - 1) < goal + job.cushion
      and (forecast(job, rates, section, binder, top_up.sheets) >= goal + job.cushion
        or section.ordered + top_up.sheets == section.stock)
  }

  // No setup is paid for while the run is on a press, or while the count could still be made.
  claim if result is some(top_up) and top_up.kind is :new_setup {
    section.press.machine is none
      and section.press.fed == section.ordered
      and without_waste(job, section, binder, 0) < goal
  }

  claim if result is some(top_up) and top_up.kind is :extend_run { section.has_open_run() }

  is_short = if section.has_open_run() {
    shortage(job, rates, section, binder, goal) > 0
  } else {
    best_case(job, section, binder, 0) < goal
  }

  if not is_short or section.spare_paper() == 0 { return none }
  TopUp {
    kind: if section.has_open_run() { :extend_run } else { :new_setup },
    sheets: min(shortage(job, rates, section, binder, goal + job.cushion), section.spare_paper()),
  }
}

// Orders what `decide` calls for. But the goal can fall while a rerun waits for a press, so this
// cancels one that's no longer needed.
pub fn apply(job: Job, rates: Rates, edit section: Section, binder: Station, goal: Int) -> TopUp? {
  require binder.fed <= section.folder.good

  // One shortage is never ordered twice: until another count, there's nothing left to order.
  claim decide(job, rates, section, binder, goal) is none
  claim section.ordered == old section.ordered + (result?.added_sheets() else 0)
  claim if awaits_needless_setup(job, old section, binder, goal) {
    result?.kind == :cancel_setup and section.ordered == section.press.fed
  } else {
    result == decide(job, rates, old section, binder, goal)
  }

  waiting = section.unprinted()
  if section.awaits_rerun() and best_case(job, section, binder, -waiting) >= goal {
    section.cancel_rerun()
    return TopUp { kind: :cancel_setup, sheets: waiting }
  }

  top_up = try decide(job, rates, section, binder, goal)
  section.order(top_up.sheets)
  top_up
}
