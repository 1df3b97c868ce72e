// The state of a whole order. It hands each free machine its next batch, and acts on each count.
// It never waits, so its rules hold in whatever order the machines finish.
part floor_batches, floor_learning, floor_scrap, floor_stalls, floor_waking

import ./estimate
import ./job { Allowance, Job, Stage, Terms, whole }
import ./section { Section }
import ./station { Feed, Station }
import ./top_ups { TopUp }
import ./waste { Rates, WasteLog }

pub data Machine { stage: Stage, number: Int }

// A section is named by its position in the job.
pub type Step = print(section: Int) | fold(section: Int) | bind
pub data Batch { step: Step, feed: Feed }
pub data Reorder { section: Int, top_up: TopUp }

pub type Floor {
  pub readonly job: Job,
  pub readonly sections: List<Section>,
  pub readonly binder: Station,
  pub readonly waste_log: WasteLog?,  // Only a job that learns has one.
}
  claim @sections.size == @job.sections.size
  claim every at, section in @sections { section.stock == @job.sections[at].stock }

  // There are never more booklets than good copies of the scarcest section, or than were ordered.
  claim every section in @sections { @binder.good <= @binder.fed <= section.folder.good }
  claim @binder.good + @binder.running <= @job.booklets

  // One shortage is never ordered twice. Whatever a method adds to a section's order, it's just
  // what the section lacked, counting all its sheets in progress and all its earlier top-ups.
  // Nothing is taken off an order but a rerun that's no longer needed.
  claim every method {
    @job == old @job and every at, section in @sections {
      before = (old @sections)[at]
      added = section.ordered - before.ordered
      added == 0
        or top_ups.was_needed(@job, @rates(), section, @binder, @goal(), added)
        or was_canceled(@job, before, section, @binder, @goal())
    }
  }

  // A section gets another run, and so another setup, only if its last has left the press, and the
  // sheets that it already had couldn't make the count with any luck.
  claim every method {
    every at, section in @sections {
      has_no_needless_run(@job, (old @sections)[at], section, @binder, @goal())
    }
  }

  // Only a count can make a section look short. Moving its sheets into a machine can't.
  claim every method except [finish_batch, record, review] {
    every at, section in @sections {
      @forecast(section) == (old self).forecast((old @sections)[at])
    }
  }

  // Only its own count can make a sheet good, so one that's scrapped never comes back.
  claim every method except [finish_batch, record] { has_same_good(old self, self) }

  // A machine goes home when it sees that the run is over, so that's never taken back.
  claim every method { @goal() <= old @goal() and @binder.good >= old @binder.good }

  // Starting a batch leaves nothing new to order, and can't lead to a stall.
  claim every method except [finish_batch, record, review] {
    @goal() == old @goal() and if (old self).is_ready(@goal()) { @is_ready(@goal()) }
  }

  // Work is only ever held by a machine that the job has.
  claim every section in @sections {
    has_machine(@job, :press, section.press.machine else 1)
      and has_machine(@job, :folder, section.folder.machine else 1)
  }

  claim has_machine(@job, :binder, @binder.machine else 1)

  // A job that learns does so by its own terms, and from nothing but counts.
  claim if @waste_log is some(log) { log.is_for(@job) } else { @job.learning is none }
  claim every method except [finish_batch, record] { @waste_log == old @waste_log }

  // Each sheet that a stage spoiled is in its log or went on a setup.
  claim if @waste_log is some(log) {
    log.press.spoiled + log.press.lost_in_jams
        == @sections.sum(section => running_waste(@job.press, section.press))
      and log.folder.spoiled + log.folder.lost_in_jams
        == @sections.sum(section => running_waste(@job.folder, section.folder))
      and log.binder.spoiled + log.binder.lost_in_jams == running_waste(@job.binder, @binder)
  }

  // The rest of the sheets in its log are the ones that it counted as good.
  claim if @waste_log is some(log) {
    log.press.good() == @sections.sum(section => section.press.good)
      and log.folder.good() == @sections.sum(section => section.folder.good)
      and log.binder.good() == @binder.good
  }

  // The binder is set up once.
  claim @binder.setups == if @binder.machine is none { 0 } else { 1 }

// The station that `step` is at, or none if the job has no such section.
spec fn Floor.station(self, step: Step) -> Station? {
  match step {
    :print(at) => @sections.get(at)?.press
    :fold(at) => @sections.get(at)?.folder
    :bind => @binder
  }
}

// Whether every station has just the good sheets that it had.
spec fn has_same_good(before: Floor, after: Floor) -> Bool {
  after.binder.good == before.binder.good
    and after.sections.size == before.sections.size
    and every at, section in after.sections {
      section.press.good == before.sections[at].press.good
        and section.folder.good == before.sections[at].folder.good
    }
}

// Whether a section has the runs that it had, or has canceled one, or has one more that it needed.
spec fn has_no_needless_run(
  job: Job,
  before: Section,
  after: Section,
  binder: Station,
  goal: Int,
) -> Bool {
  after.runs() == before.runs()
    or was_canceled(job, before, after, binder, goal)
    or (after.runs() == before.runs() + 1
      and before.press.machine is none
      and before.press.fed == before.ordered
      and top_ups.without_waste(job, after, binder, before.ordered - after.ordered) < goal)
}

// Whether a section has dropped the rerun that it was waiting for, and could still make `goal`.
spec fn was_canceled(
  job: Job,
  before: Section,
  after: Section,
  binder: Station,
  goal: Int,
) -> Bool {
  0 < after.runs() == before.runs() - 1
    and after.ordered == before.press.fed
    and top_ups.without_waste(job, after, binder, 0) >= goal
}

pub fn Floor.new(job: Job, starting_quantity: Int) -> Floor {
  require starting_quantity > 0
  claim result.job == job
  claim result.has_kept_to_allowances()
  claim every section in result.sections {
    section.ordered == starting_quantity
      and section.runs() == 1
      and result.forecast(section) == estimate.expected_booklets(job, starting_quantity)
  }

  claim if estimate.expected_booklets(job, starting_quantity) >= job.booklets {
    result.is_ready(result.goal())
  }

  sections = job.sections.map(section => Section.new(section.stock, starting_quantity))
  Floor { job, sections, binder: Station.new(), waste_log: waste.log_for(job) }
}

// A section is on one machine of a kind at a time, so any beyond one for each would stand idle.
pub fn Floor.machines(self) -> List<Machine> {
  claim every machine: Machine {
    result.has(machine) == has_machine(@job, machine.stage, machine.number)
  }

  numbered(:press, min(@job.presses, @sections.size))
    + numbered(:folder, min(@job.folders, @sections.size))
    + numbered(:binder, 1)
}

fn has_machine(job: Job, stage: Stage, number: Int) -> Bool {
  1 <= number <= job.sections.size and match stage {
    :press => number <= job.presses
    :folder => number <= job.folders
    :binder => number == 1
  }
}

fn numbered(stage: Stage, count: Int) -> List<Machine> {
  claim every machine: Machine {
    result.has(machine) == (machine.stage == stage and 1 <= machine.number <= count)
  }

  List.filled_by(count, at => Machine { stage, number: at + 1 })
}

// The waste that's forecast from now on.
pub fn Floor.rates(self) -> Rates {
  claim if @has_kept_to_allowances() { result == waste.allowances(@job) }
  claim is_in_bounds(@job, @job.press, result.press)
    and is_in_bounds(@job, @job.folder, result.folder)
    and is_in_bounds(@job, @job.binder, result.binder)
  claim if @waste_log is some(log) {
    result == Rates { press: log.press.rate, folder: log.folder.rate, binder: log.binder.rate }
  }

  @waste_log?.rates() else waste.allowances(@job)
}

// The booklets that a section should make if waste from now on matched those rates.
spec fn Floor.forecast(self, section: Section) -> Int {
  top_ups.forecast(@job, @rates(), section, @binder, 0)
}

// The most booklets that all of a section's paper could still make.
spec fn paper_limit(job: Job, section: Section, binder: Station) -> Int {
  top_ups.without_waste(job, section, binder, section.stock - section.ordered)
}

// The booklets to aim for. That's the order, unless some section lacks the paper for it, in which
// case there's no use in topping up the others beyond what that one can make.
fn Floor.goal(self) -> Int {
  claim result <= @job.booklets
  claim every section in @sections { result <= paper_limit(@job, section, @binder) }
  claim result == @job.booklets
    or any section in @sections { result == paper_limit(@job, section, @binder) }

  var goal: Int = @job.booklets
  for section in @sections {
    goal = min(goal, top_ups.best_case(@job, section, @binder, section.spare_paper()))
  }

  goal
}

// Whether all the booklets that can be bound have been. Some batches may still be running.
pub fn Floor.is_over(self) -> Bool {
  // The run ends short only if all the paper of some section couldn't make one more booklet.
  claim result
    == (@binder.good == @job.booklets
      or any section in @sections { paper_limit(@job, section, @binder) == @binder.good })

  claim if result and every section in @sections { @forecast(section) >= @job.booklets } {
    @binder.good == @job.booklets
  }

  @binder.good >= @goal()
}

// Whether the batch that was running for `step` is now counted, with just `spoiled` of it spoiled,
// and no other sheet has become good.
spec fn is_counted(before: Floor, after: Floor, step: Step, spoiled: Int) -> Bool {
  before.station(step) is some(was)
    and after.station(step) is some(now)
    and now.spoiled == was.spoiled + spoiled
    and now.good == was.good + was.running - spoiled
    and every other: Step {
      other == step or after.station(other)?.good == before.station(other)?.good
    }
}

// Whether a count is within the allowance on its own batch, with no rounding up.
spec fn Floor.is_allowed(self, step: Step, spoiled: Int) -> Bool {
  match step {
    :print(at) =>
      @sections.get(at) is some(section) and is_within(@job.press, section.press, spoiled)
    :fold(at) =>
      @sections.get(at) is some(section) and is_within(@job.folder, section.folder, spoiled)
    :bind => is_within(@job.binder, @binder, spoiled)
  }
}

spec fn is_within(terms: Terms, station: Station, spoiled: Int) -> Bool {
  spoiled * whole <= station.running * terms.waste_percent.units
}

// Takes the machine's count of the batch that's running for `step`, scraps the batch if need be,
// and learns from it, but orders nothing.
pub fn Floor.finish_batch(edit self, step: Step, spoiled: Int) {
  claim is_counted(old self, self, step, (old self).loss(step, spoiled))
  claim is_learned(old self, self, step, (old self).loss(step, spoiled))
  claim if (old self).is_jam(step, spoiled) { @rates() == old @rates() }
  claim if (old self).is_scrapped(step, spoiled) { is_thrown_out(old self, self, step) }
  claim if (old self).has_kept_to_allowances() and (old self).is_allowed(step, spoiled) {
    @has_kept_to_allowances()
  }

  claim if (old self).is_allowed(step, spoiled) and @rates() == old @rates() {
    every at, section in @sections {
      @forecast(section) >= (old self).forecast((old @sections)[at])
    }
  }

  lost = spoiled + @sheets_to_scrap(step, spoiled)
  if edit @waste_log is some(log) {
    match step {
      :print(at) => log.press.add(@sections[at].press.running, lost)
      :fold(at) => log.folder.add(@sections[at].folder.running, lost)
      :bind => log.binder.add(@binder.running, lost)
    }
  }

  match step {
    :print(at) => @sections[at].finish_printing(lost)
    :fold(at) => @sections[at].finish_folding(lost)
    :bind => @binder.finish(lost)
  }

  spec rates = old @rates()
  spec was_allowed = (old self).is_allowed(step, spoiled)
  prove if was_allowed { top_ups.has_kept_to(rates.binder, old @binder, @binder) }
  prove every at, section in @sections {
    if was_allowed {
      top_ups.has_kept_to(rates.press, (old @sections)[at].press, section.press)
    }
  }

  prove every at, section in @sections {
    if was_allowed {
      top_ups.has_kept_to(rates.folder, (old @sections)[at].folder, section.folder)
    }
  }

  prove every at, section in @sections {
    if was_allowed {
      top_ups.forecast(@job, rates, section, @binder, 0) >= (old self).forecast((old @sections)[at])
    }
  } by {
    top_ups.count_keeps_forecast(@job, rates, (old @sections)[at], old @binder, section, @binder)
  }
}

// Takes a count, and returns the top-ups that it led to.
pub fn Floor.record(edit self, step: Step, spoiled: Int) -> List<Reorder> {
  claim is_counted(old self, self, step, (old self).loss(step, spoiled))
  claim is_learned(old self, self, step, (old self).loss(step, spoiled))
  claim if (old self).is_jam(step, spoiled) { @rates() == old @rates() }
  claim if (old self).is_scrapped(step, spoiled) { is_thrown_out(old self, self, step) }

  // While every batch is within its allowance, the rates stay as they are.
  claim if (old self).has_kept_to_allowances() and (old self).is_allowed(step, spoiled) {
    @has_kept_to_allowances() and @rates() == old @rates()
  }

  claim if (old self).is_ready(old @goal()) { @is_ready(@goal()) }

  // Afterward there's nothing left to order, so the next count can only find a new shortage.
  claim every section in @sections {
    top_ups.is_settled(@job, @rates(), section, @binder, @goal())
  }

  // The top-ups that it reports are the ones that it ordered, and add a run just if they say so.
  claim every at, section in @sections {
    section.ordered == (old @sections)[at].ordered + sheets_for(result, at)
      and section.runs() == (old @sections)[at].runs() + setups_for(result, at)
  }

  // After a count within its allowance, a section that had enough still has, and gets no top-up,
  // unless the count moved a rate, as it may by bringing a wasteful stage to `after` sheets.
  // One that awaits a rerun is left out, since any waste can lower the goal and so cancel that.
  claim if (old self).is_allowed(step, spoiled) and @rates() == old @rates() {
    every at, section in old @sections {
      if (old self).forecast(section) >= @job.booklets and not section.awaits_rerun() {
        @sections[at].ordered == section.ordered and @forecast(@sections[at]) >= @job.booklets
      }
    }
  }

  @finish_batch(step, spoiled)
  @review()
}

spec fn sheets_for(reorders: [Reorder], section: Int) -> Int {
  reorders.sum(reorder => if reorder.section == section {
    reorder.top_up.added_sheets()
  } else {
    0
  })
}

spec fn setups_for(reorders: [Reorder], section: Int) -> Int {
  reorders.sum(reorder => if reorder.section == section { reorder.top_up.added_runs() } else { 0 })
}

// Tops up each section that's short, and frees the machines that are done.
fn Floor.review(edit self) -> List<Reorder> {
  // A section is left alone if the sheets that it has, wherever they are, should fill the order.
  claim every at, section in old @sections {
    if @forecast(section) >= @job.booklets and not section.awaits_rerun() {
      @sections[at].ordered == section.ordered and @forecast(@sections[at]) >= @job.booklets
    }
  }

  claim @binder == old @binder
    and every at, section in @sections { has_same_counts(section, (old @sections)[at]) }
  claim if every section in old @sections { is_runnable(@job, section) } { @is_ready(@goal()) }

  // Freeing machines doesn't move the goal, so each top-up is judged by the one that it aimed for.
  claim @goal() == old @goal()
  claim every section in @sections {
    top_ups.is_settled(@job, @rates(), section, @binder, @goal())
  }

  claim every at, section in @sections {
    section.ordered == (old @sections)[at].ordered + sheets_for(result, at)
      and section.runs() == (old @sections)[at].runs() + setups_for(result, at)
  }

  goal = @goal()
  rates = @rates()
  var reorders = List<Reorder>()
  for at in 0..@sections.size {
    invariant @job == old @job and @binder == old @binder and @sections.size == old @sections.size
    invariant @waste_log == old @waste_log
    invariant @sections.sum(section => running_waste(@job.press, section.press))
      == (old @sections).sum(section => running_waste(@job.press, section.press))
    invariant @sections.sum(section => running_waste(@job.folder, section.folder))
      == (old @sections).sum(section => running_waste(@job.folder, section.folder))
    invariant @sections.sum(section => section.press.good)
      == (old @sections).sum(section => section.press.good)
    invariant @sections.sum(section => section.folder.good)
      == (old @sections).sum(section => section.folder.good)
    invariant every later in at..@sections.size { @sections[later] == (old @sections)[later] }
    invariant every reorder in reorders { reorder.section < at }
    invariant every done in 0..at {
      before = (old @sections)[done]
      @sections[done] == reviewed(@job, rates, before, @binder, goal).0
        and @sections[done].ordered == before.ordered + sheets_for(reorders, done)
        and @sections[done].runs() == before.runs() + setups_for(reorders, done)
    }

    (section, ordered) = reviewed(@job, rates, @sections[at], @binder, goal)
    @sections[at] = section
    if ordered is some(top_up) { reorders.push(Reorder { section: at, top_up }) }
  }

  prove @goal() == goal
  prove @rates() == rates
  prove every at, section in @sections {
    has_no_needless_run(@job, (old @sections)[at], section, @binder, goal)
  }

  reorders
}

spec fn has_same_counts(a: Section, b: Section) -> Bool {
  a.press.good == b.press.good
    and a.press.spoiled == b.press.spoiled
    and a.folder.good == b.folder.good
    and a.folder.spoiled == b.folder.spoiled
    and a.press.setups == b.press.setups
    and a.folder.setups == b.folder.setups
}

// Returns the section after its review, and the top-up that it got.
fn reviewed(
  job: Job,
  rates: Rates,
  section: Section,
  binder: Station,
  goal: Int,
) -> (Section, TopUp?) {
  require binder.fed <= section.folder.good
  claim has_same_counts(result.0, section) and result.0.stock == section.stock
  claim result.0.press.machine is none or result.0.press.machine == section.press.machine
  claim result.0.folder.machine is none or result.0.folder.machine == section.folder.machine
  claim paper_limit(job, result.0, binder) <= paper_limit(job, section, binder)
  claim if top_ups.forecast(job, rates, section, binder, 0) >= goal and not section.awaits_rerun() {
    result.0.ordered == section.ordered
      and top_ups.forecast(job, rates, result.0, binder, 0)
        == top_ups.forecast(job, rates, section, binder, 0)
  }

  claim if goal <= paper_limit(job, section, binder) and is_runnable(job, section) {
    is_tidy(job, result.0)
  }

  claim top_ups.is_settled(job, rates, result.0, binder, goal)
  claim not top_ups.awaits_needless_setup(job, result.0, binder, goal)
  claim if goal <= paper_limit(job, section, binder) { goal <= paper_limit(job, result.0, binder) }
  claim result.0.ordered == section.ordered + (result.1?.added_sheets() else 0)
  claim result.0.runs() == section.runs() + (result.1?.added_runs() else 0)
  claim has_no_needless_run(job, section, result.0, binder, goal)
  claim if result.1?.kind == :cancel_setup { was_canceled(job, section, result.0, binder, goal) }
  claim if result.1 is some(top_up) and top_up.kind is not :cancel_setup {
    top_ups.was_needed(job, rates, result.0, binder, goal, top_up.sheets)
      and (top_up.kind is :extend_run
        or top_ups.without_waste(job, result.0, binder, -top_up.sheets) < goal)
  }

  var next = section
  top_up = top_ups.apply(job, rates, edit next, binder, goal)

  // This comes second, so that a run whose last batch fell short can still be extended.
  next.release_machines()
  (next, top_up)
}
