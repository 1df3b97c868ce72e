// The state of a whole order, and the rules that it always keeps. Its parts hand out batches, take
// counts and review the sections. It never waits, so its rules hold in whatever order the machines
// finish.
part floor_batches, floor_counts, floor_review
part floor_learning, floor_scrap, floor_stalls, floor_waking

import ./estimate
import ./job { Allowance, Job, Stage, Terms, whole }
import ./section { Section, SectionStage }
import ./station { Feed, Station }
import ./top_ups { TopUp }
import ./waste { Rates, WasteLog }

pub data Machine { stage: Stage, number: Int }

// A section is named by its position in the job.
pub type Step = print(section: Int) | fold(section: Int) | bind

fn Step.stage(self) -> Stage {
  match self {
    :print(_) => :press
    :fold(_) => :folder
    :bind => :binder
  }
}

pub data Batch { step: Step, feed: Feed }
pub data Reorder { section: Int, top_up: TopUp }

// What a count led to. `scrapped` leaves out the sheets that the machine spoiled. The rates come
// with the top-ups that they sized, since the next count may change them.
pub data Actions { scrapped: Int, rates: Rates, reorders: List<Reorder> }

pub type Floor {
  pub readonly job: Job,
  pub readonly sections: List<Section>,
  pub readonly binder: Station,
  pub readonly waste_log: WasteLog?,  // Only a job that learns has one.
}
  claim @sections.size == @job.sections.size
  claim every at, section in @sections { section.stock == @job.sections[at].stock }

  // There are never more booklets than good copies of the scarcest section, or than were ordered.
  claim every section in @sections { @binder.good <= @binder.fed <= section.folder.good }
  claim @binder.good + @binder.running <= @job.booklets

  // One shortage is never ordered twice. Whatever a method adds to a section's order, it's just
  // what the section lacked, counting all its sheets in progress and all its earlier top-ups.
  // Nothing is taken off an order but a rerun that's no longer needed.
  claim every method {
    @job == old @job and every at, section in @sections {
      before = (old @sections)[at]
      added = section.ordered - before.ordered
      added == 0
        or top_ups.was_needed(@job, @rates(), section, @binder, @goal(), added)
        or was_canceled(@job, before, section, @binder, @goal())
    }
  }

  // A section gets another run, and so another setup, only if its last has left the press, and the
  // sheets that it already had couldn't make the count with any luck.
  claim every method {
    every at, section in @sections {
      has_no_needless_run(@job, (old @sections)[at], section, @binder, @goal())
    }
  }

  // Only a count can make a section look short. Moving its sheets into a machine can't.
  claim every method except [take_count, record, review] {
    every at, section in @sections {
      @forecast(section) == (old self).forecast((old @sections)[at])
    }
  }

  // Only its own count can make a sheet good, so one that's scrapped never comes back.
  claim every method except [take_count, record] { has_same_good(old self, self) }

  // A machine goes home when it sees that the run is over, so that's never taken back.
  claim every method { @goal() <= old @goal() and @binder.good >= old @binder.good }

  // Starting a batch leaves nothing new to order, and can't lead to a stall.
  claim every method except [take_count, record, review] {
    @goal() == old @goal() and if (old self).is_ready(@goal()) { @is_ready(@goal()) }
  }

  // Work is only ever held by a machine that the job has.
  claim every section in @sections {
    has_machine(@job, :press, section.press.machine else 1)
      and has_machine(@job, :folder, section.folder.machine else 1)
  }

  claim has_machine(@job, :binder, @binder.machine else 1)

  // A job that learns does so by its own terms, and from nothing but counts.
  claim if @waste_log is some(log) { log.is_for(@job) } else { @job.learning is none }
  claim every method except [take_count, record] { @waste_log == old @waste_log }

  // Each sheet that a stage spoiled is in its log or went on a setup.
  claim if @waste_log is some(log) {
    log.press.spoiled + log.press.lost_in_jams
        == @sections.sum(section => running_waste(@job.press, section.press))
      and log.folder.spoiled + log.folder.lost_in_jams
        == @sections.sum(section => running_waste(@job.folder, section.folder))
      and log.binder.spoiled + log.binder.lost_in_jams == running_waste(@job.binder, @binder)
  }

  // The rest of the sheets in its log are the ones that it counted as good.
  claim if @waste_log is some(log) {
    log.press.good() == @sections.sum(section => section.press.good)
      and log.folder.good() == @sections.sum(section => section.folder.good)
      and log.binder.good() == @binder.good
  }

  // The binder is set up once.
  claim @binder.setups == if @binder.machine is none { 0 } else { 1 }

fn Floor.station_for(self, step: Step) -> read Station {
  match step {
    :print(at) => @sections[at].press
    :fold(at) => @sections[at].folder
    :bind => @binder
  }
}

// The claims find a step's station by this, so that they don't share a slip in `station_for`. It's
// none if the job has no such section.
spec fn Floor.station(self, step: Step) -> Station? {
  match step {
    :print(at) => @sections.get(at)?.press
    :fold(at) => @sections.get(at)?.folder
    :bind => @binder
  }
}

// Whether every station has just the good sheets that it had.
spec fn has_same_good(before: Floor, after: Floor) -> Bool {
  after.binder.good == before.binder.good
    and after.sections.size == before.sections.size
    and every at, section in after.sections {
      section.press.good == before.sections[at].press.good
        and section.folder.good == before.sections[at].folder.good
    }
}

// Whether a section has the runs that it had, or has canceled one, or has one more that it needed.
spec fn has_no_needless_run(
  job: Job,
  before: Section,
  after: Section,
  binder: Station,
  goal: Int,
) -> Bool {
  after.runs() == before.runs()
    or was_canceled(job, before, after, binder, goal)
    or (after.runs() == before.runs() + 1
      and before.press.machine is none
      and before.press.fed == before.ordered
      and top_ups.without_waste(job, after, binder, before.ordered - after.ordered) < goal)
}

// Whether a section has dropped the rerun that it was waiting for, and could still make `goal`.
spec fn was_canceled(
  job: Job,
  before: Section,
  after: Section,
  binder: Station,
  goal: Int,
) -> Bool {
  0 < after.runs() == before.runs() - 1
    and after.ordered == before.press.fed
    and top_ups.without_waste(job, after, binder, 0) >= goal
}

pub fn Floor.new(job: Job, starting_quantity: Int) -> Floor {
  require starting_quantity > 0
  claim result.job == job
  claim result.has_kept_to_allowances()
  claim every section in result.sections {
    section.ordered == starting_quantity
      and section.runs() == 1
      and result.forecast(section) == estimate.expected_booklets(job, starting_quantity)
  }

  claim if estimate.expected_booklets(job, starting_quantity) >= job.booklets {
    result.is_ready(result.goal())
  }

  sections = job.sections.map(section => Section.new(section.stock, starting_quantity))
  Floor { job, sections, binder: Station.new(), waste_log: waste.log_for(job) }
}

// A section is on one machine of a kind at a time, so any beyond one for each would stand idle.
pub fn Floor.machines(self) -> List<Machine> {
  claim every machine: Machine {
    result.has(machine) == has_machine(@job, machine.stage, machine.number)
  }

  numbered(:press, min(@job.presses, @sections.size))
    + numbered(:folder, min(@job.folders, @sections.size))
    + numbered(:binder, 1)
}

fn has_machine(job: Job, stage: Stage, number: Int) -> Bool {
  1 <= number <= job.sections.size and match stage {
    :press => number <= job.presses
    :folder => number <= job.folders
    :binder => number == 1
  }
}

fn numbered(stage: Stage, count: Int) -> List<Machine> {
  claim every machine: Machine {
    result.has(machine) == (machine.stage == stage and 1 <= machine.number <= count)
  }

  List.filled_by(count, at => Machine { stage, number: at + 1 })
}

// The waste that's forecast from now on.
pub fn Floor.rates(self) -> Rates {
  claim if @has_kept_to_allowances() { result == waste.allowances(@job) }
  claim is_in_bounds(@job, @job.press, result.press)
    and is_in_bounds(@job, @job.folder, result.folder)
    and is_in_bounds(@job, @job.binder, result.binder)
  claim if @waste_log is some(log) {
    result == Rates { press: log.press.rate, folder: log.folder.rate, binder: log.binder.rate }
  }

  @waste_log?.rates() else waste.allowances(@job)
}

// The booklets that a section should make if waste from now on matched those rates.
spec fn Floor.forecast(self, section: Section) -> Int {
  top_ups.forecast(@job, @rates(), section, @binder, 0)
}

// The most booklets that all of a section's paper could still make.
spec fn paper_limit(job: Job, section: Section, binder: Station) -> Int {
  top_ups.without_waste(job, section, binder, section.stock - section.ordered)
}

// The booklets to aim for. That's the order, unless some section lacks the paper for it, in which
// case there's no use in topping up the others beyond what that one can make.
fn Floor.goal(self) -> Int {
  claim result <= @job.booklets
  claim every section in @sections { result <= paper_limit(@job, section, @binder) }
  claim result == @job.booklets
    or any section in @sections { result == paper_limit(@job, section, @binder) }

  var goal: Int = @job.booklets
  for section in @sections {
    goal = min(goal, top_ups.best_case(@job, section, @binder, section.spare_paper()))
  }

  goal
}

// Whether all the booklets that can be bound have been. Some batches may still be running.
pub fn Floor.is_over(self) -> Bool {
  // The run ends short only if all the paper of some section couldn't make one more booklet.
  claim result
    == (@binder.good == @job.booklets
      or any section in @sections { paper_limit(@job, section, @binder) == @binder.good })

  claim if result and every section in @sections { @forecast(section) >= @job.booklets } {
    @binder.good == @job.booklets
  }

  @binder.good >= @goal()
}
