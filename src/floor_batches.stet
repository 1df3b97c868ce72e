// Hands each free machine its next batch, and takes back one that never began.
part of floor

// Starts the machine's next batch, or returns none if there's nothing for it just now.
pub fn Floor.start_batch(edit self, machine: Machine) -> Batch? {
  require has_machine(@job, machine.stage, machine.number)
  claim (result is not none) == (not old @is_over() and (old self).has_work_for(machine))
  claim if result is some(batch) { @station(batch.step)?.running == batch.feed.sheets }
  claim if result is some(batch) { 1 <= batch.feed.sheets <= @job.batch_size }

  // At the moment that another press setup is paid for, the sheets that the section already has
  // couldn't make the count with any luck.
  claim if (old self).is_ready(old @goal()) {
    every at, before in old @sections {
      if @sections[at].press.setups > before.press.setups > 0 {
        top_ups.without_waste(@job, before, old @binder, before.press.fed - before.ordered)
          < old @goal()
      }
    }
  }

  if @is_over() { return none }
  match machine.stage {
    :press | :folder => @start_section(machine.stage, machine.number)
    :binder => @start_binding(machine.number)
  }
}

fn Floor.start_section(edit self, stage: SectionStage, number: Int) -> Batch? {
  require has_machine(@job, stage, number)
  claim (result is not none) == (old self).has_work_for(Machine { stage, number })

  at = try @section_for(stage, number)
  feed = try @sections[at].start(@job, stage, number)
  Batch { step: if stage is :press { :print(at) } else { :fold(at) }, feed }
}

// A machine stays with the section that it's set up for, and otherwise takes the first that's
// ready.
fn Floor.section_for(self, stage: SectionStage, number: Int) -> Int? {
  held = @sections.find_where(section => section.machine_at(stage) == number)
  held else @sections.find_where(section => {
    section.machine_at(stage) is none and section.has_batch(@job, stage)
  })
}

fn Floor.start_binding(edit self, binder: Int) -> Batch? {
  require has_machine(@job, :binder, binder)
  claim (result is not none) == (old self).can_bind(binder)

  sets = @unbound_sets()
  limit = min(@job.batch_size, @job.booklets - @binder.good)
  Batch { step: :bind, feed: try @binder.start(@job.binder, binder, sets, limit) }
}

// The whole sets of folded sheets that are waiting for the binder.
fn Floor.unbound_sets(self) -> Int {
  scarcest = @sections.min_by(section => section.folder.good) else panic("a job has a section")
  scarcest.folder.good - @binder.fed
}

// Takes back the batch that was to follow an unfinished setup. Its sheets stay where they were: in
// stock, flat or folded.
pub fn Floor.put_back(edit self, step: Step) {
  // The setup and its sheets still count, but the batch is neither fed nor spoiled.
  claim (old self).station(step) is some(was)
    and @station(step) is some(now)
    and (now.setups, now.spoiled, now.good) == (was.setups, was.spoiled, was.good)
    and now.fed == was.spoiled + was.good
  claim every other: Step {
    other == step or @station(other) == (old self).station(other)
  }

  match step {
    :print(at) | :fold(at) => @sections[at].put_back(step.stage())
    :bind => @binder.put_back()
  }
}

// Whether a machine would be given a batch, if the run weren't over.
spec fn Floor.has_work_for(self, machine: Machine) -> Bool {
  match machine.stage {
    :press => @can_print(machine.number)
    :folder => @can_fold(machine.number)
    :binder => @can_bind(machine.number)
  }
}

spec fn Floor.can_print(self, press: Int) -> Bool {
  match @sections.find_where(section => section.press.machine == press) {
    some(held) => is_printable(@job, @sections[held], press)
    none => any section in @sections { is_printable(@job, section, press) }
  }
}

spec fn Floor.can_fold(self, folder: Int) -> Bool {
  match @sections.find_where(section => section.folder.machine == folder) {
    some(held) => is_foldable(@job, @sections[held], folder)
    none => any section in @sections { is_foldable(@job, section, folder) }
  }
}

spec fn Floor.can_bind(self, binder: Int) -> Bool {
  every section in @sections {
    can_start(@job.binder, @binder, binder, section.folder.good - @binder.fed)
  }
}

spec fn is_printable(job: Job, section: Section, press: Int) -> Bool {
  can_start(job.press, section.press, press, section.ordered - section.press.fed)
}

spec fn is_foldable(job: Job, section: Section, folder: Int) -> Bool {
  can_start(job.folder, section.folder, folder, section.press.good - section.folder.fed)
}

spec fn can_start(terms: Terms, station: Station, machine: Int, waiting: Int) -> Bool {
  if station.machine is none { return waiting > terms.setup_sheets }
  station.machine == machine and station.running == 0 and waiting > 0
}
