// Follows one section's sheets from the paper store until they're folded.
import ./job { Job, Sheets, Stage }
import ./station { Feed, Station }

// The stages that take one section at a time.
pub type SectionStage = Stage where it is not :binder

pub type Section {
  pub readonly stock: Sheets,
  pub readonly ordered: Int,  // The starting quantity and every top-up that wasn't canceled.
  pub readonly press: Station,
  pub readonly folder: Station,
}
  claim @press.fed <= @ordered <= @stock
  claim @folder.fed <= @press.good

  // A folder is set up at most once for each press setup, since it waits for the whole run.
  claim @folder.setups <= @press.setups
  claim if @folder.machine is none and (@press.machine is not none or @folder.fed < @press.good) {
    @folder.setups < @press.setups
  }

pub fn Section.new(stock: Sheets, starting_quantity: Int) -> Section {
  require 0 <= starting_quantity <= stock

  Section { stock, ordered: starting_quantity, press: Station.new(), folder: Station.new() }
}

fn Section.station(self, stage: SectionStage) -> edit Station {
  if stage is :press { @press } else { @folder }
}

// The number of the machine that's set up for this section at the stage.
pub fn Section.machine_at(self, stage: SectionStage) -> Int? { @station(stage).machine }

pub fn Section.spare_paper(self) -> Int { @stock - @ordered }

pub fn Section.unprinted(self) -> Int { @ordered - @press.fed }

pub fn Section.unfolded(self) -> Int { @press.good - @folder.fed }

fn Section.waiting_for(self, stage: SectionStage) -> Int {
  if stage is :press { @unprinted() } else { @unfolded() }
}

// Whether a run is on a press or waiting for one, so that more sheets need no further setup.
pub fn Section.has_open_run(self) -> Bool { @press.machine is not none or @unprinted() > 0 }

// Whether the section has left the press, and is waiting to go back on with another setup.
pub fn Section.awaits_rerun(self) -> Bool {
  @press.setups > 0 and @press.needs_setup() and @unprinted() > 0
}

// The press setups that have been made, and one more if a run is waiting for a press.
pub spec fn Section.runs(self) -> Int {
  @press.setups + if @press.machine is none and @press.fed < @ordered { 1 } else { 0 }
}

pub fn Section.order(edit self, sheets: Int) {
  require 0 <= sheets <= @spare_paper()

  @ordered += sheets
}

pub fn Section.cancel_rerun(edit self) {
  require @awaits_rerun()

  @ordered = @press.fed
}

// Whether a batch could start at the stage now, given a machine.
pub fn Section.has_batch(self, job: Job, stage: SectionStage) -> Bool {
  @station(stage).has_batch(job.terms(stage), @waiting_for(stage))
}

pub fn Section.start(edit self, job: Job, stage: SectionStage, machine: Int) -> Feed? {
  @station(stage).start(job.terms(stage), machine, @waiting_for(stage), job.batch_size)
}

pub fn Section.finish(edit self, stage: SectionStage, spoiled: Int) {
  @station(stage).finish(spoiled)
}

pub fn Section.put_back(edit self, stage: SectionStage) { @station(stage).put_back() }

// Frees the machines that have nothing more coming. A folder waits for a press that's behind it,
// since coming back to the section would cost a setup.
pub fn Section.release_machines(edit self) {
  if @unprinted() > 0 or @press.running > 0 { return }
  @press.release()
  if @unfolded() == 0 and @folder.running == 0 { @folder.release() }
}
