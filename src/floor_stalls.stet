// Proves that a run can't stall, with every machine waiting for another's count.
part of floor

// This holds of a new floor, and starting a batch or recording a count keeps it.
spec fn Floor.is_ready(self, goal: Int) -> Bool {
  every section in @sections {
    top_ups.is_settled(@job, @rates(), section, @binder, goal)
      and not top_ups.awaits_needless_setup(@job, section, @binder, goal)
      and is_tidy(@job, section)
  }
}

// No machine is held with nothing coming, and no run is so short that its setup would spoil it all.
spec fn is_tidy(job: Job, section: Section) -> Bool {
  is_printing = section.press.fed < section.ordered or section.press.running > 0
  is_folding = section.folder.fed < section.press.good or section.folder.running > 0
  (section.press.machine is none or is_printing)
    and (section.folder.machine is none or is_printing or is_folding)
    and is_runnable(job, section)
}

spec fn is_runnable(job: Job, section: Section) -> Bool {
  section.press.machine is not none
    or section.ordered == section.press.fed
    or section.ordered - section.press.fed > job.press.setup_sheets
}

spec fn Floor.is_idle(self) -> Bool {
  @binder.running == 0
    and every section in @sections { section.press.running == 0 and section.folder.running == 0 }
}

// If the run isn't over and nothing is running, one of the job's machines has work.
pub proof fn never_stalls(floor: Floor) {
  require floor.is_ready(floor.goal()) and floor.is_idle() and not floor.is_over()
  claim any machine: Machine {
    has_machine(floor.job, machine.stage, machine.number) and floor.has_work_for(machine)
  }

  job = floor.job
  if floor.sections.first_where(each => each.press.fed < each.ordered) is some(section) {
    prove floor.has_work_for(Machine { stage: :press, number: section.press.machine else 1 })
  } else if floor.sections.first_where(each => is_foldable(job, each, each.folder.machine else 1))
      is some(section) {
    prove floor.has_work_for(Machine { stage: :folder, number: section.folder.machine else 1 })
  } else {
    prove floor.has_work_for(Machine { stage: :binder, number: 1 })
  }
}
