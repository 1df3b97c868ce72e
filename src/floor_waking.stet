// Picks the machines that a count has made work for. Asking for work takes a pass over all the
// sections, so waking every idle machine would make a large shop's run take minutes.
part of floor

// Once these have asked for work, there's none left for any other machine until the next count.
pub fn Floor.machines_needed(self) -> List<Machine> {
  var needed = List<Machine>()
  @add_needed(edit needed, :press, @job.presses)
  @add_needed(edit needed, :folder, @job.folders)
  if @binder.has_batch(@job.binder, @unbound_sets()) {
    needed.push(Machine { stage: :binder, number: 1 })
  }

  needed
}

// A section that has a batch needs the machine that's set up for it, or else a free one of the
// stage's `count`.
fn Floor.add_needed(self, edit needed: List<Machine>, stage: SectionStage, count: Int) {
  var is_free = List.filled(min(count, @sections.size), true), unheld = 0
  for section in @sections {
    has_batch = section.has_batch(@job, stage)
    if section.machine_at(stage) is some(number) {
      is_free[number - 1] = false
      if has_batch { needed.push(Machine { stage, number }) }
    } else if has_batch {
      unheld += 1
    }
  }

  for number in 1..=is_free.size {
    if unheld > 0 and is_free[number - 1] {
      needed.push(Machine { stage, number })
      unheld -= 1
    }
  }
}
