// Goes over every section after a count, to order what it lacks and free its machines.
part of floor

// Tops up each section that's short, and frees the machines that are done.
fn Floor.review(edit self) -> List<Reorder> {
  // A section is left alone if the sheets that it has, wherever they are, should fill the order.
  claim every at, section in old @sections {
    if @forecast(section) >= @job.booklets and not section.awaits_rerun() {
      @sections[at].ordered == section.ordered and @forecast(@sections[at]) >= @job.booklets
    }
  }

  claim @binder == old @binder
    and every at, section in @sections { has_same_counts(section, (old @sections)[at]) }
  claim if every section in old @sections { is_runnable(@job, section) } { @is_ready(@goal()) }

  // Freeing machines doesn't move the goal, so each top-up is judged by the one that it aimed for.
  claim @goal() == old @goal()
  claim every section in @sections {
    top_ups.is_settled(@job, @rates(), section, @binder, @goal())
  }

  claim every at, section in @sections {
    section.ordered == (old @sections)[at].ordered + sheets_for(result, at)
      and section.runs() == (old @sections)[at].runs() + setups_for(result, at)
  }

  goal = @goal()
  rates = @rates()
  var reorders = List<Reorder>()
  for at in 0..@sections.size {
    invariant @job == old @job and @binder == old @binder and @sections.size == old @sections.size
    invariant @waste_log == old @waste_log

    // Floor's claims tie the waste log to these four totals. The log stays as it is while the loop
    // replaces each section, so they have to as well. Without them the proof takes a long search.
    invariant @sections.sum(section => running_waste(@job.press, section.press))
      == (old @sections).sum(section => running_waste(@job.press, section.press))
    invariant @sections.sum(section => running_waste(@job.folder, section.folder))
      == (old @sections).sum(section => running_waste(@job.folder, section.folder))
    invariant @sections.sum(section => section.press.good)
      == (old @sections).sum(section => section.press.good)
    invariant @sections.sum(section => section.folder.good)
      == (old @sections).sum(section => section.folder.good)

    // The sections ahead are untouched, and each one behind has had just its own review.
    invariant every later in at..@sections.size { @sections[later] == (old @sections)[later] }
    invariant every reorder in reorders { reorder.section < at }
    invariant every done in 0..at {
      before = (old @sections)[done]
      @sections[done] == reviewed(@job, rates, before, @binder, goal).0
        and @sections[done].ordered == before.ordered + sheets_for(reorders, done)
        and @sections[done].runs() == before.runs() + setups_for(reorders, done)
    }

    (section, ordered) = reviewed(@job, rates, @sections[at], @binder, goal)
    @sections[at] = section
    if ordered is some(top_up) { reorders.push(Reorder { section: at, top_up }) }
  }

  prove @goal() == goal
  prove @rates() == rates
  prove every at, section in @sections {
    has_no_needless_run(@job, (old @sections)[at], section, @binder, goal)
  }

  reorders
}

spec fn has_same_counts(a: Section, b: Section) -> Bool {
  a.press.good == b.press.good
    and a.press.spoiled == b.press.spoiled
    and a.folder.good == b.folder.good
    and a.folder.spoiled == b.folder.spoiled
    and a.press.setups == b.press.setups
    and a.folder.setups == b.folder.setups
}

// Returns the section after its review, and the top-up that it got.
fn reviewed(
  job: Job,
  rates: Rates,
  section: Section,
  binder: Station,
  goal: Int,
) -> (Section, TopUp?) {
  require binder.fed <= section.folder.good
  claim has_same_counts(result.0, section) and result.0.stock == section.stock
  claim result.0.press.machine is none or result.0.press.machine == section.press.machine
  claim result.0.folder.machine is none or result.0.folder.machine == section.folder.machine
  claim paper_limit(job, result.0, binder) <= paper_limit(job, section, binder)
  claim if top_ups.forecast(job, rates, section, binder, 0) >= goal and not section.awaits_rerun() {
    result.0.ordered == section.ordered
      and top_ups.forecast(job, rates, result.0, binder, 0)
        == top_ups.forecast(job, rates, section, binder, 0)
  }

  claim if goal <= paper_limit(job, section, binder) and is_runnable(job, section) {
    is_tidy(job, result.0)
  }

  claim top_ups.is_settled(job, rates, result.0, binder, goal)
  claim not top_ups.awaits_needless_setup(job, result.0, binder, goal)
  claim if goal <= paper_limit(job, section, binder) { goal <= paper_limit(job, result.0, binder) }
  claim result.0.ordered == section.ordered + (result.1?.added_sheets() else 0)
  claim result.0.runs() == section.runs() + (result.1?.added_runs() else 0)
  claim has_no_needless_run(job, section, result.0, binder, goal)
  claim if result.1?.kind == :cancel_setup { was_canceled(job, section, result.0, binder, goal) }
  claim if result.1 is some(top_up) and top_up.kind is not :cancel_setup {
    top_ups.was_needed(job, rates, result.0, binder, goal, top_up.sheets)
      and (top_up.kind is :extend_run
        or top_ups.without_waste(job, result.0, binder, -top_up.sheets) < goal)
  }

  var next = section
  top_up = top_ups.apply(job, rates, edit next, binder, goal)

  // This comes second, so that a run whose last batch fell short can still be extended.
  next.release_machines()
  (next, top_up)
}

spec fn sheets_for(reorders: [Reorder], section: Int) -> Int {
  reorders.sum(reorder => if reorder.section == section {
    reorder.top_up.added_sheets()
  } else {
    0
  })
}

spec fn setups_for(reorders: [Reorder], section: Int) -> Int {
  reorders.sum(reorder => if reorder.section == section { reorder.top_up.added_runs() } else { 0 })
}
