// Works out starting quantities backward from the booklets ordered.
import ./costs { Usage, Work }
import ./job { Job, Sheets, Terms, whole }

// The good sheets that the estimator expects from feeding `fed`, working forward.
pub spec fn expected_good(terms: Terms, fed: Int, needs_setup: Bool) -> Int {
  running = max(fed - if needs_setup { terms.setup_sheets } else { 0 }, 0)
  running * (whole - terms.waste_percent.units) / whole
}

// The sheets to feed into a stage to get `good` out. That's none if none are wanted.
pub fn sheets_to_feed(terms: Terms, good: Int, needs_setup: Bool) -> Int {
  claim result >= 0 and (result == 0) == (good <= 0)

  // It's enough, and no smaller number is.
  claim every fed: Int {
    if fed >= 0 {
      (expected_good(terms, fed, needs_setup) >= good) == (fed >= result)
    }
  }

  if good <= 0 { return 0 }
  running = (good * whole).ceil_div(whole - terms.waste_percent.units)
  if needs_setup { running + terms.setup_sheets } else { running }
}

// How many sheets of each section go into each stage.
pub data Quantities { to_print: Int, to_fold: Int, to_bind: Int }

// The booklets that the estimator expects from printing this many sheets of every section.
pub spec fn expected_booklets(job: Job, sheets: Int) -> Int {
  printed = expected_good(job.press, sheets, true)
  folded = expected_good(job.folder, printed, true)
  expected_good(job.binder, folded, true)
}

pub fn starting_quantities(job: Job) -> Quantities {
  claim result.to_print > 0
  claim expected_booklets(job, result.to_print) >= job.booklets
  claim expected_booklets(job, result.to_print - 1) < job.booklets

  to_bind = sheets_to_feed(job.binder, job.booklets, true)
  to_fold = sheets_to_feed(job.folder, to_bind, true)
  Quantities { to_print: sheets_to_feed(job.press, to_fold, true), to_fold, to_bind }
}

// What the estimator expects the job to use, with one setup for each run.
pub data Estimate { quantities: Quantities, usage: Usage }

pub data TooLittlePaper { section: Text, stock: Sheets, needed: Int }

pub fn of(job: Job) -> Estimate {
  claim fails == job.sections.any(section => expected_booklets(job, section.stock) < job.booklets)
  claim if succeeds { result.quantities == starting_quantities(job) }

  // It expects each section to be set up once at each stage, however many machines there are.
  claim if succeeds {
    result.usage.press.setups == result.usage.folder.setups == job.sections.size
      and result.usage.binder.setups == 1
  }

  // It expects each stage to take its starting quantity of every section.
  claim if succeeds {
    result.usage.paper == job.sections.map(_ => result.quantities.to_print)
      and result.usage.press.fed == job.sections.size * result.quantities.to_print
      and result.usage.folder.fed == job.sections.size * result.quantities.to_fold
      and result.usage.binder.fed == result.quantities.to_bind
  }

  quantities = starting_quantities(job)
  for section in job.sections {
    if section.stock < quantities.to_print {
      fail TooLittlePaper {
        section: section.name,
        stock: section.stock,
        needed: quantities.to_print,
      }
    }
  }

  sections = job.sections.size
  usage = Usage {
    paper: List.filled(sections, quantities.to_print),
    press: Work { setups: sections, fed: sections * quantities.to_print },
    folder: Work { setups: sections, fed: sections * quantities.to_fold },
    binder: Work { setups: 1, fed: quantities.to_bind },
  }

  Estimate { quantities, usage }
}
