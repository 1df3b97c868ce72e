// Jobs and shops that the tests share.
import ./estimate
import ./floor { Batch }
import ./job { Allowance, Job, Learning, Percent, Price, Quantity, SectionSpec, Sheets, Terms }
import ./stand_ins { Behavior, Jam, Shop, Waste }

pub fn terms(setup_sheets: Sheets, waste_percent: Allowance) -> Terms {
  Terms { setup_sheets, waste_percent, setup_cost: 40, cost_per_thousand: 10 }
}

// For 900 booklets, it prints 1,350 sheets of each section, folds 1,000 and binds 910.
pub fn leaflet(booklets: Quantity = 900, stock: Sheets = 5000) -> Job {
  Job {
    title: "Leaflet",
    booklets,
    sections: [
      SectionSpec { name: "cover", stock, paper_per_thousand: 100 },
      SectionSpec { name: "text", stock, paper_per_thousand: 50 },
    ],
    press: terms(100, 20),
    folder: terms(90, 0),
    binder: terms(10, 0),
    presses: 2,
    folders: 2,
    batch_size: 500,
  }
}

pub fn cushioned_leaflet() -> Job { Job { ..leaflet(), cushion: 20 } }

pub data PriceList { paper_per_thousand: Price, press: Terms, folder: Terms, binder: Terms }

// These allow for setups, and for no running waste.
const round_prices = PriceList {
  paper_per_thousand: 100,
  press: Terms { setup_sheets: 20, waste_percent: 0, setup_cost: 80, cost_per_thousand: 20 },
  folder: Terms { setup_sheets: 10, waste_percent: 0, setup_cost: 25, cost_per_thousand: 10 },
  binder: Terms { setup_sheets: 5, waste_percent: 0, setup_cost: 40, cost_per_thousand: 30 },
}

// The job of the owner's worked examples. It neither learns nor scraps.
pub fn example_job(
  title: Str,
  booklets: Quantity,
  names: [Str] = ["text"],
  stock: Sheets = 2000,
  prices: PriceList = round_prices,
) -> Job {
  PriceList { paper_per_thousand, press, folder, binder } = prices
  sections = names.map(name => SectionSpec { name, stock, paper_per_thousand })
  Job { title, booklets, sections, press, folder, binder, batch_size: 500 }
}

// A machine that takes ten minutes to set up, and then runs 100 sheets a minute.
pub fn wasting(min_waste_percent: Waste, max_waste_percent: Waste) -> Behavior {
  Behavior { setup_minutes: 10, sheets_per_hour: 6000, min_waste_percent, max_waste_percent }
}

// A shop that spoils just what the leaflet allows, apart from its jams.
pub fn steady_shop(take jams: List<Jam> = []) -> Shop {
  Shop { press: wasting(20, 20), folder: wasting(0, 0), binder: wasting(0, 0), jams }
}

// The press makes up for its jam. The folder's comes after the leaflet's run has left the press.
pub fn jamming_shop() -> Shop {
  steady_shop([
    Jam { stage: :press, section: "cover", at: 101, spoils: 100 },
    Jam { stage: :folder, section: "text", at: 961, spoils: 40 },
  ])
}

// A machine that takes no time to set up, and always spoils the same share.
pub fn exactly(waste: Waste, sheets_per_hour: Quantity = 9000) -> Behavior {
  Behavior { ..wasting(waste, waste), setup_minutes: 0, sheets_per_hour }
}

// A shop that has no running waste, apart from its jams.
pub fn flawless_shop(take jams: List<Jam> = []) -> Shop {
  Shop { press: exactly(0), folder: exactly(0), binder: exactly(0), jams }
}

// Jobs that are small enough for setups, rounding and the end of the paper to matter often.
pub type Few = Int where 0 <= it <= 6
pub type SmallTerms { setup_sheets: Few, tens_of_percent: Few }
pub type SmallLearning { after: Few, tolerance: Few }
pub type Spares = List<u8> where 1 <= it.size <= 3

pub data SmallJob {
  booklets: Few,
  spare_paper: Spares,
  press: SmallTerms,
  folder: SmallTerms,
  binder: SmallTerms,
  extra_presses: Few,
  extra_folders: Few,
  batch_size: Few,
  cushion: Few,
  learning: SmallLearning?,
  scrap_tolerance: Few?,
}

fn SmallTerms.terms(self) -> Terms { terms(@setup_sheets, Percent.units(@tens_of_percent * 1000)) }

fn SmallLearning.learning(self) -> Learning {
  Learning { after: 1 + 4 * @after, jam_percent: Percent.units(@tolerance * 1500) }
}

pub fn SmallJob.job(self) -> Job {
  job = Job {
    ..leaflet(booklets: 1 + 5 * @booklets),
    press: @press.terms(),
    folder: @folder.terms(),
    binder: @binder.terms(),
    presses: 1 + @extra_presses,
    folders: 1 + @extra_folders,
    batch_size: 1 + 3 * @batch_size,
    cushion: @cushion,
    learning: @learning?.learning(),
    scrap_percent: @scrap_tolerance.map(tolerance => Allowance(Percent.units(tolerance * 1500))),
  }

  needed = estimate.starting_quantities(job).to_print
  sections = List.filled_by(@spare_paper.size, at => {
    SectionSpec { name: "part {at}", stock: needed + @spare_paper[at], paper_per_thousand: 50 }
  })

  Job { ..job, sections }
}

// The most sheets that a batch can spoil within its allowance.
pub fn allowed(job: Job, batch: Batch) -> Int {
  stage = match batch.step {
    :print(_) => job.press
    :fold(_) => job.folder
    :bind => job.binder
  }

  batch.feed.sheets * stage.waste_percent.units / 10_000
}

// A plain model of how many sheets a batch loses, if its machine spoils `spoiled` of them.
pub fn plain_loss(job: Job, batch: Batch, spoiled: Int) -> Int {
  scrap_percent = job.scrap_percent else return spoiled
  tolerated = batch.feed.sheets * scrap_percent.units / 10_000
  if spoiled <= tolerated or spoiled <= allowed(job, batch) { spoiled } else { batch.feed.sheets }
}
