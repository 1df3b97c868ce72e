import tasks
import ./costs { Usage, Work }
import ./floor { Actions, Batch, Reorder }
import ./job { Terms }
import ./machines { Machines }
import ./samples { SmallJob, SmallLearning, leaflet, wasting }
import ./stand_ins { Shop, StandIns }
import ./station { Feed }
import ./top_ups { TopUp }

// Runs a job in a shop that spoils up to 60%, and stops it if it's still going after `minutes`.
// Returns its outcome and its report.
fn wasteful_run(job: Job, seed: Int, minutes: u8) -> (Outcome, Text) {
  estimated = estimate.of(job)
  shop = Shop { press: wasting(0, 60), folder: wasting(0, 60), binder: wasting(0, 60) }
  with Machines = StandIns.new(job, shop, seed, 1) {
    ran = tasks.limit_waits(1m * Int(minutes), () => worker.run(job, estimated))
    (ran, outcome_text(job, estimated, ran))
  }
}

// The numbers in the first row with this label, as they're printed.
fn printed_counts(text: Str, label: Str) -> List<Int> {
  row = text.lines().first_where(line => line.starts_with(label)) else panic("no row for {label}")
  row[label.size..].words().filter_map(word => word.replace(",", "").to_int())
}

fn counts_of(tally: Tally) -> List<Int> {
  [
    tally.used,
    tally.bound,
    tally.spoiled_printing,
    tally.spoiled_folding,
    tally.spoiled_binding,
    tally.left_flat,
    tally.left_folded,
  ]
}

test "whenever a run ends, the printed rows are its tallies, and add up across and down" (
  small: SmallJob,
  seed: Int,
  minutes: u8,
) {
  job = small.job()
  (ran, printed) = wasteful_run(job, seed, minutes)
  rows = job.sections.map(section => printed_counts(printed, section.name))
  to_print = estimate.of(job).quantities.to_print
  expect rows == ran.tallies.map(tally => [to_print] + counts_of(tally))
  expect rows.all(row => row[1] == row[2..].sum())
  expect printed_counts(printed, "Total")
    == List.filled_by(8, column => rows.sum(row => row[column]))
}

// The sheets that the waste table's row accounts for as spoiled. Its percentages aren't counts.
fn printed_waste(text: Str, label: Str) -> Int {
  table_text = text.cut_text("Lost in jams").1 else panic("there's no waste table")
  [_, spoiled, _, lost_in_jams] = printed_counts(table_text, label) else panic("a row is short")
  spoiled + lost_in_jams
}

test "whenever a run ends, the waste table and the setups add up to what each stage spoiled" (
  small: SmallJob,
  learning: SmallLearning,
  seed: Int,
  minutes: u8,
) {
  job = SmallJob { ..small, learning }.job()
  (ran, printed) = wasteful_run(job, seed, minutes)
  expect printed_waste(printed, "Printing") + ran.usage.press.setups * job.press.setup_sheets
    == ran.tallies.sum(tally => tally.spoiled_printing)
  expect printed_waste(printed, "Folding") + ran.usage.folder.setups * job.folder.setup_sheets
    == ran.tallies.sum(tally => tally.spoiled_folding)
  expect printed_waste(printed, "Binding") + ran.usage.binder.setups * job.binder.setup_sheets
    == ran.tallies[0].spoiled_binding
}

// The line that gives a stage's whole loss, worked out from the sheets that it took and spoiled.
fn plain_loss_line(label: Str, work: Work, terms: Terms, spoiled: Int) -> Text {
  setup_sheets = work.setups * terms.setup_sheets
  (lost, sheets) = (spoiled - setup_sheets, work.fed - setup_sheets)
  hundredths = (lost * 10_000 + sheets - 1) / sheets
  "{label} lost {hundredths / 100}.{(hundredths % 100).zero_pad(2)}% with jams included.\n"
}

test "whenever a run ends, each stage that had a jam gives all that it lost outside setups" (
  small: SmallJob,
  learning: SmallLearning,
  seed: Int,
  minutes: u8,
) {
  job = SmallJob { ..small, learning }.job()
  (ran, printed) = wasteful_run(job, seed, minutes)
  log = ran.waste_log else panic("the job learns")
  var lines = ""
  if log.press.jams > 0 {
    spoiled = ran.tallies.sum(tally => tally.spoiled_printing)
    lines += plain_loss_line("Printing", ran.usage.press, job.press, spoiled)
  }

  if log.folder.jams > 0 {
    spoiled = ran.tallies.sum(tally => tally.spoiled_folding)
    lines += plain_loss_line("Folding", ran.usage.folder, job.folder, spoiled)
  }

  if log.binder.jams > 0 {
    spoiled = ran.tallies[0].spoiled_binding
    lines += plain_loss_line("Binding", ran.usage.binder, job.binder, spoiled)
  }

  ending = waste_table(log) + if lines.is_empty() { "" } else { "\n{lines}" }
  expect printed.ends_with(ending)
}

fn ended(ending: outcome.Ending, finished: Int) -> Outcome {
  usage = Usage {
    paper: [20_000, 1350],
    press: Work { setups: 1, fed: 2700 },
    folder: Work { setups: 3, fed: 2500 },
    binder: Work { setups: 0, fed: 0 },
  }

  Outcome { ending, finished, tallies: [], usage, waste_log: none }
}

test verdict {
  leaflet(booklets: 1), ended(:filled, 1) => "Finished 1 booklet.\n"
  leaflet(), ended(:out_of_paper, 870)    => "Finished 870 booklets, 30 short: the paper ran out.\n"
  leaflet(), ended(:stopped, 1)           => "Finished 1 booklet, 899 short: the run was stopped.\n"
}

test "a cost's difference shows whether it's over or under the estimate" {
  expected = """
    Cost           Estimate    Actual  Difference
    Paper            202.50  2,067.50   +1,865.00
    Press setups      80.00     40.00      -40.00
    Printing          27.00     27.00        0.00
    Folder setups     80.00    120.00      +40.00
    Folding           20.00     25.00       +5.00
    Binder setup      40.00      0.00      -40.00
    Binding            9.10      0.00       -9.10
    Total            458.60  2,279.50   +1,820.90

    """
  expect cost_table(leaflet(), estimate.of(leaflet()), ended(:stopped, 0)) == expected
}

test "a count that tops up several sections names each of them" {
  batch = Batch { step: :bind, feed: Feed { after: 10, sheets: 900, begins_with_setup: false } }
  reorders: List<Reorder> = [
    Reorder { section: 0, top_up: TopUp { kind: :new_setup, sheets: 250 } },
    Reorder { section: 1, top_up: TopUp { kind: :extend_run, sheets: 1 } },
  ]

  actions = Actions { scrapped: 0, rates: waste.allowances(leaflet()), reorders }
  event: Event = :acted_on(Machine { stage: :binder, number: 1 }, batch, 30, actions)
  expect event_lines(leaflet(), event) == [
    "binder 1 spoiled 30 of 900 (booklets)",
    "  paying for another setup to print 250 sheets of cover",
    "  extending the run of text by 1 sheet",
  ]
}

test "the stages that are forecast above their allowances come between a count and its top-ups" {
  job = Job { ..leaflet(), folder: samples.terms(90, 2), binder: samples.terms(10, 1.5) }
  batch = Batch { step: :fold(0), feed: Feed { after: 90, sheets: 100, begins_with_setup: true } }
  reorder = Reorder { section: 1, top_up: TopUp { kind: :extend_run, sheets: 9 } }
  rates = Rates { press: 20.01, folder: 10, binder: 3.5 }
  actions = Actions { scrapped: 0, rates, reorders: [reorder] }
  event: Event = :acted_on(Machine { stage: :folder, number: 2 }, batch, 10, actions)
  expect event_lines(job, event) == [
    "folder 2 spoiled 10 of 100 (cover)",
    "  forecasting printing waste at 20.01% (allowed 20.00%)",
    "  forecasting folding waste at 10.00% (allowed 2.00%)",
    "  forecasting binding waste at 3.50% (allowed 1.50%)",
    "  extending the run of text by 9 sheets",
  ]

  expect forecast_lines(job, Rates { ..rates, press: 20, binder: 1.5 })
    == ["  forecasting folding waste at 10.00% (allowed 2.00%)"]
}

test "what's scrapped comes before the forecasts and top-ups, and is in sheets at the binder too" {
  (spoiled, count, rest) = each((500, "500", "1,500 sheets"), (1999, "1,999", "1 sheet"))
  batch = Batch { step: :bind, feed: Feed { after: 10, sheets: 2000, begins_with_setup: true } }
  actions = Actions {
    scrapped: 2000 - spoiled,
    rates: Rates { press: 20, folder: 10, binder: 0 },
    reorders: [Reorder { section: 1, top_up: TopUp { kind: :extend_run, sheets: 9 } }],
  }

  event: Event = :acted_on(Machine { stage: :binder, number: 1 }, batch, spoiled, actions)
  expect event_lines(leaflet(), event) == [
    "binder 1 spoiled {count} of 2,000 (booklets)",
    "  scrapping the other {rest}",
    "  forecasting folding waste at 10.00% (allowed 0.00%)",
    "  extending the run of text by 9 sheets",
  ]
}
