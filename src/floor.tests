import random
import ./estimate
import ./job { Learning, Quantity }
import ./samples { SmallJob, allowed, leaflet, plain_loss }

data Played { floor: Floor, reorders: List<Reorder> }
data Count { step: Step, sheets: Int, spoiled: Int }

// A stage's rate in hundredths of a percent, worked out afresh from all its counts.
fn plain_rate(job: Job, terms: Terms, counts: [Count]) -> Int {
  allowance = terms.waste_percent.units
  learning = job.learning else return allowance
  ordinary = counts.filter(count => {
    count.spoiled * 10_000 <= count.sheets * learning.jam_percent.units
      or count.spoiled * 10_000 <= count.sheets * allowance
  })

  sheets = ordinary.sum(count => count.sheets)
  spoiled = ordinary.sum(count => count.spoiled)
  if sheets < learning.after { return allowance }
  max(allowance, (spoiled * 10_000 + sheets - 1) / sheets)
}

fn expect_plain_rates(floor: Floor, counts: [Count]) {
  job = floor.job
  Rates { press, folder, binder } = floor.rates()
  expect press.units == plain_rate(job, job.press, counts.filter(each => each.step is :print(_)))
  expect folder.units == plain_rate(job, job.folder, counts.filter(each => each.step is :fold(_)))
  expect binder.units == plain_rate(job, job.binder, counts.filter(each => each.step is :bind))
}

// Runs a job to its end, with the machines finishing in an order that the seed picks.
fn play(job: Job, seed: Int, spoils: fn(Batch) -> Int) -> Played {
  var floor = Floor.new(job, estimate.starting_quantities(job).to_print), rng = random.new(seed)
  var running = Map<Machine, Batch>(), reorders = List<Reorder>(), was_over = false
  var counts = List<Count>()
  loop {
    // A machine goes home when it sees that the run is over, so that mustn't be taken back.
    expect floor.is_over() or not was_over
    was_over = floor.is_over()

    var machines = floor.machines()
    rng.shuffle(edit machines)
    for machine in machines {
      if not running.has(machine) and floor.start_batch(machine) is some(batch) {
        running[machine] = batch
      }
    }

    next = rng.choice(running.keys()) else break
    batch = running.swap_remove(next) else panic("it was just chosen")
    spoiled = spoils(batch)
    lost = plain_loss(job, batch, spoiled)
    counts.push(Count { step: batch.step, sheets: batch.feed.sheets, spoiled: lost })
    reorders.append(floor.record(batch.step, spoiled).reorders)
  }

  expect_plain_rates(floor, counts)

  // Otherwise every machine would wait forever.
  expect floor.is_over()
  Played { floor, reorders }
}

test "waste within the allowances needs no top-up" (small: SmallJob, seed: Int, is_lucky: Bool) {
  job = small.job()
  var rng = random.new(seed)
  played = play(job, seed, batch => {
    if is_lucky { rng.between(0, allowed(job, batch)) } else { allowed(job, batch) }
  })

  expect played.reorders.is_empty() and played.floor.binder.good == job.booklets
  expect played.floor.sections.all(section => section.press.setups == 1)
  expect played.floor.sections.all(section => section.folder.setups == 1)
}

test "whatever is spoiled, the run ends, and pays only for the setups that it chose" (
  small: SmallJob,
  seed: Int,
) {
  job = small.job()
  var rng = random.new(seed)
  played = play(job, seed, batch => rng.between(0, batch.feed.sheets))
  for at, section in played.floor.sections {
    kinds = played.reorders.filter(each => each.section == at).map(each => each.top_up.kind)
    reruns = kinds.count(kind => kind is :new_setup) - kinds.count(kind => kind is :cancel_setup)
    expect section.folder.setups <= section.press.setups <= 1 + reruns
  }

  expect played.floor.binder.setups <= 1
}

test "with paper to spare, heavy waste still fills the order" (small: SmallJob, seed: Int) {
  tight = small.job()
  sections = tight.sections.map(section => job.SectionSpec { ..section, stock: 100_000_000 })
  var rng = random.new(seed)
  played = play(Job { ..tight, sections }, seed, batch => rng.between(0, batch.feed.sheets))
  expect played.floor.binder.good == tight.booklets
}

// Spoils what's allowed, and `extra` more in the batch of `step` that follows `after` sheets.
fn play_with_jam(job: Job, seed: Int, step: Step, after: Int, extra: Int) -> Played {
  play(job, seed, batch => {
    allowed(job, batch) + if batch.step == step and batch.feed.after == after { extra } else { 0 }
  })
}

fn reorder(section: Int, kind: top_ups.Kind, sheets: Int) -> Reorder {
  Reorder { section, top_up: TopUp { kind, sheets } }
}

test "one jam is ordered once, in whatever order the counts arrive" (seed: Int) {
  played = play_with_jam(leaflet(), seed, :print(1), 100, 80)
  expect played.reorders == [reorder(1, :extend_run, 100)]
  expect played.floor.binder.good == 900
}

test "an allowance isn't rounded up: 3% of 250 covers 7 sheets, and 8 can take a top-up" (
  seed: Int,
) {
  job = Job { ..leaflet(booklets: 870), press: samples.terms(100, 3), batch_size: 250 }
  expect play_with_jam(job, seed, :print(0), 100, 0).reorders.is_empty()
  expect play_with_jam(job, seed, :print(0), 100, 1).reorders == [reorder(0, :extend_run, 1)]
}

test "a shortfall in a run's last batch extends it" (seed: Int) {
  expect play_with_jam(leaflet(), seed, :print(0), 1100, 80).reorders
    == [reorder(0, :extend_run, 100)]
}

test "booklets spoiled at the very end are made again from every section" (seed: Int) {
  played = play_with_jam(Job { ..leaflet(), batch_size: 2000 }, seed, :bind, 10, 30)
  expect played.reorders == [reorder(0, :new_setup, 250), reorder(1, :new_setup, 250)]
  expect played.floor.binder.good == 900
}

test "no section is run again for booklets that another has no paper for" (seed: Int) {
  var job = Job { ..leaflet(), batch_size: 2000 }
  job.sections[0].stock = 1350
  played = play_with_jam(job, seed, :bind, 10, 30)
  expect played.reorders.is_empty() and played.floor.binder.good == 870
}

// Runs a machine's next batch to its end, and returns the top-ups that its count led to.
fn Floor.run_batch(edit self, stage: Stage, spoiled: Int) -> List<Reorder> {
  batch = @start_batch(Machine { stage, number: 1 }) else panic("the machine has no work")
  @record(batch.step, spoiled).reorders
}

test "a rerun that's waiting for the press isn't set up once it can't add a booklet" {
  var job = Job { ..leaflet(), presses: 1, batch_size: 2000 }
  job.sections[1].stock = 1350
  press = Machine { stage: :press, number: 1 }
  var floor = Floor.new(job, 1350)
  _ = floor.run_batch(:press, 250)
  expect floor.start_batch(press)?.step == Step.print(1)

  // The cover is left with enough for 870 booklets, and its rerun waits behind the text.
  expect floor.run_batch(:folder, 30) == [reorder(0, :new_setup, 138)]

  // The text has no more paper, and is left with enough for this many.
  possible = each(500, 870, 871)
  reorders = floor.record(:print(1), 250 + 900 - possible).reorders
  expect (floor.start_batch(press) is not none) == (possible > 870)
  expect reorders == if possible > 870 { [] } else { [reorder(0, :cancel_setup, 138)] }

  // The cover's folder was waiting for the rerun too.
  expect floor.sections[0].folder.needs_setup() == (possible <= 870)
}

test "each press takes a section of its own" {
  var floor = Floor.new(Job { ..leaflet(), presses: 5 }, 1350)
  expect floor.machines().count(machine => machine.stage is :press) == 2
  expect floor.machines().filter_map(machine => floor.start_batch(machine)?.step)
    == [Step.print(0), :print(1)]
}

test "a count calls for a free machine only if a section needs one, and for its own if it has one" {
  sections = List.filled_by(4, at => job.SectionSpec { ..leaflet().sections[0], name: "part {at}" })
  var floor = Floor.new(Job { ..leaflet(), sections, presses: 3, folders: 4 }, 1350)
  for machine in floor.machines_needed() { _ = floor.start_batch(machine) }
  expect floor.machines_needed().is_empty()

  _ = floor.record(:print(2), 100)
  _ = floor.record(:print(1), 100)
  needed = floor.machines_needed()
  expect needed.map(machine => (machine.stage, machine.number))
    == [(Stage.press, 2), (:press, 3), (:folder, 1), (:folder, 2)]

  // Free machines take sections in the job's order, and not in the order of their counts.
  expect needed.filter_map(machine => floor.start_batch(machine)?.step)
    == [Step.print(1), :print(2), :fold(1), :fold(2)]
}

test "the job says how many presses there are, and how many folders" {
  presses = each(1, 2)
  folders = each(1, 2)
  stages = Floor.new(Job { ..leaflet(), presses, folders }, 1350).machines().map(each => each.stage)
  expect stages
    == List.filled(presses, Stage.press) + List.filled(folders, Stage.folder) + [Stage.binder]
}

fn learning_leaflet(after: Quantity) -> Job { Job { ..leaflet(), learning: Learning { after } } }

test "a count is learned from before its top-ups, which reach a run that's waiting for a press" {
  var floor = Floor.new(Job { ..learning_leaflet(310), presses: 1 }, 1350)
  _ = floor.run_batch(:press, 100)

  // At 10%, folding needs 1,012 sheets after its setup, and not 910.
  expect floor.run_batch(:folder, 31)
    == [reorder(0, :extend_run, 128), reorder(1, :extend_run, 128)]
  expect floor.rates() == Rates { press: 20, folder: 10, binder: 0 }
}

test "a count that spoils nothing can lead to a top-up, by bringing its stage to enough sheets" {
  var floor = Floor.new(Job { ..learning_leaflet(311), presses: 1 }, 1350)
  _ = floor.run_batch(:press, 100)
  expect floor.run_batch(:folder, 31) == [reorder(0, :extend_run, 39)]
  _ = floor.run_batch(:press, 100)

  // 31 of 710 is 4.37%, at which folding needs 952 sheets after its setup.
  expect floor.run_batch(:folder, 0) == [reorder(0, :extend_run, 14), reorder(1, :extend_run, 53)]
}

test "a falling rate takes nothing off an order" {
  var floor = Floor.new(learning_leaflet(1), 1350)
  _ = floor.run_batch(:press, 100)
  _ = floor.run_batch(:folder, 31)
  _ = floor.run_batch(:press, 100)
  expect floor.run_batch(:folder, 0).is_empty() and floor.rates().folder == 4.37
  expect floor.sections.map(section => section.ordered) == [1478, 1478]
}

test "a jam is made up as it is without learning" (seed: Int) {
  expect play_with_jam(learning_leaflet(1), seed, :print(1), 100, 80).reorders
    == [reorder(1, :extend_run, 100)]
}

// The good sheets that are left of a stage's first batch, which is 100 after its setup sheets. Only
// that stage has an allowance.
fn kept(stage: Stage, allowance: Allowance, scrap_percent: Allowance?, spoiled: Int) -> Int {
  job = Job {
    ..leaflet(),
    sections: [leaflet(stock: 100_000).sections[0]],
    press: samples.terms(30, if stage is :press { allowance } else { 0 }),
    folder: samples.terms(20, if stage is :folder { allowance } else { 0 }),
    binder: samples.terms(10, if stage is :binder { allowance } else { 0 }),
    batch_size: 100,
    scrap_percent,
  }

  var floor = Floor.new(job, estimate.starting_quantities(job).to_print)
  for earlier in Stage.all[..Int(stage)] {
    for _ in 0..3 { _ = floor.run_batch(earlier, 0) }
  }

  _ = floor.run_batch(stage, spoiled)
  match stage {
    :press => floor.sections[0].press.good
    :folder => floor.sections[0].folder.good
    :binder => floor.binder.good
  }
}

test "a batch is scrapped if it loses more than scrap_percent of its own sheets" {
  stage = each(Stage.all)
  expect kept(stage, 3, 10, 10) == 90 and kept(stage, 3, 10, 11) == 0
  expect kept(stage, 3, 10.99, 11) == 0
  expect kept(stage, 0, 0, 0) == 100 and kept(stage, 0, 0, 1) == 0
  expect kept(stage, 0, 99, 99) == 1
  expect kept(stage, 0, none, 99) == 1
}

test "a batch that's within its own stage's allowance is kept, however low scrap_percent is" {
  stage = each(Stage.all)
  expect kept(stage, 3, 2, 3) == 97 and kept(stage, 3, 2, 4) == 0
  expect kept(stage, 40, 0, 40) == 60 and kept(stage, 40, 0, 41) == 0
}

test "a scrapped batch is ordered once, and is a jam even if it's under jam_percent" (seed: Int) {
  job = Job { ..leaflet(), scrap_percent: 25, learning: Learning { after: 1, jam_percent: 50 } }
  played = play_with_jam(job, seed, :print(1), 100, 26)
  expect played.reorders == [reorder(1, :extend_run, 500)]
  log = played.floor.waste_log else panic("the job learns")
  expect (log.press.jams, log.press.lost_in_jams) == (1, 500) and log.press.rate == 20
}
