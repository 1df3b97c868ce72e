import random
import sim
import ./costs { Work }
import ./job { Learning, SectionSpec }
import ./samples { SmallJob, leaflet, plain_loss, steady_shop, wasting }
import ./stand_ins { Behavior, Jam, Shop, StandIns }

shared type Diary { events: List<Event> = [], last_setups: Map<Step, MonotonicTime> = Map() }

Diary is Progress {
  fn note(edit self, event: Event) {
    @events.push(event)
    if event is :set_up(_, step) { @last_setups[step] = Clock.monotonic() }
  }
}

with Progress = Diary {}

fn time_to_run(job: Job) -> Duration {
  start = Clock.monotonic()
  with Machines = StandIns.new(job, steady_shop(), 1, 1) { _ = run(job, estimate.of(job)) }
  Clock.monotonic() - start
}

// A section takes 22.5 minutes to print. Its first 400 good sheets are out after 15, and then it
// takes 19.1 to fold. The binder starts on the first 310 of those, and takes 19 in all.
test "sections and stages run at the same time" {
  sim.set_max_delay(0ms)
  expect time_to_run(leaflet()) == 15m + 13.1m + 19m
  expect time_to_run(Job { ..leaflet(), presses: 1 }) == 22.5m + 15m + 13.1m + 19m
}

test "a run that goes as estimated uses what was estimated" {
  count = each(1, 2, 3)
  sections = List.filled_by(count, at => SectionSpec { ..leaflet().sections[0], name: "part {at}" })
  job = Job { ..leaflet(), sections, presses: each(1, 2), folders: each(1, 2) }
  with Machines = StandIns.new(job, steady_shop(), 1, 1) {
    estimated = estimate.of(job)
    expect run(job, estimated).usage == estimated.usage
  }
}

test "two jams at once are each ordered once, however the tasks take turns" {
  shop = steady_shop([
    Jam { stage: :press, section: "cover", at: 101, spoils: 100 },
    Jam { stage: :press, section: "text", at: 101, spoils: 200 },
  ])

  with Machines = StandIns.new(leaflet(), shop, 1, 1) {
    ran = simulate(only: [], () => run(leaflet(), estimate.of(leaflet())))
    expect ran.finished == 900 and ran.usage.paper == [1450, 1550]
    expect ran.usage.press == Work { setups: 2, fed: 3000 }
  }
}

test "two presses that count at once share one rate, and each top-up comes with its own" {
  // Each press spoils 148 of its first 500, and then just the 20% that's allowed.
  job = Job { ..leaflet(), learning: Learning { after: 1000, jam_percent: 50 } }
  shop = steady_shop([
    Jam { stage: :press, section: "cover", at: 101, spoils: 60 },
    Jam { stage: :press, section: "text", at: 101, spoils: 60 },
  ])

  with Machines = StandIns.new(job, shop, 1, 1) {
    ran = simulate(only: [], () => run(job, estimate.of(job)))
    expect ran.finished == 900 and ran.usage.paper == [1521, 1521]
  }

  orders = Progress.events.filter_map(event => {
    :acted_on(_, _, _, Actions { rates, reorders, .. }) = event else return none
    (rates.press.units, reorders.map(reorder => reorder.top_up.sheets).sorted())
  })

  expect orders.sorted() == [(2000, [60]), (2960, [111, 171])]
}

// Machines that keep their own piles of sheets, and fail the test if they're given any that don't
// exist. Each pile has a count for each section.
shared type Piles {
  job: Job,
  rng: random.Rng,
  blank: List<Int>,
  flat: List<Int>,
  folded: List<Int>,
  spoiled: List<Int>,
  booklets: Int = 0,
}

fn Piles.new(job: Job, seed: Int) -> Piles {
  empty = List.filled(job.sections.size, 0)
  blank = job.sections.map(section => Int(section.stock))
  Piles { job, rng: random.new(seed), blank, flat: empty, folded: empty, spoiled: empty }
}

fn sheets_with_setup(terms: job.Terms, batch: Batch) -> Int {
  batch.feed.sheets + if batch.feed.begins_with_setup { terms.setup_sheets } else { 0 }
}

Piles is Machines {
  fn set_up(self, _step: Step) -> Machines.set_up { :ready }

  fn run(edit self, batch: Batch) -> Machines.run {
    spoiled = @rng.between(0, batch.feed.sheets)
    good = batch.feed.sheets - plain_loss(@job, batch, spoiled)
    match batch.step {
      :print(at) => {
        taken = sheets_with_setup(@job.press, batch)
        @blank[at] -= taken
        @flat[at] += good
        @spoiled[at] += taken - good
      }
      :fold(at) => {
        taken = sheets_with_setup(@job.folder, batch)
        @flat[at] -= taken
        @folded[at] += good
        @spoiled[at] += taken - good
      }
      :bind => {
        taken = sheets_with_setup(@job.binder, batch)
        for edit pile in @folded { pile -= taken }
        for edit pile in @spoiled { pile += taken - good }
        @booklets += good
      }
    }

    expect (@blank + @flat + @folded).all(pile => pile >= 0)
    :counted(spoiled)
  }
}

test "the outcome matches the piles on the shop floor" (small: SmallJob, seed: Int) {
  job = small.job()
  with Machines = Piles.new(job, seed) {
    ran = simulate(only: [], () => run(job, estimate.of(job)))
    expect ran.finished == Machines.booklets
    for at, tally in ran.tallies {
      expect tally.used == job.sections[at].stock - Machines.blank[at]
      expect (tally.left_flat, tally.left_folded) == (Machines.flat[at], Machines.folded[at])
      expect tally.spoiled_printing + tally.spoiled_folding + tally.spoiled_binding
        == Machines.spoiled[at]
    }
  }
}

fn work_done(stage: job.Stage, terms: job.Terms) -> Work {
  batches = Machines.run.calls.map(call => call.args.batch).filter(batch => match batch.step {
    :print(_) => stage is :press
    :fold(_) => stage is :folder
    :bind => stage is :binder
  })

  Work {
    setups: batches.count(batch => batch.feed.begins_with_setup),
    fed: batches.sum(batch => sheets_with_setup(terms, batch)),
  }
}

test "the bill is for what the machines did, and each setup was announced" (
  small: SmallJob,
  seed: Int,
) {
  job = small.job()
  with Machines = Piles.new(job, seed) {
    usage = simulate(only: [], () => run(job, estimate.of(job))).usage
    expect usage.press == work_done(:press, job.press)
    expect usage.folder == work_done(:folder, job.folder)
    expect usage.binder == work_done(:binder, job.binder)
    expect Progress.events.count(event => event is :set_up(_, _))
      == usage.press.setups + usage.folder.setups + usage.binder.setups
  }
}

test "a batch whose count is lost is written off and made again" {
  with Machines = StandIns.new(leaflet(), steady_shop(), 1, 1) {
    Machines.run.answer_next(each(:interrupted, :timed_out, :malformed))
    ran = run(leaflet(), estimate.of(leaflet()))
    expect ran.finished == 900 and ran.usage.paper.sorted() == [1350, 1850]
  }
}

test "a setup whose answer is lost is paid for once, and loses none of its batch" {
  with Machines = StandIns.new(leaflet(), steady_shop(), 1, 1) {
    Machines.set_up.answer_next(each(:interrupted, :timed_out, :malformed))
    estimated = estimate.of(leaflet())
    expect run(leaflet(), estimated).usage == estimated.usage
  }
}

test "a run that's stopped writes off what's in the machines, and orders no more" {
  sim.set_max_delay(0ms)

  // The presses are on their second batches at 17 minutes, and done by 23. The folders' setups end
  // at 25, and then they're on their first batches.
  (stop, counts) =
    each((17m, (1100, 700, 90)), (25m - 1ms, (1350, 350, 90)), (25m + 1ms, (1350, 350, 400)))
  with Machines = StandIns.new(leaflet(), steady_shop(), 1, 1) {
    ran = tasks.limit_waits(stop, () => run(leaflet(), estimate.of(leaflet())))
    expect ran.ending == :stopped and ran.finished == 0
    expect ran.tallies.map(tally => (tally.used, tally.spoiled_printing, tally.spoiled_folding))
      == [counts, counts]
    expect Progress.events.all(event => event is :set_up(_, _))
  }
}

test "a run that's stopped says so, even if the batches written off had the last of the paper" {
  job = Job { ..leaflet(stock: 1350), batch_size: 2000 }
  with Machines = StandIns.new(job, steady_shop(), 1, 1) {
    // By then the setups have ended, and each press is on its only batch.
    ran = tasks.limit_waits(11m, () => run(job, estimate.of(job)))
    expect ran.tallies.all(tally => tally.spoiled_printing == 1350)
    expect ran.ending == :stopped
  }
}

test "whenever a run is stopped, it has an outcome" (minutes: u8) {
  with Machines = StandIns.new(leaflet(), steady_shop(), 1, 1) {
    ran = simulate(only: [], () => {
      tasks.limit_waits(1m * Int(minutes), () => run(leaflet(), estimate.of(leaflet())))
    })

    expect ran.ending == if ran.finished == 900 { :filled } else { :stopped }
  }
}

// What went into a machine for one step, and how many of those sheets came out good.
data Intake { setups: Int, fed: Int, good: Int }

// Works that out for a run that was stopped at `stop`, in a shop whose setups take ten minutes. A
// batch that has no count went in only if the setup before it had ended.
fn plain_intake(job: Job, terms: job.Terms, step: Step, stop: MonotonicTime) -> Intake {
  setups = Progress.events.count(event => event is :set_up(_, set_up_for) and set_up_for == step)
  is_set_up = Progress.last_setups.get(step) is some(began) and began + 10m < stop
  var intake = Intake { setups, fed: setups * terms.setup_sheets, good: 0 }
  for call in Machines.run.calls.filter(call => call.args.batch.step == step) {
    batch = call.args.batch
    if call.result is :counted(spoiled) {
      intake.fed += batch.feed.sheets
      intake.good += batch.feed.sheets - plain_loss(job, batch, spoiled)
    } else if is_set_up {
      intake.fed += batch.feed.sheets
    }
  }

  intake
}

fn work_of(intakes: [Intake]) -> Work {
  Work { setups: intakes.sum(intake => intake.setups), fed: intakes.sum(intake => intake.fed) }
}

test "whenever a run is stopped, it spoils and bills just what had gone into a machine" (
  small: SmallJob,
  seed: Int,
  setups: samples.Few,
) {
  sim.set_max_delay(0ms)
  job = small.job()

  // Setups begin at about ten-minute steps, so the stop comes either in one or just after it.
  time = 10m * setups + each(1ms, 5m + 1ms)
  stop = Clock.monotonic() + time
  shop = Shop { press: wasting(0, 60), folder: wasting(0, 60), binder: wasting(0, 60) }
  with Machines = StandIns.new(job, shop, seed, 1) {
    ran = tasks.limit_waits(time, () => run(job, estimate.of(job)))
    presses =
      List.filled_by(job.sections.size, at => plain_intake(job, job.press, :print(at), stop))
    folders =
      List.filled_by(job.sections.size, at => plain_intake(job, job.folder, :fold(at), stop))
    binder = plain_intake(job, job.binder, :bind, stop)
    expect ran.usage.paper == presses.map(press => press.fed)
    expect (ran.usage.press, ran.usage.folder, ran.usage.binder)
      == (work_of(presses), work_of(folders), work_of([binder]))
    for at, tally in ran.tallies {
      expect (tally.spoiled_printing, tally.spoiled_folding, tally.spoiled_binding)
        == (
          presses[at].fed - presses[at].good,
          folders[at].fed - folders[at].good,
          binder.fed - binder.good,
        )
      expect (tally.left_flat, tally.left_folded)
        == (presses[at].good - folders[at].fed, folders[at].good - binder.fed)
    }
  }
}

// Each batch that was announced as scrapped, with its machine's count and the other sheets.
fn announced_scrap() -> List<(Batch, Int, Int)> {
  Progress.events.filter_map(event => {
    :acted_on(_, batch, spoiled, actions) = event else return none
    if actions.scrapped == 0 { return none }
    (batch, spoiled, actions.scrapped)
  })
}

test "each scrapped batch is announced once, however the tasks take turns" (
  small: SmallJob,
  scrap_tolerance: samples.Few,
  seed: Int,
) {
  job = SmallJob { ..small, scrap_tolerance }.job()
  with Machines = Piles.new(job, seed) {
    _ = simulate(only: [], () => run(job, estimate.of(job)))
    expected = Machines.run.calls.filter_map(call => {
      :counted(spoiled) = call.result else panic("these machines always answer")
      scrapped = plain_loss(job, call.args.batch, spoiled) - spoiled
      if scrapped == 0 { return none }
      (call.args.batch, spoiled, scrapped)
    })

    announced = announced_scrap()
    expect announced.size == expected.size and expected.all(scrap => announced.has(scrap))
  }
}

// Machines that spoil 150 sheets of a batch, and hand in that count even if they're stopped.
type LastGasp {}

LastGasp is Machines {
  fn set_up(self, _step: Step) -> Machines.set_up { :ready }

  fn run(self, _batch: Batch) -> Machines.run {
    _ = tasks.sleep(1h)
    :counted(150)
  }
}

test "a batch whose count comes as the run is stopped is still scrapped, and announced" {
  job = Job { ..leaflet(), scrap_percent: 25 }
  with Machines = LastGasp {} {
    ran = tasks.limit_waits(1m, () => run(job, estimate.of(job)))
    expect ran.ending == :stopped
    expect ran.tallies.map(tally => (tally.spoiled_printing, tally.left_flat))
      == [(600, 0), (600, 0)]
    expect announced_scrap().map(scrap => (scrap.1, scrap.2)) == [(150, 350), (150, 350)]
  }
}

// Runs a job's machines, with the Dispatch that the test has provided.
fn operate_all(crew: [Machine]) { tasks.each_index(crew.size, at => operate(crew[at])) }

fn new_floor(job: Job) -> Floor { Floor.new(job, estimate.starting_quantities(job).to_print) }

// Each request takes a pass over all the sections, so their number sets how long a large run takes.
test "machines ask for work a few times for each batch, however many are idle" (
  small: SmallJob,
  seed: Int,
) {
  (presses, folders) = each((1, 24), (24, 1), (3, 24), (24, 24))
  few = small.job()
  sections = List.filled_by(24, at => SectionSpec { ..few.sections[0], name: "part {at}" })
  job = Job { ..few, sections, presses, folders }
  shop = Shop { press: wasting(0, 30), folder: wasting(0, 30), binder: wasting(0, 30) }
  crew = new_floor(job).machines()
  with Machines = StandIns.new(job, shop, seed, 1),
      Dispatch = Dispatcher { floor: new_floor(job) } {
    operate_all(crew)

    // Each machine also asks when it arrives, and when it's sent home.
    expect Dispatch.assign.calls.size <= 4 * Machines.run.calls.size + 2 * crew.size
  }
}

test "no machine sleeps while there's work for it, however the tasks take turns" (
  small: SmallJob,
  seed: Int,
) {
  sim.set_max_delay(0ms)
  job = small.job()
  quick = Behavior { ..wasting(0, 60), setup_minutes: 0, sheets_per_hour: 3600 }
  shop = Shop { press: quick, folder: quick, binder: quick }
  crew = new_floor(job).machines()
  with Machines = StandIns.new(job, shop, seed, 1),
      Dispatch = Dispatcher { floor: new_floor(job) } {
    simulate(
      only: [],
      () => tasks.cancel_when(
        () => operate_all(crew),
        () => {
          // Counts come on whole seconds, so between them every machine has had its turn.
          _ = tasks.sleep(500ms)
          loop {
            var floor = copy Dispatch.floor
            expect crew.all(machine => floor.start_batch(machine) is none)
            if tasks.sleep(1s) is not :woke { break }
          }
        },
      ),
    )

    expect Dispatch.floor.is_over()
  }
}
