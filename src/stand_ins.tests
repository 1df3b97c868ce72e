import sim
import ./samples { Few, leaflet, steady_shop, wasting }

fn batch(step: Step, after: Int, sheets: Int, begins_with_setup: Bool = false) -> Batch {
  Batch { step, feed: Feed { after, sheets, begins_with_setup } }
}

test "a batch takes its setup and running time, divided by the speed" {
  sim.set_max_delay(0ms)
  with Machines = StandIns.new(leaflet(), steady_shop(), 1, 60) {
    start = Clock.monotonic()
    expect Machines.set_up(:print(0)) == :ready
    expect Clock.monotonic() - start == 10s
    expect Machines.run(batch(:print(0), 100, 500, begins_with_setup: true)) == :counted(100)
    expect Clock.monotonic() - start == 15s
    expect Machines.run(batch(:fold(0), 100, 500)) == :counted(0)
    expect Clock.monotonic() - start == 20s
  }
}

test "each stage takes its own time" {
  shop = Shop {
    press: Behavior { ..wasting(0, 0), setup_minutes: 20, sheets_per_hour: 6000 },
    folder: Behavior { ..wasting(0, 0), setup_minutes: 10, sheets_per_hour: 3000 },
    binder: Behavior { ..wasting(0, 0), setup_minutes: 5, sheets_per_hour: 2000 },
  }

  stand_ins = StandIns.new(leaflet(), shop, 1, 1)
  steps: List<Step> = [:print(1), :fold(1), :bind]
  expect steps.map(step => stand_ins.setup_time(step)) == [20m, 10m, 5m]
  expect steps.map(step => stand_ins.running_time(batch(step, 0, 100))) == [1m, 2m, 3m]
}

test "waste varies within its range, and the seed repeats it" (seed: Int) {
  stand_ins = StandIns.new(leaflet(), Shop { ..steady_shop(), press: wasting(2, 6) }, seed, 1)
  counts = List.filled_by(50, at => stand_ins.spoiled_in(batch(:print(0), at * 1000, 1000)))
  expect counts.all(spoiled => 20 <= spoiled <= 60) and counts.min() != counts.max()
  expect stand_ins.spoiled_in(batch(:print(0), 7000, 1000)) == counts[7]
}

test "each stage wastes at its own rate" {
  shop = Shop { press: wasting(1, 1), folder: wasting(2, 2), binder: wasting(3, 3) }
  stand_ins = StandIns.new(leaflet(), shop, 1, 1)
  steps: List<Step> = [:print(1), :fold(1), :bind]
  expect steps.map(step => stand_ins.spoiled_in(batch(step, 0, 100))) == [1, 2, 3]
}

test "waste covers its whole range, and no two steps share their luck" {
  varied = wasting(2, 6)
  stand_ins = StandIns.new(leaflet(), Shop { press: varied, folder: varied, binder: varied }, 1, 1)
  steps: List<Step> = [:print(0), :print(1), :fold(0), :fold(1), :bind]
  runs =
    steps.map(step => List.filled_by(200, at => stand_ins.spoiled_in(batch(step, at * 100, 100))))
  expect runs.all(counts => Set.of(counts) == Set.of([2, 3, 4, 5, 6]))
  expect Set.of(runs).size == steps.size
}

test "a share that isn't a whole number of sheets is rounded either way" {
  stand_ins = StandIns.new(leaflet(), Shop { ..steady_shop(), press: wasting(3, 3) }, 1, 1)
  counts = List.filled_by(50, at => stand_ins.spoiled_in(batch(:print(0), at * 250, 250)))
  expect Set.of(counts) == Set.of([7, 8])
}

test "single sheets are spoiled at the given rate" {
  stand_ins = StandIns.new(leaflet(), steady_shop(), 1, 1)
  counts = List.filled_by(2000, at => stand_ins.spoiled_in(batch(:print(0), at, 1)))
  expect 340 <= counts.sum() <= 460
}

test "jams spoil just their own sheets, even if they overlap" (
  stretches: List<(Few, Few)>,
  after: Few,
  sheets: Few,
) {
  jams = stretches.map(((at, spoils)) => {
    Jam { stage: :folder, section: "text", at: 2 * at + 1, spoils: spoils + 1 }
  })

  var expected = 0
  for sheet in after + 1..=after + sheets {
    if jams.any(jam => jam.at <= sheet < jam.at + jam.spoils) { expected += 1 }
  }

  stand_ins = StandIns.new(leaflet(), steady_shop(jams), 1, 1)
  expect stand_ins.spoiled_in(batch(:fold(1), after, sheets)) == expected
  expect stand_ins.spoiled_in(batch(each(:fold(0), :bind), after, sheets)) == 0
}

test "a jam in the binder spoils whole sets, across batches" {
  shop = steady_shop([Jam { stage: :binder, at: 91, spoils: 30 }])
  stand_ins = StandIns.new(leaflet(), shop, 1, 1)
  expect stand_ins.spoiled_in(batch(:bind, 0, 100)) == 10
  expect stand_ins.spoiled_in(batch(:bind, 100, 100)) == 20
}

test "a jam has to name one of the job's sections" {
  shop = steady_shop([Jam { stage: :press, section: "index", at: 1, spoils: 1 }])
  expect StandIns.new(leaflet(), shop, 1, 1) fails UnknownSection { name: "index" }
}
