import ./samples { leaflet, terms }
import ./job { Terms }

test cost_of {
  1000, 12.34              => 12.34
  1, 4.99                  => 0
  1, 5                     => 0.01
  100_000_000_000, 100_000 => 10_000_000_000_000
}

test "each stage and each paper is billed at its own prices" {
  job = Job {
    ..leaflet(),
    press: Terms { ..terms(0, 0), setup_cost: 70, cost_per_thousand: 9 },
    folder: Terms { ..terms(0, 0), setup_cost: 20, cost_per_thousand: 4 },
    binder: Terms { ..terms(0, 0), setup_cost: 35, cost_per_thousand: 60 },
  }

  usage = Usage {
    paper: [2000, 1000],
    press: Work { setups: 3, fed: 3000 },
    folder: Work { setups: 2, fed: 2500 },
    binder: Work { setups: 1, fed: 900 },
  }

  expect bill(job, usage).map(line => line.amount) == [250, 210, 27, 40, 10, 35, 54, 626]
}
