import ./job { Quantity }

// The log of a stage after these batches, each of which is its sheets and how many it spoiled.
fn logged(
  batches: [(Int, Int)],
  allowed: Allowance = 2,
  after: Quantity = 1,
  jam_percent: Allowance = 20,
) -> StageLog {
  var log = StageLog.new(Learning { after, jam_percent }, allowed)
  for (sheets, spoiled) in batches { log.add(sheets, spoiled) }
  log
}

fn was_jam(sheets: Int, spoiled: Int, allowed: Allowance, jam_percent: Allowance) -> Bool {
  logged([(sheets, spoiled)], allowed, 1, jam_percent).jams == 1
}

test was_jam {
  1000, 200, 2, 20               => false
  1000, 201, 2, 20               => true
  1000, 200, 2, 19.99            => true
  1000, 400, 40, 20              => false
  1000, 401, 40, 20              => true
  100_000_000, 20_000_001, 2, 20 => true
  4, 1, 2, 20                    => true
  1000, 0, 0, 0                  => false
  1000, 1, 0, 0                  => true
  1000, 1000, 99, 99             => true
}

test "a jam's whole batch is left out of what's learned" {
  log = logged([(100, 10), (100, 50), (30, 30)])
  expect (log.sheets, log.spoiled, log.jams, log.lost_in_jams) == (100, 10, 2, 80)
  expect log.rate == 10
}

test "seen waste goes by the sheets, and is rounded up to a hundredth of a percent" {
  expect logged([]).seen() is none and logged([(10, 10)]).seen() is none
  expect logged([(900, 0), (100, 10)]).seen() == Allowance(1)
  expect logged([(300, 10)]).seen() == Allowance(3.34)
  expect logged([(100_000_000, 1)]).seen() == Allowance(0.01)
}

test "the loss with jams included goes by every batch's sheets, and is rounded up too" {
  expect logged([(100, 20)]).loss_with_jams() is none
  expect logged([(100, 10), (100, 50), (100, 40)]).loss_with_jams() == Percent(33.34)
  expect logged([(15_887, 481), (4000, 4000)]).loss_with_jams() == Percent(22.54)
  expect logged([(10, 10)]).loss_with_jams() == Percent(100)
}

test "a stage is forecast at its allowance until it has counted enough sheets outside jams" {
  expect logged([(100, 10), (99, 10)], after: 200).rate == 2
  expect logged([(100, 10), (100, 90)], after: 200).rate == 2
  expect logged([(100, 10), (100, 10)], after: 200).rate == 10
}

test "a rate rises and falls, but not below the allowance" {
  expect logged([(100, 10), (100, 20)]).rate == 15
  expect logged([(100, 10), (100, 0)]).rate == 5
  expect logged([(100, 10), (900, 0)]).rate == 2
}
