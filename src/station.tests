import ./samples { terms }

test "the first batch pays for a setup, and the next doesn't" {
  var station = Station.new()
  expect station.start(terms(30, 0), 1, 500, 200)
    == Feed { after: 30, sheets: 200, begins_with_setup: true }
  station.finish(7)
  expect station.start(terms(30, 0), 1, 20, 200)
    == Feed { after: 230, sheets: 20, begins_with_setup: false }
  expect station == Station { fed: 250, running: 20, spoiled: 37, good: 193, setups: 1, machine: 1 }
}

test "no setup is made if it would spoil all that's waiting" {
  var station = Station.new()
  expect station.start(terms(30, 0), 1, 30, 200) is none
  expect station.start(terms(30, 0), 1, 31, 200)?.sheets == 1
}

test "work stays on one machine, a batch at a time, until it's released" {
  var station = Station.new()
  _ = station.start(terms(0, 0), 1, 500, 200)
  expect station.start(terms(0, 0), 1, 300, 200) is none
  station.finish(0)
  expect station.start(terms(0, 0), 2, 300, 200) is none
  station.release()
  expect station.start(terms(0, 0), 2, 300, 200)?.begins_with_setup == true
  expect station.setups == 2
}
