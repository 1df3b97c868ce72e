import ./job { Sheets }
import ./samples { leaflet }
import ./waste { allowances }

// A leaflet's section after its first 500 sheets, on which 100 spoils are allowed.
fn on_the_press(spoiled: Int, stock: Sheets = 5000) -> Section {
  var section = Section.new(stock, 1350)
  _ = section.start(leaflet(), :press, 1)
  section.finish(:press, spoiled)
  section
}

// A leaflet's section whose run has left the press with this many good sheets. It needs 1,000.
fn off_the_press(good: Int) -> Section {
  var section = Section.new(5000, 1350)
  _ = section.start(Job { ..leaflet(), batch_size: 2000 }, :press, 1)
  section.finish(:press, 1250 - good)
  section.release_machines()
  section
}

const allowed = Rates { press: 20, folder: 0, binder: 0 }

fn decision(section: Section, cushion: Sheets = 0, rates: Rates = allowed) -> TopUp? {
  decide(Job { ..leaflet(), cushion }, rates, section, Station.new(), 900)
}

test "waste within the allowance orders nothing" {
  expect decision(on_the_press(each(0, 100))) is none
}

test "a run on the press is extended, with an allowance on the extra sheets" {
  expect decision(on_the_press(180)) == TopUp { kind: :extend_run, sheets: 100 }
  expect decision(on_the_press(180), cushion: 40) == TopUp { kind: :extend_run, sheets: 150 }
}

test "a run that has left the press takes another setup, once the count is out of reach" {
  expect decision(off_the_press(1000)) is none
  expect decision(off_the_press(920)) == TopUp { kind: :new_setup, sheets: 200 }
}

test "no setup is paid for on a forecast that luck could still beat" {
  job = Job { ..leaflet(), folder: samples.terms(90, 10) }
  expect shortage(job, allowances(job), off_the_press(1000), Station.new(), 900) > 0
  expect decide(job, allowances(job), off_the_press(1000), Station.new(), 900) is none
}

test "a shortage isn't ordered again as its top-up moves through the shop" {
  job = leaflet()
  var section = off_the_press(920)
  expect apply(job, allowances(job), edit section, Station.new(), 900)?.sheets == 200
  expect decision(section) is none
  _ = section.start(job, :folder, 1)
  _ = section.start(job, :press, 1)
  expect decision(section) is none
  section.finish(:press, 20)
  expect decision(section) is none
}

test "a top-up stops at the end of the paper" {
  expect decision(on_the_press(180, stock: 1360))?.sheets == 10
  expect decision(on_the_press(180, stock: 1350)) is none
}

test "a run on the press is extended for a higher rate at any stage" {
  // 750 sheets are still to print, and 400 are good.
  (rates, sheets) = each(
    (Rates { ..allowed, press: 40 }, 250),
    (Rates { ..allowed, folder: 9 }, 113),
    (Rates { ..allowed, binder: 10 }, 125),
  )

  expect decision(on_the_press(100), rates: rates) == TopUp { kind: :extend_run, sheets }
}

test "the rates size another setup, but don't call for one" {
  rates = Rates { press: 50, folder: 20, binder: 10 }
  expect decision(off_the_press(1000), rates: rates) is none
  expect decision(off_the_press(999), rates: rates) == TopUp { kind: :new_setup, sheets: 808 }
}
