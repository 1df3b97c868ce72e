import ./samples { leaflet, terms }

test sheets_to_feed {
  terms(50, 10), 900, true  => 1050
  terms(50, 10), 900, false => 1000
  terms(50, 10), 901, false => 1002
  terms(50, 10), 0, true    => 0
  terms(50, 10), -5, true   => 0
  terms(0, 0), 1, true      => 1
  terms(0, 99), 1, true     => 100
}

test "each stage starts with what the next one needs, and its own waste" {
  expect starting_quantities(leaflet())
    == Quantities { to_print: 1350, to_fold: 1000, to_bind: 910 }
}

test "the largest order with the worst allowances can be estimated" {
  worst = terms(100_000_000, 99)
  job = Job { ..leaflet(booklets: 100_000_000), press: worst, folder: worst, binder: worst }
  expect starting_quantities(job).to_print == 101_010_100_000_000
}

test "the stock has to cover the starting quantity" {
  expect of(leaflet(stock: 1350)).usage.paper == [1350, 1350]
  expect of(leaflet(stock: 1349)) fails TooLittlePaper {
    section: "cover",
    stock: 1349,
    needed: 1350,
  }
}
