import ./samples { leaflet }

test "a job has one press, one folder, batches of 250 and no cushion, unless it says otherwise" {
  terms = `{"setup_sheets": 5, "waste_percent": 1, "setup_cost": 1, "cost_per_thousand": 1}`
  job = json.decode_strict<Job>("""
    \{"title": "Flyer", "booklets": 10,
     "sections": [\{"name": "cover", "stock": 500, "paper_per_thousand": 1}],
     "press": {terms}, "folder": {terms}, "binder": {terms}}
    """)
  expect (job.presses, job.folders, job.batch_size, job.cushion) == (1, 1, 250, 0)
  expect job.learning is none and job.scrap_percent is none
}

// Whether the leaflet can still be read once some of its JSON is replaced.
fn is_accepted(from: Str, to: Str) -> Bool {
  source = json.encode(leaflet())
  expect source.contains(from)
  _ = json.decode_strict<Job>(source.replace(from, to)) catch _ { return false }
  true
}

test is_accepted {
  `"stock":5000`, `"stock":100000000`              => true
  `"stock":5000`, `"stock":100000001`              => false
  `"setup_cost":40.00`, `"setup_cost":0`           => true
  `"setup_cost":40.00`, `"setup_cost":-0.01`       => false
  `"setup_cost":40.00`, `"setup_cost":100000`      => true
  `"setup_cost":40.00`, `"setup_cost":100000.01`   => false
  `"setup_cost":40.00`, `"setup_cost":40.001`      => false
  `"waste_percent":20.00`, `"waste_percent":99`    => true
  `"waste_percent":20.00`, `"waste_percent":99.01` => false
  `"batch_size":500`, `"batch_size":0`             => false
  `"cover"`, `" "`                                 => false
}

test "a job has from 1 to 1,000 sections" {
  count = each(0, 1, 1000, 1001)
  sections =
    List.filled_by(count, at => "\{\"name\":\"s{at}\",\"stock\":1,\"paper_per_thousand\":1}")
  listed = json.encode(leaflet()).split_in(ascii_set("[]")).get(1) else panic("a job has a list")
  expect is_accepted(listed, sections.join(",")) == (count == 1 or count == 1000)
}

// Reads the leaflet with this JSON as its `learning`, and returns none if it's refused.
fn learning_of(setting: Str) -> Learning? {
  source = json.encode(leaflet()).replace(`"title"`, "\"learning\":{setting},\"title\"")
  job = json.decode_strict<Job>(source) catch _ { return none }
  job.learning else panic("the setting was ignored")
}

test learning_of {
  `{}`                     => Learning { after: 1000, jam_percent: 20 }
  `{"after":1}`            => Learning { after: 1, jam_percent: 20 }
  `{"after":100000000}`    => Learning { after: 100_000_000, jam_percent: 20 }
  `{"jam_percent":0}`      => Learning { after: 1000, jam_percent: 0 }
  `{"jam_percent":19.99}`  => Learning { after: 1000, jam_percent: 19.99 }
  `{"jam_percent":99}`     => Learning { after: 1000, jam_percent: 99 }
  `{"jam_percent":"5"}`    => Learning { after: 1000, jam_percent: 5 }
  `{"after":0}`            => none
  `{"after":100000001}`    => none
  `{"after":1.5}`          => none
  `{"after":"5"}`          => none
  `{"after":null}`         => none
  `{"jam_percent":-0.01}`  => none
  `{"jam_percent":99.01}`  => none
  `{"jam_percent":20.001}` => none
  `{"jam_percent":"100"}`  => none
  `{"jams":20}`            => none
  `null`                   => none
  `true`                   => none
  `[]`                     => none
}

// Reads the leaflet with this JSON as its `scrap_percent`, and returns none if it's refused.
fn scrap_percent_of(setting: Str) -> Allowance? {
  source = json.encode(leaflet()).replace(`"title"`, "\"scrap_percent\":{setting},\"title\"")
  job = json.decode_strict<Job>(source) catch _ { return none }
  job.scrap_percent else panic("the setting was ignored")
}

test scrap_percent_of {
  `0`      => 0
  `12.55`  => 12.55
  `99`     => 99
  `"10"`   => 10
  `-0.01`  => none
  `99.01`  => none
  `10.001` => none
  `"ten"`  => none
  `null`   => none
  `true`   => none
  `{}`     => none
}
