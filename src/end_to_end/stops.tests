// What a run reports when a signal stops it.
import json
import unix
import server/scenarios
import ../job { Job, Learning }
import ../main { stop_run, with_tool }
import ../samples { cushioned_leaflet, jamming_shop, leaflet, steady_shop }
import ../stand_ins { Shop }

const catalogue: [u8] = embed "../../examples/catalogue.json"
const good_day: [u8] = embed "../../examples/good-day.json"

test "Ctrl-C, a request to end or a hangup stops the run, which still reports" with scenarios {
  (signal, exit_code) = each((unix.SignalKind.int, 130), (:term, 143), (:hup, 129))
  with_tool(() => {
    ran = stop_run(cushioned_leaflet(), jamming_shop(), 17m, signal)
    expect ran.exit_code == exit_code
    expect ran.stdout.contains("Finished 0 booklets, 900 short: the run was stopped.")
  })
}

test "a stop during the setups bills just the setups and their sheets" with scenarios {
  job = Job { ..json.decode_strict<Job>(catalogue), batch_size: 10_000 }
  with_tool(() => {
    ran = stop_run(job, json.decode_strict<Shop>(good_day), 1s)
    expected = """
      Spring catalogue: 5,000 booklets of 3 sections
      Finished 0 booklets, 5,000 short: the run was stopped.

                      Sheets  Sheets          Spoiled  Spoiled  Spoiled  Left    Left
      Section      estimated    used  Bound  printing  folding  binding  flat  folded
      cover            5,560     150      0       150        0        0     0       0
      pages 1-16       5,560     150      0       150        0        0     0       0
      pages 17-32      5,560       0      0         0        0        0     0       0
      Total           16,680     300      0       300        0        0     0       0

      Cost           Estimate  Actual  Difference
      Paper          1,473.40   30.38   -1,443.02
      Press setups     255.00  170.00      -85.00
      Printing         300.24    5.40     -294.84
      Folder setups     75.00    0.00      -75.00
      Folding          118.06    0.00     -118.06
      Binder setup      45.00    0.00      -45.00
      Binding          163.26    0.00     -163.26
      Total          2,429.96  205.78   -2,224.18

      """
    expect ran.exit_code == 130 and ran.stdout == expected
  })
}

test "sheets that were printed and never folded are reported as left flat" with scenarios {
  with_tool(() => {
    // Each section has 400 good sheets. The one folder is setting up for the cover, which takes 90.
    ran = stop_run(Job { ..leaflet(), folders: 1 }, steady_shop(), 17m)
    expected = """
                  Sheets  Sheets          Spoiled  Spoiled  Spoiled  Left    Left
      Section  estimated    used  Bound  printing  folding  binding  flat  folded
      cover        1,350   1,100      0       700       90        0   310       0
      text         1,350   1,100      0       700        0        0   400       0
      Total        2,700   2,200      0     1,400       90        0   710       0
      """
    expect ran.exit_code == 130 and ran.stdout.contains(expected)
  })
}

test "a stopped run ends with its waste, in which the batches written off are jams" with scenarios {
  job = Job { ..leaflet(), learning: Learning {} }
  with_tool(() => {
    // Each press is on its second batch, and each folder is still setting up.
    before_folding = """


      Waste     Allowed    Seen  Forecast  Sheets  Spoiled  Jams  Lost in jams
      Printing   20.00%  20.00%    20.00%   1,000      200     2         1,000
      Folding     0.00%       -     0.00%       0        0     0             0
      Binding     0.00%       -     0.00%       0        0     0             0

      Printing lost 60.00% with jams included.

      """
    early = stop_run(job, steady_shop(), 17m)
    expect early.exit_code == 130 and early.stdout.ends_with(before_folding)

    // The presses are done, and each folder is on its first batch.
    while_folding = """


      Waste     Allowed    Seen  Forecast  Sheets  Spoiled  Jams  Lost in jams
      Printing   20.00%  20.00%    20.00%   2,500      500     0             0
      Folding     0.00%       -     0.00%       0        0     2           620
      Binding     0.00%       -     0.00%       0        0     0             0

      Folding lost 100.00% with jams included.

      """
    later = stop_run(job, steady_shop(), 26m)
    expect later.exit_code == 130 and later.stdout.ends_with(while_folding)
  })
}
