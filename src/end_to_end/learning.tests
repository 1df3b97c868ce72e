// The worked examples of learning from waste, and the table and lines that end such a report.
import server/scenarios
import ../job { Job, Learning, Quantity, SectionSpec, Terms }
import ../main { expect_run }
import ../samples { PriceList, exactly, example_job, flawless_shop }
import ../stand_ins { Jam, Shop }

// The owner's examples of learning have setups and prices of their own.
const learning_prices = PriceList {
  paper_per_thousand: 60,
  press: Terms { setup_sheets: 50, waste_percent: 0, setup_cost: 85, cost_per_thousand: 18 },
  folder: Terms { setup_sheets: 20, waste_percent: 0, setup_cost: 25, cost_per_thousand: 7.5 },
  binder: Terms { setup_sheets: 0, waste_percent: 0, setup_cost: 45, cost_per_thousand: 32 },
}

fn learning_job(title: Str, booklets: Quantity, learning: Learning) -> Job {
  job = example_job(title, booklets, stock: 5000, prices: learning_prices)
  Job { ..job, batch_size: 5000, learning }
}

test "a wasteful folder is caught while the run is still on the press" with scenarios {
  var job = learning_job("Caught on the press", 900, Learning { after: 200 })
  job.folder = Terms { ..job.folder, setup_sheets: 0, waste_percent: 2 }
  job.batch_size = 100
  shop = Shop { press: exactly(0, 1000), folder: exactly(10, 500), binder: exactly(0, 100_000) }
  progress = """
    folder 1 spoiled 10 of 100 (text)
      forecasting folding waste at 10.00% (allowed 2.00%)
      extending the run of text by 73 sheets
    """
  expected = """
    Caught on the press: 900 booklets of 1 section
    Finished 900 booklets.

                Sheets  Sheets          Spoiled  Spoiled  Spoiled  Left    Left
    Section  estimated    used  Bound  printing  folding  binding  flat  folded
    text           969   1,050    900        50      100        0     0       0
    Total          969   1,050    900        50      100        0     0       0

    Cost           Estimate  Actual  Difference
    Paper             58.14   63.00       +4.86
    Press setups      85.00   85.00        0.00
    Printing          17.44   18.90       +1.46
    Folder setups     25.00   25.00        0.00
    Folding            6.89    7.50       +0.61
    Binder setup      45.00   45.00        0.00
    Binding           28.80   28.80        0.00
    Total            266.27  273.20       +6.93

    Waste     Allowed    Seen  Forecast  Sheets  Spoiled  Jams  Lost in jams
    Printing    0.00%   0.00%     0.00%   1,000        0     0             0
    Folding     2.00%  10.00%    10.00%   1,000      100     0             0
    Binding     0.00%   0.00%     0.00%     900        0     0             0

    """
  expect_run(job, shop, expected, progress: progress)
}

test "one rerun is enough, since it's sized at the waste that was seen" with scenarios {
  job = learning_job("One rerun is enough", 1000, Learning {})
  shop = Shop { ..flawless_shop(), folder: exactly(20) }
  progress = """
    folder 1 spoiled 200 of 1,000 (text)
      forecasting folding waste at 20.00% (allowed 0.00%)
      paying for another setup to print 300 sheets of text
    """
  expected = """
    One rerun is enough: 1,000 booklets of 1 section
    Finished 1,000 booklets.

                Sheets  Sheets          Spoiled  Spoiled  Spoiled  Left    Left
    Section  estimated    used  Bound  printing  folding  binding  flat  folded
    text         1,070   1,370  1,000       100      270        0     0       0
    Total        1,070   1,370  1,000       100      270        0     0       0

    Cost           Estimate  Actual  Difference
    Paper             64.20   82.20      +18.00
    Press setups      85.00  170.00      +85.00
    Printing          19.26   24.66       +5.40
    Folder setups     25.00   25.00        0.00
    Folding            7.65    9.53       +1.88
    Binder setup      45.00   45.00        0.00
    Binding           32.00   32.00        0.00
    Total            278.11  388.39     +110.28

    Waste     Allowed    Seen  Forecast  Sheets  Spoiled  Jams  Lost in jams
    Printing    0.00%   0.00%     0.00%   1,270        0     0             0
    Folding     0.00%  20.00%    20.00%   1,250      250     0             0
    Binding     0.00%   0.00%     0.00%   1,000        0     0             0

    """
  expect_run(job, shop, expected, progress: progress)
}

test "a rerun is sized at the allowance while there are too few sheets to go by" with scenarios {
  job = learning_job("Too few sheets to go by", 1000, Learning { after: 1001 })
  shop = flawless_shop([Jam { stage: :folder, section: "text", at: 21, spoils: 200 }])
  expected = """
    Too few sheets to go by: 1,000 booklets of 1 section
    Finished 1,000 booklets.

                Sheets  Sheets          Spoiled  Spoiled  Spoiled  Left    Left
    Section  estimated    used  Bound  printing  folding  binding  flat  folded
    text         1,070   1,320  1,000       100      220        0     0       0
    Total        1,070   1,320  1,000       100      220        0     0       0

    Cost           Estimate  Actual  Difference
    Paper             64.20   79.20      +15.00
    Press setups      85.00  170.00      +85.00
    Printing          19.26   23.76       +4.50
    Folder setups     25.00   25.00        0.00
    Folding            7.65    9.15       +1.50
    Binder setup      45.00   45.00        0.00
    Binding           32.00   32.00        0.00
    Total            278.11  384.11     +106.00

    Waste     Allowed    Seen  Forecast  Sheets  Spoiled  Jams  Lost in jams
    Printing    0.00%   0.00%     0.00%   1,220        0     0             0
    Folding     0.00%  16.67%    16.67%   1,200      200     0             0
    Binding     0.00%   0.00%     0.00%   1,000        0     0             0

    """
  expect_run(job, shop, expected)
}

test "the binder's waste is counted in sets" with scenarios {
  var job = learning_job("Two sections, one binder", 300, Learning { after: 300 })
  job.sections = [SectionSpec { ..job.sections[0], name: "cover" }, job.sections[0]]
  job.binder.setup_sheets = 10
  shop = flawless_shop([Jam { stage: :binder, at: 11, spoils: 10 }])
  progress = """
    binder 1 spoiled 10 of 300 (booklets)
      forecasting binding waste at 3.34% (allowed 0.00%)
      paying for another setup to print 81 sheets of cover
      paying for another setup to print 81 sheets of text
    """
  expected = """
    Two sections, one binder: 300 booklets of 2 sections
    Finished 300 booklets.

                Sheets  Sheets          Spoiled  Spoiled  Spoiled  Left    Left
    Section  estimated    used  Bound  printing  folding  binding  flat  folded
    cover          380     461    300       100       40       20     0       1
    text           380     461    300       100       40       20     0       1
    Total          760     922    600       200       80       40     0       2

    Cost           Estimate  Actual  Difference
    Paper             45.60   55.32       +9.72
    Press setups     170.00  340.00     +170.00
    Printing          13.68   16.60       +2.92
    Folder setups     50.00  100.00      +50.00
    Folding            4.95    5.42       +0.47
    Binder setup      45.00   45.00        0.00
    Binding            9.92   10.24       +0.32
    Total            339.15  572.58     +233.43

    Waste     Allowed   Seen  Forecast  Sheets  Spoiled  Jams  Lost in jams
    Printing    0.00%  0.00%     0.00%     722        0     0             0
    Folding     0.00%  0.00%     0.00%     642        0     0             0
    Binding     0.00%  3.23%     3.23%     310       10     0             0

    """
  expect_run(job, shop, expected, progress: progress)
}

test "a batch within a large allowance isn't a jam" with scenarios {
  var job = learning_job("Within a large allowance", 600, Learning { after: 1 })
  job.press.waste_percent = 40
  job.folder.setup_sheets = 0
  shop = Shop { ..flawless_shop(), press: exactly(30) }
  expected = """
    Within a large allowance: 600 booklets of 1 section
    Finished 600 booklets.

                Sheets  Sheets          Spoiled  Spoiled  Spoiled  Left    Left
    Section  estimated    used  Bound  printing  folding  binding  flat  folded
    text         1,050   1,050    600       350        0        0     0     100
    Total        1,050   1,050    600       350        0        0     0     100

    Cost           Estimate  Actual  Difference
    Paper             63.00   63.00        0.00
    Press setups      85.00   85.00        0.00
    Printing          18.90   18.90        0.00
    Folder setups     25.00   25.00        0.00
    Folding            4.50    5.25       +0.75
    Binder setup      45.00   45.00        0.00
    Binding           19.20   19.20        0.00
    Total            260.60  261.35       +0.75

    Waste     Allowed    Seen  Forecast  Sheets  Spoiled  Jams  Lost in jams
    Printing   40.00%  30.00%    40.00%   1,000      300     0             0
    Folding     0.00%   0.00%     0.00%     700        0     0             0
    Binding     0.00%   0.00%     0.00%     600        0     0             0

    """
  expect_run(job, shop, expected)
}

test "a jam teaches nothing" with scenarios {
  var job = learning_job("A jam teaches nothing", 1000, Learning { after: 1, jam_percent: 19.99 })
  job.binder.setup_sheets = 10
  shop = flawless_shop([Jam { stage: :binder, at: 11, spoils: 200 }])
  expected = """
    A jam teaches nothing: 1,000 booklets of 1 section
    Finished 1,000 booklets.

                Sheets  Sheets          Spoiled  Spoiled  Spoiled  Left    Left
    Section  estimated    used  Bound  printing  folding  binding  flat  folded
    text         1,080   1,350  1,000       100       40      210     0       0
    Total        1,080   1,350  1,000       100       40      210     0       0

    Cost           Estimate  Actual  Difference
    Paper             64.80   81.00      +16.20
    Press setups      85.00  170.00      +85.00
    Printing          19.44   24.30       +4.86
    Folder setups     25.00   50.00      +25.00
    Folding            7.73    9.38       +1.65
    Binder setup      45.00   45.00        0.00
    Binding           32.32   38.72       +6.40
    Total            279.29  418.40     +139.11

    Waste     Allowed   Seen  Forecast  Sheets  Spoiled  Jams  Lost in jams
    Printing    0.00%  0.00%     0.00%   1,250        0     0             0
    Folding     0.00%  0.00%     0.00%   1,210        0     0             0
    Binding     0.00%  0.00%     0.00%     200        0     1           200

    Binding lost 16.67% with jams included.

    """
  expect_run(job, shop, expected)
}

test "a stage that has had only jams has no seen waste" with scenarios {
  var job = learning_job("Nothing to go by", 100, Learning { after: 1 })
  job.sections[0].stock = 160
  job.press.waste_percent = 3
  job.folder.setup_sheets = 0
  shop = Shop { ..flawless_shop(), press: exactly(100) }
  expected = """
    Nothing to go by: 100 booklets of 1 section
    Finished 0 booklets, 100 short: the paper ran out.

                Sheets  Sheets          Spoiled  Spoiled  Spoiled  Left    Left
    Section  estimated    used  Bound  printing  folding  binding  flat  folded
    text           154     160      0       160        0        0     0       0
    Total          154     160      0       160        0        0     0       0

    Cost           Estimate  Actual  Difference
    Paper              9.24    9.60       +0.36
    Press setups      85.00   85.00        0.00
    Printing           2.77    2.88       +0.11
    Folder setups     25.00    0.00      -25.00
    Folding            0.75    0.00       -0.75
    Binder setup      45.00    0.00      -45.00
    Binding            3.20    0.00       -3.20
    Total            170.96   97.48      -73.48

    Waste     Allowed  Seen  Forecast  Sheets  Spoiled  Jams  Lost in jams
    Printing    3.00%     -     3.00%       0        0     2           110
    Folding     0.00%     -     0.00%       0        0     0             0
    Binding     0.00%     -     0.00%       0        0     0             0

    Printing lost 100.00% with jams included.

    """
  expect_run(job, shop, expected, exit_code: 1)
}

test "each stage that had a jam gives its loss, in the table's order" with scenarios {
  job = Job { ..example_job("Jams at two stages", 300, stock: 335), learning: Learning {} }
  shop = flawless_shop([
    Jam { stage: :press, section: "text", at: 30, spoils: 100 },
    Jam { stage: :binder, at: 50, spoils: 70 },
  ])

  expected = """
    Jams at two stages: 300 booklets of 1 section
    Finished 130 booklets, 170 short: the paper ran out.

                Sheets  Sheets          Spoiled  Spoiled  Spoiled  Left    Left
    Section  estimated    used  Bound  printing  folding  binding  flat  folded
    text           335     335    130       120       10       75     0       0
    Total          335     335    130       120       10       75     0       0

    Cost           Estimate  Actual  Difference
    Paper             33.50   33.50        0.00
    Press setups      80.00   80.00        0.00
    Printing           6.70    6.70        0.00
    Folder setups     25.00   25.00        0.00
    Folding            3.15    2.15       -1.00
    Binder setup      40.00   40.00        0.00
    Binding            9.15    6.15       -3.00
    Total            197.50  193.50       -4.00

    Waste     Allowed   Seen  Forecast  Sheets  Spoiled  Jams  Lost in jams
    Printing    0.00%      -     0.00%       0        0     1           100
    Folding     0.00%  0.00%     0.00%     205        0     0             0
    Binding     0.00%      -     0.00%       0        0     1            70

    Printing lost 31.75% with jams included.
    Binding lost 35.00% with jams included.

    """
  expect_run(job, shop, expected, exit_code: 1)
}
