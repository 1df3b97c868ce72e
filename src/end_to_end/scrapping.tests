// The worked examples of scrapping a badly spoiled batch.
import server/scenarios
import ../job { Job, Learning }
import ../main { expect_run, run_in, with_tool }
import ../samples { example_job, flawless_shop }
import ../stand_ins { Jam }

test "at 10%, a batch of 100 is kept if it loses 10, and scrapped at 11" with scenarios {
  job = Job {
    ..example_job("On the line", 300, ["cover", "text"]),
    batch_size: 100,
    scrap_percent: 10,
  }

  shop = flawless_shop([
    Jam { stage: :press, section: "cover", at: 30, spoils: 10 },
    Jam { stage: :press, section: "text", at: 30, spoils: 11 },
  ])

  progress = """
    press 1 spoiled 10 of 100 (cover)
      extending the run of cover by 10 sheets
    """
  expected = """
    On the line: 300 booklets of 2 sections
    Finished 300 booklets.

                Sheets  Sheets          Spoiled  Spoiled  Spoiled  Left    Left
    Section  estimated    used  Bound  printing  folding  binding  flat  folded
    cover          335     345    300        30       10        5     0       0
    text           335     435    300       120       10        5     0       0
    Total          670     780    600       150       20       10     0       0

    Cost           Estimate  Actual  Difference
    Paper             67.00   78.00      +11.00
    Press setups     160.00  160.00        0.00
    Printing          13.40   15.60       +2.20
    Folder setups     50.00   50.00        0.00
    Folding            6.30    6.30        0.00
    Binder setup      40.00   40.00        0.00
    Binding            9.15    9.15        0.00
    Total            345.85  359.05      +13.20

    """
  expect_run(job, shop, expected, progress: progress)
}

test "a batch that's scrapped on the press extends the run" with scenarios {
  job = Job { ..example_job("Scrap on the press", 300), batch_size: 100, scrap_percent: 10 }
  shop = flawless_shop([Jam { stage: :press, section: "text", at: 150, spoils: 32 }])
  progress = """
    press 1 spoiled 32 of 100 (text)
      scrapping the other 68 sheets
      extending the run of text by 100 sheets
    """
  expected = """
    Scrap on the press: 300 booklets of 1 section
    Finished 300 booklets.

                Sheets  Sheets          Spoiled  Spoiled  Spoiled  Left    Left
    Section  estimated    used  Bound  printing  folding  binding  flat  folded
    text           335     435    300       120       10        5     0       0
    Total          335     435    300       120       10        5     0       0

    Cost           Estimate  Actual  Difference
    Paper             33.50   43.50      +10.00
    Press setups      80.00   80.00        0.00
    Printing           6.70    8.70       +2.00
    Folder setups     25.00   25.00        0.00
    Folding            3.15    3.15        0.00
    Binder setup      40.00   40.00        0.00
    Binding            9.15    9.15        0.00
    Total            197.50  209.50      +12.00

    """
  expect_run(job, shop, expected, progress: progress)
}

test "a batch that's scrapped at the folder takes another press setup" with scenarios {
  job = Job { ..example_job("Scrap at the folder", 200), scrap_percent: 12.5 }
  shop = flawless_shop([Jam { stage: :folder, section: "text", at: 50, spoils: 26 }])
  progress = """
    folder 1 spoiled 26 of 205 (text)
      scrapping the other 179 sheets
      paying for another setup to print 225 sheets of text
    """
  expected = """
    Scrap at the folder: 200 booklets of 1 section
    Finished 200 booklets.

                Sheets  Sheets          Spoiled  Spoiled  Spoiled  Left    Left
    Section  estimated    used  Bound  printing  folding  binding  flat  folded
    text           235     460    200        40      215        5     0       0
    Total          235     460    200        40      215        5     0       0

    Cost           Estimate  Actual  Difference
    Paper             23.50   46.00      +22.50
    Press setups      80.00  160.00      +80.00
    Printing           4.70    9.20       +4.50
    Folder setups     25.00   25.00        0.00
    Folding            2.15    4.20       +2.05
    Binder setup      40.00   40.00        0.00
    Binding            6.15    6.15        0.00
    Total            181.50  290.55     +109.05

    """
  expect_run(job, shop, expected, progress: progress)
}

test "a batch that's scrapped at the binder spoils sheets of every section" with scenarios {
  job = Job {
    ..example_job("Scrap at the binder", 200, ["cover", "text"], stock: 400),
    scrap_percent: 10,
  }

  shop = flawless_shop([Jam { stage: :binder, at: 50, spoils: 40 }])
  progress = """
    binder 1 spoiled 40 of 200 (booklets)
      scrapping the other 160 sheets
      paying for another setup to print 165 sheets of cover
      paying for another setup to print 165 sheets of text
    """
  expected = """
    Scrap at the binder: 200 booklets of 2 sections
    Finished 135 booklets, 65 short: the paper ran out.

                Sheets  Sheets          Spoiled  Spoiled  Spoiled  Left    Left
    Section  estimated    used  Bound  printing  folding  binding  flat  folded
    cover          235     400    135        40       20      205     0       0
    text           235     400    135        40       20      205     0       0
    Total          470     800    270        80       40      410     0       0

    Cost           Estimate  Actual  Difference
    Paper             47.00   80.00      +33.00
    Press setups     160.00  320.00     +160.00
    Printing           9.40   16.00       +6.60
    Folder setups     50.00  100.00      +50.00
    Folding            4.30    7.20       +2.90
    Binder setup      40.00   40.00        0.00
    Binding            6.15   10.20       +4.05
    Total            316.85  573.40     +256.55

    """
  expect_run(job, shop, expected, exit_code: 1, progress: progress)
}

test "with no top-up, a batch gets a line only if it has something left to scrap" with scenarios {
  (spoils, lines) = each(
    (10, ""),
    (99, "press 1 spoiled 99 of 100 (text)\n  scrapping the other 1 sheet\n"),
    (100, ""),
  )

  job = Job { ..example_job("No spare paper", 300, stock: 335), batch_size: 100, scrap_percent: 10 }
  shop = flawless_shop([Jam { stage: :press, section: "text", at: 21, spoils }])
  with_tool(() => {
    expect run_in(job, shop, "--speed 60").stderr
      == "press 1 sets up for text\n{lines}folder 1 sets up for text\nbinder 1 sets up for booklets\n"
  })
}

test "all the sheets of a scrapped batch are lost in a jam" with scenarios {
  var job = Job { ..example_job("Scrap is a jam", 400), batch_size: 100, scrap_percent: 10 }
  job.learning = Learning { after: 100 }
  job.press.waste_percent = 3
  shop = flawless_shop([
    Jam { stage: :press, section: "text", at: 30, spoils: 15 },
    Jam { stage: :press, section: "text", at: 130, spoils: 3 },
    Jam { stage: :press, section: "text", at: 230, spoils: 3 },
    Jam { stage: :press, section: "text", at: 330, spoils: 3 },
    Jam { stage: :press, section: "text", at: 430, spoils: 3 },
    Jam { stage: :press, section: "text", at: 530, spoils: 1 },
  ])

  progress = """
    press 1 spoiled 15 of 100 (text)
      scrapping the other 85 sheets
      extending the run of text by 100 sheets
    """
  expected = """
    Scrap is a jam: 400 booklets of 1 section
    Finished 400 booklets.

                Sheets  Sheets          Spoiled  Spoiled  Spoiled  Left    Left
    Section  estimated    used  Bound  printing  folding  binding  flat  folded
    text           448     548    400       133       10        5     0       0
    Total          448     548    400       133       10        5     0       0

    Cost           Estimate  Actual  Difference
    Paper             44.80   54.80      +10.00
    Press setups      80.00   80.00        0.00
    Printing           8.96   10.96       +2.00
    Folder setups     25.00   25.00        0.00
    Folding            4.15    4.15        0.00
    Binder setup      40.00   40.00        0.00
    Binding           12.15   12.15        0.00
    Total            215.06  227.06      +12.00

    Waste     Allowed   Seen  Forecast  Sheets  Spoiled  Jams  Lost in jams
    Printing    3.00%  3.04%     3.04%     428       13     1           100
    Folding     0.00%  0.00%     0.00%     405        0     0             0
    Binding     0.00%  0.00%     0.00%     400        0     0             0

    Printing lost 21.41% with jams included.

    """
  expect_run(job, shop, expected, progress: progress)
}

test "a stage's loss with jams included shows what scrapping cost it" with scenarios {
  job = Job {
    ..example_job("Scrap shows in the rate", 200),
    scrap_percent: 10,
    learning: Learning {},
  }

  shop = flawless_shop([Jam { stage: :folder, section: "text", at: 50, spoils: 26 }])
  expected = """
    Scrap shows in the rate: 200 booklets of 1 section
    Finished 200 booklets.

                Sheets  Sheets          Spoiled  Spoiled  Spoiled  Left    Left
    Section  estimated    used  Bound  printing  folding  binding  flat  folded
    text           235     460    200        40      215        5     0       0
    Total          235     460    200        40      215        5     0       0

    Cost           Estimate  Actual  Difference
    Paper             23.50   46.00      +22.50
    Press setups      80.00  160.00      +80.00
    Printing           4.70    9.20       +4.50
    Folder setups     25.00   25.00        0.00
    Folding            2.15    4.20       +2.05
    Binder setup      40.00   40.00        0.00
    Binding            6.15    6.15        0.00
    Total            181.50  290.55     +109.05

    Waste     Allowed   Seen  Forecast  Sheets  Spoiled  Jams  Lost in jams
    Printing    0.00%  0.00%     0.00%     420        0     0             0
    Folding     0.00%  0.00%     0.00%     205        0     1           205
    Binding     0.00%  0.00%     0.00%     200        0     0             0

    Folding lost 50.00% with jams included.

    """
  expect_run(job, shop, expected)
}
