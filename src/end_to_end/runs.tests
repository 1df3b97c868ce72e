// The progress and the report of a run that neither learns nor scraps.
import sim
import server/scenarios { CommandResult, run_command, write_file }
import ../job { Job }
import ../main { expect_run, run_in, with_tool }
import ../samples {
  cushioned_leaflet, exactly, example_job, flawless_shop, jamming_shop, leaflet, steady_shop,
  wasting,
}
import ../stand_ins { Jam, Shop }

const catalogue: [u8] = embed "../../examples/catalogue.json"
const bad_day: [u8] = embed "../../examples/bad-day.json"

test "README.md's example runs as it's shown there" with scenarios {
  sim.set_max_delay(0ms)
  progress = """
    press 1 sets up for cover
    press 2 sets up for pages 1-16
    folder 1 sets up for cover
    folder 2 sets up for pages 1-16
    press 2 spoiled 12 of 250 (pages 1-16)
      extending the run of pages 1-16 by 33 sheets
    press 1 spoiled 181 of 250 (cover)
      extending the run of cover by 208 sheets
    press 2 sets up for pages 17-32
    press 2 spoiled 12 of 250 (pages 17-32)
      extending the run of pages 17-32 by 35 sheets
    folder 2 spoiled 199 of 250 (pages 1-16)
      paying for another setup to print 335 sheets of pages 1-16
    press 1 sets up for pages 1-16
    folder 1 sets up for pages 17-32
    binder 1 sets up for booklets

    """
  expected = """
    Spring catalogue: 5,000 booklets of 3 sections
    Finished 5,000 booklets.

                    Sheets  Sheets           Spoiled  Spoiled  Spoiled  Left    Left
    Section      estimated    used   Bound  printing  folding  binding  flat  folded
    cover            5,560   5,768   5,000       498      128       83     0      59
    pages 1-16       5,560   5,928   5,000       463      350       83     0      32
    pages 17-32      5,560   5,595   5,000       305      129       83     0      78
    Total           16,680  17,291  15,000     1,266      607      249     0     169

    Cost           Estimate    Actual  Difference
    Paper          1,473.40  1,527.71      +54.31
    Press setups     255.00    340.00      +85.00
    Printing         300.24    311.24      +11.00
    Folder setups     75.00     75.00        0.00
    Folding          118.06    120.19       +2.13
    Binder setup      45.00     45.00        0.00
    Binding          163.26    162.66       -0.60
    Total          2,429.96  2,581.80     +151.84

    """
  with_tool(() => {
    write_file("job", catalogue)
    write_file("shop", bad_day)
    expect run_command("run job shop --seed 7")
      == CommandResult { stdout: expected, stderr: progress }
  })
}

test "run reports each decision, and then the outcome against the estimate" with scenarios {
  with_tool(() => {
    progress = """
      press 1 sets up for cover
      press 2 sets up for text
      press 1 spoiled 180 of 500 (cover)
        extending the run of cover by 125 sheets
      folder 1 sets up for cover
      folder 2 sets up for text
      binder 1 sets up for booklets
      folder 2 spoiled 40 of 100 (text)
        paying for another setup to print 175 sheets of text
      press 1 sets up for text

      """
    expected = """
      Leaflet: 900 booklets of 2 sections
      Finished 900 booklets.

                  Sheets  Sheets          Spoiled  Spoiled  Spoiled  Left    Left
      Section  estimated    used  Bound  printing  folding  binding  flat  folded
      cover        1,350   1,475    900       455       90       10     0      20
      text         1,350   1,525    900       465      130       10     0      20
      Total        2,700   3,000  1,800       920      220       20     0      40

      Cost           Estimate  Actual  Difference
      Paper            202.50  223.75      +21.25
      Press setups      80.00  120.00      +40.00
      Printing          27.00   30.00       +3.00
      Folder setups     80.00   80.00        0.00
      Folding           20.00   20.80       +0.80
      Binder setup      40.00   40.00        0.00
      Binding            9.10    9.10        0.00
      Total            458.60  523.65      +65.05

      """
    expect run_in(cushioned_leaflet(), jamming_shop(), "--speed 60")
      == CommandResult { stdout: expected, stderr: progress }
    expect run_in(cushioned_leaflet(), jamming_shop(), "--speed 60 -q")
      == CommandResult { stdout: expected }
  })
}

test "a top-up aims for the cushion, which is left over" with scenarios {
  job = Job { ..example_job("A top-up with a cushion", 200), cushion: 30 }
  shop = flawless_shop([Jam { stage: :press, section: "text", at: 21, spoils: 40 }])
  progress = """
    press 1 spoiled 40 of 215 (text)
      extending the run of text by 70 sheets
    """
  expected = """
    A top-up with a cushion: 200 booklets of 1 section
    Finished 200 booklets.

                Sheets  Sheets          Spoiled  Spoiled  Spoiled  Left    Left
    Section  estimated    used  Bound  printing  folding  binding  flat  folded
    text           235     305    200        60       10        5     0      30
    Total          235     305    200        60       10        5     0      30

    Cost           Estimate  Actual  Difference
    Paper             23.50   30.50       +7.00
    Press setups      80.00   80.00        0.00
    Printing           4.70    6.10       +1.40
    Folder setups     25.00   25.00        0.00
    Folding            2.15    2.45       +0.30
    Binder setup      40.00   40.00        0.00
    Binding            6.15    6.15        0.00
    Total            181.50  190.20       +8.70

    """
  expect_run(job, shop, expected, progress: progress)
}

test "jams that overlap each other and the setup spoil each sheet once" with scenarios {
  job = example_job("Overlapping jams", 200)
  shop = flawless_shop([
    Jam { stage: :press, section: "text", at: 61, spoils: 30 },
    Jam { stage: :press, section: "text", at: 11, spoils: 60 },
  ])

  progress = """
    press 1 spoiled 70 of 215 (text)
      extending the run of text by 70 sheets
    """
  expected = """
    Overlapping jams: 200 booklets of 1 section
    Finished 200 booklets.

                Sheets  Sheets          Spoiled  Spoiled  Spoiled  Left    Left
    Section  estimated    used  Bound  printing  folding  binding  flat  folded
    text           235     305    200        90       10        5     0       0
    Total          235     305    200        90       10        5     0       0

    Cost           Estimate  Actual  Difference
    Paper             23.50   30.50       +7.00
    Press setups      80.00   80.00        0.00
    Printing           4.70    6.10       +1.40
    Folder setups     25.00   25.00        0.00
    Folding            2.15    2.15        0.00
    Binder setup      40.00   40.00        0.00
    Binding            6.15    6.15        0.00
    Total            181.50  189.90       +8.40

    """
  expect_run(job, shop, expected, progress: progress)
}

test "a binder that spoils everything ends the run when the paper does" with scenarios {
  with_tool(() => {
    ran = run_in(cushioned_leaflet(), Shop { ..steady_shop(), binder: wasting(100, 100) })
    expect ran.exit_code == 1
    expect ran.stdout.contains("Finished 0 booklets, 900 short: the paper ran out.")
  })
}

test "a rerun is paid for even if it can add only one booklet" with scenarios {
  job = example_job("A rerun for one booklet", 200, stock: 256)
  shop = flawless_shop([Jam { stage: :folder, section: "text", at: 11, spoils: 50 }])
  progress = """
    folder 1 spoiled 50 of 205 (text)
      paying for another setup to print 21 sheets of text
    """
  expected = """
    A rerun for one booklet: 200 booklets of 1 section
    Finished 151 booklets, 49 short: the paper ran out.

                Sheets  Sheets          Spoiled  Spoiled  Spoiled  Left    Left
    Section  estimated    used  Bound  printing  folding  binding  flat  folded
    text           235     256    151        40       60        5     0       0
    Total          235     256    151        40       60        5     0       0

    Cost           Estimate  Actual  Difference
    Paper             23.50   25.60       +2.10
    Press setups      80.00  160.00      +80.00
    Printing           4.70    5.12       +0.42
    Folder setups     25.00   25.00        0.00
    Folding            2.15    2.16       +0.01
    Binder setup      40.00   40.00        0.00
    Binding            6.15    4.68       -1.47
    Total            181.50  262.56      +81.06

    """
  expect_run(job, shop, expected, exit_code: 1, progress: progress)
}

test "a section is topped up only to what another's paper can make" with scenarios {
  var job = example_job("Only as many as the covers", 200, ["cover", "text"])
  job.sections[0].stock = 235
  shop = flawless_shop([
    Jam { stage: :press, section: "cover", at: 21, spoils: 30 },
    Jam { stage: :press, section: "text", at: 21, spoils: 50 },
  ])

  progress = """
    press 1 spoiled 50 of 215 (text)
      extending the run of text by 20 sheets
    """
  expected = """
    Only as many as the covers: 200 booklets of 2 sections
    Finished 170 booklets, 30 short: the paper ran out.

                Sheets  Sheets          Spoiled  Spoiled  Spoiled  Left    Left
    Section  estimated    used  Bound  printing  folding  binding  flat  folded
    cover          235     235    170        50       10        5     0       0
    text           235     255    170        70       10        5     0       0
    Total          470     490    340       120       20       10     0       0

    Cost           Estimate  Actual  Difference
    Paper             47.00   49.00       +2.00
    Press setups     160.00  160.00        0.00
    Printing           9.40    9.80       +0.40
    Folder setups     50.00   50.00        0.00
    Folding            4.30    3.70       -0.60
    Binder setup      40.00   40.00        0.00
    Binding            6.15    5.25       -0.90
    Total            316.85  317.75       +0.90

    """
  expect_run(job, shop, expected, exit_code: 1, progress: progress)
}

test "a rerun that's no longer needed is reported as canceled, and isn't billed" with scenarios {
  with_tool(() => {
    var job = Job { ..leaflet(), presses: 1 }
    job.sections[1].stock = 1350
    shop = steady_shop([
      Jam { stage: :folder, section: "cover", at: 971, spoils: 30 },
      Jam { stage: :press, section: "text", at: 1101, spoils: 250 },
    ])

    ran = run_in(job, shop, "--speed 60")
    progress = """
      press 1 sets up for cover
      folder 1 sets up for cover
      press 1 sets up for text
      folder 1 spoiled 30 of 100 (cover)
        paying for another setup to print 138 sheets of cover
      folder 2 sets up for text
      press 1 spoiled 250 of 250 (text)
        canceling the setup to print 138 sheets of cover
      binder 1 sets up for booklets

      """
    expect ran.stderr == progress
    expect ran.stdout.contains("Finished 700 booklets, 200 short: the paper ran out.")
    expect ran.stdout.contains("Paper            202.50  202.50        0.00")
    expect ran.stdout.contains("Press setups      80.00   80.00        0.00")
  })
}

test "a canceled rerun leaves its section's spare sheets folded" with scenarios {
  var job = example_job("A canceled rerun", 200, ["cover", "text"])
  job.sections[1].stock = 235
  jams: List<Jam> = [
    Jam { stage: :folder, section: "cover", at: 11, spoils: 30 },
    Jam { stage: :press, section: "text", at: 21, spoils: 50 },
  ]

  shop = Shop { ..flawless_shop(jams), press: exactly(0, 150) }
  progress = """
    press 1 spoiled 50 of 215 (text)
      canceling the setup to print 50 sheets of cover
    """
  expected = """
    A canceled rerun: 200 booklets of 2 sections
    Finished 150 booklets, 50 short: the paper ran out.

                Sheets  Sheets          Spoiled  Spoiled  Spoiled  Left    Left
    Section  estimated    used  Bound  printing  folding  binding  flat  folded
    cover          235     235    150        20       40        5     0      20
    text           235     235    150        70       10        5     0       0
    Total          470     470    300        90       50       10     0      20

    Cost           Estimate  Actual  Difference
    Paper             47.00   47.00        0.00
    Press setups     160.00  160.00        0.00
    Printing           9.40    9.40        0.00
    Folder setups     50.00   50.00        0.00
    Folding            4.30    3.80       -0.50
    Binder setup      40.00   40.00        0.00
    Binding            6.15    4.65       -1.50
    Total            316.85  314.85       -2.00

    """
  expect_run(job, shop, expected, exit_code: 1, progress: progress)
}
