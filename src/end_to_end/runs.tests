// The progress and the report of a run that neither learns nor scraps.
import server/scenarios { CommandResult }
import ../job { Job }
import ../main { run_in, with_tool }
import ../samples { cushioned_leaflet, jamming_shop, leaflet, steady_shop, wasting }
import ../stand_ins { Jam, Shop }

test "run reports each decision, and then the outcome against the estimate" with scenarios {
  with_tool(() => {
    progress = """
      press 1 sets up for cover
      press 2 sets up for text
      press 1 spoiled 180 of 500 (cover)
        extending the run of cover by 125 sheets
      folder 1 sets up for cover
      folder 2 sets up for text
      binder 1 sets up for booklets
      folder 2 spoiled 40 of 100 (text)
        paying for another setup to print 175 sheets of text
      press 1 sets up for text

      """
    expected = """
      Leaflet: 900 booklets of 2 sections
      Finished 900 booklets.

                  Sheets  Sheets          Spoiled  Spoiled  Spoiled  Left    Left
      Section  estimated    used  Bound  printing  folding  binding  flat  folded
      cover        1,350   1,475    900       455       90       10     0      20
      text         1,350   1,525    900       465      130       10     0      20
      Total        2,700   3,000  1,800       920      220       20     0      40

      Cost           Estimate  Actual  Difference
      Paper            202.50  223.75      +21.25
      Press setups      80.00  120.00      +40.00
      Printing          27.00   30.00       +3.00
      Folder setups     80.00   80.00        0.00
      Folding           20.00   20.80       +0.80
      Binder setup      40.00   40.00        0.00
      Binding            9.10    9.10        0.00
      Total            458.60  523.65      +65.05

      """
    expect run_in(cushioned_leaflet(), jamming_shop(), "--speed 60")
      == CommandResult { stdout: expected, stderr: progress }
    expect run_in(cushioned_leaflet(), jamming_shop(), "--speed 60 -q")
      == CommandResult { stdout: expected }
  })
}

test "a binder that spoils everything ends the run when the paper does" with scenarios {
  with_tool(() => {
    ran = run_in(cushioned_leaflet(), Shop { ..steady_shop(), binder: wasting(100, 100) })
    expect ran.exit_code == 1
    expect ran.stdout.contains("Finished 0 booklets, 900 short: the paper ran out.")
  })
}

test "a rerun that's no longer needed is reported as canceled, and isn't billed" with scenarios {
  with_tool(() => {
    var job = Job { ..leaflet(), presses: 1 }
    job.sections[1].stock = 1350
    shop = steady_shop([
      Jam { stage: :folder, section: "cover", at: 971, spoils: 30 },
      Jam { stage: :press, section: "text", at: 1101, spoils: 250 },
    ])

    ran = run_in(job, shop, "--speed 60")
    progress = """
      press 1 sets up for cover
      folder 1 sets up for cover
      press 1 sets up for text
      folder 1 spoiled 30 of 100 (cover)
        paying for another setup to print 138 sheets of cover
      folder 2 sets up for text
      press 1 spoiled 250 of 250 (text)
        canceling the setup to print 138 sheets of cover
      binder 1 sets up for booklets

      """
    expect ran.stderr == progress
    expect ran.stdout.contains("Finished 700 booklets, 200 short: the paper ran out.")
    expect ran.stdout.contains("Paper            202.50  202.50        0.00")
    expect ran.stdout.contains("Press setups      80.00   80.00        0.00")
  })
}
