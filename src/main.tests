// These tests run the real main on a simulated machine.
import json
import tasks
import unix
import server/scenarios { CommandResult, run_command, start_command, write_file }
import ./job { Learning }
import ./samples { leaflet, steady_shop, wasting }
import ./stand_ins { Behavior, Jam }

fn with_tool(scene: fn()) {
  // The press makes up for its jam. The folder's comes after the run has left the press.
  shop = steady_shop([
    Jam { stage: :press, section: "cover", at: 101, spoils: 100 },
    Jam { stage: :folder, section: "text", at: 961, spoils: 40 },
  ])

  job = json.encode(Job { ..leaflet(), cushion: 20 })
  scenarios.run(main, autostart: false, files: [("job", job), ("shop", json.encode(shop))], scene)
}

test "estimate prints the starting quantities and the cost" with scenarios {
  with_tool(() => {
    expected = """
      Leaflet: 900 booklets of 2 sections

      Sheets of each section  Start with
      Printing                     1,350
      Folding                      1,000
      Binding                        910

      Cost           Estimate
      Paper            202.50
      Press setups      80.00
      Printing          27.00
      Folder setups     80.00
      Folding           20.00
      Binder setup      40.00
      Binding            9.10
      Total            458.60

      """
    expect run_command("estimate job") == CommandResult { stdout: expected }
  })
}

fn refusal(message: Str) -> CommandResult {
  CommandResult { exit_code: 2, stderr: "printrun: {message}\n" }
}

// Estimates the leaflet, with some of its JSON replaced.
fn estimate_changed(from: Str, to: Str) -> CommandResult {
  write_file("changed", json.encode(leaflet()).replace(from, to))
  run_command("estimate changed")
}

test "a job that makes no sense is refused" with scenarios {
  with_tool(() => {
    expect run_command("estimate x") == refusal(`"x": no such file or folder`)
    expect estimate_changed("900", "0") == refusal(`changed: "booklets": must be 1 to 100000000`)
    expect estimate_changed("20.00", "100")
      == refusal(`changed: "press.waste_percent": must be 0 to 99`)
    expect estimate_changed("5000", "1349")
      == refusal("cover needs 1,350 sheets, but its stock is 1,349")
    expect estimate_changed("cover", "text") == refusal("changed: two sections have the same name")
    expect estimate_changed("cover", `a\nb`)
      == refusal(`changed: "sections[0].name": must be one line of text that isn't blank`)
    expect estimate_changed("title", "titel")
      == refusal("changed: line 1: titel isn't allowed here. Did you mean title?")
  })
}

test "run reports each decision, and then the outcome against the estimate" with scenarios {
  with_tool(() => {
    progress = """
      press 1 sets up for cover
      press 2 sets up for text
      press 1 spoiled 180 of 500 (cover)
        extending the run of cover by 125 sheets
      folder 1 sets up for cover
      folder 2 sets up for text
      binder 1 sets up for booklets
      folder 2 spoiled 40 of 100 (text)
        paying for another setup to print 175 sheets of text
      press 1 sets up for text

      """
    expected = """
      Leaflet: 900 booklets of 2 sections
      Finished 900 booklets.

                  Sheets  Sheets          Spoiled  Spoiled  Spoiled  Left    Left
      Section  estimated    used  Bound  printing  folding  binding  flat  folded
      cover        1,350   1,475    900       455       90       10     0      20
      text         1,350   1,525    900       465      130       10     0      20
      Total        2,700   3,000  1,800       920      220       20     0      40

      Cost           Estimate  Actual  Difference
      Paper            202.50  223.75      +21.25
      Press setups      80.00  120.00      +40.00
      Printing          27.00   30.00       +3.00
      Folder setups     80.00   80.00        0.00
      Folding           20.00   20.80       +0.80
      Binder setup      40.00   40.00        0.00
      Binding            9.10    9.10        0.00
      Total            458.60  523.65      +65.05

      """
    expect run_command("run job shop --speed 60")
      == CommandResult { stdout: expected, stderr: progress }
    expect run_command("run job shop --speed 60 -q") == CommandResult { stdout: expected }
  })
}

test "a binder that spoils everything ends the run when the paper does" with scenarios {
  with_tool(() => {
    write_file("shop", json.encode(Shop { ..steady_shop(), binder: wasting(100, 100) }))
    ran = run_command("run job shop")
    expect ran.exit_code == 1
    expect ran.stdout.contains("Finished 0 booklets, 900 short: the paper ran out.")
  })
}

test "a rerun that's no longer needed is reported as canceled, and isn't billed" with scenarios {
  with_tool(() => {
    var job = Job { ..leaflet(), presses: 1 }
    job.sections[1].stock = 1350
    shop = steady_shop([
      Jam { stage: :folder, section: "cover", at: 971, spoils: 30 },
      Jam { stage: :press, section: "text", at: 1101, spoils: 250 },
    ])

    write_file("job", json.encode(job))
    write_file("shop", json.encode(shop))
    ran = run_command("run job shop --speed 60")
    progress = """
      press 1 sets up for cover
      folder 1 sets up for cover
      press 1 sets up for text
      folder 1 spoiled 30 of 100 (cover)
        paying for another setup to print 138 sheets of cover
      folder 2 sets up for text
      press 1 spoiled 250 of 250 (text)
        canceling the setup to print 138 sheets of cover
      binder 1 sets up for booklets

      """
    expect ran.stderr == progress
    expect ran.stdout.contains("Finished 700 booklets, 200 short: the paper ran out.")
    expect ran.stdout.contains("Paper            202.50  202.50        0.00")
    expect ran.stdout.contains("Press setups      80.00   80.00        0.00")
  })
}

test "Ctrl-C, a request to end or a hangup stops the run, which still reports" with scenarios {
  (signal, exit_code) = each((unix.SignalKind.int, 130), (:term, 143), (:hup, 129))
  with_tool(() => {
    process = start_command("run job shop --speed 1")
    _ = tasks.sleep(17m)
    process.signal(signal)
    expect process.wait_for_exit(1s) == exit_code
    expect process.stdout().contains("Finished 0 booklets, 900 short: the run was stopped.")
  })
}

test "a stopped run ends with its waste, in which the batches written off are jams" with scenarios {
  with_tool(() => {
    // By then each press is on its second batch, and each folder on its first.
    write_file("job", json.encode(Job { ..leaflet(), learning: Learning {} }))
    write_file("shop", json.encode(steady_shop()))
    process = start_command("run job shop --speed 1")
    _ = tasks.sleep(17m)
    process.signal(:int)
    expect process.wait_for_exit(1s) == 130
    expected = """


      Waste     Allowed    Seen  Forecast  Sheets  Spoiled  Jams  Lost in jams
      Printing   20.00%  20.00%    20.00%   1,000      200     2         1,000
      Folding     0.00%       -     0.00%       0        0     2           620
      Binding     0.00%       -     0.00%       0        0     0             0

      """
    expect process.stdout().ends_with(expected)
  })
}

test "learning doesn't change the estimate" with scenarios {
  with_tool(() => {
    expect estimate_changed(`"title"`, `"learning":{"after":1},"title"`)
      == run_command("estimate job")
  })
}

test "sheets that were printed and never folded are reported as left flat" with scenarios {
  with_tool(() => {
    // The one folder is on the cover, so the text's first 400 good sheets are still waiting for it.
    write_file("job", json.encode(Job { ..leaflet(), folders: 1 }))
    write_file("shop", json.encode(steady_shop()))
    process = start_command("run job shop --speed 1")
    _ = tasks.sleep(17m)
    process.signal(:int)
    expect process.wait_for_exit(1s) == 130
    expected = """
                  Sheets  Sheets          Spoiled  Spoiled  Spoiled  Left    Left
      Section  estimated    used  Bound  printing  folding  binding  flat  folded
      cover        1,350   1,100      0       700      400        0     0       0
      text         1,350   1,100      0       700        0        0   400       0
      Total        2,700   2,200      0     1,400      400        0   400       0
      """
    expect process.stdout().contains(expected)
  })
}

fn run_in(shop: Str) -> CommandResult {
  write_file("shop", shop)
  run_command("run job shop")
}

test "a shop that makes no sense is refused" with scenarios {
  with_tool(() => {
    jam = Jam { stage: :press, section: "index", at: 1, spoils: 1 }
    shop = json.encode(steady_shop([jam]))
    expect run_in(shop) == refusal("shop: a jam is in index, but the job has no such section")
    expect run_in(shop.replace(`"stage":"press"`, `"stage":"binder"`))
      == refusal(`shop: "jams[0]": a jam names a section unless it's in the binder`)
    expect run_in(shop.replace(`"section":"index",`, ""))
      == refusal(`shop: "jams[0]": a jam names a section unless it's in the binder`)
    expect run_in(shop.replace(`"min_waste_percent":20`, `"min_waste_percent":21`))
      == refusal(`shop: "press": min_waste_percent is above max_waste_percent`)
  })
}

test "a wrong option and a lost report have exit codes of their own" with scenarios {
  with_tool(() => {
    expect run_command("run job shop --speed 0").exit_code == 2
    process = start_command("run job shop")
    process.close_output()
    expect process.wait_for_exit(1m) == 3
  })
}

// A shop whose waste varies, so that a report shows the seed and the size of the batches.
fn unsteady_shop() -> Text {
  json.encode(Shop { press: wasting(10, 40), folder: wasting(0, 9), binder: wasting(0, 9) })
}

test "the seed picks the waste, and is 1 by default" with scenarios {
  with_tool(() => {
    write_file("shop", unsteady_shop())
    reports =
      ["1", "2", "-1"].map(seed => run_command("run job shop --speed 1 --seed={seed}").stdout)
    expect Set.of(reports).size == 3
    expect run_command("run job shop --speed 1 --seed 2").stdout == reports[1]
    expect run_command("run job shop --speed 1").stdout == reports[0]
  })
}

fn time_to_run(options: Str) -> Duration {
  start = Clock.monotonic()
  expect run_command("run job shop {options}").exit_code == 0
  Clock.monotonic() - start
}

test "the machines run an hour's work in a second, unless a speed is given" with scenarios {
  with_tool(() => {
    // Three setups of an hour each follow one another, and the sheets themselves take no time.
    quick = Behavior { ..wasting(0, 0), setup_minutes: 60, sheets_per_hour: 100_000_000 }
    write_file("shop", json.encode(Shop { press: quick, folder: quick, binder: quick }))
    expect time_to_run("").seconds() == 3
    expect time_to_run("--speed 60").seconds() == 180
  })
}
