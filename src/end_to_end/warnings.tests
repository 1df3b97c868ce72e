// The warnings about a `scrap_percent` that an allowance overrides, and about jams out of reach.
import sim
import server/scenarios { CommandResult }
import ../floor { Batch, Step }
import ../job { Job, Stage }
import ../main { run_estimate, run_in, stop_run, with_tool }
import ../samples {
  Few, SmallJob, cushioned_leaflet, exactly, example_job, flawless_shop, plain_loss, steady_shop,
  wasting,
}
import ../stand_ins { Jam, Shop }
import ../station { Feed }

fn warning(message: Str) -> Text { "printrun: warning: {message}\n" }

test "a batch within its allowance is kept, with a warning about scrap_percent" with scenarios {
  var job = Job { ..example_job("Kept within the allowance", 360), scrap_percent: 10 }
  job.press.waste_percent = 25
  expected = """
    Kept within the allowance: 360 booklets of 1 section
    Finished 360 booklets.

                Sheets  Sheets          Spoiled  Spoiled  Spoiled  Left    Left
    Section  estimated    used  Bound  printing  folding  binding  flat  folded
    text           520     520    360       140       10        5     0       5
    Total          520     520    360       140       10        5     0       5

    Cost           Estimate  Actual  Difference
    Paper             52.00   52.00        0.00
    Press setups      80.00   80.00        0.00
    Printing          10.40   10.40        0.00
    Folder setups     25.00   25.00        0.00
    Folding            3.75    3.80       +0.05
    Binder setup      40.00   40.00        0.00
    Binding           10.95   10.95        0.00
    Total            222.10  222.15       +0.05

    """
  with_tool(() => {
    shop = Shop { ..flawless_shop(), press: exactly(24) }
    stderr = warning("scrap_percent acts as 25.00% for printing, its allowance")
    expect run_in(job, shop, "--quiet") == CommandResult { stdout: expected, stderr }
    expect run_in(job, shop).stderr.starts_with(stderr + "press 1 sets up for text\n")
  })
}

test "an estimate warns of an allowance above scrap_percent, but not of an equal one"
    with scenarios {
  var job = Job {
    ..example_job("Scrap below one allowance", 500),
    batch_size: 250,
    scrap_percent: 2,
  }

  job.press.waste_percent = 2
  job.folder.waste_percent = 2.01
  expected = """
    Scrap below one allowance: 500 booklets of 1 section

    Sheets of each section  Start with
    Printing                       557
    Folding                        526
    Binding                        505

    Cost           Estimate
    Paper             55.70
    Press setups      80.00
    Printing          11.14
    Folder setups     25.00
    Folding            5.26
    Binder setup      40.00
    Binding           15.15
    Total            232.25

    """
  with_tool(() => {
    stderr = warning("scrap_percent acts as 2.01% for folding, its allowance")
    expect run_estimate(job) == CommandResult { stdout: expected, stderr }
  })
}

// The most that a batch of 100 can lose without being scrapped, by the plain model of scrapping.
fn most_kept(job: Job, step: Step) -> Int {
  batch = Batch { step, feed: Feed { after: 0, sheets: 100, begins_with_setup: false } }
  var spoiled = 0
  while spoiled < 99 and plain_loss(job, batch, spoiled + 1) < 100 { spoiled += 1 }
  spoiled
}

test "each stage that keeps batches over scrap_percent is named, with the limit that it goes by" (
  small: SmallJob,
) with scenarios {
  job = small.job()
  stages: List<(Step, Text)> = [(:print(0), "printing"), (:fold(0), "folding"), (:bind, "binding")]
  var expected = ""
  for (step, name) in stages {
    limit = most_kept(job, step)
    if job.scrap_percent is some(scrap_percent) and limit * 100 > scrap_percent.units {
      expected += warning("scrap_percent acts as {limit}.00% for {name}, its allowance")
    }
  }

  with_tool(() => {
    for ran in [run_estimate(job), run_in(job, flawless_shop(), "--quiet")] {
      expect ran.stderr == expected and ran.exit_code == 0
    }
  })
}

test "a jam that's out of reach gives the report that no jam does, and a warning" with scenarios {
  (jam, reason) = each(
    (Jam { stage: :press, section: "text", at: 1, spoils: 20 }, "it ends within the setup sheets"),
    (Jam { stage: :folder, section: "text", at: 216, spoils: 50 }, "the run never reached it"),
  )

  job = example_job("Out of reach", 200)
  expected = """
    Out of reach: 200 booklets of 1 section
    Finished 200 booklets.

                Sheets  Sheets          Spoiled  Spoiled  Spoiled  Left    Left
    Section  estimated    used  Bound  printing  folding  binding  flat  folded
    text           235     235    200        20       10        5     0       0
    Total          235     235    200        20       10        5     0       0

    Cost           Estimate  Actual  Difference
    Paper             23.50   23.50        0.00
    Press setups      80.00   80.00        0.00
    Printing           4.70    4.70        0.00
    Folder setups     25.00   25.00        0.00
    Folding            2.15    2.15        0.00
    Binder setup      40.00   40.00        0.00
    Binding            6.15    6.15        0.00
    Total            181.50  181.50        0.00

    """
  with_tool(() => {
    expect run_in(job, flawless_shop([jam]), "--quiet")
      == CommandResult { stdout: expected, stderr: warning("jam 1 did nothing: {reason}") }
  })
}

test "missed jams are numbered in the shop's order, and a rerun's sheets are within reach"
    with scenarios {
  // The second jam takes a rerun of the text, whose setup has sheets 336 to 355 of its 405.
  job = example_job("Missed", 300, ["cover", "text"])
  shop = flawless_shop([
    Jam { stage: :press, section: "text", at: 406, spoils: 1 },
    Jam { stage: :folder, section: "text", at: 11, spoils: 50 },
    Jam { stage: :binder, at: 2, spoils: 4 },
    Jam { stage: :press, section: "text", at: 340, spoils: 5 },
    Jam { stage: :press, section: "cover", at: 340, spoils: 5 },
    Jam { stage: :press, section: "text", at: 1, spoils: 1 },
    Jam { stage: :binder, at: 306, spoils: 100_000_000 },
  ])

  expected = [
    "jam 1 did nothing: the run never reached it",
    "jam 3 did nothing: it ends within the setup sheets",
    "jam 5 did nothing: the run never reached it",
    "jam 6 did nothing: it ends within the setup sheets",
    "jam 7 did nothing: the run never reached it",
  ]

  with_tool(() => {
    ran = run_in(job, shop, "--speed 1")
    expect ran.stdout.contains("text           335     405") and ran.exit_code == 0
    expect ran.stderr.ends_with(expected.map(line => warning(line)).join(""))
    expect ran.stderr.count("warning") == expected.size
  })
}

test "a run that's out of paper warns of missed jams, but one that's stopped doesn't"
    with scenarios {
  jams: List<Jam> = [
    Jam { stage: :binder, at: 1, spoils: 10 },
    Jam { stage: :binder, at: 1, spoils: 11 },
  ]

  shop = Shop { ..steady_shop(jams), press: wasting(100, 100) }
  with_tool(() => {
    ran = run_in(cushioned_leaflet(), shop, "--quiet")
    expect ran.exit_code == 1
    expect ran.stderr
      == warning("jam 1 did nothing: it ends within the setup sheets")
        + warning("jam 2 did nothing: the run never reached it")

    stopped = stop_run(cushioned_leaflet(), shop, 17m, options: "--quiet")
    expect stopped.exit_code == 130 and stopped.stderr == ""
  })
}

// The sheets that a flawless run takes at a stage, of its first section or of sets, by its report.
fn reported_intake(report_text: Str, stage: Stage) -> Int {
  row = report_text.lines().first_where(line => line.starts_with("part 0")) else panic("no row")
  [_, used, bound, printing, _, binding, flat, _] =
    row["part 0".size..].words().filter_map(word => word.to_int()) else panic("a row is short")
  match stage {
    :press => used
    :folder => used - printing - flat
    :binder => bound + binding
  }
}

test "a jam gets a warning just when the report is the same without it" (
  small: SmallJob,
  stage: Stage,
  offset: Few,
  length: Few,
  is_near_end: Bool,
) with scenarios {
  sim.set_max_delay(0ms)
  job = Job { ..small.job(), scrap_percent: none }
  with_tool(() => {
    without = run_in(job, flawless_shop(), "--speed 1 --quiet")

    // The jam is near the end of the setup sheets, or near the last sheet.
    at = offset + if is_near_end { max(reported_intake(without.stdout, stage) - 2, 1) } else { 1 }
    section: Text? = if stage is :binder { none } else { "part 0" }
    jam = Jam { stage, section, at, spoils: 1 + length }
    ran = run_in(job, flawless_shop([jam]), "--speed 1 --quiet")

    terms = [job.press, job.folder, job.binder][Int(stage)]
    expect ran.stderr
      == if ran.stdout != without.stdout {
        ""
      } else if at + length <= terms.setup_sheets {
        warning("jam 1 did nothing: it ends within the setup sheets")
      } else {
        warning("jam 1 did nothing: the run never reached it")
      }
  })
}
