// Runs the real main on a simulated machine. The tests here are of bad input and the options. Those
// of what the commands print are in end_to_end/, and share the helpers at the top of this file.
import tasks
import unix
import server/scenarios { CommandResult, run_command, start_command, write_file }
import ./samples {
  cushioned_leaflet, example_job, flawless_shop, jamming_shop, leaflet, steady_shop, wasting,
}
import ./stand_ins { Behavior, Jam }

// Runs a scene on a machine that has the tool, and no files.
pub fn with_tool(scene: fn()) { scenarios.run(main, autostart: false, scene) }

fn write_inputs(job: Job, shop: Shop) {
  write_file("job", json.encode(job))
  write_file("shop", json.encode(shop))
}

pub fn run_estimate(job: Job) -> CommandResult {
  write_file("job", json.encode(job))
  run_command("estimate job")
}

pub fn run_in(job: Job, shop: Shop, options: Str = "") -> CommandResult {
  write_inputs(job, shop)
  run_command("run job shop {options}")
}

// Runs a job at real speed, and sends it a signal after `time`. It then has a second to end.
pub fn stop_run(
  job: Job,
  shop: Shop,
  time: Duration,
  signal: unix.SignalKind = :int,
  options: Str = "",
) -> CommandResult {
  write_inputs(job, shop)
  process = start_command("run job shop --speed 1 {options}")
  _ = tasks.sleep(time)
  process.signal(signal)
  exit_code = process.wait_for_exit(1s) else panic("the run didn't stop")
  CommandResult { exit_code, stdout: process.stdout(), stderr: process.stderr() }
}

// Checks a run's whole report, and that its progress has these lines together. It may forecast
// only if they do.
pub fn expect_run(job: Job, shop: Shop, report_text: Str, exit_code: Int = 0, progress: Str = "") {
  with_tool(() => {
    ran = run_in(job, shop, "--speed 60")
    expect ran.stdout == report_text and ran.exit_code == exit_code
    expect ran.stderr.contains(progress)
    expect ran.stderr.contains("forecasting") == progress.contains("forecasting")
  })
}

fn refusal(message: Str) -> CommandResult {
  CommandResult { exit_code: 2, stderr: "printrun: {message}\n" }
}

// Estimates the leaflet, with some of its JSON replaced.
fn estimate_changed(from: Str, to: Str) -> CommandResult {
  write_file("changed", json.encode(leaflet()).replace(from, to))
  run_command("estimate changed")
}

test "a job that makes no sense is refused" with scenarios {
  with_tool(() => {
    expect run_command("estimate x") == refusal(`"x": no such file or folder`)
    expect estimate_changed("900", "0") == refusal(`changed: "booklets": must be 1 to 100000000`)
    expect estimate_changed("20.00", "100")
      == refusal(`changed: "press.waste_percent": must be 0 to 99`)
    expect estimate_changed(`"title"`, `"learning":{"jam_percent":99.01},"title"`)
      == refusal(`changed: "learning.jam_percent": must be 0 to 99`)
    expect estimate_changed(`"title"`, `"scrap_percent":99.01,"title"`)
      == refusal(`changed: "scrap_percent": must be 0 to 99`)
    expect estimate_changed("5000", "1349")
      == refusal("cover needs 1,350 sheets, but its stock is 1,349")
    expect estimate_changed("cover", "text") == refusal("changed: two sections have the same name")
    expect estimate_changed("cover", `a\nb`)
      == refusal(`changed: "sections[0].name": must be one line of text that isn't blank`)
    expect estimate_changed("title", "titel")
      == refusal("changed: line 1: titel isn't allowed here. Did you mean title?")
  })
}

test "a job is refused if any section is one sheet short" with scenarios {
  var job = example_job("One sheet short", 200, ["cover", "text"], stock: 235)
  job.sections[1].stock = 234
  with_tool(() => {
    expect run_estimate(job) == refusal("text needs 235 sheets, but its stock is 234")
  })
}

// Runs the leaflet in a shop that's given as JSON.
fn run_in_json(shop: Str) -> CommandResult {
  write_file("job", json.encode(leaflet()))
  write_file("shop", shop)
  run_command("run job shop")
}

test "a shop that makes no sense is refused" with scenarios {
  with_tool(() => {
    jam = Jam { stage: :press, section: "index", at: 1, spoils: 1 }
    shop = json.encode(steady_shop([jam]))
    expect run_in_json(shop) == refusal("shop: a jam is in index, but the job has no such section")
    expect run_in_json(shop.replace(`"stage":"press"`, `"stage":"binder"`))
      == refusal(`shop: "jams[0]": a jam names a section unless it's in the binder`)
    expect run_in_json(shop.replace(`"section":"index",`, ""))
      == refusal(`shop: "jams[0]": a jam names a section unless it's in the binder`)
    expect run_in_json(shop.replace(`"min_waste_percent":20`, `"min_waste_percent":21`))
      == refusal(`shop: "press": min_waste_percent is above max_waste_percent`)
  })
}

test "a jam in a section that the job lacks is refused, and the earliest is named" with scenarios {
  job = example_job("No such section", 200)
  jam = Jam { stage: :press, section: "index", at: 21, spoils: 5 }
  expected = refusal("shop: a jam is in index, but the job has no such section")
  with_tool(() => {
    expect run_in(job, flawless_shop([jam])) == expected
    expect run_in(job, flawless_shop([Jam { ..jam, section: "insert", at: 22 }, jam])) == expected
  })
}

test "a command that's refused gives just its refusal" with scenarios {
  with_tool(() => {
    write_file("job", json.encode(Job { ..leaflet(), scrap_percent: 10 }))
    expect run_command("run job x") == refusal(`"x": no such file or folder`)
    expect run_estimate(Job { ..leaflet(stock: 1349), scrap_percent: 10 })
      == refusal("cover needs 1,350 sheets, but its stock is 1,349")
  })
}

test "a wrong option and a lost report have exit codes of their own" with scenarios {
  with_tool(() => {
    write_inputs(cushioned_leaflet(), jamming_shop())
    expect run_command("run job shop --speed 0").exit_code == 2
    process = start_command("run job shop")
    process.close_output()
    expect process.wait_for_exit(1m) == 3
  })
}

test "the seed picks the waste, and is 1 by default" with scenarios {
  job = cushioned_leaflet()
  shop = Shop { press: wasting(10, 40), folder: wasting(0, 9), binder: wasting(0, 9) }
  with_tool(() => {
    reports = ["1", "2", "-1"].map(seed => run_in(job, shop, "--speed 1 --seed={seed}").stdout)
    expect Set.of(reports).size == 3
    expect run_in(job, shop, "--speed 1 --seed 2").stdout == reports[1]
    expect run_in(job, shop, "--speed 1").stdout == reports[0]
  })
}

fn time_to_run(shop: Shop, options: Str) -> Duration {
  start = Clock.monotonic()
  expect run_in(cushioned_leaflet(), shop, options).exit_code == 0
  Clock.monotonic() - start
}

test "the machines run an hour's work in a second, unless a speed is given" with scenarios {
  with_tool(() => {
    // Three setups of an hour each follow one another, and the sheets themselves take no time.
    quick = Behavior { ..wasting(0, 0), setup_minutes: 60, sheets_per_hour: 100_000_000 }
    shop = Shop { press: quick, folder: quick, binder: quick }
    expect time_to_run(shop, "").seconds() == 3
    expect time_to_run(shop, "--speed 60").seconds() == 180
  })
}
