// What the `estimate` command prints.
import json
import server/scenarios { CommandResult, run_command, write_file }
import ../job { Job, Learning }
import ../main { run_estimate, with_tool }
import ../samples { cushioned_leaflet, example_job, leaflet }

test "estimate prints the starting quantities and the cost" with scenarios {
  with_tool(() => {
    expected = """
      Leaflet: 900 booklets of 2 sections

      Sheets of each section  Start with
      Printing                     1,350
      Folding                      1,000
      Binding                        910

      Cost           Estimate
      Paper            202.50
      Press setups      80.00
      Printing          27.00
      Folder setups     80.00
      Folding           20.00
      Binder setup      40.00
      Binding            9.10
      Total            458.60

      """
    expect run_estimate(cushioned_leaflet()) == CommandResult { stdout: expected }
  })
}

test "learning doesn't change the estimate" with scenarios {
  with_tool(() => {
    expect run_estimate(Job { ..leaflet(), learning: Learning { after: 1 } })
      == run_estimate(cushioned_leaflet())
  })
}

test "scrap_percent doesn't change the estimate" with scenarios {
  var job = Job { ..example_job("Same estimate", 1000, ["cover", "text"]), scrap_percent: 99 }
  job.press.waste_percent = 3
  job.folder.waste_percent = 2
  expected = """
    Same estimate: 1,000 booklets of 2 sections

    Sheets of each section  Start with
    Printing                     1,089
    Folding                      1,036
    Binding                      1,005

    Cost           Estimate
    Paper            217.80
    Press setups     160.00
    Printing          43.56
    Folder setups     50.00
    Folding           20.72
    Binder setup      40.00
    Binding           30.15
    Total            562.23

    """
  with_tool(() => {
    expect run_estimate(job) == CommandResult { stdout: expected }
  })
}

test "half a cent is rounded up for each section's paper, and a price may be quoted"
    with scenarios {
  var job = example_job("Half a cent", 15, ["cover", "text"], stock: 50)
  for edit section in job.sections { section.paper_per_thousand = 62.5 }
  job.folder.cost_per_thousand = 7.5
  job.binder.cost_per_thousand = 30.2
  quoted = json.encode(job).replace("62.50", `"62.50"`)
  expect quoted.contains(`"paper_per_thousand":"62.50"`)
  expected = """
    Half a cent: 15 booklets of 2 sections

    Sheets of each section  Start with
    Printing                        50
    Folding                         30
    Binding                         20

    Cost           Estimate
    Paper              6.26
    Press setups     160.00
    Printing           2.00
    Folder setups     50.00
    Folding            0.45
    Binder setup      40.00
    Binding            0.60
    Total            259.31

    """
  with_tool(() => {
    write_file("job", quoted)
    expect run_command("estimate job") == CommandResult { stdout: expected }
  })
}
