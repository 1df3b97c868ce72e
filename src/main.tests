// These tests run the real main on a simulated machine.
import json
import server/scenarios { CommandResult, run_command, write_file }
import ./samples { leaflet }

fn with_tool(scene: fn()) {
  scenarios.run(main, autostart: false, files: [("job", json.encode(leaflet()))], scene)
}

test "estimate prints the starting quantities and the cost" with scenarios {
  with_tool(() => {
    expected = """
      Leaflet: 900 booklets of 2 sections

      Sheets of each section  Start with
      Printing                     1,350
      Folding                      1,000
      Binding                        910

      Cost           Estimate
      Paper            202.50
      Press setups      80.00
      Printing          27.00
      Folder setups     80.00
      Folding           20.00
      Binder setup      40.00
      Binding            9.10
      Total            458.60

      """
    expect run_command("estimate job") == CommandResult { stdout: expected }
  })
}

fn refusal(message: Str) -> CommandResult {
  CommandResult { exit_code: 2, stderr: "printrun: {message}\n" }
}

// Estimates the leaflet, with some of its JSON replaced.
fn estimate_changed(from: Str, to: Str) -> CommandResult {
  write_file("changed", json.encode(leaflet()).replace(from, to))
  run_command("estimate changed")
}

test "a job that makes no sense is refused" with scenarios {
  with_tool(() => {
    expect run_command("estimate x") == refusal(`"x": no such file or folder`)
    expect estimate_changed("900", "0") == refusal(`changed: "booklets": must be 1 to 100000000`)
    expect estimate_changed("20.00", "100")
      == refusal(`changed: "press.waste_percent": must be 0 to 99`)
    expect estimate_changed("5000", "1349")
      == refusal("cover needs 1,350 sheets, but its stock is 1,349")
    expect estimate_changed("cover", "text") == refusal("changed: two sections have the same name")
    expect estimate_changed("cover", `a\nb`)
      == refusal(`changed: "sections[0].name": must be one line of text that isn't blank`)
    expect estimate_changed("title", "titel")
      == refusal("changed: line 1: titel isn't allowed here. Did you mean title?")
  })
}
