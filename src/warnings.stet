// Points out the settings in a job or a shop that don't do what they seem to.
import ./job { Job, Stage }
import ./outcome { Outcome }
import ./report { percent }
import ./stand_ins { Shop }

// Returns a warning for each stage that keeps some batches that lose more than `scrap_percent`.
pub fn about_scrap(job: Job) -> List<Text> {
  scrap_percent = job.scrap_percent else return []
  Stage.all.filter_map(stage => {
    allowed = job.terms(stage).waste_percent
    if allowed <= scrap_percent { return none }
    "scrap_percent acts as {percent(allowed)} for {stage.work}, its allowance"
  })
}

// Returns a warning for each of the shop's jams that was out of a run's reach. One that fell within
// a later setup did nothing either, but isn't found.
pub fn about_jams(job: Job, shop: Shop, outcome: Outcome) -> List<Text> {
  positions = job.section_positions()
  var warnings = List<Text>()
  for at, jam in shop.jams {
    step = jam.step(positions) catch _ { panic("a shop's jams are checked before its run") }
    last_sheet = jam.at + jam.spoils - 1
    if last_sheet <= job.terms(jam.stage).setup_sheets {
      warnings.push("jam {at + 1} did nothing: it ends within the setup sheets")
    } else if jam.at > outcome.sheets_taken(step) {
      warnings.push("jam {at + 1} did nothing: the run never reached it")
    }
  }

  warnings
}
