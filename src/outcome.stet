// Accounts for a run once its machines have stopped.
import ./costs { Usage, Work }
import ./floor { Floor, Step }
import ./section { Section }
import ./station { Station }
import ./waste { WasteLog }

// Where one section's sheets went.
pub type Tally {
  pub readonly used: Int,
  pub readonly bound: Int,
  pub readonly spoiled_printing: Int,
  pub readonly spoiled_folding: Int,
  pub readonly spoiled_binding: Int,
  pub readonly left_flat: Int,
  pub readonly left_folded: Int,
}
  // Every sheet is bound, spoiled or left over.
  claim @used
    == @bound + @spoiled_printing + @spoiled_folding + @spoiled_binding + @left_flat + @left_folded
  claim @bound >= 0 and @left_flat >= 0 and @left_folded >= 0
  claim @spoiled_printing >= 0 and @spoiled_folding >= 0 and @spoiled_binding >= 0

pub type Ending = filled | out_of_paper | stopped

// `tallies` is in the order of the job's sections.
pub data Outcome {
  ending: Ending,
  finished: Int,
  tallies: List<Tally>,
  usage: Usage,
  waste_log: WasteLog?,
}

// The sheets that went into a machine for a step, counting setup sheets. The binder counts sets.
pub fn Outcome.sheets_taken(self, step: Step) -> Int {
  match step {
    :print(at) => @tallies[at].used
    :fold(at) => @tallies[at].used - @tallies[at].spoiled_printing - @tallies[at].left_flat
    :bind => @usage.binder.fed
  }
}

pub fn of(floor: Floor, was_stopped: Bool) -> Outcome {
  require floor.binder.running == 0
  require floor.sections.all(section => section.press.running == 0 and section.folder.running == 0)
  claim result.finished == floor.binder.good and result.tallies.size == floor.sections.size
  claim result.waste_log == floor.waste_log
  claim (result.ending is :filled) == (result.finished == floor.job.booklets)
  claim if result.ending is :out_of_paper { floor.is_over() and not was_stopped }
  claim if result.ending is :stopped { was_stopped or not floor.is_over() }

  // The sheets that are accounted for are the ones that went into a press, and that are paid for.
  claim every at, section in floor.sections {
    result.tallies[at].used == section.press.fed == result.usage.paper[at]
      and result.tallies[at].bound == result.finished <= section.folder.good
  }

  // Each column of a tally is that stage's own count.
  claim every at, section in floor.sections {
    tally = result.tallies[at]
    tally.spoiled_printing == section.press.spoiled
      and tally.spoiled_folding == section.folder.spoiled
      and tally.spoiled_binding == floor.binder.spoiled
      and tally.left_flat == section.press.good - section.folder.fed
  }

  // A sheet is bound or left over only if each stage that it went through counted it as good.
  claim every at, section in floor.sections {
    tally = result.tallies[at]
    tally.bound + tally.left_folded <= section.folder.good
      and tally.bound + tally.left_folded + tally.left_flat <= section.press.good
  }

  // The setups and the work that are paid for are the ones that were counted.
  claim result.usage.press.setups == floor.sections.sum(section => section.press.setups)
  claim result.usage.press.fed == floor.sections.sum(section => section.press.fed)
  claim result.usage.folder.setups == floor.sections.sum(section => section.folder.setups)
  claim result.usage.folder.fed == floor.sections.sum(section => section.folder.fed)
  claim result.usage.binder == Work { setups: floor.binder.setups, fed: floor.binder.fed }

  usage = Usage {
    paper: floor.sections.map(section => section.press.fed),
    press: work_of(floor.sections.map(section => section.press)),
    folder: work_of(floor.sections.map(section => section.folder)),
    binder: work_of([floor.binder]),
  }

  tallies = floor.sections.map(section => tally(section, floor.binder))
  ending = ending_of(floor, was_stopped)
  Outcome { ending, finished: floor.binder.good, tallies, usage, waste_log: floor.waste_log }
}

// A stop writes off the batches that were running. That can use up the paper, but isn't the reason.
fn ending_of(floor: Floor, was_stopped: Bool) -> Ending {
  if floor.binder.good == floor.job.booklets { return :filled }
  if floor.is_over() and not was_stopped { :out_of_paper } else { :stopped }
}

fn tally(section: Section, binder: Station) -> Tally {
  require section.press.running == 0 and section.folder.running == 0 and binder.running == 0
  require binder.fed <= section.folder.good

  Tally {
    used: section.press.fed,
    bound: binder.good,
    spoiled_printing: section.press.spoiled,
    spoiled_folding: section.folder.spoiled,
    spoiled_binding: binder.spoiled,
    left_flat: section.unfolded(),
    left_folded: section.folder.good - binder.fed,
  }
}

fn work_of(stations: [Station]) -> Work {
  Work {
    setups: stations.sum(station => station.setups),
    fed: stations.sum(station => station.fed),
  }
}
