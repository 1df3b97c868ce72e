// Stand-in machines, which take time and spoil sheets as a shop file describes. The worker never
// sees that file, and learns of the real waste only from their counts.
import json { Json }
import random
import tasks
import ./floor { Batch, Step }
import ./job { Job, Name, Percent, Quantity, Stage, whole }
import ./machines { Machines }
import ./station { Feed }

pub type Waste = Percent where 0 <= it <= 100
pub type Minutes = Int where 0 <= it <= 100_000_000

// Each batch loses a share of its sheets that's drawn from the range.
pub data Behavior {
  setup_minutes: Minutes,
  sheets_per_hour: Quantity,
  min_waste_percent: Waste,
  max_waste_percent: Waste,
} where min_waste_percent <= max_waste_percent, "min_waste_percent is above max_waste_percent"

// A shop's jam spoils a stretch of sheets, from the `at`th that's fed into a stage. It's not what
// waste.stet calls a jam, which is any badly spoiled batch, whatever the cause. One of these can
// make several such batches, or be too small to make one.
pub data Jam { stage: Stage, section: Name? = none, at: Quantity, spoils: Quantity }
  where (section is none) == (stage is :binder), "a jam names a section unless it's in the binder"

pub data Shop { press: Behavior, folder: Behavior, binder: Behavior, jams: List<Jam> = [] }

pub Shop is Json

// The positions from `start` up to but not including `end`, where the first sheet is at 0.
data Stretch { start: Int, end: Int }

pub type StandIns {
  shop: Shop,
  jams: Map<Step, List<Stretch>>,  // Each list is in order of `start`.
  seed: Int,
  speed: Quantity,
}

pub data UnknownSection { name: Text }

// The machines run `speed` times as fast as real ones.
pub fn StandIns.new(job: Job, shop: Shop, seed: Int, speed: Quantity) -> StandIns {
  positions = job.section_positions()
  var jams = Map<Step, List<Stretch>>()

  // jammed_sheets needs them in this order, to find where they overlap in one pass.
  for jam in shop.jams.sorted_by(jam => jam.at) {
    stretch = Stretch { start: jam.at - 1, end: jam.at - 1 + jam.spoils }
    jams.get_or_insert(jam.step(positions), []).push(stretch)
  }

  StandIns { shop, jams, seed, speed }
}

// The step whose sheets it spoils, given the job's `section_positions`.
pub fn Jam.step(self, positions: Map<Text, Int>) -> Step {
  name = @section else return :bind
  at = positions.get(name) else fail UnknownSection { name }
  if @stage is :press { :print(at) } else { :fold(at) }
}

pub StandIns is Machines {
  fn set_up(self, step: Step) -> Machines.set_up {
    time = @setup_time(step)
    if time == 0s or tasks.sleep(time) is :woke { :ready } else { :interrupted }
  }

  fn run(self, batch: Batch) -> Machines.run {
    if tasks.sleep(@running_time(batch)) is not :woke { return :interrupted }
    :counted(@spoiled_in(batch))
  }
}

fn StandIns.behavior(self, step: Step) -> Behavior {
  match step {
    :print(_) => @shop.press
    :fold(_) => @shop.folder
    :bind => @shop.binder
  }
}

fn StandIns.setup_time(self, step: Step) -> Duration { 1m * @behavior(step).setup_minutes / @speed }

fn StandIns.running_time(self, batch: Batch) -> Duration {
  1h * batch.feed.sheets / @behavior(batch.step).sheets_per_hour / @speed
}

fn StandIns.spoiled_in(self, batch: Batch) -> Int {
  claim 0 <= result <= batch.feed.sheets

  // Apart from jams, it's within the shop's range once each end is rounded outward to a whole
  // sheet.
  claim result >= batch.feed.sheets * @behavior(batch.step).min_waste_percent.units / whole
  claim if not @jams.has(batch.step) {
    result <= (batch.feed.sheets * @behavior(batch.step).max_waste_percent.units).ceil_div(whole)
  }

  jammed = if @jams.get(batch.step) is some(jams) { jammed_sheets(jams, batch.feed) } else { 0 }

  // Each batch has a generator of its own, so its luck doesn't depend on the other machines.
  var rng = random.stream(@seed, batch.feed.after * streams_per_sheet + stream_of(batch.step))
  behavior = @behavior(batch.step)
  rate = rng.between(behavior.min_waste_percent.units, behavior.max_waste_percent.units)

  // Rounding up or down by chance keeps the rate true of small batches too.
  jammed + ((batch.feed.sheets - jammed) * rate + rng.below(whole)) / whole
}

const streams_per_sheet = 2 * job.max_sections + 1

fn stream_of(step: Step) -> Int {
  match step {
    :bind => 0
    :print(section) => 2 * section + 1
    :fold(section) => 2 * section + 2
  }
}

// A sheet that's in several jams is counted once.
fn jammed_sheets(jams: [Stretch], feed: Feed) -> Int {
  claim 0 <= result <= feed.sheets

  var jammed = 0, counted_to = feed.after
  for jam in jams {
    start = max(jam.start, counted_to)
    end = min(jam.end, feed.after + feed.sheets)
    if start < end {
      jammed += end - start
      counted_to = end
    }
  }

  jammed
}
