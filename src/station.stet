// The count of one section at one stage, or of whole sets at the binder.
import ./job { Quantity, Sheets, Terms }

pub type Station {
  pub readonly fed: Int = 0,
  pub readonly running: Int = 0,  // These are in the machine, and haven't been counted yet.
  pub readonly spoiled: Int = 0,
  pub readonly good: Int = 0,
  pub readonly setups: Int = 0,
  pub readonly machine: Int? = none,  // The number of the machine that's set up for this work.
}
  claim @fed == @running + @spoiled + @good
  claim @running >= 0 and @spoiled >= 0 and @good >= 0
  claim if @machine is none { @running == 0 }

// The sheets that go into a machine between two counts. They follow the `after` sheets that this
// station has already taken, including those that a setup has just spoiled.
pub data Feed { after: Int, sheets: Sheets, begins_with_setup: Bool }

pub fn Station.new() -> Station { Station {} }

pub fn Station.needs_setup(self) -> Bool { @machine is none }

// How many of the `waiting` sheets would be left to run after any setup that's due.
pub fn Station.runnable(self, terms: Terms, waiting: Int) -> Int {
  max(if @needs_setup() { waiting - terms.setup_sheets } else { waiting }, 0)
}

// Whether a batch of the `waiting` sheets could start now, given a machine.
pub fn Station.has_batch(self, terms: Terms, waiting: Int) -> Bool {
  @running == 0 and @runnable(terms, waiting) > 0
}

// Feeds up to `limit` of the `waiting` sheets to a machine, and first sets it up if need be.
// Returns none if the work belongs to another machine, is already running, or would have nothing to
// run.
pub fn Station.start(
  edit self,
  terms: Terms,
  machine: Int,
  waiting: Int,
  limit: Quantity,
) -> Feed? {
  claim old @fed <= @fed <= old @fed + max(waiting, 0)
  claim @good == old @good
  claim if result is some(feed) {
    1 <= feed.sheets <= limit
      and feed.sheets == @running
      and @setups == old @setups + if feed.begins_with_setup { 1 } else { 0 }
  } else {
    self == old self
  }

  is_taken = @machine is some(holder) and holder != machine
  sheets = min(@runnable(terms, waiting), limit)
  if is_taken or @running > 0 or sheets == 0 { return none }

  begins_with_setup = @needs_setup()
  if begins_with_setup {
    @machine = machine
    @setups += 1
    @fed += terms.setup_sheets
    @spoiled += terms.setup_sheets
  }

  feed = Feed { after: @fed, sheets, begins_with_setup }
  @fed += sheets
  @running = sheets
  feed
}

// Takes the count of the sheets that were running.
pub fn Station.finish(edit self, spoiled: Int) {
  require 0 <= spoiled <= @running
  claim @spoiled == old @spoiled + spoiled
  claim @good == old @good + old @running - spoiled

  @spoiled += spoiled
  @good += @running - spoiled
  @running = 0
}

// Takes back the sheets of a batch that never began. They're waiting again, and its setup stands.
pub fn Station.put_back(edit self) {
  claim self == Station { ..old self, fed: old @fed - old @running, running: 0 }

  @fed -= @running
  @running = 0
}

// Frees the machine for other work. Any more work here then takes another setup.
pub fn Station.release(edit self) {
  require @running == 0

  @machine = none
}
