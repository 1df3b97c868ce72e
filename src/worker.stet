// Runs an order, with a task for each machine. The tasks share one Floor.
import tasks
import ./estimate { Estimate }
import ./floor { Batch, Floor, Machine, Reorder, Step }
import ./job { Job, Stage }
import ./machines { Machines }
import ./outcome { Outcome }
import ./waste { Rates }

pub type Event = set_up(Machine, Step) | acted_on(Machine, Batch, spoiled: Int, Actions)

// What a count led to. `scrapped` leaves out the sheets that the machine spoiled. The rates come
// with the top-ups that they sized, since the next count may change them.
pub data Actions { scrapped: Int, rates: Rates, reorders: List<Reorder> }

// Hears of the events that cost money, as they happen.
pub port Progress {
  note(event: Event)
}

const counted = tasks.Notify.new()

// Each machine waits on a key of its own, so that a count can leave the idle ones asleep.
fn key_for(machine: Machine) -> tasks.Notify {
  counted.derive(machine.number * Stage.all.size + Int(machine.stage))
}

fn wake(crew: [Machine]) {
  for machine in crew { key_for(machine).wake_all() }
}

shared port Dispatch = Dispatcher { assign, put_back, record, finish_batch, outcome }

type Dispatcher { floor: Floor }
type Assignment = run(Batch) | go_home

// Returns none if the machine has to wait for another's count.
fn Dispatcher.assign(edit self, machine: Machine) -> Assignment? {
  if @floor.start_batch(machine) is some(batch) { return :run(batch) }
  if not @floor.is_over() { return none }

  // No count wakes a machine that has no work, so the others have to be told.
  wake(@floor.machines())
  :go_home
}

fn Dispatcher.put_back(edit self, step: Step) { @floor.put_back(step) }

fn Dispatcher.record(edit self, step: Step, spoiled: Int) -> Actions {
  scrapped = @floor.sheets_to_scrap(step, spoiled)
  reorders = @floor.record(step, spoiled)
  wake(@floor.machines_needed())
  Actions { scrapped, rates: @floor.rates(), reorders }
}

fn Dispatcher.finish_batch(edit self, step: Step, spoiled: Int) -> Actions {
  scrapped = @floor.sheets_to_scrap(step, spoiled)
  @floor.finish_batch(step, spoiled)
  Actions { scrapped, rates: @floor.rates(), reorders: [] }
}

fn Dispatcher.outcome(self, was_stopped: Bool) -> Outcome { outcome.of(@floor, was_stopped) }

// If it's canceled, it stops the machines, and still accounts for every sheet.
pub fn run(job: Job, estimated: Estimate) -> Outcome {
  floor = Floor.new(job, estimated.quantities.to_print)
  crew = floor.machines()
  with Dispatch = Dispatcher { floor } {
    tasks.each_index(crew.size, at => operate(crew[at]))
    Dispatch.outcome(was_stopped: tasks.is_canceled())
  }
}

// Sheets that nobody has counted can't be trusted to be good.
spec fn loss(batch: Batch, answer: Machines.run) -> Int {
  if answer is :counted(spoiled) { spoiled } else { batch.feed.sheets }
}

fn operate(machine: Machine) {
  // A batch that follows a setup is run if the setup ended, and is otherwise put back.
  claim before Machines.run(batch) {
    not batch.feed.begins_with_setup or last Machines.set_up(batch.step) returned :ready
  }

  claim before Dispatch.put_back(step) {
    last Machines.set_up(step) returned answer and answer is not :ready
  }

  claim if succeeds {
    Dispatch.put_back.calls.size == Machines.set_up.calls.count(call => call.result is not :ready)
  }

  // Each batch that's run is counted once, with what its machine answered.
  claim before Dispatch.record(step, spoiled) {
    last Machines.run(batch) returned answer
      and step == batch.step
      and spoiled == loss(batch, answer)
  }

  claim before Dispatch.finish_batch(step, spoiled) {
    last Machines.run(batch) returned answer
      and step == batch.step
      and spoiled == loss(batch, answer)
  }

  claim if succeeds {
    Machines.run.calls.size == Dispatch.record.calls.size + Dispatch.finish_batch.calls.size
  }

  while key_for(machine).wait_for_item(() => Dispatch.assign(machine)) is :ok(:run(batch)) {
    if batch.feed.begins_with_setup {
      Progress.note(:set_up(machine, batch.step))
      if Machines.set_up(batch.step) is not :ready {
        Dispatch.put_back(batch.step)
        continue
      }
    }

    spoiled = match Machines.run(batch) {
      :counted(count) => count
      :interrupted | :timed_out | :canceled | :malformed => batch.feed.sheets
    }

    is_stopping = tasks.is_canceled()
    actions = if is_stopping {
      Dispatch.finish_batch(batch.step, spoiled)
    } else {
      Dispatch.record(batch.step, spoiled)
    }

    if actions.scrapped > 0 or not actions.reorders.is_empty() {
      Progress.note(:acted_on(machine, batch, spoiled, actions))
    }

    if is_stopping { return }
  }
}
