// Runs an order, with a task for each machine. The tasks share one Floor.
import tasks
import ./estimate { Estimate }
import ./floor { Actions, Batch, Floor, Machine, Step }
import ./job { Job, Stage }
import ./machines { Machines }
import ./outcome { Outcome }

pub type Event = set_up(Machine, Step) | acted_on(Machine, Batch, spoiled: Int, Actions)

// Hears of the events that cost money, as they happen.
pub port Progress {
  note(event: Event)
}

const counted = tasks.Notify.new()

// Each machine waits on a key of its own, so that a count can leave the idle ones asleep.
fn key_for(machine: Machine) -> tasks.Notify {
  counted.derive(machine.number * Stage.all.size + Int(machine.stage))
}

fn wake(crew: [Machine]) {
  for machine in crew { key_for(machine).wake_all() }
}

shared port Dispatch = Dispatcher { assign, put_back, record, outcome }

type Dispatcher { floor: Floor }
type Assignment = run(Batch) | go_home

// Returns none if the machine has to wait for another's count.
fn Dispatcher.assign(edit self, machine: Machine) -> Assignment? {
  if @floor.start_batch(machine) is some(batch) { return :run(batch) }
  if not @floor.is_over() { return none }

  // No count wakes a machine that has no work, so the others have to be told.
  wake(@floor.machines())
  :go_home
}

fn Dispatcher.put_back(edit self, step: Step) { @floor.put_back(step) }

// A run that's stopping still takes the count, but orders nothing and calls no machine to work.
fn Dispatcher.record(edit self, step: Step, spoiled: Int, is_stopping: Bool) -> Actions {
  actions = @floor.record(step, spoiled, is_stopping)
  if not is_stopping { wake(@floor.machines_needed()) }
  actions
}

fn Dispatcher.outcome(self, was_stopped: Bool) -> Outcome { outcome.of(@floor, was_stopped) }

// If it's canceled, it stops the machines, and still accounts for every sheet.
pub fn run(job: Job, estimated: Estimate) -> Outcome {
  floor = Floor.new(job, estimated.quantities.to_print)
  crew = floor.machines()
  with Dispatch = Dispatcher { floor } {
    tasks.each_index(crew.size, at => operate(crew[at]))
    Dispatch.outcome(was_stopped: tasks.is_canceled())
  }
}

// The count that a machine's answer stands for. Sheets that nobody has counted can't be trusted to
// be good.
spec fn count_from(batch: Batch, answer: Machines.run) -> Int {
  if answer is :counted(spoiled) { spoiled } else { batch.feed.sheets }
}

fn operate(machine: Machine) {
  // A batch that follows a setup is run if the setup ended, and is otherwise put back.
  claim before Machines.run(batch) {
    not batch.feed.begins_with_setup or last Machines.set_up(batch.step) returned :ready
  }

  claim before Dispatch.put_back(step) {
    last Machines.set_up(step) returned answer and answer is not :ready
  }

  claim if succeeds {
    Dispatch.put_back.calls.size == Machines.set_up.calls.count(call => call.result is not :ready)
  }

  // Each batch that's run is counted once, with what its machine answered.
  claim before Dispatch.record(step, spoiled, _) {
    last Machines.run(batch) returned answer
      and step == batch.step
      and spoiled == count_from(batch, answer)
  }

  claim if succeeds { Machines.run.calls.size == Dispatch.record.calls.size }

  while key_for(machine).wait_for_item(() => Dispatch.assign(machine)) is :ok(:run(batch)) {
    if batch.feed.begins_with_setup {
      Progress.note(:set_up(machine, batch.step))
      if Machines.set_up(batch.step) is not :ready {
        Dispatch.put_back(batch.step)
        continue
      }
    }

    spoiled = match Machines.run(batch) {
      :counted(count) => count
      :interrupted | :timed_out | :canceled | :malformed => batch.feed.sheets
    }

    is_stopping = tasks.is_canceled()
    actions = Dispatch.record(batch.step, spoiled, is_stopping)
    if actions.scrapped > 0 or not actions.reorders.is_empty() {
      Progress.note(:acted_on(machine, batch, spoiled, actions))
    }

    if is_stopping { return }
  }
}
