// The presses, folders and binder, as the worker sees them.
import ./floor { Batch, Step }

pub port Machines {
  // Sets a machine up for a step. That spoils the setup sheets, even if it's interrupted.
  set_up(step: Step) within forever -> ready | interrupted

  // Runs a batch on a machine that's set up, and answers with how many sheets were spoiled.
  run(batch: Batch) within forever -> counted(spoiled: Int) | interrupted
    guarded claim if result is :counted(spoiled) { 0 <= spoiled <= batch.feed.sheets }
}
