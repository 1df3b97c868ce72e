// The presses, folders and binder, as the worker sees them.
import ./floor { Batch }

pub port Machines {
  // Runs a batch, after its setup if it has one, and answers with how many sheets were spoiled.
  run(batch: Batch) within forever -> counted(spoiled: Int) | interrupted
    guarded claim if result is :counted(spoiled) { 0 <= spoiled <= batch.feed.sheets }
}
