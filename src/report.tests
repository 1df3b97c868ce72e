import tasks
import ./machines { Machines }
import ./samples { SmallJob, wasting }
import ./stand_ins { Shop, StandIns }
import ./worker

// The numbers in the first row with this label, as they're printed.
fn printed_counts(text: Str, label: Str) -> List<Int> {
  row = text.lines().first_where(line => line.starts_with(label)) else panic("no row for {label}")
  row[label.size..].words().filter_map(word => word.replace(",", "").to_int())
}

fn counts_of(tally: Tally) -> List<Int> {
  [
    tally.used,
    tally.bound,
    tally.spoiled_printing,
    tally.spoiled_folding,
    tally.spoiled_binding,
    tally.left_flat,
    tally.left_folded,
  ]
}

test "whenever a run ends, the printed rows are its tallies, and add up across and down" (
  small: SmallJob,
  seed: Int,
  minutes: u8,
) {
  job = small.job()
  estimated = estimate.of(job)
  shop = Shop { press: wasting(0, 60), folder: wasting(0, 60), binder: wasting(0, 60) }
  with Machines = StandIns.new(job, shop, seed, 1) {
    ran = tasks.limit_waits(1m * Int(minutes), () => worker.run(job, estimated))
    printed = outcome_text(job, estimated, ran)
    rows = job.sections.map(section => printed_counts(printed, section.name))
    expect rows == ran.tallies.map(tally => [estimated.quantities.to_print] + counts_of(tally))
    expect rows.all(row => row[1] == row[2..].sum())
    expect printed_counts(printed, "Total")
      == List.filled_by(8, column => rows.sum(row => row[column]))
  }
}
