# Notes

## Open questions
- **When should the worker give up?** The spec sets no limit on top-ups, so a machine that spoils
  everything would be fed forever. For now each section of a job says how much paper is in stock,
  and the run ends short once that paper can't make another booklet.
- **Will a customer take a few copies under or over?** The trade often allows it, but the spec
  doesn't say so. For now the order is exact, even if the last booklet costs another setup.
- **Should the worker learn from the waste that it sees?** For now it forecasts the rest of a run at
  the job's allowances, so one jam doesn't inflate every later top-up. But if waste stays above the
  allowances, a section may take several setups. A larger cushion makes that rarer. At twice its
  allowances, the catalogue in examples/ takes two reruns of each section and costs 36% more.
- **Should work be cut short once the order can't be filled?** If one section runs out of paper, the
  others' extra sheets are of no use unless more paper arrives. For now only a rerun that's waiting
  for a press is canceled. First runs, and any run that's on a press, are still printed in full
  unless the binding ends first, and printed sheets are still folded, even if that takes another
  folder setup. Stopping those too would cost less, but leave less to finish the order with later.

## Rules that must always hold
1. There are never more finished booklets than good copies of the scarcest section.
2. One shortage is never ordered twice: a top-up takes account of every sheet in progress.
3. Every sheet ends up counted as bound, spoiled or left over.
4. If waste stays within the allowances, the starting quantities are enough. If every batch is
   within its own allowance, nothing is topped up. That goes by the sheets counted, with no rounding
   up: 3% of 250 allows 7. A stand-in that's set to 3% spoils 7 or 8, so it doesn't always stay
   within 3%.
5. Nobody pays for another setup while the run is still on the press, or while the sheets in
   progress could still make the count.
6. The customer gets exactly the booklets ordered, unless the paper runs out or the run is stopped.

## Other rules
- A job is refused if a section's stock is below its starting quantity.
- A run that's on a press, or waiting for one, is extended as soon as the forecast falls short.
- If one section lacks the paper for the order, the others are topped up only to the most that it
  could still make, plus the cushion.
- A rerun that's waiting for a press is canceled, and not billed, once the sheets that its section
  already has could make the count. That happens when another section runs short of paper. If more
  of those sheets are then spoiled, a new rerun is ordered.
 sections in the job's order. A press keeps its section until the run ends, and
  a folder until no more of it is coming. The binder is set up once.
- A setup always spoils exactly its `setup_sheets`. Only the running waste varies.
- No batch starts once the order is filled. Paper that never went into a press stays in stock, and
  is neither paid for nor left over.
- A booklet that's spoiled in binding spoils one sheet of every section.
- A batch that's interrupted, or whose count never comes, is counted as spoiled. A run that's
  stopped short says that it was stopped, even if those batches had the last of the paper.
- If nobody reads the progress lines, the run waits for them. A stop then takes five seconds, drops
  the lines that don't fit, and still reports.
- Each section's paper, and each other line of the bill, is rounded to a cent, with halves going up.
- So that totals can't overflow, a job has at most 1,000 sections, counts go up to 100,000,000,
  prices to 100,000 and allowances to 99%. Prices and percentages have at most two decimal places.
