# Notes

## Rules that must always hold
1. There are never more finished booklets than good copies of the scarcest section.
2. One shortage is never ordered twice: a top-up takes account of every sheet in progress. Each is
   the fewest sheets that cover the shortage and the cushion at the forecast rates, as far as the
   paper goes.
3. Every sheet ends up counted as bound, spoiled or left over. One that never went into a machine
   isn't spoiled or billed there.
4. If waste stays within the allowances, the starting quantities are enough. If every batch is
   within its own allowance, nothing is topped up. That goes by the sheets counted, with no rounding
   up: 3% of 250 allows 7. A stand-in that's set to 3% spoils 7 or 8, so it doesn't always stay
   within 3%.
5. Nobody pays for another setup while the run is still on the press, or while the sheets in
   progress could still make the count.
6. The customer gets exactly the booklets ordered, unless the paper runs out or the run is stopped.
7. A jam never changes a forecast rate. No rate is below its stage's allowance, or above the greater
   of that and `jam_percent`.
8. Only a job with `scrap_percent` scraps a batch. All that batch's sheets then count as spoiled at
   that stage, and none is bound or left over.
9. A stage's loss with jams included accounts for every sheet that it spoiled outside setups.

## Other rules

### Input
- So that totals can't overflow, a job has at most 1,000 sections, counts go up to 100,000,000,
  prices to 100,000 and allowances to 99%. Prices and percentages have at most two decimal places.
- A price or percentage may be quoted, as in `"jam_percent": "20"`. `null` is bad input for
  `learning` and `scrap_percent`.

### Machines
- Free machines take sections in the job's order, and of several that are waiting, the one with the
  lowest number is called first. A press keeps its section until the run ends, and a folder until no
  more of it is coming.
- A setup always spoils exactly its `setup_sheets`. Only the running waste varies.
- No machine is given more work once the order is filled, but a setup that's under way is still
  followed by its batch. Paper that never went into a press stays in stock, and isn't left over.
- A batch whose count comes as the run is stopped, or once it's over, can still be scrapped. One
  that's written off is always a jam.

### Top-ups
- A run that's waiting for a press is extended just as one that's on a press is.
- The forecast rates size a rerun, but have no say in whether it's paid for or canceled, or in when
  the paper has run out.
- Even a count that spoils nothing can lead to a top-up, by bringing its stage to `after` sheets.
- When one section runs short of paper, another's rerun that's waiting for a press is canceled, and
  not billed, if the sheets that it already has could make the target. If more of those are then
  spoiled, a new rerun is ordered.
- No other work is cut short when the order can't be filled. First runs, and any run that's on a
  press, are printed in full unless the binding ends first. Printed sheets are still folded, even if
  that takes another folder setup.

### Output
- A count gets a progress line only if it scraps, orders or cancels something. A batch that lost
  every sheet has nothing to scrap. The stages that are then forecast above their allowances are
  listed below the line, whether or not that count moved their rates or led to a top-up.
- If nobody reads the progress lines, the run waits for them. A stop then takes five seconds, drops
  the lines that don't fit, and still reports.
- A run that's stopped short says that it was stopped, even if the batches that were written off had
  the last of the paper.
- Each section's paper, and each other line of the bill, is rounded to a cent, with halves going up.
- A command that's refused gives no warnings. A run gives none about jams if its report couldn't be
  written, or if it got a signal, even with the order filled.
- A `jam_percent` that's below a stage's allowance gets no warning.
