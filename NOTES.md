# Notes

## Rules that must always hold
1. There are never more finished booklets than good copies of the scarcest section.
2. One shortage is never ordered twice: a top-up takes account of every sheet in progress. Each is
   the fewest sheets that cover the shortage and the cushion at the forecast rates, as far as the
   paper goes.
3. Every sheet ends up counted as bound, spoiled or left over.
4. If waste stays within the allowances, the starting quantities are enough. If every batch is
   within its own allowance, nothing is topped up. That goes by the sheets counted, with no rounding
   up: 3% of 250 allows 7. A stand-in that's set to 3% spoils 7 or 8, so it doesn't always stay
   within 3%.
5. Nobody pays for another setup while the run is still on the press, or while the sheets in
   progress could still make the count.
6. The customer gets exactly the booklets ordered, unless the paper runs out or the run is stopped.
7. A jam never changes a forecast rate. No rate is below its stage's allowance, or above the greater
   of that and `jam_percent`.
8. No sheet of a scrapped batch is bound or left over. They're all counted as spoiled at that stage.
9. A job without `scrap_percent` scraps nothing.
10. Sheets that never went into a machine aren't spoiled or billed there.
11. A stage's loss with jams included accounts for every sheet that it spoiled outside setups.

## Other rules
- A job is refused if a section's stock is below its starting quantity. A command that's refused
  gives no warnings.
- Stock is the only limit on top-ups. A run ends short once the paper can't make another booklet.
- A run that's on a press, or waiting for one, is extended as soon as the forecast falls short.
- The forecast rates are the allowances, unless the job has `learning`. Then a stage that has
  counted `after` sheets outside jams is forecast at the greater of its allowance and its seen
  waste.
- A batch is scrapped if the share of its own sheets that it loses is above both `scrap_percent` and
  its stage's allowance. That's so even if its count comes as the run is stopped, or once it's over.
- A batch is a jam if the share of its own sheets that it loses is above both `jam_percent` and its
  stage's allowance. One that's scrapped or written off loses them all, so it's always a jam.
- A `jam_percent` that's below a stage's allowance gets no warning.
- A stage's seen waste is its sheets spoiled over its sheets counted, on all machines and sections,
  without jams or setup sheets, and rounded up to a hundredth of a percent. The binder counts sets.
- A count is learned from before its top-ups are decided, so even one that spoils nothing can lead
  to a top-up, by bringing its stage to `after`. A falling rate takes nothing off an order.
- The rates size a rerun, but have no say in whether it's paid for or canceled, or in when the paper
  has run out.
- A count gets a progress line only if it scraps, orders or cancels something. A batch that lost
  every sheet has nothing to scrap. The stages that are then forecast above their allowances are
  listed below the line, whether or not that count moved their rates or led to a top-up.
- `null` is bad input for `learning` and `scrap_percent`. A price or percentage may be quoted, as in
  `"jam_percent": "20"`.
- If one section lacks the paper for the order, the others are topped up only to the most that it
  could still make, plus the cushion.
- A rerun that's waiting for a press is canceled, and not billed, once the sheets that its section
  already has could make the count. That happens when another section runs short of paper. If more
  of those sheets are then spoiled, a new rerun is ordered.
- No other work is cut short when the order can't be filled. First runs, and any run that's on a
  press, are printed in full unless the binding ends first. Printed sheets are still folded, even if
  that takes another folder setup.
- Free machines take sections in the job's order. A press keeps its section until the run ends, and
  a folder until no more of it is coming. The binder is set up once. Of several machines that are
  waiting for a section, the one with the lowest number is called first.
- A setup always spoils exactly its `setup_sheets`. Only the running waste varies.
- No machine is given more work once the order is filled, but a setup that's under way is still
  followed by its batch. Paper that never went into a press stays in stock, and is neither paid for
  nor left over.
- A booklet that's spoiled in binding spoils one sheet of every section.
- A batch that's interrupted, or whose count never comes, is counted as spoiled. A run that's
  stopped short says that it was stopped, even if those batches had the last of the paper.
- A run that gets a signal gives no warnings about jams, even if it had filled the order. Nor does
  one whose report couldn't be written.
- If nobody reads the progress lines, the run waits for them. A stop then takes five seconds, drops
  the lines that don't fit, and still reports.
- Each section's paper, and each other line of the bill, is rounded to a cent, with halves going up.
- So that totals can't overflow, a job has at most 1,000 sections, counts go up to 100,000,000,
  prices to 100,000 and allowances to 99%. Prices and percentages have at most two decimal places.
