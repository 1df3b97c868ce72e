# printrun

Drives a booklet order through printing, folding and binding. It works out starting quantities
backward from the booklets ordered, and sends the sections through stand-in presses and folders in
parallel. As counts arrive, it extends a run that's still on the press, or pays for another setup.
Then it reports finished copies, leftovers and cost against the estimate.

## Running it

`stet build` writes the program to tmp/main.

    tmp/main estimate examples/catalogue.json
    tmp/main run examples/catalogue.json examples/good-day.json
    tmp/main run examples/catalogue.json examples/bad-day.json --seed 7 --speed 20000

The report goes to standard output. Setups, scrapped batches and top-ups go to standard error as
they happen, unless you pass `--quiet`:

    press 1 spoiled 182 of 250 (cover)
      extending the run of cover by 185 sheets
    folder 2 spoiled 191 of 250 (pages 1-16)
      paying for another setup to print 352 sheets of pages 1-16

The machines run an hour's work in a second, or `--speed` times as fast as real ones. `--seed` picks
the waste. The machines really do race, so two runs with one seed can still differ, most of all at
high speeds.

Ctrl-C, SIGTERM or a hangup stops a run, which still reports. A batch that has begun is written off.
A setup that has begun is billed, and spoils its `setup_sheets`. But until it ends, its batch hasn't
begun, and those sheets stay in stock, flat or folded.

The exit code is 0 if the order was filled, 1 if the paper ran out, 2 for bad input, and 3 if the
report couldn't be written. A run that's stopped ends by its signal, once it has reported. Warnings
go to standard error, even with `--quiet`, and change neither the report nor the exit code.

## Learning from waste

The worker forecasts at the job's allowances, unless the job has `"learning": {}`. Then, once a
stage has counted 1,000 sheets, it's forecast at the waste that it has shown, if that's above its
allowance. Here the catalogue is allowed 2% for folding, but the folders spoil about 6%:

    tmp/main run examples/catalogue.json examples/worn-folder.json
    tmp/main run examples/catalogue-learning.json examples/worn-folder.json

The first run pays for three more press setups, and costs about 370 over its estimate of 2,430. The
second extends every run in time, and costs about 90 over:

    folder 1 spoiled 14 of 250 (cover)
      forecasting folding waste at 6.32% (allowed 2.00%)
      extending the run of cover by 222 sheets
      extending the run of pages 1-16 by 225 sheets
      extending the run of pages 17-32 by 280 sheets

Its report ends by showing the estimator what to allow next time:

    Waste     Allowed   Seen  Forecast  Sheets  Spoiled  Jams  Lost in jams
    Printing    3.00%  2.10%     3.00%  17,025      357     0             0
    Folding     2.00%  5.98%     5.98%  16,548      989     0             0
    Binding     1.50%  0.62%     1.50%   5,031       31     0             0

Seen is Spoiled over Sheets, rounded up, or `-` if Sheets is 0. Those leave out setup sheets and
jams, and the binder counts sets. Forecast is the rate after the last count. A jam is a batch that
loses more than both `jam_percent` and its stage's allowance. Its loss is made up, but nothing is
learned from it.

So Seen can be far too low an allowance for a stage that often jams or scraps. Each stage that had a
jam gets a line below the table:

    Folding lost 22.54% with jams included.

That's Spoiled plus Lost in jams, over the sheets in all that stage's batches, jams too, without
setup sheets. It's rounded up as well.

**Very small batches make ordinary waste look like jams.** One sheet of four is 25%, so with a
`batch_size` of 4 the same run sees 0.00% at every stage, and counts over 1,300 jams. Use larger
batches, or raise `jam_percent`.

## Scrapping a badly spoiled batch

When much of a batch is spoiled, the rest is likely to be marked or creased too. If the job has
`"scrap_percent": 10`, a batch of 100 is kept if it loses 10 sheets, and scrapped if it loses 11.
All its sheets then count as spoiled at that stage, and are made up like any other loss:

    press 1 spoiled 32 of 100 (text)
      scrapping the other 68 sheets
      extending the run of text by 100 sheets

The one setting serves printing, folding and binding. Setup sheets aren't part of a batch, and the
binder counts sets. With `learning`, a scrapped batch is a jam, and all its sheets are under Lost in
jams.

**A batch that's within its stage's allowance is never scrapped,** even if `scrap_percent` is lower,
since the starting quantities count on it. Both commands begin with a warning for each such stage:

    printrun: warning: scrap_percent acts as 25.00% for printing, its allowance

The estimate allows nothing for scrap, so set `scrap_percent` well above ordinary waste. A machine
that's always over it has every batch scrapped until the paper runs out, and in a very small batch
one spoiled sheet is enough.

## The files

Both are JSON, as in examples/. A **job** is what the estimator knows:

| Field | Meaning |
|-|-|
| `title`, `booklets` | The order. |
| `sections` | Each has a `name`, its `stock` of paper in sheets, and a price, `paper_per_thousand`. One sheet makes one copy of a section. |
| `press`, `folder`, `binder` | Each has the `setup_sheets` that a setup spoils, the `waste_percent` allowed after that, a `setup_cost`, and a `cost_per_thousand` fed in. The binder counts in sets, which have one sheet of each section. |
| `presses`, `folders` | How many there are (1 by default). There's one binder. |
| `batch_size` | The most sheets between two counts (250 by default). |
| `cushion` | How many booklets over the order a top-up aims for (0 by default). A few dozen make for fewer top-ups. |
| `learning` | Optional. A stage's waste is believed `after` so many sheets outside jams (1 to 100,000,000, and 1,000 by default). `jam_percent` is from 0 to 99 (20 by default). |
| `scrap_percent` | Optional, from 0 to 99. A batch that loses more than both this and its stage's allowance is scrapped. |

A **shop** is what really happens, which the worker learns only from the counts:

| Field | Meaning |
|-|-|
| `press`, `folder`, `binder` | Each has `setup_minutes` and `sheets_per_hour`, and draws a rate for each batch from `min_waste_percent` to `max_waste_percent`. |
| `jams` | Optional. Each `spoils` that many sheets in a row at a `stage`, from sheet number `at`, counting setup sheets. It names a `section` unless it's in the binder. |

A batch's loss is rounded up or down by chance to whole sheets, so it can be outside the range by
less than a sheet: at 3%, a stand-in spoils 7 or 8 of 250. Eight is over a 3% allowance, so a shop
whose rates equal the job's allowances will often need a top-up.

A jam that was out of reach gets a warning after the report, unless the run was stopped. Jams are
numbered by their place in the shop, from 1:

    printrun: warning: jam 1 did nothing: it ends within the setup sheets
    printrun: warning: jam 2 did nothing: the run never reached it

The first is for a jam whose last sheet is at most its stage's `setup_sheets`. Otherwise the second
is for one that starts after the last sheet that its stage took of that section, or the binder's
last set. **A jam that falls within a later setup does nothing either, but gets no warning.**

## What's proved

These hold for any job, any waste and any order of counts. A *count* is a machine's report of how
many sheets of a batch it spoiled. The *target* is the booklets ordered, or if some section lacks the
paper for that, the most that it could still make.

**Booklets and paper**
- There are never more finished booklets than good copies of the scarcest section, or than were
  ordered.
- In the tally behind the report, every sheet that went into a press is bound, spoiled or left over.
- No section uses more paper than its `stock`.
- No batch is larger than `batch_size`, and a count is credited to the batch that it's for.
- Each batch that's run gets one count. If its machine doesn't answer, the whole batch counts as
  spoiled.
- If a setup is cut short, its batch is put back instead of being run, and only the setup sheets
  count as fed and spoiled.
- A run is over just when the order is filled, or all the paper of some section couldn't make one
  more booklet after the setups that it needs. It then stays over. Until it's over or stopped, either
  a batch is running or there's one for some machine to start.

**Top-ups and setups**
- The starting quantity is the smallest that fills the order if each stage wastes its allowance. A
  job is refused for lack of paper just when some section's stock is less than that.
- If no batch loses more than its allowance, nothing is topped up and the paper doesn't run out,
  whatever the job's `learning` and `scrap_percent`. An allowance isn't rounded up, so 3% of 250 is 7
  sheets.
- One shortage is never ordered twice. A section gets no top-up if its sheets, wherever they are,
  should reach the target at the forecast rates.
- A top-up is the fewest sheets that cover the shortage and the cushion at those rates, as far as the
  paper goes. Nothing else adds sheets to an order.
- A section takes a further press setup only for a top-up, and only if its run has left the press and
  its sheets couldn't reach the target even with no more running waste.
- A rerun that's no longer needed is canceled while it waits for a press. Nothing else is taken off
  an order.
- A section takes no more folder setups than press setups, and the binder is set up at most once.

**Learning**
- Without `learning`, the forecast rates are the allowances.
- With it, each count is added to its own stage's figures before its top-ups are decided, either as
  a jam or as sheets to learn from. Nothing else changes those figures.
- A stage is forecast at its allowance until it has `after` sheets to learn from, and then at the
  greater of that and its seen waste, rounded up to a hundredth of a percent.
- A batch that counts as a jam never changes a rate. That goes by the batch's loss alone, so one of
  the shop's `jams` can still raise a rate if it's small, or falls across two batches.
- No rate is below its allowance, or above the greater of that and `jam_percent`.
- A stage's Spoiled, Lost in jams and setup sheets add up to all that it spoiled.
- A stage has a loss with jams included just when it had a jam. That's all that it spoiled outside
  setups, over all the sheets that it counted outside setups, rounded up.

**Scrapping**
- A batch is scrapped just when the job has `scrap_percent`, and the batch loses more than both that
  and its allowance. Any other batch loses only what its machine counted.
- All the sheets of a scrapped batch count as spoiled at that stage, and none is bound or left over.
- With `learning`, a scrapped batch is one jam, and all its sheets are lost in it.

**Costs**
- The estimate allows for one press and one folder setup for each section, one binder setup, and the
  starting quantities. A run's outcome has just the setups and sheets that it used.
- A bill charges each setup once, at its stage's price, and each stage's sheets to the nearest cent.
  Its total is the sum of its lines.

**Where the proofs stop.** Each is about one step, such as starting a batch or taking a count. None
follows a whole run, or rules out a crash. Passing figures from one part of the program to the next
is only tested: the starting quantity to the run, a machine's count or unfinished setup to the
planning, the rates, scrap and top-ups to the progress lines, and the outcome to the bill and the
report.

**Checked at run time:** the ranges in a job and a shop, that each count is within its batch, that
only the job's machines ask for work, and that the machines are empty before the tally is made.

**Only tested:**
- Reading the files and options, and their defaults.
- That the machines work at the same time, that a waiting one is woken when there's work for it or
  the run is over, and that idle ones don't slow a run down.
- Stopping by a signal.
- That the tally and the bill match what the machines were given.
- The price of paper, and the estimate's quantities for folding and binding.
- The text of the progress and the report, that its printed rows add up, and that each scrapped batch
  gets a line.
- Which warnings are given.
- That the stand-ins follow the shop file's waste ranges, jams and timing, and the seed. A loss is
  proved to be within a range, rounded outward to whole sheets, but not that it's the right stage's
  range, nor that it's under the top of it where the shop has a jam for that section and stage.
