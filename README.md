# printrun

printrun shows a print estimator how an order for booklets could turn out, and what the waste would
cost.

A booklet is made of *sections*, and one sheet makes one copy of a section. Each section is printed
and folded, and then a *set* of one sheet from each is bound. Every stage spoils some sheets while a
machine is set up, and some more as it runs. The estimator allows for that, but real waste varies.

printrun works backward from the booklets ordered to the sheets that each section starts with. It
then sends the sections through stand-in presses and folders in parallel, and on to a binder. After
each batch, a machine gives a *count* of the sheets that it spoiled. If a section looks like falling
short, printrun orders a *top-up* of more sheets. At the end it reports the finished booklets, the
leftovers and the cost against the estimate.

## Running a job

A run takes two files. The *job* has the order, the allowances and the prices, and the *shop* says
what really happens in the machines. These commands build the program, and run an order for 5,000
catalogues on a day with two jams. The run takes about three seconds.

    stet build
    tmp/main run examples/catalogue.json examples/bad-day.json --seed 7

The progress goes to standard error as it happens:

    press 1 sets up for cover
    press 2 sets up for pages 1-16
    folder 1 sets up for cover
    folder 2 sets up for pages 1-16
    press 2 spoiled 12 of 250 (pages 1-16)
      extending the run of pages 1-16 by 33 sheets
    press 1 spoiled 181 of 250 (cover)
      extending the run of cover by 208 sheets
    press 2 sets up for pages 17-32
    press 2 spoiled 12 of 250 (pages 17-32)
      extending the run of pages 17-32 by 35 sheets
    folder 2 spoiled 199 of 250 (pages 1-16)
      paying for another setup to print 335 sheets of pages 1-16
    press 1 sets up for pages 1-16
    folder 1 sets up for pages 17-32
    binder 1 sets up for booklets

A count is shown only if it led to something. Here the cover jammed while it was still on the press,
so its run was extended. That costs little, so it's done as soon as the forecast falls short. Pages
1-16 jammed in a folder after they had left the press, so they needed a *rerun*, with another setup.
That's paid for only once the sheets in progress couldn't make enough booklets with any luck.

The report then goes to standard output:

    Spring catalogue: 5,000 booklets of 3 sections
    Finished 5,000 booklets.

                    Sheets  Sheets           Spoiled  Spoiled  Spoiled  Left    Left
    Section      estimated    used   Bound  printing  folding  binding  flat  folded
    cover            5,560   5,768   5,000       498      128       83     0      59
    pages 1-16       5,560   5,928   5,000       463      350       83     0      32
    pages 17-32      5,560   5,595   5,000       305      129       83     0      78
    Total           16,680  17,291  15,000     1,266      607      249     0     169

    Cost           Estimate    Actual  Difference
    Paper          1,473.40  1,527.71      +54.31
    Press setups     255.00    340.00      +85.00
    Printing         300.24    311.24      +11.00
    Folder setups     75.00     75.00        0.00
    Folding          118.06    120.19       +2.13
    Binder setup      45.00     45.00        0.00
    Binding          163.26    162.66       -0.60
    Total          2,429.96  2,581.80     +151.84

### Reading the report

The second line says whether the order was filled. If it wasn't, it gives the shortfall, and says
whether the paper ran out or the run was stopped.

The first table shows where each section's sheets went. Sheets estimated is the starting quantity,
and Sheets used is what went into a press. The columns after that add up to Sheets used. The Spoiled
columns include setup sheets, and a set that's spoiled in binding spoils one sheet of every section.
Left flat is the sheets that were printed and never folded, and Left folded is those that were
folded and never bound.

The second table prices the estimate and the run in the same way, so a plus in Difference is an
overrun. This run cost 151.84 more than its estimate. The rerun's setup was 85.00 of that, and most
of the rest was paper.

### Which figures can differ between runs

The report's first line, Sheets estimated and the Estimate column depend only on the job. The rest
depends on the waste, which the seed picks. But the machines really do race, and the order of their
counts can change the batches and the top-ups. So even with one seed, the progress lines, the sheets
used, spoiled and left, and the actual costs can differ. So can the waste table of a job that learns
and, if paper is tight, the booklets finished. That's most likely at high speeds or on a busy
computer. The example above normally repeats exactly.

### Options, stops and exit codes

To see just the starting quantities and the expected cost, use `estimate`:

    tmp/main estimate examples/catalogue.json

The `run` command has three options:

- `--seed N` picks the waste, and is 1 by default.
- `--speed N` runs the machines N times as fast as real ones. By default they do an hour's work in a
  second.
- `--quiet` leaves out the progress.

Ctrl-C, SIGTERM or a hangup stops a run, which still reports. A batch that has begun is written off.
A setup that has begun is billed, and spoils its `setup_sheets`. But until it ends, its batch hasn't
begun, and those sheets stay in stock, flat or folded.

**A second Ctrl-C, while a stop is still under way, ends the program at once, and the report can be
lost.**

The exit code is 0 if the order was filled, 1 if the paper ran out, 2 for bad input, and 3 if the
report couldn't be written. A run that's stopped ends by its signal, once it has reported. Warnings
go to standard error, even with `--quiet`, and change neither the report nor the exit code.

## The files

Both files are JSON, and examples/ has some of each. A **job** is what the estimator knows:

| Field | Meaning |
|-|-|
| `title`, `booklets` | These name the order, and say how many booklets it's for. |
| `sections` | Each has a `name`, its `stock` of paper in sheets, and a price, `paper_per_thousand`. |
| `press`, `folder`, `binder` | Each has the `setup_sheets` that a setup spoils, the `waste_percent` allowed after that, a `setup_cost`, and a `cost_per_thousand` fed in. The binder counts in sets. |
| `presses`, `folders` | These say how many there are (1 by default). There's one binder. |
| `batch_size` | This is the most sheets between two counts (250 by default). |
| `cushion` | A top-up aims for this many booklets over the order (0 by default). A few dozen make for fewer top-ups. |
| `learning` | If it's given, a stage's waste is believed `after` so many sheets outside jams (1 to 100,000,000, and 1,000 by default). `jam_percent` is from 0 to 99 (20 by default). |
| `scrap_percent` | If it's given, a batch that loses more than both this and its stage's allowance is scrapped. It's from 0 to 99. |

A job is refused if a section's stock is below its starting quantity. After that, the stock is the
only limit on top-ups. **A rerun is paid for however little it can add, even a single booklet.**

A **shop** is what really happens, which a run finds out only from the counts:

| Field | Meaning |
|-|-|
| `press`, `folder`, `binder` | Each has `setup_minutes` and `sheets_per_hour`, and draws a rate for each batch from `min_waste_percent` to `max_waste_percent`. |
| `jams` | These are optional. Each `spoils` that many sheets in a row at a `stage`, from sheet number `at`, counting setup sheets. It names a `section` unless it's in the binder. A sheet that's in several jams is spoiled once. |

A batch's loss is rounded up or down by chance to whole sheets, so it can be outside the range by
less than a sheet: at 3%, a stand-in spoils 7 or 8 of 250. Eight is over a 3% allowance, so a shop
whose rates equal the job's allowances will often need a top-up.

A jam that was out of reach gets a warning after the report, unless the run was stopped. Jams are
numbered by their place in the shop, from 1:

    printrun: warning: jam 1 did nothing: it ends within the setup sheets
    printrun: warning: jam 2 did nothing: the run never reached it

The first is for a jam whose last sheet is at most its stage's `setup_sheets`. Otherwise the second
is for one that starts after the last sheet that its stage took of that section, or the binder's
last set. **A jam that falls within a later setup does nothing either, but gets no warning.**

## Learning from waste

A run forecasts waste at the job's allowances, unless the job has `"learning": {}`. Then, once a
stage has counted 1,000 sheets, it's forecast at the waste that it has shown, if that's above its
allowance. Here the catalogue is allowed 2% for folding, but the folders spoil about 6%:

    tmp/main run examples/catalogue.json examples/worn-folder.json
    tmp/main run examples/catalogue-learning.json examples/worn-folder.json

The first run pays for three more press setups, and costs about 370 over its estimate of 2,430. The
second extends every run in time, and costs about 90 over. Its progress includes these lines:

    folder 1 spoiled 14 of 250 (cover)
      forecasting folding waste at 6.32% (allowed 2.00%)
      extending the run of cover by 222 sheets
      extending the run of pages 1-16 by 225 sheets
      extending the run of pages 17-32 by 280 sheets

Its report ends by showing the estimator what to allow next time:

    Waste     Allowed   Seen  Forecast  Sheets  Spoiled  Jams  Lost in jams
    Printing    3.00%  2.10%     3.00%  17,025      357     0             0
    Folding     2.00%  5.98%     5.98%  16,548      989     0             0
    Binding     1.50%  0.62%     1.50%   5,031       31     0             0

Sheets and Spoiled cover all a stage's machines and sections, but leave out setup sheets and jams.
The binder counts sets. Seen is Spoiled over Sheets, rounded up, or `-` if Sheets is 0. Forecast is
the rate after the last count.

In this table, a jam is any batch that loses more than both `jam_percent` and its stage's allowance,
whether or not one of the shop's `jams` caused it. Its loss is made up, but nothing is learned from
it.

So Seen can be far too low an allowance for a stage that often jams or scraps. Each stage that had a
jam gets a line like this below the table:

    Folding lost 22.54% with jams included.

That's Spoiled plus Lost in jams, over the sheets in all that stage's batches, jams too, without
setup sheets. It's rounded up as well.

**Very small batches make ordinary waste look like jams.** One sheet of four is 25%, so with a
`batch_size` of 4 the same run sees 0.00% at every stage, and counts over 1,300 jams. Use larger
batches, or raise `jam_percent`.

## Scrapping a badly spoiled batch

When much of a batch is spoiled, the rest is likely to be marked or creased too. If the job has
`"scrap_percent": 10`, a batch of 100 is kept if it loses 10 sheets, and scrapped if it loses 11.
All its sheets then count as spoiled at that stage, and are made up like any other loss:

    press 1 spoiled 32 of 100 (text)
      scrapping the other 68 sheets
      extending the run of text by 100 sheets

The one setting serves printing, folding and binding. Setup sheets aren't part of a batch, and the
binder counts sets. With `learning`, a scrapped batch is a jam, and all its sheets are under Lost in
jams.

**A batch that's within its stage's allowance is never scrapped,** even if `scrap_percent` is lower,
since the starting quantities count on it. Both commands begin with a warning for each such stage:

    printrun: warning: scrap_percent acts as 25.00% for printing, its allowance

The estimate allows nothing for scrap, so set `scrap_percent` well above ordinary waste. A machine
that's always over it has every batch scrapped until the paper runs out, and in a very small batch
one spoiled sheet is enough.

## What's proved, and what's only tested

The rules in the next five lists are proved, so they hold for any job, any waste and any order of
counts. The *target* is the booklets ordered, or if some section lacks the paper for that, the most
that it could still make.

**Booklets and paper**
- There are never more finished booklets than good copies of the scarcest section, or than were
  ordered.
- In the tally behind the report, every sheet that went into a press is bound, spoiled or left over.
- No section uses more paper than its `stock`.
- No batch is larger than `batch_size`, and a count is credited to the batch that it's for.
- Each batch that's run gets one count. If its machine doesn't answer, the whole batch counts as
  spoiled.
- If a setup is cut short, its batch is put back instead of being run, and only the setup sheets
  count as fed and spoiled.
- A run is over just when the order is filled, or all the paper of some section couldn't make one
  more booklet after the setups that it needs. It then stays over. Until it's over or stopped, either
  a batch is running or there's one for some machine to start.

**Top-ups and setups**
- The starting quantity is the smallest that fills the order if each stage wastes its allowance. A
  job is refused for lack of paper just when some section's stock is less than that.
- If no batch loses more than its allowance, nothing is topped up and the paper doesn't run out,
  whatever the job's `learning` and `scrap_percent`. An allowance isn't rounded up, so 3% of 250 is 7
  sheets.
- One shortage is never ordered twice. A section gets no top-up if its sheets, wherever they are,
  should reach the target at the forecast rates.
- A top-up is the fewest sheets that cover the shortage and the cushion at those rates, as far as the
  paper goes. Nothing else adds sheets to an order.
- A section takes a further press setup only for a top-up, and only if its run has left the press and
  its sheets couldn't reach the target even with no more running waste.
- A rerun that's no longer needed is canceled while it waits for a press. Nothing else is taken off
  an order.
- A section takes no more folder setups than press setups, and the binder is set up at most once.

**Learning**
- Without `learning`, the forecast rates are the allowances.
- With it, each count is added to its own stage's figures before its top-ups are decided, either as
  a jam or as sheets to learn from. Nothing else changes those figures.
- A stage is forecast at its allowance until it has `after` sheets to learn from, and then at the
  greater of that and its seen waste, rounded up to a hundredth of a percent.
- A batch that counts as a jam never changes a rate. That goes by the batch's loss alone, so one of
  the shop's `jams` can still raise a rate if it's small, or falls across two batches.
- No rate is below its allowance, or above the greater of that and `jam_percent`.
- A stage's Spoiled, Lost in jams and setup sheets add up to all that it spoiled.
- A stage has a loss with jams included just when it had a jam. That's all that it spoiled outside
  setups, over all the sheets that it counted outside setups, rounded up.

**Scrapping**
- A batch is scrapped just when the job has `scrap_percent`, and the batch loses more than both that
  and its allowance. Any other batch loses only what its machine counted.
- All the sheets of a scrapped batch count as spoiled at that stage, and none is bound or left over.
- With `learning`, a scrapped batch is one jam, and all its sheets are lost in it.

**Costs**
- The estimate allows for one press and one folder setup for each section, one binder setup, and the
  starting quantities. A run's outcome has just the setups and sheets that it used.
- A bill charges each setup once, at its stage's price, and each stage's sheets to the nearest cent.
  Its total is the sum of its lines.

**Where the proofs stop.** Each is about one step, such as starting a batch or taking a count. None
follows a whole run, or rules out a crash. Passing figures from one part of the program to the next
is only tested: the starting quantity to the run, a machine's count or unfinished setup to the
planning, the rates, scrap and top-ups to the progress lines, and the outcome to the bill and the
report.

**Checked at run time.** The program checks the ranges in a job and a shop, that each count is
within its batch, that only the job's machines ask for work, and that the machines are empty before
the tally is made.

**Only tested.** Tests try each of these on some inputs, but there's no proof:
- The files and options are read correctly, with their defaults.
- The machines work at the same time, a waiting one is woken when there's work for it or the run is
  over, and idle ones don't slow a run down.
- A signal stops a run, which still reports.
- The tally and the bill match what the machines were given.
- The price of paper is right, and so are the estimate's quantities for folding and binding.
- The progress and the report have the right text, the printed rows add up, and each scrapped batch
  gets a line.
- The right warnings are given.
- The stand-ins follow the shop file's waste ranges, jams and timing, and the seed. A loss is proved
  to be within a range, rounded outward to whole sheets, but not that it's the right stage's range,
  nor that it's under the top of it where the shop has a jam for that section and stage.

## Working on it

`stet prove --thorough` checks the proofs, and `stet test --thorough --scripts` runs all the tests.
NOTES.md has the rules that must always hold, and the finer ones that this page leaves out.

To read the code, start at src/main.stet. It hands a job to src/worker.stet, which has a task for
each machine. Those share the state in src/floor.stet, whose parts make the decisions. Each module's
tests are beside it, those in src/end_to_end/ run whole commands on a simulated computer, and the
scripts in test/ run the built program.
