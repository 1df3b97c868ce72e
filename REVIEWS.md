# Reviews

Cases 2, 5, 7, 8 and 9 below have since been fixed as the owner decided. The others stay as they are.

## 2027-01-08, at f757c70

**No bug found.**

### What was tried
All of it was run through the built program.
- 4,000 random jobs and shops, with jams, tight stock, tiny batches, learning and scrapping. Separate
  arithmetic checked the starting quantities, the sheets, both bills, the waste table, the scrap
  lines, and that each press setup was announced. 64 of the runs canceled a rerun.
- The 15 given cases, and the edges of scrapping: at and just over the setting and the allowance, a
  short batch, a batch that's all lost, each stage, and with learning.
- Odd numbers and names, repeated and unknown fields, and files that are empty, cut short, doubled,
  not UTF-8, linked or piped.
- Each signal, also at top speed, under `nohup` and with the progress unread. Full and closed outputs.
- The largest job, at the highest prices.

### For the owner to decide
None of these breaks README.md or NOTES.md, but each could hurt a user. Unless it says otherwise,
each uses examples/catalogue.json, examples/good-day.json and seed 1.

1. **Scrapping can use all the paper and make nothing.** With `scrap_percent` 10 and a binder that
   spoils 11 to 12%, the run scraps 32 batches, pays for three reruns, and bills 3,636.95 for no
   booklets. Without the setting it makes all 5,000 for 3,442.94. Should a run stop, or warn, once
   several batches in a row are scrapped?
2. **A `scrap_percent` below an allowance is raised to it, with no warning.** With 25% allowed on the
   press and `scrap_percent` 10, a batch that loses 60 of 250 is kept and sent on, and gets no
   progress line. The ticket would scrap it. This is the open question in NOTES.md. Should such a
   batch be scrapped, or such a job be refused?
3. **A jam that falls across two batches can pass for ordinary waste.** With `"learning": {}`, a press
   jam of 80 covers from sheet 151 is a jam, and the run costs 17.53 over its estimate. From sheet
   361 it's counted as 46 and 44 of 250, so printing is forecast at 10.20%, every run is extended by
   over 400 sheets, and the run costs 161.69 over. Likewise, with `scrap_percent` 10 and no other
   waste, a jam of 50 from sheet 151 scraps a batch, and one from sheet 376 scraps nothing.
4. **A second Ctrl-C can lose the report.** If the progress is on a full pipe, a stop takes up to five
   seconds. A second Ctrl-C, a second after the first, ended the program with no report.
5. **Hundreds of idle machines take minutes.** For 5,000 booklets of 1,000 sections at top speed, one
   press with 1,000 folders hadn't finished in 330 s, nor had 1,000 presses with one folder. One of
   each, or 1,000 of each, takes under 3 s. It isn't counted as a bug, since no shop is that size:
   100,000 booklets of 60 sections, with 60 presses or 60 folders, take 1.3 s.

## 2027-01-08, at d0e2343

**No bug found.** This review looked where the one above didn't.

### What was tried
All of it was run through the built program.
- 3,000 jobs with a known answer, whose only waste is jams that overlap, repeat or sit at a batch's
  edge. Each section's row was exact, and its announced top-ups added up to the extra sheets used.
- 200 shops with a different waste range at each stage, and 1,000 seeds. Each stage averages the
  middle of its own range, and neighboring seeds and sections don't share their luck.
- 2,000 runs with learning and scrapping, each sent a signal at a random moment. 1,650 were stopped
  short. Every run reported, and its sheets, billed setups and waste table agreed.
- Closing a real terminal, `timeout`, two hangups in quick succession, and suspending a run.
- A reader or a writer that stalls for 70 s, full non-blocking pipes, and files replaced mid-run.
- Speeds from 360 to the top, the ends of `--seed`, the slowest shop, and README.md's commands.
- 100,000 jams, and 100,000 booklets of 20 sections in batches of 1. Each takes under 3 s at top speed.

### For the owner to decide
None of these breaks README.md or NOTES.md. They're numbered on from the list above, and use the same
files and seed unless they say otherwise.

6. **A rerun is paid for however little it can add.** With examples/worn-folder.json and every `stock`
   at 5,710, the run ends 110 short and costs 2,443.11. At 5,711 it pays for another setup to print
   151 sheets, of which the setup spoils 150. It ends 109 short and costs 2,540.30, so one booklet
   cost 97.19. Should a rerun be skipped if it can't fill the order, or adds too few?
7. **Learning can't see routine scrapping, and its table then suggests too low an allowance.** With
   `"learning": {}` and folders that spoil 1 to 12%, folding is seen at 6.31%, and the run costs 131.66
   over its estimate. Add `scrap_percent` 10, and Seen and Forecast fall to 5.19%, though folding now
   loses a quarter of its sheets (4,159 are under Lost in jams). That run orders five reruns, and costs
   1,016.07 over. Both tickets ask for this. Should the report also give the rate with jams included?
8. **A jam that's out of reach does nothing, with no warning.** A press jam of 100 covers from sheet 1
   falls within the setup sheets, and one from sheet 9,000 is beyond the stock. Each gives just the
   report that no jam does, so an estimator who tries one could conclude that it costs nothing. From
   sheet 151 it adds 20.77. Should such a jam be pointed out?
9. **A stop during a setup writes off a batch that hasn't begun.** With `batch_size` 10,000 and
   `--speed 1`, a stop one second into the 20-minute setups reports 11,120 sheets spoiled, and bills
   1,496.06. Should those sheets stay in stock?
