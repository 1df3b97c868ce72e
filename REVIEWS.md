# Reviews

## 2027-01-08, at f757c70

**No bug found.**

### What was tried
All of it was run through the built program.
- 4,000 random jobs and shops, with jams, tight stock, tiny batches, learning and scrapping. Separate
  arithmetic checked the starting quantities, the sheets, both bills, the waste table, the scrap
  lines, and that each press setup was announced. 64 of the runs canceled a rerun.
- The 15 given cases, and the edges of scrapping: at and just over the setting and the allowance, a
  short batch, a batch that's all lost, each stage, and with learning.
- Odd numbers and names, repeated and unknown fields, and files that are empty, cut short, doubled,
  not UTF-8, linked or piped.
- Each signal, also at top speed, under `nohup` and with the progress unread. Full and closed outputs.
- The largest job, at the highest prices.

### For the owner to decide
None of these breaks README.md or NOTES.md, but each could hurt a user. Unless it says otherwise,
each uses examples/catalogue.json, examples/good-day.json and seed 1.

1. **Scrapping can use all the paper and make nothing.** With `scrap_percent` 10 and a binder that
   spoils 11 to 12%, the run scraps 32 batches, pays for three reruns, and bills 3,636.95 for no
   booklets. Without the setting it makes all 5,000 for 3,442.94. Should a run stop, or warn, once
   several batches in a row are scrapped?
2. **A `scrap_percent` below an allowance is raised to it, with no warning.** With 25% allowed on the
   press and `scrap_percent` 10, a batch that loses 60 of 250 is kept and sent on, and gets no
   progress line. The ticket would scrap it. This is the open question in NOTES.md. Should such a
   batch be scrapped, or such a job be refused?
3. **A jam that falls across two batches can pass for ordinary waste.** With `"learning": {}`, a press
   jam of 80 covers from sheet 151 is a jam, and the run costs 17.53 over its estimate. From sheet
   361 it's counted as 46 and 44 of 250, so printing is forecast at 10.20%, every run is extended by
   over 400 sheets, and the run costs 161.69 over. Likewise, with `scrap_percent` 10 and no other
   waste, a jam of 50 from sheet 151 scraps a batch, and one from sheet 376 scraps nothing.
4. **A second Ctrl-C can lose the report.** If the progress is on a full pipe, a stop takes up to five
   seconds. A second Ctrl-C, a second after the first, ended the program with no report.
5. **Hundreds of idle machines take minutes.** For 5,000 booklets of 1,000 sections at top speed, one
   press with 1,000 folders hadn't finished in 330 s, nor had 1,000 presses with one folder. One of
   each, or 1,000 of each, takes under 3 s. It isn't counted as a bug, since no shop is that size:
   100,000 booklets of 60 sections, with 60 presses or 60 folders, take 1.3 s.
