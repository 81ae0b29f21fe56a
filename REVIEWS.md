# Reviews

## 2027-01-08, at bfa15b4

Two bugs, both outside the proved rules. Everything was tried on the released page, in Chromium.

"The small mission" below is TICKET.md's: the table `A,0,0` and `A,1000,100`; entries 0, 6000 and
12000; A's counts 100, 300, 200, 500, 400, 120, 340, 220, 560 and 420, at 600 and every 1200 seconds
after it; the model `A,0,32` and `A,100,32`; and five slices.

### Bugs

**1. Where sensors' lines alternate, a damaged name leaves a hole in its table, which is still used.**

Use the small mission's entries, the dump `600,A,500` and `600,B,500`, and these calibration tables,
in which line 3 should begin with `A`:

    A,0,0
    B,0,0
    a,500,80
    B,500,80
    A,1000,100
    B,1000,100

- **Right:** A has no usable table, and B's sample is 80 °C. README.md says that a line in the middle of
  a table, whose name is blank or on no other line, costs that sensor its whole table. That's what
  happens when the same lines are grouped by sensor. Alternating lines are otherwise read correctly.
- **Seen:** A's sample is kept and exported as **50.000 °C**, where its table says 80. B's sound table is
  thrown out. The only problem listed is "Line 3: “a” isn't the sensor on the lines above and below.
  The table for B isn't used." Nothing names A. A blank name on line 3 does the same.
- **It turns a model's `fail` into a `pass` too.** In the small mission, set the tolerance to 21, and
  give the model in order of time: `A,0,32`, `B,0,5`, `C,0,5`, `A,50,90`, `B,50,5`, `C,50,5`, `A,100,32`,
  `B,100,5`, `C,100,5`. A fails, by 69 °C. With `a,50,90`, it should be `no model`, but it's **`pass`**.
  The problem says only that no model for `a` is used.

**2. A shadow entry that's given twice counts twice in the shading.** This is minor, and changes no file.

In the small mission, give the entries `0,600`, `6000,7800`, `12000,14400` and `18000`. The shadows
last 10, 30 and 40 minutes, and Fold shades 30 of the 100. Now repeat the line `0,600`, as
overlapping lists would.

- **Right:** still 30 minutes. README.md says that an entry at the same instant as a used one counts once.
- **Seen:** the shadow is drawn as 10 minutes, with no message.

### For the owner to decide

Each of these was seen, and could mislead a user. README.md gives all but the first two.

- **The same slip in a sensor's name, on two lines, isn't reported.** With the table `A,0,0`, `a,400,70`,
  `a,500,80` and `A,1000,100`, 500 counts are 50 °C and not 80. In a model, it turned a `fail` into a
  `pass`. README.md's "a slip that gives another sensor's name" hardly covers a sensor that's in no dump.
- **A sensor that has a model but no samples has no row in the Correlation,** so every row can pass
  though one sensor was never checked. Should it be `no data`? Reporting tables and models whose sensor
  is in no dump would settle this and the item above.
- **A heading in a comment swaps sensors without a word.** Below `time,A,B` and then `# time,B,A`, each
  gets the other's counts. Below `met C D`, which is reported, C's and D's counts are kept as A's and B's.
- **A mode misspelled on two lines, or two decimal commas, leave an unreported hole in a model,** which
  can then pass.
- **The correlation's file doesn't say that it was smoothed.** The small mission fails by 21 °C. With a
  smoothing of 5, its row is `,A,2,0,5,0.000,0.000,0.000,10.00,5.000,pass`, a perfect fit. That row still
  passes with a sample off the table, which only `off_table` shows in the file.
- **Adding one line to the example's tables ends their made-up label.** They then survive adding a dump,
  and would convert a real sensor that's called BATTERY.
- **Wrong entries can fold the wrong orbits.** With 0, 5500, 6000 and 12000, the false 5500 is used.
  With 0, 12000, 24000 and 30000, the double orbits are folded and the true one is left out. Both warn.
- **Good samples can be dropped.** Four equal seconds on each side of a long gap are masked as stuck,
  and a sample at second 60 conflicts with one in the next second. Both are counted on the page.

Two smaller things: a bad number of slices gets only "This isn't valid.", without the limits; and
**Clear everything** offers no Undo if only settings were changed.

### What was tried, and held

- Sixty drawn missions against a model written for this review, for both files of curves, the
  correlation, and each sample's fate. They had samples on orbits' edges, entries at the limits, modes,
  smoothing, 1 to 720 slices, 32-bit counts, and times before 1970 and thousands of years on.
- 34 spellings of a time, 26 dumps with odd or joined headings, odd names and settings, and 150 pastes
  of random text into the five kinds of source. Nothing panicked.
- Clear, Load the example and Remove, repeated and undone; reloading; typing with a second tab open,
  and with one asleep; sorting the table of curves; and Copy curves against the download.
- A million samples, a year of orbits in ten modes, and 200 sensors at 720 slices. No step took over 6 seconds.
