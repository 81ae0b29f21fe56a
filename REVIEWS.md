# Reviews

## 2027-01-08, second review, at 817178a

Three bugs, all outside the proved rules. Everything was tried on the released page, in Chromium, with
real keys, pastes and drops. The code hasn't changed since the review below, so its bugs are still open.
"The small mission" is as it says.

### Bugs

**1. Below a damaged heading whose sensors' names begin with digits, their counts go to other sensors.**

Use the small mission's entries, and its table for each of A, B, 3V3_REG and 5V_REG. The dump is two
files joined end to end, of which the first had no final line break:

    time,A,B
    600,100,200
    1200,100,200time,3V3_REG,5V_REG
    1800,700,800

- **Right:** line 4 is reported and not read. README.md says so of the columns below a line that can't be
  read and has words enough to name them. That's what happens if the names are `V33_REG` and `V5_REG`.
- **Seen:** line 4 is kept, and exported as **A at 70.000 °C and B at 80.000 °C**, as any more lines of
  that file would be. The two regulators appear nowhere. The only problem listed is "Line 3: The heading
  has 3 columns, but this line has 5.", which reads as the loss of one line.
- A heading with no name for its time, `,3V3_REG,5V_REG`, does the same on line 3.

**2. Ctrl+Z after Clear everything and Undo, or after Load the example, joins two tables into one.**

Use the small mission's entries and table, and the dump `600,A,50`. Select all of the table, and paste
`A,100,20` and `A,900,100` over it, with a final line break. Press **Clear everything**, then **Undo**,
and then Ctrl+Z, with the tables still on the screen.

- **Right:** the field has one table or the other. So the sample is 5 °C by the old one, or is off the new one.
- **Seen:** the field has all four lines, which are saved and accepted as one table. The sample is
  exported as **10.000 °C**, which neither table gives, with no warning. The model's field does the same.
- **It also lets the made-up tables pass as yours.** After that paste, press **Load the example** and then
  Ctrl+Z, as one might to take it back. The old table is added at the end of the example's, which loses
  its label. Add the dump `1799107900,BATTERY,1620`, and give the entries 1799107860 and 1799113536. The
  sample is exported as **11.026 °C**, by the made-up table, and nothing on the page is called made up.

**3. A paste of over a megabyte onto a dump loses that dump for good.**

In the small mission, select all of Dump 1, and paste 100,000 lines such as `0,B,0` and `1,B,1` over it,
as one might by mistake for a new dump. Press Ctrl+Z.

- **Right:** A's ten samples come back, as they do after a paste of 50,000 such lines. Or else the page
  offers Undo, as it does for Remove. README.md says only that so long a dump can't be edited.
- **Seen:** the field is gone at once, Ctrl+Z does nothing, and there's no Undo. The new text is saved,
  and A's samples are lost.

### For the owner to decide

Each of these was seen, and could mislead a user. README.md gives only the last three, in whole or in part.

- **An unticked orbit comes back unannounced when either of its entries is corrected.** In the small
  mission, with a tolerance of 21, untick orbit 2, and A fails. Change the last entry to 12000.5. Orbit 2
  is folded again, and A passes. It looks deliberate, but pasting refined times would undo every untick.
- **A dump that's cut short in its last number gives a believable sample.** `1800,A,500` cut to
  `1800,A,50` is kept as 5 °C, unreported, unless another dump has that instant.
- **What a heading says of units or order is ignored.** Below `time_ms,A`, times are read as seconds. A
  model below `sensor,celsius,minutes` is accepted, though its columns are taken the other way round.
- **Undo of Clear everything drops a setting that was changed meanwhile,** such as an orbit period, and
  doesn't offer it back as it does for pasted text.
- **One instant that's printed two ways can count twice, and hide a conflict.** Times are cut, so
  `1799145000.122999907`, a float with nine places, is a millisecond before `2027-01-05T10:30:00.123Z`.
  Counts of 200 and 100 at those times are both kept.
- **Renaming a dump runs the pipeline for each letter.** With a million samples, typing a name of 25
  characters took 48 seconds, where opening the file took 2.
- **Names that look like numbers differ between the files.** The sensor `007` is `007` in the file of
  every sample's fate, and `'007` in the correlation, so a program can't match them. So are `1.10` and `TRUE`.

### What was tried, and held

- A full disk, which is reported and keeps the last save; reloading straight after a change; fast typing;
  double clicks on Clear everything and Load the example; and Undo of Remove after the example has gone.
- Files that are empty, UTF-16 or Latin-1, or have zero bytes or a byte order mark; a file dropped on the
  wrong field; and the page's own exports pasted back in. What couldn't be read was reported.
- Settings that are typed and not entered before a download; odd numbers for the slices and the stuck
  rule; ticks in a paged and sorted orbit table; and a search of the curves, which leaves their file whole.
- German and Arabic browsers, in other time zones and across a change of clocks. The files were the same.
- 20,000 sensors, 1,000 modes, a year of entries given twice, 40 tables of 4,096 points, and a paste of
  300,000 lines. The last two took 14 seconds each, and no other step over 8. Nothing panicked.

## 2027-01-08, at bfa15b4

Two bugs, both outside the proved rules. Everything was tried on the released page, in Chromium.

"The small mission" below is TICKET.md's: the table `A,0,0` and `A,1000,100`; entries 0, 6000 and
12000; A's counts 100, 300, 200, 500, 400, 120, 340, 220, 560 and 420, at 600 and every 1200 seconds
after it; the model `A,0,32` and `A,100,32`; and five slices.

### Bugs

**1. Where sensors' lines alternate, a damaged name leaves a hole in its table, which is still used.**

Use the small mission's entries, the dump `600,A,500` and `600,B,500`, and these calibration tables,
in which line 3 should begin with `A`:

    A,0,0
    B,0,0
    a,500,80
    B,500,80
    A,1000,100
    B,1000,100

- **Right:** A has no usable table, and B's sample is 80 °C. README.md says that a line in the middle of
  a table, whose name is blank or on no other line, costs that sensor its whole table. That's what
  happens when the same lines are grouped by sensor. Alternating lines are otherwise read correctly.
- **Seen:** A's sample is kept and exported as **50.000 °C**, where its table says 80. B's sound table is
  thrown out. The only problem listed is "Line 3: “a” isn't the sensor on the lines above and below.
  The table for B isn't used." Nothing names A. A blank name on line 3 does the same.
- **It turns a model's `fail` into a `pass` too.** In the small mission, set the tolerance to 21, and
  give the model in order of time: `A,0,32`, `B,0,5`, `C,0,5`, `A,50,90`, `B,50,5`, `C,50,5`, `A,100,32`,
  `B,100,5`, `C,100,5`. A fails, by 69 °C. With `a,50,90`, it should be `no model`, but it's **`pass`**.
  The problem says only that no model for `a` is used.

**2. A shadow entry that's given twice counts twice in the shading.** This is minor, and changes no file.

In the small mission, give the entries `0,600`, `6000,7800`, `12000,14400` and `18000`. The shadows
last 10, 30 and 40 minutes, and Fold shades 30 of the 100. Now repeat the line `0,600`, as
overlapping lists would.

- **Right:** still 30 minutes. README.md says that an entry at the same instant as a used one counts once.
- **Seen:** the shadow is drawn as 10 minutes, with no message.

### For the owner to decide

Each of these was seen, and could mislead a user. README.md gives all but the first two.

- **The same slip in a sensor's name, on two lines, isn't reported.** With the table `A,0,0`, `a,400,70`,
  `a,500,80` and `A,1000,100`, 500 counts are 50 °C and not 80. In a model, it turned a `fail` into a
  `pass`. README.md's "a slip that gives another sensor's name" hardly covers a sensor that's in no dump.
- **A sensor that has a model but no samples has no row in the Correlation,** so every row can pass
  though one sensor was never checked. Should it be `no data`? Reporting tables and models whose sensor
  is in no dump would settle this and the item above.
- **A heading in a comment swaps sensors without a word.** Below `time,A,B` and then `# time,B,A`, each
  gets the other's counts. Below `met C D`, which is reported, C's and D's counts are kept as A's and B's.
- **A mode misspelled on two lines, or two decimal commas, leave an unreported hole in a model,** which
  can then pass.
- **The correlation's file doesn't say that it was smoothed.** The small mission fails by 21 °C. With a
  smoothing of 5, its row is `,A,2,0,5,0.000,0.000,0.000,10.00,5.000,pass`, a perfect fit. That row still
  passes with a sample off the table, which only `off_table` shows in the file.
- **Adding one line to the example's tables ends their made-up label.** They then survive adding a dump,
  and would convert a real sensor that's called BATTERY.
- **Wrong entries can fold the wrong orbits.** With 0, 5500, 6000 and 12000, the false 5500 is used.
  With 0, 12000, 24000 and 30000, the double orbits are folded and the true one is left out. Both warn.
- **Good samples can be dropped.** Four equal seconds on each side of a long gap are masked as stuck,
  and a sample at second 60 conflicts with one in the next second. Both are counted on the page.

Two smaller things: a bad number of slices gets only "This isn't valid.", without the limits; and
**Clear everything** offers no Undo if only settings were changed.

### What was tried, and held

- Sixty drawn missions against a model written for this review, for both files of curves, the
  correlation, and each sample's fate. They had samples on orbits' edges, entries at the limits, modes,
  smoothing, 1 to 720 slices, 32-bit counts, and times before 1970 and thousands of years on.
- 34 spellings of a time, 26 dumps with odd or joined headings, odd names and settings, and 150 pastes
  of random text into the five kinds of source. Nothing panicked.
- Clear, Load the example and Remove, repeated and undone; reloading; typing with a second tab open,
  and with one asleep; sorting the table of curves; and Copy curves against the download.
- A million samples, a year of orbits in ten modes, and 200 sensors at 720 slices. No step took over 6 seconds.
