# Temperatures Folded by Orbit

This web page is for thermal engineers who compare a satellite with their model. It takes raw sensor
counts from overlapping telemetry dumps, and folds the orbits on top of each other, lined up on the
moment of entering shadow. It gives each sensor's low, median and high temperature through one
orbit, and a verdict on the model. It has no server, so what you paste stays in your browser.

    stet run --watch    # serves it at http://127.0.0.1:8080, with Node 22.15 or later
    stet release        # writes the site to site/dist

It's written in Stet, whose pages are experimental, and it has only been tried in Chromium.

## A first curve

The page opens on made-up telemetry. Press **Use my own data**, then **Paste the first dump**, and
paste these times and counts. One line is there twice, as it would be where dumps overlap.

```
2027-01-05T10:10:00Z, BATTERY, 150
2027-01-05T10:35:00Z, BATTERY, 50
2027-01-05T11:00:00Z, BATTERY, 120
2027-01-05T11:25:00Z, BATTERY, 220
2027-01-05T11:25:00Z, BATTERY, 220
2027-01-05T11:50:00Z, BATTERY, 170
2027-01-05T12:15:00Z, BATTERY, 70
2027-01-05T12:40:00Z, BATTERY, 140
2027-01-05T13:05:00Z, BATTERY, 240
```

Under **Calibration tables**, paste counts and their °C.

```
BATTERY, 0, 0
BATTERY, 1000, 100
```

Under **Shadow entries**, paste three times, which make two orbits of 100 minutes.

```
2027-01-05T10:00:00Z
2027-01-05T11:40:00Z
2027-01-05T13:20:00Z
```

Under **Thermal model**, paste minutes after entry and the predicted °C.

```
BATTERY, 0, 23
BATTERY, 40, 3
BATTERY, 100, 23
```

Open **Fold**, type 4 in **Slices**, and press Enter. Then open **Export**, and press **Download
curves**.

```
sensor,slice,from_deg,to_deg,from_min,to_min,samples,low_c,median_c,high_c
BATTERY,1,0.00,90.00,0.00,25.00,2,15.000,16.000,17.000
BATTERY,2,90.00,180.00,25.00,50.00,2,5.000,6.000,7.000
BATTERY,3,180.00,270.00,50.00,75.00,2,12.000,13.000,14.000
BATTERY,4,270.00,360.00,75.00,100.00,2,22.000,23.000,24.000
```

**Download correlation** gives the verdict. The model passes, since it's never more than 5 °C off.

```
mode,sensor,orbits,off_table,slices,mean_c,rms_c,worst_c,worst_min,tolerance_c,verdict
,BATTERY,2,0,4,1.917,2.610,4.167,87.50,5.000,pass
```

Export also has every mode's curves, and every sample's fate with the lines that it came from. Each
of the six tabs says how many samples its stage dropped, and why. Under Fold you can read a slice,
pick out an orbit, unfold the orbits onto a timeline, or leave some out.

## What you can paste

| Source | A line has | It may also have |
|-|-|-|
| Dumps, which can be dropped in as files | a time, a sensor and its counts | a column for each sensor instead, under a heading such as `time,BATTERY,RADIO` |
| Calibration tables | a sensor, counts and °C | |
| Shadow entries | a time | an exit time, which only shades the charts |
| A thermal model, if you like | a sensor, minutes after entry and °C | a mode |
| A mode log, if you like | a time, and the mode that began then | |

- Samples, points, entries and modes may come in any order. Lines end with LF, CR LF or CR, and one
  that begins with `#` is a comment.
- Cells are separated by commas, tabs, semicolons or spaces, so a name with a space needs one of the
  first three. Names have to match exactly, capitals included.
- A time is ISO 8601, in UTC unless it has an offset, or else seconds from 1970. It's cut to the
  millisecond.
- Counts are whole numbers of up to 32 bits, in decimal or as `0x7FF`. In a sensor's own column, a
  blank or `NaN` means no sample.
- In a dump, a heading is any line that begins with the word time, timestamp, datetime, date, utc or
  epoch. In the other sources, it's a first line with no digits, even `soon,HOT`, and it's passed
  over unreported.
- A dump needs a heading if a sensor's name is a number, which would otherwise be taken for counts.
- A line that can't be read is reported, and none of it is used.

## The rules

### Rules that must always hold

1. **A sample received twice counts once,** in one dump or across several.
2. **Conflicting copies are flagged.** If two copies differ, the sample is dropped, even if it's two
   against one.
3. **Counts outside the calibration table are never extrapolated.**
4. **Each kept sample falls in exactly one orbit and one slice.**
5. **Empty slices stay empty,** even while smoothing is on. They're gaps in the chart, and blank in
   the files.

### Settings

| Setting | It's beside | It accepts | It starts at |
|-|-|-|-|
| Orbit period | the shadow entries | a blank, or 20 to 100,000 minutes with up to three decimals | a blank |
| Settling time | the mode log | 0 to 100,000 whole minutes | 0 |
| The stuck rule | Mask stuck's chart | 2 to 1,000,000 samples, and 0 to 1,000,000 whole minutes | 8 and 15 |
| Slices | Fold's chart | 1 to 720 | 72 |
| Smoothing | Slices | an odd number of slices from 1 to 15 | 1, which is off |
| Tolerance | the correlation | 0 to 100 °C with up to three decimals | 5 |

Decimals come after a point, and a comma only between thousands. Anything else is refused and
changes nothing. It gets a message, unless it's a blank for the slices or the stuck rule. The
settings are saved, cleared and restored along with the sources.

### Samples

- **A sample is dropped for the first reason that applies,** and kept if none does: conflicting
  copies, no table, off the table, stuck, in no orbit, orbit left out. Dropping counts that are off
  the table can hide a real extreme, so Fold and Export warn of it.
- **A table** needs two different counts, and may give no count two temperatures. A temperature is
  on the straight line between the neighboring points, to the nearest thousandth of a degree.
- **A sensor is stuck** while its counts stay the same for at least both limits of the stuck rule,
  unless you exempt it. The whole run is masked. A change of one count ends a run, but a conflict
  doesn't. Nor does a gap, so four quiet seconds on each side of a day's gap are masked if their
  counts match.
- **A slice's low, median and high** are of all its samples, so an orbit that was sampled faster
  weighs more. The median of an even number is halfway between the middle two, with half a
  thousandth rounded up.

### Orbits

- **An orbit runs from one entry to just before the next,** and its slices are equal shares of its
  own length. No entry is ever made up, so a sample before the first, or from the last on, is in no
  orbit.
- **No orbit is shorter than 20 minutes.** The earliest entry is used, and one that's less than 20
  minutes after the last one used is passed over, with its exit. Its report names the line that was
  used, and Fold and Export count such lines. An entry at the same instant as a used one counts
  once, unreported.
- **The period** is the Orbit period, or the orbits' median length while that's blank. It sets the
  minutes that are shown, exported and compared with the model.
- **An orbit is left out** if you unticked it, or if it's more than a tenth off the period and you
  haven't ticked it. Fold and Export say how many of how many were left out unasked, and against
  what length. A period that you give may leave every orbit out.
- **A tick or untick outlasts a correction to the entries,** while the orbit's start and end are
  each less than 10 minutes from where they were. The latest such click wins. Beyond that it's
  another orbit, so one that you unticked can come back unannounced.

### Modes

- **A mode lasts until a different one begins,** and may return later. The last never ends, and
  repeating the current mode changes nothing.
- **An unreadable line, or two modes at one instant,** is reported, and the whole log goes unused.
- **An orbit is in a mode** if it begins at least the settling time after that mode last began, and
  ends no later than the next change. While a log is in use, Fold and Export count any folded orbits
  that are in none.
- **A mode's curves pool the kept samples of its folded orbits.** Modes change no sample's fate, no
  tick and not the period, and the overall curves have every folded orbit.
- **Fold shows all modes together, or one,** though its orbit table always lists every orbit. The
  choice isn't saved, and all are shown while the log lacks the chosen mode. A mode's shading is the
  median shadow of its own orbits, ticked or not, and there's none if they have no exit.

### Smoothing

- **A slice's smoothed median** is the median of its curve's kept samples in as many slices as the
  smoothing, centered on it. The last slice is next to the first, and none is taken twice. A fuller
  slice weighs more, and the result may lie outside the slice's own low and high.
- **Neighbors are taken in pairs,** one on each side at the same distance. If either is empty, both
  are left out, and no others make up for them. An empty slice has no smoothed median.
- **While smoothing is on,** Fold's chart draws the smoothed median, and the readout adds it. Fold's
  sentence and the correlation use it, and the page says over how many slices, which is never more
  than there are. The curves gain a last column, `smoothed_c`, wherever they're exported, copied or
  listed.
- **Smoothing changes no sample's fate,** and no slice's count, low, median or high. The dial, the
  sensors' small charts, the orbit table and the model aren't smoothed.

### Correlation

- **Each curve is compared only with its own model.** A model's line with no mode is for the overall
  curve, and a model for a mode that isn't in the log goes unused.
- **Every sensor has a row for the overall curve, and one for each mode in the log.** They're in
  order of mode, blank first, and then of sensor, capitals first. `orbits` counts the row's folded
  orbits, and `off_table` the sensor's samples in them that were dropped as off the table. The file
  of every mode's curves has the same order without the overall curves, so with no log in use it has
  only its heading.
- **A difference is the median minus the model at a slice's middle.** A slice that's empty, or that
  the model doesn't reach, isn't compared. A row and Fold's sentence give the mean, the root mean
  square, and the worst, which is the largest in size and the earliest in a tie. They're rounded to
  thousandths of a degree and hundredths of a minute, halves away from zero.
- **The verdict is the first that applies:** `no model`; `no data`, if no slice was compared;
  `fail`, if any difference exceeds the tolerance in size; `partial`, if any slice wasn't compared;
  and otherwise `pass`.

### Slips in tables and models

- **A bad line or a refused table costs its sensor** its whole table, or all its models for every
  mode.
- **A line whose name is blank, or is on no other line,** costs every sensor that has lines both
  above and below it. Its report names them. If over 20 of them were named in earlier reports, it
  only counts those.
- **Such a line with no digits,** like a repeated heading, is reported too. It costs a sensor only
  if the nearest lines above and below it, slips aside, are both that sensor's.
- **Fold and Export name each sensor that has a table or a model but no samples** in the dumps in
  use, and each model's mode that isn't in a log in use. Each list gives 20 names and then a count,
  and changes no figure.

### Damaged headings

Below a line of a dump that may be a new heading, columns are reported and not read until the next
heading.

- **A line that can't be read may be one** if it has words enough to name the columns and one of
  them could be a name, as in `met,C,D`. It isn't one if it only repeats the same names.
- **A word could be a name** unless it looks just like counts or a time, as `7`, `0x1F`, `1E5`,
  `3.3`, `1-2` and `10:30` do and `3V3_REG` doesn't. So a line of samples that's cut short, or run
  into the next, costs only itself.
- **Among lines with commas, tabs or semicolons,** a message such as `lost lock` costs only itself,
  unless it seems to move a sensor's column, or begins like a heading as `time sync lost` does.

### The made-up example

- **A dump, the tables, the entries or the model is made up while its text is exactly the
  example's,** even if it's renamed or switched off. One change makes all of it yours. A mode log is
  always yours, unless it's blank.
- **While anything made up remains, the top of the page and Export say so,** and name it if some
  sources are yours. The exported files have no such label.
- **Adding, opening or dropping in a dump removes every made-up source,** and says so. Your own
  sources and the settings stay. A file that can't be opened removes nothing, and nor does pasting
  over one of the example's dumps.

### Undo in a field

Undo and redo take back your own typing and pasting, as far as when the page last replaced the
field's text. It does that for Clear everything, Load the example, their Undo, a change in another
tab, and a setting that it refuses or tidies. A source's field keeps its last 1,000 steps, until you
open another source or stage.

## Limits

**Some mistakes in a dump can't be seen.**

- A dump that's cut short in its last number gives a believable sample.
- What a heading says of units or order is ignored, here and in the other sources.
- Below `# time,B,A`, below `met C D` among lines with commas, or below a damaged heading whose
  names all look like counts or times, columns may be read under the heading before. Of those three
  lines, only the comment goes unreported.
- A row of units such as `UTC,DN,DN` passes for a heading, as does `time sync lost` at the top or
  among lines that have only spaces. Their words become sensors with no table.
- A float time just under a millisecond is cut to the one before, and can hide a conflict.
- A leap second, 23:59:60, is read as the next day's first second, so good samples in those two can
  conflict.

**Some slips leave a hole in a table or a model that's still used.**

- A sensor whose lines are all on one side of a slip keeps its table. If the lost point was its own,
  the table is shorter, or has a hole if its points weren't in order.
- The same slip on two lines shows only as an unused name on Fold and Export, or under Paste if
  those lines can't make a table. So do two decimal commas: `A,10,18,5` and `A,20,19,5` are a model
  for the mode `5`.
- Nothing shows a slip that gives a sensor with samples or a logged mode, a line that has become a
  comment, or one that's run into another sensor's line above it.

**Wrong entries can fold the wrong orbits.**

- A false entry just before a true one is used in its place, and one that's 20 minutes or more from
  both its neighbors splits its orbit.
- If most orbits lack an entry, the double ones are folded and the true ones left out, until you
  give the period.
- A repeated entry with an exit counts twice in the shading.

**The files need some care.**

- Only medians are judged, so a row can pass though single samples are far off, or were dropped as
  off the table.
- Smoothing flattens real peaks and corners too, so it can change a verdict either way. The
  correlation's file doesn't say that it was smoothed.
- `+X_PANEL` is written as `'+X_PANEL`, so that it can't run as a formula, and a program sees that
  apostrophe. The sensor `007` is `'007` in the correlation, but `007` in the file of fates.
- There's no byte order mark, so Excel may garble a name that isn't ASCII.
- Two dumps can have one name. Rename one to tell their copies apart.

**Some changes are slow, or can't be taken back.**

- Each change runs the pipeline again, which took about 0.3 seconds for 100,000 samples, or 0.8 with
  a smoothing of 15. So renaming a dump is slow with a million samples.
- A dump of over a megabyte is read in full, but can't be edited. A paste of that size onto a dump
  can't be undone.
- Undo of Clear everything drops a setting that was changed meanwhile. There's no Undo if only
  settings were cleared.
- After an invalid entry for the slices or the stuck rule has been put back, undo can join the two
  numbers.
- If two tabs change what was pasted at the same moment, the later save wins, even for another
  source.

## What's proved, and what's tested

To check it all, run `stet prove --thorough` and then `stet test --thorough --scripts`.

The proofs hold for every input, but they start from the samples, tables, entries and log as they
were read, and end before anything is drawn or written as CSV.

- The five rules that must always hold are proved. Each sensor appears once, with its own samples,
  table and stuck rule, and each slice's row of the export has just its figures.
- Under **Samples**, the reasons for dropping, which tables are accepted, the temperatures, the
  stuck runs and a slice's figures are proved, and so are the totals received, kept and dropped. The
  counts and number of samples shown for a stuck run are only tested.
- Under **Orbits**, it's proved which entries are used, what the orbits and the period are, which
  orbits are left out, and how many unasked. A click changes no other orbit, and with no period and
  no click, at least one is folded.
- Under **Modes**, each orbit's mode, the count in none, and each mode's samples and curves are
  proved. No sample is in two modes, and a log that's in use never has two modes at one instant.
- Under **Smoothing**, the smoothed median is proved, and so is that it changes no fate and no other
  figure. It's never beyond the curve's coldest or hottest sample, and it's just the median with 1,
  or with 3 beside a gap.
- A curve passes only if every slice has samples and is within the tolerance of the model. The
  verdict follows from the differences, and the worst is the largest in size. Working those out is
  only tested, so a `fail`, `partial` or `no data` isn't proved to be deserved.
- The lists of sensors without samples and of modes that aren't logged are exact, for usable tables
  and models.
- It's proved which sources are made up, and that removing them leaves none and changes none of
  yours.

The rest is only tested.

- Reading your text and writing the files are compared with a slow model, which is a second, simpler
  pipeline, on generated missions of up to three sensors in mixed layouts and spellings. That covers
  the angles, minutes and line numbers, `smoothed_c`, each curve's choice of model, and the
  correlation's figures.
- Damaged headings, slips in names and the reports of entries that are passed over are tried on
  generated text. Other damage, such as a bad mode log, is tried only on chosen cases.
- Page tests paste in four generated missions, to check that the page hands the pipeline your
  sources and settings. Others read back the tabs, warnings, labels, charts and tables for missions
  that were worked out by hand, including the first curve above.
- Page tests also try the settings' fields, saving, Undo, two tabs at once, undo in a field, and
  that adding a dump removes the example.
- The proofs don't say that the pipeline finishes. Any index or sum that the compiler couldn't show
  to be safe is checked as the page runs.

## The code

Everything is in site/src, where only project.stet and views/ have any state.

| Where | What it does |
|-|-|
| rules/ | It has the pipeline and its claims. Start at analysis.stet, which runs pipeline.stet for each sensor by the plan from planning.stet. |
| formats/ | It reads and writes text. dumps.stet relies on headings.stet and damage.stet, and tables.stet on points.stet and blame.stet. typed.stet reads the settings. |
| sources.stet, project.stet | They hold what was pasted, and work out all that follows from it. |
| views/, charts/ | They draw the page, and work out the charts' geometry. Every setting's field is in setting_fields.stet. |
| example/ | It makes the made-up example. |
| missions/ | It has only tests: missions that were worked out by hand, and generated ones with their slow model. |
| helpers.tests | It has the steps that page tests share. A new page test can start from missions/small.tests. |

The page uses Stet's look, tabs, toasts, uploads, icons, shortcuts, undo, data_table and code_view.
It leaves out extra/zoomable, which would magnify a chart without relabeling its axes; extra/panes,
since the page scrolls as one; and tooltips, since a slice's figures are always in view beside the
chart. The mode is chosen in a plain select, as the orbit is.
