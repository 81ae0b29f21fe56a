# Temperatures Folded by Orbit

A web page that turns overlapping satellite telemetry dumps into each sensor's low, median and high
temperature over one orbit, lined up on the moment of entering shadow. It has no server, and what you
paste stays in your browser. It's written in Stet, whose pages are experimental, and has only been
tried in Chromium.

    stet run --watch    # serves it at http://127.0.0.1:8080, with Node 22.15 or later
    stet release        # writes the site to site/dist

## Using it

The page opens on a day of made-up telemetry. Its six tabs are the stages of the pipeline, and each
says how many samples it dropped and why. Press **Use my own data**, and paste these:

| Source | A line looks like | |
|-|-|-|
| Dumps | `2027-01-05T10:30:00Z, BATTERY, 1620` | Or a column for each sensor, under a heading such as `time,BATTERY,RADIO`. Files can be dropped in too. |
| Calibration tables | `BATTERY, 1314, 20` | Counts, and then °C. |
| Shadow entries | `2027-01-05T09:38:36Z` | An exit time may follow, which only shades the charts. |
| A thermal model | `BATTERY, 35.4, 8.9` | Minutes after entry, then °C, and perhaps a mode. It's optional. |
| A mode log | `2027-01-05T11:00:00Z, PAYLOAD_ON` | When each operating mode began, in any order. It's optional. |

Under **Fold**, point at the curve to read a slice, pick out one orbit, unfold the orbits onto a
timeline, leave some out, look at one mode, or smooth a noisy median. **Export** judges the model against
each curve, and gives four CSV files: that correlation, the overall curves, every mode's curves, and what
became of every sample with the lines that it came from.

## The rules, and their limits

### Samples

- **No conflicting copy wins,** even if it's two against one.
- **A sensor is stuck** when its counts stay the same for at least 8 samples and 15 minutes. You can
  change both, or exempt a sensor. The whole run is masked. A change of one count ends a run, and a
  conflict doesn't. Nor does a gap, or a sensor that's heard only in short passes could never be found
  stuck. So four quiet seconds on each side of a day's gap are masked, if their counts happen to match.
- **The median pools all the samples in a slice,** so an orbit that was sampled faster weighs more.

### Orbits

- **Slices are equal shares of their own orbit.** Each orbit runs from one entry to just before the
  next, and is cut into 72, or any number up to 720.
- **No orbit is shorter than 20 minutes.** The entries are taken in order of time, and the first is
  used. One that's less than 20 minutes after the last one used is passed over, with its exit. Each
  such line is reported, naming the line that was used, and Fold and Export say how many there are. An
  entry at the very same instant as a used one counts once, unreported. But if it has an exit, it
  counts twice in the shading.
  - The times alone can't say which entry is true. A false one just before a true one is used in its
    place, and shifts the orbit until you delete it.
  - A false entry that's 20 minutes or more from both its neighbors is used, and splits its orbit.
- **No entry is ever made up,** even from the period. So a sample before the first entry that's used,
  or at or after the last, is in no orbit.
- **The period** is the **Orbit period** that you give beside the shadow entries, or the orbits' median
  length while that's blank, as it starts. It sets the minutes that are shown and exported, and those at
  which the model is compared. It's saved with the other settings. You can give from 20 to 100,000
  minutes, with up to three decimals after a point, and a comma only between thousands. Anything else
  is refused with a message, and changes nothing.
- **An orbit that's more than a tenth off the period is left out** until you tick it. Fold and
  Export say how many of how many, and against what length. They don't count an orbit that you've
  ticked or unticked.
  - The median assumes that most entries are right. If most orbits lack an entry, the double ones are
    folded and the true ones are left out, until you give the period.
  - A period that you give may leave every orbit out.
- **A tick or untick outlasts a correction to the entries.** It applies to an orbit whose start and end
  are each less than 10 minutes from those that it had when you clicked. If several clicks apply, the
  latest wins.
  - If either has moved by 10 minutes or more, it's another orbit, which is folded or not by its length
    alone. So an orbit that you unticked can then come back, and the page doesn't say so.

### Modes

- **A mode lasts until a different one begins,** and may return later. The last never ends, and
  repeating the current mode changes nothing. Names have to match exactly, capitals included.
- **An unreadable line, or two modes at one instant, is reported, and the whole log goes unused.** A line
  has just a time and a name, so a name with a space needs a comma, tab or semicolon before it.
  - A first line with no digits, even `soon,HOT`, is taken for a heading and isn't reported.
- **An orbit is in a mode** if it begins at least the **Settling time** after that mode last began, and
  ends no later than the next change. Otherwise it's in none, and while a log is in use, Fold and Export
  say how many folded orbits that is, if any. The settling time is beside the log. It's whole minutes
  from 0 to 100,000, and starts at 0.
- **A mode's curves pool the kept samples of its folded orbits.** Modes change no sample's fate, no tick
  and not the period. The overall curves still have every folded orbit, even one that's in no mode.
- **Fold shows all modes together, or one.** The curves, samples, dial, readout and comparison follow
  that choice, and the orbit table always lists every orbit. The choice isn't saved, and while the log
  lacks the chosen mode, all are shown together.
- **A mode's shading** is the median shadow of its own orbits, ticked or not. If none of them has an
  exit, there's no shading.

### Smoothing

- **Smoothing** is beside Slices, and is shared by all sensors and modes. It's an odd whole number of
  slices from 1 to 15, and starts at 1, which is off. Anything else, or a blank, is refused with a
  message and changes nothing. It's saved, cleared and restored with the other settings.
- **A slice's smoothed median** is the median of all its curve's kept samples in that many slices,
  centered on it. The last slice is next to the first, and none is taken twice. A mode's curve uses
  only that mode's samples.
  - The neighbors are taken in pairs, one on each side at the same distance. If either is empty, both
    are left out, so that a gap doesn't pull the median to one side.
  - It pools samples and not medians, so a fuller slice weighs more. It may lie outside the slice's own
    low and high.
- **An empty slice has no smoothed median,** even if its neighbors have samples, since empty slices stay
  empty. So it's still a gap in the chart, blank in the files, and not compared with the model. It
  does count as one of its neighbors' slices, which reach no further to make up for it.
- **While smoothing is on,** Fold's chart draws the smoothed median, and the readout adds it. Fold's
  sentence and the Correlation use it in place of the median, and say over how many slices, which is
  never more than there are. Both files of curves, Copy curves and Export's table of curves gain a last
  column, `smoothed_c`. The dial, the sensors' small charts and the orbit table aren't smoothed.
  - Smoothing flattens a real peak as it does noise, and the model isn't smoothed. So it can turn a
    `fail` into a `pass`, or at a sharp corner a `pass` into a `fail`.
  - The correlation's file keeps its columns, and doesn't say that it was smoothed.
- **Smoothing changes no sample's fate,** and no slice's count, low, median or high.

### Correlation

- **Each curve is compared only with its own model.** A model line's fourth cell names its mode. Without
  one, or with a blank, it's for the overall curve. A model for a mode that isn't in the log goes unused,
  and Fold and Export name that mode.
- **A bad line or a refused table costs that sensor all its models,** even if its mode isn't in the log.
- **Every sensor has a row for the overall curve, and one for each mode in the log.** They're in order
  of mode, blank first, and then of sensor, with capitals before small letters. `orbits` counts the row's
  folded orbits, and `off_table` the sensor's samples in them that were dropped as off the table.
- **A difference is the median minus the model at a slice's middle.** While smoothing is on, that's the
  smoothed median. A slice that's empty, or that the model doesn't reach, isn't compared. A row gives
  the mean, the root mean square, and the largest in size with its minute, the earliest winning a tie.
  They're rounded to thousandths of a degree and hundredths of a minute, halves away from zero. Fold's
  sentence has the same figures, to the same places.
- **The verdict is the first that applies:** `no model`; `no data`, if no slice was compared; `fail`, if
  any difference exceeds the **Tolerance** in size; `partial`, if any slice wasn't compared; else `pass`.
  The tolerance is beside the table. It's from 0 to 100 °C, with up to three decimals after a point, and
  starts at 5.
  - Only medians are judged. A row can pass though single samples are far off, or were dropped as off
    the table, so read `off_table` too.
- **The file of every mode's curves** is in the same order, and doesn't repeat the overall curves. With
  no log in use, it has only its heading.
- The log, the settling time and the tolerance are saved, cleared and restored with the rest. A bad
  setting, or a blank, is refused with a message and changes nothing.

### Slips in tables and models

- **A line whose name is blank, or is on no other line, costs every sensor that has lines both above
  and below it.** Each loses its table, or all its models, and the line's report names them. If over 20
  of them were named in earlier reports, it only counts those.
  - A line with no digits, such as a repeated heading, is reported too. It costs a sensor only if the
    nearest lines above and below it, slips aside, are both that sensor's.
  - A sensor whose lines are all on one side of the slip keeps its table. If the lost point was its own,
    the table is shorter, or has a hole if its points weren't in order.
  - This rule can't see a slip that gives another sensor's name, or the same slip on two lines. Nor can
    it see a line that has become a comment, or is run into another sensor's line above it.
- **Fold and Export name each sensor that has a table or a model, but no samples in the dumps in use.**
  They also name each model's mode that isn't in a log in use. Each list gives 20 names, and then a count.
  - That's how the same slip on two lines shows, or two decimal commas: `A,10,18,5` and `A,20,19,5` are
    a model for the mode `5`. It changes no figure or file, so the table or model with the hole is used
    until you mend it.
  - If the lines with the slip can't make a table, they're reported under Paste instead, and the one
    with the hole is still used. A slip that gives a sensor with samples, or a logged mode, can't be seen.

### The example

- **A source is made up while its text is exactly the example's,** even if it's renamed or switched off.
  A source is a dump, the tables, the entries or the model. Once you change its text it's yours, so if
  you add one line to the example's tables, the rest of them are no longer called made up.
  The example has no mode log, so a log is always yours, and a blank one is nobody's.
- **Adding, opening or dropping in a dump removes every made-up source,** and says so. Your own sources
  and the settings stay. A file that can't be opened removes nothing, and nor does pasting over one of
  the example's dumps.
- **While any made-up source remains, the top of the page and Export say so.** If some sources are
  yours, they say which are still made up. The exported files themselves have no such label.

### Reading and writing

- **A heading in a dump** is a line that begins with time, timestamp, datetime, date, utc or epoch. A
  dump may have several, and a comment is never one. Below a line that may or may not be a heading,
  columns are reported and not read until the next. That's a line that can't be read and has words
  enough to name the columns, such as `met,C,D`, or one such as `time sync lost` among lines with
  commas, tabs or semicolons. Among such lines, a message such as `lost lock` costs only itself, unless
  it seems to move a sensor's column.
  - It makes no difference that a name begins with a digit, as `3V3_REG` does. A line of samples that's
    cut short, or run into the next, costs only itself.
  - Names that look just like counts or times can't be told from such a line: `7`, `0x1F`, `1E5`, `3.3`,
    `1-2` or `10:30`. If a damaged heading has only those, it's reported, but the columns below it may be
    read under the heading before.
  - Some lines can't be told from a heading, and their words become sensors with no table: a row of
    units such as `UTC,DN,DN`, or `time sync lost` at the top or among lines that have only spaces.
  - Some headings can't be told from a remark, and the columns below them are read under the heading
    before: `# time,B,A`, and `met C D` above lines with commas. Only the second is reported.
- **A leap second,** 23:59:60, is read as the next day's first second. So samples in those two seconds
  can be taken for copies of each other, and dropped as conflicting.
- **The exports keep an apostrophe, and have no byte order mark.** `+X_PANEL` is written as
  `'+X_PANEL`, so that it can't run as a formula, and a program sees that apostrophe. Excel may garble
  a name that isn't ASCII.

## What's proved, and what's tested

These rules are proved for every input, in rules/, formats/export.stet and sources.stet. The proofs start
from the samples, tables, entries and log as they were read. Reading your text, drawing the page and
writing the CSV are only tested.

- **A sample received twice counts once,** in one dump or across several. Each instant at which a
  sensor was heard gives exactly one sample, which has all its copies.
- **Conflicting copies are flagged.** A sample is dropped as conflicting just when two of its copies
  differ, whatever else is wrong with it.
- **Counts outside the table are never extrapolated.** There's a temperature just when the counts lie
  within the table. It's on the straight line between the neighboring points, to the nearest
  thousandth of a degree.
- **Each kept sample falls in exactly one orbit and one slice,** and the slices' counts add up to the
  number kept.
- **Every orbit begins and ends on entries that you gave, and lasts at least 20 minutes.** There's one
  from each entry that's used to the next. Each entry's time is either used or passed over, and it's
  passed over just when it's less than 20 minutes after one that's used.
- **Empty slices stay empty.** A slice has figures just when a kept sample is in it. Its low and high
  are its own coldest and hottest. Its median is the middle sample, or halfway between the middle two,
  with half a thousandth rounded up. Its row in the export has just those figures, and its smoothed
  median while smoothing is on.
- **A smoothed median is the median of the curve's kept samples in the slices centered on its own,**
  round the orbit, each taken once, but for those that are opposite an empty one. An empty slice has
  none. It's never beyond the curve's coldest or hottest sample. It's just the median with a smoothing
  of 1, or of 3 beside an empty slice.
- **Smoothing changes no sample's fate,** and no slice's count, low, median or high.
- Every sensor in the dumps appears once, with its own samples, its own table and its own stuck rule.
- A sample is dropped for the first of these reasons that applies, and kept if none does: conflicting
  copies, no table, off the table, stuck, in no orbit, orbit left out. The totals received, kept and
  dropped for each reason are exact.
- A sample counts as stuck just when it's in a run that meets both limits and its sensor isn't exempt.
  The stuck stretches cover just those runs.
- A table is accepted just when it has at least two different counts, and gives no count two temperatures.
- An orbit is left out just when you unticked it, or it's more than a tenth off the period and you
  haven't ticked it. The period is the one that you gave, or else the median length. The warning counts
  the orbits that were left out without your unticking them. Ticking one changes no other. If you give
  no period and change no tick, at least one is folded. Wrong entries can still fold the wrong orbits.
- **An orbit that you've unticked stays out until you tick it,** while its start and end are each less
  than 10 minutes from where they were. The latest click within that limit decides.
- **An orbit is in at most one mode.** It's in one just when the log gives that mode at least the
  settling time before the orbit begins, and no other from then until it ends. The count of folded
  orbits that are in no mode is exact. A log that's in use never has two modes at one instant, but
  refusing and reporting one that does is only tested.
- **A mode's curve holds exactly the kept samples of its own folded orbits,** with their fates
  unchanged, and no sample is in two modes. It's folded as the overall curve is, so its empty slices
  stay empty, and its smoothed medians come from those samples alone.
- **A curve passes only if every slice has samples, and is within the tolerance of the model** at the
  slice's middle. What's compared is the median, or the smoothed median while smoothing is on.
- Given the slices' differences from the model, the verdict is the first that applies, and the worst
  is the largest in size. Working out those differences is only tested, so a `fail`, `partial` or
  `no data` isn't proved to be deserved.
- The list of sensors without samples has just those that have a usable table or model and weren't heard.
  The list of modes has just those that have a usable model and aren't in the log. Showing them on Fold
  and Export is only tested.
- A source counts as made up just when its text is the example's, and the mode log never does. Removing
  the made-up sources leaves none of them, and changes none of yours.

These are only tested:

- Reading the pasted text, and writing the CSV files, with their angles, minutes and line numbers.
  Generated missions of up to three sensors are compared with a slow model, which is a second, simpler
  version of the pipeline. They're also written as overlapping, shuffled dumps in mixed layouts and
  spellings, and have to give the same exports.
  Files are also joined with bad headings and messages, and each line has to reach its own sensors or
  be reported. Lines of samples are cut short and run together, and have to cost only themselves.
  Other damage is tried only on chosen cases.
- That a damaged name costs the sensors around it their tables or models, and no others. Generated
  tables and models are mixed line by line, and none that's used may have a hole.
- That each curve is compared with its own model, and the figures in the correlation's rows, including
  `orbits` and `off_table`. Generated missions with logs and models are compared with the slow model,
  for this file and for every mode's curves.
- That the files and the table of curves have `smoothed_c` just while smoothing is on. Generated
  missions are smoothed and compared with the slow model, for both files of curves and the correlation.
  Generated slopes with gaps have to keep their medians.
- That each entry which is passed over loses its exit and is reported, with the right two lines.
  Generated lists of entries are compared with a slow model for the reports.
- That the top of the page and Export name the made-up sources, and that adding a dump removes them.
  The example is changed in three drawn orders, and both labels are read back after each step.
- That the page hands the pipeline the dumps that are switched on, and your tables, entries, model,
  log and settings. Four generated missions are pasted in, and the downloads compared with the slow model.
- All that's drawn: the tabs, warnings, charts and tables, a stuck stretch's counts and number of
  samples, the choice of a mode, its shading, the smoothed line, and Fold's sentence on the model. Page
  tests read these back for small missions that were worked out by hand.
- That undo and redo in a field never join two texts once the page has replaced one. The sources, a dump's
  name and the settings are tried in Chromium, and the sources with drawn edits.
- Reading the orbit period, settling time, tolerance and smoothing that you type, saving, Undo, and two
  tabs at once.
- That the pipeline always finishes. The proofs are about calls that return, and any index or sum that
  the compiler couldn't show to be safe is checked as the page runs.

To check it all, run `stet prove --thorough` and then `stet test --thorough --scripts`.

## Other things you may notice

- Cells may be separated by commas, tabs, semicolons or spaces, and a line that begins with `#` is a
  comment. Lines may end with LF, CR LF or CR. Sensors' names have to match exactly, capitals included.
- A time is ISO 8601, in UTC unless it has an offset, or else a number of seconds, which is shown as
  if from 1970. It's cut to the millisecond.
- Counts are whole numbers of up to 32 bits, in decimal or as `0x7FF`. In a sensor's own column, a
  blank or `NaN` means no sample.
- A line that can't be read is reported, and none of it is used. In a calibration table or a model,
  it costs the sensor that it names its whole table, or all its models.
- In tables, models, shadow entries and the mode log, a first line that has no digits is passed over as a heading.
- Dropping counts that are off the table can hide a real extreme, so Fold and Export warn of it.
- Undo and redo in a field take back your own typing and pasting, as far as when the page last replaced
  its text. It does that for Clear everything, Load the example, their Undo, a change in another tab, and
  a setting that it refuses or tidies.
  - A source's field keeps its last 1,000 steps, as whole texts, until you open another source or stage.
  - After an invalid entry for the slices or the stuck rule has been put back, undo can join the two numbers.
- If two tabs change what was pasted at the same moment, the later save wins, even for another source.
- A paste of over a megabyte onto a dump can't be undone.
- A dump that's cut short in its last number gives a believable sample.
- What a heading says of units or order is ignored.
- Undo of Clear everything drops a setting that was changed meanwhile. There's no Undo if only settings
  were cleared.
- A float time just under a millisecond is cut to the one before, and can hide a conflict.
- Renaming a dump is slow with a million samples.
- The sensor `007` is `'007` in the correlation, but `007` in the file of fates.
- Two files can have one name. Rename one to tell their copies apart in a conflict.
- Each change runs the pipeline again, which took about 0.3 seconds for 100,000 samples, or 0.8
  with a smoothing of 15. A dump of over a megabyte is read in full, but can't be edited on the page.

## The code

In site/src, rules/ has the pipeline, formats/ reads and writes text, charts/ has the geometry, and
example/ makes the sample data. None of those has any state. project.stet holds what was pasted, and
views/ draws it. missions/ has only tests: missions with odd entries, modes, noise or slips, and
generated ones with their slow model.

The page uses Stet's look, tabs, toasts, uploads, icons, shortcuts, undo, data_table and code_view.
It leaves out extra/zoomable, which would magnify a chart without relabeling its axes; extra/panes,
since the page scrolls as one; and tooltips, since a slice's figures are always in view beside the chart.
The mode is chosen in a plain select, as the orbit is.
