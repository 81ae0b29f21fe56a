# Temperatures Folded by Orbit

A web page that turns overlapping satellite telemetry dumps into each sensor's low, median and high
temperature over one orbit, lined up on the moment of entering shadow. It has no server, and what you
paste stays in your browser. It's written in Stet, whose pages are experimental, and has only been
tried in Chromium.

    stet run --watch    # serves it at http://127.0.0.1:8080, with Node 22.15 or later
    stet release        # writes the site to site/dist

## Using it

The page opens on a day of made-up telemetry. Its six tabs are the stages of the pipeline, and each
says how many samples it dropped and why. Press **Use my own data**, and paste these:

| Source | A line looks like | |
|-|-|-|
| Dumps | `2027-01-05T10:30:00Z, BATTERY, 1620` | Or a column for each sensor, under a heading such as `time,BATTERY,RADIO`. Files can be dropped in too. |
| Calibration tables | `BATTERY, 1314, 20` | Counts, and then °C. |
| Shadow entries | `2027-01-05T09:38:36Z` | An exit time may follow, which only shades the charts. |
| A thermal model | `BATTERY, 35.4, 8.9` | Minutes after entry, and then °C. It's optional. |

Under **Fold**, point at the curve to read a slice, pick out one orbit, unfold the orbits onto a
timeline, or leave some out. **Export** gives the curves as CSV, and a second file with what became
of every sample and the lines that it came from.

## Open questions

The spec is silent on these. This is what the page does today.

- **Which conflicting copy wins?** None, even if it's two against one.
- **When is a sensor stuck?** When its counts stay the same for at least 8 samples and 15 minutes.
  You can change both, or exempt a sensor. The whole run is masked. A gap in the data or a conflict
  doesn't end a run, and a change of one count does.
- **Are slices equal in time or in angle?** In angle. Each orbit runs from one entry to just before
  the next, and is cut into 72 equal shares, or any number up to 720. The minutes that are shown are
  those of the median orbit.
- **What about a missed shadow entry?** An orbit that's more than a tenth off the median length is
  left out until you tick it. That assumes that most entries are right. No entry is ever made up, so
  a sample before the first, or at or after the last, is in no orbit.
- **A median of what?** Of all the samples in a slice, so an orbit that was sampled faster weighs more.

## The rules, and what's proved

These are proved for every input, in site/src/rules. They begin after the text has been read, and
end before anything is drawn or written.

- **A sample received twice counts once.** Each instant at which a sensor was heard gives exactly one
  sample, which has all its copies.
- **Conflicting copies are flagged.** A sample has no counts just when its copies disagree, and then
  it never reaches a curve.
- **Counts outside the table are never extrapolated.** There's a temperature just when the counts lie
  within the table. It's on the straight line between the neighboring points, to the nearest
  thousandth of a degree.
- **Each kept sample falls in exactly one orbit and one slice,** and the slices' counts add up to the
  number kept.
- **Empty slices stay empty.** A slice has figures just when a kept sample is in it. Its low and high
  are its own coldest and hottest, and no more than half its samples lie on either side of its median.
- The search for stuck runs finds every run that meets the limits, and no other.

These are only tested:

- Reading the pasted text, accepting a good table, and pooling the dumps by sensor.
- Masking the samples in the runs that were found, which reason a dropped sample is given, and which
  orbits are left out. The pipeline as a whole is also compared with a slow model, on generated dumps.
- The counts on the tabs, the charts, the tables, both CSV files and the comparison with a thermal
  model. Page tests read these back for a small mission that was worked out by hand.
- Saving, Undo, and two tabs at once.

To check it all, run `stet prove --thorough` and then `stet test --thorough --scripts`.

## Other things you may notice

- Cells may be separated by commas, tabs, semicolons or spaces, and a line that begins with `#` is a
  comment. Sensors' names have to match exactly, capitals included.
- A time is ISO 8601, in UTC unless it has an offset, or else a number of seconds, which is shown as
  if from 1970. It's cut to the millisecond.
- Counts are whole numbers of up to 32 bits, in decimal or as `0x7FF`. In a sensor's own column, a
  blank or `NaN` means no sample.
- A line that can't be read is reported, and none of it is used. In a calibration table or a model,
  it costs the sensor that it names its whole table.
- Dropping counts that are off the table can hide a real extreme, so Fold and Export warn of it.
- Each change runs the pipeline again, which took about 0.3 seconds for 100,000 samples. A dump of
  over a megabyte is read in full, but can't be edited on the page.

## The code

In site/src, rules/ has the pipeline, formats/ reads and writes text, charts/ has the geometry, and
example/ makes the sample data. None of those has any state. project.stet holds what was pasted, and
views/ draws it.

The page uses Stet's look, tabs, toasts, uploads, icons, data_table and code_view. It leaves out
extra/zoomable, which would magnify a chart without relabeling its axes; extra/panes, since the page
scrolls as one; and tooltips, since a slice's figures are always in view beside the chart.
