# Notes

## Open questions about the spec
None.

## Rules that must always hold
1. An incident counts at most once, as the trip of the first engine to arrive.
2. A run that any of its rows shows was canceled on the way never counts.
3. A trip is never thrown out for being slow.
4. A district with too few incidents gets no verdict.
5. A district is never said to meet the target when too many of its trips were late, or to miss it
   when enough were on time. Nor is it said to do either if its incidents in doubt could turn that.
6. A higher percentile is never reported as quicker than a lower one.
7. The same incidents and options give the same report, whatever the order of the rows and files.
   Joined exports, each with the eight columns, give that report too, or are refused.
8. Every district that the logs name is in each table of verdicts exactly once, whatever the dates.
9. The limit on distance never changes the table of verdicts.
10. The dates keep an incident whole, with its trip, or count it as outside them or as undated. In a
    comparison, a kept one is on just one side, whose verdicts are the report's for those dates.
11. A district is never called faster or slower unless both sides have a verdict and its percentile
    moved that way.
12. `--keep-going` makes a difference only to a log with a bad cell, and no engine's row with one
    goes by without being named and counted.

## Other rules

### Reading a log
- Names of columns and unit types ignore case. Names of incidents, districts and units don't.
- Blank rows are ignored, and so are spaces of any kind around a cell's text. But a space beside a
  quoted cell, outside its quotes, stops the program.
- Times are read to the microsecond, and the seventh to ninth decimals are dropped. A time with ten
  or more decimals is refused, as a bad cell.
- Distances are rounded to the thousandth as they're read, so 50.0004 is within a limit of 50. One
  under 0 or over 20,000 is a bad cell.
- The program stops for an engine's row with a blank incident or district, for an incident whose
  engines' rows name two districts, and, without `--zone`, for a mix of times with and without
  offsets.
- The cells of other units' rows aren't checked, and a blank district there is ignored. Those rows
  are counted whatever their dates.
- A later header that's skipped names no district, and isn't counted. A header that names any of the
  eight columns twice stops the program.

### Trips
- If the first engine has no en route time, or arrived before it left, the incident has no trip.
  The second engine doesn't stand in for it.
- An engine with no arrival time is taken not to have arrived.
- An engine that's canceled at the very moment of its arrival was canceled on the way.
- A row with a blank unit or en route time is a run of its own. An engine that's canceled and then
  sent again at another time can still count.
- A trip of no seconds counts, and one that takes exactly the target is on time. Fractions of a
  second round up, before a trip is compared with the target or with another.
- A trip's time of day is when it went en route.

### Clocks and dates
- With `--zone`, a time in the hour that repeats is read so as to make its own row's trip shortest.
  A row that then fits in either hour is put where its incident's engines set out closest together.
- In that hour, an en route time with no offset matches another row's in either hour, unless its own
  row had certainly arrived before the second.
- For the 30 days between an incident's en route times, one that fits in either repeated hour is
  taken to be in the first.
- A time's day goes by the same clock as its hour. So 24:00 is on the next day, and a time that the
  clocks skip is on the day that it's moved forward to.
- `--compare` has to be after `--from`, and no later than `--to`. A side may have no incidents.

### Bad cells, with `--keep-going`
- A row is named for its first bad cell, in the order en route, arrived, canceled, distance. Each
  copy of a repeated row is named and counted. If another mistake stops the program, the rows before
  it are still named, and its own row is named for that mistake alone.
- If a bad row can't be named, as when standard error is on a full disk, the program stops with 3.
- A cancellation that can be read in a bad row still cancels its run. A bad cancellation may have,
  so none of that run's rows gives a trip.
- A bad arrival with no en route time to go by may have been at any time.
- A row with a bad en route time may belong to any of its unit's runs, so none that it might cancel
  gives a trip. If its time of cancellation is in the hour that repeats, that's unknown too.
- A bad en route time costs a tie its trip even if both rows are the same unit's.
- An incident with no trip has the reason `a row couldn't be read` if any of its engines' rows has a
  bad time or cancellation, even if another reason is true too.
- A bad time doesn't count as one written without seconds. Nor does any cancellation's time.

### Figures
- `--min-incidents` counts incidents with a trip. It's raised if fewer couldn't bound the
  percentile: to 36 for the 90th at 95% confidence.
- A percentile is one of the trips' own times, and never a blend of two.
- A trip with no distance counts toward its district's verdict, but not toward any line.
- A period needs a verdict's minimum, of trips with a distance, to be part of a line.
- A line also needs enough trips to bound the target's percentile (36 by default) that aren't at
  their period's median distance, since its slope rests on those. Any other distance will do,
  however near the median it is.
- Another percentile's slope or base says "too few trips" in place of its interval, if those trips,
  or its period's, couldn't bound it. At 95% confidence, the 95th needs 72 and the 99th needs 368.
- A line's slope is fitted to a tenth of a second, and its bases are whole seconds. They round up,
  except for percentiles below the target's, which round down.
