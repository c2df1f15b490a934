# Notes

## Open questions about the spec
None.

## Rules that must always hold
1. An incident counts at most once, as the trip of the first engine to arrive.
2. A run that any of its rows shows was canceled on the way never counts, whatever the order of the
   rows and files.
3. A trip is never thrown out for being slow.
4. A district with too few incidents gets no verdict.
5. A district is never said to meet the target when too many of its trips were late, or to miss it
   when enough were on time.
6. A higher percentile is never reported as quicker than a lower one.
7. The same incidents and options give the same report, whatever the order of the rows and files.
8. Every district that the logs name is in each table of verdicts exactly once, whatever the dates.
9. The limit on distance never changes the table of verdicts.
10. Every incident is in exactly one place: kept (on one side, if comparing), outside the dates, or
    undated. The dates never change its trip.
11. Each side's table of verdicts is exactly the report's for those dates.
12. A district is never called faster or slower unless both sides have a verdict and its percentile
    moved that way.
13. A log with no mistakes gives the same answer with `--keep-going` as without it.
14. No engine's row with a bad cell goes by without being named and counted.
15. Joined exports, each with the eight columns, give the same answer as separate files or are
    refused.
16. A district never meets or misses the target if its incidents in doubt could turn that.

## Other rules
- A verdict comes from the district's own trips and never from a line, since a line gives the
  percentile at one distance and hour, and the target is about all of a district's calls.
- The default target is the usual one for a first engine (NFPA 1710): nine calls in ten within four
  minutes, from going en route to arriving. By default, a verdict needs 50 incidents with a trip.
- If the first engine has no en route time, or arrived before it left, the incident has no trip.
  The second engine doesn't stand in for it.
- An engine with no arrival time is taken not to have arrived.
- Of engines that arrive together, the one with the slower trip counts.
- An engine that's canceled at the very moment of its arrival was canceled on the way.
- A row with a blank unit or en route time is a run of its own. An engine that's canceled and then
  sent again at another time can still count.
- In the hour that repeats, an en route time with no offset matches another row's in either hour,
  unless its own row had certainly arrived before the second.
- A trip of no seconds counts. Fractions of a second round up, and a trip that takes exactly the
  target is on time.
- A trip is rounded up before it's asked whether it's less than 60 seconds from the target. A time
  that can't be read, or a cancellation's, doesn't count as one written without seconds.
- Times are read to the microsecond, and any further digits are dropped.
- A trip's time of day is when it went en route.
- A trip with no distance counts toward its district's verdict, but not toward any line.
- Distances are rounded to the thousandth as they're read, so 50.0004 is within a limit of 50.
- A percentile is one of the trips' own times, and never a blend of two.
- The minimum number of incidents is raised if fewer couldn't bound the percentile: to 36 for the
  90th at 95% confidence.
- A period needs that same minimum, of trips with a distance, to be part of a line.
- A line also needs enough trips to bound the target's percentile (36 by default) that aren't at
  their period's median distance, since its slope rests on those. Any other distance will do,
  however near the median it is.
- Another percentile's slope or base says "too few trips" in place of its interval, if those trips,
  or its period's, couldn't bound it. At 95% confidence, the 95th needs 72 and the 99th needs 368.
- A line's slope is fitted to a tenth of a second, and its bases are whole seconds. They round up,
  except for percentiles below the target's, which round down.
- An engine's row that can't be read stops the run, with its file and line. So does an incident
  whose engines' rows name two districts, a distance over 20,000, and, without `--zone`, a mix of
  times with and without offsets. `--keep-going` lets off only a bad en route time, arrival,
  cancellation or distance, even one over 20,000. The cells of other units' rows aren't checked, and
  a blank district there is ignored.
- Names of columns and unit types ignore case. Names of incidents, districts and units don't.
- Spaces of any kind around a cell are ignored, and so are blank rows.
- With `--zone`, a time in the hour that repeats is read so as to make its own row's trip shortest.
  A row that then fits in either hour is put where its incident's engines set out closest together.
- For the 30 days between an incident's en route times, one that fits in either repeated hour is
  taken to be in the first.
- A later header that's skipped names no district, and isn't counted. One that names any of the
  eight columns twice stops the run.
- A time's day goes by the same clock as its hour. So 24:00 is on the next day, and a time that the
  clocks skip is on the day that it's moved forward to.
- Rows of incidents that the dates leave out are still checked, and so can stop the run. Other
  units' rows are counted whatever their dates.
- `--compare` has to be after `--from`, and no later than `--to`. A side may have no incidents.
- With `--keep-going`, a row is named for its first bad cell, in the order en route, arrived,
  canceled, distance. Each copy of a repeated row is named and counted. If another mistake stops the
  run, the rows before it are still named, and its own row is named for that mistake alone.
- If a bad row can't be named, as when standard error is on a full disk, the run stops with 3.
- A row with a bad time or cancellation gives no trip, but what can be read of it still holds. Its
  cancellation cancels its run, and if it arrived first, the second engine doesn't stand in for it.
- A bad arrival may have been at any time from when its engine went en route, unless another row of
  that run gives the arrival. With no en route time either, it may have been at any time.
- A bad cancellation may have canceled its run, so none of that run's rows gives a trip.
- A row with a bad en route time may belong to any of its unit's runs, so none that it might cancel
  gives a trip. If its time of cancellation is in the hour that repeats, that's unknown too.
- Whether a bad row's engine took longer than one that it tied with goes by whole seconds, rounded
  up. A bad en route time costs such a tie its trip even if both rows are the same unit's.
- An incident with no trip has the reason `a row couldn't be read` if any of its engines' rows has a
  bad time or cancellation, even if another reason is true too.
