# Notes

## Open questions about the spec
- **Does a district's verdict come from the line, or from its own trips?** Here, from its own
  trips. A line gives the percentile at one distance and hour, and the target is about all of a
  district's calls. Read at a typical distance, the line can pass a district in which a third of
  the calls are late. So the lines show how far an engine gets in time, and why a district is slow.
- **What is the target?** The default is the usual standard for a first engine (NFPA 1710): nine
  calls in ten within four minutes, from going en route to arriving. Both numbers are options.
- **How few is too few?** The default is fewer than 50 incidents with a trip. It's an option.
- **What does a dispatch log look like?** A CSV file with a row for each unit sent to an incident.
- **Which engine was first, in the hour that repeats when the clocks go back?** A time with no
  offset can't say. With `--zone`, a row that fits in either hour is put where its incident's
  engines set out closest together. That's right if they set out less than half an hour apart, and
  each arrived within the hour. Otherwise it can count the wrong engine. The alternative is to give
  such incidents no trip. A log with offsets isn't affected.
- **What if two rows for the same run disagree about a cancellation?** Overlapping exports could.
  Here the row that isn't canceled counts. The alternatives are to believe the other, or to stop.
- **Should a district that was never sent an engine be listed?** Here it isn't, so one that only
  quints serve is missing without `--engine quint`. The alternative is a row with no verdict.
- **Should an absurd distance or date be refused?** Here it counts. One placeholder of 9999 km among
  3,000 trips flattens every line, though no verdict changes, and an en route time in 1900 makes a
  late trip. The alternative is a limit that the department sets.
- **Should a line be withheld when nearly all of its trips are at nearly one distance?** Here it's
  withheld only if they're at exactly one. With 80 trips within 20 meters and 4 far off, the slope's
  interval is still too narrow. The alternative is to ask for some least spread of distances.

## Rules that must always hold
1. An incident counts at most once, as the trip of the first engine to arrive.
2. An engine that was canceled on the way never counts.
3. A trip is never thrown out for being slow.
4. A district with too few incidents gets no verdict.
5. A district is never said to meet the target when too many of its trips were late, or to miss it
   when enough were on time.
6. A higher percentile is never reported as quicker than a lower one.
7. The same trips and options give the same report, whatever the order of the rows and files.

## Other rules
- If the first engine has no en route time, or arrived before it left, the incident has no trip.
  The second engine doesn't stand in for it.
- An engine with no arrival time is taken not to have arrived.
- Of engines that arrive together, the one with the slower trip counts.
- An engine that's canceled at the very moment of its arrival was canceled on the way.
- Each row stands alone, so an engine that's canceled and then sent again can still count.
- A trip of no seconds counts. Fractions of a second round up, and a trip that takes exactly the
  target is on time.
- Times are read to the microsecond, and any further digits are dropped.
- A trip's time of day is when it went en route.
- A trip with no distance counts toward its district's verdict, but not toward any line.
- A percentile is one of the trips' own times, and never a blend of two.
- The minimum number of incidents is raised if fewer couldn't bound the percentile: to 36 for the
  90th at 95% confidence.
- A period needs that same minimum, of trips with a distance, to be part of a line.
- A line also needs enough trips to bound the target's percentile (36 by default) that aren't at
  their period's median distance, since its slope rests on those.
- Another percentile's slope or base says "too few trips" in place of its interval, if those trips,
  or its period's, couldn't bound it. At 95% confidence, the 95th needs 72 and the 99th needs 368.
- A line's slope is fitted to a tenth of a second, and its bases are whole seconds. They round up,
  except for percentiles below the target's, which round down.
- An engine's row that can't be read stops the run, with its file and line. So does an incident
  whose engines' rows name two districts, a distance over 20,000, and, without `--zone`, a mix of
  times with and without offsets. The cells of other units' rows aren't checked.
- Names of columns and unit types ignore case. Names of incidents and districts don't.
- Spaces of any kind around a cell are ignored, and so are blank rows.
- With `--zone`, a time in the hour that repeats is read so as to make its own row's trip shortest.
