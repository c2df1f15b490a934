# Notes

## Open questions about the spec
- **Does a district's verdict come from the line, or from its own trips?** Here, from its own
  trips. A line gives the percentile at one distance and hour, and the target is about all of a
  district's calls. Read at a typical distance, the line can pass a district in which a third of
  the calls are late. So the lines show how far an engine gets in time, and why a district is slow.
- **What is the target?** The default is the usual standard for a first engine (NFPA 1710): nine
  calls in ten within four minutes, from going en route to arriving. Both numbers are options.
- **How few is too few?** The default is fewer than 50 incidents with a trip. It's an option.
- **What does a dispatch log look like?** A CSV file with a row for each unit sent to an incident.

## Rules that must always hold
1. An incident counts at most once, as the trip of the first engine to arrive.
2. An engine that was canceled on the way never counts.
3. A trip is never thrown out for being slow.
4. A district with too few incidents gets no verdict.
5. A district is never said to meet the target when too many of its trips were late, or to miss it
   when enough were on time.
6. A higher percentile is never reported as quicker than a lower one.
7. The same trips and options give the same report, whatever the order of the rows and files.
