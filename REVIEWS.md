# Reviews

## 2027-01-07, at 89e252d

Tried through the built program, with nothing wrong but what's listed below:
- Odd times, distances and options; years 0 and 9999; joined, cut, repeated and linked files; stray
  quotes and bytes; a full disk; and the program piped into itself.
- 60,000 drawn incidents on the night the clocks go back, which all matched the same ones in UTC.
  120,000 with garbled cells, against the same ones ungarbled, and with their rows shuffled.
- Percentiles and binomial bounds against separate sums, and slopes against a search. Of 1,200
  districts that hadn't changed, `--compare` called 8 faster or slower.
- A million incidents (36 seconds), 200,000 rows in one incident, and all 99 percentiles.

### Bugs

**1. Joined exports whose columns are in another order are misread, and a district that misses is
said to meet the target.** a.csv has the usual header, and 60 trips of 3:00 in district N. b.csv has
60 other incidents there, of 9:00 each, with `arrived` before `en_route`:

    incident,district,unit,unit_type,arrived,en_route,canceled,distance
    b0,N,E1,engine,2026-01-01 13:09:00,2026-01-01 13:00:00,,1

- Right: what `firetimes a.csv b.csv` gives, which is 120 trips, 50.0% on time and `misses`, or else
  a refusal. README.md says that columns can be in any order, and that exports with the same columns
  may be joined end to end.
- Seen: `cat a.csv b.csv | firetimes -` gives 60 trips, 100.0% and `meets`, and exits with 0. The
  slow trips are said to have "no usable en route time". The only other signs are a district named
  `district` and a type of unit named `unit_type`. If it's `unit` and `unit_type` that are swapped,
  the second export's incidents are missing from `--trips`, with no sign at all.

**2. With `--keep-going`, a quicker engine stands in for a bad row that arrived at the same time.**
Such ties are common in a log that's kept to the minute.

    incident,district,unit,unit_type,en_route,arrived,canceled,distance
    A,N,E1,engine,2026-03-01 14:00,2026-03-01 14:06,n0,1
    A,N,E2,engine,2026-03-01 14:03,2026-03-01 14:06,,1

- Right: no trip, as `a row couldn't be read`. With `no` for `n0`, the trip is E1's 360 seconds,
  since the slower of a tie counts. NOTES.md says that what can be read of a bad row still holds,
  and README.md that there's no trip if the bad row may have arrived first.
- Seen: `--keep-going --trips` names the row, but gives `A,N,E2,14,1,180,`. So a late incident
  counts as on time. It's the same if E1's bad cell is its en route time.

### For the owner to decide

1. **`--keep-going` loses slow trips more than quick ones** (NOTES.md's open question). A slow first
   engine is the likelier to be still on its way when a second sets out. Of 100 incidents, 20 took
   6:40, and had a second engine that set out at 4:00 and was canceled at 7:00. With that engine's
   arrival blank, it's 80.0% and `misses`. With `N/A` there, it's 100.0% and `meets`. The closing
   counts give the 20, but the verdict has no warning. Should it be withheld if they could turn it?
2. **A hyphen for a time's first colon can be read as a UTC offset,** as ISO 8601 allows. An arrival
   of `2026-03-01 14-08:30` stops even `--keep-going`, with "--zone is needed". With `--zone
   America/Chicago`, a trip from 14:00:00 then takes 9,000 seconds, and the row isn't named. Should
   a time with no minutes be a bad cell?
3. **Two stray quotes in one column swallow the rows between them,** as CSV allows. With a ditto
   mark (`"`) as the notes of incidents A and C, B and C vanish without a word. If the marks are
   arrivals, `--keep-going` names and counts one bad row, and B and C are in no count. Should a cell
   that holds whole rows stop the run?
4. **An incident's name that's used again is merged silently,** if the district is the same. With
   incident 1 in both 2025 and 2026, `--compare 2026-01-01` has only the 2025 trip. README.md asks
   for unique names, but nothing checks that an incident's rows are close in time.
5. **A period's reach can go past all of its own trips.** With night trips of up to 1 km and day
   trips of up to 5 km, the night's reach is `5.00+`.
6. **A high percentile is slow with thousands of districts.** 8,000 small ones take 0.5 seconds by
   default, but 36 with `--percentile 99`, though none gets a verdict. 50,000 take six minutes with
   `--confidence 99` as well.

Also seen, as already settled: a placeholder date makes a very late trip, and in the hour that
repeats, the second engine can count if it set out 40 minutes after the first. In that hour too, a
cancellation that's logged five seconds before its en route time is read as an hour later, so the
run counts, though on any other night it wouldn't.

## 2027-01-07, at 45a4e29

The code is as it was for the review above, so its bugs stand. This one looked elsewhere. Tried
through the built program, with nothing wrong but what's listed below:
- How often the printed slopes and bases hold a known truth, and what share of the trips is under
  each line, on about 2,000 drawn logs. Far, zero and bunched distances, and the steepest slopes.
- 124,560 incidents around the clock changes of 598 zones, against Python's older zone data. They
  differed only in 12 zones of Canada, Moldova and Western Sahara, seemingly over their rules.
- Overlapping exports that disagree, ties with an engine that can't be timed, logs kept to the
  minute, line endings, byte order marks, and names that look like formulas.
- 5,000 files, 35,000 joined exports, 4.5 GB through a pipe, a pipe that stalls for a minute, 700,000
  bad rows, 100,000 equal trips, 24 periods, a million resamples, one core, and a closed output.

### Bugs

No verdict was found to be wrong for the times in its log.

**1. The 95th percentile's slope can have a "95% interval" that misses one time in five,** with
plenty of trips and well spread distances. Take Riverside's rows from `sh examples/make_log.sh
400000`, in order, as 99 logs of 1,000 incidents each, and run each with no options. Its engines take
25 seconds and then 45 to 75 for each km, so the 95th's true slope is 73.5.

- Right: about 5 of the 99 intervals miss 73.5. README.md says that intervals hold the truth about
  as often as they say, and warns only of few trips and bunched distances. The true lines don't
  cross, though they meet at distance 0.
- Seen: 20 miss, and all are too low. The 22nd log prints `71.5 (70.4 to 72.4)`. With `--percentile
  95 --also 95`, only 3 miss. More trips didn't mend it: 18 of 100 missed with 3,000 trips each, and
  19 of 100 with a lognormal pace. The error is small, a second or two for each km. The target's own
  slope was sound, with 5 misses.

**2. Three kinds of text that NOTES.md allows are refused.** Each exits with 1, so no answer is wrong.
Each should give the trip that it gives without the oddity.

| Input | NOTES.md says | Seen |
|-|-|-|
| `,,,,,,,`, as a spreadsheet writes an empty row, or a line with one space, above the header | Blank rows are ignored | `there is no column named incident` |
| A space before or after a quoted cell, as in `A,N,E1, "engine",…` | Spaces around a cell are ignored | `an unquoted cell contains a quote`, or `there's text after a cell's closing quote` |
| An arrival of `2026-03-01 14:06:00.1111111111`, with ten or more decimals | Digits past the microsecond are dropped | `has to be a time such as…`, though nine are read |

### For the owner to decide

1. **A log that's kept to the minute flatters a district, with no warning.** A trip of 4:19 often
   shows as 4:00, which is on time. 2,600 trips spread evenly from 2:10 to 4:19 are 85.3% on time, and
   `misses`. With the seconds cut from each time, they're 95.6%, `4:00 to 4:00` and `meets`. Should
   the report warn, or withhold a verdict that the missing seconds could turn?
2. **If a run's rows disagree on its arrival, the quicker one counts, silently.** E1 goes en route at
   14:00. One export has it arrive at 14:01, and a corrected one at 14:07. The trip is 60 seconds.
   Likewise the longer distance wins, so a placeholder of 9999 beats a corrected 1.2. README.md lets
   exports overlap, and no page gives these rules. Should such rows be counted or refused?
3. **A timed engine stands in for an untimed one that arrived with it.** E1 has no en route time, and
   arrives at 14:06. E2 goes from 14:03 to 14:06. The trip is E2's 180 seconds, though E1's may have
   been the slower. This needs no `--keep-going`, so settle it along with bug 2 of the review above.
4. **One sound, long trip bends the median's line for all the rest.** `make_log.sh 30000` gives the
   50th a slope of `61.0 (60.7 to 61.4)`. Add one trip of 45 km in 45 minutes at noon, and it's `52.1
   (51.3 to 52.9)`, though alone it still fits at 61.0. README.md says that lines are held apart out to
   the longest trip. Should the report mark a line that was held?
5. **A distance of 0 is believed, though an export may write it for "unknown".** Of 600 trips, 100
   have 0 for their distance. The reach is `0.00 (0.00 to 0.79)`. With those blank, it's `3.20 (3.19
   to 3.21)`. Nothing counts them, and README.md warns only of large placeholders.
6. **A district's period with too few trips drops out of the reach table without a note.** N has 60
   quick trips at noon, and 49 at night that are all late. Its only row is noon's, with `3.15+`. The
   department's missing periods do get a note.
7. **A byte that isn't UTF-8 in a garbled arrival stops even `--keep-going`,** with `not UTF-8 text`
   and no line, so it's hard to find in a year's log. A quote, as in `14:0"6`, stops it too, with a line.
