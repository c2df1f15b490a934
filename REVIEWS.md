# Reviews

## 2027-01-07, at 89e252d

Tried through the built program, with nothing wrong but what's listed below:
- Odd times, distances and options; years 0 and 9999; joined, cut, repeated and linked files; stray
  quotes and bytes; a full disk; and the program piped into itself.
- 60,000 drawn incidents on the night the clocks go back, which all matched the same ones in UTC.
  120,000 with garbled cells, against the same ones ungarbled, and with their rows shuffled.
- Percentiles and binomial bounds against separate sums, and slopes against a search. Of 1,200
  districts that hadn't changed, `--compare` called 8 faster or slower.
- A million incidents (36 seconds), 200,000 rows in one incident, and all 99 percentiles.

### Bugs

**1. Joined exports whose columns are in another order are misread, and a district that misses is
said to meet the target.** a.csv has the usual header, and 60 trips of 3:00 in district N. b.csv has
60 other incidents there, of 9:00 each, with `arrived` before `en_route`:

    incident,district,unit,unit_type,arrived,en_route,canceled,distance
    b0,N,E1,engine,2026-01-01 13:09:00,2026-01-01 13:00:00,,1

- Right: what `firetimes a.csv b.csv` gives, which is 120 trips, 50.0% on time and `misses`, or else
  a refusal. README.md says that columns can be in any order, and that exports with the same columns
  may be joined end to end.
- Seen: `cat a.csv b.csv | firetimes -` gives 60 trips, 100.0% and `meets`, and exits with 0. The
  slow trips are said to have "no usable en route time". The only other signs are a district named
  `district` and a type of unit named `unit_type`. If it's `unit` and `unit_type` that are swapped,
  the second export's incidents are missing from `--trips`, with no sign at all.

**2. With `--keep-going`, a quicker engine stands in for a bad row that arrived at the same time.**
Such ties are common in a log that's kept to the minute.

    incident,district,unit,unit_type,en_route,arrived,canceled,distance
    A,N,E1,engine,2026-03-01 14:00,2026-03-01 14:06,n0,1
    A,N,E2,engine,2026-03-01 14:03,2026-03-01 14:06,,1

- Right: no trip, as `a row couldn't be read`. With `no` for `n0`, the trip is E1's 360 seconds,
  since the slower of a tie counts. NOTES.md says that what can be read of a bad row still holds,
  and README.md that there's no trip if the bad row may have arrived first.
- Seen: `--keep-going --trips` names the row, but gives `A,N,E2,14,1,180,`. So a late incident
  counts as on time. It's the same if E1's bad cell is its en route time.

### For the owner to decide

1. **`--keep-going` loses slow trips more than quick ones** (NOTES.md's open question). A slow first
   engine is the likelier to be still on its way when a second sets out. Of 100 incidents, 20 took
   6:40, and had a second engine that set out at 4:00 and was canceled at 7:00. With that engine's
   arrival blank, it's 80.0% and `misses`. With `N/A` there, it's 100.0% and `meets`. The closing
   counts give the 20, but the verdict has no warning. Should it be withheld if they could turn it?
2. **A hyphen for a time's first colon can be read as a UTC offset,** as ISO 8601 allows. An arrival
   of `2026-03-01 14-08:30` stops even `--keep-going`, with "--zone is needed". With `--zone
   America/Chicago`, a trip from 14:00:00 then takes 9,000 seconds, and the row isn't named. Should
   a time with no minutes be a bad cell?
3. **Two stray quotes in one column swallow the rows between them,** as CSV allows. With a ditto
   mark (`"`) as the notes of incidents A and C, B and C vanish without a word. If the marks are
   arrivals, `--keep-going` names and counts one bad row, and B and C are in no count. Should a cell
   that holds whole rows stop the run?
4. **An incident's name that's used again is merged silently,** if the district is the same. With
   incident 1 in both 2025 and 2026, `--compare 2026-01-01` has only the 2025 trip. README.md asks
   for unique names, but nothing checks that an incident's rows are close in time.
5. **A period's reach can go past all of its own trips.** With night trips of up to 1 km and day
   trips of up to 5 km, the night's reach is `5.00+`.
6. **A high percentile is slow with thousands of districts.** 8,000 small ones take 0.5 seconds by
   default, but 36 with `--percentile 99`, though none gets a verdict. 50,000 take six minutes with
   `--confidence 99` as well.

Also seen, as already settled: a placeholder date makes a very late trip, and in the hour that
repeats, the second engine can count if it set out 40 minutes after the first. In that hour too, a
cancellation that's logged five seconds before its en route time is read as an hour later, so the
run counts, though on any other night it wouldn't.
