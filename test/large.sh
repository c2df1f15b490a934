#!/bin/sh
# Runs a large city's year through the built program. The log is made up, so the truth is known.
set -eu

sh "$(dirname "$0")/../examples/make_log.sh" 100000 > all.csv
grep -v 'Old Town' all.csv > log.csv
"$PROGRAM" log.csv > report

expect_line() {
  grep -qE -- "$1" report || { echo "no line matches '$1' in:"; cat report; exit 1; }
}

expect_line '^Downtown .* meets$'
expect_line '^Hillcrest .* misses$'

# The true 50th, 90th and 95th percentiles take 60, 72 and 73.5 seconds for each km.
expect_line '^Seconds per km .* (59|60)\.. \(.* (71|72)\.. \(.* 73\.. \('

# Every incident in which an engine arrived gives exactly one trip.
reached=$(awk -F, '$4 == "engine" && $6 != "" { print $1 }' log.csv | sort -u | wc -l)
listed=$("$PROGRAM" --trips log.csv | awk -F, 'NR > 1 && $6 != ""' | wc -l)
[ "$reached" -eq "$listed" ] || { echo "$reached incidents were reached, but $listed listed"; exit 1; }

# From July, Downtown takes over Old Town's slow calls. A side's table is the report's for its days.
awk -F, -v OFS=, '$2 == "Old Town" && $5 >= "2026-07" { $2 = "Downtown" } 1' all.csv > moved.csv
"$PROGRAM" moved.csv --compare 2026-07-01 > report
expect_line '^Downtown .* slower$'
expect_line '^Old Town .* no finding: too few trips$'
expect_line '^100,000 incidents with an engine sent'

"$PROGRAM" moved.csv --from 2026-07-01 > later
[ "$(sed -n 11,19p report)" = "$(head -n 9 later)" ] || { echo "the later side differs"; exit 1; }

# Give one row in ten a bad cell. Each engine's is named and counted, and no incident gains or swaps a trip.
awk -F, -v OFS=, 'NR % 10 == 0 { $(5 + NR / 10 % 4) = "N/A" } 1' all.csv > bad.csv
"$PROGRAM" bad.csv --keep-going --compare 2026-07-01 > report 2> named
grep -n ',engine,.*N/A' bad.csv | cut -d: -f1 > bad_lines
cut -d: -f3 named | cmp - bad_lines
tr -d , < report | grep -qx "Rows with a cell that couldn't be read: $(grep -c '' bad_lines)\."

"$PROGRAM" all.csv --trips | cut -d, -f1,3,6 > true_trips
"$PROGRAM" bad.csv --keep-going --trips 2> named | cut -d, -f1,3,6 > kept_trips
awk -F, 'NR == FNR { truth[$0]; next } $3 != "" && !($0 in truth) { print "wrong:", $0; exit 1 }' \
  true_trips kept_trips

# Exports that are joined read as one log, unless a later header moves a column.
awk 'NR == 1 { header = toupper($0) } NR % 100 == 0 { print header } 1' all.csv > joined.csv
"$PROGRAM" joined.csv --trips | cut -d, -f1,3,6 | cmp - true_trips

# Adds this row to the log, which has to be refused for it.
expect_refusal() {
  code=0
  { cat all.csv; echo "$1"; } | "$PROGRAM" - --keep-going > out 2> report || code=$?
  [ "$code" -eq 1 ] || { echo "expected exit code 1, but got $code"; exit 1; }
  expect_line "^firetimes: -:$(($(wc -l < all.csv) + 1)): $2"
}

expect_refusal incident,district,unit,unit_type,arrived,en_route,canceled,distance '.*separate file'
expect_refusal "$(grep -m 1 ,engine, all.csv | sed s/2026-/2027-/g)" 'incident F0000001 .* 30 days'

# Kept to the minute, the log can't vouch for a district with many trips near the target.
sed -E 's/( ..:..):../\1/g' all.csv > minutes.csv
"$PROGRAM" minutes.csv --compare 2026-07-01 --resamples 100 > report
expect_line '^Downtown .* meets$'
expect_line '^Hillcrest .* misses$'
expect_line '^Northgate .* too close to call: [0-9,]+ in doubt$'
[ "$(grep -c '^In doubt: ' report)" -eq 1 ] || { echo "doubt isn't explained once"; exit 1; }
