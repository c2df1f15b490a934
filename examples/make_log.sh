#!/bin/sh
# Prints a made-up year of dispatches: sh make_log.sh [INCIDENTS]
#
# A trip takes 25 seconds, and then 45 to 75 for each km, so the 90th percentile is 72 for each km.
# The rush hours add 20 seconds, and the streets of Old Town add 100. One trip in 1,000 is held up.
set -e
awk -v incidents="${1:-3000}" '
# The numbers are the same in every awk, unlike those of rand().
function random() { state = state * 48271 % 2147483647; return state / 2147483647 }

function stamp(second,    day, month) {
  day = int(second / 86400)
  for (month = 1; day >= days_in[month]; month++) day -= days_in[month]
  return sprintf("2026-%02d-%02d %02d:%02d:%02d", month, day + 1,
    second % 86400 / 3600, second % 3600 / 60, second % 60)
}

function row(unit, type, arrived, canceled, km) {
  printf "F%07d,%s,%s,%s,%s,%s,%s,%.2f\n", n, name[d], unit, type, stamp(left),
    arrived ? stamp(left + arrived) : "", canceled ? stamp(left + canceled) : "", km
}

BEGIN {
  state = 20260101
  split("31 28 31 30 31 30 31 31 30 31 30 31", days_in, " ")
  split("Downtown,Riverside,Northgate,Old Town,Hillcrest,Airport", name, ",")
  split("0.35 0.60 0.73 0.87 0.99 1", share_up_to, " ")
  split("2.2 2.9 3.6 2.4 6 4", width, " ")
  print "incident,district,unit,unit_type,en_route,arrived,canceled,distance"
  for (n = 1; n <= incidents; n++) {
    pick = random()
    for (d = 1; pick > share_up_to[d]; d++) {}
    left = int((n - random()) / incidents * 364 * 86400)
    hour = int(left % 86400 / 3600)
    km = 0.2 + random() * (width[d] - 0.2)
    seconds = 25 + km * (45 + 30 * random())
    if (hour >= 6 && hour < 10 || hour >= 16 && hour < 20) seconds += 20
    if (name[d] == "Old Town") seconds += 100
    if (random() < 0.001) seconds += 900
    seconds = int(seconds)

    if (random() < 0.5) row("M" d, "medic", int(seconds * 0.9), 0, km)
    if (random() < 0.04) { row("E" d, "engine", 0, 20, km); continue }
    row("E" d, "engine", seconds, 0, km)
    if (random() < 0.3) row("E" d + 10, "engine", seconds + 90, 0, km + 1.5)
  }
}'
