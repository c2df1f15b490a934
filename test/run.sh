#!/bin/sh
# Tests the output and exit codes of the built program, $PROGRAM. It runs in an empty folder.
set -eu

# Runs a command, saves what it prints in the files out and err, and checks its exit code.
expect_exit() {
  expected_code=$1
  shift
  code=0
  "$@" > out 2> err || code=$?
  if [ "$code" != "$expected_code" ]; then
    echo "$*: expected exit code $expected_code, but got $code: $(cat err)"
    exit 1
  fi
}

expect_text() {
  grep -qF -- "$2" "$1" || { echo "expected '$2' in $1, but got: $(cat "$1")"; exit 1; }
}

cat > log.csv <<END
incident,district,unit,unit_type,en_route,arrived,canceled,distance
1,North,E1,engine,2026-03-01 08:00:00,2026-03-01 08:03:00,,1.5
END
expect_exit 0 "$PROGRAM" --trips log.csv
expect_text out '1,North,E1,8,1.5,180,'

expect_exit 2 "$PROGRAM" missing
expect_text err 'no such file or folder'

expect_exit 0 "$PROGRAM" --help
expect_text out usage
expect_text out --keep-going

# Every write to /dev/full fails, as on a full disk.
if [ -w /dev/full ]; then
  expect_exit 3 sh -c '"$PROGRAM" log.csv > /dev/full'
  expect_text err 'the output is incomplete'

  # A bad row mustn't go by unnamed.
  echo '2,North,E1,engine,,,,far' >> log.csv
  expect_exit 0 "$PROGRAM" --keep-going --trips log.csv
  expect_text err 'log.csv:3: distance is "far"'
  expect_exit 3 sh -c '"$PROGRAM" --keep-going --trips log.csv 2> /dev/full'
fi
